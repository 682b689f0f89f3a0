// Why `has_integer` may skip the parts of a value that lie outside its range, and why a layout has
// the floats of its type.

part of layouts

// What `has_integer_in` says of a type, said of its layout.
spec fn Layout.meets_integer(self, from: Int, to: Int) -> Bool {
  claim if result { from < to }

  match @shape {
    :scalar(kind) => kind != :float and max(from, 0) < min(to, @size)
    :record(members) => any member in members {
      member.layout.meets_integer(from - member.offset, to - member.offset)
    }
    :array(item, count) => any at in 0..count {
      item.meets_integer(from - at * item.size, to - at * item.size)
    }
  }
}

// Its parts lie inside it, one after another.
internal spec fn Layout.is_in_order(self) -> Bool {
  match @shape {
    :scalar(_) => true
    :record(members) => every at, member in members {
      member.layout.is_in_order()
        and member.offset + member.layout.size <= @size
        and every earlier in 0..at {
          members[earlier].offset + members[earlier].layout.size <= member.offset
        }
    }
    :array(item, count) => item.is_in_order() and @size == item.size * count
  }
}

proof fn only_own_bytes_count(layout: Layout, from: Int, to: Int) {
  require layout.is_in_order()
  claim layout.meets_integer(from, to) == layout.meets_integer(max(from, 0), min(to, layout.size))

  spec start = max(from, 0)
  spec end = min(to, layout.size)
  match layout.shape {
    :scalar(_) => {}
    :record(members) => {
      prove every member in members {
        member.layout.meets_integer(from - member.offset, to - member.offset)
          == member.layout.meets_integer(start - member.offset, end - member.offset)
      } by {
        only_own_bytes_count(member.layout, from - member.offset, to - member.offset)
        only_own_bytes_count(member.layout, start - member.offset, end - member.offset)
      }
    }
    :array(item, count) => {
      prove every at in 0..count {
        item.meets_integer(from - at * item.size, to - at * item.size)
          == item.meets_integer(start - at * item.size, end - at * item.size)
      } by {
        only_own_bytes_count(item, from - at * item.size, to - at * item.size)
        only_own_bytes_count(item, start - at * item.size, end - at * item.size)
      }
    }
  }
}

proof fn meets_only_inside(layout: Layout, from: Int, to: Int) {
  about layout.meets_integer(from, to)
  claim if layout.is_in_order() and layout.meets_integer(from, to) {
    0 < to and from < layout.size and layout.size > 0
  }
}

proof fn fields_are_in_order(fields: [Type], earlier: Int, later: Int, word_size: WordSize) {
  require 0 <= earlier < later <= fields.size
  decreases later
  claim offset_of(fields, earlier, word_size) + size_of(fields[earlier], word_size)
    <= end_of(fields, later, word_size)

  if earlier + 1 < later { fields_are_in_order(fields, earlier, later - 1, word_size) }
}

proof fn layout_is_in_order(layout: Layout, type: Type, word_size: WordSize) {
  require layout.describes(type, word_size)
  claim layout.is_in_order()

  if type is :record(fields) and layout.shape is :record(members) {
    prove every at, field in fields { members[at].layout.is_in_order() } by {
      layout_is_in_order(members[at].layout, field, word_size)
    }

    prove every at, member in members {
      every earlier in 0..at {
        members[earlier].offset + members[earlier].layout.size <= member.offset
      }
    } by {
      fields_are_in_order(fields, earlier, at, word_size)
    }
  }

  if type is :array(item_type, _) and layout.shape is :array(item, _) {
    layout_is_in_order(item, item_type, word_size)
  }
}

proof fn layout_has_its_integers(
  layout: Layout,
  type: Type,
  from: Int,
  to: Int,
  word_size: WordSize,
) {
  require layout.describes(type, word_size)
  claim layout.meets_integer(from, to) == has_integer_in(type, from, to, word_size)

  if type is :record(fields) and layout.shape is :record(members) {
    prove every at, field in fields {
      members[at].layout.meets_integer(from - members[at].offset, to - members[at].offset)
        == has_integer_in(
          field,
          from - offset_of(fields, at, word_size),
          to - offset_of(fields, at, word_size),
          word_size,
        )
    } by {
      layout_has_its_integers(
        members[at].layout,
        field,
        from - members[at].offset,
        to - members[at].offset,
        word_size,
      )
    }
  }

  if type is :array(item_type, count) and layout.shape is :array(item, _) {
    prove item.size == size_of(item_type, word_size)
    prove every at in 0..count {
      item.meets_integer(from - at * item.size, to - at * item.size)
        == has_integer_in(item_type, from - at * item.size, to - at * item.size, word_size)
    } by {
      layout_has_its_integers(
        item,
        item_type,
        from - at * item.size,
        to - at * item.size,
        word_size,
      )
    }
  }
}

// What `floats_in` says of a type, said of its layout.
spec fn Layout.floats_held(self, size: FloatSize) -> Int {
  match @shape {
    :scalar(kind) => if kind == :float and @size == size { 1 } else { 0 }
    :record(members) => floats_held_by(members, members.size, size)
    :array(item, count) => item.floats_held(size) * count
  }
}

spec fn floats_held_by(members: [Member], count: Int, size: FloatSize) -> Int {
  require 0 <= count <= members.size

  if count == 0 { return 0 }
  floats_held_by(members, count - 1, size) + members[count - 1].layout.floats_held(size)
}

proof fn layout_has_its_floats(layout: Layout, type: Type, size: FloatSize, word_size: WordSize) {
  require layout.describes(type, word_size)
  claim layout.floats_held(size) == floats_in(type, size)

  if type is :record(fields) and layout.shape is :record(members) {
    prove every at, field in fields {
      members[at].layout.floats_held(size) == floats_in(field, size)
    } by {
      layout_has_its_floats(members[at].layout, field, size, word_size)
    }

    members_have_their_floats(members, fields, fields.size, size)
  }

  if type is :array(item_type, _) and layout.shape is :array(item, _) {
    layout_has_its_floats(item, item_type, size, word_size)
  }
}

proof fn members_have_their_floats(members: [Member], fields: [Type], count: Int, size: FloatSize) {
  require 0 <= count <= fields.size and members.size == fields.size
  require every at, field in fields {
    members[at].layout.floats_held(size) == floats_in(field, size)
  }

  decreases count
  claim floats_held_by(members, count, size) == floats_in_fields(fields, count, size)

  if count > 0 { members_have_their_floats(members, fields, count - 1, size) }
}
