// The types that a signature can use, and how their values are laid out in bytes.

part proofs/layouts

// The size in bytes of a register, an address and a stack slot.
pub type WordSize = Int where it == 4 or it == 8

pub type Type =
  | i8
  | i16
  | i32
  | i64
  | u8
  | u16
  | u32
  | u64
  | f32
  | f64
  | pointer
  | record(List<Type>)
  | array(Type, Size)

pub type ScalarKind = signed | unsigned | float

// The size in bytes of an f32 or an f64.
pub type FloatSize = Int where it == 4 or it == 8

pub type Alignment = Int where 1 <= it <= 8
pub data Layout { size: Size, alignment: Alignment, shape: Shape }
pub type Shape = scalar(ScalarKind) | record(List<Member>) | array(Layout, Size)
pub data Member { offset: Size, layout: Layout }

// A value, or all of a call's values together, wouldn't fit in the machine's address space.
pub data TooLarge {}

TooLarge is Shown {
  fn text(self) -> Text { "the call's values don't fit in the address space" }
}

// With 8-byte addresses, the limit is the largest list that could simulate the memory.
pub fn address_space(word_size: WordSize) -> Size {
  if word_size == 4 { 1 << 32 } else { 1 << 48 }
}

// Every size and offset that's added up passes through here, so the next sum can't overflow.
pub fn addressable(bytes: Int, word_size: WordSize) -> Size fails TooLarge {
  require bytes >= 0

  if bytes > address_space(word_size) { fail TooLarge {} }
  bytes
}

// Lays a type out as C does, except that nothing is aligned to more than a word.
pub fn layout_of(type: Type, word_size: WordSize) -> Layout fails TooLarge {
  claim if succeeds { result.describes(type, word_size) }
  claim if succeeds { result.is_in_order() } by { layout_is_in_order(result, type, word_size) }

  match type {
    :i8 => scalar(:signed, 1, word_size)
    :i16 => scalar(:signed, 2, word_size)
    :i32 => scalar(:signed, 4, word_size)
    :i64 => scalar(:signed, 8, word_size)
    :u8 => scalar(:unsigned, 1, word_size)
    :u16 => scalar(:unsigned, 2, word_size)
    :u32 => scalar(:unsigned, 4, word_size)
    :u64 => scalar(:unsigned, 8, word_size)
    :f32 => scalar(:float, 4, word_size)
    :f64 => scalar(:float, 8, word_size)
    :pointer => scalar(:unsigned, word_size, word_size)
    :record(fields) => record(fields, word_size)
    :array(item_type, count) => {
      item = layout_of(item_type, word_size)
      size = addressable(item.size.checked_mul(count) else fail TooLarge {}, word_size)
      Layout { size, alignment: item.alignment, shape: :array(item, count) }
    }
  }
}

fn scalar(kind: ScalarKind, size: Alignment, word_size: WordSize) -> Layout {
  Layout { size, alignment: min(size, word_size), shape: :scalar(kind) }
}

fn record(fields: [Type], word_size: WordSize) -> Layout fails TooLarge {
  claim if succeeds { result.describes(:record(fields), word_size) }

  var members = List<Member>(), end: Size = 0, alignment: Alignment = 1
  for done, field in fields {
    invariant members.size == done and end == end_of(fields, done, word_size)
    invariant alignment == widest_alignment(fields, done, word_size)
    invariant every at, member in members {
      member.offset == offset_of(fields, at, word_size)
        and member.layout.describes(fields[at], word_size)
    }

    layout = layout_of(field, word_size)
    offset = end.round_up(layout.alignment)
    end = addressable(offset + layout.size, word_size)
    alignment = max(alignment, layout.alignment)
    members.push(Member { offset, layout })
  }

  Layout { size: end.round_up(alignment), alignment, shape: :record(members) }
}

// Whether an integer or a pointer has any of the bytes in from..to, which may reach outside the
// value. It visits only the members in that range, so a long array costs no more than a short one.
pub fn Layout.has_integer(self, from: Int, to: Int) -> Bool {
  proved require @is_in_order()
  claim result == @meets_integer(from, to)
  claim every type: Type {
    every word_size: WordSize {
      if @describes(type, word_size) { result == has_integer_in(type, from, to, word_size) }
    }
  } by {
    layout_has_its_integers(self, type, from, to, word_size)
  }

  start = max(from, 0)
  end = min(to, @size)
  proof only_own_bytes_count(self, from, to)
  if start >= end { return false }

  match @shape {
    :scalar(kind) => kind != :float
    :record(members) => {
      first = members.partition_point(member => member.offset + member.layout.size <= start)
      for done, member in members[first..] {
        invariant every at in 0..first + done {
          not members[at].layout.meets_integer(start - members[at].offset, end - members[at].offset)
        }

        if member.offset >= end { break }
        if member.layout.has_integer(start - member.offset, end - member.offset) { return true }
      }

      false
    }
    :array(item, _) => {
      for index in start / item.size..end.ceil_div(item.size) {
        invariant every at in 0..index {
          not item.meets_integer(start - at * item.size, end - at * item.size)
        }

        offset = index * item.size
        if item.has_integer(start - offset, end - offset) { return true }
      }

      false
    }
  }
}

// If it's a float record, returns the size of its floats. That's a record or an array that one to
// four floats of one type fill, so that it has no other scalar and no padding.
pub fn Layout.float_record_size(self, word_size: WordSize) -> FloatSize? {
  claim if result is some(size) {
    size <= word_size and 0 < @size <= 4 * size and @size % size == 0
  }

  claim every type: Type {
    if @describes(type, word_size) { result == float_record_size_of(type, word_size) }
  } by {
    // The layout and the type agree on the count of each size of float.
    layout_has_its_floats(self, type, 4, word_size)
    layout_has_its_floats(self, type, 8, word_size)
  }

  if @shape is :scalar(_) or @size == 0 { return none }
  if @size <= 4 * 4 and @count_floats(4) * 4 == @size { return 4 }
  if word_size == 8 and @size <= 4 * 8 and @count_floats(8) * 8 == @size { return 8 }
  none
}

fn Layout.count_floats(self, size: FloatSize) -> Int {
  claim result == @floats_held(size)

  match @shape {
    :scalar(kind) => if kind == :float and @size == size { 1 } else { 0 }
    :record(members) => {
      var count = 0
      for member in members { count += member.layout.count_floats(size) }

      count
    }
    :array(item, count) => item.count_floats(size) * count
  }
}

// The claims are written in terms of these definitions, which follow C's rules.

internal spec fn size_of(type: Type, word_size: WordSize) -> Int {
  claim result >= 0

  match type {
    :i8 | :u8 => 1
    :i16 | :u16 => 2
    :i32 | :u32 | :f32 => 4
    :i64 | :u64 | :f64 => 8
    :pointer => word_size
    :record(fields) => rounded_up(
      end_of(fields, fields.size, word_size),
      widest_alignment(fields, fields.size, word_size),
    )
    :array(item, count) => size_of(item, word_size) * count
  }
}

spec fn alignment_of(type: Type, word_size: WordSize) -> Int {
  claim 1 <= result <= word_size

  match type {
    :i8 | :u8 => 1
    :i16 | :u16 => 2
    :i32 | :u32 | :f32 => 4
    :i64 | :u64 | :f64 | :pointer => word_size
    :record(fields) => widest_alignment(fields, fields.size, word_size)
    :array(item, _) => alignment_of(item, word_size)
  }
}

// The largest alignment among a record's first `count` fields.
spec fn widest_alignment(fields: [Type], count: Int, word_size: WordSize) -> Int {
  require 0 <= count <= fields.size
  claim 1 <= result <= word_size

  if count == 0 { return 1 }
  max(widest_alignment(fields, count - 1, word_size), alignment_of(fields[count - 1], word_size))
}

// Where the first `count` fields end.
spec fn end_of(fields: [Type], count: Int, word_size: WordSize) -> Int {
  require 0 <= count <= fields.size
  claim result >= 0

  if count == 0 { return 0 }
  last = fields[count - 1]
  rounded_up(end_of(fields, count - 1, word_size), alignment_of(last, word_size))
    + size_of(last, word_size)
}

internal spec fn offset_of(fields: [Type], index: Int, word_size: WordSize) -> Int {
  require 0 <= index < fields.size

  rounded_up(end_of(fields, index, word_size), alignment_of(fields[index], word_size))
}

internal spec fn rounded_up(bytes: Int, step: Int) -> Int {
  require step > 0
  claim bytes <= result < bytes + step

  bytes.ceil_div(step) * step
}

// It's none for a record or an array.
internal spec fn kind_of(type: Type) -> ScalarKind? {
  match type {
    :i8 | :i16 | :i32 | :i64 => :signed
    :u8 | :u16 | :u32 | :u64 | :pointer => :unsigned
    :f32 | :f64 => :float
    :record(_) | :array(_, _) => none
  }
}

// It has the type's size and alignment, and so does each of its parts.
internal spec fn Layout.describes(self, type: Type, word_size: WordSize) -> Bool {
  @size == size_of(type, word_size) and @alignment == alignment_of(type, word_size) and match type {
    :record(fields) => @shape is :record(members)
      and members.size == fields.size
      and every at, field in fields {
        members[at].offset == offset_of(fields, at, word_size)
          and members[at].layout.describes(field, word_size)
      }
    :array(item_type, count) => @shape is :array(item, item_count)
      and item_count == count
      and item.describes(item_type, word_size)
    else => @shape is :scalar(kind) and kind_of(type) == kind
  }
}

// Whether an integer or a pointer in a value of this type has any of the bytes in from..to.
internal spec fn has_integer_in(type: Type, from: Int, to: Int, word_size: WordSize) -> Bool {
  match type {
    :record(fields) => any at, field in fields {
      has_integer_in(
        field,
        from - offset_of(fields, at, word_size),
        to - offset_of(fields, at, word_size),
        word_size,
      )
    }
    :array(item, count) => any at in 0..count {
      has_integer_in(
        item,
        from - at * size_of(item, word_size),
        to - at * size_of(item, word_size),
        word_size,
      )
    }
    else => kind_of(type) != :float and max(from, 0) < min(to, size_of(type, word_size))
  }
}

// It's none unless the type is a float record, whose floats account for all of its bytes.
internal spec fn float_record_size_of(type: Type, word_size: WordSize) -> FloatSize? {
  if kind_of(type) is not none { return none }
  size = size_of(type, word_size)
  if 1 <= floats_in(type, 4) <= 4 and floats_in(type, 4) * 4 == size { return 4 }
  if 1 <= floats_in(type, 8) <= 4 and floats_in(type, 8) * 8 == size and word_size == 8 { return 8 }
  none
}

// How many floats of that size a value of this type has, at any depth.
spec fn floats_in(type: Type, size: FloatSize) -> Int {
  match type {
    :f32 if size == 4 => 1
    :f64 if size == 8 => 1
    :record(fields) => floats_in_fields(fields, fields.size, size)
    :array(item, count) => floats_in(item, size) * count
    else => 0
  }
}

spec fn floats_in_fields(fields: [Type], count: Int, size: FloatSize) -> Int {
  require 0 <= count <= fields.size

  if count == 0 { return 0 }
  floats_in_fields(fields, count - 1, size) + floats_in(fields[count - 1], size)
}
