// The types that a signature can use, and how their values are laid out in bytes.

// The size in bytes of a register, an address and a stack slot.
pub type WordSize = Int where it == 4 or it == 8

pub type Type =
  | i8
  | i16
  | i32
  | i64
  | u8
  | u16
  | u32
  | u64
  | f32
  | f64
  | pointer
  | record(List<Type>)
  | array(Type, Size)

pub type ScalarKind = signed | unsigned | float

pub type Alignment = Int where 1 <= it <= 8
pub data Layout { size: Size, alignment: Alignment, shape: Shape }
pub type Shape = scalar(ScalarKind) | record(List<Member>) | array(Layout, Size)
pub data Member { offset: Size, layout: Layout }

// A value, or all of a call's values together, wouldn't fit in the machine's address space.
pub data TooLarge {}

TooLarge is Shown {
  fn text(self) -> Text { "the call's values don't fit in the address space" }
}

// With 8-byte addresses, the limit is the largest list that could simulate the memory.
pub fn address_space(word_size: WordSize) -> Size {
  if word_size == 4 { 1 << 32 } else { 1 << 48 }
}

// Every size and offset that's added up passes through here, so the next sum can't overflow.
pub fn addressable(bytes: Int, word_size: WordSize) -> Size fails TooLarge {
  require bytes >= 0

  if bytes > address_space(word_size) { fail TooLarge {} }
  bytes
}

// Lays a type out as C does, except that nothing is aligned to more than a word.
pub fn layout_of(type: Type, word_size: WordSize) -> Layout fails TooLarge {
  match type {
    :i8 => scalar(:signed, 1, word_size)
    :i16 => scalar(:signed, 2, word_size)
    :i32 => scalar(:signed, 4, word_size)
    :i64 => scalar(:signed, 8, word_size)
    :u8 => scalar(:unsigned, 1, word_size)
    :u16 => scalar(:unsigned, 2, word_size)
    :u32 => scalar(:unsigned, 4, word_size)
    :u64 => scalar(:unsigned, 8, word_size)
    :f32 => scalar(:float, 4, word_size)
    :f64 => scalar(:float, 8, word_size)
    :pointer => scalar(:unsigned, word_size, word_size)
    :record(fields) => record(fields, word_size)
    :array(item_type, count) => {
      item = layout_of(item_type, word_size)
      size = addressable(item.size.checked_mul(count) else fail TooLarge {}, word_size)
      Layout { size, alignment: item.alignment, shape: :array(item, count) }
    }
  }
}

fn scalar(kind: ScalarKind, size: Alignment, word_size: WordSize) -> Layout {
  Layout { size, alignment: min(size, word_size), shape: :scalar(kind) }
}

fn record(fields: [Type], word_size: WordSize) -> Layout fails TooLarge {
  var members = List<Member>(), end: Size = 0, alignment: Alignment = 1
  for field in fields {
    layout = layout_of(field, word_size)
    offset = end.round_up(layout.alignment)
    end = addressable(offset + layout.size, word_size)
    alignment = max(alignment, layout.alignment)
    members.push(Member { offset, layout })
  }

  Layout { size: end.round_up(alignment), alignment, shape: :record(members) }
}

// Whether an integer or a pointer has any of the bytes in from..to, which may reach outside the
// value. It visits only the members in that range, so a long array costs no more than a short one.
pub fn Layout.has_integer(self, from: Int, to: Int) -> Bool {
  start = max(from, 0)
  end = min(to, @size)
  if start >= end { return false }

  match @shape {
    :scalar(kind) => kind != :float
    :record(members) => {
      first = members.partition_point(member => member.offset + member.layout.size <= start)
      for member in members[first..] {
        if member.offset >= end { break }
        if member.layout.has_integer(start - member.offset, end - member.offset) { return true }
      }

      false
    }
    :array(item, _) => {
      for index in start / item.size..end.ceil_div(item.size) {
        offset = index * item.size
        if item.has_integer(start - offset, end - offset) { return true }
      }

      false
    }
  }
}
