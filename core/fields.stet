// Reads and writes single numbers in the bytes of a call's arguments or result.

import ./layouts { Layout, ScalarKind, Type, WordSize, kind_of, offset_of, size_of }

type ScalarSize = Int where it is 1 | 2 | 4 | 8

// One scalar's place in those bytes. Look it up once, and keep it with the plan.
pub type Field {
  pub readonly offset: Size,
  pub readonly size: ScalarSize,
  pub readonly kind: ScalarKind,
}

pub type FieldError = no_such_scalar | out_of_range

FieldError is Shown {
  fn text(self) -> Text {
    match self {
      :no_such_scalar => "the path doesn't lead to a scalar"
      :out_of_range => "the number doesn't fit its type"
    }
  }
}

// Each step of the path picks a record's field or an array's item, in a value that's at `offset`.
pub fn find(layout: Layout, offset: Size, path: [Int]) -> Field fails FieldError {
  claim every type: Type {
    every word_size: WordSize {
      if layout.describes(type, word_size) {
        if succeeds {
          result.is_at(type, offset, path, word_size)
        } else {
          not leads_to_scalar(type, path)
        }
      }
    }
  }

  // It can't reach another value's bytes.
  claim if succeeds and layout.is_in_order() {
    offset <= result.offset and result.offset + result.size <= offset + layout.size
  }

  match (layout.shape, path.first()) {
    (:scalar(kind), none) => Field { offset, size: layout.size, kind }
    (:record(members), some(index)) if 0 <= index < members.size =>
      find(members[index].layout, offset + members[index].offset, path[1..])
    (:array(item, count), some(index)) if 0 <= index < count =>
      find(item, offset + index * item.size, path[1..])
    else => fail :no_such_scalar
  }
}

// Whether the bytes are long enough to have this scalar, as its own plan's always are.
pub fn Field.is_inside(self, values: [u8]) -> Bool { @offset + @size <= values.size }

// Returns the exact bits of any kind of scalar, with zeros above them.
pub fn Field.bits(self, values: [u8]) -> u64 {
  require @is_inside(values)
  claim never allocates
  claim every at in 0..8 {
    byte_of(result, at) == if at < @size { values[@offset + at] } else { 0 }
  }

  match @size {
    1 => values[@offset]
    2 => values.load_le16(@offset)
    4 => values.load_le32(@offset)
    else => values.load_le64(@offset)
  }
}

pub fn Field.set_bits(self, edit values: [u8], bits: u64) fails FieldError {
  require @is_inside(values)
  claim never allocates
  claim succeeds == (bits < 1 << (8 * @size))
  claim if succeeds {
    @bits(values) == bits and @leaves_the_rest(old values, values)
  } else {
    values == old values
  }

  if bits.bit_width() > 8 * @size { fail :out_of_range }
  @store(edit values, bits)
}

// Fails only for a u64 that's too large for an Int, which `bits` can read.
pub fn Field.int(self, values: [u8]) -> Int fails FieldError {
  require @kind != :float, @is_inside(values)
  claim never allocates
  claim succeeds == (@number_in(values) <= Int.max_value())
  claim if succeeds { result == @number_in(values) }

  bits = @bits(values)
  if @kind == :unsigned { return Int.of(bits) else fail :out_of_range }
  spare = 64 - 8 * @size
  Int.wrap(bits << spare) >> spare
}

pub fn Field.set_int(self, edit values: [u8], number: Int) fails FieldError {
  require @kind != :float, @is_inside(values)
  claim never allocates
  claim succeeds == @can_hold(number)
  claim if succeeds {
    @number_in(values) == number and @int(values) == number and @leaves_the_rest(old values, values)
  } else {
    values == old values
  }

  if @kind == :unsigned {
    return @set_bits(edit values, u64.of(number) else fail :out_of_range)
  }

  if number >> (8 * @size - 1) is not -1 | 0 { fail :out_of_range }
  @store(edit values, u64.wrap(number))
}

pub fn Field.float(self, values: [u8]) -> F64 {
  require @kind == :float, @is_inside(values)
  claim never allocates
  claim if @size == 4 {
    identical(result, F64(F32.from_bits(u32.wrap(@bits(values)))))
  }

  claim if @size == 8 { identical(result, F64.from_bits(@bits(values))) }

  bits = @bits(values)
  if @size == 4 { F32.from_bits(u32(bits)) } else { F64.from_bits(bits) }
}

// An f32 is rounded as in C, so a number that's too large for it becomes an infinity.
pub fn Field.set_float(self, edit values: [u8], number: F64) {
  require @kind == :float, @is_inside(values)
  claim never allocates
  claim @leaves_the_rest(old values, values)
  claim if @size == 4 { @bits(values) == F32(number).bits() }
  claim if @size == 8 { @bits(values) == number.bits() }

  @store(edit values, if @size == 4 { F32(number).bits() } else { number.bits() })
}

// Keeps as many of the low bits as the scalar has.
fn Field.store(self, edit values: [u8], bits: u64) {
  require @is_inside(values)
  claim @leaves_the_rest(old values, values)
  claim @bits(values) == bits & (u64.max_value() >> (64 - 8 * @size))

  match @size {
    1 => values[@offset] = u8.wrap(bits)
    2 => values.store_le16(@offset, u16.wrap(bits))
    4 => values.store_le32(@offset, u32.wrap(bits))
    else => values.store_le64(@offset, bits)
  }
}

// The claims above are written in terms of these definitions.

// It's the scalar that the path leads to, in a value of that type that's at `offset`.
internal spec fn Field.is_at(
  self,
  type: Type,
  offset: Int,
  path: [Int],
  word_size: WordSize,
) -> Bool {
  decreases path.size

  index = path.first()
    else return kind_of(type) == @kind and @offset == offset and @size == size_of(type, word_size)
  match type {
    :record(fields) => 0 <= index < fields.size
      and @is_at(fields[index], offset + offset_of(fields, index, word_size), path[1..], word_size)
    :array(item, count) => 0 <= index < count
      and @is_at(item, offset + index * size_of(item, word_size), path[1..], word_size)
    else => false
  }
}

internal spec fn leads_to_scalar(type: Type, path: [Int]) -> Bool {
  decreases path.size

  index = path.first() else return kind_of(type) is not none
  match type {
    :record(fields) => 0 <= index < fields.size and leads_to_scalar(fields[index], path[1..])
    :array(item, count) => 0 <= index < count and leads_to_scalar(item, path[1..])
    else => false
  }
}

spec fn Field.can_hold(self, number: Int) -> Bool {
  count = 1 << (8 * @size)
  if @kind == :signed { -count <= 2 * number < count } else { 0 <= number < count }
}

// The integer that compiled code sees in its bytes. The lowest byte comes first, and a signed type
// is in two's complement.
spec fn Field.number_in(self, values: [u8]) -> Int {
  count = 1 << (8 * @size)
  unsigned = little_endian(values[@offset..@offset + @size])
  if @kind == :signed and 2 * unsigned >= count { unsigned - count } else { unsigned }
}

spec fn Field.leaves_the_rest(self, before: [u8], after: [u8]) -> Bool {
  after.size == before.size
    and every at, byte in after { @offset <= at < @offset + @size or byte == before[at] }
}
