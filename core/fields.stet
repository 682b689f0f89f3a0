// Reads and writes single numbers in the bytes of a call's arguments or result.

import ./layouts { Layout, ScalarKind }

type ScalarSize = Int where 1 <= it <= 8

// One scalar's place in those bytes. Look it up once, and keep it with the plan.
pub type Field {
  pub readonly offset: Size,
  pub readonly size: ScalarSize,
  pub readonly kind: ScalarKind,
}

pub type FieldError = no_such_scalar | out_of_range

FieldError is Shown {
  fn text(self) -> Text {
    match self {
      :no_such_scalar => "the path doesn't lead to a scalar"
      :out_of_range => "the number doesn't fit its type"
    }
  }
}

// Each step of the path picks a record's field or an array's item, in a value that's at `offset`.
pub fn find(layout: Layout, offset: Size, path: [Int]) -> Field fails FieldError {
  match (layout.shape, path.first()) {
    (:scalar(kind), none) => Field { offset, size: layout.size, kind }
    (:record(members), some(index)) if 0 <= index < members.size =>
      find(members[index].layout, offset + members[index].offset, path[1..])
    (:array(item, count), some(index)) if 0 <= index < count =>
      find(item, offset + index * item.size, path[1..])
    else => fail :no_such_scalar
  }
}

// Whether the bytes are long enough to have this scalar, as its own plan's always are.
pub fn Field.is_inside(self, values: [u8]) -> Bool { @offset + @size <= values.size }

// Returns the exact bits of any kind of scalar, with zeros above them.
pub fn Field.bits(self, values: [u8]) -> u64 {
  require @is_inside(values)
  claim never allocates

  match @size {
    1 => values[@offset]
    2 => values.load_le16(@offset)
    4 => values.load_le32(@offset)
    else => values.load_le64(@offset)
  }
}

pub fn Field.set_bits(self, edit values: [u8], bits: u64) fails FieldError {
  require @is_inside(values)
  claim never allocates

  if bits.bit_width() > 8 * @size { fail :out_of_range }
  @store(edit values, bits)
}

// Fails only for a u64 that's too large for an Int, which `bits` can read.
pub fn Field.int(self, values: [u8]) -> Int fails FieldError {
  require @kind != :float, @is_inside(values)
  claim never allocates

  bits = @bits(values)
  if @kind == :unsigned { return Int.of(bits) else fail :out_of_range }
  spare = 64 - 8 * @size
  Int.wrap(bits << spare) >> spare
}

pub fn Field.set_int(self, edit values: [u8], number: Int) fails FieldError {
  require @kind != :float, @is_inside(values)
  claim never allocates

  if @kind == :unsigned {
    return @set_bits(edit values, u64.of(number) else fail :out_of_range)
  }

  if number >> (8 * @size - 1) is not -1 | 0 { fail :out_of_range }
  @store(edit values, u64.wrap(number))
}

pub fn Field.float(self, values: [u8]) -> F64 {
  require @kind == :float, @is_inside(values)
  claim never allocates

  bits = @bits(values)
  if @size == 4 { F32.from_bits(u32(bits)) } else { F64.from_bits(bits) }
}

// An f32 gets the nearest value that it can hold.
pub fn Field.set_float(self, edit values: [u8], number: F64) {
  require @kind == :float, @is_inside(values)
  claim never allocates

  @store(edit values, if @size == 4 { F32(number).bits() } else { number.bits() })
}

// Keeps as many of the low bits as the scalar has.
fn Field.store(self, edit values: [u8], bits: u64) {
  match @size {
    1 => values[@offset] = u8.wrap(bits)
    2 => values.store_le16(@offset, u16.wrap(bits))
    4 => values.store_le32(@offset, u32.wrap(bits))
    else => values.store_le64(@offset, bits)
  }
}
