import argplan { Convention, Field, Registers, Type }
import ./helpers { plan_for }

const no_registers = Convention { argument_registers: Registers {}, result_registers: Registers {} }

fn lone(take type: Type) -> Field { plan_for(no_registers, [type]).argument_field(0) }

test "a path leads through records and arrays" {
  rows: Type = :record([:u8, :array(:record([:i16, :f32]), 3)])
  plan = plan_for(no_registers, [:i8, rows], rows)
  field = plan.argument_field(1, [1, 2, 1])
  expect field.offset == 8 + 4 + 16 + 4 and field.size == 4 and field.kind == :float
  expect plan.result_field([1, 2, 1]).offset == 4 + 16 + 4

  paths: List<List<Int>> = [[], [1], [2], [-1], [0, 0], [1, 3, 0], [1, -1, 0]]
  for path in paths { expect plan.argument_field(1, path) fails :no_such_scalar }
  expect plan.argument_field(each(-1, 2)) fails :no_such_scalar
}

test "an integer keeps any number in its range, and refuses the rest" (number: Int) {
  ranges: List<(Type, Int, Int)> = [
    (:i8, -128, 127),
    (:u8, 0, 255),
    (:i16, -32_768, 32_767),
    (:u16, 0, 65_535),
    (:i32, -(1 << 31), (1 << 31) - 1),
    (:u32, 0, (1 << 32) - 1),
    (:i64, Int.min_value(), Int.max_value()),
    (:u64, 0, Int.max_value()),
  ]

  for (type, low, high) in ranges {
    field = lone(type)
    for tried in [number, low, high, low -% 1, high +% 1] {
      var values = List.filled(9, u8(7))
      if low <= tried <= high {
        field.set_int(edit values, tried)
        expect field.int(values) == tried and values[field.size..].all(byte => byte == 7)
      } else {
        expect field.set_int(edit values, tried) fails :out_of_range
        expect values.all(byte => byte == 7)
      }
    }
  }
}

test "an integer's bytes are little-endian two's complement, at its own width" {
  cases: List<(Type, Int, List<u8>)> = [
    (:u8, 7, [0x07]),
    (:u16, 4660, [0x34, 0x12]),
    (:i16, -2, [0xfe, 0xff]),
    (:i32, 7, [0x07, 0, 0, 0]),
    (:i64, Int.min_value(), [0, 0, 0, 0, 0, 0, 0, 0x80]),
    (:i8, -128, [0x80]),
    (:u8, 128, [0x80]),
    (:u32, 0x8765_4321, [0x21, 0x43, 0x65, 0x87]),
    (:u64, 0x0807_0605_0403_0201, [1, 2, 3, 4, 5, 6, 7, 8]),
    (:pointer, 0x40_1000, [0, 0x10, 0x40, 0, 0, 0, 0, 0]),
  ]

  for (type, number, bytes) in cases {
    var values = List.filled(bytes.size, u8(0xaa))
    lone(type).set_int(edit values, number)
    expect values == bytes
    expect lone(type).int(bytes) == number
  }
}

test "bits reach the values that an Int can't hold" {
  var values = List.filled(8, u8(0))
  lone(:u64).set_bits(edit values, u64.max_value())
  expect lone(:u64).bits(values) == u64.max_value()
  expect lone(:u64).int(values) fails :out_of_range
  expect lone(:f32).set_bits(edit values, 1 << 32) fails :out_of_range
}

test "floats are stored at their own width" {
  var values = List.filled(8, u8(0))
  lone(:f32).set_float(edit values, -1.5)
  expect values.le64(0) == 0xbfc0_0000 and lone(:f32).float(values) == -1.5
  lone(:f64).set_float(edit values, 0.1)
  expect lone(:f64).float(values) == 0.1
}

test "a float is read back as it was set" (narrow: F32, wide: F64) {
  var values = List.filled(8, u8(0))
  for (type, number) in [(Type.f32, F64(narrow)), (Type.f64, wide)] {
    lone(type).set_float(edit values, number)
    read = lone(type).float(values)
    expect if number.is_nan() { read.is_nan() } else { read.bits() == number.bits() }
  }
}

test "a number that's too large for an f32 becomes an infinity" {
  var values = List.filled(8, u8(0))
  sign = each(1.0, -1.0)
  lone(:f32).set_float(edit values, sign * 1e300)
  expect lone(:f32).float(values) == sign * F64.infinity()
}

test "a field knows when the bytes are too few for it" {
  field = plan_for(no_registers, [:i8, :f32]).argument_field(1)
  expect field.is_inside(List.filled(12, u8(0)))
  expect not field.is_inside(List.filled(11, u8(0))) and not field.is_inside("")
}
