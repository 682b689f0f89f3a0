fn offsets(layout: Layout) -> List<Size> {
  :record(members) = layout.shape else panic("not a record")
  members.map(member => member.offset)
}

test "fields are aligned, and a record is padded to its widest field" {
  layout = layout_of(:record([:u8, :f64, :i16, :record([:u8, :i32]), :u8]), 8)
  expect offsets(layout) == [0, 8, 16, 20, 28]
  expect layout.size == 32 and layout.alignment == 8
}

test "with 4-byte words, pointers are smaller and nothing is aligned to 8" {
  layout = layout_of(:record([:u8, :f64, :pointer, :u8]), 4)
  expect offsets(layout) == [0, 4, 12, 16]
  expect layout.size == 20 and layout.alignment == 4
}

test "empty records and arrays have no bytes" {
  expect layout_of(:record([]), 8).size == 0
  expect layout_of(:array(:i64, 0), 8).size == 0
  expect layout_of(:array(:record([]), 1 << 50), 8).size == 0
}

test "a type that's larger than the address space is refused" {
  expect layout_of(:array(:u8, 1 << 32), 4).size == 1 << 32
  expect layout_of(:record([:array(:u8, 1 << 32), :u8]), 4) fails TooLarge {}
  expect layout_of(:array(:array(:u64, 1 << 40), 1 << 40), 8) fails TooLarge {}
}

test "integers are found through nested records and arrays, but not in padding" {
  layout = layout_of(:array(:record([:f32, :record([:u8]), :f64]), 1 << 40), 8)
  last = layout.size - 16
  expect layout.has_integer(last, last + 8)
  expect not layout.has_integer(last, last + 4)
  expect not layout.has_integer(last + 5, last + 100)
}

fn float_size(type: Type, word_size: WordSize = 8) -> FloatSize? {
  layout_of(type, word_size).float_record_size(word_size)
}

test "a float record is one to four floats of one type, at any depth" {
  expect float_size(:array(:f32, each(1..=4))) == 4
  expect float_size(:record([:f64, :array(:record([:f64]), each(0..=3))])) == 8
  expect float_size(:array(each(Type.f32, Type.f64), each(0, 5, 1 << 40))) is none
  expect float_size(:record([:f32, :f32, :f64])) is none
  expect float_size(:record([:f32, :i32])) is none
  expect float_size(:f32) is none
}

test "a float record's floats are no wider than a word" {
  expect float_size(:record([:f32, :f32]), word_size: 4) == 4
  expect float_size(:record([:f64]), word_size: 4) is none
}

test "an empty member spoils a float record only if it adds padding" {
  expect float_size(:record([:f32, :array(:record([]), 1 << 50), :array(:i32, 0)])) == 4
  expect float_size(:record([:f32, :f32, :array(:f64, 0)])) == 4
  expect float_size(:record([:f32, :array(:f64, 0)])) is none
}
