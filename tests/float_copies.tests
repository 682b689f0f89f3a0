// The second copy of a trailing float, under invented conventions.
import argplan { Convention, FloatCopy, Machine, Planner, Registers, Signature, Type }
import ./helpers { called, places, stale }
import ./model
import ./samples { CopyingSample }

const copying = Convention {
  argument_registers: Registers { integers: [4, 5, 6], floats: [7, 3] },
  result_registers: Registers { integers: [0], floats: [0] },
  trailing: :as_integers,
  float_count_register: 0,
  copies_trailing_floats: true,
}

fn copies(convention: Convention, signature: Signature) -> List<FloatCopy> {
  Planner(convention).plan(signature).float_copies
}

// The bytes 1, 2, 3 and so on, which are enough for three arguments.
const counted_bytes = List.filled_by(24, at => u8(at + 1))

test "a trailing float is copied to its position in the float list, if that's long enough" {
  signature = Signature { parameters: [:i32], trailing: [:f64, :f64] }
  expect places(copying, signature) == "r4 | r5 | r6 -> nowhere"
  expect copies(copying, signature) == [FloatCopy { argument: 1, from: 5, to: 3 }]

  machine = called(Planner(copying).plan(signature), counted_bytes)
  expect machine.integers[5] == 0x100f0e0d0c0b0a09 and machine.floats[3] == 0x100f0e0d0c0b0a09
  expect machine.integers[0] == 0 and machine.floats[7] == stale
}

test "a float in two pieces isn't copied, even if just one of them has a register" {
  narrow = Convention { ..copying, word_size: 4 }
  signature = Signature { parameters: [], trailing: [:f32, :f64] }
  expect places(narrow, signature) == "r4 | r5, r6 -> nowhere"
  expect copies(narrow, signature) == [FloatCopy { argument: 0, from: 4, to: 7 }]
  expect called(Planner(narrow).plan(signature), counted_bytes).floats[7] == 0x04030201

  pool = Registers { integers: [4], floats: [7] }
  splitting = Convention { ..narrow, argument_registers: pool, splits: true }
  one_f64 = Signature { parameters: [], trailing: [:f64] }
  expect places(splitting, one_f64) == "r4, stack[0..4] -> nowhere"
  expect copies(splitting, one_f64) == []
}

test "a trailing float in a float register or on the stack isn't copied" {
  signature = Signature { parameters: [:i32], trailing: [:f64] }
  like_fixed = Convention { ..copying, trailing: :like_fixed }
  expect places(like_fixed, signature) == "r4 | f7 -> nowhere"
  expect copies(like_fixed, signature) == []
  expect called(Planner(like_fixed).plan(signature), counted_bytes).integers[0] == 1
  expect copies(Convention { ..copying, trailing: :on_stack }, signature) == []
}

test "a record, an array or an integer isn't copied" {
  type = each(Type.record([:f64]), Type.array(:f32, 1), Type.array(:f64, 9), Type.i64)
  expect copies(copying, Signature { parameters: [], trailing: [type] }) == []
}

test "when all floats travel as integers, only the trailing ones are copied" {
  convention = Convention { ..copying, trailing: :like_fixed, floats_as_integers: true }
  expect copies(convention, Signature { parameters: [:f64], trailing: [:f64] })
    == [FloatCopy { argument: 1, from: 5, to: 3 }]
}

test "no copy goes to a fixed argument's register, but a later float still has its own" {
  signature = Signature { parameters: [:f64], trailing: [:f64, :f64] }
  expect places(copying, signature) == "f7 | r4 | r5 -> nowhere"
  expect copies(copying, signature) == [FloatCopy { argument: 2, from: 5, to: 3 }]
  expect called(Planner(copying).plan(signature), counted_bytes).floats[7] == 0x0807060504030201
}

test "a register that was only closed can take a copy" {
  closing = Convention { ..copying, backfills: false, largest_direct_record: 24 }
  signature = Signature { parameters: [:array(:f64, 3), :f64], trailing: [:f64] }
  expect places(closing, signature) == "stack[0..24] | stack[24..32] | r4 -> nowhere"
  expect copies(closing, signature) == [FloatCopy { argument: 2, from: 4, to: 7 }]
}

test "a call that's refused for another reason leaves no copy" {
  plan = Planner(Convention { ..copying, float_count_register: 8 })
    .plan(Signature { parameters: [], trailing: [:f64, :array(:i64, 3)] })

  (register_count, memory_size) = each((8, 64), (9, 16))
  var machine = Machine(register_count, memory_size)
  expect plan.send_arguments(List.filled(32, u8(1)), edit machine) fails _
  expect machine == Machine(register_count, memory_size)
}

test "thousands of registers take their copies, among many more arguments" {
  numbers = List<Size>.filled_by(3000, at => at)
  pool = Registers { integers: numbers, floats: numbers.reversed() }
  signature = Signature {
    parameters: List.filled(1000, Type.f32),
    trailing: List.filled(20_000, Type.f64),
  }

  expect copies(
    Convention { ..copying, argument_registers: pool, float_count_register: none },
    signature,
  ) == List.filled_by(2000, at => FloatCopy { argument: 2000 + at, from: 1000 + at, to: 1999 - at })
}

test "the copies agree with the plain version, and change nothing else in a plan" (
  drawn: CopyingSample,
) {
  convention = drawn.sample_with_copies().convention()
  signature = drawn.sample_with_copies().signature()
  plan = Planner(convention).plan(signature)
  expect plan.float_copies == model.float_copies(convention, signature)

  plain = Planner(Convention { ..convention, copies_trailing_floats: false }).plan(signature)
  expect plain.float_copies == []
  expect plan.arguments == plain.arguments and plan.result == plain.result
  expect plan.frame_size == plain.frame_size and plan.float_count == plain.float_count
}
