import argplan {
  Bank, Convention, Planner, Register, Registers, Signature, Span, TooLarge, Trailing, Type,
}
import ./helpers { large, plan_for }
import ./model
import ./samples { Sample }

const roomy = Convention {
  argument_registers: Registers { integers: [0, 1, 2, 3], floats: [0, 1, 2, 3] },
  result_registers: Registers { integers: [0, 1], floats: [0] },
}

fn banks(convention: Convention, type: Type) -> List<Bank> {
  plan_for(convention, [type]).arguments[0].registers.map(register => register.bank)
}

test "a convention's defaults are those that README.md lists" {
  expect roomy.word_size == 8 and roomy.largest_direct_record == 16
  expect not roomy.splits and roomy.backfills and not roomy.floats_as_integers
  expect roomy.trailing == :like_fixed and roomy.result_address_register is none
  expect roomy.reserved_stack_bytes == 0 and roomy.stack_alignment == 16
  expect not roomy.large_on_stack and not roomy.exact_sizes and not roomy.records_as_integers
  expect not roomy.float_records and not roomy.shared_positions and roomy.buffer_alignment == 1
  expect not roomy.hands_back_address and roomy.float_count_register is none
  expect not roomy.copies_trailing_floats
}

test "a piece is a float only if it holds no integer" {
  expect banks(roomy, :record([:f32, :f32, :f32])) == [:float, :float]
  expect banks(roomy, :record([:f32, :u8, :f64])) == [:integer, :float]
  expect banks(roomy, :record([:f32, :pointer])) == [:float, :integer]
  expect banks(roomy, :record([])) == []
}

test "the convention decides a piece's size, and whether floats have their own registers" {
  expect banks(Convention { ..roomy, word_size: 4 }, :record([:f32, :i64]))
    == [:float, :integer, :integer]

  expect banks(Convention { ..roomy, floats_as_integers: true }, :f64) == [:integer]
}

test "a huge value is placed without looking at all of its pieces" {
  plan = Planner(Convention { ..roomy, splits: true, largest_direct_record: 1 << 50 })
    .plan(Signature { parameters: [:array(:i64, 1 << 40)] })

  expect plan.arguments[0].registers.size == 4
  expect plan.arguments[0].stack == Span { offset: 0, size: (8 << 40) - 32 }
}

test "a value takes as many registers as the convention has, however many that is" {
  count = each(5, 11, 40, 300)
  pool = Registers {
    integers: List.filled_by(count, at => at),
    floats: List.filled_by(count, at => at),
  }

  convention = Convention {
    argument_registers: pool,
    result_registers: pool,
    largest_direct_record: 1 << 20,
    splits: each(false, true),
    backfills: each(false, true),
  }

  // These are just too few pieces to use up the registers, just enough, and too many.
  pairs: Type = :array(:record([:i64, :f64]), count + each(-1, 0, 1))
  signature = Signature { parameters: [pairs, :i64, :f64], result: pairs }
  plan = Planner(convention).plan(signature)
  expect (plan.arguments, plan.result) == model.plan(convention, signature)
}

test "a large record is copied above the stack arguments, and its address is passed" {
  just_large: Type = :array(:u8, 17)
  plan = Planner(Convention { ..roomy, argument_registers: Registers { integers: [5] } })
    .plan(Signature { parameters: [just_large, :array(:u8, 16), just_large] })

  expect plan.arguments[0].registers == [Register { bank: :integer, number: 5 }]
  expect plan.arguments.map(each => each.stack.size) == [0, 16, 8]
  expect plan.arguments.map(each => each.buffer?.offset) == [24, none, 48]
  expect plan.frame_size == 80
}

test "trailing arguments follow their own rule" {
  signature = Signature { parameters: [:f64], trailing: [:f64, :array(:u8, 99)] }
  rule = each(Trailing.all)
  plan = Planner(Convention { ..roomy, trailing: rule }).plan(signature)
  expected: List<List<Bank>> = match rule {
    :like_fixed => [[:float], [:float], [:integer]]
    :as_integers => [[:float], [:integer], [:integer]]
    :on_stack => [[:float], [], []]
  }

  expect plan.arguments.map(each => each.registers.map(register => register.bank)) == expected
  expect plan.arguments[2].buffer is not none
}

fn integer(number: Size) -> Register { Register { bank: :integer, number } }

test "a small result comes back in registers" {
  plan = plan_for(roomy, [:i32], :record([:f64, :u8]))
  expect plan.result.buffer is none
  expect plan.result.registers == [Register { bank: :float, number: 0 }, integer(0)]
  expect plan.arguments[0].registers == [integer(0)]
}

test "a result that's large or doesn't fit takes the first argument register for its address" {
  result: Type = each(large, Type.array(:f64, 2))
  plan = plan_for(roomy, [:i32], result)
  expect plan.result.buffer is not none and plan.result.registers == [integer(0)]
  expect plan.arguments[0].registers == [integer(1)]
}

test "a register that's set aside for the result's address carries nothing else" {
  planner = Planner(Convention { ..roomy, result_address_register: 8 })
  plan = planner.plan(Signature { parameters: [:i32], result: large })
  expect plan.result.buffer is not none and plan.result.registers == [integer(8)]
  expect plan.arguments[0].registers == [integer(0)]
  expect planner.plan(Signature { parameters: [:i32] }).arguments[0].registers == [integer(0)]
}

test "a scalar is never passed by address" {
  expect banks(Convention { ..roomy, largest_direct_record: 0 }, :f64) == [:float]
}

test "buffers that together exceed the address space are refused" {
  half: Type = :array(:u8, 1 << 31)
  planner = Planner(Convention { ..roomy, word_size: 4 })
  expect planner.plan(Signature { parameters: [half, half, half] }) fails TooLarge {}
}

test "a frame may fill the address space, but not exceed it" {
  (word_size, space) = each((4, 1 << 32), (8, 1 << 48))
  planner = Planner(Convention {
    ..roomy,
    word_size,
    largest_direct_record: each(16, 1 << 50),
    argument_registers: Registers { integers: [0] },
  })

  expect planner.plan(Signature { parameters: [:array(:u8, space)] }).frame_size == space
  expect planner.plan(Signature { parameters: [:array(:u8, space), :u8, :u8] }) fails TooLarge {}
}

test "the stack's alignment has to be a power of two" {
  alignment: Size = each(0, 12)
  expect Planner(Convention { ..roomy, stack_alignment: alignment }) fails :stack_alignment(_)
}

test "a register can't be listed twice" {
  expect Planner(Convention {
    ..roomy,
    argument_registers: Registers { floats: [1, 2, 1] },
  }) fails :repeated_register(Register { bank: :float, number: 1 })

  expect Planner(Convention {
    ..roomy,
    result_registers: Registers { integers: [4, 4] },
  }) fails :repeated_register(Register { bank: :integer, number: 4 })

  expect Planner(Convention { ..roomy, result_address_register: 2 }) fails :repeated_register(
    Register { bank: :integer, number: 2 }
  )
}

test "a plan agrees with the plain version" (sample: Sample) {
  plan = Planner(sample.convention()).plan(sample.signature())
  expect (plan.arguments, plan.result) == model.plan(sample.convention(), sample.signature())
  expect plan.float_copies == model.float_copies(sample.convention(), sample.signature())
}

fn held_in_record(take type: Type) -> Type {
  if type is :array(_, _) { :record([type]) } else { type }
}

test "an array travels as a record that holds it would" (sample: Sample) {
  planner = Planner(sample.convention())
  signature = sample.signature()
  bare = planner.plan(signature)
  held = planner.plan(Signature {
    parameters: signature.parameters.map(type => held_in_record(type)),
    trailing: signature.trailing.map(type => held_in_record(type)),
    result: held_in_record(signature.result),
  })

  expect bare.arguments == held.arguments and bare.result == held.result
}

test "the frame is aligned, and holds everything that's on the stack" (sample: Sample) {
  convention = sample.convention()
  plan = Planner(convention).plan(sample.signature())
  expect plan.frame_size % convention.stack_alignment == 0
  expect plan.frame_size >= convention.reserved_stack_bytes
  for placement in plan.arguments + [plan.result] {
    span = placement.buffer else placement.stack
    expect span.offset + span.size <= plan.frame_size
  }
}

test "the frame is no larger than its contents and its alignment need" (sample: Sample) {
  convention = sample.convention()
  (arguments, result) = model.plan(convention, sample.signature())
  spans = (arguments + [result]).map(placement => placement.buffer else placement.stack)
  end = max(
    spans.map(span => span.offset + span.size).max() else 0,
    convention.reserved_stack_bytes,
  )
  expect Planner(convention).plan(sample.signature()).frame_size
    == end.round_up(convention.word_size).round_up(convention.stack_alignment)
}
