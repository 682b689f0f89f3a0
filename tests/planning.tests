// Which registers and stack bytes each argument is given.
import argplan { Bank, Convention, Planner, Registers, Signature, Span, Trailing, Type }
import ./helpers { large, places, plain, plan_for, roomy }
import ./model
import ./samples { Sample }

fn banks(convention: Convention, type: Type) -> List<Bank> {
  plan_for(convention, [type]).arguments[0].registers.map(register => register.bank)
}

test "a piece is a float only if it holds no integer" {
  expect banks(roomy, :record([:f32, :f32, :f32])) == [:float, :float]
  expect banks(roomy, :record([:f32, :u8, :f64])) == [:integer, :float]
  expect banks(roomy, :record([:f32, :pointer])) == [:float, :integer]
  expect banks(roomy, :record([])) == []
}

test "the convention decides a piece's size, and whether floats have their own registers" {
  expect banks(Convention { ..roomy, word_size: 4 }, :record([:f32, :i64]))
    == [:float, :integer, :integer]

  expect banks(Convention { ..roomy, floats_as_integers: true }, :f64) == [:integer]
}

test "a huge value is placed without looking at all of its pieces" {
  plan = Planner(Convention { ..roomy, splits: true, largest_direct_record: 1 << 50 })
    .plan(Signature { parameters: [:array(:i64, 1 << 40)] })

  expect plan.arguments[0].registers.size == 4
  expect plan.arguments[0].stack == Span { offset: 0, size: (8 << 40) - 32 }
}

test "a value takes as many registers as the convention has, however many that is" {
  count = each(5, 11, 40, 300)
  pool = Registers {
    integers: List.filled_by(count, at => at),
    floats: List.filled_by(count, at => at),
  }

  convention = Convention {
    argument_registers: pool,
    result_registers: pool,
    largest_direct_record: 1 << 20,
    splits: each(false, true),
    backfills: each(false, true),
  }

  // These are just too few pieces to use up the registers, just enough, and too many.
  pairs: Type = :array(:record([:i64, :f64]), count + each(-1, 0, 1))
  signature = Signature { parameters: [pairs, :i64, :f64], result: pairs }
  plan = Planner(convention).plan(signature)
  expect (plan.arguments, plan.result) == model.plan(convention, signature)
}

test "trailing arguments follow their own rule" {
  signature = Signature { parameters: [:f64], trailing: [:f64, :array(:u8, 99)] }
  rule = each(Trailing.all)
  plan = Planner(Convention { ..roomy, trailing: rule }).plan(signature)
  expected: List<List<Bank>> = match rule {
    :like_fixed => [[:float], [:float], [:integer]]
    :as_integers => [[:float], [:integer], [:integer]]
    :on_stack => [[:float], [], []]
  }

  expect plan.arguments.map(each => each.registers.map(register => register.bank)) == expected
  expect plan.arguments[2].buffer is not none
}

test "a scalar is never passed by address" {
  expect banks(Convention { ..roomy, largest_direct_record: 0 }, :f64) == [:float]
}

const sharing = Convention { ..plain, shared_positions: true }

test "with shared positions, each piece uses up a register of both banks" {
  expect places(sharing, Signature { parameters: [:f32, :record([:i64, :f64]), :i8] })
    == "f4 | r2, f6 | stack[0..8] -> nowhere"
}

test "with shared positions, closing a bank closes both" {
  signature = Signature { parameters: [:i8, :i8, :array(:i64, 2), :f64] }
  expect places(sharing, signature) == "r1 | r2 | stack[0..16] | f6 -> nowhere"
  expect places(Convention { ..sharing, backfills: false }, signature)
    == "r1 | r2 | stack[0..16] | stack[16..24] -> nowhere"
}

test "a hidden first argument takes a position, but the result address's own register doesn't" {
  signature = Signature { parameters: [:f64, :i8], result: large }
  expect places(sharing, signature) == "f5 | r3 -> stack[0..24], by its address in r1"
  expect places(Convention { ..sharing, result_address_register: 9 }, signature)
    == "f4 | r2 -> stack[0..24], by its address in r9"
}

test "a plan agrees with the plain version" (sample: Sample) {
  plan = Planner(sample.convention()).plan(sample.signature())
  expect (plan.arguments, plan.result) == model.plan(sample.convention(), sample.signature())
  expect plan.float_copies == model.float_copies(sample.convention(), sample.signature())
}
