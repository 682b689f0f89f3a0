import argplan { Bank, Convention, Planner, Register, Registers, Signature, Span, Type }
import ./model
import ./samples { Sample }

const roomy = Convention {
  argument_registers: Registers { integers: [0, 1, 2, 3], floats: [0, 1, 2, 3] },
}

fn banks(convention: Convention, type: Type) -> List<Bank> {
  plan = Planner(convention).plan(Signature { parameters: [type] })
  plan.arguments[0].registers.map(register => register.bank)
}

test "a piece is a float only if it holds no integer" {
  expect banks(roomy, :record([:f32, :f32, :f32])) == [:float, :float]
  expect banks(roomy, :record([:f32, :u8, :f64])) == [:integer, :float]
  expect banks(roomy, :record([:f32, :pointer])) == [:float, :integer]
  expect banks(roomy, :record([])) == []
}

test "the convention decides a piece's size, and whether floats have their own registers" {
  expect banks(Convention { ..roomy, word_size: 4 }, :record([:f32, :i64]))
    == [:float, :integer, :integer]

  expect banks(Convention { ..roomy, floats_as_integers: true }, :f64) == [:integer]
}

test "a huge value is placed without looking at all of its pieces" {
  plan = Planner(Convention { ..roomy, splits: true })
    .plan(Signature { parameters: [:array(:i64, 1 << 40)] })

  expect plan.arguments[0].registers.size == 4
  expect plan.arguments[0].stack == Span { offset: 0, size: (8 << 40) - 32 }
}

test "a register can't be listed twice" {
  expect Planner(Convention {
    argument_registers: Registers { floats: [1, 2, 1] },
  }) fails :repeated_register(Register { bank: :float, number: 1 })
}

test "a plan agrees with the plain version" (sample: Sample) {
  plan = Planner(sample.convention()).plan(sample.signature())
  expect plan.arguments == model.placements(sample.convention(), sample.signature())
}
