// Which records and arrays are large, which are float records, and how each of those travels.
import argplan { Convention, Machine, Planner, Signature, Trailing, Type }
import ./helpers { large, places, plain, plan_for, received_arguments, three_f32 }
import ./samples { Sample }

test "a large argument on the stack takes no register, and closes no bank" {
  convention = Convention {
    ..plain,
    large_on_stack: true,
    splits: each(false, true),
    backfills: each(false, true),
  }

  expect places(convention, Signature { parameters: [:array(:u8, 17), :i32], result: large })
    == "stack[0..24] | r2 -> stack[24..48], by its address in r1"
}

test "a large trailing argument lies on the stack too, whatever the rule for those" {
  convention = Convention { ..plain, large_on_stack: true, trailing: each(Trailing.all) }
  expect places(convention, Signature { parameters: [], trailing: [large] })
    == "stack[0..24] -> nowhere"
}

test "with exact sizes, a record is large unless its size is zero or a power of two" {
  convention = Convention { ..plain, exact_sizes: true }
  size = each(0..=32)
  bytes: Type = :array(:u8, size)
  plan = plan_for(convention, [bytes], bytes)
  expect (plan.arguments[0].buffer is none) == (size is 0 | 1 | 2 | 4 | 8 | 16)
  expect (plan.result.buffer is none) == (size is 0 | 1 | 2 | 4 | 8)
}

test "records as integers leave a lone float in its own bank" {
  signature = Signature { parameters: [:array(:f32, 3), :f64], result: :record([:f64]) }
  expect places(Convention { ..plain, records_as_integers: true }, signature) == "r1, r2 | f4 -> r0"
}

const floating = Convention { ..plain, float_records: true }
const f32_array: Type = :array(:f32, 3)
const f64_array: Type = :array(:f64, 3)

test "a float record takes a register for each float, whatever the other choices about records" {
  convention = Convention {
    ..floating,
    largest_direct_record: each(0, 16),
    large_on_stack: each(false, true),
    exact_sizes: each(false, true),
    records_as_integers: each(false, true),
  }

  (record, float_size) = each((f32_array, 4), (f64_array, 8))
  signature = Signature { parameters: [record], result: :record([:f32]) }
  expect places(convention, signature) == "f4, f5, f6 -> f0"
  expect Planner(convention).plan(signature).arguments[0].float_size == float_size
}

test "with too few registers, a float record lies whole on the stack, or is returned by address" {
  splitting = Convention { ..floating, splits: true }
  signature = Signature { parameters: [:f32, f32_array, :f32], result: :array(:f32, 2) }
  expect places(splitting, signature)
    == "f4 | stack[0..16] | f5 -> stack[16..24], by its address in r1"
  expect places(Convention { ..splitting, backfills: false }, signature)
    == "f4 | stack[0..16] | stack[16..24] -> stack[24..32], by its address in r1"
  expect Planner(splitting).plan(signature).arguments[1].float_size is none
}

test "a float record that finds too few shared positions gives them back, or closes both banks" {
  convention = Convention {
    ..floating,
    shared_positions: true,
    splits: true,
    result_address_register: 9,
  }

  signature = Signature { parameters: [:i32, three_f32, :i32], result: :record([:f32, :f32]) }

  expect places(convention, signature)
    == "r1 | stack[0..16] | r2 -> stack[16..24], by its address in r9"
  expect places(Convention { ..convention, backfills: false }, signature)
    == "r1 | stack[0..16] | stack[16..24] -> stack[24..32], by its address in r9"
}

test "what travels as integers isn't a float record, and so may be large" {
  expected = "r1, r2 | stack[0..24], by its address in r3 -> nowhere"
  signature = Signature { parameters: [], trailing: [f32_array, f64_array] }
  expect places(Convention { ..floating, floats_as_integers: true }, signature) == expected
  expect places(Convention { ..floating, trailing: :as_integers }, signature) == expected
  expect places(Convention { ..floating, trailing: :on_stack }, signature)
    == "stack[0..16] | stack[16..40] -> nowhere"
}

test "the receiver of a float record ignores what's above each float, and zeroes the gap" {
  var machine = Machine(7, 0)
  for number in 4..=6 { machine.floats[number] = 0xdead_beef_0000_0000 + u64(number) }
  received = received_arguments(plan_for(floating, [f32_array]), machine)
  expect received.load_le32s(word => word) == [4, 5, 6, 0]
}

fn held_in_record(take type: Type) -> Type {
  if type is :array(_, _) { :record([type]) } else { type }
}

test "an array travels as a record that holds it would" (sample: Sample) {
  planner = Planner(sample.convention())
  signature = sample.signature()
  bare = planner.plan(signature)
  held = planner.plan(Signature {
    parameters: signature.parameters.map(type => held_in_record(type)),
    trailing: signature.trailing.map(type => held_in_record(type)),
    result: held_in_record(signature.result),
  })

  expect bare.arguments == held.arguments and bare.result == held.result
}
