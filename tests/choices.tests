// Each of the choices that real conventions need, alone and where it meets another rule.
import argplan { Convention, FloatCount, Machine, Planner, Registers, Signature, Trailing, Type }
import ./helpers { begin_call, large, places, plan_for, received_arguments, reply_from, three_f32 }

const plain = Convention {
  argument_registers: Registers { integers: [1, 2, 3], floats: [4, 5, 6] },
  result_registers: Registers { integers: [0], floats: [0] },
}

test "a large argument on the stack takes no register, and closes no bank" {
  convention = Convention {
    ..plain,
    large_on_stack: true,
    splits: each(false, true),
    backfills: each(false, true),
  }

  expect places(convention, Signature { parameters: [:array(:u8, 17), :i32], result: large })
    == "stack[0..24] | r2 -> stack[24..48], by its address in r1"
}

test "a large trailing argument lies on the stack too, whatever the rule for those" {
  convention = Convention { ..plain, large_on_stack: true, trailing: each(Trailing.all) }
  expect places(convention, Signature { parameters: [], trailing: [large] })
    == "stack[0..24] -> nowhere"
}

test "with exact sizes, a record is large unless its size is zero or a power of two" {
  convention = Convention { ..plain, exact_sizes: true }
  size = each(0..=32)
  bytes: Type = :array(:u8, size)
  plan = plan_for(convention, [bytes], bytes)
  expect (plan.arguments[0].buffer is none) == (size is 0 | 1 | 2 | 4 | 8 | 16)
  expect (plan.result.buffer is none) == (size is 0 | 1 | 2 | 4 | 8)
}

test "records as integers leave a lone float in its own bank" {
  signature = Signature { parameters: [:array(:f32, 3), :f64], result: :record([:f64]) }
  expect places(Convention { ..plain, records_as_integers: true }, signature) == "r1, r2 | f4 -> r0"
}

const floating = Convention { ..plain, float_records: true }
const f32_array: Type = :array(:f32, 3)
const f64_array: Type = :array(:f64, 3)

test "a float record takes a register for each float, whatever the other choices about records" {
  convention = Convention {
    ..floating,
    largest_direct_record: each(0, 16),
    large_on_stack: each(false, true),
    exact_sizes: each(false, true),
    records_as_integers: each(false, true),
  }

  (record, float_size) = each((f32_array, 4), (f64_array, 8))
  signature = Signature { parameters: [record], result: :record([:f32]) }
  expect places(convention, signature) == "f4, f5, f6 -> f0"
  expect Planner(convention).plan(signature).arguments[0].float_size == float_size
}

test "with too few registers, a float record lies whole on the stack, or is returned by address" {
  splitting = Convention { ..floating, splits: true }
  signature = Signature { parameters: [:f32, f32_array, :f32], result: :array(:f32, 2) }
  expect places(splitting, signature)
    == "f4 | stack[0..16] | f5 -> stack[16..24], by its address in r1"
  expect places(Convention { ..splitting, backfills: false }, signature)
    == "f4 | stack[0..16] | stack[16..24] -> stack[24..32], by its address in r1"
  expect Planner(splitting).plan(signature).arguments[1].float_size is none
}

test "what travels as integers isn't a float record, and so may be large" {
  expected = "r1, r2 | stack[0..24], by its address in r3 -> nowhere"
  signature = Signature { parameters: [], trailing: [f32_array, f64_array] }
  expect places(Convention { ..floating, floats_as_integers: true }, signature) == expected
  expect places(Convention { ..floating, trailing: :as_integers }, signature) == expected
  expect places(Convention { ..floating, trailing: :on_stack }, signature)
    == "stack[0..16] | stack[16..40] -> nowhere"
}

test "the receiver of a float record ignores what's above each float, and zeroes the gap" {
  var machine = Machine(7, 0)
  for number in 4..=6 { machine.floats[number] = 0xdead_beef_0000_0000 + u64(number) }
  received = received_arguments(plan_for(floating, [f32_array]), machine)
  expect received.load_le32s(word => word) == [4, 5, 6, 0]
}

const sharing = Convention { ..plain, shared_positions: true }

test "a float record that finds too few shared positions gives them back, or closes both banks" {
  convention = Convention {
    ..sharing,
    float_records: true,
    splits: true,
    result_address_register: 9,
  }

  signature = Signature { parameters: [:i32, three_f32, :i32], result: :record([:f32, :f32]) }

  expect places(convention, signature)
    == "r1 | stack[0..16] | r2 -> stack[16..24], by its address in r9"
  expect places(Convention { ..convention, backfills: false }, signature)
    == "r1 | stack[0..16] | stack[16..24] -> stack[24..32], by its address in r9"
}

test "with shared positions, each piece uses up a register of both banks" {
  expect places(sharing, Signature { parameters: [:f32, :record([:i64, :f64]), :i8] })
    == "f4 | r2, f6 | stack[0..8] -> nowhere"
}

test "with shared positions, closing a bank closes both" {
  signature = Signature { parameters: [:i8, :i8, :array(:i64, 2), :f64] }
  expect places(sharing, signature) == "r1 | r2 | stack[0..16] | f6 -> nowhere"
  expect places(Convention { ..sharing, backfills: false }, signature)
    == "r1 | r2 | stack[0..16] | stack[16..24] -> nowhere"
}

test "a hidden first argument takes a position, but the result address's own register doesn't" {
  signature = Signature { parameters: [:f64, :i8], result: large }
  expect places(sharing, signature) == "f5 | r3 -> stack[0..24], by its address in r1"
  expect places(Convention { ..sharing, result_address_register: 9 }, signature)
    == "f4 | r2 -> stack[0..24], by its address in r9"
}

test "result registers don't share positions" {
  expect places(sharing, Signature { parameters: [], result: :record([:i64, :f64]) })
    == " -> r0, f0"
}

test "shared positions need argument lists of equal length" {
  pool = each(Registers { integers: [1] }, Registers { floats: [1] })
  expect Planner(Convention { ..sharing, argument_registers: pool }) fails :unequal_banks
  expect Planner(Convention { ..sharing, result_registers: pool }) succeeds
}

test "every buffer begins at a multiple of the buffer alignment, but a stack argument needn't" {
  aligned = Convention { ..plain, buffer_alignment: 16, reserved_stack_bytes: 8 }
  signature = Signature { parameters: [large], result: large }
  expect places(aligned, signature)
    == "stack[48..72], by its address in r2 -> stack[16..40], by its address in r1"
  expect places(Convention { ..aligned, large_on_stack: true }, signature)
    == "stack[8..32] -> stack[32..56], by its address in r1"
}

test "the buffer alignment has to be a power of two, and no more than the stack's" {
  expect Planner(Convention { ..plain, buffer_alignment: each(1, 2, 16) }) succeeds
  expect Planner(Convention { ..plain, buffer_alignment: each(0, 12, 32) }) fails :buffer_alignment(
    _
  )
}

const handing_back = Convention {
  ..plain,
  result_registers: Registers { integers: [7, 0] },
  hands_back_address: true,
}

test "a plan shows the register that hands an address back, only if there's one to hand back" {
  expect plan_for(handing_back, result: large).handed_back_register == 7
  expect plan_for(handing_back, [large], :i8).handed_back_register is none
  expect plan_for(plain, result: large).handed_back_register is none
}

test "the address that's handed back is the one that the receiver was given" {
  plan = plan_for(handing_back, result: large)
  var machine = Machine(8, 64)
  machine.integers[1] = 5
  reply = reply_from(plan, machine)
  machine.integers[1] = 9
  plan.send_result(plan.new_result(), reply, edit machine)
  expect machine.integers == [0, 9, 0, 0, 0, 0, 0, 5]
}

test "only sending the result needs the register that hands its address back" {
  plan = plan_for(handing_back, result: large)
  var machine = Machine(7, 64), value = List.filled(24, u8(1))
  reply = begin_call(plan, edit machine)
  before = machine
  expect plan.send_result(value, reply, edit machine) fails :too_few_registers
  expect machine == before
  expect plan.receive_result(edit machine, edit value) succeeds
}

test "an address that reaches outside memory isn't handed back" {
  plan = plan_for(handing_back, result: large)
  var machine = Machine(8, 64)
  machine.integers[1] = 41
  reply = reply_from(plan, machine)
  expect plan.send_result(plan.new_result(), reply, edit machine) fails :bad_address(41)
  expect machine.integers[7] == 0
}

test "handing an address back needs an integer result register" {
  floats_only = Convention { ..handing_back, result_registers: Registers { floats: [0] } }
  expect Planner(floats_only) fails :no_register_to_hand_back
}

const counting = Convention { ..plain, float_count_register: 7 }

test "the float count leaves out the result, and registers that were closed or only used up" {
  planner =
    Planner(Convention { ..counting, backfills: false, shared_positions: each(false, true) })
  closing = Signature { parameters: [:f32, :f32, :array(:f64, 2)], result: :f64 }
  expect planner.plan(closing).float_count == FloatCount { register: 7, count: 2 }
  expect planner.plan(Signature { parameters: [:i8, :f32] }).float_count?.count == 1
  expect Planner(plain).plan(closing).float_count is none
}

test "every call sends the float count, and only sending the arguments needs its register" {
  plan = plan_for(counting)
  var machine = Machine(8, 0), value = plan.new_result()
  machine.integers.fill(u64.max_value())
  plan.send_arguments(plan.new_arguments(), edit machine)
  expect machine.integers[7] == 0

  machine.integers.truncate(7)
  plan.send_result(value, reply_from(plan, machine), edit machine)
  expect plan.receive_result(edit machine, edit value) succeeds
}

test "a call that's refused leaves no float count, and one with no register for it sends nothing" {
  plan = plan_for(counting, [:f64, large])
  var short = Machine(7, 64), full = Machine(8, 16)
  expect plan.send_arguments(List.filled(32, u8(1)), edit short) fails :too_few_registers
  expect plan.send_arguments(List.filled(32, u8(1)), edit full) fails :stack_overflow
  expect short == Machine(7, 64) and full == Machine(8, 16)
}

test "the float count can't be in an argument's register, or the result address's" {
  own_address = Convention { ..plain, result_address_register: 9 }
  expect Planner(Convention {
    ..own_address,
    float_count_register: each(1, 3, 9),
  }) fails :repeated_register(_)

  // r0 is a result register, and f4 is in the other bank.
  expect Planner(Convention { ..own_address, float_count_register: each(0, 4) }) succeeds
}
