// The register in which a caller says how many float registers its arguments take.
import argplan { Convention, FloatCount, Machine, Planner, Signature }
import ./helpers { large, plain, plan_for, reply_from }

const counting = Convention { ..plain, float_count_register: 7 }

test "the float count leaves out the result, and registers that were closed or only used up" {
  planner =
    Planner(Convention { ..counting, backfills: false, shared_positions: each(false, true) })
  closing = Signature { parameters: [:f32, :f32, :array(:f64, 2)], result: :f64 }
  expect planner.plan(closing).float_count == FloatCount { register: 7, count: 2 }
  expect planner.plan(Signature { parameters: [:i8, :f32] }).float_count?.count == 1
  expect Planner(plain).plan(closing).float_count is none
}

test "every call sends the float count, and only sending the arguments needs its register" {
  plan = plan_for(counting)
  var machine = Machine(8, 0), value = plan.new_result()
  machine.integers.fill(u64.max_value())
  plan.send_arguments(plan.new_arguments(), edit machine)
  expect machine.integers[7] == 0

  machine.integers.truncate(7)
  plan.send_result(value, reply_from(plan, machine), edit machine)
  expect plan.receive_result(edit machine, edit value) succeeds
}

test "a call that's refused leaves no float count, and one with no register for it sends nothing" {
  plan = plan_for(counting, [:f64, large])
  var short = Machine(7, 64), full = Machine(8, 16)
  expect plan.send_arguments(List.filled(32, u8(1)), edit short) fails :too_few_registers
  expect plan.send_arguments(List.filled(32, u8(1)), edit full) fails :stack_overflow
  expect short == Machine(7, 64) and full == Machine(8, 16)
}
