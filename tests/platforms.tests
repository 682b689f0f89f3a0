// Worked cases for the ready-made conventions.
import argplan {
  Convention, FloatCopy, FloatCount, Machine, Plan, Planner, Signature, Type, aarch64_linux,
  system_v_x86_64, windows_x64,
}
import ./helpers { called, places, received_arguments, reply_from, stale, three_f32, three_i64 }
import ./samples { CopyingSample, noise }

fn answered(plan: Plan, take machine: Machine) -> Machine {
  plan.send_result(plan.new_result(), reply_from(plan, machine), edit machine)
  machine
}

test "System V puts a large argument on the stack, and hands a result's address back" {
  signature = Signature { parameters: [:i32, three_i64, :i64], result: three_i64 }
  expect places(system_v_x86_64, signature)
    == "r6 | stack[0..24] | r2 -> stack[24..48], by its address in r7"

  plan = Planner(system_v_x86_64).plan(signature)
  expect plan.frame_size == 48 and plan.handed_back_register == 0
  machine = called(plan, plan.new_arguments())
  expect machine.integers[0] == 0
  expect answered(plan, machine).integers[0] == u64(machine.stack_pointer + 24)
}

test "System V counts the float registers" {
  signature = Signature {
    parameters: [:pointer],
    trailing: [:f64, :i32, :record([:f64, :f64])],
    result: :i32,
  }

  expect places(system_v_x86_64, signature) == "r7 | f0 | r6 | f1, f2 -> r0"
  plan = Planner(system_v_x86_64).plan(signature)
  expect plan.float_count == FloatCount { register: 0, count: 3 }
  expect called(plan, plan.new_arguments()).integers[0] == 3
}

test "System V passes an array by value, and aligns a record on the stack to just a word" {
  expect places(system_v_x86_64, Signature { parameters: [:array(:i32, 2)] }) == "r7 -> nowhere"

  parameters = List.filled(7, Type.i64) + [Type.record([:i64, :i64])]
  expect places(system_v_x86_64, Signature { parameters })
    == "r7 | r6 | r2 | r1 | r8 | r9 | stack[0..8] | stack[8..24] -> nowhere"
}

test "Windows goes by position, and passes small records as integers" {
  signature = Signature {
    parameters: [:i32, :f64, :record([:f32, :f32]), :f32, :i8],
    result: :record([:f64]),
  }

  expect places(windows_x64, signature) == "r1 | f1 | r8 | f3 | stack[32..40] -> r0"
  expect Planner(windows_x64).plan(signature).frame_size == 48
}

test "Windows passes records of other sizes in aligned buffers" {
  signature = Signature {
    parameters: [:record([:u8, :u8, :u8]), :f64],
    trailing: [:f64, :i32],
    result: :record([:i32, :i32, :i32]),
  }

  expect places(windows_x64, signature)
    == "stack[64..67], by its address in r2 | f2 | r9 | stack[32..40] -> stack[48..60], by its address in r1"
  expect Planner(windows_x64).plan(signature).frame_size == 80
}

const with_floats = Signature {
  parameters: [:pointer],
  trailing: [:f64, :i32, :f64, :f64],
  result: :i32,
}

fn five_values(plan: Plan) -> List<u8> {
  var arguments = plan.new_arguments()
  plan.argument_field(0).set_int(edit arguments, 0x1000)
  plan.argument_field(1).set_float(edit arguments, 2.5)
  plan.argument_field(2).set_int(edit arguments, 7)
  plan.argument_field(3).set_float(edit arguments, -1.0)
  plan.argument_field(4).set_float(edit arguments, 4.0)
  arguments
}

fn all_fixed(signature: Signature) -> Signature {
  Signature { parameters: signature.parameters + signature.trailing, result: signature.result }
}

test "Windows sends a trailing float in both banks" {
  expect places(windows_x64, with_floats) == "r1 | r2 | r8 | r9 | stack[32..40] -> r0"
  plan = Planner(windows_x64).plan(with_floats)
  expect plan.frame_size == 48
  expect plan.float_copies
    == [FloatCopy { argument: 1, from: 2, to: 1 }, FloatCopy { argument: 3, from: 9, to: 3 }]

  machine = called(plan, five_values(plan))
  expect machine.integers[2] == 0x4004000000000000 and machine.floats[1] == 0x4004000000000000
  expect machine.integers[9] == 0xbff0000000000000 and machine.floats[3] == 0xbff0000000000000
  expect machine.floats[0] == stale and machine.floats[2] == stale

  fixed = Planner(windows_x64).plan(all_fixed(with_floats))
  expect received_arguments(fixed, machine) == five_values(fixed)
}

test "a Windows receiver ignores the copies, and needs no float registers for them" {
  plan = Planner(windows_x64).plan(with_floats)
  var machine = called(plan, five_values(plan))
  machine.floats[1] = 1
  machine.floats[3] = 3
  expect received_arguments(plan, machine) == five_values(plan)
  machine.floats.clear()
  expect received_arguments(plan, machine) == five_values(plan)
}

test "a Windows call is refused if a copy has no register, unless the choice is turned off" {
  before = Machine { ..Machine(10, 256), floats: [1, 2, 3] }
  var machine = copy before
  plan = Planner(windows_x64).plan(with_floats)
  expect plan.send_arguments(five_values(plan), edit machine) fails :too_few_registers
  expect machine == before

  plain = Planner(Convention { ..windows_x64, copies_trailing_floats: false }).plan(with_floats)
  plain.send_arguments(five_values(plain), edit machine)
  expect plain.arguments == plan.arguments and machine.floats == before.floats
}

test "Windows copies a trailing f32 with zeros above, counting a hidden address's position" {
  signature = Signature {
    parameters: [:f64],
    trailing: [:f32],
    result: :record([:i32, :i32, :i32]),
  }

  expect places(windows_x64, signature) == "f1 | r8 -> stack[32..44], by its address in r1"
  plan = Planner(windows_x64).plan(signature)
  expect plan.float_copies == [FloatCopy { argument: 1, from: 8, to: 2 }]

  var arguments = noise(16, 1)
  plan.argument_field(1).set_float(edit arguments, 1.0)
  machine = called(plan, arguments)
  expect machine.integers[8] == 0x3f800000 and machine.floats[2] == 0x3f800000
  expect machine.integers[2] == stale
}

test "Windows doesn't copy a trailing record of one float" {
  signature = Signature { parameters: [:i32], trailing: [:record([:f64]), :i64] }
  expect places(windows_x64, signature) == "r1 | r2 | r8 -> nowhere"
  plan = Planner(windows_x64).plan(signature)
  expect plan.float_copies == []
  expect called(plan, noise(24, 1)).floats.all(word => word == stale)
}

test "Windows trailing arguments can be received as fixed ones" (drawn: CopyingSample) {
  signature = drawn.sample_with_copies().signature()
  plan = Planner(windows_x64).plan(signature)
  var machine = drawn.sample.machine(plan.frame_size)
  machine.integers.grow_to(10, 0)
  plan.send_arguments(noise(plan.new_arguments().size, drawn.sample.seed), edit machine)
  fixed = Planner(windows_x64).plan(all_fixed(signature))
  expect received_arguments(fixed, machine) == received_arguments(plan, machine)
}

test "AArch64 gives each float of a float record a register" {
  signature = Signature {
    parameters: [three_f32, :record([:i64, :f64]), :record([:f32, :f64]), :array(:f32, 5)],
    result: :record([:f64, :array(:f64, 3)]),
  }

  expect places(aarch64_linux, signature)
    == "f0, f1, f2 | r0, r1 | r2, r3 | stack[0..20], by its address in r4 -> f0, f1, f2, f3"

  plan = Planner(aarch64_linux).plan(signature)
  expect plan.arguments.map(each => each.float_size) == [4, none, none, none]
  expect plan.result.float_size == 8
  var arguments = plan.new_arguments()
  for at in 0..3 {
    plan.argument_field(0, [at]).set_float(edit arguments, F64(at + 1))
  }

  expect called(plan, arguments).floats[..3] == [0x3f800000, 0x40000000, 0x40400000]
}

test "AArch64 puts a float record that doesn't fit on the stack, and closes the bank" {
  signature = Signature {
    parameters: [:f64, :f64, :f64, :f64, :f64, :f64, three_f32, :f32, :i32],
    result: three_i64,
  }

  expect places(aarch64_linux, signature)
    == "f0 | f1 | f2 | f3 | f4 | f5 | stack[0..16] | stack[16..24] | r0 -> stack[24..48], by its address in r8"

  plan = Planner(aarch64_linux).plan(signature)
  var arguments = plan.new_arguments()
  for at in 0..3 {
    plan.argument_field(6, [at]).set_float(edit arguments, F64(at + 1))
  }

  machine = called(plan, arguments)
  expect machine.memory[machine.stack_pointer..][..12].load_le32s(word => word)
    == [0x3f800000, 0x40000000, 0x40400000]

  later = answered(plan, machine)
  expect later.integers == machine.integers and later.floats == machine.floats
}

test "AArch64 has eight registers in each bank, and closes the integers as it does the floats" {
  pair: Type = :record([:i64, :i64])
  eight = List.filled(8, Type.f64) + List.filled(8, Type.i8)
  expect places(aarch64_linux, Signature { parameters: eight, trailing: [:f64, :i8], result: pair })
    == "f0 | f1 | f2 | f3 | f4 | f5 | f6 | f7 | r0 | r1 | r2 | r3 | r4 | r5 | r6 | r7 | stack[0..8] | stack[8..16] -> r0, r1"
  expect places(aarch64_linux, Signature { parameters: [:i8, pair, pair, pair, pair, :i8, :f32] })
    == "r0 | r1, r2 | r3, r4 | r5, r6 | stack[0..16] | stack[16..24] | f0 -> nowhere"
}
