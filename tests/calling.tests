// What sending writes in a machine, and what a receiver reads from it.
import argplan {
  Convention, Machine, Planner, Registers, Signature, Type, aarch64_linux, system_v_x86_64,
  windows_x64,
}
import ./helpers { called, plan_for, received_arguments, reply_from, small, values_of }
import ./model
import ./samples { CopyingSample, Sample, noise }

test "a narrow integer fills its word with its sign, or with zeros" {
  plan = plan_for(small, [:i8, :u8, :i16])
  var machine = Machine(3, 64)
  plan.send_arguments(List.filled(24, u8(0x80)), edit machine)
  expect machine.integers == [0, 0x80, 0xffff_ffff_ffff_ff80]
  expect machine.stack_pointer == 48 and machine.memory.le64(48) == 0xffff_ffff_ffff_8080
}

test "with 4-byte words, an i64 may be split, and a sign fills just a word" {
  convention = Convention {
    word_size: 4,
    argument_registers: Registers { integers: [0, 1] },
    result_registers: Registers {},
    splits: true,
  }

  plan = plan_for(convention, [:i8, :i64, :i16])
  expect plan.arguments.map(each => "{each}") == ["r0", "r1, stack[0..4]", "stack[4..8]"]
  expect plan.argument_offsets == [0, 4, 12]

  var arguments = plan.new_arguments()
  for index, number in [-2, 0x1122_3344_5566_7788, -3] {
    plan.argument_field(index).set_int(edit arguments, number)
  }

  machine = called(plan, arguments)
  expect machine.integers[..2] == [0xffff_fffe, 0x5566_7788] and machine.stack_pointer == 1008
  expect machine.memory[1008..1016] == [0x44, 0x33, 0x22, 0x11, 0xfd, 0xff, 0xff, 0xff]
}

test "sending changes just what the plain version does" (sample: Sample) {
  send_like_the_plain_version(sample)
}

test "sending with copies changes just what the plain version does" (drawn: CopyingSample) {
  send_like_the_plain_version(drawn.sample_with_copies())
}

fn send_like_the_plain_version(sample: Sample) {
  word_size = sample.convention().word_size
  signature = sample.signature()
  plan = Planner(sample.convention()).plan(signature)
  arguments = noise(plan.new_arguments().size, Int(sample.seed) + 3)
  var machine = sample.machine(plan.frame_size), expected = sample.machine(plan.frame_size)
  plan.send_arguments(arguments, edit machine)

  expected.stack_pointer -= plan.frame_size
  copies = model.float_copies(sample.convention(), signature)
  for index, type in signature.parameters + signature.trailing {
    value = arguments[plan.argument_offsets[index]..][..model.bytes_of(type, word_size).size]
    model.put(type, value, plan.arguments[index], word_size, edit expected)
    if copies.first_where(each => each.argument == index) is some(second) {
      model.put_copy(value, second.to, edit expected)
    }
  }

  if plan.result.buffer is not none { model.put_address(plan.result, word_size, edit expected) }
  model.put_float_count(sample.convention(), plan.arguments, edit expected)
  expect machine == expected

  reply = reply_from(plan, machine)
  returned = noise(plan.new_result().size, Int(sample.seed) + 4)
  plan.send_result(returned, reply, edit machine)
  value = returned[..model.bytes_of(signature.result, word_size).size]
  model.put(signature.result, value, plan.result, word_size, edit expected)
  model.hand_back(sample.convention(), plan.result, edit expected)
  expect machine == expected
}

test "the receiver gets exactly the arguments that were sent" (sample: Sample) {
  signature = sample.signature()
  plan = Planner(sample.convention()).plan(signature)
  sent = values_of(signature.parameters + signature.trailing, sample)
  var machine = sample.machine(plan.frame_size)
  plan.send_arguments(sent, edit machine)
  expect received_arguments(plan, machine) == sent
}

test "a receiver that knows only the first few arguments gets those" (sample: Sample) {
  planner = Planner(sample.convention())
  signature = sample.signature()
  plan = planner.plan(signature)
  sent = values_of(signature.parameters + signature.trailing, sample)
  var machine = sample.machine(plan.frame_size)
  plan.send_arguments(sent, edit machine)

  for known in 0..=signature.trailing.size {
    shorter = planner.plan(Signature { ..signature, trailing: signature.trailing[..known] })
    received = received_arguments(shorter, machine)
    expect received == sent[..received.size]
  }
}

test "the receiver ignores the spare bits of a register" {
  var machine = Machine(3, 0)
  machine.integers[2] = 0xdead_beef_cafe_1234
  expect received_arguments(plan_for(small, [:i16]), machine).le64(0) == 0x1234
}

test "with 4-byte words, the receiver ignores the upper half of a register with an address" {
  bytes: Type = :array(:u8, 20)
  plan = plan_for(Convention { ..small, word_size: 4 }, [bytes], bytes)
  var machine = Machine { ..Machine(3, 0), memory: noise(100, 1) }, received = noise(20, 2)
  machine.integers[2] = 0xdead_beef_0000_0040
  machine.integers[1] = 0xffff_ffff_0000_0007
  reply = plan.receive_arguments(machine, edit received)
  expect received == machine.memory[7..27]

  plan.send_result(noise(20, 3), reply, edit machine)
  expect machine.memory[64..84] == noise(20, 3)
}

test "the receiver follows address zero, even below the stack limit" {
  bytes: Type = :array(:u8, 24)
  plan = plan_for(small, [bytes], bytes)
  var machine = Machine { ..Machine(3, 64), memory: noise(64, 1), stack_limit: 32 }
  var received = plan.new_arguments()
  reply = plan.receive_arguments(machine, edit received)
  expect received == noise(64, 1)[..24]

  plan.send_result(noise(24, 2), reply, edit machine)
  expect machine.memory[..24] == noise(24, 2)
}

test "a call with thousands of arguments and a record of a megabyte arrives whole" {
  convention = each(
    Convention { ..small, splits: true },
    Convention { ..small, splits: true, largest_direct_record: 1 << 20 },
    system_v_x86_64,
    windows_x64,
    aarch64_linux,
  )

  floats: List<Type> = [:array(:f32, 4), :array(:f32, 6), :array(:f64, 4)]
  others: List<Type> = [:i64, :record([:f64, :i64]), :array(:i64, 7)]
  trailing = each(floats + others, others + floats).repeat(2000)
  plan = Planner(convention).plan(Signature { parameters: [:array(:u8, 1 << 20)], trailing })
  sent = noise(plan.new_arguments().size, 1)
  var machine = Machine(10, plan.frame_size)
  plan.send_arguments(sent, edit machine)
  expect received_arguments(plan, machine) == sent
}
