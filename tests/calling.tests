import argplan { Convention, Machine, Plan, Planner, Registers, Signature, Type }
import ./model
import ./samples { Sample, noise }

const small = Convention {
  argument_registers: Registers { integers: [2, 1], floats: [0] },
  result_registers: Registers { integers: [0], floats: [0] },
}

fn plan_for(take parameters: List<Type>) -> Plan { Planner(small).plan(Signature { parameters }) }

// Noise for each value's own bytes, and zeros up to the end of its last word.
fn values_of(types: [Type], sample: Sample) -> List<u8> {
  word_size = sample.convention().word_size
  var bytes = List<u8>()
  for type in types {
    bytes.extend(noise(model.bytes_of(type, word_size).size, sample.seed + bytes.size + 9))
    bytes.grow_to(bytes.size.round_up(word_size), 0)
  }

  bytes
}

test "a narrow integer fills its word with its sign, or with zeros" {
  plan = plan_for([:i8, :u8, :i16])
  var machine = Machine(3, 64)
  plan.send_arguments(List.filled(24, u8(0x80)), edit machine)
  expect machine.integers == [0, 0x80, 0xffff_ffff_ffff_ff80]
  expect machine.stack_pointer == 48 and machine.memory.le64(48) == 0xffff_ffff_ffff_8080
}

test "sending changes just what the plain version does" (sample: Sample) {
  word_size = sample.convention().word_size
  signature = sample.signature()
  plan = Planner(sample.convention()).plan(signature)
  arguments = noise(plan.new_arguments().size, Int(sample.seed) + 3)
  var machine = sample.machine(plan.frame_size), expected = sample.machine(plan.frame_size)
  plan.send_arguments(arguments, edit machine)

  expected.stack_pointer -= plan.frame_size
  for index, type in signature.parameters + signature.trailing {
    value = arguments[plan.argument_offsets[index]..][..model.bytes_of(type, word_size).size]
    model.put(type, value, plan.arguments[index], word_size, edit expected)
  }

  if plan.result.buffer is not none { model.put_address(plan.result, word_size, edit expected) }
  expect machine == expected

  var received = plan.new_arguments()
  reply = plan.receive_arguments(machine, edit received)
  returned = noise(plan.new_result().size, Int(sample.seed) + 4)
  plan.send_result(returned, reply, edit machine)
  value = returned[..model.bytes_of(signature.result, word_size).size]
  model.put(signature.result, value, plan.result, word_size, edit expected)
  expect machine == expected
}

test "arguments that can't be sent leave the machine as it was" {
  plan = plan_for([:i64, :array(:i64, 3)])
  arguments = noise(32, 1)
  var machine = Machine(3, 64)
  expect plan.send_arguments(arguments[1..], edit machine) fails :too_few_bytes(32)
  machine.stack_limit = 33
  expect plan.send_arguments(arguments, edit machine) fails :stack_overflow
  machine.stack_pointer = each(56, 80)
  expect plan.send_arguments(arguments, edit machine) fails :bad_stack_pointer(_)
  expect Machine { ..machine, stack_pointer: 64, stack_limit: 0 } == Machine(3, 64)

  var narrow = Machine(2, 64)
  expect plan.send_arguments(arguments, edit narrow) fails :too_few_registers
  expect narrow == Machine(2, 64)
}

test "the receiver gets exactly the arguments that were sent" (sample: Sample) {
  signature = sample.signature()
  plan = Planner(sample.convention()).plan(signature)
  sent = values_of(signature.parameters + signature.trailing, sample)
  var machine = sample.machine(plan.frame_size), received = noise(sent.size, 5)
  plan.send_arguments(sent, edit machine)
  _ = plan.receive_arguments(machine, edit received)
  expect received == sent
}

test "a receiver that knows only the first few arguments gets those" (sample: Sample) {
  planner = Planner(sample.convention())
  signature = sample.signature()
  plan = planner.plan(signature)
  sent = values_of(signature.parameters + signature.trailing, sample)
  var machine = sample.machine(plan.frame_size)
  plan.send_arguments(sent, edit machine)

  for known in 0..=signature.trailing.size {
    shorter = planner.plan(Signature { ..signature, trailing: signature.trailing[..known] })
    var received = shorter.new_arguments()
    _ = shorter.receive_arguments(machine, edit received)
    expect received == sent[..received.size]
  }
}

test "the receiver ignores the spare bits of a register" {
  var machine = Machine(3, 0), received = noise(8, 1)
  machine.integers[2] = 0xdead_beef_cafe_1234
  _ = plan_for([:i16]).receive_arguments(machine, edit received)
  expect received.le64(0) == 0x1234
}

test "the receiver follows an address to wherever it points, but not out of memory" {
  plan = plan_for([:i64, :array(:u8, 17)])
  var machine = Machine { ..Machine(3, 0), memory: noise(100, 1) }, received = noise(32, 2)
  machine.integers[1] = each(u64(84), u64(1) << 63, u64.max_value())
  expect plan.receive_arguments(machine, edit received) fails :bad_address(_)
  expect received == noise(32, 2)

  machine.integers[1] = 83
  _ = plan.receive_arguments(machine, edit received)
  expect received[8..25] == machine.memory[83..]
}

test "the receiver doesn't read past the end of the stack" {
  var received = noise(16, 1)
  expect plan_for([:f64, :f64])
    .receive_arguments(Machine(3, 64), edit received) fails :bad_stack_pointer(64)

  expect received == noise(16, 1)
}

test "the caller gets exactly the result, even if the receiver overwrote its arguments" (
  sample: Sample,
) {
  signature = sample.signature()
  plan = Planner(sample.convention()).plan(signature)
  var machine = sample.machine(plan.frame_size), arguments = plan.new_arguments()
  top = machine.stack_pointer
  plan.send_arguments(arguments, edit machine)
  reply = plan.receive_arguments(machine, edit arguments)

  machine.integers.fill(u64.max_value())
  machine.memory.fill(0xff)
  sent = values_of([signature.result], sample)
  plan.send_result(sent, reply, edit machine)
  var received = noise(sent.size, 6)
  plan.receive_result(edit machine, edit received)
  expect received == sent and machine.stack_pointer == top
}

test "a result that can't be sent or received changes nothing" {
  plan = Planner(small).plan(Signature { parameters: [], result: :array(:u8, 20) })
  var machine = Machine(3, 64), arguments = plan.new_arguments(), value = noise(24, 1)
  machine.integers[2] = 45
  before = machine
  reply = plan.receive_arguments(machine, edit arguments)
  expect plan.send_result(value, reply, edit machine) fails :bad_address(45)
  expect plan.send_result(value[1..], reply, edit machine) fails :too_few_bytes(24)
  expect plan.receive_result(edit machine, edit value) fails :bad_stack_pointer(64)
  expect machine == before and value == noise(24, 1)
}

test "a call with thousands of arguments and a record of a megabyte arrives whole" {
  mixed: List<Type> = [:i64, :record([:f64, :i64]), :array(:f32, 6), :array(:i64, 7)]
  signature = Signature { parameters: [:array(:u8, 1 << 20)], trailing: mixed.repeat(2000) }
  plan = Planner(Convention { ..small, largest_direct_record: each(16, 1 << 20), splits: true })
    .plan(signature)

  sent = noise(plan.new_arguments().size, 1)
  var machine = Machine(3, plan.frame_size), received = plan.new_arguments()
  plan.send_arguments(sent, edit machine)
  _ = plan.receive_arguments(machine, edit received)
  expect received == sent
}
