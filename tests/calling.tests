import argplan { Convention, Machine, Plan, Planner, Registers, Signature, Type }
import ./model
import ./samples { Sample, noise }

const small = Convention {
  argument_registers: Registers { integers: [2, 1], floats: [0] },
  result_registers: Registers { integers: [0], floats: [0] },
}

fn plan_for(take parameters: List<Type>) -> Plan { Planner(small).plan(Signature { parameters }) }

test "a narrow integer fills its word with its sign, or with zeros" {
  plan = plan_for([:i8, :u8, :i16])
  var machine = Machine(3, 64)
  plan.send_arguments(List.filled(24, u8(0x80)), edit machine)
  expect machine.integers == [0, 0x80, 0xffff_ffff_ffff_ff80]
  expect machine.stack_pointer == 48 and machine.memory.le64(48) == 0xffff_ffff_ffff_8080
}

test "sending changes just what the plain version does" (sample: Sample) {
  word_size = sample.convention().word_size
  signature = sample.signature()
  plan = Planner(sample.convention()).plan(signature)
  arguments = noise(plan.new_arguments().size, Int(sample.seed) + 3)
  var machine = sample.machine(plan.frame_size), expected = sample.machine(plan.frame_size)
  plan.send_arguments(arguments, edit machine)

  expected.stack_pointer -= plan.frame_size
  for index, type in signature.parameters + signature.trailing {
    value = arguments[plan.argument_offsets[index]..][..model.bytes_of(type, word_size).size]
    model.put(type, value, plan.arguments[index], word_size, edit expected)
  }

  expect machine == expected
}

test "arguments that can't be sent leave the machine as it was" {
  plan = plan_for([:i64, :array(:i64, 3)])
  arguments = noise(32, 1)
  var machine = Machine(3, 64)
  expect plan.send_arguments(arguments[1..], edit machine) fails :too_few_bytes(32)
  machine.stack_limit = 33
  expect plan.send_arguments(arguments, edit machine) fails :stack_overflow
  machine.stack_pointer = each(56, 80)
  expect plan.send_arguments(arguments, edit machine) fails :bad_stack_pointer(_)
  expect Machine { ..machine, stack_pointer: 64, stack_limit: 0 } == Machine(3, 64)

  var narrow = Machine(2, 64)
  expect plan.send_arguments(arguments, edit narrow) fails :too_few_registers
  expect narrow == Machine(2, 64)
}
