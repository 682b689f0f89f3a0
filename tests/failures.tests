// How a step fails when it lacks bytes or registers, or is given a bad address. The stack pointer's
// failures are in stack_pointer.tests.
import argplan { Bank, Convention, Machine, Placement, Planner, Registers, Type }
import ./helpers { begin_call, called, plan_for, received_arguments, reply_from, small, values_of }
import ./samples { CopyingSample, Sample, noise }

test "arguments that can't be sent leave the machine as it was" {
  plan = plan_for(small, [:i64, :array(:i64, 3)])
  arguments = noise(32, 1)
  var machine = Machine(3, 64)
  expect plan.send_arguments(arguments[1..], edit machine) fails :too_few_bytes(32)
  expect machine == Machine(3, 64)

  var narrow = Machine(2, 64)
  expect plan.send_arguments(arguments, edit narrow) fails :too_few_registers
  expect narrow == Machine(2, 64)
}

test "a result that can't be sent changes nothing" {
  plan = plan_for(small, result: :array(:u8, 20))
  var machine = Machine(3, 64)
  value = noise(24, 1)
  machine.integers[2] = 45
  before = machine
  reply = reply_from(plan, machine)
  expect plan.send_result(value, reply, edit machine) fails :bad_address(45)
  expect plan.send_result(value[1..], reply, edit machine) fails :too_few_bytes(24)
  expect machine == before
}

test "nothing is received into too few bytes" {
  result: Type = each(Type.i8, Type.array(:u8, 20))
  plan = plan_for(small, [:i64, :u8], result)
  var machine = Machine(3, 64), arguments = noise(15, 1)
  plan.send_arguments(plan.new_arguments(), edit machine)
  expect plan.receive_arguments(machine, edit arguments) fails :too_few_bytes(16)
  expect arguments == noise(15, 1)

  before = machine
  size = plan.new_result().size
  var value = noise(size - 1, 2)
  expect plan.receive_result(edit machine, edit value) fails :too_few_bytes(_)
  expect machine == before and value == noise(size - 1, 2)
}

// A copy of the machine whose bank has just the registers that the placements name, less `missing`.
// It's none if they name none of that bank.
fn narrowed(take machine: Machine, placements: [Placement], bank: Bank, missing: Size) -> Machine? {
  named = placements.flat_map(placement => placement.registers).filter(each => each.bank == bank)
  count = (try named.map(register => register.number).max()) + 1 - missing
  match bank {
    :integer => machine.integers.truncate(count)
    :float => machine.floats.truncate(count)
  }

  machine
}

test "the arguments need each register that the plan names, and no other" (sample: Sample) {
  // The next test is about the registers of copies, which only the caller needs.
  convention = Convention { ..sample.convention(), copies_trailing_floats: false }
  plan = Planner(convention).plan(sample.signature())
  placements = plan.arguments + [plan.result].filter(result => result.buffer is not none)
  var arguments = plan.new_arguments()
  for bank in Bank.all {
    var exact = narrowed(sample.machine(plan.frame_size), placements, bank, 0) else continue
    var short = narrowed(exact, placements, bank, 1) else continue
    expect plan.send_arguments(arguments, edit short) fails :too_few_registers
    expect plan.receive_arguments(short, edit arguments) fails :too_few_registers
    plan.send_arguments(arguments, edit exact)
    _ = plan.receive_arguments(exact, edit arguments)
  }
}

test "the caller needs the registers of the copies, but the receiver doesn't" (
  drawn: CopyingSample,
) {
  sample = drawn.sample_with_copies()
  signature = sample.signature()
  plan = Planner(sample.convention()).plan(signature)
  floats = plan.arguments.flat_map(each => each.registers).filter(each => each.bank == :float)
  for_receiver = floats.map(each => each.number + 1).max() else 0
  for_caller = max(for_receiver, plan.float_copies.map(each => each.to + 1).max() else 0)

  sent = values_of(signature.parameters + signature.trailing, sample)
  var machine = sample.machine(plan.frame_size)
  for count in 0..for_caller {
    before = Machine { ..machine, floats: machine.floats[..count] }
    var short = copy before
    expect plan.send_arguments(sent, edit short) fails :too_few_registers
    expect short == before
  }

  machine.floats.truncate(for_caller)
  plan.send_arguments(sent, edit machine)
  machine.floats.truncate(for_receiver)
  expect received_arguments(plan, machine) == sent
}

test "the result needs each register that the plan names, and no other" (sample: Sample) {
  plan = Planner(sample.convention()).plan(sample.signature())
  var machine = sample.machine(plan.frame_size), value = plan.new_result()
  reply = begin_call(plan, edit machine)
  for bank in Bank.all {
    var exact = narrowed(machine, [plan.result], bank, 0) else continue
    var short = narrowed(machine, [plan.result], bank, 1) else continue
    expect plan.send_result(value, reply, edit short) fails :too_few_registers
    expect plan.receive_result(edit short, edit value) fails :too_few_registers
    plan.send_result(value, reply, edit exact)
    plan.receive_result(edit exact, edit value)
  }
}

test "the receiver follows an address to wherever it points, but not out of memory" {
  plan = plan_for(small, [:i64, :array(:u8, 17)])
  var machine = Machine { ..Machine(3, 0), memory: noise(100, 1) }, received = noise(32, 2)
  machine.integers[1] = each(u64(84), u64(1) << 63, u64.max_value())
  expect plan.receive_arguments(machine, edit received) fails :bad_address(_)
  expect received == noise(32, 2)

  machine.integers[1] = 83
  _ = plan.receive_arguments(machine, edit received)
  expect received[8..25] == machine.memory[83..]
}

test "a bad second address, or a bad stack pointer before it, leaves even the first record unread" {
  convention = Convention {
    argument_registers: Registers {
      integers: [7, 6, 2, 1, 8, 9],
      floats: [0, 1, 2, 3, 4, 5, 6, 7],
    },
    result_registers: Registers { integers: [0, 2], floats: [0, 1] },
  }

  record: Type = :array(:i64, 8)
  plan = plan_for(convention, [record, record], record)
  sent = noise(128, 1)
  var machine = called(plan, sent), received = noise(128, 2)
  expect machine.stack_pointer == 832
  expect (machine.integers[7], machine.integers[6], machine.integers[2]) == (832, 896, 960)

  machine.integers[2] = 961
  expect plan.receive_arguments(machine, edit received) fails :bad_address(961)
  expect received == noise(128, 2)

  machine.stack_pointer = 840
  expect plan.receive_arguments(machine, edit received) fails :bad_stack_pointer(840)
  expect received == noise(128, 2)

  machine.integers[2] = 960
  machine.stack_pointer = 832
  _ = plan.receive_arguments(machine, edit received)
  expect received == sent
}
