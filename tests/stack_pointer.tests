// What the steps of a call do when the stack pointer is misaligned, or leaves too little room.
import argplan {
  Convention, Machine, Planner, Registers, Signature, Type, system_v_x86_64, windows_x64,
}
import ./helpers {
  begin_call, called, large, plan_for, received_arguments, received_result, reply_from, small,
  three_i64, words,
}
import ./samples { Sample, noise }

test "no frame is pushed below the stack limit, or from a bad stack pointer" {
  plan = plan_for(small, [:i64, large])
  var machine = Machine { ..Machine(3, 64), stack_limit: 33 }
  expect plan.send_arguments(noise(32, 1), edit machine) fails :stack_overflow
  machine.stack_pointer = each(56, 80)
  expect plan.send_arguments(noise(32, 1), edit machine) fails :bad_stack_pointer(_)
  expect Machine { ..machine, stack_pointer: 64, stack_limit: 0 } == Machine(3, 64)
}

test "a stack overflow ranks after an argument's missing register, and before a copy's" {
  planner = Planner(windows_x64)
  variadic = planner.plan(Signature { parameters: [:i32], trailing: [:f64] })
  fixed = planner.plan(Signature { parameters: [:i32, :f64] })
  before = Machine { ..Machine(16, 1024), floats: [0], stack_limit: each(993, 992) }
  var machine = copy before
  if before.stack_limit == 993 {
    expect variadic.send_arguments(noise(16, 1), edit machine) fails :stack_overflow
  } else {
    expect variadic.send_arguments(noise(16, 1), edit machine) fails :too_few_registers
  }

  expect fixed.send_arguments(noise(16, 1), edit machine) fails :too_few_registers
  expect machine == before
}

test "the receiver doesn't read past the end of the stack" {
  var received = noise(16, 1)
  expect plan_for(small, [:f64, :f64])
    .receive_arguments(Machine(3, 64), edit received) fails :bad_stack_pointer(64)

  expect received == noise(16, 1)
}

test "the receiver needs the stack arguments, but not the rest of a frame" {
  // The address in r2 is 0, so the buffer is below the stack pointer. Any stack pointer is aligned.
  plan = plan_for(Convention { ..small, stack_alignment: 1 }, [:array(:u8, 24), :f64, :f64])
  var machine = Machine(3, 64), received = plan.new_arguments()
  machine.stack_pointer = 56
  expect plan.receive_arguments(machine, edit received) succeeds
  machine.stack_pointer = 57
  expect plan.receive_arguments(machine, edit received) fails :bad_stack_pointer(57)
}

test "a result isn't received from a frame that reaches outside memory" {
  plan = plan_for(small, result: :array(:u8, 20))
  var machine = Machine(3, 64), value = noise(24, 1)
  expect plan.receive_result(edit machine, edit value) fails :bad_stack_pointer(64)
  expect machine == Machine(3, 64) and value == noise(24, 1)
}

const seven_i64s = Signature { parameters: List.filled(7, Type.i64), result: :i64 }

const one_to_seven = words([1, 2, 3, 4, 5, 6, 7])

test "a return address that was pushed isn't read as an argument" {
  plan = Planner(system_v_x86_64).plan(seven_i64s)
  var machine = called(plan, one_to_seven), received = noise(56, 1)
  expect machine.stack_pointer == 1008

  machine.stack_pointer = 1000
  machine.memory.store_le64(1000, 0x401000)
  expect plan.receive_arguments(machine, edit received) fails :bad_stack_pointer(1000)
  expect received == noise(56, 1)

  machine.stack_pointer = 1008
  expect received_arguments(plan, machine) == one_to_seven
}

test "a misaligned stack pointer is refused even if no argument is on the stack" {
  plan = plan_for(windows_x64, [:i32], :i32)
  var machine = called(plan, words([5]))
  expect machine.integers[1] == 5 and machine.stack_pointer == 992

  machine.stack_pointer = 984
  expect received_arguments(plan, machine) fails :bad_stack_pointer(984)

  machine.stack_pointer = 992
  expect received_arguments(plan, machine) == words([5])
}

test "a result isn't read four bytes off after the receiver has popped its address" {
  x86 = Convention {
    word_size: 4,
    argument_registers: Registers {},
    result_registers: Registers { integers: [0, 2] },
    largest_direct_record: 0,
    large_on_stack: true,
    hands_back_address: true,
  }

  plan = plan_for(x86, result: :record([:i32, :i32, :i32]))
  var machine = Machine { ..Machine(16, 1024), stack_pointer: 512 }
  var answer = plan.new_result(), received = noise(12, 1)
  reply = begin_call(plan, edit machine)
  expect machine.stack_pointer == 496

  for at, number in [10, 20, 30] { plan.result_field([at]).set_int(edit answer, number) }
  plan.send_result(answer, reply, edit machine)
  machine.stack_pointer = 500
  before = machine
  expect plan.receive_result(edit machine, edit received) fails :bad_stack_pointer(500)
  expect machine == before and received == noise(12, 1)

  machine.stack_pointer = 496
  expect received_result(plan, edit machine).load_le32s(word => word) == [10, 20, 30]
  expect machine.stack_pointer == 512
}

test "a result can be sent on a misaligned stack pointer, but not received" {
  plan = Planner(system_v_x86_64).plan(seven_i64s)
  var machine = called(plan, one_to_seven)
  reply = reply_from(plan, machine)

  machine.stack_pointer = 1000
  plan.send_result(words([28]), reply, edit machine)
  expect machine.integers[0] == 28
  expect received_result(plan, edit machine) fails :bad_stack_pointer(1000)

  machine.stack_pointer = 1008
  expect received_result(plan, edit machine) == words([28]) and machine.stack_pointer == 1024
}

test "a result in registers isn't sent while the stack pointer is beyond memory" {
  plan = plan_for(system_v_x86_64, result: :i64)
  var machine = Machine(16, 1024)
  reply = begin_call(plan, edit machine)
  machine.stack_pointer = 1025
  before = machine
  expect plan.send_result(words([28]), reply, edit machine) fails :bad_stack_pointer(1025)
  expect machine == before

  machine.stack_pointer = 1024
  plan.send_result(words([28]), reply, edit machine)
  expect machine.integers[0] == 28
}

test "a result that goes by address is sent wherever the stack pointer is" {
  plan = plan_for(system_v_x86_64, result: three_i64)
  var machine = Machine(16, 1024)
  reply = begin_call(plan, edit machine)
  machine.stack_pointer = 1025
  plan.send_result(words([1, 2, 3]), reply, edit machine)
  expect machine.integers[0] == 992 and machine.memory[992..1016] == words([1, 2, 3])
}

test "the stack pointer only has to be as aligned as the convention says" {
  plan = Planner(Convention { ..system_v_x86_64, stack_alignment: 8 }).plan(seven_i64s)
  var machine = called(plan, one_to_seven)
  expect machine.stack_pointer == 1016
  expect received_arguments(plan, machine) == one_to_seven

  plan.send_result(words([28]), reply_from(plan, machine), edit machine)
  expect received_result(plan, edit machine) == words([28]) and machine.stack_pointer == 1024
}

test "receiving works just where the stack pointer is aligned, but a result is sent anywhere" (
  sample: Sample,
) {
  convention = sample.convention()
  plan = Planner(convention).plan(sample.signature())
  var sent = sample.machine(plan.frame_size)
  reply = begin_call(plan, edit sent)

  // Zeros make any word of the stack a good address, so only the stack pointer can be at fault.
  sent.memory = List.filled(sent.memory.size + 32, u8(0))
  old_arguments = noise(plan.new_arguments().size, 1)
  old_value = noise(plan.new_result().size, 2)
  for at in sent.stack_pointer - 32..=sent.stack_pointer + 32 {
    before = Machine { ..sent, stack_pointer: at }
    var machine = copy before, received = copy old_arguments, value = copy old_value
    if at % convention.stack_alignment == 0 {
      expect plan.receive_arguments(machine, edit received) succeeds
      expect plan.receive_result(edit machine, edit value) succeeds
    } else {
      expect plan.receive_arguments(machine, edit received) fails :bad_stack_pointer(at)
      expect plan.receive_result(edit machine, edit value) fails :bad_stack_pointer(at)
      expect machine == before and received == old_arguments and value == old_value
      expect plan.send_result(value, reply, edit machine) succeeds
    }
  }
}

test "a misaligned stack pointer ranks among the failures as one outside memory does" {
  plan = plan_for(windows_x64, [:array(:i64, 3)], :i64)
  at = each(984, 2048)
  var machine = Machine { ..Machine(0, 1024), stack_pointer: at }, values = List.filled(24, u8(0))
  expect plan.receive_arguments(machine, edit values[..7]) fails :too_few_bytes(24)
  expect plan.receive_result(edit machine, edit values[..7]) fails :too_few_bytes(8)
  expect plan.receive_arguments(machine, edit values) fails :too_few_registers
  expect plan.receive_result(edit machine, edit values) fails :too_few_registers

  machine.integers = [0, 4096]
  expect plan.receive_arguments(machine, edit values) fails :bad_stack_pointer(at)
  expect plan.receive_result(edit machine, edit values) fails :bad_stack_pointer(at)

  machine.stack_pointer = 992
  expect plan.receive_arguments(machine, edit values) fails :bad_address(4096)
}
