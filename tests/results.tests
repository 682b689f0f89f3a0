// Where a result goes, how its address is handed back, and which Reply it can be sent with.
import argplan {
  Convention, Machine, Planner, Register, Registers, Signature, Type, system_v_x86_64,
}
import ./helpers {
  begin_call, large, places, plain, plan_for, received_result, reply_from, roomy, small, three_i64,
  values_of, words,
}
import ./samples { Sample, noise }

fn integer(number: Size) -> Register { Register { bank: :integer, number } }

test "a small result comes back in registers" {
  plan = plan_for(roomy, [:i32], :record([:f64, :u8]))
  expect plan.result.buffer is none
  expect plan.result.registers == [Register { bank: :float, number: 0 }, integer(0)]
  expect plan.arguments[0].registers == [integer(0)]
}

test "a result that's large or doesn't fit takes the first argument register for its address" {
  result: Type = each(large, Type.array(:f64, 2))
  plan = plan_for(roomy, [:i32], result)
  expect plan.result.buffer is not none and plan.result.registers == [integer(0)]
  expect plan.arguments[0].registers == [integer(1)]
}

test "a register that's set aside for the result's address carries nothing else" {
  planner = Planner(Convention { ..roomy, result_address_register: 8 })
  plan = planner.plan(Signature { parameters: [:i32], result: large })
  expect plan.result.buffer is not none and plan.result.registers == [integer(8)]
  expect plan.arguments[0].registers == [integer(0)]
  expect planner.plan(Signature { parameters: [:i32] }).arguments[0].registers == [integer(0)]
}

test "result registers don't share positions" {
  sharing = Convention { ..plain, shared_positions: true }
  expect places(sharing, Signature { parameters: [], result: :record([:i64, :f64]) })
    == " -> r0, f0"
}

test "the caller gets exactly the result, even if the receiver overwrote its arguments" (
  sample: Sample,
) {
  signature = sample.signature()
  plan = Planner(sample.convention()).plan(signature)
  var machine = sample.machine(plan.frame_size)
  top = machine.stack_pointer
  reply = begin_call(plan, edit machine)

  machine.integers.fill(u64.max_value())
  machine.memory.fill(0xff)
  sent = values_of([signature.result], sample)
  plan.send_result(sent, reply, edit machine)
  expect received_result(plan, edit machine) == sent and machine.stack_pointer == top
}

test "calls nest, and each Reply keeps its own call's address" {
  plan = plan_for(system_v_x86_64, result: three_i64)
  var machine = Machine(16, 1024)
  outer = begin_call(plan, edit machine)
  expect machine.stack_pointer == 992 and machine.integers[7] == 992

  inner = begin_call(plan, edit machine)
  expect machine.stack_pointer == 960 and machine.integers[7] == 960
  plan.send_result(words([1, 2, 3]), inner, edit machine)
  expect received_result(plan, edit machine) == words([1, 2, 3]) and machine.stack_pointer == 992

  plan.send_result(words([4, 5, 6]), outer, edit machine)
  expect machine.integers[0] == 992
  expect received_result(plan, edit machine) == words([4, 5, 6]) and machine.stack_pointer == 1024
}

test "receiving the result changes nothing but the stack pointer and the value" (sample: Sample) {
  plan = Planner(sample.convention()).plan(sample.signature())
  before = sample.machine(plan.frame_size)
  var machine = Machine { ..before, stack_pointer: before.stack_pointer - plan.frame_size }
  size = plan.new_result().size
  var value = noise(size + 9, 1)
  plan.receive_result(edit machine, edit value)
  expect machine == before and value[size..] == noise(size + 9, 1)[size..]
}

test "a variadic function can answer by its shorter plan or its longer one" (sample: Sample) {
  planner = Planner(sample.convention())
  signature = sample.signature()
  plans = [planner.plan(signature), planner.plan(Signature { ..signature, trailing: [] })]
  sent = values_of([signature.result], sample)
  for (receiving, answering) in [(0, 1), (1, 0), (1, 1)] {
    var machine = sample.machine(plans[0].frame_size)
    plans[0].send_arguments(plans[0].new_arguments(), edit machine)
    plans[answering].send_result(sent, reply_from(plans[receiving], machine), edit machine)
    expect received_result(plans[0], edit machine) == sent
  }
}

test "a Reply is refused by a plan whose result needs another buffer, or none" {
  results: List<Type> = [:i64, :array(:u8, 23), :array(:u8, 24), :array(:u8, 96)]
  asked = each(0..4)
  answered = (asked + each(1..4)) % 4
  var machine = Machine { ..Machine(3, 256), stack_pointer: 128 }
  reply = begin_call(plan_for(small, result: results[asked]), edit machine)

  before = machine
  other = plan_for(small, result: results[answered])
  expect other.send_result(noise(96, 1), reply, edit machine) fails :wrong_reply
  expect machine == before
}

const handing_back = Convention {
  ..plain,
  result_registers: Registers { integers: [7, 0] },
  hands_back_address: true,
}

test "a plan shows the register that hands an address back, only if there's one to hand back" {
  expect plan_for(handing_back, result: large).handed_back_register == 7
  expect plan_for(handing_back, [large], :i8).handed_back_register is none
  expect plan_for(plain, result: large).handed_back_register is none
}

test "the address that's handed back is the one that the receiver was given" {
  plan = plan_for(handing_back, result: large)
  var machine = Machine(8, 64)
  machine.integers[1] = 5
  reply = reply_from(plan, machine)
  machine.integers[1] = 9
  plan.send_result(plan.new_result(), reply, edit machine)
  expect machine.integers == [0, 9, 0, 0, 0, 0, 0, 5]
}

test "only sending the result needs the register that hands its address back" {
  plan = plan_for(handing_back, result: large)
  var machine = Machine(7, 64), value = List.filled(24, u8(1))
  reply = begin_call(plan, edit machine)
  before = machine
  expect plan.send_result(value, reply, edit machine) fails :too_few_registers
  expect machine == before
  expect plan.receive_result(edit machine, edit value) succeeds
}

test "a bad address ranks before a missing register to hand it back in" {
  in_r16 = Convention { ..system_v_x86_64, result_registers: Registers { integers: [16] } }
  plan = plan_for(in_r16, result: three_i64)
  value = words([1, 2, 3])
  var machine = Machine(16, 1024)
  machine.integers[7] = 1001
  var before = machine
  expect plan.send_result(value, reply_from(plan, machine), edit machine) fails :bad_address(1001)
  expect machine == before

  machine.integers[7] = 1000
  before = machine
  expect plan.send_result(value, reply_from(plan, machine), edit machine) fails :too_few_registers
  expect machine == before

  unaltered = plan_for(system_v_x86_64, result: three_i64)
  unaltered.send_result(value, reply_from(unaltered, machine), edit machine)
  expect machine.integers[0] == 1000 and machine.memory[1000..] == value
}

test "an address that reaches outside memory isn't handed back" {
  plan = plan_for(handing_back, result: large)
  var machine = Machine(8, 64)
  machine.integers[1] = 41
  reply = reply_from(plan, machine)
  expect plan.send_result(plan.new_result(), reply, edit machine) fails :bad_address(41)
  expect machine.integers[7] == 0
}
