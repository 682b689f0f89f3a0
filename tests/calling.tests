import argplan {
  Bank, Convention, Machine, Placement, Planner, Registers, Signature, Type, aarch64_linux,
  system_v_x86_64, windows_x64,
}
import ./helpers { begin_call, plan_for, received_arguments, received_result, reply_from }
import ./model
import ./samples { CopyingSample, Sample, noise }

const small = Convention {
  argument_registers: Registers { integers: [2, 1], floats: [0] },
  result_registers: Registers { integers: [0], floats: [0] },
}

// Noise for each value's own bytes, and zeros up to the end of its last word.
fn values_of(types: [Type], sample: Sample) -> List<u8> {
  word_size = sample.convention().word_size
  var bytes = List<u8>()
  for type in types {
    bytes.extend(noise(model.bytes_of(type, word_size).size, sample.seed + bytes.size + 9))
    bytes.grow_to(bytes.size.round_up(word_size), 0)
  }

  bytes
}

test "a narrow integer fills its word with its sign, or with zeros" {
  plan = plan_for(small, [:i8, :u8, :i16])
  var machine = Machine(3, 64)
  plan.send_arguments(List.filled(24, u8(0x80)), edit machine)
  expect machine.integers == [0, 0x80, 0xffff_ffff_ffff_ff80]
  expect machine.stack_pointer == 48 and machine.memory.le64(48) == 0xffff_ffff_ffff_8080
}

test "sending changes just what the plain version does" (sample: Sample) {
  send_like_the_plain_version(sample)
}

test "sending with copies changes just what the plain version does" (drawn: CopyingSample) {
  send_like_the_plain_version(drawn.sample_with_copies())
}

fn send_like_the_plain_version(sample: Sample) {
  word_size = sample.convention().word_size
  signature = sample.signature()
  plan = Planner(sample.convention()).plan(signature)
  arguments = noise(plan.new_arguments().size, Int(sample.seed) + 3)
  var machine = sample.machine(plan.frame_size), expected = sample.machine(plan.frame_size)
  plan.send_arguments(arguments, edit machine)

  expected.stack_pointer -= plan.frame_size
  copies = model.float_copies(sample.convention(), signature)
  for index, type in signature.parameters + signature.trailing {
    value = arguments[plan.argument_offsets[index]..][..model.bytes_of(type, word_size).size]
    model.put(type, value, plan.arguments[index], word_size, edit expected)
    if copies.first_where(each => each.argument == index) is some(second) {
      model.put_copy(value, second.to, edit expected)
    }
  }

  if plan.result.buffer is not none { model.put_address(plan.result, word_size, edit expected) }
  model.put_float_count(sample.convention(), plan.arguments, edit expected)
  expect machine == expected

  reply = reply_from(plan, machine)
  returned = noise(plan.new_result().size, Int(sample.seed) + 4)
  plan.send_result(returned, reply, edit machine)
  value = returned[..model.bytes_of(signature.result, word_size).size]
  model.put(signature.result, value, plan.result, word_size, edit expected)
  model.hand_back(sample.convention(), plan.result, edit expected)
  expect machine == expected
}

test "arguments that can't be sent leave the machine as it was" {
  plan = plan_for(small, [:i64, :array(:i64, 3)])
  arguments = noise(32, 1)
  var machine = Machine(3, 64)
  expect plan.send_arguments(arguments[1..], edit machine) fails :too_few_bytes(32)
  machine.stack_limit = 33
  expect plan.send_arguments(arguments, edit machine) fails :stack_overflow
  machine.stack_pointer = each(56, 80)
  expect plan.send_arguments(arguments, edit machine) fails :bad_stack_pointer(_)
  expect Machine { ..machine, stack_pointer: 64, stack_limit: 0 } == Machine(3, 64)

  var narrow = Machine(2, 64)
  expect plan.send_arguments(arguments, edit narrow) fails :too_few_registers
  expect narrow == Machine(2, 64)
}

// A copy of the machine whose bank has just the registers that the placements name, less `missing`.
// It's none if they name none of that bank.
fn narrowed(take machine: Machine, placements: [Placement], bank: Bank, missing: Size) -> Machine? {
  named = placements.flat_map(placement => placement.registers).filter(each => each.bank == bank)
  count = (try named.map(register => register.number).max()) + 1 - missing
  match bank {
    :integer => machine.integers.truncate(count)
    :float => machine.floats.truncate(count)
  }

  machine
}

test "the arguments need each register that the plan names, and no other" (sample: Sample) {
  // The next test is about the registers of copies, which only the caller needs.
  convention = Convention { ..sample.convention(), copies_trailing_floats: false }
  plan = Planner(convention).plan(sample.signature())
  placements = plan.arguments + [plan.result].filter(result => result.buffer is not none)
  var arguments = plan.new_arguments()
  for bank in Bank.all {
    var exact = narrowed(sample.machine(plan.frame_size), placements, bank, 0) else continue
    var short = narrowed(exact, placements, bank, 1) else continue
    expect plan.send_arguments(arguments, edit short) fails :too_few_registers
    expect plan.receive_arguments(short, edit arguments) fails :too_few_registers
    plan.send_arguments(arguments, edit exact)
    _ = plan.receive_arguments(exact, edit arguments)
  }
}

test "the caller needs the registers of the copies, but the receiver doesn't" (
  drawn: CopyingSample,
) {
  sample = drawn.sample_with_copies()
  signature = sample.signature()
  plan = Planner(sample.convention()).plan(signature)
  floats = plan.arguments.flat_map(each => each.registers).filter(each => each.bank == :float)
  for_receiver = floats.map(each => each.number + 1).max() else 0
  for_caller = max(for_receiver, plan.float_copies.map(each => each.to + 1).max() else 0)

  sent = values_of(signature.parameters + signature.trailing, sample)
  var machine = sample.machine(plan.frame_size)
  for count in 0..for_caller {
    before = Machine { ..machine, floats: machine.floats[..count] }
    var short = copy before
    expect plan.send_arguments(sent, edit short) fails :too_few_registers
    expect short == before
  }

  machine.floats.truncate(for_caller)
  plan.send_arguments(sent, edit machine)
  machine.floats.truncate(for_receiver)
  expect received_arguments(plan, machine) == sent
}

test "the result needs each register that the plan names, and no other" (sample: Sample) {
  plan = Planner(sample.convention()).plan(sample.signature())
  var machine = sample.machine(plan.frame_size), value = plan.new_result()
  reply = begin_call(plan, edit machine)
  for bank in Bank.all {
    var exact = narrowed(machine, [plan.result], bank, 0) else continue
    var short = narrowed(machine, [plan.result], bank, 1) else continue
    expect plan.send_result(value, reply, edit short) fails :too_few_registers
    expect plan.receive_result(edit short, edit value) fails :too_few_registers
    plan.send_result(value, reply, edit exact)
    plan.receive_result(edit exact, edit value)
  }
}

test "nothing is received into too few bytes" {
  result: Type = each(Type.i8, Type.array(:u8, 20))
  plan = plan_for(small, [:i64, :u8], result)
  var machine = Machine(3, 64), arguments = noise(15, 1)
  plan.send_arguments(plan.new_arguments(), edit machine)
  expect plan.receive_arguments(machine, edit arguments) fails :too_few_bytes(16)
  expect arguments == noise(15, 1)

  before = machine
  size = plan.new_result().size
  var value = noise(size - 1, 2)
  expect plan.receive_result(edit machine, edit value) fails :too_few_bytes(_)
  expect machine == before and value == noise(size - 1, 2)
}

test "the receiver gets exactly the arguments that were sent" (sample: Sample) {
  signature = sample.signature()
  plan = Planner(sample.convention()).plan(signature)
  sent = values_of(signature.parameters + signature.trailing, sample)
  var machine = sample.machine(plan.frame_size)
  plan.send_arguments(sent, edit machine)
  expect received_arguments(plan, machine) == sent
}

test "a receiver that knows only the first few arguments gets those" (sample: Sample) {
  planner = Planner(sample.convention())
  signature = sample.signature()
  plan = planner.plan(signature)
  sent = values_of(signature.parameters + signature.trailing, sample)
  var machine = sample.machine(plan.frame_size)
  plan.send_arguments(sent, edit machine)

  for known in 0..=signature.trailing.size {
    shorter = planner.plan(Signature { ..signature, trailing: signature.trailing[..known] })
    received = received_arguments(shorter, machine)
    expect received == sent[..received.size]
  }
}

test "the receiver ignores the spare bits of a register" {
  var machine = Machine(3, 0)
  machine.integers[2] = 0xdead_beef_cafe_1234
  expect received_arguments(plan_for(small, [:i16]), machine).le64(0) == 0x1234
}

test "with 4-byte words, the receiver ignores the upper half of a register with an address" {
  bytes: Type = :array(:u8, 20)
  plan = plan_for(Convention { ..small, word_size: 4 }, [bytes], bytes)
  var machine = Machine { ..Machine(3, 0), memory: noise(100, 1) }, received = noise(20, 2)
  machine.integers[2] = 0xdead_beef_0000_0040
  machine.integers[1] = 0xffff_ffff_0000_0007
  reply = plan.receive_arguments(machine, edit received)
  expect received == machine.memory[7..27]

  plan.send_result(noise(20, 3), reply, edit machine)
  expect machine.memory[64..84] == noise(20, 3)
}

test "the receiver follows an address to wherever it points, but not out of memory" {
  plan = plan_for(small, [:i64, :array(:u8, 17)])
  var machine = Machine { ..Machine(3, 0), memory: noise(100, 1) }, received = noise(32, 2)
  machine.integers[1] = each(u64(84), u64(1) << 63, u64.max_value())
  expect plan.receive_arguments(machine, edit received) fails :bad_address(_)
  expect received == noise(32, 2)

  machine.integers[1] = 83
  _ = plan.receive_arguments(machine, edit received)
  expect received[8..25] == machine.memory[83..]
}

test "the receiver follows address zero, even below the stack limit" {
  bytes: Type = :array(:u8, 24)
  plan = plan_for(small, [bytes], bytes)
  var machine = Machine { ..Machine(3, 64), memory: noise(64, 1), stack_limit: 32 }
  var received = plan.new_arguments()
  reply = plan.receive_arguments(machine, edit received)
  expect received == noise(64, 1)[..24]

  plan.send_result(noise(24, 2), reply, edit machine)
  expect machine.memory[..24] == noise(24, 2)
}

test "the receiver doesn't read past the end of the stack" {
  var received = noise(16, 1)
  expect plan_for(small, [:f64, :f64])
    .receive_arguments(Machine(3, 64), edit received) fails :bad_stack_pointer(64)

  expect received == noise(16, 1)
}

test "the receiver needs the stack arguments, but not the rest of a frame" {
  // The address in r2 is 0, so the buffer is below the stack pointer. Any stack pointer is aligned.
  plan = plan_for(Convention { ..small, stack_alignment: 1 }, [:array(:u8, 24), :f64, :f64])
  var machine = Machine(3, 64), received = plan.new_arguments()
  machine.stack_pointer = 56
  expect plan.receive_arguments(machine, edit received) succeeds
  machine.stack_pointer = 57
  expect plan.receive_arguments(machine, edit received) fails :bad_stack_pointer(57)
}

test "the caller gets exactly the result, even if the receiver overwrote its arguments" (
  sample: Sample,
) {
  signature = sample.signature()
  plan = Planner(sample.convention()).plan(signature)
  var machine = sample.machine(plan.frame_size)
  top = machine.stack_pointer
  reply = begin_call(plan, edit machine)

  machine.integers.fill(u64.max_value())
  machine.memory.fill(0xff)
  sent = values_of([signature.result], sample)
  plan.send_result(sent, reply, edit machine)
  expect received_result(plan, edit machine) == sent and machine.stack_pointer == top
}

test "receiving the result changes nothing but the stack pointer and the value" (sample: Sample) {
  plan = Planner(sample.convention()).plan(sample.signature())
  before = sample.machine(plan.frame_size)
  var machine = Machine { ..before, stack_pointer: before.stack_pointer - plan.frame_size }
  size = plan.new_result().size
  var value = noise(size + 9, 1)
  plan.receive_result(edit machine, edit value)
  expect machine == before and value[size..] == noise(size + 9, 1)[size..]
}

test "a result that can't be sent or received changes nothing" {
  plan = plan_for(small, result: :array(:u8, 20))
  var machine = Machine(3, 64), value = noise(24, 1)
  machine.integers[2] = 45
  before = machine
  reply = reply_from(plan, machine)
  expect plan.send_result(value, reply, edit machine) fails :bad_address(45)
  expect plan.send_result(value[1..], reply, edit machine) fails :too_few_bytes(24)
  expect plan.receive_result(edit machine, edit value) fails :bad_stack_pointer(64)
  expect machine == before and value == noise(24, 1)
}

test "a Reply is refused by a plan whose result needs another buffer, or none" {
  results: List<Type> = [:i64, :array(:u8, 23), :array(:u8, 24), :array(:u8, 96)]
  asked = each(0..4)
  answered = (asked + each(1..4)) % 4
  var machine = Machine { ..Machine(3, 256), stack_pointer: 128 }
  reply = begin_call(plan_for(small, result: results[asked]), edit machine)

  before = machine
  other = plan_for(small, result: results[answered])
  expect other.send_result(noise(96, 1), reply, edit machine) fails :wrong_reply
  expect machine == before
}

test "a variadic function can answer by its shorter plan or its longer one" (sample: Sample) {
  planner = Planner(sample.convention())
  signature = sample.signature()
  plans = [planner.plan(signature), planner.plan(Signature { ..signature, trailing: [] })]
  sent = values_of([signature.result], sample)
  for (receiving, answering) in [(0, 1), (1, 0), (1, 1)] {
    var machine = sample.machine(plans[0].frame_size)
    plans[0].send_arguments(plans[0].new_arguments(), edit machine)
    plans[answering].send_result(sent, reply_from(plans[receiving], machine), edit machine)
    expect received_result(plans[0], edit machine) == sent
  }
}

test "a call with thousands of arguments and a record of a megabyte arrives whole" {
  convention = each(
    Convention { ..small, splits: true },
    Convention { ..small, splits: true, largest_direct_record: 1 << 20 },
    system_v_x86_64,
    windows_x64,
    aarch64_linux,
  )

  floats: List<Type> = [:array(:f32, 4), :array(:f32, 6), :array(:f64, 4)]
  others: List<Type> = [:i64, :record([:f64, :i64]), :array(:i64, 7)]
  trailing = each(floats + others, others + floats).repeat(2000)
  plan = Planner(convention).plan(Signature { parameters: [:array(:u8, 1 << 20)], trailing })
  sent = noise(plan.new_arguments().size, 1)
  var machine = Machine(10, plan.frame_size)
  plan.send_arguments(sent, edit machine)
  expect received_arguments(plan, machine) == sent
}
