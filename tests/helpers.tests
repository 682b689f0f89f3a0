// The conventions and types that many tests share, and short ways to plan a call and take its
// steps.
import argplan { Convention, Machine, Plan, Planner, Registers, Reply, Signature, Type }
import ./model
import ./samples { Sample, noise }

// Three invented conventions, which leave every choice at its default.
pub const small = Convention {
  argument_registers: Registers { integers: [2, 1], floats: [0] },
  result_registers: Registers { integers: [0], floats: [0] },
}

pub const plain = Convention {
  argument_registers: Registers { integers: [1, 2, 3], floats: [4, 5, 6] },
  result_registers: Registers { integers: [0], floats: [0] },
}

pub const roomy = Convention {
  argument_registers: Registers { integers: [0, 1, 2, 3], floats: [0, 1, 2, 3] },
  result_registers: Registers { integers: [0, 1], floats: [0] },
}

pub const large: Type = :array(:i64, 3)
pub const three_i64: Type = :record([:i64, :i64, :i64])
pub const three_f32: Type = :record([:f32, :f32, :f32])

// What `called` leaves in a register that the call doesn't write.
pub const stale = u64.max_value()

pub fn plan_for(
  convention: Convention,
  take parameters: List<Type> = [],
  take result: Type = :record([]),
) -> Plan {
  Planner(convention).plan(Signature { parameters, result })
}

// Where each argument goes, and then the result.
pub fn places(convention: Convention, signature: Signature) -> Text {
  plan = Planner(convention).plan(signature)
  "{plan.arguments.map(argument => "{argument}").join(" | ")} -> {plan.result}"
}

// The bytes of those numbers, with an 8-byte word for each.
pub fn words(numbers: [u64]) -> List<u8> {
  var bytes = List<u8>()
  for number in numbers { bytes.put_le64(number) }
  bytes
}

// Sends the arguments to a new machine, which has 16 stale registers in each bank and 1,024 bytes.
pub fn called(plan: Plan, arguments: [u8]) -> Machine {
  var machine = Machine(16, 1024)
  machine.integers.fill(stale)
  machine.floats.fill(stale)
  plan.send_arguments(arguments, edit machine)
  machine
}

// Receives the arguments, only for the Reply.
pub fn reply_from(plan: Plan, machine: Machine) -> Reply {
  var arguments = plan.new_arguments()
  plan.receive_arguments(machine, edit arguments)
}

// Sends arguments that are all zero and receives them, for a test that's about the result.
pub fn begin_call(plan: Plan, edit machine: Machine) -> Reply {
  plan.send_arguments(plan.new_arguments(), edit machine)
  reply_from(plan, machine)
}

// This and `received_result` receive into noise, so that a byte that isn't written shows.
pub fn received_arguments(plan: Plan, machine: Machine) -> List<u8> {
  var arguments = noise(plan.new_arguments().size, 5)
  _ = plan.receive_arguments(machine, edit arguments)
  arguments
}

pub fn received_result(plan: Plan, edit machine: Machine) -> List<u8> {
  var value = noise(plan.new_result().size, 6)
  plan.receive_result(edit machine, edit value)
  value
}

// Noise for each value's own bytes, and zeros up to the end of its last word.
pub fn values_of(types: [Type], sample: Sample) -> List<u8> {
  word_size = sample.convention().word_size
  var bytes = List<u8>()
  for type in types {
    bytes.extend(noise(model.bytes_of(type, word_size).size, sample.seed + bytes.size + 9))
    bytes.grow_to(bytes.size.round_up(word_size), 0)
  }

  bytes
}
