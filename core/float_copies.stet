// The second copy of a trailing float, for a receiver that reads it as a fixed argument.

import ./conventions { Convention }
import ./machines { CallError, Machine }
import ./placing { Placement, Register, Registers }
import ./plans { Signature }

// The argument at that index travels in the integer register `from`, and the caller puts the same
// word in the float register `to`.
pub data FloatCopy { argument: Size, from: Size, to: Size }

pub fn find_copies(
  arguments: [Placement],
  signature: Signature,
  convention: Convention,
) -> List<FloatCopy> {
  if not convention.copies_trailing_floats { return [] }

  var copies = List<FloatCopy>()
  for at, type in signature.trailing {
    if type is not :f32 | :f64 { continue }
    index = signature.parameters.size + at
    copies.push(copy_of(index, arguments, convention.argument_registers) else continue)
  }

  copies
}

fn copy_of(index: Size, arguments: [Placement], pool: Registers) -> FloatCopy? {
  [register] = arguments[index].registers[..] else return none
  if register.bank != :integer or arguments[index].stack.size > 0 { return none }
  to = try pool.floats.get(try pool.integers.find(register.number))

  // Unless positions are shared, a fixed argument may have that register, and would be lost.
  target = Register { bank: :float, number: to }
  if arguments.any(argument => argument.registers.has(target)) { return none }
  FloatCopy { argument: index, from: register.number, to }
}

pub inline fn check_copies(copies: [FloatCopy], machine: Machine) fails CallError {
  if copies.any(each => each.to >= machine.floats.size) { fail :too_few_registers }
}

// The arguments have to be in their registers already, where an f32 has zeros above it.
pub inline fn write_copies(copies: [FloatCopy], edit machine: Machine) {
  for each in copies { machine.floats[each.to] = machine.integers[each.from] }
}
