// The second copy of a trailing float, for a receiver that reads it as a fixed argument.

import ./conventions { Convention }
import ./machines { Machine }
import ./placing { Placement, Registers, are_apart }
import ./placing_rules { are_the_copies, asks_for_copy, is_free_float }
import ./signatures { Signature }

// The argument at that index travels in the integer register `from`, and the caller puts the same
// word in the float register `to`.
pub data FloatCopy { argument: Size, from: Size, to: Size }

pub fn find_copies(
  arguments: [Placement],
  signature: Signature,
  convention: Convention,
) -> List<FloatCopy> {
  proved require convention.is_valid() and are_apart(arguments)
  proved require arguments.size == signature.parameters.size + signature.trailing.size
  claim are_the_copies(result, arguments, signature, convention)
  claim have_own_registers(result, arguments)

  if not convention.copies_trailing_floats or signature.trailing.is_empty() { return [] }

  taken = float_registers_of(arguments)
  var copies = List<FloatCopy>()
  for at, type in signature.trailing {
    invariant every second: FloatCopy {
      copies.has(second)
        == (second.argument < signature.parameters.size + at
          and asks_for_copy(second, arguments, signature, convention)
          and is_free_float(second.to, arguments))
    }

    invariant every later in 0..copies.size {
      every earlier in 0..later { copies[earlier].argument < copies[later].argument }
    }

    if type is not :f32 | :f64 { continue }
    index = signature.parameters.size + at
    second = copy_of(index, arguments[index], convention.argument_registers) else continue

    // Unless positions are shared, a fixed argument may have that register, and would be lost.
    if not taken.has(second.to) { copies.push(second) }
  }

  copies
}

fn copy_of(argument: Size, placement: Placement, pool: Registers) -> FloatCopy? {
  [register] = placement.registers[..] else return none
  if register.bank != :integer or placement.stack.size > 0 { return none }
  position = try pool.integers.find(register.number)
  FloatCopy { argument, from: register.number, to: try pool.floats.get(position) }
}

fn float_registers_of(arguments: [Placement]) -> List<Size> {
  claim every number: Size { result.has(number) == not is_free_float(number, arguments) }

  registers = arguments.flat_map(argument => argument.registers)
  registers.filter(each => each.bank == :float).map(each => each.number)
}

// The arguments have to be in their registers already, where an f32 has zeros above it.
pub inline fn write_copies(copies: [FloatCopy], edit machine: Machine) {
  proved require have_registers_in(copies, machine) and have_distinct_registers(copies)
  proved require every each in copies { each.from < machine.integers.size }
  claim machine == Machine { ..old machine, floats: machine.floats }
  claim machine.floats.size == old machine.floats.size
  claim every each in copies { machine.floats[each.to] == machine.integers[each.from] }
  claim every number, word in machine.floats {
    word == (old machine).floats[number] or any each in copies { each.to == number }
  }

  for each in copies { machine.floats[each.to] = machine.integers[each.from] }
}

// The claims above are written in terms of these definitions.

// No copy shares its register with an argument, or with another copy.
internal spec fn have_own_registers(copies: [FloatCopy], arguments: [Placement]) -> Bool {
  have_distinct_registers(copies) and every each in copies { is_free_float(each.to, arguments) }
}

spec fn have_distinct_registers(copies: [FloatCopy]) -> Bool {
  every at in 0..copies.size {
    every earlier in 0..at { copies[earlier].to != copies[at].to }
  }
}

internal spec fn have_registers_in(copies: [FloatCopy], machine: Machine) -> Bool {
  every each in copies { each.to < machine.floats.size }
}
