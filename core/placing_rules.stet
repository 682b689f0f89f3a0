// Where a convention says that each value goes, stated plainly for the claims. None of it is built.

part proofs/placing_rules

import ./conventions { Convention, Trailing }
import ./float_copies { FloatCopy }
import ./layouts {
  FloatSize, Type, float_record_size_of, has_integer_in, kind_of, rounded_up, size_of,
}
import ./placing { Bank, Placement, Register, Registers, Rules }
import ./signatures { Signature }

// What travels for one value: its size, and the bank of each piece that may go in a register. The
// pieces are words, unless it's a float record.
internal spec data Need {
  size: Int,
  banks: List<Bank>,
  is_address: Bool = false,
  float_size: FloatSize? = none,
}

// How many registers of each bank are taken or closed, and where the stack arguments end.
internal spec data Taken { integers: Int, floats: Int, stack: Int }

// Each argument and the result is where the convention says.
internal spec fn follows_convention(
  arguments: [Placement],
  result_placement: Placement,
  signature: Signature,
  convention: Convention,
) -> Bool {
  types = signature.parameters + signature.trailing
  needs = argument_needs(signature, convention)
  start = taken_by_result(signature.result, convention)
  arguments.size == types.size
    and (every index, argument in arguments {
      (argument.buffer is not none) == needs[index].is_address
    })
    and are_placed_at(needs, arguments, start, argument_rules(convention))
    and if returns_in_registers(signature.result, convention) {
      has_result_registers(result_placement, signature.result, convention)
    } else {
      result_placement.buffer is not none and carries_result_address(result_placement, convention)
    }
}

internal spec fn has_result_registers(
  placement: Placement,
  type: Type,
  convention: Convention,
) -> Bool {
  rules = result_rules(convention)
  placement.buffer is none
    and result_need(type, convention).is_placed_at(placement, nothing_taken(rules), rules)
}

// A result's address is in its own register, or else is placed as a first argument would be.
internal spec fn carries_result_address(placement: Placement, convention: Convention) -> Bool {
  rules = argument_rules(convention)
  number = convention.result_address_register
    else return address_need(convention).is_placed_at(placement, nothing_taken(rules), rules)

  placement.registers == [Register { bank: :integer, number }]
    and placement.stack.offset == nothing_taken(rules).stack
    and placement.stack.size == 0
    and placement.float_size is none
}

// What's taken before the first argument is placed.
internal spec fn taken_by_result(type: Type, convention: Convention) -> Taken {
  rules = argument_rules(convention)
  if returns_in_registers(type, convention) or convention.result_address_register is not none {
    return nothing_taken(rules)
  }

  nothing_taken(rules).after(address_need(convention), rules)
}

internal spec fn argument_rules(convention: Convention) -> Rules {
  Rules {
    word_size: convention.word_size,
    registers: convention.argument_registers,
    splits: convention.splits,
    backfills: convention.backfills,
    shared_positions: convention.shared_positions,
    reserved_stack_bytes: convention.reserved_stack_bytes,
    buffer_alignment: convention.buffer_alignment,
  }
}

internal spec fn result_rules(convention: Convention) -> Rules {
  Rules { word_size: convention.word_size, registers: convention.result_registers }
}

internal spec fn returns_in_registers(type: Type, convention: Convention) -> Bool {
  nothing = Taken { integers: 0, floats: 0, stack: 0 }
  (float_record_need(type, convention) is not none or not is_large_type(type, convention))
    and result_need(type, convention).fits(nothing, result_rules(convention))
}

internal spec fn result_need(type: Type, convention: Convention) -> Need {
  float_record_need(type, convention) else value_need(type, convention)
}

// It's none unless the convention treats the type as a float record.
internal spec fn float_record_need(type: Type, convention: Convention) -> Need? {
  if not convention.float_records or convention.floats_as_integers { return none }
  float_size = try float_record_size_of(type, convention.word_size)
  size = size_of(type, convention.word_size)
  Need { size, banks: range_list(0, size / float_size).map(_ => Bank.float), float_size }
}

internal spec fn is_large_type(type: Type, convention: Convention) -> Bool {
  size = size_of(type, convention.word_size)

  // A type's size has no limit here, but one that isn't a Size is large anyway.
  is_exact = size == 0 or (Size.of(size) is some(bytes) and bytes.is_power_of_two())
  kind_of(type) is none
    and (size > convention.largest_direct_record or (convention.exact_sizes and not is_exact))
}

internal spec fn argument_needs(signature: Signature, convention: Convention) -> List<Need> {
  signature.parameters.map(type => argument_need(type, :like_fixed, convention))
    + signature.trailing.map(type => argument_need(type, convention.trailing, convention))
}

internal spec fn argument_need(type: Type, rule: Trailing, convention: Convention) -> Need {
  need = if rule != :as_integers and float_record_need(type, convention) is some(floats) {
    floats
  } else if not is_large_type(type, convention) {
    value_need(type, convention)
  } else if convention.large_on_stack {
    Need { size: size_of(type, convention.word_size), banks: [] }
  } else {
    address_need(convention)
  }

  match rule {
    :like_fixed => need
    :as_integers => Need { ..need, banks: need.banks.map(_ => Bank.integer) }
    :on_stack => Need { ..need, banks: [] }
  }
}

internal spec fn address_need(convention: Convention) -> Need {
  Need { size: convention.word_size, banks: [:integer], is_address: true }
}

internal spec fn value_need(type: Type, convention: Convention) -> Need {
  size = size_of(type, convention.word_size)
  pieces = range_list(0, size.ceil_div(convention.word_size))
  Need { size, banks: pieces.map(piece => bank_of(type, piece, convention)) }
}

// The bank of one word-sized piece of a value.
spec fn bank_of(type: Type, piece: Int, convention: Convention) -> Bank {
  if convention.records_as_integers and kind_of(type) is none { return :integer }
  word_size = convention.word_size
  is_integer = has_integer_in(type, piece * word_size, (piece + 1) * word_size, word_size)
  if is_integer or convention.floats_as_integers { :integer } else { :float }
}

// How many of a bank's registers those pieces use up.
internal spec fn used_by(banks: [Bank], bank: Bank, rules: Rules) -> Int {
  if rules.shared_positions { banks.size } else { banks.count(each => each == bank) }
}

internal spec fn Taken.plus(self, banks: [Bank], rules: Rules) -> Taken {
  Taken {
    integers: @integers + used_by(banks, :integer, rules),
    floats: @floats + used_by(banks, :float, rules),
    stack: @stack,
  }
}

internal spec fn Taken.leaves_room_for(self, banks: [Bank], rules: Rules) -> Bool {
  @plus(banks, rules).integers <= rules.registers.integers.size
    and @plus(banks, rules).floats <= rules.registers.floats.size
}

// The first register of the bank that isn't taken.
internal spec fn Taken.has_next(self, register: Register, pool: Registers) -> Bool {
  match register.bank {
    :integer => 0 <= @integers < pool.integers.size and pool.integers[@integers] == register.number
    :float => 0 <= @floats < pool.floats.size and pool.floats[@floats] == register.number
  }
}

// How many leading pieces find a register.
internal spec fn Taken.longest_run(self, banks: [Bank], rules: Rules) -> Int {
  claim 0 <= result <= banks.size

  if banks.size == 0 or @leaves_room_for(banks, rules) { return banks.size }
  @longest_run(banks[..banks.size - 1], rules)
}

// Every piece may go in a register, and enough are left.
internal spec fn Need.fits(self, taken: Taken, rules: Rules) -> Bool {
  @banks.size * (@float_size else rules.word_size) >= @size and taken.leaves_room_for(@banks, rules)
}

internal spec fn Need.pieces_in_registers(self, taken: Taken, rules: Rules) -> Int {
  claim 0 <= result <= @banks.size

  if @fits(taken, rules) {
    @banks.size
  } else if rules.splits and @float_size is none {
    taken.longest_run(@banks, rules)
  } else {
    0
  }
}

internal spec fn Need.bytes_on_stack(self, taken: Taken, rules: Rules) -> Int {
  if @fits(taken, rules) { return 0 }
  rounded_up(@size, rules.word_size) - @pieces_in_registers(taken, rules) * rules.word_size
}

// Its leading pieces have the next registers of their banks, and the rest has the next stack bytes.
internal spec fn Need.is_placed_at(self, placement: Placement, taken: Taken, rules: Rules) -> Bool {
  placement.registers.size == @pieces_in_registers(taken, rules)
    and (every piece, register in placement.registers {
      register.bank == @banks[piece]
        and taken.plus(@banks[..piece], rules).has_next(register, rules.registers)
    })
    and placement.stack.offset == taken.stack
    and placement.stack.size == @bytes_on_stack(taken, rules)
    and (placement.stack.size == 0) == @fits(taken, rules)
    and placement.float_size == if @fits(taken, rules) { @float_size } else { none }
}

// Without backfilling, the bank of the first piece that finds no register is closed.
internal spec fn Taken.after(self, need: Need, rules: Rules) -> Taken {
  pool = rules.registers
  taken = @plus(need.banks[..need.pieces_in_registers(self, rules)], rules)
  closed = if rules.backfills { none } else { need.banks.get(@longest_run(need.banks, rules)) }
  closes_both = rules.shared_positions and closed is not none
  Taken {
    integers: if closes_both or closed is some(:integer) {
      pool.integers.size
    } else {
      taken.integers
    },
    floats: if closes_both or closed is some(:float) { pool.floats.size } else { taken.floats },
    stack: @stack + need.bytes_on_stack(self, rules),
  }
}

internal spec fn nothing_taken(rules: Rules) -> Taken {
  Taken { integers: 0, floats: 0, stack: rounded_up(rules.reserved_stack_bytes, rules.word_size) }
}

internal spec fn taken_before(needs: [Need], index: Int, start: Taken, rules: Rules) -> Taken {
  require 0 <= index <= needs.size

  if index == 0 { return start }
  taken_before(needs, index - 1, start, rules).after(needs[index - 1], rules)
}

internal spec fn are_placed_at(
  needs: [Need],
  placements: [Placement],
  start: Taken,
  rules: Rules,
) -> Bool {
  placements.size == needs.size and every index, placement in placements {
    needs[index].is_placed_at(placement, taken_before(needs, index, start, rules), rules)
  }
}

// The convention asks for that copy. It's of a trailing float that's wholly in one integer
// register, and goes to the float register at the same position.
internal spec fn asks_for_copy(
  second: FloatCopy,
  arguments: [Placement],
  signature: Signature,
  convention: Convention,
) -> Bool {
  pool = convention.argument_registers
  convention.copies_trailing_floats
    and signature.trailing.get(second.argument - signature.parameters.size) is some(:f32 | :f64)
    and second.argument < arguments.size
    and arguments[second.argument].registers == [Register { bank: :integer, number: second.from }]
    and arguments[second.argument].stack.size == 0
    and any position, number in pool.integers {
      number == second.from and pool.floats.get(position) == second.to
    }
}

internal spec fn is_free_float(number: Size, arguments: [Placement]) -> Bool {
  every argument in arguments {
    not argument.registers.has(Register { bank: :float, number })
  }
}

// They're the copies that the convention asks for and whose registers are free, in order.
internal spec fn are_the_copies(
  copies: [FloatCopy],
  arguments: [Placement],
  signature: Signature,
  convention: Convention,
) -> Bool {
  (every second: FloatCopy {
    copies.has(second)
      == (asks_for_copy(second, arguments, signature, convention)
        and is_free_float(second.to, arguments))
  })
    and every at in 0..copies.size {
      every earlier in 0..at { copies[earlier].argument < copies[at].argument }
    }
}
