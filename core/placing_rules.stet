// Where a convention says that each value goes, stated plainly for the claims. None of it is built.

import ./conventions { Convention }
import ./layouts { Type, has_integer_in, kind_of, rounded_up, size_of }
import ./placing { Bank, Placement, Register, Registers, Rules }

// What travels for one value: its size, and the bank of each piece that may go in a register.
internal spec data Need { size: Int, banks: List<Bank> }

// How many registers of each bank are taken or closed, and where the stack arguments end.
internal spec data Taken { integers: Int, floats: Int, stack: Int }

// The bank of one word-sized piece of a value.
internal spec fn bank_of(type: Type, piece: Int, convention: Convention) -> Bank {
  word_size = convention.word_size
  is_integer = has_integer_in(type, piece * word_size, (piece + 1) * word_size, word_size)
  if is_integer or convention.floats_as_integers { :integer } else { :float }
}

internal spec fn Taken.plus(self, banks: [Bank]) -> Taken {
  Taken {
    integers: @integers + banks.count(bank => bank == :integer),
    floats: @floats + banks.count(bank => bank == :float),
    stack: @stack,
  }
}

internal spec fn Taken.leaves_room_for(self, banks: [Bank], pool: Registers) -> Bool {
  @plus(banks).integers <= pool.integers.size and @plus(banks).floats <= pool.floats.size
}

// The first register of the bank that isn't taken.
internal spec fn Taken.has_next(self, register: Register, pool: Registers) -> Bool {
  match register.bank {
    :integer => 0 <= @integers < pool.integers.size and pool.integers[@integers] == register.number
    :float => 0 <= @floats < pool.floats.size and pool.floats[@floats] == register.number
  }
}

// How many leading pieces find a register.
internal spec fn Taken.longest_run(self, banks: [Bank], pool: Registers) -> Int {
  claim 0 <= result <= banks.size

  if banks.size == 0 or @leaves_room_for(banks, pool) { return banks.size }
  @longest_run(banks[..banks.size - 1], pool)
}

// Every piece may go in a register, and enough are left.
internal spec fn Need.fits(self, taken: Taken, rules: Rules) -> Bool {
  @banks.size * rules.word_size >= @size and taken.leaves_room_for(@banks, rules.registers)
}

internal spec fn Need.pieces_in_registers(self, taken: Taken, rules: Rules) -> Int {
  claim 0 <= result <= @banks.size

  if @fits(taken, rules) {
    @banks.size
  } else if rules.splits {
    taken.longest_run(@banks, rules.registers)
  } else {
    0
  }
}

internal spec fn Need.bytes_on_stack(self, taken: Taken, rules: Rules) -> Int {
  rounded_up(@size, rules.word_size) - @pieces_in_registers(taken, rules) * rules.word_size
}

// Its leading pieces have the next registers of their banks, and the rest has the next stack bytes.
internal spec fn Need.is_placed_at(self, placement: Placement, taken: Taken, rules: Rules) -> Bool {
  placement.registers.size == @pieces_in_registers(taken, rules)
    and (every piece, register in placement.registers {
      register.bank == @banks[piece]
        and taken.plus(@banks[..piece]).has_next(register, rules.registers)
    })
    and placement.stack.offset == taken.stack
    and placement.stack.size == @bytes_on_stack(taken, rules)
    and (placement.stack.size == 0) == @fits(taken, rules)
}

// Without backfilling, the bank of the first piece that finds no register is closed.
internal spec fn Taken.after(self, need: Need, rules: Rules) -> Taken {
  pool = rules.registers
  taken = @plus(need.banks[..need.pieces_in_registers(self, rules)])
  closed = if rules.backfills { none } else { need.banks.get(@longest_run(need.banks, pool)) }
  Taken {
    integers: if closed is some(:integer) { pool.integers.size } else { taken.integers },
    floats: if closed is some(:float) { pool.floats.size } else { taken.floats },
    stack: @stack + need.bytes_on_stack(self, rules),
  }
}

internal spec fn taken_before(needs: [Need], index: Int, rules: Rules) -> Taken {
  require 0 <= index <= needs.size

  if index == 0 {
    return Taken {
      integers: 0,
      floats: 0,
      stack: rounded_up(rules.reserved_stack_bytes, rules.word_size),
    }
  }

  taken_before(needs, index - 1, rules).after(needs[index - 1], rules)
}

internal spec fn are_placed_at(needs: [Need], placements: [Placement], rules: Rules) -> Bool {
  placements.size == needs.size and every index, placement in placements {
    needs[index].is_placed_at(placement, taken_before(needs, index, rules), rules)
  }
}
