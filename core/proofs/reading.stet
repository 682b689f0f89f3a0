// Why reading the moves, one kind after another, gives every value its own bytes.
//
// The argument is the one for writing. No two values share a byte, so each byte has one content
// that's expected there, and every move stores only expected contents.

part of moves

internal spec fn Moves.can_read(self, values: [u8], machine: Machine) -> Bool {
  @is_sound() and @has_room(values, machine) and @is_on(machine)
}

spec fn Moves.is_on(self, machine: Machine) -> Bool {
  has_registers(machine, @routes)
    and machine.stack_pointer <= machine.memory.size
    and every route in @routes { route.has_stack_in(machine) }
}

// What's to be received.
spec data Source { moves: Moves, machine: Machine }

spec fn Moves.source(self, machine: Machine) -> Source { Source { moves: self, machine } }

spec fn Source.is_sound(self) -> Bool { @moves.is_sound() and @moves.is_on(@machine) }

spec fn Source.expects(self, at: Int, byte: u8) -> Bool {
  opaque

  at < @moves.values_size and every route in @moves.routes {
    if route.start <= at < route.end() { byte == route.received_byte(at - route.start, @machine) }
  }
}

spec fn Source.has_byte(self, values: [u8], at: Int) -> Bool {
  0 <= at < values.size and @expects(at, values[at])
}

spec fn Source.has_bytes(self, values: [u8], from: Int, size: Int) -> Bool {
  every at in from..from + size { @has_byte(values, at) }
}

spec fn Source.improves(self, before: [u8], after: [u8]) -> Bool {
  after.size == before.size and every at, byte in after { byte == before[at] or @expects(at, byte) }
}

spec fn Source.expects_word(self, move: WordMove, word: u64) -> Bool {
  move.value_at + @moves.word_size <= @moves.values_size
    and every at in move.value_at..move.value_at + @moves.word_size {
      @expects(at, byte_of(word & move.mask, at - move.value_at))
    }
}

spec fn Carrier.is_in(self, word_size: WordSize, machine: Machine) -> Bool {
  match self {
    :register(number) => number < machine.integers.size
    :stack(at) => machine.stack_pointer + at + word_size <= machine.memory.size
  }
}

spec fn Indirect.is_in_memory(self, word_size: WordSize, machine: Machine) -> Bool {
  @carrier.is_in(word_size, machine)
    and @carrier.address(word_size, machine) + @block.size <= machine.memory.size
}

// What its buffer has for byte `at` of the values.
spec fn Indirect.byte_in(self, at: Int, word_size: WordSize, machine: Machine) -> u8 {
  offset = at - @block.value_at
  if offset >= @block.size or not @carrier.is_in(word_size, machine) { return 0 }
  byte_at(machine.memory, @carrier.address(word_size, machine) + offset)
}

proof fn piece_is_expected(source: Source, index: Int, move: WordMove, word: u64) {
  spec routes = source.moves.routes
  spec word_size = source.moves.word_size

  require source.moves.has_sound_routes()
    and 0 <= index < routes.size
    and move.is_piece_of(routes[index])

  spec route = routes[index]
  spec offset = move.value_at - route.start

  require every at in 0..word_size {
    offset + at >= route.size
      or byte_of(word, at) == route.received_byte(offset + at, source.machine)
  }

  claim source.expects_word(move, word)

  masking_keeps_bytes(move, min(route.size - offset, word_size), route.is_signed, word)
}

proof fn register_is_expected(source: Source, move: WordMove, bank: Bank) {
  spec words = if bank == :integer { source.machine.integers } else { source.machine.floats }

  require source.is_sound() and move.is_for_register(bank, source.moves.routes)

  claim move.machine_at < words.size and source.expects_word(move, words[move.machine_at])

  if source.moves.routes.find_where(route => move.is_in_register(bank, route)) is some(index) {
    piece_is_expected(source, index, move, words[move.machine_at])
  }
}

proof fn half_is_expected(source: Source, half: HalfMove) {
  spec floats = source.machine.floats

  require source.is_sound() and half.is_for_register(source.moves.routes)

  claim half.number < floats.size and half.value_at + half.room() <= source.moves.values_size
  claim every at in half.value_at..half.value_at + half.room() {
    source.expects(at, byte_of(low_bytes(4, floats[half.number]), at - half.value_at))
  }
}

proof fn stack_word_is_expected(source: Source, move: WordMove, stack: [u8]) {
  spec word_size = source.moves.word_size

  require source.is_sound() and move.is_for_stack(source.moves.routes)
  require stack == source.machine.memory[source.machine.stack_pointer..]

  claim move.machine_at + word_size <= stack.size
  claim source.expects_word(move, load(word_size, stack, move.machine_at))

  if source.moves.routes.find_where(route => move.is_on_stack(route)) is some(index) {
    piece_is_expected(source, index, move, load(word_size, stack, move.machine_at))
  }
}

proof fn block_is_expected(source: Source, block: Block) {
  spec from = source.machine.stack_pointer + block.stack_at

  require source.is_sound() and block.is_for_stack(source.moves.routes)

  claim block.value_at + block.size <= source.moves.values_size
    and from + block.size <= source.machine.memory.size
  claim every at in block.value_at..block.value_at + block.size {
    source.expects(at, source.machine.memory[from + at - block.value_at])
  }
}

proof fn buffer_is_expected(source: Source, indirect: Indirect) {
  spec word_size = source.moves.word_size
  spec block = indirect.block
  spec end = block.value_at + rounded_up(block.size, word_size)

  require source.is_sound() and indirect.is_for_buffer(source.moves.routes)

  claim block.size > 0
    and end <= source.moves.values_size
    and indirect.carrier.is_in(word_size, source.machine)
  claim every at in block.value_at..end {
    source.expects(at, indirect.byte_in(at, word_size, source.machine))
  }
}

proof fn buffers_are_those_of_indirects(source: Source) {
  spec moves = source.moves
  spec machine = source.machine

  require source.is_sound()

  claim every indirect in moves.indirects { indirect.carrier.is_in(moves.word_size, machine) }
  claim has_buffers(machine, moves.routes)
    == every indirect in moves.indirects { indirect.is_in_memory(moves.word_size, machine) }

  prove every route in moves.routes {
    every indirect in moves.indirects {
      if indirect.fills(route) {
        indirect.carrier.is_in(moves.word_size, machine)
          and indirect.carrier.address(moves.word_size, machine) == route.address_in(machine)
      }
    }
  }
}

proof fn expected_bytes_are_received(source: Source, before: [u8], after: [u8]) {
  spec moves = source.moves

  require moves.is_sound() and source.improves(before, after)
  require every at: Size {
    if moves.reads_byte(at) { source.has_byte(after, at) }
  }

  claim were_received(moves.routes, moves.values_size, source.machine, before, after)
}
