// Makes the moves from a machine into the values.

part of moves

// Fails unless each address that the machine carries for an argument has its whole value in memory.
pub inline fn Moves.check_addresses(self, machine: Machine) fails CallError {
  proved require @is_sound() and @is_on(machine)
  claim succeeds == has_buffers(machine, @routes)

  // A literal gives each word size its own loop.
  proof buffers_are_those_of_indirects(@source(machine))
  if @word_size == 8 { @locate_buffers(8, machine) } else { @locate_buffers(4, machine) }
}

inline fn Moves.locate_buffers(self, word_size: WordSize, machine: Machine) fails CallError {
  proved require every indirect in @indirects { indirect.carrier.is_in(word_size, machine) }
  claim never panics
  claim succeeds == every indirect in @indirects { indirect.is_in_memory(word_size, machine) }

  for indirect in @indirects {
    _ = machine.locate(indirect.carrier.address(word_size, machine), indirect.block.size)
  }
}

// Copies the values out of the machine, and zeroes the bytes between them. It follows the addresses
// that it finds, since compiled code may keep its buffers anywhere.
pub inline fn Moves.read(self, machine: Machine, edit values: [u8], only_registers: Bool = false) {
  proved require @can_read(values, machine) and has_buffers(machine, @routes)
  proved require if only_registers { @is_all_in_registers() }
  claim were_received(@routes, @values_size, machine, old values, values)

  if @word_size == 8 {
    @read_words(8, machine, edit values, only_registers)
  } else {
    @read_words(4, machine, edit values, only_registers)
  }
}

inline fn Moves.read_words(
  self,
  word_size: WordSize,
  machine: Machine,
  edit values: [u8],
  only_registers: Bool,
) {
  proved require word_size == @word_size
  proved require @can_read(values, machine) and has_buffers(machine, @routes)
  proved require if only_registers { @is_all_in_registers() }
  claim never panics
  claim were_received(@routes, @values_size, machine, old values, values)

  spec source = @source(machine)
  proof buffers_are_those_of_indirects(source)
  integers = machine.integers[..]
  floats = machine.floats[..]
  for done, move in @integers {
    invariant source.improves(old values, values)
    invariant every at in 0..done { source.has_bytes(values, @integers[at].value_at, word_size) }

    proof register_is_expected(source, move, :integer)
    move.keep(word_size, integers[move.machine_at], edit values)
  }

  spec with_integers = values
  for done, move in @floats {
    invariant source.improves(with_integers, values)
    invariant every at in 0..done { source.has_bytes(values, @floats[at].value_at, word_size) }

    proof register_is_expected(source, move, :float)
    move.keep(word_size, floats[move.machine_at], edit values)
  }

  spec with_floats = values
  if word_size == 8 and @has_halves { @read_halves(floats, edit values, proof_only(source)) }

  prove source.improves(with_floats, values)
  if only_registers or not @uses_memory {
    proof nothing_goes_by_memory(self)
    proof expected_bytes_are_received(source, old values, values)
    return
  }

  stack = machine.memory[machine.stack_pointer..]
  spec with_halves = values
  for done, move in @stack_words {
    invariant source.improves(with_halves, values)
    invariant every at in 0..done {
      source.has_bytes(values, @stack_words[at].value_at, word_size)
    }

    proof stack_word_is_expected(source, move, stack)
    move.keep(word_size, load(word_size, stack, move.machine_at), edit values)
  }

  spec with_words = values
  for done, block in @blocks {
    invariant source.improves(with_words, values)
    invariant every at in 0..done {
      source.has_bytes(values, @blocks[at].value_at, @blocks[at].size)
    }

    proof block_is_expected(source, block)
    block.read(stack, edit values)
  }

  spec with_blocks = values
  for done, indirect in @indirects {
    invariant source.improves(with_blocks, values)
    invariant every at in 0..done {
      source.has_bytes(
        values,
        @indirects[at].block.value_at,
        rounded_up(@indirects[at].block.size, word_size),
      )
    }

    proof buffer_is_expected(source, indirect)
    indirect.read(word_size, machine, edit values)
  }

  prove source.improves(old values, values)
  prove every at: Size {
    if @reads_byte(at) { source.has_byte(values, at) }
  }

  proof expected_bytes_are_received(source, old values, values)
}

fn Moves.read_halves(self, floats: [u64], edit values: [u8], source: ProofOnly<Source>) {
  proved require source == @source(source.machine) and @can_read(values, source.machine)
  proved require floats == source.machine.floats
  claim source.improves(old values, values)
  claim every half in @halves { source.has_bytes(values, half.value_at, half.room()) }
  claim never panics

  for half in @halves {
    proof half_is_expected(source, half)
    half.keep(floats[half.number], edit values)
  }
}

inline fn Indirect.read(self, word_size: WordSize, machine: Machine, edit values: [u8]) {
  proved require @block.size > 0 and @carrier.is_in(word_size, machine)
  claim every at, byte in values {
    byte
      == if @reads_byte(at, word_size) {
        @byte_in(at, word_size, machine)
      } else {
        (old values)[at]
      }
  }

  buffer = slice_at(machine.memory, Int(@carrier.address(word_size, machine)), @block.size)

  // A mask can round up, as a word's size is a power of two, and it costs less than `round_up`.
  padded_size = (@block.size + word_size - 1) & ~(word_size - 1)
  copy_padded(word_size, buffer, edit slice_at(edit values, @block.value_at, padded_size))
}

pub inline fn Moves.read_result_address(self, machine: Machine) -> u64? {
  claim (result is not none) == @has_hidden_result()
  claim if result is some(address) and @is_sound() {
    any route in @routes {
      route.is_address_only() and address == route.address_in(machine)
    }
  }

  (try @hidden_result).carrier.address(@word_size, machine)
}

// Copies a buffer, which is never empty, to a value that has just enough whole words for it, and
// zeroes the rest of the last word.
pub inline fn copy_padded(word_size: WordSize, buffer: [u8], edit value: [u8]) {
  proved require buffer.size > 0 and value.size == rounded_up(buffer.size, word_size)
  claim every at, byte in value { byte == byte_at(buffer, at) }

  store(word_size, edit value, value.size - word_size, 0)
  value[..buffer.size].copy_from(buffer)
}

inline fn Carrier.address(self, word_size: WordSize, machine: Machine) -> u64 {
  match self {
    :register(number) => low_bytes(word_size, machine.integers[number])
    :stack(at) => load(word_size, machine.memory, machine.stack_pointer + at)
  }
}

inline fn WordMove.keep(self, word_size: WordSize, word: u64, edit values: [u8]) {
  store(word_size, edit values, @value_at, word & @mask)
}

inline fn HalfMove.keep(self, word: u64, edit values: [u8]) {
  store(if @has_gap { 8 } else { 4 }, edit values, @value_at, low_bytes(4, word))
}

inline fn Block.read(self, stack: [u8], edit values: [u8]) {
  slice_at(edit values, @value_at, @size).copy_from(slice_at(stack, @stack_at, @size))
}
