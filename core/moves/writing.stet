// Makes the moves from the values into a machine.

part of moves

// Copies the values into the machine, whose stack pointer is already at the call's frame.
// A literal `only_registers` leaves the code for memory out, which a result in registers never
// needs.
pub inline fn Moves.write(self, values: [u8], edit machine: Machine, only_registers: Bool = false) {
  proved require @can_write(values, machine)
  proved require if only_registers { @is_all_in_registers() }
  claim were_sent(@routes, values, old machine, machine)
    and machine.stack_pointer == old machine.stack_pointer

  // A literal gives each word size its own loops.
  if @word_size == 8 {
    @write_words(8, values, edit machine, only_registers)
  } else {
    @write_words(4, values, edit machine, only_registers)
  }
}

inline fn Moves.write_words(
  self,
  word_size: WordSize,
  values: [u8],
  edit machine: Machine,
  only_registers: Bool,
) {
  proved require word_size == @word_size and @can_write(values, machine)
  proved require if only_registers { @is_all_in_registers() }
  claim were_sent(@routes, values, old machine, machine)
    and machine.stack_pointer == old machine.stack_pointer
  claim never panics

  spec goal = @goal(values, machine)
  frame = machine.stack_pointer
  edit integers = machine.integers[..]
  edit floats = machine.floats[..]
  edit stack = machine.memory[frame..]

  // Each loop spoils nothing that an earlier one wrote, and makes all of its own moves.
  for done, move in @integers {
    // Each register is as it was, or has the word that's wanted there.
    invariant goal.improves_words(:integer, (old machine).integers, integers)
    invariant every at in 0..done { goal.has_word(:integer, integers, @integers[at].machine_at) }

    proof word_is_wanted(goal, move, :integer)
    integers[move.machine_at] = move.extended(word_size, values)
  }

  for done, move in @floats {
    // The same holds in this bank.
    invariant goal.improves_words(:float, (old machine).floats, floats)
    invariant every at in 0..done { goal.has_word(:float, floats, @floats[at].machine_at) }

    proof word_is_wanted(goal, move, :float)
    floats[move.machine_at] = move.masked(word_size, values)
  }

  // Testing the literal word size keeps this call out of the code for 4-byte words.
  if word_size == 8 and @has_halves { @write_halves(values, edit floats, proof_only(goal)) }

  prove every number: Size {
    if @writes_register(:float, number) { goal.has_word(:float, floats, number) }
  }

  if only_registers or not @uses_memory {
    // The lists below are empty, so every move has been made.
    proof nothing_goes_by_memory(self)
    proof reaching_the_goal_sends(self, values, old machine, machine)
    return
  }

  spec stack_at_first = stack
  for done, move in @stack_words {
    // Each byte is as it was, or is the one that's wanted there.
    invariant goal.improves_bytes(stack_at_first, stack)
    invariant every at in 0..done {
      goal.has_bytes(stack, @stack_words[at].machine_at, word_size)
    }

    proof stack_word_is_wanted(goal, move)
    store(word_size, edit stack, move.machine_at, move.extended(word_size, values))
  }

  spec stack_with_words = stack
  for done, block in @blocks {
    invariant goal.improves_bytes(stack_with_words, stack)
    invariant every at in 0..done {
      goal.has_bytes(stack, @blocks[at].stack_at, @blocks[at].size)
    }

    proof block_is_wanted(goal, block)
    block.write(values, edit stack)
  }

  spec stack_with_blocks = stack
  spec integers_with_words = integers
  for done, indirect in @indirects {
    invariant goal.improves_bytes(stack_with_blocks, stack)
    invariant goal.improves_words(:integer, integers_with_words, integers)
    invariant every at in 0..done {
      goal.has_bytes(stack, @indirects[at].block.stack_at, @indirects[at].block.size)
        and goal.has_address(integers, stack, @indirects[at].carrier)
    }

    proof buffer_is_wanted(goal, indirect)
    indirect.block.write(values, edit stack)
    indirect.carrier.write(
      word_size,
      u64(frame + indirect.block.stack_at),
      edit integers,
      edit stack,
    )
  }

  if @hidden_result is some(hidden) {
    proof hidden_address_is_wanted(goal, hidden)
    hidden.carrier.write(word_size, u64(frame + hidden.buffer_at), edit integers, edit stack)
  }

  prove goal.improves_bytes(stack_at_first, stack)
  prove goal.improves_words(:integer, (old machine).integers, integers)
  prove every at: Size {
    if @writes_byte(at) { goal.has_byte(stack, at) }
  }

  prove every number: Size {
    if @writes_register(:integer, number) { goal.has_word(:integer, integers, number) }
  }

  proof reaching_the_goal_sends(self, values, old machine, machine)
}

fn Moves.write_halves(self, values: [u8], edit floats: [u64], goal: ProofOnly<Goal>) {
  proved require goal == @goal(values, goal.machine) and goal.is_sound()
  proved require floats.size == goal.machine.floats.size
  claim goal.improves_words(:float, old floats, floats)
  claim every half in @halves { goal.has_word(:float, floats, half.number) }
  claim never panics

  for half in @halves {
    proof half_is_wanted(goal, half)
    floats[half.number] = load(4, values, half.value_at)
  }
}

inline fn Carrier.write(
  self,
  word_size: WordSize,
  address: u64,
  edit integers: [u64],
  edit stack: [u8],
) {
  match self {
    :register(number) => integers[number] = address
    :stack(at) => store(word_size, edit stack, at, address)
  }
}

// Fills the rest of the word with the sign, or with zeros. The subtraction wraps to do that.
inline fn WordMove.extended(self, word_size: WordSize, values: [u8]) -> u64 {
  low_bytes(word_size, (@masked(word_size, values) ^ @sign) -% @sign)
}

inline fn WordMove.masked(self, word_size: WordSize, values: [u8]) -> u64 {
  load(word_size, values, @value_at) & @mask
}

inline fn Block.write(self, values: [u8], edit stack: [u8]) {
  slice_at(edit stack, @stack_at, @size).copy_from(slice_at(values, @value_at, @size))
}
