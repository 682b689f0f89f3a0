// Placements, compiled to the copies that carry them out.
//
// The values are in one run of bytes, each padded to whole words, so a piece is always moved by one
// load and one store. Each kind of move has its own list, so no loop has to ask which kind is next.

part proofs/moves, proofs/reading, proofs/writing

import ./layouts { Layout, WordSize, address_space, rounded_up }
import ./machines { CallError, Machine }
import ./placing { Bank, Placement, Register }
import ./routes {
  Route, address_route, byte_at, has_buffers, has_registers, were_received, route_of,
  routes_are_apart, were_sent,
}

// `machine_at` is a register's number or a stack offset. `mask` has the bits that belong to the
// value, and `sign` has the top one of those if it's to be extended.
data WordMove { value_at: Size, machine_at: Size, mask: u64, sign: u64 }

// An f32 of a float record, which is half of an 8-byte word but has a register of its own.
// `has_gap` says that the word's other half is the gap after the record.
data HalfMove { value_at: Size, number: Size, has_gap: Bool }

data Block { value_at: Size, stack_at: Size, size: Size }

// A value that's copied to a buffer, and the place that carries the buffer's address.
data Indirect { block: Block, carrier: Carrier }
type Carrier = register(Size) | stack(Size)

// A run on the stack is moved as a block if it has more words than this.
const longest_word_run = 4

pub type Moves {
  pub readonly word_size: WordSize,
  integers: List<WordMove> = [],
  floats: List<WordMove> = [],
  halves: List<HalfMove> = [],
  stack_words: List<WordMove> = [],
  blocks: List<Block> = [],
  indirects: List<Indirect> = [],
  // Only its address is moved with the arguments, since the receiver fills its buffer.
  hidden_result: Indirect? = none,
  // Whether any value has stack bytes or a buffer. Most calls can skip those loops with one test.
  uses_memory: Bool = false,
  // How many registers of each bank a machine has to have.
  integer_count: Int = 0,
  float_count: Int = 0,
  pub readonly values_size: Size = 0,
  // What the moves carry out.
  pub readonly routes: ProofOnly<List<Route>> = proof_only([]),
}

pub fn Moves.new(word_size: WordSize) -> Moves {
  claim result.is_sound() and result.routes.is_empty() and not result.has_hidden_result()

  Moves { word_size }
}

// Adds a value after the others, and returns the offset of its bytes.
pub fn Moves.add(edit self, layout: Layout, placement: Placement) -> Size {
  spec route = route_of(old @values_size, layout, placement, old @word_size)

  proved require @is_sound() and route_of(@values_size, layout, placement, @word_size).is_sound()
  proved require placement.buffer is none or layout.size > 0
  claim @is_sound() and @routes == old @routes + [route]
  claim result == route.start and @values_size == route.end()
  claim @has_hidden_result() == (old self).has_hidden_result()

  spec before = self
  start = @values_size
  @values_size += layout.size.round_up(@word_size)
  if @indirect(start, placement) is some(indirect) {
    @indirects.push(indirect)
  } else if placement.float_size is some(size) and size < @word_size {
    @add_halves(start, layout, placement)
  } else {
    @add_to_registers(start, layout, placement)
    @add_to_stack(start, layout, placement)
  }

  if placement.buffer is not none or placement.stack.size > 0 { @uses_memory = true }

  spec added = self
  @routes = proof_only(@routes + [route])
  proof adding_keeps_it_sound(before, added, self, route)
  start
}

pub fn Moves.add_hidden_result(edit self, placement: Placement) {
  spec route = address_route(old @values_size, placement, old @word_size)

  proved require @is_sound() and not @has_hidden_result()
  proved require placement.buffer is none
    or address_route(@values_size, placement, @word_size).is_sound()
  claim @is_sound() and @has_hidden_result() == (placement.buffer is not none)
  claim @routes == if placement.buffer is none { old @routes } else { old @routes + [route] }

  @hidden_result = @indirect(0, placement) else return
  @uses_memory = true
  @routes = proof_only(@routes + [route])
}

// Returns none if the value isn't passed by address.
fn Moves.indirect(edit self, value_at: Size, placement: Placement) -> Indirect? {
  buffer = try placement.buffer
  block = Block { value_at, stack_at: buffer.offset, size: buffer.size }
  register = placement.registers.first()
    else return Indirect { block, carrier: :stack(placement.stack.offset) }

  @integer_count = max(@integer_count, register.number + 1)
  Indirect { block, carrier: :register(register.number) }
}

fn Moves.add_to_registers(edit self, start: Size, layout: Layout, placement: Placement) {
  spec route = route_of(start, layout, placement, old @word_size)

  proved require route_of(start, layout, placement, @word_size).is_in_words()
    and route_of(start, layout, placement, @word_size).is_sound()
  claim @adds_registers(old self, route, placement.registers.size)

  word_size = @word_size
  for piece, register in placement.registers {
    move = word_move(layout, start, piece * word_size, register.number, word_size)
    match register.bank {
      :integer => {
        @integers.push(move)
        @integer_count = max(@integer_count, register.number + 1)
      }
      :float => {
        @floats.push(move)
        @float_count = max(@float_count, register.number + 1)
      }
    }
  }
}

fn Moves.add_halves(edit self, start: Size, layout: Layout, placement: Placement) {
  spec route = route_of(start, layout, placement, old @word_size)

  proved require route_of(start, layout, placement, @word_size).is_in_halves()
    and route_of(start, layout, placement, @word_size).is_sound()
  claim @adds_halves(old self, route, placement.registers.size)

  for piece, register in placement.registers {
    offset = 4 * piece
    has_gap = offset + 4 == layout.size and layout.size % 8 != 0
    @halves.push(HalfMove { value_at: start + offset, number: register.number, has_gap })
    @float_count = max(@float_count, register.number + 1)
  }
}

fn Moves.add_to_stack(edit self, start: Size, layout: Layout, placement: Placement) {
  spec route = route_of(start, layout, placement, old @word_size)

  proved require route_of(start, layout, placement, @word_size).is_in_words()
    and route_of(start, layout, placement, @word_size).is_sound()
  claim @adds_stack_bytes(old self, route, placement.stack.size)

  // A block leaves out the last word, which may need a mask.
  word_size = @word_size
  stack = placement.stack
  in_registers = placement.registers.size * word_size
  in_block = if stack.size > longest_word_run * word_size { stack.size - word_size } else { 0 }
  if in_block > 0 {
    @blocks.push(Block { value_at: start + in_registers, stack_at: stack.offset, size: in_block })
  }

  for word in in_block / word_size..stack.size / word_size {
    invariant @adds_stack_bytes(old self, route, word * word_size)

    at = word * word_size
    move = word_move(layout, start, in_registers + at, stack.offset + at, word_size)
    @stack_words.push(move)
  }
}

// The move for the piece at `offset` in a value whose bytes begin at `start`.
fn word_move(
  layout: Layout,
  start: Size,
  offset: Size,
  machine_at: Size,
  word_size: WordSize,
) -> WordMove {
  proved require offset < layout.size
  claim result.value_at == start + offset and result.machine_at == machine_at
  claim result.keeps(min(layout.size - offset, word_size), layout.shape is :scalar(:signed))

  bits = 8 * min(layout.size - offset, word_size)
  sign = if layout.shape is :scalar(:signed) { u64(1) << (bits - 1) } else { 0 }
  WordMove { value_at: start + offset, machine_at, mask: u64.max_value() >> (64 - bits), sign }
}

pub inline fn Moves.check_room(self, values: [u8], machine: Machine) fails CallError {
  claim if @is_sound() { succeeds == @has_room(values, machine) }

  if values.size < @values_size { fail :too_few_bytes(@values_size) }
  if machine.integers.size < @integer_count or machine.floats.size < @float_count {
    fail :too_few_registers
  }
}

internal spec fn Moves.has_room(self, values: [u8], machine: Machine) -> Bool {
  values.size >= @values_size and has_registers(machine, @routes)
}

// Copies the values into the machine, whose stack pointer is already at the call's frame.
// A literal `only_registers` leaves the code for memory out, which a result in registers never
// needs.
pub inline fn Moves.write(self, values: [u8], edit machine: Machine, only_registers: Bool = false) {
  proved require @can_write(values, machine)
  proved require if only_registers { @is_all_in_registers() }
  claim were_sent(@routes, values, old machine, machine)
    and machine.stack_pointer == old machine.stack_pointer

  // A literal gives each word size its own loops.
  if @word_size == 8 {
    @write_words(8, values, edit machine, only_registers)
  } else {
    @write_words(4, values, edit machine, only_registers)
  }
}

inline fn Moves.write_words(
  self,
  word_size: WordSize,
  values: [u8],
  edit machine: Machine,
  only_registers: Bool,
) {
  proved require word_size == @word_size and @can_write(values, machine)
  proved require if only_registers { @is_all_in_registers() }
  claim were_sent(@routes, values, old machine, machine)
    and machine.stack_pointer == old machine.stack_pointer
  claim never panics

  spec goal = @goal(values, machine)
  frame = machine.stack_pointer
  edit integers = machine.integers[..]
  edit floats = machine.floats[..]
  edit stack = machine.memory[frame..]

  // Each loop spoils nothing that an earlier one wrote, and makes all of its own moves.
  for done, move in @integers {
    // Each register is as it was, or has the word that's wanted there.
    invariant goal.improves_words(:integer, (old machine).integers, integers)
    invariant every at in 0..done { goal.has_word(:integer, integers, @integers[at].machine_at) }

    proof word_is_wanted(goal, move, :integer)
    integers[move.machine_at] = move.extended(word_size, values)
  }

  for done, move in @floats {
    // The same holds in this bank.
    invariant goal.improves_words(:float, (old machine).floats, floats)
    invariant every at in 0..done { goal.has_word(:float, floats, @floats[at].machine_at) }

    proof word_is_wanted(goal, move, :float)
    floats[move.machine_at] = move.masked(word_size, values)
  }

  // Testing the literal word size keeps this call out of the code for 4-byte words.
  if word_size == 8 and not @halves.is_empty() {
    @write_halves(values, edit floats, proof_only(goal))
  }

  prove goal.improves_words(:float, (old machine).floats, floats)
  prove every number: Size {
    if @writes_register(:float, number) { goal.has_word(:float, floats, number) }
  }

  if only_registers or not @uses_memory {
    // The lists below are empty, so every move has been made.
    proof nothing_goes_by_memory(self)
    proof reaching_the_goal_sends(self, values, old machine, machine)
    return
  }

  spec stack_at_first = stack
  for done, move in @stack_words {
    // Each byte is as it was, or is the one that's wanted there.
    invariant goal.improves_bytes(stack_at_first, stack)
    invariant every at in 0..done {
      goal.has_bytes(stack, @stack_words[at].machine_at, word_size)
    }

    proof stack_word_is_wanted(goal, move)
    store(word_size, edit stack, move.machine_at, move.extended(word_size, values))
  }

  spec stack_with_words = stack
  for done, block in @blocks {
    invariant goal.improves_bytes(stack_with_words, stack)
    invariant every at in 0..done {
      goal.has_bytes(stack, @blocks[at].stack_at, @blocks[at].size)
    }

    proof block_is_wanted(goal, block)
    block.write(values, edit stack)
  }

  spec stack_with_blocks = stack
  spec integers_with_words = integers
  for done, indirect in @indirects {
    invariant goal.improves_bytes(stack_with_blocks, stack)
    invariant goal.improves_words(:integer, integers_with_words, integers)
    invariant every at in 0..done {
      goal.has_bytes(stack, @indirects[at].block.stack_at, @indirects[at].block.size)
        and goal.has_address(integers, stack, @indirects[at].carrier)
    }

    proof buffer_is_wanted(goal, indirect)
    indirect.block.write(values, edit stack)
    indirect.write_address(word_size, frame, edit integers, edit stack)
  }

  if @hidden_result is some(hidden) {
    proof hidden_address_is_wanted(goal, hidden)
    hidden.write_address(word_size, frame, edit integers, edit stack)
  }

  prove goal.improves_bytes(stack_at_first, stack)
  prove goal.improves_words(:integer, (old machine).integers, integers)
  prove every at: Size {
    if @writes_byte(at) { goal.has_byte(stack, at) }
  }

  prove every number: Size {
    if @writes_register(:integer, number) { goal.has_word(:integer, integers, number) }
  }

  proof reaching_the_goal_sends(self, values, old machine, machine)
}

fn Moves.write_halves(self, values: [u8], edit floats: [u64], goal: ProofOnly<Goal>) {
  proved require goal == @goal(values, goal.machine) and goal.is_sound()
  proved require floats.size == goal.machine.floats.size
  claim goal.improves_words(:float, old floats, floats)
  claim every half in @halves { goal.has_word(:float, floats, half.number) }
  claim never panics

  for half in @halves {
    proof half_is_wanted(goal, half)
    floats[half.number] = load(4, values, half.value_at)
  }
}

inline fn Indirect.write_address(
  self,
  word_size: WordSize,
  frame: Size,
  edit integers: [u64],
  edit stack: [u8],
) {
  address = u64(frame + @block.stack_at)
  match @carrier {
    :register(number) => integers[number] = address
    :stack(at) => store(word_size, edit stack, at, address)
  }
}

// Copies the values out of the machine, and zeroes the bytes between them. It follows the addresses
// that it finds, since compiled code may keep its buffers anywhere.
pub inline fn Moves.read(self, machine: Machine, edit values: [u8], only_registers: Bool = false)
    fails CallError {
  proved require @can_read(values, machine)
  proved require if only_registers { @is_all_in_registers() }
  claim succeeds == has_buffers(machine, @routes)
  claim if succeeds {
    were_received(@routes, @values_size, machine, old values, values)
  } else {
    values == old values
  }

  if @word_size == 8 {
    @read_words(8, machine, edit values, only_registers)
  } else {
    @read_words(4, machine, edit values, only_registers)
  }
}

inline fn Moves.read_words(
  self,
  word_size: WordSize,
  machine: Machine,
  edit values: [u8],
  only_registers: Bool,
) fails CallError {
  proved require word_size == @word_size and @can_read(values, machine)
  proved require if only_registers { @is_all_in_registers() }
  claim never panics
  claim succeeds == has_buffers(machine, @routes)
  claim if succeeds {
    were_received(@routes, @values_size, machine, old values, values)
  } else {
    values == old values
  }

  spec source = @source(machine)
  proof buffers_are_those_of_indirects(source)
  if only_registers {
    proof nothing_goes_by_memory(self)
  } else {
    for done, indirect in @indirects {
      invariant every at in 0..done { @indirects[at].is_in_memory(word_size, machine) }

      _ = machine.locate(indirect.carrier.address(word_size, machine), indirect.block.size)
    }
  }

  integers = machine.integers[..]
  floats = machine.floats[..]
  stack = machine.memory[machine.stack_pointer..]
  for done, move in @integers {
    invariant source.improves(old values, values)
    invariant every at in 0..done { source.has_bytes(values, @integers[at].value_at, word_size) }

    proof register_is_expected(source, move, :integer)
    move.keep(word_size, integers[move.machine_at], edit values)
  }

  spec with_integers = values
  for done, move in @floats {
    invariant source.improves(with_integers, values)
    invariant every at in 0..done { source.has_bytes(values, @floats[at].value_at, word_size) }

    proof register_is_expected(source, move, :float)
    move.keep(word_size, floats[move.machine_at], edit values)
  }

  spec with_floats = values
  if word_size == 8 and not @halves.is_empty() {
    @read_halves(floats, edit values, proof_only(source))
  }

  prove source.improves(with_floats, values)
  if only_registers or not @uses_memory {
    proof nothing_goes_by_memory(self)
    proof expected_bytes_are_received(source, old values, values)
    return
  }

  spec with_halves = values
  for done, move in @stack_words {
    invariant source.improves(with_halves, values)
    invariant every at in 0..done {
      source.has_bytes(values, @stack_words[at].value_at, word_size)
    }

    proof stack_word_is_expected(source, move, stack)
    move.keep(word_size, load(word_size, stack, move.machine_at), edit values)
  }

  spec with_words = values
  for done, block in @blocks {
    invariant source.improves(with_words, values)
    invariant every at in 0..done {
      source.has_bytes(values, @blocks[at].value_at, @blocks[at].size)
    }

    proof block_is_expected(source, block)
    block.read(stack, edit values)
  }

  spec with_blocks = values
  for done, indirect in @indirects {
    invariant source.improves(with_blocks, values)
    invariant every at in 0..done {
      source.has_bytes(
        values,
        @indirects[at].block.value_at,
        rounded_up(@indirects[at].block.size, word_size),
      )
    }

    proof buffer_is_expected(source, indirect)
    indirect.read(word_size, machine, edit values)
  }

  prove source.improves(old values, values)
  prove every at: Size {
    if @reads_byte(at) { source.has_byte(values, at) }
  }

  proof expected_bytes_are_received(source, old values, values)
}

fn Moves.read_halves(self, floats: [u64], edit values: [u8], source: ProofOnly<Source>) {
  proved require source == @source(source.machine) and @can_read(values, source.machine)
  proved require floats == source.machine.floats
  claim source.improves(old values, values)
  claim every half in @halves { source.has_bytes(values, half.value_at, half.room()) }
  claim never panics

  for half in @halves {
    proof half_is_expected(source, half)
    half.keep(floats[half.number], edit values)
  }
}

inline fn Indirect.read(self, word_size: WordSize, machine: Machine, edit values: [u8]) {
  proved require @block.size > 0 and @carrier.is_in(word_size, machine)
  claim every at, byte in values {
    byte
      == if @reads_byte(at, word_size) {
        @byte_in(at, word_size, machine)
      } else {
        (old values)[at]
      }
  }

  buffer = machine.memory[Int(@carrier.address(word_size, machine))..]
  copy_padded(word_size, buffer[..@block.size], edit values[@block.value_at..])
}

pub inline fn Moves.read_result_address(self, machine: Machine) -> u64? {
  claim (result is not none) == @has_hidden_result()
  claim if result is some(address) and @is_sound() {
    any route in @routes {
      route.is_address_only() and address == route.address_in(machine)
    }
  }

  (try @hidden_result).carrier.address(@word_size, machine)
}

// Copies a buffer, which is never empty, and zeroes the rest of its last word.
pub inline fn copy_padded(word_size: WordSize, buffer: [u8], edit value: [u8]) {
  proved require buffer.size > 0
  claim every at, byte in value {
    byte
      == if at < rounded_up(buffer.size, word_size) { byte_at(buffer, at) } else { (old value)[at] }
  }

  store(word_size, edit value, (buffer.size - 1) & ~(word_size - 1), 0)
  value[..buffer.size].copy_from(buffer)
}

inline fn Carrier.address(self, word_size: WordSize, machine: Machine) -> u64 {
  match self {
    :register(number) => low_word(word_size, machine.integers[number])
    :stack(at) => load(word_size, machine.memory, machine.stack_pointer + at)
  }
}

inline fn WordMove.keep(self, word_size: WordSize, word: u64, edit values: [u8]) {
  store(word_size, edit values, @value_at, word & @mask)
}

inline fn HalfMove.keep(self, word: u64, edit values: [u8]) {
  store(if @has_gap { 8 } else { 4 }, edit values, @value_at, low_word(4, word))
}

// Fills the rest of the word with the sign, or with zeros. The subtraction wraps to do that.
inline fn WordMove.extended(self, word_size: WordSize, values: [u8]) -> u64 {
  low_word(word_size, (@masked(word_size, values) ^ @sign) -% @sign)
}

inline fn WordMove.masked(self, word_size: WordSize, values: [u8]) -> u64 {
  load(word_size, values, @value_at) & @mask
}

inline fn low_word(word_size: WordSize, bits: u64) -> u64 {
  claim every at in 0..8 {
    byte_of(result, at) == if at < word_size { byte_of(bits, at) } else { 0 }
  }

  if word_size == 8 { bits } else { bits & 0xffff_ffff }
}

inline fn Block.read(self, stack: [u8], edit values: [u8]) {
  values[@value_at..@value_at + @size].copy_from(stack[@stack_at..@stack_at + @size])
}

inline fn Block.write(self, values: [u8], edit stack: [u8]) {
  stack[@stack_at..@stack_at + @size].copy_from(values[@value_at..@value_at + @size])
}

inline fn load(word_size: WordSize, bytes: [u8], at: Int) -> u64 {
  claim every offset in 0..8 {
    byte_of(result, offset) == if offset < word_size { byte_at(bytes, at + offset) } else { 0 }
  }

  if word_size == 8 { bytes.load_le64(at) } else { bytes.load_le32(at) }
}

inline fn store(word_size: WordSize, edit bytes: [u8], at: Int, word: u64) {
  claim every index, byte in bytes {
    byte
      == if at <= index < at + word_size { byte_of(word, index - at) } else { (old bytes)[index] }
  }

  if word_size == 8 { bytes.store_le64(at, word) } else { bytes.store_le32(at, u32(word)) }
}
