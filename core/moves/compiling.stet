// Turns each placement into moves, once, when the plan is made.

part of moves

// Returns the moves, and where each argument begins among the values.
pub fn compile_arguments(
  layouts: [Layout],
  arguments: [Placement],
  result_placement: Placement,
  word_size: WordSize,
) -> (Moves, List<Size>) {
  proved require arguments.size == layouts.size
  proved require every index, argument in arguments {
    argument.holds(layouts[index].size, word_size)
  }

  proved require if result_placement.buffer is some(buffer) {
    result_placement.holds(buffer.size, word_size)
  }

  claim are_argument_moves(result.0, layouts, arguments, result.1, result_placement, word_size)

  var moves = Moves(word_size), offsets = List<Size>()
  for index, layout in layouts {
    invariant offsets.size == index and moves.routes.size == index

    offsets.push(moves.add(layout, arguments[index]))
  }

  moves.add_hidden_result(result_placement)
  (moves, offsets)
}

pub fn compile_result(layout: Layout, placement: Placement, word_size: WordSize) -> ResultTransfer {
  proved require placement.holds(layout.size, word_size)
  claim result.carries_out(route_of(0, layout, placement, word_size))

  if placement.buffer is some(buffer) { return :in_buffer(buffer) }
  var moves = Moves(word_size)
  _ = moves.add(layout, placement)
  :in_registers(moves)
}

fn Moves.new(word_size: WordSize) -> Moves {
  claim result.is_sound() and result.routes.is_empty() and not result.has_hidden_result()

  Moves { word_size }
}

// Adds a value after the others, and returns the offset of its bytes.
fn Moves.add(edit self, layout: Layout, placement: Placement) -> Size {
  spec route = route_of(old @values_size, layout, placement, old @word_size)

  proved require @is_sound() and route_of(@values_size, layout, placement, @word_size).is_sound()
  proved require placement.buffer is none or layout.size > 0
  claim @is_sound() and @routes == old @routes + [route]
  claim result == route.start and @values_size == route.end()
  claim @has_hidden_result() == (old self).has_hidden_result()

  spec before = self
  start = @values_size
  @values_size += layout.size.round_up(@word_size)
  @registers_needed.include_all(placement.registers)
  if placement.buffer is some(buffer) {
    block = Block { value_at: start, stack_at: buffer.offset, size: buffer.size }
    @indirects.push(Indirect { block, carrier: carrier_of(placement) })
  } else if placement.float_size is some(size) and size < @word_size {
    @add_halves(start, layout, placement)
    @has_halves = true
  } else {
    @add_to_registers(start, layout, placement)
    @add_to_stack(start, layout, placement)
  }

  if placement.buffer is not none or placement.stack.size > 0 { @uses_memory = true }

  spec added = self
  @routes = proof_only(@routes + [route])
  proof adding_keeps_it_sound(before, added, self, route)
  start
}

// It adds nothing for a result that doesn't go by address.
fn Moves.add_hidden_result(edit self, placement: Placement) {
  spec route = address_route(old @values_size, placement, old @word_size)

  proved require @is_sound() and not @has_hidden_result()
  proved require placement.buffer is none
    or address_route(@values_size, placement, @word_size).is_sound()
  claim @is_sound() and @has_hidden_result() == (placement.buffer is not none)
  claim @routes == if placement.buffer is none { old @routes } else { old @routes + [route] }

  buffer = placement.buffer else return
  @registers_needed.include_all(placement.registers)
  @hidden_result = HiddenResult { buffer_at: buffer.offset, carrier: carrier_of(placement) }
  @uses_memory = true
  @routes = proof_only(@routes + [route])
}

// The place that carries the address of a value's buffer.
fn carrier_of(placement: Placement) -> Carrier {
  register = placement.registers.first() else return :stack(placement.stack.offset)
  :register(register.number)
}

fn Moves.add_to_registers(edit self, start: Size, layout: Layout, placement: Placement) {
  spec route = route_of(start, layout, placement, old @word_size)

  proved require route_of(start, layout, placement, @word_size).is_in_words()
    and route_of(start, layout, placement, @word_size).is_sound()
  claim @adds_registers(old self, route, placement.registers.size)

  word_size = @word_size
  for piece, register in placement.registers {
    move = word_move(layout, start, piece * word_size, register.number, word_size)
    match register.bank {
      :integer => @integers.push(move)
      :float => @floats.push(move)
    }
  }
}

fn Moves.add_halves(edit self, start: Size, layout: Layout, placement: Placement) {
  spec route = route_of(start, layout, placement, old @word_size)

  proved require route_of(start, layout, placement, @word_size).is_in_halves()
    and route_of(start, layout, placement, @word_size).is_sound()
  claim @adds_halves(old self, route, placement.registers.size)

  for piece, register in placement.registers {
    offset = 4 * piece
    has_gap = offset + 4 == layout.size and layout.size % 8 != 0
    @halves.push(HalfMove { value_at: start + offset, number: register.number, has_gap })
  }
}

// A run on the stack is moved as a block if it has more words than this.
const longest_word_run = 4

fn Moves.add_to_stack(edit self, start: Size, layout: Layout, placement: Placement) {
  spec route = route_of(start, layout, placement, old @word_size)

  proved require route_of(start, layout, placement, @word_size).is_in_words()
    and route_of(start, layout, placement, @word_size).is_sound()
  claim @adds_stack_bytes(old self, route, placement.stack.size)

  // A block leaves out the last word, which may need a mask.
  word_size = @word_size
  stack = placement.stack
  in_registers = placement.registers.size * word_size
  in_block = if stack.size > longest_word_run * word_size { stack.size - word_size } else { 0 }
  if in_block > 0 {
    @blocks.push(Block { value_at: start + in_registers, stack_at: stack.offset, size: in_block })
  }

  for word in in_block / word_size..stack.size / word_size {
    invariant @adds_stack_bytes(old self, route, word * word_size)

    at = word * word_size
    move = word_move(layout, start, in_registers + at, stack.offset + at, word_size)
    @stack_words.push(move)
  }
}

// The move for the piece at `offset` in a value whose bytes begin at `start`.
fn word_move(
  layout: Layout,
  start: Size,
  offset: Size,
  machine_at: Size,
  word_size: WordSize,
) -> WordMove {
  proved require offset < layout.size
  claim result.value_at == start + offset and result.machine_at == machine_at
  claim result.keeps(min(layout.size - offset, word_size), layout.shape is :scalar(:signed))

  bits = 8 * min(layout.size - offset, word_size)
  sign = if layout.shape is :scalar(:signed) { u64(1) << (bits - 1) } else { 0 }
  WordMove { value_at: start + offset, machine_at, mask: u64.max_value() >> (64 - bits), sign }
}

// The claims above are written in terms of these definitions, and those in proofs/moves.stet.

// The moves have a route for each argument, and then one for a hidden result's address.
internal spec fn are_argument_moves(
  moves: Moves,
  layouts: [Layout],
  arguments: [Placement],
  offsets: [Size],
  result_placement: Placement,
  word_size: WordSize,
) -> Bool {
  count = arguments.size
  moves.is_sound()
    and moves.word_size == word_size
    and layouts.size == count
    and offsets.size == count
    and moves.has_hidden_result() == (result_placement.buffer is not none)
    and (if result_placement.buffer is none {
      moves.routes.size == count
    } else {
      moves.routes.size == count + 1
        and moves.routes[count] == address_route(moves.values_size, result_placement, word_size)
    })
    and every index, argument in arguments {
      moves.routes[index] == route_of(offsets[index], layouts[index], argument, word_size)
    }
}

internal spec fn ResultTransfer.carries_out(self, route: Route) -> Bool {
  match self {
    :in_buffer(buffer) => route.placement.buffer == buffer
    :in_registers(moves) => route.placement.buffer is none
      and moves.is_sound()
      and moves.word_size == route.word_size
      and moves.routes == [route]
      and moves.values_size == route.end()
  }
}
