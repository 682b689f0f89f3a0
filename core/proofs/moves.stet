// How the lists of moves are tied to the routes that they were compiled from.

part of moves

// Every move carries out part of a route, and every part of a route has a move.
internal spec fn Moves.is_sound(self) -> Bool {
  opaque

  @has_sound_routes()
    and @follows_routes()
    and @covers_routes()
    and @counts_registers()
    and (@has_halves or @halves.is_empty())
    and (@uses_memory or @is_all_in_registers())
}

internal spec fn Moves.has_hidden_result(self) -> Bool { @hidden_result is not none }

spec fn Moves.has_sound_routes(self) -> Bool {
  (every route in @routes {
    route.is_sound() and route.word_size == @word_size and route.end() <= @values_size
  })
    and every at in 0..@routes.size {
      every earlier in 0..at { @routes[earlier].end() <= @routes[at].start }
    }
}

spec fn Moves.follows_routes(self) -> Bool {
  (every move in @integers { move.is_for_register(:integer, @routes) })
    and (every move in @floats { move.is_for_register(:float, @routes) })
    and (every half in @halves { half.is_for_register(@routes) })
    and (every move in @stack_words { move.is_for_stack(@routes) })
    and (every block in @blocks { block.is_for_stack(@routes) })
    and (every indirect in @indirects { indirect.is_for_buffer(@routes) })
    and if @hidden_result is some(hidden) { hidden.is_for_address(@routes) }
}

spec fn WordMove.is_for_register(self, bank: Bank, routes: [Route]) -> Bool {
  any route in routes { @is_in_register(bank, route) }
}

spec fn HalfMove.is_for_register(self, routes: [Route]) -> Bool {
  any route in routes { @is_in_register(route) }
}

spec fn WordMove.is_for_stack(self, routes: [Route]) -> Bool {
  any route in routes { @is_on_stack(route) }
}

spec fn Block.is_for_stack(self, routes: [Route]) -> Bool {
  any route in routes { @is_on_stack(route) }
}

spec fn Indirect.is_for_buffer(self, routes: [Route]) -> Bool {
  any route in routes { @fills(route) }
}

spec fn HiddenResult.is_for_address(self, routes: [Route]) -> Bool {
  any route in routes { @is_for(route) }
}

// It moves a word that begins inside the value, and masks what's past the value's end.
spec fn WordMove.is_piece_of(self, route: Route) -> Bool {
  route.is_in_words()
    and route.start <= @value_at < route.start + route.size
    and @value_at + route.word_size <= route.end()
    and @keeps(min(route.start + route.size - @value_at, route.word_size), route.is_signed)
}

spec fn WordMove.keeps(self, bytes: Int, is_signed: Bool) -> Bool {
  opaque

  1 <= bytes <= 8
    and @mask == u64.max_value() >> (64 - 8 * bytes)
    and @sign == if is_signed { u64(1) << (8 * bytes - 1) } else { 0 }
}

spec fn WordMove.is_in_register(self, bank: Bank, route: Route) -> Bool {
  @is_piece_of(route) and any piece, register in route.placement.registers {
    register.bank == bank
      and register.number == @machine_at
      and @value_at == route.start + piece * route.word_size
  }
}

spec fn HalfMove.is_in_register(self, route: Route) -> Bool {
  route.is_in_halves()
    and @has_gap == (@value_at + 4 == route.start + route.size and route.size % 8 != 0)
    and any piece, register in route.placement.registers {
      register.number == @number and @value_at == route.start + piece * 4
    }
}

// How many bytes of the values it fills.
spec fn HalfMove.room(self) -> Int {
  if @has_gap { 8 } else { 4 }
}

spec fn WordMove.is_on_stack(self, route: Route) -> Bool {
  @is_piece_of(route)
    and route.placement.stack.offset <= @machine_at
    and @machine_at - route.placement.stack.offset
      == @value_at - route.start - route.bytes_in_registers()
}

spec fn Block.is_on_stack(self, route: Route) -> Bool {
  route.is_in_words()
    and @value_at == route.start + route.bytes_in_registers()
    and @stack_at == route.placement.stack.offset
    and @size > 0
    and @value_at + @size <= route.start + route.size
}

spec fn Indirect.fills(self, route: Route) -> Bool {
  @carrier.carries(@block.stack_at, route)
    and route.placement.buffer?.size == @block.size
    and route.size == @block.size
    and route.start == @block.value_at
}

spec fn HiddenResult.is_for(self, route: Route) -> Bool {
  @carrier.carries(@buffer_at, route) and route.size == 0
}

// It's the place for the address of the route's buffer, which is at that offset in the frame.
spec fn Carrier.carries(self, buffer_at: Size, route: Route) -> Bool {
  placement = route.placement
  placement.buffer?.offset == buffer_at and match self {
    :register(number) => placement.registers.size == 1 and placement.registers[0].number == number
    :stack(at) => placement.registers.size == 0 and placement.stack.offset == at
  }
}

spec fn Moves.covers_routes(self) -> Bool {
  (every route in @routes { @covers(route) }) and every at in 0..@values_size { @reads_byte(at) }
}

spec fn Moves.covers(self, route: Route) -> Bool {
  (every register in route.placement.registers { @writes_register(register.bank, register.number) })
    and (route.placement.buffer is none
      or route.size == 0
      or @indirects.any(indirect => indirect.fills(route)))
    and every at: Int {
      if route.names_byte(at) { @writes_byte(at) }
    }
}

spec fn Moves.writes_register(self, bank: Bank, number: Int) -> Bool {
  match bank {
    :integer => @integers.any(move => move.machine_at == number)
      or @indirects.any(indirect => indirect.carrier.is_register(number))
      or (@hidden_result is some(hidden) and hidden.carrier.is_register(number))
    :float =>
      @floats.any(move => move.machine_at == number) or @halves.any(half => half.number == number)
  }
}

spec fn Moves.writes_byte(self, at: Int) -> Bool {
  @stack_words.any(move => move.machine_at <= at < move.machine_at + @word_size)
    or @blocks.any(block => block.writes_byte(at))
    or @indirects.any(
      indirect => indirect.block.writes_byte(at) or indirect.carrier.has_byte(at, @word_size)
    )
    or (@hidden_result is some(hidden) and hidden.carrier.has_byte(at, @word_size))
}

spec fn Moves.reads_byte(self, at: Int) -> Bool {
  @integers.any(move => move.reads_byte(at, @word_size))
    or @floats.any(move => move.reads_byte(at, @word_size))
    or @halves.any(half => half.value_at <= at < half.value_at + half.room())
    or @stack_words.any(move => move.reads_byte(at, @word_size))
    or @blocks.any(block => block.value_at <= at < block.value_at + block.size)
    or @indirects.any(indirect => indirect.reads_byte(at, @word_size))
}

spec fn WordMove.reads_byte(self, at: Int, word_size: WordSize) -> Bool {
  @value_at <= at < @value_at + word_size
}

spec fn Indirect.reads_byte(self, at: Int, word_size: WordSize) -> Bool {
  @block.value_at <= at < @block.value_at + rounded_up(@block.size, word_size)
}

spec fn Block.writes_byte(self, at: Int) -> Bool { @stack_at <= at < @stack_at + @size }

spec fn Carrier.is_register(self, number: Int) -> Bool { self is :register(own) and own == number }

spec fn Carrier.has_byte(self, at: Int, word_size: WordSize) -> Bool {
  self is :stack(offset) and offset <= at < offset + word_size
}

spec fn Moves.counts_registers(self) -> Bool {
  is_count(@registers_needed.integers, :integer, @routes)
    and is_count(@registers_needed.floats, :float, @routes)
}

// It's one more than the highest register of the bank that a route names.
spec fn is_count(count: Int, bank: Bank, routes: [Route]) -> Bool {
  (every route in routes {
    every register in route.placement.registers { register.bank != bank or register.number < count }
  }) and (count == 0 or any route in routes { route.names_register(bank, count - 1) })
}

internal spec fn Moves.is_all_in_registers(self) -> Bool {
  every route in @routes {
    route.placement.buffer is none and route.placement.stack.size == 0
  }
}

proof fn nothing_goes_by_memory(moves: Moves) {
  require moves.is_sound() and moves.is_all_in_registers()
  claim moves.stack_words.is_empty() and moves.blocks.is_empty() and moves.indirects.is_empty()
  claim moves.hidden_result is none
}

// Adding a route.

// It has all of the earlier moves, and new ones for the route's first `count` registers.
spec fn Moves.adds_registers(self, before: Moves, route: Route, count: Int) -> Bool {
  registers = route.placement.registers
  0 <= count <= registers.size
    and self == Moves { ..before, integers: @integers, floats: @floats }
    and adds_register_moves(before.integers, @integers, :integer, route)
    and adds_register_moves(before.floats, @floats, :float, route)
    and (every piece in 0..count {
      @writes_register(registers[piece].bank, registers[piece].number)
    })
    and every at in route.start..route.start + count * route.word_size { @reads_byte(at) }
}

// It has all of the earlier moves, and new ones for the first `count` floats of a float record.
spec fn Moves.adds_halves(self, before: Moves, route: Route, count: Int) -> Bool {
  registers = route.placement.registers
  end = if count == registers.size { route.end() } else { route.start + count * 4 }
  0 <= count <= registers.size
    and self == Moves { ..before, halves: @halves }
    and adds_half_moves(before.halves, @halves, route)
    and (every piece in 0..count { @writes_register(:float, registers[piece].number) })
    and every at in route.start..end { @reads_byte(at) }
}

// It has all of the earlier moves, and new ones for the route's first `count` bytes on the stack.
spec fn Moves.adds_stack_bytes(self, before: Moves, route: Route, count: Int) -> Bool {
  offset = route.placement.stack.offset
  start = route.start + route.bytes_in_registers()
  self == Moves { ..before, stack_words: @stack_words, blocks: @blocks }
    and adds_stack_words(before.stack_words, @stack_words, route)
    and adds_blocks(before.blocks, @blocks, route)
    and (every at in offset..offset + count { @writes_byte(at) })
    and every at in start..start + count { @reads_byte(at) }
}

spec fn adds_register_moves(
  before: [WordMove],
  after: [WordMove],
  bank: Bank,
  route: Route,
) -> Bool {
  before.is_prefix_of(after)
    and every at in before.size..after.size { after[at].is_in_register(bank, route) }
}

spec fn adds_half_moves(before: [HalfMove], after: [HalfMove], route: Route) -> Bool {
  before.is_prefix_of(after)
    and every at in before.size..after.size { after[at].is_in_register(route) }
}

spec fn adds_stack_words(before: [WordMove], after: [WordMove], route: Route) -> Bool {
  before.is_prefix_of(after)
    and every at in before.size..after.size { after[at].is_on_stack(route) }
}

spec fn adds_blocks(before: [Block], after: [Block], route: Route) -> Bool {
  before.is_prefix_of(after)
    and every at in before.size..after.size { after[at].is_on_stack(route) }
}

// It has all of the earlier moves, and new ones for the whole route.
spec fn Moves.adds_route(self, before: Moves, route: Route) -> Bool {
  registers = route.placement.registers
  @word_size == before.word_size
    and route.start == before.values_size
    and @values_size == route.end()
    and @uses_memory
      == (before.uses_memory
        or route.placement.buffer is not none
        or route.placement.stack.size > 0)
    and adds_register_moves(before.integers, @integers, :integer, route)
    and adds_register_moves(before.floats, @floats, :float, route)
    and adds_half_moves(before.halves, @halves, route)
    and (@has_halves or @halves.is_empty())
    and adds_stack_words(before.stack_words, @stack_words, route)
    and adds_blocks(before.blocks, @blocks, route)
    and before.indirects.is_prefix_of(@indirects)
    and (every at in before.indirects.size..@indirects.size { @indirects[at].fills(route) })
    and (@hidden_result == before.hidden_result
      or (before.hidden_result is none and @hidden_result is some(hidden) and hidden.is_for(route)))
    and @covers(route)
    and (every at in route.start..route.end() { @reads_byte(at) })
    and is_raised(before.registers_needed.integers, @registers_needed.integers, :integer, registers)
    and is_raised(before.registers_needed.floats, @registers_needed.floats, :float, registers)
}

proof fn adding_keeps_it_sound(before: Moves, added: Moves, after: Moves, route: Route) {
  require before.is_sound() and route.is_sound() and route.word_size == before.word_size
  require added.adds_route(before, route)
  require after == Moves { ..added, routes: after.routes }
    and after.routes == before.routes + [route]
  claim after.is_sound()

  prove every at: Int {
    if before.reads_byte(at) { after.reads_byte(at) }
  }

  prove every each in before.routes { after.covers(each) }
}
