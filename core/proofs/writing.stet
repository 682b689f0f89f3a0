// Why writing the moves, one kind after another, leaves every value in its place.
//
// No two routes name the same place, so each place has one content that's wanted there. Every move
// writes only wanted contents, so none can spoil what an earlier one did, whatever their order.

part of moves

internal spec fn Moves.can_write(self, values: [u8], machine: Machine) -> Bool {
  @is_sound()
    and routes_are_apart(@routes)
    and @has_room(values, machine)
    and machine.stack_pointer <= machine.memory.size
    and every route in @routes { route.is_in_reach(machine) }
}

// What's to be sent, and the machine as it was at the start.
spec data Goal { moves: Moves, values: List<u8>, machine: Machine }

spec fn Moves.goal(self, values: [u8], machine: Machine) -> Goal {
  Goal { moves: self, values, machine }
}

spec fn Goal.is_sound(self) -> Bool { @moves.can_write(@values, @machine) }

spec fn Goal.wants_word(self, bank: Bank, number: Int, word: u64) -> Bool {
  opaque

  (any route in @moves.routes { route.names_register(bank, number) })
    and every route in @moves.routes {
      every piece, register in route.placement.registers {
        if register.bank == bank and register.number == number {
          route.sends_word(piece, bank, word, @values, @machine.stack_pointer)
        }
      }
    }
}

spec fn Goal.wants_byte(self, at: Int, byte: u8) -> Bool {
  opaque

  (any route in @moves.routes { route.names_byte(at) }) and every route in @moves.routes {
    if route.names_byte(at) { byte == route.sent_byte(at, @values, @machine.stack_pointer) }
  }
}

spec fn Goal.has_word(self, bank: Bank, words: [u64], number: Int) -> Bool {
  0 <= number < words.size and @wants_word(bank, number, words[number])
}

spec fn Goal.has_byte(self, stack: [u8], at: Int) -> Bool {
  0 <= at < stack.size and @wants_byte(at, stack[at])
}

spec fn Goal.has_bytes(self, stack: [u8], from: Int, size: Int) -> Bool {
  every at in from..from + size { @has_byte(stack, at) }
}

spec fn Goal.has_address(self, integers: [u64], stack: [u8], carrier: Carrier) -> Bool {
  match carrier {
    :register(number) => @has_word(:integer, integers, number)
    :stack(at) => @has_bytes(stack, at, @moves.word_size)
  }
}

spec fn Goal.improves_words(self, bank: Bank, before: [u64], after: [u64]) -> Bool {
  after.size == before.size
    and every number, word in after { word == before[number] or @wants_word(bank, number, word) }
}

spec fn Goal.improves_bytes(self, before: [u8], after: [u8]) -> Bool {
  after.size == before.size
    and every at, byte in after { byte == before[at] or @wants_byte(at, byte) }
}

spec fn Goal.stack_size(self) -> Int { @machine.memory.size - @machine.stack_pointer }

// A place that one route names is named by no other.

proof fn byte_has_one_route(goal: Goal, index: Int, at: Int) {
  spec routes = goal.moves.routes

  require routes_are_apart(routes) and 0 <= index < routes.size and routes[index].names_byte(at)
  require every route in routes { route.is_sound() }

  claim goal.wants_byte(at, routes[index].sent_byte(at, goal.values, goal.machine.stack_pointer))

  // This is where "no two arguments share a byte" passes from the plan to the bytes that are
  // written.
  prove every other, route in routes { other == index or not route.names_byte(at) }
}

proof fn register_has_one_piece(goal: Goal, index: Int, piece: Int, word: u64) {
  spec routes = goal.moves.routes

  require routes_are_apart(routes)
    and 0 <= index < routes.size
    and 0 <= piece < routes[index].placement.registers.size

  spec own = routes[index].placement.registers[piece]

  require routes[index].sends_word(piece, own.bank, word, goal.values, goal.machine.stack_pointer)

  claim goal.wants_word(own.bank, own.number, word)
}

// Each kind of move writes what's wanted.

proof fn masking_keeps_bytes(move: WordMove, size: Int, is_signed: Bool, word: u64) {
  require move.keeps(size, is_signed) and 1 <= size <= 8
  claim every at in 0..8 {
    byte_of(word & move.mask, at) == if at < size { byte_of(word, at) } else { 0 }
  }

  claim every at in 0..8 {
    byte_of(((word & move.mask) ^ move.sign) -% move.sign, at)
      == if at < size {
        byte_of(word, at)
      } else if is_signed and byte_of(word, size - 1) >= 0x80 {
        0xff
      } else {
        0
      }
  }
}

proof fn piece_has_padded_bytes(move: WordMove, route: Route, values: [u8]) {
  spec word_size = route.word_size
  spec offset = move.value_at - route.start

  require move.is_piece_of(route) and route.end() <= values.size <= 1 << 48

  claim every at in 0..8 {
    byte_of(move.extended(word_size, values), at)
      == if at < word_size { route.padded_byte(offset + at, values, true) } else { 0 }
  }

  claim every at in 0..8 {
    byte_of(move.masked(word_size, values), at)
      == if at < word_size { route.padded_byte(offset + at, values, false) } else { 0 }
  }

  masking_keeps_bytes(
    move,
    min(route.size - offset, word_size),
    route.is_signed,
    load(word_size, values, move.value_at),
  )
}

proof fn word_is_wanted(goal: Goal, move: WordMove, bank: Bank) {
  spec word_size = goal.moves.word_size

  require goal.is_sound()
    and move.is_for_register(bank, goal.moves.routes)
    and goal.values.size <= 1 << 48

  claim move.value_at + word_size <= goal.values.size
  claim move.machine_at
    < if bank == :integer { goal.machine.integers.size } else { goal.machine.floats.size }
  claim if bank == :integer {
    goal.wants_word(bank, move.machine_at, move.extended(word_size, goal.values))
  }

  claim if bank == :float {
    goal.wants_word(bank, move.machine_at, move.masked(word_size, goal.values))
  }

  prove goal.moves.has_sound_routes()
  if goal.moves.routes.find_where(route => move.is_in_register(bank, route)) is some(index) {
    spec route = goal.moves.routes[index]
    if route.placement.registers.find(Register { bank, number: move.machine_at }) is some(piece) {
      prove move.value_at == route.start + piece * word_size
      piece_has_padded_bytes(move, route, goal.values)
      spec word = if bank == :integer {
        move.extended(word_size, goal.values)
      } else {
        move.masked(word_size, goal.values)
      }

      register_has_one_piece(goal, index, piece, word)
    }
  }
}

proof fn half_is_wanted(goal: Goal, half: HalfMove) {
  require goal.is_sound()
    and half.is_for_register(goal.moves.routes)
    and goal.values.size <= 1 << 48

  claim half.value_at + 4 <= goal.values.size and half.number < goal.machine.floats.size
  claim goal.wants_word(:float, half.number, load(4, goal.values, half.value_at))

  prove goal.moves.has_sound_routes()

  if goal.moves.routes.find_where(route => half.is_in_register(route)) is some(index) {
    spec piece = (half.value_at - goal.moves.routes[index].start) / 4
    register_has_one_piece(goal, index, piece, load(4, goal.values, half.value_at))
  }
}

proof fn stack_word_is_wanted(goal: Goal, move: WordMove) {
  spec word_size = goal.moves.word_size

  require goal.is_sound() and move.is_for_stack(goal.moves.routes) and goal.values.size <= 1 << 48

  claim move.value_at + word_size <= goal.values.size
    and move.machine_at + word_size <= goal.stack_size()
  claim every at in move.machine_at..move.machine_at + word_size {
    goal.wants_byte(at, byte_of(move.extended(word_size, goal.values), at - move.machine_at))
  }

  prove goal.moves.has_sound_routes()
  if goal.moves.routes.find_where(route => move.is_on_stack(route)) is some(index) {
    piece_has_padded_bytes(move, goal.moves.routes[index], goal.values)
    prove every at in move.machine_at..move.machine_at + word_size {
      goal.wants_byte(at, byte_of(move.extended(word_size, goal.values), at - move.machine_at))
    } by {
      byte_has_one_route(goal, index, at)
    }
  }
}

spec fn Goal.wants_block(self, block: Block) -> Bool {
  block.value_at + block.size <= @values.size
    and block.stack_at + block.size <= @stack_size()
    and every at in block.stack_at..block.stack_at + block.size {
      @wants_byte(at, @values[block.value_at + at - block.stack_at])
    }
}

spec fn Goal.wants_address(self, carrier: Carrier, buffer_at: Size) -> Bool {
  address = u64(@machine.stack_pointer + buffer_at)
  address < address_space(@moves.word_size) and match carrier {
    :register(number) => number < @machine.integers.size and @wants_word(:integer, number, address)
    :stack(from) => from + @moves.word_size <= @stack_size()
      and every at in from..from + @moves.word_size { @wants_byte(at, byte_of(address, at - from)) }
  }
}

proof fn block_is_wanted(goal: Goal, block: Block) {
  require goal.is_sound() and block.is_for_stack(goal.moves.routes)
  claim goal.wants_block(block)

  prove goal.moves.has_sound_routes()

  if goal.moves.routes.find_where(route => block.is_on_stack(route)) is some(index) {
    prove every at in block.stack_at..block.stack_at + block.size {
      goal.wants_byte(at, goal.values[block.value_at + at - block.stack_at])
    } by {
      byte_has_one_route(goal, index, at)
    }
  }
}

proof fn address_is_wanted(goal: Goal, carrier: Carrier, buffer_at: Size, index: Int) {
  require goal.is_sound()
    and 0 <= index < goal.moves.routes.size
    and carrier.carries(buffer_at, goal.moves.routes[index])
  claim goal.wants_address(carrier, buffer_at)
}

proof fn buffer_is_wanted(goal: Goal, indirect: Indirect) {
  spec block = indirect.block

  require goal.is_sound() and indirect.is_for_buffer(goal.moves.routes)

  claim goal.wants_block(block) and goal.wants_address(indirect.carrier, block.stack_at)

  prove goal.moves.has_sound_routes()
  if goal.moves.routes.find_where(route => indirect.fills(route)) is some(index) {
    address_is_wanted(goal, indirect.carrier, block.stack_at, index)
  }
}

proof fn hidden_address_is_wanted(goal: Goal, hidden: HiddenResult) {
  require goal.is_sound() and hidden.is_for_address(goal.moves.routes)
  claim goal.wants_address(hidden.carrier, hidden.buffer_at)

  if goal.moves.routes.find_where(route => hidden.is_for(route)) is some(index) {
    address_is_wanted(goal, hidden.carrier, hidden.buffer_at, index)
  }
}

proof fn reaching_the_goal_sends(moves: Moves, values: [u8], before: Machine, after: Machine) {
  spec goal = moves.goal(values, before)
  spec frame = before.stack_pointer

  require goal.is_sound() and after.memory.size == before.memory.size
  require after.stack_pointer == frame and after.stack_limit == before.stack_limit
  require after.memory[..frame] == before.memory[..frame]
  require goal.improves_bytes(before.memory[frame..], after.memory[frame..])
  require goal.improves_words(:integer, before.integers, after.integers)
  require goal.improves_words(:float, before.floats, after.floats)
  require every at: Size {
    if moves.writes_byte(at) { goal.has_byte(after.memory[frame..], at) }
  }

  require every number: Size {
    if moves.writes_register(:integer, number) { goal.has_word(:integer, after.integers, number) }
  }

  require every number: Size {
    if moves.writes_register(:float, number) { goal.has_word(:float, after.floats, number) }
  }

  claim were_sent(moves.routes, values, before, after)

  prove moves.covers_routes()
  prove every route in moves.routes { route.is_sent(values, after) }
}
