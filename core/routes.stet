// What it means for a machine to carry a value, stated plainly for the claims. None of it is built.

part proofs/routes

import ./layouts { Layout, WordSize, address_space, rounded_up }
import ./machines { Machine }
import ./placing { Bank, Placement, Register }

// One value of a call. Its `size` bytes begin at `start` among the values, and travel by
// `placement`. Among the arguments, a hidden result has no bytes, since only its address is sent.
internal spec data Route {
  start: Int,
  size: Int,
  is_signed: Bool,
  placement: Placement,
  word_size: WordSize,
}

internal spec fn route_of(
  start: Int,
  layout: Layout,
  placement: Placement,
  word_size: WordSize,
) -> Route {
  Route {
    start,
    size: layout.size,
    is_signed: layout.shape is :scalar(:signed),
    placement,
    word_size,
  }
}

internal spec fn address_route(start: Int, placement: Placement, word_size: WordSize) -> Route {
  Route { start, size: 0, is_signed: false, placement, word_size }
}

internal spec fn Route.is_address_only(self) -> Bool {
  @placement.buffer is not none and @size == 0
}

// Among the values, each is padded to whole words.
internal spec fn Route.end(self) -> Int { @start + rounded_up(@size, @word_size) }

// How many of the value's bytes each of its registers carries.
internal spec fn Route.piece_size(self) -> WordSize { @placement.float_size else @word_size }

internal spec fn Route.is_in_words(self) -> Bool {
  @placement.buffer is none and @piece_size() == @word_size
}

internal spec fn Route.is_in_halves(self) -> Bool {
  @placement.buffer is none and @placement.float_size == 4 and @word_size == 8
}

internal spec fn Route.bytes_in_registers(self) -> Int { @placement.registers.size * @piece_size() }

// Whether sending writes the byte that's `at` above the stack pointer.
internal spec fn Route.names_byte(self, at: Int) -> Bool {
  @placement.stack.offset <= at < @placement.stack.offset + @placement.stack.size
    or (@placement.buffer is some(buffer) and buffer.offset <= at < buffer.offset + @size)
}

internal spec fn Route.names_register(self, bank: Bank, number: Int) -> Bool {
  any register in @placement.registers { register.bank == bank and register.number == number }
}

internal spec fn has_registers(machine: Machine, routes: [Route]) -> Bool {
  every route in routes {
    every register in route.placement.registers {
      register.number
        < if register.bank == :integer { machine.integers.size } else { machine.floats.size }
    }
  }
}

// Its registers and stack bytes have just the room for the value, or for its address.
internal spec fn Route.is_sound(self) -> Bool {
  @start >= 0 and @size >= 0 and match @placement.buffer {
    none => @placement.carries(@size, @word_size)
    some(buffer) => @placement.float_size is none
      and @placement.carries(@word_size, @word_size)
      and buffer.size > 0
      and (@size == buffer.size or @size == 0)
      and every register in @placement.registers { register.bank == :integer }
  }
}

// No register and no byte of the stack is named twice.
internal spec fn routes_are_apart(routes: [Route]) -> Bool {
  every at, route in routes {
    route.placement.is_apart_from_itself()
      and every earlier in 0..at { route.placement.is_apart_from(routes[earlier].placement) }
  }
}

internal spec fn Route.has_stack_in(self, machine: Machine) -> Bool {
  @placement.stack.size == 0
    or machine.stack_pointer + @placement.stack.end() <= machine.memory.size
}

// Memory has the route's stack bytes and its buffer, and a word can hold the buffer's address.
internal spec fn Route.is_in_reach(self, machine: Machine) -> Bool {
  frame = machine.stack_pointer
  @has_stack_in(machine)
    and if @placement.buffer is some(buffer) {
      frame + buffer.end() <= min(machine.memory.size, address_space(@word_size))
    }
}

internal spec fn byte_at(bytes: [u8], at: Int) -> u8 { bytes.get(at) else 0 }

internal spec fn word_in(machine: Machine, register: Register) -> u64 {
  match register.bank {
    :integer => machine.integers.get(register.number) else 0
    :float => machine.floats.get(register.number) else 0
  }
}

// Sending.

// The machine has each value in its place, and is otherwise as it was, but for its stack pointer.
internal spec fn were_sent(routes: [Route], values: [u8], before: Machine, after: Machine) -> Bool {
  (every route in routes { route.is_sent(values, after) })
    and after.stack_limit == before.stack_limit
    and only_named_registers_differ(routes, :integer, before.integers, after.integers)
    and only_named_registers_differ(routes, :float, before.floats, after.floats)
    and after.memory.size == before.memory.size
    and every address, byte in after.memory {
      byte == before.memory[address]
        or any route in routes { route.names_byte(address - after.stack_pointer) }
    }
}

spec fn only_named_registers_differ(
  routes: [Route],
  bank: Bank,
  before: [u64],
  after: [u64],
) -> Bool {
  after.size == before.size and every number, word in after {
    word == before[number] or any route in routes { route.names_register(bank, number) }
  }
}

internal spec fn Route.is_sent(self, values: [u8], machine: Machine) -> Bool {
  frame = machine.stack_pointer
  (every piece, register in @placement.registers {
    @sends_word(piece, register.bank, word_in(machine, register), values, frame)
  })
    and every at: Size {
      if @names_byte(at) {
        byte_at(machine.memory, frame + at) == @sent_byte(at, values, frame)
      }
    }
}

// Whether that's the word for one of its registers.
internal spec fn Route.sends_word(
  self,
  piece: Int,
  bank: Bank,
  word: u64,
  values: [u8],
  frame: Size,
) -> Bool {
  match @placement.buffer {
    some(buffer) => word == frame + buffer.offset
    none => every at in 0..8 {
      byte_of(word, at)
        == if at < @piece_size() {
          @padded_byte(piece * @piece_size() + at, values, bank == :integer)
        } else {
          0
        }
    }
  }
}

// What goes in a byte of the stack that it names.
internal spec fn Route.sent_byte(self, at: Int, values: [u8], frame: Size) -> u8 {
  offset = at - @placement.stack.offset
  buffer = @placement.buffer else return @padded_byte(@bytes_in_registers() + offset, values, true)
  if 0 <= offset < min(@placement.stack.size, @word_size) {
    byte_of(u64(frame + buffer.offset), offset)
  } else {
    byte_at(values, @start + at - buffer.offset)
  }
}

// The value's own bytes are followed by its sign, or by zeros.
internal spec fn Route.padded_byte(self, at: Int, values: [u8], extends_sign: Bool) -> u8 {
  if at < @size { return byte_at(values, @start + at) }
  if extends_sign and @is_signed and byte_at(values, @start + @size - 1) >= 0x80 { 0xff } else { 0 }
}

// Receiving.

// Each value has the bytes that the machine carries for it. Those from `size` on are as they were.
internal spec fn were_received(
  routes: [Route],
  size: Int,
  machine: Machine,
  before: [u8],
  after: [u8],
) -> Bool {
  (every route in routes { route.is_received(machine, after) })
    and after.size == before.size
    and every at, byte in after { at < size or byte == before[at] }
}

internal spec fn Route.is_received(self, machine: Machine, values: [u8]) -> Bool {
  every at in @start..@end() { byte_at(values, at) == @received_byte(at - @start, machine) }
}

// The gap after a value is zeroed, whatever the machine has there.
internal spec fn Route.received_byte(self, at: Int, machine: Machine) -> u8 {
  if at < 0 or at >= @size { return 0 }
  if @placement.buffer is not none { return byte_at(machine.memory, @address_in(machine) + at) }
  if @placement.registers.get(at / @piece_size()) is some(register) {
    return byte_of(word_in(machine, register), at % @piece_size())
  }

  byte_at(
    machine.memory,
    machine.stack_pointer + @placement.stack.offset + at - @bytes_in_registers(),
  )
}

// The address that the machine carries for a value that's in a buffer. It's one word.
internal spec fn Route.address_in(self, machine: Machine) -> u64 {
  if @placement.registers.first() is some(register) {
    word = word_in(machine, register)
    return if @word_size == 8 { word } else { word % (1 << 32) }
  }

  at = machine.stack_pointer + @placement.stack.offset
  if at + @word_size > machine.memory.size { return 0 }
  if @word_size == 8 { machine.memory.load_le64(at) } else { machine.memory.load_le32(at) }
}

// Each value that's passed by address lies inside memory.
internal spec fn has_buffers(machine: Machine, routes: [Route]) -> Bool {
  every route in routes { route.has_buffer_in(machine) }
}

internal spec fn Route.has_buffer_in(self, machine: Machine) -> Bool {
  @placement.buffer is none or @size == 0 or @address_in(machine) + @size <= machine.memory.size
}
