// What it means for a machine to carry a value, stated plainly for the claims. None of it is built.

import ./layouts { Layout, WordSize, rounded_up }
import ./machines { Machine }
import ./placing { Bank, Placement }

// One value of a call. Its `size` bytes begin at `start` among the values, and travel by
// `placement`. Among the arguments, a hidden result has no bytes, since only its address is sent.
internal spec data Route {
  start: Int,
  size: Int,
  is_signed: Bool,
  placement: Placement,
  word_size: WordSize,
}

internal spec fn route_of(
  start: Int,
  layout: Layout,
  placement: Placement,
  word_size: WordSize,
) -> Route {
  Route {
    start,
    size: layout.size,
    is_signed: layout.shape is :scalar(:signed),
    placement,
    word_size,
  }
}

internal spec fn address_route(start: Int, placement: Placement, word_size: WordSize) -> Route {
  Route { start, size: 0, is_signed: false, placement, word_size }
}

// Among the values, each is padded to whole words.
internal spec fn Route.end(self) -> Int { @start + rounded_up(@size, @word_size) }

internal spec fn Route.bytes_in_registers(self) -> Int { @placement.registers.size * @word_size }

// Whether sending writes the byte that's `at` above the stack pointer.
internal spec fn Route.names_byte(self, at: Int) -> Bool {
  @placement.stack.offset <= at < @placement.stack.offset + @placement.stack.size
    or (@placement.buffer is some(buffer) and buffer.offset <= at < buffer.offset + @size)
}

internal spec fn Route.names_register(self, bank: Bank, number: Int) -> Bool {
  any register in @placement.registers { register.bank == bank and register.number == number }
}

internal spec fn has_registers(machine: Machine, routes: [Route]) -> Bool {
  every route in routes {
    every register in route.placement.registers {
      register.number
        < if register.bank == :integer { machine.integers.size } else { machine.floats.size }
    }
  }
}

// Its registers and stack bytes have just the room for the value, or for its address.
internal spec fn Route.is_sound(self) -> Bool {
  room = @bytes_in_registers() + @placement.stack.size
  @start >= 0 and @size >= 0 and match @placement.buffer {
    none => room == rounded_up(@size, @word_size)
    some(buffer) => room == @word_size
      and buffer.size > 0
      and (@size == buffer.size or @size == 0)
      and every register in @placement.registers { register.bank == :integer }
  }
}

// No register and no byte of the stack is named twice.
internal spec fn routes_are_apart(routes: [Route]) -> Bool {
  every at, route in routes {
    route.placement.is_apart_from_itself()
      and every earlier in 0..at { route.placement.is_apart_from(routes[earlier].placement) }
  }
}
