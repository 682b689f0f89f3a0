// Why what's sent by a route is what's received by it.

part of routes

// What a receiver would read for the route is what was sent.
internal spec fn Route.has_arrived(self, values: [u8], machine: Machine) -> Bool {
  (every at in @start..@start + @size {
    @received_byte(at - @start, machine) == byte_at(values, at)
  })
    and if @placement.buffer is some(buffer) {
      @address_in(machine) == machine.stack_pointer + buffer.offset
    }
}

internal proof fn sent_bytes_arrive(route: Route, values: [u8], machine: Machine) {
  spec frame = machine.stack_pointer
  spec stack = route.placement.stack

  require route.is_sound() and route.placement.is_apart_from_itself()
  require route.is_in_reach(machine) and route.is_sent(values, machine)

  claim route.has_arrived(values, machine)

  if route.placement.buffer is some(buffer) {
    if route.placement.registers.is_empty() {
      prove every at in 0..route.word_size {
        machine.memory[frame + stack.offset + at] == byte_of(u64(frame + buffer.offset), at)
      } by {
        prove route.names_byte(stack.offset + at)
      }

      word_is_its_bytes(
        machine.memory,
        frame + stack.offset,
        u64(frame + buffer.offset),
        route.word_size,
      )
    }

    prove route.address_in(machine) == frame + buffer.offset
    prove every at in 0..route.size {
      route.received_byte(at, machine) == byte_at(values, route.start + at)
    } by {
      prove route.names_byte(buffer.offset + at)
    }
  } else {
    prove every at in 0..route.size {
      route.received_byte(at, machine) == byte_at(values, route.start + at)
    } by {
      prove if at >= route.bytes_in_registers() {
        route.names_byte(stack.offset + at - route.bytes_in_registers())
      }
    }
  }
}

proof fn word_is_its_bytes(memory: [u8], from: Int, word: u64, word_size: WordSize) {
  require 0 <= from and from + word_size <= memory.size and word < address_space(word_size)
  require every at in 0..word_size { memory[from + at] == byte_of(word, at) }
  claim word == if word_size == 8 { memory.load_le64(from) } else { memory.load_le32(from) }
}
