// Why what's sent by a route is what's received by it.

part of routes

// What a receiver would read for the route is what was sent.
internal spec fn Route.has_arrived(self, values: [u8], machine: Machine) -> Bool {
  (every at in @start..@start + @size {
    @received_byte(at - @start, machine) == byte_at(values, at)
  })
    and if @placement.buffer is some(buffer) {
      @address_in(machine) == machine.stack_pointer + buffer.offset
    }
}

internal proof fn sent_bytes_arrive(route: Route, values: [u8], machine: Machine) {
  spec frame = machine.stack_pointer
  spec stack = route.placement.stack

  require route.is_sound() and route.placement.is_apart_from_itself()
  require route.is_in_reach(machine) and route.is_sent(values, machine)

  claim route.has_arrived(values, machine)

  if route.placement.buffer is some(buffer) {
    if route.placement.registers.is_empty() {
      prove every at in 0..route.word_size {
        machine.memory[frame + stack.offset + at] == byte_of(u64(frame + buffer.offset), at)
      }
    }
  }
}
