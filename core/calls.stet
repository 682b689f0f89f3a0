// The steps of a call.
//
// Each step makes all of its checks, which only read, and then its changes, which can't fail. So a
// step that fails has changed nothing.
//
// When several things are wrong, the first check to fail decides which failure the caller gets, so
// their order is part of a step's behavior. No claim states it, so only tests hold it.

part of plans

// What the receiver has to remember in order to send its result. By then, other calls may have
// overwritten the register that held the result's address.
pub type Reply { buffer: ResultBuffer? }

// The room that the caller has made for a result that goes by address.
data ResultBuffer { address: u64, size: Size }

// Returns zeroed bytes that can hold the arguments of one call, and be used again for the next.
pub fn Plan.new_arguments(self) -> List<u8> {
  claim result.size == @argument_moves.values_size and result.all(byte => byte == 0)

  List.filled(@argument_moves.values_size, u8(0))
}

pub fn Plan.new_result(self) -> List<u8> {
  claim result.size == @result_route().end() and result.all(byte => byte == 0)

  List.filled(@padded_result_size, u8(0))
}

// The caller's first step. It pushes the call's frame, and puts each argument in its place.
pub fn Plan.send_arguments(self, arguments: [u8], edit machine: Machine) fails CallError {
  claim never allocates
  claim never panics
  claim succeeds
    == (@argument_moves.has_room(arguments, old machine)
      and @can_push_frame(old machine)
      and (old machine).has_integer(@float_count?.register)
      and have_registers_in(@float_copies, old machine))
  claim if fails { machine == old machine }
  claim if succeeds {
    @arguments_were_sent(arguments, old machine, machine)
      and machine.stack_pointer == old machine.stack_pointer - @frame_size
      and machine.stack_pointer % @stack_alignment == 0
  }

  // No argument overwrites the float count.
  claim if succeeds and @float_count is some(floats) {
    machine.integers.get(floats.register) == u64(floats.count)
  }

  claim if succeeds {
    every each in @float_copies { machine.floats[each.to] == machine.integers[each.from] }
  }

  @argument_moves.check_room(arguments, machine)
  machine.check_push(@frame_size, @stack_alignment, @argument_moves.word_size)
  machine.check_registers(@extra_registers_needed)

  machine.stack_pointer -= @frame_size
  if @float_count is some(floats) { machine.integers[floats.register] = u64(floats.count) }
  @argument_moves.write(arguments, edit machine)
  write_copies(@float_copies, edit machine)
}

// The receiver's first step. It copies the arguments out of the machine. The stack pointer has to
// be where the caller's frame begins, so step over a return address that was pushed since.
//
// A variadic function can receive its fixed arguments by a plan with no trailing ones, learn from
// them what follows, and then receive again by the longer plan.
pub fn Plan.receive_arguments(self, machine: Machine, edit arguments: [u8]) -> Reply
    fails CallError {
  claim never allocates
  claim never panics
  claim succeeds
    == (@argument_moves.has_room(old arguments, machine)
      and machine.stack_pointer % @stack_alignment == 0
      and machine.stack_pointer + @stack_size <= machine.memory.size
      and has_buffers(machine, @argument_moves.routes))
  claim if fails { arguments == old arguments }
  claim if succeeds {
    were_received(
      @argument_moves.routes,
      @argument_moves.values_size,
      machine,
      old arguments,
      arguments,
    )
  }

  claim if succeeds {
    result.buffer?.address
      == if @result.buffer is none { none } else { some(@result_route().address_in(machine)) }
  }

  claim if succeeds { result.buffer?.size == @result.buffer?.size }

  @argument_moves.check_room(arguments, machine)
  machine.check_stack(@stack_size, @stack_alignment)
  @argument_moves.check_addresses(machine)

  @argument_moves.read(machine, edit arguments)
  prove every at, route in @argument_moves.routes {
    at >= @arguments.size or not route.is_address_only()
  }

  :in_buffer(buffer) = @result_transfer else return Reply { buffer: none }
  address = @argument_moves.read_result_address(machine) else never
  Reply { buffer: ResultBuffer { address, size: buffer.size } }
}

// The receiver's last step. `reply` has to be from this call's `receive_arguments`. One that
// doesn't have just the buffer that this plan's result needs is refused.
pub fn Plan.send_result(self, value: [u8], reply: Reply, edit machine: Machine) fails CallError {
  claim never allocates
  claim never panics
  claim succeeds == (@has_room_for_result(value, old machine) and @can_answer(reply, old machine))
  claim if fails { machine == old machine }
  claim if succeeds { @result_was_sent(value, reply, old machine, machine) }

  @check_result_room(value, machine)
  match (@result_transfer, reply.buffer) {
    (:in_registers(moves), none) => {
      // Moves take the stack to be the memory from the stack pointer up, even if they write none of
      // it. So that has to be inside memory, though the receiver may have left it misaligned.
      machine.check_stack(size: 0, alignment: 1)

      moves.write(value, edit machine, only_registers: true)
    }
    (:in_buffer(planned), some(buffer)) if buffer.size == planned.size => {
      at = machine.locate(buffer.address, buffer.size)
      if @handed_back_register is some(number) {
        machine.check_registers(RegistersNeeded { integers: number + 1 })
      }

      if @handed_back_register is some(number) { machine.integers[number] = buffer.address }
      machine.memory[at..at + buffer.size].copy_from(value[..buffer.size])
    }
    else => fail :wrong_reply
  }
}

// The caller's last step, even if there's no result. It copies the result out, and pops the frame.
// The stack pointer has to be where `send_arguments` left it.
pub fn Plan.receive_result(self, edit machine: Machine, edit value: [u8]) fails CallError {
  claim never allocates
  claim never panics
  claim succeeds
    == (@has_room_for_result(old value, old machine)
      and old machine.stack_pointer % @stack_alignment == 0
      and old machine.stack_pointer + @frame_size <= old machine.memory.size)
  claim if fails { machine == old machine and value == old value }
  claim if succeeds {
    machine == Machine { ..old machine, stack_pointer: machine.stack_pointer }
      and machine.stack_pointer == old machine.stack_pointer + @frame_size
      and @result_was_received(old machine, old value, value)
  }

  @check_result_room(value, machine)
  machine.check_stack(@frame_size, @stack_alignment)

  match @result_transfer {
    :in_registers(moves) => moves.read(machine, edit value, only_registers: true)
    :in_buffer(buffer) => {
      bytes = slice_at(machine.memory, machine.stack_pointer + buffer.offset, buffer.size)
      copy_padded(@argument_moves.word_size, bytes, edit value[..@padded_result_size])
    }
  }

  machine.stack_pointer += @frame_size
}

inline fn Plan.check_result_room(self, value: [u8], machine: Machine) fails CallError {
  claim succeeds == @has_room_for_result(value, machine)

  if value.size < @padded_result_size { fail :too_few_bytes(@padded_result_size) }
  machine.check_registers(@result_registers_needed)
}

// The claims above are written in terms of these definitions, and those in routes.stet.

spec fn Plan.has_room_for_result(self, value: [u8], machine: Machine) -> Bool {
  value.size >= @result_route().end() and has_registers(machine, [@result_route()])
}

spec fn Plan.can_push_frame(self, machine: Machine) -> Bool {
  top = machine.stack_pointer
  @stack_alignment > 0
    and top % @stack_alignment == 0
    and top <= min(machine.memory.size, address_space(@word_size))
    and top - @frame_size >= machine.stack_limit
}

// Each argument is in its place. Nothing else has changed but the stack pointer, the float count
// and the copies' registers.
spec fn Plan.arguments_were_sent(self, values: [u8], before: Machine, after: Machine) -> Bool {
  routes = @argument_moves.routes
  were_sent(routes, values, Machine { ..@with_float_count(before), floats: after.floats }, after)
    and after.floats.size == before.floats.size
    and every number, word in after.floats {
      word == before.floats[number]
        or (any route in routes { route.names_register(:float, number) })
        or any each in @float_copies { each.to == number }
    }
}

spec fn Plan.with_float_count(self, machine: Machine) -> Machine {
  floats = @float_count else return machine
  if floats.register >= machine.integers.size { return machine }
  var counted = machine
  counted.integers[floats.register] = u64(floats.count)
  counted
}

spec fn Plan.can_answer(self, reply: Reply, machine: Machine) -> Bool {
  if @result.buffer is none {
    return reply.buffer is none and machine.stack_pointer <= machine.memory.size
  }

  reply.buffer is some(buffer)
    and buffer.size == @result_layout.size
    and buffer.address + buffer.size <= machine.memory.size
    and machine.has_integer(@handed_back_register)
}

// The result is in its registers or at the caller's address, which may have been handed back.
// Nothing else has changed.
spec fn Plan.result_was_sent(
  self,
  value: [u8],
  reply: Reply,
  before: Machine,
  after: Machine,
) -> Bool {
  if @result.buffer is none {
    return were_sent([@result_route()], value, before, after)
      and after.stack_pointer == before.stack_pointer
  }

  address = reply.buffer?.address else return false
  after == Machine { ..before, integers: after.integers, memory: after.memory }
    and after.integers.size == before.integers.size
    and (every number, word in after.integers {
      word == if @handed_back_register == number { address } else { before.integers[number] }
    })
    and after.memory.size == before.memory.size
    and every at, byte in after.memory {
      byte
        == if address <= at < address + @result_layout.size {
          byte_at(value, at - address)
        } else {
          before.memory[at]
        }
    }
}

// The caller reads its own buffer, since the receiver needn't have kept the address.
spec fn Plan.result_was_received(self, machine: Machine, before: [u8], after: [u8]) -> Bool {
  route = @result_route()
  buffer = @result.buffer else return were_received([route], route.end(), machine, before, after)
  after.size == before.size and every at, byte in after {
    byte
      == if at < route.size {
        byte_at(machine.memory, machine.stack_pointer + buffer.offset + at)
      } else if at < route.end() {
        0
      } else {
        before[at]
      }
  }
}
