// The steps of a call. Each one checks everything before it changes anything.

part of plans

// Returns zeroed bytes that can hold the arguments of one call, and be used again for the next.
pub fn Plan.new_arguments(self) -> List<u8> { List.filled(@argument_moves.values_size, u8(0)) }

// The caller's first step. It pushes the call's frame, and puts each argument in its place.
pub fn Plan.send_arguments(self, arguments: [u8], edit machine: Machine) fails CallError {
  claim never allocates

  @argument_moves.check_room(arguments, machine)
  top = machine.stack_pointer
  is_aligned = (top & (@stack_alignment - 1)) == 0
  if not is_aligned or top > min(machine.memory.size, address_space(@word_size)) {
    fail :bad_stack_pointer(top)
  }

  if top - @frame_size < machine.stack_limit { fail :stack_overflow }

  machine.stack_pointer = top - @frame_size
  @argument_moves.write(arguments, edit machine)
}

// The receiver's first step. It copies the arguments out of the machine.
//
// A variadic function can receive its fixed arguments by a plan with no trailing ones, learn from
// them what follows, and then receive again by the longer plan.
pub fn Plan.receive_arguments(self, machine: Machine, edit arguments: [u8]) fails CallError {
  claim never allocates

  @argument_moves.check_room(arguments, machine)
  machine.check_stack(@stack_size)
  @argument_moves.read(machine, edit arguments)
}
