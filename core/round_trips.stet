// Rules about several calls together. Each function here makes the real calls, and its claim holds
// for every convention, signature, value and machine. No program calls them.
//
// A function that returns `true` early has met a call that its rule isn't about. The rule itself is
// at the function's end, and the longer proofs are in proofs/round_trips.stet.

part of plans

// If the arguments could be sent, they can be received, and every byte of each is what was sent.
pub fn arguments_arrive(
  planner: Planner,
  signature: Signature,
  sent: [u8],
  take machine: Machine,
  take received: List<u8>,
) -> ProofOnly<Bool> fails CallError {
  require received.size == sent.size
  claim succeeds and result

  plan = planner.plan(signature) catch _ { return proof_only(true) }
  plan.send_arguments(sent, edit machine) catch _ { return proof_only(true) }
  proof sent_arguments_can_be_read(plan, sent, machine)
  _ = plan.receive_arguments(machine, edit received)

  spec types = signature.parameters + signature.trailing
  spec word_size = planner.convention.word_size
  spec all_arrive = every index, type in types {
    have_same_bytes(sent, received, plan.argument_offsets[index], size_of(type, word_size))
  }

  proof arguments_keep_their_bytes(plan, types, sent, machine, received)
  proof_only(all_arrive)
}

// With shared positions, as under Windows, no copy that the convention asks for is left out. Once
// the arguments are sent, its register has every byte of the float, with zeros above.
pub fn copies_arrive(
  planner: Planner,
  signature: Signature,
  second: FloatCopy,
  sent: [u8],
  take machine: Machine,
) -> ProofOnly<Bool> {
  claim result

  plan = planner.plan(signature) catch _ { return proof_only(true) }
  plan.send_arguments(sent, edit machine) catch _ { return proof_only(true) }

  spec convention = planner.convention
  spec is_due = plan.float_copies.has(second)
    or (convention.shared_positions
      and asks_for_copy(second, plan.arguments, signature, convention))

  // No other argument can have the float register at a shared position, so the plan lists the copy.
  prove if is_due { plan.float_copies.has(second) } by {
    if convention.shared_positions {
      placing_rules.shared_position_is_free(
        second, plan.arguments, plan.result, signature, convention,
      )
    }
  }

  spec types = signature.parameters + signature.trailing
  spec arrives = if is_due {
    holds_bytes(
      machine.floats[second.to],
      sent,
      plan.argument_offsets[second.argument],
      size_of(types[second.argument], convention.word_size),
    )
  }

  prove arrives by {
    if is_due {
      copy_has_its_float(plan, second, types[second.argument], sent, machine)
    }
  }

  proof_only(arrives)
}

// The caller gets every byte of the result, and its stack pointer back. The receiver may leave
// anything in the registers and in memory, which is what `later` stands for.
pub fn result_returns(
  planner: Planner,
  signature: Signature,
  take arguments: List<u8>,
  take machine: Machine,
  take later: Machine,
  sent: [u8],
  take received: List<u8>,
) -> ProofOnly<Bool> fails CallError {
  require received.size == sent.size and later.memory.size == machine.memory.size
  claim succeeds and result

  top = machine.stack_pointer
  plan = planner.plan(signature) catch _ { return proof_only(true) }
  spec at_first = arguments
  plan.send_arguments(arguments, edit machine) catch _ { return proof_only(true) }
  proof sent_arguments_can_be_read(plan, at_first, machine)
  reply = plan.receive_arguments(machine, edit arguments)

  // The Reply has the address of the caller's own buffer, whose route comes after the arguments'.
  prove if plan.result.buffer is some(buffer) {
    plan.argument_moves.routes[plan.arguments.size].has_arrived(at_first, machine)
      and reply.buffer?.address is some(address)
      and address == machine.stack_pointer + buffer.offset
  }

  later.stack_pointer = machine.stack_pointer
  plan.check_result_room(sent, later) catch _ { return proof_only(true) }
  if plan.handed_back_register is some(number) and number >= later.integers.size {
    return proof_only(true)
  }

  plan.send_result(sent, reply, edit later)
  prove if plan.result.buffer is none { plan.result_route().has_arrived(sent, later) } by {
    sent_bytes_arrive(plan.result_route(), sent, later)
  }

  plan.receive_result(edit later, edit received)

  spec size = size_of(signature.result, planner.convention.word_size)
  proof_only(have_same_bytes(sent, received, 0, size) and later.stack_pointer == top)
}

// Nothing is received from a frame that has shifted since it was sent, unless that's by a whole
// multiple of the convention's alignment. `later` is the machine as other code has left it.
pub fn shifted_frame_is_refused(
  planner: Planner,
  signature: Signature,
  take arguments: List<u8>,
  take machine: Machine,
  take later: Machine,
  take value: List<u8>,
) -> Bool {
  claim result

  plan = planner.plan(signature) catch _ { return true }
  plan.send_arguments(arguments, edit machine) catch _ { return true }
  alignment = planner.convention.stack_alignment
  if later.stack_pointer % alignment == machine.stack_pointer % alignment { return true }

  var refusals = 0
  _ = plan.receive_arguments(later, edit arguments) catch _ { refusals += 1 }
  plan.receive_result(edit later, edit value) catch _ { refusals += 1 }
  refusals == 2
}

// Whatever plan the receiver answers by, it changes no memory but the call's own result buffer.
pub fn result_stays_in_its_buffer(
  called: Plan,
  answering: Plan,
  take arguments: List<u8>,
  take machine: Machine,
  take later: Machine,
  sent: [u8],
) -> ProofOnly<Bool> {
  claim result

  spec at_first = arguments
  called.send_arguments(arguments, edit machine) catch _ { return proof_only(true) }
  proof sent_arguments_can_be_read(called, at_first, machine)
  reply = called.receive_arguments(machine, edit arguments) catch _ { return proof_only(true) }

  spec before = later.memory
  answering.send_result(sent, reply, edit later) catch _ {}

  spec stays = every address, byte in later.memory {
    byte == before[address]
      or (called.result.buffer is some(buffer)
        and buffer.offset <= address - machine.stack_pointer < buffer.end())
  }

  proof_only(stays)
}

// Adding trailing arguments leaves the earlier ones, and the result, in the same registers and
// stack bytes. A buffer may move, but the receiver finds that by its address.
pub fn trailing_arguments_move_nothing(
  planner: Planner,
  shorter: Signature,
  more: List<Type>,
) -> ProofOnly<Bool> {
  claim result

  longer = Signature { ..shorter, trailing: shorter.trailing + more }
  first = planner.plan(shorter) catch _ { return proof_only(true) }
  second = planner.plan(longer) catch _ { return proof_only(true) }
  proof placing_rules.longer_call_begins_the_same(
    first.arguments, first.result, shorter, second.arguments, second.result, longer,
    planner.convention,
  )

  spec arguments_stay = first.arguments.size <= second.arguments.size
    and every index, argument in first.arguments { argument.travels_like(second.arguments[index]) }

  proof_only(arguments_stay and first.result.travels_like(second.result))
}

spec fn have_same_bytes(sent: [u8], received: [u8], start: Int, size: Int) -> Bool {
  0 <= start
    and start + size <= min(sent.size, received.size)
    and every at in start..start + size { received[at] == sent[at] }
}

// The word has those bytes of the values, with zeros above them.
spec fn holds_bytes(word: u64, values: [u8], start: Int, size: Int) -> Bool {
  0 <= start and start + size <= values.size and size <= 8 and every at in 0..8 {
    byte_of(word, at) == if at < size { values[start + at] } else { 0 }
  }
}
