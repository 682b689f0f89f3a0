// Why what one step of a call leaves in the machine is what the next one reads.

part of plans

// Sending has put each route's bytes where a receiver reads them.
proof fn sent_arguments_can_be_read(plan: Plan, values: [u8], machine: Machine) {
  spec routes = plan.argument_moves.routes

  require every route in routes {
    route.is_in_reach(machine) and route.is_sent(values, machine)
  }

  claim every route in routes { route.has_arrived(values, machine) } by {
    sent_bytes_arrive(route, values, machine)
  }
}

// The steps' claims are about routes, and a round trip's is about the signature's types. Each
// argument's route has just that argument's bytes.
proof fn arguments_keep_their_bytes(
  plan: Plan,
  types: [Type],
  sent: [u8],
  machine: Machine,
  received: [u8],
) {
  spec routes = plan.argument_moves.routes

  require plan.argument_moves.values_size <= sent.size and received.size == sent.size
  require types.size == plan.arguments.size
  require every index, type in types {
    plan.argument_layouts[index].describes(type, plan.word_size)
  }

  require every route in routes {
    route.has_arrived(sent, machine) and route.is_received(machine, received)
  }

  claim every index, type in types {
    have_same_bytes(sent, received, plan.argument_offsets[index], size_of(type, plan.word_size))
  }
}

// A copy is the word in its float's integer register, so it's enough to say what that word is.
proof fn copy_has_its_float(
  plan: Plan,
  second: FloatCopy,
  type: Type,
  sent: [u8],
  machine: Machine,
) {
  require plan.float_copies.has(second) and plan.arguments[second.argument].stack.size == 0
  require type is :f32 | :f64
  require plan.argument_layouts[second.argument].describes(type, plan.word_size)
  require plan.arguments[second.argument].buffer is none
  require plan.argument_moves.values_size <= sent.size
  require every route in plan.argument_moves.routes { route.is_sent(sent, machine) }
  require second.from < machine.integers.size

  spec word = machine.integers[second.from]
  spec start = plan.argument_offsets[second.argument]
  spec size = size_of(type, plan.word_size)

  claim holds_bytes(word, sent, start, size)

  // The float's route has its bytes, and they're among those that were sent.
  spec route = plan.argument_moves.routes[second.argument]
  prove route.start == start and route.size == size and route.end() <= sent.size

  // They all fit in the one register, and a float has no sign to extend, so zeros lie above them.
  prove route.placement.float_size is none and route.size <= route.word_size and not route.is_signed
  prove route.sends_word(0, :integer, word, sent, machine.stack_pointer)
}
