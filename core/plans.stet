// Makes a plan from a convention and a signature.

part calls, round_trips, proofs/round_trips

import ./conventions { BadConvention, Convention }
import ./demands { describe_arguments }
import ./fields { Field, FieldError, leads_to_scalar }
import ./float_copies {
  FloatCopy, find_copies, have_own_registers, have_registers_in, write_copies,
}
import ./frames { Frame, place_call }
import ./layouts { Layout, TooLarge, Type, WordSize, address_space, layout_of, size_of }
import ./machines { CallError, Machine, RegistersNeeded, is_raised }
import ./moves {
  Moves, ResultTransfer, are_argument_moves, compile_arguments, compile_result, copy_padded,
  slice_at,
}
import ./placing { Placement, Register, are_apart }
import ./placing_rules { are_the_copies, asks_for_copy, follows_convention }
import ./routes {
  Route, byte_at, has_buffers, has_registers, route_of, routes_are_apart, sent_bytes_arrive,
  were_received, were_sent,
}
import ./signatures { Signature }

// A convention that has been checked.
pub type Planner { convention: Convention }
  claim @convention.is_valid()

// The caller puts `count`, the number of float registers that its arguments take, in the integer
// register `register`.
pub data FloatCount { register: Size, count: Size }

// Where a call's values go. It can be used for any number of calls with the same signature.
pub type Plan {
  // One for each parameter, and then one for each trailing argument.
  pub readonly arguments: List<Placement>,
  // If this has a buffer, it says where the hidden address travels, among the arguments. If not, it
  // lists result registers.
  pub readonly result: Placement,
  // The integer register in which the receiver hands back the address of the result's buffer. It's
  // none if there's no such buffer, or the convention doesn't ask for that.
  pub readonly handed_back_register: Size?,
  // It's none unless the convention names a register for it.
  pub readonly float_count: FloatCount?,
  // The trailing floats that the caller sends a second time, in the order of the arguments.
  pub readonly float_copies: List<FloatCopy>,
  // How many bytes of stack a call takes, including its buffers.
  pub readonly frame_size: Size,
  // Where each argument begins in the bytes that are sent and received.
  pub readonly argument_offsets: List<Size>,
  argument_layouts: List<Layout>,
  result_layout: Layout,
  // The steps use the one in `argument_moves`, which they have to load anyway.
  word_size: ProofOnly<WordSize>,
  stack_alignment: Size,
  // Where the stack arguments end, which is as much of the frame as a receiver needs.
  stack_size: Size,
  argument_moves: Moves,
  // For the float count and the copies, which only the caller needs.
  extra_registers_needed: RegistersNeeded,
  result_transfer: ResultTransfer,
  // The result's size in whole words.
  padded_result_size: Size,
  // For the result, or for its address if it goes by one.
  result_registers_needed: RegistersNeeded,
}
  claim @is_sound()
  // No copy overwrites an argument, or another copy.
  claim have_own_registers(@float_copies, @arguments)

pub fn Planner.new(take convention: Convention) -> Planner fails BadConvention {
  claim succeeds == (old convention).is_valid()
  claim if succeeds { result.convention == old convention }

  conventions.check(convention)
  Planner { convention }
}

pub fn Planner.plan(self, signature: Signature) -> Plan fails TooLarge {
  spec types = signature.parameters + signature.trailing

  claim if succeeds { result.arguments.size == types.size }

  // The layouts that the plan keeps are those of the signature's types.
  claim if succeeds {
    result.word_size == @convention.word_size
      and result.result_layout.describes(signature.result, result.word_size)
      and describe_arguments(result.argument_layouts, signature, result.word_size)
  }

  // Each value has the registers and the stack bytes that the convention gives it. So it's entirely
  // in registers exactly when enough are left, and it goes by address exactly when it's large.
  claim if succeeds {
    follows_convention(result.arguments, result.result, signature, @convention)
  }

  // No two arguments share a register or a byte, with each other or with a hidden result.
  claim if succeeds { are_apart(result.arguments) }
  claim if succeeds and result.result.buffer is not none {
    every argument in result.arguments { argument.is_apart_from(result.result) }
  }

  // Nothing lands on the reserved bytes, or on the caller's own part of the stack.
  claim if succeeds {
    every argument in result.arguments {
      argument.lies_within(@convention.reserved_stack_bytes, result.frame_size)
    }
  }

  // Each argument has room for all of its bytes, and it's only split if the convention allows that.
  claim if succeeds {
    every index, argument in result.arguments {
      argument.holds(size_of(types[index], @convention.word_size), @convention.word_size)
    }
  }

  claim if succeeds and not @convention.splits {
    every argument in result.arguments { not argument.is_split() }
  }

  // The result has room too, either all in registers or in a buffer inside the frame.
  claim if succeeds {
    result.result.holds(size_of(signature.result, @convention.word_size), @convention.word_size)
      and result.result.is_apart_from_itself()
      and if result.result.buffer is none {
        result.result.stack.size == 0
      } else {
        result.result.lies_within(@convention.reserved_stack_bytes, result.frame_size)
      }
  }

  // Pushing the frame keeps the stack pointer aligned.
  claim if succeeds {
    result.stack_alignment == @convention.stack_alignment
      and result.frame_size % @convention.stack_alignment == 0
      and result.frame_size >= @convention.reserved_stack_bytes
  }

  // Each buffer is aligned in the frame, and so in memory, since the stack pointer is aligned too.
  claim if succeeds {
    result.stack_alignment % @convention.buffer_alignment == 0
      and result.result.aligns_buffer(@convention.buffer_alignment)
      and every argument in result.arguments {
        argument.aligns_buffer(@convention.buffer_alignment)
      }
  }

  claim if succeeds {
    if @convention.hands_back_address and result.result.buffer is not none {
      result.handed_back_register == @convention.result_registers.integers[0]
    } else {
      result.handed_back_register is none
    }
  }

  claim if succeeds {
    result.float_count?.register == @convention.float_count_register
      and if result.float_count is some(floats) {
        floats.count
          == result.arguments.sum(argument => argument.registers.count(each => each.bank == :float))
      }
  }

  claim if succeeds {
    are_the_copies(result.float_copies, result.arguments, signature, @convention)
  }

  convention = @convention
  word_size = convention.word_size
  var layouts = signature.parameters.map(type => layout_of(type, word_size))
  layouts.append(signature.trailing.map(type => layout_of(type, word_size)))
  result_layout = layout_of(signature.result, word_size)

  Frame { arguments, result, stack_size, size: frame_size } =
    place_call(layouts, result_layout, signature, convention)
  (argument_moves, argument_offsets) = compile_arguments(layouts, arguments, result, word_size)
  result_transfer = compile_result(result_layout, result, word_size)
  var result_registers_needed = RegistersNeeded {}
  result_registers_needed.include_all(result.registers)

  spec routes = argument_moves.routes
  prove every at, route in routes {
    route.placement == if at < arguments.size { arguments[at] } else { result }
  }

  prove routes_are_apart(routes)
  prove every route in routes {
    route.placement.lies_within(0, frame_size) and route.placement.stack.end() <= stack_size
  }

  hands_back = convention.hands_back_address and result.buffer is not none
  float_count = count_floats(arguments, convention)
  copies = find_copies(arguments, signature, convention)
  extra_registers_needed = registers_for_extras(float_count, copies)
  Plan {
    arguments,
    result,
    handed_back_register: if hands_back { convention.result_registers.integers[0] } else { none },
    float_count,
    float_copies: copies,
    frame_size,
    argument_offsets,
    argument_layouts: layouts,
    result_layout,
    word_size: proof_only(word_size),
    stack_alignment: convention.stack_alignment,
    stack_size,
    argument_moves,
    extra_registers_needed,
    result_transfer,
    padded_result_size: result_layout.size.round_up(word_size),
    result_registers_needed,
  }
}

// Finds a scalar in an argument. Each step of the path picks a record's field or an array's item.
pub fn Plan.argument_field(self, index: Int, path: [Int] = []) -> Field fails FieldError {
  claim if 0 <= index < @arguments.size {
    every type: Type {
      if @argument_layouts[index].describes(type, @word_size) {
        if succeeds {
          result.is_at(type, @argument_offsets[index], path, @word_size)
        } else {
          not leads_to_scalar(type, path)
        }
      }
    }
  } else {
    fails
  }

  layout = @argument_layouts.get(index) else fail :no_such_scalar
  fields.find(layout, @argument_offsets[index], path)
}

pub fn Plan.result_field(self, path: [Int] = []) -> Field fails FieldError {
  claim every type: Type {
    if @result_layout.describes(type, @word_size) {
      if succeeds {
        result.is_at(type, 0, path, @word_size)
      } else {
        not leads_to_scalar(type, path)
      }
    }
  }

  fields.find(@result_layout, 0, path)
}

fn count_floats(arguments: [Placement], convention: Convention) -> FloatCount? {
  register = try convention.float_count_register
  count = arguments.sum(argument => argument.registers.count(each => each.bank == :float))
  FloatCount { register, count }
}

fn registers_for_extras(float_count: FloatCount?, copies: [FloatCopy]) -> RegistersNeeded {
  claim are_needed_for_extras(result, float_count, copies)

  var needed = RegistersNeeded {}
  if float_count is some(floats) { needed.include(:integer, floats.register) }
  for each in copies { needed.include(:float, each.to) }
  needed
}

spec fn are_needed_for_extras(
  needed: RegistersNeeded,
  float_count: FloatCount?,
  copies: [FloatCopy],
) -> Bool {
  needed.integers == (if float_count is some(floats) { floats.register + 1 } else { 0 })
    and (every each in copies { each.to < needed.floats })
    and (needed.floats == 0 or any each in copies { each.to == needed.floats - 1 })
}

spec fn Plan.result_route(self) -> Route { route_of(0, @result_layout, @result, @word_size) }

// The moves carry out the plan's own placements, which are apart and inside the frame.
spec fn Plan.is_sound(self) -> Bool {
  are_argument_moves(
    @argument_moves, @argument_layouts, @arguments, @argument_offsets, @result, @word_size,
  )
    and (every index, argument in @arguments {
      argument.holds(@argument_layouts[index].size, @word_size)
    })
    and routes_are_apart(@argument_moves.routes)
    and (every route in @argument_moves.routes {
      route.placement.lies_within(0, @frame_size) and route.placement.stack.end() <= @stack_size
    })
    and (every route in @argument_moves.routes {
      route.placement.leaves_free(@float_count?.register)
    })
    and (every each in @float_copies {
      each.argument < @arguments.size
        and @arguments[each.argument].registers == [Register { bank: :integer, number: each.from }]
    })
    and are_needed_for_extras(@extra_registers_needed, @float_count, @float_copies)
    and @result_transfer.carries_out(@result_route())
    and @padded_result_size == @result_route().end()
    and is_raised(0, @result_registers_needed.integers, :integer, @result.registers)
    and is_raised(0, @result_registers_needed.floats, :float, @result.registers)
    and @result.holds(@result_layout.size, @word_size)
    and @result.is_apart_from_itself()
    and (@result.buffer is not none or @result.stack.size == 0)
    and @stack_size <= @frame_size
    and @stack_alignment.is_power_of_two()
    and @frame_size % @stack_alignment == 0
}
