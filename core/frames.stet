// Places all the values of one call, and lays out its frame.

import ./conventions { Convention }
import ./demands { address_of, argument_demands, describe_arguments, result_demand }
import ./layouts { Layout, TooLarge, addressable }
import ./placing {
  Placement, Register, Rules, Span, Used, add_buffers, are_apart, place, place_all,
}
import ./placing_rules {
  argument_needs, follows_convention, has_result_registers, result_need, returns_in_registers,
  taken_by_result,
}
import ./signatures { Signature }

// Where one call's values go. From the stack pointer up, the frame holds the reserved bytes, the
// stack arguments, the result's buffer and the arguments' buffers.
pub data Frame {
  arguments: List<Placement>,
  result: Placement,
  // Where the stack arguments end.
  stack_size: Size,
  // How many bytes a call pushes, which is a multiple of the stack's alignment.
  size: Size,
}

pub fn place_call(
  layouts: [Layout],
  result_layout: Layout,
  signature: Signature,
  convention: Convention,
) -> Frame fails TooLarge {
  spec word_size = convention.word_size
  spec reserved = convention.reserved_stack_bytes

  proved require convention.is_valid() and describe_arguments(layouts, signature, word_size)
  proved require result_layout.describes(signature.result, word_size)
    and result_layout.is_in_order()

  claim if succeeds {
    follows_convention(result.arguments, result.result, signature, convention)
  }

  claim if succeeds {
    result.arguments.size == layouts.size
      and are_apart(result.arguments)
      and reserved <= result.stack_size <= result.size
      and result.size % convention.stack_alignment == 0
  }

  claim if succeeds {
    every index, argument in result.arguments {
      argument.holds(layouts[index].size, word_size)
        and argument.lies_within(reserved, result.size)
        and argument.stack.end() <= result.stack_size
        and argument.aligns_buffer(convention.buffer_alignment)
        and argument.leaves_free(convention.float_count_register)
        and (convention.splits or not argument.is_split())
        and (result.result.buffer is none or argument.is_apart_from(result.result))
    }
  }

  claim if succeeds {
    result.result.holds(result_layout.size, word_size)
      and result.result.aligns_buffer(convention.buffer_alignment)
      and result.result.is_apart_from_itself()
      and if result.result.buffer is none {
        result.result.stack.size == 0
      } else {
        result.result.lies_within(reserved, result.size)
          and result.result.stack.end() <= result.stack_size
          and result.result.leaves_free(convention.float_count_register)
      }
  }

  rules = Rules {
    word_size: convention.word_size,
    registers: convention.argument_registers,
    splits: convention.splits,
    backfills: convention.backfills,
    shared_positions: convention.shared_positions,
    reserved_stack_bytes: convention.reserved_stack_bytes,
    buffer_alignment: convention.buffer_alignment,
  }

  var used = Used(rules)
  in_registers = place_result_in_registers(result_layout, signature, convention)
  result_has_buffer = in_registers is none
  var result = in_registers else place_result_address(result_layout, convention, rules, edit used)

  spec start = used.taken()
  prove start == taken_by_result(signature.result, convention)
  demands = argument_demands(layouts, signature, convention)
  var arguments = place_all(demands, rules, edit used)

  spec needs = argument_needs(signature, convention)
  proof placing.demands_are_placed_as_their_needs(demands, needs, arguments, start, rules)

  stack_size = used.stack
  if result_has_buffer { result.buffer = used.take_buffer(result_layout.size, rules) }
  add_buffers(edit arguments, demands, rules, edit used)
  size = addressable(used.stack.round_up(convention.stack_alignment), convention.word_size)
  Frame { arguments, result, stack_size, size }
}

// Returns none if the result has to go by address. A result is never split.
fn place_result_in_registers(
  layout: Layout,
  signature: Signature,
  convention: Convention,
) -> Placement? fails TooLarge {
  proved require convention.is_valid()
  proved require layout.describes(signature.result, convention.word_size) and layout.is_in_order()
  claim if succeeds {
    (result is not none) == returns_in_registers(signature.result, convention)
  }

  claim if succeeds and result is none { layout.size > 0 }
  claim if succeeds and result is some(placement) {
    has_result_registers(placement, signature.result, convention)
      and placement.stack.size == 0
      and placement.holds(layout.size, convention.word_size)
      and placement.is_apart_from_itself()
  }

  demand = try result_demand(layout, convention)
  rules = Rules { word_size: convention.word_size, registers: convention.result_registers }
  var used = Used(rules)

  spec start = used.taken()
  placement = place(demand, rules, edit used)
  proof placing.demand_is_placed_as_its_need(
    demand,
    result_need(signature.result, convention),
    placement,
    start,
    rules,
  )

  if placement.stack.size == 0 { placement } else { none }
}

// An address that has a register of its own takes nothing from the arguments. Any other is placed
// as the first of them.
fn place_result_address(
  layout: Layout,
  convention: Convention,
  rules: Rules,
  edit used: Used,
) -> Placement fails TooLarge {
  proved require rules.are_sound()
    and used.is_within(rules)
    and rules.word_size == convention.word_size

  number = convention.result_address_register
    else return place(address_of(layout, convention), rules, edit used)

  Placement {
    registers: [Register { bank: :integer, number }],
    stack: Span { offset: used.stack, size: 0 },
  }
}
