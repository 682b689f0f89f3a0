// Places all the values of one call, and lays out its frame.

import ./conventions { Convention }
import ./demands {
  argument_demands, as_float_record, classify, describe_arguments, hidden_result_demand, is_large,
}
import ./layouts { Layout, TooLarge }
import ./placing { Placement, Register, Rules, are_apart, place_all }
import ./placing_rules {
  are_placed_at, argument_needs, follows_convention, hidden_result_need, result_need, result_rules,
  returns_in_registers,
}
import ./signatures { Signature }

// The placements of one call. The sizes are those of its Frame.
pub data Call { arguments: List<Placement>, result: Placement, stack_size: Size, size: Size }

pub fn place_call(
  layouts: [Layout],
  result_layout: Layout,
  signature: Signature,
  convention: Convention,
) -> Call fails TooLarge {
  spec word_size = convention.word_size
  spec reserved = convention.reserved_stack_bytes

  proved require convention.is_valid() and describe_arguments(layouts, signature, word_size)
  proved require result_layout.describes(signature.result, word_size)
    and result_layout.is_in_order()

  claim if succeeds {
    follows_convention(result.arguments, result.result, signature, convention)
  }

  claim if succeeds {
    result.arguments.size == layouts.size
      and are_apart(result.arguments)
      and reserved <= result.stack_size <= result.size
  }

  claim if succeeds {
    every index, argument in result.arguments {
      argument.holds(layouts[index].size, word_size)
        and argument.lies_within(reserved, result.size)
        and argument.stack.end() <= result.stack_size
        and argument.aligns_buffer(convention.buffer_alignment)
        and argument.leaves_free(convention.float_count_register)
        and (convention.splits or not argument.is_split())
        and (result.result.buffer is none or argument.is_apart_from(result.result))
    }
  }

  claim if succeeds {
    result.result.holds(result_layout.size, word_size)
      and result.result.aligns_buffer(convention.buffer_alignment)
      and result.result.is_apart_from_itself()
      and if result.result.buffer is none {
        result.result.stack.size == 0
      } else {
        result.result.lies_within(reserved, result.size)
          and result.result.stack.end() <= result.stack_size
          and result.result.leaves_free(convention.float_count_register)
      }
  }

  returned = returned_in_registers(result_layout, signature, convention)
  var demands = argument_demands(layouts, signature, convention)
  if returned is none {
    demands.insert(0, hidden_result_demand(result_layout, convention))
  }

  rules = Rules {
    word_size: convention.word_size,
    registers: convention.argument_registers,
    splits: convention.splits,
    backfills: convention.backfills,
    shared_positions: convention.shared_positions,
    reserved_stack_bytes: convention.reserved_stack_bytes,
    buffer_alignment: convention.buffer_alignment,
  }

  frame = place_all(demands, rules)
  arguments = frame.placements.last_items(layouts.size)

  spec needs = argument_needs(signature, convention)
  spec all_needs = if returned is none { [hidden_result_need(convention)] + needs } else { needs }
  proof placing.demands_are_placed_as_their_needs(demands, all_needs, frame.placements, rules)

  var result = returned else frame.placements[0]
  if result.buffer is not none and convention.result_address_register is some(number) {
    result.registers = [Register { bank: :integer, number }]
  }

  Call { arguments, result, stack_size: frame.stack_size, size: frame.size }
}

// Returns none if the result has to go by address. A result is never split.
fn returned_in_registers(layout: Layout, signature: Signature, convention: Convention) -> Placement?
    fails TooLarge {
  spec need = result_need(signature.result, convention)

  proved require convention.is_valid()
  proved require layout.describes(signature.result, convention.word_size) and layout.is_in_order()
  claim if succeeds {
    (result is not none) == returns_in_registers(signature.result, convention)
  }

  claim if succeeds and result is none { layout.size > 0 }
  claim if succeeds and result is some(placement) {
    are_placed_at([need], [placement], result_rules(convention))
      and placement.buffer is none
      and placement.stack.size == 0
      and placement.holds(layout.size, convention.word_size)
      and placement.is_apart_from_itself()
  }

  floats = as_float_record(layout, convention)
  if floats is none and is_large(layout, convention) { return none }
  rules = Rules { word_size: convention.word_size, registers: convention.result_registers }
  demands = [floats else classify(layout, convention, rules.registers)]
  placements = place_all(demands, rules).placements
  proof placing.demands_are_placed_as_their_needs(demands, [need], placements, rules)
  if placements[0].stack.size == 0 { placements[0] } else { none }
}
