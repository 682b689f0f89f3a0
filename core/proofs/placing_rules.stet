// Why a value's place depends only on the values before it, and why a shared position is
// one value's alone.

part of placing_rules

proof fn same_needs_have_same_places(
  shorter: [Need],
  first: [Placement],
  longer: [Need],
  second: [Placement],
  rules: Rules,
) {
  require shorter.is_prefix_of(longer)
  require are_placed_at(shorter, first, rules) and are_placed_at(longer, second, rules)
  claim every index, placement in first {
    placement.registers == second[index].registers
      and placement.stack == second[index].stack
      and placement.float_size == second[index].float_size
  }
}

internal proof fn longer_call_begins_the_same(
  first: [Placement],
  first_result: Placement,
  shorter: Signature,
  second: [Placement],
  second_result: Placement,
  longer: Signature,
  convention: Convention,
) {
  require longer.parameters == shorter.parameters and longer.result == shorter.result
  require shorter.trailing.is_prefix_of(longer.trailing)
  require follows_convention(first, first_result, shorter, convention)
  require follows_convention(second, second_result, longer, convention)
  claim first_result.travels_like(second_result) and first.size <= second.size
  claim every index, argument in first { argument.travels_like(second[index]) }

  spec fewer = argument_needs(shorter, convention)
  spec more = argument_needs(longer, convention)
  if returns_in_registers(shorter.result, convention) {
    same_needs_have_same_places(fewer, first, more, second, argument_rules(convention))
  } else {
    spec address = [hidden_result_need(convention)]
    same_needs_have_same_places(
      address + fewer,
      [among_arguments(first_result, convention)] + first,
      address + more,
      [among_arguments(second_result, convention)] + second,
      argument_rules(convention),
    )
  }
}

// Both banks are at the same position, which is past those of the earlier values.
proof fn positions_advance(needs: [Need], placements: [Placement], index: Int, rules: Rules) {
  require rules.shared_positions and rules.registers.integers.size == rules.registers.floats.size
  require are_placed_at(needs, placements, rules) and 0 <= index <= needs.size
  decreases index

  spec taken = taken_before(needs, index, rules)

  claim taken.integers == taken.floats and taken.integers <= rules.registers.integers.size
  claim every earlier in 0..index {
    taken_before(needs, earlier, rules).integers + placements[earlier].registers.size
      <= taken.integers
  }

  if index > 0 { positions_advance(needs, placements, index - 1, rules) }
}

proof fn position_has_one_value(
  needs: [Need],
  placements: [Placement],
  index: Int,
  position: Int,
  rules: Rules,
) {
  spec pool = rules.registers

  require rules.shared_positions and pool.integers.size == pool.floats.size and pool.are_distinct()
  require are_placed_at(needs, placements, rules) and 0 <= index < needs.size
  require 0 <= position < pool.integers.size
  require placements[index].registers
    == [Register { bank: :integer, number: pool.integers[position] }]

  claim is_free_float(pool.floats[position], placements)

  positions_advance(needs, placements, index, rules)

  // The earlier values' positions are below this one, and the later values' are above it.
  prove taken_before(needs, index, rules).integers == position
  prove every other, placement in placements {
    not placement.registers.has(Register { bank: :float, number: pool.floats[position] })
  } by {
    positions_advance(needs, placements, other, rules)
  }
}

internal proof fn shared_position_is_free(
  second: FloatCopy,
  arguments: [Placement],
  returned: Placement,
  signature: Signature,
  convention: Convention,
) {
  require convention.is_valid() and convention.shared_positions
  require follows_convention(arguments, returned, signature, convention)
  require asks_for_copy(second, arguments, signature, convention)
  claim is_free_float(second.to, arguments)

  spec needs = argument_needs(signature, convention)
  spec rules = argument_rules(convention)
  if rules.registers.integers.find(second.from) is some(position) {
    if returns_in_registers(signature.result, convention) {
      position_has_one_value(needs, arguments, second.argument, position, rules)
    } else {
      position_has_one_value(
        [hidden_result_need(convention)] + needs,
        [among_arguments(returned, convention)] + arguments,
        second.argument + 1,
        position,
        rules,
      )
    }
  }
}
