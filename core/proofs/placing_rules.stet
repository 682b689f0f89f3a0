// Why a value's place depends only on the values before it, and why a shared position is
// one value's alone.

part of placing_rules

proof fn same_needs_have_same_places(
  shorter: [Need],
  first: [Placement],
  longer: [Need],
  second: [Placement],
  start: Taken,
  rules: Rules,
) {
  require shorter.is_prefix_of(longer)
  require are_placed_at(shorter, first, start, rules)
    and are_placed_at(longer, second, start, rules)
  claim every index, placement in first {
    placement.registers == second[index].registers
      and placement.stack == second[index].stack
      and placement.float_size == second[index].float_size
  }
}

internal proof fn longer_call_begins_the_same(
  first: [Placement],
  first_result: Placement,
  shorter: Signature,
  second: [Placement],
  second_result: Placement,
  longer: Signature,
  convention: Convention,
) {
  require longer.parameters == shorter.parameters and longer.result == shorter.result
  require shorter.trailing.is_prefix_of(longer.trailing)
  require follows_convention(first, first_result, shorter, convention)
  require follows_convention(second, second_result, longer, convention)
  claim first_result.travels_like(second_result) and first.size <= second.size
  claim every index, argument in first { argument.travels_like(second[index]) }

  same_needs_have_same_places(
    argument_needs(shorter, convention),
    first,
    argument_needs(longer, convention),
    second,
    taken_by_result(shorter.result, convention),
    argument_rules(convention),
  )
}

// Both banks are at the same position, which is past those of the earlier values.
proof fn positions_advance(
  needs: [Need],
  placements: [Placement],
  index: Int,
  start: Taken,
  rules: Rules,
) {
  require rules.shared_positions and rules.registers.integers.size == rules.registers.floats.size
  require start.integers == start.floats and start.integers <= rules.registers.integers.size
  require are_placed_at(needs, placements, start, rules) and 0 <= index <= needs.size
  decreases index

  spec taken = taken_before(needs, index, start, rules)

  claim taken.integers == taken.floats and taken.integers <= rules.registers.integers.size
  claim every earlier in 0..index {
    taken_before(needs, earlier, start, rules).integers + placements[earlier].registers.size
      <= taken.integers
  }

  if index > 0 {
    positions_advance(needs, placements, index - 1, start, rules)
  }
}

proof fn position_has_one_value(
  needs: [Need],
  placements: [Placement],
  index: Int,
  position: Int,
  start: Taken,
  rules: Rules,
) {
  spec pool = rules.registers

  require rules.shared_positions and pool.integers.size == pool.floats.size and pool.are_distinct()
  require start.integers == start.floats and start.integers <= rules.registers.integers.size
  require are_placed_at(needs, placements, start, rules) and 0 <= index < needs.size
  require 0 <= position < pool.integers.size
  require placements[index].registers
    == [Register { bank: :integer, number: pool.integers[position] }]

  claim is_free_float(pool.floats[position], placements)

  positions_advance(needs, placements, index, start, rules)

  // The earlier values' positions are below this one, and the later values' are above it.
  prove taken_before(needs, index, start, rules).integers == position
  prove every other, placement in placements {
    not placement.registers.has(Register { bank: :float, number: pool.floats[position] })
  } by {
    positions_advance(needs, placements, other, start, rules)
  }
}

internal proof fn shared_position_is_free(
  second: FloatCopy,
  arguments: [Placement],
  result_placement: Placement,
  signature: Signature,
  convention: Convention,
) {
  require convention.is_valid() and convention.shared_positions
  require follows_convention(arguments, result_placement, signature, convention)
  require asks_for_copy(second, arguments, signature, convention)
  claim is_free_float(second.to, arguments)

  spec needs = argument_needs(signature, convention)
  spec rules = argument_rules(convention)
  if rules.registers.integers.find(second.from) is some(position) {
    spec start = taken_by_result(signature.result, convention)
    position_has_one_value(needs, arguments, second.argument, position, start, rules)
  }
}
