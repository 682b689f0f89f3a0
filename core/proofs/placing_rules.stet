// Why a value's place depends only on the values before it.

part of placing_rules

proof fn later_needs_take_nothing_earlier(
  shorter: [Need],
  longer: [Need],
  index: Int,
  rules: Rules,
) {
  require shorter.is_prefix_of(longer) and 0 <= index <= shorter.size
  decreases index
  claim taken_before(shorter, index, rules) == taken_before(longer, index, rules)

  if index > 0 {
    later_needs_take_nothing_earlier(shorter, longer, index - 1, rules)
  }
}

proof fn need_has_one_place(
  need: Need,
  first: Placement,
  second: Placement,
  taken: Taken,
  rules: Rules,
) {
  require need.is_placed_at(first, taken, rules) and need.is_placed_at(second, taken, rules)
  claim first.registers == second.registers and first.stack == second.stack

  prove every piece, register in first.registers { register == second.registers[piece] }
}

proof fn same_needs_have_same_places(
  shorter: [Need],
  first: [Placement],
  longer: [Need],
  second: [Placement],
  rules: Rules,
) {
  require shorter.is_prefix_of(longer)
  require are_placed_at(shorter, first, rules) and are_placed_at(longer, second, rules)
  claim every index, placement in first {
    placement.registers == second[index].registers and placement.stack == second[index].stack
  } by {
    later_needs_take_nothing_earlier(shorter, longer, index, rules)
    need_has_one_place(
      shorter[index],
      placement,
      second[index],
      taken_before(shorter, index, rules),
      rules,
    )
  }
}

internal proof fn longer_call_begins_the_same(
  first: [Placement],
  first_result: Placement,
  shorter: Signature,
  second: [Placement],
  second_result: Placement,
  longer: Signature,
  convention: Convention,
) {
  require longer.parameters == shorter.parameters and longer.result == shorter.result
  require shorter.trailing.is_prefix_of(longer.trailing)
  require follows_convention(first, first_result, shorter, convention)
  require follows_convention(second, second_result, longer, convention)
  claim first_result.travels_like(second_result) and first.size <= second.size
  claim every index, argument in first { argument.travels_like(second[index]) }

  spec fewer = argument_needs(shorter, convention)
  spec more = argument_needs(longer, convention)
  prove fewer.is_prefix_of(more)
  prove (shorter.parameters + shorter.trailing).is_prefix_of(longer.parameters + longer.trailing)
  if returns_in_registers(shorter.result, convention) {
    spec result_needs = [value_need(shorter.result, convention)]
    same_needs_have_same_places(
      result_needs,
      [first_result],
      result_needs,
      [second_result],
      result_rules(convention),
    )
    prove [first_result][0].stack == second_result.stack
    same_needs_have_same_places(
      fewer,
      first,
      more,
      second,
      argument_rules(convention, convention.argument_registers),
    )
  } else {
    spec address = [address_need(convention)]
    spec rules = argument_rules(convention, convention.registers_with_result_address())
    same_needs_have_same_places(
      address + fewer,
      [first_result] + first,
      address + more,
      [second_result] + second,
      rules,
    )
    prove ([first_result] + first)[0] == first_result
    prove every index, argument in first { ([first_result] + first)[index + 1] == argument }
  }
}
