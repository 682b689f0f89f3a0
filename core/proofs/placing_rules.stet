// Why a value's place depends only on the values before it.

part of placing_rules

proof fn same_needs_have_same_places(
  shorter: [Need],
  first: [Placement],
  longer: [Need],
  second: [Placement],
  rules: Rules,
) {
  require shorter.is_prefix_of(longer)
  require are_placed_at(shorter, first, rules) and are_placed_at(longer, second, rules)
  claim every index, placement in first {
    placement.registers == second[index].registers
      and placement.stack == second[index].stack
      and placement.float_size == second[index].float_size
  }
}

internal proof fn longer_call_begins_the_same(
  first: [Placement],
  first_result: Placement,
  shorter: Signature,
  second: [Placement],
  second_result: Placement,
  longer: Signature,
  convention: Convention,
) {
  require longer.parameters == shorter.parameters and longer.result == shorter.result
  require shorter.trailing.is_prefix_of(longer.trailing)
  require follows_convention(first, first_result, shorter, convention)
  require follows_convention(second, second_result, longer, convention)
  claim first_result.travels_like(second_result) and first.size <= second.size
  claim every index, argument in first { argument.travels_like(second[index]) }

  spec fewer = argument_needs(shorter, convention)
  spec more = argument_needs(longer, convention)
  if returns_in_registers(shorter.result, convention) {
    same_needs_have_same_places(fewer, first, more, second, argument_rules(convention))
  } else {
    spec address = [hidden_result_need(convention)]
    same_needs_have_same_places(
      address + fewer,
      [among_arguments(first_result, convention)] + first,
      address + more,
      [among_arguments(second_result, convention)] + second,
      argument_rules(convention),
    )
  }
}
