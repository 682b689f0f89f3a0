// Why a Demand needn't list the banks of all of its pieces.

part of placing

// The longest run ends at the first piece that finds no register.
proof fn run_ends_at(taken: Taken, banks: [Bank], end: Int, rules: Rules) {
  require 0 <= end <= banks.size and taken.leaves_room_for(banks[..end], rules)
  require end == banks.size or not taken.leaves_room_for(banks[..end + 1], rules)
  decreases banks.size
  claim taken.longest_run(banks, rules) == end
  claim taken.leaves_room_for(banks, rules) == (end == banks.size)

  if end < banks.size {
    spec shorter = banks[..banks.size - 1]
    run_ends_at(taken, shorter, end, rules)
  }
}

proof fn later_pieces_dont_matter(taken: Taken, banks: [Bank], listed: Int, rules: Rules) {
  require 0 < listed <= banks.size and not taken.leaves_room_for(banks[..listed], rules)
  decreases banks.size
  claim not taken.leaves_room_for(banks, rules)
  claim taken.longest_run(banks, rules) == taken.longest_run(banks[..listed], rules)
  claim taken.longest_run(banks, rules) < listed

  if listed < banks.size {
    spec shorter = banks[..banks.size - 1]
    later_pieces_dont_matter(taken, shorter, listed, rules)
  }
}

internal proof fn demand_is_placed_as_its_need(
  demand: Demand,
  need: Need,
  placement: Placement,
  taken: Taken,
  rules: Rules,
) {
  require demand.stands_for(need, rules.registers) and taken.integers >= 0 and taken.floats >= 0
  require demand.need().is_placed_at(placement, taken, rules)
  claim need.is_placed_at(placement, taken, rules)
  claim taken.after(need, rules) == taken.after(demand.need(), rules)

  if demand.banks.size < need.banks.size {
    // It lists more pieces than there are registers, so a bank runs out among those that it lists.
    prove not taken.leaves_room_for(demand.banks, rules)
    later_pieces_dont_matter(taken, need.banks, demand.banks.size, rules)
  }
}

proof fn demands_take_as_their_needs(
  demands: [Demand],
  needs: [Need],
  placements: [Placement],
  count: Int,
  start: Taken,
  rules: Rules,
) {
  require 0 <= count <= demands.size and demands.size == needs.size
  require every index, demand in demands { demand.stands_for(needs[index], rules.registers) }
  require start.integers >= 0 and start.floats >= 0
  require are_placed_at(demands.map(demand => demand.need()), placements, start, rules)
  decreases count
  claim taken_before(needs, count, start, rules)
    == taken_before(demands.map(demand => demand.need()), count, start, rules)
  claim taken_before(needs, count, start, rules).integers >= 0
    and taken_before(needs, count, start, rules).floats >= 0

  if count > 0 {
    spec last = count - 1
    demands_take_as_their_needs(demands, needs, placements, last, start, rules)
    demand_is_placed_as_its_need(
      demands[last],
      needs[last],
      placements[last],
      taken_before(needs, last, start, rules),
      rules,
    )
  }
}

internal proof fn demands_are_placed_as_their_needs(
  demands: [Demand],
  needs: [Need],
  placements: [Placement],
  start: Taken,
  rules: Rules,
) {
  require demands.size == needs.size
  require every index, demand in demands { demand.stands_for(needs[index], rules.registers) }
  require start.integers >= 0 and start.floats >= 0
  require are_placed_at(demands.map(demand => demand.need()), placements, start, rules)
  claim are_placed_at(needs, placements, start, rules)

  prove every index, placement in placements {
    needs[index].is_placed_at(placement, taken_before(needs, index, start, rules), rules)
  } by {
    demands_take_as_their_needs(demands, needs, placements, index, start, rules)
    demand_is_placed_as_its_need(
      demands[index],
      needs[index],
      placement,
      taken_before(needs, index, start, rules),
      rules,
    )
  }
}
