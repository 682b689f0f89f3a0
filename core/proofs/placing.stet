// Why a Demand needn't list the banks of all of its pieces.

part of placing

proof fn counts_grow(banks: [Bank], shorter: Int) {
  require 0 <= shorter <= banks.size
  claim banks[..shorter].count(bank => bank == :integer) <= banks.count(bank => bank == :integer)
  claim banks[..shorter].count(bank => bank == :float) <= banks.count(bank => bank == :float)
}

proof fn each_piece_has_one_bank(banks: [Bank]) {
  claim banks.count(bank => bank == :integer) + banks.count(bank => bank == :float) == banks.size
}

// The longest run ends at the first piece that finds no register.
proof fn run_ends_at(taken: Taken, banks: [Bank], end: Int, pool: Registers) {
  require 0 <= end <= banks.size and taken.leaves_room_for(banks[..end], pool)
  require end == banks.size or not taken.leaves_room_for(banks[..end + 1], pool)
  decreases banks.size
  claim taken.longest_run(banks, pool) == end
  claim taken.leaves_room_for(banks, pool) == (end == banks.size)

  if end < banks.size {
    counts_grow(banks, end + 1)
    spec shorter = banks[..banks.size - 1]
    prove shorter[..end] == banks[..end]
    prove end == shorter.size or shorter[..end + 1] == banks[..end + 1]
    run_ends_at(taken, shorter, end, pool)
  } else {
    prove banks[..end] == banks
  }
}

proof fn later_pieces_dont_matter(taken: Taken, banks: [Bank], listed: Int, pool: Registers) {
  require 0 < listed <= banks.size and not taken.leaves_room_for(banks[..listed], pool)
  decreases banks.size
  claim not taken.leaves_room_for(banks, pool)
  claim taken.longest_run(banks, pool) == taken.longest_run(banks[..listed], pool)
  claim taken.longest_run(banks, pool) < listed

  counts_grow(banks, listed)
  if listed < banks.size {
    spec shorter = banks[..banks.size - 1]
    prove shorter[..listed] == banks[..listed]
    later_pieces_dont_matter(taken, shorter, listed, pool)
  } else {
    prove banks[..listed] == banks
  }
}

proof fn demand_is_placed_as_its_need(
  demand: Demand,
  need: Need,
  placement: Placement,
  taken: Taken,
  rules: Rules,
) {
  require demand.stands_for(need, rules.registers) and taken.integers >= 0 and taken.floats >= 0
  require demand.need().is_placed_at(placement, taken, rules)
  claim need.is_placed_at(placement, taken, rules)
  claim taken.after(need, rules) == taken.after(demand.need(), rules)

  prove demand.banks == need.banks[..demand.banks.size]

  if demand.banks.size < need.banks.size {
    each_piece_has_one_bank(demand.banks)
    later_pieces_dont_matter(taken, need.banks, demand.banks.size, rules.registers)
    prove need.pieces_in_registers(taken, rules) == demand.need().pieces_in_registers(taken, rules)
    prove every piece in 0..demand.banks.size + 1 { demand.banks[..piece] == need.banks[..piece] }
  } else {
    prove demand.need() == need
  }
}

proof fn demands_take_as_their_needs(
  demands: [Demand],
  needs: [Need],
  placements: [Placement],
  count: Int,
  rules: Rules,
) {
  require 0 <= count <= demands.size and demands.size == needs.size
  require every index, demand in demands { demand.stands_for(needs[index], rules.registers) }
  require are_placed_at(demands.map(demand => demand.need()), placements, rules)
  decreases count
  claim taken_before(needs, count, rules)
    == taken_before(demands.map(demand => demand.need()), count, rules)
  claim taken_before(needs, count, rules).integers >= 0
    and taken_before(needs, count, rules).floats >= 0

  if count > 0 {
    spec last = count - 1
    demands_take_as_their_needs(demands, needs, placements, last, rules)
    demand_is_placed_as_its_need(
      demands[last],
      needs[last],
      placements[last],
      taken_before(needs, last, rules),
      rules,
    )
  }
}

internal proof fn demands_are_placed_as_their_needs(
  demands: [Demand],
  needs: [Need],
  placements: [Placement],
  rules: Rules,
) {
  require demands.size == needs.size
  require every index, demand in demands { demand.stands_for(needs[index], rules.registers) }
  require are_placed_at(demands.map(demand => demand.need()), placements, rules)
  claim are_placed_at(needs, placements, rules)

  prove every index, placement in placements {
    needs[index].is_placed_at(placement, taken_before(needs, index, rules), rules)
  } by {
    demands_take_as_their_needs(demands, needs, placements, index, rules)
    demand_is_placed_as_its_need(
      demands[index],
      needs[index],
      placement,
      taken_before(needs, index, rules),
      rules,
    )
  }
}
