// Why a Demand needn't list the banks of all of its pieces.

part of placing

proof fn counts_grow(banks: [Bank], shorter: Int) {
  require 0 <= shorter <= banks.size
  claim banks[..shorter].count(bank => bank == :integer) <= banks.count(bank => bank == :integer)
  claim banks[..shorter].count(bank => bank == :float) <= banks.count(bank => bank == :float)
}

proof fn each_piece_has_one_bank(banks: [Bank]) {
  claim banks.count(bank => bank == :integer) + banks.count(bank => bank == :float) == banks.size
}

// The longest run ends at the first piece that finds no register.
proof fn run_ends_at(taken: Taken, banks: [Bank], end: Int, pool: Registers) {
  require 0 <= end <= banks.size and taken.leaves_room_for(banks[..end], pool)
  require end == banks.size or not taken.leaves_room_for(banks[..end + 1], pool)
  decreases banks.size
  claim taken.longest_run(banks, pool) == end
  claim taken.leaves_room_for(banks, pool) == (end == banks.size)

  if end < banks.size {
    counts_grow(banks, end + 1)
    spec shorter = banks[..banks.size - 1]
    prove shorter[..end] == banks[..end]
    prove end == shorter.size or shorter[..end + 1] == banks[..end + 1]
    run_ends_at(taken, shorter, end, pool)
  } else {
    prove banks[..end] == banks
  }
}
