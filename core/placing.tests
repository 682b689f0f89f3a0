const rules = Rules {
  word_size: 8,
  registers: Registers { integers: [7, 6], floats: [3] },
  splits: false,
  backfills: true,
  reserved_stack_bytes: 0,
}

fn words(take banks: List<Bank>) -> Demand { Demand { size: 8 * banks.size, banks } }

// Each placement as its register numbers, and then its stack offset and size.
fn placed(demands: [Demand], chosen: Rules) -> List<(List<Int>, Int, Int)> {
  var used = Used(chosen)
  place_all(demands, chosen, edit used).map(placement => {
    numbers: List<Int> = placement.registers.map(register => Int(register.number))
    (numbers, Int(placement.stack.offset), Int(placement.stack.size))
  })
}

// The second value needs two integer registers when only one is left.
const crowded: List<Demand> = [
  words([:integer]),
  words([:integer, :integer]),
  words([:integer]),
  words([:float]),
]

test "without splitting, a value that doesn't fit goes whole on the stack" {
  expect placed(crowded, rules) == [([7], 0, 0), ([], 0, 16), ([6], 16, 0), ([3], 16, 0)]
}

test "with splitting, it takes the registers that are left" {
  expect placed(crowded, Rules { ..rules, splits: true })
    == [([7], 0, 0), ([6], 0, 8), ([], 8, 8), ([3], 16, 0)]
}

test "without backfilling, only the bank that ran out is closed" {
  expect placed(crowded, Rules { ..rules, backfills: false })
    == [([7], 0, 0), ([], 0, 16), ([], 16, 8), ([3], 24, 0)]
}

test "without backfilling, a value that's short of both banks closes the first to run out" {
  closing = Rules { ..rules, backfills: false }
  integers: List<Bank> = [:integer, :integer, :integer]
  floats: List<Bank> = [:float, :float]
  expect placed([words(integers + floats), words([:integer]), words([:float])], closing)
    == [([], 0, 40), ([], 40, 8), ([3], 48, 0)]
  expect placed([words(floats + integers), words([:integer]), words([:float])], closing)
    == [([], 0, 40), ([7], 40, 0), ([], 40, 8)]
}

test "a value that's short of one bank gives back what it took of the other" {
  demands = [words([:float]), words([:integer, :float]), words([:integer, :integer])]
  expect placed(demands, rules) == [([3], 0, 0), ([], 0, 16), ([7, 6], 16, 0)]
}

test "the stack is used in whole words, after the reserved bytes" {
  byte = Demand { size: 1, banks: [] }
  expect placed([byte, byte], Rules { ..rules, reserved_stack_bytes: 9 })
    == [([], 16, 8), ([], 24, 8)]
}

test "a stack that's larger than the address space is refused" {
  huge = Demand { size: 1 << 48, banks: [] }
  expect placed([huge, huge], rules) fails TooLarge {}
}
