// Hands out registers and stack bytes. It knows nothing of types, only of pieces.

part proofs/placing

import ./layouts { FloatSize, TooLarge, WordSize, addressable, rounded_up }
import ./placing_rules { Need, Taken, are_placed_at, nothing_taken, taken_before, used_by }

pub type Bank = integer | float
pub data Register { bank: Bank, number: Size }

// The numbers of the registers that may be used, in the order they're handed out.
pub data Registers { integers: List<Size> = [], floats: List<Size> = [] }

// Bytes of the stack. The offset counts up from the stack pointer at the call.
pub data Span { offset: Size, size: Size }

// Where one value travels. Its leading pieces are in `registers`, one in each, and the rest are in
// `stack`, whose size is 0 if there are none. If it has a `buffer`, the value lies there, and what
// travels is the buffer's address.
pub data Placement {
  registers: List<Register>,
  stack: Span,
  buffer: Span? = none,
  // For a float record in registers, register `n` carries this many bytes, from byte
  // `n * float_size` on, with zeros above them. If it's none, each piece is a word.
  float_size: FloatSize? = none,
}

Register is Shown {
  fn text(self) -> Text {
    match @bank {
      :integer => "r{@number}"
      :float => "f{@number}"
    }
  }
}

Span is Shown {
  fn text(self) -> Text { "stack[{@offset}..{@offset + @size}]" }
}

Placement is Shown {
  fn text(self) -> Text {
    var parts = @registers.map(register => "{register}")
    if @stack.size > 0 { parts.push("{@stack}") }
    places: Text = if parts.is_empty() { "nowhere" } else { parts.join(", ") }
    if @buffer is some(buffer) { "{buffer}, by its address in {places}" } else { places }
  }
}

// What one value needs. `banks` has the bank of each leading piece that may go in a register.
// For an address, `buffer_size` is the size of the value that it points to. A float record's pieces
// are of `float_size` bytes, and any other value's are words.
pub data Demand {
  size: Size,
  banks: List<Bank>,
  buffer_size: Size? = none,
  float_size: FloatSize? = none,
}

pub data Rules {
  word_size: WordSize,
  registers: Registers,
  splits: Bool = false,
  backfills: Bool = true,
  shared_positions: Bool = false,
  reserved_stack_bytes: Size = 0,
  buffer_alignment: Size = 1,
}

// What a call has used so far. Registers go in order, so a count says which ones those are.
pub data Used { integers: Size, floats: Size, stack: Size }

// At first, a call has used only its reserved bytes.
pub fn Used.new(rules: Rules) -> Used fails TooLarge {
  claim if succeeds { result.taken() == nothing_taken(rules) }

  stack = addressable(rules.reserved_stack_bytes.round_up(rules.word_size), rules.word_size)
  Used { integers: 0, floats: 0, stack }
}

// Gives each value the next registers and stack bytes. Buffers come later, since they lie above all
// of those bytes.
pub fn place_all(demands: [Demand], rules: Rules, edit used: Used) -> List<Placement>
    fails TooLarge {
  spec start = old used
  spec needs = demands.map(demand => demand.need())

  proved require rules.are_sound() and used.is_within(rules)
  proved require every demand in demands { demand.is_sound(rules.word_size) }

  claim if succeeds {
    result.size == demands.size and are_apart(result) and start.stack <= used.stack
  }

  claim if succeeds {
    every index, placement in result {
      placement.meets(demands[index], rules)
        and placement.buffer is none
        and placement.lies_within(start.stack, used.stack)
        and every register in placement.registers { not start.has(register, rules.registers) }
    }
  }

  // Each value gets just the registers and stack bytes that the rules say.
  claim if succeeds { are_placed_at(needs, result, start.taken(), rules) }

  var placements = List<Placement>()
  for done, demand in demands {
    invariant placements.size == done and start.stack <= used.stack and used.is_within(rules)
    invariant start.integers <= used.integers and start.floats <= used.floats

    // All that's been placed is in `used`, and `place` only gives out what isn't.
    invariant every index, placement in placements {
      placement.meets(demands[index], rules)
        and placement.buffer is none
        and placement.lies_within(start.stack, used.stack)
        and every register in placement.registers {
          used.has(register, rules.registers) and not start.has(register, rules.registers)
        }
    }

    invariant used.taken() == taken_before(needs, done, start.taken(), rules)

    placements.push(place(demand, rules, edit used))
  }

  placements
}

// Gives a buffer to each value that goes by address, in order.
pub fn add_buffers(edit placements: [Placement], demands: [Demand], rules: Rules, edit used: Used)
    fails TooLarge {
  spec direct = old placements
  spec start = old used.stack

  proved require rules.buffer_alignment > 0 and placements.size == demands.size
  proved require are_apart(placements)
  proved require every placement in placements {
    placement.buffer is none and placement.stack.end() <= used.stack
  }

  claim if succeeds { are_apart(placements) and start <= used.stack }
  claim if succeeds {
    every at, placement in placements {
      placement.adds_buffer(direct[at], demands[at].buffer_size, start, used.stack)
        and placement.aligns_buffer(rules.buffer_alignment)
    }
  }

  for index, demand in demands {
    invariant placements.size == direct.size and start <= used.stack
    invariant every at, placement in placements {
      placement.adds_buffer(
        direct[at],
        if at < index { demands[at].buffer_size } else { none },
        start,
        used.stack,
      ) and placement.aligns_buffer(rules.buffer_alignment)
    }

    // Each buffer begins after the earlier ones end.
    invariant every at in 0..placements.size {
      every earlier in 0..at {
        if placements[at].buffer is some(a) and placements[earlier].buffer is some(b) {
          b.end() <= a.offset
        }
      }
    }

    size = demand.buffer_size else continue
    placements[index].buffer = used.take_buffer(size, rules)
  }
}

pub fn Used.take_buffer(edit self, size: Size, rules: Rules) -> Span fails TooLarge {
  proved require rules.buffer_alignment > 0
  claim if succeeds {
    result.size == size
      and result.offset % rules.buffer_alignment == 0
      and old @stack <= result.offset
      and result.end() <= @stack
  }

  offset = addressable(@stack.round_up(rules.buffer_alignment), rules.word_size)
  @stack = addressable(offset + size.round_up(rules.word_size), rules.word_size)
  Span { offset, size }
}

pub fn place(demand: Demand, rules: Rules, edit used: Used) -> Placement fails TooLarge {
  proved require rules.are_sound() and used.is_within(rules)
  proved require demand.is_sound(rules.word_size)

  claim if succeeds { result.meets(demand, rules) and result.buffer is none }
  claim if succeeds {
    result.stack.offset == old used.stack and used.stack == result.stack.end()
  }

  claim used.is_within(rules)
  claim used.integers >= old used.integers and used.floats >= old used.floats
  claim if succeeds { has_no_repeats(result.registers) }
  claim if succeeds {
    demand.need().is_placed_at(result, (old used).taken(), rules)
      and used.taken() == (old used).taken().after(demand.need(), rules)
  }

  // A value goes entirely in registers if enough are left. If not, and it can't be split, it goes
  // entirely on the stack.
  spec fits = demand.banks.size * (demand.float_size else rules.word_size) >= demand.size
    and used_by(demand.banks, :integer, rules) <= rules.registers.integers.size - old used.integers
    and used_by(demand.banks, :float, rules) <= rules.registers.floats.size - old used.floats

  claim if succeeds { (result.stack.size == 0) == fits }
  claim if succeeds and not fits and (not rules.splits or demand.float_size is not none) {
    result.registers.is_empty() and result.stack.size >= demand.size
  }

  claim if succeeds {
    every register in result.registers {
      used.has(register, rules.registers) and not (old used).has(register, rules.registers)
    }
  }

  pool = rules.registers
  var registers = List<Register>(), trial = used
  for piece, bank in demand.banks {
    invariant trial.integers == used.integers + used_by(demand.banks[..piece], :integer, rules)
    invariant trial.floats == used.floats + used_by(demand.banks[..piece], :float, rules)

    invariant registers.size == piece and trial.is_within(rules) and trial.stack == used.stack
    invariant every at, register in registers {
      register.bank == demand.banks[at]
        and used.taken().plus(demand.banks[..at], rules).has_next(register, pool)
    }

    registers.push(trial.take_register(bank, pool) else break)
    if rules.shared_positions { trial.share_positions() }
  }

  prove trial.taken() == used.taken().plus(demand.banks[..registers.size], rules)
  proof run_ends_at(used.taken(), demand.banks, registers.size, rules)
  size = demand.size.round_up(rules.word_size)
  prove size == rounded_up(demand.size, rules.word_size)
  has_all = registers.size * (demand.float_size else rules.word_size) >= demand.size
  prove has_all == demand.need().fits(used.taken(), rules)
  exhausted = demand.banks.get(registers.size)
  if has_all or (rules.splits and demand.float_size is none) {
    used = trial
  } else {
    registers.clear()
  }

  if not rules.backfills and exhausted is some(bank) {
    used.close(bank, pool)
    if rules.shared_positions { used.share_positions() }
  }

  on_stack = if has_all { 0 } else { size - registers.size * rules.word_size }
  stack = Span { offset: used.stack, size: on_stack }
  used.stack = addressable(stack.offset + stack.size, rules.word_size)
  Placement { registers, stack, float_size: if has_all { demand.float_size } else { none } }
}

fn Used.take_register(edit self, bank: Bank, pool: Registers) -> Register? {
  match bank {
    :integer => {
      number = try pool.integers.get(@integers)
      @integers += 1
      Register { bank, number }
    }
    :float => {
      number = try pool.floats.get(@floats)
      @floats += 1
      Register { bank, number }
    }
  }
}

fn Used.close(edit self, bank: Bank, pool: Registers) {
  match bank {
    :integer => @integers = pool.integers.size
    :float => @floats = pool.floats.size
  }
}

// Each bank loses the positions that the other has used.
fn Used.share_positions(edit self) {
  @integers = max(@integers, @floats)
  @floats = @integers
}

// The claims above are written in terms of these definitions.

// No register and no byte of the stack is used twice.
internal spec fn are_apart(placements: [Placement]) -> Bool {
  (every placement in placements { placement.is_apart_from_itself() })
    and every at in 0..placements.size {
      every earlier in 0..at { placements[at].is_apart_from(placements[earlier]) }
    }
}

internal spec fn Placement.is_apart_from(self, other: Placement) -> Bool {
  (every register in @registers { not other.registers.has(register) })
    and @stack.misses(other.stack)
    and @stack.misses(other.buffer)
    and if @buffer is some(buffer) { buffer.misses(other.stack) and buffer.misses(other.buffer) }
}

internal spec fn Placement.is_apart_from_itself(self) -> Bool {
  has_no_repeats(@registers) and @stack.misses(@buffer)
}

spec fn Span.misses(self, other: Span?) -> Bool {
  if other is some(span) { @end() <= span.offset or span.end() <= @offset }
}

internal spec fn Span.end(self) -> Int { @offset + @size }

internal spec fn Placement.lies_within(self, low: Int, high: Int) -> Bool {
  low <= @stack.offset
    and @stack.end() <= high
    and if @buffer is some(buffer) { low <= buffer.offset and buffer.end() <= high }
}

// It's `direct`, with a buffer of that size, if there's one, that lies within low..high.
internal spec fn Placement.adds_buffer(
  self,
  direct: Placement,
  size: Size?,
  low: Int,
  high: Int,
) -> Bool {
  @registers == direct.registers
    and @stack == direct.stack
    and @float_size == direct.float_size
    and @buffer?.size == size
    and if @buffer is some(buffer) { low <= buffer.offset and buffer.end() <= high }
}

internal spec fn Placement.aligns_buffer(self, alignment: Int) -> Bool {
  if @buffer is some(buffer) { alignment > 0 and buffer.offset % alignment == 0 }
}

// It doesn't use that integer register, if one is named.
internal spec fn Placement.leaves_free(self, number: Size?) -> Bool {
  every register in @registers { register.bank != :integer or number != register.number }
}

internal spec fn Placement.travels_like(self, other: Placement) -> Bool {
  @registers == other.registers
    and @stack == other.stack
    and @float_size == other.float_size
    and (@buffer is none) == (other.buffer is none)
}

internal spec fn Placement.is_split(self) -> Bool { @registers.size > 0 and @stack.size > 0 }

// Its registers and stack bytes hold that many bytes, rounded up to whole words. Or else its
// float registers hold exactly that many, a float in each.
internal spec fn Placement.carries(self, size: Int, word_size: WordSize) -> Bool {
  match @float_size {
    none => @registers.size * word_size + @stack.size == rounded_up(size, word_size)
    some(float_size) => float_size <= word_size
      and @registers.size * float_size == size
      and @stack.size == 0
      and every register in @registers { register.bank == :float }
  }
}

// It has room for a value of that size, or for its address and a copy of it.
internal spec fn Placement.holds(self, size: Int, word_size: WordSize) -> Bool {
  match @buffer {
    some(buffer) => buffer.size == size
      and size > 0
      and @float_size is none
      and @carries(word_size, word_size)
      and every register in @registers { register.bank == :integer }
    none => @carries(size, word_size)
  }
}

internal spec fn Placement.meets(self, demand: Demand, rules: Rules) -> Bool {
  @carries(demand.size, rules.word_size)
    and (rules.splits or not @is_split())
    and (@float_size is none or @float_size == demand.float_size)
    and every register in @registers {
      demand.banks.has(register.bank) and rules.registers.has(register)
    }
}

internal spec fn Demand.need(self) -> Need {
  Need { size: @size, banks: @banks, float_size: @float_size }
}

// It's the need, but may leave out the banks of pieces that are beyond the last register.
internal spec fn Demand.stands_for(self, need: Need, pool: Registers) -> Bool {
  @size == need.size
    and @float_size == need.float_size
    and @banks.size <= need.banks.size
    and (every piece, bank in @banks { bank == need.banks[piece] })
    and (@banks.size == need.banks.size or @banks.size > pool.integers.size + pool.floats.size)
}

internal spec fn Used.taken(self) -> Taken {
  Taken { integers: @integers, floats: @floats, stack: @stack }
}

// It has no more banks than pieces.
internal spec fn Demand.is_sound(self, word_size: Int) -> Bool {
  match @float_size {
    none => @banks.size * word_size < @size + word_size
    some(float_size) => float_size <= word_size
      and @size > 0
      and (@banks.is_empty() or @banks.size * float_size == @size)
      and not @banks.has(:integer)
  }
}

// It asks for room for a value of that size, or for its address and a copy of it.
internal spec fn Demand.is_for(self, size: Int, word_size: Int) -> Bool {
  @is_sound(word_size) and match @buffer_size {
    some(buffer_size) => buffer_size == size
      and size > 0
      and @float_size is none
      and @size == word_size
      and not @banks.has(:float)
    none => @size == size
  }
}

spec fn Registers.has(self, register: Register) -> Bool {
  match register.bank {
    :integer => @integers.has(register.number)
    :float => @floats.has(register.number)
  }
}

internal spec fn Registers.are_distinct(self) -> Bool {
  has_no_repeats(@integers) and has_no_repeats(@floats)
}

internal spec fn has_no_repeats<T: Exact + Equal>(items: [T]) -> Bool {
  every at in 0..items.size {
    every earlier in 0..at { items[earlier] != items[at] }
  }
}

internal spec fn Rules.are_sound(self) -> Bool {
  @registers.are_distinct()
    and @buffer_alignment > 0
    and if @shared_positions { @registers.integers.size == @registers.floats.size }
}

internal spec fn Used.is_within(self, rules: Rules) -> Bool {
  @integers <= rules.registers.integers.size
    and @floats <= rules.registers.floats.size
    and if rules.shared_positions { @integers == @floats }
}

internal spec fn Used.has(self, register: Register, pool: Registers) -> Bool {
  match register.bank {
    :integer => any at in 0..min(@integers, pool.integers.size) {
      pool.integers[at] == register.number
    }
    :float => any at in 0..min(@floats, pool.floats.size) { pool.floats[at] == register.number }
  }
}
