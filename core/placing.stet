// Hands out registers and stack bytes. It knows nothing of types, only of word-sized pieces.

import ./layouts { TooLarge, WordSize, addressable }

pub type Bank = integer | float
pub data Register { bank: Bank, number: Size }

// The numbers of the registers that may be used, in the order they're handed out.
pub data Registers { integers: List<Size> = [], floats: List<Size> = [] }

// Bytes of the stack. The offset counts up from the stack pointer at the call.
pub data Span { offset: Size, size: Size }

// Where one value travels. Its leading pieces are in `registers`, one in each, and the rest are in
// `stack`, whose size is 0 if there are none. If it has a `buffer`, the value lies there, and what
// travels is the buffer's address.
pub data Placement { registers: List<Register>, stack: Span, buffer: Span? = none }

Register is Shown {
  fn text(self) -> Text {
    match @bank {
      :integer => "r{@number}"
      :float => "f{@number}"
    }
  }
}

Span is Shown {
  fn text(self) -> Text { "stack[{@offset}..{@offset + @size}]" }
}

Placement is Shown {
  fn text(self) -> Text {
    var parts = @registers.map(register => "{register}")
    if @stack.size > 0 { parts.push("{@stack}") }
    places: Text = if parts.is_empty() { "nowhere" } else { parts.join(", ") }
    if @buffer is some(buffer) { "{buffer}, by its address in {places}" } else { places }
  }
}

// What one value needs. `banks` has the bank of each leading piece that may go in a register.
// For an address, `buffer_size` is the size of the value that it points to.
pub data Demand { size: Size, banks: List<Bank>, buffer_size: Size? = none }

pub data Rules {
  word_size: WordSize,
  registers: Registers,
  splits: Bool = false,
  backfills: Bool = true,
  reserved_stack_bytes: Size = 0,
}

// What a call has used so far. Registers go in order, so a count says which ones those are.
data Used { integers: Size, floats: Size, stack: Size }

// `stack_size` is where the last value on the stack ends. The buffers lie between there and `size`.
pub data Frame { placements: List<Placement>, stack_size: Size, size: Size }

pub fn place_all(demands: [Demand], rules: Rules) -> Frame fails TooLarge {
  start = addressable(rules.reserved_stack_bytes.round_up(rules.word_size), rules.word_size)
  var used = Used { integers: 0, floats: 0, stack: start }, placements = List<Placement>()
  for demand in demands { placements.push(place(demand, rules, edit used)) }

  var end = used.stack
  for index, demand in demands {
    size = demand.buffer_size else continue
    placements[index].buffer = Span { offset: end, size }
    end = addressable(end + size.round_up(rules.word_size), rules.word_size)
  }

  Frame { placements, stack_size: used.stack, size: end }
}

fn place(demand: Demand, rules: Rules, edit used: Used) -> Placement fails TooLarge {
  pool = rules.registers
  var registers = List<Register>(), trial = used
  for bank in demand.banks { registers.push(trial.take_register(bank, pool) else break) }

  size = demand.size.round_up(rules.word_size)
  exhausted = demand.banks.get(registers.size)
  if rules.splits or registers.size * rules.word_size == size {
    used = trial
  } else {
    registers.clear()
  }

  if not rules.backfills and exhausted is some(bank) { used.close(bank, pool) }

  stack = Span { offset: used.stack, size: size - registers.size * rules.word_size }
  used.stack = addressable(stack.offset + stack.size, rules.word_size)
  Placement { registers, stack }
}

fn Used.take_register(edit self, bank: Bank, pool: Registers) -> Register? {
  match bank {
    :integer => {
      number = try pool.integers.get(@integers)
      @integers += 1
      Register { bank, number }
    }
    :float => {
      number = try pool.floats.get(@floats)
      @floats += 1
      Register { bank, number }
    }
  }
}

fn Used.close(edit self, bank: Bank, pool: Registers) {
  match bank {
    :integer => @integers = pool.integers.size
    :float => @floats = pool.floats.size
  }
}
