// Placements, compiled to the copies that carry them out.
//
// The values are in one run of bytes, each padded to whole words, so a piece is always moved by one
// load and one store. Each kind of move has its own list, so no loop has to ask which kind is next.

part moves/compiling, moves/reading, moves/writing
part proofs/moves, proofs/reading, proofs/writing

import ./layouts { Layout, WordSize, address_space, rounded_up }
import ./machines { CallError, Machine, RegistersNeeded, is_raised }
import ./placing { Bank, Placement, Register, Span }
import ./routes {
  Route, address_route, byte_at, has_buffers, has_registers, were_received, route_of,
  routes_are_apart, were_sent,
}

// `machine_at` is a register's number or a stack offset. `mask` has the bits that belong to the
// value, and `sign` has the top one of those if it's to be extended.
data WordMove { value_at: Size, machine_at: Size, mask: u64, sign: u64 }

// An f32 of a float record, which is half of an 8-byte word but has a register of its own.
// `has_gap` says that the word's other half is the gap after the record.
data HalfMove { value_at: Size, number: Size, has_gap: Bool }

data Block { value_at: Size, stack_at: Size, size: Size }

// A value that's copied to a buffer, and the place that carries the buffer's address.
data Indirect { block: Block, carrier: Carrier }
type Carrier = register(Size) | stack(Size)

// A result that goes by address. Only that address is moved with the arguments, since it's the
// receiver that fills the buffer.
data HiddenResult { buffer_at: Size, carrier: Carrier }

// The bytes in one load or store. That's a word, or half of one for a HalfMove.
type Width = Int where it == 4 or it == 8

pub type Moves {
  pub readonly word_size: WordSize,
  integers: List<WordMove> = [],
  floats: List<WordMove> = [],
  halves: List<HalfMove> = [],
  stack_words: List<WordMove> = [],
  blocks: List<Block> = [],
  indirects: List<Indirect> = [],
  hidden_result: HiddenResult? = none,
  // Testing this takes fewer instructions than finding that `halves` is empty, as it usually is.
  has_halves: Bool = false,
  // Whether any value has stack bytes or a buffer. Most calls can skip those loops with one test.
  uses_memory: Bool = false,
  registers_needed: RegistersNeeded = RegistersNeeded {},
  pub readonly values_size: Size = 0,
  // What the moves carry out.
  pub readonly routes: ProofOnly<List<Route>> = proof_only([]),
}

// A result that goes by address is copied whole, so it needs no moves.
pub type ResultTransfer = in_registers(Moves) | in_buffer(Span)

pub inline fn Moves.check_room(self, values: [u8], machine: Machine) fails CallError {
  claim if @is_sound() { succeeds == @has_room(values, machine) }

  if values.size < @values_size { fail :too_few_bytes(@values_size) }
  machine.check_registers(@registers_needed)
}

internal spec fn Moves.has_room(self, values: [u8], machine: Machine) -> Bool {
  values.size >= @values_size and has_registers(machine, @routes)
}

// The `size` bytes at `at`, for the cost of one test. The guard on a plain slice or load would also
// test that its offset and size aren't negative. The steps are proved never to reach the panic.
pub inline fn slice_at(bytes: [u8], at: Int, size: Int) -> edit [u8] {
  if at > bytes.size - size { panic("a move reaches past the end of its bytes") }
  bytes[at..at + size]
}

inline fn low_bytes(width: Width, bits: u64) -> u64 {
  claim every at in 0..8 {
    byte_of(result, at) == if at < width { byte_of(bits, at) } else { 0 }
  }

  if width == 8 { bits } else { bits & 0xffff_ffff }
}

inline fn load(width: Width, bytes: [u8], at: Int) -> u64 {
  claim every offset in 0..8 {
    byte_of(result, offset) == if offset < width { byte_at(bytes, at + offset) } else { 0 }
  }

  if width == 8 { slice_at(bytes, at, 8).load_le64(0) } else { slice_at(bytes, at, 4).load_le32(0) }
}

inline fn store(width: Width, edit bytes: [u8], at: Int, word: u64) {
  claim every index, byte in bytes {
    byte == if at <= index < at + width { byte_of(word, index - at) } else { (old bytes)[index] }
  }

  if width == 8 {
    slice_at(edit bytes, at, 8).store_le64(0, word)
  } else {
    slice_at(edit bytes, at, 4).store_le32(0, u32(word))
  }
}
