// A slow and plain version of the rules, which works a byte at a time and calls none of the
// package's code.
import argplan {
  Bank, Convention, FloatCopy, FloatSize, Machine, Placement, Register, Registers, Signature, Span,
  Trailing, Type,
}

pub type Byte = padding | integer | float

pub fn bytes_of(type: Type, word_size: Size) -> List<Byte> {
  match type {
    :i8 | :u8 => List.filled(1, Byte.integer)
    :i16 | :u16 => List.filled(2, Byte.integer)
    :i32 | :u32 => List.filled(4, Byte.integer)
    :i64 | :u64 => List.filled(8, Byte.integer)
    :pointer => List.filled(word_size, Byte.integer)
    :f32 => List.filled(4, Byte.float)
    :f64 => List.filled(8, Byte.float)
    :array(item, count) => bytes_of(item, word_size).repeat(count)
    :record(fields) => {
      var bytes = List<Byte>()
      for field in fields {
        while bytes.size % alignment_of(field, word_size) != 0 { bytes.push(:padding) }
        bytes.extend(bytes_of(field, word_size))
      }

      while bytes.size % alignment_of(type, word_size) != 0 { bytes.push(:padding) }
      bytes
    }
  }
}

fn alignment_of(type: Type, word_size: Size) -> Int {
  match type {
    :array(item, _) => alignment_of(item, word_size)
    :record(fields) => fields.map(field => alignment_of(field, word_size)).max() else 1
    else => min(bytes_of(type, word_size).size, word_size)
  }
}

fn is_record(type: Type) -> Bool { type is :record(_) | :array(_, _) }

fn scalars_of(type: Type) -> List<Type> {
  match type {
    :array(item, count) => scalars_of(item).repeat(count)
    :record(fields) => fields.flat_map(field => scalars_of(field))
    else => [type]
  }
}

// It's none unless the type travels as a float record.
fn float_size_of(type: Type, convention: Convention) -> FloatSize? {
  if not convention.float_records or convention.floats_as_integers or not is_record(type) {
    return none
  }

  scalars = scalars_of(type)
  if scalars.size is not 1..=4 or bytes_of(type, convention.word_size).has(:padding) { return none }
  if scalars.all(scalar => scalar == :f32) { return 4 }
  if scalars.all(scalar => scalar == :f64) and convention.word_size == 8 { 8 } else { none }
}

fn is_large(type: Type, convention: Convention) -> Bool {
  if not is_record(type) or float_size_of(type, convention) is not none { return false }
  size = bytes_of(type, convention.word_size).size
  size > convention.largest_direct_record or (convention.exact_sizes and u64(size).count_ones() > 1)
}

fn pieces_of(type: Type, convention: Convention) -> List<Bank> {
  if float_size_of(type, convention) is not none { return scalars_of(type).map(_ => Bank.float) }
  bytes_of(type, convention.word_size).chunks(convention.word_size).map(piece => {
    if convention.records_as_integers and is_record(type) { return Bank.integer }
    if convention.floats_as_integers or piece.has(:integer) { Bank.integer } else { Bank.float }
  })
}

// Registers that are used up together.
type Slot = List<Register>

fn slots_of(pool: Registers, are_shared: Bool) -> List<Slot> {
  integers = pool.integers.map(number => Register { bank: :integer, number })
  floats = pool.floats.map(number => Register { bank: :float, number })
  if are_shared {
    return List<Slot>.filled_by(integers.size, at => [integers[at], floats[at]])
  }

  (integers + floats).map(register => List.filled(1, register))
}

// The free registers that the pieces would take, up to the first piece that finds none.
fn leading_registers(pieces: [Bank], free: [Slot]) -> List<Register> {
  var taken = List<Register>()
  for bank in pieces {
    left = free.filter(slot => not slot.any(each => taken.has(each))).flatten()
    taken.push(left.first_where(each => each.bank == bank) else break)
  }

  taken
}

// A value that's placed among the arguments, and the convention that it travels by.
data Value {
  type: Type,
  convention: Convention,
  by_address: Bool,
  stays_on_stack: Bool = false,
  own_register: Size? = none,
}

fn argument(type: Type, convention: Convention, rule: Trailing) -> Value {
  own = Convention {
    ..convention,
    floats_as_integers: convention.floats_as_integers or rule == :as_integers,
  }

  Value {
    type,
    convention: own,
    by_address: is_large(type, own) and not own.large_on_stack,
    stays_on_stack: (is_large(type, own) and own.large_on_stack) or rule == :on_stack,
  }
}

pub fn plan(convention: Convention, signature: Signature) -> (List<Placement>, Placement) {
  arguments = signature.parameters.map(type => argument(type, convention, :like_fixed))
    + signature.trailing.map(type => argument(type, convention, convention.trailing))
  if result_in_registers(signature.result, convention) is some(result) {
    return (placements(arguments, convention), result)
  }

  hidden = Value {
    type: signature.result,
    convention,
    by_address: true,
    own_register: convention.result_address_register,
  }

  all = placements([hidden] + arguments, convention)
  (copy all[1..], all[0])
}

fn result_in_registers(type: Type, convention: Convention) -> Placement? {
  pieces = pieces_of(type, convention)
  registers = leading_registers(pieces, slots_of(convention.result_registers, are_shared: false))
  if registers.size < pieces.size or is_large(type, convention) { return none }
  float_size = float_size_of(type, convention)
  Placement { registers, stack: Span { offset: 0, size: 0 }, float_size }
}

// Each value takes its place in turn, and then each that goes by address takes its buffer.
fn placements(values: [Value], convention: Convention) -> List<Placement> {
  var free = slots_of(convention.argument_registers, convention.shared_positions)
  var stack: Size = convention.reserved_stack_bytes.round_up(convention.word_size)
  var out = values.map(value => take_place(value, edit free, edit stack))
  for index, value in values {
    if value.by_address {
      out[index].buffer = take_buffer(value.type, convention, edit stack)
    }
  }

  out
}

fn take_place(value: Value, edit free: List<Slot>, edit stack: Size) -> Placement {
  no_bytes = Span { offset: stack, size: 0 }
  if value.own_register is some(number) {
    return Placement { registers: [Register { bank: :integer, number }], stack: no_bytes }
  }

  convention = value.convention
  sent: Type = if value.by_address { :pointer } else { value.type }
  registers = if value.stays_on_stack { [] } else { take_registers(sent, convention, edit free) }
  float_size = float_size_of(sent, convention)
  if float_size is not none and not registers.is_empty() {
    return Placement { registers, stack: no_bytes, float_size }
  }

  words = bytes_of(sent, convention.word_size).chunks(convention.word_size).count()
  span = Span { offset: stack, size: (words - registers.size) * convention.word_size }
  stack += span.size
  Placement { registers, stack: span }
}

fn take_registers(type: Type, convention: Convention, edit free: List<Slot>) -> List<Register> {
  pieces = pieces_of(type, convention)
  var registers = leading_registers(pieces, free)
  if pieces.get(registers.size) is some(short_bank) {
    if not convention.backfills {
      free.retain(slot => slot.all(each => each.bank != short_bank))
    }

    if not convention.splits or float_size_of(type, convention) is not none { registers = [] }
  }

  free.retain(slot => not slot.any(each => registers.has(each)))
  registers
}

fn take_buffer(type: Type, convention: Convention, edit stack: Size) -> Span {
  while stack % convention.buffer_alignment != 0 { stack += 1 }
  buffer = Span { offset: stack, size: bytes_of(type, convention.word_size).size }
  stack += buffer.size.round_up(convention.word_size)
  buffer
}

pub fn float_copies(convention: Convention, signature: Signature) -> List<FloatCopy> {
  if not convention.copies_trailing_floats { return [] }
  (arguments, _) = plan(convention, signature)
  taken = arguments.flat_map(argument => argument.registers)
  pool = convention.argument_registers
  var copies = List<FloatCopy>()
  for argument, type in signature.parameters + signature.trailing {
    if argument < signature.parameters.size or is_record(type) { continue }
    bytes = bytes_of(type, convention.word_size)
    if bytes.has(:integer) or bytes.size > convention.word_size { continue }
    for position, from in pool.integers {
      to = pool.floats.get(position) else break
      if arguments[argument].registers.has(Register { bank: :integer, number: from })
          and not taken.has(Register { bank: :float, number: to }) {
        copies.push(FloatCopy { argument, from, to })
      }
    }
  }

  copies
}

// Puts one value in its place, in a machine whose stack pointer is at the call's frame.
pub fn put(type: Type, value: [u8], placement: Placement, word_size: Size, edit machine: Machine) {
  if placement.buffer is some(buffer) {
    for at, byte in value {
      machine.memory[machine.stack_pointer + buffer.offset + at] = byte
    }

    return put_address(placement, word_size, edit machine)
  }

  if placement.float_size is some(size) { return put_pieces(value, placement, size, edit machine) }

  is_negative = type is :i8 | :i16 | :i32 | :i64 and value[value.size - 1] >= 0x80
  var bytes = copy value
  while bytes.size % word_size != 0 {
    bytes.push(if is_negative { 0xff } else { 0 })
  }

  put_pieces(bytes, placement, word_size, edit machine)
}

pub fn put_address(placement: Placement, word_size: Size, edit machine: Machine) {
  buffer = placement.buffer else panic("not passed by address")
  address = u64(machine.stack_pointer + buffer.offset)
  put_pieces(address.le_bytes()[..word_size], placement, word_size, edit machine)
}

pub fn put_float_count(convention: Convention, arguments: [Placement], edit machine: Machine) {
  number = convention.float_count_register else return
  taken = arguments.flat_map(argument => argument.registers)
  machine.integers[number] = u64(
    convention.argument_registers.floats.count(float => taken.has(Register {
      bank: :float,
      number: float,
    }))
  )
}

pub fn put_copy(value: [u8], to: Size, edit machine: Machine) {
  place = Placement {
    registers: [Register { bank: :float, number: to }],
    stack: Span { offset: 0, size: 0 },
  }

  put_pieces(value, place, value.size, edit machine)
}

pub fn hand_back(convention: Convention, result: Placement, edit machine: Machine) {
  if convention.hands_back_address and result.buffer is some(buffer) {
    first = convention.result_registers.integers[0]
    machine.integers[first] = u64(machine.stack_pointer + buffer.offset)
  }
}

// Each register takes the next `piece_size` bytes, with zeros above, and the stack takes the rest.
fn put_pieces(bytes: [u8], placement: Placement, piece_size: Size, edit machine: Machine) {
  for piece, register in placement.registers {
    var word = u64(0)
    for at in 0..piece_size { word |= u64(bytes[piece * piece_size + at]) << (8 * at) }
    match register.bank {
      :integer => machine.integers[register.number] = word
      :float => machine.floats[register.number] = word
    }
  }

  for at, byte in bytes[placement.registers.size * piece_size..] {
    machine.memory[machine.stack_pointer + placement.stack.offset + at] = byte
  }
}
