// A slow and plain version of the rules, which works a byte at a time and calls none of the
// package's code.
import argplan {
  Bank, Convention, FloatCopy, FloatSize, Machine, Placement, Register, Registers, Signature, Span,
  Type,
}

pub type Byte = padding | integer | float

pub fn bytes_of(type: Type, word_size: Size) -> List<Byte> {
  match type {
    :i8 | :u8 => List.filled(1, Byte.integer)
    :i16 | :u16 => List.filled(2, Byte.integer)
    :i32 | :u32 => List.filled(4, Byte.integer)
    :i64 | :u64 => List.filled(8, Byte.integer)
    :pointer => List.filled(word_size, Byte.integer)
    :f32 => List.filled(4, Byte.float)
    :f64 => List.filled(8, Byte.float)
    :array(item, count) => bytes_of(item, word_size).repeat(count)
    :record(fields) => {
      var bytes = List<Byte>()
      for field in fields {
        while bytes.size % alignment_of(field, word_size) != 0 { bytes.push(:padding) }
        bytes.extend(bytes_of(field, word_size))
      }

      while bytes.size % alignment_of(type, word_size) != 0 { bytes.push(:padding) }
      bytes
    }
  }
}

fn alignment_of(type: Type, word_size: Size) -> Int {
  match type {
    :array(item, _) => alignment_of(item, word_size)
    :record(fields) => fields.map(field => alignment_of(field, word_size)).max() else 1
    else => min(bytes_of(type, word_size).size, word_size)
  }
}

fn is_record(type: Type) -> Bool { type is :record(_) | :array(_, _) }

fn scalars_of(type: Type) -> List<Type> {
  match type {
    :array(item, count) => scalars_of(item).repeat(count)
    :record(fields) => fields.flat_map(field => scalars_of(field))
    else => [type]
  }
}

// It's none unless the type travels as a float record.
fn float_size_of(type: Type, convention: Convention) -> FloatSize? {
  if not convention.float_records or convention.floats_as_integers or not is_record(type) {
    return none
  }

  scalars = scalars_of(type)
  if scalars.size is not 1..=4 or bytes_of(type, convention.word_size).has(:padding) { return none }
  if scalars.all(scalar => scalar == :f32) { return 4 }
  if scalars.all(scalar => scalar == :f64) and convention.word_size == 8 { 8 } else { none }
}

fn is_large(type: Type, convention: Convention) -> Bool {
  if not is_record(type) or float_size_of(type, convention) is not none { return false }
  size = bytes_of(type, convention.word_size).size
  size > convention.largest_direct_record or (convention.exact_sizes and u64(size).count_ones() > 1)
}

fn pieces_of(type: Type, convention: Convention) -> List<Bank> {
  if float_size_of(type, convention) is not none { return scalars_of(type).map(_ => Bank.float) }
  bytes_of(type, convention.word_size).chunks(convention.word_size).map(piece => {
    if convention.records_as_integers and is_record(type) { return Bank.integer }
    if convention.floats_as_integers or piece.has(:integer) { Bank.integer } else { Bank.float }
  })
}

// Registers that are used up together.
type Slot = List<Register>

fn slots_of(pool: Registers, are_shared: Bool) -> List<Slot> {
  integers = pool.integers.map(number => Register { bank: :integer, number })
  floats = pool.floats.map(number => Register { bank: :float, number })
  if are_shared {
    return List<Slot>.filled_by(integers.size, at => [integers[at], floats[at]])
  }

  (integers + floats).map(register => List.filled(1, register))
}

// The free registers that the pieces would take, up to the first piece that finds none.
fn leading_registers(pieces: [Bank], free: [Slot]) -> List<Register> {
  var taken = List<Register>()
  for bank in pieces {
    left = free.filter(slot => not slot.any(each => taken.has(each))).flatten()
    taken.push(left.first_where(each => each.bank == bank) else break)
  }

  taken
}

pub fn plan(convention: Convention, signature: Signature) -> (List<Placement>, Placement) {
  pieces = pieces_of(signature.result, convention)
  registers = leading_registers(pieces, slots_of(convention.result_registers, are_shared: false))
  if registers.size == pieces.size and not is_large(signature.result, convention) {
    float_size = float_size_of(signature.result, convention)
    returned = Placement { registers, stack: Span { offset: 0, size: 0 }, float_size }
    return (placements(convention, signature, is_hidden: false), returned)
  }

  all = placements(convention, signature, is_hidden: true)
  (copy all[1..], all[0])
}

// If the result's address is hidden among the arguments, its placement comes first.
fn placements(convention: Convention, signature: Signature, is_hidden: Bool) -> List<Placement> {
  word_size = convention.word_size
  var free = slots_of(convention.argument_registers, convention.shared_positions)
  var out = List<Placement>()
  var stack: Size = convention.reserved_stack_bytes.round_up(word_size)
  var types = signature.parameters + signature.trailing
  as_integers = convention.trailing == :as_integers
  for_trailing = Convention {
    ..convention,
    floats_as_integers: convention.floats_as_integers or as_integers,
  }

  var rules = signature.parameters.map(_ => convention) + signature.trailing.map(_ => for_trailing)
  var by_address = List.filled_by(
    types.size,
    at => is_large(types[at], rules[at]) and not convention.large_on_stack,
  )
  if is_hidden {
    types.insert(0, signature.result)
    rules.insert(0, convention)
    by_address.insert(0, true)
  }

  for index, type in types {
    if is_hidden and index == 0 and convention.result_address_register is some(number) {
      own = Register { bank: :integer, number }
      out.push(Placement { registers: [own], stack: Span { offset: stack, size: 0 } })
      continue
    }

    is_trailing = index >= types.size - signature.trailing.size
    sent: Type = if by_address[index] { :pointer } else { type }
    pieces = pieces_of(sent, rules[index])
    float_size = float_size_of(sent, rules[index])
    var registers = leading_registers(pieces, free)
    lies_whole = is_large(type, rules[index]) and not by_address[index]
    if lies_whole or (is_trailing and convention.trailing == :on_stack) {
      registers = []
    } else if registers.size < pieces.size {
      if not convention.backfills {
        free.retain(slot => slot.all(each => each.bank != pieces[registers.size]))
      }

      if not convention.splits or float_size is not none { registers = [] }
    }

    free.retain(slot => not slot.any(each => registers.has(each)))
    if float_size is not none and not registers.is_empty() {
      out.push(Placement { registers, stack: Span { offset: stack, size: 0 }, float_size })
      continue
    }

    size = (bytes_of(sent, word_size).chunks(word_size).count() - registers.size) * word_size
    out.push(Placement { registers, stack: Span { offset: stack, size } })
    stack += size
  }

  for index, type in types {
    if not by_address[index] { continue }
    size = bytes_of(type, word_size).size
    while stack % convention.buffer_alignment != 0 { stack += 1 }
    out[index].buffer = Span { offset: stack, size }
    stack += size.round_up(word_size)
  }

  out
}

pub fn float_copies(convention: Convention, signature: Signature) -> List<FloatCopy> {
  if not convention.copies_trailing_floats { return [] }
  (arguments, _) = plan(convention, signature)
  taken = arguments.flat_map(argument => argument.registers)
  pool = convention.argument_registers
  var copies = List<FloatCopy>()
  for argument, type in signature.parameters + signature.trailing {
    if argument < signature.parameters.size or is_record(type) { continue }
    bytes = bytes_of(type, convention.word_size)
    if bytes.has(:integer) or bytes.size > convention.word_size { continue }
    for position, from in pool.integers {
      to = pool.floats.get(position) else break
      if arguments[argument].registers.has(Register { bank: :integer, number: from })
          and not taken.has(Register { bank: :float, number: to }) {
        copies.push(FloatCopy { argument, from, to })
      }
    }
  }

  copies
}

// Puts one value in its place, in a machine whose stack pointer is at the call's frame.
pub fn put(type: Type, value: [u8], placement: Placement, word_size: Size, edit machine: Machine) {
  if placement.buffer is some(buffer) {
    for at, byte in value {
      machine.memory[machine.stack_pointer + buffer.offset + at] = byte
    }

    return put_address(placement, word_size, edit machine)
  }

  if placement.float_size is some(size) { return put_words(value, placement, size, edit machine) }

  is_negative = type is :i8 | :i16 | :i32 | :i64 and value[value.size - 1] >= 0x80
  var bytes = copy value
  while bytes.size % word_size != 0 {
    bytes.push(if is_negative { 0xff } else { 0 })
  }

  put_words(bytes, placement, word_size, edit machine)
}

pub fn put_address(placement: Placement, word_size: Size, edit machine: Machine) {
  buffer = placement.buffer else panic("not passed by address")
  address = u64(machine.stack_pointer + buffer.offset)
  put_words(address.le_bytes()[..word_size], placement, word_size, edit machine)
}

pub fn put_float_count(convention: Convention, arguments: [Placement], edit machine: Machine) {
  number = convention.float_count_register else return
  taken = arguments.flat_map(argument => argument.registers)
  machine.integers[number] = u64(
    convention.argument_registers.floats.count(float => taken.has(Register {
      bank: :float,
      number: float,
    }))
  )
}

pub fn put_copy(value: [u8], to: Size, edit machine: Machine) {
  place = Placement {
    registers: [Register { bank: :float, number: to }],
    stack: Span { offset: 0, size: 0 },
  }

  put_words(value, place, value.size, edit machine)
}

pub fn hand_back(convention: Convention, result: Placement, edit machine: Machine) {
  if convention.hands_back_address and result.buffer is some(buffer) {
    first = convention.result_registers.integers[0]
    machine.integers[first] = u64(machine.stack_pointer + buffer.offset)
  }
}

fn put_words(bytes: [u8], placement: Placement, word_size: Size, edit machine: Machine) {
  for piece, register in placement.registers {
    var word = u64(0)
    for at in 0..word_size { word |= u64(bytes[piece * word_size + at]) << (8 * at) }
    match register.bank {
      :integer => machine.integers[register.number] = word
      :float => machine.floats[register.number] = word
    }
  }

  for at, byte in bytes[placement.registers.size * word_size..] {
    machine.memory[machine.stack_pointer + placement.stack.offset + at] = byte
  }
}
