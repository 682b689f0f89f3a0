// Makes a plan from a convention and a signature.

part calls, round_trips

import ./conventions { BadConvention, Convention, Trailing }
import ./fields { Field, FieldError, leads_to_scalar }
import ./float_copies {
  FloatCopy, find_copies, have_own_registers, have_registers_in, write_copies,
}
import ./layouts {
  Layout, TooLarge, Type, WordSize, address_space, addressable, layout_of, size_of,
}
import ./machines { CallError, Machine, RegistersNeeded, is_raised }
import ./moves { Moves, copy_padded }
import ./placing { Bank, Demand, Placement, Register, Registers, Rules, Span, are_apart, place_all }
import ./placing_rules {
  hidden_result_need, argument_needs, argument_rules, are_placed_at, follows_convention,
  result_need, result_rules, returns_in_registers, value_need, argument_need, float_record_need,
  are_the_copies, asks_for_copy,
}
import ./routes {
  Route, address_route, byte_at, has_buffers, has_registers, were_received, route_of,
  routes_are_apart, sent_bytes_arrive, were_sent,
}

// For a variadic function, `trailing` has the types of the optional arguments of one call.
// A function that returns nothing has an empty record as its result.
pub data Signature { parameters: List<Type>, trailing: List<Type> = [], result: Type = :record([]) }

// A convention that has been checked.
pub type Planner { convention: Convention }
  claim @convention.is_valid()

// The caller puts `count`, the number of float registers that its arguments take, in the integer
// register `register`.
pub data FloatCount { register: Size, count: Size }

// Where a call's values go. It can be used for any number of calls with the same signature.
pub type Plan {
  // One for each parameter, and then one for each trailing argument.
  pub readonly arguments: List<Placement>,
  // If this has a buffer, it says where the hidden address travels, among the arguments. If not, it
  // lists result registers.
  pub readonly result: Placement,
  // The integer register in which the receiver hands back the address of the result's buffer. It's
  // none if there's no such buffer, or the convention doesn't ask for that.
  pub readonly handed_back_register: Size?,
  // It's none unless the convention names a register for it.
  pub readonly float_count: FloatCount?,
  // The trailing floats that the caller sends a second time, in the order of the arguments.
  pub readonly float_copies: List<FloatCopy>,
  // How many bytes of stack a call takes, including its buffers.
  pub readonly frame_size: Size,
  // Where each argument begins in the bytes that are sent and received.
  pub readonly argument_offsets: List<Size>,
  argument_layouts: List<Layout>,
  result_layout: Layout,
  word_size: WordSize,
  stack_alignment: Size,
  stack_size: Size,
  argument_moves: Moves,
  // For the float count and the copies, which only the caller needs.
  extra_registers_needed: RegistersNeeded,
  result_transfer: ResultTransfer,
  // The result's size in whole words.
  padded_result_size: Size,
  // For the result, or for its address if it goes by one.
  result_registers_needed: RegistersNeeded,
}
  claim @is_sound()
  // No copy overwrites an argument, or another copy.
  claim have_own_registers(@float_copies, @arguments)

// A result that goes by address is copied whole, so it needs no moves.
type ResultTransfer = in_registers(Moves) | in_buffer(Span)

pub fn Planner.new(take convention: Convention) -> Planner fails BadConvention {
  claim succeeds == (old convention).is_valid()
  claim if succeeds { result.convention == old convention }

  conventions.check(convention)
  Planner { convention }
}

pub fn Planner.plan(self, signature: Signature) -> Plan fails TooLarge {
  spec types = signature.parameters + signature.trailing

  claim if succeeds { result.arguments.size == types.size }

  // The layouts that the plan keeps are those of the signature's types.
  claim if succeeds {
    result.word_size == @convention.word_size
      and result.result_layout.describes(signature.result, result.word_size)
      and describe_arguments(result.argument_layouts, signature, result.word_size)
  }

  // Each value has the registers and the stack bytes that the convention gives it. So it's entirely
  // in registers exactly when enough are left, and it goes by address exactly when it's large.
  claim if succeeds {
    follows_convention(result.arguments, result.result, signature, @convention)
  }

  // No two arguments share a register or a byte, with each other or with a hidden result.
  claim if succeeds { are_apart(result.arguments) }
  claim if succeeds and result.result.buffer is not none {
    every argument in result.arguments { argument.is_apart_from(result.result) }
  }

  // Nothing lands on the reserved bytes, or on the caller's own part of the stack.
  claim if succeeds {
    every argument in result.arguments {
      argument.lies_within(@convention.reserved_stack_bytes, result.frame_size)
    }
  }

  // Each argument has room for all of its bytes, and it's only split if the convention allows that.
  claim if succeeds {
    every index, argument in result.arguments {
      argument.holds(size_of(types[index], @convention.word_size), @convention.word_size)
    }
  }

  claim if succeeds and not @convention.splits {
    every argument in result.arguments { not argument.is_split() }
  }

  // The result has room too, either all in registers or in a buffer inside the frame.
  claim if succeeds {
    result.result.holds(size_of(signature.result, @convention.word_size), @convention.word_size)
      and result.result.is_apart_from_itself()
      and if result.result.buffer is none {
        result.result.stack.size == 0
      } else {
        result.result.lies_within(@convention.reserved_stack_bytes, result.frame_size)
      }
  }

  // Pushing the frame keeps the stack pointer aligned.
  claim if succeeds {
    result.stack_alignment == @convention.stack_alignment
      and result.frame_size % @convention.stack_alignment == 0
      and result.frame_size >= @convention.reserved_stack_bytes
  }

  // Each buffer is aligned in the frame, and so in memory, since the stack pointer is aligned too.
  claim if succeeds {
    result.stack_alignment % @convention.buffer_alignment == 0
      and result.result.aligns_buffer(@convention.buffer_alignment)
      and every argument in result.arguments {
        argument.aligns_buffer(@convention.buffer_alignment)
      }
  }

  claim if succeeds {
    if @convention.hands_back_address and result.result.buffer is not none {
      result.handed_back_register == @convention.result_registers.integers[0]
    } else {
      result.handed_back_register is none
    }
  }

  claim if succeeds {
    result.float_count?.register == @convention.float_count_register
      and if result.float_count is some(floats) {
        floats.count
          == result.arguments.sum(argument => argument.registers.count(each => each.bank == :float))
      }
  }

  claim if succeeds {
    are_the_copies(result.float_copies, result.arguments, signature, @convention)
  }

  convention = @convention
  word_size = convention.word_size
  var layouts = signature.parameters.map(type => layout_of(type, word_size))
  layouts.append(signature.trailing.map(type => layout_of(type, word_size)))
  result_layout = layout_of(signature.result, word_size)

  Call { arguments, result, stack_size, size } =
    place_call(layouts, result_layout, signature, convention)
  (argument_moves, argument_offsets) = compile_arguments(layouts, arguments, result, word_size)
  result_transfer = compile_result(result_layout, result, word_size)
  var result_registers_needed = RegistersNeeded {}
  result_registers_needed.include_all(result.registers)

  spec routes = argument_moves.routes
  prove every at, route in routes {
    route.placement == if at < arguments.size { arguments[at] } else { result }
  }

  prove routes_are_apart(routes)
  prove every route in routes {
    route.placement.lies_within(0, size) and route.placement.stack.end() <= stack_size
  }

  hands_back = convention.hands_back_address and result.buffer is not none
  float_count = count_floats(arguments, convention)
  copies = find_copies(arguments, signature, convention)
  extra_registers_needed = registers_for_extras(float_count, copies)
  Plan {
    arguments,
    result,
    handed_back_register: if hands_back { convention.result_registers.integers[0] } else { none },
    float_count,
    float_copies: copies,
    frame_size: addressable(size.round_up(convention.stack_alignment), word_size),
    argument_offsets,
    argument_layouts: layouts,
    result_layout,
    word_size,
    stack_alignment: convention.stack_alignment,
    stack_size,
    argument_moves,
    extra_registers_needed,
    result_transfer,
    padded_result_size: result_layout.size.round_up(word_size),
    result_registers_needed,
  }
}

// Finds a scalar in an argument. Each step of the path picks a record's field or an array's item.
pub fn Plan.argument_field(self, index: Int, path: [Int] = []) -> Field fails FieldError {
  claim if 0 <= index < @arguments.size {
    every type: Type {
      if @argument_layouts[index].describes(type, @word_size) {
        if succeeds {
          result.is_at(type, @argument_offsets[index], path, @word_size)
        } else {
          not leads_to_scalar(type, path)
        }
      }
    }
  } else {
    fails
  }

  layout = @argument_layouts.get(index) else fail :no_such_scalar
  fields.find(layout, @argument_offsets[index], path)
}

pub fn Plan.result_field(self, path: [Int] = []) -> Field fails FieldError {
  claim every type: Type {
    if @result_layout.describes(type, @word_size) {
      if succeeds {
        result.is_at(type, 0, path, @word_size)
      } else {
        not leads_to_scalar(type, path)
      }
    }
  }

  fields.find(@result_layout, 0, path)
}

fn count_floats(arguments: [Placement], convention: Convention) -> FloatCount? {
  register = try convention.float_count_register
  count = arguments.sum(argument => argument.registers.count(each => each.bank == :float))
  FloatCount { register, count }
}

fn registers_for_extras(float_count: FloatCount?, copies: [FloatCopy]) -> RegistersNeeded {
  claim are_needed_for_extras(result, float_count, copies)

  var needed = RegistersNeeded {}
  if float_count is some(floats) { needed.include(:integer, floats.register) }
  for each in copies { needed.include(:float, each.to) }
  needed
}

// Returns the moves, and where each argument begins among the values.
fn compile_arguments(
  layouts: [Layout],
  arguments: [Placement],
  returned: Placement,
  word_size: WordSize,
) -> (Moves, List<Size>) {
  proved require arguments.size == layouts.size
  proved require every index, argument in arguments {
    argument.holds(layouts[index].size, word_size)
  }

  proved require if returned.buffer is some(buffer) { returned.holds(buffer.size, word_size) }
  claim are_argument_moves(result.0, layouts, arguments, result.1, returned, word_size)

  var moves = Moves(word_size), offsets = List<Size>()
  for index, layout in layouts {
    invariant offsets.size == index and moves.routes.size == index

    offsets.push(moves.add(layout, arguments[index]))
  }

  moves.add_hidden_result(returned)
  (moves, offsets)
}

fn compile_result(layout: Layout, placement: Placement, word_size: WordSize) -> ResultTransfer {
  proved require placement.holds(layout.size, word_size)
  claim result.carries_out(route_of(0, layout, placement, word_size))

  if placement.buffer is some(buffer) { return :in_buffer(buffer) }
  var moves = Moves(word_size)
  _ = moves.add(layout, placement)
  :in_registers(moves)
}

// The placements of one call. The sizes are those of its Frame.
data Call { arguments: List<Placement>, result: Placement, stack_size: Size, size: Size }

fn place_call(
  layouts: [Layout],
  result_layout: Layout,
  signature: Signature,
  convention: Convention,
) -> Call fails TooLarge {
  spec word_size = convention.word_size
  spec reserved = convention.reserved_stack_bytes

  proved require convention.is_valid() and describe_arguments(layouts, signature, word_size)
  proved require result_layout.describes(signature.result, word_size)
    and result_layout.is_in_order()

  claim if succeeds {
    follows_convention(result.arguments, result.result, signature, convention)
  }

  claim if succeeds {
    result.arguments.size == layouts.size
      and are_apart(result.arguments)
      and reserved <= result.stack_size <= result.size
  }

  claim if succeeds {
    every index, argument in result.arguments {
      argument.holds(layouts[index].size, word_size)
        and argument.lies_within(reserved, result.size)
        and argument.stack.end() <= result.stack_size
        and argument.aligns_buffer(convention.buffer_alignment)
        and argument.leaves_free(convention.float_count_register)
        and (convention.splits or not argument.is_split())
        and (result.result.buffer is none or argument.is_apart_from(result.result))
    }
  }

  claim if succeeds {
    result.result.holds(result_layout.size, word_size)
      and result.result.aligns_buffer(convention.buffer_alignment)
      and result.result.is_apart_from_itself()
      and if result.result.buffer is none {
        result.result.stack.size == 0
      } else {
        result.result.lies_within(reserved, result.size)
          and result.result.stack.end() <= result.stack_size
          and result.result.leaves_free(convention.float_count_register)
      }
  }

  returned = returned_in_registers(result_layout, signature, convention)
  var demands = argument_demands(layouts, signature, convention)
  if returned is none {
    demands.insert(0, hidden_result_demand(result_layout, convention))
  }

  rules = Rules {
    word_size: convention.word_size,
    registers: convention.argument_registers,
    splits: convention.splits,
    backfills: convention.backfills,
    shared_positions: convention.shared_positions,
    reserved_stack_bytes: convention.reserved_stack_bytes,
    buffer_alignment: convention.buffer_alignment,
  }

  frame = place_all(demands, rules)
  arguments = frame.placements.last_items(layouts.size)

  spec needs = argument_needs(signature, convention)
  spec all_needs = if returned is none { [hidden_result_need(convention)] + needs } else { needs }
  proof placing.demands_are_placed_as_their_needs(demands, all_needs, frame.placements, rules)

  var result = returned else frame.placements[0]
  if result.buffer is not none and convention.result_address_register is some(number) {
    result.registers = [Register { bank: :integer, number }]
  }

  Call { arguments, result, stack_size: frame.stack_size, size: frame.size }
}

// Returns none if the result has to go by address. A result is never split.
fn returned_in_registers(layout: Layout, signature: Signature, convention: Convention) -> Placement?
    fails TooLarge {
  spec need = result_need(signature.result, convention)

  proved require convention.is_valid()
  proved require layout.describes(signature.result, convention.word_size) and layout.is_in_order()
  claim if succeeds {
    (result is not none) == returns_in_registers(signature.result, convention)
  }

  claim if succeeds and result is none { layout.size > 0 }
  claim if succeeds and result is some(placement) {
    are_placed_at([need], [placement], result_rules(convention))
      and placement.buffer is none
      and placement.stack.size == 0
      and placement.holds(layout.size, convention.word_size)
      and placement.is_apart_from_itself()
  }

  floats = as_float_record(layout, convention)
  if floats is none and is_large(layout, convention) { return none }
  rules = Rules { word_size: convention.word_size, registers: convention.result_registers }
  demands = [floats else classify(layout, convention, rules.registers)]
  placements = place_all(demands, rules).placements
  proof placing.demands_are_placed_as_their_needs(demands, [need], placements, rules)
  if placements[0].stack.size == 0 { placements[0] } else { none }
}

fn argument_demands(
  layouts: [Layout],
  signature: Signature,
  convention: Convention,
) -> List<Demand> {
  spec needs = argument_needs(signature, convention)

  proved require describe_arguments(layouts, signature, convention.word_size)
  claim result.size == layouts.size and needs.size == layouts.size
  claim every index, demand in result {
    demand.is_for(layouts[index].size, convention.word_size)
      and demand.stands_for(needs[index], convention.argument_registers)
      and (demand.buffer_size is not none) == needs[index].is_address
  }

  List.filled_by(layouts.size, index => {
    rule: Trailing = if index < signature.parameters.size {
      :like_fixed
    } else {
      convention.trailing
    }

    argument_demand(layouts[index], rule, convention)
  })
}

fn argument_demand(layout: Layout, rule: Trailing, convention: Convention) -> Demand {
  proved require layout.is_in_order()
  claim result.is_for(layout.size, convention.word_size)
  claim every type: Type {
    if layout.describes(type, convention.word_size) {
      result.stands_for(argument_need(type, rule, convention), convention.argument_registers)
        and (result.buffer_size is not none) == argument_need(type, rule, convention).is_address
    }
  }

  var demand = if rule != :as_integers and as_float_record(layout, convention) is some(floats) {
    floats
  } else if not is_large(layout, convention) {
    classify(layout, convention, convention.argument_registers)
  } else if convention.large_on_stack {
    Demand { size: layout.size, banks: [] }
  } else {
    address_of(layout, convention)
  }

  match rule {
    :like_fixed => {}
    :as_integers => demand.banks.fill(:integer)
    :on_stack => demand.banks.clear()
  }

  demand
}

// Returns none unless the convention treats the value as a float record.
fn as_float_record(layout: Layout, convention: Convention) -> Demand? {
  claim if result is some(demand) {
    demand.buffer_size is none and demand.is_for(layout.size, convention.word_size)
  }

  claim every type: Type {
    if layout.describes(type, convention.word_size) {
      if result is some(demand) {
        float_record_need(type, convention) == demand.need()
      } else {
        float_record_need(type, convention) is none
      }
    }
  }

  if not convention.float_records or convention.floats_as_integers { return none }
  float_size = try layout.float_record_size(convention.word_size)
  Demand { size: layout.size, banks: List.filled(layout.size / float_size, Bank.float), float_size }
}

fn is_large(layout: Layout, convention: Convention) -> Bool {
  if layout.shape is :scalar(_) { return false }
  layout.size > convention.largest_direct_record
    or (convention.exact_sizes and layout.size > 0 and not layout.size.is_power_of_two())
}

fn address_of(layout: Layout, convention: Convention) -> Demand {
  Demand { size: convention.word_size, banks: [:integer], buffer_size: layout.size }
}

// An address that has a register of its own takes nothing from the arguments, but needs its buffer.
fn hidden_result_demand(layout: Layout, convention: Convention) -> Demand {
  if convention.result_address_register is none { return address_of(layout, convention) }
  Demand { size: 0, banks: [], buffer_size: layout.size }
}

// Cuts a value into word-sized pieces. A piece that holds only floats goes in a float register.
fn classify(layout: Layout, convention: Convention, pool: Registers) -> Demand {
  proved require layout.is_in_order()
  claim result.size == layout.size
    and result.buffer_size is none
    and result.is_sound(convention.word_size)
  claim every type: Type {
    if layout.describes(type, convention.word_size) {
      result.stands_for(value_need(type, convention), pool)
    }
  }

  word_size = convention.word_size
  is_all_integers = convention.floats_as_integers
    or (convention.records_as_integers and layout.shape is not :scalar(_))

  // One piece more than there are registers is enough to find which bank runs out.
  count = min(layout.size.ceil_div(word_size), pool.integers.size + pool.floats.size + 1)
  banks = List<Bank>.filled_by(count, piece => {
    from = piece * word_size
    is_integer = is_all_integers or layout.has_integer(from, from + word_size)
    if is_integer { :integer } else { :float }
  })

  Demand { size: layout.size, banks }
}

spec fn describe_arguments(layouts: [Layout], signature: Signature, word_size: WordSize) -> Bool {
  types = signature.parameters + signature.trailing
  layouts.size == types.size and every index, layout in layouts {
    layout.describes(types[index], word_size) and layout.is_in_order()
  }
}

// The moves have a route for each argument, and then one for a hidden result's address.
spec fn are_argument_moves(
  moves: Moves,
  layouts: [Layout],
  arguments: [Placement],
  offsets: [Size],
  returned: Placement,
  word_size: WordSize,
) -> Bool {
  count = arguments.size
  moves.is_sound()
    and moves.word_size == word_size
    and layouts.size == count
    and offsets.size == count
    and moves.has_hidden_result() == (returned.buffer is not none)
    and (if returned.buffer is none {
      moves.routes.size == count
    } else {
      moves.routes.size == count + 1
        and moves.routes[count] == address_route(moves.values_size, returned, word_size)
    })
    and every index, argument in arguments {
      moves.routes[index] == route_of(offsets[index], layouts[index], argument, word_size)
    }
}

spec fn are_needed_for_extras(
  needed: RegistersNeeded,
  float_count: FloatCount?,
  copies: [FloatCopy],
) -> Bool {
  needed.integers == (if float_count is some(floats) { floats.register + 1 } else { 0 })
    and (every each in copies { each.to < needed.floats })
    and (needed.floats == 0 or any each in copies { each.to == needed.floats - 1 })
}

spec fn ResultTransfer.carries_out(self, route: Route) -> Bool {
  match self {
    :in_buffer(buffer) => route.placement.buffer == buffer
    :in_registers(moves) => route.placement.buffer is none
      and moves.is_sound()
      and moves.word_size == route.word_size
      and moves.routes == [route]
      and moves.values_size == route.end()
  }
}

spec fn Plan.result_route(self) -> Route { route_of(0, @result_layout, @result, @word_size) }

// The moves carry out the plan's own placements, which are apart and inside the frame.
spec fn Plan.is_sound(self) -> Bool {
  are_argument_moves(
    @argument_moves, @argument_layouts, @arguments, @argument_offsets, @result, @word_size,
  )
    and (every index, argument in @arguments {
      argument.holds(@argument_layouts[index].size, @word_size)
    })
    and routes_are_apart(@argument_moves.routes)
    and (every route in @argument_moves.routes {
      route.placement.lies_within(0, @frame_size) and route.placement.stack.end() <= @stack_size
    })
    and (every route in @argument_moves.routes {
      route.placement.leaves_free(@float_count?.register)
    })
    and (every each in @float_copies {
      each.argument < @arguments.size
        and @arguments[each.argument].registers == [Register { bank: :integer, number: each.from }]
    })
    and are_needed_for_extras(@extra_registers_needed, @float_count, @float_copies)
    and @result_transfer.carries_out(@result_route())
    and @padded_result_size == @result_route().end()
    and is_raised(0, @result_registers_needed.integers, :integer, @result.registers)
    and is_raised(0, @result_registers_needed.floats, :float, @result.registers)
    and @result.holds(@result_layout.size, @word_size)
    and @result.is_apart_from_itself()
    and (@result.buffer is not none or @result.stack.size == 0)
    and @stack_size <= @frame_size
    and @stack_alignment.is_power_of_two()
    and @frame_size % @stack_alignment == 0
}
