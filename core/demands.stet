// Classifies a value: whether it's large or a float record, and which bank each piece needs.

import ./conventions { Convention, Trailing }
import ./layouts { Layout, Type, WordSize }
import ./placing { Bank, Demand, Registers }
import ./placing_rules {
  argument_need, argument_needs, float_record_need, is_large_type, result_need, value_need,
}
import ./signatures { Signature }

pub fn argument_demands(
  layouts: [Layout],
  signature: Signature,
  convention: Convention,
) -> List<Demand> {
  spec needs = argument_needs(signature, convention)

  proved require describe_arguments(layouts, signature, convention.word_size)
  claim result.size == layouts.size and needs.size == layouts.size
  claim every index, demand in result {
    demand.is_for(layouts[index].size, convention.word_size)
      and demand.stands_for(needs[index], convention.argument_registers)
      and (demand.buffer_size is not none) == needs[index].is_address
  }

  List.filled_by(layouts.size, index => {
    rule: Trailing = if index < signature.parameters.size {
      :like_fixed
    } else {
      convention.trailing
    }

    argument_demand(layouts[index], rule, convention)
  })
}

fn argument_demand(layout: Layout, rule: Trailing, convention: Convention) -> Demand {
  proved require layout.is_in_order()
  claim result.is_for(layout.size, convention.word_size)
  claim every type: Type {
    if layout.describes(type, convention.word_size) {
      result.stands_for(argument_need(type, rule, convention), convention.argument_registers)
        and (result.buffer_size is not none) == argument_need(type, rule, convention).is_address
    }
  }

  var demand = if rule != :as_integers and as_float_record(layout, convention) is some(floats) {
    floats
  } else if not is_large(layout, convention) {
    classify(layout, convention, convention.argument_registers)
  } else if convention.large_on_stack {
    Demand { size: layout.size, banks: [] }
  } else {
    address_of(layout, convention)
  }

  match rule {
    :like_fixed => {}
    :as_integers => demand.banks.fill(:integer)
    :on_stack => demand.banks.clear()
  }

  demand
}

// Returns none if the result is large, and so can't use the result registers.
pub fn result_demand(layout: Layout, convention: Convention) -> Demand? {
  proved require layout.is_in_order()
  claim if result is some(demand) {
    demand.buffer_size is none and demand.is_for(layout.size, convention.word_size)
  } else {
    layout.size > 0
  }

  claim every type: Type {
    if layout.describes(type, convention.word_size) {
      (result is none)
          == (float_record_need(type, convention) is none and is_large_type(type, convention))
        and if result is some(demand) {
          demand.stands_for(result_need(type, convention), convention.result_registers)
        }
    }
  }

  if as_float_record(layout, convention) is some(floats) { return floats }
  if is_large(layout, convention) { return none }
  classify(layout, convention, convention.result_registers)
}

// Returns none unless the convention treats the value as a float record.
fn as_float_record(layout: Layout, convention: Convention) -> Demand? {
  claim if result is some(demand) {
    demand.buffer_size is none and demand.is_for(layout.size, convention.word_size)
  }

  claim every type: Type {
    if layout.describes(type, convention.word_size) {
      if result is some(demand) {
        float_record_need(type, convention) == demand.need()
      } else {
        float_record_need(type, convention) is none
      }
    }
  }

  if not convention.float_records or convention.floats_as_integers { return none }
  float_size = try layout.float_record_size(convention.word_size)
  Demand { size: layout.size, banks: List.filled(layout.size / float_size, Bank.float), float_size }
}

fn is_large(layout: Layout, convention: Convention) -> Bool {
  if layout.shape is :scalar(_) { return false }
  layout.size > convention.largest_direct_record
    or (convention.exact_sizes and layout.size > 0 and not layout.size.is_power_of_two())
}

pub fn address_of(layout: Layout, convention: Convention) -> Demand {
  Demand { size: convention.word_size, banks: [:integer], buffer_size: layout.size }
}

// Cuts a value into word-sized pieces. A piece that holds only floats goes in a float register.
fn classify(layout: Layout, convention: Convention, pool: Registers) -> Demand {
  proved require layout.is_in_order()
  claim result.size == layout.size
    and result.buffer_size is none
    and result.is_sound(convention.word_size)
  claim every type: Type {
    if layout.describes(type, convention.word_size) {
      result.stands_for(value_need(type, convention), pool)
    }
  }

  word_size = convention.word_size
  is_all_integers = convention.floats_as_integers
    or (convention.records_as_integers and layout.shape is not :scalar(_))

  // One piece more than there are registers is enough to find which bank runs out.
  count = min(layout.size.ceil_div(word_size), pool.integers.size + pool.floats.size + 1)
  banks = List<Bank>.filled_by(count, piece => {
    from = piece * word_size
    is_integer = is_all_integers or layout.has_integer(from, from + word_size)
    if is_integer { :integer } else { :float }
  })

  Demand { size: layout.size, banks }
}

internal spec fn describe_arguments(
  layouts: [Layout],
  signature: Signature,
  word_size: WordSize,
) -> Bool {
  types = signature.parameters + signature.trailing
  layouts.size == types.size and every index, layout in layouts {
    layout.describes(types[index], word_size) and layout.is_in_order()
  }
}
