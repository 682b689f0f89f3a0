// Makes a plan from a convention and a signature.

import ./conventions { BadConvention, Convention, Trailing }
import ./layouts { Layout, TooLarge, Type, addressable, layout_of }
import ./placing { Bank, Demand, Placement, Registers, Rules, place_all }

// For a variadic function, `trailing` has the types of the optional arguments of one call.
pub data Signature { parameters: List<Type>, trailing: List<Type> = [] }

// A convention that has been checked.
pub type Planner { convention: Convention }

// Where a call's values go. It can be used for any number of calls with the same signature.
pub type Plan {
  // One for each parameter, and then one for each trailing argument.
  pub readonly arguments: List<Placement>,
  // How many bytes of stack a call takes, including its buffers.
  pub readonly frame_size: Size,
}

pub fn Planner.new(take convention: Convention) -> Planner fails BadConvention {
  conventions.check(convention)
  Planner { convention }
}

pub fn Planner.plan(self, signature: Signature) -> Plan fails TooLarge {
  convention = @convention
  layouts =
    (signature.parameters + signature.trailing).map(type => layout_of(type, convention.word_size))

  rules = Rules {
    word_size: convention.word_size,
    registers: convention.argument_registers,
    splits: convention.splits,
    backfills: convention.backfills,
    reserved_stack_bytes: convention.reserved_stack_bytes,
  }

  var demands = List<Demand>()
  for index, layout in layouts {
    passing: Trailing = if index < signature.parameters.size {
      :like_fixed
    } else {
      convention.trailing
    }

    demands.push(passed(demand_of(layout, convention, rules.registers), passing))
  }

  frame = place_all(demands, rules)
  frame_size = addressable(frame.size.round_up(convention.stack_alignment), convention.word_size)
  Plan { arguments: frame.placements, frame_size }
}

fn demand_of(layout: Layout, convention: Convention, pool: Registers) -> Demand {
  if is_large(layout, convention) {
    address_of(layout, convention)
  } else {
    classify(layout, convention, pool)
  }
}

fn passed(take demand: Demand, passing: Trailing) -> Demand {
  match passing {
    :like_fixed => {}
    :as_integers => demand.banks.fill(:integer)
    :on_stack => demand.banks.clear()
  }

  demand
}

fn is_large(layout: Layout, convention: Convention) -> Bool {
  layout.shape is not :scalar(_) and layout.size > convention.largest_direct_record
}

fn address_of(layout: Layout, convention: Convention) -> Demand {
  Demand { size: convention.word_size, banks: [:integer], buffer_size: layout.size }
}

// Cuts a value into word-sized pieces. A piece that holds only floats goes in a float register.
fn classify(layout: Layout, convention: Convention, pool: Registers) -> Demand {
  word_size = convention.word_size

  // One piece more than there are registers is enough to find which bank runs out.
  count = min(layout.size.ceil_div(word_size), pool.integers.size + pool.floats.size + 1)
  banks = List<Bank>.filled_by(count, piece => {
    from = piece * word_size
    is_integer = convention.floats_as_integers or layout.has_integer(from, from + word_size)
    if is_integer { :integer } else { :float }
  })

  Demand { size: layout.size, banks }
}
