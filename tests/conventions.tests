// A convention's defaults, and what makes a Planner refuse one.
import argplan {
  Convention, Planner, Register, Registers, aarch64_linux, system_v_x86_64, windows_x64,
}
import ./helpers { plain, roomy }

test "a convention's defaults are those that README.md lists" {
  expect roomy.word_size == 8 and roomy.largest_direct_record == 16
  expect not roomy.splits and roomy.backfills and not roomy.floats_as_integers
  expect roomy.trailing == :like_fixed and roomy.result_address_register is none
  expect roomy.reserved_stack_bytes == 0 and roomy.stack_alignment == 16
  expect not roomy.large_on_stack and not roomy.exact_sizes and not roomy.records_as_integers
  expect not roomy.float_records and not roomy.shared_positions and roomy.buffer_alignment == 1
  expect not roomy.hands_back_address and roomy.float_count_register is none
  expect not roomy.copies_trailing_floats
}

test "a register can't be listed twice" {
  expect Planner(Convention {
    ..roomy,
    argument_registers: Registers { floats: [1, 2, 1] },
  }) fails :repeated_register(Register { bank: :float, number: 1 })

  expect Planner(Convention {
    ..roomy,
    result_registers: Registers { integers: [4, 4] },
  }) fails :repeated_register(Register { bank: :integer, number: 4 })

  expect Planner(Convention { ..roomy, result_address_register: 2 }) fails :repeated_register(
    Register { bank: :integer, number: 2 }
  )
}

test "the stack's alignment has to be a power of two" {
  alignment: Size = each(0, 12)
  expect Planner(Convention { ..roomy, stack_alignment: alignment }) fails :stack_alignment(_)
}

test "shared positions need argument lists of equal length" {
  sharing = Convention { ..plain, shared_positions: true }
  pool = each(Registers { integers: [1] }, Registers { floats: [1] })
  expect Planner(Convention { ..sharing, argument_registers: pool }) fails :unequal_banks
  expect Planner(Convention { ..sharing, result_registers: pool }) succeeds
}

test "the buffer alignment has to be a power of two, and no more than the stack's" {
  expect Planner(Convention { ..plain, buffer_alignment: each(1, 2, 16) }) succeeds
  expect Planner(Convention { ..plain, buffer_alignment: each(0, 12, 32) }) fails :buffer_alignment(
    _
  )
}

test "handing an address back needs an integer result register" {
  floats_only = Convention { ..plain, result_registers: Registers { floats: [0] } }
  expect Planner(Convention {
    ..floats_only,
    hands_back_address: true,
  }) fails :no_register_to_hand_back
}

test "the float count can't be in an argument's register, or the result address's" {
  own_address = Convention { ..plain, result_address_register: 9 }
  expect Planner(Convention {
    ..own_address,
    float_count_register: each(1, 3, 9),
  }) fails :repeated_register(_)

  // r0 is a result register, and f4 is in the other bank.
  expect Planner(Convention { ..own_address, float_count_register: each(0, 4) }) succeeds
}

test "a convention with several faults is refused for them in a fixed order" {
  var convention = Convention {
    argument_registers: Registers { integers: [1, 2], floats: [0] },
    result_registers: Registers { floats: [3, 3] },
    stack_alignment: 12,
    shared_positions: true,
    buffer_alignment: 32,
    hands_back_address: true,
    float_count_register: 2,
  }

  expect Planner(convention) fails :repeated_register(Register { bank: :float, number: 3 })
  convention.result_registers.floats = [3]
  expect Planner(convention) fails :stack_alignment(12)
  convention.stack_alignment = 16
  expect Planner(convention) fails :unequal_banks
  convention.shared_positions = false
  expect Planner(convention) fails :buffer_alignment(32)
  convention.buffer_alignment = 16
  expect Planner(convention) fails :no_register_to_hand_back
  convention.hands_back_address = false
  expect Planner(convention) fails :repeated_register(Register { bank: :integer, number: 2 })
  convention.float_count_register = 0
  expect Planner(convention) succeeds
}

test "an altered copy is checked like any other convention" {
  var three_floats = copy windows_x64
  three_floats.argument_registers.floats = [0, 1, 2]
  expect Planner(three_floats) fails :unequal_banks

  misaligned = Convention { ..windows_x64, buffer_alignment: each(0, 12, 32) }
  expect Planner(misaligned) fails :buffer_alignment(_)

  no_integers = Convention { ..system_v_x86_64, result_registers: Registers { floats: [0, 1] } }
  expect Planner(no_integers) fails :no_register_to_hand_back

  count_in_r7 = Convention { ..system_v_x86_64, float_count_register: 7 }
  count_in_r8 = Convention { ..aarch64_linux, float_count_register: 8 }
  expect Planner(count_in_r7) fails :repeated_register(_)
  expect Planner(count_in_r8) fails :repeated_register(_)
}
