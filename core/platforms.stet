// The conventions of real platforms. Each is a plain Convention, to use as it is or to copy and
// alter.

import ./conventions { Convention }
import ./placing { Registers }

// On x86-64, the integer registers have the numbers that instructions give them: r0 is rax, r1 rcx,
// r2 rdx, r6 rsi and r7 rdi. f0 is xmm0.
pub const system_v_x86_64 = Convention {
  argument_registers: Registers { integers: [7, 6, 2, 1, 8, 9], floats: [0, 1, 2, 3, 4, 5, 6, 7] },
  result_registers: Registers { integers: [0, 2], floats: [0, 1] },
  large_on_stack: true,
  hands_back_address: true,
  float_count_register: 0,
}

pub const windows_x64 = Convention {
  argument_registers: Registers { integers: [1, 2, 8, 9], floats: [0, 1, 2, 3] },
  result_registers: Registers { integers: [0], floats: [0] },
  largest_direct_record: 8,
  trailing: :as_integers,
  reserved_stack_bytes: 32,
  exact_sizes: true,
  records_as_integers: true,
  shared_positions: true,
  buffer_alignment: 16,
  hands_back_address: true,
  copies_trailing_floats: true,
}

// r0 is x0, and f0 is the low half of v0.
pub const aarch64_linux = Convention {
  argument_registers: Registers {
    integers: [0, 1, 2, 3, 4, 5, 6, 7],
    floats: [0, 1, 2, 3, 4, 5, 6, 7],
  },
  result_registers: Registers { integers: [0, 1], floats: [0, 1, 2, 3] },
  result_address_register: 8,
  backfills: false,
  records_as_integers: true,
  float_records: true,
}
