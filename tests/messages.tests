import argplan { BadConvention, CallError, FieldError, Placement, Register, Span, TooLarge }

const f1 = Register { bank: :float, number: 1 }

test "a placement prints its registers, and then its stack bytes" {
  expect "{Placement { registers: [f1], stack: Span { offset: 8, size: 16 } }}"
    == "f1, stack[8..24]"
  expect "{Placement { registers: [], stack: Span { offset: 8, size: 0 } }}" == "nowhere"
}

test "a failure says what was wrong" {
  expect "{BadConvention.repeated_register(f1)}" == "register f1 is listed twice"
  expect "{BadConvention.buffer_alignment(12)}"
    == "a buffer alignment of 12 isn't a power of two, or exceeds the stack alignment"
  expect "{TooLarge {}}" == "the call's values don't fit in the address space"
  expect "{CallError.bad_address(45)}" == "the value at address 45 reaches outside memory"
  expect "{FieldError.out_of_range}" == "the number doesn't fit its type"
}
