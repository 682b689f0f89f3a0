import argplan { BadConvention, CallError, FieldError, Placement, Register, Span, TooLarge }

const f1 = Register { bank: :float, number: 1 }

test "a placement prints its registers, and then its stack bytes" {
  expect "{Placement { registers: [f1], stack: Span { offset: 8, size: 16 } }}"
    == "f1, stack[8..24]"
  expect "{Placement { registers: [], stack: Span { offset: 8, size: 0 } }}" == "nowhere"
}

test "a failure says what was wrong" {
  expect "{BadConvention.repeated_register(f1)}" == "register f1 is listed twice"
  expect "{BadConvention.buffer_alignment(12)}"
    == "a buffer alignment of 12 isn't a power of two, or exceeds the stack alignment"
  expect "{TooLarge {}}" == "the call's values don't fit in the address space"
  expect "{CallError.bad_address(45)}" == "the value at address 45 reaches outside memory"
  expect "{FieldError.out_of_range}" == "the number doesn't fit its type"
}

test "a step's failure says what it lacked" {
  expect "{CallError.too_few_bytes(24)}" == "the plan needs 24 bytes to hold the values"
  expect "{CallError.bad_stack_pointer(1000)}"
    == "the stack pointer 1000 is misaligned, or reaches outside memory"
  expect "{CallError.stack_overflow}" == "the stack has no room for the call"
  expect "{CallError.wrong_reply}" == "the reply is from a call with another result type"
}
