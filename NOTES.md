# Notes

## Open questions about the spec
None.

## Rules that must always hold
1. With any mix of a convention's choices, the receiver gets exactly the values that I sent, and I get exactly the result that it sent back.
2. No two of my arguments share a register or a byte, with each other or with the room for the result. That includes their copies.
3. Each argument is where my convention says, so that compiled code finds it. If it forbids splitting, a record that doesn't fit in the remaining registers goes entirely on the stack. Adding trailing arguments doesn't move the earlier ones.
4. Under a ready-made convention, every value is where that platform's compiled code looks for it, if a signature can describe its type and standard C has it. An array stands for a record that holds it, and not for C's array parameter. Under Windows, it finds a trailing float whether it reads it as a trailing argument or as a fixed one.
5. Filling and reading the registers never allocates.
6. A call changes only the registers and memory that its plan names, and one that's refused changes nothing.
7. Each of the nine choices for real conventions is off by default.
8. Neither the arguments nor the result can be received unless the stack pointer is a multiple of my convention's stack alignment, even if no value is on the stack.
9. An integer that I set has the bytes that compiled code reads as that number, and I read its integers as it meant them. That's little-endian two's complement, at the field's width.

## Other rules that a user would notice

### Bytes
- A lone signed integer that's narrower than a word fills its register or stack slot with its sign. Anything else is filled with zeros. The receiver ignores those spare bits.
- A record's padding travels with it. In the bytes that are sent and received, each value is padded to whole words, and receiving zeroes that gap.

### Places
- A scalar argument is never passed by address. With 4-byte words, an 8-byte one is two pieces, and is split or spilled as a record is.
- A result is never split, so even a scalar goes by address if it has no register. Exact sizes, records as integers and float records apply to results too, but `large_on_stack` and shared positions don't.
- With splitting, a value's leading pieces take registers until one finds none, and the rest of it lies on the stack in one run.
- Without backfilling, the bank of a value's first piece to find no register is closed to later arguments. With shared positions, that closes both. A value that `large_on_stack` or `:on_stack` sends to the stack closes none.
- With shared positions, each piece of a record takes a position, and so does a hidden first argument. `result_address_register` and an empty record take none.
- A float record's floats may be at any depth, but are no wider than a word, and it has no padding, even from an empty member. It's never large or split, and `records_as_integers` doesn't apply to it. No value is one if it travels as integers by `floats_as_integers` or `:as_integers`.
- A large trailing argument that's sent `:on_stack` still goes by address, unless large arguments go on the stack.
- From the stack pointer up, the frame holds the reserved bytes, the stack arguments, the result's buffer and the arguments' buffers. Each begins a whole number of words in, so its address may be misaligned if `stack_alignment` is less than a word. `buffer_alignment` doesn't apply to a large argument that lies on the stack.

### The float count, the copies and a handed-back address
- Only the step that writes one of these needs the machine to have its register, and the other side ignores it.
- The float count is sent on every call, and its register may also be a result register. It leaves out registers that were closed, used up by a shared position, or given a copy.
- Only a lone f32 or f64 that's wholly in one integer register is copied, whether `trailing` or `floats_as_integers` put it there. A copy moves no argument.
- A copy is left out, with no failure, if the float list is too short or a fixed argument has its register. A register that was only closed, or used up by a shared position, can take it.

### Failures
Where several apply, the first that's listed is given.
- A convention is refused if one of its lists repeats a register, its `result_address_register` is an argument register, its stack alignment isn't a power of two, it shares positions between lists of unequal length, its buffer alignment isn't a power of two or exceeds the stack's, it hands back an address with no integer result register, or its `float_count_register` is an argument register or the result address's.
- Any step fails if it's given too few bytes, or if the machine lacks a register that carries the step's values or their addresses. The arguments include the result's address. Then:
  - `send_arguments` fails if the stack pointer is misaligned, or beyond memory or the address space, if the frame would go below `stack_limit`, or if the float count or a copy has no register.
  - `receive_arguments` fails if the stack pointer is misaligned, if the frame reaches outside memory before its stack arguments end, or if an argument's address reaches outside memory.
  - `send_result` fails if the Reply and the plan disagree about whether the result has a buffer, or about its size. A result in registers fails if the stack pointer is beyond memory. One in a buffer fails if its address reaches outside memory, or if there's no register to hand that back in.
  - `receive_result` fails if the stack pointer is misaligned, or if the frame ends outside memory.
