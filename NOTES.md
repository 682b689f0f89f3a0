# Notes

## Open questions about the spec
None.

## Rules that must always hold
1. With any mix of a convention's choices, the receiver gets exactly the values that I sent, and I get exactly the result that it sent back.
2. No two of my arguments share a register or a byte, with each other or with the room for the result. That includes their copies.
3. If my convention forbids splitting, a record that doesn't fit in the remaining registers goes entirely on the stack.
4. Each argument is where my convention says, so that compiled code finds it, and adding trailing arguments doesn't move the earlier ones.
5. Filling and reading the registers never allocates.
6. A call changes only the registers and memory that its plan names, and one that's refused changes nothing.
7. Under a ready-made convention, every value is where that platform's compiled code looks for it, if a signature can describe its type and standard C has it. An array stands for a record that holds it, and not for C's array parameter. Under Windows, it finds a trailing float whether it reads it as a trailing argument or as a fixed one.
8. Each of the nine choices for real conventions is off by default. Even if I make none, they cost a call with large records a few nanoseconds.
9. Neither the arguments nor the result can be received unless the stack pointer is a multiple of my convention's stack alignment, even if no value is on the stack.
10. An integer that I set has the bytes that compiled code reads as that number, and I read its integers as it meant them. That's little-endian two's complement, at the field's width.

## Other rules that a user would notice
- Trailing arguments are those of a variadic function: each call chooses their number and types. They aren't promoted as C's are.
- A lone integer that's narrower than a word fills its register or stack slot with its sign, or with zeros if it's unsigned. Anything else is filled with zeros. The receiver ignores those spare bits.
- A record's padding travels with it. In the bytes that are sent and received, each value is padded to whole words, and receiving zeroes that gap.
- `Field.float` and `set_float` may change the bits of a NaN. `bits` and `set_bits` keep them.
- `set_float` rounds as C does, so a number that's too large for an f32 is sent as an infinity, with no failure.
- A scalar is never passed by address. With 4-byte words, an 8-byte scalar is two pieces, and is split or spilled as a record is.
- An empty record or array takes no register, no position and no stack, under every convention. That's an accepted limit: standard C has neither, gcc may place a call that has one differently, and nothing warns of it. It has no scalars, so it spoils a float record only if its alignment adds padding.
- By default, later arguments may use the registers that a spilled record left free.
- Without backfilling or shared positions, a record that's short of both banks closes only the first to run out, so the order of its fields decides.
- With splitting, a record's leading pieces take registers until one finds none, and the rest of it lies on the stack in one run. A float record is never split.
- With shared positions, each piece of a record takes a position of its own.
- A result is never split, and a scalar result that has no register goes by address too.
- Exact sizes, records as integers and float records apply to results as well as to arguments.
- The frame holds the reserved bytes, the stack arguments, the result's buffer and the arguments' buffers, in that order from the stack pointer up. Each begins a whole number of words above the stack pointer, so its address may be misaligned if `stack_alignment` is less than a word.
- A large argument that lies on the stack isn't a buffer, so the buffer alignment doesn't apply to it.
- Adding trailing arguments may move an earlier argument's buffer, or the result's, but not the place that carries its address.
- When receiving, a misaligned stack pointer fails as one outside memory does, with `bad_stack_pointer`. That ranks after `too_few_bytes` and `too_few_registers`, and before `bad_address`. `send_result` doesn't check the alignment.
- The receiver follows the addresses that it's given, wherever in memory they point. It fails on one that reaches outside memory, and for the result's address that happens when the result is sent.
- Address zero is an address like any other. `stack_limit` only limits the frames that are pushed, and doesn't guard memory against the addresses that a receiver follows.
- The receiver hands the result's address back only if the convention says so. Only `send_result` needs the machine to have that register.
- The float count leaves out registers that were closed, used up by a shared position, or given a copy. Only `send_arguments` needs the machine to have its register, which may also be a result register.
- A trailing float is copied whether `trailing` or `floats_as_integers` put it in an integer register. A float register that was only closed, or used up by a shared position, can take the copy.
- A copy whose register a fixed argument has is left out, and the signature isn't refused. With registers r4, r5 and f7, f3, `(f64, ... f64)` has the fixed f64 in f7, so the trailing one is only in r4. That can't happen with shared positions, as under Windows.
- The receiver ignores the copies. Only `send_arguments` needs the machine to have their registers.
- A trailing argument that's sent `:on_stack` closes no bank of registers. A large one still goes by address, unless large arguments go on the stack. A float record is never large, so it lies there whole.
- A trailing argument that's sent `:as_integers` is never a float record, so it may be large.
- A value or a frame can't be larger than 2^32 bytes with 4-byte words, or 2^48 with 8-byte ones.
- The steps don't check that they belong to the same call. Another call's Reply with a buffer of the same size, a stack pointer that's left moved by a whole multiple of the alignment, and a second `receive_result` can each give a wrong result with no failure.
- A Field isn't tied to its plan. It works on any bytes that are long enough, so one from another plan silently reads or sets another value.
- There's no limit on how deeply types nest, so planning panics when the stack runs out. A native build planned 100,000 levels, but not a million.
