# Notes

## Open questions about the spec
- **Are "optional trailing arguments" those of a variadic function, or parameters with defaults?** They're taken as variadic, like C's `...`: each call chooses their number and types. They aren't promoted as C's are, since the receiver has to get exactly what was sent.
- **May later arguments use the registers that a spilled record left free?** Real conventions differ, so the convention says. By default they may.
- **Without backfilling, should a record that's short of both banks close both?** It closes only the first to run out, so the order of its fields decides. With one register left in each, and 32-byte records passed directly, a later f64 still gets one after `{i64, i64, f64, f64}`, but not after `{f64, f64, i64, i64}`. Closing both would move such arguments to the stack.
- **What does splitting allow?** A record's leading pieces take registers until one finds none, and the rest of the record lies on the stack in one run.
- **Should `set_float` refuse a number that's too large for an f32?** It rounds as C does, so 1e300 is sent as an infinity with no failure, though `set_int` refuses what doesn't fit.
- **Should the steps check that they belong to the same call?** They don't. A recursive function that answers with its inner call's Reply, a receiver that leaves the stack pointer moved, and a second `receive_result` can each give the caller a wrong result with no failure. Checking would take a token from `send_arguments` to `receive_result`, and a receiver that pops its own stack before `send_result`.
- **Should a Field be tied to its plan?** It works on any bytes that are long enough, so one from another plan silently reads or sets another value. Checking would take a type of their own for a call's values, in place of plain bytes.
- **Should there be a limit on how deeply types nest?** There's none, so planning panics when the stack runs out. A native build planned 100,000 levels, but not a million. It matters only if types come from untrusted input.

## Rules that must always hold
1. The receiver gets exactly the values that I sent, and I get exactly the result that it sent back.
2. No two of my arguments share a register or a byte, with each other or with the room for the result.
3. If my convention forbids splitting, a record that doesn't fit in the remaining registers goes entirely on the stack.
4. Each argument is where my convention says, so that compiled code finds it, and adding trailing arguments doesn't move the earlier ones.
5. Filling and reading the registers never allocates.
6. A call changes only the registers and memory that its plan names, and one that's refused changes nothing.

## Other rules that a user would notice
- A lone integer that's narrower than a word fills its register or stack slot with its sign, or with zeros if it's unsigned. Anything else is filled with zeros. The receiver ignores those spare bits.
- A record's padding travels with it. In the bytes that are sent and received, each value is padded to whole words, and receiving zeroes that gap.
- `Field.float` and `set_float` may change the bits of a NaN. `bits` and `set_bits` keep them.
- A scalar is never passed by address. With 4-byte words, an 8-byte scalar is two pieces, and is split or spilled as a record is.
- An empty record or array takes no register and no stack.
- A result is never split, and a scalar result that has no register goes by address too.
- The frame holds the reserved bytes, the stack arguments, the result's buffer and the arguments' buffers, in that order from the stack pointer up. Each begins a whole number of words above the stack pointer, so its address may be misaligned if `stack_alignment` is less than a word.
- Adding trailing arguments may move an earlier argument's buffer, or the result's, but not the place that carries its address.
- The receiver follows the addresses that it's given, wherever in memory they point. It fails on one that reaches outside memory, and for the result's address that happens when the result is sent.
- The receiver doesn't hand the result's address back in a register.
- A trailing argument that's sent `:on_stack` closes no bank of registers, and a large one still goes by address.
- A value or a frame can't be larger than 2^32 bytes with 4-byte words, or 2^48 with 8-byte ones.
