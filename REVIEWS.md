# Reviews

## 2027-01-07, at 9e106f9
**No bug found.**

### What was tried
All of it was from a separate program that added the package with `stet add`.
- README.md's example prints what it says.
- 100,000 drawn conventions and signatures, with every choice mixed, against a model written anew for this review. The plans and the refusals all agreed, and 2,035 of the plans had copies.
- The direction that test/gcc.stet leaves out, with gcc as the caller. 1,500 System V and 1,500 `ms_abi` calls, at -O0 and -O2, had every argument, copy and float count where the plan says, and got their results from where it says.
- 20,000 AArch64 plans against a separate statement of that platform's rules, from memory. No AArch64 code was run.
- `set_int` and `int` against two's complement, on every 8- and 16-bit number and around each power of two.
- Sizes, counts, alignments and register numbers at and past their limits, and a call at the very top of a 4 GB memory. Each was planned or refused, with no panic.
- 400,000 arguments, 40,000 fields, 40,000 levels of nesting and 40,000 registers in each bank. No plan took more than 0.3 s.

### Gaps for the owner to decide
These weren't written down before this review. The first three give a wrong value with no failure.
1. **A receiver has to step over x86's return address.** Under System V, send seven i64s, of which the last is 7. Push the return address 0x401000, as `call` does, and then receive. The seventh argument is 0x401000. An emulator that stops at a function's first instruction has just that machine. Is a warning in README.md enough, or should the receiver refuse a misaligned stack pointer?
2. **An array parameter is passed by value, but C passes its address.** Under System V, `(:array(:i32, 2))` puts both items in r7. gcc's code for `int f(int a[2])` follows r7 as a pointer. Rule 7 in NOTES.md reads as if this worked, since standard C has the type. Should the ready-made conventions' limits say to use `:pointer`?
3. **The caller can finish a call by the wrong plan.** Under Windows, send `(i32, ... i32, i32, i32) -> {i32, i32, i32}`, whose last argument is 5, and answer with 42 in the first field. `receive_result` by the plan with no trailing arguments gives 5, and leaves the stack pointer 16 bytes low. A receiver may use that shorter plan, so it's an easy mistake.
4. **No claim or test says which bytes `set_int` writes or `int` reads.** They're right today. But in a scratch copy where both flipped the lowest bit, for signed and then for unsigned types, core/fields.stet still proved and all 115 tests passed. test/gcc.stet uses only `bits`. Compiled code would then read 7 as 6.

These are in README.md or NOTES.md already, and each does what's said there.

5. **A copy that's left out**, which is the open question in NOTES.md. With r4, r5 and f7, f3, `(f64, ... f64)` has no copy, and a receiver of `(f64, f64)` would read a stale f3. Without shared positions, a copy that's made can miss too: `(i32, ... f64)` copies to f3, as the ticket's case 6 asks, but `(i32, f64)` reads f7. So refusing just the first signature wouldn't make such a convention safe for a fixed receiver.
6. **Limits that give a wrong value with no failure.**
   - A trailing f32 of 2.5 is read as 5.3e-315 by a receiver that expects C's promotion to f64.
   - `set_float` stores 1e300 in an f32 as an infinity.
   - Under Windows, `({}, i32)` has the i32 in r1, and gcc reads r2.
   - Answering 42 with an inner call's Reply gives the caller 0. So does a second `receive_result`, which also pops the frame twice.
   - An f64's Field from another plan reads an f32's bytes as a tiny number.
7. **A type that's nested a million deep** ends the program with a panic.
