# Reviews

## 2027-01-07, at 9e106f9
**No bug found.**

### What was tried
All of it was from a separate program that added the package with `stet add`.
- README.md's example prints what it says.
- 100,000 drawn conventions and signatures, with every choice mixed, against a model written anew for this review. The plans and the refusals all agreed, and 2,035 of the plans had copies.
- The direction that test/gcc.stet leaves out, with gcc as the caller. 1,500 System V and 1,500 `ms_abi` calls, at -O0 and -O2, had every argument, copy and float count where the plan says, and got their results from where it says.
- 20,000 AArch64 plans against a separate statement of that platform's rules, from memory. No AArch64 code was run.
- `set_int` and `int` against two's complement, on every 8- and 16-bit number and around each power of two.
- Sizes, counts, alignments and register numbers at and past their limits, and a call at the very top of a 4 GB memory. Each was planned or refused, with no panic.
- 400,000 arguments, 40,000 fields, 40,000 levels of nesting and 40,000 registers in each bank. No plan took more than 0.3 s.

### Gaps for the owner to decide
These weren't written down before this review. The first three give a wrong value with no failure.
1. **A receiver has to step over x86's return address.** Under System V, send seven i64s, of which the last is 7. Push the return address 0x401000, as `call` does, and then receive. The seventh argument is 0x401000. An emulator that stops at a function's first instruction has just that machine. Is a warning in README.md enough, or should the receiver refuse a misaligned stack pointer?
2. **An array parameter is passed by value, but C passes its address.** Under System V, `(:array(:i32, 2))` puts both items in r7. gcc's code for `int f(int a[2])` follows r7 as a pointer. Rule 7 in NOTES.md reads as if this worked, since standard C has the type. Should the ready-made conventions' limits say to use `:pointer`?
3. **The caller can finish a call by the wrong plan.** Under Windows, send `(i32, ... i32, i32, i32) -> {i32, i32, i32}`, whose last argument is 5, and answer with 42 in the first field. `receive_result` by the plan with no trailing arguments gives 5, and leaves the stack pointer 16 bytes low. A receiver may use that shorter plan, so it's an easy mistake.
4. **No claim or test says which bytes `set_int` writes or `int` reads.** They're right today. But in a scratch copy where both flipped the lowest bit, for signed and then for unsigned types, core/fields.stet still proved and all 115 tests passed. test/gcc.stet uses only `bits`. Compiled code would then read 7 as 6.

These are in README.md or NOTES.md already, and each does what's said there.

5. **A copy that's left out**, which is the open question in NOTES.md. With r4, r5 and f7, f3, `(f64, ... f64)` has no copy, and a receiver of `(f64, f64)` would read a stale f3. Without shared positions, a copy that's made can miss too: `(i32, ... f64)` copies to f3, as the ticket's case 6 asks, but `(i32, f64)` reads f7. So refusing just the first signature wouldn't make such a convention safe for a fixed receiver.
6. **Limits that give a wrong value with no failure.**
   - A trailing f32 of 2.5 is read as 5.3e-315 by a receiver that expects C's promotion to f64.
   - `set_float` stores 1e300 in an f32 as an infinity.
   - Under Windows, `({}, i32)` has the i32 in r1, and gcc reads r2.
   - Answering 42 with an inner call's Reply gives the caller 0. So does a second `receive_result`, which also pops the frame twice.
   - An f64's Field from another plan reads an f32's bytes as a tiny number.
7. **A type that's nested a million deep** ends the program with a panic.

## 2027-01-07, at 259f071
**No bug found.** This review looked where the one above didn't, whose gaps are all still open.

### What was tried
- **4-byte words on real code.** 4,000 calls to 32-bit x86 functions that gcc compiled at -O0 and -O2, under conventions that describe cdecl and `regparm(3)`, with float results in integer registers. All agreed. A wrong `backfills` made 98 of 300 calls fail, so the comparison can fail.
- **A second compiler.** 4,000 System V and Windows calls to functions that rustc 1.95 compiled, with types up to three levels deep. All agreed. Both sets began with junk in the registers, the stack and the padding, and compared numbers from `set_int` and `set_float` with literals in the compiled code.
- **Other builds.** 50,000 drawn conventions and calls, with wild addresses and stack pointers between the steps. Development, optimized, release, JavaScript and WebAssembly builds gave the same plans, bytes and failures, and none panicked.
- **An interpreter's use.** Plans kept in a Map, fib(25) by nested calls with hidden results under each ready-made convention, recursion until the simulated stack ran out, and eight tasks sharing one plan. Each gave the right answer or failure.
- **Time.** Looking up every Field of 40,000 took under 5 ms, and planning 400,000 trailing floats under Windows took 0.1 s. The copies didn't slow a convention that doesn't ask for them. Its calls take 1 to 2% fewer instructions than at 638d170, and its plans under 1% more.

No AArch64 code was run, and nothing was tried on Windows itself.

### Gaps for the owner to decide
1. **A record that C aligns to 16 gets a wrong value with no failure.** Under System V, take seven `long`s and then `struct { _Alignas(16) int64_t a; int64_t b; }`, described as `:record([:i64, :i64])`, which has the same size and offsets. The plan puts it in stack[8..24], but gcc reads stack[16..32]. Sending {100, 200} gave the function an `a` of 200. A Type can't state that alignment, but rule 7 in NOTES.md promises every type that standard C has, and README.md leaves out only unions, packed records and vectors. Should both name `_Alignas` and `long double` too?
2. **A convention can't say that the receiver pops anything.** A 32-bit x86 function on Linux pops its hidden result's address. With the stack pointer as gcc's code left it, `receive_result` read {10, 20, 30} as {20, 30, junk}, and left the stack pointer 4 bytes high, with no failure. It's right if the caller puts the stack pointer back first. README.md warns of a moved stack pointer, but not that some real conventions always move it.
3. **A null result address is written to.** Under Windows, receive `() -> {i32, i32, i32}` with r1 at 0. `send_result` succeeds and overwrites bytes 0 to 11, though `stack_limit` is 512. NOTES.md allows this, but an interpreter that runs untrusted code has to know that `stack_limit` doesn't protect the memory below it from a receiver.
4. **Rule 8's "costs me nothing" isn't quite so for large records.** With no choice made, a call with two 64-byte arguments and a 64-byte result takes 801 instructions, against 706 at e195967, before the choices. Its best time went from 53 ns to between 56 and 60, on a noisy machine. Calls of scalars and small records were no slower.
