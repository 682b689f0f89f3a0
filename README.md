# argplan
An interpreter or an emulator that calls compiled functions has to put each argument where the function expects it. This package works that out for a *calling convention*, which is a set of rules for using registers and the stack. You can describe your own convention or use a ready-made one. You make a plan once for a function's signature, and the plan fills and reads a simulated machine for any number of calls, without allocating.

## Making a call
Run these commands in an empty folder, where DIR is the path of this package.

```sh
stet new . tool empty
stet add DIR local/argplan
```

Replace src/main.stet with this program, which plays both the caller and the function that receives the call.

```stet
import local/argplan { Convention, Machine, Planner, Registers, Signature }

fn main() {
  planner = Planner(Convention {
    argument_registers: Registers { integers: [1, 2], floats: [0, 1] },
    result_registers: Registers { integers: [0], floats: [0] },
  })

  // This plans total(count: i32, item: { id: u32, price: f64 }) -> f64.
  plan = planner.plan(Signature { parameters: [:i32, :record([:u32, :f64])], result: :f64 })
  Console.print("The item travels in {plan.arguments[1]}.")

  // A Field reads or sets one number in the bytes of the arguments or the result.
  count = plan.argument_field(0)
  price = plan.argument_field(1, [1])
  total = plan.result_field()
  var machine = Machine(register_count: 4, memory_size: 1024)

  // 1. The caller sends the arguments.
  var arguments = plan.new_arguments()
  count.set_int(edit arguments, 3)
  price.set_float(edit arguments, 2.5)
  plan.send_arguments(arguments, edit machine)

  // 2. The receiver reads them, and keeps the Reply, which says where its result goes.
  var received = plan.new_arguments()
  reply = plan.receive_arguments(machine, edit received)

  // 3. The receiver sends its result.
  var answer = plan.new_result()
  total.set_float(edit answer, F64(count.int(received)) * price.float(received))
  plan.send_result(answer, reply, edit machine)

  // 4. The caller reads the result.
  var result = plan.new_result()
  plan.receive_result(edit machine, edit result)
  Console.print("The total is {total.float(result)}.")
}
```

Then `stet run src/main.stet` prints this. Integer registers are shown as r0, r1 and so on, and float registers as f0, f1.

```text
The item travels in r2, f0.
The total is 7.5.
```

If compiled code plays one side, take just the other side's two steps. demo/main.stet also shows large records and a variadic function, whose optional arguments are a Signature's `trailing` ones.

`Planner` fails with `BadConvention`, `plan` with `TooLarge`, a field with `FieldError`, and the four steps with `CallError`. A compiler that emits its own moves can read every place from the Plan's public fields, which core/plans.stet describes. To copy a whole record in or out, use its bytes at `plan.argument_offsets[index]`.

## The stack pointer
A call's *frame* is the part of the stack that the call uses. `send_arguments` pushes it and `receive_result` pops it, so take that last step even when there's no result.

Both receiving steps need the stack pointer where the frame begins, and fail with `bad_stack_pointer` if it isn't a multiple of `stack_alignment`. Real code moves it, so you may have to put it back:
- At a function's first instruction on x86, `call` has pushed the return address. Raise the stack pointer by a word before `receive_arguments`, and lower it again before the function goes on or returns.
- Some functions pop something, as a 32-bit x86 one pops its result's address. Set the stack pointer to where `send_arguments` left it, and then call `receive_result`.

A move by a whole multiple of the alignment gives wrong values with no failure. So with an alignment of a word or less, both of those mistakes go unnoticed.

## How values are placed
A type is `:i8` to `:i64`, `:u8` to `:u64`, `:f32`, `:f64`, `:pointer`, `:record(fields)` or `:array(item, count)`. It's laid out as in C, little-endian, with nothing aligned to more than a word. An array travels as a record that holds it would, so "record" below means either.

The registers are in two sets, called *banks*, one for integers and one for floats. A Convention lists each bank's `argument_registers` and `result_registers` in the order they're used.

1. A large record is copied to a *buffer* in the frame, and its address is passed instead.
2. A value is cut into word-sized pieces. A piece that holds only floats takes the next float register, and any other takes the next integer register.
3. If too few are left, the value goes on the stack, in whole words and in argument order.
4. A result that's large, or doesn't fit in the result registers, goes in a buffer whose address the caller passes as a hidden first argument.

These settings adjust the rules. core/conventions.stet describes each in full, and NOTES.md says how they combine.

| Setting | Default | Meaning |
|-|-|-|
| `word_size` | 8 | A register, an address and a stack slot have 4 or 8 bytes. |
| `largest_direct_record` | 16 | A record of more bytes is large. |
| `splits` | false | An argument may begin in registers and end on the stack. |
| `backfills` | true | Later arguments may use the registers that were too few for an earlier one. |
| `floats_as_integers` | false | Floats use integer registers. |
| `trailing` | `:like_fixed` | Trailing arguments can instead go `:as_integers` or `:on_stack`. |
| `result_address_register` | none | The result's address has this register to itself. |
| `reserved_stack_bytes` | 0 | This many bytes at the start of the frame hold no argument. |
| `stack_alignment` | 16 | The stack pointer has to be a multiple of this, except in `send_result`. |

Real platforms also need these nine choices. Each is off by default, and any mix is allowed.

| Choice | Meaning |
|-|-|
| `large_on_stack` | A large argument lies whole on the stack, with no address. |
| `exact_sizes` | A record is also large unless its size is zero or a power of two. |
| `records_as_integers` | All of a record's pieces use integer registers. |
| `float_records` | A record of one to four floats of one type takes a float register for each. |
| `shared_positions` | Taking an argument register uses up the one at its position in the other bank. |
| `buffer_alignment` | Every buffer begins at a multiple of this, which is 1 by default. |
| `hands_back_address` | The receiver returns a result's address in the first integer result register. |
| `float_count_register` | The caller says in this register how many float registers the arguments take. |
| `copies_trailing_floats` | A trailing float in an integer register is also sent in the float register at its position. |

The ready-made conventions are `system_v_x86_64`, `windows_x64` and `aarch64_linux`. Pass one to `Planner`, or alter a copy, as in `Convention { ..windows_x64, reserved_stack_bytes: 0 }`.

## Limits
- A signature can't describe a union, a packed record, a vector, a `long double` or anything that's aligned to more than a word. A type with the same size and offsets may be placed elsewhere, with no failure.
- C's array parameter, such as `int a[2]`, is really a pointer, so describe it as `:pointer`.
- Trailing arguments aren't promoted, so give C's `va_arg` an `:f64` for a float and an `:i32` for a narrower integer.
- Empty records and arrays take no place. They aren't standard C, and a compiler that allows them may place such a call differently.
- A value or a frame can have at most 2^32 bytes with 4-byte words, or 2^48 with 8-byte ones.
- Planning a type that's nested many thousands deep may panic. So does using a Field as the wrong kind of number, or on too few bytes.
- `set_float` rounds as C does, so a number that's too large for an f32 becomes an infinity. It and `float` may change a NaN's bits, which `set_bits` and `bits` keep.
- A receiver follows any address that's inside memory, even zero or one below the machine's `stack_limit`. So that limit doesn't protect memory from a caller that you don't trust.

Nothing checks that the steps belong to the same call, so these mistakes can give a wrong value with no failure:
- You plan different types on the two sides, or use a Field from another plan.
- You answer with the Reply of another call whose result's buffer is the same size.
- You call `receive_result` twice, or by another plan than the one that sent the arguments, even a shorter one for the same variadic function.

## What's proved
These hold for every convention, signature, value and machine.

**Values arrive** (core/round_trips.stet).
- Arguments that were sent can be received by the same plan, and have every byte as it was sent.
- If all four steps use one plan and the machine has the result's registers, the caller gets every byte of the result, and its stack pointer back. Before it answers, the receiver may overwrite any register or byte, if it puts the stack pointer back and leaves the memory's size alone.
- A trailing float's copy has all of its bytes. With shared positions, no copy is left out because its register is taken.
- A plan receives nothing if the stack pointer has moved, since it sent the arguments, by anything but a whole multiple of the alignment.
- If the arguments were received by the caller's plan, answering with that Reply changes no memory outside the call's result buffer, even by the wrong plan.

**Values are where the convention says** (core/plans.stet).
- Each type has the layout above, and each argument, copy and result has exactly the registers and stack bytes that the rules give it. So without `splits`, an argument that doesn't fit in the registers goes entirely on the stack. The float count and the register that hands an address back are right too.
- No two arguments or copies share a register or a byte, with each other, the float count, or the result's address or buffer.
- Each value has room for all of its bytes. What's on the stack is inside the frame and clear of the reserved bytes, and the frame and its buffers are aligned as the convention asks.
- Adding trailing arguments moves no earlier argument, nor the result. A buffer may move, but not the place that carries its address.
- A convention is refused exactly when it has one of the faults that NOTES.md lists.

**Each step does what the plan says** (core/calls.stet).
- Sending puts each value in its place, and changes only the registers and bytes that the plan names. A result that goes by address is written to the address that the receiver was given.
- Receiving reads each value from its place, even if other code filled it. It writes nothing past the plan's values, and changes nothing in the machine but for popping the frame.
- A step fails exactly when it has one of the reasons that NOTES.md lists, and then it changes nothing.
- The steps never allocate or panic, and `new_arguments` and `new_result` give them enough bytes, all zero.

**Fields read and set the right bytes** (core/fields.stet).
- A path gives a Field exactly when it leads to a number, and that Field has the number's offset, size and kind.
- `set_int` and `set_bits` accept exactly the numbers that fit. They store, and `int` and `bits` read, little-endian bytes at the Field's width, with signed integers in two's complement. `int` fails only for a number that's too large for an Int.
- Setting a Field changes only its own bytes, and neither reading nor setting one allocates.

## What's only tested
- The rules that the proofs state are the intended ones. They're compared with a separate plain version, on generated conventions and signatures.
- `plan` accepts every signature that fits in the address space. The proofs are about the plans that it returns, and some of its sums and indexes are checked as it runs.
- The frame has its buffers in order, at whole words, and is no larger than it has to be. Copies don't change its size, and a receiver needs it only as far as the stack arguments.
- A Convention has the defaults above, and each failure is the right one.
- An array travels as a record would, and `Field.float` gives back what was set.
- A variadic function can receive by a shorter plan, and under Windows by one that has its trailing arguments as fixed ones.
- The two x86-64 conventions agree with gcc on Linux, for 400 System V functions and 1,200 Windows ones (test/gcc.stet). `windows_x64` hasn't met Microsoft's compiler, or run on Windows.
- `aarch64_linux` has only worked cases, and hasn't run on a real processor. Its plans for 2,000 signatures were once compared by hand with code from rustc 1.95, run by a small interpreter.

In this folder, `stet prove --thorough` checks the proofs, and `stet test --thorough --scripts` runs the tests.

## Speed
On one x86-64 machine, bench/main.stet timed all four steps together at 18 ns for three numbers, 34 ns for eight small records and 0.7 ms for 100,000. Making those plans took 0.3 µs, 0.9 µs and 18 ms. That convention makes none of the nine choices, though they cost even its calls with large records a few nanoseconds.

A few percent is lost in the noise of a timing. So after changing a step, run `bench/count.sh COMMIT`, which needs valgrind. It counts the instructions for a call in four small programs, here and at that commit, and fails if one has risen by more than 2%.
