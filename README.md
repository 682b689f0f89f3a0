# argplan
Decides which registers and stack bytes carry each argument of a call, under a calling convention that you describe. Make a plan once for a signature, and it fills and reads a simulated machine for any number of calls, without allocating.

Add it to a program with `stet add DIR local/argplan`, where DIR is this folder.

```stet
import local/argplan { Convention, Machine, Planner, Registers, Signature }

fn main() {
  planner = Planner(Convention {
    argument_registers: Registers { integers: [1, 2], floats: [0, 1] },
    result_registers: Registers { integers: [0], floats: [0] },
  })

  // total(count: i32, item: { id: u32, price: f64 }) -> f64
  plan = planner.plan(Signature { parameters: [:i32, :record([:u32, :f64])], result: :f64 })
  count = plan.argument_field(0)
  price = plan.argument_field(1, [1])
  total = plan.result_field()
  Console.print("{plan.arguments[1]}")  // r2, f0

  var machine = Machine(register_count: 4, memory_size: 1024)
  var arguments = plan.new_arguments(), result = plan.new_result()

  // The caller
  count.set_int(edit arguments, 3)
  price.set_float(edit arguments, 2.5)
  plan.send_arguments(arguments, edit machine)

  // The receiver
  var received = plan.new_arguments(), answer = plan.new_result()
  reply = plan.receive_arguments(machine, edit received)
  total.set_float(edit answer, F64(count.int(received)) * price.float(received))
  plan.send_result(answer, reply, edit machine)

  // The caller again
  plan.receive_result(edit machine, edit result)
  Console.print("{total.float(result)}")  // 7.5
}
```
Use just the caller's steps or just the receiver's if compiled code plays the other side. `send_arguments` pushes the call's frame and `receive_result` pops it, so call that even when there's no result. demo/main.stet also shows large records, a hidden result address and a variadic function.

Both receiving steps need the stack pointer where the caller's frame begins, and fail with `bad_stack_pointer` if it isn't a multiple of `stack_alignment`. Real code moves it, so you may have to put it back:
- **At a function's first instruction on x86,** `call` has pushed the return address. Raise the stack pointer by a word before `receive_arguments`, and lower it again before the function goes on or returns.
- **After a function that pops something,** as a 32-bit x86 one pops its hidden result's address, set the stack pointer to where `send_arguments` left it, and then call `receive_result`.

## Ready-made conventions
Pass one to `Planner`, or copy and alter it, as in `Convention { ..windows_x64, reserved_stack_bytes: 0 }`. core/platforms.stet lists their registers and choices.

| Name | Tried against compiled code |
|-|-|
| `system_v_x86_64` | Yes. test/gcc.stet calls 400 functions that gcc compiled |
| `windows_x64` | Yes. test/gcc.stet calls 1,200 functions that gcc compiled as `ms_abi`, on Linux. Of those, 400 are called as variadic but defined with fixed parameters. It hasn't met Microsoft's compiler, or run on Windows |
| `aarch64_linux` | Once, by hand, and not on a real processor. The plans for 2,000 signatures matched the callers and receivers that rustc 1.95 compiled, which were run by a small interpreter. The tests have only worked cases |

They leave out unions, packed records, vectors, `long double` and anything that's aligned to more than a word, as by `_Alignas(16)`. A signature can't describe those, and a type with the same size and offsets may be placed elsewhere, with no failure.

An array travels as a record that holds it would. C's array parameter, such as `int a[2]`, is really a pointer, so describe it as `:pointer`.

Trailing arguments aren't promoted, so give C's `va_arg` an `:f64` for a float and an `:i32` for a narrower integer. Empty records and arrays of no items aren't standard C. They take nothing under every convention, and a compiler that allows them may place a call that has one differently.

## How values are placed
A type is `:i8` to `:i64`, `:u8` to `:u64`, `:f32`, `:f64`, `:pointer`, `:record(fields)` or `:array(item, count)`. It's laid out as in C, little-endian, with nothing aligned to more than a word.

1. A large record or array is copied to a buffer in the call's frame, and its address is passed instead.
2. A value is cut into word-sized pieces. A piece that holds only floats takes the next float register, and any other takes the next integer register.
3. If too few are left, the value goes on the stack, in whole words and in argument order. With `splits`, its leading pieces still take registers, up to the first that finds none.
4. A result that's large, or doesn't fit in the result registers, is written to a buffer whose address the caller passes.

| In a Convention | Default | What it says |
|-|-|-|
| `argument_registers`, `result_registers` | | The register numbers of each bank, in the order they're used |
| `word_size` | 8 | The bytes in a register, an address and a stack slot, 4 or 8 |
| `largest_direct_record` | 16 | A record or an array of more bytes is large |
| `splits` | false | A value may begin in registers and end on the stack |
| `backfills` | true | Later arguments may use a bank's leftover registers after a value has found too few. If false, just one bank closes: that of the value's first piece to find no register |
| `floats_as_integers` | false | Floats use integer registers |
| `trailing` | `:like_fixed` | How a Signature's `trailing` arguments travel. The others are `:as_integers` and `:on_stack` |
| `result_address_register` | none | A register for the result's address. With none, it's a hidden first argument |
| `reserved_stack_bytes` | 0 | Bytes at the stack pointer that hold no argument |
| `stack_alignment` | 16 | The stack pointer has to be a multiple of this in every step but `send_result`, and stays one |

Real conventions also need these choices. Each is off by default, and any mix is allowed. A record here may be an array.

| In a Convention | What it says |
|-|-|
| `large_on_stack` | A large argument lies whole among the stack arguments, takes no register and closes no bank. A large result still goes by address |
| `exact_sizes` | A record is also large unless its size is zero or a power of two |
| `records_as_integers` | All of a record's pieces are integer pieces, unless it's a float record |
| `float_records` | A record whose scalars, at any depth, are one to four floats of one type, no wider than a word and with no padding, is a float record. It's never large, and each float takes its own float register, with zeros above. With too few left, an argument goes whole on the stack, even with `splits`, and a result goes by address. This doesn't apply with `floats_as_integers`, or to trailing arguments that are sent `:as_integers` |
| `shared_positions` | Taking an argument register uses up the one at its position in the other bank's list, and closing a bank closes both. A hidden first argument takes a position, but `result_address_register` doesn't |
| `buffer_alignment` | Every buffer begins at a multiple of this. It's 1 by default |
| `hands_back_address` | Sending a result by address also puts that address in the first integer result register. The caller doesn't rely on it |
| `float_count_register` | On every call, the caller puts in this integer register how many float registers the arguments take. The receiver ignores it |
| `copies_trailing_floats` | When a trailing argument is a lone `:f32` or `:f64` that's wholly in one integer register, the caller also puts its bits, with zeros above, in the float argument register at the same position in the other list. There's no copy if that list is too short, or if a fixed argument has that register, which can't happen with `shared_positions`. Copies move no argument, and don't change the frame or the float count. The receiver ignores them, and doesn't need their registers |

`plan.arguments` and `plan.result` give each value's registers, stack bytes and buffer, for a compiler that emits its own moves. Each register carries the value's next word, or for a float record its next `float_size` bytes. `plan.handed_back_register`, `plan.float_count` and `plan.float_copies` give the other registers that a call writes, if there are any. Each FloatCopy has the index of its `argument`, the integer register that it's copied `from`, and the float register that it's copied `to`. To copy a whole record in or out, use its bytes at `plan.argument_offsets[index]`.

`Planner` fails with `BadConvention`, `plan` with `TooLarge`, a field with `FieldError`, and the four steps of a call with `CallError`.

## What's proved
These hold for every convention, signature, value and machine.

**Values arrive** (core/round_trips.stet)
- If `send_arguments` succeeds, so does `receive_arguments` by the same plan, into as many bytes as were sent, and it gives every byte of every argument as it was sent.
- Once the arguments are sent, each copy's register has every byte of its float, with zeros above. With shared positions, as under Windows, no copy is left out because its register is taken.
- If all four steps use one plan and the machine has the result's registers, the caller gets every byte of the result, and its own stack pointer back. Before `send_result`, the receiver may overwrite any register or byte, but has to put the stack pointer back and leave the memory's size alone.
- If the stack pointer has moved since `send_arguments`, by anything but a whole multiple of `stack_alignment`, neither receiving step succeeds by that plan.
- If the arguments were received by the caller's plan, `send_result` with that Reply changes no memory outside that call's result buffer, even if it uses the wrong plan.

**Values are where the convention says** (`Planner.plan`, in the terms of core/placing_rules.stet)
- Each type has C's size, alignment and field offsets, with nothing aligned to more than a word. Each piece has the bank that its contents call for.
- Each argument and the result has exactly the registers and stack bytes that the four rules above and the convention's choices give it. So an argument, or a large one's address, is entirely in registers exactly when enough are left, unless `trailing` or `large_on_stack` sends it to the stack. One that doesn't fit is entirely on the stack if it's a float record or the convention forbids splitting.
- Adding trailing arguments leaves each earlier argument, and the result, in the same registers and stack bytes. For a value that goes by address, that's only true of the place that carries the address. Its buffer may move.
- No two arguments are given the same register or stack byte, and none is given one that holds the result's address, its buffer or the float count.
- Each argument and the result has room for all of its bytes, and what's on the stack is inside the call's frame and clear of the reserved bytes. Pushing the frame keeps the stack pointer aligned, and every buffer begins at a multiple of `buffer_alignment`.
- The plan's float count is the number of its arguments' float registers. That and a handed-back address have the registers that the convention names.
- The plan lists exactly the copies that `copies_trailing_floats` calls for, in argument order. No copy shares its register with an argument or another copy.
- A convention is refused exactly when one of its lists repeats a register, its `result_address_register` is also an argument register, its `float_count_register` is either of those, an alignment isn't a power of two, its buffer alignment exceeds its stack alignment, it shares positions between lists of unequal length, or it hands back an address and has no integer result register.

**Each step does what the plan says** (core/calls.stet, in the terms of core/routes.stet)
- Sending puts each value's bytes in its own registers, stack bytes or buffer, and fills the rest of a word with the sign or with zeros. Sending the arguments also sets the float count and the copies, if the plan has any. It changes no other register or byte. A result that goes by address changes just its own bytes there, and any register that hands its address back.
- Receiving reads each value from those places, even if other code filled them, and ignores spare bits. It writes nothing past the plan's values, and changes nothing in the machine but for popping the frame.
- A step that fails changes nothing. It fails exactly when:
  - it's given too few bytes for the values
  - the machine lacks a register that the step's values name, or that it would write
  - the stack that it needs is outside memory
  - it's any step but `send_result`, and the stack pointer is misaligned, even if no value is on the stack
  - it's `send_arguments`, and the stack pointer is beyond the address space (4 GB with 4-byte words), or the frame would go below `stack_limit`
  - an address that it follows reaches outside memory
  - the Reply and the plan disagree about whether the result has a buffer, or about its size
- `new_arguments` and `new_result` return enough bytes for the steps, all zero.
- The steps never allocate, and never panic.

**Fields** (core/fields.stet)
- A path gives a Field exactly when it leads to a scalar, and that has the scalar's offset, size and kind.
- Setting a Field changes only its own bytes. Reading and writing never allocate.
- `set_bits` accepts exactly the numbers that fit, and stores them little-endian. `bits` gives them back, and `float` reads those bits at the Field's own width.
- `set_int` accepts exactly the numbers that fit, and stores them little-endian at the Field's own width, in two's complement if it's signed.
- `int` reads any bytes by that same rule, whoever wrote them. It fails only for an unsigned number that's too large for an Int.

## What's only tested
- That `plan` accepts every signature that fits in the address space. The proofs are about the plans that it returns.
- The order of the buffers in the frame, that each begins a whole number of words into it, that the frame is no larger than it has to be, and that a receiver asks for no more of it than the reserved bytes and the stack arguments.
- That `copies_trailing_floats` leaves the frame's size alone, and that under Windows, trailing arguments can be received by a plan that has them as fixed ones.
- That an array travels as a record that holds it would.
- A Convention's defaults, and which BadConvention or CallError a failure gives.
- That a variadic function which receives by a shorter plan gets its values, and that `Field.float` gives back what was set.
- That the rules, as the claims state them, are the intended ones. They're compared with a separate plain version on generated conventions and signatures.
- That the ready-made conventions are those of real compiled code, as far as their table above says.

In planning and in Fields, some indexes and sums are checked at run time. Using a Field as the wrong kind of number, or on too few bytes, panics. So may planning a type that's nested many thousands deep.

These mistakes can give a wrong value with no failure:
- Planning different types on the two sides, or using a Field from another plan.
- Receiving the arguments or the result when the stack pointer is a whole multiple of `stack_alignment` away from where the caller's frame begins. So with an alignment of a word or less, even a pushed return address or a popped word goes unnoticed.
- Answering with the Reply of another call whose result's buffer is the same size.
- Calling `receive_result` by another plan than the one that sent the arguments, even a shorter plan for the same variadic function.

A receiver follows any address that's inside memory, even zero or one below `stack_limit`. So `stack_limit` doesn't protect memory from a caller that you don't trust.

## Speed
bench/main.stet times all four steps of a call together. On one x86-64 machine they took 18 ns for three scalars, 34 ns for eight small records and 0.7 ms for 100,000. Making those plans took 0.3 µs, 0.9 µs and 18 ms. Those are for a convention that makes none of the nine choices. Even then, the choices cost a call with large records a few nanoseconds.
