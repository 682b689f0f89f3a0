# argplan
Decides which registers and stack bytes carry each argument of a call, under a calling convention that you describe. Make a plan once for a signature, and it fills and reads a simulated machine for any number of calls, without allocating.

Add it to a program with `stet add DIR local/argplan`, where DIR is this folder.

```stet
import local/argplan { Convention, Machine, Planner, Registers, Signature }

fn main() {
  planner = Planner(Convention {
    argument_registers: Registers { integers: [1, 2], floats: [0, 1] },
    result_registers: Registers { integers: [0], floats: [0] },
  })

  // total(count: i32, item: { id: u32, price: f64 }) -> f64
  plan = planner.plan(Signature { parameters: [:i32, :record([:u32, :f64])], result: :f64 })
  count = plan.argument_field(0)
  price = plan.argument_field(1, [1])
  total = plan.result_field()
  Console.print("{plan.arguments[1]}")  // r2, f0

  var machine = Machine(register_count: 4, memory_size: 1024)
  var arguments = plan.new_arguments(), result = plan.new_result()

  // The caller
  count.set_int(edit arguments, 3)
  price.set_float(edit arguments, 2.5)
  plan.send_arguments(arguments, edit machine)

  // The receiver
  var received = plan.new_arguments(), answer = plan.new_result()
  reply = plan.receive_arguments(machine, edit received)
  total.set_float(edit answer, F64(count.int(received)) * price.float(received))
  plan.send_result(answer, reply, edit machine)

  // The caller again
  plan.receive_result(edit machine, edit result)
  Console.print("{total.float(result)}")  // 7.5
}
```
Use just the caller's steps or just the receiver's if compiled code plays the other side. `send_arguments` pushes the call's frame and `receive_result` pops it, so call that even when there's no result. demo/main.stet also shows large records, a hidden result address and a variadic function.

## How values are placed
A type is `:i8` to `:i64`, `:u8` to `:u64`, `:f32`, `:f64`, `:pointer`, `:record(fields)` or `:array(item, count)`. It's laid out as in C, little-endian, with nothing aligned to more than a word.

1. A large record or array is copied to a buffer in the call's frame, and its address is passed instead.
2. A value is cut into word-sized pieces. A piece that holds only floats takes the next float register, and any other takes the next integer register.
3. If too few are left, the value goes on the stack, in whole words and in argument order. With `splits`, its leading pieces still take registers, up to the first that finds none.
4. A result that's large, or doesn't fit in the result registers, is written to a buffer whose address the caller passes.

| In a Convention | Default | What it says |
|-|-|-|
| `argument_registers`, `result_registers` | | The register numbers of each bank, in the order they're used |
| `word_size` | 8 | The bytes in a register, an address and a stack slot, 4 or 8 |
| `largest_direct_record` | 16 | A record or an array of more bytes is large |
| `splits` | false | A value may begin in registers and end on the stack |
| `backfills` | true | Later arguments may use a bank's leftover registers after a value has found too few |
| `floats_as_integers` | false | Floats use integer registers |
| `trailing` | `:like_fixed` | How a Signature's `trailing` arguments travel. The others are `:as_integers` and `:on_stack` |
| `result_address_register` | none | A register for the result's address. With none, it's a hidden first argument |
| `reserved_stack_bytes` | 0 | Bytes at the stack pointer that hold no argument |
| `stack_alignment` | 16 | The stack pointer has to be a multiple of this, and stays one |

`plan.arguments` and `plan.result` give each value's registers, stack bytes and buffer, for a compiler that emits its own moves. To copy a whole record in or out, use its bytes at `plan.argument_offsets[index]`.

`Planner` fails with `BadConvention`, `plan` with `TooLarge`, a field with `FieldError`, and the four steps of a call with `CallError`.

## What's proved
- No two arguments are given the same register or stack byte, and none is given one that holds the result's address or its buffer.
- Each argument is given room for all of its bytes, inside the call's frame and clear of the reserved bytes.
- If the convention forbids splitting, no argument is partly in registers and partly on the stack.
- Given the banks of a value's pieces and the registers that are left, it goes entirely in registers exactly when there are enough. Otherwise, unless it may be split, it goes entirely on the stack.
- A convention is refused exactly when one of its lists repeats a register, its `result_address_register` is also an argument register, or its alignment isn't a power of two.
- The four steps of a call never allocate, and nor does reading or writing a Field. A step that fails changes nothing.

## What's only tested
- Sizes, offsets, the bank of each piece and which register it gets are compared with a plain version, on generated conventions and signatures. They're also tried on 400 functions that gcc compiled for x86-64.
- That the receiver gets exactly what was sent, in both directions, and that sending changes only what the plan names, are tested on generated calls.

Indexes and sums are checked at run time. Using a Field as the wrong kind of number, or on too few bytes, panics. So may a Reply from another call, or a type that's nested many thousands deep.

## Speed
bench/main.stet times all four steps of a call together. On one x86-64 machine they took 18 ns for three scalars, 34 ns for eight small records and 0.7 ms for 100,000. Making those plans took 0.3 µs, 0.9 µs and 18 ms.
