// The rules of a calling convention, as its inventor describes them.

import ./layouts { WordSize }
import ./placing { Bank, Register, Registers, has_no_repeats }

// How the optional arguments of a variadic call travel.
pub type Trailing = like_fixed | as_integers | on_stack

pub data Convention {
  word_size: WordSize = 8,
  argument_registers: Registers,
  // A result that's large, or doesn't fit in these, is written to an address that the caller gives.
  result_registers: Registers,
  // The integer register that carries that address. With none, it's a hidden first argument.
  result_address_register: Size? = none,
  // A record or an array of more bytes than this is large, unless it's a float record. A large
  // result goes by address, and so does a large argument unless `large_on_stack` is set.
  largest_direct_record: Size = 16,
  // Whether a value may begin in the last registers and end on the stack.
  splits: Bool = false,
  // Whether later arguments may use a bank's leftover registers once a value has found too few.
  // If not, just one bank is closed: that of the value's first piece to find no register.
  backfills: Bool = true,
  // Whether floats travel in integer registers, as on a processor that has no others.
  floats_as_integers: Bool = false,
  trailing: Trailing = :like_fixed,
  // Bytes at the start of the frame that hold no argument, such as the 32 in which a Windows
  // function may save its registers. A return address that's pushed below the frame isn't counted.
  reserved_stack_bytes: Size = 0,
  // The stack pointer is a multiple of this at each call. It has to be a power of two.
  stack_alignment: Size = 16,
  // Whether a large argument lies whole among the stack arguments, instead of going by address.
  large_on_stack: Bool = false,
  // Whether a record or an array is also large unless its size is zero or a power of two.
  exact_sizes: Bool = false,
  // Whether all the pieces of a record or an array are integer pieces.
  records_as_integers: Bool = false,
  // Whether each float of a float record takes a float register of its own. That's a record or an
  // array of one to four floats of one type, no wider than a word and with no padding. It's never
  // large or split. This has no effect on a value that travels as integers because of
  // `floats_as_integers` or `trailing`.
  float_records: Bool = false,
  // Whether taking an argument register uses up the one at its position in the other bank's list,
  // and closing a bank closes both. The two lists have to be equally long.
  shared_positions: Bool = false,
  // Every buffer begins at a multiple of this. It has to be a power of two, and no more than
  // `stack_alignment`.
  buffer_alignment: Size = 1,
  // Whether sending a result by address also puts that address in the first integer result
  // register.
  hands_back_address: Bool = false,
  // An integer register in which every caller says how many float registers its arguments take.
  float_count_register: Size? = none,
  // Whether a trailing f32 or f64 that's wholly in one integer register is also sent in the float
  // argument register at the same position, if there is one and no argument has it.
  copies_trailing_floats: Bool = false,
}

pub type BadConvention =
  | repeated_register(Register)
  | stack_alignment(Size)
  | unequal_banks
  | buffer_alignment(Size)
  | no_register_to_hand_back

BadConvention is Shown {
  fn text(self) -> Text {
    match self {
      :repeated_register(register) => "register {register} is listed twice"
      :stack_alignment(bytes) => "a stack alignment of {bytes} isn't a power of two"
      :unequal_banks => "shared positions need as many float argument registers as integer ones"
      :buffer_alignment(bytes) =>
        "a buffer alignment of {bytes} isn't a power of two, or exceeds the stack alignment"
      :no_register_to_hand_back => "handing back an address needs an integer result register"
    }
  }
}

internal spec fn Convention.is_valid(self) -> Bool {
  @argument_registers.are_distinct()
    and @result_registers.are_distinct()
    and @stack_alignment.is_power_of_two()
    and @buffer_alignment.is_power_of_two()
    and @buffer_alignment <= @stack_alignment
    and (if @hands_back_address { @result_registers.integers.size > 0 })
    and (if @shared_positions {
      @argument_registers.integers.size == @argument_registers.floats.size
    })
    and (if @float_count_register is some(number) {
      not @argument_registers.integers.has(number) and @result_address_register != number
    })
    and if @result_address_register is some(number) { not @argument_registers.integers.has(number) }
}

// A convention with several faults is refused for the first, so callers can see this order.
pub fn check(convention: Convention) fails BadConvention {
  claim succeeds == convention.is_valid()

  refuse_repeats(convention.argument_registers)
  refuse_repeats(convention.result_registers)
  convention.refuse_clash(convention.result_address_register)
  convention.check_stack_alignment()
  convention.check_shared_positions()
  convention.check_buffer_alignment()
  convention.check_handing_back()
  convention.refuse_clash(convention.float_count_register, also: convention.result_address_register)
}

// An integer register that's set aside for one job can't be an argument register, or `also`.
fn Convention.refuse_clash(self, set_aside: Size?, also: Size? = none) fails BadConvention {
  number = set_aside else return
  if @argument_registers.integers.has(number) or also == number {
    fail :repeated_register(Register { bank: :integer, number })
  }
}

fn Convention.check_stack_alignment(self) fails BadConvention {
  if not @stack_alignment.is_power_of_two() { fail :stack_alignment(@stack_alignment) }
}

fn Convention.check_shared_positions(self) fails BadConvention {
  pool = @argument_registers
  if @shared_positions and pool.integers.size != pool.floats.size { fail :unequal_banks }
}

// A buffer's address is only as aligned as the stack pointer that it's counted from.
fn Convention.check_buffer_alignment(self) fails BadConvention {
  if not @buffer_alignment.is_power_of_two() or @buffer_alignment > @stack_alignment {
    fail :buffer_alignment(@buffer_alignment)
  }
}

fn Convention.check_handing_back(self) fails BadConvention {
  if @hands_back_address and @result_registers.integers.is_empty() {
    fail :no_register_to_hand_back
  }
}

// A register that was listed twice would be given to two values.
inline fn refuse_repeats(pool: Registers) fails BadConvention {
  refuse_repeats_in(pool.integers, :integer)
  refuse_repeats_in(pool.floats, :float)
}

fn refuse_repeats_in(numbers: [Size], bank: Bank) fails BadConvention {
  claim succeeds == has_no_repeats(numbers)

  var seen = Set<Size>()
  for at, number in numbers {
    invariant every other: Size { seen.has(other) == numbers[..at].has(other) }

    if seen.has(number) { fail :repeated_register(Register { bank, number }) }
    seen.add(number)
  }
}
