// The simulated processor that a plan fills and reads.

import ./layouts { WordSize, address_space }
import ./placing { Bank, Register }

// An address is an index into `memory`, which is little-endian. The stack grows down, and no call
// takes it below `stack_limit`.
pub data Machine {
  integers: List<u64>,
  floats: List<u64>,
  memory: List<u8>,
  stack_pointer: Size,
  stack_limit: Size = 0,
}

// Returns a machine that's all zeros, with that many registers in each bank, and its stack pointer
// at the end of its memory.
pub fn Machine.new(register_count: Size, memory_size: Size) -> Machine {
  Machine {
    integers: List.filled(register_count, u64(0)),
    floats: List.filled(register_count, u64(0)),
    memory: List.filled(memory_size, u8(0)),
    stack_pointer: memory_size,
  }
}

// How many registers of each bank a machine has to have.
internal data RegistersNeeded { integers: Int = 0, floats: Int = 0 }

internal inline fn RegistersNeeded.include(edit self, bank: Bank, number: Size) {
  match bank {
    :integer => @integers = max(@integers, number + 1)
    :float => @floats = max(@floats, number + 1)
  }
}

internal inline fn RegistersNeeded.include_all(edit self, registers: [Register]) {
  claim is_raised(old @integers, @integers, :integer, registers)
  claim is_raised(old @floats, @floats, :float, registers)

  for register in registers { @include(register.bank, register.number) }
}

internal inline fn Machine.check_registers(self, needed: RegistersNeeded) fails CallError {
  if @integers.size < needed.integers or @floats.size < needed.floats { fail :too_few_registers }
}

// Returns an address as an index, if memory has `size` bytes there.
internal inline fn Machine.locate(self, address: u64, size: Size) -> Size fails CallError {
  if size > @memory.size or address > u64(@memory.size - size) { fail :bad_address(address) }
  Int(address)
}

// Fails unless memory has `size` bytes at the stack pointer, and that's a multiple of `alignment`,
// which is a power of two.
internal inline fn Machine.check_stack(self, size: Size, alignment: Size) fails CallError {
  if (@stack_pointer & (alignment - 1)) != 0 or @stack_pointer + size > @memory.size {
    fail :bad_stack_pointer(@stack_pointer)
  }
}

// Fails unless a frame of `size` bytes can be pushed, and a word can hold any address in it.
internal inline fn Machine.check_push(self, size: Size, alignment: Size, word_size: WordSize)
    fails CallError {
  @check_stack(size: 0, alignment: alignment)
  if @stack_pointer > address_space(word_size) { fail :bad_stack_pointer(@stack_pointer) }
  if @stack_pointer - size < @stack_limit { fail :stack_overflow }
}

// It has that integer register, if one is named.
internal spec fn Machine.has_integer(self, register: Size?) -> Bool {
  if register is some(number) { number < @integers.size }
}

// A bank's count has risen just enough to take in those of the registers that are in the bank.
internal spec fn is_raised(before: Int, after: Int, bank: Bank, registers: [Register]) -> Bool {
  before <= after
    and (every register in registers { register.bank != bank or register.number < after })
    and (after == before
      or any register in registers { register.bank == bank and register.number == after - 1 })
}

pub type CallError =
  | too_few_bytes(Size)
  | too_few_registers
  | bad_stack_pointer(Size)
  | stack_overflow
  | bad_address(u64)
  | wrong_reply

CallError is Shown {
  fn text(self) -> Text {
    match self {
      :too_few_bytes(needed) => "the plan needs {needed} bytes to hold the values"
      :too_few_registers => "the plan uses a register that the machine doesn't have"
      :bad_stack_pointer(at) => "the stack pointer {at} is misaligned, or reaches outside memory"
      :stack_overflow => "the stack has no room for the call"
      :bad_address(address) => "the value at address {address} reaches outside memory"
      :wrong_reply => "the reply is from a call with another result type"
    }
  }
}
