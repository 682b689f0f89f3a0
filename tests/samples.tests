// Generated conventions and signatures. They're small, so that registers often run out, and values
// often share a word.
import argplan { Convention, Machine, Registers, Signature, Trailing, Type }
import random

type Few = Int where 0 <= it <= 4
type Pick = Int where 0 <= it <= 10
type Bytes40 = Int where 0 <= it <= 40

const scalars: List<Type> = [:i8, :i16, :i32, :i64, :u8, :u16, :u32, :u64, :f32, :f64, :pointer]

pub type SampleField =
  | scalar(Pick)
  | float(Bool)
  | pair(Pick, Pick)
  | array(Pick, Few)
  | floats(Bool, Few)

pub type SampleType = one(SampleField) | record(List<SampleField>) | rows(List<SampleField>, Few)

fn SampleField.type(self) -> Type {
  match self {
    :scalar(pick) => scalars[pick]
    :float(is_wide) => if is_wide { :f64 } else { :f32 }
    :pair(a, b) => :record([scalars[a], scalars[b]])
    :array(pick, count) => :array(scalars[pick], count)
    :floats(is_wide, count) => :array(if is_wide { :f64 } else { :f32 }, count)
  }
}

fn SampleType.type(self) -> Type {
  match self {
    :one(field) => field.type()
    :record(fields) => :record(fields.map(field => field.type()))
    :rows(fields, count) => :array(:record(fields.map(field => field.type())), count)
  }
}

pub data Choices {
  large_on_stack: Bool,
  exact_sizes: Bool,
  records_as_integers: Bool,
  float_records: Bool,
  shared_positions: Bool,
  buffer_alignment_bits: Few,
  hands_back_address: Bool,
  counts_floats: Bool,
  copies_trailing_floats: Bool,
}

pub data Sample {
  is_wide: Bool,
  integers: Few,
  floats: Few,
  result_integers: Few,
  result_floats: Few,
  has_address_register: Bool,
  largest_direct_record: Bytes40,
  splits: Bool,
  backfills: Bool,
  floats_as_integers: Bool,
  reserved_stack_bytes: Bytes40,
  alignment_bits: Few,
  trailing_rule: Trailing,
  // It's optional so that many samples make no choice at all.
  choices: Choices?,
  parameters: List<SampleType>,
  trailing: List<SampleType>,
  result: SampleType,
  seed: u32,
}

pub fn Sample.convention(self) -> Convention {
  plain = Convention {
    word_size: if @is_wide { 8 } else { 4 },
    argument_registers: argument_registers(@integers, @floats),
    result_registers: registers([0, 2, 7, 3], @result_integers, [0, 1, 2, 4], @result_floats),
    result_address_register: if @has_address_register { 8 } else { none },
    largest_direct_record: @largest_direct_record,
    splits: @splits,
    backfills: @backfills,
    floats_as_integers: @floats_as_integers,
    trailing: @trailing_rule,
    reserved_stack_bytes: @reserved_stack_bytes,
    stack_alignment: 2 << @alignment_bits,
  }

  choices = @choices else return plain
  floats = if choices.shared_positions { @integers } else { @floats }
  Convention {
    ..plain,
    argument_registers: argument_registers(@integers, floats),
    large_on_stack: choices.large_on_stack,
    exact_sizes: choices.exact_sizes,
    records_as_integers: choices.records_as_integers,
    float_records: choices.float_records,
    shared_positions: choices.shared_positions,
    buffer_alignment: min(2 << choices.buffer_alignment_bits, plain.stack_alignment),
    hands_back_address: choices.hands_back_address and @result_integers > 0,
    float_count_register: if choices.counts_floats { 0 } else { none },
    copies_trailing_floats: choices.copies_trailing_floats,
  }
}

fn argument_registers(integer_count: Few, float_count: Few) -> Registers {
  registers([7, 6, 2, 1], integer_count, [0, 5, 2, 3], float_count)
}

fn registers(integers: [Size], integer_count: Few, floats: [Size], float_count: Few) -> Registers {
  Registers { integers: copy integers[..integer_count], floats: copy floats[..float_count] }
}

pub fn Sample.signature(self) -> Signature {
  Signature {
    parameters: @parameters.map(sample => sample.type()),
    trailing: @trailing.map(sample => sample.type()),
    result: @result.type(),
  }
}

// Few samples have a trailing float in an integer register, so this makes one that often does.
pub data CopyingSample {
  sample: Sample,
  choices: Choices,
  parameter_count: Few,
  floats: List<Bool>,
}

pub fn CopyingSample.sample_with_copies(self) -> Sample {
  floats = @floats.map(is_wide => SampleType.one(:float(is_wide)))
  Sample {
    ..@sample,
    trailing_rule: if @sample.floats_as_integers { :like_fixed } else { :as_integers },
    choices: Choices { ..@choices, copies_trailing_floats: true },
    parameters: @sample.parameters.first_items(@parameter_count),
    trailing: @sample.trailing.first_items(1) + floats,
  }
}

pub fn noise(size: Size, seed: Int) -> List<u8> {
  var rng = random.new(seed)
  List.filled_by(size, _ => u8(rng.below(256)))
}

// A machine that's full of leftovers, with just enough stack for the frame, and memory around it.
pub fn Sample.machine(self, frame_size: Size) -> Machine {
  top = (frame_size + 64).round_up(32)
  Machine {
    integers: noise(9 * 8, @seed).load_le64s(word => word),
    floats: noise(6 * 8, Int(@seed) + 1).load_le64s(word => word),
    memory: noise(top + 16, Int(@seed) + 2),
    stack_pointer: top,
    stack_limit: top - frame_size,
  }
}
