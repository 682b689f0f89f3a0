// Calls functions that gcc compiled, through the ready-made conventions for System V x86-64 and
// Windows x64. That checks layouts and placements against someone else's reading of the rules.
import argplan { Convention, Machine, Plan, Planner, Signature, Type, system_v_x86_64, windows_x64 }
import exec
import io
import random { Rng }

// gcc's attribute for the convention, and the prefix of its macros in processor.c.
table Platform | attribute: Str | prefix: Str {
  system_v     | "sysv_abi"     | "SYSV"
  windows      | "ms_abi"       | "MS"
}

table convention_of(platform: Platform) -> Convention {
  :system_v => system_v_x86_64
  :windows  => windows_x64
}

const processor: [u8] = embed "processor.c"
const call_count = 400
const memory_size = 1 << 20
const stack_bytes = 4096
const image_size = 25 * 8 + stack_bytes

// C doesn't promote the first five, so only those can be trailing arguments.
const scalars: List<Type> = [
  :i32,
  :i64,
  :u64,
  :f64,
  :pointer,
  :f32,
  :f32,
  :f64,
  :i8,
  :u8,
  :i16,
  :u16,
  :u32,
]

// How a function is defined, when it's called with trailing arguments.
type Definition = variadic | fixed

data Call { signature: Signature, plan: Plan, hash: u64 }
data Leaf { path: List<Int>, in_c: Text }

fn main() {
  target = exec.run("gcc -dumpmachine").output_if_ok() catch exec.RunError {
    reason: :not_runnable,
    ..,
  } {
    none
  }

  if not (target is some(name) and name.starts_with("x86_64-linux")) {
    return io.save(
      "{Env.get("SKIP_FILE") else panic("no SKIP_FILE")}",
      "needs gcc for x86-64 Linux",
    )
  }

  for platform in Platform.all {
    try_calls(platform, :variadic, (edit rng) => random_signature(edit rng))
  }

  // Only a fixed parameter can be an f32, since C promotes a trailing one.
  try_calls(:windows, :variadic, (edit rng) => signature_with_floats([:f64], edit rng))
  try_calls(:windows, :fixed, (edit rng) => signature_with_floats([:f32, :f64], edit rng))
}

fn try_calls(platform: Platform, definition: Definition, draw: fn(edit Rng) -> Signature) {
  planner = Planner(convention_of(platform))
  var rng = random.new(1), calls = List<Call>(), source = "", images = List<u8>()
  for number in 0..call_count {
    signature = draw(edit rng)
    plan = planner.plan(signature)
    source.add(function(platform, number, as_defined(signature, definition)))
    calls.push(Call { signature, plan, hash: send(signature, plan, edit rng, edit images) })
  }

  names = List.filled_by(call_count, number => "f{number}")
  output = compile_and_run("{source}void *functions[] = \{ {names.join(", ")} };\n", images)
  for number, call in calls {
    if not is_answered(call, output[number * image_size..][..image_size]) {
      panic(
        "gcc disagrees about {call.signature} under {platform.name}, defined as {definition.name}"
      )
    }
  }
}

fn compile_and_run(functions: Str, images: [u8]) -> List<u8> {
  io.with_temp_folder(folder => {
    source: Path = "{folder}/processor.c"
    program: Path = "{folder}/processor"
    input: Path = "{folder}/images"
    io.save(source, processor)
    io.save("{folder}/functions.h", functions)
    io.save(input, images)
    built =
      exec.run("gcc -O1 -fPIE -pie -o {exec.any_argument(program)} {exec.any_argument(source)}")
    if built.code() != 0 { panic("{built.error.utf8_lossy()}") }
    copy (exec.run("{program} {exec.any_argument(input)}").output_if_ok()
      else panic("a call crashed"))
  })
}

fn random_signature(edit rng: Rng) -> Signature {
  parameters = List.filled_by(1 + rng.below(12), _ => random_type(scalars, edit rng))
  trailing = List.filled_by(rng.below(2) * rng.below(6), _ => random_type(scalars[..5], edit rng))
  Signature { parameters, trailing, result: random_type(scalars, edit rng) }
}

// It has few parameters, so that its trailing floats often find a register.
fn signature_with_floats(floats: [Type], edit rng: Rng) -> Signature {
  parameters = List.filled_by(1 + rng.below(3), _ => random_type(scalars, edit rng))
  trailing = List.filled_by(1 + rng.below(5), _ => {
    if rng.below(3) == 0 {
      random_type(scalars[..5], edit rng)
    } else {
      floats[rng.below(floats.size)]
    }
  })

  Signature { parameters, trailing, result: random_type(scalars, edit rng) }
}

fn as_defined(signature: Signature, definition: Definition) -> Signature {
  if definition == :variadic { return signature }
  Signature { parameters: signature.parameters + signature.trailing, result: signature.result }
}

fn random_type(lone_scalars: [Type], edit rng: Rng) -> Type {
  if rng.below(3) == 0 { return lone_scalars[rng.below(lone_scalars.size)] }
  :record(List.filled_by(1 + rng.below(3), _ => {
    scalar = scalars[rng.below(scalars.size)]
    match rng.below(6) {
      0 => Type.array(scalar, 1 + rng.below(3))
      1 => Type.record([scalar, scalars[rng.below(scalars.size)]])
      else => scalar
    }
  }))
}

// Sends random arguments, appends the machine's image, and returns the hash that C should find.
fn send(signature: Signature, plan: Plan, edit rng: Rng, edit images: List<u8>) -> u64 {
  var arguments = plan.new_arguments(), machine = Machine(16, memory_size), hash = u64(0)
  for edit byte in arguments { byte = u8(rng.below(256)) }
  for index, type in signature.parameters + signature.trailing {
    for leaf in leaves(type) {
      hash = hash *% 31 +% plan.argument_field(index, leaf.path).bits(arguments)
    }
  }

  plan.send_arguments(arguments, edit machine)
  for word in machine.integers + machine.floats[..8] { images.put_le64(word) }
  images.put_le64(u64(machine.stack_pointer))
  images.extend(machine.memory.last_items(stack_bytes))
  hash
}

fn is_answered(call: Call, image: [u8]) -> Bool {
  words = image[..25 * 8].load_le64s(word => word)
  var machine = Machine(16, memory_size), result = call.plan.new_result(), hash = call.hash
  machine.integers = words[..16]
  machine.floats = words[16..24]
  machine.stack_pointer = Int(words[24])
  machine.memory[memory_size - stack_bytes..].copy_from(image[25 * 8..])
  if call.plan.result.buffer is some(buffer) {
    handed_back = words[call.plan.handed_back_register else return false]
    if handed_back != u64(machine.stack_pointer + buffer.offset) { return false }
  }

  call.plan.receive_result(edit machine, edit result)

  for leaf in leaves(call.signature.result) {
    hash = hash *% 31 +% 1
    field = call.plan.result_field(leaf.path)
    if field.bits(result) != hash & (u64.max_value() >> (64 - 8 * field.size)) { return false }
  }

  words[15] == hash
}

fn function(platform: Platform, number: Int, signature: Signature) -> Text {
  var types = "typedef {declaration(signature.result, "R{number}")};\n"
  var parameters = List<Text>(), body = ""
  for index, type in signature.parameters + signature.trailing {
    name = "T{number}_{index}"
    types.add("typedef {declaration(type, name)};\n")
    if index < signature.parameters.size {
      parameters.push("{name} a{index}")
    } else {
      if index == signature.parameters.size { body.add("{platform.prefix}_START(a{index - 1});\n") }

      body.add("{name} a{index} = {platform.prefix}_NEXT({name});\n")
    }

    for leaf in leaves(type) { body.add("MIX(a{index}{leaf.in_c})\n") }
  }

  if not signature.trailing.is_empty() { parameters.push("...") }
  body.add("R{number} r;\n")
  for leaf in leaves(signature.result) { body.add("SET(r{leaf.in_c})\n") }
  "{types}__attribute__(({platform.attribute})) R{number} f{number}({parameters.join(", ")}) \{\n{body}return r;\n}\n"
}

fn declaration(type: Type, name: Str) -> Text {
  match type {
    :i8 => "int8_t {name}"
    :i16 => "int16_t {name}"
    :i32 => "int32_t {name}"
    :i64 => "int64_t {name}"
    :u8 => "uint8_t {name}"
    :u16 => "uint16_t {name}"
    :u32 => "uint32_t {name}"
    :u64 => "uint64_t {name}"
    :f32 => "float {name}"
    :f64 => "double {name}"
    :pointer => "void *{name}"
    :array(item, count) => declaration(item, "{name}[{count}]")
    :record(fields) => {
      members = List.filled_by(fields.size, index => declaration(fields[index], "m{index}"))
      "struct \{ {members.join("; ")}; } {name}"
    }
  }
}

// Each scalar in a type, by its path and by the C that reaches it.
fn leaves(type: Type) -> List<Leaf> {
  match type {
    :array(item, count) => List.filled_by(count, index => under(index, "[{index}]", item)).flatten()
    :record(fields) =>
      List.filled_by(fields.size, index => under(index, ".m{index}", fields[index])).flatten()
    else => [Leaf { path: [], in_c: "" }]
  }
}

fn under(index: Int, in_c: Str, type: Type) -> List<Leaf> {
  leaves(type).map(leaf => Leaf { path: [index] + leaf.path, in_c: in_c + leaf.in_c })
}
