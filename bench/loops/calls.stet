// The calls that the loops in this folder make. Each loop is a program of its own, since the code
// that's compiled for a step depends on which other steps a program takes.
import argplan { Convention, Plan, Planner, Registers, Signature, Type }

const convention = Convention {
  argument_registers: Registers { integers: [7, 6, 2, 1, 8, 9], floats: [0, 1, 2, 3, 4, 5, 6, 7] },
  result_registers: Registers { integers: [0, 2], floats: [0, 1] },
}

// Returns the plan that the command line names, and how many times to go around.
pub fn from_command_line() -> (Plan, Int) {
  [name, rounds] = Env.args() else panic("give numbers, small or large, and a count")
  pair: Type = :record([:i32, :f32, :f64])
  large: Type = :array(:i64, 8)
  signature = match "{name}" {
    "numbers" => Signature { parameters: [:i32, :pointer, :f64], result: :i32 }
    "small" => Signature { parameters: List.filled(8, pair), result: pair }
    "large" => Signature { parameters: [large, large], result: large }
    else => panic("no such call")
  }

  (Planner(convention).plan(signature), rounds.to_int() else panic("not a count"))
}
