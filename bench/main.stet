// Times a whole call, from sending the arguments to receiving the result, and the planning for it.
import argplan { Convention, Machine, Planner, Registers, Signature, Type }
import extra/timing

const convention = Convention {
  argument_registers: Registers { integers: [7, 6, 2, 1, 8, 9], floats: [0, 1, 2, 3, 4, 5, 6, 7] },
  result_registers: Registers { integers: [0, 2], floats: [0, 1] },
}

fn main() {
  pair: Type = :record([:i32, :f32, :f64])
  large: Type = :array(:i64, 8)
  time("3 scalars", Signature { parameters: [:i32, :pointer, :f64], result: :i32 })
  time("8 small records", Signature { parameters: List.filled(8, pair), result: pair })
  time("2 large records", Signature { parameters: [large, large], result: large })
  time("a 16 MB record", Signature { parameters: [:array(:u8, 1 << 24)] })
  time("100,000 trailing", Signature { parameters: [:i32], trailing: List.filled(100_000, pair) })
}

fn time(name: Str, signature: Signature) {
  planner = Planner(convention)
  plan = planner.plan(signature)
  var machine = Machine(register_count: 16, memory_size: plan.frame_size)
  var arguments = plan.new_arguments(), result = plan.new_result()
  signatures = timing.inputs([signature])
  first_bytes = timing.inputs([u8(1), u8(2)])
  report = timing.run(timing.Options { rounds: 20 }, (edit bench) => {
    bench.time("{name}: plan", signatures, each => planner.plan(each).frame_size)
    bench.time("{name}: call", first_bytes, byte => {
      arguments[0] = byte
      plan.send_arguments(arguments, edit machine)
      reply = plan.receive_arguments(machine, edit arguments)
      plan.send_result(result, reply, edit machine)
      plan.receive_result(edit machine, edit result)
      arguments[0]
    })
  })

  Console.print(report.text())
}
