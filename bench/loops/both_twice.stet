// The loop takes all four steps, and the program takes them once more after it.
import argplan { Machine }
import ./calls

fn main() {
  (plan, rounds) = calls.from_command_line()
  var machine = Machine(register_count: 16, memory_size: plan.frame_size)
  var arguments = plan.new_arguments(), result = plan.new_result(), sum = 0
  for round in 0..rounds {
    arguments[0] = u8.wrap(round)
    plan.send_arguments(arguments, edit machine)
    reply = plan.receive_arguments(machine, edit arguments)
    plan.send_result(result, reply, edit machine)
    plan.receive_result(edit machine, edit result)
    sum += arguments[0]
  }

  plan.send_arguments(arguments, edit machine)
  reply = plan.receive_arguments(machine, edit arguments)
  plan.send_result(result, reply, edit machine)
  plan.receive_result(edit machine, edit result)
  Console.print("{sum}")
}
