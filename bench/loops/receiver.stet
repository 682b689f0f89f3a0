// The arguments are sent once, and the loop receives them and sends the result.
import argplan { Machine }
import ./calls

fn main() {
  (plan, rounds) = calls.from_command_line()
  var machine = Machine(register_count: 16, memory_size: plan.frame_size)
  var arguments = plan.new_arguments(), result = plan.new_result(), sum = 0
  plan.send_arguments(arguments, edit machine)
  for round in 0..rounds {
    result[0] = u8.wrap(round)
    reply = plan.receive_arguments(machine, edit arguments)
    plan.send_result(result, reply, edit machine)
    sum += arguments[0]
  }

  Console.print("{sum}")
}
