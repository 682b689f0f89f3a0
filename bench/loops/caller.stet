// The loop sends the arguments and receives the result, with no receiver.
import argplan { Machine }
import ./calls

fn main() {
  (plan, rounds) = calls.from_command_line()
  var machine = Machine(register_count: 16, memory_size: plan.frame_size)
  var arguments = plan.new_arguments(), result = plan.new_result(), sum = 0
  for round in 0..rounds {
    arguments[0] = u8.wrap(round)
    plan.send_arguments(arguments, edit machine)
    plan.receive_result(edit machine, edit result)
    sum += result[0]
  }

  Console.print("{sum}")
}
