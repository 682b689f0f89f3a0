// An interpreter calls two functions under an invented convention. Both sides are played here.
import argplan { Convention, Machine, Plan, Planner, Registers, Signature, Type }

const convention = Convention {
  argument_registers: Registers { integers: [1, 2, 3], floats: [0, 1] },
  result_registers: Registers { integers: [0], floats: [0] },
  trailing: :as_integers,
}

const point: Type = :record([:f64, :f64])
const triangle: Type = :array(point, 3)

fn main() {
  planner = Planner(convention)
  var machine = Machine(register_count: 4, memory_size: 1024)
  call_moved(planner, edit machine)
  call_sum(planner, edit machine)
}

fn print_plan(title: Str, plan: Plan) {
  Console.print(title)
  for index, placement in plan.arguments { Console.print("  argument {index}: {placement}") }
  Console.print("  result: {plan.result}")
}

// The triangle and the result are too large for registers, and only half of the point would fit.
fn call_moved(planner: Planner, edit machine: Machine) {
  plan = planner.plan(Signature { parameters: [triangle, :f64, point], result: triangle })
  print_plan("moved(shape: Triangle, scale: f64, by: Point) -> Triangle", plan)

  var arguments = plan.new_arguments(), result = plan.new_result()
  plan.argument_field(0, [2, 0]).set_float(edit arguments, 4.0)
  plan.argument_field(1).set_float(edit arguments, 2.5)
  plan.argument_field(2, [0]).set_float(edit arguments, 1.0)

  plan.send_arguments(arguments, edit machine)
  moved(plan, edit machine)
  plan.receive_result(edit machine, edit result)
  Console.print("  4 * 2.5 + 1 = {plan.result_field([2, 0]).float(result)}")
}

fn moved(plan: Plan, edit machine: Machine) {
  var arguments = plan.new_arguments(), result = plan.new_result()
  reply = plan.receive_arguments(machine, edit arguments)
  scale = plan.argument_field(1).float(arguments)
  for corner in 0..3 {
    for axis in 0..2 {
      from = plan.argument_field(0, [corner, axis]).float(arguments)
      by = plan.argument_field(2, [axis]).float(arguments)
      plan.result_field([corner, axis]).set_float(edit result, from * scale + by)
    }
  }

  plan.send_result(result, reply, edit machine)
}

fn sum_plan(planner: Planner, count: Size) -> Plan {
  planner.plan(Signature {
    parameters: [:u8],
    trailing: List.filled(count, Type.f64),
    result: :f64,
  })
}

fn call_sum(planner: Planner, edit machine: Machine) {
  terms = [0.5, 1.25, 4.0]
  plan = sum_plan(planner, terms.size)
  print_plan("sum(count: u8, ...) -> f64", plan)

  var arguments = plan.new_arguments(), result = plan.new_result()
  plan.argument_field(0).set_int(edit arguments, terms.size)
  for index, term in terms {
    plan.argument_field(1 + index).set_float(edit arguments, term)
  }

  plan.send_arguments(arguments, edit machine)
  sum(planner, edit machine)
  plan.receive_result(edit machine, edit result)
  Console.print("  0.5 + 1.25 + 4 = {plan.result_field().float(result)}")
}

// A variadic function learns what follows from its fixed arguments, and then receives again.
fn sum(planner: Planner, edit machine: Machine) {
  fixed = sum_plan(planner, 0)
  var head = fixed.new_arguments()
  _ = fixed.receive_arguments(machine, edit head)
  count = fixed.argument_field(0).int(head)

  plan = sum_plan(planner, count)
  var arguments = plan.new_arguments(), result = plan.new_result(), total = 0.0
  reply = plan.receive_arguments(machine, edit arguments)
  for index in 1..=count { total += plan.argument_field(index).float(arguments) }
  plan.result_field().set_float(edit result, total)
  plan.send_result(result, reply, edit machine)
}
