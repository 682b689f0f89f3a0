// Where the buffers lie in a call's frame, and how large the frame is.
import argplan { Convention, Planner, Register, Registers, Signature, TooLarge, Type }
import ./helpers { large, places, plain, roomy }
import ./model
import ./samples { Sample }

test "a large record is copied above the stack arguments, and its address is passed" {
  just_large: Type = :array(:u8, 17)
  plan = Planner(Convention { ..roomy, argument_registers: Registers { integers: [5] } })
    .plan(Signature { parameters: [just_large, :array(:u8, 16), just_large] })

  expect plan.arguments[0].registers == [Register { bank: :integer, number: 5 }]
  expect plan.arguments.map(each => each.stack.size) == [0, 16, 8]
  expect plan.arguments.map(each => each.buffer?.offset) == [24, none, 48]
  expect plan.frame_size == 80
}

test "every buffer begins at a multiple of the buffer alignment, but a stack argument needn't" {
  aligned = Convention { ..plain, buffer_alignment: 16, reserved_stack_bytes: 8 }
  signature = Signature { parameters: [large], result: large }
  expect places(aligned, signature)
    == "stack[48..72], by its address in r2 -> stack[16..40], by its address in r1"
  expect places(Convention { ..aligned, large_on_stack: true }, signature)
    == "stack[8..32] -> stack[32..56], by its address in r1"
}

test "the frame is aligned, and holds everything that's on the stack" (sample: Sample) {
  convention = sample.convention()
  plan = Planner(convention).plan(sample.signature())
  expect plan.frame_size % convention.stack_alignment == 0
  expect plan.frame_size >= convention.reserved_stack_bytes
  for placement in plan.arguments + [plan.result] {
    span = placement.buffer else placement.stack
    expect span.offset + span.size <= plan.frame_size
  }
}

test "the frame is no larger than its contents and its alignment need" (sample: Sample) {
  convention = sample.convention()
  (arguments, result) = model.plan(convention, sample.signature())
  spans = (arguments + [result]).map(placement => placement.buffer else placement.stack)
  end = max(
    spans.map(span => span.offset + span.size).max() else 0,
    convention.reserved_stack_bytes,
  )
  expect Planner(convention).plan(sample.signature()).frame_size
    == end.round_up(convention.word_size).round_up(convention.stack_alignment)
}

test "buffers that together exceed the address space are refused" {
  half: Type = :array(:u8, 1 << 31)
  planner = Planner(Convention { ..roomy, word_size: 4 })
  expect planner.plan(Signature { parameters: [half, half, half] }) fails TooLarge {}
}

test "a frame may fill the address space, but not exceed it" {
  (word_size, space) = each((4, 1 << 32), (8, 1 << 48))
  planner = Planner(Convention {
    ..roomy,
    word_size,
    largest_direct_record: each(16, 1 << 50),
    argument_registers: Registers { integers: [0] },
  })

  expect planner.plan(Signature { parameters: [:array(:u8, space)] }).frame_size == space
  expect planner.plan(Signature { parameters: [:array(:u8, space), :u8, :u8] }) fails TooLarge {}
}
