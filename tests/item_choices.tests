// In a list of structures, each item chooses for itself.

import callgate { Request }
import callgate/arguments {
  Argument, Case, Fallback, buffer, choice, field, register, structure_list, unsigned,
}
import callgate/outcome { Refusal }
import ./rig { Name, Op, Rig, addresses, words }

const kernel: u64 = 1 << 63

fn messages() -> Rig {
  cases: List<Case<Name>> = [
    Case { values: [0] },
    Case { values: [1], arguments: [buffer(:data, field(16), :output, :size, 16)] },
    Case { values: [2], arguments: [buffer(:extra, field(16), :input, :size, 16)] },
  ]

  list: Argument<Name> = structure_list(
    :items,
    register(0),
    :both,
    :count,
    max_count: 3,
    item_size: 24,
    [unsigned(:kind, field(0, 4)), unsigned(:size, field(8)), choice(:kind, cases)],
  )

  Rig([unsigned(:count, register(1)), list], counts: :items)
}

// Setting a selector doesn't change which case was chosen.
fn swap_kinds(edit request: Request<Op, Name>) -> Int {
  request.set(:kind, 1, item: 0)
  request.set(:kind, 2, item: 2)
  for item in 0..4 {
    expect request.has(:extra, item) == (item == 0) and request.has(:data, item) == (item == 2)
  }

  expect request.bytes(:extra, item: 0) == "input".bytes
  expect request.put(:data, "hello", item: 2) == 5
  3
}

test "each item has the arguments of its own case, whatever the handler sets" {
  (output, stored, told) = each((0x1200, 5, 3), (0x2ffe, 2, 2))
  var rig = messages()
  rig.space.poke(0x1000, words([2, 5, 0x1100, 0, 5, kernel, 1, 5, u64(output)]))
  rig.space.poke(0x1100, "input")
  (outcome, writes) = rig.record([0x1000, 3], (edit request, edit _) => swap_kinds(edit request))
  expect outcome.return_value() == told and (outcome is :done(_)) == (told == 3)
  expect rig.loaded == addresses(0x1000, 72) + addresses(0x1100, 5)
  expect writes == addresses(0x1000, 4) + addresses(0x1030, 4) + addresses(output, stored)
  expect rig.space.peek(output, stored) == "hello".bytes[..stored]
}

test "every item chooses first, and then the cases are checked in the table's order" {
  var rig = messages()
  rig.space.poke(0x1000, words([2, 5, kernel, 0, 5, kernel, 1, 5, kernel]))
  expect rig.call([0x1000, 3], (edit _, edit _) => 0)
    == :refused(Refusal { argument: :data, item: 2, reason: :bad_address })

  rig.space.poke(0x1030, words([7]))
  outcome = rig.call([0x1000, 3], (edit _, edit _) => 0)
  expect outcome is :refused(Refusal { argument: :kind, item: 2, reason: :unknown_case, .. })
  expect outcome.return_value() == -22
}

test "a selector outside the list is only refused if an item chooses by it, and has no item" {
  inner: Argument<Name> = choice(:option, [Case { values: [1] }])
  list: Argument<Name> = structure_list(
    :items,
    register(0),
    :input,
    :count,
    max_count: 2,
    item_size: 8,
    [
      unsigned(:kind, field(0)),
      choice(:kind, [Case { values: [0] }], Fallback { arguments: [inner] }),
    ],
  )

  var rig = Rig([unsigned(:count, register(1)), unsigned(:option, register(2)), list])
  rig.space.poke(0x1000, words([0, 9]))
  expect rig.call([0x1000, 1, 5], (edit _, edit _) => 0) == :done(0)
  expect rig.call([0x1000, 2, 5], (edit _, edit _) => 0)
    is :refused(Refusal { argument: :option, item: 0, reason: :unknown_case, .. })
}

test "has takes no item for item 0, and an argument outside the list is only in that one" {
  var rig = messages()
  rig.space.poke(0x1000, words([0, 0, 0, 1, 0, 0]))
  outcome = rig.call([0x1000, 2], (edit request, edit _) => {
    expect not request.has(:data)
    for item in 0..3 { expect request.has(:data, item) == (item == 1) }
    expect request.has(:count) and request.has(:count, 0) and not request.has(:count, 1)
    0
  })

  expect outcome == :done(0)
}

test "an empty list is there, but its fields aren't" {
  var rig = messages()
  outcome = rig.call([0x1000, 0], (edit request, edit _) => {
    expect request.has(:items) and not request.has(:kind)
    0
  })

  expect outcome == :done(0)
}
