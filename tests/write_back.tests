// A structure that goes both ways only has what its handler changed copied back.

import callgate/arguments {
  Versions, field, register, stream, structure, structure_list, unsigned, versioned,
}
import callgate/outcome { Partial }
import ./rig { Rig, addresses, words }

test "setting a field doesn't undo what was streamed into its structure" {
  var rig = Rig([
    structure(:header, register(0), :both, 32, [
      unsigned(:size, field(0)),
      stream(:data, field(8), :output, size: :size),
      unsigned(:mode, field(16, 4)),
    ]),
  ])

  rig.space.poke(0x1000, words([5, 0x1018]))
  (outcome, stored) = rig.record([0x1000], (edit request, edit memory) => {
    size = request.write(:data, edit memory, "hello")
    request.set(:mode, size)
    size
  })

  expect outcome == :done(5)
  expect rig.space.peek(0x1010, 13) == words([5]) + "hello".bytes
  expect stored == addresses(0x1018, 5) + addresses(0x1010, 4)
}

// Two of the four items end a read-only page, and the others begin a writable one.
fn poll_rig() -> Rig {
  var rig = Rig([
    unsigned(:count, register(1)),
    structure_list(:items, register(0), :both, :count, max_count: 4, item_size: 8, [
      unsigned(:mode, field(6, 2)),
    ]),
  ])

  rig.space.map(0x1000, 1, :read_only)
  rig
}

test "only the field that's set is stored, even if its value is the same" {
  var rig = poll_rig()
  expect rig.record([0x1ff0, 4], (edit request, edit _) => {
    request.set(:mode, request.uint(:mode, item: 3), item: 3)
    1
  }) == (:done(1), addresses(0x1ff0 + 30, 2))
}

test "fields go back in address order, and one that can't is reported by its offset" {
  var rig = poll_rig()
  (outcome, stored) = rig.record([0x1ff0, 4], (edit request, edit _) => {
    request.set(:mode, 0, item: 3)
    request.set(:mode, 0, item: 1)
    2
  })

  expect outcome == :partial(Partial { value: 2, argument: :items, copied: 14, is_counted: false })
  expect stored.is_empty() and outcome.return_value() == -14
}

test "editing an item's bytes stores that item, and no other" {
  var rig = poll_rig()
  expect rig.record([0x1ff0, 4], (edit request, edit _) => {
    request.set(:mode, 7, item: 2)
    request.edit_bytes(:items, item: 2)[0] = 1
    0
  }) == (:done(0), addresses(0x2000, 8))
}

fn versioned_rig() -> Rig {
  Rig([
    unsigned(:size, register(1)),
    versioned(:header, register(0), :both, :argument(:size), Versions { oldest: 4, current: 16 }, [
      unsigned(:mode, field(8, 4)),
      unsigned(:offset, field(12, 4)),
      unsigned(:extra, field(10, 4)),  // This overlaps the other two, as in a union.
    ]),
  ])
}

test "a field is stored as far as the program has room, and a long structure's end is left alone" {
  (size, expected) = each((u64(4), 0), (10, 2), (16, 8), (24, 8))
  var rig = versioned_rig()
  expect rig.record([0x1000, size], (edit request, edit _) => {
    request.set(:mode, 1)
    request.set(:offset, 2)
    0
  }) == (:done(0), addresses(0x1008, expected))
}

test "fields that overlap are stored once, with the last value that was set" {
  var rig = versioned_rig()
  expect rig.record([0x1000, 16], (edit request, edit _) => {
    request.set(:extra, 0x2222_2222)
    request.set(:mode, 0x1111_1111)
    0
  }) == (:done(0), addresses(0x1008, 6))

  expect rig.space.peek(0x1008, 8) == words([0x2222_1111_1111])
}

test "editing a long structure's bytes stores all of it, with zeros at its end" {
  var rig = versioned_rig()
  sets_a_field = each(false, true)
  expect rig.record([0x1000, 24], (edit request, edit memory) => {
    memory.space.poke(0x1010, words([9]))
    request.edit_bytes(:header)[0] = 1
    if sets_a_field { request.set(:mode, 0) }
    0
  }) == (:done(0), addresses(0x1000, 24))

  expect rig.space.peek(0x1000, 24) == words([1, 0, 0])
}
