import callgate/arguments {
  Argument, Case, Direction, buffer, choice, field, flags, register, signed, stream_list, structure,
  structure_list, unsigned,
}
import callgate/mistakes { Problem }
import callgate/outcome { Partial, Refusal }
import ./rig { Name, Rig, problem_with, words }

// The call takes a pointer and a count, and holds at most three items of 16 bytes.
fn list_of(direction: Direction, fields: List<Argument<Name>>) -> List<Argument<Name>> {
  [
    unsigned(:count, register(1)),
    structure_list(:items, register(0), direction, :count, max_count: 3, item_size: 16, fields),
  ]
}

fn poll_list(direction: Direction) -> List<Argument<Name>> {
  list_of(direction, [signed(:fd, field(0), 0, 9), flags(:mode, field(8), 0xff)])
}

test "each item is checked, and a refusal says which was bad" {
  var rig = Rig(poll_list(:input))
  rig.space.poke(0x1fe8, words([1, 0x10, 2, 0x20, 10, 0x30]))
  outcome = rig.call([0x1fe8, 2], (edit request, edit _) => {
    expect request.int(:fd, item: 0) == 1 and request.uint(:mode, item: 1) == 0x20
    expect request.bytes(:items, item: 1) == words([2, 0x20])
    request.count(:items)
  })

  expect outcome == :done(2)
  expect rig.call([0x1fe8, 3], (edit _, edit _) => 0)
    == :refused(Refusal { argument: :fd, item: 2, reason: :out_of_range })
  expect rig.call([0, 0], (edit request, edit _) => request.count(:items)) == :done(0)
}

test "an input is refused if it's too long, or any of it is missing" {
  var rig = Rig(poll_list(each(Direction.input, :both)))
  expect rig.refusal([0x1000, each(u64(4), 1 << 60)]) == (:items, :too_many)
  expect rig.refusal([0x2fe1, 2]) == (:items, :bad_address)
}

test "an output may be longer than the table's limit, but has to be in user space" {
  var rig = Rig(poll_list(:output))
  expect rig.call([0x1000, 1000], (edit request, edit _) => request.count(:items)) == :done(3)
  expect rig.refusal([0x1000, each(u64(1 << 43), 1 << 60)]) == (:items, :bad_address)
}

// Returns whether a handler is told that the list is there, and which of its items.
fn Rig.presence(edit self, arguments: [u64]) -> (Bool, List<Int>) {
  var has_list = false, items = List<Int>()
  outcome = @call(arguments, (edit request, edit _) => {
    has_list = request.has(:items)
    for item in 0..5 {
      if not request.has(:items, item) { continue }
      expect request.bytes(:items, item).size == 16
      items.push(item)
    }

    0
  })

  expect outcome == :done(0)
  (has_list, items)
}

test "a list has just the items that its handler can take, and is there even with none" {
  [count, list] = poll_list(each(Direction.all)) else panic("a list comes with its count")
  var rig = Rig([count, list.or_null()])
  expect rig.presence([0x1000, 3]) == (true, [0, 1, 2])
  expect rig.presence([0x1000, 0]) == (true, [])
  expect rig.presence([0, 3]) == (true, [])
}

test "an output has no items past the table's limit" {
  list = structure_list(Name.items, register(0), :output, :count, max_count: 2, item_size: 16)
  var rig = Rig([unsigned(:count, register(1)), list])
  expect rig.presence([0x1000, 3]) == (true, [0, 1])
}

test "a list whose case wasn't chosen isn't there, and nor is any item" {
  cases: List<Case<Name>> = [
    Case { values: [0] },
    Case { values: [1], arguments: poll_list(each(Direction.all)) },
  ]
  var rig = Rig([unsigned(:kind, register(2)), choice(:kind, cases)])
  expect rig.presence([0x1000, 3, 1]) == (true, [0, 1, 2])
  expect rig.presence([0x1000, 3, 0]) == (false, [])
}

test "a list is copied back up to the last item that was changed" {
  (direction, expected) =
    each((Direction.output, [u64(7), 0, 0, 8, 5, 6]), (:both, [7, 2, 3, 8, 5, 6]))

  var rig = Rig(poll_list(direction))
  _ = rig.call([0x2000, 3], (edit request, edit _) => {
    for item in 0..3 { request.edit_bytes(:items, item).fill(0xaa) }
    0
  })

  rig.space.poke(0x1000, words([1, 2, 3, 4, 5, 6]))
  _ = rig.call([0x1000, 3], (edit request, edit _) => {
    request.set(:mode, 8, item: 1)
    request.set(:fd, 7, item: 0)
    0
  })

  expect rig.space.peek(0x1000, 48) == words(expected)
  expect rig.space.peek(0x2000, 48) == List.filled(48, u8(0xaa))
}

// This is four pointers deep: a list, of pointers to structures, with lists, of buffers.
test "each item can lead to its own list of buffers" {
  var rig = Rig(list_of(:input, [
    structure(:header, field(8), :input, 16, [
      unsigned(:size, field(8)),
      stream_list(:data, field(0), :output, count: :size, max_count: 2),
    ]),
  ]))

  rig.space.poke(0x1000, words([0, 0x1100, 0, 0x1110]))
  rig.space.poke(0x1100, words([0x1200, 2, 0x1220, 2]))
  rig.space.poke(0x1200, words([0x2002, 2, 0x2000, 2, 0x2004, 3, 0x3000, 1]))
  outcome = rig.call([0x1000, 2], (edit request, edit space) => {
    expect request.write(:data, edit space, "call", item: 1) == 3
    request.write(:data, edit space, "gate", item: 0)
  })

  expect rig.space.peek(0x2000, 8) == "tegacal\0".bytes
  expect outcome
    == :partial(Partial { value: 4, argument: :data, item: 1, copied: 3, is_counted: false })
}

test "items can share a size from outside their list" {
  data = buffer(Name.data, field(8), :output, size: :size, max_size: 4)
  var rig = Rig([unsigned(Name.size, register(2))].list() + list_of(:input, [data]))
  rig.space.poke(0x1000, words([0, 0x2002, 0, 0x2000]))
  _ = rig.call([0x1000, 2, 2], (edit request, edit _) => {
    request.put(:data, "te..", item: 0) + request.put(:data, "ga..", item: 1)
  })

  expect rig.space.peek(0x2000, 5) == "gate\0".bytes
}

test "a bad pointer is reported with its own item" {
  var rig = Rig(list_of(:input, [structure(:header, field(8), :input, 8)]))
  item = each(0..3)
  rig.space.poke(0x1000, words([0, 0x2000, 0, 0x2000, 0, 0x2000]))
  rig.space.poke(0x1008 + item * 16, words([0x3000]))
  expect rig.call([0x1000, 3], (edit _, edit _) => 0)
    == :refused(Refusal { argument: :header, item, reason: :bad_address })
}

test "setting a field copies back the structure of that item, and no other" {
  header = structure(Name.header, field(8), :output, 8, [signed(Name.fd, field(0))])
  var rig = Rig(list_of(:input, [header]))
  rig.space.poke(0x1000, words([0, 0x2000, 0, 0x2008, 0, 0x2010]))
  rig.space.poke(0x2000, words([9, 9, 9]))
  _ = rig.call([0x1000, 3], (edit request, edit _) => {
    request.set(:fd, 7, item: 1)
    0
  })

  expect rig.space.peek(0x2000, 24) == words([9, 7, 9])
}

test "each item's buffer has its own room" {
  data = buffer(Name.data, field(8), :output, size: :size, max_size: 8)
  var rig = Rig(list_of(:input, [unsigned(:size, field(0)), data]))
  rig.space.poke(0x1000, words([2, 0x2000, 5, 0x2010, 100, 0x2020]))
  outcome = rig.call([0x1000, 3], (edit request, edit _) => {
    _ = request.put(:data, "a", item: 1)
    expect List.filled_by(3, item => request.room(:data, item)) == [2, 4, 8]
    0
  })

  expect outcome == :done(0)
}

test "a list's description has to make sense" {
  inner = structure_list(Name.header, field(0), :input, :count, max_count: 1, item_size: 1)
  expect problem_with(list_of(:input, [inner])) == :list_in_list

  outside = buffer(Name.data, register(2), :input, size: :fd, max_size: 4)
  expect problem_with(poll_list(:input) + [outside]) == :length_in_other_list

  inside = buffer(Name.data, field(0), :output, size: :count, max_size: 4)
  expect problem_with(list_of(:output, [inside])) == :pointer_in_output
}

test "each item's pointers need scratch space of their own, and can't be counted" {
  (max_size, expected) =
    each((1000, Problem.not_countable), (1400, :scratch_too_small), (1 << 56, :scratch_too_small))

  data = buffer(Name.data, field(0), :output, size: :count, max_size)
  expect problem_with(list_of(:input, [data]), counts: :data) == expected
}
