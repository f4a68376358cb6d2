// A program leaves fields out by passing an old version of their structure, or null for it.

import callgate { Gate, Table, call_with_ops }
import callgate/arguments {
  Argument, Call, Case, Versions, buffer, choice, field, register, structure, structure_list,
  unsigned, versioned,
}
import callgate/memory { AddressSpace }
import callgate/mistakes { Mistake, Problem }
import callgate/registers { x86_64 }
import ./descriptions { self_sized, sized_call }
import ./rig { Name, Rig, problem_with, words }

// The fields from offset 16 on are new.
const new_at_16 = Versions { oldest: 16, current: 32 }

fn buffer_at(offset: Size) -> Argument<Name> {
  buffer(:data, field(offset), :input, size: :size, max_size: 8)
}

fn versioned_at(offset: Size) -> Argument<Name> {
  versioned(:data, field(offset), :input, :argument(:size), Versions { oldest: 8, current: 8 })
}

test "a new buffer can't take its size from an old field" {
  expect problem_with([self_sized(new_at_16, [unsigned(:size, field(8)), buffer_at(16)])])
    == :split_from_length
}

test "an old structure can't take its size from a new field" {
  expect problem_with([self_sized(new_at_16, [unsigned(:size, field(16)), versioned_at(8)])])
    == :split_from_length
}

test "a buffer in a structure that may be null can't take its size from outside" {
  header = structure(Name.header, register(0), :input, 8, [buffer_at(0)]).or_null()
  expect problem_with([unsigned(:size, register(1)), header]) == :split_from_length
}

test "a new buffer that may be null can share an old size, and old programs then pass null" {
  var rig = Rig([self_sized(new_at_16, [unsigned(:size, field(8)), buffer_at(16).or_null()])])
  rig.space.poke(0x1000, words([16, 5]))
  expect rig.call([0x1000], (edit request, edit _) => Int(request.is_null(:data))) == :done(1)
}

test "a pointer and its size may both be old, or both be new" {
  (size_at, pointer_at) = each((0, 8), (16, 24))
  pointer = each(buffer_at(pointer_at), versioned_at(pointer_at).or_null())
  expect problem_with([self_sized(new_at_16, [unsigned(:size, field(size_at)), pointer])]) is none
}

test "an old buffer may take its size from a new field, and is then empty" {
  expect problem_with([self_sized(new_at_16, [unsigned(:size, field(16)), buffer_at(8)])]) is none
}

test "the items of a new list may share an old size, since old programs have no items" {
  items = structure_list(Name.items, field(24), :input, :count, 2, 8, [buffer_at(0)])
  expect problem_with([
    self_sized(new_at_16, [unsigned(:size, field(8)), unsigned(:count, field(16)), items]),
  ]) is none
}

test "a structure whose size is behind a pointer that may be null has to allow null too" {
  size = structure(Name.header, register(0), :both, 4, [unsigned(Name.size, field(0, 4))]).or_null()
  data =
    versioned(Name.data, register(1), :output, :argument(:size), Versions { oldest: 8, current: 8 })
  expect problem_with([size, data]) == :split_from_length
  expect problem_with([size, data.or_null()]) is none
}

// A structure's later versions add a count, keys (`data`) and values (`extra`).
fn count_at(offset: Size) -> Argument<Name> { unsigned(:count, field(offset)) }
fn keys_at(offset: Size) -> Argument<Name> { buffer(:data, field(offset), :input, :count, 64) }
fn values_at(offset: Size) -> Argument<Name> { buffer(:extra, field(offset), :input, :count, 64) }

test "a third version's buffer can't share the count of a second version's" {
  arguments = each(
    sized_call(8, 32, [count_at(8), keys_at(16), values_at(24)]),
    sized_call(8, 32, [count_at(8), values_at(24), keys_at(16)]),
    sized_call(16, 32, [count_at(16), keys_at(8), values_at(24)]),
  )

  expect Rig(arguments) fails Mistake { argument: some(:extra), problem: :split_from_length, .. }
}

test "a third version's buffer can share a second version's count if it may be null" {
  var rig = Rig(sized_call(8, 32, [count_at(8), keys_at(16), values_at(24).or_null()]))
  rig.space.poke(0x1000, words([0, 5, 0x2000, 0x2008]))
  rig.space.poke(0x2000, "hello")
  outcome = rig.call([0x1000, 24], (edit request, edit _) => {
    expect request.bytes(:data) == "hello".bytes and request.is_null(:extra)
    0
  })

  expect outcome == :done(0)
}

test "buffers may share a count if no size keeps it with just one of them" {
  (count, keys, values) = (count_at(8), keys_at(16), values_at(24))
  apart: List<Case<Name>> = [
    Case { values: [0], arguments: [keys] },
    Case { values: [1], arguments: [values] },
  ]
  together = Case<Name> { values: [0], arguments: [keys, values], least_size: 32 }
  expect problem_with(sized_call(8, 32, [count, keys])) is none
  expect problem_with(sized_call(32, 32, [count, keys, values])) is none
  expect problem_with(sized_call(8, 32, [count_at(24), keys_at(8), values_at(16)])) is none
  expect problem_with(sized_call(8, 32, [count, choice(:kind, apart)])) is none
  expect problem_with(sized_call(8, 32, [count, choice(:kind, [together])])) is none
}

test "a pointer that's kept counts wherever it is, even outside the structure" {
  in_register = buffer(Name.data, register(3), :input, :count, 64)
  arguments = each(
    sized_call(8, 32, [count_at(8), values_at(24)]) + [in_register],
    sized_call(8, 32, [
      count_at(8),
      choice(:kind, [Case { values: [0], arguments: [values_at(24)] }]),
      keys_at(16),
    ]),
    sized_call(8, 32, [
      count_at(8),
      structure(Name.option, field(16), :input, 8, [keys_at(0).or_null()]).or_null(),
      values_at(24),
    ]),
  )

  expect Rig(arguments) fails Mistake { argument: some(:extra), problem: :split_from_length, .. }
}

test "only a split at the oldest size is reported before a later argument's mistake" {
  (oldest, argument, problem) =
    each((16, Name.data, Problem.split_from_length), (8, :fd, :empty_range))
  arguments = sized_call(oldest, 32, [count_at(8), keys_at(16), values_at(24)])
    + [unsigned(Name.fd, register(3), low: 2, high: 1)]
  expect Rig(arguments) fails Mistake { call: 1, argument, problem }
}

test "buffers share a count if they take it from the same field, under any name" {
  second_name = unsigned(Name.offset, field(8))
  values = buffer(Name.extra, field(24), :input, :offset, 64)
  expect problem_with(sized_call(8, 32, [count_at(8), second_name, keys_at(16), values]))
    == :split_from_length

  // One that's listed before the field's last name isn't seen. NOTES.md asks whether it should be.
  expect problem_with(sized_call(8, 32, [count_at(8), keys_at(16), second_name, values])) is none
  expect problem_with(sized_call(8, 32, [count_at(8), keys_at(16), second_name, values_at(24)]))
    is none
}

test "a size that cuts a selector chooses by its low bytes" {
  (size, selector) = each((u64(8), 0), (9, 1), (10, 0x101))
  cases = [0, 1, 0x101].map(value => Case<Name, Int> { values: [value], op: 1000 + value })
  versions = Versions { oldest: 8, current: 16 }
  call: Call<Int, Name> = call_with_ops(1, 0, [
    unsigned(:size, register(1)),
    versioned(:header, register(0), :input, :argument(:size), versions, [
      unsigned(:kind, field(8, 4)),
      choice(:kind, cases),
    ]),
  ])

  var gate = Gate.new(Table.new([call])), space = AddressSpace.new()
  space.map(0x1000, 1)
  space.poke(0x1000, words([0, 0x101]))
  var saved = x86_64.registers(1, [0x1000, size])
  outcome = gate.dispatch(edit saved, edit space, (edit request, edit _) => {
    expect request.op() == 1000 + selector
    Int(request.uint(:kind))
  })

  expect outcome == :done(selector)
}
