// A structure's size may end inside a number, but not inside a pointer.

import callgate/arguments {
  Argument, Case, Versions, buffer, choice, field, register, string, structure_list, unsigned,
  versioned,
}
import callgate/mistakes { Mistake }
import callgate/outcome { Outcome, Refusal }
import ./descriptions { at_least, sized_call }
import ./rig { Name, Rig, addresses, problem_with, words }

const far = 0x7f00_0000_2000

const count = unsigned(Name.count, field(8))
const output = buffer(Name.data, field(16), :output, :count, 8)

// Both the pointer and its low bytes lead to a writable page.
fn rig_with(fields: List<Argument<Name>>, room: u64 = 5) -> Rig {
  var rig = Rig(sized_call(8, 24, fields))
  rig.space.map(far, 1)
  rig.space.poke(0x1000, words([0, room, far]))
  rig
}

fn Rig.greet(edit self, size: u64) -> (Outcome<Name>, List<Int>) {
  @record([0x1000, size], (edit request, edit _) => request.put(:data, "hello"))
}

test "a pointer is followed if it's whole, and is null if it's left out" {
  var rig = rig_with([count, output])
  expect rig.greet(24) == (:done(5), addresses(far, 5)) and rig.space.peek(far, 5) == "hello".bytes

  rig = rig_with([count, output], room: 0)
  expect rig.greet(16) == (:done(0), [])
}

test "a size that cuts a pointer is too small, whatever the pointer holds" {
  var rig = rig_with([count, each(output, output.or_null())], room: each(5, 0))
  rig.space.poke(0x1010, words([each(far, 0x2000, 0)]))
  (outcome, stored) = rig.greet(each(20, 17, 23))
  expect outcome == :refused(Refusal { argument: :header, reason: :too_small })
  expect outcome.return_value() == -22 and stored.is_empty()
}

test "a cut pointer is only found when its turn comes" {
  var rig = rig_with([unsigned(:count, field(8), high: 4), output])
  expect rig.refusal([0x1000, 20]) == (:count, :out_of_range)

  cases: List<Case<Name>> = [Case { values: [0] }, Case { values: [1], arguments: [output] }]
  rig = rig_with([count, choice(:kind, cases)])
  expect rig.call([0x1000, 20, 0], (edit _, edit _) => 0) == :done(0)
  expect rig.refusal([0x1000, 20, 1]) == (:header, :too_small)
}

test "a number that's cut keeps its low bytes" {
  var rig = rig_with([count, unsigned(:offset, field(16))])
  expect rig.call([0x1000, 20], (edit request, edit _) => Int(request.uint(:offset)))
    == :done(0x2000)
}

test "a cut pointer in a list is refused with its structure's item" {
  versions = Versions { oldest: 8, current: 24 }
  header = versioned(Name.header, field(0), :input, :first_field(8), versions, [count, output])
  var rig = Rig([
    unsigned(:size, register(1)),
    structure_list(:items, register(0), :input, :size, max_count: 2, item_size: 8, [header]),
  ])

  rig.space.poke(0x1000, words([0x1010, 0x1028, 24, 5, far, 20, 5, far]))
  expect rig.call([0x1000, 2], (edit _, edit _) => 0)
    == :refused(Refusal { argument: :header, item: 1, reason: :too_small })
}

test "a table's oldest size can't cut a pointer, unless the pointer's case needs more" {
  expect Rig(sized_call(20, 24, [count, output])) fails Mistake {
    argument: some(:data),
    problem: :cut_pointer,
    ..,
  }

  expect problem_with(sized_call(20, 24, [count, choice(:kind, [at_least(24, [output])])])) is none
  expect problem_with(sized_call(20, 24, [count, unsigned(:offset, field(16))])) is none
}

test "a case's least size can't cut a pointer that a call may have with it" {
  path = string(Name.path, field(16), 8).or_null()
  short = choice(Name.kind, [at_least(20)])
  fields: List<Argument<Name>> = each(
    [choice(Name.kind, [at_least(20, [path])])].list(),
    [path, short],
    [short, path],
    [choice(:kind, [at_least(8, [path, short])])],
    [short, choice(:size, [at_least(8, [path])])],
  )

  expect Rig(sized_call(8, 24, fields)) fails Mistake {
    argument: some(:path),
    problem: :cut_pointer,
    ..,
  }
}

test "a least size cuts nothing in another case, or if a larger size is needed anyway" {
  path = string(Name.path, field(16), 8).or_null()
  expect problem_with(sized_call(8, 24, [
    choice(:kind, [at_least(20), Case { values: [1], arguments: [path] }]),
  ])) is none
  expect problem_with(sized_call(24, 24, [choice(:kind, [at_least(20, [path])])])) is none
  expect problem_with(sized_call(8, 24, [
    choice(:kind, [at_least(20)]),
    choice(:size, [at_least(24, [path])]),
  ])) is none
}

test "a cut pointer is reported after a mistake in any argument, and before one in what's counted" {
  arguments = sized_call(20, 24, [count, output])
  expect Rig(arguments, counts: :size) fails Mistake {
    argument: some(:data),
    problem: :cut_pointer,
    ..,
  }

  expect Rig(arguments + [unsigned(Name.fd, register(3), low: 2, high: 1)]) fails Mistake {
    argument: some(:fd),
    problem: :empty_range,
    ..,
  }
}
