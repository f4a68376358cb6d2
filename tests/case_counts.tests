// A case may say what its call's result counts.

import callgate/arguments {
  Argument, Case, Fallback, buffer, choice, field, register, structure_list, unsigned,
}
import ./rig { Name, Rig, addresses, problem_with }

const kind = unsigned(Name.kind, register(0, 4))
const size = unsigned(Name.size, register(2))
const data = buffer(Name.data, register(1), :output, :size, 100)
const extra = buffer(Name.extra, register(3), :output, :size, 100)

fn counting(name: Name, arguments: List<Argument<Name>> = []) -> Argument<Name> {
  choice(:kind, [Case { values: [1], arguments, counts: name }], Fallback {})
}

test "only the case that counts a buffer gets a short count" {
  (type_of_call, told) = each((u64(3), 4), (4, -14))
  var syslog = Rig([
    kind,
    choice(:kind, [
      Case { values: [3], arguments: [size, data], counts: :data },
      Case { values: [4], arguments: [size, data] },
    ]),
  ])

  outcome = syslog.call([type_of_call, 0x2ffc, 100], (edit request, edit _) => {
    request.put(:data, "0123456789")
  })

  expect outcome.return_value() == told and syslog.space.peek(0x2ffc, 4) == "0123".bytes
}

// Returns the argument that's copied back last, which is the counted one.
fn counted_by(choices: List<Argument<Name>>, selector: u64) -> Name {
  var rig = Rig([kind].list() + choices + [size, data, extra], counts: :extra)
  (_, stored) = rig.record([selector, 0x1000, 1, 0x1001], (edit request, edit _) => {
    request.put(:data, "a") + request.put(:extra, "b")
  })

  expect stored.sorted() == addresses(0x1000, 2)
  if stored[1] == 0x1000 { :data } else { :extra }
}

// The last chosen case that says replaces the call's word, and may name a later argument.
test counted_by {
  [counting(:data)], 0                                 => :extra
  [counting(:data)], 1                                 => :data
  [counting(:data), counting(:extra)], 1               => :extra
  [counting(:extra, [counting(:data)])], 1             => :data
  [counting(:data), choice(:kind, [], Fallback {})], 1 => :data
}

test "a case may count the items of a list" {
  list =
    structure_list(Name.items, register(1), :output, :size, 3, 8, [unsigned(Name.fd, field(0))])
  var rig = Rig([kind, size, counting(:items, [list])])
  outcome = rig.call([1, 0x2ff0, 3], (edit request, edit _) => {
    request.set(:fd, 1, item: 2)
    3
  })

  expect outcome.return_value() == 2
}

test "a case can only count what a call could, if it were the only one" {
  expect problem_with([kind, size, counting(:size)]) == :not_countable
  expect problem_with([kind, size, counting(:data, [counting(:data, [data])])]) == :not_countable
  expect problem_with([kind, size, counting(:data, [data]), counting(:data)]) == :not_countable

  list = structure_list(Name.items, register(3), :input, :size, 3, 8, [counting(:data)])
  expect problem_with([kind, size, data, list]) == :not_for_an_item
}
