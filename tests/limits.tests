import callgate { Options, Table }
import callgate/arguments {
  Argument, Call, Direction, field, register, stream_list, string, structure_list, unsigned,
}
import callgate/mistakes { Mistake }
import ./rig { Name, Op, Rig, problem_with }

fn row(number: u64, arguments: List<Argument<Name>>) -> Call<Op, Name> {
  Call { number, op: :only, arguments }
}

test "a table is accepted exactly if its scratch area is within the limit" {
  calls = [
    row(1, [string(:path, register(0), 999)]),
    row(2, [unsigned(:count, register(1)), stream_list(:data, register(0), :input, :count, 10)]),
  ]

  // That's the registers, the string, ten spans and one slot.
  size = 48 + 1000 + 10 * 16 + 72
  expect Table.new(calls, Options { max_scratch: size }).scratch_size() == size
  expect Table.new(calls, Options { max_scratch: size - 1 }) fails Mistake {
    call: 2,
    problem: :scratch_too_small,
    ..,
  }
}

test "only what goes both ways needs more scratch space, by a bit for each byte" {
  (direction, marks) = each((Direction.input, 0), (:output, 0), (:both, 1024 / 8))
  list = structure_list(Name.items, register(0), direction, :count, max_count: 122, item_size: 8)
  table = Table.new([row(1, [unsigned(:count, register(1)), list])])
  expect table.scratch_size() == 1024 + 16 + 72 + marks
}

test "limits that overflow are too large, like any others" {
  list = structure_list(Name.items, register(0), :input, :count, 1 << 56, 1 << 56)
  expect problem_with([unsigned(:count, register(1)), list]) == :scratch_too_small
}

test "a field's offset can't overflow, even in a list that holds no items" {
  last = unsigned(Name.fd, field((1 << 56) - 8))
  list = structure_list(Name.items, register(0), :input, :count, 0, 1 << 56, [last])
  expect problem_with([unsigned(:count, register(1)), list]) == :scratch_too_small
}
