import callgate { Gate, Table }
import callgate/arguments { Argument, Call, Direction, buffer, register, signed, string, unsigned }
import callgate/memory { AddressSpace }
import callgate/outcome { Outcome, Partial }
import callgate/registers { x86_64 }
import ./descriptions { one_buffer }
import ./rig { Name, Op, Rig, problem_with }

fn Rig.give(edit self, arguments: [u64], bytes: [u8]) -> Outcome<Name> {
  @call(arguments, (edit request, edit _) => request.put(:data, bytes))
}

test "an input is copied before the handler runs" {
  var rig = Rig(one_buffer(:input))
  rig.space.poke(0x1ffc, "abcdefgh")
  outcome = rig.call([0x1ffc, 8], (edit request, edit space) => {
    space.poke(0x1ffc, "12345678")
    expect request.bytes(:data) == "abcdefgh".bytes
    request.size(:data)
  })

  expect outcome == :done(8)
}

test "an input is refused if it's too large, or any of it is missing" {
  var rig = Rig(one_buffer(each(Direction.input, :both)))
  expect rig.refusal([0x1000, 9]) == (:data, :too_large)
  expect rig.refusal([0x2ffc, 5]) == (:data, :bad_address)
}

test "a buffer is refused if it's null, wraps around or leaves user space" {
  var rig = Rig(one_buffer(each(Direction.all)))
  arguments = each([u64(0), 1], [u64.max_value(), 2], [0x1000, u64.max_value()], [1 << 47, 1])
  expect rig.refusal(arguments) == (:data, :bad_address)
}

test "an empty buffer may be anywhere" {
  var rig = Rig(one_buffer(:both))
  expect rig.give([each(u64(0), u64.max_value()), 0], "abc") == :done(0)
}

test "an output gets only what its handler put there" {
  var rig = Rig(one_buffer(:output))
  expect rig.give([0x1000, 8], "a secret") == :done(8)
  rig.space.poke(0x2000, "........")
  expect rig.give([0x2000, 8], "hi") == :done(2)
  expect rig.space.peek(0x2000, 8) == "hi......".bytes
}

test "a long output has none of an earlier call's input" {
  size = unsigned(Name.size, register(1))
  input = buffer(Name.data, register(0), :input, size: :size, max_size: 1000)
  output = buffer(Name.data, register(0), :output, size: :size, max_size: 1000)
  var gate = Gate.new(Table.new([
    Call { number: 1, op: Op.only, arguments: [size, input] },
    Call { number: 2, op: Op.other, arguments: [size, output], counts: :data },
  ]))

  var space = AddressSpace.new(), saved = x86_64.registers(1, [0x1000, 1000])
  space.map(0x1000, 0x2000)
  space.poke(0x1000, "A".repeat(1000))
  expect gate.dispatch(edit saved, edit space, (edit _, edit _) => 0) == :done(0)

  saved = x86_64.registers(2, [0x2000, 1000])
  _ = gate.dispatch(edit saved, edit space, (edit request, edit _) => {
    _ = request.put(:data, "B".repeat(1000))
    1000
  })

  expect saved[0] == 1000 and space.peek(0x2000, 1000) == "B".repeat(1000).bytes
}

test "an output's room is the smaller of its size and the table's limit" {
  (size, expected) = each((u64(5), "abcde....."), (1 << 40, "abcdefgh.."))
  var rig = Rig(one_buffer(:output))
  rig.space.poke(0x1000, "..........")
  _ = rig.call([0x1000, size], (edit request, edit _) => {
    expect request.put(:data, "abc") == 3
    room = request.room(:data)
    expect request.put(:data, "defghij") == room and request.room(:data) == 0
    0
  })

  expect rig.space.peek(0x1000, 10) == expected.bytes
}

test "a buffer can go both ways" {
  var rig = Rig(one_buffer(:both))
  rig.space.poke(0x1000, "stet")
  _ = rig.call([0x1000, 4], (edit request, edit _) => {
    request.put(:data, request.bytes(:data).upper_ascii())
  })

  expect rig.space.peek(0x1000, 4) == "STET".bytes
}

test "a null output that may be null has no room, whatever its size" {
  var rig = Rig(one_buffer(:output, may_be_null: true))
  expect rig.give([0, 8], "abc") == :done(0)
}

test "a missing or read-only page gives a short count, or EFAULT if nothing was copied" {
  var rig = Rig(one_buffer(:output), counts: :data)
  if each(false, true) { rig.space.map(0x3000, 1, :read_only) }
  outcome = rig.give([0x2ffd, 8], "abcdefgh")
  expect outcome == :partial(Partial { value: 8, argument: :data, copied: 3, is_counted: true })
  expect outcome.return_value() == 3 and rig.space.peek(0x2ffd, 3) == "abc".bytes
  expect rig.give([0x3000, 8], "abcdefgh").return_value() == -14
  expect rig.give([0x2ffd, 8], "abc") == :done(3)
}

test "a result that isn't a count becomes EFAULT, unless it's already an error" {
  (value, expected) = each((0, -14), (8, -14), (-4, -4))
  var rig = Rig(one_buffer(:output))
  outcome = rig.call([0x2ffd, 8], (edit request, edit space) => {
    _ = request.put(:data, "abcdefgh")
    value
  })

  expect outcome == :partial(Partial { value, argument: :data, copied: 3, is_counted: false })
  expect outcome.return_value() == expected
}

test "a value below the error numbers becomes EFAULT, even if counted bytes were moved" {
  (value, expected) = each((-5000, -14), (4, 2))
  var rig = Rig(one_buffer(:output), counts: :data)
  outcome = rig.call([0x2ffe, 8], (edit request, edit _) => {
    _ = request.put(:data, "abcd")
    value
  })

  expect outcome == :partial(Partial { value, argument: :data, copied: 2, is_counted: true })
  expect outcome.return_value() == expected
}

test "a short count is only given if the other results arrived" {
  extra = buffer(Name.extra, register(2), :output, size: :size, max_size: 8)
  var rig = Rig(one_buffer(:output) + [extra], counts: :data)
  (address, expected) = each((u64(0x1000), 3), (0x2fff, -14))
  outcome = rig.call([0x2ffd, 8, address], (edit request, edit _) => {
    _ = request.put(:extra, "sender")
    request.put(:data, "abcdefgh")
  })

  expect outcome.return_value() == expected
  expect expected < 0 or rig.space.peek(0x1000, 6) == "sender".bytes
}

test "a size has to be an earlier number that can't be negative" {
  data = one_buffer(:input)[1]
  expect problem_with([data, unsigned(:size, register(1))]) == :no_such_length
  expect problem_with([string(:size, register(1), 9), data]) == :no_such_length
  expect problem_with([signed(:size, register(1), -1), data]) == :length_may_be_negative
  expect problem_with([signed(:size, register(1), 0), data]) is none
}

expect problem_with(one_buffer(:input), counts: each(Name.data, :size, :fd)) == :not_countable

test "a narrow size ignores the rest of its register" {
  size = unsigned(Name.size, register(1, each(1, 2, 4)), high: 3)
  var rig = Rig([size, one_buffer(each(Direction.all))[1]])
  outcome = rig.call([0x1000, 0x1_0000_0003], (edit request, edit _) => request.size(:data))
  expect outcome == :done(3)
}

test "a handler's count is only compared with what was copied if a page is missing" {
  (address, value, is_done, expected) =
    each((0x1000, 8, true, 8), (0x2ffe, 8, false, 2), (0x2ffe, 0, false, 0))
  var rig = Rig(one_buffer(:output), counts: :data)
  outcome = rig.call([u64(address), 4], (edit request, edit _) => {
    expect request.put(:data, "abcdefgh") == 4
    value
  })

  partial = Partial { value, argument: Name.data, copied: 2, is_counted: true }
  expect outcome == if is_done { :done(value) } else { :partial(partial) }
  expect outcome.return_value() == expected
}
