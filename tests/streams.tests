import callgate { Options }
import callgate/arguments { Argument, Direction, register, stream, stream_list, unsigned }
import callgate/outcome { Partial }
import ./rig { Name, Rig, problem_with, words }

fn one_stream(direction: Direction) -> List<Argument<Name>> {
  [unsigned(:size, register(1)), stream(:data, register(0), direction, size: :size)]
}

fn one_stream_list(direction: Direction) -> List<Argument<Name>> {
  [
    unsigned(:count, register(1)),
    stream_list(:data, register(0), direction, count: :count, max_count: 4),
  ]
}

test "a stream can be far larger than the scratch area, and read in pieces of any size" {
  bytes = List.filled_by(0x1ff0, at => u8(at % 251))
  var rig = Rig(one_stream(:input), Options { max_scratch: 256 })
  var piece = List.filled(each(1, 1000, 0x1000, 0x3000), u8(0)), received = List<u8>()
  rig.space.poke(0x1010, bytes)
  outcome = rig.call([0x1010, 0x1ff0], (edit request, edit space) => {
    loop {
      size = request.read(:data, edit space, edit piece)
      if size == 0 { return received.size }
      received.extend(piece[..size])
    }
  })

  expect outcome == :done(0x1ff0) and received == bytes
}

test "a stream outside user space never reaches its handler" {
  var rig = Rig(one_stream(each(Direction.input, :output)))
  expect rig.refusal(each([u64(0), 1], [0x1000, 1 << 47])) == (:data, :bad_address)
}

test "a handler can't hide a missing page, or read past one that has come back" {
  var rig = Rig(one_stream(:input), counts: :data), piece = [u8(0); 8]
  outcome = rig.call([0x2ffd, 100], (edit request, edit space) => {
    expect request.read(:data, edit space, edit piece) == 3
    space.map(0x3000, 1)
    expect request.read(:data, edit space, edit piece) == 0
    request.size(:data)
  })

  expect outcome == :partial(Partial { value: 100, argument: :data, copied: 3, is_counted: true })
  expect outcome.return_value() == 3
}

test "a handler that read ahead is only credited with what it used" {
  var rig = Rig(one_stream(:input), counts: :data), piece = [u8(0); 8]
  outcome = rig.call([0x2ffd, 100], (edit request, edit space) => {
    min(request.read(:data, edit space, edit piece), 2)
  })

  expect outcome.return_value() == 2
}

test "a missing page that the handler doesn't reach is no fault" {
  var rig = Rig(one_stream(:output), counts: :data)
  outcome = rig.call([0x2ffd, 1 << 40], (edit request, edit space) => {
    request.write(:data, edit space, "abc")
  })

  expect outcome == :done(3)
}

test "writes carry on across a list's buffers, and stop at its end" {
  var rig = Rig(one_stream_list(:output))
  rig.space.poke(0x1000, "..........")
  rig.space.poke(0x2000, words([0x1006, 4, 0, 0, 0x1000, 4]))
  outcome = rig.call([0x2000, 3], (edit request, edit space) => {
    expect request.write(:data, edit space, "ga") == 2
    expect request.write(:data, edit space, "teca") == 4
    request.write(:data, edit space, "llers")
  })

  expect outcome == :done(2) and rig.space.peek(0x1000, 10) == "call..gate".bytes
}

test "each call's stream starts afresh" {
  var rig = Rig(one_stream_list(:input)), piece = [u8(0); 8]
  rig.space.poke(0x2000, words([0x1000, 2, 0x3000, 2]))
  for (count, expected) in [(u64(2), -14), (1, 2), (0, 0)] {
    outcome = rig.call([0x2000, count], (edit request, edit space) => {
      request.read(:data, edit space, edit piece)
    })

    expect outcome.return_value() == expected
  }
}

expect problem_with(one_stream(:both)) == :stream_both_ways
