import callgate/arguments {
  Argument, Direction, buffer, buffer_list, field, flags, register, signed, string, structure,
  unsigned,
}
import callgate/outcome { Partial }
import ./rig { Name, Rig, problem_with, words }

// The structure has 4 bytes of padding between its fields.
fn one_structure(direction: Direction) -> Argument<Name> {
  structure(:header, register(0), direction, 16, [
    signed(:fd, field(0, 4), -1, 9),
    flags(:mode, field(8), 0xff),
  ])
}

test "a structure's fields are checked as registers are" {
  var rig = Rig([one_structure(:input)])
  bytes = words([0x1234_5678_ffff_ffff, 0x80])
  rig.space.poke(0x1ff6, bytes)
  outcome = rig.call([0x1ff6], (edit request, edit _) => {
    expect request.uint(:mode) == 0x80 and request.bytes(:header) == bytes
    request.int(:fd)
  })

  expect outcome == :done(-1)
  rig.space.poke(0x1000, words([10, 0, 0x100]))
  expect rig.refusal([0x1000]) == (:fd, :out_of_range)
  expect rig.refusal([0x1008]) == (:mode, :unknown_flags)
  expect rig.refusal([each(u64(0), 0x2ff1)]) == (:header, :bad_address)
}

test "an output's padding is zeros, and not an earlier call's bytes" {
  var rig = Rig([one_structure(:output)])
  rig.space.poke(0x2000, "................!")
  _ = rig.call([0x1000], (edit request, edit _) => {
    request.edit_bytes(:header).fill(0xaa)
    0
  })

  _ = rig.call([0x2000], (edit request, edit _) => {
    request.set(:fd, -1)
    0
  })

  expect rig.space.peek(0x1000, 16) == List.filled(16, u8(0xaa))
  expect rig.space.peek(0x2000, 17) == words([0xffff_ffff, 0]) + ['!']
}

test "a structure that its handler leaves alone isn't copied back" {
  var rig = Rig([one_structure(each(Direction.output, :both))])
  rig.space.map(0x1000, 1, :read_only)
  expect rig.call([0x1000], (edit _, edit _) => -9) == :done(-9)
}

test "after a missing page, a value below the error numbers isn't passed on as success" {
  (value, told) =
    each((-30_000, -14), (-4096, -14), (Int.min_value(), -14), (-4095, -4095), (-11, -11))
  var rig = Rig([one_structure(:output)])
  for address in [u64(0x3000), 0x1000] {
    outcome = rig.call([address], (edit request, edit _) => {
      request.set(:fd, 1)
      value
    })

    if address == 0x1000 {
      expect outcome == :done(value) and outcome.return_value() == value
    } else {
      expect outcome == :partial(Partial { value, argument: :header, copied: 0, is_counted: false })
      expect outcome.return_value() == told
    }
  }
}

test "a structure that's cut off by a missing page is partial" {
  var rig = Rig([one_structure(:output)])
  outcome = rig.call([0x2ff6], (edit request, edit _) => {
    request.set(:mode, u64.max_value())
    0
  })

  expect outcome == :partial(Partial { value: 0, argument: :header, copied: 10, is_counted: false })
}

test "a null structure reads as zeros, and what's set in it goes nowhere" {
  var rig = Rig([one_structure(:both).or_null()])
  rig.space.poke(0x1000, words([5, 6]))
  for (pointer, expected) in [(u64(0x1000), 5), (0, 0)] {
    outcome = rig.call([pointer], (edit request, edit _) => {
      request.set(:mode, 7)
      request.int(:fd)
    })

    expect outcome == :done(expected)
  }

  expect rig.space.peek(0x1000, 16) == words([5, 7])
}

test "a structure can hold a string and a list of buffers" {
  header: Argument<Name> = structure(:header, register(0), :input, 24, [
    string(:path, field(0), 9),
    unsigned(:count, field(16)),
    buffer_list(:data, field(8), :output, count: :count, max_count: 2, max_size: 9),
  ])

  var rig = Rig([header])
  rig.space.poke(0x1000, "echo\0")
  rig.space.poke(0x1100, words([0x2003, 1, 0x2000, 3]))
  rig.space.poke(0x1200, words([0x1000, 0x1100, 2]))
  _ = rig.call([0x1200], (edit request, edit _) => {
    request.put(:data, copy request.bytes(:path))
  })

  expect rig.space.peek(0x2000, 4) == "choe".bytes
  rig.space.poke(0x1110, words([1 << 47]))
  expect rig.refusal([0x1200]) == (:data, :bad_address)
}

// This is how getsockname works.
test "setting the field that gave a buffer's size doesn't change its room" {
  var rig = Rig([
    structure(:header, register(1), :both, 4, [signed(:size, field(0, 4), 0)]),
    buffer(:data, register(0), :output, size: :size, max_size: 16),
  ])

  rig.space.poke(0x1000, words([3], 4))
  outcome = rig.call([0x2000, 0x1000], (edit request, edit _) => {
    request.set(:size, 6)
    request.put(:data, "socket")
  })

  expect outcome == :done(3) and rig.space.peek(0x2000, 4) == "soc\0".bytes
  expect rig.space.peek(0x1000, 4) == words([6], 4)
}

fn holding(direction: Direction, argument: Argument<Name>) -> Argument<Name> {
  structure(:header, register(0), direction, 8, [argument])
}

test "a field has to suit its structure" {
  expect problem_with([signed(:fd, field(0))]) == :misplaced
  expect problem_with([holding(:input, signed(:fd, register(0)))]) == :misplaced
  expect problem_with([holding(:input, signed(:fd, field(5, 4)))]) == :outside_structure
  expect problem_with([holding(:input, signed(:header, field(0)))]) == :name_used_twice
  expect problem_with([holding(:output, string(:path, field(0), 9))]) == :pointer_in_output
  expect problem_with([holding(:output, signed(:fd, field(0), 1))]) == :refuses_zero
  expect problem_with([holding(:input, string(:path, field(0), 9)).or_null()]) == :refuses_zero
  expect problem_with([one_structure(:output)], counts: :header) == :not_countable

  data = buffer(Name.data, register(1), :input, size: :size, max_size: 9)
  expect problem_with([holding(:output, unsigned(:size, field(0))), data]) == :no_such_length
}
