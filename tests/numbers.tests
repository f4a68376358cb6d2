import callgate/arguments { flags, register, signed, unsigned }
import ./rig { Name, Rig, problem_with }

test "a number is accepted up to each end of its range, and no further" {
  var rig = Rig([signed(:fd, register(0), -100, 9), unsigned(:offset, register(1), 5, 1 << 63)])
  fd = each(-100, 9)
  offset = each(u64(5), 1 << 63)
  outcome = rig.call([u64.wrap(fd), offset], (edit request, edit _) => {
    expect request.int(:fd) == fd and request.uint(:offset) == offset
    7
  })

  expect outcome == :done(7)
  expect rig.refusal([u64.wrap(-101), 5]) == (:fd, :out_of_range)
  expect rig.refusal([10, 5]) == (:fd, :out_of_range)
  expect rig.refusal([0, 4]) == (:offset, :out_of_range)
  expect rig.refusal([0, (1 << 63) + 1]) == (:offset, :out_of_range)
}

test "a narrow number ignores the rest of its register" {
  (width, expected) = each((1, -0x78), (2, 0x7788), (4, -0x6a99_8878))
  var rig = Rig([signed(:fd, register(2, width))])
  outcome = rig.call([0, 0, 0x1122_3344_9566_7788], (edit request, edit _) => request.int(:fd))
  expect outcome == :done(expected)
}

test "a flag that the table doesn't know is refused" {
  var rig = Rig([flags(:mode, register(0), 0b101)])
  expect rig.call([0b101], (edit request, edit _) => Int(request.uint(:mode))) == :done(0b101)
  expect rig.refusal([each(u64(0b10), 0b111, 1 << 63)]) == (:mode, :unknown_flags)
}

expect problem_with([signed(:fd, register(0), 1, 0)]) == :empty_range
expect problem_with([unsigned(:fd, register(0), 1, 0)]) == :empty_range
expect problem_with([signed(:fd, register(0), 1, 1), unsigned(:mode, register(1), 1, 1)]) is none
expect problem_with([signed(:fd, register(0)), signed(:fd, register(1))]) == :name_used_twice
