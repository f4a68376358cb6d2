// Arguments that depend on a number in a register.

import sim
import tasks
import callgate/arguments {
  Case, Fallback, buffer, choice, flags, register, signed, structure, unsigned,
}
import ./rig { Name, Rig, addresses }

fn futex() -> Rig {
  Rig([
    flags(:kind, register(1, 4), known: 0x1ff),
    choice(
      :kind,
      [
        Case {
          values: [0],
          arguments: [structure(Name.header, register(3), :input, 16).or_null()],
        },
        Case { values: [3], arguments: [unsigned(:count, register(3, 4))] },
      ],
      mask: 0x7f,
      error_number: 38,
    ),
  ])
}

test "only a mask's bits choose, and the handler sees the whole selector" {
  var rig = futex()
  outcome = rig.call([0, 0x83, 0, 5], (edit request, edit _) => {
    expect request.uint(:kind) == 0x83 and request.uint(:count) == 5
    expect request.has(:kind) and request.has(:count)
    expect not request.has(:header) and not request.has(:path) and not request.has(:count, item: 1)
    0
  })

  expect outcome == :done(0)
}

test "the selector is checked first, then that a case takes it, and then that case" {
  var rig = futex()
  expect rig.refusal([0, 0x203, 0, 5]) == (:kind, :unknown_flags)
  expect rig.refusal([0, 0x8f, 0, 5]) == (:kind, :unknown_case)
  expect rig.refusal([0, 0x80, 0, 5]) == (:header, :bad_address)

  (kind, told) = each((u64(0x203), -22), (0x8f, -38), (0x80, -14))
  expect rig.call([0, kind, 0, 5], (edit _, edit _) => 0).return_value() == told
}

fn setsockopt() -> Rig {
  Rig([
    unsigned(:kind, register(1, 4)),
    unsigned(:option, register(2, 4)),
    unsigned(:size, register(4, 4)),
    choice(
      :kind,
      [
        Case {
          values: [1],
          arguments: [
            choice(
              :option,
              [
                Case { values: [2], arguments: [structure(:data, register(3), :input, 4)] },
                Case { values: [13], arguments: [structure(:data, register(3), :input, 8)] },
              ],
              error_number: 92,
            ),
          ],
        },
      ],
      Fallback { arguments: [buffer(:data, register(3), :input, :size, 64)] },
    ),
  ])
}

test "a case may choose again, and a fallback takes every other value" {
  var rig = setsockopt()
  rig.space.poke(0x1000, "abcdefgh")

  // One gate makes these calls, so each finds the picks of the one before.
  for (level, option, size) in [(u64(1), u64(13), 8), (6, 99, 4), (1, 2, 4), (1, 13, 8)] {
    (outcome, _) = rig.record([0, level, option, 0x1000, 4], (edit request, edit _) => {
      expect request.bytes(:data) == "abcdefgh".bytes[..size]
      0
    })

    expect outcome == :done(0) and rig.loaded == addresses(0x1000, size)
  }

  expect rig.call([0, 6, 99, 0x1000, 65], (edit _, edit _) => 0).return_value() == -7
}

test "an inner choice doesn't fall back to its outer one" {
  var rig = setsockopt()
  expect rig.refusal([0, 1, 99, 0x1000, 4]) == (:option, :unknown_case)
  expect rig.call([0, 1, 99, 0x1000, 4], (edit _, edit _) => 0).return_value() == -92
}

test "a selector may be negative, and a choice's error is EINVAL unless it gives another" {
  var rig = Rig([signed(:kind, register(0, 4)), choice(:kind, [Case { values: [-1] }])])
  expect rig.call([0xffff_ffff], (edit request, edit _) => -request.int(:kind)) == :done(1)
  expect rig.call([0xffff], (edit _, edit _) => 0).return_value() == -22
}

test "using a name whose case wasn't chosen is a slip, even if the last call chose it" {
  kind = each(u64(0), 3)
  sim.allow_panics(1)
  has_returned = tasks.isolated(() => {
    var rig = futex()
    _ = rig.call([0, 0, 0, 0x1000], (edit _, edit _) => 0)
    _ = rig.call([0, kind, 0, 0x1000], (edit request, edit _) => request.size(:header))
    true
  }) catch _ {
    false
  }

  expect has_returned == (kind == 0)
}
