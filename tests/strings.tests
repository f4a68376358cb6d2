import callgate { Options }
import callgate/arguments { register, signed, string, string_list }
import ./rig { Name, Rig, problem_with, words }

fn expect_path(edit rig: Rig, pointer: u64, expected: [u8]) {
  outcome = rig.call([pointer], (edit request, edit _) => {
    expect request.bytes(:path) == expected and not request.is_null(:path)
    0
  })

  expect outcome == :done(0)
}

test "a string of any length is copied from anywhere in a page" {
  start = each(0x1000, 0x1f00, 0x1f7f, 0x1fff)
  path = List.filled_by(each(0, 1, 127, 128, 129, 300), at => u8(at % 255 + 1))
  var rig = Rig([string(:path, register(0), 300)])
  rig.space.poke(start, concat([path, "\0junk"]))
  expect_path(edit rig, u64(start), path)
}

test "a string that's a byte too long is refused" {
  var rig = Rig([string(:path, register(0), 4)])
  rig.space.poke(0x1000, "abcde\0")
  expect rig.refusal([0x1000]) == (:path, :string_too_long)
  expect_path(edit rig, 0x1001, "bcde")
}

test "a string may end just before a missing page, but not run into it" {
  var rig = Rig([string(:path, register(0), 300)])
  rig.space.poke(0x2ffc, "abc\0")
  expect_path(edit rig, 0x2ffc, "abc")
  rig.space.poke(0x2ffc, "abcd")
  expect rig.refusal([0x2ffc]) == (:path, :bad_address)
}

test "a string can't leave user space, even where there's a page" {
  var rig = Rig([string(:path, register(0), 300)], Options { user_end: 0x2000 })
  rig.space.poke(0x1ffc, "abc\0")
  expect_path(edit rig, 0x1ffc, "abc")
  rig.space.poke(0x1ffc, "abcd\0")
  expect rig.refusal([each(u64(0x1ffc), 0x2000, u64.max_value())]) == (:path, :bad_address)
}

test "null is refused, even if page zero is mapped" {
  var rig = Rig([each(string(Name.path, register(0), 9), string_list(:path, register(0), 9))])
  rig.space.map(0, 1)
  expect rig.refusal([0]) == (:path, :bad_address)
}

test "a string that may be null is then empty, whatever the last call had" {
  var rig = Rig([string(Name.path, register(0), 9).or_null()])
  rig.space.poke(0x1000, "secret\0")
  expect_path(edit rig, 0x1000, "secret")
  _ = rig.call([0], (edit request, edit _) => {
    expect request.is_null(:path) and request.bytes(:path).is_empty()
    0
  })
}

test "a list of strings is copied, with pointers of either size" {
  width = each(4, 8)
  var rig = Rig([string_list(:argv, register(0, width), 10)])
  rig.space.poke(0x1000, "ls\0-l\0")
  rig.space.poke(0x1ffa, words([0x1000, 0x1002, 0x1003, 0x1000, 0], width))
  outcome = rig.call([0x1ffa], (edit request, edit _) => {
    expect request.strings(:argv).map(bytes => bytes.utf8_lossy()) == ["ls", "", "-l", "ls"]
    request.count(:argv)
  })

  expect outcome == :done(4)
}

test "a list of strings is refused if it's too large, or any part of it is missing" {
  var rig = Rig([string_list(:argv, register(0), 6)])
  rig.space.poke(0x1000, "ls\0")
  rig.space.poke(0x2000, words([0x1000, 0x1000, 0x1002, 0]))
  expect rig.refusal([0x2000]) == (:argv, :too_large)
  rig.space.poke(0x2000, words([0x1000, 0x3000, 0]))
  expect rig.refusal([0x2000]) == (:argv, :bad_address)
  rig.space.poke(0x2ff8, words([0x1000]))
  expect rig.refusal([0x2ff8]) == (:argv, :bad_address)
}

expect problem_with([signed(Name.fd, register(0)).or_null()]) == :not_a_pointer
expect problem_with([string(:path, register(0), 3900)]) is none
expect problem_with([string(:path, register(0), 4096)]) == :scratch_too_small
expect problem_with([string(:path, register(0), 1 << 56)]) == :scratch_too_small
