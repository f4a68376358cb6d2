import system { FakeLog, FakeStdout }

test "the demo tells its story" {
  var stdout = FakeStdout.new()
  code = with Console = edit stdout, Log = FakeLog.new() { main() }
  expect code == 0
  expect stdout.out.utf8_lossy() == """
    openat2 from an old program, with 16 bytes
      kernel: opening notes.txt with resolve = 0
      returns 3
    from a new one, with 8 unknown bytes that are zero
      kernel: opening notes.txt with resolve = 8
      returns 4
    from one that wants a feature that this kernel lacks
      returns -7 (how: unknown_bytes)
    with a path in the kernel's memory
      returns -14 (path: bad_address)
    writev of two buffers
      returns 11
    read into a buffer that runs off the page
      returns 5 (a page of data is missing after 5 bytes)
    read of the rest
      returns 6
    The program got: hello world
    ioctl that sets the window's size
      returns 0
    one that gets it
      returns 0
    The program got: [50, 0, 132, 0]
    one that takes a number
      returns 0
    with a number that's out of range
      returns -22 (queue: out_of_range)
    one that takes nothing, with junk in its register
      returns 0
    one that this kernel lacks
      returns -25 (command: unknown_case)

    """
}
