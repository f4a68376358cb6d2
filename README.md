# callgate

A table-driven system call dispatcher. You describe each call's arguments once. The gate then
decodes the saved registers, copies strings, buffers, lists and structures out of paged user memory,
checks them, and gives your handler a request that it can trust. Afterward it copies the results
back, and reports how far it got if a page is missing. All of that happens in one fixed scratch
area, with no allocation.

Add it to a program with `stet add PATH/TO/THIS/FOLDER os/callgate`.

```stet
import os/callgate { Gate, Table }
import os/callgate/arguments { Call, buffer, register, string, unsigned }
import os/callgate/memory { AddressSpace }
import os/callgate/registers { x86_64 }

type Op = readlink
type Name = path | size | target

const calls: List<Call<Op, Name>> = [
  Call {
    number: 89,
    op: :readlink,
    arguments: [
      string(:path, register(0), max_length: 255),
      unsigned(:size, register(2), low: 1),
      buffer(:target, register(1), :output, size: :size, max_size: 255),
    ],
    counts: :target,
  },
]

fn main() {
  // Make the table once, and a gate for each thread of the kernel.
  var gate = Gate.new(Table.new(calls))

  // This simulated program has one page, and its buffer begins four bytes before the end.
  var space = AddressSpace.new()
  space.map(0x1000, 0x1000)
  space.poke(0x1000, "/bin\0")
  var saved = x86_64.registers(89, [0x1000, 0x1ffc, 100])

  outcome = gate.dispatch(edit saved, edit space, (edit request, edit _) => match request.op() {
    :readlink => if request.bytes(:path) == "/bin".bytes {
      request.put(:target, "usr/bin")
    } else {
      -2
    }
  })

  // This prints "4 usr/", since the rest of the result fell on a missing page.
  Console.print("{outcome.return_value()} {space.peek(0x1ffc, 4).utf8_lossy()}")
}
```

[demo/kernel.stet](demo/kernel.stet) is a small kernel to start from, with a pipe and a structure
that has grown. [demo/main.stet](demo/main.stet) makes good and bad calls to it. Build that with
`stet build demo/main.stet -o tmp/demo`, and run `tmp/demo`.

## Describing a call

Each argument is in a `register(n)`, or a `field(offset)` of a structure. A structure's fields are
described just as arguments are, so they can point to more: `sendmmsg` is a list of structures, each
with its own list of buffers. A size or a count is the name of an earlier number. Any pointer can be
marked `.or_null()`. [arguments.stet](arguments.stet) and [request.stet](request.stet) have the
details.

| Argument | What the program passes | The handler uses |
|-|-|-|
| `signed`, `unsigned`, `flags` | A number in a range, or a word of known bits | `int`, `uint`, `set` |
| `string` | Bytes that end at a zero | `bytes` |
| `string_list` | A list such as argv | `strings`, `count` |
| `buffer`, `buffer_list` | A buffer or iovecs, copied through the scratch area | `bytes`, `put`, `room` |
| `stream`, `stream_list` | The same, of any size, moved as the handler asks | `read`, `write`, `size` |
| `structure` | A structure of one size | its fields, `bytes`, `edit_bytes` |
| `versioned` | A structure that grows between versions | the same, and `size` |
| `structure_list` | An array of structures, as for `poll` | the same with `item:`, and `count` |

`Table.new` refuses a description that makes no sense, such as a new field that old programs would
fail. It also refuses one that could need more than `Options.max_scratch` bytes, which is 4096
unless you raise it. `Options` also picks the registers (x86-64, ARM64, RISC-V or your own) and the
end of user space. To use your own page tables in place of `AddressSpace`, implement the two methods
of `UserMemory`.

## How a call ends

`dispatch` returns an `Outcome`, and sets the result register as Linux would.

| Outcome | Meaning | The program gets |
|-|-|-|
| `:done(value)` | The handler ran, and its results were copied back | The handler's value |
| `:partial(…)` | It ran, but a page was missing. This says where, and after how many bytes | A short count if the call `counts` that argument and some bytes moved, or else `EFAULT`. A handler's own error is kept |
| `:refused(…)` | An argument was bad, and the handler didn't run. This says which, and why | `EINVAL`, `EFAULT`, `E2BIG` or `ENAMETOOLONG` |
| `:unknown_call` | The table has no such number | `ENOSYS` |

## What's proved

These hold even if the program's memory changes between any two reads. Each check is proved by
itself. That the gate applies the right one to each argument of a table is only tested.

- A handler doesn't run, and nothing is written to the program, unless the checks have ended without
  an objection.
- The check on a number accepts exactly its range, or its known flags. The check on a pointer and a
  size accepts exactly what's empty, or in user space and not null. Every buffer that's accepted
  from a list of buffers is in user space.
- A string that's accepted fits in its room, and ends at the first zero of the kernel's copy.
- A short structure that's copied in is padded with zeros. A longer one is accepted only if every
  unknown byte was read and was zero. The copy fails only at a missing page, or an unknown byte that
  isn't zero. That those reads return the program's bytes is only tested.
- A partial outcome gives the program an error, or a count that's no more than it says was copied.
  Noticing the missing page, and counting the bytes before it, are only tested.
- The gate's part of every call ends, as long as `UserMemory`'s methods do. On `AddressSpace`, it
  allocates nothing.

## What's tested

Everything else is only tested, including that each input is read once, that good calls are
accepted, that results are copied back correctly and leak nothing, and that no program can make the
gate panic. Besides examples, the tests run random programs against random tables, and compare the
gate with a plain version that moves one byte at a time. They also have threads change a call's
arguments while it's being checked.

A handler's own slips are checked at run time, and panic: asking for a name, a kind of value or an
item that the call doesn't have, or setting a value that doesn't fit its field.

## Speed

These are from [bench/main.stet](bench/main.stet), on one x86-64 core, and include the handler and
the simulated page table.

| Call | Time |
|-|-:|
| `close` | 16 ns |
| `openat2`, with a path and a versioned structure | 60 ns |
| `writev` of 8 buffers of 64 bytes | 140 ns |
| `poll` of 1,024 descriptors | 14 µs |
| `writev` of 1,024 buffers of 2 MiB | 67 ms |
