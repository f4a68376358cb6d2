# callgate

This Stet package is a table-driven system call dispatcher, for people who write kernels. Everything
that a program hands to a kernel may be wrong, so you describe each call's arguments once, in a
table. The gate then decodes the saved registers, copies strings, buffers, lists and structures out
of paged user memory, checks them, and gives your handler a request that it can trust. Afterward it
copies the results back, and reports how far it got if a page is missing. All of that happens in one
fixed scratch area, with no allocation.

## Making a first call

Open a shell in the folder that has this README, with `stet` on your PATH, and run these commands.
They make an empty folder, start a program there, and add this package to it. The program serves one
`readlink` call from simulated user memory.

```sh
package=$PWD
cd "$(mktemp -d)"
stet new kernel tool empty
cd kernel
stet add "$package" os/callgate

cat > src/main.stet <<'EOF'
import os/callgate { Gate, Table }
import os/callgate/arguments { Call, buffer, register, string, unsigned }
import os/callgate/memory { AddressSpace }
import os/callgate/registers { x86_64 }

type Op = readlink
type Name = path | size | target

const calls: List<Call<Op, Name>> = [
  Call {
    number: 89,
    op: :readlink,
    arguments: [
      string(:path, register(0), max_length: 255),
      unsigned(:size, register(2), low: 1),
      buffer(:target, register(1), :output, size: :size, max_size: 255),
    ],
    counts: :target,
  },
]

fn main() {
  // Make the table once, and a gate for each thread of the kernel.
  var gate = Gate.new(Table.new(calls))

  // This simulated program has one page, and its buffer begins four bytes before the end.
  var space = AddressSpace.new()
  space.map(0x1000, 0x1000)
  space.poke(0x1000, "/bin\0")
  var saved = x86_64.registers(89, [0x1000, 0x1ffc, 100])

  outcome = gate.dispatch(edit saved, edit space, (edit request, edit _) => match request.op() {
    :readlink => if request.bytes(:path) == "/bin".bytes {
      request.put(:target, "usr/bin")
    } else {
      -2
    }
  })

  Console.print("{outcome.return_value()} {space.peek(0x1ffc, 4).utf8_lossy()}")
}
EOF

stet run src/main.stet
```

The last command prints `4 usr/`. The handler put seven bytes, but only four came before a missing
page, so the program is told of those four.

[demo/kernel.stet](demo/kernel.stet) is a small kernel to start from, with a pipe, a structure that
has grown and an ioctl. [demo/main.stet](demo/main.stet) makes good and bad calls to it. To see
them, run `stet run demo/main.stet` in this package's folder.

## Describing a call

Each argument is in a `register(n)`, or a `field(offset)` of a structure. A structure's fields are
described just as arguments are, so they can point to more: `sendmmsg` is a list of structures, each
with its own list of buffers. A size or a count is the name of an earlier number. Any pointer can be
marked `.or_null()`. [arguments.stet](arguments.stet) and [request.stet](request.stet) have the
details.

| Argument | What the program passes | The handler uses |
|-|-|-|
| `signed`, `unsigned`, `flags` | A number in a range, or a word of known bits | `int`, `uint`, `set` |
| `string` | Bytes that end at a zero | `bytes` |
| `string_list` | A list such as argv | `strings`, `count` |
| `buffer`, `buffer_list` | A buffer or iovecs, copied through the scratch area | `bytes`, `put`, `put_at`, `room` |
| `stream`, `stream_list` | The same, of any size, moved as the handler asks | `read`, `write`, `size` |
| `structure` | A structure of one size | its fields, `bytes`, `edit_bytes` |
| `versioned` | A structure that grows between versions | the same, and `size` |
| `structure_list` | An array of structures, as for `poll` | the same with `item:`, and `count` |
| `choice` | Arguments that depend on an earlier number | `has`, and those of the chosen case |

A pointer's limits don't limit the number that gives its size or count. That can be anything in its
own range if the pointer is an output, or is null and marked `or_null`. So have a handler ask the
pointer, with `bytes`, `room` or `count`. For a `structure_list`, `has(name, item)` says whether the
handler has that item, and `has(name)` whether the list is there, even an empty or a null one.

`Table.new` refuses a description that makes no sense, such as a new field that old programs would
fail. It also refuses one that could need more than `Options.max_scratch` bytes, which is 4096
unless you raise it. `Options` also picks the registers (x86-64, ARM64, RISC-V or your own) and the
end of user space. To use your own page tables in place of `AddressSpace`, implement the two methods
of `UserMemory`.

A table gives a structure's oldest and current sizes, and not those in between. So a new pointer has
to be `.or_null()` if some size would leave it out, but keep its size or count and another pointer
that shares it. Otherwise a new pointer and its new size are taken to have come together, and so
adding a size for an earlier version's pointer isn't always caught. Nor is adding the first pointer
for an earlier version's number.

A structure's size may end inside a number, which keeps its low bytes. One that ends inside a
pointer is refused as too small, and so is a table whose oldest size, or a case's least size, would.

## Putting bytes at an offset

`put` adds to the end of a buffer's result. `put_at` puts bytes anywhere in the buffer, in any
order, so a reply can begin with a length that's only known once the rest is written.

```
size = request.put_at(:reply, 4, body)
_ = request.put_at(:reply, 0, u32(size).le_bytes())
```

- Both return how many bytes fit, and drop the rest. An offset past the buffer's limit gives 0.
- Later bytes replace earlier ones, and a list of buffers counts as one buffer.
- The result runs from the buffer's start to the furthest byte that was put. `put` and `room` go on
  from there, and nothing is stored past it.
- A gap in the result is copied back too. In an output it's zeros. In a buffer that goes `:both`
  ways it's the bytes that were copied in, even if another thread has changed them since.

## Arguments that depend on a command

A `choice` can stand among a call's arguments or any structure's fields. It names an earlier number,
its selector, and the arguments of the case that takes that number are treated as if they stood in
its place. In a list of structures, each item chooses for itself.

```
const commands: List<Case<Name, Op>> = [
  Case { values: [0x5413], arguments: [structure(:window, register(2), :output, 8)], op: :get },
  Case { values: [0x5414], arguments: [structure(:window, register(2), :input, 8)], op: :set },
  Case { values: [0x5450, 0x5451] },
]

const ioctl: Call<Op, Name> = call_with_ops(16, :ioctl, [
  unsigned(:command, register(1, width: 4)),
  choice(:command, commands, error_number: 25),
])
```

- A choice may have a `mask`, so that only some bits choose, and a `Fallback` for all other values.
- A case may hold further choices. Different cases may use the same places and names, and a handler
  can ask `request.has(name, item)`.
- Outside a list, a case may replace the call's `op` and `counts`. In a `versioned` structure, it
  may give a `least_size`.
- If no case gives an `op`, write `Call { … }` as usual. Otherwise make the call with
  `call_with_ops`, whose arguments have the type `Argument<Name, Op>`. Where Stet can't infer that,
  spell it out, as in `structure<Name, Op>(…).or_null()`.
- A call that `call_with_ops` made can be copied whole. If its arguments are moved to a call that
  doesn't list the same operations, `Table.new` refuses that, so join arguments before you make the
  call. Operations are told apart by a 64-bit hash of their [spelling](spelling.stet). Numbers,
  variants and `data` records have one, and a record with private fields needs the line
  `is Spelled { may read }`.
- Outside a list, cases share scratch space. Inside one, every case needs room for every item.
- A call's time doesn't grow with the cases that it didn't choose.

## How a call ends

`dispatch` returns an `Outcome`, and sets the result register as Linux would.

| Outcome | Meaning | The program gets |
|-|-|-|
| `:done(value)` | The handler ran, and its results were copied back | The handler's value |
| `:partial(…)` | It ran, but a page was missing. This says where, and after how many bytes | A short count if the call `counts` that argument or its list, and some bytes moved or some items were finished. Otherwise `EFAULT`. A handler's own error, from -1 to -4095, is kept, and any lower value gives `EFAULT` |
| `:refused(…)` | An argument was bad, and the handler didn't run. This says which, and why | `EINVAL`, `EFAULT`, `E2BIG`, `ENAMETOOLONG` or a choice's own number |
| `:unknown_call` | The table has no such number | `ENOSYS` |

If `counts` names a `structure_list`, as for `sendmmsg` or `epoll_wait`, the result counts items.
That list goes back last, an item at a time, with all that the item points to. At a missing page,
the outcome's `finished_items` says how many came before the unfinished one, and the program gets
that or the handler's count, whichever is less.

In a structure or a list that goes `:both` ways, `set` has only that field copied back, so it
doesn't undo what another thread or a stream has stored beside it. `edit_bytes` has the whole
structure copied back, or in a list that item. A structure that's only an output goes back whole.

## What's proved

These rules hold for any table and whatever a program passes, even if its memory changes between any
two reads. They're proved for a handler that calls a request's methods in any order and with any
arguments, and for operations and names that are `Int`s. The next section says where the proofs
stop. [proved.stet](proved.stet) has the claims about a whole call, and
[core/allowed.stet](core/allowed.stet) says what a table allows.

1. **Bad arguments never reach a handler.** When it starts, at any depth and in every item, numbers
   are in range, inputs are within their limits, and what's pointed to is in user space. Those are
   the values that `int`, `uint`, `is_null`, `size`, `count` and `bytes` return. A refused call
   writes nothing.
2. **Only the chosen cases count,** so the other rules leave the rest out. No other case's pointer
   is followed, and a handler can't get its arguments. A case is looked up by the copy of the
   selector that the handler gets, and the handler can't change which was chosen. A structure is no
   shorter than its case's least size, unless it's null.
3. **Each input is read once.** No pointer is followed twice, and what it leads to is read forward
   only. Bytes that two pointers share are read once for each, and the gate may read past a string's
   end. The kernel's copy of a string, a buffer, a structure or a list of structures has the bytes
   that were read. Once the handler starts, only its input streams are read, each from where it left
   off.
4. **No pointer is followed in part.** One in a structure is only followed if the program's size
   takes in all of its bytes, or none of them so that it's null.
5. **A short structure is padded with zeros.** A longer input is accepted only if every unknown byte
   was read and was zero. An output structure starts as zeros, apart from a size in its first field.
6. **Every load and store is in user space,** and within one page. That includes a stream's.
7. **A result has only what its handler gave, apart from its gaps.** It starts empty. `put` and
   `put_at` write exactly the bytes that fit, `set` changes just its field, and `edit_bytes` lends
   just its structure. No other method changes it. A gap has zeros in an output, and otherwise the
   bytes that were copied in. A buffer's result ends at the furthest byte that was put, and no more
   bytes than that are stored. A structure that goes both ways has no byte stored outside what was
   set or lent.
8. **Reported progress is what was stored.** If a call is done, all of each result was stored, with
   zeros for the unknown bytes of a long structure that goes back whole, and no stream met a missing
   page. If it's partial, the result that it names was stored up to the offset `copied`, and the
   byte there couldn't be. For a stream, `copied` is what `read` or `write` had moved.
9. **A counted list reports exactly its finished items.** The missing page that stops one belongs to
   item `finished_items`, or to something that it points to. For every earlier item, and every
   argument outside the list, the results were stored and no stream met a missing page.
10. **After a missing page, a program gets a short count or an error.** A handler's own error is
    kept. If its value isn't negative, and the page stops what's counted after some bytes or
    finished items, the program gets their number or that value, whichever is less. Otherwise it
    gets `EFAULT`, even if a stream has moved bytes. A call that's done gets the handler's value,
    which isn't compared with what it put.
11. **A program can't make the gate panic, and the gate's part of every call ends.** That assumes
    that the kernel saves every register that its convention names, and that `UserMemory`'s methods
    end and don't panic. On `AddressSpace`, the gate allocates nothing. `Table.new` never panics,
    unless structures are nested so deeply that the stack runs out.

The proofs don't cover what a handler does with the memory by itself. Its own slips are checked at
run time, and do panic. They are asking for a name, a kind of value or an item that the call doesn't
have, setting a value that doesn't fit its field, and giving a negative offset.

## What's only tested

Everything else is only tested, including which descriptions `Table.new` refuses. These are the
places where the proofs of the rules above stop short.

| Rules | What is tested but not proved |
|-|-|
| All | `string`, `buffer`, `call_with_ops` and the rest record what you give them, and the built-in conventions name the right registers. The proofs begin with the description that `Table.new` is given. |
| All | Every load and store of the gate's is in core/traffic.stet, where the proofs see it. A script checks that no other file has any. |
| 1 | Good calls are accepted, and a refusal has the right argument, item and reason. Changing an output leaves the other arguments' bytes alone. |
| 2 | The lookup follows your values, mask and fallback. No other case's number is checked, and nothing is stored for it. A call gets the right operation, counted argument and error number. |
| 3 | A list of buffers or of strings gives the ones that its entries name. A read past a string's end stops within 127 bytes and the same page. |
| 3, 5, 7, 8 | Nothing changes a copy or a result between the steps that are proved, which are copying it in, each of a request's methods, and copying it back. So the proofs don't show that a program never gets an earlier call's bytes. |
| 4 | The refusal of a cut pointer names its structure. |
| 7 to 10 | The gate is right about which arguments have a result or a stream to report on, and which structures go back a field at a time. The proofs take its word for that. |
| 7, 8 | Results go back in order, and none does after a missing page. The changes to a structure that goes both ways are stored once each, in address order. |
| 11 | A proper use of a request isn't taken for a slip. |

To check all of this, run `stet prove --thorough` and then `stet test --thorough --scripts` in this
package's folder. Besides their single cases, the tests do the following.

- Random programs run against random tables, with and without choices, through the gate and through
  a plain version that moves one byte at a time. The two have to agree on each refusal, on all that
  the handler sees, on the outcome, and on each byte that's written and their order. The gate may
  not read a byte more often than the plain version allows.
- On random tables, a program that passes an old version of a structure, or null where that's
  allowed, isn't refused for it. Nor is one that passes its case's least size, or leaves out a
  selector.
- On random structures that grow, a table that's accepted serves a program of every size, if it only
  fills in the counts of pointers that it passes. One that's refused could have failed a program.
- Calls are put together from the arguments of others, which may differ only in their operations.
  Each is refused, or gives the operations that its cases were written with.
- On odd tables, such as those whose fields overlap, a used gate has to agree with a new one.
- Results of every kind and gaps in buffers, up to 10,000 bytes long, are given on a gate that holds
  a secret.
- Each of a request's methods is tried on each kind of argument.
- Threads change a call's arguments while it's being checked, and make calls on one list at once.
- A script checks that a call takes about as long with 500 cases as with two.
- A script runs the commands at the top of this page, and proves the program that they make.

## Speed

These are from [bench/main.stet](bench/main.stet), on one x86-64 core, and include the handler and
the simulated page table.

| Call | Time |
|-|-:|
| `close` | 25 ns |
| `openat2`, with a path and a versioned structure | 100 ns |
| `writev` of 8 buffers of 64 bytes | 210 ns |
| `poll` of 1,024 descriptors, each of them set | 48 µs |
| `epoll_wait` that counts 1,024 events | 44 µs |
| `writev` of 1,024 buffers of 2 MiB | 100 ms |

In [bench/choices.stet](bench/choices.stet), an ioctl with a 1,000-byte structure takes about 170 ns
whether it has two commands or 500. A list is gone through again for each different case that its
items chose, so 1,024 items take 0.1 ms if they choose two of the 500, and 4 ms if they choose all.
