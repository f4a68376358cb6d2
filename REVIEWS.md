# Reviews

## 2027-01-07, after `put_at` (c5ddf92)

**No bug found.**

### What I tried
I read all of the gate against SPEC.md, NOTES.md and the tickets, and called it from an optimized
program of my own.

- 40,000 random runs of `put` and `put_at` on one used gate, in lists of up to six buffers, as
  outputs and both ways, with a 9,000-byte limit and a read-only page. Every count, `room`, result
  and byte of memory agreed with a flat version. The read-only page stopped 3,673 of them.
- README.md's `put_at` example in buffers of 0 to 12 bytes, its ioctl table, moving a buffer's bytes
  within itself, null pointers with the largest sizes, and a stream that overlaps a buffer.
- The demo and both benchmarks, whose times are close to README.md's. `Table.new` takes 10 ms for
  500 cases of eight arguments each, 0.14 s for 2,000 and 3.6 s for 8,000.

### For the owner to decide
Each of these was seen, and follows a rule that's written down or a case that the spec leaves open.
The worst is first.

1. **A gap in a buffer that goes both ways undoes other writes, even the handler's own.** An 8-byte
   buffer holds `........`, and an output stream points to its first 5 bytes. The handler puts "X"
   at offset 7, streams "hello", and returns 5. The call is done and the program gets 5, but finds
   `.......X`. Another thread's bytes are lost in the same way. An earlier ticket called this a
   fault in structures. And if only the gap is on a read-only page, the program gets EFAULT and none
   of the bytes that were put. Should a gap be skipped, at the cost of more scratch space?
2. **A gap in an output wipes the program's bytes.** Putting just "X" at offset 8 stores eight zeros
   before it. Nothing leaks, but rule 5 says that a program only gets what its handler gave. This
   and the last are NOTES.md's open question.
3. **A size that ends inside a pointer sends a result to another address.** A versioned structure
   has an output pointer at offset 16, which holds 0x7f00_0000_2000, and the program gives its size
   as 20. "hello" is stored at 0x2000, and the call is done. A size may end inside a field by the
   owner's choice, but the example in NOTES.md is a number. Should a cut pointer be refused?
4. **Bytes that a counted stream has moved can be reported as EFAULT.** A call counts an output
   stream, and also has an output structure on a missing page. The handler streams "hello", sets a
   field and returns 5. The bytes arrive and the program gets -14, so a pipe has lost them.
5. **`has` doesn't answer for a list's own items.** With three items, `has(:items, 1)` is false,
   though `bytes(:items, 1)` works. With none, `has(:items, 0)` is true, though there's no item 0 to
   ask `bytes` for. A handler that guards with it would skip items, or slip on an empty list. It's
   right for a list's fields.
6. **The gate trusts the handler's value.** One that puts 8 bytes in a counted 4-byte buffer and
   returns 8 has the program told 8. And any negative value counts as an error, so -5000 is passed
   on although the result met a missing page. A Linux program takes that for success.
7. **Strings are read past their ends.** "ls" takes a 128-byte load, so the strings of an argv that
   lie together are loaded more than once. The extra bytes are never used, but a `UserMemory` whose
   loads have effects would notice.

### What's called proved
In a copy, each of these slips left every claim proved, and failed some tests:

- `Kind.has_result` is false for an input stream, so a call is done despite its missing page.
- `Kind.has_marks` is false for a structure that goes both ways, so `set` has all of it written
  back.
- `call_with_ops` keeps only a structure's first field, so the others aren't checked.
- `x86_64` names a wrong register.
- A string is read up to the end of its page.

README.md now names these gaps. It also said that a program is told of any counted bytes that moved
(see 4), and that only a list's strings and entries are read (see 7), and I corrected both. Two
other slips, which left an earlier call's bytes in a long `put` and in a long gap, did stop the
proofs.

## 2027-01-07, a second look (4da4602)

**One bug found.**

### What I tried
The last review's own runs were mostly of `put_at`, so I tried choices, versions, counted lists and
what `Table.new` accepts, from optimized programs of my own.

- About 300,000 random calls, with three calls to a table and one used gate for them all. Each was
  compared with a new gate whose table had just the chosen cases' arguments, in the choices' places.
  The tables had shared sizes, overlapping fields, least sizes, and cases that count an outer or a
  later argument. Every outcome, operation, load and store agreed, as did all that the handler saw.
- Structures that grow twice, with a program of each version, and a call after a handler has failed.
- Large inputs. An argv of 2 million strings takes 0.1 s, and a `poll` of 2 million items under
  0.2 s. Among 4,000 cases, 32,768 items take about 1 ms if they choose one, and 0.1 s if they
  choose 500, even if the values differ only in their high bits.

### Bug: a structure's third version can break programs built for its second
A structure begins with 8 bytes. Version 2 adds `count` and `keys`, and version 3 adds `values`,
which shares that count:

```
unsigned(:size, register(1)),
versioned(:attr, register(0), :input, :argument(:size), Versions { oldest: 8, current: 32 }, [
  unsigned(:count, field(8)),
  buffer(:keys, field(16), :input, size: :count, max_size: 64),
  buffer(:values, field(24), :input, size: :count, max_size: 64),
]),
```

- **Input:** A version 2 program passes 24 bytes, with a count of 5 and a good `keys`. Its call is
  done on version 2's table.
- **Right answer:** `Table.new` refuses this table, or else the call is still done. NOTES.md says
  that a table is refused if an old structure would leave out a pointer but not its size, unless the
  pointer is `or_null`. README.md says that it refuses a new field that old programs would fail.
- **What it did:** The table is accepted. The program gets EFAULT (`values`, `bad_address`), for a
  field that it has never heard of. A version 1 program works, and with `oldest: 24` the table is
  refused as `split_from_length`.

The rule's other half fails too. With `oldest: 8`, version 2 adds an `or_null` pointer to an 8-byte
structure at offset 8. Version 3 makes that one `versioned`, with an oldest size of 8, and adds its
size at offset 16. The table is accepted, and a 16-byte program with a good pointer gets EINVAL
(`too_small`).

Whoever fixes this should know that tests/omissions.tests expects a new size followed by a new
pointer to be accepted, as it would have to be for version 2 above.

### For the owner to decide
Each of these was seen, and isn't in the list above. The worst is first.

1. **A case can silently get another case's operation.** `a` and `b` are made by `call_with_ops`,
   and their first cases give `:get` and `:erase`. The table accepts
   `Call { ..a, arguments: a.arguments + b.arguments }`, and a program that chooses `b`'s case gets
   `:get`. A comment in arguments.stet warns against this, but `op_of_other_call` is there to refuse
   it, and doesn't.
2. **A newer program's field is ignored if another case is longer.** A 32-byte structure is a union,
   as for `bpf`, and command 1 uses 16 bytes of it. A newer program passes 24, with 0xdead in a
   field that this kernel doesn't know, and the call is done. That's the rule for padding, but here
   it covers all of a short case's tail, unless each case fills that with `flags(known: 0)`.
3. **An old buffer whose size is a new field is silently empty.** A 16-byte program passes a good
   input pointer at offset 8, and its size is at offset 16. The handler gets no bytes, and the call
   is done. A test expects the table to be accepted, but NOTES.md doesn't mention it.
4. **`edit_bytes` still undoes the handler's own stream.** An output stream points inside a
   structure that goes both ways. The handler edits byte 0, streams "hello" and returns 5. The
   program gets 5, and finds its old bytes. The ticket that cured this for `set` left it so.
5. **Two calls that each fit can be refused together.** One needs 3,120 bytes of scratch for a
   string, and the other 1,720 for a list of streams. With the default 4,096, the table is refused
   because call 2 "could need more scratch space than max_scratch allows". A test expects this, but
   the message is misleading.
6. **An output list of buffers can't be over its `max_count`.** Three iovecs with a limit of two get
   EINVAL, as in Linux. NOTES.md says that an output "buffer or list" may be over its limit, which
   for this kind is only true of `max_size`.
