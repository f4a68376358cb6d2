# Reviews

## 2027-01-07, after `put_at` (c5ddf92)

**No bug found.**

### What I tried
I read all of the gate against SPEC.md, NOTES.md and the tickets, and called it from an optimized
program of my own.

- 40,000 random runs of `put` and `put_at` on one used gate, in lists of up to six buffers, as
  outputs and both ways, with a 9,000-byte limit and a read-only page. Every count, `room`, result
  and byte of memory agreed with a flat version. The read-only page stopped 3,673 of them.
- README.md's `put_at` example in buffers of 0 to 12 bytes, its ioctl table, moving a buffer's bytes
  within itself, null pointers with the largest sizes, and a stream that overlaps a buffer.
- The demo and both benchmarks, whose times are close to README.md's. `Table.new` takes 10 ms for
  500 cases of eight arguments each, 0.14 s for 2,000 and 3.6 s for 8,000.

### For the owner to decide
Each of these was seen, and follows a rule that's written down or a case that the spec leaves open.
The worst is first.

1. **A gap in a buffer that goes both ways undoes other writes, even the handler's own.** An 8-byte
   buffer holds `........`, and an output stream points to its first 5 bytes. The handler puts "X"
   at offset 7, streams "hello", and returns 5. The call is done and the program gets 5, but finds
   `.......X`. Another thread's bytes are lost in the same way. An earlier ticket called this a
   fault in structures. And if only the gap is on a read-only page, the program gets EFAULT and none
   of the bytes that were put. Should a gap be skipped, at the cost of more scratch space?
2. **A gap in an output wipes the program's bytes.** Putting just "X" at offset 8 stores eight zeros
   before it. Nothing leaks, but rule 5 says that a program only gets what its handler gave. This
   and the last are NOTES.md's open question.
3. **A size that ends inside a pointer sends a result to another address.** A versioned structure
   has an output pointer at offset 16, which holds 0x7f00_0000_2000, and the program gives its size
   as 20. "hello" is stored at 0x2000, and the call is done. A size may end inside a field by the
   owner's choice, but the example in NOTES.md is a number. Should a cut pointer be refused?
4. **Bytes that a counted stream has moved can be reported as EFAULT.** A call counts an output
   stream, and also has an output structure on a missing page. The handler streams "hello", sets a
   field and returns 5. The bytes arrive and the program gets -14, so a pipe has lost them.
5. **`has` doesn't answer for a list's own items.** With three items, `has(:items, 1)` is false,
   though `bytes(:items, 1)` works. With none, `has(:items, 0)` is true, though there's no item 0 to
   ask `bytes` for. A handler that guards with it would skip items, or slip on an empty list. It's
   right for a list's fields.
6. **The gate trusts the handler's value.** One that puts 8 bytes in a counted 4-byte buffer and
   returns 8 has the program told 8. And any negative value counts as an error, so -5000 is passed
   on although the result met a missing page. A Linux program takes that for success.
7. **Strings are read past their ends.** "ls" takes a 128-byte load, so the strings of an argv that
   lie together are loaded more than once. The extra bytes are never used, but a `UserMemory` whose
   loads have effects would notice.

### What's called proved
In a copy, each of these slips left every claim proved, and failed some tests:

- `Kind.has_result` is false for an input stream, so a call is done despite its missing page.
- `Kind.has_marks` is false for a structure that goes both ways, so `set` has all of it written
  back.
- `call_with_ops` keeps only a structure's first field, so the others aren't checked.
- `x86_64` names a wrong register.
- A string is read up to the end of its page.

README.md now names these gaps. It also said that a program is told of any counted bytes that moved
(see 4), and that only a list's strings and entries are read (see 7), and I corrected both. Two
other slips, which left an earlier call's bytes in a long `put` and in a long gap, did stop the
proofs.
