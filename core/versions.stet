// The rule that reconciles the size of a program's structure with the size that the kernel knows.

import ../arguments { Versions }
import ../memory { UserMemory }
import ../outcome { Reason }
import ./copying { Span, copy_in }
import ./traffic { bytes_loaded, load, reads_on_from, was_loaded }

must not panic

// The bytes that the kernel doesn't know are read this many at a time, and aren't kept.
const chunk_size = 128

// Checks the size that a program gives for its structure.
pub fn check_size(versions: Versions, size: u64) fails Reason {
  claim succeeds == (versions.oldest <= size <= versions.largest)

  if size < u64(versions.oldest) { fail :too_small }
  if size > u64(versions.largest) { fail :too_large }
}

// Fills the kernel's structure from a program's. A short one is padded with zeros. A long one is
// only accepted if the rest of it is zeros, since anything else asks for a feature that this kernel
// would silently ignore.
pub fn copy_structure<M: UserMemory>(edit memory: M, span: Span, edit known: [u8]) fails Reason {
  claim if succeeds {
    every at in span.size..known.size { known[at] == 0 }
  }

  claim if succeeds {
    every address in span.address + known.size..span.address + span.size { was_loaded(address, 0) }
  }

  claim if fails { found_fault(span.address + known.size) }
  claim before load(_, address, part) {
    reads_on_from(span.address, address) and span.covers(address, part.size)
  }

  claim if succeeds { bytes_loaded() == span.size }
  claim if succeeds {
    every at in 0..min(span.size, known.size) { was_loaded(span.address + at, known[at]) }
  }

  shared = min(span.size, known.size)
  if copy_in(edit memory, span, edit known[..shared]) < shared { fail :bad_address }
  known[shared..].fill(0)
  if span.size > shared { check_zeros(edit memory, span.after(shared)) }
}

fn check_zeros<M: UserMemory>(edit memory: M, span: Span) fails Reason {
  claim if succeeds {
    every address in span.address..span.address + span.size { was_loaded(address, 0) }
  }

  claim if fails { found_fault(span.address) }
  claim before load(_, address, part) {
    reads_on_from(span.address, address) and span.covers(address, part.size)
  }

  claim if succeeds { bytes_loaded() == span.size }

  var rest = span, chunk = [u8(0); chunk_size]
  while rest.size > 0 {
    invariant rest.address >= span.address and reads_on_from(span.address, rest.address)
    invariant rest.address + rest.size == span.address + span.size
    invariant every address in span.address..rest.address { was_loaded(address, 0) }

    size = min(rest.size_in_first_page(), chunk_size)
    if copy_in(edit memory, rest, edit chunk[..size]) < size { fail :bad_address }
    if not is_all_zeros(chunk[..size]) { fail :unknown_bytes }
    prove every at in 0..size { chunk[at] == 0 and was_loaded(rest.address + at, 0) }
    prove every address in rest.address..rest.address + size { was_loaded(address, 0) } by {
      prove chunk[address - rest.address] == 0
    }

    rest = rest.after(size)
  }
}

// Some read met a missing page, or an unknown byte that isn't zero.
spec fn found_fault(unknown_start: Int) -> Bool {
  any copy_in(_, source, bytes) returned count {
    count < bytes.size or (source.address >= unknown_start and any byte in bytes { byte != 0 })
  }
}

// This has no early exit, so that it can be vectorized.
fn is_all_zeros(bytes: [u8]) -> Bool {
  claim result == every byte in bytes { byte == 0 }

  var seen: u8 = 0
  for byte in bytes { seen |= byte }

  seen == 0
}
