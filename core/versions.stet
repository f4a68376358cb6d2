// The rule that reconciles the size of a program's structure with the size that the kernel knows.

import ../arguments { Versions }
import ../memory { UserMemory }
import ../outcome { Reason }
import ./copying { Span, copy_in }

must not panic

// The bytes that the kernel doesn't know are read this many at a time, and aren't kept.
const chunk_size = 128

// Checks the size that a program gives for its structure.
pub fn check_size(versions: Versions, size: u64) fails Reason {
  claim succeeds == (versions.oldest <= size <= versions.largest)

  if size < u64(versions.oldest) { fail :too_small }
  if size > u64(versions.largest) { fail :too_large }
}

// Fills the kernel's structure from a program's. A short one is padded with zeros. A long one is
// only accepted if the rest of it is zeros, since anything else asks for a feature that this kernel
// would silently ignore.
pub fn copy_structure<M: UserMemory>(edit memory: M, span: Span, edit known: [u8]) fails Reason {
  claim if succeeds {
    every at in span.size..known.size { known[at] == 0 }
  }

  claim if succeeds {
    every address in span.address + known.size..span.address + span.size {
      was_read_as_zero(address)
    }
  }

  claim if fails { found_fault(span.address + known.size) }

  shared = min(span.size, known.size)
  if copy_in(edit memory, span, edit known[..shared]) < shared { fail :bad_address }
  known[shared..].fill(0)
  if span.size > shared { check_zeros(edit memory, span.after(shared)) }
}

fn check_zeros<M: UserMemory>(edit memory: M, span: Span) fails Reason {
  claim if succeeds {
    every address in span.address..span.address + span.size { was_read_as_zero(address) }
  }

  claim if fails { found_fault(span.address) }

  var rest = span, chunk = [u8(0); chunk_size]
  while rest.size > 0 {
    invariant rest.address >= span.address
    invariant rest.address + rest.size == span.address + span.size
    invariant every address in span.address..rest.address { was_read_as_zero(address) }

    size = min(rest.size_in_first_page(), chunk_size)
    if copy_in(edit memory, rest, edit chunk[..size]) < size { fail :bad_address }
    if not is_all_zeros(chunk[..size]) { fail :unknown_bytes }
    rest = rest.after(size)
  }
}

spec fn was_read_as_zero(address: Int) -> Bool {
  any copy_in(_, source, bytes) returned count {
    source.address <= address < source.address + count and bytes.get(address - source.address) == 0
  }
}

// Some read met a missing page, or an unknown byte that isn't zero.
spec fn found_fault(unknown_start: Int) -> Bool {
  any copy_in(_, source, bytes) returned count {
    count < bytes.size or (source.address >= unknown_start and any byte in bytes { byte != 0 })
  }
}

// This has no early exit, so that it can be vectorized.
fn is_all_zeros(bytes: [u8]) -> Bool {
  claim result == every byte in bytes { byte == 0 }

  var seen: u8 = 0
  for byte in bytes { seen |= byte }

  seen == 0
}
