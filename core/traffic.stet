// The only two calls of a UserMemory. A claim can't ask about a trait's members, so those about
// what's read and written ask about these, in the words below.

import ../memory { Address, UserMemory, page_size }

must not panic

// Returns how many bytes were loaded, which is all or none.
pub fn load<M: UserMemory>(edit memory: M, address: Address, edit into: [u8]) -> Size {
  require address % page_size + into.size <= page_size
  claim result == 0 or result == into.size

  if memory.load(address, edit into) { into.size } else { 0 }
}

// Returns how many bytes were stored, which is all or none.
pub fn store<M: UserMemory>(edit memory: M, address: Address, bytes: [u8]) -> Size {
  require address % page_size + bytes.size <= page_size
  claim result == 0 or result == bytes.size

  if memory.store(address, bytes) { bytes.size } else { 0 }
}

pub spec fn bytes_loaded() -> Int { load.calls.sum(call => call.result else 0) }
pub spec fn bytes_stored() -> Int { store.calls.sum(call => call.result else 0) }

// A load begins where the last one ended, and none has failed. If that's true of each load, no byte
// is read twice.
pub spec fn reads_on_from(start: Int, address: Int) -> Bool {
  address == start + bytes_loaded() and not load returned 0
}

pub spec fn was_loaded(address: Int, byte: u8) -> Bool {
  any load(_, start, bytes) returned count {
    start <= address < start + count and bytes.get(address - start) == byte
  }
}

pub spec fn was_stored(address: Int, byte: u8) -> Bool {
  any store(_, start, bytes) returned count {
    start <= address < start + count and bytes.get(address - start) == byte
  }
}

// A store that began at this address met a missing or read-only page.
pub spec fn was_refused(address: Int) -> Bool {
  any store(_, start, _) returned count { start == address and count == 0 }
}
