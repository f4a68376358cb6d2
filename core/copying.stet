// Every byte that crosses between a program and the kernel goes through this module, a page at a
// time.

import ../memory { Address, UserMemory, page_size }
import ./traffic {
  bytes_loaded, bytes_stored, load, reads_on_from, store, was_loaded, was_refused, was_stored,
}

must not panic

// A run of bytes in user space. Only `user_span` turns a program's pointer into one.
pub type Span { pub readonly address: Address, pub readonly size: Size }
  where address + size <= 1 << 56

pub const empty_span = Span { address: 0, size: 0 }

// Returns the bytes that a program's pointer and size name, unless the pointer is null or some of
// them are outside user space. If there are no bytes, any pointer will do.
pub fn user_span(pointer: u64, size: u64, user_end: Address) -> Span? {
  claim (result is not none) == (size == 0 or (pointer != 0 and pointer + size <= user_end))
  claim if result is some(span) { span.size == size and (size == 0 or span.address == pointer) }

  if size == 0 { return empty_span }
  if pointer == 0 or pointer > u64(user_end) or size > u64(user_end) - pointer { return none }
  Span { address: Address(pointer), size: Size(size) }
}

pub spec fn is_in_user_space(address: Int, size: Int, user_end: Int) -> Bool {
  size == 0 or (address > 0 and address + size <= user_end)
}

pub spec fn are_in_user_space(spans: [Span], user_end: Int) -> Bool {
  every span in spans { is_in_user_space(span.address, span.size, user_end) }
}

pub spec fn Span.is_within(self, user_end: Int) -> Bool {
  @address > 0 and @address + @size <= user_end
}

pub spec fn Span.covers(self, address: Int, size: Int) -> Bool {
  @address <= address < address + size <= @address + @size
}

// Returns what's left of a span after its first bytes.
pub fn Span.after(self, count: Size) -> Span {
  require count <= @size

  Span { address: @address + count, size: @size - count }
}

// Returns how many of the span's bytes are in its first page.
pub fn Span.size_in_first_page(self) -> Size { min(@size, page_size - @address % page_size) }

// Fills `into` from the start of a span. Returns how many bytes came before the first missing page.
pub fn copy_in<M: UserMemory>(edit memory: M, span: Span, edit into: [u8]) -> Size {
  require into.size <= span.size
  claim result <= into.size
  claim result == bytes_loaded()
  claim every at in 0..result { was_loaded(span.address + at, into[at]) }
  claim (result < into.size) == (load returned 0)
  claim before load(_, address, part) {
    reads_on_from(span.address, address)
      and 0 < part.size <= old into.size - bytes_loaded()
      and span.covers(address, part.size)
  }

  var done = 0
  while done < into.size {
    invariant 0 <= done <= into.size and done == bytes_loaded() and not load returned 0
    invariant every at in 0..done { was_loaded(span.address + at, into[at]) }

    rest = span.after(done)
    end = min(done + rest.size_in_first_page(), into.size)
    if load(edit memory, rest.address, edit into[done..end]) == 0 { break }
    done = end
  }

  done
}

// Writes `bytes` to the start of a span. Returns how many came before the first missing page.
pub fn copy_out<M: UserMemory>(edit memory: M, span: Span, bytes: [u8]) -> Size {
  require bytes.size <= span.size
  claim result <= bytes.size
  claim result == bytes_stored()
  claim every at in 0..result { was_stored(span.address + at, bytes[at]) }
  claim (result < bytes.size) == (store returned 0)
  claim result == bytes.size or was_refused(span.address + result)
  claim before store(_, address, part) { appears_at(bytes, part, address - span.address) }
  claim before store(_, address, part) {
    address == span.address + bytes_stored()
      and 0 < part.size <= bytes.size - bytes_stored()
      and not store returned 0
  }

  var done = 0
  while done < bytes.size {
    rest = span.after(done)
    end = min(done + rest.size_in_first_page(), bytes.size)
    if store(edit memory, rest.address, bytes[done..end]) == 0 { break }
    done = end
  }

  done
}
