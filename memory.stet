// A program's paged memory, as the gate sees it, and a simulation of it.

pub module

must not panic

// Larger pages are multiples of this size, so a kernel that has them needs no other.
pub const page_size = 4096

// An address in user space, which ends at 2^56 on the largest of today's processors.
pub type Address = Size

// Implement this to put the gate in front of your own page tables. The gate never asks for bytes
// outside user space, or from two pages at once.
pub trait UserMemory {
  // Fills `into`, or returns false if the program may not read that page.
  load(edit self, address: Address, edit into: [u8]) -> Bool
    require address % page_size + into.size <= page_size

  // Stores all of `bytes`, or stores none and returns false if the program may not write that page.
  store(edit self, address: Address, bytes: [u8]) -> Bool
    require address % page_size + bytes.size <= page_size
}

pub type Access = read_only | read_write

type Page { access: Access, bytes: Box<[u8; page_size]> }

// Simulated user memory. Every page is missing until it's mapped.
pub type AddressSpace { pages: Map<Int, Page> }

pub fn AddressSpace.new() -> AddressSpace { AddressSpace { pages: Map() } }

// Maps each page that has one of these bytes. A new page is full of zeros, and one that's already
// mapped keeps its bytes and gets the new access. Each page takes 4 KiB of real memory at once.
pub fn AddressSpace.map(edit self, address: Address, size: Size, access: Access = :read_write) {
  for number in address / page_size..page_after(address, size) {
    edit page =
      @pages.get_or_insert_by(number, () => Page { access, bytes: Box.of([0; page_size]) })
    page.access = access
  }
}

// Removes each page that has one of these bytes.
pub fn AddressSpace.unmap(edit self, address: Address, size: Size) {
  (first, end) = (address / page_size, page_after(address, size))

  // The range may be all of user space, so this visits its pages or the mapped ones, whichever are
  // fewer.
  if end - first > @pages.size {
    @pages.retain((number, _) => number < first or number >= end)
  } else {
    for number in first..end { _ = @pages.swap_remove(number) }
  }
}

// Returns the number after that of the last page with one of these bytes.
fn page_after(address: Address, size: Size) -> Int {
  if size == 0 { address / page_size } else { (address + size).ceil_div(page_size) }
}

// The first address that `peek` or `poke` found no page for.
pub data Unmapped { address: Int }

Unmapped is Shown {
  fn text(self) -> Text { "nothing is mapped at 0x{@address.hex(1)}" }
}

// Reads memory as a debugger would.
pub fn AddressSpace.peek(self, address: Address, size: Size) -> List<u8> fails Unmapped {
  var bytes = List<u8>()
  for at in address..address + size {
    page = @pages.get(at / page_size) else fail Unmapped { address: at }
    bytes.push(page.bytes[at % page_size])
  }

  bytes
}

// Writes memory as a debugger would, even if it's read-only. It stops at a missing page.
pub fn AddressSpace.poke(edit self, address: Address, bytes: [u8]) fails Unmapped {
  for offset, byte in bytes {
    at = address + offset
    edit page = @pages.get(at / page_size) else fail Unmapped { address: at }
    page.bytes[at % page_size] = byte
  }
}

pub AddressSpace is UserMemory {
  fn load(edit self, address: Address, edit into: [u8]) -> Bool {
    page = @pages.get(address / page_size) else return false
    start = address % page_size
    into.copy_from(page.bytes[start..start + into.size])
    true
  }

  fn store(edit self, address: Address, bytes: [u8]) -> Bool {
    edit page = @pages.get(address / page_size) else return false
    if page.access is :read_only { return false }
    start = address % page_size
    page.bytes[start..start + bytes.size].copy_from(bytes)
    true
  }
}
