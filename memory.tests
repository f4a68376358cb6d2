test "mapping covers each page that the bytes touch" {
  var space = AddressSpace.new()
  space.map(0x1fff, 2)
  expect space.peek(0x1000, 0x2000) == List.filled(0x2000, u8(0))
  expect space.peek(0xfff, 1) fails Unmapped { address: 0xfff }
  expect space.peek(0x2fff, 2) fails Unmapped { address: 0x3000 }
}

test "no bytes touch no page" {
  var space = AddressSpace.new()
  space.map(0x1000, 1)
  space.map(0x2001, 0)
  space.unmap(0x1001, 0)
  expect space.pages.keys() == [1]
}

test "a read-only page keeps its bytes, and refuses a store" {
  var space = AddressSpace.new(), word = [u8(0); 4]
  space.map(0x1000, 4)
  expect space.store(0x1000, "mine")
  space.map(0x1000, 4, :read_only)
  expect not space.store(0x1000, "ours")
  expect space.load(0x1000, edit word) and word[..] == "mine".bytes
}

test "an unmapped page can't be read or written, and comes back empty" {
  var space = AddressSpace.new(), word = [u8(0); 4]
  space.map(0x1000, 4)
  space.poke(0x1000, "mine")
  space.unmap(0x1000, 1)
  expect not space.load(0x1000, edit word) and not space.store(0x1000, "ours")
  expect space.poke(0x1000, "ours") fails Unmapped { address: 0x1000 }
  space.map(0x1000, 4)
  expect space.peek(0x1000, 4) == [0, 0, 0, 0]
}

expect "{Unmapped { address: 0x3000 }}" == "nothing is mapped at 0x3000"

test "all of user space can be unmapped at once" {
  var space = AddressSpace.new()
  space.map(0, 0x3000)
  space.map((1 << 56) - 1, 1)
  space.unmap(0x1000, (1 << 56) - 0x1000)
  expect space.pages.keys() == [0]
}

test "unmapping a range of any size removes the pages that it touches, and no others" (
  mapped: List<Address>,
  address: Address,
  size: Size,
) {
  // There are pages on both sides of each end, and the rest are anywhere.
  ends = [address - page_size, address, address + size - 1, address + size + page_size - 1]
  var space = AddressSpace.new()
  for at in mapped + ends.filter_map(end => Address.of(end)) { space.map(at, 1) }

  kept = space.pages.keys().filter(number => {
    max(number * page_size, address) >= min((number + 1) * page_size, address + size)
  })

  space.unmap(address, size)
  expect space.pages.keys().sorted() == kept.sorted()
}
