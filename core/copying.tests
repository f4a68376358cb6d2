import ../memory { AddressSpace }

const user_end = 1 << 47

fn span_at(address: Address, size: Size) -> Span { Span { address, size } }

test user_span {
  0x1000, 16, user_end                => span_at(0x1000, 16)
  (1 << 47) - 16, 16, user_end        => span_at(user_end - 16, 16)
  (1 << 47) - 16, 17, user_end        => none
  0, 1, user_end                      => none
  0xffff_ffff_ffff_fff0, 32, user_end => none
  32, 0xffff_ffff_ffff_fff0, user_end => none
  0xffff_ffff_ffff_fff0, 0, user_end  => empty_span
}

// The pages at 0x1000 and 0x2000 are there, the next is missing, and the one after is there.
fn space_with_a_hole() -> AddressSpace {
  var space = AddressSpace.new()
  space.map(0x1000, 0x2000)
  space.map(0x4000, 0x1000)
  space
}

test "a copy crosses pages, and stops at the first that's missing" {
  start = each(0x1000, 0x1001, 0x1fff, 0x2fff, 0x3000)
  size = each(0, 1, 2, 0x1000, 0x2000, 0x3000)
  reachable = min(size, 0x3000 - start)
  bytes = List.filled_by(size, at => u8(at % 251 + 1))

  var space = space_with_a_hole(), into = List.filled(size, u8(0))
  expect copy_out(edit space, span_at(start, size), bytes) == reachable
  expect space.peek(start, reachable) == bytes[..reachable]
  expect space.peek(0x4000, 0x1000).all(byte => byte == 0)

  expect copy_in(edit space, span_at(start, size), edit into) == reachable
  expect into[..reachable] == bytes[..reachable]
}
