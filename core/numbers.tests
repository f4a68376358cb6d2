test "a field holds the values of its width and sign, and no others" {
  (rule, width, lowest, highest) = each(
    (NumberRule.signed(0, 0), 1, i128(-0x80), i128(0x7f)),
    (:signed(0, 0), 2, -0x8000, 0x7fff),
    (NumberRule.signed(0, 0), 8, Int.min_value(), Int.max_value()),
    (:unsigned(0, 0), 4, 0, 0xffff_ffff),
    (NumberRule.flags(0), 8, 0, u64.max_value()),
  )

  expect rule.encode(lowest - 1, width) is none and rule.encode(highest + 1, width) is none
  value = each(lowest, highest)
  var bytes = [u8(0xaa); 10]
  store_word(edit bytes, 1, width, try rule.encode(value, width))
  word = load_word(bytes, 1, width)
  expect value == if lowest < 0 { i128(sign_extend(word, width)) } else { i128(word) }
  expect bytes[0] == 0xaa and bytes[1 + width] == 0xaa
}
