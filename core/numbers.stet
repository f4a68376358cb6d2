// Reads numbers of each width, and checks them against a table's rules.

import ../arguments { Width }
import ../outcome { Reason }

must not panic

pub type NumberRule = signed(Int, Int) | unsigned(u64, u64) | flags(u64)

// Returns why a number of this width breaks the rule, if it does.
pub fn NumberRule.objection(self, word: u64, width: Width) -> Reason? {
  claim match self {
    :signed(low, high) => (result is none) == (low <= sign_extend(word, width) <= high)
    :unsigned(low, high) => (result is none) == (low <= word <= high)
    :flags(known) => (result is none) == ((word | known) == known)
  }

  match self {
    :signed(low, high) if not (low <= sign_extend(word, width) <= high) => :out_of_range
    :unsigned(low, high) if not (low <= word <= high) => :out_of_range
    :flags(known) if (word & ~known) != 0 => :unknown_flags
    :signed(_, _) | :unsigned(_, _) | :flags(_) => none
  }
}

// Returns the word for a value, if a number of this kind and width can hold it.
pub fn NumberRule.encode(self, value: i128, width: Width) -> u64? {
  count = i128(1) << (8 * width)
  lowest = if self is :signed(_, _) { -count / 2 } else { 0 }
  if lowest <= value < lowest + count { u64.wrap(value) } else { none }
}

pub fn NumberRule.has_empty_range(self) -> Bool {
  match self {
    :signed(low, high) => low > high
    :unsigned(low, high) => low > high
    :flags(_) => false
  }
}

// Reads a word's low bytes as a number in two's complement.
pub fn sign_extend(word: u64, width: Width) -> Int {
  claim -values_of(width) / 2 <= result < values_of(width) / 2
  claim if word < values_of(width) { result == word or result == word - values_of(width) }

  match width {
    1 => i8.wrap(word)
    2 => i16.wrap(word)
    4 => i32.wrap(word)
    else => Int.wrap(word)
  }
}

// How many different numbers there are of a width.
spec fn values_of(width: Width) -> Int {
  match width {
    1 => 0x100
    2 => 0x1_0000
    4 => 0x1_0000_0000
    else => 0x1_0000_0000 * 0x1_0000_0000
  }
}

// Reads a little-endian number.
pub fn load_word(bytes: [u8], at: Size, width: Width) -> u64 {
  require at + width <= bytes.size
  claim result == little_endian(bytes[at..at + width]) and result < values_of(width)

  match width {
    1 => bytes[at]
    2 => bytes.load_le16(at)
    4 => bytes.load_le32(at)
    else => bytes.load_le64(at)
  }
}

// Writes the low bytes of a word, in little-endian order.
pub fn store_word(edit bytes: [u8], at: Size, width: Width, word: u64) {
  require at + width <= bytes.size
  claim little_endian(bytes[at..at + width]) == word % values_of(width)
  claim every other, byte in bytes { at <= other < at + width or byte == (old bytes)[other] }

  match width {
    1 => bytes[at] = u8.wrap(word)
    2 => bytes.store_le16(at, u16.wrap(word))
    4 => bytes.store_le32(at, u32.wrap(word))
    else => bytes.store_le64(at, word)
  }
}
