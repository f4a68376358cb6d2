// Remembers which of the scratch area's bytes a handler has changed, with one bit for each.

must not panic

const marks_per_word = 64

// It never changes its size, unlike a BitSet, so a call doesn't allocate.
pub type Marks { words: List<u64> } where words.size <= 1 << 50

// Returns how many bytes it takes to keep this many marks.
pub fn space_for_marks(count: Size) -> Size { words_for(count) * 8 }

fn words_for(count: Size) -> Size { (count + marks_per_word - 1) / marks_per_word }

pub fn Marks.new(count: Size) -> Marks {
  claim result.size() >= count

  Marks { words: List.filled(words_for(count), 0) }
}

pub fn Marks.size(self) -> Size { @words.size * marks_per_word }

pub spec fn Marks.has(self, at: Int) -> Bool {
  opaque

  0 <= at < @words.size * marks_per_word
    and has_bit(@words[at / marks_per_word], at % marks_per_word)
}

// Removes the marks from `start` up to `end`, and perhaps some on either side.
pub fn Marks.clear(edit self, start: Size, end: Size) {
  require start <= end <= @size()
  claim @size() == (old self).size()
  claim every at in start..end { not @has(at) }
  claim every at: Int { (old self).has(at) or not @has(at) }

  @words[start / marks_per_word..words_for(end)].fill(0)
}

// Marks the bytes from `start` up to `end`.
pub fn Marks.add(edit self, start: Size, end: Size) {
  require start <= end <= @size()
  claim @size() == (old self).size()
  claim every at: Int { @has(at) == ((old self).has(at) or start <= at < end) }

  var next = start
  while next < end {
    decreases end - next
    invariant start <= next <= end and @words.size == old @words.size
    invariant every at: Int { @has(at) == ((old self).has(at) or start <= at < next) }

    bit = next % marks_per_word
    count = min(marks_per_word - bit, end - next)
    edit word = @words[next / marks_per_word]
    word = with_bits(word, bit, count)
    next += count
  }
}

inline fn with_bits(word: u64, first: Int, count: Int) -> u64 {
  require first >= 0 and count > 0 and count <= 64 - first
  claim every bit in 0..64 {
    has_bit(result, bit) == (has_bit(word, bit) or first <= bit < first + count)
  }

  word | ((u64.max_value() >> (64 - count)) <<% first)
}

// Returns the first byte from `start` on that is or isn't marked, or `end` if none comes before it.
pub fn Marks.find(self, is_marked: Bool, start: Size, end: Size) -> Size {
  require start <= end <= @size()
  claim start <= result <= end
  claim every at in start..result { @has(at) != is_marked }
  claim result == end or @has(result) == is_marked

  var next = start
  while next < end {
    decreases end - next

    // Every byte that has been passed over is of the other kind.
    invariant start <= next and every at in start..next { @has(at) != is_marked }

    bit = next % marks_per_word
    word = @words[next / marks_per_word]
    found = first_bit(if is_marked { word } else { ~word }, bit)
    if found < marks_per_word { return min(next - bit + found, end) }
    next = min(next - bit + marks_per_word, end)
  }

  end
}

// Returns the position of the lowest bit from `start` on that's set, or 64.
inline fn first_bit(word: u64, start: Int) -> Int {
  require 0 <= start < 64
  claim start <= result <= 64
  claim every bit in 0..64 { not (start <= bit < result and has_bit(word, bit)) }
  claim result == 64 or has_bit(word, result)

  (word & (u64.max_value() <<% start)).trailing_zeros()
}
