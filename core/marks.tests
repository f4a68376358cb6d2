type Position = Int where 0 <= it <= 200

test "marks agree with a list of Bools" (ranges: List<(Position, Position)>, start: Position) {
  var marks = Marks.new(200), plain = List.filled(200, false)
  for (a, b) in ranges {
    marks.add(min(a, b), max(a, b))
    plain[min(a, b)..max(a, b)].fill(true)
    for is_marked in [false, true] {
      expect marks.find(is_marked, start, 200)
        == start + (plain[start..].find(is_marked) else (200 - start))
    }
  }

  marks.clear(0, 200)
  expect marks.find(true, 0, 200) == 200
}
