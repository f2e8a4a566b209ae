fn valleys_of(column: [Int]) -> Valleys<Int> {
  var valleys = Valleys<Int>()
  for at, value in reverse column { valleys.add(at, value) }
  valleys
}

test "the lowest value at or below each position is found" (drawn: List<u8>) {
  spread = each(3, 256)  // Few values make many ties.
  column = drawn.map(value => Int(value) % spread)
  valleys = valleys_of(column)
  for at, own in column {
    expect min(own, valleys.below(at)?.1 else own) == column[..at + 1].min()
    if valleys.below(at) is some((lower, value)) { expect lower < at and column[lower] == value }
  }
}

test "a long column with one low stretch has one valley" {
  flat = each(0, 1000)
  column = List.filled_by(10_000, at => max((at - 4000).abs(), flat) / 3)
  expect valleys_of(column).found.size == 1
}
