// Remembers enough of a long column of values to find the lowest one below any position.
//
// That only matters if it beats the position's own value. It's then in a valley: lower than the
// value above it, and than all those below. Scores mostly fall towards one best amount and rise
// again, so a column has few valleys, however long it is.
pub type Valleys<T> { found: List<(Int, T)> = [], latest: T? = none }

pub fn Valleys.new<T>() -> Valleys<T> { Valleys {} }

// Values are added from the highest position down.
pub fn Valleys.add<T: Ordered + Plain>(edit self, position: Int, value: T) {
  var is_valley = @latest is some(above) and value < above
  while @found.last() is some((_, higher)) and value <= higher {
    _ = @found.pop()
    is_valley = true
  }

  if is_valley { @found.push((position, value)) }
  @latest = value
}

// Returns the lowest value below a position, and where it is, if that's lower than the position's
// own. Otherwise it returns none, or some other value from below.
pub fn Valleys.below<T: Plain>(self, position: Int) -> (Int, T)? {
  claim if result is some((at, _)) { at < position }

  @found.get(@found.partition_point(((at, _)) => at >= position))
}
