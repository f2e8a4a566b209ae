// Shortens the search that keeps the limits, without changing its answer.
//
// That search looks as far as the peak that would reach a lower limit alone, which is many times
// the load if peak has few hours. But suppose that a quick search in larger lots finds a list that
// flags no more months than every list must. Then the best list has no more mismatch than that one,
// which rules out any amount of peak that would cost one month more than the whole year can spare.
part of search

// The quick search tries about this many amounts of each shape.
const rough_amounts = 300

// One month, and the holdings that are worth trying for it alone.
data MonthRange { position: read OpenPosition, grid: Grid, definitions: Definitions }

fn MonthRange.status(self, lots: Lots) -> Status {
  @position.status(@definitions.base_lot * lots.base, @definitions.peak_lot * lots.peak)
}

fn MonthRange.is_always_flagged(self) -> Bool {
  @status(@grid.most) is :under or @status(@grid.least) is :over
}

// No list with these lots of peak leaves less. As the lots grow, it falls and then rises.
fn MonthRange.least_mismatch(self, peak: Int) -> Mwh {
  lot = @definitions.base_lot
  @position.least_mismatch(
    @definitions.peak_lot * peak,
    lot * @grid.least.base,
    lot * @grid.most.base,
  )
}

fn MonthRange.best_peak(self) -> Int {
  least = @grid.least.peak
  least + (@grid.most.peak - least).partition_point(
    more => @least_mismatch(least + more + 1) < @least_mismatch(least + more)
  )
}

// Returns the most lots of peak that can come within `spare` of the month's least mismatch.
fn MonthRange.most_peak(self, spare: Mwh) -> Int {
  best = @best_peak()
  allowed = @least_mismatch(best) + spare
  best
    + (@grid.most.peak - best).partition_point(more => @least_mismatch(best + more + 1) <= allowed)
}

fn Node.month_ranges(self, definitions: Definitions) -> List<MonthRange> {
  grid = Grid { least: @least_allowed, most: @most_useful }
  match @content {
    :month(position, _) => [MonthRange { position, grid, definitions }]
    :parts(parts) => parts.flat_map(part => part.month_ranges(definitions))
  }
}

fn Node.limit_peak(edit self, most: Int) {
  @most_useful.peak = min(@most_useful.peak, most)
  if edit @content is :parts(parts) {
    for edit part in parts { part.limit_peak(most) }
  }
}

// Each larger lot is whole real ones, so every list of them is an allowed list too.
fn Grid.rough_lots(self, definitions: Definitions) -> Definitions? {
  base_lot = try LotSize.of(definitions.base_lot * @row_count().ceil_div(rough_amounts))
  peak_lot = try LotSize.of(definitions.peak_lot * @row_size().ceil_div(rough_amounts))
  Definitions { ..definitions, base_lot, peak_lot }
}

// Returns a year's search for keeping the limits, less any amounts of peak that are ruled out.
fn narrowed_year(
  period: Period,
  portfolio: Portfolio,
  goals: Goals,
  closest_months: [MonthBalance],
) -> Node {
  var year = Node(period, portfolio, goals, closest_months)
  definitions = year.grid(Lots {}).rough_lots(portfolio.definitions) else return year
  var rough_year = Node(period, Portfolio { ..portfolio, definitions }, goals, closest_months)
  (rough, _) = rough_year.best_lots(Lots {}, definitions)

  months = year.month_ranges(portfolio.definitions)
  if rough.breaches > months.count(month => month.is_always_flagged()) { return year }

  spare = rough.mismatch - months.sum(month => month.least_mismatch(month.best_peak()))
  var most = 0
  for month in months { most = max(most, month.most_peak(spare)) }
  year.limit_peak(most)
  year
}
