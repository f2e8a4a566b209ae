// Finds a year's best orders exactly, by dynamic programming over its quarters and months.
//
// Periods nest, so all that a period needs to know about the longer ones around it is how many base
// and peak lots they hold. Given that, its parts can be planned apart from each other. So each
// period has a table of its best score for each holding, which is made from its parts' tables.
//
// Only one row of each table is kept at a time. A row has one number of base lots and every number
// of peak lots, and the rows go from the most base to the least, so a purchase leads to a row
// that's been seen. A sale of base leads to one that hasn't, and an earlier pass surveys where it
// may end.
part of search

fn Node.start_table(edit self, row_size: Size) {
  @row = List.filled(row_size, Score {})
  @with_more_base = List.filled(row_size, none)
  if edit @content is :parts(parts) {
    for edit part in parts { part.start_table(row_size) }
  }
}

// Fills the next row, supposing that this period's own products aren't ordered.
fn Node.score_content(edit self, base: Int, grid: Grid, definitions: Definitions) {
  if @content is :month(_, _) and base < @least_allowed.base {
    for edit score in @row { score = oversold }
    return
  }

  match edit @content {
    :month(position, furthest) => {
      position.each_fit(grid.run(base, definitions), (at, fit) => {
        breaches = if furthest is some(most) {
          breaches_at(position.distance(fit), most)
        } else {
          0
        }

        @row[at] = Score { breaches, mismatch: fit.mismatch }
      })

      for at in 0..@least_allowed.peak - grid.least.peak { @row[at] = oversold }
    }
    :parts(parts) => {
      for edit score in @row { score = Score {} }
      for edit part in parts {
        part.score_content(base, grid, definitions)
        part.allow_base_orders(base, grid)
        part.allow_peak_orders()
        for at, score in part.row { @row[at] = @row[at].plus(score) }
      }
    }
  }
}

// These two let a product be both bought and sold, but one order for the difference beats that.
fn Node.allow_peak_orders(edit self) {
  if @peak.buy is some(purchase) {
    var with_more: Score? = none
    for at in reverse 0..@row.size { @row[at] = purchase.best(@row[at], edit with_more) }
  }

  if @peak.sell is some(sale) {
    var with_more: Score? = none
    for at in 0..@row.size { @row[at] = sale.best(@row[at], edit with_more) }
  }
}

// Base comes first, since whole lots of peak would give a survey's columns many more valleys.
fn Node.allow_base_orders(edit self, base: Int, grid: Grid) {
  if @base.buy is some(purchase) {
    for at in 0..@row.size { @row[at] = purchase.best(@row[at], edit @with_more_base[at]) }
  }

  if @base.sell is some(sale) and @survey is some(survey) {
    down_to_none = Score { cost: sale.lot_cost * base }
    columns = survey.columns[grid.least.peak - survey.least_peak..]
    for at in 0..@row.size {
      (_, valley) = columns[at].below(base) else continue
      sold = valley.plus(down_to_none)
      if sold < @row[at] { @row[at] = sold }
    }
  }
}

// Surveys each period within this one that can sell base, the shortest first. A survey also serves
// the smaller grids that come later.
fn Node.survey_parts(edit self, grid: Grid, definitions: Definitions) {
  if edit @content is :parts(parts) {
    for edit part in parts {
      part.survey_parts(grid, definitions)
      if part.survey is none { part.survey = part.new_survey(grid, definitions) }
    }
  }
}

fn Node.new_survey(edit self, grid: Grid, definitions: Definitions) -> Survey? {
  sale = try @base.sell
  var columns = List.filled(grid.row_size(), Valleys<Score>())
  @start_table(grid.row_size())
  for base in reverse grid.least.base..grid.most.base + 1 {
    @score_content(base, grid, definitions)
    @allow_base_orders(base, grid)
    from_none = sale.per_order.plus(Score { cost: sale.lot_cost * -base })
    for at, score in @row { columns[at].add(base, score.plus(from_none)) }
  }

  Survey { least_peak: grid.least.peak, columns }
}

// Returns the best of the row's first `size` amounts of peak, with `base` lots of this period's
// own. The first of them takes `first_peak` lots of its own.
fn Node.best_in_row(self, base: Int, first_peak: Int, size: Size) -> (Score, Lots)? {
  require size <= @row.size and first_peak <= 0
  claim if result is some((score, lots)) {
    lots.base == base
      and order_score(@base, base) is some(for_base)
      and order_score(@peak, lots.peak) is some(for_peak)
      and score == @row[lots.peak - first_peak].plus(for_base).plus(for_peak)
  }

  claim every at in 0..size {
    if order_score(@base, base) is some(for_base)
        and order_score(@peak, first_peak + at) is some(for_peak) {
      result is some((score, _)) and score <= @row[at].plus(for_base).plus(for_peak)
    }
  }

  base_order = try order_score(@base, base)
  var best: (Score, Lots)? = none
  for at in reverse 0..size {
    peak = first_peak + at
    peak_order = order_score(@peak, peak) else continue
    score = @row[at].plus(base_order).plus(peak_order)
    if best is some((lowest, _)) and lowest <= score { continue }
    best = (score, Lots { base, peak })
  }

  best
}

// Says that `base` lots were tried with all from `least_peak` to `most_peak`, and that nothing
// there beat `best`.
spec fn was_row_no_better(base: Int, least_peak: Int, most_peak: Int, best: Score?) -> Bool {
  any Node.best_in_row(_, tried, first, size) returned found {
    tried == base
      and first <= least_peak
      and first + size > most_peak
      and if found is some((score, _)) { best is some(lowest) and lowest <= score }
  }
}

// Returns the best score if the longer periods hold `held`, and this period's own lots for it.
fn Node.best_lots(edit self, held: Lots, definitions: Definitions) -> (Score, Lots) {
  // Every useful amount is tried, however large, and none scores better than the result.
  spec least = (old self).grid(held).least.min(held)
  spec most_peak = max(old @most_useful.peak, held.peak)
  claim any Node.best_in_row(_, _, _, _) returned some((chosen, own)) {
    (chosen, own) == result and every total in least.base..=max(old @most_useful.base, held.base) {
      was_row_no_better(total - held.base, least.peak - held.peak, most_peak - held.peak, chosen)
    }
  }

  // The amounts that are tried have been scored.
  claim before Node.best_in_row(_, more, first, count) {
    any Node.score_content(_, total, scored, sizes) returned _ {
      run = scored.run(total, sizes)
      run.base.units == definitions.base_lot.units * (held.base + more)
        and run.first_peak.units == definitions.peak_lot.units * (held.peak + first)
        and run.size == count
    }
  }

  grid = @grid(held)
  size = grid.row_size()
  first_peak = grid.least.peak - held.peak
  @survey_parts(grid, definitions)
  @start_table(size)

  var best: (Score, Lots)? = none
  for base in reverse grid.least.base..grid.most.base + 1 {
    invariant best is none or any Node.best_in_row(_, _, _, _) returned kept { kept == best }
    invariant every done in base..grid.most.base + 1 {
      was_row_no_better(done - held.base, first_peak, first_peak + size - 1, best?.0)
    }

    @score_content(base, grid, definitions)

    // A full tie goes to the first that's seen, which has the most in the longer product.
    found = @best_in_row(base - held.base, first_peak, size) else continue
    if best is some((lowest, _)) and lowest <= found.0 { continue }
    best = found
  }

  best else panic("ordering nothing is always possible")
}

fn Node.add_orders(edit self, held: Lots, definitions: Definitions, edit list: List<Order>) {
  var own = Lots {}
  if @offer_count() > 0 { own = @best_lots(held, definitions).1 }
  for (choices, lots) in [(@base, own.base), (@peak, own.peak)] {
    if lots == 0 { continue }
    choice = choices.for_lots(lots) else panic("only what's on offer is chosen")
    list.push(Order { offer: choice.offer, lots: lots.abs() })
  }

  if edit @content is :parts(parts) {
    now_held = Lots { base: held.base + own.base, peak: held.peak + own.peak }
    for edit part in parts { part.add_orders(now_held, definitions, edit list) }
  }
}
