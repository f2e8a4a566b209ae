// Estimates how long a search will take, so that a long one can be warned of.
part of search

// The search's work is counted in steps, each of which scores one holding in one month. These
// figures are rough, and slow/warning.py checks them against the clock.
const steps_per_offer = 2
const steps_to_begin_row = 25
pub const steps_in_half_minute = 4_000_000_000

// A period only needs a table if a longer one has offers. Otherwise its sales and purchases share
// one sweep. A survey is one more pass over all that's within the period.
fn Node.steps_per_row(self, row_size: Int, has_table: Bool = false, outer_passes: Int = 1) -> Int {
  has_sale = @base.sell is not none or @peak.sell is not none
  offers = if has_sale and not has_table { 1 } else { @offer_count() }
  passes = if has_table and @base.sell is not none { outer_passes + 1 } else { outer_passes }
  inside = match @content {
    :month(_, _) => passes * (steps_to_begin_row + row_size)
    :parts(parts) =>
      parts.sum(part => part.steps_per_row(row_size, has_table or offers > 0, passes))
  }

  inside + passes * steps_per_offer * offers * row_size
}

fn search_steps(years: [Node]) -> i128 {
  years.sum(year => {
    grid = year.grid(Lots {})
    i128(grid.row_count()) * year.steps_per_row(grid.row_size())
  })
}

pub fn steps_to_draft(portfolio: Portfolio, goals: Goals) -> i128 {
  search_steps(closest_years(portfolio, goals))
}

pub fn Draft.steps_to_finish(self) -> i128 {
  mending = @mending else return 0
  search_steps(mending.years)
}
