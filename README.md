# powerplan

Covers an hourly electricity forecast with whole lots of yearly, quarterly and monthly base and peak
blocks. It prints an order list and each month's remaining shortage and surplus, and flags any month
that's outside its coverage limits.

Of all possible order lists, it picks the one with the least mismatch (hourly shortage plus hourly
surplus). Ties go to the fewest orders, and then to the lowest cost.

## Running it

    stet build                                                # writes tmp/main
    python3 example/make_forecast.py > example/forecast.csv   # a made-up year
    tmp/main example
    tmp/main example --keep-limits --min-gain 500
    tmp/main example --hourly > tmp/hours.csv

- `--keep-limits` first has as few months outside their limits as it can, even at more mismatch. But it
  leaves no month further outside than the plan without the option does, with the same `--min-gain`.
  The distance is the exact energy below the lower limit or above the upper one.
- `--min-gain MWH` only adds an order if it removes more than that much mismatch, or if
  `--keep-limits` needs it.
- `--hourly` prints each hour's balance as CSV in place of the summary. A positive remainder is a
  shortage.

It exits with 0 if every month is within its limits, 1 if one is flagged (as two are in the
example), 2 for bad input and 3 if output was lost. Flags also go to standard error.

The summary ends by naming what was left out, since that may be a mistyped year. Each line is only
there if it has something to name, and none changes the plan or the exit code.

    Not considered, since they deliver outside the forecast: base 2029.
    Purchases not counted, since they are outside the forecast: base 2082, peak 2027-Q4.
    Limits not used, since they are outside the forecast: 2082-Q1, 2027.
    No clock change is listed for: 2028-03, 2028-10.

A price is named if any of its months has no forecast, and a purchase or a limit if none has one.
A line has each name once, in its file's order. The last has each March and October of the forecast
that has no clock change dated in it, in calendar order. These lines also go to standard error,
before the flags, and with `--hourly` they go only there.

## The input folder

| File | Columns | A row |
|-|-|-|
| forecast.csv | `date,hour,mw` | `2028-01-01,00:00,47.735` |
| clock-changes.csv | `date,from,to` | `2028-10-29,03:00,02:00` |
| blocks.csv | `block,days,hours,lot_mw` | `peak,Mon-Fri,08:00-20:00,1` |
| prices.csv | `block,period,eur_per_mwh` | `base,2028-Q1,92.10` |
| purchases.csv | `block,period,mw` | `peak,2028,2.5` |
| limits.csv | `period,min_percent,max_percent` | `2028-01,97,103` |

- The forecast lists every hour of one or more whole months, in order, by the local time at which it
  begins. So 02:00 is missing on the spring day, and comes twice on the autumn day.
- blocks.csv has one row for `base` and one for `peak`. Peak may have several ranges, as in
  `Mon-Wed Fri` and `07:00-10:00 17:00-20:00`.
- A product can be bought if it has a price and the forecast covers all of its months.
- Every month needs limits: its own, or else its quarter's, or else its year's. They bound existing
  plus proposed energy as a share of the forecast, and include both ends.
- Power is 0 to 1,000,000 MW, with up to three decimals. Prices are within ±100,000, and limits are
  0 to 1,000%, both with up to two.
- If semicolons separate a file's columns, its numbers have decimal commas. Other columns are
  ignored.

Time grows with the square of the load in lots. With all 34 products on offer, a year at 1,000 lots
takes about 1 s, at 5,000 about 20 s, and at 13,000 nearly three minutes and 30 MB. Fewer products
are quicker, and `--keep-limits`, which searches twice, takes about four times as long. It warns
before a search that may take minutes, which `slow/warning.py tmp/main` checks against the clock.

## What's proved, and what's tested

Proved, for every run that finishes:
- **Hours.** A month has each of its hours once and in order, apart from one that clock-changes.csv
  skips (never) or repeats (twice). A block delivers in exactly the hours of its period, and a peak
  block only in the peak ones.
- **The forecast.** One that's accepted is whole months that follow each other, with exactly those
  hours. Every row is used once, with its own hour and amount, and nothing is filled in.
- **The other files.** The plan's purchases, prices, lot sizes, peak days and hours, and clock
  changes are those in the rows of their files, with none lost or added.
- **The balance.** In every hour, existing purchases plus the listed orders plus the remainder equal
  the forecast. A month's totals are the sums of its hours, and a surplus never cancels a shortage.
- **Flags.** A month's limits are its own in limits.csv, or else its quarter's, or else its year's.
  Its row is marked UNDER exactly when it's below them, and OVER exactly when it's above. Such a
  month always gets a warning, and never exit code 0.
- **What was left out.** Each purchase and limit with no month in the forecast is named on standard
  error, and so is each March and October of the forecast that has no clock change.
- **The search's reach.** A month's bound on lots of a shape that has a price is enough to cover
  most of the hours that the search has for it, and with `--keep-limits` to reach its lower limit. A
  longer period's bound is at least its parts'. In choosing a period's lots, the search tries every
  amount of base and peak up to that bound, however large, and keeps the one that scores best.
- **Orders.** An order's power is a whole number of lots. Its MWh are that power times its hours,
  and its cost is within half a cent of its price times its MWh.
- **The output.** Once the input is accepted, the plan for that folder and those options is printed
  in full, or else the exit code is 3. The summary's tables have a row for each order and each
  month, and a month's row has its name, shortage and surplus. `--hourly` has a line for each hour.

Checked on every run: each order has its product's listed price and lot size, delivers only in
months that have a forecast, and has as many hours as its block delivers in. It's proved to follow
that an order's MWh are what it delivers hour by hour, and that the orders' MWh add up to the
months' proposed energy. With `--keep-limits`, it's also checked that no month is further outside
its limits than in the plan without the option.

Only tested:
- That the plan is the best one: that the scores are right, nothing beyond the bounds is better, and
  the chosen lots become the orders. It's compared with trying every order list in about 2,200 cases
  of up to five products and three lots of demand, and with a plain search in 240 cases of up to all
  the products and 20 lots (6 with `--keep-limits`). Both have forecasts that cross a year's end,
  and limits that differ by month or rule out 100%. test/best.py adds eight years of up to 100 lots
  (50 with `--keep-limits`). Larger loads are tested where the answer is known beforehand, for
  years, quarters and months: with over 66,000 lots in each order of one shape, over 1,100 in each
  of both, and up to 18,000 to reach a lower limit.
- What comes before the proofs: finding a file in the folder, splitting it into rows, and reading
  the dates, periods, numbers and names in its cells. So is that valid input is accepted.
- What comes after them: the other cells of each row, the total rows, the mismatch line, the
  warnings' words, and how numbers and tables are written. test/audit.py works out the figures in
  the summary and in `--hourly` again, from the files and the lots that were ordered.
- The rest about what was left out: the line on prices, that the summary has the lines too, and that
  they have each name once, in order, and no others.
