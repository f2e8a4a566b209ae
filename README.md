# powerplan

Covers an hourly electricity forecast with whole lots of yearly, quarterly and monthly base and peak
blocks. It prints an order list and each month's remaining shortage and surplus, and flags any month
that's outside its coverage limits.

Of all possible order lists, it picks the one with the least mismatch (hourly shortage plus hourly
surplus). Ties go to the fewest orders, and then to the lowest cost.

## Running it

    stet build                                                # writes tmp/main
    python3 example/make_forecast.py > example/forecast.csv   # a made-up year
    tmp/main example
    tmp/main example --keep-limits --min-gain 500
    tmp/main example --hourly > tmp/hours.csv

- `--keep-limits` first has as few months outside their limits as it can, even at more mismatch.
- `--min-gain MWH` only adds an order if it removes more than that much mismatch.
- `--hourly` prints each hour's balance as CSV in place of the summary. A positive remainder is a
  shortage.

It exits with 0 if every month is within its limits, 1 if one is flagged (as two are in the
example), 2 for bad input and 3 if output was lost. Flags also go to standard error.

## The input folder

| File | Columns | A row |
|-|-|-|
| forecast.csv | `date,hour,mw` | `2028-01-01,00:00,47.735` |
| clock-changes.csv | `date,from,to` | `2028-10-29,03:00,02:00` |
| blocks.csv | `block,days,hours,lot_mw` | `peak,Mon-Fri,08:00-20:00,1` |
| prices.csv | `block,period,eur_per_mwh` | `base,2028-Q1,92.10` |
| purchases.csv | `block,period,mw` | `peak,2028,2.5` |
| limits.csv | `period,min_percent,max_percent` | `2028-01,97,103` |

- The forecast lists every hour of one or more whole months, in order, by the local time at which it
  begins. So 02:00 is missing on the spring day, and comes twice on the autumn day.
- blocks.csv has one row for `base` and one for `peak`. Peak may have several ranges, as in
  `Mon-Wed Fri` and `07:00-10:00 17:00-20:00`.
- A product can be bought if it has a price and the forecast covers all of its months.
- Every month needs limits: its own, or else its quarter's, or else its year's. They bound existing
  plus proposed energy as a share of the forecast, and include both ends.
- Power is 0 to 1,000,000 MW, with up to three decimals. Prices are within ±100,000, and limits are
  0 to 1,000%, both with up to two.
- If a file's header has semicolons, its numbers have decimal commas. Other columns are ignored.

Time grows with the square of the load in lots. A year at 1,000 lots takes about 0.4 s, at 5,000
about 8 s, and at 15,000 about a minute and 35 MB. `--keep-limits` takes about three times as long.
It warns before a search that may take minutes.

## What's proved, and what's tested

Proved, for every run that finishes:
- A month has each of its hours once, apart from a skipped hour (never) and a repeated one (twice).
  A block delivers in exactly the hours of its period, and a peak block only in the peak ones.
- Each month of a forecast that's accepted has exactly those hours.
- In every hour, existing purchases plus the listed orders plus the remainder equal the forecast.
  A month's totals are the sums of its hours, and a surplus never cancels a shortage.
- A month's row is marked UNDER or OVER exactly when it's outside the limits that were found for it,
  and printing a plan with such a month never gives exit code 0.
- An order's power is a whole number of lots.

Checked on every run: each order has its product's listed price and lot size, and delivers only in
months that have a forecast.

Only tested:
- That the plan is the best one. The search is exact by design, and is compared with trying every
  order list in about 1,300 small cases.
- Reading the files, finding each month's limits, the order of the hours, costs, and the printed
  text. test/audit.py works out a year's hours, totals and flags again from the printed order list.
