# powerplan

Covers an hourly electricity forecast with whole lots of yearly, quarterly and monthly base and peak
blocks. It prints an order list and each month's remaining shortage and surplus, and flags any month
that's outside its coverage limits.

Of all allowed order lists, it picks the one with the least mismatch (hourly shortage plus hourly
surplus). Ties go to the fewest orders, and then to the lowest net cost.

## Running it

    stet build                                                # writes tmp/main
    python3 example/make_forecast.py > example/forecast.csv   # a made-up year
    tmp/main example
    tmp/main example --keep-limits --min-gain 500
    tmp/main example --from 2028-04
    tmp/main example --hourly > tmp/hours.csv

- `--from MONTH` names the first month that you can still trade. It must be a month of the forecast.
- `--sell` lets the plan sell whole lots as well as buy them.
- `--keep-limits` first has as few months outside their limits as it can, even at more mismatch. But it
  leaves no month further outside than the plan without the option does, with the same `--min-gain`,
  `--sell` and `--from`. The distance is the exact energy below the lower limit or above the upper.
  If the plan without the option flags no row of its table, you get that plan in about the same time.
- `--min-gain MWH` only adds an order if it removes more than that much mismatch, or if
  `--keep-limits` needs it.
- `--hourly` prints each hour's balance as CSV in place of the summary. A positive remainder is a
  shortage.

It exits with 0 if every month is within its limits, 1 if one is flagged (as two are in the
example), 2 for bad input and 3 if output was lost. Flags also go to standard error.

The summary ends by naming what was left out, since that may be a mistyped year. Each line is only
there if it has something to name, and none changes the plan, its speed or the exit code.

    Not considered, since their delivery has begun: base 2028, peak 2028-Q1.
    Not considered, since they deliver outside the forecast: base 2029.
    Purchases not counted, since they are outside the forecast: base 2082, peak 2027-Q4.
    Limits not used, since they are outside the forecast: 2082-Q1, 2027.
    No clock change is listed for: 2028-03, 2028-10.

A price is on the second line if any of its months has no forecast, or else on the first if `--from`
rules it out. A purchase or a limit is named if none of its months has a forecast.
A line has each name once, in its file's order. The last has each March and October of the forecast
that has no clock change dated in it, in calendar order. These lines also go to standard error,
before the flags, and with `--hourly` they go only there.

## Planning again during the year
Keep the whole year's files, and name the first month that you can still trade:

    tmp/main example --from 2028-02

A product that delivers in an earlier month is neither bought nor sold, so this rules out January,
the first quarter and the year. Past trades count as usual, so `--sell` can still sell April out of
a year that you hold. The month table, its total, the mismatch line and `--hourly` cover just the
months from February on.

The earlier months are still read and checked. One that's outside its limits has no row, but is
still flagged on standard error and by exit code 1, as January is here.

## Selling
If the example's load falls from 50 MW to 15, it holds too much base:

    python3 example/make_forecast.py 15 > example/forecast.csv
    tmp/main example --sell --min-gain 1000

    Order             Lots      MW  Hours          MWh  EUR/MWh            EUR
    sell base 2028       4  -4.000  8,784  -35,136.000    80.90  -2,842,502.40
    buy peak 2028        2   2.000  3,120    6,240.000    90.80     566,592.00
    buy base 2028-Q4     3   3.000  2,209    6,627.000    91.20     604,382.40
    Total                                  -22,269.000           -1,671,528.00

Once you've made that sale, add `base,2028,-4` to purchases.csv. Existing and proposed amounts are
net, so a month's cover can be negative, and it's then UNDER.

`--sell` needs the bid column in prices.csv. A month's holding of base is the net MW of all the past
trades and proposed orders of base that deliver in it, and likewise for peak. No list leaves a
holding below zero, or lower than it was if it's below zero already. So June can be sold out of a
year that you hold, or out of a quarter that the same list buys, but base never covers a sale of
peak, nor peak one of base.

## The input folder

| File | Columns | A row |
|-|-|-|
| forecast.csv | `date,hour,mw` | `2028-01-01,00:00,47.735` |
| clock-changes.csv | `date,from,to` | `2028-10-29,03:00,02:00` |
| blocks.csv | `block,days,hours,lot_mw` | `peak,Mon-Fri,08:00-20:00,1` |
| prices.csv | `block,period,eur_per_mwh,bid_eur_per_mwh` | `base,2028-Q1,92.10,91.60` |
| purchases.csv | `block,period,mw` | `peak,2028,2.5` |
| limits.csv | `period,min_percent,max_percent` | `2028-01,97,103` |

- The forecast lists every hour of one or more whole months, in order, by the local time at which it
  begins. So 02:00 is missing on the spring day, and comes twice on the autumn day.
- blocks.csv has one row for `base` and one for `peak`. Peak may have several ranges, as in
  `Mon-Wed Fri` and `07:00-10:00 17:00-20:00`.
- You pay `eur_per_mwh` to buy, and get `bid_eur_per_mwh` for selling. The bid column is optional.
  Either price may be empty, but not both, and a bid can't be above its buying price. Either may be
  negative, but zero is refused: leave the cell empty if there's no price.
- A product can be traded one way if it has that price and the forecast covers all of its months.
- Every month needs limits: its own, or else its quarter's, or else its year's. They bound existing
  plus proposed energy as a share of the forecast, and include both ends.
- Power is 0 to 1,000,000 MW, or down to -1,000,000 for a past sale in purchases.csv, with up to
  three decimals. Prices are within ±100,000, and limits are 0 to 1,000%, both with up to two.
- If semicolons separate a file's columns, its numbers have decimal commas.
- The sign of `mw` decides whether a past trade is a sale. If purchases.csv has a `side` column, each
  cell must be empty or agree: `buy` with zero or more, or `sell` with zero or less, whatever its
  capitals and the spaces around it.
- Other columns are ignored, and no other heading is checked. So `sell` under `direction` or `type`
  doesn't stop a positive power from counting as a purchase.
- Two stray quotes, such as ditto marks, would hide the rows between them. So a row or header that
  runs over several lines is refused if its cells hold enough of the file's separator for another
  row: one fewer than the header's columns, or more. This can refuse a real note too. Then take out
  its line breaks, or some of its commas or semicolons.

Time grows with the square of the load in lots. With all 34 products on offer, a year at 1,000 lots
takes about 1 s, at 5,000 about 20 s, and at 13,000 nearly three minutes and 30 MB. Fewer products
are quicker. It warns before a search that may take minutes, which `slow/warning.py tmp/main` checks
against the clock.

If a row is flagged, `--keep-limits` searches again, and usually takes two to four times as long in
all. It can take much longer if it has to try meeting a lower limit with peak alone: 20 to 30 times
with three peak hours a day, and more with fewer, or with a lower limit far above your usual load.
It may have to when:
- some month stays flagged because it shares its products with months that need other amounts,
- the limits are so narrow, or so far from 100%, that they're hard to meet, or
- much mismatch is left that monthly orders would remove, as with a large `--min-gain`.

The warning may then only come after the first search.

`--sell` takes three to five times as long as planning your load or your holding from nothing,
whichever is larger, or about seven if some months hold it all and others nothing. At 5,000 lots it
takes about a minute and 30 MB. Memory can grow with the square too if base only has bids, peak has
most of the hours and the lots differ in size: 2,000 lots then took 240 MB.

## Known limits
- Doubled purchases, a file that's cut short, and a wrong clock-change date that the forecast shares
  can pass unnoticed. So can stray quotes, if the rows that they join also lack a cell.
- `--keep-limits` may meet a limit with surplus, such as more peak than you ever need.
- Tens of thousands of past trades are slow, with no warning. Net them by product first.
- Exit code 3 covers only standard output. Lines that are lost on standard error don't cause it.

## What's proved, and what's tested

The proofs begin with the rows that were read from your files, and mostly end with the figures that
are worked out from them. Reading those rows, writing those figures on the page, and that the plan
is the best one are only tested.

Proved, for every run that finishes:
- **Hours.** A month has each of its hours once and in order, apart from one that clock-changes.csv
  skips (never) or repeats (twice). A block delivers in exactly the hours of its period, and a peak
  block only in the peak ones.
- **The forecast.** One that's accepted is whole months that follow each other, with exactly those
  hours. Every row is used once, with its own hour and amount, and nothing is filled in.
- **The other files.** The plan's past trades, prices, bids, lot sizes, peak days and hours, and
  clock changes are those in the rows of their files, with none lost or added. No accepted bid is
  above its buying price, and no accepted price or bid is zero.
- **The balance.** In every hour, past trades plus the listed purchases, less the listed sales, plus
  the remainder equal the forecast. A month's totals are the sums of its hours, and a surplus never
  cancels a shortage.
- **Flags.** A month's limits are its own in limits.csv, or else its quarter's, or else its year's.
  Its row is marked UNDER exactly when it's below them, and OVER exactly when it's above. Such a
  month always gets a warning, and never exit code 0, even if it's before `--from` and has no row.
- **What was left out.** Standard error names each purchase and limit with no month in the forecast,
  each March and October of the forecast with no clock change, and each priced product within the
  forecast that `--from` rules out. That it gives the right reason is only tested.
- **`--from`.** A month that isn't in the forecast is refused. The forecast's first month rules
  nothing out, and gives the same orders and hourly balance as leaving the option out.
- **`--keep-limits`.** If the plan without it flags no row of its table, the orders are the same.
- **How far the search looks.** For a product that you can buy, it tries every number of lots up to
  a bound, and keeps the one that it scores best. However large the load, that bound is enough to
  cover more than half of the product's hours in each month, and with `--keep-limits` to reach each
  month's lower limit. With `--sell`, the bound for base allows for selling peak, and the other way
  round, and every whole lot that a month holds counts as sellable if a bid covers that month.
  The search's own working of each hour's need, and its scores, are only tested. So is the step in
  which `--keep-limits` then lowers the bound for peak, to leave out amounts that can't be best.
- **Orders.** An order's power is a whole number of lots, and negative for a sale. Its MWh are that
  power times its hours, and its cost is within half a cent of its price times its MWh. With
  `--sell`, its row begins with "sell" if its power is negative, and otherwise with "buy".
- **The output.** Once the input is accepted, the plan for that folder and those options is printed
  in full, or else the exit code is 3. The summary's tables have a row for each order and each
  month, and a month's row has its name, shortage and surplus. `--hourly` has a line for each hour.
  With `--from`, these are just the months and hours from that month on.

Checked on every run, which stops without a plan if a check fails:
- Each order has its product's lot size, hours and listed price (the bid, for a sale). Given that,
  it's proved that an order's MWh are what it delivers hour by hour, and that the orders' MWh add up
  to the months' proposed energy.
- No order delivers before `--from`, or in a month that has no forecast.
- No product is listed twice, and nothing is sold without `--sell`.
- No sale takes a holding below zero, or further below it.
- With `--keep-limits`, no month is further outside its limits than in the plan without the option.

Only tested:
- That the plan is the best one: that the scores are right, nothing beyond the bounds is better, and
  the chosen lots become the orders. It's compared with trying every order list in about 2,200 cases
  of up to five products and three lots of demand, and with a plain search in 240 cases of up to all
  the products and 20 lots (6 with `--keep-limits`). Both have forecasts that cross a year's end,
  and limits that differ by month or rule out 100%. test/best.py adds eight years of up to 100 lots
  (50 with `--keep-limits`). Larger loads are tested where the answer is known beforehand, for
  years, quarters and months: with over 66,000 lots in each order of one shape, over 1,100 in each
  of both, and up to 18,000 to reach a lower limit.
- The same for sales, including that the search looks all the way down to its lower bounds. With
  bids and past sales, 840 more cases try every list of up to four products, and 240 use the plain
  search, for up to 10 lots (4 with `--keep-limits`). test/best.py adds eight years of up to 40 lots
  (25 with `--keep-limits`). Known answers have over 16,000 lots in each order of one shape.
- The same with `--from` in any month: 320 cases try every list, and 240 use the plain search, for up
  to 4 lots. Also that the forecast's first month leaves the printed text just as it was.
- That `--keep-limits` loses nothing by lowering its bound for peak, or by skipping its second search.
  Besides the cases above, 800 compare its very orders with those of the whole search.
- Reading the input: finding a file in the folder, splitting it into rows, and reading the dates,
  periods, numbers and names in its cells. Also that valid input is accepted, that a stray quote
  hides no row (in 20,000 drawn files whose rows have all their cells), and that a `side` has to
  agree with its power.
- Writing the output: each order's printed product, lots, amounts and cost, the other cells of a
  month's row, every cell of `--hourly`, the total rows, the mismatch line, the warnings' words, and
  how numbers and tables look. test/audit.py works out the figures in the summary and in `--hourly`
  again, from the files and the lots that were ordered.
- The rest about what was left out: the line on prices outside the forecast, that the summary has
  the lines too, and that they have each name once, in order, and no others.
