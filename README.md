# powerplan

Customers use electricity unevenly, but a trader buys it ahead in flat blocks. A base block delivers
in every hour of a year, a quarter or a month, and a peak block only in set peak hours.

powerplan is a command that tells the trader which blocks to buy. It reads an hourly forecast, the
past trades and today's prices, and proposes the whole lots that follow the forecast most closely.
It then shows what shortage or surplus is left in each month, and flags any month that's outside its
coverage limits.

## Making a plan
These commands build the program, make up a forecast for 2028, and plan the folder `example`:

    stet build
    python3 example/make_forecast.py > example/forecast.csv
    tmp/main example

The last one prints:

    Proposed orders
    Buy           Lots      MW  Hours          MWh  EUR/MWh            EUR
    base 2028       21  21.000  8,784  184,464.000    81.40  15,015,369.60
    peak 2028       13  13.000  3,120   40,560.000    90.80   3,682,848.00
    base 2028-Q1     5   5.000  2,183   10,915.000    92.10   1,005,271.50
    peak 2028-Q1     6   6.000    780    4,680.000   113.40     530,712.00
    base 2028-01     2   2.000    744    1,488.000    98.50     146,568.00
    peak 2028-01     3   3.000    252      756.000   128.00      96,768.00
    base 2028-02     2   2.000    696    1,392.000    96.25     133,980.00
    peak 2028-02     2   2.000    252      504.000   119.35      60,152.40
    base 2028-Q2     3   3.000  2,184    6,552.000    68.75     450,450.00
    base 2028-Q4    11  11.000  2,209   24,299.000    91.20   2,216,068.80
    peak 2028-Q4     3   3.000    780    2,340.000   117.65     275,301.00
    Total                              277,950.000           23,613,489.30

    Months, in MWh
    Month       Forecast     Existing     Proposed    Shortage     Surplus    Cover   Limits  Flag
    2028-01   43,720.894   15,510.000   26,376.000   2,442.460     607.566   95.80%  97-103%  UNDER
    2028-02   40,291.562   14,550.000   24,780.000   1,856.260     894.698   97.61%  97-103%
    2028-03   40,528.842   15,550.000   24,562.000   1,626.628   1,209.786   98.97%  97-103%
    2028-04   35,394.836   11,400.000   20,400.000   3,672.898      78.062   89.84%  90-110%  UNDER
    2028-05   33,301.908   11,850.000   21,444.000   1,215.658   1,207.750   99.98%  90-110%
    2028-06   29,559.014   11,460.000   20,712.000     210.288   2,823.274  108.84%  90-110%
    2028-07   29,289.754   11,790.000   18,900.000     476.634   1,876.880  104.78%  90-110%
    2028-08   30,494.206   11,850.000   19,212.000     820.350   1,388.144  101.86%  90-110%
    2028-09   31,882.674   11,430.000   18,396.000   2,350.194     293.520   93.55%  90-110%
    2028-10   36,645.630   11,835.000   28,064.000     284.312   3,537.682  108.88%  90-110%
    2028-11   39,068.692   11,460.000   27,264.000   1,584.484   1,239.792   99.12%  90-110%
    2028-12   42,721.538   11,790.000   27,840.000   3,322.424     230.886   92.76%  90-110%
    Total    432,899.550  150,475.000  277,950.000  19,862.590  15,388.040

    Mismatch: 282,424.550 MWh now, 35,250.630 MWh with these orders.
    powerplan: 2028-01 is under its coverage limits: 95.80%, against 97-103%
    powerplan: 2028-04 is under its coverage limits: 89.84%, against 90-110%

A month's cover is its existing and proposed energy as a share of its forecast. January and April
are under their limits, so they're flagged in the table, and again on standard error in the last two
lines. The command exits with 0 if every month is within its limits, with 1 if one is flagged, with
2 for bad input, and with 3 if output was lost.

## How the orders are chosen
The mismatch is each hour's shortage or surplus, added up in MWh. The two weigh the same, and don't
cancel each other. Of all allowed order lists, powerplan picks the one with the least mismatch. Ties
go to the fewest orders, and then to the lowest net cost. A list has each product at most once.

With no options, it only buys, it proposes an order however little that gains, and the limits do no
more than flag a month. The options can be combined, as in
`tmp/main example --keep-limits --min-gain 500`.

- `--from MONTH` names the first month that you can still trade. It must be a month of the forecast.
- `--sell` lets the plan sell whole lots as well as buy them.
- `--keep-limits` first has as few months outside their limits as it can, even at more mismatch. But it
  leaves no month further outside than the plan without the option does, with the same `--min-gain`,
  `--sell` and `--from`. The distance is the exact energy below the lower limit or above the upper.
  If the plan without the option flags no row of its table, you get that plan in about the same time.
- `--min-gain MWH` only adds an order if it removes more than that much mismatch, or if
  `--keep-limits` needs it.
- `--hourly` prints each hour's balance as CSV in place of the summary. A positive remainder is a
  shortage.

## Planning again during the year
Keep the whole year's files, and name the first month that you can still trade:

    tmp/main example --from 2028-02

A product that delivers in an earlier month is neither bought nor sold, so this rules out January,
the first quarter and the year. Past trades count as usual, so `--sell` can still sell April out of
a year that you hold. The month table, its total, the mismatch line and `--hourly` cover just the
months from February on.

The earlier months still need all their hours and their limits. One that's outside its limits has no
row, but is still flagged on standard error and by exit code 1, as January is here.

## Selling
If the example's load falls from 50 MW to 15, it holds too much base. That shows as surplus, unless
you allow sales. These commands try it on a copy of the example:

    mkdir -p tmp/falling && cp example/*.csv tmp/falling
    python3 example/make_forecast.py 15 > tmp/falling/forecast.csv
    tmp/main tmp/falling --sell --min-gain 1000

The plan begins:

    Proposed orders
    Order             Lots      MW  Hours          MWh  EUR/MWh            EUR
    sell base 2028       4  -4.000  8,784  -35,136.000    80.90  -2,842,502.40
    buy peak 2028        2   2.000  3,120    6,240.000    90.80     566,592.00
    buy base 2028-Q4     3   3.000  2,209    6,627.000    91.20     604,382.40
    Total                                  -22,269.000           -1,671,528.00

Once you've made that sale, add `base,2028,-4` to purchases.csv. Existing and proposed amounts are
net, so a month's cover can be negative, and it's then UNDER.

`--sell` needs the bid column in prices.csv. A month's holding of base is the net MW of all the past
trades and proposed orders of base that deliver in it, and likewise for peak. No list leaves a
holding below zero, or lower than it was if it's below zero already. So June can be sold out of a
year that you hold, or out of a quarter that the same list buys, but base never covers a sale of
peak, nor peak one of base.

## The input folder
The folder holds six CSV files, each with a header.

| File | Columns | A row |
|-|-|-|
| forecast.csv | `date,hour,mw` | `2028-01-01,00:00,47.735` |
| clock-changes.csv | `date,from,to` | `2028-10-29,03:00,02:00` |
| blocks.csv | `block,days,hours,lot_mw` | `peak,Mon-Fri,08:00-20:00,1` |
| prices.csv | `block,period,eur_per_mwh,bid_eur_per_mwh` | `base,2028-Q1,92.10,91.60` |
| purchases.csv | `block,period,mw` | `peak,2028,2.5` |
| limits.csv | `period,min_percent,max_percent` | `2028-01,97,103` |

- The forecast lists every hour of one or more whole months, in order, by the local time at which it
  begins. So 02:00 is missing on the spring day, and comes twice on the autumn day.
- blocks.csv has one row for `base` and one for `peak`. Peak may have several ranges, as in
  `Mon-Wed Fri` and `07:00-10:00 17:00-20:00`.
- You pay `eur_per_mwh` to buy, and get `bid_eur_per_mwh` for selling. The bid column is optional.
  Either price may be empty, but not both, and a bid can't be above its buying price. Either may be
  negative, but zero is refused: leave the cell empty if there's no price. Every row is checked on
  every run, even without `--sell`.
- A product can be traded one way if it has that price and the forecast covers all of its months.
- Every month needs limits: its own, or else its quarter's, or else its year's. They bound existing
  plus proposed energy as a share of the forecast, and include both ends.
- Power is 0 to 1,000,000 MW, or down to -1,000,000 for a past sale in purchases.csv, with up to
  three decimals. Prices are within ±100,000, and limits are 0 to 1,000%, both with up to two.
- If semicolons separate a file's columns, its numbers have decimal commas.
- The sign of `mw` decides whether a past trade is a sale. If purchases.csv has a `side` column, each
  cell must be empty or agree: `buy` with zero or more, or `sell` with zero or less, whatever its
  capitals and the spaces around it.
- Other columns are ignored, and no other heading is checked. So `sell` under `direction` or `type`
  doesn't stop a positive power from counting as a purchase.
- Two stray quotes, such as ditto marks, would hide the rows between them. So a row or header that
  runs over several lines is refused if its cells hold enough of the file's separator for another
  row: one fewer than the header's columns, or more. This can refuse a real note too. Then take out
  its line breaks, or some of its commas or semicolons.

## What a plan leaves out
The summary ends by naming what was left out, since that may be a mistyped year. Each line is only
there if it has something to name, and none changes the plan, its speed or the exit code.

    Not considered, since their delivery has begun: base 2028, peak 2028-Q1.
    Not considered, since they deliver outside the forecast: base 2029.
    Purchases not counted, since they are outside the forecast: base 2082, peak 2027-Q4.
    Limits not used, since they are outside the forecast: 2082-Q1, 2027.
    No clock change is listed for: 2028-03, 2028-10.

A price is on the second line if any of its months has no forecast, or else on the first if `--from`
rules it out. A purchase or a limit is named if none of its months has a forecast.
A line has each name once, in its file's order. The last has each March and October of the forecast
that has no clock change dated in it, in calendar order. These lines also go to standard error,
before the flags, and with `--hourly` they go only there.

## How long it takes
The search is exact however large the load is, and its time grows with the square of the load in
lots. With all 34 products on offer, a year at 1,000 lots takes about 1 s, at 5,000 about 20 s, and
at 13,000 nearly three minutes and 30 MB. Fewer products are quicker.

The command warns once, on standard error, if the search may take minutes. That's an estimate, and a
search of a little over a minute can go unwarned.

If a row is flagged, `--keep-limits` searches again, and usually takes two to four times as long in
all. It can take much longer if it has to try meeting a lower limit with peak alone: 20 to 30 times
with three peak hours a day, and more with fewer, or with a lower limit far above your usual load.
It may have to when:
- some month stays flagged because it shares its products with months that need other amounts,
- the limits are so narrow, or so far from 100%, that they're hard to meet, or
- much mismatch is left that monthly orders would remove, as with a large `--min-gain`.

Both searches count towards the warning, so it may only come after the first.

`--sell` takes three to five times as long as planning your load or your holding from nothing,
whichever is larger, or about seven if some months hold it all and others nothing. At 5,000 lots it
takes about a minute and 30 MB. Memory can grow with the square too if base only has bids, peak has
most of the hours and the lots differ in size: 2,000 lots then took 240 MB.

## Known limits
- Doubled purchases, a file that's cut short, and a wrong clock-change date that the forecast shares
  can pass unnoticed. So can stray quotes, if the rows that they join also lack a cell.
- `--keep-limits` may meet a limit with surplus, such as more peak than you ever need.
- Tens of thousands of past trades are slow, with no warning. Net them by product first.
- Exit code 3 covers only standard output. Lines that are lost on standard error don't cause it.

## What's proved, and what's tested

The proofs begin with the rows that were read from your files, and mostly end with the figures that
are worked out from them. Reading those rows, writing those figures on the page, and that the plan
is the best one are only tested.

These things are proved, for every run that finishes:
- **Hours.** A month has each of its hours once and in order, apart from one that clock-changes.csv
  skips (never) or repeats (twice). A block delivers in exactly the hours of its period, and a peak
  block only in the peak ones.
- **The forecast.** One that's accepted is whole months that follow each other, with exactly those
  hours. Every row is used once, with its own hour and amount, and nothing is filled in.
- **The other files.** The plan's past trades, prices, bids, lot sizes, peak days and hours, and
  clock changes are those in the rows of their files, with none lost or added. No accepted bid is
  above its buying price, and no accepted price or bid is zero.
- **The balance.** In every hour, past trades plus the listed purchases, less the listed sales, plus
  the remainder equal the forecast. A month's totals are the sums of its hours, and a surplus never
  cancels a shortage.
- **Flags.** A month's limits are its own in limits.csv, or else its quarter's, or else its year's.
  Its row is marked UNDER exactly when it's below them, and OVER exactly when it's above. Such a
  month always gets a warning, and never exit code 0, even if it's before `--from` and has no row.
- **What was left out.** Standard error names each purchase and limit with no month in the forecast,
  each March and October of the forecast with no clock change, and each priced product within the
  forecast that `--from` rules out. That it gives the right reason is only tested.
- **`--from`.** A month that isn't in the forecast is refused. The forecast's first month rules
  nothing out, and gives the same orders and hourly balance as leaving the option out.
- **`--keep-limits`.** If the plan without it flags no row of its table, the orders are the same. If
  it flags one, they're the orders that the second search finds.
- **How far the search looks.** For a product that you can buy, it tries every number of lots up to
  a bound, and keeps the one that it scores best. However large the load, that bound is enough to
  cover more than half of the product's hours in each month, and with `--keep-limits` to reach each
  month's lower limit. With `--sell`, the bound for base allows for selling peak, and the other way
  round, and every whole lot that a month holds counts as sellable if a bid covers that month.
  The search's own working of each hour's need, and its scores, are only tested. So is the step in
  which `--keep-limits` then lowers the bound for peak, to leave out amounts that can't be best.
- **Orders.** An order's power is a whole number of lots, and negative for a sale. Its MWh are that
  power times its hours, and its cost is within half a cent of its price times its MWh. With
  `--sell`, its row begins with "sell" if its power is negative, and otherwise with "buy".
- **The output.** Once the input is accepted, the plan for that folder and those options is printed
  in full, or else the exit code is 3. The summary's tables have a row for each order and each
  month, and a month's row has its name, shortage and surplus. `--hourly` has a line for each hour.
  With `--from`, these are just the months and hours from that month on.

These things are checked on every run, which stops without a plan if a check fails:
- Each order has its product's lot size, hours and listed price (the bid, for a sale). Given that,
  it's proved that an order's MWh are what it delivers hour by hour, and that the orders' MWh add up
  to the months' proposed energy.
- No order delivers before `--from`, or in a month that has no forecast.
- No product is listed twice, and nothing is sold without `--sell`.
- No sale takes a holding below zero, or further below it.
- With `--keep-limits`, no month is further outside its limits than in the plan without the option.

These things are only tested:
- **That the plan is the best one,** with any mix of the options. This takes in that the scores are
  right, that nothing beyond the bounds is better, that a sale is tried all the way down to its
  bound, and that the chosen lots become the orders. Small markets are compared with trying every
  order list, and those of up to 100 lots with a plain search. Larger loads are only tested where the
  answer is known beforehand.
- **The shortcuts of `--keep-limits`.** It loses nothing by lowering its bound for peak, or by
  skipping its second search.
- **Reading the input.** This is finding a file in the folder, splitting it into rows, and reading
  the dates, periods, numbers and names in its cells. It's also only tested that valid input is
  accepted, that a `side` has to agree with its power, and that a stray quote hides no row of a file
  whose rows have all their cells.
- **Writing the output.** This is each order's printed product, lots, amounts and cost, the other
  cells of a month's row, every cell of `--hourly`, the total rows, the mismatch line, the warnings'
  words, and how numbers and tables look. It's also only tested that `--from` with the forecast's
  first month leaves the printed text as it was.
- **The rest about what was left out.** This is the line on prices outside the forecast, that the
  summary has the lines too, and that they have each name once, in order, and no others.
- **The warning of a long search.**

`stet prove --thorough` checks the proofs, and `stet test --thorough --scripts` runs the tests.
`slow/warning.py tmp/main` checks the warning against the clock, and takes 15 to 20 minutes. It allows
one minute with no warning, so it can fail on its market "short peak, beyond mending".
