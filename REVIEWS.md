# Reviews

## 2027-01-08, at 8e545a1
One bug, in running time. No wrong order list, figure or flag was found.

### Bug: a price that's "not considered" turns an instant run into minutes
Take the example at 2,000 MW, with lots of 0.1 MW and just its base prices:

    mkdir tmp/slow && cp example/*.csv tmp/slow
    python3 example/make_forecast.py 2000 > tmp/slow/forecast.csv
    sed -i 's/,1$/,0.1/' tmp/slow/blocks.csv
    sed -i '/^peak/d' tmp/slow/prices.csv
    tmp/main tmp/slow

Then add one row to prices.csv, for a product that can't be traded:

| The row | Options | Without it | With it |
|-|-|-|-|
| `peak,2029,90.80,90.00` | none | 0.04 s | 134 s |
| `peak,2028,90.80,90.00` | `--from 2028-02` | 0.03 s | 42 s |

At the example's own 50 MW with lots of 0.001 MW, the first row turns under 0.1 s into a run that
had printed no plan when it was stopped after nine minutes.

**The right answer** is the same plan in about the same time, with the row named as not considered.
The same eight products are on offer either way, and README.md says that what's left out doesn't
change the plan. Next year's prices, and those that have begun, are ordinary rows of that file.

**What it did:** it warned "so many lots may take minutes or more. Is the forecast in MW, not kW?",
and took over a thousand times as long to print the very same orders and tables.

### For the owner to decide
These follow README.md and NOTES.md, but could hurt. Each was seen on the example.
1. **A purchase can be lost or misread with no warning.** Should any of these be named or refused?
   - With a note column, `peak,2028,2.5,"` and then `base,2028,15,"` (ditto marks) are one row by
     the rules of CSV. The plan buys those 15 MW again, for EUR 10.7 million.
   - A file that's cut short at a row's end or in its last number is accepted. `base,2028,15` cut
     to `base,2028,1` counts as 1 MW. The forecast's last number can be cut in the same way.
   - Rows that are pasted twice count twice, so the plan buys 126,167 MWh in place of 277,950.
   - A `side` column is ignored like any other, so `base,2028,5,sell` counts as a purchase.
2. **A past month keeps the exit code at 1** (the open question in NOTES.md). With limits of 85-115%,
   `--from 2028-02` flags no row of its table, yet exits with 1 for January. So for the rest of the
   year, the exit code can't tell a script of a new breach.
3. **A clock change on the wrong day passes in silence** if the forecast agrees with it, as with
   2028-03-12 and 2028-10-22. The months keep their numbers of hours, but the days between the wrong
   date and the right one are an hour out.

### What was tried
- 11,403 random folders against a separate exact model that looks beyond the search's bounds. They
  had 1 to 24 months, up to about a dozen lots of demand, unlike lots, odd peak hours, tied and
  negative prices, products with only a bid, past sales, months with no demand, and every mix of
  `--from`, `--sell`, `--keep-limits` and `--min-gain`. Every list was the best one. The costs,
  totals, flags, exit codes and lines on unused prices and purchases matched, as did `--hourly` in
  the fifth that ran it.
- Bad forms of `--from` and `--min-gain`, the first and last months, and planning again once the
  orders are in purchases.csv, which orders nothing.
- About 100 odd files: encodings, line ends, German numbers, quotes, extra columns, and files that
  were doubled, empty or cut short. Also links, `--hourly` fed back in, and a full or closed output.
- Amounts at the ends of their ranges, and all the products at 1,000 and 5,000 lots, which took
  no longer than README.md says. Only unreal sizes strain memory: peak alone at 1,000 MW in lots of
  0.001 with `--keep-limits` took 2 GB, and 3,000 past sales of 1,000,000 MW ran out of it.
