# Reviews

## 2027-01-08, at 8e545a1
One bug, in running time. No wrong order list, figure or flag was found.

### Bug: a price that's "not considered" turns an instant run into minutes
Take the example at 2,000 MW, with lots of 0.1 MW and just its base prices:

    mkdir tmp/slow && cp example/*.csv tmp/slow
    python3 example/make_forecast.py 2000 > tmp/slow/forecast.csv
    sed -i 's/,1$/,0.1/' tmp/slow/blocks.csv
    sed -i '/^peak/d' tmp/slow/prices.csv
    tmp/main tmp/slow

Then add one row to prices.csv, for a product that can't be traded:

| The row | Options | Without it | With it |
|-|-|-|-|
| `peak,2029,90.80,90.00` | none | 0.04 s | 134 s |
| `peak,2028,90.80,90.00` | `--from 2028-02` | 0.03 s | 42 s |

At the example's own 50 MW with lots of 0.001 MW, the first row turns under 0.1 s into a run that
had printed no plan when it was stopped after nine minutes.

**The right answer** is the same plan in about the same time, with the row named as not considered.
The same eight products are on offer either way, and README.md says that what's left out doesn't
change the plan. Next year's prices, and those that have begun, are ordinary rows of that file.

**What it did:** it warned "so many lots may take minutes or more. Is the forecast in MW, not kW?",
and took over a thousand times as long to print the very same orders and tables.

### For the owner to decide
These follow README.md and NOTES.md, but could hurt. Each was seen on the example.
1. **A purchase can be lost or misread with no warning.** Should any of these be named or refused?
   - With a note column, `peak,2028,2.5,"` and then `base,2028,15,"` (ditto marks) are one row by
     the rules of CSV. The plan buys those 15 MW again, for EUR 10.7 million.
   - A file that's cut short at a row's end or in its last number is accepted. `base,2028,15` cut
     to `base,2028,1` counts as 1 MW. The forecast's last number can be cut in the same way.
   - Rows that are pasted twice count twice, so the plan buys 126,167 MWh in place of 277,950.
   - A `side` column is ignored like any other, so `base,2028,5,sell` counts as a purchase.
2. **A past month keeps the exit code at 1** (the open question in NOTES.md). With limits of 85-115%,
   `--from 2028-02` flags no row of its table, yet exits with 1 for January. So for the rest of the
   year, the exit code can't tell a script of a new breach.
3. **A clock change on the wrong day passes in silence** if the forecast agrees with it, as with
   2028-03-12 and 2028-10-22. The months keep their numbers of hours, but the days between the wrong
   date and the right one are an hour out.

### What was tried
- 11,403 random folders against a separate exact model that looks beyond the search's bounds. They
  had 1 to 24 months, up to about a dozen lots of demand, unlike lots, odd peak hours, tied and
  negative prices, products with only a bid, past sales, months with no demand, and every mix of
  `--from`, `--sell`, `--keep-limits` and `--min-gain`. Every list was the best one. The costs,
  totals, flags, exit codes and lines on unused prices and purchases matched, as did `--hourly` in
  the fifth that ran it.
- Bad forms of `--from` and `--min-gain`, the first and last months, and planning again once the
  orders are in purchases.csv, which orders nothing.
- About 100 odd files: encodings, line ends, German numbers, quotes, extra columns, and files that
  were doubled, empty or cut short. Also links, `--hourly` fed back in, and a full or closed output.
- Amounts at the ends of their ranges, and all the products at 1,000 and 5,000 lots, which took
  no longer than README.md says. Only unreal sizes strain memory: peak alone at 1,000 MW in lots of
  0.001 with `--keep-limits` took 2 GB, and 3,000 past sales of 1,000,000 MW ran out of it.

## 2027-01-08, second review, at 7600abe
The code is the same, so all of the above is still open. One more bug, also in running time, and
again no wrong order list, figure or flag.

### Bug: with a short peak block, `--keep-limits` turns seconds into minutes
Take the example at 500 MW, with lots of 0.1 MW, an evening peak, and limits of 85-115%:

    mkdir tmp/evening && cp example/*.csv tmp/evening
    python3 example/make_forecast.py 500 > tmp/evening/forecast.csv
    sed -i 's/,1$/,0.1/; s/08:00-20:00/17:00-20:00/' tmp/evening/blocks.csv
    printf 'period,min_percent,max_percent\n2028,85,115\n' > tmp/evening/limits.csv
    tmp/main tmp/evening
    tmp/main tmp/evening --keep-limits

| Peak hours, Mon-Fri | Load | Without the option | With it |
|-|-|-|-|
| 08:00-20:00, for comparison | 500 MW | 7 s | 24 s |
| 17:00-20:00 | 500 MW | 5 s | 88 s |
| 18:00-19:00 | 300 MW | 2 s | 100 s |

**The right answer** is the same plan within seconds. In each row, the plan without the option
already has every month within its limits. README.md says that `--keep-limits` "takes about four
times as long", and makes no exception for the peak hours.

**What it did:** it warned of "minutes or more", and took 16 and over 50 times as long to print the
very same output. With the usual twelve peak hours, the time is as README.md says.

### For the owner to decide
These follow README.md and NOTES.md, but could hurt. The numbers go on from the first review's.

4. **`--sell` will pay any amount to save one order.** Take the example's prices, a flat forecast of
   50 MW, and `base,2028-Q1,50` as the only purchase. The plan buys the other three quarters for
   EUR 25.8 million. With `--sell`, it buys the year and sells Q1, which is one order fewer. It still
   does if Q1's bid is 0, as someone might write for "no bid". It then gives away 109,150 MWh, and
   costs EUR 35.8 million for the same mismatch, with no warning. Should cost come before the number
   of orders? Should a price of exactly 0 be named?
5. **`--keep-limits` can clear a flag with power that nobody needs.** Remove `base,2028-Q3` from the
   example's prices, and add `--from 2028-07 --keep-limits`. It buys 69 MW of peak for Q3 in place of
   34, and so holds 86.5 MW when the load is never above 62. July shows 99.62% and no flag, though
   it's 9,739 MWh short and has 9,627 MWh of surplus. Should a limit be met in this way?
6. **A very long purchases.csv is slow, with no warning.** Over a forecast of four years, 20,000
   trades took 14 s and 50,000 took 40 s, or 87 s with `--keep-limits`. Netted into 136 rows, the
   same trades gave the same output in 0.2 s. If a real book can be that long, this is a bug too.
7. **The lines on what was left out can be lost with exit code 0.** With `--hourly` they go only to
   standard error. If that's full or closed and no month is flagged, a purchase mistyped as 2082 goes
   unreported, and the exit code isn't 3. Should it be?

### What was tried
- Loads beyond the first review's dozen lots: 2,857 random folders of one to four years and 30 to 250
  lots, against a separate exact model that looks beyond the search's bounds. Each ran with and
  without `--keep-limits`, and with a mix of `--sell`, `--from` and `--min-gain`. They had solar,
  night-time and spiky loads, unlike lots, six kinds of peak block and past sales. Every list was the
  best one, and every exit code was right.
- Whether the warning comes in time: 195 random markets, each within a fifth of the load at which it
  warns, or at 6,000 MW. None took over 23 s or 181 MB. Also a forecast of 30 years.
- About 90 odd cells and headers, such as `1e1`, `(15)`, `#N/A`, thousands separators, comment rows
  and lone CRs. Each was read rightly or refused, and line numbers hold after cells of several lines.
- Repeated and misspelt options, odd folder names, a folder inside another or behind a link, links
  within the folder, a pipe in place of a file, and another locale and time zone.
- Replacing the files during a search, which changes nothing, and stopping one by a signal, which
  prints no plan and never exits with 0 or 1.
