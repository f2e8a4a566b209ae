# Notes

## Rules that must always hold
1. A block delivers in exactly its defined hours, including on days with 23 or 25 of them.
2. In every hour, past trades plus proposed purchases, less proposed sales, plus the remainder equal
   the forecast.
3. A month outside its coverage limits is always flagged, even before `--from`, and no other is.
4. I'm only told to trade whole lots, to buy what has a buying price, and to sell what has a bid.
5. No other allowed list follows my forecast more closely, unless I asked for something else first.
6. No order is needless: no shorter list does as well, and no list as short and as good is cheaper.
7. A forecast with a missing or an extra hour is refused, and never shifted or filled in.
8. I'm always told of a purchase or limit wholly outside my forecast, and of a March or October with
   no clock change.
9. `--keep-limits` never leaves a month further outside its limits than it would be without the
   option.
10. I'm never told to sell more base or peak than I'd hold in any month.
11. I'm never told to buy or sell a product that delivers before the month of `--from`, or in a
    month that I gave no forecast for.
12. `--from` with the forecast's first month gives the same answers as leaving the option out.
13. In a file whose rows have all their cells, a stray quote never hides a whole row in silence.

## Other rules
- A public holiday is a peak day if it falls on a peak weekday.
- A past trade needn't be whole lots, and counts in the months that have a forecast. A past sale
  counts on every run, even if it leaves a holding below zero.
- The months before `--from` are still part of the forecast, so a missing clock change in one is
  named, and a purchase or limit for one isn't "outside".
- Limits are compared with exact energy. A flagged month's percentage is rounded away from the limit
  that it breaks, and any other to the nearest.
- A month with no demand shows its cover as n/a, and is OVER if its net energy is positive and UNDER
  if that's negative.
- Each order's cost is rounded to the cent, with half a cent going away from zero, and the total
  adds up the rounded costs. Lists are compared by their exact cost, before any rounding.
- A second row for the same block definition, price, limit or clock change is refused.
- A header that has a needed column, the bid column or the purchases' `side` column twice is refused.
- A header of several lines is refused if one of its later lines is a valid row below its first,
  however few separators its cells hold. A lone CR between quotes counts as a line break.
- An input file that's a link leading out of the folder is refused.
