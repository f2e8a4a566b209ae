# Notes

## Open questions for the owner
- Should a note be refused if one of its later lines reads as a whole row, however few separators it
  holds? Your count catches every stray quote in a file whose rows have all their cells. But under
  `block,period,mw,note,ref`, the short row `peak,2028,2.5,"` still swallows `base,2028,15,",x`.
  That's one note with three commas, which you asked to have accepted, so it's a gap in rule 13.

## Rules that must always hold
1. A block delivers in exactly its defined hours, including on days with 23 or 25 of them.
2. In every hour, past trades plus proposed purchases, less proposed sales, plus the remainder equal
   the forecast.
3. A month outside its coverage limits is always flagged, even before `--from`, and no other is.
4. I'm only told to trade whole lots, to buy only what has a buying price, and never to trade power
   for a month that I gave no forecast for.
5. No other allowed list follows my forecast more closely, unless I asked for something else first.
6. No order is needless: no shorter list does as well, and no list as short and as good is cheaper.
7. A forecast with a missing or an extra hour is refused, and never shifted or filled in.
8. I'm always told of a purchase or limit wholly outside my forecast, and of a March or October with
   no clock change.
9. `--keep-limits` never leaves a month further outside its limits than it would be without the
   option.
10. I'm never told to sell more base or peak than I'd hold in any month, or anything that has no bid.
11. I'm never told to buy or sell a product that delivers before the month of `--from`.
12. `--from` with the forecast's first month gives the same answers as leaving the option out.
13. A stray quote never hides a whole row of my files in silence.

## Other rules
- Mismatch is each hour's shortage or surplus, added up in MWh. The two weigh the same, and don't
  cancel each other.
- Coverage limits only flag a month, unless `--keep-limits` is given.
- An order that gains very little is still proposed, unless `--min-gain` forbids it.
- The plan only sells with `--sell`. Without it, what's already overbought shows as surplus.
- A list has each product at most once, bought or sold.
- A negative purchase is a past sale, and counts on every run, even if it leaves a holding below zero.
- The months before `--from` are still part of the forecast. They need all their hours and their
  limits, a missing clock change in one is named, and a purchase or limit for one isn't "outside".
- A public holiday is a peak day if it falls on a peak weekday.
- The search is exact however large the load, and however long that takes.
- A long search is warned of once. With `--keep-limits` both searches count, so the warning may only
  come once the first has shown that a second is needed.
- An existing purchase needn't be whole lots. It counts in the months that have a forecast.
- Limits are compared with exact energy. A flagged month's percentage is rounded away from the limit
  that it breaks, and any other to the nearest.
- A month with no demand shows its cover as n/a, and is OVER if its net energy is positive and UNDER
  if that's negative.
- Each order's cost is rounded to the cent, with half a cent going away from zero, and the total
  adds up the rounded costs. Lists are compared by their exact cost, before any rounding.
- A second row for the same block definition, price, limit or clock change is refused.
- A price row with neither price, or with a bid above its buying price, is refused on every run.
- A header that has a needed column, the bid column or the purchases' `side` column twice is refused.
- A header of several lines is refused if one of its later lines is a valid row below its first,
  however few separators its cells hold. A lone CR between quotes counts as a line break.
- An input file that's a link leading out of the folder is refused.
