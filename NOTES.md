# Notes

## Open questions for the owner
- **Do coverage limits bind the plan, or only flag it?** The spec asks for the least mismatch, and
  for a flag. So by default limits only flag, and `--keep-limits` puts them before mismatch.
- **When is a trade needless?** Here, when a plan with fewer orders leaves no more mismatch. So an
  order that gains very little is still proposed, unless `--min-gain` asks for more.
- **May the plan sell?** The spec only speaks of buying, so it never sells, and an existing purchase
  can't be negative. What's already overbought shows as surplus.
- **Are public holidays peak days?** Here they are, if they fall on a peak weekday, as for German
  power futures.

## Rules that must always hold
1. A block delivers in exactly its defined hours, including on days with 23 or 25 of them.
2. In every hour, existing purchases plus proposed trades plus the remainder equal the forecast.
3. A month outside its coverage limits is always flagged, and no other month is.
4. I'm only told to buy whole lots, of products that have a price, and never power for a month that
   I gave no forecast for.
5. No other order list follows my forecast more closely, unless I asked for something else first.
6. No order is needless: no shorter list does as well, and no list as short and as good is cheaper.
7. A forecast with a missing or an extra hour is refused, and never shifted or filled in.

## Other rules
- Mismatch is each hour's shortage or surplus, added up in MWh. The two weigh the same, and don't
  cancel each other.
- An existing purchase needn't be whole lots. It counts in the months that have a forecast, and one
  that's wholly outside them is ignored.
- Limits are compared with exact energy. A flagged month's percentage is rounded away from the limit
  that it breaks, and any other to the nearest.
- A month with no demand shows its cover as n/a, and is flagged if anything is bought for it.
- Each order's cost is rounded to the cent, with half a cent going away from zero, and the total
  adds up the rounded costs. Lists are compared by their exact cost, before any rounding.
- A second row for the same block definition, price, limit or clock change is refused.
- A header that has a needed column twice is refused.
- The clock changes are taken as given. If both they and the forecast leave one out, that day has 24
  hours.
