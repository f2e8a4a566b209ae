#!/usr/bin/env python3
"""Compares the built program's plans with a model, for loads too large for the tests in src/."""
import calendar
import collections
import functools
import os
import pathlib
import random
import subprocess
import sys

# Power is in kW, and prices are in cents. A rank is the holdings that are oversold, the months that
# --keep-limits made worse, flagged months, mismatch, orders and cost. Negative lots are sold.
SHAPES = ["base", "peak"]
QUARTERS = {
    f"2028-Q{quarter + 1}": [f"2028-{3 * quarter + month:02}" for month in (1, 2, 3)]
    for quarter in range(4)
}
PARTS = {"2028": list(QUARTERS), **QUARTERS}


def months_in(period):
    if period not in PARTS:
        return [period]
    return [month for part in PARTS[period] for month in months_in(part)]


def lots_in(month, ordered):
    held = dict.fromkeys(SHAPES, 0)
    for (shape, period), lots in ordered.items():
        held[shape] += lots * (month in months_in(period))
    return held["base"], held["peak"]


def plus(*ranks):
    return tuple(map(sum, zip(*ranks)))


def write(name, *lines):
    pathlib.Path(f"in/{name}.csv").write_text("\n".join(lines) + "\n")


def hours_of(month):
    number = int(month[5:])
    for day in range(1, calendar.monthrange(2028, number)[1] + 1):
        for hour in range(24):
            is_peak = calendar.weekday(2028, number, day) < 5 and 8 <= hour < 20
            times = {(3, 26, 2): 0, (10, 29, 2): 2}.get((number, day, hour), 1)
            yield from [(f"{month}-{day:02},{hour:02}:00", is_peak)] * times


class Case:
    def __init__(self, seed, top_mw, keep_limits, sell=False):
        rng = random.Random(seed)
        self.keep_limits, self.min_gain_mwh = keep_limits, [0, 0, 50, 2000][seed % 4]
        self.lot = dict(zip(SHAPES, rng.choice([(1000, 1000), (1000, 2500), (1300, 1000)])))
        self.existing = dict.fromkeys(months_in("2028"), (rng.randrange(100 * top_mw), 0))

        # No lower limit is above 100%, and peak has over 30% of each month's hours.
        self.most = {
            "base": 1000 * top_mw // self.lot["base"] + 2,
            "peak": (3400 if keep_limits else 1000) * top_mw // self.lot["peak"] + 2,
        }

        share = rng.choice([0.3, 0.6, 1])
        self.prices = {
            (shape, period): rng.choice([-500, 7000, 8000, 8001])
            for shape in SHAPES
            for period in [*PARTS, *months_in("2028")]
            if rng.random() < share
        }

        self.rows, self.demand, self.limits = [], {}, {}
        for month in months_in("2028"):
            self.limits[month] = rng.choice([(90, 110), (99, 101), (100, 120), (50, 85)])
            self.demand[month] = collections.Counter()
            levels = {
                is_peak: [rng.randrange(low * top_mw, high * top_mw) for _ in range(9)]
                for is_peak, low, high in [(False, 300, 800), (True, 500, 1000)]
            }
            for name, is_peak in hours_of(month):
                kw = rng.choice(levels[is_peak])
                self.demand[month][is_peak, kw] += 1
                self.rows.append(f"{name},{kw / 1000}")

        self.sell, self.bids, self.most_sold = sell, {}, 0
        if sell:
            self.add_sales(rng, top_mw)

    def add_sales(self, rng, top_mw):
        """Gives most products a bid, and each month holdings from -2 MW up to the top demand."""
        for product, price in list(self.prices.items()):
            if rng.random() < 0.7:
                self.bids[product] = price - rng.choice([0, 1, 900])
                if rng.random() < 0.4:
                    del self.prices[product]
        for month in self.existing:
            self.existing[month] = [rng.randrange(-2000, 1000 * top_mw) for _ in SHAPES]
        self.most_sold = top_mw + 1
        self.most = {shape: lots + 10 for shape, lots in self.most.items()}

    def planned_lots(self, keep_limits):
        os.makedirs("in", exist_ok=True)
        write("forecast", "date,hour,mw", *self.rows)
        write("clock-changes", "date,from,to", "2028-03-26,02:00,03:00", "2028-10-29,03:00,02:00")
        base = f"base,Mon-Sun,00:00-24:00,{self.lot['base'] / 1000}"
        peak = f"peak,Mon-Fri,08:00-20:00,{self.lot['peak'] / 1000}"
        write("blocks", "block,days,hours,lot_mw", base, peak)
        sides = [self.prices, self.bids]
        prices = [
            [*product, *(str(side[product] / 100) if product in side else "" for side in sides)]
            for product in self.prices | self.bids
        ]
        write("prices", "block,period,eur_per_mwh,bid_eur_per_mwh", *map(",".join, prices))
        purchases = [
            f"{shape},{month},{kw / 1000}"
            for month, held in self.existing.items()
            for shape, kw in zip(SHAPES, held)
        ]
        write("purchases", "block,period,mw", *purchases)
        limits = [f"{month},{low},{high}" for month, (low, high) in self.limits.items()]
        write("limits", "period,min_percent,max_percent", *limits)

        options = ["--min-gain", str(self.min_gain_mwh)] + ["--keep-limits"] * keep_limits
        options += ["--sell"] * self.sell
        run = subprocess.run([os.environ["PROGRAM"], "in", *options], capture_output=True, text=True)
        assert run.returncode in (0, 1), run.stderr
        lines = run.stdout.split("\n\n")[0].splitlines()[2:-1]
        rows = [line.split() if self.sell else ["buy", *line.split()] for line in lines]
        return {
            (shape, period): {"buy": 1, "sell": -1}[side] * int(lots.replace(",", ""))
            for side, shape, period, lots, *_ in rows
        }

    def holdings(self, month, base, peak):
        held_base, held_peak = self.existing[month]
        return held_base + base * self.lot["base"], held_peak + peak * self.lot["peak"]

    def mismatch_and_distance(self, month, base, peak):
        mismatch = bought = forecast = 0
        base_kw, peak_kw = self.holdings(month, base, peak)
        for (is_peak, kw), hours in self.demand[month].items():
            supply = base_kw + is_peak * peak_kw
            mismatch += abs(kw - supply) * hours
            bought += supply * hours
            forecast += kw * hours
        low, high = self.limits[month]
        return mismatch, max(low * forecast - 100 * bought, 100 * bought - high * forecast, 0)

    @functools.cached_property
    def closest_distances(self):
        closest = self.planned_lots(keep_limits=False)
        return {
            month: self.mismatch_and_distance(month, *lots_in(month, closest))[1]
            for month in months_in("2028")
        }

    def fit(self, month, base, peak):
        mismatch, distance = self.mismatch_and_distance(month, base, peak)
        changes = zip(self.existing[month], self.holdings(month, base, peak))
        oversold = sum(after < 0 and after < before for before, after in changes)
        if not self.keep_limits:
            return (oversold, 0, 0, mismatch, 0, 0)
        is_worse = distance > self.closest_distances[month]
        return (oversold, int(is_worse), int(distance > 0), mismatch, 0, 0)

    @functools.cache
    def lot_cost(self, shape, period, is_sale):
        hours = sum(
            count
            for month in months_in(period)
            for (is_peak, _), count in self.demand[month].items()
            if is_peak or shape == "base"
        )
        return self.lot[shape] * hours * (self.bids if is_sale else self.prices)[shape, period]

    def order(self, shape, period, lots):
        return (0, 0, 0, 1000 * self.min_gain_mwh, 1, lots * self.lot_cost(shape, period, lots < 0))

    def rank_of(self, ordered):
        ranks = [self.order(*product, lots) for product, lots in ordered.items()]
        ranks += [self.fit(month, *lots_in(month, ordered)) for month in months_in("2028")]
        return plus(*ranks)

    def with_order(self, ranks, shape, period):
        """Takes the rank for each holding, and lets one more order lead to any other."""
        best, upward = list(ranks), range(len(ranks))
        for prices, holdings in [(self.prices, upward[::-1]), (self.bids, upward)]:
            if (shape, period) not in prices:
                continue
            target = holdings[0]
            for nearest, held in zip(holdings, holdings[1:]):
                reached, target = min(
                    (plus(ranks[to], self.order(shape, period, to - held)), to)
                    for to in (target, nearest)
                )
                best[held] = min(best[held], reached)
        return best

    def best_ranks(self, period):
        """Returns a period's best rank for each number of base and peak lots held around it."""
        bases, peaks = (range(self.most_sold + self.most[shape] + 1) for shape in SHAPES)
        if period in PARTS:
            parts = [self.best_ranks(part) for part in PARTS[period]]
            table = [[plus(*(part[b][p] for part in parts)) for p in peaks] for b in bases]
        else:
            sold = self.most_sold
            table = [[self.fit(period, b - sold, p - sold) for p in peaks] for b in bases]
        table = [self.with_order(row, "peak", period) for row in table]
        return list(zip(*(self.with_order(column, "base", period) for column in zip(*table))))


def check(seed, top_mw, keep_limits, sell=False):
    case = Case(seed, top_mw, keep_limits, sell)
    ours = case.rank_of(case.planned_lots(keep_limits))
    best = case.best_ranks("2028")[case.most_sold][case.most_sold]
    assert ours == best, (seed, top_mw, keep_limits, sell, ours, best)


def check_exact_fit():
    """Demands just what twelve large orders deliver, so that no other list fits as well."""
    periods = ["2028", "2028-Q1", "2028-Q2", "2028-Q3", "2028-02", "2028-03"]
    products = [(shape, period) for period in periods for shape in SHAPES]
    wanted = {product: 1101 + 7 * at for at, product in enumerate(products)}
    case = Case(0, top_mw=1, keep_limits=False)
    case.lot, case.existing = dict.fromkeys(SHAPES, 1000), dict.fromkeys(case.existing, (0, 0))
    case.prices, case.rows = dict.fromkeys(products, 8000), []
    for month in months_in("2028"):
        base, peak = lots_in(month, wanted)
        case.rows += [f"{name},{base + is_peak * peak}" for name, is_peak in hours_of(month)]
    ours = case.planned_lots(keep_limits=False)
    assert ours == wanted, ours


check_exact_fit()

# An argument sets how many cases of each kind there are.
for seed in range(int(sys.argv[1]) if len(sys.argv) > 1 else 4):
    check(seed, top_mw=100, keep_limits=False)
    check(seed, top_mw=50, keep_limits=True)
    check(seed, top_mw=40, keep_limits=False, sell=True)
    check(seed, top_mw=25, keep_limits=True, sell=True)
