#!/usr/bin/env python3
"""Runs the built program on whole years, and works out each figure again from the lots."""
import csv
import datetime
import os
import pathlib
import shutil
import subprocess
import sys
from decimal import ROUND_CEILING, ROUND_FLOOR, ROUND_HALF_UP, Decimal

EXAMPLE = pathlib.Path(__file__).resolve().parent.parent / "example"
WEEKDAYS = ["Mon", "Tue", "Wed", "Thu", "Fri", "Sat", "Sun"]
CENT = Decimal("0.01")


def read(name):
    with open(f"in/{name}.csv") as file:
        return list(csv.reader(file))[1:]


def write(name, *lines):
    pathlib.Path(f"in/{name}.csv").write_text("\n".join(lines) + "\n")


def number(text):
    return Decimal(text.replace(",", ""))


def periods_around(date):
    return [f"{date:%Y-%m}", f"{date.year}-Q{(date.month + 2) // 3}", f"{date.year}"]


def limits_of(month):
    limits = {period: (low, high) for period, low, high in read("limits")}
    periods = periods_around(datetime.date.fromisoformat(f"{month}-01"))
    return next(limits[period] for period in periods if period in limits)


def products_by_hour():
    """Lists the products that deliver in each hour of the forecast."""
    [(days, hours)] = [(days, hours) for shape, days, hours, _ in read("blocks") if shape == "peak"]
    first, last = map(WEEKDAYS.index, days.split("-"))
    start, end = hours.split("-")
    products = []
    for day, hour, _ in read("forecast"):
        date = datetime.date.fromisoformat(day)
        is_peak = first <= date.weekday() <= last and start <= hour < end
        shapes = ["base", "peak"] if is_peak else ["base"]
        products.append({(shape, period) for shape in shapes for period in periods_around(date)})
    return products


def delivered(blocks, products):
    return sum(number(mw) for shape, period, mw in blocks if (shape, period) in products)


def run(*options):
    return subprocess.run([os.environ["PROGRAM"], "in", *options], capture_output=True, text=True)


def audit_orders(rows, total, by_hour):
    lot_sizes = {shape: number(lot) for shape, _, _, lot in read("blocks")}
    prices = {}
    for shape, period, ask, bid in read("prices"):
        prices["buy", shape, period], prices["sell", shape, period] = ask, bid
    energies, costs = [], []
    for side, shape, period, lots, *printed in rows:
        assert int(lots.replace(",", "")) >= 1
        mw = {"buy": 1, "sell": -1}[side] * number(lots) * lot_sizes[shape]
        price = number(prices[side, shape, period])
        hours = sum((shape, period) in products for products in by_hour)
        cost = (mw * hours * price).quantize(CENT, ROUND_HALF_UP)
        assert list(map(number, printed)) == [mw, hours, mw * hours, price, cost], (shape, period)
        energies.append(mw * hours)
        costs.append(cost)

    assert list(map(number, total[1:])) == [sum(energies), sum(costs)], total


def audit_holdings(orders, by_hour):
    purchases = read("purchases")
    for products in by_hour:
        for shape in ["base", "peak"]:
            own = {product for product in products if product[0] == shape}
            before = delivered(purchases, own)
            assert before + delivered(orders, own) >= min(before, 0), own


def earlier_breaches(start, orders, by_hour):
    """Returns the months before `start` that are outside their limits."""
    purchases, months = read("purchases"), {}
    for (day, _, mw), products in zip(read("forecast"), by_hour):
        if day < start:
            assert not any((shape, period) in products for shape, period, _ in orders), day
            months.setdefault(day[:7], []).append((number(mw), delivered(purchases, products)))

    flagged = []
    for month, hours in months.items():
        forecast, existing = map(sum, zip(*hours))
        low, high = map(number, limits_of(month))
        if not low * forecast <= 100 * existing <= high * forecast:
            flagged.append(month)
    return flagged


def audit_hours(hourly, start, orders, by_hour):
    """Returns each month's hours, as forecast, existing, proposed, shortage and surplus."""
    assert [row[:3] for row in hourly] == [row for row in read("forecast") if row[0] >= start]
    purchases, months = read("purchases"), {}
    for (day, hour, *amounts), products in zip(hourly, by_hour[-len(hourly) :]):
        forecast, existing, proposed, remainder = map(Decimal, amounts)
        assert existing == delivered(purchases, products), (day, hour)
        assert proposed == delivered(orders, products), (day, hour)
        assert existing + proposed + remainder == forecast, (day, hour)
        row = (forecast, existing, proposed, max(remainder, 0), max(-remainder, 0))
        months.setdefault(day[:7], []).append(row)
    return months


def audit_months(rows, months):
    """Returns the months that are flagged."""
    assert [printed[0] for printed in rows] == list(months)
    flagged = []
    for printed, (month, hours) in zip(rows, months.items()):
        totals = [sum(column) for column in zip(*hours)]
        assert [number(cell) for cell in printed[1:6]] == totals, printed
        low, high = limits_of(month)
        cover = 100 * (totals[1] + totals[2]) / totals[0]
        flag, rounding = [], ROUND_HALF_UP
        if cover < number(low):
            flag, rounding = ["UNDER"], ROUND_FLOOR
        if cover > number(high):
            flag, rounding = ["OVER"], ROUND_CEILING
        shown = cover.quantize(CENT, rounding)
        assert printed[6:] == [f"{shown}%", f"{low}-{high}%", *flag], printed
        if flag:
            flagged.append(month)
    return flagged


def audit(*options):
    """Returns the months that are flagged."""
    summary = run(*options)
    order_table, month_table, footer = [
        [line.split() for line in part.splitlines()] for part in summary.stdout.split("\n\n")
    ]
    by_hour = products_by_hour()
    rows = [words if "--sell" in options else ["buy", *words] for words in order_table[2:-1]]
    audit_orders(rows, order_table[-1], by_hour)

    orders = [(shape, period, mw) for _, shape, period, _, mw, *_ in rows]
    audit_holdings(orders, by_hour)
    hourly = list(csv.reader(run("--hourly", *options).stdout.splitlines()))[1:]
    start = options[options.index("--from") + 1] if "--from" in options else ""
    months = audit_hours(hourly, start, orders, by_hour)
    flagged = earlier_breaches(start, orders, by_hour) + audit_months(month_table[2:-1], months)

    hours = [hour for month in months.values() for hour in month]
    totals = [sum(column) for column in zip(*hours)]
    assert list(map(number, month_table[-1][1:])) == totals
    assert number(footer[0][1]) == sum(abs(forecast - existing) for forecast, existing, *_ in hours)
    assert number(footer[0][4]) == totals[3] + totals[4]

    assert summary.returncode == (1 if flagged else 0)
    notices = [["powerplan:", *words] for words in footer[1:]]
    errors = [line.split() for line in summary.stderr.splitlines()]
    assert errors[: len(notices)] == notices
    assert [words[1] for words in errors[len(notices) :]] == flagged
    return flagged


def use_example(usual_mw):
    shutil.copytree(EXAMPLE, "in", dirs_exist_ok=True)
    with open("in/forecast.csv", "w") as file:
        subprocess.run([sys.executable, "in/make_forecast.py", usual_mw], stdout=file, check=True)


def use_odd_market():
    """Has the months around 2028, lots that aren't 1 MW, and a peak over the clock changes."""
    use_example("50")
    hours = [(day, hour) for day in range(1, 32) for hour in range(24)]
    before, after = [
        [f"{month}-{day:02},{hour:02}:00,{40 + hour % 7}.125" for day, hour in hours]
        for month in ["2027-12", "2029-01"]
    ]
    write("forecast", "date,hour,mw", *before, *map(",".join, read("forecast")), *after)
    blocks = ["peak,Wed-Sun,02:00-17:00,0.125", "base,Mon-Sun,00:00-24:00,0.7"]
    write("blocks", "block,days,hours,lot_mw", *blocks)
    more_prices = ["base,2027-12,-3.33,", "peak,2027-12,-0.01,", "base,2029-01,77.77,", "base,2029,1,"]
    header = "block,period,eur_per_mwh,bid_eur_per_mwh"
    write("prices", header, *map(",".join, read("prices")), *more_prices)
    write("purchases", "block,period,mw", "base,2027,3", "peak,2028-10,1.5", "peak,2028-10,1.5")
    limits = ["2028-02,110,120", "2028,80,120", "2028-Q1,50,80.5", "2027-Q4,0,1000", "2029,95,105"]
    write("limits", "period,min_percent,max_percent", *limits)


def use_fallen_demand():
    """Places the example's orders, and then lowers its demand by a fifth."""
    use_example("50")
    rows = [line.split() for line in run().stdout.splitlines() if line[:4] in ["base", "peak"]]
    placed = [(shape, period, mw) for shape, period, _, mw, *_ in rows]
    use_example("40")
    write("purchases", "block,period,mw", *map(",".join, read("purchases") + placed))


use_example("50")
assert audit() == ["2028-01", "2028-04"]
assert audit("--keep-limits") == []
assert audit("--from", "2028-03", "--keep-limits") == ["2028-01", "2028-02"]
use_example("2000")
assert audit() == ["2028-01", "2028-04"]
use_odd_market()
assert audit() == ["2028-01", "2028-02", "2028-03"]
assert audit("--keep-limits") == []
assert audit("--sell") == ["2028-01", "2028-02", "2028-03"]
assert audit("--sell", "--keep-limits") == []
assert audit("--from", "2028-01", "--keep-limits") == []
use_fallen_demand()
assert run().stdout.count("OVER") == 12
audit("--sell")
assert audit("--sell", "--keep-limits", "--from", "2028-02") == ["2028-01"]
mismatch = run("--sell").stdout.splitlines()[-1].split()
assert [round(number(mismatch[at])) for at in (1, 4)] == [82_352, 28_257], mismatch
