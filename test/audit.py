#!/usr/bin/env python3
"""Runs the built program on the example, and works out its figures again from its order list."""
import csv
import datetime
import os
import pathlib
import shutil
import subprocess
import sys
from decimal import Decimal

EXAMPLE = pathlib.Path(__file__).resolve().parent.parent / "example"


def read(name):
    with open(f"in/{name}.csv") as file:
        return list(csv.reader(file))[1:]


def number(text):
    return Decimal(text.replace(",", ""))


def periods_around(date):
    return [f"{date:%Y-%m}", f"{date.year}-Q{(date.month + 2) // 3}", f"{date.year}"]


def delivered(blocks, date, hour):
    shapes = ["base", "peak"] if date.weekday() < 5 and "08:00" <= hour < "20:00" else ["base"]
    periods = periods_around(date)
    return sum(number(mw) for shape, period, mw in blocks if shape in shapes and period in periods)


def run(*options):
    return subprocess.run([os.environ["PROGRAM"], "in", *options], capture_output=True, text=True)


def audit(usual_mw, *options):
    """Returns the months that are flagged."""
    shutil.copytree(EXAMPLE, "in", dirs_exist_ok=True)
    with open("in/forecast.csv", "w") as file:
        subprocess.run([sys.executable, "in/make_forecast.py", usual_mw], stdout=file, check=True)

    summary = run(*options)
    lines = [line.split() for line in summary.stdout.splitlines() if line]
    orders = [(words[0], words[1], words[3]) for words in lines if words[0] in ("base", "peak")]
    hourly = list(csv.reader(run("--hourly", *options).stdout.splitlines()))[1:]
    assert [row[:3] for row in hourly] == read("forecast")

    purchases, months = read("purchases"), {}
    for day, hour, *amounts in hourly:
        date = datetime.date.fromisoformat(day)
        forecast, existing, proposed, remainder = map(Decimal, amounts)
        assert existing == delivered(purchases, date, hour), (day, hour)
        assert proposed == delivered(orders, date, hour), (day, hour)
        assert existing + proposed + remainder == forecast, (day, hour)
        row = (forecast, existing, proposed, max(remainder, 0), max(-remainder, 0))
        months.setdefault(date.replace(day=1), []).append(row)

    limits = {period: (number(low), number(high)) for period, low, high in read("limits")}
    flagged = []
    for month, rows in months.items():
        totals = [sum(column) for column in zip(*rows)]
        [printed] = [words for words in lines if words[0] == f"{month:%Y-%m}"]
        assert [number(cell) for cell in printed[1:6]] == totals, printed
        low, high = next(limits[period] for period in periods_around(month) if period in limits)
        cover = 100 * (totals[1] + totals[2]) / totals[0]
        flag = ["UNDER"] if cover < low else ["OVER"] if cover > high else []
        assert printed[8:] == flag, printed
        if flag:
            flagged.append(printed[0])

    assert summary.returncode == (1 if flagged else 0)
    assert [line.split()[1] for line in summary.stderr.splitlines()] == flagged
    return flagged


assert audit("50") == ["2028-01", "2028-04"]
assert audit("2000") == ["2028-01", "2028-04"]
assert audit("50", "--keep-limits") == []
