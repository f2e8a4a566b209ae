#!/usr/bin/env python3
"""Raises the load in several markets until the program warns, and times each run before that.

It takes 15 to 20 minutes. Run it as `slow/warning.py tmp/main` after changing the search.
"short peak, beyond mending" can fail, since a search of a little over a minute goes unwarned there.
"""
import pathlib
import random
import shutil
import subprocess
import sys
import tempfile
import time
import typing

EXAMPLE = pathlib.Path(__file__).resolve().parent.parent / "example"
YEAR = ["2028"]
QUARTERS = [f"2028-Q{quarter}" for quarter in range(1, 5)]
MONTHS = [f"2028-{month:02}" for month in range(1, 13)]
ALL = YEAR + QUARTERS + MONTHS
COARSE_STEP, FINE_STEP = 1.25, 1.04


class Market(typing.NamedTuple):
    periods: list  # Those that have prices.
    lots: dict  # The lot sizes of the shapes that have prices.
    first_mw: int
    options: list
    peak_hours: str = "08:00-20:00"


MARKETS = {
    "all products": Market(ALL, {"base": 0.1, "peak": 0.1}, 200, []),
    "all products, keeping limits": Market(ALL, {"base": 1, "peak": 1}, 1000, ["--keep-limits"]),
    "the year alone": Market(YEAR, {"base": 1, "peak": 1}, 4000, []),
    "the year alone, keeping limits": Market(YEAR, {"base": 1, "peak": 1}, 2000, ["--keep-limits"]),
    "no year": Market(QUARTERS + MONTHS, {"base": 1, "peak": 1}, 2000, []),
    "base alone": Market(ALL, {"base": 0.001}, 3000, []),
    "unlike lots": Market(ALL, {"base": 0.001, "peak": 5}, 150, []),
    "all products, selling": Market(ALL, {"base": 1, "peak": 1}, 1000, ["--sell"]),
    "selling and keeping limits": Market(
        ALL, {"base": 1, "peak": 1}, 600, ["--sell", "--keep-limits"]
    ),
    "the year alone, selling": Market(YEAR, {"base": 1, "peak": 1}, 4000, ["--sell"]),
    "the months alone, selling": Market(MONTHS, {"base": 1, "peak": 1}, 2000, ["--sell"]),
    "no year, selling": Market(QUARTERS + MONTHS, {"base": 1, "peak": 1}, 1000, ["--sell"]),
    "base alone, selling": Market(ALL, {"base": 0.001}, 1000, ["--sell"]),
    "from February": Market(ALL, {"base": 1, "peak": 1}, 2000, ["--from", "2028-02"]),
    "from December": Market(ALL, {"base": 1, "peak": 1}, 8000, ["--from", "2028-12"]),
    "from May, selling": Market(ALL, {"base": 1, "peak": 1}, 1000, ["--from", "2028-05", "--sell"]),
    "short peak, mended": Market(
        ALL, {"base": 1, "peak": 1}, 2000, ["--keep-limits"], peak_hours="17:00-20:00"
    ),
    "short peak, beyond mending": Market(
        YEAR, {"base": 1, "peak": 1}, 1500, ["--keep-limits"], peak_hours="17:00-20:00"
    ),
}


def write_market(folder, market, usual_mw):
    periods, lots = market.periods, market.lots
    shutil.copytree(EXAMPLE, folder, dirs_exist_ok=True)
    with open(folder / "forecast.csv", "w") as file:
        make = [sys.executable, EXAMPLE / "make_forecast.py", str(usual_mw)]
        subprocess.run(make, stdout=file, check=True)
    (folder / "blocks.csv").write_text(
        "block,days,hours,lot_mw\n"
        f"base,Mon-Sun,00:00-24:00,{lots['base']}\n"
        f"peak,Mon-Fri,{market.peak_hours},{lots.get('peak', 1)}\n"
    )
    rng = random.Random(1)
    prices = {f"{shape},{period}": rng.randrange(60, 120) for shape in lots for period in periods}
    rows = [f"{product},{price},{price - 1}\n" for product, price in prices.items()]
    (folder / "prices.csv").write_text("block,period,eur_per_mwh,bid_eur_per_mwh\n" + "".join(rows))
    if "--sell" in market.options:
        with open(folder / "purchases.csv", "a") as file:
            file.write(f"base,2028,{1.1 * usual_mw:.3f}\npeak,2028,{0.5 * usual_mw:.3f}\n")


def seconds_unwarned(folder, options):
    """Returns None if the program warns, which may be after the first of two searches."""
    command, start = [sys.argv[1], folder, *options], time.monotonic()
    with subprocess.Popen(command, stdout=subprocess.DEVNULL, stderr=subprocess.PIPE) as run:
        if b"minutes" in run.stderr.readline():
            run.kill()
            return None
        assert run.wait() in (0, 1)
    return time.monotonic() - start


failed = []
for name, market in MARKETS.items():
    longest, usual_mw, step = 0, market.first_mw, COARSE_STEP
    with tempfile.TemporaryDirectory() as folder:
        while longest <= 60:
            write_market(pathlib.Path(folder), market, usual_mw)
            seconds = seconds_unwarned(folder, market.options)
            if seconds is not None:
                longest, usual_mw = seconds, usual_mw * step
            elif longest < 5 and step == COARSE_STEP:
                # That step may have skipped loads that take half as long again, with no warning.
                usual_mw, step = usual_mw / step * FINE_STEP, FINE_STEP
            else:
                break

    # A warning about a search of a few seconds would soon be ignored.
    print(f"{name}: up to {longest:.0f} s with no warning", flush=True)
    if not 5 <= longest <= 60:
        failed.append(name)

assert not failed, failed
