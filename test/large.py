#!/usr/bin/env python3
# Runs the built program, $PROGRAM, on farms too large for trying every route. Each farm is built
# around a hidden route that fills the period, with droughts and little grass to spare, so the
# program has to find a whole plan. Its output is then replayed with exact fractions.
import datetime
import math
import os
import random
import subprocess
from dataclasses import dataclass
from fractions import Fraction

APPETITE = 1000
RESIDUAL = 1500


@dataclass
class Paddock:
    area: Fraction
    cover: int
    growth: list
    water: list


def date(day):
    return datetime.date(2027, 3, 1) + datetime.timedelta(day)


def grid_gates(side):
    across = {(at, at + 1) for at in range(side * side) if (at + 1) % side}
    return across | {(at, at + side) for at in range(side * side - side)}


def hidden_route(rng, gates, days):
    route, herd, last_grazed = [], 0, {}
    for day in range(days):
        if rng.random() < 0.4:
            near = sorted(a + b - herd for a, b in gates if herd in (a, b))
            herd = min(near, key=lambda at: last_grazed.get(at, -99) + 20 * rng.random())
        route.append(herd)
        last_grazed[herd] = day
    return route


def paddock_for(rng, at, route, drought):
    days = len(route)
    area = Fraction(rng.choice(["1", "1.7", "2.5", "4"]))
    rate = route.count(at) * APPETITE / area / days * rng.uniform(0.4, 0.9)
    growth = [round(rate * (1.4 - 0.8 * (day // 30 * 30) / days)) for day in range(days)]
    change = lowest = 0
    for day in range(days):
        change += growth[day] - (APPETITE / area if route[day] == at else 0)
        lowest = min(lowest, change)
    is_spared = any(route[day] == at for day in drought)
    water = [is_spared or day not in drought for day in range(days)]
    cover = RESIDUAL + math.ceil(-lowest + rng.randrange(APPETITE * 3 // 2) / area)
    return Paddock(area, cover, growth, water)


def farm_file(paddocks, gates, days):
    lines = [f"period {date(0)} to {date(days - 1)}", f"appetite {APPETITE}", "start P0"]
    lines += [f"gate P{a}, P{b}" for a, b in sorted(gates)]
    for at, paddock in enumerate(paddocks):
        lines += [f"paddock P{at}", f"area {float(paddock.area)}", f"cover {paddock.cover}"]
        lines.append(f"residual {RESIDUAL}")
        water = ["yes" if is_wet else "no" for is_wet in paddock.water]
        for keyword, values in [("growth", paddock.growth), ("water", water)]:
            for day, value in enumerate(values):
                if day == 0 or value != values[day - 1]:
                    lines.append(f"{keyword} {value} from {date(day)}")
    return "\n".join(lines)


def replay(rows, paddocks, gates):
    herd, covers = 0, [paddock.cover for paddock in paddocks]
    for day, row in enumerate(rows):
        shown_date, name, *move, before, after, residual = row.split()
        at = int(name[1:])
        assert shown_date == str(date(day)), row
        assert move == (["stay"] if at == herd else ["from", f"P{herd}"]), row
        assert at == herd or (min(at, herd), max(at, herd)) in gates, row
        assert paddocks[at].water[day], row
        covers = [cover + paddock.growth[day] for cover, paddock in zip(covers, paddocks)]
        assert int(before) == math.floor(covers[at]), row
        covers[at] -= APPETITE / paddocks[at].area
        assert int(after) == math.floor(covers[at]), row
        assert covers[at] >= RESIDUAL == int(residual), row
        herd = at


def check(seed, side, days):
    print(f"seed {seed}: {side * side} paddocks, {days} days", flush=True)
    rng = random.Random(seed)
    gates = grid_gates(side)
    route = hidden_route(rng, gates, days)
    first_dry_day = rng.randrange(days // 2, days - 14)
    drought = range(first_dry_day, first_dry_day + 14)
    paddocks = [paddock_for(rng, at, route, drought) for at in range(side * side)]
    text = farm_file(paddocks, gates, days)
    ran = subprocess.run([os.environ["PROGRAM"], "-"], input=text, capture_output=True, text=True)
    assert ran.returncode == 0, ran.stdout[-400:] + ran.stderr
    rows = ran.stdout.splitlines()[1:-2]
    assert len(rows) == days
    replay(rows, paddocks, gates)


for seed in range(5):
    check(seed, side=4, days=90)
    check(seed, side=7, days=365)
check(0, side=15, days=1096)
