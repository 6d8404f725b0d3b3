#!/usr/bin/env python3
# Runs the built program, $PROGRAM, on farms too large for trying every route. Each farm is built
# around a hidden route that fills the period, with droughts and little grass to spare, so the
# program has to find a whole plan. Its output is then replayed with exact fractions.
import datetime
import math
import os
import random
import subprocess
from dataclasses import dataclass, field
from fractions import Fraction

APPETITE = 1000
RESIDUAL = 1500


@dataclass
class Paddock:
    area: Fraction
    cover: int
    growth: list
    water: list


# The places are numbered, with the lanes last. `closures` has a place, a first day and a last.
# `bookings` has the paddock for each day that's booked.
@dataclass
class Layout:
    paddocks: int
    gates: set
    lanes: int = 0
    walk: int = 1
    closures: list = field(default_factory=list)
    bookings: dict = field(default_factory=dict)

    def name(self, place):
        return f"P{place}" if place < self.paddocks else f"L{place}"

    def closed_on(self, day):
        return {place for place, first, last in self.closures if first <= day <= last}

    def in_reach(self, herd, day):
        closed, reached = self.closed_on(day), {herd}
        for _ in range(self.walk):
            more = {end for gate in self.gates if reached & set(gate) for end in gate} - closed
            if more <= reached:
                break
            reached |= more
        return sorted(at for at in reached - {herd} if at < self.paddocks)


def date(day):
    return datetime.date(2027, 3, 1) + datetime.timedelta(day)


def grid(side):
    across = {(at, at + 1) for at in range(side * side) if (at + 1) % side}
    return Layout(side * side, across | {(at, at + side) for at in range(side * side - side)})


# A ring of lanes with four paddocks on each, some gates between those, and a closure most days.
def along_lanes(rng, paddocks, walk, days):
    lanes = paddocks // 4
    gates = {(at, paddocks + at // 4) for at in range(paddocks)}
    gates |= {(paddocks + lane, paddocks + (lane + 1) % lanes) for lane in range(lanes)}
    gates |= {(at, at + 1) for at in range(paddocks - 1) if rng.random() < 0.3}
    first_days = [rng.randrange(days) for _ in range(days // 2)]
    closures = [(rng.randrange(paddocks + lanes), day, day + rng.randrange(15)) for day in first_days]
    return Layout(paddocks, gates, lanes, walk, closures)


def hidden_route(rng, layout, days):
    route, herd, last_grazed = [], 0, {}
    for day in range(days):
        if rng.random() < 0.4 or herd in layout.closed_on(day):
            near = layout.in_reach(herd, day) or [herd]
            herd = min(near, key=lambda at: last_grazed.get(at, -99) + 20 * rng.random())
        # If the herd is shut in, its paddock has to be open after all.
        layout.closures = [c for c in layout.closures if not (c[0] == herd and c[1] <= day <= c[2])]
        route.append(herd)
        last_grazed[herd] = day
    return route


def paddock_for(rng, at, route, drought):
    days = len(route)
    area = Fraction(rng.choice(["1", "1.7", "2.5", "4"]))
    rate = route.count(at) * APPETITE / area / days * rng.uniform(0.4, 0.9)
    growth = [round(rate * (1.4 - 0.8 * (day // 30 * 30) / days)) for day in range(days)]
    change = lowest = 0
    for day in range(days):
        change += growth[day] - (APPETITE / area if route[day] == at else 0)
        lowest = min(lowest, change)
    is_spared = any(route[day] == at for day in drought)
    water = [is_spared or day not in drought for day in range(days)]
    cover = RESIDUAL + math.ceil(-lowest + rng.randrange(APPETITE * 3 // 2) / area)
    return Paddock(area, cover, growth, water)


def closed_lines(layout, place):
    spans = [(first, last) for at, first, last in layout.closures if at == place]
    return [f"closed {date(first)} to {date(last)}" for first, last in spans]


def farm_file(paddocks, layout, days):
    lines = [f"period {date(0)} to {date(days - 1)}", f"appetite {APPETITE}", "start P0"]
    lines += [f"walk {layout.walk}"] if layout.lanes else []
    lines += [f"gate {layout.name(a)}, {layout.name(b)}" for a, b in sorted(layout.gates)]
    for lane in range(layout.paddocks, layout.paddocks + layout.lanes):
        lines += [f"lane {layout.name(lane)}"] + closed_lines(layout, lane)
    for at, paddock in enumerate(paddocks):
        lines += [f"paddock P{at}", f"area {float(paddock.area)}", f"cover {paddock.cover}"]
        lines += [f"residual {RESIDUAL}"] + closed_lines(layout, at)
        lines += [f"booked {date(day)}" for day, booked in layout.bookings.items() if booked == at]
        water = ["yes" if is_wet else "no" for is_wet in paddock.water]
        for keyword, values in [("growth", paddock.growth), ("water", water)]:
            for day, value in enumerate(values):
                if day == 0 or value != values[day - 1]:
                    lines.append(f"{keyword} {value} from {date(day)}")
    return "\n".join(lines)


def follow(move, herd, at, layout, day):
    via = [int(name.strip("PL,")) for name in move[3:]]
    names = ", ".join(map(layout.name, via))
    expected = "stay" if at == herd else f"from P{herd} via {names}" if via else f"from P{herd}"
    assert " ".join(move) == expected, (day, move)
    assert len(via) < layout.walk and not layout.closed_on(day) & {*via, at}, (day, move)
    if at != herd:
        for a, b in zip([herd] + via, via + [at]):
            assert (a, b) in layout.gates or (b, a) in layout.gates, (day, move)


def replay(rows, paddocks, layout):
    herd, covers = 0, [paddock.cover for paddock in paddocks]
    for day, row in enumerate(rows):
        shown_date, name, *move, before, after, residual = row.split()
        at = int(name[1:])
        assert shown_date == str(date(day)), row
        follow(move, herd, at, layout, day)
        assert paddocks[at].water[day], row
        assert layout.bookings.get(day, at) == at, row
        covers = [cover + paddock.growth[day] for cover, paddock in zip(covers, paddocks)]
        assert int(before) == math.floor(covers[at]), row
        covers[at] -= APPETITE / paddocks[at].area
        assert int(after) == math.floor(covers[at]), row
        assert covers[at] >= RESIDUAL == int(residual), row
        herd = at


def hide_a_plan(seed, layout, days, booked_days):
    print(f"seed {seed}: {layout.paddocks} paddocks, walk {layout.walk}, {days} days", flush=True)
    rng = random.Random(seed)
    route = hidden_route(rng, layout, days)
    first_dry_day = rng.randrange(days // 2, days - 14)
    drought = range(first_dry_day, first_dry_day + 14)
    paddocks = [paddock_for(rng, at, route, drought) for at in range(layout.paddocks)]
    layout.bookings = {day: route[day] for day in rng.sample(range(days), booked_days)}
    return paddocks


# Returns the lines that follow the table, which has to be safe and have `planned` days.
def run(paddocks, layout, days, planned):
    text = farm_file(paddocks, layout, days)
    ran = subprocess.run([os.environ["PROGRAM"], "-"], input=text, capture_output=True, text=True)
    assert ran.returncode == (0 if planned == days else 1), ran.stdout[-400:] + ran.stderr
    table, verdict = ran.stdout.split("\n\n")
    rows = table.splitlines()[1:]
    assert len(rows) == planned, verdict
    replay(rows, paddocks, layout)
    return verdict.splitlines()


def check(seed, layout, days, booked_days=0):
    run(hide_a_plan(seed, layout, days, booked_days), layout, days, planned=days)


# The hidden route has the grass and the way for the last booking, so only its water may be blamed.
def check_dry_booking(seed, layout, days, booked_days):
    paddocks = hide_a_plan(seed, layout, days, booked_days)
    day, at = max(layout.bookings.items())
    paddocks[at].water[day] = False
    verdict = run(paddocks, layout, days, planned=day)
    assert verdict[1:] == [f"P{at} is booked that day, but it's dry.", "No safe plan is longer."], verdict


for seed in range(5):
    check(seed, grid(4), days=90)
    check(seed, grid(7), days=365)
check(0, grid(15), days=1096)
for seed, walk in enumerate([2, 4, 10, 1000]):
    check(seed, along_lanes(random.Random(seed), 100, walk, days=365), days=365)

# Two floods close every lane, so the herd has to be where there's grass enough to sit each one out.
for seed, walk in [(0, 5), (6, 5), (2, 1000)]:
    flooded = along_lanes(random.Random(seed), 100, walk, days=365)
    flooded.closures = [(lane, day, day + 15) for day in [100, 250] for lane in range(100, 125)]
    check(seed, flooded, days=365)

# Some days of the hidden route are booked, so each needs the herd nearby and its grass saved.
for seed in range(3):
    check(seed, grid(7), days=365, booked_days=50)
    check(seed, along_lanes(random.Random(seed), 100, 1000, days=365), days=365, booked_days=50)
check(0, grid(15), days=1096, booked_days=150)

for seed in range(3):
    check_dry_booking(seed, grid(7), days=365, booked_days=12)
    check_dry_booking(seed, along_lanes(random.Random(seed), 100, 4, days=365), days=365, booked_days=12)
check_dry_booking(0, grid(15), days=1096, booked_days=12)
