#!/usr/bin/env python3
# A farmer who wants to know how long the farm can last may end the period in 9999. The built
# program, $PROGRAM, has to read all those days once, but they mustn't slow down its search.
import os
import subprocess


# The herd can use only one of East and West, and it takes many sweeps to be sure of that.
def farm_file(last_year, water):
    lines = [f"period 2027-03-01 to {last_year}-12-31", "appetite 1", "start A", "every paddock"]
    lines += ["area 1", "cover 6", "residual 0", "growth 0", f"water {water}"]
    lines += [f"paddock {name}" for name in "A B C D East West Gap".split()] + ["cover 1"]
    lines += [f"gate {ends}" for ends in "A,B A,C A,D B,C B,D C,D A,Gap Gap,East Gap,West".split()]
    return "\n".join(lines)


# Returns the CPU time, which depends less than the clock's on what else is running.
def seconds_to_plan(text, days):
    before = os.times()
    ran = subprocess.run([os.environ["PROGRAM"], "-"], input=text, capture_output=True, text=True)
    after = os.times()
    assert ran.returncode == 1 and f"Planned only {days} of" in ran.stdout, ran
    return after.children_user - before.children_user


searching = seconds_to_plan(farm_file(2027, "yes"), days=31)
reading = seconds_to_plan(farm_file(9999, "no"), days=0)
both = seconds_to_plan(farm_file(9999, "yes"), days=31)
print(f"{searching:.1f} s to search, {reading:.1f} s to read, and {both:.1f} s for both")
assert both <= 3 * (searching + reading)
