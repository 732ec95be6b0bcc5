#!/usr/bin/env python3
"""Runs the built program, $PROGRAM, on a day that's far too large for the exact models.

Its fractions have to account for every place exactly, and agree with many seeded random draws.
"""
import os
import random
import subprocess
import sys
from collections import Counter

from reports import exact_values

QUOTA = int(sys.argv[1]) if len(sys.argv) > 1 else 60
CAPS = {"skip": QUOTA, "stop": QUOTA, "overrun 2": QUOTA + 2}
APPLIED = dict(enumerate([120, 300, 130, 170, 70, 80, 25, 40, 10, 20, 5, 10, 3, 4, 13], start=1))
DRAWS = 20_000


def printed_values():
    command = [os.environ["PROGRAM"], "--exact", "--quota", str(QUOTA)]
    command += [f"{size}={count}" for size, count in APPLIED.items()]
    output = subprocess.run(command, check=True, capture_output=True, text=True).stdout
    return exact_values(output)


def hold_draw(rule, order):
    admitted, people = Counter(), 0
    for size in order:
        if people >= QUOTA:
            break
        if people + size <= CAPS[rule]:
            admitted[size] += 1
            people += size
        elif rule == "stop":
            break
    return admitted


def random_totals():
    generator = random.Random(1)
    order = list(Counter(APPLIED).elements())
    totals = {rule: Counter() for rule in CAPS}
    for _ in range(DRAWS):
        generator.shuffle(order)
        for rule in CAPS:
            totals[rule].update(hold_draw(rule, order))
    return totals


values = printed_values()
for rule, totals in random_totals().items():
    people = 0
    for size, count in APPLIED.items():
        parties = count * values[rule][f"Party of {size} ({count} applied)"]
        people += size * parties

        # A size's admissions vary less than a Poisson count does, so this is over 4 deviations.
        expected = float(parties) * DRAWS
        assert abs(totals[size] - expected) < 4 * expected**0.5, (rule, size, totals[size], expected)

    unused = values[rule]["Expected unused places"]
    over = values[rule]["Expected people over"]
    assert people + unused - over == QUOTA, rule
    assert over <= CAPS[rule] - QUOTA, rule
