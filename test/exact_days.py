#!/usr/bin/env python3
"""Runs the built program, $PROGRAM, on days with many applications, against an exact model.

Random draws (busy_day.py) can't show a small error, and the models in src/ are too slow for this
many parties. This one only follows who has been admitted, so it needs a day with few sizes.
"""
import os
import subprocess
from collections import defaultdict
from fractions import Fraction

from reports import exact_values

# Each day has a quota, an overrun, and how many parties of each size applied.
DAYS = [
    (30, 2, {1: 300, 2: 800, 3: 300, 4: 400, 5: 3, 6: 200}),
    (225, 3, {2: 1500, 7: 500}),
    (60, 5, {1: 3, 2: 500, 9: 400, 15: 95, 63: 1, 66: 1}),
    (149, 1, {1: 50, 2: 30, 4: 10}),  # There's room for all but one person.
    (350, 3, {1: 60, 2: 25, 50: 5}),  # There's room for all but ten.
]


def printed_values(quota, overrun, applied):
    command = [os.environ["PROGRAM"], "--exact", f"--quota={quota}", f"--overrun={overrun}"]
    command += [f"{size}={count}" for size, count in applied.items()]
    output = subprocess.run(command, check=True, capture_output=True, text=True).stdout
    return exact_values(output)


def final_admissions(quota, cap, stops, applied):
    """The chance that the draw ends with each number of parties admitted, by size."""
    final = defaultdict(Fraction)
    reached = {(0,) * len(applied): Fraction(1)}
    while reached:
        following = defaultdict(Fraction)
        for admitted, chance in reached.items():
            people = sum(size * parties for size, parties in zip(applied, admitted))
            waiting = [count - parties for count, parties in zip(applied.values(), admitted)]
            fitting = [
                count if people < quota and people + size <= cap else 0
                for size, count in zip(applied, waiting)
            ]

            # A party that doesn't fit never will, so unless it stops the draw it can be ignored.
            # One that's larger than the cap was set aside, and stops nothing.
            drawn = [count for size, count in zip(applied, waiting) if size <= cap]
            pool = sum(drawn if stops else fitting)
            if pool == 0:
                final[admitted] += chance
                continue

            final[admitted] += chance * Fraction(pool - sum(fitting), pool)
            for at, count in enumerate(fitting):
                if count > 0:
                    after = admitted[:at] + (admitted[at] + 1,) + admitted[at + 1 :]
                    following[after] += chance * Fraction(count, pool)
        reached = following
    return {admitted: chance for admitted, chance in final.items() if chance > 0}


def model_values(quota, overrun, cap, stops, applied):
    wins, unused, over = [0] * len(applied), 0, 0
    for admitted, chance in final_admissions(quota, cap, stops, applied).items():
        people = sum(size * parties for size, parties in zip(applied, admitted))
        wins = [total + chance * parties for total, parties in zip(wins, admitted)]
        unused += chance * max(quota - people, 0)
        over += chance * max(people - quota, 0)

    chances = {
        f"Party of {size} ({count} applied)": total / count
        for (size, count), total in zip(applied.items(), wins)
    }
    in_gap = [chance for size, chance in zip(applied, chances.values()) if size <= quota + overrun]
    return {
        **chances,
        "Gap between sizes": max(in_gap) - min(in_gap),
        "Expected unused places": unused,
        "Expected people over": over,
        "Expected usage": 1 - unused / quota,
    }


for quota, overrun, applied in DAYS:
    printed = printed_values(quota, overrun, applied)
    for rule, cap in {"skip": quota, "stop": quota, f"overrun {overrun}": quota + overrun}.items():
        expected = model_values(quota, overrun, cap, rule == "stop", applied)
        assert printed.pop(rule) == expected, (quota, rule)
    assert not printed, (quota, list(printed))
