#!/usr/bin/env python3
"""Runs the built program, $PROGRAM, on long seasons, and on each of their days separately.

A season's fractions have to follow exactly from its days', and take about as long as they do.
The time limits leave room for a noisy machine.
"""
import os
import random
import subprocess
import time
from collections import Counter, defaultdict
from datetime import date, timedelta
from fractions import Fraction

from reports import exact_values

RULES = ["skip", "stop", "overrun 2"]


def timed(*arguments):
    start = time.monotonic()
    command = [os.environ["PROGRAM"], "--exact", *arguments]
    output = subprocess.run(command, check=True, capture_output=True, text=True).stdout
    return output, time.monotonic() - start


def season_values(days, printed, rule):
    admitted, applicants = defaultdict(Fraction), Counter()
    gaps, widest, unused, over = 0, 0, 0, 0
    for when, (_, applied) in days.items():
        values = printed[when][rule]
        applicants.update(applied)
        for size, count in applied.items():
            admitted[size] += count * values[f"Party of {size} ({count} applied)"]
        gaps += sum(applied.values()) * values["Gap between sizes"]
        widest = max(widest, values["Gap between sizes"])
        unused += values["Expected unused places"]
        over += values["Expected people over"]

    return {
        **{
            f"Party of {size} ({count} applied)": admitted[size] / count
            for size, count in applicants.items()
        },
        "Average daily gap": gaps / sum(applicants.values()),
        "Widest daily gap": widest,
        "Expected unused places": unused,
        "Expected people over": over,
        "Expected usage": 1 - unused / sum(quota for quota, _ in days.values()),
    }


def check_season(length, quotas, sizes, counts):
    """Every day is busy, and has no party that's too large."""
    generator = random.Random(1)
    days = {
        str(date(2027, 1, 1) + timedelta(offset)): (
            generator.choice(quotas),
            {size: generator.choice(counts) for size in generator.sample(sizes, len(sizes) - 1)},
        )
        for offset in range(length)
    }
    with open("season.csv", "w") as file:
        file.write("date,quota,size,count\n")
        for when, (quota, applied) in days.items():
            file.writelines(f"{when},{quota},{size},{count}\n" for size, count in applied.items())

    outputs, seconds = {}, {}
    for when, (quota, applied) in days.items():
        entries = [f"{size}={count}" for size, count in applied.items()]
        outputs[when], seconds[when] = timed(f"--quota={quota}", *entries)

    output, taken = timed("--season=season.csv")
    assert taken < 3 * sum(seconds.values()) + 2, (taken, sum(seconds.values()))
    printed = {when: exact_values(report) for when, report in outputs.items()}
    season = exact_values(output)
    for rule in RULES:
        assert season[rule] == season_values(days, printed, rule), rule

    output, taken = timed("--season=season.csv", "--day=2027-02-01")
    assert output == outputs["2027-02-01"]
    assert taken < 3 * seconds["2027-02-01"] + 2, (taken, seconds["2027-02-01"])


check_season(120, quotas=range(30, 61), sizes=range(1, 9), counts=range(5, 60))

# These days are quick, so adding up their fractions is a large part of the work.
check_season(730, quotas=range(8, 13), sizes=range(1, 5), counts=range(100, 3000))
