#!/usr/bin/env python3
"""Runs the built program, $PROGRAM, on days that are at most 10 people over their quota.

Each has two seconds. That's the processor's time, so a busy machine makes no difference.
"""
import os
import random
import resource
import subprocess
from collections import Counter


def limit_time():
    resource.setrlimit(resource.RLIMIT_CPU, (2, 2))


def expect_prompt_report(arguments):
    command = [os.environ["PROGRAM"], *arguments.split()]
    run = subprocess.run(command, check=True, capture_output=True, text=True, preexec_fn=limit_time)
    assert "\nRecommended: " in run.stdout, arguments


expect_prompt_report("-q 225 1=10 2=20 3=8 4=10 5=4 6=4 7=2 8=2 40=1")
expect_prompt_report("-q 585 1=30 2=60 3=25 4=35 5=10 6=12 7=3 8=5 40=1")


def expect_prompt_day(parties, excess, overrun):
    entries = " ".join(f"{size}={count}" for size, count in Counter(parties).items())
    expect_prompt_report(f"--exact -q {sum(parties) - excess} -o {overrun} {entries}")


# Every size in equal numbers, mostly the smallest or the largest, and just the two extremes.
EVERY_SIZE = list(range(1, 51))
for parties in [EVERY_SIZE * 4, EVERY_SIZE + [1] * 150, EVERY_SIZE + [50] * 150, [1, 50] * 100]:
    for excess in [1, 10]:
        for overrun in [2, 50]:
            expect_prompt_day(parties, excess, overrun)

# Up to 200 parties, of few sizes or many.
generator = random.Random(1)
for _ in range(300):
    largest = generator.randint(1, 50)
    sizes = generator.sample(range(1, largest + 1), generator.randint(1, largest))
    parties = generator.choices(sizes, k=generator.randint(2, generator.choice([20, 200])))
    excess = generator.randint(1, min(10, sum(parties) - 1))
    expect_prompt_day(parties, excess, generator.choice([0, 2, generator.randint(1, 60)]))

# A season's dates are as quick.
with open("season.csv", "w") as season:
    season.write("date,size,count,quota\n")
    for size in EVERY_SIZE:
        season.write(f"2027-07-04,{size},4,{4 * sum(EVERY_SIZE) - 10}\n")
expect_prompt_report("--season season.csv")
