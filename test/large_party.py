#!/usr/bin/env python3
"""Runs the built program, $PROGRAM, on ordinary days to which large parties have been added.

Each has to be answered promptly. The time limits leave room for a much slower machine.
"""
import os
import random
import subprocess

ORDINARY = "1=30 2=60 3=25 4=35 5=10 6=12 7=3 8=5"


def report(arguments, seconds):
    command = [os.environ["PROGRAM"], *arguments.split()]
    run = subprocess.run(command, check=True, capture_output=True, text=True, timeout=seconds)
    return [" ".join(line.split()) for line in run.stdout.splitlines()]


# One large party of each size, from beyond the cap down to the ordinary ones.
for size in reversed(range(9, 44)):
    report(f"--quota 40 {ORDINARY} {size}=1", seconds=15)

# Several large sizes, with any overrun.
generator = random.Random(1)
for _ in range(20):
    quota, overrun = generator.randint(25, 45), generator.randint(0, 10)
    sizes = generator.sample(range(9, quota + overrun + 2), generator.randint(1, 5))
    large = " ".join(f"{size}={generator.randint(1, 20)}" for size in sizes)
    report(f"--quota {quota} --overrun {overrun} {ORDINARY} {large}", seconds=15)

# Whatever makes those quick mustn't slow down a large quota of small parties.
report(f"--quota 130 {ORDINARY}", seconds=30)

lines = report(f"--quota 60 {ORDINARY} 40=1", seconds=50)
assert "Party of 1 (30 applied) 12.88% 10.59% 11.06%" in lines
assert "Party of 40 (1 applied) 4.08% 4.08% 4.44%" in lines
