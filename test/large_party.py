#!/usr/bin/env python3
"""Runs the built program, $PROGRAM, on ordinary days to which a large party has been added."""
import os
import subprocess

ORDINARY = "1=30 2=60 3=25 4=35 5=10 6=12 7=3 8=5"


def report(arguments, seconds):
    command = [os.environ["PROGRAM"], *arguments.split()]
    run = subprocess.run(command, check=True, capture_output=True, text=True, timeout=seconds)
    return [" ".join(line.split()) for line in run.stdout.splitlines()]


lines = report(f"--quota 60 {ORDINARY} 40=1", seconds=50)
assert "Party of 1 (30 applied) 12.88% 10.59% 11.06%" in lines
assert "Party of 40 (1 applied) 4.08% 4.08% 4.44%" in lines
