#!/usr/bin/env python3
"""Runs the built program, $PROGRAM, on days that are at most 10 people over their quota.

Each has two seconds. That's the processor's time, so a busy machine makes no difference.
"""
import os
import resource
import subprocess


def limit_time():
    resource.setrlimit(resource.RLIMIT_CPU, (2, 2))


def expect_prompt_report(arguments):
    command = [os.environ["PROGRAM"], *arguments.split()]
    run = subprocess.run(command, check=True, capture_output=True, text=True, preexec_fn=limit_time)
    assert "\nRecommended: " in run.stdout, arguments


expect_prompt_report("-q 225 1=10 2=20 3=8 4=10 5=4 6=4 7=2 8=2 40=1")
expect_prompt_report("-q 585 1=30 2=60 3=25 4=35 5=10 6=12 7=3 8=5 40=1")
