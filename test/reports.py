"""Reads a printed report, for the scripts in this folder."""
import re
import sys
from collections import defaultdict
from fractions import Fraction

# A season's fractions can have many thousands of digits.
sys.set_int_max_str_digits(0)


def exact_values(report):
    """Returns the fractions as values[rule][label], whether they're in a table or one to a line."""
    heading, *lines = report.split("\n\n")[2].splitlines()
    title, *rules = re.split("  +", heading)
    assert title == "Exact values", heading

    values = defaultdict(dict)
    for line in lines:
        if rules:
            label, *cells = re.split("  +", line)
            for rule, cell in zip(rules, cells, strict=True):
                values[rule][label] = Fraction(cell)
        else:
            label, rule, cell = re.fullmatch("(.+), (.+): (.+)", line).groups()
            values[rule][label] = Fraction(cell)
    return dict(values)
