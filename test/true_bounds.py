#!/usr/bin/env python3
"""Checks what the built program, $PROGRAM, prints against the textbook series in 70 digits.

It compares with no slack. An argument sets the number of random cases.
"""
import random
import re
import sys
from decimal import Decimal

from cases import MELON, random_case, run
from model import biot_number, center_terms

ANSWER = re.compile(
    r"Time for .*: (\S+) s(?: \((.*)\))?\nBiot number: (\S+)\nSeries terms used: (\d+)\n"
    r"Error from .*: at most (\S+) °C\nError including .*: at most (\S+) °C .*\n"
)


def read_time(words):
    """The seconds in words such as "1 h 2 min 3.5 s"."""
    units = {"h": 3600, "min": 60, "s": 1}
    return sum(Decimal(n) * units[unit] for n, unit in re.findall(r"([\d.]+) (\w+)", words))


def check_answer(case):
    result = run(case)
    match = ANSWER.fullmatch(result.stdout)
    assert result.returncode == 0 and match, (case, result)
    seconds, in_minutes = Decimal(match[1]), match[2]
    shown_biot, count, omitted_bound, total_bound = map(Decimal, match.groups()[2:])
    given = {name: Decimal(value) for name, value in case.items()}
    terms = center_terms(case, seconds, at_least=int(count) + 2)
    start_gap = abs(given["start"] - given["air"])
    past_target = abs(given["target"] - given["air"]) - start_gap * sum(terms)

    context = (case, result.stdout)
    assert in_minutes is None or read_time(in_minutes) == seconds, context
    assert abs(shown_biot / biot_number(case) - 1) <= Decimal("0.0005"), context
    assert start_gap * abs(sum(terms[int(count):])) <= omitted_bound <= total_bound, context
    assert 0 <= past_target <= total_bound <= given["tolerance"], context


def check_finest_answer(case):
    """Asks for too much, and then for what's offered. Rounding is most of that bound."""
    result = run({**case, "tolerance": "1e-30"})
    offer = re.fullmatch(r"cooltime: can't meet .* bound at (\S+) °C\n", result.stderr)
    assert result.returncode == 1 and not result.stdout and offer, (case, result)
    assert Decimal(offer[1]) < Decimal("1e-10"), (case, result)
    check_answer({**case, "tolerance": offer[1]})


def main():
    cases = [
        MELON,
        {**MELON, "transfer-coefficient": "7.5"},  # A Biot number of 1.
        {**MELON, "transfer-coefficient": "1e-12"},
        {**MELON, "transfer-coefficient": "1e300"},
        {**MELON, "target": "29.99999999999999", "tolerance": "100"},
        {**MELON, "target": "2.00000000000001"},
    ]
    rng = random.Random(1)
    cases += [random_case(rng) for _ in range(int(sys.argv[1]) if sys.argv[1:] else 60)]
    for case in cases:
        check_answer(case)
        check_finest_answer(case)


main()
