#!/usr/bin/env python3
"""Checks the chart and the surface limit of the built program, $PROGRAM, in 70 digits.

An argument sets the number of random cases.
"""
import itertools
import random
import re
import sys
from decimal import Decimal

from cases import MELON, check_shown, milder, plain_answer, random_case, run, unit
from model import temperatures


def check_chart(case, most_multiples):
    """Returns the count of rows."""
    lines, seconds = plain_answer(case)
    step = int(seconds / 60 / most_multiples) + 1
    result = run({**case, "chart": step})
    assert result.returncode == 0 and result.stdout.startswith(lines + "\n"), (case, result)
    title, heading, *rows = result.stdout[len(lines) + 1:].splitlines()
    tolerance = re.search(r"tolerance (\S+) °C", lines)[1]
    assert title == f"Temperatures in °C, each within {tolerance} °C:", (case, title)
    assert heading == "Minutes\tCenter\tAverage\tSurface", (case, heading)

    minutes = list(itertools.takewhile(lambda m: 60 * m < seconds, itertools.count(0, step)))
    cells = [row.split("\t") for row in rows]
    assert [row[0] for row in cells] == [*map(str, minutes), "end"], (case, result)
    for label, *shown in cells:
        exact = temperatures(case, seconds if label == "end" else 60 * int(label))
        for text, temperature in zip(shown, exact, strict=True):
            check_shown(case, text, temperature)
    return len(rows)


def check_limit(case, limit):
    """Returns "kept", "refused" or the air that's suggested."""
    lines, seconds = plain_answer(case)
    surface = temperatures(case, seconds).surface
    to_spare = milder(case) * (surface - limit)
    result = run({**case, "surface-limit": limit})
    context = (case, limit, result)
    if result.returncode == 0:
        line = result.stdout.removeprefix(lines)
        match = re.fullmatch(r"Surface at that time: (\S+) °C \(limit (\S+) °C\)\n", line)
        assert match and to_spare >= 0 and float(match[2]) == float(limit), context
        check_shown(case, match[1], surface)
        return "kept"

    assert result.returncode == 3 and not result.stdout, context
    assert to_spare <= unit(case) / 100, context
    assert milder(case) * (limit - Decimal(case["air"])) > 0, context
    check_shown(case, re.search(r"would be at (\S+) °C", result.stderr)[1], surface)
    suggestion = re.search(r"--air (-?\d+\.\d)\n", result.stderr)
    if not suggestion:
        # Air at the limit always keeps it, so this is only right if that's too near the target.
        assert milder(case) * (Decimal(case["target"]) - limit) <= Decimal("0.1"), context
        return "refused"

    air = Decimal(suggestion[1])
    assert check_limit({**case, "air": air}, limit) == "kept", context
    harsher = run({**case, "air": air - milder(case) * Decimal("0.1"), "surface-limit": limit})
    assert harsher.returncode != 0 and not harsher.stdout, context
    return air


def check_limits(case, rng):
    """Tries limits at the air, on both sides of the surface, and from there toward the target."""
    air, target = Decimal(case["air"]), Decimal(case["target"])
    surface = temperatures(case, plain_answer(case).seconds).surface
    limits = [air, surface + (target - surface) * Decimal(rng.random())]
    limits += [surface + unit(case) * Decimal(part) for part in ["-0.011", "0", "0.011"]]
    limits = [Decimal(f"{limit:.15g}") for limit in limits]
    beyond_target = [limit for limit in limits if (target - limit) * (target - air) > 0]
    return [check_limit(case, limit) for limit in beyond_target]


def main():
    cases = [
        MELON,
        {**MELON, "target": "30"},
        {**MELON, "transfer-coefficient": "7.5"},  # A Biot number of 1.
        {**MELON, "transfer-coefficient": "1e-6"},
        {**MELON, "transfer-coefficient": "1e20"},
        {**MELON, "target": "29.99999999999999", "tolerance": "100"},
    ]
    rng = random.Random(1)
    for _ in range(int(sys.argv[1]) if sys.argv[1:] else 30):
        cases.append({**random_case(rng), "tolerance": f"{10 ** rng.uniform(-8, 1):.3g}"})
    outcomes = []
    for case in cases:
        check_chart(case, rng.randint(1, 12))
        outcomes += check_limits(case, rng)
    assert "kept" in outcomes and "refused" in outcomes and len(set(outcomes)) > 2

    # The longest chart, with a first step so early that it takes hundreds of terms.
    early = {**MELON, "diffusivity": "1.4e-12", "target": "29.999999", "tolerance": "1e-8"}
    assert check_chart(early, 999) == 1000


main()
