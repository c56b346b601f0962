"""Makes cases, runs the built program, $PROGRAM, on them, and checks a temperature that it shows.

A case maps each option's name to its value.
"""
import collections
import itertools
import os
import re
import subprocess
from decimal import Decimal

MELON = {
    "radius": "0.08", "conductivity": "0.6", "diffusivity": "1.4e-7", "transfer-coefficient": "25",
    "start": "30", "air": "2", "target": "7", "tolerance": "0.01",
}

PlainAnswer = collections.namedtuple("PlainAnswer", "lines seconds")


def random_case(rng):
    def power(low, high):
        return f"{10 ** rng.uniform(low, high):.3g}"

    start, air = (Decimal(tenths) / 10 for tenths in rng.sample(range(-400, 1000), 2))
    part = Decimal(rng.choice([power(-10, -0.1), power(-1, -0.1)]))
    return {
        "radius": power(-3, 0), "conductivity": power(-1, 1), "diffusivity": power(-8, -5),
        "transfer-coefficient": power(-2, 5), "start": start, "air": air,
        "target": air + (start - air) * rng.choice([part, 1 - part]), "tolerance": power(-10, 1),
    }


def milder(case):
    """The sign of a change toward milder air: 1 for cooling, and -1 for warming."""
    return 1 if Decimal(case["air"]) < Decimal(case["start"]) else -1


def run(case):
    options = [f"--{name}={value}" for name, value in case.items()]
    if Decimal(case["air"]) > Decimal(case["start"]):
        options.append("--warming")
    return subprocess.run(
        [os.environ["PROGRAM"], *options], capture_output=True, encoding="utf-8", timeout=30
    )


def plain_answer(case):
    """The five lines about the center, and their time, for a case with no limit, chart or timer."""
    result = run(case)
    assert result.returncode == 0, (case, result)
    return PlainAnswer(result.stdout, Decimal(re.match(r"Time for .*: (\S+) s", result.stdout)[1]))


def unit(case):
    """A unit of the last decimal that a temperature should be shown with."""
    units = (Decimal(10) ** -decimals for decimals in itertools.count(2))
    return next(unit for unit in units if unit <= Decimal(case["tolerance"]))


def check_shown(case, text, exact):
    assert re.fullmatch(rf"-?(0|[1-9]\d*)\.\d{{{-unit(case).adjusted()}}}", text), (case, text)
    assert not re.fullmatch(r"-0\.0+", text), case
    assert abs(Decimal(text) - exact) <= unit(case) * Decimal("0.51"), (case, text, exact)
