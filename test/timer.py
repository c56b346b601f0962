#!/usr/bin/env python3
"""Checks the timer's line of the built program, $PROGRAM, against the series in 70 digits.

An argument sets the number of random cases.
"""
import itertools
import random
import re
import sys
from decimal import Decimal

from cases import MELON, check_shown, milder, plain_answer, random_case, run, unit
from model import temperatures


def setting_for(case, step):
    seconds = plain_answer(case).seconds
    multiples = itertools.count(0, step)
    return next(minutes for minutes in multiples if 60 * minutes >= seconds or minutes >= 60_000)


def just_nearer(case, suggested):
    """Of the tenths that would be preferred to the suggested air, the last two."""
    given = Decimal(case["air"])
    airs = [Decimal(round(given * 10) + tenths) / 10 for tenths in range(-999, 1000)]
    airs.sort(key=lambda air: (abs(air - given), milder(case) * air))
    return list(itertools.takewhile(lambda air: air != suggested, airs))[-2:]


def check_timer(case, step):
    """Returns the exit code."""
    minutes = setting_for(case, step)
    result = run({**case, "timer": step})
    context = (case, step, result)
    if minutes >= 60_000:
        assert result.returncode == 2 and not result.stdout and "--timer" in result.stderr, context
        return 2

    words = f"{minutes // 60} h {minutes % 60} min".removeprefix("0 h ")
    line = rf"Set the timer to {words} \(center then (\S+) °C\)\n"
    match = re.fullmatch(re.escape(plain_answer(case).lines) + line, result.stdout)
    assert result.returncode == 0 and match, context
    center = temperatures(case, 60 * minutes).center
    check_shown(case, match[1], center)
    assert milder(case) * (Decimal(case["target"]) - center) >= 0, context
    return 0


def check_limit(case, step, limit):
    """For a limit that's kept at the printed time. Returns the exit code."""
    minutes = setting_for(case, step)
    surface = temperatures(case, 60 * minutes).surface
    to_spare = milder(case) * (surface - limit)
    options = {"timer": step, "surface-limit": limit}
    result = run({**case, **options})
    context = (case, step, limit, result)
    if minutes >= 60_000:
        assert result.returncode == 2, context
    elif result.returncode == 0:
        assert to_spare >= 0, context
    else:
        assert result.returncode == 3 and not result.stdout, context
        assert to_spare <= unit(case) / 100, context
        check_shown(case, re.search(r"at (\S+) °C at the --timer", result.stderr)[1], surface)
        suggestion = re.search(r"--air (\S+)\n", result.stderr)
        if suggestion:
            air = Decimal(suggestion[1])
            assert check_limit({**case, "air": air}, step, limit) == 0, context
            for nearer in just_nearer(case, air):
                refused = run({**case, **options, "air": nearer})
                assert refused.returncode != 0 and not refused.stdout, context
        else:
            assert milder(case) * (Decimal(case["target"]) - limit) <= Decimal("0.1"), context
    return result.returncode


def check_limits(case, step):
    """Tries limits on both sides of the surface at the setting, and back toward the time."""
    ready = temperatures(case, plain_answer(case).seconds).surface
    stopped = temperatures(case, 60 * setting_for(case, step)).surface
    limits = [stopped + unit(case) * Decimal(part) for part in ["-0.011", "0", "0.011"]]
    limits = [Decimal(f"{limit:.15g}") for limit in [*limits, (ready + stopped) / 2]]
    kept = [limit for limit in limits if run({**case, "surface-limit": limit}).returncode == 0]
    return {check_limit(case, step, limit) for limit in kept}


def main():
    cases = [(MELON, step) for step in [1, 60, 59_999, 60_000, 2**63 - 1]]
    cases += [({**MELON, "target": "30"}, 2**63 - 1), ({**MELON, "radius": "1.3"}, 1)]
    rng = random.Random(1)
    for _ in range(int(sys.argv[1]) if sys.argv[1:] else 40):
        case = {**random_case(rng), "tolerance": f"{10 ** rng.uniform(-8, 1):.3g}"}
        cases.append((case, rng.choice([1, 5, 15, 60, rng.randint(1, 2000)])))
    codes, limit_codes = set(), set()
    for case, step in cases:
        code = check_timer(case, step)
        codes.add(code)
        if code == 0:
            limit_codes |= check_limits(case, step)
    assert codes == {0, 2} and limit_codes == {0, 3}


main()
