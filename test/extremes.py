#!/usr/bin/env python3
"""Gives the built program, $PROGRAM, numbers from the ends of the floats' range.

Each run has to end promptly, with a finite answer or one line that says why there's none.
An answer has nothing on standard error but the warning of freezing, where that's due. Air that's
suggested has to get an answer.
"""
import os
import random
import re
import subprocess

POSITIVE = ["5e-324", "1e-310", "1e-160", "1e-20", "1e20", "1e160", "1.7976931348623157e308"]
POSITIVE += ["1"] * len(POSITIVE)
CELSIUS = ["-273.15", "-5e-324", "0", "5e-324", "1e-320", "1e-300", "1", "1.0000000000000002"]
CELSIUS += ["30", "1e300", "1.7976931348623157e308"]
NAMES = ["radius", "conductivity", "diffusivity", "transfer-coefficient", "tolerance"]
MINUTES = ["1", "1000000", "9223372036854775807"]
STEPS = ["1", "59999", "9223372036854775807"]
FREEZING = (
    "cooltime: warning: in air below 0 °C the fruit may freeze, which this estimate leaves out. "
    "Give its freezing point as --surface-limit to check\n"
)


def warning_for(options):
    given = dict(option.partition("=")[::2] for option in options)
    is_due = float(given["--air"]) < 0 and not given.keys() & {"--surface-limit", "--warming"}
    return FREEZING if is_due else ""


def run(options):
    result = subprocess.run(
        [os.environ["PROGRAM"], *options], capture_output=True, encoding="utf-8", timeout=10
    )
    assert not re.search("NaN|Infinity", result.stdout + result.stderr), result
    assert result.returncode != 0 or result.stderr == warning_for(options), result
    if suggestion := re.search(r"use --air (\S+)\n", result.stderr):
        unchanged = [option for option in options if not option.startswith("--chart")]
        assert run([*unchanged, f"--air={suggestion[1]}"]).returncode == 0, result
    return result


def draw_limit_or_chart(rng):
    limit, chart = f"--surface-limit={rng.choice(CELSIUS)}", f"--chart={rng.choice(MINUTES)}"
    return rng.choice([[limit], [chart], [limit, chart]])


def draw_timer(rng):
    timer, limit = f"--timer={rng.choice(STEPS)}", f"--surface-limit={rng.choice(CELSIUS)}"
    return rng.choice([[timer], [timer, limit]])


def check_added(options, answer, added):
    """Adds options to a command that has an answer, and returns the exit code."""
    names = [option.partition("=")[0] for option in added]
    result = run(options + added)
    if result.returncode == 0:
        assert result.stdout.startswith(answer), result
        if "--timer" in names:
            assert result.stdout.splitlines()[-1].startswith("Set the timer to "), result
    else:
        reason = {1: "can't work out", 2: "|".join(names), 3: "can't keep"}
        assert re.fullmatch(f"cooltime: ({reason[result.returncode]}).*\n", result.stderr), result
        assert not result.stdout, result
    return result.returncode


rng, whole_fruit_rng, timer_rng = random.Random(1), random.Random(2), random.Random(3)
codes, whole_fruit_codes, timer_codes = set(), set(), set()
for _ in range(1000):
    # The target is always in range, so none of these may be rejected.
    air, target, start = sorted(rng.sample(CELSIUS, 3), key=float, reverse=rng.random() < 0.5)
    options = [f"--{name}={rng.choice(POSITIVE)}" for name in NAMES]
    options += [f"--start={start}", f"--air={air}", f"--target={target}"]
    if float(air) > float(start):
        options.append("--warming")
    result = run(options)
    if result.returncode == 0:
        assert result.stdout.startswith("Time for"), result
        for _ in range(5):
            limit_or_chart, timer = draw_limit_or_chart(whole_fruit_rng), draw_timer(timer_rng)
            whole_fruit_codes.add(check_added(options, result.stdout, limit_or_chart))
            timer_codes.add(check_added(options, result.stdout, timer))
    else:
        assert result.returncode == 1 and not result.stdout, result
        assert re.fullmatch(r"cooltime: can't .*\n", result.stderr), result
    codes.add(result.returncode)

assert codes == {0, 1} and whole_fruit_codes == timer_codes == {0, 1, 2, 3}
