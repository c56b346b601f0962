# cooltime

cooltime tells a packinghouse operator how long a round fruit takes to cool, until its center
reaches a target temperature. It treats the fruit as a uniform sphere, and gives an upper bound on
the error of its working. It can also hold the fruit's surface to a limit, chart its temperatures,
and say what to set the cooler's timer to.

## Running it
Build it with `stet build`, which writes tmp/main. This cools a melon of 8 cm radius from 30 °C to
7 °C, in air at 2 °C:

    $ tmp/main --radius 0.08 --conductivity 0.6 --diffusivity 1.4e-7 \
        --transfer-coefficient 25 --start 30 --air 2 --target 7
    Time for the center to reach 7 °C: 18419.2 s (5 h 6 min 59.2 s)
    Biot number: 3.333
    Series terms used: 1
    Error from the terms left out: at most 0.00074 °C
    Error including rounding: at most 0.00075 °C (tolerance 0.01 °C)

The first line is the answer. By that time the center has reached the target, and is past it by no
more than the last line says, which is always within your tolerance. The Biot number compares the
heat transfer at the surface with the conduction inside.

The options in that example are required, and the others are optional.

| Option | What it gives | Unit |
|-|-|-|
| `--radius` | The fruit's radius | m |
| `--conductivity` | Its thermal conductivity | W/(m K) |
| `--diffusivity` | Its thermal diffusivity | m²/s |
| `--transfer-coefficient` | The heat transfer coefficient at its surface | W/(m² K) |
| `--start` | Its starting temperature | °C |
| `--air` | The air temperature | °C |
| `--target` | The temperature for the center to reach | °C |
| `--tolerance` | The largest error to accept, which is 0.01 if it's left out | °C |
| `--warming` | That the fruit is to be warmed, and not cooled | It takes no value |
| `--surface-limit` | The coldest that the surface may get, or with `--warming` the warmest | °C |
| `--timer` | The step that the cooler's timer is set in | whole minutes |
| `--chart` | The step between the rows of a chart | whole minutes |

Without `--warming`, air that's warmer than the fruit is refused, since `--start` and `--air` may be
swapped. With it, air that's colder than the fruit is refused.

## Exit codes
A refusal writes its reason to standard error, and nothing to standard output.

| Code | Meaning |
|-|-|
| 0 | You have an answer, perhaps with a warning of freezing. |
| 1 | The tolerance can't be met, a temperature can't be worked out closely enough to show, or the numbers are too extreme to compute with. |
| 2 | An option is bad, the air or the limit is on the wrong side, the target is never reached, or the chart or the timer's setting is too long. |
| 3 | The surface would pass its limit. |
| 101 | The output couldn't be written. |

## What the estimate leaves out
- **A real fruit isn't a uniform sphere.** The bounds don't cover the difference, such as
  evaporation or respiration.
- **The bounds are on temperature, and not on time.** Where the center barely moves, as it does just
  after the start, the wait can be longer than it needs. Use a finer tolerance to pin it down.
- **Freezing and thawing are left out,** so the times and bounds don't hold for fruit that does
  either.

The program doesn't know your fruit's freezing point. So when it gives an answer for air below 0 °C,
with neither `--surface-limit` nor `--warming`, it also writes this to standard error:

    cooltime: warning: in air below 0 °C the fruit may freeze, which this estimate leaves out. Give its freezing point as --surface-limit to check

## The limit, the timer and the chart
These three options work alone, together and with `--warming`, and never change the first five
lines. Their temperatures are rounded to nearest. They have 2 decimals, or the fewest more that make
a unit of the last no larger than the tolerance. If they can't be worked out that closely, as in the
melon's chart at 12 decimals, you get no answer.

Each example below adds options to the melon's command. If an option is given twice, the last value
counts.

### Keeping the surface within a limit
`--surface-limit T` only gives a time if the surface hasn't passed T by then. T has to be colder
than the target, or with `--warming` warmer. A limit at or beyond the air temperature is always
kept. With `--air -4.1 --surface-limit -0.8`, the answer gains this line:

    Surface at that time: -0.74 °C (limit -0.8 °C)

With `--air -5 --surface-limit -0.8`, it's refused:

    cooltime: can't keep the surface limit of -0.8 °C: the surface would be at -1.37 °C when the center is ready. To keep it, use --air -4.1

The reason suggests air in whole tenths of a degree, or says that none was found. That air *works*:
the same command with it, less any chart, gets an answer. Without `--timer`, air that's a tenth
*harsher* (colder, or with `--warming` warmer) doesn't.

### Setting a timer
`--timer N` rounds the printed time up to a multiple of N minutes. The setting has to be under 1,000
hours. With `--timer 15`, the answer gains this line:

    Set the timer to 5 h 15 min (center then 6.72 °C)

By then the center may be past the target by more than the tolerance, so its temperature is shown.
The other lines and the chart are still about the printed time.

The cooler runs until the timer stops it, so a surface limit has to be kept until then too. With
`--air -4.1 --surface-limit -0.8 --timer 60`, the melon is refused:

    cooltime: can't keep the surface limit of -0.8 °C: the surface would be at -1.11 °C at the --timer setting, 4 h 0 min. To keep it, use --air -3.7

With a timer, you're told the nearest air that works, whether it's milder or harsher than yours. A
tie goes to the harsher, since it's quicker. That's promised within 100 °C of your air. If none that
near works, you're told some other air that does, or that none was found. Ruling out all of those
tenths takes a second or two, or about ten with a very fine tolerance and a target near the start.

Air that's milder than the suggestion may need another step, and so pass the limit. So run the
command again with the air that you mean to use.

### Charting the whole fruit
`--chart N` ends the answer with the center, the average by volume and the surface, every N minutes
and at the printed time. Its columns are parted by tabs, for pasting into a spreadsheet. It may have
1,000 rows, counting `end`. With `--chart 120`, the answer gains these lines:

    Temperatures in °C, each within 0.01 °C:
    Minutes	Center	Average	Surface
    0	30.00	30.00	30.00
    120	20.96	12.64	7.95
    240	10.13	6.44	4.46
    end	7.00	4.73	3.51

## How the error is bounded
The program sums the standard series for heat conduction in a sphere, and adds terms until the bound
meets your tolerance. After the first, the center's terms alternate in sign and shrink, so all that
are left out come to no more than the first of them. The average and the surface have a bound of
their own. The top of src/series.stet derives both.

The working is in interval arithmetic, so the bound on the answer's fifth line also covers the
rounding of the inputs, the eigenvalues, the sum and the printed time.

## What's proved, and what's only tested
The proofs are about the series, worked out from your numbers with every rounding allowed for. So in
the first two lists, "the center" and "the surface" mean what the series says of them.

**Proved, for every input:**
- The center has reached the target by the time that you're given, and both error bounds are for
  that very time.
- A target is rejected exactly when it's outside the range from the start to the air, or is the air
  temperature.
- You only get a warming time with `--warming`, and a cooling time without it.
- You only get a time or a timer's setting by which the surface hasn't passed your limit.
- A cooling time for air below 0 °C either keeps your limit, or comes after the warning of freezing.
- The timer's setting is the first multiple of your step that isn't before the time.
- With `--timer`, if any air in whole tenths within 100 °C of yours works, you're told the nearest.
- Each temperature in the chart, the surface line or the timer's line is for its own place and time.
- The command can't crash, the search for the time always ends, and no time or bound is a NaN.

**Checked on every run,** with a proof that the check is never skipped:
- You only get a time if both error bounds are within your tolerance.
- A temperature is only shown if it's right to within 0.51 of a unit of its last decimal.
- Air is only suggested once it has been tried, and works.

**Only tested:**
- **The series is true of a real sphere.** The prover knows nothing of heat, π or the exponential.
  The proofs take each term's formula from the program, and take on trust the bounds on the terms
  left out, and that the fruit only moves toward the air temperature. Tests compare the series with
  a textbook table, a direct solution of the heat equation and a model in 70 digits.
- `F64.exp` is as accurate as Stet documents, and what's proved of the floats in a range also holds
  for the real numbers between them.
- Ordinary inputs get an answer, promptly and with a finite time. A program that always said that it
  couldn't compute one would meet the proofs.
- A limit is only said to be passed if the surface passes it, or very nearly does.
- Without `--timer`, air is found to suggest. With it, the search can miss air that's more than
  100 °C from yours, and converting temperatures to and from the tenths that it counts isn't proved.
- Your options are read rightly, the results are worded rightly, a chart has the right rows, and
  rounding the time up adds little to it.
- The refusals come in the right order, with the right exit codes.

`stet prove --list-claims` lists every claim, including the smaller ones that aren't named here.

## Changing the program
NOTES.md has the rules that must always hold, and the finer ones that this page leaves out. A change
has to pass `stet prove --thorough` and `stet test --thorough --scripts`.

| To find | Look in |
|-|-|
| The command's flow, its exit codes and the claims about what it prints | src/main.stet |
| The options, and the order of the checks | src/command.stet |
| The words of an answer, and of a refusal | src/report.stet, src/reasons.stet |
| The time, the limit, suggested air, the timer and the chart | src/cooling.stet, src/limit.stet, src/suggestion.stet, src/timer.stet, src/chart.stet |
| What the claims mean by the sphere's temperatures | src/sphere.stet |
| Tests that run the command: answers, reasons, their order and suggested air | src/main.tests, src/reasons.tests, src/command.tests, src/suggestion.tests |
| Scripts that check the built program against the model in 70 digits, and on extreme numbers | test/, where model.py and cases.py are their helpers |

Some repetition is there to catch a slip: src/sphere.stet, the other spec functions, the numbers in
claims, `Options.works_in` and the tests' models. Keep each apart from the code that it checks.
