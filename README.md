# cooltime

Estimates how long the center of a round fruit takes to cool to a target temperature. It treats the
fruit as a uniform sphere, sums the series for radial heat conduction, and gives an upper bound on
the error. It can also chart the whole fruit's temperatures, hold its surface to a limit, and say
what to set the cooler's timer to.

Build it with `stet build`, which writes tmp/main. For a melon of 8 cm radius:

    $ tmp/main --radius 0.08 --conductivity 0.6 --diffusivity 1.4e-7 \
        --transfer-coefficient 25 --start 30 --air 2 --target 7
    Time for the center to reach 7 °C: 18419.2 s (5 h 6 min 59.2 s)
    Biot number: 3.333
    Series terms used: 1
    Error from the terms left out: at most 0.00074 °C
    Error including rounding: at most 0.00075 °C (tolerance 0.01 °C)

| Option | Unit |
|-|-|
| `--radius` | m |
| `--conductivity` | W/(m K) |
| `--diffusivity` | m²/s |
| `--transfer-coefficient` | W/(m² K) |
| `--start`, `--air`, `--target` | °C |
| `--tolerance`, which is 0.01 if it's left out | °C |
| `--warming`, to warm the fruit and not cool it | It takes no value |
| `--surface-limit`, the coldest that the surface may get, or with `--warming` the warmest | °C |
| `--chart`, to list the fruit's temperatures at that step | whole minutes |
| `--timer`, to give the setting for a timer with that step | whole minutes |

Without `--warming`, air that's warmer than the fruit is refused, since `--start` and `--air` may be
swapped. With it, air that's colder than the fruit is refused.

It exits with 0 for an answer, 1 if it can't meet the tolerance, and 2 for a bad option, air or a
limit on the wrong side, a target that's never reached, or a chart or a timer setting that's too
long. It exits with 3 if the surface would pass its limit, with 1 too for numbers that it can't
compute with, and with 101 if it can't write its output. The reason goes to standard error.

## Freezing
Freezing and thawing are left out, so the times and bounds don't hold for fruit that does either.
The program doesn't know your fruit's freezing point. So when it gives an answer for air below 0 °C,
with neither `--surface-limit` nor `--warming`, it also writes this to standard error:

    cooltime: warning: in air below 0 °C the fruit may freeze, which this estimate leaves out. Give its freezing point as --surface-limit to check

## The whole fruit
`--surface-limit T` only gives a time if the surface hasn't passed T by then. T has to be colder
than the target, or with `--warming` warmer. With `--air -4.1 --surface-limit -0.8`, the melon's
answer gains this line:

    Surface at that time: -0.74 °C (limit -0.8 °C)

In air at -5 °C it's refused, and the reason suggests air in whole tenths of a degree. That air
*works*: the same command with it, less any chart, gets an answer. Without `--timer`, air that's a
tenth colder (with `--warming`, warmer) doesn't:

    cooltime: can't keep the surface limit of -0.8 °C: the surface would be at -1.37 °C when the center is ready. To keep it, use --air -4.1

`--chart N` ends the answer with the center, the average by volume and the surface, every N minutes
and at the printed time. Its columns are parted by tabs, for pasting into a spreadsheet. It may have
1,000 rows, counting `end`. For the melon in air at 2 °C, with `--chart 120`:

    Temperatures in °C, each within 0.01 °C:
    Minutes	Center	Average	Surface
    0	30.00	30.00	30.00
    120	20.96	12.64	7.95
    240	10.13	6.44	4.46
    end	7.00	4.73	3.51

The two options work alone, together and with `--warming`, and never change the first five lines.
Their temperatures have 2 decimals, or more if the tolerance is finer, and are rounded to nearest.
If they can't be worked out that closely, as in the melon's chart at 12 decimals, it exits with 1.

## The timer
`--timer N` rounds the printed time up to a multiple of N minutes, for a timer that's set in steps.
With `--timer 15`, the melon's answer gains this line:

    Set the timer to 5 h 15 min (center then 6.72 °C)

By then the center may be past the target by more than the tolerance, so its temperature is shown,
with a chart's decimals and rounding. If that can't be worked out closely enough, it exits with 1.
A setting of 1,000 hours or more is refused with 2. The line comes last, apart from a chart, and the
other lines and the chart are still about the printed time.

The cooler runs until the timer stops it, so a surface limit has to be kept until then too, and
suggested air allows for that. With `--air -4.1 --surface-limit -0.8`, the melon gets a setting for
`--timer 15`, but `--timer 60` exits with 3:

    cooltime: can't keep the surface limit of -0.8 °C: the surface would be at -1.11 °C at the --timer setting, 4 h 0 min. To keep it, use --air -3.7

With `--timer`, you're told the nearest air that works, in whole tenths, whether it's milder or
harsher than yours. A tie goes to the colder, or with `--warming` the warmer, since it's quicker.
That's promised within 100 °C of your air. If none that near works, you're told some other air that
does, or that none was found. Ruling out all of those tenths takes a second or two, or about ten
with a very fine tolerance and a target next to the start.

Air that's milder than the suggestion may need another step, and so pass the limit. So run the
command again with the air that you mean to use.

## What the bounds mean
At the printed time, the sphere's center has reached the target, and is past it by no more than
the last line says. The bounds are on temperature, and not on time: where the center barely moves,
as it does just after the start, use a finer tolerance to pin the time down. They don't cover how
a real fruit differs from a uniform sphere, as by evaporation or respiration.

After the first, the series' terms alternate in sign and shrink, so all that are left out come to
no more than the first of them. The top of src/series.stet derives this. Terms are added two at a
time, since an odd count errs toward a longer wait. The working is in interval arithmetic, so the
last line also covers the rounding of the inputs, the eigenvalues, the sum and the printed time.

The terms for the surface and the average don't alternate, so they have another bound. Each is a
positive weight times exp(-λ² Fo), where λ is its eigenvalue and Fo the Fourier number. The weights
add up to 1, since the fruit starts at one temperature throughout, and the eigenvalues rise. So all
the terms left out come to no more than exp(-λ² Fo) of the starting difference from the air, with
the λ of the first of them.

For the chart, the surface line and the timer, terms are added until that's a millionth of a unit of
the last decimal, which takes hundreds at a very early row. The bound, or the center's own, goes
into each temperature's interval, along with the rounding. A temperature is only shown if its whole
interval is within 0.51 of a unit of it. A limit is only kept if the whole interval is short of it,
or if it's at or beyond the air temperature. The surface only moves toward the air temperature, so
it has then kept the limit all along.

## How it's checked
The proofs are about the series, worked out from your numbers with every rounding allowed for
(src/sphere.stet). So in the first two lists, "the center" and "the surface" mean what the series
says of them. **That the series is true of a real sphere is only tested.** So are reading your
options, and turning the results into the text that you see.

**Proved, for every input:**
- You only get a warming time with `--warming`, and a cooling time without it. Air on the wrong side
  exits with 2, whatever the target and the tolerance are. No other air is refused for its side.
- A target is rejected exactly when it's outside the range from the start to the air, or is the air
  temperature. The reason that's chosen is true.
- The center has reached the target by the time that you're given. That time is 0 s exactly when the
  target is the starting temperature.
- Both error bounds are for that very time. One is at least the first term left out, and the other
  at least the center's distance from the target. That the first term left out covers all the rest
  is argued above, and only tested.
- The time is a moment at which the terms that were used just reach the target, rounded up to 6
  figures or more. More terms may shorten it. How much the rounding adds is only tested.
- The hours, minutes and seconds add up to the time, to the whole second.
- A time that's found is printed, unless the limit, the chart or the timer is refused. Without those
  options, nothing is added to its five lines.
- The timer's setting is the first multiple of your step that isn't before the time, so the center
  has reached the target by then. It's only refused as too long if it would be 1,000 hours or more.
- You only get a time or a setting by which the surface hasn't passed your limit. A limit at or
  beyond the air temperature is never said to be passed.
- A cooling time for air below 0 °C either keeps your limit, or comes after the warning of freezing.
  You get no warning with a limit, with `--warming`, for other air or with a refusal.
- With `--timer`, if any air in whole tenths within 100 °C of yours works, you're told the nearest,
  and a tie goes to the quicker. That's measured from your air rounded to a twentieth of a degree,
  toward the milder, which changes no choice. That rounding is only tested, as is turning a count of
  tenths into a temperature.
- A limit is refused for its side exactly when it isn't colder than the target, or with `--warming`
  warmer.
- Each temperature in the chart, the surface line or the timer's line is the one for its own place
  and time. A chart has at most 1,000 rows. Which rows it has is only tested.
- The command can't crash. The search for the time always ends, and neither the time nor a bound is
  ever a NaN.
- The arithmetic allows for its own rounding, even through overflow and underflow: each sum,
  difference, product, quotient and square root is a range that contains the exact answer.

**Checked on every run,** with a proof that the check is never skipped:
- You only get a time if both error bounds are within your tolerance. If a tolerance is refused as
  too fine, the bound in the reason is larger than it.
- Shortening a time or a bound to fewer figures never lowers it.
- The Biot number is within 0.001% before it's rounded to 4 figures, or else there's no answer.
- A temperature is only shown if it's right to within 0.51 of a unit of its last decimal. It has 2
  decimals, or the fewest more that make that unit no larger than your tolerance.
- Air is only suggested once it has been tried: the same command with that air, less any chart, gets
  an answer that keeps your limit. Without `--timer`, the next harsher tenth has been tried too, and
  failed.

**Only tested: that the series is true of a real sphere.** The prover knows nothing of heat, π or
the exponential, so these are argued in the comments:
- The series solve the heat equation, the terms left out are within the two bounds under "What the
  bounds mean", and the center and the surface only move toward the air temperature. Tests use a
  textbook table, the method of images and a direct solution of the heat equation.
- Each term's eigenvalue, coefficient and weights are right. The proofs take these from the
  program's own code, so they wouldn't catch a slip there. Tests compare them with exact fractions
  and the textbook formulas.
- `F64.exp` is off by less than one unit in the last place, as Stet documents. The program is proved
  to leave room for that much.
- What's proved of the floats in a range also holds for the real numbers between them.

**Also only tested:**
- Ordinary inputs get an answer, promptly and with a finite time. A program that always said that it
  couldn't compute one would meet the proofs.
- A limit is only said to be passed if the surface passes it, or very nearly does.
- Without `--timer`, air is found to suggest. With it, the search can miss air that's more than
  100 °C from yours.
- The limit's, the chart's and the timer's refusals come in the right order, with the right exit
  codes.

test/true_bounds.py, test/whole_fruit.py and test/timer.py compare the printed numbers with the
series in 70 digits, and test/extremes.py tries numbers at the ends of the floats' range.
