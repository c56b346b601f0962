# cooltime

Estimates how long the center of a round fruit takes to cool to a target temperature. It treats the
fruit as a uniform sphere, sums the series for radial heat conduction, and gives an upper bound on
the error.

Build it with `stet build`, which writes tmp/main. For a melon of 8 cm radius:

    $ tmp/main --radius 0.08 --conductivity 0.6 --diffusivity 1.4e-7 \
        --transfer-coefficient 25 --start 30 --air 2 --target 7
    Time for the center to reach 7 °C: 18419.2 s (about 5 h 7 min)
    Biot number: 3.333
    Series terms used: 1
    Error from the terms left out: at most 0.00074 °C
    Error including rounding: at most 0.00075 °C (tolerance 0.01 °C)

| Option | Unit |
|-|-|
| `--radius` | m |
| `--conductivity` | W/(m K) |
| `--diffusivity` | m²/s |
| `--transfer-coefficient` | W/(m² K) |
| `--start`, `--air`, `--target` | °C |
| `--tolerance`, which is 0.01 if it's left out | °C |

It exits with 0 for an answer, 1 if it can't meet the tolerance, and 2 for a bad option or a target
that's never reached. The reason goes to standard error.

## What the bounds mean
At the printed time in seconds, the sphere's center has reached the target, and is past it by no
more than the last line says. The bounds are on temperature, and not on time: where the center
barely moves, as it does just after the start, use a finer tolerance to pin the time down. They
don't cover how a real fruit differs from a uniform sphere, as by evaporation or respiration.

After the first, the series' terms alternate in sign and shrink, so all that are left out come to
no more than the first of them. The top of src/series.stet derives this. Terms are added two at a
time, since an odd count errs toward a longer wait. The working is in interval arithmetic, so the
last line also covers the rounding of the inputs, the eigenvalues, the sum and the printed time.

## How it's checked
- **Proved:** A target is rejected exactly when it's outside the range or is the air temperature,
  and the reason that's chosen is true. The calculation always ends, and can't crash.
- **Checked on every run:** A time is only given if its error bound is within the tolerance. It's
  proved that no path skips this, and that a tolerance that's refused as too fine is below the bound
  that's reported.
- **Only tested:** That the bounds are true, that the time is never early, that ordinary inputs get
  an answer, and the reading and printing. test/true_bounds.py compares the printed numbers with
  the series in 70 digits. Other tests use a textbook table, the method of images, a direct solution
  of the heat equation, and numbers at the ends of the floats' range.
