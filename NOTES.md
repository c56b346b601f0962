# Notes

## Open questions about the spec
- **May the air be warmer than the fruit?** The spec speaks of cooling, but gives the target's range
  as "from starting to air temperature". The same series covers warming, so it's accepted. The
  risk is a swapped `--start` and `--air`, which gives the README's melon 1 h 29 min in place of
  5 h 7 min, with no warning. Refusing warmer air would catch that.
- **What if the starting, air and target temperatures are all the same?** The time could be 0, but
  the spec rejects the air temperature as a target, so it's rejected.
- **Does the tolerance cover rounding?** The spec only asks it of the terms left out. That bound
  could be driven far below the rounding error, and would then mislead, so the tolerance has to
  cover both. The program prints the bound on the terms left out by itself too.
- **Should the time have a bound of its own?** The spec's tolerance is on temperature, so a target
  very near the start can get a longer wait than it needs. At the default tolerance, the melon's is
  0.1% too long for 29 °C, 13% for 29.999 °C and 83% for 29.999999 °C. It's never too short. The
  program could add terms until the time settles too.
- **Should temperatures be compared as they're typed?** They're compared as floats. So from a start
  of 30 °C, a target of 30.00000000000000001 °C takes 0 s, where the spec would reject it. Telling
  them apart would take exact decimals, and no thermometer can.

## Rules that must always hold
1. The terms left out never change the center's temperature by more than the bound that I'm shown.
2. If I'm given a time, the center is within my tolerance of the target at that time, as it's
   printed. Otherwise I'm told that the tolerance can't be met, and get no time.
3. I'm never told to take the fruit out before its center has reached the target.
4. A target outside the range from the starting to the air temperature, or equal to the air
   temperature, is rejected with a reason. No other target is rejected as unreachable.
5. Whatever numbers I type, I get an answer or a reason, and never a hang, a crash or a NaN.

## Other rules
- A target equal to the starting temperature takes 0 s, with no terms and no error.
- The radius, conductivity, diffusivity, transfer coefficient and tolerance have to be above 0, and
  no temperature may be below -273.15 °C. Numbers are read as 64-bit floats, so two temperatures
  that agree to about 16 figures count as equal.
- There's no limit on the count of terms. The program gives up when more of them no longer shorten
  the time, and reports the finest bound that it reached, which it accepts as a tolerance.
- If the working overflows or underflows, or the target is within rounding of the air temperature,
  the program says that it can't bound the error, and exits with 1.
- The time is rounded up to 6 figures, or to more if the tolerance needs them. The bounds are
  rounded up to 2 figures. From just over a minute to a billion minutes, exactly the same time is
  also shown in hours, minutes and seconds.
- The Biot number is worked out to within 0.001%, and rounded to 4 figures unless that would
  overflow. If underflow leaves it less certain than that, the program exits with 1, as above.
- If an option is given twice, the last value counts.
