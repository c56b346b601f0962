# Notes

## Open questions about the spec
- **May the air be warmer than the fruit?** The spec speaks of cooling, but gives the target's range
  as "from starting to air temperature". The same series covers warming, so it's accepted.
- **What if the starting, air and target temperatures are all the same?** The time could be 0, but
  the spec rejects the air temperature as a target, so it's rejected.
- **Does the tolerance cover rounding?** The spec only asks it of the terms left out. That bound
  could be driven far below the rounding error, and would then mislead, so the tolerance has to
  cover both. The program prints the bound on the terms left out by itself too.

## Rules that must always hold
1. The terms left out never change the center's temperature by more than the bound that I'm shown.
2. If I'm given a time, the center is within my tolerance of the target at that time, as it's
   printed. Otherwise I'm told that the tolerance can't be met, and get no time.
3. I'm never told to take the fruit out before its center has reached the target.
4. A target outside the range from the starting to the air temperature, or equal to the air
   temperature, is rejected with a reason. No other target is rejected as unreachable.
5. Whatever numbers I type, I get an answer or a reason, and never a hang, a crash or a NaN.
