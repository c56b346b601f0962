# Notes

## Rules that must always hold
1. The terms left out never change the center's temperature by more than the bound that I'm shown.
2. If I'm given a time, the center is within my tolerance of the target at that time, as it's
   printed. Otherwise I'm told that the tolerance can't be met, and get no time. Only at the timer's
   setting may the center be further past the target.
3. I'm never told to take the fruit out, or to stop the cooler, before the center has reached the
   target.
4. A target outside the range from the starting to the air temperature, or equal to the air
   temperature, is rejected with a reason. No other target is rejected as unreachable.
5. Whatever numbers I type, I get an answer or a reason, and never a hang, a crash or a NaN.
6. I never get a warming time unless I asked for warming, and never a cooling time if I did. If the
   air is on the side that I said it was, I'm never refused for its side.
7. I'm never given a time or a timer's setting by which the surface has passed my limit.
8. Every temperature in the chart, the surface line or the timer's line is within my tolerance of
   the sphere's true one, for its own place and time.
9. The setting is a whole number of my timer's steps.
10. I never get a cooling time for air below 0 °C without either my surface limit being kept or a
    warning of freezing.
11. Air that's suggested to me works: the same command with that air, less any chart, gets an answer
    that keeps my limit.
12. With a timer, if any air in whole tenths within 100 °C of mine works, I'm told the nearest.

## Other rules
These are the ones that neither SPEC.md nor README.md gives.

### Options
- The radius, conductivity, diffusivity, transfer coefficient and tolerance have to be above 0. No
  temperature may be below -273.15 °C, and that includes the limit.
- Those numbers are read as finite 64-bit floats, so two temperatures that agree to about 16 figures
  count as equal. The minutes for `--chart` and `--timer` are read as 64-bit integers.

### Refusals
- The checks go in this order, and the first that fails gives the reason:
  1. each option's own value
  2. the air's side, whatever the target is, even the starting temperature
  3. the target, and then the tolerance
  4. the limit's side, and then the surface's temperature and the limit at the printed time
  5. the chart's length, and then its temperatures
  6. the setting's length, the center's temperature at the setting, and the limit at the setting
- The reason for air on the wrong side gives both temperatures, says whether the air is the warmer
  or the colder, and names `--warming`. Without `--warming`, it also says that `--start` and `--air`
  may be swapped.
- The reason for a limit on the wrong side, or for a chart or a setting that's too long, names the
  option.
- Fruit that starts at the air temperature is rejected, with or without `--warming`, even if the
  target is that temperature too.
- There's no limit on the count of terms. The program gives up when more of them no longer shorten
  the time, and reports the finest bound that it reached, which it accepts as a tolerance for the
  time. That can still be too fine for the temperatures of a chart, a limit or a timer.
- If the working overflows or underflows, or the target is within rounding of the air temperature,
  the program says that it can't bound the error, and exits with 1. It does the same if underflow
  leaves the Biot number less certain than 0.001%.

### The answer
- Fruit that isn't refused takes 0 s to reach its starting temperature, with no terms and no error.
- The time is rounded up to 6 figures, or to more if the tolerance needs them. The bounds are
  rounded up to 2 figures. The Biot number is rounded to 4, unless that would overflow.
- From just over a minute to a billion minutes, exactly the same time is also shown in hours,
  minutes and seconds.
- A temperature that's within a hundredth of a unit of halfway may be rounded to either neighbor.
  Zero has no minus sign.
- A chart has a row for each multiple of its step that's strictly before the printed time, and then
  `end`. It comes last, after a blank line, and the timer's line comes after the surface's.
- A setting is written like `45 min` under an hour, and otherwise like `5 h 0 min`, never in days. A
  time of 0 s gives `0 min`.
- The warning of freezing is written before the answer, even one of 0 s. If standard error can't be
  written, the answer and its exit code stay the same.

### The limit and suggested air
- The limit is judged on the surface's unrounded temperature. A surface that comes within a
  hundredth of a unit of the last decimal may count as passing it, unless the limit is at or beyond
  the air temperature.
- With `--timer`, a limit that's already passed by the printed time gets the same reason as it does
  without, apart from the advice on air.
- The wait jumps where the center takes more terms. So without `--timer`, there can be several airs
  that work where a tenth harsher doesn't. Any of them may be suggested, even one that's a little
  harsher than what was refused.
- With `--timer`, nearness is judged by the shortest decimal that's read as the same float as my
  air. So figures past about the 16th don't break a tie.
