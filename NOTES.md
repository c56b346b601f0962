# Notes

## Open questions about the spec
None.

## Rules that must always hold
1. The terms left out never change the center's temperature by more than the bound that I'm shown.
2. If I'm given a time, the center is within my tolerance of the target at that time, as it's
   printed. Otherwise I'm told that the tolerance can't be met, and get no time. Only at the timer's
   setting may the center be further past the target.
3. I'm never told to take the fruit out before its center has reached the target.
4. A target outside the range from the starting to the air temperature, or equal to the air
   temperature, is rejected with a reason. No other target is rejected as unreachable.
5. Whatever numbers I type, I get an answer or a reason, and never a hang, a crash or a NaN.
6. I never get a warming time unless I asked for warming, and never a cooling time if I did.
7. If the air is on the side that I said it was, I'm never refused for its side, and get just the
   answer or the reason that my numbers call for.
8. I'm never given a time by which the surface has passed my limit, and air that's suggested to me
   does keep it. The timer's setting counts as such a time.
9. Every temperature in the chart or the surface line is within my tolerance of the sphere's true
   one.
10. The setting is a whole number of my timer's steps, and never stops the cooler before the center
    has reached the target.
11. The temperature in the timer's line is within my tolerance of the center's true one at that
    setting.
12. I never get a cooling time for air below 0 °C without either my surface limit being kept or a
    warning of freezing.
13. If I run the same command with the air that's suggested, less any chart, I get an answer.
14. With a timer, if any air in whole tenths within 100 °C of mine works, I'm told the nearest.

## Other rules
- Without `--warming`, air that's warmer than the starting temperature is refused. The reason gives
  both temperatures, says that `--start` and `--air` may be swapped, and names `--warming`.
- With `--warming`, which takes no value, air that's colder than the starting temperature is
  refused. The reason gives both temperatures, says that the air is colder than the fruit, and names
  `--warming`.
- Those two refusals exit with 2, and print nothing on standard output. They come after the checks
  on each option's own value, and before any check on the target or the tolerance. So they apply
  whatever the target is, even the starting temperature.
- Fruit that starts at the air temperature is rejected, with or without `--warming`, even if the
  target is that temperature too.
- Any other fruit that isn't refused takes 0 s to reach its starting temperature, with no terms and
  no error.
- The tolerance covers rounding as well as the terms left out.
- The time has no bound of its own. The tolerance is on temperature, so a target very near the start
  can get a longer wait than it needs.
- The radius, conductivity, diffusivity, transfer coefficient and tolerance have to be above 0, and
  no temperature may be below -273.15 °C. Numbers are read as 64-bit floats, so two temperatures
  that agree to about 16 figures count as equal.
- There's no limit on the count of terms. The program gives up when more of them no longer shorten
  the time, and reports the finest bound that it reached, which it accepts as a tolerance.
- If the working overflows or underflows, or the target is within rounding of the air temperature,
  the program says that it can't bound the error, and exits with 1.
- The time is rounded up to 6 figures, or to more if the tolerance needs them. The bounds are
  rounded up to 2 figures. From just over a minute to a billion minutes, exactly the same time is
  also shown in hours, minutes and seconds.
- The Biot number is worked out to within 0.001%, and rounded to 4 figures unless that would
  overflow. If underflow leaves it less certain than that, the program exits with 1, as above.
- If an option is given twice, the last value counts.
- The warning of freezing is written before the answer, even one of 0 s. If standard error can't be
  written, the answer and its exit code stay the same.
- `--surface-limit` is checked like the other temperatures. It has to be colder than the target, or
  with `--warming` warmer, or else the program exits with 2 and names it.
- The limit is judged on the surface's unrounded temperature at the printed time, and at the timer's
  setting if there is one. A limit at or beyond the air temperature is always kept. A surface that
  passes it exits with 3, and so may one that comes within a hundredth of a unit of the last
  decimal.
- That reason gives the surface's temperature and the limit. It suggests air in whole tenths of a
  degree that works, as rule 13 says, or else says that none was found.
- Without `--timer`, air that's a tenth colder (with `--warming`, warmer) than the suggestion doesn't
  work. The wait jumps where the center takes more terms, so more than one air can fit that
  description. Any of them may be suggested, even one that's a little harsher than what was refused.
- With `--timer`, nearness is judged by the shortest decimal that's read as the same float as my
  air. So figures past about the 16th don't break a tie.
- If the limit is only passed by the setting, the reason gives the setting and the surface's
  temperature then, and names `--timer`. If it's passed by the printed time, the reason is the one
  without `--timer`, apart from its advice on air.
- `--chart` takes whole minutes, 1 or more, read as a 64-bit integer. It has a row for each multiple
  strictly before the printed time, and then `end`. More than 1,000 rows, counting `end`, exits with
  2 and names it.
- `--timer` is checked like `--chart`. The setting is the printed time, rounded up to a multiple of
  it, so 0 s gives `0 min`. It's written like `45 min` under an hour, and otherwise like `5 h 0 min`,
  never in days. A setting of 1,000 hours or more exits with 2 and names `--timer`.
- The timer's line comes last, apart from a chart and its blank line. The other lines and the chart
  are about the printed time.
- The temperatures in the chart, the surface line and the timer's line have 2 decimals, or the
  fewest more that make a unit of the last no larger than the tolerance. They're rounded to nearest,
  though within a hundredth of that unit of halfway either neighbor may be shown. Zero has no minus
  sign. If they can't be worked out that closely, the program says so and exits with 1.
- No refusal prints anything on standard output. The checks go in this order: each option's own
  value, the air's side, the target and the tolerance, the limit's side, the limit itself, and the
  chart's length. A surface that can't be worked out is refused with the limit, and a chart's
  temperatures are only worked out once its length has passed. After all of those come the setting's
  length, the center's temperature at the setting, and the limit at the setting.
- The first five lines are about the center, and don't depend on `--surface-limit`, `--chart` or
  `--timer`.
