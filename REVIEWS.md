# Reviews

## 2027-01-06, of 666097b
I found one minor bug, and no wrong time, bound, temperature or setting.

Below, "the melon" is `--radius 0.08 --conductivity 0.6 --diffusivity 1.4e-7
--transfer-coefficient 25 --start 30 --air 2 --target 7`. An option that follows it replaces its own.

### What I tried
- 5,000 random commands, against a 35-digit inverse Laplace transform that uses no eigenvalues. They
  mixed cooling and warming, limits at the surface's own temperature, charts near 1,000 rows and
  timers, with targets next to the start and the air, and tolerances from 1e-9 to 10. I checked the
  time, the total bound, the temperatures, the rows, the setting, the exit code and the suggested
  air. The slowest took 0.08 s.
- 15,000 commands with round numbers for real fruit, in which I followed each suggestion of air, and
  tried nearby tenths where there was none. A third had tolerances from 1e-10 to 1e-12, and for
  those I also gave back the finest bound that was offered, which was always accepted.
- Odd numbers and steps (`nan`, `0,08`, `1e400`, `15.0`, 2^63, bytes that aren't UTF-8), repeated
  and misspelled options, and a full or closed standard output.

### Bug
**With `--timer` and a very fine tolerance, the air that's suggested can get no time.**
- Input: the melon with `--air -5 --surface-limit -0.8 --timer 30 --tolerance 1e-12`.
- Right answer: exit 3, suggesting air with which that command gets a time, such as `--air -3.5`.
  NOTES.md promises that, and excuses only a chart and a setting that's too long.
- What it did: it said "To keep it, use --air -3.7". With that air, the same command exits with 1:
  "can't work out the fruit's temperatures closely enough to show 12 decimals". So does -3.6.
- I saw it 28 times, all at 1e-12, so an operator is unlikely to meet it.

### For the owner to decide
NOTES.md or README.md allows each of these, but a user could be the worse for it.
1. **With a coarse timer, the suggested air can cost a whole step.** The melon with
   `--air -4.1 --surface-limit -0.8 --timer 120` is told to use -1.9, which takes 6 h and leaves the
   center at 1.98 °C, for a target of 7. Air at -3.7 keeps the limit too, takes 4 h and leaves it at
   6.08 °C. From `--air -5`, the program does suggest -3.7. Should it always suggest the working air
   that's nearest to what was asked?
2. **Air that's milder than the suggestion isn't always safe, and nothing says so.** With that limit
   and timer, -3.7 keeps the limit, but -2.2 needs 6 h and takes the surface to -1.02 °C. The program
   refuses -2.2 if it's asked, but an operator who adds a margin may not ask.
3. **It can say that no air was found when some would do.** `--radius 0.01 --conductivity 0.5
   --diffusivity 1.4e-7 --transfer-coefficient 5 --start 20 --air 0 --target 4 --surface-limit 3.95
   --timer 120` gets no suggestion, though `--air 3.1` gets a setting. I only saw this with a timer
   and a limit within a tenth of a degree of the target.
4. **Suggested air can need a setting that's refused as too long.** The melon with
   `--radius 1.4 --air -5 --surface-limit 6 --timer 15` is told to use 6.0, which exits with 2.
5. **A target very near the start gets a longer wait than it needs.** The melon with
   `--target 29.9999999` gets 1234.84 s, and with `--tolerance 1e-10` gets 594.733 s.
6. **A limit that's only passed by the setting gives no answer at all,** which the timer's ticket
   didn't ask for. That's the open question in NOTES.md, and its example runs as it says.

### A slip in README.md
It said that the melon's chart can't be shown at 11 decimals. With its `--chart 120` it can, and
it's refused at 12.

## 2027-01-06, a second review, of cfbb382
I found no new bug. The code is the same as in the review above, so its bug and its gaps are still
open. "The melon" means what it does there.

### What I tried
- 25,000 commands at extreme scales, since test/extremes.py doesn't check that such answers are
  right. They had Biot numbers, times and temperatures from all over the floats' range, and Biot
  numbers of exactly 1, 1.5 and 2. I checked the 16,000 answers against the textbook series in 70 to
  700 digits: the time, the Biot number, the total bound, the surface, the setting, and a chart's
  first and last rows. I also checked the bound on the terms left out, which the review above
  didn't. The slowest took 0.23 s. The only oddity was that a tolerance such as 6.84e-323 is read as
  7e-323, which NOTES.md allows.
- 3,150 commands built from a known answer, so that the time fell on an edge or just beside it: a
  minute, an hour, a day, a chart's last row, 999 h 59 min, 1,000 hours, a billion minutes, 2^53 s
  and 1e21 s. The hours and minutes, the rows, the settings and the exit codes were all right.
- 20,000 problems for real fruit, with air in hundredths of a degree and tolerances from 0.01 to 1.
  Each suggested air worked, and the next harsher tenth didn't.
- About 80 odd command lines, mostly to see whether a limit could be dropped or misread: empty and
  missing values, `none`, `--`, shortened names, `--warming=false`, `-.8`, `-0`, and Unicode dashes
  and digits. Each was read rightly or refused with 2.

### For the owner to decide
NOTES.md or README.md allows each of these. They're numbered on from the list above.

7. **With a timer, the suggested air can be far colder than the air that was refused.** This is
   gap 1 in the other direction, and NOTES.md speaks only of air that's "a little harsher". The
   melon with `--radius 0.02 --transfer-coefficient 10 --air -4.71 --surface-limit -0.8 --timer 60`
   is told to use -13.2. That keeps the limit, but with only 0.01 °C to spare, and leaves the center
   at 1.38 °C, for a target of 7. Air at -4.8 gets the same setting, 1 h, with the center at 6.95 °C
   and the surface at 5.20 °C. From `--air -4.7`, the suggestion is -3.7. Harsher air was suggested
   for 5 of the 20,000 problems, each with a timer and with air between two tenths. Should it
   suggest the working air that's nearest to what was asked?
8. **Without a limit, a setting can freeze the fruit while every temperature shown is above zero.**
   The melon with `--air -20 --timer 15` gets "center then 4.86 °C", when its average is at -6.33 °C
   and its surface at -12.41 °C. `--air -20 --target -10` gets a time too, though the model has no
   freezing in it. README.md names evaporation and respiration as left out. Should it name freezing?
9. **Of two limits, the stricter can be dropped without a word,** since the last value counts. The
   melon with `--air -5 --surface-limit -0.8 --surface-limit -2` gets a time, with its surface at
   -1.37 °C. Should a repeated option be refused?
10. **A loose tolerance can cost a whole step of the timer.** The melon with `--start 8 --timer 15`
    gets 1 h 30 min, and with `--tolerance 1` gets 1 h 45 min.
11. **The finest bound that's offered may not work with `--timer`.** The melon with
    `--timer 15 --tolerance 1e-20` is offered 1.5e-13, which then exits with 1: "can't work out the
    fruit's temperatures closely enough to show 13 decimals". That reason doesn't name
    `--tolerance`, though 1e-12 gets a setting.
