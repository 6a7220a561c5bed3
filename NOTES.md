# Notes

## Open questions

None.

## Rules that must always hold

1. A cycle is used only if it has exactly one hump for each cylinder, and a flat slot counts as a
   weak hump and not as a missing one.
2. A cylinder is called weak only when it's low in most cycles. One bad cycle condemns nothing.
3. Without the timing pulse, no cylinder is named, and the oil test is matched to none.
4. When a cylinder is named, it's the right one for the firing order, so long as the spark is between
   30° before the top and 5° after it. There are two exceptions. One is an engine of ten or more with a
   dead cylinder, if it cranks at under about 130 rpm or has other bad leaks too. The other is a
   recording that's read upside down, because it begins within about 5 ms after the key and its surge
   is gone in about 20 ms.
5. Neither the starting surge nor a sagging battery makes a sound cylinder look weak.
6. A trace that can't be judged is refused with a reason, and never reported as a healthy engine.
7. Unless the report says that the sensor wasn't seen at rest, neither the sensor's resting level nor
   its direction changes which cylinders are called weak, apart from any that's right at the limit for
   low, and from rule 4's recording that's read upside down.
8. A recording whose humps are plainly cut off is refused, and never passes or condemns a cylinder.
   That's so whether they're cut off by a limit or by marks.
9. Up to nine cylinders, a hump under 60% of another is low, unless that other is over five times the
   hump before it. The first slot's hump comes after the last slot's.
10. With `--wasted-spark`, no cylinder is named alone, and a hump's true cylinder is one of its two
    names, within rule 4's limits.
11. A missed or stray pulse never swaps a cycle's halves, so it can't hide a weak cylinder or blame its
    partner.
12. Neither the choice of columns nor the pickup's number changes any figure or verdict, only what's
    read and the names.
13. A surge or a spark's spike that goes off the scale doesn't cost the report, or change which
    cylinders are called weak, apart from any that's right at the limit for low.
14. How a mark for a current that's off the scale is written never changes the answer.
15. From six cylinders up, nobody is sent to the valves by a figure that's too low to show a gain, which
    is one that's under 10% in both tests.
16. A spike of up to 3 ms at the spark doesn't cost the report, or change which cylinders are called
    weak, apart from any that's right at the limit for low. README.md gives the rate and the noise that
    this needs.
17. A battery's voltage never names a cylinder, with these exceptions:
    - It has just two values in the whole file, and the sensor was seen at rest.
    - Its steps are coarse, and neither the rest nor the surge was recorded.
    - It picks up the sparks' spikes.
    - Rarely, its steps are 2 V or more.
18. If the sensor was seen at rest, a pulse's column with just two values in the whole file is never
    taken for a voltage.

## Other rules

- A firing order can be written 1-3-4-2, 1,3,4,2, "1 3 4 2" or 1342, and can begin at any cylinder.
- Cells are split by commas, semicolons, tabs or bars, and may have decimal commas. Rows before the
  first that begins with a number are headings. A later row that isn't numbers refuses the file,
  unless it's only for a mark in the current's column.
- A file whose currents are all marks is a bad file.
- Marks that span no more than 11 ms are a spike's, and don't count towards humps being cut off, unless
  a row beside them is within a usual row's change of the file's highest or lowest current, once spikes
  are out. After the first second, the longest stretch of marks counts only as the second longest does.
- Longer stretches of marks are left out in finding the sensor's rest and direction. Steady cranking
  begins after the surge's first stretch, and ends before one that lasts to the end of cranking.
- A column that an option names has to be in the first row of numbers, even if it's the default one.
  `--pulse 2` needs a `--current`, since that's the current's column otherwise.
- The time's unit comes from the last heading row of two or more cells whose first names a unit or
  says "time".
- The dry and the oil test may come from different sensors.
- The line about a sensor that wasn't seen at rest follows the "Averaged" line and any about the pulse.
  With an oil test, it's only in that recording's part.
- Two files are refused as the same recording if every time, current and pulse is the same number,
  however it's written. A mark counts as the current that it takes. Other columns aren't read. A copy
  with its times shifted, or in another unit, is judged. A file that's bad or can't be judged is
  reported as that first, but for the refusals below that come last.
- If the key was turned more than once, only the longest attempt is used. A pause of under a tenth of a
  second may not be noticed.
- Times in a report count from the file's first row.
- The pickup's hump is the one that peaks from 0.3 of a slot before the pulse to 0.6 after it. If the
  pulse falls between those, or isn't steady, the recording is judged with no cylinder named. So it is
  if the next slot's hump also peaks by 0.6, or if the engine lurches and the hump peaks after 0.45. It
  lurches if the current's swings in a cycle add up to over six times its average.
- An engine of eight or more with bad leaks in most alternate places is refused as if its spark were
  wasted, or its firing order too long.
- With a steady pulse, a wasted spark is refused without its option, except in a twin. So is a firing
  order of the wrong length, unless the humps happen to fit it, as a twin's fit a four with two dead
  cylinders. A report in which every second cylinder is under 30% warns of both or, with the option,
  only of the length. Without the pulse the length can't be checked, but low humps in changing places
  get a warning.
- With `--wasted-spark`, every second pulse begins a cycle, counting from the first in steady cranking.
  A stray pulse or a missed one in mid-cycle costs nothing. The count is in doubt if no cycle begins
  within 0.15 of a cycle from when it's due, three times running. So it is if, across a missed or stray
  pulse, a hump goes from over 10 points below its partner to over 10 above. Only the longest stretch
  is then used, and the cycles outside it aren't counted as left out. The count may begin at another
  pulse if that finds three more on time.
- With `--wasted-spark` and nothing weak, a twin at any speed, or a four at under 150 rpm, gets a
  warning that its speed may be halved.
- With `--wasted-spark`, the weakest hump goes in the table's first half. That, and which of a pair is
  the weaker, go by strengths in tenths of a percent, so two that print alike needn't be a tie. Humps
  that get letters aren't moved.
- A cycle is also left out if a peak is over 0.3 of a slot from its place, if its pulses are over 25%
  further apart or closer than usual, if a quarter of a slot has no rows, or if it has as many deep
  troughs as humps. The report counts these by reason. Part cycles at either end aren't counted.
- A slot with no hump is flat only if it's low. Otherwise its cycle is left out. From ten cylinders up,
  that includes one that reads from 50% to 80%.
- From ten cylinders up, each recording's report ends with a line that gives the limit for low.
- A recording is refused if it has under six rows to a slot.
- A voltage that picks up the spark's spike counts as a pulse, unless the spike is just what the
  current's own spike would make of it. In doubt, a pulse is taken for a voltage, apart from rule 18's.
- If neither the rest nor the surge was recorded, a dip or a rise at the tallest hump's tip is taken for
  a spark if it's under about 12 ms, so that late recordings keep their names.
- A pulse's values are counted as numbers, so 5 and 5.0 are one value, as are 0 and -0.
- A usual cycle's steps are the median over the cycles that were used, with spikes taken out.
- The refusals for speed and then for coarse steps come after every other refusal of either file, even
  that they're the same recording. The dry test's come before the oil test's.
- The limit of 600 rpm goes by the speed as it's printed. It applies to a pulse that falls between two
  humps too, but not without a pulse.
- A recording with no pulse is judged. Evenly spaced dead cylinders look like a sound engine at half
  the speed there, so a result with nothing weak always carries a warning that says so.
- Without the pulse, cranking has to be 60 rpm or faster, and only the longest stretch in which the
  count of humps was kept is used.
- Oil has helped a weak cylinder if its strength gains 10 points or more. If either recording is
  refused, there's no report.
