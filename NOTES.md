# Notes

## Open questions

None.

## Rules that must always hold

A rule's exceptions are in README.md, under the heading of [Limits](README.md#limits) that it names.

1. A cycle is used only if it has exactly one hump for each cylinder, and a flat slot counts as a
   weak hump and not as a missing one.
2. A cylinder is called weak only when it's low in most cycles. One bad cycle condemns nothing.
3. Without the timing pulse, no cylinder is named, and the oil test is matched to none.
4. When a cylinder is named, it's the right one for the firing order, so long as the spark is between
   30° before the top and 5° after it. With `--wasted-spark`, no cylinder is named alone, and the right
   one is one of a hump's two names. For the exceptions, see "The wrong cylinder can be named" and "A
   file can be misread".
5. Neither the starting surge nor a sagging battery makes a sound cylinder look weak. For the exception,
   a dying battery with no pulse, see "A sound cylinder can read weak".
6. A trace that can't be judged is refused with a reason, and never reported as a healthy engine. For
   the exceptions, see "A weak cylinder can pass" and "A file can be misread".
7. Unless the report says that the sensor wasn't seen at rest, neither the sensor's resting level nor
   its direction changes which cylinders are called weak, apart from any that's right at the limit for
   low. For the exception, a recording that's read upside down, see "A file can be misread".
8. A recording whose humps are plainly cut off, by a limit or by marks, is refused, and never passes or
   condemns a cylinder.
9. Up to nine cylinders, a hump under 60% of another is low, unless that other is over five times the
   hump before it. The first slot's hump comes after the last slot's.
10. A missed or stray pulse never swaps a cycle's halves, so it can't hide a weak cylinder or blame its
    partner.
11. The choice of columns changes only what's read, and the pickup's number only the names. Neither
    changes a figure or a verdict, and how a mark is written changes nothing.
12. Neither a spike of up to 3 ms at the spark, nor a surge or a spark's spike that goes off the scale,
    costs the report or changes which cylinders are called weak, apart from any that's right at the
    limit for low. For the exceptions, see "Spikes can get through" and "A good recording can be
    refused".
13. From six cylinders up, nobody is sent to the valves by a figure that's too low to show a gain, which
    is one that's under 10% in both tests, before rounding.
14. If the sensor was seen at rest, a pulse's column with just two values in the whole file is never
    taken for a voltage. In any other column, a battery's voltage never names a cylinder. For the
    exceptions, see "A voltage and a pulse can be confused".

## Other rules

### Options and files

- A firing order can be written 1-3-4-2, 1,3,4,2, "1 3 4 2" or 1342, and can begin at any cylinder. The
  tables begin at the pickup's.
- With `--current 3`, no pulse is read unless `--pulse` names one. `--pulse 2` needs a `--current`.
- A column that an option names has to be in the first row of numbers, even if it's the default one.
- Cells are split by commas, semicolons, tabs or bars, and may have decimal commas. Rows before the
  first that begins with a number are headings. A later row that isn't numbers makes it a bad file,
  unless it's only for a mark in the current's column.
- The time's unit comes from the last heading row of two or more cells whose first names a unit or
  says "time".
- A mark is `∞` in a UTF-8 file, `inf` or `infinity` in any letter case, or a number beyond ±1e18, with
  or without a sign. A file whose currents are all marks is a bad file.
- Two files are the same recording if every time, current and pulse is the same number, however it's
  written. A mark counts as the current that it takes, and other columns aren't read. A copy with its
  times shifted, or in another unit, is judged.
- Only the first refusal is given, in this order: the options, the dry test, the oil test, that they're
  the same recording, the dry test's speed and then its steps, and the oil test's speed and then its
  steps.

### The sensor and its range

- The resting level and the direction are found from the first second or, failing that, from the moment
  that the key is turned. If neither shows them, the sensor is taken to rest at zero, and to be on
  backwards only if it reads negative. The dry and the oil test may come from different sensors.
- A recording is refused if over a tenth of its steady rows are piled up at the sensor's limit, or are
  marks. After the first second, a quarter of one cylinder's share of the rows is enough (kept between
  3% and 6%), and the longest stretch of marks counts only as the second longest does.
- Marks that span no more than 11 ms are a spike's, and are bridged by a curve through the currents on
  both sides. They don't count towards humps being cut off, unless a row beside them is within a usual
  row's change of the file's highest or lowest current, once spikes are out.
- Longer stretches of marks are left out in finding the sensor's rest and direction. Steady cranking
  begins after the surge's first stretch, and ends before one that lasts to the end of cranking.
- A step is the smallest difference between two unequal currents in the file. A usual cycle's steps are
  counted from its lowest current to its highest, with spikes taken out, and are the median over the
  cycles that were used.

### The pulse

- The pickup's hump is the one that peaks from 0.3 of a slot before the pulse to 0.6 after it. If the
  pulse falls between those, or isn't steady, the recording is judged with no cylinder named. So it is
  if the next slot's hump also peaks by 0.6, or if the engine lurches and the hump peaks after 0.45. It
  lurches if the current's swings in a cycle add up to over six times its average.
- The limit of 600 rpm applies to a pulse that falls between two humps too.
- A pulse's values are counted as numbers, so 5 and 5.0 are one value, as are 0 and -0. Each recording's
  column is decided by itself, and an on/off pickup's pulse has to be steady like any other.
- A real pulse counts with a voltage's ripple under it, if it's about ten times the ripple's usual size,
  and four of its column's steps. In doubt, a pulse is taken for a voltage, apart from rule 14's.
- A voltage that picks up the spark's spike counts as a pulse, unless the spike is just what the
  current's own spike would make of it.
- If neither the rest nor the surge was recorded, a dip or a rise at the tallest hump's tip is taken for
  a spark if it's under about 12 ms.
- With a steady pulse, a wasted spark is refused without its option, except in a twin. So is a firing
  order of the wrong length, unless the humps happen to fit it, as a twin's fit a four with two dead
  cylinders. An engine of eight or more with bad leaks in most alternate places is refused in the same
  way.
- Without the pulse, cranking has to be 60 rpm or faster, and only the longest stretch in which the
  count of humps was kept is used.

### With `--wasted-spark`

- Every second pulse begins a cycle, counting from the first in steady cranking. The count may begin at
  another pulse if that finds three more on time.
- A missed pulse in mid-cycle costs nothing, and nor does a stray one, unless it's very near a cycle's
  start. With many of either, the humps get letters or the recording is refused.
- The count is in doubt if no cycle begins within 0.15 of a cycle from when it's due, three times
  running. So it is if, across a missed or stray pulse, a hump goes from over 10 points below its
  partner to over 10 above. Only the longest stretch is then used, and the cycles outside it aren't
  counted as left out.
- The weakest hump goes in the table's first half. That, and which of a pair is the weaker, go by
  strengths in tenths of a percent, so two that print alike needn't be a tie. Humps that get letters
  aren't moved.
- With nothing weak, a twin at any speed, or a four at under 150 rpm, gets a warning that its speed may
  be halved.

### Cycles

- If the key was turned more than once, only the longest attempt is used. A pause of under a tenth of a
  second may not be noticed.
- A recording is refused if it has under six rows to a slot.
- A cycle is left out if a slot has no hump and isn't low, if a peak is over 0.3 of a slot from its
  place, if its pulses are over 25% further apart or closer than usual, if a quarter of a slot has no
  rows, or if it has as many deep troughs as humps. The report counts these by reason. Part cycles at
  either end aren't counted.
- From six cylinders up, so long as no hump is under half of another, a hump reads under 80% if it's
  under 80% of more than a third of the humps. From six to nine, 100% is also at least three quarters
  of the tallest, leaving aside any that's over five times the one before it.

### The report

- Times count from the file's first row.
- The line about a sensor that wasn't seen at rest follows the "Averaged" line and any about the pulse.
  With an oil test, it's only in that recording's part.
- With a pulse, a report in which every second cylinder is under 30% warns of a wasted spark and of the
  firing order's length or, with `--wasted-spark`, only of the length. Without the pulse the length
  can't be checked, but low humps in changing places get a warning.
- Oil has helped a weak cylinder if its strength gains 10 points or more.
