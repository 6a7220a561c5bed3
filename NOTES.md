# Notes

## Open questions

- Rule 7 has no exception, but the program falls short of it in three ways. With under a second
  before the key, a sensor that's slow and cuts off the surge can be taken to rest at zero. So can
  one whose noise is as large as the humps, after any wait. And since the resting level is measured
  in noise, a cylinder that's right at 80% can go either way. Should a recording that doesn't show the
  key be refused? That would close the first two, but would also refuse every recording that begins
  after the key, so for now they're judged, and README.md says to start a second or two early.
- From ten cylinders up, a bad leak can make a nearly sound cylinder that fires two or three places
  later read as weak too. Its hump really is low, so rule 2 holds. Should the report warn of this, or
  allow for overlapping strokes? Either would change today's reports, so for now README.md warns.

## Rules that must always hold

1. A cycle is used only if it has exactly one hump for each cylinder, and a flat slot counts as a
   weak hump and not as a missing one.
2. A cylinder is called weak only when it's low in most cycles. One bad cycle condemns nothing.
3. Without the timing pulse, no cylinder is named, and the oil test is matched to none.
4. When a cylinder is named, it's the right one for the firing order.
5. Neither the starting surge nor a sagging battery makes a sound cylinder look weak.
6. A trace that can't be judged is refused with a reason, and never reported as a healthy engine.
7. If a recording begins before the key is turned, neither the sensor's resting level nor its
   direction changes which cylinders are called weak.
8. A recording whose humps are plainly cut off is refused, and never passes or condemns a cylinder.

## Other rules

- A firing order can be written 1-3-4-2, 1,3,4,2, "1 3 4 2" or 1342, and can begin at any cylinder.
- Cells are split by commas, semicolons, tabs or bars, and may have decimal commas. Rows before the
  first that begins with a number are headings. A later row that isn't numbers refuses the file.
- The time's unit comes from the last heading row of two or more cells whose first names a unit or
  says "time".
- The dry and the oil test may come from different sensors.
- If the key was turned more than once, only the longest attempt is used. A pause of under a tenth of a
  second may not be noticed.
- Times in a report count from the file's first row.
- Cylinder 1's hump is the one that peaks from 0.3 of a slot before the pulse to 0.6 after it. If the
  pulse falls between those, or isn't steady, the recording is judged with no cylinder named.
- With a steady pulse, a wasted spark is refused, and so is a firing order of the wrong length, unless
  it looks just like dead cylinders, as a twin's wasted spark does. So a report in which every second
  cylinder is under 30% carries a warning. Without the pulse the length can't be checked, but low
  humps in changing places get a warning.
- A cycle is also left out if a peak is over 0.3 of a slot from its place, if its pulses are over 25%
  further apart or closer than usual, if a quarter of a slot has no rows, or if it has as many deep
  troughs as humps. The report counts these by reason. Part cycles at either end aren't counted.
- A recording is refused if it has under six rows to a slot.
- A recording with no pulse is judged. Evenly spaced dead cylinders look like a sound engine at half
  the speed there, so a result with nothing weak always carries a warning that says so.
- Without the pulse, cranking has to be 60 rpm or faster, and only the longest stretch in which the
  count of humps was kept is used.
- Oil has helped a weak cylinder if its strength gains 10 points or more. If either recording is
  refused, there's no report.
