# Compression from starter current

Finds a weak cylinder before you take anything apart. As the starter turns an engine, each
cylinder's compression makes a hump in its current. This command drops the starting surge, removes
the battery's sag, averages whole engine cycles and reports each cylinder's relative strength.

## Running it

Build it with `stet build`, which writes tmp/main. The recordings in examples/ are simulated.

    $ tmp/main examples/dry.csv --order 1-3-4-2
    Steady cranking from 0.4 s to 5.3 s, at 228 rpm.
    Averaged 8 cycles.

                Strength  Low in
    Cylinder 1       98%  0 of 8  ####################
    Cylinder 3       95%  0 of 8  ###################
    Cylinder 4       52%  8 of 8  ########## weak
    Cylinder 2      100%  0 of 8  ####################

    Cylinder 4 is weak: it was low in 8 of 8 cycles.

Add a second recording, made with a little oil in each cylinder, to tell rings from valves:

    $ tmp/main examples/dry.csv --order 1-3-4-2 --oil examples/oiled.csv
    ...
    Cylinder 4 recovers with oil, which points to worn rings or a worn bore.

From six cylinders up, a bad leak reads near 0% even if oil doubles its pressure. So a row that's under
10% in both tests, before rounding, isn't put down to a valve, and the report says to check it with a
gauge. The figures only compare the cylinders with each other, so the comparison can still mislead if
several cylinders are worn, or if oil helps them all.

It exits with 0 after any report, 1 if a recording can't be judged, 2 for a bad file or option, and
3 if the report couldn't be written. An oil test that has the same rows of numbers as the dry one is a
bad file.

## Making a recording

Stop the engine from firing, put a current clamp on the battery cable and a pickup on cylinder 1's
plug lead. Start recording a second or two before you turn the key, crank for five seconds or more,
and stop recording after you let go. Export a CSV file with 200 rows a second or more, and these
columns in this order:

1. **Time,** in seconds, unless its heading says `ms` or `us`, as in `Time (ms)`.
2. **Current,** in any unit, from any resting level and either way around. It has to be DC coupled.
3. **The timing pulse,** once in each cycle. Without it the humps get letters, and no cylinder is named.

If yours are elsewhere, `--current N` and `--pulse N` choose the columns of both recordings, counting
from 1. Time stays first, and other columns are ignored. `--pulse none` reads no pulse, which is also
the default with `--current 3`.

The pulse has to be a spark. If it isn't cylinder 1's, say whose with `--pickup C`, and the tables
begin at that cylinder. A pulse from elsewhere, such as a cam sensor, would shift the names. If it
comes twice in each cycle, see "A wasted spark" below. The engine has to be an evenly firing
four-stroke.

The pickup has to see only one plug's lead, and not the coil's. A recording is refused if its pulse
would give a report at over 600 rpm. Cross-talk from another lead can still mislead below that, so check
that the report's speed is right.

If the sensor was seen at rest, a pulse's column with just two values in the whole file, such as 0 and
5, is an on/off pickup's, and is never taken for a voltage. It still has to be a steady pulse, and the
other rules for a pulse apply. Each recording is decided by itself. So a voltage that's so coarse that
it has only two values, with the key recorded, may pass for a pulse. In a late recording, whose report
says that the sensor wasn't seen at rest, a long on/off pulse can still get letters.

Any other column that only follows the current, up or down, such as the battery's voltage, is read as no
pulse. A real pulse still counts with that ripple under it, if it's about ten times the ripple's usual
size, and four of its column's steps. The two are told apart chiefly by what the column does at the key
and in the surge, so record those. Without them, a voltage in coarse steps can now and then pass for a
pulse, and a pulse of over 12 ms at the tip of the tallest hump can be taken for a voltage. Even with
them, a pulse of under four steps can be taken for one, and a voltage can pass if it picks up the
sparks' spikes or, rarely, if its steps are 2 V or more. If you know that the column isn't a pulse, say
`--pulse none`.

Set the spark between 30° before the top and 5° after it, or the names can be one place out. Within
that range they're right, or they're withheld because the pulse falls between two humps. The exception
is an engine of ten or more with a dead cylinder, if it cranks at under about 130 rpm or has other bad
leaks too. Its names can be one place out, chiefly near 30°, so for a large engine stay near 10°.

The sensor's resting level and direction are found from the first second, so switch nothing on and
leave the clamp alone in it. Failing that, they're found from the moment that the key is turned. If a
recording shows neither clearly, the sensor is taken to rest at zero, and to be on backwards only if
it reads negative. That's wrong for one whose reading falls from 2.5 V, and can blame a sound
cylinder, so the report then says that the sensor wasn't seen at rest. Do start recording first.
One that begins within about 5 ms after the key can be read upside down with no such warning, if its
surge is gone in about 20 ms, as with eight or more cylinders and a very light flywheel.
A moment is usually enough, but a slow sensor, or one that cuts off the surge, may need the full
second. That's been tested with sensors that lag by up to 40 ms, and may not do if the noise is as
large as the humps. Prefer one that lags by 5 ms or less, since a slower one smears the humps and can
blame a sound cylinder near a weak one.

Keep the pickup's lead away from the clamp's. Spikes of up to 3 ms, or of a row or two, are taken out,
in either direction and as numbers or marks. A longer one at each spark counts as part of a hump. So
does one that's within about seven times the noise, or two of the logger's steps, which matters only if
those are large beside the humps. A small spike can't be told from the tip of a hump that has under
about 10 rows, so from five cylinders up, record 50 rows a second for each cylinder.

Choose a range that covers the humps, with a quarter of their height to spare. It's then harmless if
the starting surge is cut off. A recording is refused if over a tenth of its steady rows are piled up
at the sensor's limit. After the first second, a quarter of one cylinder's share of the rows is enough
(kept between 3% and 6%), since one tall hump that's cut flat reads as a weak one. Noise and brief
spikes don't hide a pile, so long as the noise, from its lowest to its highest, and the logger's
steps are under about a tenth of what's left of the humps. Near that limit, a sagging battery can hide
a small one. A recording that shows no pile is judged as if it weren't cut off. One with no surge well
above its humps is sometimes refused though they're whole: if its steps are that coarse, its sensor is
slow, or its rows keep in step with the humps.

Don't choose a range that's much higher than that, since coarse steps can make a sound cylinder read
weak. A *step* is the smallest difference between two unequal currents in the file. A recording is
refused if a usual cycle spans fewer than 6 steps from its lowest current to its highest or, from seven
cylinders up, fewer than 10. Large engines do best with 20 or more. On an 8-bit scope, let the surge go
off the scale.

A scope may write a *mark* for a current that's off its scale. These are marks, with or without a sign:

- `∞`, in a UTF-8 file, or `inf` or `infinity` in any letter case.
- A number beyond ±1e18, such as `9.9E+37`.

A mark takes the nearest ordinary current above it in the file or, if there's none, the nearest below.
A mark for a time or a pulse makes it a bad file, as does a current that's blank, `NaN` or other text.

Marks are for the surge and for spikes. If the humps themselves go off the scale, the recording is
refused, at about the same shares of its rows as for a pile. Keep the resting level on the scale too,
or the sensor won't be seen at rest. Before the humps are measured, a spike's marks are bridged by a
curve through the currents on both sides, so they don't flatten a hump's tip.

## Reading the report

A hump is *low* in a cycle if it's under 80% of a sound one or, from ten cylinders up, under 50%. A
cylinder is *weak* if it's low in more than half of the usable cycles. At least three are needed.

Up to five cylinders, 100% is the tallest hump. From six up it's a typical good one, since the humps
beside a weak one read high. But from six to nine it's at least three quarters of the tallest, leaving
aside any hump that's over five times the one before it, since a bad leak lifts the next.

The figures are hump heights and not pressures. They exaggerate a leak in an engine of many
cylinders: in a simulated twelve, 88% of full pressure reads as about 65%. From five up, a bad leak can
make the very next cylinder to fire read weak too, if the flywheel is very light or the cranking is
slow, so charge the battery first. From ten up, several bad leaks can make a sound cylinder read weak,
or get the recording refused. That's because a cycle is left out if a slot has no hump but reads 50% or
more. It refuses about 1% of simulated tens and twelves with three or four bad leaks, and can refuse a
sixteen with two.

Some wear can be missed, so confirm a finding with a gauge:

- An engine that's evenly worn looks sound.
- From six to nine cylinders, if most are worn, those whose humps are 60% of the tallest or more can
  pass. In the simulation, that's about 70% of full pressure or more. If each good hump is over five
  times the one before it, humps down to about a quarter of the tallest can pass.
- From ten up, an engine that's mostly worn can look sound, apart from good cylinders that read well
  over 100%.

## A wasted spark

A wasted spark comes twice in each cycle: for the pickup's cylinder, and for its partner, half the
firing order later. With `--wasted-spark`, each hump gets both names, as in `Cylinder 3 or 2`, and
either every first number is right, or every second one is. The weakest hump goes in the table's first
half. The option applies to both recordings, and needs an even number of cylinders. With an odd
number, use `--pulse none`.

The oil test may be half a cycle out, so within each pair the weaker hump is compared with the weaker,
and the stronger with the stronger. **That matching is an assumption.** It's wrong if oil makes the
weaker of a pair the stronger. So if both are weak dry, and either is weak with oil, the report says
that it can't tell them apart.

A missed pulse in mid-cycle costs nothing, and nor does a stray one, unless it's very near a cycle's
start. If a break leaves the count in doubt, only the longest stretch is used. If the engine loses half
a cycle during a short break, that's noticed from the humps, so long as some pair's differ by over 10
points. With many missed or stray pulses, the humps get letters or the recording is refused.

Check that the pickup sees both sparks, and that the report's speed is right. If it sees only one, the
recording is nearly always refused. But an engine with every second cylinder dead then looks like a
sound one at half the speed. So with nothing weak, a twin gets a warning at any speed, and a four
under 150 rpm. A four that really cranks at 300 rpm or more gets none, and nor does a larger engine. A
twelve with several bad leaks can also fit by chance, at half its speed and with the wrong names.

## What's proved, and what's tested

The proofs begin once the humps have been found and measured, and end at what's printed. So they don't
show that a low hump means a leak, that it's put down to the right cylinder, or that a good recording
gets a report. Those are only tested, and REVIEWS.md has recordings that were judged wrongly or refused,
some of which still are. The proofs also say nothing of a run that crashes.

A *slot* is one cylinder's share of a cycle, and is *flat* if it has no hump.

Proved of the input:

- Each mark takes the nearest ordinary current above it or, if there's none, the nearest below, and no
  ordinary current is changed. Telling which cells are marks, however they're written, is only tested.
- A list of numbers is accepted as a firing order exactly when it has two or more cylinders, each once,
  and the pickup is one of them. It's only rotated, to begin at the pickup.
- The pickup's number can't change a figure or a verdict, and the same options apply to both
  recordings.
- A recording is judged only after the checks for humps that are cut off, by a limit or by marks.
  Cylinders are named only if a steady pulse was found and matched to a hump. An oil test is reported
  only after the check that its rows differ from the dry test's. Whether any of those checks answers
  rightly is only tested, so something that isn't a spark may pass for the pulse.
- If the sensor was seen at rest, and a steady pulse was found in a column with just two values, the
  recording is never judged as if it had no pulse. A report uses any other pulse only if it passed the
  check for a column that follows the current. That check, seeing the rest and finding the pulse are
  only tested.
- Neither recording is reported if its count of steps is under 6 or, from seven cylinders up, under 10.
  Nor is it if it has a pulse and its speed rounds to over 600 rpm. Counting the steps and measuring the
  speed are only tested.

Proved of the verdict:

- A cycle is used only if it has a slot for each cylinder, and each slot has one hump, or is flat and
  counts as low. Of the cycles that are looked at, every one that's found fit is used.
- A hump is low exactly when it reads under 80% or, from ten cylinders up, under 50%. None is low while
  a shorter one in its cycle isn't.
- Up to five cylinders, a hump is low exactly when it's under 80% of the tallest.
- From six to nine, a hump is never low if it's at least 80% of the tallest, and always is if it's under
  a quarter of it. It's also low if it's under 60% of another, unless that other is over five times the
  hump before it.
- From ten up, a hump is never low if it's at least half of the tallest, and always is if it's under a
  sixth of it.
- From six up, so long as no hump is under half of another, a hump reads under 80% if it's under 80% of
  more than a third of the humps. Only the rule about 60% can put it there otherwise.
- A cylinder is called weak exactly when it's low in more than half of three or more cycles. One whose
  slot is flat in more than half of them always is.
- A cylinder's strength is its average over those cycles, measured against the other averages by the
  same rule as a hump. Up to five cylinders, that's its share of the best one.

Proved of the oil test:

- The two tests are compared only if both name their cylinders.
- A valve is suggested only for a row that's weak in both tests, and a recovery only for one that gained
  10 points and is no longer weak.
- From six cylinders up, a valve is never suggested for a row that's under 10% in both tests.
- With `--wasted-spark`, a row matches the weaker of a pair with the weaker, or the stronger with the
  stronger. That these are the same cylinder is assumed, and not proved. If both are weak dry and either
  is weak with oil, the pair gets one finding, and no diagnosis.

Proved of the report:

- It's the report on the files that were named, with the dry and the oil test the right way around. If
  either is refused, no report is printed, and the exit code isn't 0.
- Each slot has a row with its own strength and count of low cycles. The row is marked "weak", and a
  sentence says so, exactly when it was found weak. Each finding of the oil test is given under its own
  row's name, or its pair's.
- The rows are named in firing order, from the slot that's taken for the pickup's. If no cylinder is
  named, they get letters, and the report is the same for any firing order of that length.
- With `--wasted-spark`, no cylinder is named without its partner. The table's two halves are kept or
  swapped whole, and a weakest hump is in the first.
- With no pulse, or for a twin with `--wasted-spark`, a result with nothing weak always carries a warning
  about its speed. From ten cylinders up, each recording's report ends with the line about 50%.
- If the program had to guess the sensor's resting level, the report says so. That the level is right
  when it doesn't say so is only tested.

Only tested:

- Reading the file, the chosen columns and the firing order's text.
- Finding the sensor's resting level and direction, and noticing gaps, pauses and a wasted spark.
- Telling a battery's voltage from a pulse.
- Removing spikes, the surge and the sag, even where a spike or the surge goes off the scale.
- Finding and measuring the humps, and choosing which cycles to look at.
- Which slot is the pickup's, and keeping count so that a slot stays the same cylinder's, with a wasted
  spark or with no pulse.
- From six cylinders up, which hump counts as 100% when one is under half of another.
- The report's layout, its opening lines, its other warnings, the wording of the oil's effects, its
  column of changes, and the reasons for a refusal.

The tests use made-up traces with known heights, some with a cylinder that comes and goes. They also
use a simulation of a starter turning 2 to 12 cylinders whose sound ones differ by up to 5%, or from
ten up by 12%, with the oil test, with reversed, slow and cut-off sensors, and with a plain or a wasted
spark from 30° early to 5° late. Spikes, coarse steps, voltages and on/off pickups are drawn at random
and added to these. Nothing has been tried on a recording of a real engine.
