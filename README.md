# Compression from starter current

This command finds a weak cylinder in an old engine before you take anything apart. As the starter
turns an engine, each cylinder's compression makes a hump in its current. The command reads a recording
of that current, averages whole engine cycles and reports how strong each cylinder is beside the others.

The engine has to be an evenly firing four-stroke. The command has only been tried on simulated engines,
so confirm what it finds with a gauge.

## Running it

Build it with `stet build`, which writes tmp/main. Then give it a recording and the firing order:

    $ tmp/main examples/dry.csv --order 1-3-4-2
    Steady cranking from 0.4 s to 5.3 s, at 228 rpm.
    Averaged 8 cycles.

                Strength  Low in
    Cylinder 1       98%  0 of 8  ####################
    Cylinder 3       95%  0 of 8  ###################
    Cylinder 4       52%  8 of 8  ########## weak
    Cylinder 2      100%  0 of 8  ####################

    Cylinder 4 is weak: it was low in 8 of 8 cycles.

To tell worn rings from a valve, put a little oil in each cylinder and record again. The report then
ends by comparing the two tests:

    $ tmp/main examples/dry.csv --order 1-3-4-2 --oil examples/oiled.csv | tail -n 1
    Cylinder 4 recovers with oil, which points to worn rings or a worn bore.

These options apply to both recordings:

- `--current N` and `--pulse N` choose the columns, counting from 1. `--pulse none` reads no pulse.
- `--pickup C` says that the pickup is on cylinder C's plug lead, and not on cylinder 1's.
- `--wasted-spark` says that the plug fires twice in each cycle. Each hump then gets two names, as in
  `Cylinder 3 or 2`, and either every first number is right, or every second one is. It needs an even
  number of cylinders, so with an odd number, use `--pulse none`.

The exit code is 0 after any report, 1 if a recording can't be judged, 2 for a bad file or option, and 3
if the report couldn't be written. An oil test that's a copy of the dry one is a bad file.

## Making a recording

1. Charge the battery, and stop the engine from firing.
2. Put a DC current clamp on the battery cable, either way around. Prefer one that lags by 5 ms or less.
3. Put a pickup on cylinder 1's plug lead, where it sees no other lead, and keep its cable away from the
   clamp's. Set the spark between 30° before the top and 5° after it, or near 10° for a large engine.
4. Choose a range that covers the resting level and the humps, with a quarter of their height to spare.
   The starting surge may go off the scale. A recording is refused if its humps are cut off, or if a
   much higher range makes the logger's steps too coarse. Large engines do best with 20 steps or more.
5. Record at least 200 rows a second or, from five cylinders up, 50 for each cylinder.
6. Start recording, and touch nothing for a second or two, so that the sensor is seen at rest. Then
   crank for five seconds or more, and stop recording after you let go.

Export a CSV file with these columns. Any others are ignored.

1. **The time** is in seconds, unless its heading says `ms` or `us`, as in `Time (ms)`.
2. **The current** can be in any unit. Where it's off the scale, a scope may write a *mark*, such as
   `∞`, `inf` or `9.9E+37`.
3. **The timing pulse** is the pickup's signal. Without it, the humps get letters and no cylinder is
   named. A column that only follows the current, such as the battery's voltage, counts as no pulse.

## Reading the report

First check that the speed is right, since a wrong one means that the pulses or the humps were
miscounted.

Up to five cylinders, 100% is the tallest hump. From six up it's a typical good one, since the humps
beside a weak one read high. The figures are heights and not pressures, and they exaggerate a leak in a
large engine: in a simulated twelve, 88% of full pressure reads as about 65%.

A hump is *low* in a cycle if it's under 80% or, from ten cylinders up, under 50%. A cylinder is *weak*
if it's low in more than half of the usable cycles, of which there have to be three.

## Limits

### The wrong cylinder can be named

- Names can be one place out in a slowly cranked four or eight with dead neighbors, or with cross-talk
  between the plug leads of an eight or a twelve. So can they from ten cylinders up, if one is dead and
  the engine cranks at under about 130 rpm or has other bad leaks.
- A spark outside the range above, or a pulse from a cam sensor, shifts the names.
- Rows that are lost with no jump in the times can shift the count, with a wasted spark or no pulse.
- With `--wasted-spark`, the oil test assumes that the weaker of a pair stays the weaker.

### A sound cylinder can read weak

- It can with a dying battery and no pulse, a sensor that's slow or updates only every 40 ms, heavy
  noise, or a load that varies once in each turn. So can an eight's that holds about 90% of its pressure.
- From five cylinders up, the one after a bad leak can, if the flywheel is very light or the cranking is
  slow. From ten up, any can if there are several bad leaks.
- Cross-talk between the plug leads can condemn one, unless it puts the speed over 600 rpm.

### A weak cylinder can pass

- The figures only compare the cylinders with each other, so even wear looks sound. The oil test can
  also mislead if several are worn, or if oil helps them all.
- If most of six to nine cylinders are worn, humps of 60% of the tallest can pass, or of a quarter if
  each good one follows a bad leak. From ten up, a mostly worn engine can look sound.
- A twin with a dead cylinder can pass if the rows catch only every second spark.
- Any engine with every second cylinder dead looks like a sound one at half the speed, if there's no
  pulse, or if `--wasted-spark` is given and the pickup sees only one spark. In the second case, only a
  twin or a slow four gets a warning, and a twelve with several bad leaks can get the wrong names.
- Humps that are cut off can go unnoticed, if the noise or the logger's steps are about a tenth of
  what's left of them, or more.

### A file can be misread

- A thousands separator is read as a decimal comma, and "US" in a title can make the times microseconds.
- If the report says that the sensor wasn't seen at rest, one that doesn't rest at zero can be misread.
- A recording can be read upside down with no warning, if it begins within about 5 ms after the key and
  its surge is gone in about 20 ms. A slow sensor can be misread if the noise is as large as the humps.

### Spikes can get through

- A spark's spike counts as part of a hump if it lasts over 3 ms and more than a row or two, or if it's
  within about seven times the noise or two of the logger's steps.
- A small spike can't be told from the tip of a hump that has under about 10 rows.

### A voltage and a pulse can be confused

- A voltage can pass for the pulse if it picks up the sparks' spikes, if it has just two values, if its
  steps are coarse and neither the rest nor the surge was recorded or, rarely, if its steps are 2 V or
  more. If you know that the column isn't a pulse, say `--pulse none`.
- A pulse can be taken for a voltage if it's under four of its column's steps, or if it lasts over 12 ms
  in a recording that begins late. An on/off pickup's can't be, if the sensor was seen at rest.

### A good recording can be refused

- It can be refused with the wrong advice for a break in the rows before the key, a stall at the end, a
  long surge that's cut flat or, rarely, marks for the surge or for spikes.
- One with no surge well above its humps can be refused as cut off, if its steps are coarse, its sensor
  is slow or its rows keep in step with the humps.
- From ten cylinders up, several bad leaks can get it refused.

## What's proved, and what's tested

The proofs cover a few rules about the input, and the way from the measured humps to what's printed.
They don't show that a low hump means a leak, that it's put down to the right cylinder, or that a good
recording gets a report, and they say nothing of a run that crashes. A *slot* is one cylinder's share of
a cycle, and is *flat* if it has no hump.

This is proved of the input:

- Each mark takes the nearest ordinary current above it in the file or, if there's none, below.
- A list of numbers is a firing order exactly when it has two or more cylinders, each once, including
  the pickup's. The pickup's number can't change a figure or a verdict.
- A recording is judged only after the checks for humps that are cut off, and an oil test is reported
  only after the check that it differs from the dry test.
- Cylinders are named only if a steady pulse was found and matched to a hump. If its column has just two
  values and the sensor was seen at rest, that pulse is never ignored. A report uses any other only
  after the check for a voltage.
- No recording is reported if its count of steps in a usual cycle is under 6 or, from seven cylinders
  up, under 10. Nor is it if it has a pulse and its speed rounds to over 600 rpm.

This is proved of the verdict:

- A cycle is used only if each cylinder's slot has one hump, or is flat and counts as low. Of the cycles
  that are looked at, every one that's found fit is used.
- A hump is low exactly when it reads under the limit above, and never while a shorter one in its cycle
  isn't. Up to five cylinders, that's under 80% of the tallest.
- From six to nine, a hump is never low at 80% of the tallest or more, and always is under a quarter of
  it. It's also low under 60% of another, unless that other is over five times the hump before it.
- From ten up, a hump is never low at half of the tallest or more, and always is under a sixth of it.
- A cylinder is called weak exactly when it's low in more than half of three or more cycles. Its
  strength is its average over them, measured against the others by the same rule as a hump.

This is proved of the oil test:

- The two tests are compared only if both name their cylinders.
- A recovery is suggested only for a row that gained 10 points and is no longer weak. A valve is
  suggested only for one that's weak in both tests and, from six cylinders up, isn't under 10% in both.
- With `--wasted-spark`, the weaker of a pair is matched with the weaker. If both are weak dry and
  either is weak with oil, the pair gets no diagnosis.

This is proved of the report:

- It's the report on the files that were named, the right way around and with the same options. If
  either is refused, no report is printed, and the exit code isn't 0.
- Each slot has a row with its own figures, which is marked weak exactly when it was found weak. Each
  finding of the oil test is given under its own row's name, or its pair's.
- The rows are named in firing order, from the slot that's taken for the pickup's. With
  `--wasted-spark`, no cylinder is named without its partner. A report with letters is the same for any
  firing order of that length.
- With no pulse, or for a twin with `--wasted-spark`, a result with nothing weak has a warning about its
  speed. Each recording's report also says if the sensor's resting level was guessed and, from ten
  cylinders up, ends with the limit for low.

It's only tested that the program:

- reads the file and the options, and tells which cells are marks.
- finds the sensor's rest and direction, the pulse and the pickup's slot.
- removes spikes, the surge and the sag.
- finds and measures the humps, chooses the cycles to look at, and keeps count of the slots.
- picks a good hump for 100%, from six cylinders up, when one is under half of another.
- gets the right answer in each check above, and in counting the steps and measuring the speed.
- lays out the report, and words its other lines and the reasons for a refusal.

The tests use made-up traces with known heights, and a simulation of a starter turning 2 to 12
cylinders. They add reversed, slow and cut-off sensors, spikes, coarse steps, voltages and wasted sparks
to these at random. Run `stet prove` for the proofs, and `stet test --scripts` for the tests.
