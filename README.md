# Compression from starter current

Finds a weak cylinder before you take anything apart. As the starter turns an engine, each
cylinder's compression makes a hump in its current. This command drops the starting surge, removes
the battery's sag, averages whole engine cycles and reports each cylinder's relative strength.

## Running it

Build it with `stet build`, which writes tmp/main. The recordings in examples/ are simulated.

    $ tmp/main examples/dry.csv --order 1-3-4-2
    Steady cranking from 0.4 s to 5.3 s, at 228 rpm.
    Averaged 8 cycles.

                Strength  Low in
    Cylinder 1       98%  0 of 8  ####################
    Cylinder 3       95%  0 of 8  ###################
    Cylinder 4       52%  8 of 8  ########## weak
    Cylinder 2      100%  0 of 8  ####################

    Cylinder 4 is weak: it was low in 8 of 8 cycles.

Add a second recording, made with a little oil in each cylinder, to tell rings from valves:

    $ tmp/main examples/dry.csv --order 1-3-4-2 --oil examples/oiled.csv
    ...
    Cylinder 4 recovers with oil, which points to worn rings or a worn bore.

It exits with 0 after any report, 1 if a recording can't be judged, 2 for a bad file or option, and
3 if the report couldn't be written.

## Making a recording

Stop the engine from firing, put a current clamp on the battery cable and a pickup on cylinder 1's
plug lead. Start recording a second or two before you turn the key, crank for five seconds or more,
and stop recording after you let go. Export a CSV file with 200 rows a second or more, and these
columns in this order:

1. **Time,** in seconds, unless its heading says `ms` or `us`, as in `Time (ms)`.
2. **Current,** in any unit, from any resting level and either way around. It has to be DC coupled.
3. **The timing pulse,** once in each cycle. Without it the humps get letters, and no cylinder is named.

The pulse has to be cylinder 1's spark. One from elsewhere, such as a cam sensor, would shift the
names. The engine has to be an evenly firing four-stroke.

The sensor's resting level and direction are found from the moment that the key is turned. If a
recording doesn't show that clearly, the sensor is taken to rest at zero, and to be on backwards
only if it reads negative. That's wrong for one whose reading falls from 2.5 V, and can blame a sound
cylinder, so do start recording first. A moment is usually enough, but a slow sensor, or one that
cuts off the surge, may need the full second.

Choose a range that covers the humps. It's harmless if only the starting surge is cut off, but a
recording is refused if over a tenth of its steady rows are piled up at the sensor's limit. Noise and
a stray row or two don't hide that, so long as the noise, from its lowest to its highest, and the
logger's steps are under about a tenth of what's left of the humps. Beyond that, a recording that
shows no pile is judged as if it weren't cut off. One with no surge above its humps may also be
refused just because its steps are that coarse.

## Reading the report

A hump is *low* in a cycle if it's under 80% of a sound one, and a cylinder is *weak* if it's low in
more than half of the usable cycles. At least three are needed. Up to five cylinders, 100% is the
tallest hump. From six up it's a typical good one, since the humps beside a weak one read high.

The figures are hump heights and not pressures. They exaggerate a leak in an engine of many
cylinders, and an engine that's evenly worn looks sound. Confirm a finding with a gauge.

## What's proved, and what's tested

Proved, given the humps that were counted and measured in each slot:

- A cycle is used only if each slot has one hump, or has none and counts as low.
- A hump within a fifth of every other is never low, and one under a quarter of another always is.
- A cylinder is called weak exactly when it's low in more than half of three or more cycles.
- A recording with no pulse column is never treated as timed. A slot is given a cylinder's number
  only in a timed recording, and it's the number at that place in the firing order.
- A list of numbers is accepted as a firing order exactly when it has each of two or more
  cylinders, and it's only rotated, to begin at 1.
- The oil test is matched only if both recordings are timed. A valve is suggested only for a
  cylinder that's weak in both, and a recovery only for one that gained 10 points and isn't weak.

Only tested: reading the file, finding the sensor's resting level and direction, noticing clipping,
removing the surge and the sag, finding and measuring the humps, trusting a pulse and matching it to
its hump, the averages, and the report's text. The tests use made-up traces with known heights, and
a simulation of a starter turning 2 to 12 cylinders. Nothing has been tried on a recording of a real
engine.
