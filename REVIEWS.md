# Reviews

## 2027-01-08, at 22311e0

This looks where the review below didn't. Its bugs still stand, and aren't repeated here. I read the
code and the claims, and ran the built program on about 40,000 simulated recordings of 2 to 12
cylinders. I tried oil that helps only in part, cross-talk between plug leads, sparks briefer than a
row, coarse steps, rounded times, stalled and lost rows, a bouncing key, a dying battery, AC coupling,
uneven firing and orders of the wrong length. I also tried some 50 ways of writing a file, and 60,000
files that were damaged at random. Nothing panicked, and 24 million rows took 4 s and 1.8 GB. No real
engine was tried.

The inputs come from `crank`, which is at the end of this file. Each call writes t.csv.

### Bugs, worst first

1. **The oil test points to a valve, though oil doubled the cylinder's pressure.**

       crank "1 1 .5 1 1 1 1 1" .8 11 8 1000 ''; mv t.csv oil.csv
       crank "1 1 .25 1 1 1 1 1" .8 11 8 1000 ''
       tmp/main t.csv --order 18436572 --oil oil.csv

   Cylinder 4 should gain with oil, which points to rings, or the report should say that it can't tell.
   A four with the same leak gains 25 points. Here it reads 0% both times, and "points to a valve, the
   head gasket or a holed piston". So does a twelve's that goes from 35% of full pressure to 70%.
   README.md says that large engines' figures exaggerate, but not that a gain can vanish.

   A six or an eight with several worn cylinders can go wrong either way:

       crank ".65 1 .75 1 .6 1" .8 11 8 1000 ''; mv t.csv oil.csv
       crank ".4 1 .5 1 .6 1" .8 11 8 1000 ''
       tmp/main t.csv --order 153624 --oil oil.csv

   Oil did nothing for cylinder 2, but it "gains with oil", 13 points, and gets worn rings. With
   `".4 .6 .6 .7 1 1"` dry and `"1 .85 1 1 1 1"` oiled, cylinder 5 gains only 2 and is sent to the valves.

2. **With `--wasted-spark`, cross-talk from another plug lead puts the names one place out.** The pickup
   also sees the spark before cylinder 1's, at 3 V against its own 5 V.

       crank "1 1 .5 1 1 1 1 1" .8 10 8 1000 \
         'p = c && spark % (2 * pi) < 0.2 ? 5 : 0; if (c && (spark + pi / 2) % (4 * pi) < 0.2) p = 3'
       tmp/main t.csv --order 18436572 --wasted-spark

   Cylinder 4 leaks. Rule 10 says that it's one of the weak hump's names, and README.md that with many
   stray pulses "the humps get letters or the recording is refused". The report says "Cylinder 3 or 2 is
   weak", with no cycle left out and no warning. That was about 4% of eights and twelves with cross-talk
   from a lead picked at random, and no smaller engine.

   Without the option, cross-talk can end as the earlier review's fifth bug does. A three, a four or a
   five then has all but one cylinder condemned, at 700 rpm or more. A twelve's names can be one place out.

3. **A thousands separator is read as a decimal comma, and the wrong cylinder is named.** The current is
   in a logger's counts, as a spreadsheet saves them: `987`, then `"1,012"`.

       crank "1 0 1 1 1 1" .5 11 8 500 \
         'c = int(7 * c); if (c > 999) c = sprintf("\"%d,%03d\"", c / 1000, c % 1000)'
       tmp/main t.csv --order 153624

   Cylinder 5 is dead, and reads 0% if the numbers aren't grouped. The file should get that report, or be
   refused as bad. Instead cylinder 5 passes at 84%, and sound cylinder 1 is called weak in 8 of 8 cycles.
   It takes humps that cross 1,000, and most such files are refused, for a false reason. Tabs and no
   quotes can give a wrong verdict too.

4. **A logger's coarse steps get sound cylinders called weak.** The steps here are 8 A, as from an 8-bit
   scope on a range of ±1,000 A, which this engine's 690 A surge would lead one to choose.

       crank "1 1 1 1 1 0 1 1" 1.2 12 8 1000 'c = int(c / 8 + 0.5) * 8'
       tmp/main t.csv --order 18436572

   Only cylinder 5 should be weak, as it is with fine steps, or rule 6 should refuse the recording. Sound
   cylinder 3 is called weak too, at 75%, and with steps of 12 A so are 8 and 4. Nothing in the report
   mentions the steps, and README.md does only for humps that are cut off. Of eights with one leak and up
   to 1 A of noise, none went wrong with steps of 4 A, 5% with 8 A, 20% with 12 A and 38% with 16 A.

5. **A twin with a dead cylinder passes, with names and no warning, if the rows catch every second
   spark.** That happens by chance when a spark is briefer than a row.

       crank "1 0" .5 10 8 1000 'if (ms > 0.45) p = 0'
       tmp/main t.csv --order 12

   Cylinder 2 should be weak, as it is at 5% when every spark is caught. It reads 100%, at 103 rpm for a
   true 205. The same engine gets a warning about its speed with no pulse, or with `--wasted-spark`. At 200
   or 250 rows a second, which README.md allows, sparks of 1 to 3 ms did this in 10 of 500 simulations.

6. **A dying battery can make a sound cylinder weak, if there's no pulse.** Rule 5 rules that out.

       crank "1 1 0 1 1" .5 10 8 500 'volts = 10 - 1.06 * (t - 1.5)'
       tmp/main t.csv --order 12453 --pulse none

   One hump should be weak, but hump A is as well, in 2 of 3 cycles. It's rare: 2 of 2,500 simulations
   that lost 0.4 to 1.2 V a second, both at the worst sag.

7. **Two good recordings are refused, with advice that can't help.** Each should call cylinder 4 weak.

       crank "1 1 .5 1" .8 11 8 1000 'if (t > 6.7) w = 0'
       tmp/main t.csv --order 1342

   The engine stalls after 5.2 s of good cranking, and the key is held for 0.8 s more. The message says
   that "the humps are cut off", and to use a higher range. Nothing is cut off, and the recording is
   judged rightly if the key is let go at that moment.

       crank "1 1 .5 1" .8 11 8 1000 ''; sed -i '1s/.*/MGB US spec,dry test\nt,amps,pulse/' t.csv
       tmp/main t.csv --order 1342

   The "US" in the title makes the times microseconds, and the message is "Crank for at least five
   seconds". NOTES.md's rule on headings allows it, but README.md says that only the time's own counts.

### Gaps that could hurt, for the owner to decide

I saw each of these. Unless it says so, the report has no warning. README.md or NOTES.md names the first
four, and neither names the rest.

- A copy of the dry test, given as the oil test with its times shifted or its last row gone, is judged,
  and points to a valve.
- Rule 4's exception for large engines is real. After `crank "0 1 1 1 0 1 1 1 1 .2" .2 9 30 1000 ''`, sound
  cylinders 2 and 6 are called weak, and dead cylinder 5 reads 131%.
- Without the pulse, an order of the wrong length can blame sound humps: a six with one leak, given as a
  twelve, has two weak. And a six with four dead, in the pattern `"1 0 1 0 0 0"`, has only two.
- A spark that's 90° early puts an eight's names one place out, and one that's 20° late a twelve's.
- Oil that helps every cylinder hides its own effect. A four that goes from `".7 .7 .5 .7"` to
  `"1 1 .75 1"` gains 4 points, and is sent to the valves. README.md says only that even wear looks sound.
- A sensor that updates more slowly than the rows are written escapes the refusal for coarse rows. With
  a new reading every 40 ms, a sound four and a sound six each had a cylinder called weak. Every 20 ms
  did no harm.
- Rows that are lost with no jump in the times, as when a sound card drops 0.3 s, can shift the count
  with `--wasted-spark` or no pulse. A weak cylinder then passes, usually with the warning about low
  humps in changing places, or its partner is blamed as well.
- A load that varies once in each turn, as from a ring gear that's off center, reads as a leak. At 6% of
  the current, it got two cylinders of a sound four called weak, at 76%. At 3% it did no harm.

Rounded times, one break in the rows, a bouncing key, AC coupling and uneven firing gave a right verdict
or a refusal.

## 2027-01-08, at 3b093da

I read the code and the claims, and ran the built program on over 35,000 simulated recordings of 2 to
12 cylinders. They had leaks that stay or come and go, plain, wasted and missing sparks, reversed and
slow sensors, late starts, second tries, other loads, hum, spikes, and surges and humps cut off by
limits or marks. I also tried each separator with decimal commas and three spellings of a mark, odd
headings, files cut short or doubled, a link, a pipe, ten minutes of cranking and an hour's wait.
Nothing panicked or was slow, and no mark's spelling changed an answer. No real engine was tried.

The inputs below come from `crank`, which is at the end. Each call writes t.csv.

### Bugs, worst first

1. **A 2 ms spike at the spark hides a weak cylinder, or condemns sound ones, if the rows are fast.**
   README.md says that spikes of about 2 ms are taken out.

       crank ".7 1 1 1 1 1" .8 11 8 10000 'if (p && ms < 1.95) c += 300'
       tmp/main t.csv --order 153624

   Cylinder 1 should be weak. It is, at 56%, with no spike, or with the same spike at 1,000 rows a
   second. Here it reads 100%, and the report says "Nothing is low in most cycles", with no warning.

       crank "1 1 1 1 1 1" .8 11 8 2000 'if (p && ms < 1.95) c += 400'
       tmp/main t.csv --order 153624

   Nothing should be weak, but five cylinders are called so. At 5,000 rows a second, 2 ms spikes of 100
   to 600 A changed the verdict in 67 of 516 simulations.

2. **A spark's spike that goes off the scale changes the verdict, if a row catches its rising edge.**
   The ticket's first "must hold" and the notes' rule 13 rule that out. The scale here ends at 400 A.

       crank ".7 1 1 1" .8 11 8 10000 'if (p && ms < 2.95) c += 2000 * ms; if (c > 400) c = "inf"'
       tmp/main t.csv --order 1342

   Cylinder 1 should be weak, as it is at 65% with only the surge's marks. It reads 99%, and nothing is
   called weak. With seals of `"1 1 1 1"` and `ms < 3.95`, cylinders 3, 4 and 2 are called weak in 8 of 8
   cycles, at 61% or 62%. README.md warns of spikes over 2 ms, but `ms < 1.95` is enough to pass the first
   bug's six, at 82%. No report has a warning. Scales that ended at 200 or 250 A gave the right answers.

3. **A battery's voltage in the third column is taken for the timing pulse, and the wrong cylinder is
   named.** The file has time, amps and volts, and no pulse.

       crank ".4 1" .5 11 8 1000 'p = sprintf("%.2f", 12.6 - 0.01 * c)'
       tmp/main t.csv --order 12

   The humps should get letters, as they do with `--pulse none`, since SPEC.md names no cylinder without
   the pulse. The report says "Cylinder 2 is weak", with no warning, and it's cylinder 1 that leaks.
   Most twins like it went the same way, and so did a few threes, sixes and twelves, with volts in
   steps of 0.05 to 0.2.

4. **The names are one place out in a four or an eight with neighbors that are dead, if it cranks
   slowly.** The sparks are within the range for which README.md and rule 4 say that the names are
   right or withheld, with exceptions only from ten cylinders up.

       crank "1 0 0 .2" .2 9 -5 1000 ''
       tmp/main t.csv --order 1342

   Cylinders 3, 4 and 2 leak, and 1 is sound. At 159 rpm, the report gives cylinder 1 0%, and 2 100%.

       crank "0 1 1 1 1 1 1 0" .2 9 30 1000 ''
       tmp/main t.csv --order 18436572

   Cylinders 1 and 2 are dead. At 122 rpm, it calls 1, 8 and 4 weak, and gives dead cylinder 2 118%.
   It's rare: I saw it only with two or more bad leaks, a light flywheel and a tired battery.

5. **A pickup on the coil's lead can get a sound engine condemned.** There's then a pulse for every
   cylinder.

       crank "1 1 1" 1 12 8 1000 'p = c && spark % (4 * pi / n) < 0.1 ? 5 : 0'
       tmp/main t.csv --order 123

   It should be refused, as most such recordings are, or get letters, since the pulse is no one
   cylinder's. The report calls cylinders 2 and 3 weak, at 0%. The only hints are "766 rpm" and 28 cycles
   left out. About a tenth of simulated threes and eights got a report with names, a few sixes, and no
   four.

6. **A break in the rows before the key is turned gets a good recording refused, for a false reason.**

       crank "1 1 .5 1 1 1 1 1" .5 11 8 500 'if (t > 1.2) t += 60'
       tmp/main t.csv --order 18436572

   Cylinder 4 should be weak, as it is without the break, since all of the cranking has a row every
   0.002 s. It exits with 1, and says that "the rows are 0.016 s apart" and to record faster.

### Known gaps that could hurt, for the owner to decide

README.md or NOTES.md names each of these, and I saw each. Unless it says so, the report has no warning.

- Marks over a hump's tip at a low rate: three marks at each spark, at 200 rows a second, took a sound
  six's cylinder 1 to 79%, low in 5 of 10 cycles. That's the notes' second question.
- A long surge that's cut off flat isn't always "harmless". With a quarter of the humps' height to
  spare, `crank "1 1 .5 1" 1.5 11 8 1000 'if (c > 146) c = 146'` is refused as cut off.
- A scale that leaves out the resting level can blame a sound cylinder or pass a weak one, if the sensor
  falls from an offset, or if the troughs are cut flat too. The only warning is that the sensor wasn't
  seen at rest, and its advice, to record before the key, doesn't help.
- With `--wasted-spark` and a pickup that sees one spark, an engine with every second cylinder dead
  passes. I saw that for a six, and for a four that cranks at about 320 rpm.
- With `--wasted-spark`, if oil cures one of a pair and its partner reads low in that test, the report
  points to a valve, though no cylinder was weak in both. It doesn't say that the matching is assumed.
- A sound cylinder can be called weak after a dead one (75%, in a six at 135 rpm), or with a sensor that
  lags by 40 ms (78%, in a four with a dead cylinder).
- Wear can pass: a four with half its pressure in every cylinder, a six with five humps at 62% of the
  sixth, and a twelve with a hump at 54%. The last two get a line about how their figures read.

I couldn't get a recording read upside down with no warning, in eight tries of rule 4's exception.
I didn't try its other exception, for ten cylinders or more.

### The recordings

`crank SEALS FLYWHEEL VOLTS DEGREES_EARLY RATE EDIT` is the model in src/physics.tests, with no noise.
SEALS is the share of its pressure that each cylinder holds, in firing order. EDIT may change a row's
time `t`, current `c` and pulse `p`, and `ms` is the time since the spark.

```sh
crank() { awk -v seals="$1" -v fly="$2" -v volts="$3" -v early="$4" -v rate="$5" '
  function vol(a) { return 1 / 7.5 + (1 - cos(a) + 0.14 * sin(a) ^ 2) / 2 }
  function air(a) {
    a = (a + 6 * pi) % (4 * pi) - 2 * pi
    if (a * a > 5.29) return 0
    return ((vol(2.3) / vol(a)) ^ 1.3 - 1) * sin(a) * (1 + 0.28 * cos(a)) * (a > 0 ? 42.5 : 50)
  }
  BEGIN {
    pi = atan2(0, -1); n = split(seals, seal); size = n > 5 ? n / 5 : 1; k = sqrt(size); angle = 1
    print "time,current,pulse"
    for (row = 0; row < 85000; row++) {
      t = row / 10000; c = p = 0
      if (t >= 1.5 && t < 7.5) {
        c = (volts - 0.15 * (t - 1.5) - 0.33 * k * w) * k / 0.022; if (c < 0) c = 0
        f = 0.33 * k * c - 35 * size
        for (i = 0; i < n; i++) f += seal[i + 1] * (n > 6 ? 0.6 : 0.45) * air(angle - i * 4 * pi / n)
        w += f / fly / size / 10000; if (w < 0) w = 0
        angle += w / 10000; spark = angle + early * pi / 180
        p = spark % (4 * pi) < 0.2 ? 5 : 0; ms = p && was ? ms + 0.1 : 0; was = p
      }
      '"$6"'
      if (row % (10000 / rate) == 0) print t "," c "," p
    }
  }' > t.csv; }
```
