# Reviews

## 2027-01-08, at 3b093da

I read the code and the claims, and ran the built program on over 35,000 simulated recordings of 2 to
12 cylinders. They had leaks that stay or come and go, plain, wasted and missing sparks, reversed and
slow sensors, late starts, second tries, other loads, hum, spikes, and surges and humps cut off by
limits or marks. I also tried each separator with decimal commas and three spellings of a mark, odd
headings, files cut short or doubled, a link, a pipe, ten minutes of cranking and an hour's wait.
Nothing panicked or was slow, and no mark's spelling changed an answer. No real engine was tried.

The inputs below come from `crank`, which is at the end. Each call writes t.csv.

### Bugs, worst first

1. **A 2 ms spike at the spark hides a weak cylinder, or condemns sound ones, if the rows are fast.**
   README.md says that spikes of about 2 ms are taken out.

       crank ".7 1 1 1 1 1" .8 11 8 10000 'if (p && ms < 1.95) c += 300'
       tmp/main t.csv --order 153624

   Cylinder 1 should be weak. It is, at 56%, with no spike, or with the same spike at 1,000 rows a
   second. Here it reads 100%, and the report says "Nothing is low in most cycles", with no warning.

       crank "1 1 1 1 1 1" .8 11 8 2000 'if (p && ms < 1.95) c += 400'
       tmp/main t.csv --order 153624

   Nothing should be weak, but five cylinders are called so. At 5,000 rows a second, 2 ms spikes of 100
   to 600 A changed the verdict in 67 of 516 simulations.

2. **A spark's spike that goes off the scale changes the verdict, if a row catches its rising edge.**
   The ticket's first "must hold" and the notes' rule 13 rule that out. The scale here ends at 400 A.

       crank ".7 1 1 1" .8 11 8 10000 'if (p && ms < 2.95) c += 2000 * ms; if (c > 400) c = "inf"'
       tmp/main t.csv --order 1342

   Cylinder 1 should be weak, as it is at 65% with only the surge's marks. It reads 99%, and nothing is
   called weak. With seals of `"1 1 1 1"` and `ms < 3.95`, cylinders 3, 4 and 2 are called weak in 8 of 8
   cycles, at 61% or 62%. README.md warns of spikes over 2 ms, but `ms < 1.95` is enough to pass the first
   bug's six, at 82%. No report has a warning. Scales that ended at 200 or 250 A gave the right answers.

3. **A battery's voltage in the third column is taken for the timing pulse, and the wrong cylinder is
   named.** The file has time, amps and volts, and no pulse.

       crank ".4 1" .5 11 8 1000 'p = sprintf("%.2f", 12.6 - 0.01 * c)'
       tmp/main t.csv --order 12

   The humps should get letters, as they do with `--pulse none`, since SPEC.md names no cylinder without
   the pulse. The report says "Cylinder 2 is weak", with no warning, and it's cylinder 1 that leaks.
   Most twins like it went the same way, and so did a few threes, sixes and twelves, with volts in
   steps of 0.05 to 0.2.

4. **The names are one place out in a four or an eight with neighbors that are dead, if it cranks
   slowly.** The sparks are within the range for which README.md and rule 4 say that the names are
   right or withheld, with exceptions only from ten cylinders up.

       crank "1 0 0 .2" .2 9 -5 1000 ''
       tmp/main t.csv --order 1342

   Cylinders 3, 4 and 2 leak, and 1 is sound. At 159 rpm, the report gives cylinder 1 0%, and 2 100%.

       crank "0 1 1 1 1 1 1 0" .2 9 30 1000 ''
       tmp/main t.csv --order 18436572

   Cylinders 1 and 2 are dead. At 122 rpm, it calls 1, 8 and 4 weak, and gives dead cylinder 2 118%.
   It's rare: I saw it only with two or more bad leaks, a light flywheel and a tired battery.

5. **A pickup on the coil's lead can get a sound engine condemned.** There's then a pulse for every
   cylinder.

       crank "1 1 1" 1 12 8 1000 'p = c && spark % (4 * pi / n) < 0.1 ? 5 : 0'
       tmp/main t.csv --order 123

   It should be refused, as most such recordings are, or get letters, since the pulse is no one
   cylinder's. The report calls cylinders 2 and 3 weak, at 0%. The only hints are "766 rpm" and 28 cycles
   left out. About a tenth of simulated threes and eights got a report with names, a few sixes, and no
   four.

6. **A break in the rows before the key is turned gets a good recording refused, for a false reason.**

       crank "1 1 .5 1 1 1 1 1" .5 11 8 500 'if (t > 1.2) t += 60'
       tmp/main t.csv --order 18436572

   Cylinder 4 should be weak, as it is without the break, since all of the cranking has a row every
   0.002 s. It exits with 1, and says that "the rows are 0.016 s apart" and to record faster.

### Known gaps that could hurt, for the owner to decide

README.md or NOTES.md names each of these, and I saw each. Unless it says so, the report has no warning.

- Marks over a hump's tip at a low rate: three marks at each spark, at 200 rows a second, took a sound
  six's cylinder 1 to 79%, low in 5 of 10 cycles. That's the notes' second question.
- A long surge that's cut off flat isn't always "harmless". With a quarter of the humps' height to
  spare, `crank "1 1 .5 1" 1.5 11 8 1000 'if (c > 146) c = 146'` is refused as cut off.
- A scale that leaves out the resting level can blame a sound cylinder or pass a weak one, if the sensor
  falls from an offset, or if the troughs are cut flat too. The only warning is that the sensor wasn't
  seen at rest, and its advice, to record before the key, doesn't help.
- With `--wasted-spark` and a pickup that sees one spark, an engine with every second cylinder dead
  passes. I saw that for a six, and for a four that cranks at about 320 rpm.
- With `--wasted-spark`, if oil cures one of a pair and its partner reads low in that test, the report
  points to a valve, though no cylinder was weak in both. It doesn't say that the matching is assumed.
- A sound cylinder can be called weak after a dead one (75%, in a six at 135 rpm), or with a sensor that
  lags by 40 ms (78%, in a four with a dead cylinder).
- Wear can pass: a four with half its pressure in every cylinder, a six with five humps at 62% of the
  sixth, and a twelve with a hump at 54%. The last two get a line about how their figures read.

I couldn't get a recording read upside down with no warning, in eight tries of rule 4's exception.
I didn't try its other exception, for ten cylinders or more.

### The recordings

`crank SEALS FLYWHEEL VOLTS DEGREES_EARLY RATE EDIT` is the model in src/physics.tests, with no noise.
SEALS is the share of its pressure that each cylinder holds, in firing order. EDIT may change a row's
time `t`, current `c` and pulse `p`, and `ms` is the time since the spark.

```sh
crank() { awk -v seals="$1" -v fly="$2" -v volts="$3" -v early="$4" -v rate="$5" '
  function vol(a) { return 1 / 7.5 + (1 - cos(a) + 0.14 * sin(a) ^ 2) / 2 }
  function air(a) {
    a = (a + 6 * pi) % (4 * pi) - 2 * pi
    if (a * a > 5.29) return 0
    return ((vol(2.3) / vol(a)) ^ 1.3 - 1) * sin(a) * (1 + 0.28 * cos(a)) * (a > 0 ? 42.5 : 50)
  }
  BEGIN {
    pi = atan2(0, -1); n = split(seals, seal); size = n > 5 ? n / 5 : 1; k = sqrt(size); angle = 1
    print "time,current,pulse"
    for (row = 0; row < 85000; row++) {
      t = row / 10000; c = p = 0
      if (t >= 1.5 && t < 7.5) {
        c = (volts - 0.15 * (t - 1.5) - 0.33 * k * w) * k / 0.022; if (c < 0) c = 0
        f = 0.33 * k * c - 35 * size
        for (i = 0; i < n; i++) f += seal[i + 1] * (n > 6 ? 0.6 : 0.45) * air(angle - i * 4 * pi / n)
        w += f / fly / size / 10000; if (w < 0) w = 0
        angle += w / 10000; spark = angle + early * pi / 180
        p = spark % (4 * pi) < 0.2 ? 5 : 0; ms = p && was ? ms + 0.1 : 0; was = p
      }
      '"$6"'
      if (row % (10000 / rate) == 0) print t "," c "," p
    }
  }' > t.csv; }
```
