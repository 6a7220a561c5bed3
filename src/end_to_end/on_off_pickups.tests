// A pulse's column with just two values is a pickup's, if the sensor was seen at rest.
import server/scenarios { CommandResult, run_command }
import ../analysis { analyze }
import ../drawn { Rig, SparkDegrees }
import ../engines { Row, to_csv, to_recording }
import ../main { with_files }
import ../physics { crank, with_idle }
import ../pulse { Spark }
import ../samples

test "an on/off pickup names a twin's dead cylinder" with scenarios {
  with_files([("dead.csv", to_csv(samples.on_off_dead()))], () => {
    expect run_command("dead.csv --order 1-2") == CommandResult {
      stdout: """
        Steady cranking from 1.2 s to 7.0 s, at 237 rpm.
        Averaged 10 cycles.

                    Strength    Low in
        Cylinder 1      100%   0 of 10  ####################
        Cylinder 2        8%  10 of 10  ## weak

        Cylinder 2 is weak: it was low in 10 of 10 cycles.
        But a sound engine can read like this if it has a wasted spark, which doubles the
        speed above, or if the firing order is too long. Check both.

        """,
    }
  })
}

test "an on/off pickup names a twin's lesser leak" with scenarios {
  with_files([("leaky.csv", to_csv(samples.on_off_leaky()))], () => {
    expect run_command("leaky.csv --order 1-2") == CommandResult {
      stdout: """
        Steady cranking from 1.2 s to 6.9 s, at 227 rpm.
        Averaged 10 cycles.

                    Strength    Low in
        Cylinder 1      100%   0 of 10  ####################
        Cylinder 2       70%  10 of 10  ############## weak

        Cylinder 2 is weak: it was low in 10 of 10 cycles.

        """,
    }
  })
}

test "an on/off pickup's oil test is compared" with scenarios {
  files = [("dry.csv", to_csv(samples.on_off_dry())), ("oiled.csv", to_csv(samples.on_off_oiled()))]
  with_files(files, () => {
    expect run_command("dry.csv --order 1-3-4-2 --oil oiled.csv") == CommandResult {
      stdout: """
        DRY
        Steady cranking from 1.2 s to 7.0 s, at 221 rpm.
        Averaged 9 cycles.

                    Strength  Low in
        Cylinder 1       99%  0 of 9  ####################
        Cylinder 3      100%  0 of 9  ####################
        Cylinder 4       57%  9 of 9  ########### weak
        Cylinder 2       91%  0 of 9  ##################

        Cylinder 4 is weak: it was low in 9 of 9 cycles.

        WITH OIL
        Steady cranking from 1.1 s to 6.9 s, at 226 rpm.
        Averaged 10 cycles.

                    Strength   Low in
        Cylinder 1      100%  0 of 10  ####################
        Cylinder 3       98%  0 of 10  ####################
        Cylinder 4       92%  0 of 10  ##################
        Cylinder 2       99%  0 of 10  ####################

        Nothing is low in most cycles, so no cylinder is called weak.

        COMPARED
                     Dry  With oil  Change
        Cylinder 1   99%      100%      +1
        Cylinder 3  100%       98%      -2
        Cylinder 4   57%       92%     +35
        Cylinder 2   91%       99%      +8

        Cylinder 4 recovers with oil, which points to worn rings or a worn bore.

        """,
    }
  })
}

test "an on/off pickup's wasted spark names the pairs" with scenarios {
  with_files([("wasted.csv", to_csv(samples.on_off_wasted()))], () => {
    expect run_command("wasted.csv --order 1-3-4-2 --wasted-spark") == CommandResult {
      stdout: """
        Steady cranking from 1.2 s to 7.0 s, at 221 rpm.
        Averaged 10 cycles.
        With a wasted spark, either every first number is right, or every second one is.

                         Strength    Low in
        Cylinder 1 or 4      100%   0 of 10  ####################
        Cylinder 3 or 2       59%  10 of 10  ############ weak
        Cylinder 4 or 1       93%   0 of 10  ###################
        Cylinder 2 or 3       99%   0 of 10  ####################

        Cylinder 3 or 2 is weak: it was low in 10 of 10 cycles.

        """,
    }
  })
}

test "an on/off pickup may come on with the key, and drop for each spark" with scenarios {
  with_files([("keyed.csv", to_csv(samples.on_off_keyed()))], () => {
    expect run_command("keyed.csv --order 1-3-4-2") == CommandResult {
      stdout: """
        Steady cranking from 1.1 s to 7.0 s, at 230 rpm.
        Averaged 10 cycles.

                    Strength    Low in
        Cylinder 1        7%  10 of 10  # weak
        Cylinder 3       90%   0 of 10  ##################
        Cylinder 4       98%   0 of 10  ####################
        Cylinder 2      100%   0 of 10  ####################

        Cylinder 1 is weak: it was low in 10 of 10 cycles.

        """,
    }
  })
}

test "a voltage with three values is no on/off pickup" with scenarios {
  with_files([("volts.csv", to_csv(samples.three_level_volts()))], () => {
    expect run_command("volts.csv --order 1-2") == CommandResult {
      stdout: """
        Steady cranking from 1.4 s to 6.9 s, at 233 rpm.
        Averaged 10 cycles.
        There's no steady timing pulse, so no cylinder is named.

                Strength    Low in
        Hump A      100%   0 of 10  ####################
        Hump B       65%  10 of 10  ############# weak

        Hump B is weak: it was low in 10 of 10 cycles.

        """,
    }
  })
}

test "a voltage with two values is no on/off pickup in a late recording" with scenarios {
  with_files([("late.csv", to_csv(samples.late_two_level_volts()))], () => {
    expect run_command("late.csv --order 1-2") == CommandResult {
      stdout: """
        Steady cranking from 0.3 s to 5.0 s, at 232 rpm.
        Averaged 8 cycles.
        There's no steady timing pulse, so no cylinder is named.
        The sensor wasn't seen at rest, so it's taken to rest at zero. Record before turning the key.

                Strength  Low in
        Hump A      100%  0 of 8  ####################
        Hump B       66%  8 of 8  ############# weak

        Hump B is weak: it was low in 8 of 8 cycles.

        """,
    }
  })
}

test "a third value anywhere in the file makes a column no on/off pickup's" with scenarios {
  var rows = samples.on_off_dry()
  rows[each(0, rows.size / 2, rows.size - 1)].pulse = 2.5
  with_files([("dry", to_csv(rows))], () => {
    expect run_command("dry --order 1342") == run_command("dry --order 1342 --pulse none")
  })
}

test "an on/off pickup's pulse still has to be steady" with scenarios {
  rows = samples.on_off_dry().map(row => {
    Row { ..row, pulse: if [2.0, 2.2, 2.7, 3.9, 6.5].has(row.time) { 5 } else { 0 } }
  })

  with_files([("dry", to_csv(rows))], () => {
    expect run_command("dry --order 1342") == run_command("dry --order 1342 --pulse none")
  })
}

test "one recording's on/off pickup doesn't vouch for the other's column" with scenarios {
  files = [
    ("pickup", to_csv(samples.on_off_leaky())),
    ("late", to_csv(samples.late_two_level_volts())),
  ]
  with_files(files, () => {
    both = run_command("{each("pickup --oil late", "late --oil pickup")} --order 12").stdout
    expect both.contains("\nCylinder 2 is weak") and both.contains("\nHump B is weak")
  })
}

type Wiring = rises | drops | drops_after_key
type PulseLength = Int where 1 <= it <= 40

// A pickup on a digital input, which reads `low` or 5 more.
data Pickup { wiring: Wiring, milliseconds: PulseLength, low: i8 }

// Replaces the pulses with its own, which begin at the same rows. The key is turned at `key`.
fn Pickup.fitted_to(self, rows: [Row], key: F64) -> List<Row> {
  var fitted = List<Row>(), spark = -1.0
  for at, row in rows {
    if at > 0 and row.pulse > rows[at - 1].pulse { spark = row.time }

    is_spark = row.time - spark < F64(@milliseconds) / 1000
    is_high = match @wiring {
      :rises => is_spark
      :drops => not is_spark
      :drops_after_key => row.time >= key and not is_spark
    }

    fitted.push(Row { ..row, pulse: F64(@low) + if is_high { 5.0 } else { 0.0 } })
  }

  fitted
}

test "with the rest recorded, an on/off pickup counts, whatever its wiring and its pulse's length" (
  rig: Rig,
  pickup: Pickup,
  drawn: SparkDegrees,
  is_dead: Bool,
  is_wasted: Bool,
) {
  set_time_limit(120s)
  engine = Rig { ..rig, cylinders: each(2, rig.cylinders) }
  spark = if is_wasted and engine.cylinders % 2 == 0 { Spark.wasted } else { Spark.once }

  // An early spark is often at the hump's tip, where a voltage would move too.
  cranked = crank(
    engine.seals(if is_dead { 0 } else { 0.5 }),
    engine.inertia(),
    wastes_spark: spark == :wasted,
    spark_advance: F64(each(drawn, 20, 30)).to_radians(),
  )

  rows = with_idle(cranked, before: 1, after: if engine.has_release { 0.5 } else { 0 })
  fitted = pickup.fitted_to(rows, key: 1)
  analysis = analyze(to_recording(fitted), engine.cylinders, spark)
  plain = analyze(to_recording(rows), engine.cylinders, spark)
  expect analysis.timing != :no_pulse
  expect analysis.timing == plain.timing and analysis.findings == plain.findings
}
