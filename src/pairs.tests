import ./drawn { Pairs, SparkDegrees }
import ./engines { Engine, to_recording }
import ./firing_order { FiringOrder }
import ./physics { crank, with_idle }
import ./report

fn wasted(engine: Engine) -> Analysis {
  rows = Engine { ..engine, wastes_spark: true }.rows()
  analysis.analyze(to_recording(rows), engine.heights.size, :wasted)
}

fn weak_rows(analyzed: Analysis) -> List<Int> {
  findings = in_table_order(analyzed)
  List.filled_by(findings.size, row => row).filter(row => findings[row].is_weak)
}

test "the weakest hump goes in the first half, and the rest keep their places around it" {
  heights: List<F64> = each([1, 0.3, 1, 0.6, 1, 1], [0.6, 1, 1, 1, 0.3, 1])
  expect weak_rows(wasted(Engine { heights })) == [1, 3]
}

test "rows and sentences are named for a cylinder and its partner" {
  printed = report.describe(
    wasted(Engine { heights: [1, 1, 1, 1, 1, 0.4] }),
    FiringOrder.parse("153624", pickup: 5),
  )

  names = printed.lines().filter(line => line.contains("%")).map(line => "{line[9..15]}")
  expect names == ["5 or 2", "3 or 4", "6 or 1", "2 or 5", "4 or 3", "1 or 6"]
  expect printed.ends_with("\n\nCylinder 6 or 1 is weak: it was low in 7 of 7 cycles.\n")
}

test "the line about the names comes before the one about the sensor" {
  late = wasted(Engine { heights: [1, 0.5], idle: 0, surge: 0 })
  lines = report.describe(late, FiringOrder.parse("12")).lines()
  expect lines[1].starts_with("Averaged") and lines[3].starts_with("The sensor wasn't seen at rest")
  expect lines[2]
    == "With a wasted spark, either every first number is right, or every second one is."
}

test "where names are withheld, humps get letters, and aren't moved" {
  pulse_lead = each(some(0.65), none)
  analyzed = wasted(Engine { heights: each([1, 0.5, 1, 1], [1, 1, 1, 0.5]), pulse_lead })
  printed = report.describe(analyzed, FiringOrder.parse("1342"))
  expect in_table_order(analyzed) == analyzed.findings and weak_rows(analyzed).size == 1
  expect printed.contains("so no cylinder is named.\n") and printed.contains("\nHump D")
  expect not printed.contains("Cylinder") and not printed.contains("wasted")
}

test "in a simulated engine, the leaking cylinder is one of the weak hump's two names" (
  pair_count: Pairs,
  leaking: u8,
  degrees: SparkDegrees,
) {
  set_time_limit(120s)
  cylinders = 2 * pair_count
  slot = Int(leaking) % cylinders
  (seal, flywheel) = each((0.6, 0.15), (0.0, 0.15), (0.0, 0.4))
  seals = List.filled_by(cylinders, at => if at == slot { seal } else { 1 })
  rows = crank(seals, flywheel, wastes_spark: true, spark_advance: F64(degrees).to_radians())
  recorded = to_recording(with_idle(rows, before: 1, after: 0))
  analyzed = analysis.analyze(recorded, cylinders, :wasted)

  // Only a large engine's dead cylinder puts a pulse in this range between two humps.
  if analyzed.timing == :between_humps and cylinders >= 10 and seal == 0 { return }
  expect analyzed.is_paired() and weak_rows(analyzed) == [slot % pair_count]
}

test "a dead cylinder doesn't pass without a warning if every second spark is missed" {
  (seals, order): (List<F64>, Str) = each(([1, 0], "12"), ([1, 0, 1, 0], "1342"))
  rows = with_idle(crank(seals, flywheel: each(0.15, 0.4)), before: 1, after: 0)
  halved = analysis.analyze(to_recording(rows), seals.size, :wasted)
  expect report.describe(halved, FiringOrder.parse(order)).ends_with("turns at half the speed.\n")
}

test "a sound engine gets that warning only if it's a twin, or a four at under 150 rpm" {
  (order, rpm) = (each("12", "1342", "153624"), each(145.0, 155.0, 400.0))
  sound = wasted(Engine { heights: List.filled(order.size, 1.0), rpm, sag: 0 })
  expect report.describe(sound, FiringOrder.parse(order)).contains("Check that the speed")
    == (order.size == 2 or (order.size == 4 and rpm < 150))
}

test "a fast twin's dead cylinder doesn't pass without a warning if every second spark is missed" {
  rows = Engine { heights: [1, 0], rpm: 400 }.rows()
  halved = analysis.analyze(to_recording(rows), 2, :wasted)
  expect halved.rpm > 150
  expect report.describe(halved, FiringOrder.parse("12")).ends_with("turns at half the speed.\n")
}

fn of_strength(strength: Size, low_cycles: Size = 0) -> Finding {
  Finding { strength, low_cycles, is_weak: strength < 800 }
}

test "each pair is matched by itself, the weaker with the weaker" {
  dry = [400, 1000, 950, 600].map(strength => of_strength(strength))
  oiled = [1000, 900, 450, 620].map(strength => of_strength(strength))
  expect matched_to(oiled, dry).map(finding => finding.strength) == [450, 900, 1000, 620]
}

test "in a tie, the earlier row is the weaker" {
  tied = [of_strength(900, low_cycles: 1), of_strength(900, low_cycles: 2)]
  falling = [of_strength(1000), of_strength(850)]
  expect matched_to(falling, tied) == falling.reversed()
  expect matched_to(tied, falling) == tied.reversed()
}

// The sentences that end the comparison of two sixes.
fn oil_sentences(dry: List<F64>, oiled: List<F64>) -> List<Text> {
  printed = report.describe_both(
    wasted(Engine { heights: dry }),
    wasted(Engine { heights: oiled }),
    FiringOrder.parse("153624"),
  )

  (printed.split_text("\n\n").last() else panic("it has text")).lines().map(line => "{line}")
}

const recovers = "recovers with oil, which points to worn rings or a worn bore."

test "it makes no difference if the oil test is half a cycle out" {
  oiled: List<F64> = each([1, 0.9, 0.5, 1, 1, 1], [1, 1, 1, 1, 0.9, 0.5])
  expect oil_sentences([1, 0.4, 0.5, 1, 1, 1], oiled) == [
    "Cylinder 5 or 2 {recovers}",
    "Cylinder 3 or 4 is still weak with oil, which points to a valve, the head gasket or a holed piston.",
  ]
}

test "a pair that's weak dry gets one sentence, unless both recover" {
  dry: List<F64> = [0.6, 0.4, 0.6, 1, 0.5, 1]
  (first, second) = each((0.4, 1.0), (1.0, 0.5), (0.6, 0.6))
  expect oil_sentences(dry, [1, first, 1, 1, second, 1]) == [
    "Cylinder 1 or 6 {recovers}",
    "Cylinders 5 and 2 are both weak, and the oil test can't tell them apart.",
    "Cylinder 3 or 4 {recovers}",
  ]

  expect oil_sentences(dry, List.filled(6, 1.0))
    == ["1 or 6", "5 or 2", "3 or 4", "2 or 5"].map(names => "Cylinder {names} {recovers}")
}

test "a row that's too low to show a gain keeps both names, unless its partner is weak too" {
  expect oil_sentences([1, 0, 1, 1, 1, 1], [1, 1, 1, 1, 0.05, 1]) == [
    "Cylinder 5 or 2 reads too low in both tests to show a gain. Check it with a gauge, dry and with oil.",
  ]

  expect oil_sentences([1, 0, 1, 1, 0.05, 1], [1, 0, 1, 1, 0.05, 1])
    == ["Cylinders 5 and 2 are both weak, and the oil test can't tell them apart."]
}
