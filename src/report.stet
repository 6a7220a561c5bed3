// Puts an analysis into words.
import unicode
import ./analysis { Analysis, Timing }
import ./cycle { left_out_text }
import ./firing_order { FiringOrder }
import ./labels { is_name_of, label_of, pair_name }
import ./oil { Change }
import ./pairs { halves_swapped, in_table_order }
import ./pulse { Spark }
import ./strength { Strength, many_cylinders, sound }
import ./verdict { Finding }

const full_bar = 20

// A hump this strong is as far above a sound one as 80% is below.
const high_limit = 1250

// The gap between two humps can read as high as this, if it's given a slot of its own.
const gap_limit = 300

fn percent(strength: Strength) -> Int { (strength + 5) / 10 }

fn bar(strength: Strength) -> Text { "#".repeat((strength * full_bar + sound / 2) / sound) }

table timing_warning(timing: Timing, spark: Spark) -> Str {
  :timed         | :once   => ""
  :timed         | :wasted => "With a wasted spark, either every first number is right, or every second one is.\n"
  :between_humps | _       => "The timing pulse falls between two humps, so no cylinder is named.\n"
  :no_pulse      | _       => "There's no steady timing pulse, so no cylinder is named.\n"
}

fn strength_rows(findings: [Finding], used: Size, names: [Text]) -> List<List<Text>> {
  // Each slot has its own row, which is marked weak only if the slot is.
  claim result.size == findings.size + 1 and every slot, finding in findings {
    result[slot + 1] is [name, strength, low, mark]
      and name == names[slot]
      and strength == "{(finding.strength + 5) / 10}%"
      and low == "{finding.low_cycles} of {used}"
      and mark.ends_with(" weak") == finding.is_weak
  }

  var rows: List<List<Text>> = [["", "Strength", "Low in"]]
  for slot, finding in findings {
    rows.push([
      names[slot],
      "{percent(finding.strength)}%",
      "{finding.low_cycles} of {used}",
      bar(finding.strength) + if finding.is_weak { " weak" } else { "" },
    ])
  }

  rows
}

// A line for each weak slot before `end`, and nothing else.
spec fn weak_lines(findings: [Finding], used: Size, names: [Text], end: Int) -> [u8] {
  range_list(0, end).flat_map(slot => {
    if findings.get(slot) is some(finding) and finding.is_weak and names.get(slot) is some(name) {
      "{name} is weak: it was low in {finding.low_cycles} of {used} cycles.\n".bytes
    } else {
      []
    }
  })
}

fn conclusions(findings: [Finding], used: Size, names: [Text]) -> Text {
  require names.size == findings.size
  claim if findings.any(finding => finding.is_weak) {
    result.bytes == weak_lines(findings, used, names, names.size)
  } else {
    result == "Nothing is low in most cycles, so no cylinder is called weak.\n"
  }

  var text = ""
  for slot, finding in findings {
    invariant text.bytes == weak_lines(findings, used, names, slot)
    invariant text.is_empty() == findings[..slot].all(earlier => not earlier.is_weak)

    if finding.is_weak {
      text.add("{names[slot]} is weak: it was low in {finding.low_cycles} of {used} cycles.\n")
    }
  }

  if text.is_empty() {
    "Nothing is low in most cycles, so no cylinder is called weak.\n"
  } else {
    text
  }
}

fn is_every_second_flat(findings: [Finding]) -> Bool {
  findings.chunks(2).all(pair => pair is [_, second] and second.strength < gap_limit)
}

fn flat_slots_caution(findings: [Finding], spark: Spark) -> Text {
  match spark {
    :once if is_every_second_flat(findings) =>
      "But a sound engine can read like this if it has a wasted spark, which doubles the\n"
        + "speed above, or if the firing order is too long. Check both.\n"
    // Which half comes first is chance.
    :wasted if is_every_second_flat(findings) or is_every_second_flat(halves_swapped(findings)) =>
      "But a sound engine can read like this if the firing order is too long. Check its length.\n"
    else => ""
  }
}

// If every second spark is missed, a twin with a dead cylinder, or a four with a blown gasket
// between a pair, looks sound at half its speed. A four seldom cranks faster than twice this, in
// rpm, but a motorcycle's twin can.
const halved_rpm = 150.0

fn may_be_halved(analysis: Analysis) -> Bool {
  cylinders = analysis.findings.size
  analysis.spark == :wasted and (cylinders == 2 or (cylinders == 4 and analysis.rpm < halved_rpm))
}

const exaggerated =
  "With this many cylinders the figures exaggerate, so a hump is low only under 50%.\n"

// These are given no names, so they can't blame a cylinder.
fn cautions(analysis: Analysis) -> Text {
  claim if analysis.timing == :no_pulse and analysis.findings.all(finding => not finding.is_weak) {
    result.starts_with("Check that the speed above is right.")
  }

  // However fast it turns, a twin with a wasted spark isn't passed without a warning.
  claim if analysis.spark == :wasted
      and analysis.findings.size == 2
      and analysis.findings.all(finding => not finding.is_weak) {
    result.starts_with("Check that the speed above is right.")
  }

  claim if analysis.findings.size >= 10 { result.ends_with(exaggerated) }

  findings = analysis.findings
  var text = ""
  if findings.all(finding => not finding.is_weak) {
    if analysis.timing == :no_pulse {
      text.add(
        "Check that the speed above is right. Without the pulse, an engine with every second\n"
      )
      text.add("cylinder dead looks like a sound one that turns at half the speed.\n")
    } else if may_be_halved(analysis) {
      text.add(
        "Check that the speed above is right. If every second spark was missed, an engine with\n"
      )
      text.add("every second cylinder dead looks like a sound one that turns at half the speed.\n")
    }

    if 2 * findings.sum(finding => finding.low_cycles) > analysis.used() {
      text.add(
        "But there were many low humps, in changing places. Check the firing order's length,\n"
      )
      text.add("and record again.\n")
    }
  }

  if analysis.timing != :no_pulse { text.add(flat_slots_caution(findings, analysis.spark)) }

  if findings.any(finding => finding.strength > high_limit) {
    text.add(
      "A hump reads well over 100% if it follows a weak one, or if most of the others are worn.\n"
    )
  }

  if findings.size >= many_cylinders { text.add(exaggerated) }

  text
}

fn slot_names(order: FiringOrder, timing: Timing, spark: Spark) -> List<Text> {
  claim result.size == order.size()
    and every slot, name in result { is_name_of(name, slot, order, timing, spark) }

  List.filled_by(order.size(), slot => label_of(slot, order, timing, spark).name())
}

const sensor_warning =
  "The sensor wasn't seen at rest, so it's taken to rest at zero. Record before turning the key.\n"

fn heading(analysis: Analysis) -> Text {
  claim if analysis.is_sensor_guessed { result.ends_with(sensor_warning) }

  steady = analysis.steady
  "Steady cranking from {steady.start.to_fixed(1)} s to {steady.end.to_fixed(1)} s, "
    + "at {analysis.rpm.to_fixed(0)} rpm.\n"
    + "Averaged {analysis.used()} cycles.{left_out_text(analysis.left_out)}\n"
    + timing_warning(analysis.timing, analysis.spark)
    + if analysis.is_sensor_guessed { sensor_warning } else { "" }
}

pub fn describe(analysis: Analysis, order: FiringOrder) -> Text {
  require analysis.findings.size == order.size()

  // The table and the conclusions are printed whole, and no other part is given the names.
  spec named = slot_names(order, analysis.timing, analysis.spark)
  spec shown = in_table_order(analysis)
  claim result
    == "{heading(analysis)}\n"
      + unicode.format_table(strength_rows(shown, analysis.cycles.size, named), [
        :left,
        :right,
        :right,
      ])
      + "\n{conclusions(shown, analysis.cycles.size, named)}{cautions(analysis)}"

  names = slot_names(order, analysis.timing, analysis.spark)
  findings = in_table_order(analysis)
  strengths =
    unicode.format_table(strength_rows(findings, analysis.used(), names), [:left, :right, :right])
  "{heading(analysis)}\n{strengths}\n{conclusions(findings, analysis.used(), names)}{cautions(analysis)}"
}

// Without the pulse, a report can't give away a cylinder, since it's the same for any firing order.
pub proof fn order_is_unused(analysis: Analysis, order: FiringOrder, other: FiringOrder) {
  require analysis.timing != :timed
  require order.size() == other.size() == analysis.findings.size
  claim describe(analysis, order) == describe(analysis, other)
}

fn comparison_rows(changes: [Change], names: [Text]) -> List<List<Text>> {
  claim result.size == changes.size + 1 and every slot, change in changes {
    result[slot + 1] is [name, dry, oiled, _]
      and name == names[slot]
      and dry == "{(change.dry.strength + 5) / 10}%"
      and oiled == "{(change.oiled.strength + 5) / 10}%"
  }

  var rows: List<List<Text>> = [["", "Dry", "With oil", "Change"]]
  for slot, change in changes {
    before = percent(change.dry.strength)
    after = percent(change.oiled.strength)
    sign = if after > before { "+" } else { "" }
    rows.push([names[slot], "{before}%", "{after}%", "{sign}{after - before}"])
  }

  rows
}

// A line for each slot before `end` on which the oil had an effect, and nothing else.
spec fn effect_lines(changes: [Change], names: [Text], end: Int) -> [u8] {
  range_list(0, end).flat_map(slot => {
    if changes.get(slot) is some(change)
        and change.effect is some(effect)
        and names.get(slot) is some(name) {
      "{name} {effect.meaning}.\n".bytes
    } else {
      []
    }
  })
}

fn diagnoses(changes: [Change], names: [Text]) -> Text {
  require names.size == changes.size
  claim if changes.any(change => change.effect is not none) {
    result.bytes == effect_lines(changes, names, names.size)
  } else {
    result == "No cylinder is weak in either test.\n"
  }

  var text = ""
  for slot, change in changes {
    invariant text.bytes == effect_lines(changes, names, slot)
    invariant text.is_empty() == changes[..slot].all(earlier => earlier.effect is none)

    if change.effect is some(effect) { text.add("{names[slot]} {effect.meaning}.\n") }
  }

  if text.is_empty() { "No cylinder is weak in either test.\n" } else { text }
}

// Returns whom each row's sentence is about.
fn subjects(changes: [Change], names: [Text], order: FiringOrder) -> List<Text> {
  require names.size == changes.size
  claim result.size == names.size and every row, change in changes {
    result[row] == if change.effect == :both_weak { pair_name(row, order) } else { names[row] }
  }

  List.filled_by(changes.size, row => {
    if changes[row].effect == :both_weak { pair_name(row, order) } else { names[row] }
  })
}

const unmatched =
  "The tests can't be matched cylinder by cylinder unless both have the timing pulse.\n"

fn comparison(dry: Analysis, oiled: Analysis, order: FiringOrder) -> Text {
  claim if dry.timing != :timed or oiled.timing != :timed { result == unmatched }

  spec named = slot_names(order, :timed, dry.spark)
  claim if oil.compare(dry, oiled) is some(changes) {
    result
      == unicode.format_table(comparison_rows(changes, named), [:left, :right, :right, :right])
        + "\n{diagnoses(changes, subjects(changes, named, order))}"
  }

  changes = oil.compare(dry, oiled) else return unmatched
  names = slot_names(order, dry.timing, dry.spark)
  figures = unicode.format_table(comparison_rows(changes, names), [:left, :right, :right, :right])
  "{figures}\n{diagnoses(changes, subjects(changes, names, order))}"
}

pub fn describe_both(dry: Analysis, oiled: Analysis, order: FiringOrder) -> Text {
  // The two tests never change places.
  claim result
    == "DRY\n{describe(dry, order)}\nWITH OIL\n{describe(oiled, order)}"
      + "\nCOMPARED\n{comparison(dry, oiled, order)}"

  compared = comparison(dry, oiled, order)
  "DRY\n{describe(dry, order)}\nWITH OIL\n{describe(oiled, order)}\nCOMPARED\n{compared}"
}
