// The recordings from the owner's cases. To keep them small, each file has only the currents, with
// a star where the pulse is on, and `inf` for a mark.
import ./engines { Row }

const four_text: Str = embed "../test/recordings/four.txt"
const six_text: Str = embed "../test/recordings/six.txt"
const wasted_text: Str = embed "../test/recordings/wasted.txt"
const two_leaks_dry_text: Str = embed "../test/recordings/two_leaks_dry.txt"
const two_leaks_oiled_text: Str = embed "../test/recordings/two_leaks_oiled.txt"
const weak_pair_dry_text: Str = embed "../test/recordings/weak_pair_dry.txt"
const weak_pair_oiled_text: Str = embed "../test/recordings/weak_pair_oiled.txt"
const twin_text: Str = embed "../test/recordings/twin.txt"
const surge_four_text: Str = embed "../test/recordings/surge_four.txt"
const surge_six_text: Str = embed "../test/recordings/surge_six.txt"
const surge_dry_text: Str = embed "../test/recordings/surge_dry.txt"
const surge_oiled_text: Str = embed "../test/recordings/surge_oiled.txt"
const spikes_text: Str = embed "../test/recordings/spikes.txt"
const leaky_eight_dry_text: Str = embed "../test/recordings/leaky_eight_dry.txt"
const leaky_eight_oiled_text: Str = embed "../test/recordings/leaky_eight_oiled.txt"
const leaky_six_dry_text: Str = embed "../test/recordings/leaky_six_dry.txt"
const leaky_six_oiled_text: Str = embed "../test/recordings/leaky_six_oiled.txt"
const leaky_five_dry_text: Str = embed "../test/recordings/leaky_five_dry.txt"
const leaky_five_oiled_text: Str = embed "../test/recordings/leaky_five_oiled.txt"
const fast_six_text: Str = embed "../test/recordings/fast_six.txt"
const fast_four_text: Str = embed "../test/recordings/fast_four.txt"
const coarse_eight_text: Str = embed "../test/recordings/coarse_eight.txt"
const battery_amps_text: Str = embed "../test/recordings/battery_amps.txt"
const battery_volts_text: Str = embed "../test/recordings/battery_volts.txt"
const coil_text: Str = embed "../test/recordings/coil.txt"
const on_off_dead_text: Str = embed "../test/recordings/on_off_dead.txt"
const on_off_leaky_text: Str = embed "../test/recordings/on_off_leaky.txt"
const on_off_dry_text: Str = embed "../test/recordings/on_off_dry.txt"
const on_off_oiled_text: Str = embed "../test/recordings/on_off_oiled.txt"
const on_off_wasted_text: Str = embed "../test/recordings/on_off_wasted.txt"
const on_off_keyed_text: Str = embed "../test/recordings/on_off_keyed.txt"
const stepped_amps_text: Str = embed "../test/recordings/stepped_amps.txt"
const stepped_volts_text: Str = embed "../test/recordings/stepped_volts.txt"
const late_volts_text: Str = embed "../test/recordings/late_volts.txt"
const flawed_text: Str = embed "../test/recordings/flawed.txt"
const sticky_text: Str = embed "../test/recordings/sticky.txt"
const between_dry_text: Str = embed "../test/recordings/between_dry.txt"
const between_oiled_text: Str = embed "../test/recordings/between_oiled.txt"
const mixed_five_dry_text: Str = embed "../test/recordings/mixed_five_dry.txt"
const mixed_five_oiled_text: Str = embed "../test/recordings/mixed_five_oiled.txt"
const untimed_text: Str = embed "../test/recordings/untimed.txt"
const coarse_four_text: Str = embed "../test/recordings/coarse_four.txt"
const too_short_text: Str = embed "../test/recordings/too_short.txt"
const too_fast_text: Str = embed "../test/recordings/too_fast.txt"

fn current_in(word: Str) -> F64 {
  word.to_float() else word.bytes.to_inf_or_nan() else panic("it's a number or a mark")
}

fn unpacked(text: Str, rate: F64) -> List<Row> {
  words = text.words().list()
  List.filled_by(words.size, at => Row {
    time: F64(at) / rate,
    current: current_in(words[at].trim_suffix("*")),
    pulse: if words[at].ends_with("*") { 5 } else { 0 },
  })
}

// A four with one pulse in each cycle, whose third to fire is weak.
pub fn four() -> List<Row> { unpacked(four_text, rate: 200) }

// A six whose fifth to fire, counting from the pulse, is weak.
pub fn six() -> List<Row> { unpacked(six_text, rate: 500) }

// A motorcycle's sound twin, with a wasted spark.
pub fn twin() -> List<Row> { unpacked(twin_text, rate: 200) }

// These are fours with a wasted spark. This one has one weak cylinder.
pub fn wasted() -> List<Row> { unpacked(wasted_text, rate: 250) }

// Each pair has a weak cylinder, and one of those recovers with oil.
pub fn two_leaks_dry() -> List<Row> { unpacked(two_leaks_dry_text, rate: 250) }
pub fn two_leaks_oiled() -> List<Row> { unpacked(two_leaks_oiled_text, rate: 250) }

// Both of a pair are weak, and one recovers with oil.
pub fn weak_pair_dry() -> List<Row> { unpacked(weak_pair_dry_text, rate: 250) }
pub fn weak_pair_oiled() -> List<Row> { unpacked(weak_pair_oiled_text, rate: 250) }

// In these the surge is off the scale. The last two are one engine, with a wasted spark.
pub fn surge_four() -> List<Row> { unpacked(surge_four_text, rate: 200) }
pub fn surge_six() -> List<Row> { unpacked(surge_six_text, rate: 250) }
pub fn surge_dry() -> List<Row> { unpacked(surge_dry_text, rate: 200) }
pub fn surge_oiled() -> List<Row> { unpacked(surge_oiled_text, rate: 200) }

// A four in which each spark at the pickup leaves a mark.
pub fn spikes() -> List<Row> { unpacked(spikes_text, rate: 200) }

// Each has a leak so bad that it reads under 10%, dry and with oil. The six has a lesser one too.
pub fn leaky_eight_dry() -> List<Row> { unpacked(leaky_eight_dry_text, rate: 500) }
pub fn leaky_eight_oiled() -> List<Row> { unpacked(leaky_eight_oiled_text, rate: 500) }
pub fn leaky_six_dry() -> List<Row> { unpacked(leaky_six_dry_text, rate: 500) }
pub fn leaky_six_oiled() -> List<Row> { unpacked(leaky_six_oiled_text, rate: 500) }
pub fn leaky_five_dry() -> List<Row> { unpacked(leaky_five_dry_text, rate: 500) }
pub fn leaky_five_oiled() -> List<Row> { unpacked(leaky_five_oiled_text, rate: 500) }

// A sound six with a spike of 2 ms at each spark, and a four with one of 3 ms that climbs for a row
// and then goes off the scale.
pub fn fast_six() -> List<Row> { unpacked(fast_six_text, rate: 2000) }
pub fn fast_four() -> List<Row> { unpacked(fast_four_text, rate: 2000) }

// An eight whose sixth to fire leaks, in steps of 8 A.
pub fn coarse_eight() -> List<Row> { unpacked(coarse_eight_text, rate: 500) }

// Puts the battery's voltage where the pulse would be.
fn with_volts(rows: [Row], text: Str) -> List<Row> {
  volts = text.words().list()
  List.filled_by(rows.size, at => Row {
    ..rows[at],
    pulse: volts[at].to_float() else panic("it's a number"),
  })
}

// A twin whose cylinder 1 leaks.
pub fn twin_with_volts() -> List<Row> {
  with_volts(unpacked(battery_amps_text, rate: 250), battery_volts_text)
}

// A leaky twin whose voltage has three values, and just its steady cranking, with one that has two.
pub fn three_level_volts() -> List<Row> {
  with_volts(unpacked(stepped_amps_text, rate: 500), stepped_volts_text)
}

pub fn late_two_level_volts() -> List<Row> {
  with_volts(three_level_volts().filter(row => 2 < row.time < 7), late_volts_text)
}

// A sound eight whose pickup is on the coil's lead, and sees every cylinder's spark.
pub fn coil() -> List<Row> { unpacked(coil_text, rate: 1000) }

// These begin a second before the key, and their pulses last about 10 ms. In the twins, cylinder 2
// is dead or leaks.
pub fn on_off_dead() -> List<Row> { unpacked(on_off_dead_text, rate: 500) }
pub fn on_off_leaky() -> List<Row> { unpacked(on_off_leaky_text, rate: 500) }

// A four whose third to fire is weak, and recovers with oil.
pub fn on_off_dry() -> List<Row> { unpacked(on_off_dry_text, rate: 500) }
pub fn on_off_oiled() -> List<Row> { unpacked(on_off_oiled_text, rate: 500) }

// A four with a wasted spark, and one whose pickup is on from the key, but for each spark.
pub fn on_off_wasted() -> List<Row> { unpacked(on_off_wasted_text, rate: 500) }
pub fn on_off_keyed() -> List<Row> { unpacked(on_off_keyed_text, rate: 500) }

// A four whose third to fire is weak. One cycle has an extra hump, one pulse is missed, and the
// logger loses 22 rows.
pub fn flawed() -> List<Row> {
  unpacked(flawed_text, rate: 250)
    .map(row => if row.time > 7.585 { Row { ..row, time: row.time + 0.088 } } else { row })
}

// A four in which the second to fire is dead in half of the cycles, and the last is a little low in
// most.
pub fn sticky() -> List<Row> { unpacked(sticky_text, rate: 250) }

// A four whose second to fire is weak. With oil, its pulse falls between two humps.
pub fn between_dry() -> List<Row> { unpacked(between_dry_text, rate: 250) }
pub fn between_oiled() -> List<Row> { unpacked(between_oiled_text, rate: 250) }

// A five in which oil helps one leak in part and another hardly at all, and a third seems to
// appear.
pub fn mixed_five_dry() -> List<Row> { unpacked(mixed_five_dry_text, rate: 250) }
pub fn mixed_five_oiled() -> List<Row> { unpacked(mixed_five_oiled_text, rate: 250) }

// A four with one weak cylinder, and no pulse.
pub fn untimed() -> List<Row> { unpacked(untimed_text, rate: 250) }

// Fours that are refused for their steps, for having too few cycles, and for their speed.
pub fn coarse_four() -> List<Row> { unpacked(coarse_four_text, rate: 250) }
pub fn too_short() -> List<Row> { unpacked(too_short_text, rate: 250) }
pub fn too_fast() -> List<Row> { unpacked(too_fast_text, rate: 500) }
