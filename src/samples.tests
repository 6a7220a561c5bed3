// The recordings from the owner's cases. To keep them small, each file has only the currents, with
// a star where the pulse is on.
import ./engines { Row }

const four_text: Str = embed "../test/recordings/four.txt"
const six_text: Str = embed "../test/recordings/six.txt"
const wasted_text: Str = embed "../test/recordings/wasted.txt"
const two_leaks_dry_text: Str = embed "../test/recordings/two_leaks_dry.txt"
const two_leaks_oiled_text: Str = embed "../test/recordings/two_leaks_oiled.txt"
const weak_pair_dry_text: Str = embed "../test/recordings/weak_pair_dry.txt"
const weak_pair_oiled_text: Str = embed "../test/recordings/weak_pair_oiled.txt"
const twin_text: Str = embed "../test/recordings/twin.txt"

fn unpacked(text: Str, rate: F64) -> List<Row> {
  words = text.words().list()
  List.filled_by(words.size, at => Row {
    time: F64(at) / rate,
    current: words[at].trim_suffix("*").to_float() else panic("it's a number"),
    pulse: if words[at].ends_with("*") { 5 } else { 0 },
  })
}

// A four with one pulse in each cycle, whose third to fire is weak.
pub fn four() -> List<Row> { unpacked(four_text, rate: 200) }

// A six whose fifth to fire, counting from the pulse, is weak.
pub fn six() -> List<Row> { unpacked(six_text, rate: 500) }

// A motorcycle's sound twin, with a wasted spark.
pub fn twin() -> List<Row> { unpacked(twin_text, rate: 200) }

// The rest are fours with a wasted spark. This one has one weak cylinder.
pub fn wasted() -> List<Row> { unpacked(wasted_text, rate: 250) }

// Each pair has a weak cylinder, and one of those recovers with oil.
pub fn two_leaks_dry() -> List<Row> { unpacked(two_leaks_dry_text, rate: 250) }
pub fn two_leaks_oiled() -> List<Row> { unpacked(two_leaks_oiled_text, rate: 250) }

// Both of a pair are weak, and one recovers with oil.
pub fn weak_pair_dry() -> List<Row> { unpacked(weak_pair_dry_text, rate: 250) }
pub fn weak_pair_oiled() -> List<Row> { unpacked(weak_pair_oiled_text, rate: 250) }
