// The recordings from the owner's cases. To keep them small, each file has only the currents, with
// a star where the pulse is on.
import ./engines { Row }

const four_text: Str = embed "../test/recordings/four.txt"
const six_text: Str = embed "../test/recordings/six.txt"

fn unpacked(text: Str, rate: F64) -> List<Row> {
  words = text.words().list()
  List.filled_by(words.size, at => Row {
    time: F64(at) / rate,
    current: words[at].trim_suffix("*").to_float() else panic("it's a number"),
    pulse: if words[at].ends_with("*") { 5 } else { 0 },
  })
}

// A four with one pulse in each cycle, whose third to fire is weak.
pub fn four() -> List<Row> { unpacked(four_text, rate: 200) }

// A six whose fifth to fire, counting from the pulse, is weak.
pub fn six() -> List<Row> { unpacked(six_text, rate: 500) }
