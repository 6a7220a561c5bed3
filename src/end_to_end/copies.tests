// An oil test that's the same recording as the dry test is refused.
import server/scenarios { run_command }
import ../edits { changed }
import ../engines { Row, dry_example, to_csv }
import ../main { in_columns, same_recording, with_files }
import ../samples

test "the dry recording is refused as the oil test" with scenarios {
  files = [("dry.csv", to_csv(dry_example())), ("copy.csv", "With oil\n" + to_csv(dry_example()))]
  with_files(files, () => {
    for oiled in ["copy.csv", "dry.csv"] {
      expect run_command("dry.csv --order 1-3-4-2 --oil {oiled}")
        == same_recording("dry.csv", oiled)
    }
  })
}

// How another tool might save the same rows.
data Export { has_title: Bool, has_headings: Bool, has_decimal_commas: Bool, has_crlf: Bool }

fn Export.of(self, rows: [Row]) -> Text {
  var text = rows
    .map(row => "{row.time.to_fixed(4)},{row.current.to_fixed(3)},{row.pulse.to_fixed(1)}\n")
    .join("")

  if @has_headings { text = "t (s),amps,spark\n" + text }
  if @has_title { text = "With oil\n\n" + text }
  if @has_decimal_commas { text = text.replace(",", ";").replace(".", ",") }
  if @has_crlf { text.replace("\n", "\r\n") } else { text }
}

type Difference = nothing | sign_of_zero | one_time | one_current | one_pulse | every_time

test "an oil test is refused exactly when its numbers are the dry test's" (
  export: Export,
  at: u16,
  has_pulse: Bool,
) with scenarios {
  set_time_limit(120s)
  dry = dry_example().map(row => Row { ..row, pulse: if has_pulse { row.pulse } else { 0 } })
  var oiled = copy dry
  changed = Int(at) % dry.size
  difference = each(Difference.all)
  match difference {
    :nothing => {}
    :sign_of_zero => oiled[0].pulse = -0.0
    :one_time => oiled[changed].time += 0.0001
    :one_current => oiled[changed].current += 0.001
    :one_pulse => oiled[changed].pulse += 0.1
    :every_time => for edit row in oiled { row.time += 10 }
  }

  with_files([("dry", to_csv(dry)), ("oiled", export.of(oiled))], () => {
    ended = run_command("dry --order 1342 --oil oiled")
    if difference is :nothing | :sign_of_zero {
      expect ended == same_recording("dry", "oiled")
    } else {
      expect ended.exit_code == 0 and ended.stdout.contains("\nCOMPARED\n")
    }
  })
}

test "columns that aren't read don't make a recording another one" with scenarios {
  rows = dry_example()
  files = [
    ("dry", in_columns(rows, current: 4, pulse: 2, filler: "12.6")),
    ("volts", in_columns(rows, current: 4, pulse: 2, filler: "11.9")),
    ("pulse", in_columns(rows, current: 4, pulse: 3, filler: "0")),
  ]
  with_files(files, () => {
    expect run_command("dry --order 1342 --oil volts --current 4 --pulse 2")
      == same_recording("dry", "volts")
    expect run_command("dry --order 1342 --oil pulse --current 4 --pulse none")
      == same_recording("dry", "pulse")
  })
}

test "files that differ only in how their marks are written are the same recording" with scenarios {
  files = [
    ("dry.csv", to_csv(samples.surge_four(), mark: "∞")),
    ("copy.csv", to_csv(samples.surge_four(), mark: each("9.9e37", "-∞"))),
  ]
  with_files(files, () => {
    expect run_command("dry.csv --order 1-3-4-2 --oil copy.csv")
      == same_recording("dry.csv", "copy.csv")
  })
}
