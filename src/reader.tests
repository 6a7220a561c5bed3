// What's read of a file, apart from how it wrote the times.
fn measured(text: Str) -> Recording { Recording { ..parse(text), stamps: [] } }

const two_rows = Recording { rows: Rows { times: [0, 0.5], currents: [1.5, 2] }, stamps: [] }

test "headings are optional, and so is the pulse" {
  rows = Rows { times: [0, 0.5], currents: [150, 160] }
  expect parse("0,150\n0.5,160\n") == Recording { rows, stamps: [0, 0.5] }
  expect parse("time,current,pulse\n0,150,0\n0.5,160,5")
    == Recording { rows, stamps: [0, 0.5], pulse: [0, 5] }
}

test "exports from different tools read the same" {
  text = each(
    "Time,Channel A\r\n(ms),(A)\r\n\r\n-500,1.5\r\n0,2\r\n",
    "Bench log\ntime_us\tamps\n1000000\t1.5\n1500000\t2\n",
    "Zeit [s];Strom [A]\n0,0;1,5\n0,5;2\n",
    "\u{feff}0, 1.5,\n5e-1, +2,\n,,\n",
    "\"Time (µs)\",\"Current\"\n\"0\",\"1.5\"\n\"500000\",\"2\"\n",
  )
  expect measured(text) == two_rows
}

test "a unit in a line above the headings isn't the time's" {
  expect parse("Timebase 500 ms/div\nTime (s),Current\n0,1.5\n0.5,2\n").rows.times == [0, 0.5]
}

test "a title may have an inch mark, and a long one doesn't hide the separator" {
  expect parse("Bore 3.16\"\n0,1.5\n0.5,2\n").rows.currents == [1.5, 2]
  expect parse("Setting: on\n".repeat(25) + "0;1.5\n0.5;2\n").rows.currents == [1.5, 2]
}

table Title | line: Str {
  blank     | ""
  timebase  | "Timebase 500 ms/div"
  interval  | "Sample interval (us),2000"
  car       | "US spec MGB, dry; cold"
  bore      | "Bore 3.16\""
  nickname  | "\"Big\" Healey"
  tabbed    | "Range (ms)\t10"
  date      | "2027-01-08 10:30"
}

type Repeats = Int where 1 <= it <= 30

test "no lines above the columns' headings change what's read" (
  titles: List<Title>,
  repeats: Repeats,
) {
  separator = each(",", ";", "\t", "|")
  (heading, half_second) = each(("Time", "0.5"), ("t (s)", "0.5"), ("time-ms", "500"))
  above = titles.map(title => "{title.line}\n").join("").repeat(repeats)
  rows = "{heading},Current\n0,1.5\n{half_second},2\n".replace(",", separator)
  expect measured(above + rows) == two_rows

  line = titles.size * repeats + 4
  for bad_row in ["x", "\"x"] {
    _ = parse(above + rows + bad_row) catch problem {
      expect problem.message().starts_with("line {line}: ")
      continue
    }

    panic("it's refused")
  }
}

test "a current that's neither a number nor a mark is reported with its line" {
  cell = each("", "over", "NaN", "-nan", "+", "+-inf", "--∞", "- inf", "∞∞", "infinit", "1e999x")
  expect parse("t,i\n0,1\n1,{cell}\n") fails :bad_number(3, :current)
}

test "a bad time or pulse is reported with its line, even if it's a mark" {
  cell = each("", "over", "NaN", "inf", "9.9e37", "∞", "1e999")
  expect parse("0,1,0\n1,1,{cell}\n") fails :bad_number(2, :pulse)
  expect parse("0,1\n\n{cell},1\n") fails :bad_number(3, :time)
}

test "a row that's cut short is refused" {
  expect parse("0,1,0\n1,1") fails :bad_number(2, :pulse)
  expect parse("0\n1\n") fails :bad_number(1, :current)
  expect parse("0,1\n1,\"1") fails :not_csv(_)
}

test "a rounded time may repeat, but time can't go back" {
  expect parse("0,1\n0,2\n").rows.currents == [1, 2]
  expect parse("0,1\n2,1\n1,1\n") fails :time_goes_back(3)
}

test "a file with no numbers is refused" { expect parse(each("", "time,current\n")) fails :no_rows }

test "lines that end in a CR alone are refused as such" {
  expect parse("time,current\r0,1\r1,2\r") fails :not_csv(_)
}

test "only the chosen columns are read" {
  text = "0,on,150,0,\n0.5,,160,5,over\n"
  expect parse(text, Columns.choose("3", "4")) == parse("0,150,0\n0.5,160,5\n")
  expect parse(text, Columns.choose("3", each(none, some("none")))) == parse("0,150\n0.5,160\n")
}

test "a column that's named has to be in the first row of numbers" {
  expect parse("t,i,p\n0,1\n1,1,0\n", Columns.choose(none, "3")) fails :missing_column(2, 3)
  expect parse("0, ,1\n1,1,0\n", Columns.choose("2", none)) fails :missing_column(1, 2)
  expect parse("0,1,1\n1,1\n", Columns.choose("3", none)) fails :bad_number(2, :current)
  expect parse("0,1,,7\n", Columns.choose("4", none)) == parse("0,7\n")
}

test "a mark takes the nearest current above it or, failing that, below" {
  expect parse("0,∞\n1,∞\n2,5\n3,∞\n4,-∞\n5,7\n6,∞\n").rows.currents == [5, 5, 5, 5, 5, 7, 7]
}

test "a mark's time and pulse count as usual, in whichever column it is" {
  marked = parse("0,∞,1,0\n0.5,∞,∞,5\n", Columns.choose("3", "4"))
  expect marked.has_same_rows(parse("0,1,0\n0.5,1,5\n"))
  expect parse("1,1\n0,∞\n") fails :time_goes_back(2)
}

test "a number is a mark only beyond 1e18" {
  expect parse("0,1\n1,1e18\n2,-1e18\n3,1.000001e18\n4,1e-999\n").rows.currents
    == [1, 1e18, -1e18, -1e18, 0]
}

test "a file with no ordinary current is refused" {
  expect parse("t,i\n0,∞\n1,-inf\n") fails :only_marks
}

table Spelling | text: Str {
  symbol       | "∞"
  short        | "inf"
  capitals     | "INF"
  long         | "Infinity"
  mixed        | "iNfInItY"
  large        | "9.9E+37"
  digits       | "99000000000000000000"
  beyond_float | "1.5e999"
}

type Sign = unsigned | plus | minus
type Cell = number(i16) | mark(Spelling, Sign)

fn Cell.text(self) -> Text {
  match self {
    :number(amps) => "{amps}.5"
    :mark(spelling, :unsigned) => "{spelling.text}"
    :mark(spelling, :plus) => "+{spelling.text}"
    :mark(spelling, :minus) => "-{spelling.text}"
  }
}

test "how the marks are written never changes what's read" (above: List<Cell>, below: List<Cell>) {
  (separator, point) = each((",", "."), (";", ","), ("\t", ","), ("|", "."))
  (before, after) = each(("", ""), (" ", " "), ("\"", "\""))
  cells = above + [Cell.number(7)] + below
  var plain = "", written = ""
  for row, cell in cells {
    plain.add("{row}.5,{if cell is :number(_) { cell.text() } else { "∞" }}\n")
    written.add("{row}.5{separator}{before}{cell.text()}{after}\n".replace(".", point))
  }

  expect parse(written) == parse(plain)
  for row, current in parse(written).rows.currents {
    ordinary = cells[..row + 1].last_where(cell => cell is :number(_))
      else cells.first_where(cell => cell is :number(_))
    expect ordinary?.text().to_float() == current
  }
}
