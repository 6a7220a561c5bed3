// Which of a file's columns are read. They count from 1, and the time is always the first.

pub type Columns {
  pub readonly current: Int = 2,
  pub readonly pulse: Int? = 3,
  pub readonly named: List<Int> = [],  // A file has to have these, since an option named them.
}
  claim @current >= 2 and if @pulse is some(pulse) { pulse >= 2 and pulse != @current }

pub const usual_columns = Columns {}

pub table Problem | message: Str {
  bad_current     | "--current should be a whole number from 2 up"
  bad_pulse       | "--pulse should be a whole number from 2 up, or none"
  same_column     | "--current and --pulse can't be the same column. By default they're 2 and 3"
}

fn parse_column(text: Str) -> Int? {
  number = try text.to_int()
  if number >= 2 { number } else { none }
}

// Takes the text of each option that was given.
pub fn Columns.choose(current_option: Text?, pulse_option: Text?) -> Columns {
  var current = 2, named = List<Int>()
  if current_option is some(text) {
    current = parse_column(text) else fail Problem.bad_current
    named.push(current)
  }

  pulse: Int? = match pulse_option {
    none => if current == 3 { none } else { 3 }
    some("none") => none
    some(text) => {
      column = parse_column(text) else fail Problem.bad_pulse
      named.push(column)
      column
    }
  }

  if pulse == current { fail Problem.same_column }
  Columns { current, pulse, named }
}
