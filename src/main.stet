// compression TRACE --order ORDER [--oil TRACE] [--current N] [--pulse N] [--pickup C]
// [--wasted-spark]
import cli
import io
import system
import ./analysis { Analysis }
import ./columns { Columns }
import ./firing_order { FiringOrder }
import ./pulse { Spark }
import ./reader
import ./recording { Recording }
import ./refusal { Refusal, explain }
import ./report

// Finds a weak cylinder from the starter's current while the engine is cranked.
// A trace is a CSV file with rows of time, current and, optionally, a cylinder's timing pulse.
data Options {
  trace: cli.File,     // the recording to judge
  order: Text,         // the firing order, as in 1-3-4-2
  oil: cli.File?,      // a second recording, made with oil in the cylinders
  current: Text?,      // the current's column, counting from 1 (default: 2)
  pulse: Text?,        // the pulse's column, or none (default: 3, or none if that's the current's)
  pickup: Int = 1,     // the cylinder whose spark the pulse is
  wasted_spark: Bool,  // the pulse comes twice in each cycle, for that cylinder and its partner
}

Options is cli.Cli {
  trace as "TRACE",
  order as "--order ORDER",
  oil as "--oil TRACE",
  current as "--current N",
  pulse as "--pulse N",
  pickup as "--pickup C"
}

table Trouble  | exit_code: u8 {
  cannot_judge | 1
  bad_input    | 2
  output_lost  | 3
}

type Failure { trouble: Trouble, message: Text }

fn read_recording(file: cli.File, columns: Columns) -> Recording {
  bytes = io.read(file.path()) catch e {
    fail Failure { trouble: :bad_input, message: "{e.unquoted()}" }
  }

  // But for ∞, only a heading holds anything but ASCII, and loggers write those in many encodings.
  reader.parse(bytes.utf8_lossy(), columns) catch problem {
    fail Failure { trouble: :bad_input, message: "{file.text()}: {problem.message()}" }
  }
}

// How the leads were connected, which is the same for both recordings.
data Setup { order: FiringOrder, columns: Columns, spark: Spark }

fn setup_of(options: Options) -> Setup {
  claim if succeeds {
    any FiringOrder.parse(text, pickup) returned order {
      text == options.order and pickup == options.pickup and order == result.order
    }
  }

  claim if succeeds {
    any Columns.choose(current, pulse) returned columns {
      current == options.current and pulse == options.pulse and columns == result.columns
    }
  }

  claim if succeeds { (result.spark == :wasted) == options.wasted_spark }

  // The hump at the pulse is never blamed on another cylinder than the pickup's.
  claim if succeeds { result.order.cylinders[0] == options.pickup }

  order = FiringOrder.parse(options.order, options.pickup) catch problem {
    fail Failure { trouble: :bad_input, message: problem.message }
  }

  columns = Columns.choose(options.current, options.pulse) catch problem {
    fail Failure { trouble: :bad_input, message: problem.message }
  }

  if options.wasted_spark and order.size() % 2 != 0 {
    fail Failure {
      trouble: :bad_input,
      message: "--wasted-spark needs an even number of cylinders",
    }
  }

  Setup { order, columns, spark: if options.wasted_spark { :wasted } else { :once } }
}

data Judged { file: cli.File, recorded: Recording, analysis: Analysis }

fn refused(file: cli.File, refusal: Refusal, setup: Setup) -> Failure {
  Failure {
    trouble: :cannot_judge,
    message: "{file.text()}: {explain(refusal, setup.order.size(), setup.spark)}",
  }
}

fn analyze_file(file: cli.File, setup: Setup) -> Judged {
  // The columns only choose the rows, and the analysis is told nothing of the order but its length.
  claim if succeeds {
    any read_recording(read, columns) returned rows {
      identical(read, file)
        and columns == setup.columns
        and any analysis.analyze(given, cylinders, spark) returned analyzed {
          identical(given, rows)
            and cylinders == setup.order.size()
            and spark == setup.spark
            and identical(rows, result.recorded)
            and identical(analyzed, result.analysis)
        }
    }
  }

  recorded = read_recording(file, setup.columns)
  analyzed = analysis.analyze(recorded, setup.order.size(), setup.spark) catch refusal {
    fail refused(file, refusal, setup)
  }

  Judged { file, recorded, analysis: analyzed }
}

fn check_speed_and_steps(judged: Judged, setup: Setup) {
  claim succeeds == (judged.analysis.speed_or_steps_refusal() is none)

  if judged.analysis.speed_or_steps_refusal() is some(refusal) {
    fail refused(judged.file, refusal, setup)
  }
}

// Returns the dry test, and then any oil test. Every refusal of a file comes from here, in the
// order of these lines.
fn judge_files(options: Options, setup: Setup) -> List<Judged> {
  var tests: List<Judged> = [analyze_file(options.trace, setup)]
  if options.oil is some(file) { tests.push(analyze_file(file, setup)) }

  if tests is [dry, oiled] and dry.recorded.has_same_rows(oiled.recorded) {
    fail Failure {
      trouble: :bad_input,
      message: "{dry.file.text()} and {oiled.file.text()} are the same recording. "
        + "Record again with oil in the cylinders.",
    }
  }

  for judged in tests { check_speed_and_steps(judged, setup) }
  tests
}

fn run(options: Options) {
  // All that's printed is the report on the files that were named, in the order that was given.
  // A recording is never compared with itself.
  claim if succeeds {
    any setup_of(_) returned setup {
      any analyze_file(trace, _) returned dry {
        identical(trace, options.trace) and match options.oil {
          some(oil) => any analyze_file(file, _) returned oiled {
            identical(file, oil)
              and not dry.recorded.has_same_rows(oiled.recorded)
              and io.printed()
                == report.describe_both(dry.analysis, oiled.analysis, setup.order).bytes
          }
          none => io.printed() == report.describe(dry.analysis, setup.order).bytes
        }
      }
    }
  }

  // Neither recording is reported unless its cycles span enough of the logger's steps.
  claim if succeeds {
    every analyze_file(_, _) returned judged {
      judged.analysis.steps_spanned >= if judged.analysis.findings.size <= 6 { 6.0 } else { 10.0 }
    }
  }

  // Nor is it if a pulse makes it seem to turn faster than a starter could, to the nearest rpm.
  claim if succeeds {
    every analyze_file(_, _) returned judged {
      judged.analysis.timing == :no_pulse or judged.analysis.rpm < 600.5
    }
  }

  // No file is read until the options have passed, and they apply to both recordings.
  claim before setup_of(given) { identical(given, options) }
  claim before analyze_file(_, used) {
    any setup_of(_) returned setup { setup == used }
  }

  // If either recording is refused, there's no report.
  claim if analyze_file failed _ or check_speed_and_steps failed _ {
    fails and io.with_stdout never called
  }

  setup = setup_of(options)
  tests = judge_files(options, setup)
  text = if tests is [dry, oiled] {
    report.describe_both(dry.analysis, oiled.analysis, setup.order)
  } else {
    report.describe(tests[0].analysis, setup.order)
  }

  io.with_stdout(print => print(text)) catch e {
    fail Failure { trouble: :output_lost, message: "the report is incomplete: {e}" }
  }
}

fn main() -> u8 {
  // A refusal never exits as a report does.
  claim if run failed _ { result != 0 }

  options = cli.read<Options>("compression") catch e { return cli.report(e) }
  run(options) catch failure {
    return io.report(
      failure.trouble.exit_code,
      "compression: {system.unquoted_line(failure.message)}",
    )
  }

  0
}
