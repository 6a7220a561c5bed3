// compression TRACE --order ORDER [--oil TRACE] [--current N] [--pulse N] [--pickup C]
// [--wasted-spark]
import cli
import io
import system
import ./analysis { Analysis }
import ./columns { Columns }
import ./firing_order { FiringOrder }
import ./pulse { Spark }
import ./recording { Recording }
import ./report

// Finds a weak cylinder from the starter's current while the engine is cranked.
// A trace is a CSV file with rows of time, current and, optionally, a cylinder's timing pulse.
data Options {
  trace: cli.File,     // the recording to judge
  order: Text,         // the firing order, as in 1-3-4-2
  oil: cli.File?,      // a second recording, made with oil in the cylinders
  current: Text?,      // the current's column, counting from 1 (default: 2)
  pulse: Text?,        // the pulse's column, or none (default: 3, or none if that's the current's)
  pickup: Int = 1,     // the cylinder whose spark the pulse is
  wasted_spark: Bool,  // the pulse comes twice in each cycle, for that cylinder and its partner
}

Options is cli.Cli {
  trace as "TRACE",
  order as "--order ORDER",
  oil as "--oil TRACE",
  current as "--current N",
  pulse as "--pulse N",
  pickup as "--pickup C"
}

table Trouble  | exit_code: u8 {
  cannot_judge | 1
  bad_input    | 2
  output_lost  | 3
}

type Failure { trouble: Trouble, message: Text }

fn read_recording(file: cli.File, columns: Columns) -> Recording {
  bytes = io.read(file.path()) catch e {
    fail Failure { trouble: :bad_input, message: "{e.unquoted()}" }
  }

  // Only a heading can hold anything but ASCII, and loggers write those in many encodings.
  recording.parse(bytes.utf8_lossy(), columns) catch problem {
    fail Failure { trouble: :bad_input, message: "{file.text()}: {problem.message()}" }
  }
}

data Judged { recorded: Recording, analysis: Analysis }

fn analyze_file(file: cli.File, columns: Columns, order: FiringOrder, spark: Spark) -> Judged {
  claim if succeeds {
    any read_recording(read, chosen) returned rows {
      identical(read, file)
        and chosen == columns
        and any analysis.analyze(given, cylinders, sparked) returned analyzed {
          identical(given, rows)
            and cylinders == order.size()
            and sparked == spark
            and identical(rows, result.recorded)
            and identical(analyzed, result.analysis)
        }
    }
  }

  recorded = read_recording(file, columns)
  analyzed = analysis.analyze(recorded, order.size(), spark) catch refusal {
    fail Failure {
      trouble: :cannot_judge,
      message: "{file.text()}: {report.explain(refusal, order, spark)}",
    }
  }

  Judged { recorded, analysis: analyzed }
}

fn run(options: Options) {
  // All that's printed is the report on the files that were named, in the order that was given.
  // A recording is never compared with itself.
  claim if succeeds {
    any FiringOrder.parse(text, pickup) returned order {
      text == options.order
        and pickup == options.pickup
        and any analyze_file(trace, _, _, _) returned dry {
          identical(trace, options.trace) and match options.oil {
            some(oil) => any analyze_file(file, _, _, _) returned oiled {
              identical(file, oil)
                and not dry.recorded.has_same_rows(oiled.recorded)
                and io.printed() == report.describe_both(dry.analysis, oiled.analysis, order).bytes
            }
            none => io.printed() == report.describe(dry.analysis, order).bytes
          }
        }
    }
  }

  // The hump at the pulse is never blamed on another cylinder than the pickup's.
  claim if succeeds {
    every FiringOrder.parse(_, _) returned order { order.cylinders[0] == options.pickup }
  }

  // Both files are read by the columns that were chosen.
  claim before analyze_file(_, used, _, _) {
    any Columns.choose(current, pulse) returned chosen {
      current == options.current and pulse == options.pulse and chosen == used
    }
  }

  // The option for a wasted spark applies to both recordings.
  claim every analyze_file(_, _, _, _) returned judged {
    (judged.analysis.spark == :wasted) == options.wasted_spark
  }

  // If either recording is refused, there's no report.
  claim if analyze_file failed _ { fails and io.with_stdout never called }

  order = FiringOrder.parse(options.order, options.pickup) catch problem {
    fail Failure { trouble: :bad_input, message: problem.message }
  }

  columns = Columns.choose(options.current, options.pulse) catch problem {
    fail Failure { trouble: :bad_input, message: problem.message }
  }

  spark: Spark = if options.wasted_spark { :wasted } else { :once }
  if spark == :wasted and order.size() % 2 != 0 {
    fail Failure {
      trouble: :bad_input,
      message: "--wasted-spark needs an even number of cylinders",
    }
  }

  dry = analyze_file(options.trace, columns, order, spark)
  text = match options.oil {
    some(file) => {
      oiled = analyze_file(file, columns, order, spark)
      if dry.recorded.has_same_rows(oiled.recorded) {
        fail Failure {
          trouble: :bad_input,
          message: "{options.trace.text()} and {file.text()} are the same recording. "
            + "Record again with oil in the cylinders.",
        }
      }

      report.describe_both(dry.analysis, oiled.analysis, order)
    }
    none => report.describe(dry.analysis, order)
  }

  io.with_stdout(print => print(text)) catch e {
    fail Failure { trouble: :output_lost, message: "the report is incomplete: {e}" }
  }
}

fn main() -> u8 {
  // A refusal never exits as a report does.
  claim if run failed _ { result != 0 }

  options = cli.read<Options>("compression") catch e { return cli.report(e) }
  run(options) catch failure {
    return io.report(
      failure.trouble.exit_code,
      "compression: {system.unquoted_line(failure.message)}",
    )
  }

  0
}
