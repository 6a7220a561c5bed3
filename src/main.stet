// compression TRACE --order ORDER [--oil TRACE]
import cli
import io
import system
import ./analysis { Analysis }
import ./firing_order { FiringOrder }
import ./recording { Recording }
import ./report

// Finds a weak cylinder from the starter's current while the engine is cranked.
// A trace is a CSV file with rows of time, current and, optionally, cylinder 1's timing pulse.
data Options {
  trace: cli.File,  // the recording to judge
  order: Text,      // the firing order, as in 1-3-4-2
  oil: cli.File?,   // a second recording, made with oil in the cylinders
}

Options is cli.Cli {
  trace as "TRACE", order as "--order ORDER", oil as "--oil TRACE"
}

table Trouble  | exit_code: u8 {
  cannot_judge | 1
  bad_input    | 2
  output_lost  | 3
}

type Failure { trouble: Trouble, message: Text }

fn read_recording(file: cli.File) -> Recording {
  bytes = io.read(file.path()) catch e {
    fail Failure { trouble: :bad_input, message: "{e.unquoted()}" }
  }

  // Only a heading can hold anything but ASCII, and loggers write those in many encodings.
  recording.parse(bytes.utf8_lossy()) catch problem {
    fail Failure { trouble: :bad_input, message: "{file.text()}: {problem.message()}" }
  }
}

fn analyze_file(file: cli.File, order: FiringOrder) -> Analysis {
  recorded = read_recording(file)
  analysis.analyze(recorded, order.size()) catch refusal {
    fail Failure {
      trouble: :cannot_judge,
      message: "{file.text()}: {report.explain(refusal, order)}",
    }
  }
}

fn run(options: Options) {
  order = FiringOrder.parse(options.order) catch problem {
    fail Failure { trouble: :bad_input, message: "--order {problem.message}" }
  }

  dry = analyze_file(options.trace, order)
  text = match options.oil {
    some(file) => report.describe_both(dry, analyze_file(file, order), order)
    none => report.describe(dry, order)
  }

  io.with_stdout(print => print(text)) catch e {
    fail Failure { trouble: :output_lost, message: "the report is incomplete: {e}" }
  }
}

fn main() -> u8 {
  options = cli.read<Options>("compression") catch e { return cli.report(e) }
  run(options) catch failure {
    return io.report(
      failure.trouble.exit_code,
      "compression: {system.unquoted_line(failure.message)}",
    )
  }

  0
}
