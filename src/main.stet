// The command: reads a submission, has the library review it, and prints the report.
import averaging { Average, Entry }
import cli
import io
import json { Json }
import system
import ./printing
import ./submissions

// Decides which measurements enter an average, and grades how well they agree.
data Options {
  file: cli.File?,  // the submission, as JSON (standard input if there's none)
  json: Bool,       // print the report as JSON, with every digit
}

Options is cli.Cli { file as "FILE" }

data JsonReport { unit: Text, entries: List<Entry>, average: Average? }

JsonReport is Json

const refused: u8 = 1
const unreadable: u8 = 2
const output_lost: u8 = 3

fn report_error(exit_code: u8, message: Str) -> u8 {
  io.report(exit_code, "average: {system.unquoted_line(message)}")
}

fn main() -> u8 {
  options = cli.read<Options>("average") catch e { return cli.report(e) }
  source = io.reader_or_stdin(options.file?.path()).read_all() catch e {
    return report_error(unreadable, "{e}")
  }

  submission = submissions.parse(source) catch e { return report_error(refused, "{e}") }
  report = averaging.review(submission.measurements, submission.policy) catch e {
    return report_error(refused, "{e}")
  }

  output = if options.json {
    whole = JsonReport { unit: submission.unit, entries: report.entries, average: report.average }
    json.pretty(json.encode(whole)) + "\n"
  } else {
    printing.report_text(report, submission.unit)
  }

  io.with_stdout(add => add(output)) catch e {
    return report_error(output_lost, "the output is incomplete: {e}")
  }

  0
}
