// The command: reads a submission, has the library review it, and prints the report.
import averaging { Average, Breakdown, Entry, Report }
import cli
import format
import io
import json { Json }
import system
import ./printing
import ./submissions

// Decides which measurements enter an average, and grades how well they agree.
data Options {
  file: cli.File?,  // the submission, as JSON (standard input if there's none)
  json: Bool,       // print the report as JSON, with every digit
  breakdown: Bool,  // add each result's weight, and each source's part of the uncertainty
}

Options is cli.Cli { file as "FILE" }

data JsonReport { unit: Text, entries: List<Entry>, average: Average? }
data DetailedReport { unit: Text, entries: List<Entry>, average: DetailedAverage }
data DetailedAverage { average: format.Flat<Average>, breakdown: format.Flat<Breakdown> }

JsonReport is Json
DetailedReport is Json

const refused: u8 = 1
const unreadable: u8 = 2
const output_lost: u8 = 3

fn report_error(exit_code: u8, message: Str) -> u8 {
  io.report(exit_code, "average: {system.unquoted_line(message)}")
}

fn report_json(report: Report, unit: Str) -> Text {
  if report.average is some(average) and report.breakdown is some(breakdown) {
    detailed = DetailedAverage { average: format.Flat(average), breakdown: format.Flat(breakdown) }
    return json.encode(DetailedReport { unit, entries: report.entries, average: detailed })
  }

  json.encode(JsonReport { unit, entries: report.entries, average: report.average })
}

fn main() -> u8 {
  options = cli.read<Options>("average") catch e { return cli.report(e) }
  source = io.reader_or_stdin(options.file?.path()).read_all() catch e {
    return report_error(unreadable, "{e}")
  }

  submission = submissions.parse(source) catch e { return report_error(refused, "{e}") }
  var report = averaging.review(submission.measurements, submission.policy) catch e {
    return report_error(refused, "{e}")
  }

  if not options.breakdown { report.breakdown = none }
  output = if options.json {
    json.pretty(report_json(report, submission.unit)) + "\n"
  } else {
    printing.report_text(report, submission.unit)
  }

  io.with_stdout(add => add(output)) catch e {
    return report_error(output_lost, "the output is incomplete: {e}")
  }

  0
}
