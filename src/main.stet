// The command: reads a site, and prints its report or its verdicts.
import cli
import io
import system
import ./report
import ./site
import ./verdict
import ./verdict_report

// Predicts the coupling losses between the antennas on a mast, and the intermodulation products
// that land in each receiver.
data Options {
  file: cli.FileOrDash,  // the site, as JSON, or - for standard input
  verdict: Bool,         // judge each receiver against its limit_dbm, and exit with 4 if any fails
}

Options is cli.Cli { file as "SITE" }

// Prints the message on standard error, with any control characters escaped, and returns the code.
fn report_error(exit_code: u8, message: Str) -> u8 {
  io.report(exit_code, "mastmix: {system.unquoted_line(message)}")
}

fn main() -> u8 {
  options = cli.read<Options>("mastmix") catch e { return cli.report(e) }
  source = io.reader_or_stdin(options.file.path()).read_all() catch e {
    return report_error(2, "{e}")
  }

  mast = site.parse(source) catch e { return report_error(1, e.message) }
  if not options.verdict { return print(report.of(mast), 0) }

  verdicts = verdict.of(mast) catch e { return report_error(1, e.message) }
  exit_code: u8 = if verdicts.all(each => each.passes()) { 0 } else { 4 }
  print(verdict_report.of(verdicts, mast.max_order), exit_code)
}

// Returns the code, unless output was lost.
fn print(text: Str, exit_code: u8) -> u8 {
  io.with_stdout(add => add(text)) catch e {
    return report_error(3, "the output is incomplete: {e}")
  }

  exit_code
}
