// The command: reads a site, and prints its report.
import cli
import io
import system
import ./report
import ./site

// Predicts the coupling losses between the antennas on a mast, and the intermodulation products
// that land in each receiver.
data Options {
  file: cli.FileOrDash,  // the site, as JSON, or - for standard input
}

Options is cli.Cli { file as "SITE" }

// Prints the message on standard error, with any control characters escaped, and returns the code.
fn report_error(exit_code: u8, message: Str) -> u8 {
  io.report(exit_code, "mastmix: {system.unquoted_line(message)}")
}

fn main() -> u8 {
  options = cli.read<Options>("mastmix") catch e { return cli.report(e) }
  source = io.reader_or_stdin(options.file.path()).read_all() catch e {
    return report_error(2, "{e}")
  }

  mast = site.parse(source) catch e { return report_error(1, e.message) }
  text = report.of(mast)
  io.with_stdout(add => add(text)) catch e {
    return report_error(3, "the output is incomplete: {e}")
  }

  0
}
