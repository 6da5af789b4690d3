// fit [FILE] [--width N] [--whole-words]
//
// Prints a table with column widths that make it short. Its height and the old module's go to
// standard error.
import cli
import io
import system
import ./grid { BadTable, Grid }
import ./layout { PageWidth, TooWide }
import ./report { Report }
import ./wrapping { BadWrapping }

// Prints a JSON table at the page's width, in as few lines as it can.
data Options {
  file: cli.FileOrDash?,
  width: PageWidth = 80,  // the page's width, in characters
  whole_words: Bool,      // never cut a word, even to save a line
}

Options is cli.Cli { file as "FILE", width as "-w --width N" }

data Stop { exit_code: u8, message: Text }

fn read_grid(file: cli.FileOrDash?, whole_words: Bool) -> Grid {
  Grid.read(io.reader_or_stdin(file?.path()).read_all(), whole_words) catch e {
    fail match e {
      io.Error(reason) => Stop { exit_code: 2, message: "{reason}" }
      BadTable(bad) => Stop { exit_code: 2, message: "bad table: {bad.message}" }
    }
  }
}

fn run(options: Options) {
  grid = read_grid(options.file, options.whole_words)
  report = Report.make(grid, options.width) catch e {
    fail match e {
      TooWide(refusal) => Stop {
        exit_code: 1,
        message: "the table can't fit a page {options.width} wide: {refusal.reason}",
      }
      BadWrapping(_) => Stop { exit_code: 3, message: "the Python wrapper gave a wrong answer" }
    }
  }

  io.with_stdout(add => {
    for line in report.chosen.lines { add("{line}\n") }
  }) catch e {
    fail Stop { exit_code: 3, message: "the output is incomplete: {e}" }
  }

  io.print_error(report.summary())
}

fn main() -> u8 {
  options = cli.read<Options>("fit") catch e { return cli.report(e) }
  run(options) catch stop {
    return io.report(stop.exit_code, "fit: {system.unquoted_line(stop.message)}")
  }

  0
}
