// fit [FILE] [--width N] [--page-length N [--headings K] [--keep-titles]]
//     [--shortest] [--whole-words]
//
// Prints a table with column widths that make it short. Its height and the old module's go to
// standard error, with a count of any titles that couldn't be kept with their rows.
import cli
import io
import system
import ./grid { BadTable, Grid, is_title_row }
import ./layout { PageWidth, TooWide }
import ./page_rules { is_title }
import ./paging { PageLength, Paging }
import ./report { NoRoom, Report }
import ./wrapping { BadWrapping }

// Prints a JSON table at the page's width, in few lines, and cuts words only as a last resort.
data Options {
  file: cli.FileOrDash?,
  width: PageWidth = 80,     // the page's width, in characters
  page_length: PageLength?,  // print numbered pages of at most this many lines
  headings: Size?,           // repeat this many of the first rows on every page
  keep_titles: Bool,         // keep each section's title with the row after it
  shortest: Bool,            // cut words wherever that saves a line
  whole_words: Bool,         // refuse a table rather than cut a word
}
  where headings is none or page_length is not none, "--headings needs --page-length",
    not keep_titles or page_length is not none, "--keep-titles needs --page-length"

Options is cli.Cli {
  file as "FILE",
  width as "-w --width N",
  page_length as "--page-length N",
  headings as "--headings K"
}

data Stop { exit_code: u8, message: Text }

fn read_grid(file: cli.FileOrDash?, whole_words: Bool) -> Grid {
  Grid.read(io.reader_or_stdin(file?.path()).read_all(), whole_words) catch e {
    fail match e {
      io.Error(reason) => Stop { exit_code: 2, message: "{reason}" }
      BadTable(bad) => Stop { exit_code: 2, message: "bad table: {bad.message}" }
    }
  }
}

fn paging_for(options: Options, grid: Grid) -> Paging? {
  length = try options.page_length
  headings = options.headings else 0
  if headings >= grid.rows {
    fail Stop {
      exit_code: 2,
      message: "--headings {headings} leaves no other row, as the table has only {grid.rows}",
    }
  }

  titles = if options.keep_titles { some(grid.titles(headings)) } else { none }
  Paging { length, headings, titles }
}

// The rows that are kept with the next are just the table's titles, and only with --keep-titles.
spec fn has_titles_asked_for(options: Options, grid: Grid, paging: Paging?) -> Bool {
  rules = paging else return true
  every row: Int {
    is_title(rules, row) == (options.keep_titles and is_title_row(grid, rules.headings, row))
  }
}

spec fn listing(lines: [Text]) -> [u8] { lines.flat_map(line => "{line}\n".bytes) }

fn print_lines(lines: [Text]) {
  claim if succeeds { io.printed() == listing(lines) }

  io.with_stdout(add => {
    for line in lines { add("{line}\n") }
  })
}

fn run(options: Options) {
  // What's printed is the report on the table that was read, with the options that were given.
  claim if succeeds {
    any Report.make(grid, page_width, _, shortest, paging) returned report {
      page_width == options.width
        and shortest == options.shortest
        and paging?.length == options.page_length
        and (paging?.headings else 0) == (options.headings else 0)
        and has_titles_asked_for(options, grid, paging)
        and any read_grid(_, whole_words) returned read {
          whole_words == options.whole_words and identical(read, grid)
        }
        and io.printed() == listing(report.chosen.lines)
        and any io.print_error(summary) returned _ { summary == report.summary() }
    }
  }

  // No part of a table is printed unless all of it passed its checks.
  claim before print_lines(_) { Report.make returned _ }
  claim never uses Stdout except [print_lines]

  grid = read_grid(options.file, options.whole_words)
  paging = paging_for(options, grid)
  report = Report.make(grid, options.width, shortest: options.shortest, paging: paging) catch e {
    fail match e {
      TooWide(refusal) => Stop {
        exit_code: 1,
        message: "the table can't fit a page {options.width} wide: {refusal.reason}",
      }
      NoRoom(refusal) => Stop { exit_code: 1, message: refusal.reason() }
      BadWrapping(_) => Stop { exit_code: 3, message: "the Python wrapper gave a wrong answer" }
    }
  }

  print_lines(report.chosen.lines) catch e {
    fail Stop { exit_code: 3, message: "the output is incomplete: {e}" }
  }

  io.print_error(report.summary())
}

fn main() -> u8 {
  // Apart from --help, nothing else is printed with the table.
  claim run.calls.size <= 1
  claim never uses Stdout except [run, cli.read, cli.report]

  options = cli.read<Options>("fit") catch e { return cli.report(e) }
  run(options) catch stop {
    return io.report(stop.exit_code, "fit: {system.unquoted_line(stop.message)}")
  }

  0
}
