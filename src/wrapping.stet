// Has the old wrapper break each cell into lines. Nothing can be proved about Python, so every line
// that it returns is checked here before it can be printed.
part proofs/wrapping

import ./content { Piece, spelled }
import ./grid { Grid }
import ./layout { Layout, cell_width }
import ./old_module { Divided, OldModule, Wrappers }

// A line holds its cell's pieces from `first` up to `end`.
pub data Line { text: Text, width: Size, first: Size, end: Size }

// The line is a run of whole pieces, with no line break in it, that fits the width.
pub spec fn is_run(pieces: [Piece], line: Line, max_width: Int) -> Bool {
  line.first <= line.end <= pieces.size
    and line.text.bytes == spelled(pieces[line.first..line.end])
    and line.width == pieces[line.first..line.end].sum(piece => piece.width)
    and line.width <= max_width
    and every at in line.first..line.end { pieces[at].text != "\n" }
}

pub spec fn is_gap_at(pieces: [Piece], at: Int) -> Bool {
  0 <= at < pieces.size and (pieces[at].text == " " or pieces[at].text == "\n")
}

// The lines have all the pieces in order, apart from a gap at each break.
pub spec fn is_wrapping(pieces: [Piece], lines: [Line], max_width: Int) -> Bool {
  lines.size >= 1
    and lines[0].first == 0
    and lines[lines.size - 1].end == pieces.size
    and every line in lines { is_run(pieces, line, max_width) }
    and every at in 1..lines.size { follows(pieces, lines[at - 1], lines[at]) }
}

pub spec fn follows(pieces: [Piece], above: Line, below: Line) -> Bool {
  below.first == above.end + if is_gap_at(pieces, above.end) { 1 } else { 0 }
}

// Each cell has been wrapped to fit between its own borders.
pub spec fn is_wrapped(grid: Grid, edges: [Int], wrapped: [List<Line>]) -> Bool {
  edges.size == grid.columns + 1
    and wrapped.size == grid.cells.size
    and every at, cell in grid.cells {
      is_wrapping(cell.content.pieces, wrapped[at], edges[cell.end] - edges[cell.first] - 3)
    }
}

// The wrapper was asked about each cell's own width, and these are the lines that it answered with.
pub spec fn is_answer(
  grid: Grid,
  edges: [Int],
  wrapped: [List<Line>],
  cell_widths: [Int],
  answers: [List<Text>],
) -> Bool {
  edges.size == grid.columns + 1
    and cell_widths == grid.cells.map(cell => edges[cell.end] - edges[cell.first] - 3)
    and answers.size == wrapped.size
    and every at, lines in wrapped { lines.map(line => line.text) == answers[at] }
}

// The wrapper lost or changed some text, split a number, or made a line too wide.
pub data BadWrapping {}

pub fn load(grid: Grid) -> Wrappers {
  Wrappers.open(grid.cells.map(cell => Divided {
    pieces: cell.content.pieces.map(piece => piece.text),
    widths: cell.content.pieces.map(piece => piece.width),
  }))
}

// Returns the lines of each of the grid's cells.
pub fn wrap_cells(wrappers: Wrappers, grid: Grid, layout: Layout) -> List<List<Line>> {
  require layout.edges.size == grid.columns + 1
  claim if succeeds { is_wrapped(grid, layout.edges, result) }
  claim if succeeds {
    any OldModule.lines(_, cell_widths) returned answers {
      is_answer(grid, layout.edges, result, cell_widths, answers)
    }
  }

  cell_widths = grid.cells.map(cell => cell_width(layout.edges, cell))
  answers = wrappers.lines(cell_widths)
  if answers.size != grid.cells.size { fail BadWrapping {} }

  var wrapped = List<List<Line>>()
  for at, cell in grid.cells {
    wrapped.push(
      checked_lines(cell.content.pieces, answers[at], cell_widths[at]) else fail BadWrapping {}
    )
  }

  wrapped
}

// Returns none unless the texts are a wrapping of the pieces.
fn checked_lines(pieces: [Piece], texts: [Text], max_width: Int) -> List<Line>? {
  claim if result is some(lines) { is_wrapping(pieces, lines, max_width) }
  claim if result is some(lines) { lines.map(line => line.text) == texts }

  var lines = List<Line>(), next: Size = 0
  for at, text in texts {
    invariant lines.map(line => line.text) == texts[..at]
    invariant if at == 0 { next == 0 } else { lines[0].first == 0 and lines[at - 1].end == next }

    if not lines.is_empty() and next < pieces.size and pieces[next].is_gap() { next += 1 }
    line = try checked_line(pieces, next, text, max_width)
    next = line.end
    lines.push(line)
  }

  if next == pieces.size and not lines.is_empty() { lines } else { none }
}

// Returns none unless the text is a run of the pieces that starts at `first` and fits the width.
fn checked_line(pieces: [Piece], first: Size, text: Str, max_width: Int) -> Line? {
  require first <= pieces.size
  claim if result is some(line) {
    line.first == first and line.text == text and is_run(pieces, line, max_width)
  }

  var rest = text, width: Size = 0, end = first
  while not rest.is_empty() {
    // The text is only ever used up a whole piece at a time, which is why no number is split.
    invariant first <= end <= pieces.size and text.bytes == spelled(pieces[first..end]) + rest.bytes

    piece = try pieces.get(end)
    if piece.text == "\n" { return none }
    rest = try rest.strip_prefix(piece.text)
    width += piece.width
    end += 1
  }

  if width <= max_width { Line { text, width, first, end } } else { none }
}

// No number is split and no text is lost: whatever isn't a gap is on one line, and only one.
pub proof fn each_piece_is_on_one_line(pieces: [Piece], lines: [Line], max_width: Int, at: Size) {
  require is_wrapping(pieces, lines, max_width), at < pieces.size, not is_gap_at(pieces, at)
  claim lines.count(line => line.first <= at < line.end) == 1

  counted_so_far(pieces, lines, max_width, at, lines.size)
}

spec fn without_gaps(text: [u8]) -> [u8] { text.filter(byte => byte != ' ' and byte != '\n') }

// Reading the lines from top to bottom gives the cell's text, give or take its gaps.
pub proof fn lines_read_as_the_text(pieces: [Piece], lines: [Line], max_width: Int) {
  require is_wrapping(pieces, lines, max_width)
  claim without_gaps(lines.flat_map(line => line.text.bytes)) == without_gaps(spelled(pieces))

  read_so_far(pieces, lines, max_width, lines.size)
}
