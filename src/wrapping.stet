// Has the old wrapper break each cell into lines. Nothing can be proved about Python, so every line
// that it returns is checked here before it can be printed.
import ./content { Piece }
import ./grid { Grid }
import ./layout { Layout, room }
import ./old_module { Divided, Wrappers }

pub data Line { text: Text, width: Size }

// The wrapper lost or changed some text, split a number, or made a line too wide.
pub data BadWrapping {}

pub fn load(grid: Grid) -> Wrappers {
  Wrappers.open(grid.cells.map(cell => Divided {
    pieces: cell.content.pieces.map(piece => piece.text),
    widths: cell.content.pieces.map(piece => piece.width),
  }))
}

// Returns the lines of each of the grid's cells.
pub fn wrap_cells(wrappers: Wrappers, grid: Grid, layout: Layout) -> List<List<Line>> {
  rooms = grid.cells.map(cell => room(layout.edges, cell))
  answers = wrappers.lines(rooms)
  if answers.size != grid.cells.size { fail BadWrapping {} }

  var wrapped = List<List<Line>>()
  for at, cell in grid.cells {
    wrapped.push(
      checked_lines(cell.content.pieces, answers[at], rooms[at]) else fail BadWrapping {}
    )
  }

  wrapped
}

// Returns none unless each line is a run of whole pieces that fits the room, and the lines have all
// the pieces in order, apart from a gap at each break.
fn checked_lines(pieces: [Piece], texts: [Text], room: Int) -> List<Line>? {
  var lines = List<Line>(), next: Size = 0
  for text in texts {
    if not lines.is_empty() and next < pieces.size and pieces[next].is_gap() { next += 1 }

    var rest = text[..], width: Size = 0
    while not rest.is_empty() {
      piece = try pieces.get(next)
      if piece.text == "\n" { return none }
      rest = try rest.strip_prefix(piece.text)
      width += piece.width
      next += 1
    }

    if width > room { return none }
    lines.push(Line { text, width })
  }

  if next == pieces.size and not lines.is_empty() { lines } else { none }
}
