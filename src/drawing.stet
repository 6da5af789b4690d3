// Draws wrapped cells inside their borders.
import ./grid { Cell, Grid }
import ./layout { Layout, room }
import ./wrapping { Line }

// Returns the table's lines, given those of each cell. There's a rule above and below every row.
pub fn draw(grid: Grid, layout: Layout, wrapped: [List<Line>]) -> List<Text> {
  var lines = List<Text>(), above = grid.cells[..0], start = 0
  for row in grid.cells.chunks_by(cell => cell.row) {
    lines.push(rule(layout, above, row))

    row_lines = wrapped[start..start + row.size]
    for depth in 0..(row_lines.map(cell_lines => cell_lines.size).max() else 0) {
      var line = "|"
      for at, cell in row { line.add(" {padded(layout, cell, row_lines[at], depth)} |") }
      lines.push(line)
    }

    above = row
    start += row.size
  }

  lines.push(rule(layout, above, []))
  lines
}

// Counts the lines that would be drawn, rules and all, if each cell had this many.
pub fn height(grid: Grid, line_counts: [Size]) -> Int {
  var row_heights = List.filled(grid.rows, 0)
  for at, cell in grid.cells {
    row_heights[cell.row] = max(row_heights[cell.row], line_counts[at])
  }

  row_heights.sum() + grid.rows + 1
}

// A number goes on the right, and other text on the left.
fn padded(layout: Layout, cell: Cell, lines: [Line], depth: Int) -> Text {
  width = room(layout.edges, cell)
  line = lines.get(depth) else return " ".repeat(width)
  padding = " ".repeat(width - line.width)
  if cell.content.is_number { padding + line.text } else { line.text + padding }
}

// A rule has a + wherever a border meets it, from above or below.
fn rule(layout: Layout, above: [Cell], below: [Cell]) -> Text {
  var marks = List.filled(layout.page, u8('-'))
  marks[0] = '+'
  for cell in above { marks[layout.edges[cell.end]] = '+' }
  for cell in below { marks[layout.edges[cell.end]] = '+' }
  marks.into_text() else panic("a rule is ASCII")
}
