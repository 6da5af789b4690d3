// Draws wrapped cells inside their borders.
import ./grid { Cell, Grid }
import ./layout { Layout, room }
import ./picture {
  box, boxes, in_row, is_border, picture, row_picture, rows_picture, rule_picture, shows,
}
import ./wrapping { Line }

// Returns the table's lines, given those of each cell. There's a rule above and below every row.
pub fn draw(grid: Grid, layout: Layout, wrapped: [List<Line>]) -> List<Text> {
  require wrapped.size == grid.cells.size
  claim shows(result, picture(grid, layout.page, layout.edges, wrapped))

  var lines: List<Text> = [rule(layout, [], grid.row(0))]
  for row in 0..grid.rows {
    invariant shows(lines, rows_picture(grid, layout.page, layout.edges, wrapped, row))

    row_lines = wrapped[grid.row_starts[row]..grid.row_starts[row + 1]]
    lines.append(draw_row(layout, grid.row(row), row_lines))
    lines.push(rule(layout, grid.row(row), grid.row(row + 1)))
  }

  lines
}

fn draw_row(layout: Layout, row: [Cell], wrapped: [List<Line>]) -> List<Text> {
  claim shows(result, row_picture(layout.edges, row, wrapped))

  height = wrapped.map(lines => lines.size).max() else 0
  List.filled_by(height, depth => draw_line(layout, row, wrapped, depth))
}

fn draw_line(layout: Layout, row: [Cell], wrapped: [List<Line>], depth: Int) -> Text {
  claim result.bytes == boxes(layout.edges, row, wrapped, depth, row.size).text

  var line = "|"
  for at, cell in row { line.add(" {padded(layout, cell, wrapped[at], depth)} |") }

  line
}

// Counts the lines that would be drawn, rules and all, if each cell had this many.
pub fn height(grid: Grid, line_counts: [Size]) -> Int {
  var row_heights = List.filled(grid.rows, 0)
  for at, cell in grid.cells {
    row_heights[cell.row] = max(row_heights[cell.row], line_counts[at])
  }

  row_heights.sum() + grid.rows + 1
}

// A number goes on the right, and other text on the left.
fn padded(layout: Layout, cell: Cell, lines: [Line], depth: Int) -> Text {
  claim result.bytes == box(layout.edges, cell, lines, depth).text

  width = room(layout.edges, cell)
  line = lines.get(depth) else return " ".repeat(width)
  padding = " ".repeat(width - line.width)
  if cell.content.is_number { padding + line.text } else { line.text + padding }
}

// A rule has a + wherever a border meets it, from above or below.
fn rule(layout: Layout, above: [Cell], below: [Cell]) -> Text {
  claim result.bytes == rule_picture(layout.page, layout.edges, above, below).text

  var marks = List.filled(layout.page, u8('-'))
  marks[0] = '+'
  for cell in above { marks[layout.edges[cell.end]] = '+' }
  for cell in below { marks[layout.edges[cell.end]] = '+' }
  marks.into_text() else panic("a rule is ASCII")
}
