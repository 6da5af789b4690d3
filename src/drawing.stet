// Draws wrapped cells inside their borders.
import ./grid { Cell, Grid }
import ./layout { Layout, cell_width }
import ./paging { Page, Part }
import ./picture {
  Plan, box, boxes, heights_of, number_picture, pages_picture, part_picture, parts_picture, picture,
  row_height, rule_picture, shows,
}
import ./wrapping { Line }

const form_feed = "\u{c}"

// Returns the lines of all the pages, given those of each cell.
pub fn draw(
  grid: Grid,
  layout: Layout,
  wrapped: [List<Line>],
  pages: [Page],
  is_numbered: Bool,
) -> List<Text> {
  require wrapped.size == grid.cells.size
  spec plan = Plan {
    grid,
    page_width: layout.page_width,
    edges: layout.edges,
    wrapped,
    pages,
    is_numbered,
  }

  claim shows(result, picture(plan))

  var lines = List<Text>()
  for at, page in pages {
    invariant shows(lines, pages_picture(plan, at))

    if is_numbered { lines.push(number_line(layout, at + 1, pages.size)) }
    lines.append(draw_parts(grid, layout, wrapped, page.headings + page.body))
  }

  lines
}

fn number_line(layout: Layout, number: Int, total: Int) -> Text {
  claim result.bytes == number_picture(layout.page_width, number, total).text

  label = "Page {number} of {total}"
  shown = if label.size <= layout.page_width { label } else { "" }
  line = " ".repeat(layout.page_width - shown.size) + shown
  if number == 1 { line } else { form_feed + line }
}

// There's a rule above and below every part.
fn draw_parts(grid: Grid, layout: Layout, wrapped: [List<Line>], parts: [Part]) -> List<Text> {
  require wrapped.size == grid.cells.size
  claim shows(
    result,
    parts_picture(grid, layout.page_width, layout.edges, wrapped, parts, parts.size),
  )

  var lines: List<Text> = [rule(layout, [], grid.row(parts[0].row))]
  for at, part in parts {
    invariant shows(lines, parts_picture(grid, layout.page_width, layout.edges, wrapped, parts, at))

    row_lines = wrapped[grid.row_starts[part.row]..grid.row_starts[part.row + 1]]
    below = parts.get(at + 1)?.row else grid.rows
    lines.append(draw_part(layout, grid.row(part.row), row_lines, part))
    lines.push(rule(layout, grid.row(part.row), grid.row(below)))
  }

  lines
}

fn draw_part(layout: Layout, row: [Cell], wrapped: [List<Line>], part: Part) -> List<Text> {
  claim shows(result, part_picture(layout.edges, row, wrapped, part))

  List.filled_by(
    part.end - part.first,
    depth => draw_line(layout, row, wrapped, part.first + depth),
  )
}

fn draw_line(layout: Layout, row: [Cell], wrapped: [List<Line>], depth: Int) -> Text {
  claim result.bytes == boxes(layout.edges, row, wrapped, depth, row.size).text

  var line = "|"
  for at, cell in row { line.add(" {padded(layout, cell, wrapped[at], depth)} |") }

  line
}

pub fn row_heights(grid: Grid, wrapped: [List<Line>]) -> List<Int> {
  require wrapped.size == grid.cells.size
  claim result == heights_of(grid, wrapped)

  List.filled_by(grid.rows, row => tallest(wrapped[grid.row_starts[row]..grid.row_starts[row + 1]]))
}

fn tallest(wrapped: [List<Line>]) -> Int {
  claim result == row_height(wrapped)

  wrapped.map(lines => lines.size).max() else 0
}

// A number goes on the right, and other text on the left.
fn padded(layout: Layout, cell: Cell, lines: [Line], depth: Int) -> Text {
  claim result.bytes == box(layout.edges, cell, lines, depth).text

  width = cell_width(layout.edges, cell)
  line = lines.get(depth) else return " ".repeat(width)
  padding = " ".repeat(width - line.width)
  if cell.content.is_number { padding + line.text } else { line.text + padding }
}

// A rule has a + wherever a border meets it, from above or below.
fn rule(layout: Layout, above: [Cell], below: [Cell]) -> Text {
  claim result.bytes == rule_picture(layout.page_width, layout.edges, above, below).text

  var marks = List.filled(layout.page_width, u8('-'))
  marks[0] = '+'
  for cell in above { marks[layout.edges[cell.end]] = '+' }
  for cell in below { marks[layout.edges[cell.end]] = '+' }
  marks.into_text() else panic("a rule is ASCII")
}
