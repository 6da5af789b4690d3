// The widths that the old module would choose, and whether they can be used.
import ./drawing
import ./grid { Grid }
import ./layout { PageWidth, edges_of, room }
import ./old_module { OldModule }

// `height` is none if the widths can't be drawn at all.
pub data Invalid { widths: List<Int>, height: Int?, reason: Text }

pub fn shared_widths(grid: Grid, page: PageWidth) -> List<Int> {
  // The old module has no spanning cells, so it sees their columns as empty.
  var rows = List.filled(grid.rows, List<Text>.filled(grid.columns, ""))
  for cell in grid.cells {
    if cell.end == cell.first + 1 { rows[cell.row][cell.first] = cell.content.text() }
  }

  OldModule.share_widths(rows, page)
}

// Says what's wrong with widths that `Layout.checked` has rejected.
pub fn explain_invalid(grid: Grid, page: PageWidth, widths: [Int]) -> Invalid {
  edges = edges_of(widths)
  if widths.size != grid.columns or edges[grid.columns] != page - 1 {
    return Invalid { widths, height: none, reason: "it doesn't add up to the page" }
  }

  if widths.find_where(width => width < 1) is some(column) {
    return Invalid { widths, height: none, reason: "it leaves column {column + 1} no width" }
  }

  cramped = grid.cells.first_where(cell => room(edges, cell) < cell.content.narrowest)
    else panic("a layout has no other way to be invalid")

  line_counts = OldModule.count_plain_lines(
    grid.cells.map(cell => cell.content.text()),
    grid.cells.map(cell => room(edges, cell)),
  )

  Invalid {
    widths,
    height: drawing.height(grid, line_counts),
    reason: "it splits {cramped.describe_widest()}",
  }
}
