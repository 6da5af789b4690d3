// The widths that the old module would choose, and whether they can be used.
import ./grid { Cell, Grid, covers }
import ./layout { PageWidth, edges_of, cell_width }
import ./measuring { Height, measure }
import ./old_module { OldModule }
import ./paging { Paging }
import ./picture { in_row }

// `height` is none if the widths can't be drawn at all.
pub data Invalid { widths: List<Int>, height: Height?, reason: Text }

// The old module has no spanning cells, so it sees their columns as empty.
pub spec fn is_old_row(row: [Cell], entries: [Text]) -> Bool {
  every cell in row {
    cell.end <= entries.size and every column in cell.first..cell.end {
      if cell.end == cell.first + 1 { entries[column] == cell.given } else { entries[column] == "" }
    }
  }
}

pub spec fn is_old_table(grid: Grid, rows: [List<Text>]) -> Bool {
  rows.size == grid.rows and every row, entries in rows {
    entries.size == grid.columns and is_old_row(in_row(grid, grid.cells, row), entries)
  }
}

pub fn shared_widths(grid: Grid, page_width: PageWidth) -> List<Int> {
  claim any OldModule.share_widths(rows, asked) returned widths {
    is_old_table(grid, rows) and asked == page_width and widths == result
  }

  OldModule.share_widths(
    List.filled_by(grid.rows, row => old_row(grid.row(row), grid.columns)),
    page_width,
  )
}

fn old_row(row: [Cell], columns: Size) -> List<Text> {
  claim if covers(row, columns) { result.size == columns and is_old_row(row, result) }

  var entries = List<Text>()
  for at, cell in row {
    invariant if covers(row, columns) {
      entries.size == (if at == 0 { 0 } else { row[at - 1].end }) and is_old_row(row[..at], entries)
    }

    entries.grow_to(cell.end, if cell.end == cell.first + 1 { cell.given } else { "" })
  }

  entries
}

// Says what's wrong with widths that `Layout.checked` has rejected.
pub fn explain_invalid(
  grid: Grid,
  page_width: PageWidth,
  paging: Paging?,
  widths: [Int],
) -> Invalid {
  claim result.widths == widths

  edges = edges_of(widths)
  if widths.size != grid.columns or edges[grid.columns] != page_width - 1 {
    return Invalid { widths, height: none, reason: "it doesn't add up to the page" }
  }

  if widths.find_where(width => width < 1) is some(column) {
    return Invalid { widths, height: none, reason: "it leaves column {column + 1} no width" }
  }

  cramped = grid.cells.first_where(cell => cell_width(edges, cell) < cell.content.narrowest)
    else panic("a layout has no other way to be invalid")

  line_counts = OldModule.count_plain_lines(
    grid.cells.map(cell => cell.given),
    grid.cells.map(cell => cell_width(edges, cell)),
  )

  var row_heights = List.filled(grid.rows, 0)
  for at, cell in grid.cells {
    row_heights[cell.row] = max(row_heights[cell.row], line_counts[at])
  }

  Invalid {
    widths,
    height: measure(paging, row_heights),
    reason: "it splits {cramped.describe_widest()}",
  }
}
