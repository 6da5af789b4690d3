// The steps behind `every_line_fills_the_page`.
part of picture

proof fn rows_fill_the_page(
  grid: Grid,
  page: Size,
  edges: [Int],
  wrapped: [List<Line>],
  count: Int,
) {
  require is_valid(grid, page, edges), is_wrapped(grid, edges, wrapped), 0 <= count <= grid.rows
  claim every line in rows_picture(grid, page, edges, wrapped, count) { line.width == page }
  decreases count

  if count > 0 {
    rows_fill_the_page(grid, page, edges, wrapped, count - 1)
    row_fills_the_page(edges, in_row(grid, grid.cells, count - 1), in_row(grid, wrapped, count - 1))
  }
}

proof fn row_fills_the_page(edges: [Int], row: [Cell], wrapped: [List<Line>]) {
  require fits(edges, row, wrapped)
  claim every line in row_picture(edges, row, wrapped) { line.width == edges[edges.size - 1] + 1 }

  prove every depth in 0..row_height(wrapped) {
    boxes(edges, row, wrapped, depth, row.size).width == edges[edges.size - 1] + 1
  } by {
    borders_line_up(edges, row, wrapped, depth, row.size - 1)
  }
}
