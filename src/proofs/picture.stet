// The steps behind the lemmas in picture.stet.
part of picture

proof fn pages_have_full_lines(plan: Plan, count: Int) {
  require is_drawable(plan), count <= plan.pages.size
  claim every line in pages_picture(plan, count) { line.width == plan.page_width }
  decreases count

  if count > 0 {
    pages_have_full_lines(plan, count - 1)
    parts = plan.pages[count - 1].headings + plan.pages[count - 1].body
    parts_fill_the_page(plan.grid, plan.page_width, plan.edges, plan.wrapped, parts, parts.size)
  }
}

proof fn parts_fill_the_page(
  grid: Grid,
  page_width: Int,
  edges: [Int],
  wrapped: [List<Line>],
  parts: [Part],
  count: Int,
) {
  require page_width >= 0, is_valid(grid, page_width, edges), is_wrapped(grid, edges, wrapped)
  require every part in parts { part.row < grid.rows }
  claim every line in parts_picture(grid, page_width, edges, wrapped, parts, count) {
    line.width == page_width
  }

  decreases count

  if parts.get(count - 1) is some(part) {
    parts_fill_the_page(grid, page_width, edges, wrapped, parts, count - 1)
    part_fills_the_page(
      edges,
      in_row(grid, grid.cells, part.row),
      in_row(grid, wrapped, part.row),
      part,
    )
  }
}

proof fn part_fills_the_page(edges: [Int], row: [Cell], wrapped: [List<Line>], part: Part) {
  require fits(edges, row, wrapped)
  claim every line in part_picture(edges, row, wrapped, part) {
    line.width == edges[edges.size - 1] + 1
  }

  prove every depth in 0..part.end - part.first {
    boxes(edges, row, wrapped, part.first + depth, row.size).width == edges[edges.size - 1] + 1
  } by {
    borders_line_up(edges, row, wrapped, part.first + depth, row.size - 1)
  }
}

proof fn size_of_parts(plan: Plan, parts: [Part], count: Int) {
  require 0 <= count <= parts.size, every part in parts { part.first <= part.end }
  claim parts_picture(plan.grid, plan.page_width, plan.edges, plan.wrapped, parts, count).size
    == 1 + lines_taken(parts[..count])
  decreases count

  if count > 0 { size_of_parts(plan, parts, count - 1) }
}
