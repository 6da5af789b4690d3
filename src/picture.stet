// What a printed table has to look like. Only claims use this, and it shares no code with the
// drawing that's proved to match it.
part proofs/picture

import ./grid { Cell, Grid, covers }
import ./layout { is_valid }
import ./page_rules { is_filled, lines_of_first_rows, lines_taken }
import ./paging { Page, Paging, Part }
import ./wrapping { Line, is_wrapped }

// Some text, and the width that it takes on the page.
pub spec data Ink { text: List<u8>, width: Int }

pub spec fn ascii(text: [u8]) -> Ink { Ink { text, width: text.size } }

pub spec fn beside(left: Ink, right: Ink) -> Ink {
  Ink { text: left.text + right.text, width: left.width + right.width }
}

// One line of a cell, or a blank below its last, with spaces to fill the cell's width.
pub spec fn box(edges: [Int], cell: Cell, lines: [Line], depth: Int) -> Ink {
  width = (edges.get(cell.end) else 0) - (edges.get(cell.first) else 0) - 3
  line = lines.get(depth) else return ascii(repeated_byte(' ', max(width, 0)))
  written = Ink { text: line.text.bytes, width: line.width }
  padding = ascii(repeated_byte(' ', max(width - line.width, 0)))
  if cell.content.is_number { beside(padding, written) } else { beside(written, padding) }
}

// One line of a row, as far as the border after its first `count` cells.
pub spec fn boxes(edges: [Int], row: [Cell], wrapped: [List<Line>], depth: Int, count: Int) -> Ink {
  decreases count

  if not (1 <= count <= row.size and count <= wrapped.size) { return ascii("|") }

  before = beside(boxes(edges, row, wrapped, depth, count - 1), ascii(" "))
  beside(beside(before, box(edges, row[count - 1], wrapped[count - 1], depth)), ascii(" |"))
}

// A row is as tall as its tallest cell, so no line is left out, and none is added.
pub spec fn row_height(wrapped: [List<Line>]) -> Int {
  claim every lines in wrapped { lines.size <= result }
  claim result == 0 or any lines in wrapped { lines.size == result }

  last = wrapped.last() else return 0
  max(row_height(wrapped[..wrapped.size - 1]), last.size)
}

pub spec fn heights_of(grid: Grid, wrapped: [List<Line>]) -> List<Int> {
  range_list(0, grid.rows).map(row => row_height(in_row(grid, wrapped, row)))
}

pub spec fn part_picture(
  edges: [Int],
  row: [Cell],
  wrapped: [List<Line>],
  part: Part,
) -> List<Ink> {
  range_list(0, part.end - part.first)
    .map(depth => boxes(edges, row, wrapped, part.first + depth, row.size))
}

pub spec fn is_border(edges: [Int], row: [Cell], position: Int) -> Bool {
  position == 0 or any cell in row { edges.get(cell.end) == position }
}

pub spec fn rule_picture(page_width: Int, edges: [Int], above: [Cell], below: [Cell]) -> Ink {
  ascii(range_list(0, page_width).map(position => {
    if is_border(edges, above, position) or is_border(edges, below, position) {
      u8('+')
    } else {
      u8('-')
    }
  }))
}

// The cells of one of the parts. There are none above the first or below the last.
pub spec fn cells_at(grid: Grid, parts: [Part], at: Int) -> [Cell] {
  part = parts.get(at) else return []
  in_row(grid, grid.cells, part.row)
}

// The first `count` parts, with a rule above each and below the last.
pub spec fn parts_picture(
  grid: Grid,
  page_width: Int,
  edges: [Int],
  wrapped: [List<Line>],
  parts: [Part],
  count: Int,
) -> List<Ink> {
  decreases count

  rule =
    rule_picture(page_width, edges, cells_at(grid, parts, count - 1), cells_at(grid, parts, count))
  part = parts.get(count - 1) else return [rule]

  parts_picture(grid, page_width, edges, wrapped, parts, count - 1)
    + part_picture(edges, in_row(grid, grid.cells, part.row), in_row(grid, wrapped, part.row), part)
    + [rule]
}

// A page's number is on the right, if it fits. A form feed takes no width.
pub spec fn number_picture(page_width: Int, number: Int, total: Int) -> Ink {
  label = "Page {number} of {total}".bytes
  line = if label.size <= page_width {
    ascii(repeated_byte(' ', page_width - label.size) + label)
  } else {
    ascii(repeated_byte(' ', max(page_width, 0)))
  }

  if number == 1 { line } else { beside(Ink { text: "\u{c}".bytes, width: 0 }, line) }
}

// Given an item for each cell, returns those of one row. There are none outside the table.
pub spec fn in_row<T: Exact>(grid: Grid, items: [T], row: Int) -> [T] {
  if not (0 <= row < grid.rows and items.size == grid.cells.size) { return [] }
  items[grid.row_starts[row]..grid.row_starts[row + 1]]
}

// All that decides how a table looks.
pub spec data Plan {
  grid: Grid,
  page_width: Int,
  edges: List<Int>,
  wrapped: List<List<Line>>,
  pages: List<Page>,
  is_numbered: Bool,
}

// The layout is valid, the cells are wrapped to fit it, and the pages only have the grid's rows.
pub spec fn is_drawable(plan: Plan) -> Bool {
  plan.page_width >= 0
    and is_valid(plan.grid, plan.page_width, plan.edges)
    and is_wrapped(plan.grid, plan.edges, plan.wrapped)
    and every page in plan.pages {
      every part in page.headings + page.body { part.row < plan.grid.rows }
    }
}

// Under its number, a page is a table of just its headings and its own rows.
pub spec fn page_picture(plan: Plan, at: Int) -> List<Ink> {
  page = plan.pages.get(at) else return []
  parts = page.headings + page.body
  rows = parts_picture(plan.grid, plan.page_width, plan.edges, plan.wrapped, parts, parts.size)
  if plan.is_numbered {
    [number_picture(plan.page_width, at + 1, plan.pages.size)] + rows
  } else {
    rows
  }
}

// The first `count` pages.
pub spec fn pages_picture(plan: Plan, count: Int) -> List<Ink> {
  decreases count

  if count <= 0 {
    []
  } else {
    pages_picture(plan, count - 1) + page_picture(plan, count - 1)
  }
}

pub spec fn picture(plan: Plan) -> List<Ink> { pages_picture(plan, plan.pages.size) }

pub spec fn shows(lines: [Text], inks: [Ink]) -> Bool {
  lines.size == inks.size and every at, line in lines { line.bytes == inks[at].text }
}

// The row's cells lie side by side, and none of their lines is wider than its cell.
pub spec fn fits(edges: [Int], row: [Cell], wrapped: [List<Line>]) -> Bool {
  edges.size >= 2
    and edges[0] == 0
    and covers(row, edges.size - 1)
    and wrapped.size == row.size
    and every at, cell in row {
      cell.end < edges.size
        and edges[cell.end] - edges[cell.first] >= 3
        and every line in wrapped[at] { line.width <= edges[cell.end] - edges[cell.first] - 3 }
    }
}

// No cell strays into another: on each line, its right border is at its own edge.
pub proof fn borders_line_up(
  edges: [Int],
  row: [Cell],
  wrapped: [List<Line>],
  depth: Int,
  at: Int,
) {
  require fits(edges, row, wrapped), 0 <= at < row.size
  claim boxes(edges, row, wrapped, depth, at + 1).width == edges[row[at].end] + 1
  decreases at

  if at > 0 { borders_line_up(edges, row, wrapped, depth, at - 1) }
}

// The columns and borders add up to the page on every line, rules and page numbers and all.
pub proof fn every_line_fills_the_page(plan: Plan) {
  require is_drawable(plan)
  claim every line in picture(plan) { line.width == plan.page_width }

  pages_have_full_lines(plan, plan.pages.size)
}

// Nothing runs off the end of a sheet, counting its number, its headings and all its rules.
pub proof fn no_page_is_too_long(plan: Plan, paging: Paging, at: Size) {
  require is_filled(paging, heights_of(plan.grid, plan.wrapped), plan.pages), at < plan.pages.size
  claim page_picture(plan, at).size <= paging.length

  parts = plan.pages[at].headings + plan.pages[at].body
  lines_of_first_rows(heights_of(plan.grid, plan.wrapped), plan.pages[at].headings)
  size_of_parts(plan, parts, parts.size)
}
