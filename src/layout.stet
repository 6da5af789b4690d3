// Which column widths are allowed, and whether a table can fit a page at all.
//
// Widths are worked on as *edges*, the positions of the vertical borders, so that a cell's width is
// one subtraction however many columns it spans. "| ab | c |" has the edges 0, 5 and 9.
import ./grid { Cell, Grid }

pub type PageWidth = Int where 1 <= it <= u32.max_value(), "must be 1 to 4294967295"

// A border, and the space on each side of it.
pub const gutter = 3

// The least distance between two edges, which leaves their column a width of 1.
pub const least_step = gutter + 1

// The width that a cell's text may take. A spanning cell gets the gutters that it covers.
pub fn cell_width(edges: [Int], cell: Cell) -> Int { edges[cell.end] - edges[cell.first] - gutter }

// Every column has some width, and every number and character fits on a line of its cell.
pub spec fn splits_nothing(grid: Grid, edges: [Int]) -> Bool {
  edges.size == grid.columns + 1
    and edges[0] == 0
    and every column in 0..grid.columns { edges[column + 1] - edges[column] - 3 >= 1 }
    and every cell in grid.cells {
      edges[cell.end] - edges[cell.first] - 3 >= cell.content.narrowest
    }
}

// That holds, and the last border is the page's last character.
pub spec fn is_valid(grid: Grid, page_width: Int, edges: [Int]) -> Bool {
  splits_nothing(grid, edges) and edges[grid.columns] == page_width - 1
}

// The same rule for column widths, which is how the old module gives a layout.
pub spec fn are_valid_widths(grid: Grid, page_width: Int, widths: [Int]) -> Bool {
  widths.size == grid.columns
    and widths.sum() + 3 * widths.size + 1 == page_width
    and every width in widths { width >= 1 }
    and every cell in grid.cells {
      widths[cell.first..cell.end].sum() + 3 * (cell.end - cell.first - 1) >= cell.content.narrowest
    }
}

pub spec fn has_widths(edges: [Int], widths: [Int]) -> Bool {
  edges.size == widths.size + 1
    and edges[0] == 0
    and every column, width in widths { edges[column + 1] - edges[column] - 3 == width }
}

pub proof fn widths_and_edges_agree(grid: Grid, page_width: Int, edges: [Int], widths: [Int]) {
  require has_widths(edges, widths)
  claim are_valid_widths(grid, page_width, widths) == is_valid(grid, page_width, edges)

  if widths.size == grid.columns {
    distance_between(edges, widths, 0, grid.columns)
    prove every cell in grid.cells {
      edges[cell.end] - edges[cell.first]
        == widths[cell.first..cell.end].sum() + 3 * (cell.end - cell.first)
    } by {
      distance_between(edges, widths, cell.first, cell.end)
    }
  }
}

proof fn distance_between(edges: [Int], widths: [Int], first: Int, end: Int) {
  require has_widths(edges, widths), 0 <= first <= end <= widths.size
  claim edges[end] - edges[first] == widths[first..end].sum() + 3 * (end - first)
  decreases end - first

  if first < end { distance_between(edges, widths, first, end - 1) }
}

// Columns that fill a page exactly.
pub type Layout { pub readonly page_width: PageWidth, pub readonly edges: List<Int> }
  claim @edges.size >= 2 and @edges[0] == 0 and @edges[@edges.size - 1] == @page_width - 1

// Returns none unless the edges are valid for this table and page.
pub fn Layout.checked(grid: Grid, page_width: PageWidth, edges: [Int]) -> Layout? {
  claim (result is not none) == is_valid(grid, page_width, edges)
  claim if result is some(layout) { layout.page_width == page_width and layout.edges == edges }

  if edges.size != grid.columns + 1 or edges[0] != 0 or edges[grid.columns] != page_width - 1 {
    return none
  }

  for column in 0..grid.columns {
    if edges[column + 1] < edges[column] + least_step { return none }
  }

  if grid.cells.any(cell => cell_width(edges, cell) < cell.content.narrowest) { return none }
  Layout { page_width, edges }
}

pub fn Layout.widths(self) -> List<Int> {
  // With "| " before each column, " " after it and a last "|", the widths add up to the page.
  claim result.sum() + 3 * result.size + 1 == @page_width
  claim has_widths(@edges, result)

  var widths = List<Int>()
  for column in 0..@edges.size - 1 { widths.push(@edges[column + 1] - @edges[column] - gutter) }

  widths
}

pub fn edges_of(widths: [Int]) -> List<Int> {
  claim has_widths(result, widths)

  var edges: List<Int> = [0]
  for column, width in widths { edges.push(edges[column] + width + gutter) }
  edges
}

// The edges of the narrowest table that splits nothing. A refusal rests on this, so it's proved,
// and works from the cells' pieces. The search's edges, in placing.stet, rest on the wrapper's
// answers.
fn narrowest_edges(grid: Grid) -> List<Int> {
  claim splits_nothing(grid, result)
  claim every other: List<Int> {
    if splits_nothing(grid, other) { result[grid.columns] <= other[grid.columns] }
  }

  var edges: List<Int> = [0]
  for column in 0..grid.columns {
    invariant every cell in grid.cells {
      if cell.end <= column {
        edges[cell.end] - edges[cell.first] - gutter >= cell.content.narrowest
      }
    }

    invariant every other: List<Int> {
      if splits_nothing(grid, other) {
        every done in 0..=column { edges[done] <= other[done] }
      }
    }

    edges.push(next_edge(grid, edges))
  }

  edges
}

fn next_edge(grid: Grid, edges: [Int]) -> Int {
  require edges.size >= 1
  claim result >= edges[edges.size - 1] + least_step
  claim every cell in grid.cells {
    if cell.end == edges.size {
      result >= edges[cell.first] + gutter + cell.content.narrowest
    }
  }

  claim result == edges[edges.size - 1] + least_step or any cell in grid.cells {
    cell.end == edges.size and result == edges[cell.first] + gutter + cell.content.narrowest
  }

  var edge = edges[edges.size - 1] + least_step
  for cell in grid.cells {
    if cell.end == edges.size {
      edge = max(edge, edges[cell.first] + gutter + cell.content.narrowest)
    }
  }

  edge
}

pub data TooWide { reason: Text }

// Returns the valid layout whose edges are furthest left, which has all spare width in its last
// column.
pub fn Layout.leftmost(grid: Grid, page_width: PageWidth) -> Layout {
  claim if succeeds {
    result.page_width == page_width and is_valid(grid, page_width, result.edges)
  }

  // A table is refused only if no widths at all would do.
  claim if fails {
    every edges: List<Int> { not is_valid(grid, page_width, edges) }
  }

  // This comes first, since a span can ask for more columns than there's memory for.
  bare = grid.columns * least_step + 1
  if bare > page_width {
    fail TooWide {
      reason: "it needs a width of at least {bare}, for its borders and 1 in each column",
    }
  }

  var edges = narrowest_edges(grid)
  if edges[grid.columns] >= page_width { fail TooWide { reason: explain_width(grid, edges) } }

  edges[grid.columns] = page_width - 1
  Layout { page_width, edges }
}

// Walks back from the last of the narrowest edges, and names what holds each one where it is.
fn explain_width(grid: Grid, edges: [Int]) -> Text {
  var causes = List<Text>(), end = grid.columns, rest = edges[grid.columns] + 1
  while end > 0 {
    tight = grid.cells.first_where(cell => {
      cell.end == end
        and cell.content.narrowest > 1
        and cell_width(edges, cell) == cell.content.narrowest
    })

    if tight is some(cell) {
      causes.push("{cell.content.narrowest} for {cell.describe_widest()}")
      rest -= cell.content.narrowest
      end = cell.first
    } else {
      end -= 1
    }
  }

  needed = edges[grid.columns] + 1
  "it needs a width of {needed}: {causes.reversed().join(", ")}, and {rest} for the borders and any other columns"
}
