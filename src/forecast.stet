// What the wrapper does to each cell at every width, learned once, so that a search can judge a
// layout without wrapping any text.
import ./grid { Cell, Grid }
import ./layout { PageWidth, gutter }
import ./measuring { Height, measure }
import ./old_module { Wrappers }
import ./paging { Paging }
import ./scoring { Scores, top_score }

// From this width on, until the next step, a cell takes this many lines.
pub data Step { width: Int, lines: Int }

// The first step is at the least width that the cell can have, and each later one saves a line or
// more. `barred` lists any greater widths that it mustn't have either.
pub data Shape {
  row: Size,
  first: Size,
  end: Size,
  steps: List<Step>,
  barred: List<Int> = [],
  longest_word: Int,
  scores: Scores,
}

pub fn Shape.narrowest(self) -> Int { @steps[0].width }
pub fn Shape.width(self, edges: [Int]) -> Int { edges[@end] - edges[@first] - gutter }

// Where the cell's right edge has to be to give it this width.
pub fn Shape.end_at(self, edges: [Int], width: Int) -> Int { edges[@first] + gutter + width }

pub fn Shape.lines_at(self, width: Int) -> Int {
  @steps[@steps.partition_point(step => step.width <= width) - 1].lines
}

pub fn Shape.is_barred(self, edges: [Int]) -> Bool { @barred.has(@width(edges)) }

fn Shape.with_least_score(self, score: Int) -> Shape {
  var least = @narrowest(), barred = List<Int>()
  while @scores.at(least) < score { least += 1 }
  for width in least..@scores.by_width.size {
    if @scores.at(width) < score { barred.push(width) }
  }

  first_step = Step { width: least, lines: @lines_at(least) }
  Shape { ..self, steps: [first_step] + @steps.filter(step => step.width > least), barred }
}

// The shapes of a table's cells, from which any layout's height and score can be worked out. A
// layout is only allowed if its headings leave room, and its height is within any `limit`.
pub data Forecast {
  rows: Size,
  columns: Size,
  shapes: List<Shape>,
  paging: Paging?,
  limit: Height? = none,
}

pub fn Forecast.learn(
  wrappers: Wrappers,
  grid: Grid,
  page_width: PageWidth,
  paging: Paging? = none,
) -> Forecast {
  var shapes = List<Shape>()
  for at, cell in grid.cells {
    narrowest = max(cell.content.narrowest, 1)
    unwrapped = cell.content.pieces.sum(piece => piece.width)
    widest = max(narrowest, min(unwrapped, page_width))
    shapes.push(Shape {
      row: cell.row,
      first: cell.first,
      end: cell.end,
      steps: find_steps(narrowest, widest, width => wrappers.count_lines(at, width)),
      longest_word: cell.content.longest_word,
      scores: Scores(cell.content.pieces, page_width),
    })
  }

  Forecast { rows: grid.rows, columns: grid.columns, shapes, paging }
}

// The rows' heights if each cell ran from its left edge in `lefts` to its right edge in `rights`.
pub fn Forecast.row_heights(self, lefts: [Int], rights: [Int]) -> List<Int> {
  var heights = List.filled(@rows, 0)
  for shape in @shapes {
    lines = shape.lines_at(rights[shape.end] - lefts[shape.first] - gutter)
    heights[shape.row] = max(heights[shape.row], lines)
  }

  heights
}

// Returns none if the headings leave no room.
pub fn Forecast.height(self, edges: [Int]) -> Height? {
  measure(@paging, @row_heights(edges, edges))
}

pub fn Forecast.is_within_limit(self, height: Height) -> Bool {
  @limit is not some(limit) or height.is_within(limit)
}

pub fn Forecast.allows(self, edges: [Int]) -> Bool {
  @height(edges) is some(height) and @is_within_limit(height)
}

// A layout scores what its worst cell does.
pub fn Forecast.score(self, edges: [Int]) -> Int {
  @shapes.map(shape => shape.scores.at(shape.width(edges))).min() else panic("a table has cells")
}

// Lists the higher scores that a layout might have, in rising order.
pub fn Forecast.scores_above(self, score: Int) -> List<Int> {
  var found = Set.of([top_score])
  for shape in @shapes { found.extend(shape.scores.by_width) }
  found.keys().filter(other => other > score).sorted()
}

// Returns the forecast in which a cell can only have the widths that score this much or more.
pub fn Forecast.with_least_score(self, score: Int) -> Forecast {
  require score <= top_score

  Forecast {
    rows: @rows,
    columns: @columns,
    shapes: @shapes.map(shape => shape.with_least_score(score)),
    paging: @paging,
    limit: @limit,
  }
}

// More width never takes more lines, so a range whose ends agree has no step inside it, and only
// the others need to be halved.
fn find_steps(narrowest: Int, widest: Int, count_lines: fn(Int) -> Size) -> List<Step> {
  var low = Step { width: narrowest, lines: count_lines(narrowest) }
  var steps: List<Step> = [low], ahead = List<Step>()
  if widest > narrowest {
    ahead.push(Step { width: widest, lines: count_lines(widest) })
  }

  while ahead.pop() is some(high) {
    if high.lines >= low.lines {
      low.width = high.width
    } else if high.width == low.width + 1 {
      steps.push(high)
      low = copy high
    } else {
      middle = (low.width + high.width) / 2
      ahead.push(high)
      ahead.push(Step { width: middle, lines: count_lines(middle) })
    }
  }

  steps
}
