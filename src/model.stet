// What the wrapper does to each cell at every width, learned once, so that a search can judge a
// layout without wrapping any text.
import ./grid { Cell, Grid }
import ./layout { PageWidth, gutter }
import ./old_module { Wrappers }

// From this width on, until the next step, a cell takes this many lines.
pub data Step { width: Int, lines: Int }

// The first step is at the least width that the cell can have, and each later one saves a line or
// more.
pub data Shape { row: Size, first: Size, end: Size, steps: List<Step>, longest_word: Int }

pub fn Shape.narrowest(self) -> Int { @steps[0].width }
pub fn Shape.room(self, edges: [Int]) -> Int { edges[@end] - edges[@first] - gutter }

// Where the cell's right edge has to be to give it this width.
pub fn Shape.end_at(self, edges: [Int], width: Int) -> Int { edges[@first] + gutter + width }

pub fn Shape.lines_at(self, width: Int) -> Int {
  @steps[@steps.partition_point(step => step.width <= width) - 1].lines
}

pub data Model { rows: Size, columns: Size, shapes: List<Shape> }

pub fn Model.learn(wrappers: Wrappers, grid: Grid, page: PageWidth) -> Model {
  var shapes = List<Shape>()
  for at, cell in grid.cells {
    narrowest = max(cell.content.narrowest, 1)
    unwrapped = cell.content.pieces.sum(piece => piece.width)
    widest = max(narrowest, min(unwrapped, page))
    shapes.push(Shape {
      row: cell.row,
      first: cell.first,
      end: cell.end,
      steps: find_steps(narrowest, widest, width => wrappers.count_lines(at, width)),
      longest_word: cell.content.longest_word,
    })
  }

  Model { rows: grid.rows, columns: grid.columns, shapes }
}

// More width never takes more lines, so a range whose ends agree has no step inside it, and only
// the others need to be halved.
fn find_steps(narrowest: Int, widest: Int, count_lines: fn(Int) -> Size) -> List<Step> {
  var low = Step { width: narrowest, lines: count_lines(narrowest) }
  var steps: List<Step> = [low], ahead = List<Step>()
  if widest > narrowest {
    ahead.push(Step { width: widest, lines: count_lines(widest) })
  }

  while ahead.pop() is some(high) {
    if high.lines >= low.lines {
      low.width = high.width
    } else if high.width == low.width + 1 {
      steps.push(high)
      low = copy high
    } else {
      middle = (low.width + high.width) / 2
      ahead.push(high)
      ahead.push(Step { width: middle, lines: count_lines(middle) })
    }
  }

  steps
}
