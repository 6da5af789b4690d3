// Shortens a table by moving width from one column to another, for as long as any trade helps.
import ./forecast { Forecast, Shape }
import ./layout { least_step }
import ./measuring { Height, measure }

// A layout can't be used while a cell has a barred width, while its headings leave no room, or
// while it has more lines than the limit, even if they take fewer pages. After that, height comes
// first. The others break ties, and lead a search across the layouts in which a row stays tall
// until several of its cells have been widened.
pub data Cost {
  barred_cells: Int,
  has_no_room: Bool,
  excess_lines: Int,
  height: Height,
  cells_with_cut_words: Int,
  cell_lines: Int,
}

pub Cost is Ordered

// Adds up a cost, a cell at a time.
type Tally {
  row_heights: List<Int>,
  barred_cells: Int = 0,
  cells_with_cut_words: Int = 0,
  cell_lines: Int = 0,
}

fn Tally.new(forecast: Forecast) -> Tally { Tally { row_heights: List.filled(forecast.rows, 0) } }

fn Tally.add(edit self, shape: Shape, width: Int) {
  lines = shape.lines_at(width)
  @row_heights[shape.row] = max(@row_heights[shape.row], lines)
  if shape.barred.has(width) { @barred_cells += 1 }
  if width < shape.longest_word { @cells_with_cut_words += 1 }
  @cell_lines += lines
}

fn Tally.cost(self, forecast: Forecast) -> Cost {
  // Layouts that leave no room print nothing, so only their cells tell them apart.
  measured = measure(forecast.paging, @row_heights)
  height = measured else Height { pages: 0, lines: 0 }
  Cost {
    barred_cells: @barred_cells,
    has_no_room: measured is none,
    excess_lines: if forecast.limit is some(limit) {
      max(height.lines - limit.lines, 0)
    } else {
      0
    },
    height,
    cells_with_cut_words: @cells_with_cut_words,
    cell_lines: @cell_lines,
  }
}

pub fn cost_of(forecast: Forecast, edges: [Int]) -> Cost {
  var tally = Tally(forecast)
  for shape in forecast.shapes { tally.add(shape, shape.width(edges)) }
  tally.cost(forecast)
}

// Shares the spare width of the leftmost layout evenly, as a place to start trading from.
pub fn spread(forecast: Forecast, leftmost: [Int]) -> List<Int> {
  last = forecast.columns
  var spare = leftmost[last] - leftmost[last - 1] - least_step
  for shape in forecast.shapes {
    if shape.end == last {
      spare = min(spare, shape.width(leftmost) - shape.narrowest())
    }
  }

  var edges = copy leftmost
  for edge in 1..last { edges[edge] += spare * edge / last }
  edges
}

// Given valid edges, returns valid ones that cost no more, and that no single trade improves.
pub fn trade(forecast: Forecast, take edges: List<Int>) -> List<Int> {
  var covering = List.filled(forecast.columns, List<Size>())
  for at, shape in forecast.shapes {
    for column in shape.first..shape.end { covering[column].push(at) }
  }

  var tallest = tallest_cells(forecast, edges)
  loop {
    var has_traded = false
    for from in 0..forecast.columns {
      for to in 0..forecast.columns {
        if from == to { continue }
        amount = best_amount(forecast, edges, Pair { from, to }, covering, tallest) else continue

        for edge in from + 1..=to { edges[edge] -= amount }
        for edge in to + 1..=from { edges[edge] += amount }
        tallest = tallest_cells(forecast, edges)
        has_traded = true
      }
    }

    if not has_traded { return edges }
  }
}

// Lists the three tallest cells of each row. A trade affects at most two cells of a row, so the
// tallest of those that it leaves alone is always among these.
fn tallest_cells(forecast: Forecast, edges: [Int]) -> List<Size> {
  var rows = List.filled(forecast.rows, List<(Int, Size)>())
  for at, shape in forecast.shapes {
    rows[shape.row].push((shape.lines_at(shape.width(edges)), at))
  }

  rows.flat_map(row => row.sorted().last_items(3).map(((_, at)) => at))
}

// The column that gives width, and the one that gets it.
data Pair { from: Size, to: Size }

// Returns 1 if the cell gains what's traded, -1 if it loses it, and 0 if it covers both columns or
// neither.
fn Pair.effect(self, shape: Shape) -> Int {
  gain = if shape.first <= @to < shape.end { 1 } else { 0 }
  loss = if shape.first <= @from < shape.end { 1 } else { 0 }
  gain - loss
}

// Lists the amounts that can be spared, and that just save some cell a line, a cut word or a barred
// width. Any other amount takes more from one column and does no more for the other.
fn useful_amounts(
  forecast: Forecast,
  edges: [Int],
  pair: Pair,
  covering: [List<Size>],
) -> List<Int> {
  var spare = edges[pair.from + 1] - edges[pair.from] - least_step, amounts = Set<Int>()
  for at in covering[pair.from] {
    shape = forecast.shapes[at]
    if pair.effect(shape) == 0 { continue }

    width = shape.width(edges)
    spare = min(spare, width - shape.narrowest())
    for barred in shape.barred { amounts.add(width - (barred - 1)) }
  }

  for at in covering[pair.to] {
    shape = forecast.shapes[at]
    if pair.effect(shape) == 0 { continue }

    width = shape.width(edges)
    if width < shape.longest_word <= width + spare { amounts.add(shape.longest_word - width) }
    for step in shape.steps {
      if width < step.width <= width + spare { amounts.add(step.width - width) }
    }

    for barred in shape.barred { amounts.add(barred + 1 - width) }
  }

  amounts.keys().filter(amount => 0 < amount <= spare).sorted()
}

// Returns none if no amount is better than leaving the columns alone.
fn best_amount(
  forecast: Forecast,
  edges: [Int],
  pair: Pair,
  covering: [List<Size>],
  tallest: [Size],
) -> Int? {
  amounts = useful_amounts(forecast, edges, pair, covering)
  if amounts.is_empty() { return none }

  // The cells that this leaves out would add the same to every amount's cost.
  var unaffected = Tally(forecast)
  for at in tallest {
    shape = forecast.shapes[at]
    if pair.effect(shape) == 0 { unaffected.add(shape, shape.width(edges)) }
  }

  affected =
    (covering[pair.from] + covering[pair.to]).filter(at => pair.effect(forecast.shapes[at]) != 0)
  best = try ([0] + amounts).min_by(amount => {
    var tally = copy unaffected
    for at in affected {
      shape = forecast.shapes[at]
      tally.add(shape, shape.width(edges) + pair.effect(shape) * amount)
    }

    tally.cost(forecast)
  })

  if best > 0 { best } else { none }
}
