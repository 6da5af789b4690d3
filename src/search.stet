// Looks for a layout that's shorter than trading found. A trade involves two columns, so it misses
// a saving that needs width from several at once. This is a branch-and-bound search, which places
// the edges from left to right.
import ./forecast { Forecast, Shape }
import ./measuring { Height, least_measure }
import ./placing { leftmost_position, rightmost_edges, shapes_by_end }

// The number of layouts grows exponentially with the columns, so a search gives up after looking at
// this many cells, which takes about a second. It's a count so that every machine prints the same.
pub const usual_effort = 100_000_000

// `is_sure` is false if the search gave up.
pub data Found { edges: List<Int>, is_sure: Bool }

// Given valid edges, returns them, or allowed ones that give no cell a barred width. Those are
// shorter too, unless the given ones weren't allowed or had a barred width.
pub fn shorten(forecast: Forecast, take edges: List<Int>, effort: Int = usual_effort) -> Found {
  var search = Search(forecast, edges, effort)
  var is_sure = search.sweep(forecast, :useful)

  // The positions that were skipped only make rows taller. Where titles are kept that can save a
  // page, but only if some layout that was tried was taller than its bound.
  if is_sure and search.least_bound is some(bound) and search.would_improve(forecast, bound) {
    is_sure = search.sweep(forecast, :all)
  }

  Found { edges: search.best, is_sure }
}

type Search {
  best: List<Int>,
  // This is none until `best` is allowed and has no barred width.
  best_height: Height?,
  // The least bound of any whole layout that has been tried.
  least_bound: Height? = none,
  effort_left: Int,
}

fn Search.new(forecast: Forecast, take edges: List<Int>, effort: Int) -> Search {
  is_usable = forecast.allows(edges) and not forecast.shapes.any(shape => shape.is_barred(edges))
  best_height = if is_usable { forecast.height(edges) } else { none }
  Search { best: edges, best_height, effort_left: effort }
}

fn Search.would_improve(self, forecast: Forecast, height: Height) -> Bool {
  forecast.is_within_limit(height) and (@best_height is not some(best) or height < best)
}

// The positions at which a sweep tries an edge.
type Positions = useful | all

// Tries the layouts that could beat the best so far. Returns false if the effort runs out first.
fn Search.sweep(edit self, forecast: Forecast, positions: Positions) -> Bool {
  barred = BarredCells(forecast)
  var ranges = Ranges(forecast, @best[forecast.columns])
  var to_try: List<(Int, Int)> = [(0, 0)]
  while to_try.pop() is some((edge, position)) {
    @effort_left -= forecast.shapes.size + forecast.columns
    if @effort_left < 0 { return false }

    ranges.place(edge, position)
    if barred.rules_out(edge, ranges.lows) { continue }

    ranges.reset_after(edge)
    bound = ranges.bound(forecast) else continue
    if not @would_improve(forecast, bound) { continue }

    next = edge + 1
    if next == forecast.columns {
      if not barred.rules_out(next, ranges.highs) { @try_layout(forecast, ranges.highs, bound) }
    } else if positions is :all or barred.is_beside[next] {
      for option in ranges.lows[next]..=ranges.highs[next] { to_try.push((next, option)) }
    } else {
      for option in ranges.useful_positions(next) { to_try.push((next, option)) }
    }
  }

  true
}

fn Search.try_layout(edit self, forecast: Forecast, edges: [Int], bound: Height) {
  @least_bound = min(@least_bound else bound, bound)
  if forecast.height(edges) is some(height) and @would_improve(forecast, height) {
    @best = edges
    @best_height = height
  }
}

// Where each edge may still go, from its place in `lows` to its place in `highs`. An edge that has
// been placed is the same in both.
type Ranges { lows: List<Int>, highs: List<Int>, ending: List<List<Shape>>, rightmost: List<Int> }

fn Ranges.new(forecast: Forecast, last: Int) -> Ranges {
  ending = shapes_by_end(forecast)
  rightmost = rightmost_edges(ending, last)
  Ranges { lows: List.filled(ending.size, 0), highs: rightmost, ending, rightmost }
}

fn Ranges.place(edit self, edge: Int, position: Int) {
  @lows[edge] = position
  @highs[edge] = position
}

// Gives each later edge all the range that the edges up to this one leave it.
fn Ranges.reset_after(edit self, placed: Int) {
  for edge in placed + 1..@ending.size {
    @lows[edge] = leftmost_position(@ending, @lows, edge, shape => shape.narrowest())
      else panic("every cell has a least width")
    @highs[edge] = @rightmost[edge]
  }
}

// No layout within the ranges is shorter than this, which gives every cell the most width that it
// could get. Returns none if even that leaves no room under the headings.
fn Ranges.bound(self, forecast: Forecast) -> Height? {
  least_measure(forecast.paging, forecast.row_heights(@lows, @highs))
}

// An edge need only be tried at its lowest, and where a cell that ends at it loses a line. From
// anywhere else it can move left, which costs those cells nothing and only widens the cells after
// it.
fn Ranges.useful_positions(self, edge: Int) -> List<Int> {
  low = @lows[edge]
  high = @highs[edge]
  var found = Set.of([low])
  for shape in @ending[edge] {
    for step in shape.steps {
      position = shape.end_at(@lows, step.width)
      if low < position <= high { found.add(position) }
    }
  }

  found.keys().sorted()
}

// The cells that have barred widths, by the edge that they end at. More width can be worse for
// such a cell, so an edge that's beside one has to be tried at all its positions.
type BarredCells { ending: List<List<Shape>>, is_beside: List<Bool> }

fn BarredCells.new(forecast: Forecast) -> BarredCells {
  var ending = List.filled(forecast.columns + 1, List<Shape>())
  var is_beside = List.filled(forecast.columns + 1, false)
  for shape in forecast.shapes {
    if shape.barred.is_empty() { continue }

    ending[shape.end].push(shape)
    is_beside[shape.first] = true
    is_beside[shape.end] = true
  }

  BarredCells { ending, is_beside }
}

// Whether a cell that ends at this edge has been given one of its barred widths.
fn BarredCells.rules_out(self, edge: Int, edges: [Int]) -> Bool {
  @ending[edge].any(shape => shape.is_barred(edges))
}
