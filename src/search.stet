// Looks for a layout that's shorter than trading found. A trade involves two columns, so it misses
// a saving that needs width from several at once. This is a branch-and-bound search, which places
// the edges from left to right.
import ./forecast { Forecast, Shape }
import ./measuring { Height, least_measure }
import ./placing { leftmost_position, rightmost_edges, shapes_by_end }

// The number of layouts grows exponentially with the columns, so a search gives up after looking at
// this many cells, which takes about a second. It's a count so that every machine prints the same.
pub const usual_effort = 100_000_000

// `is_sure` is false if the search gave up.
pub data Found { edges: List<Int>, is_sure: Bool }

// Given valid edges, returns them, or allowed ones that give no cell a barred width. Those are
// shorter too, unless the given ones weren't allowed or had a barred width. With `tries_all`,
// every edge is tried everywhere.
pub fn shorten(
  forecast: Forecast,
  take best: List<Int>,
  effort: Int = usual_effort,
  tries_all: Bool = false,
) -> Found {
  ending = shapes_by_end(forecast)
  rightmost = rightmost_edges(ending, best[forecast.columns])
  var best_height: Height? = none, effort_left = effort
  if forecast.allows(best) and not has_barred(forecast.shapes, best) {
    best_height = forecast.height(best)
  }

  // More width can be worse for a cell that has barred widths, so its edges are tried everywhere.
  var is_awkward = List.filled(forecast.columns + 1, tries_all)
  for shape in forecast.shapes {
    if not shape.barred.is_empty() {
      is_awkward[shape.first] = true
      is_awkward[shape.end] = true
    }
  }

  // An edge that has been placed is the same in both lists. For the rest they give its range.
  var lows = copy best, highs = copy best
  var least_bound: Height? = none
  var to_try: List<(Int, Int)> = [(0, 0)]
  while to_try.pop() is some((placed, position)) {
    effort_left -= forecast.shapes.size + forecast.columns
    if effort_left < 0 { return Found { edges: best, is_sure: false } }

    lows[placed] = position
    highs[placed] = position
    if is_awkward[placed] and has_barred(ending[placed], lows) { continue }

    for edge in placed + 1..=forecast.columns {
      lows[edge] = leftmost_position(ending, lows, edge, shape => shape.narrowest())
        else panic("every cell has a least width")
      highs[edge] = rightmost[edge]
    }

    // No layout within these ranges is shorter than one in which every cell has its most width.
    bound = least_measure(forecast.paging, forecast.row_heights(lows, highs)) else continue
    if not would_improve(forecast, bound, best_height) { continue }

    next = placed + 1
    if next == forecast.columns {
      if has_barred(ending[next], highs) { continue }

      least_bound = min(least_bound else bound, bound)
      if forecast.height(highs) is some(reached) and would_improve(forecast, reached, best_height) {
        best = highs
        best_height = reached
      }
    } else if is_awkward[next] {
      for option in lows[next]..=highs[next] { to_try.push((next, option)) }
    } else {
      for option in positions(ending[next], lows, lows[next], highs[next]) {
        to_try.push((next, option))
      }
    }
  }

  // The positions that were skipped only make rows taller. Where titles are kept that can save a
  // page, but only if some layout here was taller than its bound.
  if least_bound is some(bound) and would_improve(forecast, bound, best_height) and not tries_all {
    return shorten(forecast, best, effort_left, tries_all: true)
  }

  Found { edges: best, is_sure: true }
}

// `best` is none until an allowed layout has been found.
fn would_improve(forecast: Forecast, height: Height, best: Height?) -> Bool {
  forecast.is_within_limit(height) and (best is not some(so_far) or height < so_far)
}

fn has_barred(shapes: [Shape], edges: [Int]) -> Bool { shapes.any(shape => shape.is_barred(edges)) }

// An edge need only be tried at `low`, and where a cell that ends at it loses a line. From anywhere
// else it can move left, which costs those cells nothing and only widens the cells after it.
fn positions(ending: [Shape], edges: [Int], low: Int, high: Int) -> List<Int> {
  var found = Set.of([low])
  for shape in ending {
    for step in shape.steps {
      position = shape.end_at(edges, step.width)
      if low < position <= high { found.add(position) }
    }
  }

  found.keys().sorted()
}
