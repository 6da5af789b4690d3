// Chooses among the valid layouts that take no more pages or lines than a valid old one: by score,
// then by pages, and then by lines. `old_edges` is none if the old layout isn't valid.
import ./forecast { Forecast }
import ./headings { make_room }
import ./placing { leftmost_edges, shapes_by_end }
import ./search { Found }
import ./trading { cost_of }

// With `shortest`, the score is ignored. If no layout is found whose headings leave room, the
// answer is one whose headings don't.
pub fn choose(
  take forecast: Forecast,
  leftmost: [Int],
  old_edges: List<Int>?,
  effort: Int,
  shortest: Bool,
) -> Found {
  if old_edges is some(edges) { forecast.limit = forecast.height(edges) }

  found = shortest_allowed(forecast, leftmost, old_edges, effort)
  if shortest or not forecast.allows(found.edges) { return found }
  raise_score(forecast, found, old_edges, effort)
}

// Given the shortest layout, returns the shortest of those that have the highest score.
fn raise_score(forecast: Forecast, take best: Found, old_edges: List<Int>?, effort: Int) -> Found {
  last = best.edges[forecast.columns]

  // If a score is out of reach, so is any higher one. The highest that fits the page is usually
  // within reach, so that's tried first, and then those that are left are halved.
  var targets = forecast.scores_above(forecast.score(best.edges))
  var is_first = true, is_highest = true
  while not targets.is_empty() {
    target = targets[if is_first { targets.size - 1 } else { targets.size / 2 }]
    strict = forecast.with_least_score(target)
    leftmost = leftmost_edges(shapes_by_end(strict), last, shape => shape.narrowest()) else {
      targets.retain(score => score < target)
      continue
    }

    start = if old_edges is some(edges) and forecast.score(edges) >= target {
      old_edges
    } else {
      none
    }

    found = shortest_allowed(strict, leftmost, start, effort)
    reached = forecast.score(found.edges)
    if reached >= target and forecast.allows(found.edges) {
      targets.retain(score => score > reached)
      best = found
    } else {
      targets.retain(score => score < target)
      is_highest = found.is_sure
    }

    is_first = false
  }

  Found { edges: best.edges, is_sure: best.is_sure and is_highest }
}

// The answer is only allowed if the search found one that is.
fn shortest_allowed(
  forecast: Forecast,
  leftmost: [Int],
  old_edges: List<Int>?,
  effort: Int,
) -> Found {
  var starts: List<List<Int>> = [trading.spread(forecast, leftmost)]
  if old_edges is some(edges) { starts.push(edges) }

  if forecast.paging is some(paging) and forecast.height(starts[0]) is none {
    match make_room(forecast, paging, leftmost[forecast.columns], effort) {
      :found(edges) => starts.push(edges)
      :impossible => return Found { edges: leftmost, is_sure: true }
      :gave_up => {}
    }
  }

  traded = starts.map(start => trading.trade(forecast, start))
  best = traded.min_by(edges => cost_of(forecast, edges)) else panic("there's a start")
  found = search.shorten(forecast, best, effort)

  // The search only looks at height, so more trades put the width that it left over to use.
  Found { ..found, edges: trading.trade(forecast, found.edges) }
}
