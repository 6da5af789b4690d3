// Looks for a layout whose headings leave room on a page. Trades and the search often miss one,
// since a heading stays tall until all of its cells have been widened. But once each heading has a
// share of the page's lines, each cell has a least width, and it's quick to see whether those fit.
import ./layout { least_step }
import ./forecast { Forecast, Shape }
import ./paging { Paging }
import ./search { shapes_by_end }

pub type Outcome = found(List<Int>) | impossible | gave_up

// `last` is the last edge. The edges that are found may give a cell a barred width.
pub fn make_room(forecast: Forecast, paging: Paging, last: Int, effort: Int) -> Outcome {
  ending = shapes_by_end(forecast)

  // These are the lines that the first headings may take beyond one each.
  var shares = List<Int>(), effort_left = effort
  loop {
    effort_left -= forecast.shapes.size + forecast.columns
    if effort_left < 0 { return :gave_up }

    // Each later heading is offered all that's left, which is exact once there's only one of them.
    spare = paging.spare_heading_lines() - shares.sum()
    offers = List.filled_by(paging.headings, row => shares.get(row) else spare)
    if fitting_edges(ending, offers, last) is some(edges) {
      if shares.size >= paging.headings - 1 { return :found(edges) }
      shares.push(0)
    } else {
      // The latest heading gets another line, or if there's none left, the one before it does.
      if spare <= 0 { _ = shares.pop() }
      share = shares.pop() else return :impossible
      shares.push(share + 1)
    }
  }
}

// Returns the leftmost edges at which no heading takes more than its share, if they fit the page.
fn fitting_edges(ending: [List<Shape>], shares: [Int], last: Int) -> List<Int>? {
  var edges: List<Int> = [0]
  for edge in 1..ending.size {
    var position = edges[edge - 1] + least_step
    for shape in ending[edge] {
      width = if shares.get(shape.row) is some(share) {
        try shape.steps.first_where(step => step.lines - 1 <= share)?.width
      } else {
        shape.narrowest()
      }

      position = max(position, shape.end_at(edges, width))
    }

    if position > last { return none }
    edges.push(position)
  }

  edges[edges.size - 1] = last
  edges
}
