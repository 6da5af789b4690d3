// Looks for a layout whose headings leave room on a page. Trades and the search often miss one,
// since a heading stays tall until all of its cells have been widened. But once each heading has a
// share of the page's lines, each cell has a least width, and it's quick to see whether those fit.
import ./forecast { Forecast, Shape }
import ./paging { Paging }
import ./placing { leftmost_edges, shapes_by_end }

pub type Outcome = found(List<Int>) | impossible | gave_up

// `last` is the last edge. The edges that are found may give a cell a barred width.
pub fn make_room(forecast: Forecast, paging: Paging, last: Int, effort: Int) -> Outcome {
  ending = shapes_by_end(forecast)

  // These are the lines that the first headings may take beyond one each.
  var shares = List<Int>(), effort_left = effort
  loop {
    effort_left -= forecast.shapes.size + forecast.columns
    if effort_left < 0 { return :gave_up }

    // Each later heading is offered all that's left, which is exact once there's only one of them.
    spare = paging.spare_heading_lines() - shares.sum()
    offers = List.filled_by(paging.headings, row => shares.get(row) else spare)
    if leftmost_edges(ending, last, shape => width_within(shape, offers)) is some(edges) {
      if shares.size >= paging.headings - 1 { return :found(edges) }
      shares.push(0)
    } else {
      // The latest heading gets another line, or if there's none left, the one before it does.
      if spare <= 0 { _ = shares.pop() }
      share = shares.pop() else return :impossible
      shares.push(share + 1)
    }
  }
}

// The least width at which a cell takes no more than its heading's share, or none if there's no
// such width. A cell below the headings may take any number of lines.
fn width_within(shape: Shape, shares: [Int]) -> Int? {
  share = shares.get(shape.row) else return shape.narrowest()
  shape.steps.first_where(step => step.lines - 1 <= share)?.width
}
