import ./grid { Grid }
import ./layout { edges_of }
import ./samples { crowded, forecast_of }
import ./slow_model { valid_widths }
import ./search { usual_effort }

test "a spare line goes to the heading that needs it" {
  grid = Grid.read(`[["aa bb cc dd", ""], ["", 1234567], ["", ""]]`)
  forecast = forecast_of(grid, 19)
  paging = Paging { length: 9, headings: 2 }
  expect make_room(forecast, paging, 18, usual_effort) == :found(edges_of([5, 7]))
  expect make_room(forecast, Paging { ..paging, length: 8 }, 18, usual_effort) == :impossible
  expect make_room(forecast, paging, 18, 10) == :gave_up
}

test "room is found exactly when some valid widths leave it" {
  (sample, page_width) = crowded(each(0..150))
  grid = sample.grid()
  var forecast = forecast_of(grid, page_width)
  valid = valid_widths(sample.rows(), page_width).map(widths => edges_of(widths))

  for headings in 0..grid.rows {
    for length in 4..20 {
      paging = Paging { length, headings }
      forecast.paging = paging
      roomy = valid.filter(edges => forecast.allows(edges))
      outcome = make_room(forecast, paging, page_width - 1, usual_effort)
      if outcome is :found(edges) {
        expect roomy.has(edges)
      } else {
        expect outcome == :impossible and roomy.is_empty()
      }
    }
  }
}
