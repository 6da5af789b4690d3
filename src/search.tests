import ./grid { Grid }
import ./layout { Layout, PageWidth, edges_of }
import ./paging { Paging }
import ./placing { leftmost_edges }
import ./samples {
  Sample, SmallPageWidth, crowded, crowded_with_oddities, forecast_of, sectioned, short_pages,
}
import ./slow_model { keeping_titles, valid_widths }
import ./trading { cost_of, trade }

// The last cell loses a line only if both of the others give up their one spare character.
fn needs_two_givers() -> Forecast {
  grid = Grid.read(`[[12, 34, "1234 5678"]]`)
  forecast_of(grid, 23)
}

test "a saving that no trade reaches is found" {
  forecast = needs_two_givers()
  stuck = edges_of([3, 3, 7])
  expect trade(forecast, stuck) == stuck
  expect shorten(forecast, stuck) == Found { edges: edges_of([2, 2, 9]), is_sure: true }
}

test "a search that gives up says so, and keeps the best that it has" {
  stuck = edges_of([3, 3, 7])
  expect shorten(needs_two_givers(), stuck, effort: 10) == Found { edges: stuck, is_sure: false }
}

// This asks trading, which adds a height up in its own way, and not the code that the search uses.
fn height_of(forecast: Forecast, edges: [Int]) -> Height? {
  cost = cost_of(forecast, edges)
  if cost.has_no_room { none } else { cost.height }
}

fn expect_shortest(sample: Sample, page_width: PageWidth, paging: Paging? = none) {
  grid = sample.grid()
  leftmost = Layout.leftmost(grid, page_width) catch _ { return }
  forecast = forecast_of(grid, page_width, paging)
  found = shorten(forecast, leftmost.edges)

  expect found.is_sure and Layout.checked(grid, page_width, found.edges) is not none
  expect valid_widths(sample.rows(), page_width)
      .filter_map(widths => height_of(forecast, edges_of(widths)))
      .min()
    == height_of(forecast, found.edges)
}

test "even from a bad start, no valid widths are shorter" (
  sample: Sample,
  page_width: SmallPageWidth,
) {
  expect_shortest(sample, page_width)
}

test "no valid widths are shorter than the search's where the columns compete" {
  (sample, page_width) = crowded(each(0..300))
  expect_shortest(sample, page_width)
}

test "no valid widths are shorter than the search's on pages" {
  seed = each(0..300)
  (sample, page_width) = crowded(seed)
  expect_shortest(sample, page_width, short_pages(seed, sample.rows().size))
}

test "no valid widths are shorter than the search's where titles are kept" {
  (sample, page_width, paging) = sectioned(each(0..1000))
  expect_shortest(sample, page_width, keeping_titles(paging, sample.rows()))
}

test "a narrower column is found if its taller row leaves a title behind, and so saves a page" {
  grid =
    Grid.read(`[["a\nb", ""], [{"text": "A\nB", "span": 2}], ["", "c\nd\ne\nff gg"], ["h", ""]]`)
  paging = Paging { length: 10, headings: 0, titles: [false, true, false, false] }
  forecast = forecast_of(grid, 13, paging)
  expect height_of(forecast, edges_of([1, 5]))?.pages == 3

  found = shorten(forecast, edges_of([1, 5]))
  expect found.is_sure and height_of(forecast, found.edges)?.pages == 2
}

test "a search only looks within the limit" {
  stuck = edges_of([3, 3, 7])
  var forecast = needs_two_givers()
  forecast.limit = Height { pages: 1, lines: 2 }
  expect shorten(forecast, stuck) == Found { edges: stuck, is_sure: true }

  forecast.limit = Height { pages: 1, lines: 3 }
  expect shorten(forecast, stuck).edges == edges_of([2, 2, 9])
}

test "given a least score, the search finds the shortest layout that has it, if any does" {
  (sample, page_width) = crowded_with_oddities(each(0..100))
  grid = sample.grid()
  forecast = forecast_of(grid, page_width)
  valid = valid_widths(sample.rows(), page_width).map(widths => edges_of(widths))

  for score in [2, 3, 4, 5, 9, 20] {
    shortest = valid
      .filter(edges => forecast.score(edges) >= score)
      .filter_map(edges => height_of(forecast, edges))
      .min()

    strict = forecast.with_least_score(score)
    found = leftmost_edges(shapes_by_end(strict), page_width - 1, shape => shape.narrowest())
      .map(start => shorten(strict, start).edges)
    if found is some(edges) and forecast.score(edges) >= score {
      expect valid.has(edges) and shortest == height_of(forecast, edges)
    } else {
      expect shortest is none
    }
  }
}
