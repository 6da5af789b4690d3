import ./grid { Grid }
import ./layout { Layout, PageWidth, edges_of }
import ./paging { Paging }
import ./samples { Sample, SmallPageWidth, crowded, forecast_of, grid_of, short_pages, wide_rows }
import ./slow_model { valid_widths }

test "a wordy column takes width that its neighbor doesn't use" {
  forecast = forecast_of(Grid.read(`[["Ann", "paid the rent in full"]]`), 31)
  expect trade(forecast, edges_of([12, 12])) == edges_of([3, 21])
}

test "a spanning cell takes width from outside its span" {
  forecast = forecast_of(Grid.read(`[[1, 2, 3], [4, {"text": "paid in full", "span": 2}]]`), 20)
  expect trade(forecast, edges_of([8, 1, 1])) == edges_of([1, 8, 1])
}

test "of two layouts of one height, the one that cuts no word wins" {
  forecast = forecast_of(Grid.read(`[["Annabel", "a\nb\nc"]]`), 19)
  expect trade(forecast, edges_of([3, 9])) == edges_of([7, 5])
}

test "a trade gets a cell out of a barred width" {
  forecast = forecast_of(Grid.read(`[["abc\u3000defg", "a b c d e"]]`), 20).with_least_score(4)
  expect trade(forecast, edges_of([7, 6])) == edges_of([5, 8])
}

test "spare width is spread evenly" {
  grid = Grid.read(`[["a", 1250, 75]]`)
  expect spread(forecast_of(grid, 29), Layout.leftmost(grid, 29).edges) == edges_of([5, 8, 6])
}

fn expect_no_better_trade(sample: Sample, page_width: PageWidth, paging: Paging? = none) {
  grid = sample.grid()
  leftmost = Layout.leftmost(grid, page_width) catch _ { return }
  forecast = forecast_of(grid, page_width, paging)
  start = spread(forecast, leftmost.edges)
  expect Layout.checked(grid, page_width, start) is not none

  edges = trade(forecast, start)
  cost = cost_of(forecast, edges)
  expect cost <= cost_of(forecast, start)

  widths = (Layout.checked(grid, page_width, edges) else panic("trading broke a rule")).widths()
  for other in valid_widths(sample.rows(), page_width) {
    var changed = 0
    for column, width in other {
      if width != widths[column] { changed += 1 }
    }

    if changed == 2 { expect cost <= cost_of(forecast, edges_of(other)) }
  }
}

test "trading ends at valid widths that no trade between two columns beats" (
  sample: Sample,
  page_width: SmallPageWidth,
) {
  expect_no_better_trade(sample, page_width)
}

test "trading leaves no better trade where the columns compete" {
  (sample, page_width) = crowded(each(0..300))
  expect_no_better_trade(sample, page_width)
}

test "trading leaves no better trade on pages" {
  seed = each(0..300)
  (sample, page_width) = crowded(seed)
  expect_no_better_trade(sample, page_width, short_pages(seed, sample.rows().size))
}

test "trading leaves no better trade among many columns, where a trade leaves tall cells alone" {
  grid = grid_of(wide_rows(each(0..200)))
  page_width = 9 * grid.columns
  leftmost = Layout.leftmost(grid, page_width) catch _ { return }
  forecast = forecast_of(grid, page_width)
  edges = trade(forecast, spread(forecast, leftmost.edges))
  cost = cost_of(forecast, edges)
  widths = (Layout.checked(grid, page_width, edges) else panic("trading broke a rule")).widths()

  for from, spare in widths {
    for to in 0..widths.size {
      for amount in 1..spare {
        var traded = copy widths
        traded[from] -= amount
        traded[to] += amount
        other = Layout.checked(grid, page_width, edges_of(traded)) else continue
        expect cost <= cost_of(forecast, other.edges)
      }
    }
  }
}
