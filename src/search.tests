import ./grid { Grid }
import ./layout { Layout, PageWidth, edges_of }
import ./samples { Sample, crowded }
import ./trading { cost_of, trade }
import ./wrapping

// The last cell loses a line only if both of the others give up their one spare character.
fn needs_two_givers() -> Model {
  grid = Grid.read(`[[12, 34, "1234 5678"]]`)
  Model.learn(wrapping.load(grid), grid, 23)
}

test "a saving that no trade reaches is found" {
  model = needs_two_givers()
  stuck = edges_of([3, 3, 7])
  expect trade(model, stuck) == stuck
  expect shorten(model, stuck) == Found { edges: edges_of([2, 2, 9]), is_shortest: true }
}

test "a search that gives up says so, and keeps the best that it has" {
  stuck = edges_of([3, 3, 7])
  expect shorten(needs_two_givers(), stuck, effort: 10)
    == Found { edges: stuck, is_shortest: false }
}

fn expect_shortest(sample: Sample, page: PageWidth) {
  grid = sample.grid()
  leftmost = Layout.leftmost(grid, page) catch _ { return }
  model = Model.learn(wrapping.load(grid), grid, page)
  found = shorten(model, leftmost.edges)

  expect found.is_shortest and Layout.checked(grid, page, found.edges) is not none
  expect sample.valid_widths(page).map(widths => cost_of(model, edges_of(widths)).height).min()
    == cost_of(model, found.edges).height
}

type SmallPage = Int where 5 <= it <= 40

test "even from a bad start, no valid widths are shorter" (sample: Sample, page: SmallPage) {
  expect_shortest(sample, page)
}

test "the same holds where the columns compete" {
  (sample, page) = crowded(each(0..300))
  expect_shortest(sample, page)
}
