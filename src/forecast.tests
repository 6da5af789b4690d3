import ./samples { Sample, forecast_of }
import ./wrapping

test "a cell's steps are the widths at which it loses a line" {
  grid = Grid.read(`[["owes 1,250 in rent", "", "a\nb"]]`)
  shapes = forecast_of(grid, 80).shapes
  expect shapes.map(shape => shape.steps.map(step => (step.width, step.lines)))
    == [[(5, 4), (7, 3), (10, 2), (18, 1)], [(1, 1)], [(1, 2)]]
}

test "a long cell's steps are learned right across a wide page" {
  grid = Grid.read("[[\"{"rent due ".repeat(30)}\"]]")
  steps = forecast_of(grid, 300).shapes[0].steps
  expect steps.last_items(2) == [Step { width: 134, lines: 2 }, Step { width: 269, lines: 1 }]
}

test "few widths are tried where there are few steps" {
  var calls = 0
  steps = find_steps(1, 1_000_000, width => {
    calls += 1
    if width < 777 { 2 } else { 1 }
  })

  expect steps == [Step { width: 1, lines: 2 }, Step { width: 777, lines: 1 }]
  expect calls <= 22
}

test "the steps agree with the wrapper at every width" (sample: Sample) {
  grid = sample.grid()
  wrappers = wrapping.load(grid)
  for at, shape in Forecast.learn(wrappers, grid, 30).shapes {
    for width in shape.narrowest()..=30 {
      expect shape.lines_at(width) == wrappers.count_lines(at, width)
    }
  }
}

test "a least score takes away the widths that cut a word of that width or less" {
  grid = Grid.read(`[["Ann Kowalski", "abc\u3000defg"]]`)
  shapes = forecast_of(grid, 80).with_least_score(4).shapes
  expect shapes.map(shape => shape.steps.map(step => (step.width, step.lines)))
    == [[(3, 4), (4, 3), (8, 2), (12, 1)], [(5, 2), (9, 1)]]
  expect shapes[0].barred.is_empty() and shapes[1].barred == [6, 7, 8]
}
