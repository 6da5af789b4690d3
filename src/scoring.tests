import ./content { Content }
import ./samples { Sample, crowded_with_oddities }
import ./slow_model { plain_score }

fn scores(text: Str, widths: [Int]) -> List<Int> {
  cell = Scores(Content(text).pieces, 80)
  widths.map(width => cell.at(width))
}

test "a score is one less than the width of the narrowest word that's cut" {
  expect scores("Ann Kowalski's radiator", [2, 3, 7, 8, 9, 10, 80]) == [2, 7, 7, 9, 9, 20, 20]
  expect scores("仓库", [2, 3, 4]) == [3, 3, 20]
}

test "a word that's wider than 20 never lowers a score" {
  expect scores("x".repeat(20), [1, 19, 20]) == [19, 19, 20]
  expect scores("x".repeat(21), [1, 19, 20]) == [20, 20, 20]
}

test "a word next to a wide space is cut wherever the wrapper's line ends inside it" {
  expect scores("abc\u{3000}defg", [2, 3, 4, 5, 6, 8, 9]) == [2, 3, 3, 20, 3, 3, 20]
}

fn expect_plain_scores(sample: Sample) {
  cells = sample.grid().cells
  for at, placed in sample.rows().flat_map(row => row) {
    cell = Scores(cells[at].content.pieces, 31)
    for width in max(placed.least_width(), 1)..=30 {
      expect cell.at(width) == plain_score(placed.marked, width)
    }
  }
}

test "the scores agree with the cuts in the wrapped lines" (sample: Sample) {
  expect_plain_scores(sample)
}

test "the scores agree with the cuts among wide spaces and very long words" {
  expect_plain_scores(crowded_with_oddities(each(0..50)).0)
}
