import ./samples { Sample, SmallPageWidth, crowded_with_numbers }
import ./slow_model { valid_widths }

fn refusal(source: Str, page_width: PageWidth) -> Text {
  _ = Layout.leftmost(Grid.read(source), page_width) catch TooWide(e) { return e.reason }
  "it fits"
}

test "each column starts with just the width of its numbers" {
  grid = Grid.read(`[["Rent", "1,250.00", "due soon"]]`)
  expect Layout.leftmost(grid, 30).widths() == [1, 8, 11]
  expect Layout.leftmost(grid, 20).widths() == [1, 8, 1]
}

test "numbers in overlapping spans share the column between them" {
  grid = Grid.read(`[[{"text": 12345678, "span": 2}, ""], ["", {"text": 12345678, "span": 2}]]`)
  expect Layout.leftmost(grid, 16).widths() == [1, 4, 1]
}

test "a refusal says what takes the width" {
  source = `[["Rent", "1,250.00", 7, 8], ["Total", "", {"text": "about 1234567", "span": 2}]]`
  expect refusal(source, 26) == "it fits"
  expect refusal(source, 25)
    == `it needs a width of 26: 8 for "1,250.00" (row 1, column 2), 7 for "1234567" (row 2, column 3), and 11 for the borders and any other columns`
  expect refusal(source, 16)
    == "it needs a width of at least 17, for its borders and 1 in each column"
}

test "a huge span is refused at once" {
  expect refusal(`[[{"text": "", "span": 4294967295}]]`, 80)
    == "it needs a width of at least 17179869181, for its borders and 1 in each column"
}

test "edges that break any rule are rejected" {
  grid = Grid.read(`[["a", 123]]`)
  expect Layout.checked(grid, 12, [0, 5, 11]) is not none

  edges: List<Int> = each([0, 6, 11], [0, 3, 11], [0, 4, 10], [0, 5, 12], [1, 5, 11], [0, 11], [])
  expect Layout.checked(grid, 12, edges) is none
}

test "a table is refused exactly when trying all widths finds none" (
  sample: Sample,
  small: SmallPageWidth,
) {
  // This also tries pages that are too narrow for any table.
  page_width = small - each(0, 4)
  valid = valid_widths(sample.rows(), page_width)
  layout = Layout.leftmost(sample.grid(), page_width) catch _ {
    expect valid.is_empty()
    return
  }

  expect valid.has(layout.widths())
}

test "what a refusal names is really there, and adds up to the least width that fits" {
  (sample, _) = crowded_with_numbers(each(0..150), whole_words: each(false, true))
  bare = 4 * sample.columns + 1
  _ = Layout.leftmost(sample.grid(), bare) catch TooWide(e) {
    expect_right_reason(sample, e.reason)
    return
  }

  expect not valid_widths(sample.rows(), bare).is_empty()
}

fn expect_right_reason(sample: Sample, reason: Str) {
  // Start from columns that are 1 wide, and widen those of each cell that's named.
  var needed = 4 * sample.columns + 1, widths_named = List<Int>(), columns_named = Set<Int>()
  for row, cells in sample.rows() {
    for cell in cells {
      width = cell.least_width()
      if not cell.widest_names(row).any(name => reason.contains(" {width} for {name}")) { continue }

      needed += width - cell.width(List.filled(sample.columns, 1))
      widths_named.push(width)
      for column in cell.first..cell.end {
        expect not columns_named.has(column)
        columns_named.add(column)
      }
    }
  }

  expect reason.count("(row ") == widths_named.size
  expect reason.starts_with("it needs a width of {needed}: ")
  expect reason.ends_with(" {needed - widths_named.sum()} for the borders and any other columns")
  expect valid_widths(sample.rows(), needed - 1).is_empty()
    and not valid_widths(sample.rows(), needed).is_empty()
}
