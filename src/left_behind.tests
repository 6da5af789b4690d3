import ./paging { paginate }
import ./samples { RowHeights, pagings_to_try }
import ./slow_model { plain_titles_left_behind }

test "a divided title counts as left behind by its last part, so a title above it is left behind" {
  paging = Paging { length: 8, headings: 0, titles: [true, true, false] }
  (heights, count) = each(([1, 6, 1], 1), ([1, 6, 2], 2), ([6, 1, 1], 0), ([1, 6, 6], 1))
  pages = paginate(paging, heights) else panic("there's room")
  expect count_titles_left_behind(paging, heights, pages) == count
}

test "titles left behind are counted as the slow model counts them" (rows: RowHeights, bits: u16) {
  heights = rows.map(height => Int(height))
  for paging in pagings_to_try(bits, heights.size) {
    pages = paginate(paging, heights) else continue
    expect count_titles_left_behind(paging, heights, pages)
      == plain_titles_left_behind(paging, heights)
  }
}
