import ./samples { RowHeights, pagings_to_try }
import ./slow_model { plain_pages }

// Shows each page's parts as "row:first-end".
fn filled(heights: [Int], length: PageLength, headings: Size, titles: [Int] = []) -> Text {
  marks = List.filled_by(heights.size, row => titles.has(row))
  paging = Paging { length, headings, titles: if titles.is_empty() { none } else { some(marks) } }
  pages = paging.fill(heights) else return "no room"
  pages
    .map(
      page => (page.headings + page.body)
        .map(part => "{part.row}:{part.first}-{part.end}")
        .join(" ")
    )
    .join(" | ")
}

test "a row that doesn't fit in what's left goes whole to the next page, under the headings" {
  expect filled([1, 2, 1, 4, 2], 10, 1) == "0:0-1 1:0-2 2:0-1 | 0:0-1 3:0-4 | 0:0-1 4:0-2"
}

test "a page may be filled to its last line" {
  expect filled([2, 3], 9, 0) == "0:0-2 1:0-3"
  expect filled([2, 3], 8, 0) == "0:0-2 | 1:0-3"
}

test "a row that's too tall for any page starts a new one, and rows may follow its last part" {
  expect filled([1, 6, 1], 7, 0) == "0:0-1 | 1:0-4 | 1:4-6 2:0-1"
  expect filled([1, 4, 1], 7, 1) == "0:0-1 1:0-2 | 0:0-1 1:2-4 | 0:0-1 2:0-1"
}

test "headings have to leave room for a line and its rule" {
  expect filled([2, 2], 7, 1) == "0:0-2 1:0-1 | 0:0-2 1:1-2"
  expect filled([2, 2], 6, 1) == "no room"
  expect filled([2], 4, 0) == "0:0-1 | 0:1-2"
}

test "a page can have any length" {
  expect filled([1, 2, 3], Int.max_value(), 1) == "0:0-1 1:0-2 2:0-3"
}

test "a title goes to the next page with its row, and so do several" {
  expect filled([1, 1, 1, 2], 10, 1, titles: [2]) == "0:0-1 1:0-1 | 0:0-1 2:0-1 3:0-2"
  expect filled([2, 1, 1, 1], 10, 0, titles: [1, 2]) == "0:0-2 | 1:0-1 2:0-1 3:0-1"
  expect filled([1, 1, 1, 1], 10, 0, titles: [1, 2]) == "0:0-1 1:0-1 2:0-1 3:0-1"
}

test "a row that's too tall for any page starts right under its titles, on a new page" {
  expect filled([1, 1, 6, 1], 8, 0, titles: [1]) == "0:0-1 | 1:0-1 2:0-3 | 2:3-6 3:0-1"
  expect filled([1, 1, 6], 8, 0, titles: [0, 1]) == "0:0-1 1:0-1 2:0-1 | 2:1-6"
}

test "a title stays behind rather than have a row divided that fits a page by itself" {
  expect filled([1, 1, 4, 1], 8, 0, titles: [1]) == "0:0-1 1:0-1 | 2:0-4 | 3:0-1"
  expect filled([1, 4], 8, 0, titles: [0]) == "0:0-1 | 1:0-4"
}

test "a title stays behind if it would leave no room for a line of its row" {
  expect filled([1, 2], 4, 0, titles: [0]) == "0:0-1 | 1:0-1 | 1:1-2"
}

test "of titles that don't all fit a page with their row, the nearest go with it" {
  expect filled([1, 1, 1, 3], 8, 0, titles: [1, 2]) == "0:0-1 1:0-1 | 2:0-1 3:0-3"
}

test "a title that's too tall for any page is divided, and its last part is still a title" {
  expect filled([1, 1, 6, 1], 8, 0, titles: [1, 2]) == "0:0-1 | 1:0-1 2:0-3 | 2:3-6 3:0-1"
  expect filled([6, 6], 8, 0, titles: [0]) == "0:0-5 | 0:5-6 1:0-3 | 1:3-6"
}

test "pages are filled as the slow model fills them" (rows: RowHeights, bits: u16) {
  heights = rows.map(height => Int(height))
  for paging in pagings_to_try(bits, heights.size) {
    lines = paging.fill(heights).map(all => all.map(page => page.body.flat_map(part => {
      List.filled(part.end - part.first, some(Int(part.row))) + [none]
    })))

    expect lines == plain_pages(paging, heights)
  }
}
