import ./samples { plain_measure, plain_pages }

// Shows each page's parts as "row:first-end".
fn filled(heights: [Int], length: PageLength, headings: Size) -> Text {
  pages = Paging { length, headings }.fill(heights) else return "no room"
  pages
    .map(
      page => (page.headings + page.body)
        .map(part => "{part.row}:{part.first}-{part.end}")
        .join(" ")
    )
    .join(" | ")
}

test "a row that doesn't fit in what's left goes whole to the next page, under the headings" {
  expect filled([1, 2, 1, 4, 2], 10, 1) == "0:0-1 1:0-2 2:0-1 | 0:0-1 3:0-4 | 0:0-1 4:0-2"
}

test "a page may be filled to its last line" {
  expect filled([2, 3], 9, 0) == "0:0-2 1:0-3"
  expect filled([2, 3], 8, 0) == "0:0-2 | 1:0-3"
}

test "a row that's too tall for any page starts a new one, and rows may follow its last part" {
  expect filled([1, 6, 1], 7, 0) == "0:0-1 | 1:0-4 | 1:4-6 2:0-1"
  expect filled([1, 4, 1], 7, 1) == "0:0-1 1:0-2 | 0:0-1 1:2-4 | 0:0-1 2:0-1"
}

test "headings have to leave room for a line and its rule" {
  expect filled([2, 2], 7, 1) == "0:0-2 1:0-1 | 0:0-2 1:1-2"
  expect filled([2, 2], 6, 1) == "no room"
  expect filled([2], 4, 0) == "0:0-1 | 0:1-2"
}

test "a page can have any length" {
  expect filled([1, 2, 3], Int.max_value(), 1) == "0:0-1 1:0-2 2:0-3"
  expect measure(Paging { length: Int.max_value(), headings: 1 }, [1, 2, 3])
    == Height { pages: 1, lines: 11 }
}

type RowHeight = Int where 1 <= it <= 12
type RowHeights = List<RowHeight> where 1 <= it.size <= 12

test "pages are filled as the slow model fills them" (rows: RowHeights) {
  heights = rows.map(height => Int(height))
  for length in 4..20 {
    for headings in 0..heights.size {
      pages = Paging { length, headings }.fill(heights)
      lines = pages.map(all => all.map(page => page.body.flat_map(part => {
        List.filled(part.end - part.first, some(Int(part.row))) + [none]
      })))

      expect lines == plain_pages(heights, length, headings)
    }
  }
}

test "pages and lines are counted as the slow model counts them" (rows: RowHeights) {
  heights = rows.map(height => Int(height))
  for length in 4..20 {
    for headings in 0..heights.size {
      paging = Paging { length, headings }
      expect measure(paging, heights) == plain_measure(paging, heights)
    }
  }
}

test "a taller row or heading never saves a page or a line" (rows: RowHeights) {
  heights = rows.map(height => Int(height))
  for length in 4..30 {
    for headings in 0..min(heights.size, 3) {
      paging = Paging { length, headings }
      before = measure(paging, heights) else endless
      for row in 0..heights.size {
        var taller = copy heights
        taller[row] += 1
        expect before.is_within(measure(paging, taller) else endless)
      }
    }
  }
}
