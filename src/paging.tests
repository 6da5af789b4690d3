import random
import ./slow_model { plain_measure, plain_pages, plain_titles_left_behind }

// Shows each page's parts as "row:first-end".
fn filled(heights: [Int], length: PageLength, headings: Size, titles: [Int] = []) -> Text {
  marks = List.filled_by(heights.size, row => titles.has(row))
  paging = Paging { length, headings, titles: if titles.is_empty() { [] } else { marks } }
  pages = paging.fill(heights) else return "no room"
  pages
    .map(
      page => (page.headings + page.body)
        .map(part => "{part.row}:{part.first}-{part.end}")
        .join(" ")
    )
    .join(" | ")
}

test "a row that doesn't fit in what's left goes whole to the next page, under the headings" {
  expect filled([1, 2, 1, 4, 2], 10, 1) == "0:0-1 1:0-2 2:0-1 | 0:0-1 3:0-4 | 0:0-1 4:0-2"
}

test "a page may be filled to its last line" {
  expect filled([2, 3], 9, 0) == "0:0-2 1:0-3"
  expect filled([2, 3], 8, 0) == "0:0-2 | 1:0-3"
}

test "a row that's too tall for any page starts a new one, and rows may follow its last part" {
  expect filled([1, 6, 1], 7, 0) == "0:0-1 | 1:0-4 | 1:4-6 2:0-1"
  expect filled([1, 4, 1], 7, 1) == "0:0-1 1:0-2 | 0:0-1 1:2-4 | 0:0-1 2:0-1"
}

test "headings have to leave room for a line and its rule" {
  expect filled([2, 2], 7, 1) == "0:0-2 1:0-1 | 0:0-2 1:1-2"
  expect filled([2, 2], 6, 1) == "no room"
  expect filled([2], 4, 0) == "0:0-1 | 0:1-2"
}

test "a page can have any length" {
  expect filled([1, 2, 3], Int.max_value(), 1) == "0:0-1 1:0-2 2:0-3"
  expect measure(Paging { length: Int.max_value(), headings: 1 }, [1, 2, 3])
    == Height { pages: 1, lines: 11 }
}

test "a title goes to the next page with its row, and so do several" {
  expect filled([1, 1, 1, 2], 10, 1, titles: [2]) == "0:0-1 1:0-1 | 0:0-1 2:0-1 3:0-2"
  expect filled([2, 1, 1, 1], 10, 0, titles: [1, 2]) == "0:0-2 | 1:0-1 2:0-1 3:0-1"
  expect filled([1, 1, 1, 1], 10, 0, titles: [1, 2]) == "0:0-1 1:0-1 2:0-1 3:0-1"
}

test "a row that's too tall for any page starts right under its titles, on a new page" {
  expect filled([1, 1, 6, 1], 8, 0, titles: [1]) == "0:0-1 | 1:0-1 2:0-3 | 2:3-6 3:0-1"
  expect filled([1, 1, 6], 8, 0, titles: [0, 1]) == "0:0-1 1:0-1 2:0-1 | 2:1-6"
}

test "a title stays behind rather than have a row divided that fits a page by itself" {
  expect filled([1, 1, 4, 1], 8, 0, titles: [1]) == "0:0-1 1:0-1 | 2:0-4 | 3:0-1"
  expect filled([1, 4], 8, 0, titles: [0]) == "0:0-1 | 1:0-4"
}

test "a title stays behind if it would leave no room for a line of its row" {
  expect filled([1, 2], 4, 0, titles: [0]) == "0:0-1 | 1:0-1 | 1:1-2"
}

test "of titles that don't all fit a page with their row, the nearest go with it" {
  expect filled([1, 1, 1, 3], 8, 0, titles: [1, 2]) == "0:0-1 1:0-1 | 2:0-1 3:0-3"
}

test "a title that's too tall for any page is divided, and its last part is still a title" {
  expect filled([1, 1, 6, 1], 8, 0, titles: [1, 2]) == "0:0-1 | 1:0-1 2:0-3 | 2:3-6 3:0-1"
  expect filled([6, 6], 8, 0, titles: [0]) == "0:0-5 | 0:5-6 1:0-3 | 1:3-6"
}

test "a divided title counts as left behind by its last part, so a title above it is left behind" {
  paging = Paging { length: 8, headings: 0, titles: [true, true, false] }
  (heights, count) = each(([1, 6, 1], 1), ([1, 6, 2], 2), ([6, 1, 1], 0), ([1, 6, 6], 1))
  pages = paging.fill(heights) else panic("there's room")
  expect count_titles_left_behind(paging, heights, pages) == count
}

type RowHeight = Int where 1 <= it <= 12
type RowHeights = List<RowHeight> where 1 <= it.size <= 12

// Lists no titles, and then those of the rows whose bits are set.
fn titles_to_try(bits: u16, headings: Size, rows: Size) -> List<List<Bool>> {
  [[], List.filled_by(rows, row => headings <= row < rows - 1 and ((bits >> row) & 1) == 1)]
}

// Lists short pages with each number of headings, both with and without titles.
fn pagings_to_try(bits: u16, rows: Size) -> List<Paging> {
  var pagings = List<Paging>()
  for length in 4..20 {
    for headings in 0..rows {
      for titles in titles_to_try(bits, headings, rows) {
        pagings.push(Paging { length, headings, titles })
      }
    }
  }

  pagings
}

test "pages are filled as the slow model fills them" (rows: RowHeights, bits: u16) {
  heights = rows.map(height => Int(height))
  for paging in pagings_to_try(bits, heights.size) {
    lines = paging.fill(heights).map(all => all.map(page => page.body.flat_map(part => {
      List.filled(part.end - part.first, some(Int(part.row))) + [none]
    })))

    expect lines == plain_pages(paging, heights)
  }
}

test "pages and lines are counted as the slow model counts them" (rows: RowHeights, bits: u16) {
  heights = rows.map(height => Int(height))
  for paging in pagings_to_try(bits, heights.size) {
    expect measure(paging, heights) == plain_measure(paging, heights)
  }
}

test "titles left behind are counted as the slow model counts them" (rows: RowHeights, bits: u16) {
  heights = rows.map(height => Int(height))
  for paging in pagings_to_try(bits, heights.size) {
    pages = paging.fill(heights) else continue
    expect count_titles_left_behind(paging, heights, pages)
      == plain_titles_left_behind(paging, heights)
  }
}

test "without titles, a taller row or heading never saves a page or a line" (rows: RowHeights) {
  heights = rows.map(height => Int(height))
  for length in 4..30 {
    for headings in 0..min(heights.size, 3) {
      paging = Paging { length, headings }
      before = measure(paging, heights) else endless
      for row in 0..heights.size {
        var taller = copy heights
        taller[row] += 1
        expect before.is_within(measure(paging, taller) else endless)
      }
    }
  }
}

test "with titles, a taller row can save a page" {
  paging = Paging { length: 10, headings: 0, titles: [false, true, false, false] }
  expect measure(paging, [2, 2, 4, 1])?.pages == 3
  expect measure(paging, [2, 2, 5, 1])?.pages == 2
  expect least_measure(paging, [2, 2, 4, 1])?.pages == 2
}

test "no taller rows or headings beat the least measure" (rows: RowHeights, bits: u16, seed: u16) {
  heights = rows.map(height => Int(height))
  var rng = random.new(seed)
  for length in 4..40 {
    for headings in 0..min(heights.size, 3) {
      for titles in titles_to_try(bits, headings, heights.size) {
        paging = Paging { length, headings, titles }
        least = least_measure(paging, heights) else endless
        var taller = copy heights
        for _ in 0..12 {
          expect least.is_within(measure(paging, taller) else endless)
          taller[rng.below(taller.size)] += 1
        }
      }
    }
  }
}

test "no taller rows beat the least measure in any table of a heading and four short rows" {
  (bits, length) = (u16(each(0..8)) * 2, each(6..15))
  paging = Paging { length, headings: 1, titles: titles_to_try(bits, 1, 5)[1] }

  // Each table is a number, whose digits give its heights. The taller ones are measured first.
  base = 6
  var best = List.filled(base.pow(5), endless)
  for number in reverse 0..best.size {
    heights = List.filled_by(5, row => 1 + number / base.pow(row) % base)
    var reached = measure(paging, heights) else endless
    for row, height in heights {
      if height == base { continue }
      taller = best[number + base.pow(row)]
      reached = Height {
        pages: min(reached.pages, taller.pages),
        lines: min(reached.lines, taller.lines),
      }
    }

    expect (least_measure(paging, heights) else endless).is_within(reached)
    best[number] = reached
  }
}

test "the least measure is exact while each row and its titles take half a page or less" (
  rows: RowHeights,
  bits: u16,
) {
  heights = rows.map(height => 1 + height % 3)
  titles = titles_to_try(bits, 0, heights.size)[1]
  var lines = 0, most = 0
  for row, height in heights {
    lines += height + 1
    most = max(most, lines)
    if not titles[row] { lines = 0 }
  }

  for room in 2 * most..3 * most {
    paging = Paging { length: room + 2, headings: 0, titles }
    expect least_measure(paging, heights) == measure(paging, heights)
  }
}
