import random
import ./samples { RowHeights, pagings_to_try, titles_from, titles_to_try }
import ./slow_model { plain_measure }

test "a page of any length can be measured" {
  expect measure(Paging { length: Int.max_value(), headings: 1 }, [1, 2, 3])
    == Height { pages: 1, lines: 11 }
}

test "pages and lines are counted as the slow model counts them" (rows: RowHeights, bits: u16) {
  heights = rows.map(height => Int(height))
  for paging in pagings_to_try(bits, heights.size) {
    expect measure(paging, heights) == plain_measure(paging, heights)
  }
}

// These tests count headings that leave no room as taller than any table.
const no_room = Height { pages: Int.max_value(), lines: Int.max_value() }

test "without titles, a taller row or heading never saves a page or a line" (rows: RowHeights) {
  heights = rows.map(height => Int(height))
  for length in 4..30 {
    for headings in 0..min(heights.size, 3) {
      paging = Paging { length, headings }
      before = measure(paging, heights) else no_room
      for row in 0..heights.size {
        var taller = copy heights
        taller[row] += 1
        expect before.is_within(measure(paging, taller) else no_room)
      }
    }
  }
}

test "with titles, a taller row can save a page" {
  paging = Paging { length: 10, headings: 0, titles: [false, true, false, false] }
  expect measure(paging, [2, 2, 4, 1])?.pages == 3
  expect measure(paging, [2, 2, 5, 1])?.pages == 2
  expect least_measure(paging, [2, 2, 4, 1])?.pages == 2
}

test "no taller rows or headings beat the least measure" (rows: RowHeights, bits: u16, seed: u16) {
  heights = rows.map(height => Int(height))
  var rng = random.new(seed)
  for length in 4..40 {
    for headings in 0..min(heights.size, 3) {
      for titles in titles_to_try(bits, headings, heights.size) {
        paging = Paging { length, headings, titles }
        least = least_measure(paging, heights) else no_room
        var taller = copy heights
        for _ in 0..12 {
          expect least.is_within(measure(paging, taller) else no_room)
          taller[rng.below(taller.size)] += 1
        }
      }
    }
  }
}

test "no taller rows beat the least measure in any table of a heading and four short rows" {
  (bits, length) = (u16(each(0..8)) * 2, each(6..15))
  paging = Paging { length, headings: 1, titles: titles_from(bits, 1, 5) }

  // Each table is a number, whose digits give its heights. The taller ones are measured first.
  base = 6
  var best = List.filled(base.pow(5), no_room)
  for number in reverse 0..best.size {
    heights = List.filled_by(5, row => 1 + number / base.pow(row) % base)
    var reached = measure(paging, heights) else no_room
    for row, height in heights {
      if height == base { continue }
      taller = best[number + base.pow(row)]
      reached = Height {
        pages: min(reached.pages, taller.pages),
        lines: min(reached.lines, taller.lines),
      }
    }

    expect (least_measure(paging, heights) else no_room).is_within(reached)
    best[number] = reached
  }
}

test "the least measure is exact while each row and its titles take half a page or less" (
  rows: RowHeights,
  bits: u16,
) {
  heights = rows.map(height => 1 + height % 3)
  titles = titles_from(bits, 0, heights.size)
  var lines = 0, most = 0
  for row, height in heights {
    lines += height + 1
    most = max(most, lines)
    if not titles[row] { lines = 0 }
  }

  for room in 2 * most..3 * most {
    paging = Paging { length: room + 2, headings: 0, titles }
    expect least_measure(paging, heights) == measure(paging, heights)
  }
}
