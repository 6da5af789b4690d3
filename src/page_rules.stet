// What a table's pages have to be, and the promises that follow from that. Only claims use this,
// and it shares no code with paging.stet, which is proved to fill pages in this way.
part proofs/page_rules

import ./paging { Page, Paging, Part }

pub spec fn is_title(paging: Paging, row: Int) -> Bool { paging.titles?.get(row) == true }

// The parts are whole rows, one after another from this one.
pub spec fn are_whole_rows(heights: [Int], from: Int, parts: [Part]) -> Bool {
  every at, part in parts {
    part.row == from + at and part.first == 0 and heights.get(part.row) == part.end
  }
}

pub spec fn lines_taken(parts: [Part]) -> Int { parts.sum(part => part.end - part.first + 1) }

// The lines that are left under a page's number, its top rule, and its headings with their rules.
pub spec fn room_under_headings(paging: Paging, heights: [Int]) -> Int {
  paging.length - 2 - heights.first_items(paging.headings).sum() - paging.headings
}

pub spec fn is_too_tall(paging: Paging, heights: [Int], row: Int) -> Bool {
  heights.get(row) is some(height) and height + 1 > room_under_headings(paging, heights)
}

// The rows from `title` up to `row` are titles that fit a page, and `row` is the first that isn't.
pub spec fn leads_to(paging: Paging, heights: [Int], title: Int, row: Int) -> Bool {
  (is_too_tall(paging, heights, row) or not is_title(paging, row)) and every above in title..row {
    is_title(paging, above) and not is_too_tall(paging, heights, above)
  }
}

// The lines that a row needs on the page where it starts, with their rules. A row that's too tall
// for any page needs its first line, and a title also needs all that the row after it does.
// `is_tall` says whether those lines end in a row that's too tall.
pub spec fn need_of(paging: Paging, heights: [Int], row: Int) -> (Int, Bool) {
  claim if 0 <= row < heights.size and heights.all(height => height >= 1) { result.0 >= 2 }
  claim if heights.all(height => height >= 1) { result.0 >= 0 }
  decreases heights.size - row

  height = heights.get(row) else return (0, false)
  if is_too_tall(paging, heights, row) { return (2, true) }
  if not is_title(paging, row) { return (height + 1, false) }

  (lines, is_tall) = need_of(paging, heights, row + 1)
  (height + 1 + lines, is_tall)
}

// Whether a row starts on the page that has the rows before it from `top` on, and `left` more
// lines. It does if it has what it needs there, but a row that's too tall starts only under its
// titles. A title that needs more than any page has is placed like any other row.
pub spec fn goes_on(paging: Paging, heights: [Int], top: Int, row: Int, left: Int) -> Bool {
  height = heights.get(row) else return false
  (lines, is_tall) = need_of(paging, heights, row)
  if lines > room_under_headings(paging, heights) { return height + 1 <= left }
  lines <= left and (not is_tall or every above in top..row { is_title(paging, above) })
}

// A page's body opens with what's left of a row, and then has all the rows that go on it. Each has
// as many of its lines as fit.
pub spec fn is_body(paging: Paging, heights: [Int], body: [Part]) -> Bool {
  room = room_under_headings(paging, heights)
  opening = body.first() else return false
  0 <= opening.first
    and every at, part in body {
      left = room - lines_taken(body[..at])
      part.row == opening.row + at
        and part.row < heights.size
        and part.first < part.end
        and part.end == min(heights[part.row], part.first + left - 1)
        and (at == 0 or (part.first == 0 and goes_on(paging, heights, opening.row, part.row, left)))
    }
    and lines_taken(body) <= room
    and not goes_on(paging, heights, opening.row, opening.row + body.size, room - lines_taken(body))
}

// The row and the line of it that come after these pages.
pub spec fn next_line(paging: Paging, heights: [Int], pages: [Page]) -> (Int, Int) {
  page = pages.last() else return (paging.headings, 0)
  part = page.body.last() else return (paging.headings, 0)
  if heights.get(part.row) == part.end { (part.row + 1, 0) } else { (part.row, part.end) }
}

// Each page has the headings, and a body that goes on from where the one before it stopped.
pub spec fn are_pages(paging: Paging, heights: [Int], pages: [Page]) -> Bool {
  every at, page in pages {
    page.headings.size == paging.headings
      and are_whole_rows(heights, 0, page.headings)
      and is_body(paging, heights, page.body)
      and next_line(paging, heights, pages[..at]) == (page.body[0].row, page.body[0].first)
  }
}

// That holds, every row has a line, and nothing is left for another page.
pub spec fn is_filled(paging: Paging, heights: [Int], pages: [Page]) -> Bool {
  are_pages(paging, heights, pages)
    and heights.all(height => height >= 1)
    and next_line(paging, heights, pages) == (heights.size, 0)
}

// Without paging, the whole table is on one page.
pub spec fn is_paginated(paging: Paging?, heights: [Int], pages: [Page]) -> Bool {
  if paging is some(rules) { return is_filled(rules, heights, pages) }

  pages.size == 1
    and pages[0].headings.is_empty()
    and pages[0].body.size == heights.size
    and are_whole_rows(heights, 0, pages[0].body)
}

pub spec fn leaves_room(paging: Paging?, heights: [Int]) -> Bool {
  if paging is some(rules) { room_under_headings(rules, heights) >= 2 } else { true }
}

pub spec fn times_in(parts: [Part], row: Int, line: Int) -> Int {
  parts.count(part => part.row == row and part.first <= line < part.end)
}

// No line of a row is lost or repeated at the end of a page.
pub proof fn each_line_is_on_one_page(
  paging: Paging,
  heights: [Int],
  pages: [Page],
  row: Int,
  line: Int,
) {
  require is_filled(paging, heights, pages),
    paging.headings <= row < heights.size,
    0 <= line < heights[row]
  claim pages.sum(page => times_in(page.body, row, line)) == 1

  paged_so_far(paging, heights, pages, row, line, pages.size)
}

// A row is divided only if it can't fit a page with just the number, the headings and their rules.
pub proof fn only_tall_rows_are_divided(
  paging: Paging,
  heights: [Int],
  pages: [Page],
  at: Size,
  place: Size,
) {
  require is_filled(paging, heights, pages), at < pages.size, place < pages[at].body.size

  spec part = pages[at].body[place]
  claim if part.first != 0 or part.end != heights[part.row] {
    heights[..paging.headings].sum() + heights[part.row] + paging.headings + 3 > paging.length
  }
}

// A row that's too tall for any page starts on a new one, or else under nothing but titles.
pub proof fn tall_rows_start_under_titles(
  paging: Paging,
  heights: [Int],
  body: [Part],
  place: Size,
) {
  require is_body(paging, heights, body), place < body.size
  claim if is_too_tall(paging, heights, body[place].row) {
    every above in body[..place] { is_title(paging, above.row) }
  }
}

// A title is printed above its row, with any titles between them, whenever one page could hold them
// all and the row, or the first line of a row that's too tall for any page.
pub proof fn titles_stay_with_their_row(
  paging: Paging,
  heights: [Int],
  body: [Part],
  place: Size,
  row: Size,
) {
  require is_body(paging, heights, body), heights.all(height => height >= 1), place < body.size

  spec title = body[place].row

  require title < row < heights.size, leads_to(paging, heights, title, row)

  spec lines = if is_too_tall(paging, heights, row) { 1 } else { heights[row] }
  claim if heights[title..row].sum() + lines + row - title + 1
      <= room_under_headings(paging, heights) {
    body.get(place + row - title) is some(part) and part.row == row and part.first == 0
  }

  need_adds_up(paging, heights, title, row)
  if need_of(paging, heights, title).0 <= room_under_headings(paging, heights) {
    is_followed_to(paging, heights, body, place, row)
  }
}

// A page ends before a row that would fit on it only if that's a title, whose row then starts on
// the same page as it does.
pub proof fn only_titles_end_a_page_early(paging: Paging, heights: [Int], pages: [Page], at: Size) {
  require is_filled(paging, heights, pages), at + 1 < pages.size
  require not is_title(paging, heights.size - 1)

  spec next = pages[at + 1].body
  claim if lines_taken(pages[at].body) + heights[next[0].row] + 1
      <= room_under_headings(paging, heights) {
    is_title(paging, next[0].row)
      and any part in next { leads_to(paging, heights, next[0].row, part.row) }
  }

  title = next[0].row
  room = room_under_headings(paging, heights)
  if lines_taken(pages[at].body) + heights[title] + 1 <= room {
    row = row_of(paging, heights, title)
    is_followed_to(paging, heights, next, 0, row)
    prove next[row - title].row == row
  }
}
