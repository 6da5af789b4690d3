// Counts the titles that were left behind: those that end on an earlier page than the one where
// their row starts.
part proofs/left_behind

import ./page_rules { in_body_so_far, is_filled, is_paginated, is_title, next_line, times_in }
import ./paging { Page, Paging, Part }

// A title that was left behind has only titles below it on its page.
pub fn count_titles_left_behind(paging: Paging?, heights: [Int], pages: [Page]) -> Int {
  proved require is_paginated(paging, heights, pages)
  claim result == titles_left_behind(paging, heights, pages)

  rules = paging else return 0
  var count = 0
  for at, page in pages {
    invariant count
      == left_behind_above(rules, heights, pages, next_line(rules, heights, pages[..at]).0)

    titles = closing_titles(rules, page.body)
    proof left_behind_on_page(
      rules,
      heights,
      pages,
      at,
      page.body.size - titles.size,
      page.body.size,
    )
    count += titles.count(part => part.end == heights[part.row])
  }

  count
}

// The parts below the last one that isn't a title.
fn closing_titles(paging: Paging, body: [Part]) -> [Part] {
  other = body.find_last_where(part => not paging.has_title_at(part.row))
  body[(other else -1) + 1..]
}

// The rest is what the count is proved to equal. Only claims use it.

// The position of the page that has this line of this row.
spec fn page_of(pages: [Page], row: Int, line: Int) -> Int {
  pages.find_where(page => times_in(page.body, row, line) > 0) else pages.size
}

// The first row from this one on that isn't a title.
spec fn next_non_title(paging: Paging, heights: [Int], row: Int) -> Int {
  claim row <= result and every above in row..result { is_title(paging, above) }
  claim if row <= heights.size { result <= heights.size }
  claim result >= heights.size or not is_title(paging, result)
  decreases heights.size - row

  if row < heights.size and is_title(paging, row) {
    next_non_title(paging, heights, row + 1)
  } else {
    row
  }
}

// A title is left behind if it ends on an earlier page than the one where its row starts.
spec fn is_left_behind(paging: Paging, heights: [Int], pages: [Page], title: Int) -> Bool {
  height = heights.get(title) else return false
  is_title(paging, title)
    and page_of(pages, title, height - 1)
      < page_of(pages, next_non_title(paging, heights, title), 0)
}

spec fn left_behind_above(paging: Paging, heights: [Int], pages: [Page], end: Int) -> Int {
  range_list(paging.headings, end).count(row => is_left_behind(paging, heights, pages, row))
}

pub spec fn titles_left_behind(paging: Paging?, heights: [Int], pages: [Page]) -> Int {
  if paging is some(rules) { left_behind_above(rules, heights, pages, heights.size) } else { 0 }
}
