// The inductions behind the count in left_behind.stet.
part of left_behind

// A line is on one of the first `done` pages just if it's above where the next page opens.
proof fn page_of_line(
  paging: Paging,
  heights: [Int],
  pages: [Page],
  row: Int,
  line: Int,
  done: Int,
) {
  require is_filled(paging, heights, pages), 0 <= done <= pages.size
  require paging.headings <= row < heights.size, 0 <= line < heights[row]

  spec next = next_line(paging, heights, pages[..done])
  claim (page_of(pages, row, line) < done) == (row < next.0 or (row == next.0 and line < next.1))

  decreases done

  if done > 0 {
    page_of_line(paging, heights, pages, row, line, done - 1)
    body = pages[done - 1].body
    in_body_so_far(paging, heights, body, row, line, body.size)
  }
}

// A title that ends on a page is left behind just if there are only titles below it.
proof fn left_behind_at(paging: Paging, heights: [Int], pages: [Page], at: Size, place: Size) {
  require is_filled(paging, heights, pages), at < pages.size, place < pages[at].body.size

  spec body = pages[at].body

  require body[place].end == heights[body[place].row]

  claim is_left_behind(paging, heights, pages, body[place].row)
    == every below in place..body.size { is_title(paging, body[below].row) }

  opens_below_headings(paging, heights, pages, at)
  title = body[place].row
  row = next_non_title(paging, heights, title)
  page_of_line(paging, heights, pages, title, heights[title] - 1, at)
  page_of_line(paging, heights, pages, title, heights[title] - 1, at + 1)
  if row < heights.size { page_of_line(paging, heights, pages, row, 0, at + 1) }
  if row < body[0].row + body.size { prove body[row - body[0].row].row == row }
}

proof fn opens_below_headings(paging: Paging, heights: [Int], pages: [Page], done: Int) {
  require is_filled(paging, heights, pages), 0 <= done <= pages.size
  claim next_line(paging, heights, pages[..done]).0 >= paging.headings
  decreases done

  if done > 0 { opens_below_headings(paging, heights, pages, done - 1) }
}

// Of the rows that end in a page's first `done` parts, those from `closing` on are left behind.
proof fn left_behind_on_page(
  paging: Paging,
  heights: [Int],
  pages: [Page],
  at: Size,
  closing: Int,
  done: Int,
) {
  require is_filled(paging, heights, pages), at < pages.size

  spec body = pages[at].body

  require 0 <= closing <= body.size, 0 <= done <= body.size
  require every place in closing..body.size { is_title(paging, body[place].row) }
  require closing == 0 or not is_title(paging, body[closing - 1].row)

  spec is_cut = done > 0 and body[done - 1].end != heights[body[done - 1].row]
  claim left_behind_above(paging, heights, pages, body[0].row + done - Int(is_cut))
    == left_behind_above(paging, heights, pages, body[0].row)
      + body[closing..max(closing, done)].count(part => part.end == heights[part.row])

  decreases done

  if done > 0 {
    left_behind_on_page(paging, heights, pages, at, closing, done - 1)
    opens_below_headings(paging, heights, pages, at)
    prove if done > 1 { body[done - 2].end == heights[body[done - 2].row] }
    if not is_cut { left_behind_at(paging, heights, pages, at, done - 1) }
  }
}
