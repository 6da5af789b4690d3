// The inductions behind the lemmas in page_rules.stet.
part of page_rules

proof fn paged_so_far(
  paging: Paging,
  heights: [Int],
  pages: [Page],
  row: Int,
  line: Int,
  done: Int,
) {
  require is_filled(paging, heights, pages), 0 <= done <= pages.size
  require paging.headings <= row < heights.size, 0 <= line < heights[row]

  spec next = next_line(paging, heights, pages[..done])
  claim pages[..done].sum(page => times_in(page.body, row, line))
    == if row < next.0 or (row == next.0 and line < next.1) { 1 } else { 0 }

  decreases done

  if done > 0 {
    paged_so_far(paging, heights, pages, row, line, done - 1)
    body = pages[done - 1].body
    in_body_so_far(paging, heights, body, row, line, body.size)
  }
}

pub proof fn in_body_so_far(
  paging: Paging,
  heights: [Int],
  body: [Part],
  row: Int,
  line: Int,
  done: Int,
) {
  require is_body(paging, heights, body), 1 <= done <= body.size
  require 0 <= row < heights.size, 0 <= line < heights[row]

  spec opens = row == body[0].row and body[0].first <= line < body[0].end
  claim times_in(body[..done], row, line)
    == if opens or (body[0].row < row < body[0].row + done and line < body[row - body[0].row].end) {
      1
    } else {
      0
    }

  decreases done

  if done > 1 { in_body_so_far(paging, heights, body, row, line, done - 1) }
}

pub proof fn lines_of_first_rows(heights: [Int], parts: [Part]) {
  require are_whole_rows(heights, 0, parts)
  claim lines_taken(parts) == heights.first_items(parts.size).sum() + parts.size
  decreases parts.size

  if parts.size > 0 { lines_of_first_rows(heights, parts[..parts.size - 1]) }
}

proof fn need_adds_up(paging: Paging, heights: [Int], title: Int, row: Int) {
  require 0 <= title <= row < heights.size, leads_to(paging, heights, title, row)

  spec lines = if is_too_tall(paging, heights, row) { 1 } else { heights[row] }
  claim need_of(paging, heights, title).0 == heights[title..row].sum() + lines + row - title + 1

  decreases row - title

  if title < row { need_adds_up(paging, heights, title + 1, row) }
}

// Once a title that can be kept is on a page, so is each row as far as its own.
proof fn is_followed_to(paging: Paging, heights: [Int], body: [Part], place: Int, row: Int) {
  require is_body(paging, heights, body), heights.all(height => height >= 1), 0 <= place < body.size

  spec title = body[place].row

  require title <= row < heights.size, leads_to(paging, heights, title, row)
  require need_of(paging, heights, title).0 <= room_under_headings(paging, heights)

  claim place + row - title < body.size

  decreases row - title

  if title < row { is_followed_to(paging, heights, body, place + 1, row) }
}

spec fn row_of(paging: Paging, heights: [Int], title: Int) -> Int {
  claim if 0 <= title < heights.size and not is_title(paging, heights.size - 1) {
    title <= result < heights.size and leads_to(paging, heights, title, result)
  }

  decreases heights.size - title

  if title >= heights.size or is_too_tall(paging, heights, title) or not is_title(paging, title) {
    return title
  }

  row_of(paging, heights, title + 1)
}
