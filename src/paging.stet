// Puts rows on pages. It only knows their heights, which count lines of text and no rules.
part proofs/paging

pub type PageLength = Int where it >= 4, "must be at least 4"

// A page has at most `length` lines, and the table's first `headings` rows are on each.
pub data Paging { length: PageLength, headings: Size }

// A row's lines from `first` up to `end`. A rule goes under them.
pub data Part { row: Size, first: Int, end: Int }

pub data Page { headings: List<Part>, body: List<Part> }

// The parts are whole rows, one after another from this one.
pub spec fn are_whole_rows(heights: [Int], from: Int, parts: [Part]) -> Bool {
  every at, part in parts {
    part.row == from + at and part.first == 0 and heights.get(part.row) == part.end
  }
}

pub spec fn lines_taken(parts: [Part]) -> Int { parts.sum(part => part.end - part.first + 1) }

// The lines that are left under a page's number, its top rule, and its headings with their rules.
pub spec fn room_under_headings(paging: Paging, heights: [Int]) -> Int {
  paging.length - 2 - heights.first_items(paging.headings).sum() - paging.headings
}

// A page's body opens with as much as fits of what's left of a row, and then has all the whole rows
// that fit. So a row that's too tall for any page only ever opens one.
pub spec fn is_body(heights: [Int], room: Int, body: [Part]) -> Bool {
  opening = body.first() else return false
  height = heights.get(opening.row) else return false
  0 <= opening.first < opening.end
    and opening.end == min(height, opening.first + room - 1)
    and are_whole_rows(heights, opening.row + 1, body[1..])
    and lines_taken(body) <= room
    and if heights.get(opening.row + body.size) is some(next) {
      lines_taken(body) + next + 1 > room
    }
}

// The row and the line of it that come after these pages.
pub spec fn next_line(paging: Paging, heights: [Int], pages: [Page]) -> (Int, Int) {
  page = pages.last() else return (paging.headings, 0)
  part = page.body.last() else return (paging.headings, 0)
  if heights.get(part.row) == part.end { (part.row + 1, 0) } else { (part.row, part.end) }
}

// Each page has the headings, and a body that goes on from where the one before it stopped.
pub spec fn are_pages(paging: Paging, heights: [Int], pages: [Page]) -> Bool {
  every at, page in pages {
    page.headings.size == paging.headings
      and are_whole_rows(heights, 0, page.headings)
      and is_body(heights, room_under_headings(paging, heights), page.body)
      and next_line(paging, heights, pages[..at]) == (page.body[0].row, page.body[0].first)
  }
}

// That holds, every row has a line, and nothing is left for another page.
pub spec fn is_filled(paging: Paging, heights: [Int], pages: [Page]) -> Bool {
  are_pages(paging, heights, pages)
    and heights.all(height => height >= 1)
    and next_line(paging, heights, pages) == (heights.size, 0)
}

// Without paging, the whole table is on one page.
pub spec fn is_paginated(paging: Paging?, heights: [Int], pages: [Page]) -> Bool {
  if paging is some(rules) { return is_filled(rules, heights, pages) }

  pages.size == 1
    and pages[0].headings.is_empty()
    and pages[0].body.size == heights.size
    and are_whole_rows(heights, 0, pages[0].body)
}

pub spec fn leaves_room(paging: Paging?, heights: [Int]) -> Bool {
  if paging is some(rules) { room_under_headings(rules, heights) >= 2 } else { true }
}

spec fn times_in(parts: [Part], row: Int, line: Int) -> Int {
  parts.count(part => part.row == row and part.first <= line < part.end)
}

// No line of a row is lost or repeated at the end of a page.
pub proof fn each_line_is_on_one_page(
  paging: Paging,
  heights: [Int],
  pages: [Page],
  row: Int,
  line: Int,
) {
  require is_filled(paging, heights, pages),
    paging.headings <= row < heights.size,
    0 <= line < heights[row]
  claim pages.sum(page => times_in(page.body, row, line)) == 1

  paged_so_far(paging, heights, pages, row, line, pages.size)
}

// A row is divided only if it can't fit a page with just the number, the headings and their rules.
pub proof fn only_tall_rows_are_divided(
  paging: Paging,
  heights: [Int],
  pages: [Page],
  at: Size,
  place: Size,
) {
  require is_filled(paging, heights, pages), at < pages.size, place < pages[at].body.size

  spec part = pages[at].body[place]
  claim if part.first != 0 or part.end != heights[part.row] {
    heights[..paging.headings].sum() + heights[part.row] + paging.headings + 3 > paging.length
  }
}

// One line of a row, and its rule.
const least_room = 2

fn Paging.room(self, heights: [Int]) -> Int {
  require @headings < heights.size
  claim result == room_under_headings(self, heights)

  @length - 2 - heights[..@headings].sum() - @headings
}

// The lines of text that the headings may take between them, beyond one each, and still leave room.
pub fn Paging.spare_heading_lines(self) -> Int { @length - 2 - 2 * @headings - least_room }

// Returns none if the headings leave no room for a line and its rule.
pub fn paginate(paging: Paging?, heights: [Int]) -> List<Page>? {
  claim (result is not none) == leaves_room(paging, heights)
  claim if result is some(pages) { is_paginated(paging, heights, pages) }

  rules = paging else return [Page { headings: [], body: whole_rows(heights) }]
  rules.fill(heights)
}

fn Paging.fill(self, heights: [Int]) -> List<Page>? {
  require @headings < heights.size, heights.all(height => height >= 1)
  claim (result is none) == (room_under_headings(self, heights) < 2)
  claim if result is some(pages) { is_filled(self, heights, pages) }

  room = @room(heights)
  if room < least_room { return none }

  headings = whole_rows(heights[..@headings])
  var pages = List<Page>(), row = @headings, first = 0
  while row < heights.size {
    invariant are_pages(self, heights, pages) and next_line(self, heights, pages) == (row, first)

    body = fill_body(heights, room, row, first)
    last = body[body.size - 1]
    (row, first) = if last.end == heights[last.row] {
      (last.row + 1, 0)
    } else {
      (last.row, last.end)
    }

    pages.push(Page { headings, body })
  }

  pages
}

fn fill_body(heights: [Int], room: Int, row: Size, first: Int) -> List<Part> {
  require room >= least_room, row < heights.size, 0 <= first < heights[row]
  claim is_body(heights, room, result) and result[0].row == row and result[0].first == first

  lines = min(heights[row] - first, room - 1)
  var body: List<Part> = [Part { row, first, end: first + lines }], left = room - lines - 1
  for next in row + 1..heights.size {
    if heights[next] >= left { break }
    body.push(Part { row: next, first: 0, end: heights[next] })
    left -= heights[next] + 1
  }

  body
}

fn whole_rows(heights: [Int]) -> List<Part> {
  claim result.size == heights.size and are_whole_rows(heights, 0, result)

  List.filled_by(heights.size, row => Part { row, first: 0, end: heights[row] })
}

// What a table takes to print. `lines` counts rules, page numbers and repeated headings too.
pub data Height { pages: Int, lines: Int }

// Fewer pages come before fewer lines.
pub Height is Ordered

pub const endless = Height { pages: Int.max_value(), lines: Int.max_value() }

pub fn Height.is_within(self, limit: Height) -> Bool {
  @pages <= limit.pages and @lines <= limit.lines
}

// Counts what `paginate`'s pages would take, without making them. A taller row or heading never
// saves a page or a line, which the trades and the search rely on.
pub fn measure(paging: Paging?, heights: [Int]) -> Height? {
  claim (result is not none) == leaves_room(paging, heights)

  rules = paging else return Height { pages: 1, lines: heights.sum() + heights.size + 1 }
  room = rules.room(heights)
  if room < least_room { return none }

  var pages = 0, body_lines = 0, left = 0
  for height in heights[rules.headings..] {
    if height < left {
      body_lines += height + 1
      left -= height + 1
    } else {
      parts = height.ceil_div(room - 1)
      pages += parts
      body_lines += height + parts
      left = parts * (room - 1) - height
    }
  }

  Height { pages, lines: pages * (rules.length - room) + body_lines }
}
