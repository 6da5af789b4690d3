// Puts rows on pages. It only knows their heights, which count lines of text and no rules.
// page_rules.stet says what the pages have to be.
import ./page_rules {
  are_pages, are_whole_rows, is_body, is_filled, is_paginated, is_title, leaves_room, lines_taken,
  need_of, next_line, room_under_headings,
}

pub type PageLength = Int where it >= 4, "must be at least 4"

// A page has at most `length` lines, and the table's first `headings` rows are on each.
// `titles` says of each row whether it's a title, and is none unless titles are kept with their
// rows.
pub data Paging { length: PageLength, headings: Size, titles: List<Bool>? = none }

pub fn Paging.has_title_at(self, row: Size) -> Bool { @titles is some(titles) and titles[row] }

// A page's room is the lines that are left under its number, its top rule, and its headings with
// their rules.
pub fn Paging.room(self, heights: [Int]) -> Int {
  require @headings < heights.size
  claim result == room_under_headings(self, heights)

  @length - 2 - heights[..@headings].sum() - @headings
}

// One line of a row, and its rule.
pub const least_room = 2

// The lines of text that the headings may take between them, beyond one each, and still leave room.
pub fn Paging.spare_heading_lines(self) -> Int { @length - 2 - 2 * @headings - least_room }

// A row's lines from `first` up to `end`. A rule goes under them.
pub data Part { row: Size, first: Int, end: Int }

pub data Page { headings: List<Part>, body: List<Part> }

// Returns none if the headings leave no room for a line and its rule.
pub fn paginate(paging: Paging?, heights: [Int]) -> List<Page>? {
  claim (result is not none) == leaves_room(paging, heights)
  claim if result is some(pages) { is_paginated(paging, heights, pages) }

  rules = paging else return [Page { headings: [], body: whole_rows(heights) }]
  rules.fill(heights)
}

fn Paging.fill(self, heights: [Int]) -> List<Page>? {
  require @headings < heights.size, heights.all(height => height >= 1)
  claim (result is none) == (room_under_headings(self, heights) < 2)
  claim if result is some(pages) { is_filled(self, heights, pages) }

  room = @room(heights)
  if room < least_room { return none }

  headings = whole_rows(heights[..@headings])
  needs = @needs(heights, room)
  var pages = List<Page>(), row = @headings, first = 0
  while row < heights.size {
    invariant are_pages(self, heights, pages) and next_line(self, heights, pages) == (row, first)

    body = @fill_body(heights, needs, room, row, first)
    last = body[body.size - 1]
    (row, first) = if last.end == heights[last.row] {
      (last.row + 1, 0)
    } else {
      (last.row, last.end)
    }

    pages.push(Page { headings, body })
  }

  pages
}

fn Paging.fill_body(
  self,
  heights: [Int],
  needs: List<Need>?,
  room: Int,
  row: Size,
  first: Int,
) -> List<Part> {
  require room >= least_room, row < heights.size, 0 <= first < heights[row]
  proved require room == room_under_headings(self, heights), are_needs(self, heights, needs)
  proved require heights.all(height => height >= 1)
  claim is_body(self, heights, result) and result[0].row == row and result[0].first == first

  lines = min(heights[row] - first, room - 1)
  var body: List<Part> = [Part { row, first, end: first + lines }], left = room - lines - 1
  var has_only_titles = @has_title_at(row)
  for next in row + 1..heights.size {
    invariant body.size == next - row and left == room - lines_taken(body) and left >= 0
    invariant has_only_titles == every above in row..next { is_title(self, above) }

    if not starts_here(heights[next], needs?.get(next), room, left, has_only_titles) { break }

    end = min(heights[next], left - 1)
    body.push(Part { row: next, first: 0, end })
    left -= end + 1
    has_only_titles = has_only_titles and @has_title_at(next)
  }

  body
}

fn whole_rows(heights: [Int]) -> List<Part> {
  claim result.size == heights.size and are_whole_rows(heights, 0, result)

  List.filled_by(heights.size, row => Part { row, first: 0, end: heights[row] })
}

// The lines that a row needs on the page where it starts, with their rules. A row that's too tall
// for any page needs only its first line, and a title also needs all that the row after it does.
// `is_tall` says whether those lines end in a row that's too tall.
pub data Need { lines: Int, is_tall: Bool }

// Lists what each row needs, if titles are kept. Otherwise a row's own height says where it starts,
// which saves the search making a list for each layout.
pub fn Paging.needs(self, heights: [Int], room: Int) -> List<Need>? {
  require if @titles is some(titles) { titles.size == heights.size }
  proved require room == room_under_headings(self, heights)
  claim are_needs(self, heights, result)

  titles = try @titles
  var needs = List.filled(heights.size, Need { lines: least_room, is_tall: true })
  for row in reverse 0..heights.size {
    invariant every above in 0..row { needs[above] == Need { lines: least_room, is_tall: true } }

    if heights[row] >= room { continue }

    after = if titles[row] { needs[row + 1] } else { Need { lines: 0, is_tall: false } }
    needs[row] = Need { lines: heights[row] + 1 + after.lines, is_tall: after.is_tall }
  }

  needs
}

pub spec fn are_needs(paging: Paging, heights: [Int], needs: List<Need>?) -> Bool {
  listed = needs else return paging.titles is none
  listed.size == heights.size
    and every row, need in listed { need_of(paging, heights, row) == (need.lines, need.is_tall) }
}

// Whether a row starts on a page that has `left` of its `room`, and may have had only titles so
// far. A title that needs more than any page has is placed like any other row.
pub fn starts_here(height: Int, need: Need?, room: Int, left: Int, has_only_titles: Bool) -> Bool {
  if need is some(kept) and kept.lines <= room {
    kept.lines <= left and (has_only_titles or not kept.is_tall)
  } else {
    height < left
  }
}
