// Counts the pages and lines that rows of given heights would take. Trades and the search ask this
// for every layout that they look at, so it makes no pages.
import ./page_rules { leaves_room }
import ./paging { Paging, least_room, starts_here }

// What a table takes to print. `lines` counts rules, page numbers and repeated headings too.
pub data Height { pages: Int, lines: Int }

// Fewer pages come before fewer lines.
pub Height is Ordered

pub fn Height.is_within(self, limit: Height) -> Bool {
  @pages <= limit.pages and @lines <= limit.lines
}

// Counts what `paginate`'s pages would take, without making them.
pub fn measure(paging: Paging?, heights: [Int]) -> Height? {
  claim (result is not none) == leaves_room(paging, heights)

  rules = paging else return Height { pages: 1, lines: heights.sum() + heights.size + 1 }
  room = rules.room(heights)
  if room < least_room { return none }

  needs = rules.needs(heights, room)
  var pages = 0, body_lines = 0, left = 0, has_only_titles = false
  for row in rules.headings..heights.size {
    height = heights[row]
    if not starts_here(height, needs?.get(row), room, left, has_only_titles) {
      pages += 1
      left = room
      has_only_titles = true
    }

    body_lines += height + 1
    left -= height + 1
    if left < 0 {
      // Each further part of a divided row takes a page and a rule.
      parts = (-left).ceil_div(room - 1)
      pages += parts
      body_lines += parts
      left += parts * (room - 1)
    }

    has_only_titles = has_only_titles and rules.has_title_at(row)
  }

  Height { pages, lines: pages * (rules.length - room) + body_lines }
}

// No rows that are this tall or taller take fewer pages or lines, which the search relies on.
//
// Without titles that's just `measure`. With them, a taller row or heading can save a page, since a
// title that no longer fits a page with its row stays behind, and fills what would have been blank.
// So this leaves behind as many lines of titles as taller rows could. It's still `measure` as long
// as each row and its titles take at most half of a page's room.
pub fn least_measure(paging: Paging?, heights: [Int]) -> Height? {
  rules = paging else return measure(paging, heights)
  titles = rules.titles else return measure(paging, heights)

  room = rules.room(heights)
  if room < least_room { return none }

  // `title_lines` counts the titles that are waiting for their row, with their rules.
  var pages = 0, body_lines = 0, left = 0, title_lines = 0
  for row in rules.headings..heights.size {
    height = heights[row]
    body_lines += height + 1
    if titles[row] {
      title_lines += height + 1
      continue
    }

    lines = title_lines + height + 1
    if lines <= left {
      left -= lines
    } else if title_lines + least_room > room {
      // Titles that fill a page by themselves are taken to leave nothing blank.
      more = (lines - left).ceil_div(room)
      pages += more
      left += more * room - lines
    } else {
      // The row starts a new page, under the titles that can't be left on this one.
      carried = least_carried(title_lines, height, room, left)
      parts = (carried + height).ceil_div(room - 1)
      pages += parts
      left = parts * (room - 1) - carried - height
      if height >= room { body_lines += parts - 1 }
    }

    title_lines = 0
  }

  Height { pages, lines: pages * (rules.length - room) + body_lines }
}

// A row and its titles don't fit in the `left` lines at the foot of a page. Returns how many of the
// titles' lines go to the next page with the row, if as many as possible stay behind.
fn least_carried(title_lines: Int, row_height: Int, room: Int, left: Int) -> Int {
  // Whatever doesn't fit here has to go.
  overflow = title_lines - left

  // A title that does fit here stays only if it needs more than a page's room together with all
  // that follows it. It takes at most `left` itself, so what follows has to need more than
  // `room - left`. Where the row is too short for that, titles have to go with it to make up the
  // difference. So with 4 lines left of a room of 10, at least 7 follow a title that stays, and a
  // row that needs 5 takes 2 lines of titles along.
  row_need = if row_height < room { row_height + 1 } else { least_room }
  shortfall = room - left + 1 - row_need

  max(overflow, shortfall).clamp(0, title_lines)
}
