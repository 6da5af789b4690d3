// The slow model that the tests compare the command with. It follows README.md in the plainest way,
// by trying every layout and printing a line at a time, and it calls none of the command's code.
import unicode
import ./measuring { Height }
import ./paging { Paging }

// Cells and their lines.

// A cell, and the columns that it covers. Its text is *marked* by hand, with a ~ wherever a word
// may be cut, and a _ for a space that's inside a number.
pub data Placed { first: Int, end: Int, marked: Text }

pub fn unmarked(marked: Str) -> Text { marked.replace("~", "").replace("_", " ") }
pub fn Placed.text(self) -> Text { unmarked(@marked) }

fn Placed.parts(self) -> List<Str> { @marked.split_in(ascii_set(" \n~")) }

// The width of the cell's widest part that mustn't be cut.
pub fn Placed.least_width(self) -> Int {
  @parts().map(part => unicode.display_width(part)).max() else 0
}

// The ways in which a reason may name such a part.
pub fn Placed.widest_names(self, row: Int) -> List<Text> {
  @parts()
    .filter(part => unicode.display_width(part) == @least_width())
    .map(part => "\"{unmarked(part)}\" (row {row + 1}, column {@first + 1})")
}

pub fn Placed.width(self, widths: [Int]) -> Int {
  widths[@first..@end].sum() + " | ".size * (@end - @first - 1)
}

// Returns the lines of a cell, in which a space inside a number is still marked.
pub fn plain_wrap(marked: Str, width: Int) -> List<Text> {
  var lines = List<Text>()
  for paragraph in marked.split('\n') {
    var line = ""
    for word in paragraph.words() {
      longer = "{line} {word.replace("~", "")}"
      if line != "" and unicode.display_width(longer) <= width {
        line = longer
        continue
      }

      if line != "" { lines.push(replace(edit line, "")) }
      for part in word.split('~') {
        if unicode.display_width(line + part) > width { lines.push(replace(edit line, "")) }
        line += part
      }
    }

    lines.push(line)
  }

  lines
}

fn plain_words(text: Str) -> List<Text> {
  text.replace("~", "").replace("\u{3000}", " ").words().map(word => "{word}")
}

// Reads the wrapped lines back, to see which words didn't come out in one part.
pub fn plain_score(marked: Str, width: Int) -> Int {
  var parts = plain_words(plain_wrap(marked, width).join(" ")).reversed(), cut = List<Int>()
  for word in plain_words(marked) {
    var so_far = ""
    while so_far != word {
      if so_far != "" { cut.push(unicode.display_width(word)) }
      so_far += parts.pop() else panic("no text is lost")
    }
  }

  var score = 0
  while score < 20 and not cut.has(score + 1) { score += 1 }
  score
}

// Pages.

// Marks the titles: the rows that are one cell across several columns, other than the headings and
// the last row.
pub fn keeping_titles(paging: Paging, rows: [List<Placed>]) -> Paging {
  titles = List.filled_by(rows.size, row => {
    row >= paging.headings
      and row != rows.size - 1
      and rows[row].size == 1
      and rows[row][0].end >= 2
  })

  Paging { ..paging, titles }
}

// Fills pages a line at a time. A page lists the row of each line of text under its
// headings, and has none for each rule. There are no pages if the headings leave no room.
pub fn plain_pages(paging: Paging, heights: [Int]) -> List<List<Int?>>? {
  top = 2 + heights[..paging.headings].sum(height => height + 1)
  if top + 2 > paging.length { return none }

  titles = title_rows(paging)
  printer = Printer { heights, titles, room: paging.length - top }
  var pages: List<List<Int?>> = [[]]
  for row in paging.headings..heights.size {
    if titles.has(row)
        and not printer.keeps(pages[pages.size - 1], row)
        and printer.keeps([], row) {
      pages.push([])
    }

    printer.print(edit pages, row)
  }

  pages
}

fn title_rows(paging: Paging) -> Set<Int> {
  marks = paging.titles else return Set()
  Set.of(List.filled_by(marks.size, row => Int(row)).filter(row => marks[row]))
}

type Printer { heights: List<Int>, titles: Set<Int>, room: Int }

fn Printer.is_too_tall(self, row: Int) -> Bool { @heights[row] + 1 > @room }

// Adds a row to the pages, without looking at the rows after it.
fn Printer.print(self, edit pages: List<List<Int?>>, row: Int) {
  var page = pages.pop() else panic("there's a page")
  is_under_titles =
    @is_too_tall(row) and page.all(line => line is not some(above) or @titles.has(above))
  if not page.is_empty()
      and page.size + (if is_under_titles { 1 } else { @heights[row] }) + 1 > @room {
    pages.push(replace(edit page, []))
  }

  for _ in 0..@heights[row] {
    if page.size + 2 > @room {
      page.push(none)
      pages.push(replace(edit page, []))
    }

    page.push(row)
  }

  pages.push(page + [none])
}

// Tries a title on this page, to see whether its row would start there too.
fn Printer.keeps(self, page: [Int?], title: Int) -> Bool {
  var pages: List<List<Int?>> = [page], row = title
  loop {
    @print(edit pages, row)
    if not @titles.has(row) or @is_too_tall(row) { return pages[0].has(some(row)) }
    row += 1
  }
}

// Counts the titles that end on an earlier page than the next row that isn't a title starts on.
pub fn plain_titles_left_behind(paging: Paging, heights: [Int]) -> Int {
  pages = plain_pages(paging, heights) else panic("the headings leave room")
  titles = title_rows(paging)
  var count = 0
  for title in titles {
    var row = title + 1
    while titles.has(row) { row += 1 }
    ends = pages.find_last_where(page => page.has(some(title))) else panic("it's printed")
    starts = pages.find_where(page => page.has(some(row))) else panic("it's printed")
    if ends < starts { count += 1 }
  }

  count
}

pub fn plain_measure(paging: Paging?, heights: [Int]) -> Height? {
  rules = paging else return Height { pages: 1, lines: 1 + heights.sum(height => height + 1) }
  pages = try plain_pages(rules, heights)
  top = 2 + heights[..rules.headings].sum(height => height + 1)
  Height { pages: pages.size, lines: pages.sum(page => top + page.size) }
}

// Layouts.

fn columns_of(rows: [List<Placed>]) -> Int { rows[0].last()?.end else panic("a row has cells") }

// Lists every choice of widths that fills the page and is wide enough for each number and
// character.
pub fn valid_widths(rows: [List<Placed>], page_width: Int) -> List<List<Int>> {
  columns = columns_of(rows)
  needs = rows.flat_map(row => row.map(cell => (cell, cell.least_width())))
  ways_to_share(page_width - "| ".size - " | ".size * (columns - 1) - " |".size, columns)
    .filter(widths => needs.all(((cell, least)) => least <= cell.width(widths)))
}

fn ways_to_share(total: Int, columns: Int) -> List<List<Int>> {
  if total < columns { return [] }
  if columns == 1 { return [[total]] }

  var ways = List<List<Int>>()
  for width in 1..total {
    for rest in ways_to_share(total - width, columns - 1) { ways.push([width] + rest) }
  }

  ways
}

pub fn row_heights(rows: [List<Placed>], widths: [Int]) -> List<Int> {
  rows.map(
    row => row.map(cell => Int(plain_wrap(cell.marked, cell.width(widths)).size)).max() else 0
  )
}

pub fn plain_height(rows: [List<Placed>], widths: [Int], paging: Paging?) -> Height? {
  plain_measure(paging, row_heights(rows, widths))
}

fn table_score(rows: [List<Placed>], widths: [Int]) -> Int {
  scores = rows.flat_map(row => row.map(cell => plain_score(cell.marked, cell.width(widths))))
  scores.min() else panic("a table has cells")
}

// The best layout has the least rank.
pub fn rank(
  rows: [List<Placed>],
  widths: [Int],
  shortest: Bool,
  paging: Paging?,
) -> (Int, Int, Int) {
  height = plain_height(rows, widths, paging) else panic("only valid widths are ranked")
  (if shortest { 0 } else { -table_score(rows, widths) }, height.pages, height.lines)
}

// Lists the valid widths that take no more pages or lines than the old module's, if those are
// valid.
pub fn allowed_widths(given: [List<Placed>], page_width: Int, paging: Paging?) -> List<List<Int>> {
  rows = trimmed(given)
  valid = valid_widths(given, page_width)
    .filter(widths => paging is none or plain_height(rows, widths, paging) is not none)
  old_widths = plain_old_widths(given, page_width)
  if not valid.has(old_widths) { return valid }

  most = plain_height(rows, old_widths, paging) else panic("they're valid")
  valid.filter(widths => {
    plain_height(rows, widths, paging) is some(height)
      and height.pages <= most.pages
      and height.lines <= most.lines
  })
}

pub fn plain_old_widths(given: [List<Placed>], page_width: Int) -> List<Int> {
  var longest = List.filled(columns_of(given), 1)
  for cell in given.flat_map(row => row.filter(cell => cell.end == cell.first + 1)) {
    for line in cell.text().split('\n') {
      longest[cell.first] = max(longest[cell.first], line.char_count())
    }
  }

  shared = page_width - 3 * columns_of(given) - 1
  var widths = longest.map(length => max(1, shared * length / longest.sum()))
  widest = longest.find_where(length => length == longest.max()) else panic("there's a column")
  widths[widest] += shared - widths.sum()
  widths
}

// The command drops the blanks at a cell's ends.
pub fn trimmed(rows: [List<Placed>]) -> List<List<Placed>> {
  rows.map(row => row.map(cell => Placed { ..cell, marked: cell.marked.trim() }))
}

// By itself, the old module counts every character as 1, and cuts between any two.
pub fn as_characters(rows: [List<Placed>]) -> List<List<Placed>> {
  rows.map(row => row.map(cell => {
    parts = cell.text().char_list().map(c => if c is ' ' | '\n' { "{c}" } else { "x~" })
    Placed { ..cell, marked: parts.join("") }
  }))
}

// Names the widest parts of the cells that these widths leave too narrow.
pub fn split_names(rows: [List<Placed>], widths: [Int]) -> List<Text> {
  var names = List<Text>()
  for row, cells in rows {
    for cell in cells {
      if cell.width(widths) < cell.least_width() { names.append(cell.widest_names(row)) }
    }
  }

  names
}
