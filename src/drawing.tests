import json
import unicode
import ./paging { Paging, paginate }
import ./samples { Sample, SmallPageWidth }

fn drawn(grid: Grid, layout: Layout, paging: Paging? = none) -> List<Text> {
  wrapped = wrapping.wrap_cells(wrapping.load(grid), grid, layout)
  pages = paginate(paging, row_heights(grid, wrapped)) else panic("the headings leave room")
  draw(grid, layout, wrapped, pages, is_numbered: paging is not none)
}

test "cells are padded, numbers go right, and rules meet the borders" {
  grid = Grid.read(
    `[[{"text": "Rent for May", "span": 3}], ["Flat 2", 950, "日本"], [{"text": 1950, "span": 2}, ""]]`
  )
  layout = Layout.checked(grid, 21, [0, 7, 14, 20]) else panic("these edges are valid")
  expect drawn(grid, layout).join("\n") == """
    +-------------------+
    | Rent for May      |
    +------+------+-----+
    | Flat |  950 | 日  |
    | 2    |      | 本  |
    +------+------+-----+
    |        1950 |     |
    +-------------+-----+
    """
}

test "a page has its number and the headings, and its rules meet only its own rows' borders" {
  grid = Grid.read(
    `[[{"text": "Rent", "span": 2}], ["May", "a\nb\nc\nd\ne"], [{"text": "Paid", "span": 2}]]`
  )
  layout = Layout.checked(grid, 13, [0, 6, 12]) else panic("these edges are valid")
  expect drawn(grid, layout, Paging { length: 8, headings: 1 }).join("\n") == """
      Page 1 of 3
    +-----------+
    | Rent      |
    +-----+-----+
    | May | a   |
    |     | b   |
    |     | c   |
    +-----+-----+
    \u{c}  Page 2 of 3
    +-----------+
    | Rent      |
    +-----+-----+
    |     | d   |
    |     | e   |
    +-----+-----+
    \u{c}  Page 3 of 3
    +-----------+
    | Rent      |
    +-----------+
    | Paid      |
    +-----------+
    """
}

test "a page's number is left out if it's too wide" {
  grid = Grid.read("[{"[1],".repeat(9)}[1]]")
  lines = drawn(grid, Layout.leftmost(grid, 12), Paging { length: 4, headings: 0 })
  expect lines[32] == "\u{c}Page 9 of 10" and lines[36] == "\u{c}            "
}

// Only one layout is drawn, so these tests can afford wider pages than the others.
const more_width = 20

test "every line is as wide as the page" (sample: Sample, small: SmallPageWidth) {
  page_width = small + each(0, more_width)
  grid = sample.grid()
  layout = Layout.leftmost(grid, page_width) catch _ { return }
  expect drawn(grid, layout).all(line => unicode.display_width(line) == page_width)
}

// Characters that join their neighbors, or whose width depends on them.
table Odd        | text: Str {
  letter         | "a"
  digit          | "1"
  space          | " "
  line_break     | "\n"
  accent         | "\u{301}"
  joiner         | "\u{200d}"
  as_emoji       | "\u{fe0f}"
  keycap         | "\u{20e3}"
  heart          | "❤"
  thumb          | "👍"
  skin_tone      | "🏽"
  flag_letter    | "\u{1f1ef}"
  number_sign    | "\u{600}"
  no_break_space | "\u{a0}"
}

test "odd characters don't push a border out of line" (
  odd: List<Odd>,
  any_text: Text,
  small: SmallPageWidth,
) {
  page_width = small + each(0, more_width)
  text = odd.map(character => character.text).join("") + each("", any_text)
  grid = Grid.read("[[{json.quote(text)}]]") catch _ { return }
  layout = Layout.leftmost(grid, page_width) catch _ { return }
  expect drawn(grid, layout).all(line => unicode.display_width(line) == page_width)
}

// The proofs add up the widths of pieces, and can't see whether a terminal joins two of them.
test "no run of three odd characters pushes a border out of line, however it's cut" {
  whole_words = each(false, true)
  first = each(Odd.all)
  rows = Odd.all.flat_map(second => Odd.all.map(third => {
    text = "{first.text}{second.text}{third.text}"
    "[{json.quote(text)}, {json.quote("x {text} {text}x")}]"
  }))

  grid = Grid.read("[{rows.join(",")}]", whole_words)
  var widths_drawn = 0
  for page_width in 9..=30 {
    layout = Layout.leftmost(grid, page_width) catch _ { continue }
    for line in drawn(grid, layout) { expect unicode.display_width(line) == page_width }
    widths_drawn += 1
  }

  expect widths_drawn >= 10
}
