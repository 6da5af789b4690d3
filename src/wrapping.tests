import ./content { Content }
import ./old_module { OldModule }

// Wraps one cell with the real Python.
fn wrapped(text: Str, width: Int) -> List<Text> {
  grid = Grid.read(`[["` + text + `"]]`)
  wrap_cells(load(grid), grid, Layout.leftmost(grid, width + 4))[0].map(line => line.text)
}

test "the old wrapper fills lines, and keeps line breaks" {
  expect wrapped(`paid in full\n\nthanks`, 7) == ["paid in", "full", "", "thanks"]
  expect wrapped("", 1) == [""]
}

test "a long word is cut around its number" {
  expect wrapped("balance:1,250.00", 10) == ["balance", ":1,250.00"]
}

test "a wide character counts as two" { expect wrapped("日本語 ab", 5) == ["日本", "語 ab"] }

test "a character with no width takes none of a line" {
  expect wrapped("a\u{200b}b c", 4) == ["a\u{200b}b c"]
}

fn accepts(text: Str, lines: [Text], max_width: Int) -> Bool {
  checked_lines(Content(text).pieces, lines, max_width) is not none
}

test "lines that split a number, change the text or overflow are rejected" {
  expect accepts("due 1,250", ["due", "1,250"], 5) and accepts("due 1,250", ["du", "e", "1,250"], 5)

  lines: List<Text> = each(
    ["due 1", ",250"],
    ["due", "1,205"],
    ["due"],
    ["1,250"],
    ["1,250", "due"],
    ["due 1,250"],
    ["due", "1,250", "0"],
    [],
  )
  expect not accepts("due 1,250", lines, 5)
}

test "lines that run words or paragraphs together are rejected" {
  expect not accepts("1 2", ["12"], 5)
  expect not accepts("a\nb", ["a\nb"], 5) and not accepts("a\nb", ["a b"], 5)
  expect not accepts("", [], 5)
}

test "a wrong answer from Python is a failure" {
  grid = Grid.read("[[1250]]")
  OldModule.lines.answer_next(each([[["12", "50"]], []]))
  expect wrap_cells(load(grid), grid, Layout.leftmost(grid, 8)) fails BadWrapping {}
}
