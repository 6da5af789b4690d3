fn refusal(source: Str) -> Text {
  _ = Grid.read(source) catch e { return e.message }
  "accepted"
}

fn text_of(cell: Cell) -> Text { cell.content.pieces.map(piece => piece.text[..]).join("") }

test "cells are placed in their rows and columns" {
  grid = Grid.read(`[["a", {"text": "b c", "span": 2}], [1.50, null, {"text": -2e3}]]`)
  expect grid.rows == 2 and grid.columns == 3 and grid.row_starts == [0, 2, 5]
  expect grid.cells.map(cell => (cell.row, cell.first, cell.end, text_of(cell)))
    == [(0, 0, 1, "a"), (0, 1, 3, "b c"), (1, 0, 1, "1.50"), (1, 1, 2, ""), (1, 2, 3, "-2e3")]
}

test "a table that's empty or ragged is refused" {
  expect refusal("[]") == "the table has no cells"
  expect refusal("[[]]") == "the table has no cells"
  expect refusal("[[1, 2], [3]]") == "row 2 covers 1 column, but row 1 covers 2"
  expect refusal(`[[1], [{"text": "", "span": 2}]]`) == "row 2 covers 2 columns, but row 1 covers 1"
}

test "a bad cell is refused with its place" {
  expect refusal("[[1, true]]") == "row 1, column 2: expected text, a number or null"
  expect refusal(`[[{"span": 2}]]`) == "row 1, column 1: expected text, a number or null"
  expect refusal(`[[1], ["\u001b"]]`) == "row 2, column 1: U+001B can't be printed"
  expect refusal(`[[{"text": "", "span": 0}]]`)
    == `"[0][0].span": must be a whole number from 1 to 4294967295`
  expect refusal(`[[{"text": "", "spam": 2}]]`)
    == `"[0][0].*": isn't allowed here. Did you mean span?`
  expect refusal(`[1]`) == `"[0]": must be a list`
  expect refusal(`{}`) == "must be a list"
  expect refusal(`[["a"`) == "must be JSON, but ends too soon"
}

test "damaged input is read or refused, and never panics" (position: u16, new_byte: u8?) {
  var source = copy `[["a", {"text": "b c", "span": 2}], [1.50, null, "é"]]`.bytes
  at = Int(position) % source.size
  if new_byte is some(byte) { source[at] = byte } else { source.truncate(at) }

  grid = Grid.read(source) catch _ { return }
  expect grid.cells.sum(cell => cell.end - cell.first) == grid.rows * grid.columns
}

test "a title is one cell across several columns, and is neither a heading nor the last row" {
  across = `[{"text": "Block B", "span": 3}]`
  subtotal = `[{"text": "Subtotal", "span": 2}, 192]`
  grid = Grid.read("[{across}, {across}, [1, 2, 3], {subtotal}, {across}, {across}]")
  expect grid.titles(0) == [true, true, false, false, true, false]
  expect grid.titles(1) == [false, true, false, false, true, false]
  expect Grid.read("[[1], [2]]").titles(0) == [false, false]
}
