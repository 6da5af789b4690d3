// The table to print, and how it's read from JSON.
import json
import ./content { Content }

// A cell covers the columns from `first` up to `end`, counting from 0. `given` is its text as it
// was in the input, before its blanks were tidied.
pub data Cell { row: Size, first: Size, end: Size, given: Text, content: Content } where first < end

// Names the piece that needs the most width, in a cell that isn't empty.
pub fn Cell.describe_widest(self) -> Text {
  widest = @content.pieces.max_by(piece => piece.width) else panic("the cell isn't empty")
  "\"{widest.text}\" ({place(@row, @first)})"
}

fn place(row: Int, column: Int) -> Text { "row {row + 1}, column {column + 1}" }

// The cells lie side by side, and cover each of the columns once.
pub spec fn covers(cells: [Cell], columns: Int) -> Bool {
  if cells.size == 0 { return columns == 0 }

  cells[0].first == 0
    and cells[cells.size - 1].end == columns
    and every at in 1..cells.size { cells[at].first == cells[at - 1].end }
}

// Each row starts where the one above ended, and covers the columns.
pub spec fn is_in_rows(cells: [Cell], starts: [Size], columns: Int) -> Bool {
  starts.size >= 1
    and starts[0] == 0
    and starts[starts.size - 1] == cells.size
    and every row in 0..starts.size - 1 {
      starts[row] <= starts[row + 1] <= cells.size
        and covers(cells[starts[row]..starts[row + 1]], columns)
    }
}

// The cells are in reading order.
pub type Grid {
  pub readonly rows: Size,
  pub readonly columns: Size,
  pub readonly cells: List<Cell>,
  // Where each row starts among the cells, and then where the last one ends.
  pub readonly row_starts: List<Size>,
}
  claim @row_starts.size == @rows + 1 and is_in_rows(@cells, @row_starts, @columns)
  claim @columns >= 1
  claim every cell in @cells { cell.end <= @columns }

// The row past the last has no cells.
pub fn Grid.row(self, row: Size) -> [Cell] {
  if row == @rows { @cells[..0] } else { @cells[@row_starts[row]..@row_starts[row + 1]] }
}

// A title is one cell across two or more columns, below the headings and above the last row.
pub spec fn is_title_row(grid: Grid, headings: Size, row: Int) -> Bool {
  headings <= row < grid.rows - 1
    and grid.columns >= 2
    and grid.row_starts[row + 1] == grid.row_starts[row] + 1
}

// Says of each row whether it's a title.
pub fn Grid.titles(self, headings: Size) -> List<Bool> {
  claim result.size == @rows
    and every row, is_title in result { is_title == is_title_row(self, headings, row) }

  List.filled_by(@rows, row => headings <= row < @rows - 1 and @columns > 1 and @row(row).size == 1)
}

pub data BadTable { message: Text }

// A table is a list of rows, each of which is a list of cells.
pub fn Grid.read(source: [u8], whole_words: Bool = false) -> Grid {
  read_rows(json.parse(source).root(), whole_words) catch json.Error(e) {
    fail BadTable { message: "{e}" }
  }
}

fn read_rows(root: json.Node, whole_words: Bool) -> Grid {
  var cells = List<Cell>(), row_starts: List<Size> = [0], rows: Size = 0, columns: Size = 0
  for entries in root.items() {
    row = read_row(entries, rows, whole_words)
    covered = row.last()?.end else 0
    if rows == 0 { columns = covered }
    if covered != columns {
      fail BadTable {
        message: "row {rows + 1} covers {covered.with_noun("column", "columns")}, but row 1 covers {columns}",
      }
    }

    cells.append(row)
    row_starts.push(cells.size)
    rows += 1
  }

  if columns == 0 { fail BadTable { message: "the table has no cells" } }
  Grid { rows, columns, cells, row_starts }
}

fn read_row(entries: json.Node, row: Size, whole_words: Bool) -> List<Cell> {
  claim if succeeds { covers(result, result.last()?.end else 0) }
  claim if succeeds {
    every cell in result { cell.end <= result[result.size - 1].end }
  }

  var cells = List<Cell>(), covered: Size = 0
  for entry in entries.items() {
    invariant covers(cells, covered)

    cell = read_cell(entry, row, covered, whole_words)
    covered = cell.end
    cells.push(cell)
  }

  cells
}

// A cell is a value, or {"text": VALUE, "span": COLUMNS}.
fn read_cell(entry: json.Node, row: Size, first: Size, whole_words: Bool) -> Cell {
  claim if succeeds { result.first == first and result.end > first }

  is_object = entry.value() is :object(_)
  if is_object { entry.deny_unknown_names(["text", "span"]) }
  span = if is_object { entry.at("span").opt_int(1, u32.max_value()) else 1 } else { 1 }
  end = Size.of(first + span) else fail BadTable { message: "row {row + 1} has too many columns" }

  value = if is_object { entry.at("text") } else { entry }
  text = match value.value() {
    // A number is kept as it's written, so that 1.50 doesn't become 1.5.
    :text(written) | :number(written) => written
    :null => ""
    :missing | :bool(_) | :list(_) | :object(_) | :raw => {
      fail BadTable { message: "{place(row, first)}: expected text, a number or null" }
    }
  }

  content = Content(text, whole_words) catch e {
    code = Int(e.character).hex(4).upper_ascii()
    fail BadTable { message: "{place(row, first)}: U+{code} can't be printed" }
  }

  Cell { row, first, end, given: text, content }
}
