// The calls to the old Python module, legacy/report_table.py. old_module.py answers the port.

// A cell's text as the pieces that mustn't be cut, and the printed width of each.
pub data Divided { pieces: List<Text>, widths: List<Int> }

// The old wrapper, loaded with the text of a table's cells, so that the text is sent only once.
pub foreign type Wrappers

pub port OldModule {
  // Returns a width for each column, in proportion to its longest entry. It may be 0 or less.
  share_widths(rows: [List<Text>], page_width: Int) readonly -> List<Int>

  // Counts each text's lines as the old module would by itself, cutting numbers like any word.
  count_plain_lines(texts: [Text], widths: [Int]) readonly -> List<Size>

  Wrappers.open(cells: [Divided]) -> Wrappers

  Wrappers.count_lines(self, cell: Size, width: Int) readonly -> Size

  // Returns the lines of every cell, given a width for each.
  Wrappers.lines(self, widths: [Int]) readonly -> List<List<Text>>
}
