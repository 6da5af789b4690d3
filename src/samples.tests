// Small generated tables, and a slow way to list their layouts, for the other modules' tests.
import json
import random
import ./grid { Grid }
import ./layout { PageWidth }

pub table Word | text: Str   | unsplit_width: Int {
  short        | "to"        | 1
  medium       | "paper"     | 1
  long         | "warehouse" | 1
  phrase       | "a b cd e"  | 1
  count        | "42"        | 2
  money        | "$1,250.75" | 9
  code         | "ref:0042"  | 5
  chinese      | "仓库"      | 2
  line_break   | "\n"        | 0
}

pub data Entry { words: List<Word>, is_joined_to_next: Bool }
type Columns = Int where 1 <= it <= 4
type Entries = List<Entry> where 1 <= it.size <= 16
pub data Sample { columns: Columns, entries: Entries }
pub data Placed { first: Int, end: Int, words: List<Word> }

// Returns a wordy table and a page that it barely fits. Generated samples are mostly too sparse for
// their columns to compete.
pub fn crowded(seed: Int) -> (Sample, PageWidth) {
  var rng = random.new(seed), entries = List<Entry>()
  columns = 3 + rng.below(2)
  for _ in 0..columns * (1 + rng.below(4)) {
    var words = List<Word>()
    for _ in 0..rng.below(5) { words.push(Word.all[rng.below(Word.all.size)]) }
    entries.push(Entry { words, is_joined_to_next: rng.below(4) == 0 })
  }

  (Sample { columns, entries }, 8 * columns + rng.below(14))
}

pub fn Placed.text(self) -> Text { @words.map(word => word.text).join(" ") }

// Deals the entries into rows. The last one spans whatever is left of its row.
pub fn Sample.rows(self) -> List<List<Placed>> {
  var rows = List<List<Placed>>(), first = 0, end = 0
  for at, entry in @entries {
    end = if at == @entries.size - 1 { @columns } else { end + 1 }
    if entry.is_joined_to_next and end < @columns { continue }

    if first == 0 { rows.push([]) }
    rows[rows.size - 1].push(Placed { first, end, words: entry.words.first_items(8) })
    end %= @columns
    first = end
  }

  rows
}

pub fn Sample.json(self) -> Text {
  rows = @rows().map(row => {
    cells =
      row.map(cell => "\{\"text\": {json.quote(cell.text())}, \"span\": {cell.end - cell.first}}")
    "[{cells.join(", ")}]"
  })

  "[{rows.join(", ")}]"
}

pub fn Sample.grid(self) -> Grid {
  Grid.read(@json()) catch e { panic("{e.message}") }
}

pub fn Placed.room(self, widths: [Int]) -> Int {
  widths[@first..@end].sum() + " | ".size * (@end - @first - 1)
}

// Lists every choice of widths that fills the page and has room for each number and character.
pub fn Sample.valid_widths(self, page: Int) -> List<List<Int>> {
  cells = @rows().flat_map(row => copy row)
  ways_to_share(page - "| ".size - " | ".size * (@columns - 1) - " |".size, @columns)
    .filter(widths => {
      cells.all(cell => cell.words.all(word => word.unsplit_width <= cell.room(widths)))
    })
}

fn ways_to_share(total: Int, columns: Int) -> List<List<Int>> {
  if total < columns { return [] }
  if columns == 1 { return [[total]] }

  var ways = List<List<Int>>()
  for width in 1..total {
    for rest in ways_to_share(total - width, columns - 1) { ways.push([width] + rest) }
  }

  ways
}
