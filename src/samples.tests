// Small generated tables and pages, for the other modules' tests.
import json
import random
import ./forecast { Forecast }
import ./grid { Grid }
import ./layout { PageWidth }
import ./paging { Paging }
import ./slow_model { Placed }
import ./wrapping

// Text is marked for the slow model, as `Placed` describes.
pub table Phrase | marked: Str {
  short          | "t~o"
  medium         | "p~a~p~e~r"
  long           | "w~a~r~e~h~o~u~s~e"
  phrase         | "a b c~d e"
  count          | "42"
  money          | "$1,250.75"
  code           | "o~r~d~e~r~:0042"
  chinese        | "仓~库"
  line_break     | "\n"
  padding        | "   "
}

// Any lead, digits and tail together make one number, which may be inside a longer word. They're
// marked as they would be in a word with many letters, and `letters` is the width of their own.
pub table Lead  | marked: Str | letters: Int {
  no_lead       | ""          | 0
  minus         | "-"         | 0
  point         | "."         | 0
  bracket       | "(€"        | 0
  dollars       | "-HK$"      | 2
  rupees        | "Rs."       | 2
  soles         | "-~S~/"     | 1
  roubles       | "-~р~у~б~." | 3
  hex           | "0x"        | 1
  reference     | "INV-"      | 3
  label         | "n~o~#"     | 2
  chinese_label | "计~"       | 2
}

pub table Digits | marked: Str {
  one            | "7"
  two            | "60"
  grouped        | "1,024"
  spaced         | "1_024"
  thinly_grouped | "1\u{202f}024"
  arabic         | "١٢"
  wide           | "１２"
}

pub table Tail  | marked: Str    | letters: Int {
  no_tail       | ""             | 0
  fraction      | ".5"           | 0
  percent       | "%"            | 0
  half          | "½"            | 0
  unit          | "kg"           | 2
  rate          | "/~k~g"        | 2
  time          | ":30"          | 0
  exponent      | "e-3"          | 1
  bare_exponent | ".e+3"         | 1
  fortran       | ".D-3"         | 1
  month         | "-June-7"      | 4
  myriads       | "万500"        | 2
  yen           | "~円"          | 2
  euros         | "\u{a0}~E~U~R" | 3
  bedrooms      | "-~b~e~d"      | 3
}

// `Sample.rows` marks the wide spaces, since a line may break at one even if words are kept whole.
pub table Oddity | marked: Str {
  names          | "A~n~n\u{3000}B~r~o~w~n"
  japanese       | "田~中\u{3000}\u{3000}太~郎\u{3000}4200"
  widest_word    | "i~n~t~e~r~n~a~t~i~o~n~a~l~i~z~a~t~i~o~n"
  link           | "w~w~w~.~e~x~a~m~p~l~e~.~c~o~m~/~r~o~o~f~s"
}

pub type Word = phrase(Phrase) | number(Lead, Digits, Tail) | oddity(Oddity)

fn Word.marked(self) -> Text {
  match self {
    :phrase(listed) => listed.marked
    :oddity(listed) => listed.marked
    // The 0 is an earlier digit in the first group's word.
    :number(:hex, :spaced, tail) => "0x1 {marked_number(:no_lead, "024", tail)}"
    :number(lead, digits, tail) => marked_number(lead, digits.marked, tail)
  }
}

// With letters at most 4 wide, the whole word is the number, unless it's like 2-bed.
fn marked_number(lead: Lead, digits: Str, tail: Tail) -> Text {
  marked = "{lead.marked}{digits}{tail.marked}"
  if lead.letters + tail.letters <= 4 and tail is not :bedrooms {
    marked.replace("~", "")
  } else {
    marked
  }
}

pub data Entry { words: List<Word>, is_joined_to_next: Bool }
type Columns = Int where 1 <= it <= 4
type Entries = List<Entry> where 1 <= it.size <= 16
pub data Sample { columns: Columns, entries: Entries, whole_words: Bool }

// These run from the narrowest page that fits a table, and are few enough to try every layout on.
pub type SmallPageWidth = Int where 5 <= it <= 40

// Returns a wordy table and a page width that it barely fits. Generated samples are mostly too
// sparse for their columns to compete.
pub fn crowded(seed: Int) -> (Sample, PageWidth) {
  var rng = random.new(seed), entries = List<Entry>()
  columns = 3 + rng.below(2)
  for _ in 0..columns * (1 + rng.below(4)) {
    var words = List<Word>()
    for _ in 0..rng.below(5) { words.push(:phrase(Phrase.all[rng.below(Phrase.all.size)])) }
    entries.push(Entry { words, is_joined_to_next: rng.below(4) == 0 })
  }

  (Sample { columns, entries, whole_words: false }, 8 * columns + rng.below(14))
}

// Returns a crowded table with a number added to about half of its cells, and a page width to suit
// it.
pub fn crowded_with_numbers(seed: Int, whole_words: Bool) -> (Sample, PageWidth) {
  (wordy, page_width) = crowded(seed)
  var sample = Sample { ..wordy, whole_words }, rng = random.new(-1 - seed)
  sample.entries = sample.entries.map(entry => {
    number = Word.number(
      Lead.all[rng.below(Lead.all.size)],
      Digits.all[rng.below(Digits.all.size)],
      Tail.all[rng.below(Tail.all.size)],
    )

    var words = copy entry.words
    if rng.below(2) == 0 { words.insert(rng.below(words.size + 1), number) }
    Entry { ..entry, words }
  })

  (sample, page_width + if whole_words { 10 } else { 4 })
}

// Returns a crowded table with wide spaces or a very long word in some cells, and a page width to
// suit it.
pub fn crowded_with_oddities(seed: Int) -> (Sample, PageWidth) {
  (wordy, page_width) = crowded(seed)
  var rng = random.new(-1 - seed)
  entries = wordy.entries.map(entry => {
    var words = copy entry.words
    if rng.below(3) == 0 { words.push(:oddity(Oddity.all[rng.below(Oddity.all.size)])) }
    Entry { ..entry, words }
  })

  (Sample { ..wordy, entries }, page_width + rng.below(8))
}

// Deals the entries into rows. The last one spans whatever is left of its row.
pub fn Sample.rows(self) -> List<List<Placed>> {
  var rows = List<List<Placed>>(), first = 0, end = 0
  for at, entry in @entries {
    end = if at == @entries.size - 1 { @columns } else { end + 1 }
    if entry.is_joined_to_next and end < @columns { continue }

    if first == 0 { rows.push([]) }
    marked = entry.words.first_items(8).map(word => word.marked()).join(" ")
    kept = if @whole_words { marked.replace("~", "") } else { marked }
    rows[rows.size - 1].push(Placed { first, end, marked: kept.replace("\u{3000}", "~\u{3000}~") })

    end %= @columns
    first = end
  }

  rows
}

pub fn grid_of(rows: [List<Placed>], whole_words: Bool = false) -> Grid {
  lists = rows.map(row => {
    cells =
      row.map(cell => "\{\"text\": {json.quote(cell.text())}, \"span\": {cell.end - cell.first}}")
    "[{cells.join(", ")}]"
  })

  Grid.read("[{lists.join(", ")}]", whole_words) catch e { panic("{e.message}") }
}

pub fn Sample.grid(self) -> Grid { grid_of(@rows(), @whole_words) }

// Learns the forecast from the real wrapper.
pub fn forecast_of(grid: Grid, page_width: PageWidth, paging: Paging? = none) -> Forecast {
  Forecast.learn(wrapping.load(grid), grid, page_width, paging)
}

// Returns rows with too many columns to try all their layouts, and spans that overlap.
pub fn wide_rows(seed: Int) -> List<List<Placed>> {
  var rng = random.new(seed)
  columns = 5 + rng.below(6)
  List.filled_by(2 + rng.below(5), _ => {
    var row = List<Placed>(), first = 0
    while first < columns {
      end = min(columns, first + if rng.below(3) == 0 { 2 + rng.below(4) } else { 1 })
      words = List.filled_by(rng.below(6), _ => Phrase.all[rng.below(Phrase.all.size)].marked)
      row.push(Placed { first, end, marked: words.join(" ") })
      first = end
    }

    row
  })
}

// Returns pages that are short enough for rows to be divided, and often for headings to fill them.
pub fn short_pages(seed: Int, rows: Int) -> Paging {
  var rng = random.new(1_000_000 + seed)
  headings = rng.below(min(rows, 4))
  Paging { length: 4 + 2 * headings + rng.below(6 + 3 * headings), headings }
}

// Returns a table with titles among its rows, a page width that it's crowded at, and pages so short
// that some titles only just fit with their rows, or don't. The titles aren't kept yet.
pub fn sectioned(seed: Int) -> (Sample, PageWidth, Paging) {
  var rng = random.new(seed), entries = List<Entry>()
  columns = if rng.below(3) == 0 { 3 } else { 2 }
  rows = 16 / columns
  for _ in 0..rows {
    is_joined_to_next = rng.below(3) == 0
    for _ in 0..columns {
      words = List.filled_by(rng.below(5), _ => Word.phrase(Phrase.all[rng.below(Phrase.all.size)]))
      entries.push(Entry { words, is_joined_to_next })
    }
  }

  headings = rng.below(2)
  paging = Paging { length: 6 + 3 * headings + rng.below(10), headings }
  (Sample { columns, entries, whole_words: false }, 11 * columns + rng.below(10), paging)
}

pub type RowHeight = Int where 1 <= it <= 12
pub type RowHeights = List<RowHeight> where 1 <= it.size <= 12

// Makes a title of each row whose bit is set, if it can be one.
pub fn titles_from(bits: u16, headings: Size, rows: Size) -> List<Bool> {
  List.filled_by(rows, row => headings <= row < rows - 1 and ((bits >> row) & 1) == 1)
}

// Lists no titles, and then those of the rows whose bits are set.
pub fn titles_to_try(bits: u16, headings: Size, rows: Size) -> List<List<Bool>?> {
  [none, titles_from(bits, headings, rows)]
}

// Lists short pages with each number of headings, both with and without titles.
pub fn pagings_to_try(bits: u16, rows: Size) -> List<Paging> {
  var pagings = List<Paging>()
  for length in 4..20 {
    for headings in 0..rows {
      for titles in titles_to_try(bits, headings, rows) {
        pagings.push(Paging { length, headings, titles })
      }
    }
  }

  pagings
}
