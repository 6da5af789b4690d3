import unicode
import ./old_module { OldModule }
import ./samples {
  Sample, SmallPageWidth, crowded, crowded_with_numbers, crowded_with_oddities, grid_of, sectioned,
  short_pages, wide_rows,
}
import ./slow_model {
  Placed, allowed_widths, as_characters, keeping_titles, plain_height, plain_old_widths,
  plain_pages, plain_titles_left_behind, plain_wrap, rank, row_heights, split_names, trimmed,
  unmarked, valid_widths,
}

fn summary(source: Str, page_width: PageWidth, paging: Paging? = none) -> Text {
  Report.make(Grid.read(source), page_width, paging: paging).summary()
}

test "both heights are shown" {
  expect summary(`[["ab cd", "ef gh"]]`, 17) == "old: 3 lines, widths 5 5\nnew: 3 lines, widths 5 5"
}

test "a spanning cell doesn't count towards the old shares" {
  expect summary(`[["ab", "cd"], [{"text": "a long note", "span": 2}]]`, 15).lines()[0]
    == "old: 5 lines, widths 4 4"
}

test "an old layout that splits a number is shown, but isn't used even if it's shorter" {
  expect summary(`[[1250, "aa bb cc dd ee ff"]]`, 17).lines() == [
    `old: 6 lines, widths 1 9, but not valid: it splits "1250" (row 1, column 1)`,
    "new: 5 lines, widths 5 5",
  ]

  expect summary(`[[1250, "aaa bbb ccc d"]]`, 16).lines() == [
    `old: 4 lines, widths 2 7, but not valid: it splits "1250" (row 1, column 1)`,
    "new: 5 lines, widths 4 5",
  ]
}

test "the old module sees a cell's padding, as it would by itself" {
  expect summary(`[["1250      ", "aa bb cc dd ee ff"]]`, 20).lines()[0]
    == "old: 4 lines, widths 4 9"
}

test "an old layout that starves a column has no height" {
  expect summary(`[["a", "b", "c", "a rather long note", "a rather long note"]]`, 21).lines()[0]
    == "old: no height, widths 1 1 1 0 2, but not valid: it leaves column 4 no width"
}

test "old widths that miss the page aren't used" {
  OldModule.share_widths.answer_next(each([5, 6], [10], []))
  expect summary(`[["a", "b"]]`, 17)
    .contains("but not valid: it doesn't add up to the page\nnew: 3")
}

test "if the forecast is wrong, a valid old layout that's shorter still wins" {
  // The first cell is said to take one line at any width, so its column is traded away.
  OldModule.count_lines.answer_next(1)
  OldModule.count_lines.answer_next(1)
  expect summary(`[["aaa bbb ccc ddd eee fff", "g h i j k l m n o p"]]`, 29)
    == "old: 4 lines, widths 13 9\nnew: 4 lines, widths 13 9"
}

test "a search that gives up is owned up to on the new line" {
  grid = Grid.read(`[["ab cd", "ef gh"]]`)
  expect Report.make(grid, 17, effort: 0).summary().lines() == [
    "old: 3 lines, widths 5 5",
    "new: 3 lines, widths 5 5 (the best found, as there were too many to try)",
  ]
}

test "with pages, both heights give them" {
  expect summary(`[[1250, "aa bb cc dd ee ff"]]`, 17, Paging { length: 6, headings: 0 }).lines()
    == [
      `old: 10 lines on 2 pages, widths 1 9, but not valid: it splits "1250" (row 1, column 1)`,
      "new: 6 lines on 1 page, widths 5 5",
    ]
}

const jobs = `[["Job no", "Work"], [1, "Cleared a drain"]]`

test "an old layout whose headings leave no room has no height" {
  expect summary(jobs, 25, Paging { length: 6, headings: 1 }).lines() == [
    "old: no height, widths 5 13, but not valid: its headings leave no room for a row",
    "new: 12 lines on 2 pages, widths 9 9",
  ]
}

test "if the forecast is wrong, a valid old layout is printed rather than be refused" {
  // The first heading is said to take one line at any width, so its column is traded away.
  OldModule.count_lines.answer_next(1)
  OldModule.count_lines.answer_next(1)
  expect summary(`[["aaa bbb ccc ddd eee fff", ""], ["", "g h i j k l m n o p"]]`, 29, Paging {
    length: 8,
    headings: 1,
  }) == "old: 8 lines on 1 page, widths 13 9\nnew: 8 lines on 1 page, widths 13 9"
}

test "many headings that only just fit are given their widths, and with less it's sure that they can't" {
  names = List.filled_by(20, at => "\"{"h".repeat(1 + at % 5 * 3)}\"")
  grid = Grid.read("[[{names.join(",")}], [{List.filled(20, `"a b c d e f"`).join(",")}]]")
  paging = Paging { length: 6, headings: 1 }
  expect Report.make(grid, 201, effort: 20_000, paging: paging).chosen.layout.widths()
    == names.map(name => name.size - 2)
  expect Report.make(grid, 200, effort: 20_000, paging: paging) fails NoRoom { is_sure: true }
}

// The rest checks whole reports against the slow model.

fn height_words(rows: [List<Placed>], widths: [Int], paging: Paging?) -> Text {
  height = plain_height(rows, widths, paging) else return "no height"
  if paging is none { return "{height.lines} lines" }
  "{height.lines} lines on {height.pages} page{if height.pages == 1 { "" } else { "s" }}"
}

fn listed(widths: [Int]) -> Text { widths.map(width => "{width}").join(" ") }

// Reads the printed table back, and expects each cell's lines between its own borders.
fn expect_cells(lines: [Text], rows: [List<Placed>], widths: [Int]) {
  printed = lines.split_where(line => line.starts_with("+")).filter(row => not row.is_empty())
  expect printed.size == rows.size

  for at, row in rows {
    for position, cell in row {
      expected = plain_wrap(cell.marked, cell.width(widths)).map(line => unmarked(line))
      expect printed[at].size >= expected.size
      for depth, line in printed[at] {
        boxed = line.split('|').list()[position + 1]
        expect boxed.trim() == (expected.get(depth) else "")
        expect unicode.display_width(boxed) == cell.width(widths) + 2
      }
    }
  }
}

// Reads the printed pages back, and puts their rows together again as one table.
fn expect_table(
  lines: [Text],
  rows: [List<Placed>],
  page_width: Int,
  widths: [Int],
  paging: Paging?,
) {
  expect lines.all(line => unicode.display_width(line.trim_prefix("\u{c}")) == page_width)
  expect plain_height(rows, widths, paging)?.lines == lines.size
  rules = paging else return expect_cells(lines, rows, widths)

  expected = plain_pages(rules, row_heights(rows, widths)) else panic("it has a height")
  printed = lines.join("\n")
  pages = printed.split_text("\n\u{c}").map(text => text.lines())
  expect pages.size == expected.size

  top = pages[0].size - expected[0].size
  var joined = pages[0][1..top].map(line => "{line}"), latest = 0
  for at, page in pages {
    label = "Page {at + 1} of {pages.size}"
    expect page[0] == (if label.size <= page_width { label } else { "" }).pad_start(page_width)
    expect page.size <= rules.length

    // The rule under the headings also meets the borders of this page's first row.
    expect page[1..top - 1] == pages[0][1..top - 1] and page[top - 1].starts_with("+")
    expect page[top..].map(line => line.starts_with("+")) == expected[at].map(row => row is none)

    for depth, line in page[top..] {
      row = expected[at][depth] else continue
      if row != latest { joined.push("+") }
      joined.push(line)
      latest = row
    }
  }

  expect_cells(joined, rows, widths)
}

// The summary has a third line just when the printed pages leave titles behind.
fn expect_titles_counted(report: Report, rows: [List<Placed>], paging: Paging?) {
  heights = row_heights(rows, report.chosen.layout.widths())
  count = if paging is some(rules) { plain_titles_left_behind(rules, heights) } else { 0 }
  after_heights = report.summary().lines()[2..].map(line => "{line}")
  expect after_heights == if count == 0 { [] } else { ["titles left behind: {count}"] }
}

fn expect_right_report(
  sample: Sample,
  page_width: PageWidth,
  shortest: Bool,
  paging: Paging? = none,
) {
  fitting = valid_widths(sample.rows(), page_width)
  allowed = allowed_widths(sample.rows(), page_width, paging)
  rows = trimmed(sample.rows())
  report = Report.make(sample.grid(), page_width, shortest: shortest, paging: paging) catch e {
    match e {
      TooWide(_) => expect fitting.is_empty()
      NoRoom(refusal) => expect refusal.is_sure and allowed.is_empty() and not fitting.is_empty()
      else => fail e
    }

    return
  }

  widths = report.chosen.layout.widths()
  expect allowed.has(widths)
  expect_table(report.chosen.lines, rows, page_width, widths, paging)
  expect allowed.map(other => rank(rows, other, shortest, paging)).min()
    == rank(rows, widths, shortest, paging)

  expect_titles_counted(report, rows, paging)
  [old_summary, new_summary, ..] = report.summary().lines() else panic("a summary has both heights")
  expect new_summary == "new: {height_words(rows, widths, paging)}, widths {listed(widths)}"

  old_widths = plain_old_widths(sample.rows(), page_width)
  if allowed.has(old_widths) {
    expect old_summary
      == "old: {height_words(rows, old_widths, paging)}, widths {listed(old_widths)}"
  } else if fitting.has(old_widths) {
    expect old_summary
      == "old: no height, widths {listed(old_widths)}, but not valid: its headings leave no room for a row"
  } else {
    is_drawable = old_widths.all(width => width >= 1)
    height = if is_drawable {
      height_words(as_characters(sample.rows()), old_widths, paging)
    } else {
      "no height"
    }

    expect old_summary.starts_with("old: {height}, widths {listed(old_widths)}, but not valid: ")
    if is_drawable {
      expect split_names(rows, old_widths).any(name => old_summary.ends_with("it splits {name}"))
    }
  }
}

test "a report keeps every rule, and no allowed layout is better" (
  sample: Sample,
  page_width: SmallPageWidth,
  shortest: Bool,
) {
  expect_right_report(sample, page_width, shortest)
}

test "a report keeps every rule and can't be beaten where the columns compete" {
  (sample, page_width) = crowded(each(0..300))
  expect_right_report(sample, page_width, shortest: each(false, true))
}

test "a report keeps every rule and can't be beaten with numbers of many forms, and with words kept whole" {
  (sample, page_width) = crowded_with_numbers(each(0..150), whole_words: each(false, true))
  expect_right_report(sample, page_width, shortest: each(false, true))
}

test "a report keeps every rule and can't be beaten with wide spaces and very long words" {
  (sample, page_width) = crowded_with_oddities(each(0..100))
  expect_right_report(sample, page_width, shortest: false)
}

test "a report keeps every rule and can't be beaten on pages" (
  sample: Sample,
  page_width: SmallPageWidth,
  shortest: Bool,
  seed: u16,
) {
  expect_right_report(sample, page_width, shortest, short_pages(seed, sample.rows().size))
}

test "a report keeps every rule and can't be beaten on pages where the columns compete" {
  seed = each(0..400)
  (sample, page_width) = match seed % 4 {
    0 => crowded_with_numbers(seed, whole_words: seed % 8 == 0)
    1 => crowded_with_oddities(seed)
    else => crowded(seed)
  }

  expect_right_report(sample, page_width, each(false, true), short_pages(seed, sample.rows().size))
}

test "a report keeps every rule and can't be beaten where titles are kept" (
  sample: Sample,
  page_width: SmallPageWidth,
  shortest: Bool,
  seed: u16,
) {
  rows = sample.rows()
  expect_right_report(
    sample,
    page_width,
    shortest,
    keeping_titles(short_pages(seed, rows.size), rows),
  )
}

test "a report keeps every rule and can't be beaten where many titles are kept, or can't be" {
  (sample, page_width, paging) = sectioned(each(0..300))
  expect_right_report(sample, page_width, each(false, true), keeping_titles(paging, sample.rows()))
}

test "a table with no titles is printed the same whether or not they're kept" {
  seed = each(0..100)
  (sample, page_width) = crowded(seed)
  grid = sample.grid()
  paging = short_pages(seed, grid.rows)
  titles = grid.titles(paging.headings)
  if titles.has(true) { return }

  effort = each(80, search.usual_effort)
  report = Report.make(grid, page_width, effort, paging: paging) catch _ { return }
  other = Report.make(grid, page_width, effort, paging: Paging { ..paging, titles })
  expect other.chosen.lines == report.chosen.lines and other.summary() == report.summary()
}

// A test of tables that were nearly all refused would show little.
test "most crowded tables fit their pages, but not all" {
  whole_words = each(false, true)
  var fitting = 0
  for seed in 0..150 {
    (sample, page_width) = crowded_with_numbers(seed, whole_words)
    _ = Layout.leftmost(sample.grid(), page_width) catch _ { continue }
    fitting += 1
  }

  expect 75 < fitting < 150
}

test "wherever the search gives up, the table is right, and only the best goes without a doubt" {
  seed = each(0..130)
  (sample, page_width) = if seed < 100 { crowded(seed) } else { crowded_with_oddities(seed) }
  shortest = each(false, true)
  expect_right_wherever_it_gives_up(
    sample,
    page_width,
    shortest,
    each(none, some(short_pages(seed, sample.rows().size))),
  )
}

test "wherever the search gives up with titles kept, the table is right, and any doubt is shown" {
  (sample, page_width, paging) = sectioned(each(0..100))
  expect_right_wherever_it_gives_up(
    sample,
    page_width,
    each(false, true),
    keeping_titles(paging, sample.rows()),
  )
}

fn expect_right_wherever_it_gives_up(
  sample: Sample,
  page_width: PageWidth,
  shortest: Bool,
  paging: Paging?,
) {
  rows = trimmed(sample.rows())
  allowed = allowed_widths(sample.rows(), page_width, paging)
  best = allowed.map(widths => rank(rows, widths, shortest, paging)).min() else return

  for effort in [0, 20, 40, 80, 160] {
    report = Report.make(
      sample.grid(),
      page_width,
      effort,
      shortest,
      paging,
    ) catch NoRoom(refusal) {
      expect refusal.reason().contains("gave up")
        and not allowed.has(plain_old_widths(sample.rows(), page_width))
      continue
    }

    widths = report.chosen.layout.widths()
    expect allowed.has(widths)
    expect_table(report.chosen.lines, rows, page_width, widths, paging)
    expect_titles_counted(report, rows, paging)
    if rank(rows, widths, shortest, paging) != best {
      expect report.summary().contains("the best found")
    }
  }
}

// That the searches end, and at a valid layout, isn't proved.
test "a table of many columns is drawn rightly on the least page that fits it, and on wider ones" {
  set_time_limit(120s)
  rows = trimmed(wide_rows(each(0..100)))
  shortest = each(false, true)
  paging = each(none, some(Paging { length: 12, headings: 0 }))
  grid = grid_of(rows)
  var least: PageWidth = 1
  while (Layout.leftmost(grid, least).page_width catch _ { 0 }) != least { least += 1 }

  for page_width in [least, least + 1, least + 7, least + 30] {
    report = Report.make(grid, page_width, effort: 20_000, shortest: shortest, paging: paging)
    widths = report.chosen.layout.widths()
    expect rows.all(row => row.all(cell => cell.least_width() <= cell.width(widths)))
    expect_table(report.chosen.lines, rows, page_width, widths, paging)
  }
}
