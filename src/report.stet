// Chooses between the old layout and a new one, by the pages and lines that each really prints.
import ./choosing
import ./drawing
import ./forecast { Forecast }
import ./grid { Grid }
import ./layout {
  Layout, PageWidth, TooWide, are_valid_widths, edges_of, has_widths, is_valid,
  widths_and_edges_agree,
}
import ./left_behind { count_titles_left_behind, titles_left_behind }
import ./measuring { Height }
import ./old_layout { is_old_table }
import ./old_module { OldModule, Wrappers }
import ./page_rules { is_paginated, leaves_room }
import ./paging { Page, Paging, paginate }
import ./picture { Plan, every_line_fills_the_page, heights_of, picture, shows }
import ./search { Found }
import ./wrapping { Line, is_answer, is_wrapped }

pub data Drawn {
  layout: Layout,
  pages: List<Page>,
  lines: List<Text>,
  titles_left_behind: Int,
  wrapped: ProofOnly<List<List<Line>>>,
}

// An old layout whose only fault is that its headings leave no room.
pub data TallHeadings { layout: Layout, wrapped: ProofOnly<List<List<Line>>> }
pub type Baseline = valid(Drawn) | tall_headings(TallHeadings) | invalid(old_layout.Invalid)

pub type Report {
  pub readonly chosen: Drawn,
  pub readonly baseline: Baseline,
  pub readonly is_paged: Bool,
  is_sure: Bool,
}
  // The chosen table never takes more lines or more pages than a valid old one.
  claim if @baseline is :valid(drawn) { @chosen.lines.size <= drawn.lines.size }
  claim if @baseline is :valid(drawn) { @chosen.pages.size <= drawn.pages.size }

// No layout was found whose headings leave room for a row. `is_sure` is false if the search gave
// up.
pub data NoRoom { is_sure: Bool }

pub fn NoRoom.reason(self) -> Text {
  tried = if @is_sure {
    "at any widths"
  } else {
    "at any widths that were tried before the search gave up"
  }

  "the headings leave no room on a page for a line of a row and its rule, {tried}"
}

spec fn plan_of(grid: Grid, paging: Paging?, drawn: Drawn) -> Plan {
  Plan {
    grid,
    page_width: drawn.layout.page_width,
    edges: drawn.layout.edges,
    wrapped: drawn.wrapped,
    pages: drawn.pages,
    is_numbered: paging is not none,
  }
}

// The lines show all of this grid's text in a valid layout, on pages that are filled by the rules,
// and each is as wide as the page. The titles left behind are counted on those same pages.
pub spec fn is_table(grid: Grid, page_width: Int, paging: Paging?, drawn: Drawn) -> Bool {
  inks = picture(plan_of(grid, paging, drawn))
  drawn.layout.page_width == page_width
    and is_valid(grid, page_width, drawn.layout.edges)
    and is_wrapped(grid, drawn.layout.edges, drawn.wrapped)
    and is_paginated(paging, heights_of(grid, drawn.wrapped), drawn.pages)
    and drawn.titles_left_behind
      == titles_left_behind(paging, heights_of(grid, drawn.wrapped), drawn.pages)
    and shows(drawn.lines, inks)
    and every ink in inks { ink.width == page_width }
}

// The baseline has these widths, and is valid exactly when they are and its headings leave room.
pub spec fn is_baseline(
  grid: Grid,
  page_width: Int,
  paging: Paging?,
  widths: [Int],
  baseline: Baseline,
) -> Bool {
  match baseline {
    :valid(drawn) => are_valid_widths(grid, page_width, widths)
      and is_table(grid, page_width, paging, drawn)
      and has_widths(drawn.layout.edges, widths)
    :tall_headings(tall) => are_valid_widths(grid, page_width, widths)
      and is_wrapped(grid, tall.layout.edges, tall.wrapped)
      and not leaves_room(paging, heights_of(grid, tall.wrapped))
      and has_widths(tall.layout.edges, widths)
    :invalid(fault) => not are_valid_widths(grid, page_width, widths) and fault.widths == widths
  }
}

pub fn Report.make(
  grid: Grid,
  page_width: PageWidth,
  effort: Int = search.usual_effort,
  shortest: Bool = false,
  paging: Paging? = none,
) -> Report {
  require if paging is some(rules) { rules.headings < grid.rows }
  claim if succeeds { is_table(grid, page_width, paging, result.chosen) }
  claim if succeeds { result.is_paged == (paging is not none) }

  // The baseline is the old module's one answer for this table and page.
  claim OldModule.share_widths.calls.size <= 1
  claim if succeeds {
    any OldModule.share_widths(rows, asked) returned widths {
      is_old_table(grid, rows)
        and asked == page_width
        and is_baseline(grid, page_width, paging, widths, result.baseline)
    }
  }

  // Its height isn't made up: its cells' lines are the wrapper's own, at the old widths.
  claim if succeeds and result.baseline is :valid(drawn) {
    any OldModule.lines(_, cell_widths) returned answers {
      is_answer(grid, drawn.layout.edges, drawn.wrapped, cell_widths, answers)
    }
  }

  claim if succeeds and result.baseline is :tall_headings(tall) {
    any OldModule.lines(_, cell_widths) returned answers {
      is_answer(grid, tall.layout.edges, tall.wrapped, cell_widths, answers)
    }
  }

  claim if fails NoRoom(_) { paging is not none }
  claim if fails TooWide(_) {
    every other: List<Int> { not is_valid(grid, page_width, other) }
  }

  leftmost = Layout.leftmost(grid, page_width)
  wrappers = wrapping.load(grid)
  baseline = judge(wrappers, grid, page_width, paging, old_layout.shared_widths(grid, page_width))
  forecast = Forecast.learn(wrappers, grid, page_width, paging)

  old_edges = if baseline is :valid(drawn) { some(drawn.layout.edges) } else { none }
  Found { edges, is_sure } = choosing.choose(forecast, leftmost.edges, old_edges, effort, shortest)
  layout = Layout.checked(grid, page_width, edges) else panic("a search only visits valid layouts")

  // The forecast only guides the search. What decides is the pages and lines that were drawn.
  proposed = draw(grid, layout, paging, wrapping.wrap_cells(wrappers, grid, layout))
  is_paged = paging is not none
  if baseline is :valid(drawn) {
    is_allowed = proposed is some(other) and other.height().is_within(drawn.height())
    if not is_allowed { return Report { chosen: drawn, baseline, is_paged, is_sure } }
  }

  chosen = proposed else fail NoRoom { is_sure }
  Report { chosen, baseline, is_paged, is_sure }
}

fn judge(
  wrappers: Wrappers,
  grid: Grid,
  page_width: PageWidth,
  paging: Paging?,
  widths: [Int],
) -> Baseline {
  // A valid old layout is never passed off as an invalid one.
  claim if succeeds { is_baseline(grid, page_width, paging, widths, result) }

  edges = edges_of(widths)
  proof widths_and_edges_agree(grid, page_width, edges, widths)
  layout = Layout.checked(grid, page_width, edges)
    else return :invalid(old_layout.explain_invalid(grid, page_width, paging, widths))

  wrapped = wrapping.wrap_cells(wrappers, grid, layout)
  drawn = draw(grid, layout, paging, wrapped)
    else return :tall_headings(TallHeadings { layout, wrapped: proof_only(wrapped) })

  :valid(drawn)
}

// Returns none if the headings leave no room.
fn draw(grid: Grid, layout: Layout, paging: Paging?, wrapped: [List<Line>]) -> Drawn? {
  proved require is_valid(grid, layout.page_width, layout.edges),
    is_wrapped(grid, layout.edges, wrapped)
  claim (result is not none) == leaves_room(paging, heights_of(grid, wrapped))
  claim if result is some(drawn) {
    drawn.layout == layout
      and drawn.wrapped == wrapped
      and is_table(grid, layout.page_width, paging, drawn)
  }

  heights = drawing.row_heights(grid, wrapped)
  pages = try paginate(paging, heights)
  lines = drawing.draw(grid, layout, wrapped, pages, is_numbered: paging is not none)
  left_behind = count_titles_left_behind(paging, heights, pages)
  drawn = Drawn {
    layout,
    pages,
    lines,
    titles_left_behind: left_behind,
    wrapped: proof_only(wrapped),
  }

  proof every_line_fills_the_page(plan_of(grid, paging, drawn))
  drawn
}

fn Drawn.height(self) -> Height { Height { pages: @pages.size, lines: @lines.size } }

// The words for what was drawn.
spec fn counted(drawn: Drawn, is_paged: Bool) -> Text {
  if not is_paged { return "{drawn.lines.size} lines" }
  if drawn.pages.size == 1 { return "{drawn.lines.size} lines on 1 page" }
  "{drawn.lines.size} lines on {drawn.pages.size} pages"
}

// Gives both heights, on a line each, and then counts any titles that were left behind.
pub fn Report.summary(self) -> Text {
  claim if @baseline is :valid(drawn) { result.starts_with("old: {counted(drawn, @is_paged)},") }
  claim if @chosen.titles_left_behind == 0 {
    result.ends_with("\n{@chosen_summary()}")
  } else {
    result.ends_with("\n{@chosen_summary()}\ntitles left behind: {@chosen.titles_left_behind}")
  }

  before = match @baseline {
    :valid(drawn) => @describe(drawn.height(), drawn.layout.widths())
    :tall_headings(tall) =>
      "{@describe(none, tall.layout.widths())}, but not valid: its headings leave no room for a row"
    :invalid(fault) => "{@describe(fault.height, fault.widths)}, but not valid: {fault.reason}"
  }

  count = @chosen.titles_left_behind
  warning = if count == 0 { "" } else { "\ntitles left behind: {count}" }
  "old: {before}\n{@chosen_summary()}{warning}"
}

fn Report.chosen_summary(self) -> Text {
  claim result.starts_with("new: {counted(@chosen, @is_paged)},")

  doubt = if @is_sure { "" } else { " (the best found, as there were too many to try)" }
  "new: {@describe(@chosen.height(), @chosen.layout.widths())}{doubt}"
}

fn Report.describe(self, height: Height?, widths: [Int]) -> Text {
  amount = match height {
    none => "no height"
    some(Height { lines, .. }) if not @is_paged => "{lines} lines"
    some(Height { lines, pages: 1 }) => "{lines} lines on 1 page"
    some(Height { lines, pages }) => "{lines} lines on {pages} pages"
  }

  "{amount}, widths {widths.map(width => "{width}").join(" ")}"
}
