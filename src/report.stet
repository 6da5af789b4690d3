// Chooses between the old layout and a new one, by the lines that each really prints.
import ./choosing
import ./drawing
import ./grid { Grid }
import ./layout {
  Layout, PageWidth, TooWide, are_valid_widths, edges_of, has_widths, is_valid,
  widths_and_edges_agree,
}
import ./model { Model }
import ./old_layout { is_old_table }
import ./old_module { OldModule, Wrappers }
import ./paging { Page, is_paginated, paginate }
import ./picture { Plan, every_line_fills_the_page, heights_of, picture, shows }
import ./search { Found }
import ./wrapping { Line, is_answer, is_wrapped }

pub data Drawn {
  layout: Layout,
  pages: List<Page>,
  lines: List<Text>,
  wrapped: ProofOnly<List<List<Line>>>,
}

pub type Baseline = valid(Drawn) | invalid(old_layout.Invalid)

pub type Report { pub readonly chosen: Drawn, pub readonly baseline: Baseline, is_sure: Bool }
  // The chosen table is never taller than a valid old one.
  claim if @baseline is :valid(drawn) { @chosen.lines.size <= drawn.lines.size }

spec fn plan_of(grid: Grid, drawn: Drawn) -> Plan {
  Plan {
    grid,
    page: drawn.layout.page,
    edges: drawn.layout.edges,
    wrapped: drawn.wrapped,
    pages: drawn.pages,
    is_numbered: false,
  }
}

// The lines show all of this grid's text in a valid layout, and each is as wide as the page.
pub spec fn is_table(grid: Grid, page: Int, drawn: Drawn) -> Bool {
  inks = picture(plan_of(grid, drawn))
  drawn.layout.page == page
    and is_valid(grid, page, drawn.layout.edges)
    and is_wrapped(grid, drawn.layout.edges, drawn.wrapped)
    and is_paginated(none, heights_of(grid, drawn.wrapped), drawn.pages)
    and shows(drawn.lines, inks)
    and every ink in inks { ink.width == page }
}

// The baseline has these widths, and is valid exactly when they are.
pub spec fn is_baseline(grid: Grid, page: Int, widths: [Int], baseline: Baseline) -> Bool {
  match baseline {
    :valid(drawn) => are_valid_widths(grid, page, widths)
      and is_table(grid, page, drawn)
      and has_widths(drawn.layout.edges, widths)
    :invalid(fault) => not are_valid_widths(grid, page, widths) and fault.widths == widths
  }
}

pub fn Report.make(
  grid: Grid,
  page: PageWidth,
  effort: Int = search.usual_effort,
  shortest: Bool = false,
) -> Report {
  claim if succeeds { is_table(grid, page, result.chosen) }

  // The baseline is the old module's one answer for this table and page.
  claim OldModule.share_widths.calls.size <= 1
  claim if succeeds {
    any OldModule.share_widths(rows, asked) returned widths {
      is_old_table(grid, rows)
        and asked == page
        and is_baseline(grid, page, widths, result.baseline)
    }
  }

  // Its height isn't made up: its cells' lines are the wrapper's own, at the old widths.
  claim if succeeds and result.baseline is :valid(drawn) {
    any OldModule.lines(_, rooms) returned answers {
      is_answer(grid, drawn.layout.edges, drawn.wrapped, rooms, answers)
    }
  }

  claim if fails TooWide(_) {
    every other: List<Int> { not is_valid(grid, page, other) }
  }

  leftmost = Layout.leftmost(grid, page)
  wrappers = wrapping.load(grid)
  baseline = judge(wrappers, grid, page, old_layout.shared_widths(grid, page))
  model = Model.learn(wrappers, grid, page)

  old_edges = if baseline is :valid(drawn) { some(drawn.layout.edges) } else { none }
  Found { edges, is_sure } = choosing.choose(model, leftmost.edges, old_edges, effort, shortest)
  layout = Layout.checked(grid, page, edges) else panic("a search only visits valid layouts")

  // The model only guides the search. What decides is the number of lines that were drawn.
  proposed = draw(wrappers, grid, layout)
  if baseline is :valid(drawn) and drawn.lines.size < proposed.lines.size {
    return Report { chosen: drawn, baseline, is_sure }
  }

  Report { chosen: proposed, baseline, is_sure }
}

fn judge(wrappers: Wrappers, grid: Grid, page: PageWidth, widths: [Int]) -> Baseline {
  // A valid old layout is never passed off as an invalid one.
  claim if succeeds { is_baseline(grid, page, widths, result) }

  edges = edges_of(widths)
  proof widths_and_edges_agree(grid, page, edges, widths)
  layout = Layout.checked(grid, page, edges)
    else return :invalid(old_layout.explain_invalid(grid, page, widths))

  :valid(draw(wrappers, grid, layout))
}

fn draw(wrappers: Wrappers, grid: Grid, layout: Layout) -> Drawn {
  proved require is_valid(grid, layout.page, layout.edges)
  claim if succeeds {
    result.layout == layout and is_table(grid, layout.page, result)
  }

  wrapped = wrapping.wrap_cells(wrappers, grid, layout)
  pages = paginate(none, drawing.row_heights(grid, wrapped)) else panic("there are no headings")
  lines = drawing.draw(grid, layout, wrapped, pages, is_numbered: false)
  drawn = Drawn { layout, pages, lines, wrapped: proof_only(wrapped) }
  proof every_line_fills_the_page(plan_of(grid, drawn))
  drawn
}

// Gives both heights, on a line each.
pub fn Report.summary(self) -> Text {
  claim if @baseline is :valid(drawn) { result.starts_with("old: {drawn.lines.size} lines") }
  claim result.ends_with("\n{@new_line()}")

  before = match @baseline {
    :valid(drawn) => describe(drawn.lines.size, drawn.layout.widths())
    :invalid(fault) => "{describe(fault.height, fault.widths)}, but not valid: {fault.reason}"
  }

  "old: {before}\n{@new_line()}"
}

fn Report.new_line(self) -> Text {
  claim result.starts_with("new: {@chosen.lines.size} lines")

  doubt = if @is_sure { "" } else { " (the best found, as there were too many to try)" }
  "new: {describe(@chosen.lines.size, @chosen.layout.widths())}{doubt}"
}

fn describe(height: Int?, widths: [Int]) -> Text {
  lines = if height is some(count) { "{count} lines" } else { "no height" }
  "{lines}, widths {widths.map(width => "{width}").join(" ")}"
}
