import ./old_module { OldModule }

fn summary(source: Str, page: PageWidth) -> Text { Report.make(Grid.read(source), page).summary() }

test "both heights are shown" {
  expect summary(`[["ab cd", "ef gh"]]`, 17) == "old: 3 lines, widths 5 5\nnew: 3 lines, widths 5 5"
}

test "a spanning cell doesn't count towards the old shares" {
  expect summary(`[["ab", "cd"], [{"text": "a long note", "span": 2}]]`, 15).lines()[0]
    == "old: 5 lines, widths 4 4"
}

test "an old layout that splits a number is shown, but isn't used even if it's shorter" {
  expect summary(`[[1250, "aa bb cc dd ee ff"]]`, 17).lines() == [
    `old: 6 lines, widths 1 9, but not valid: it splits "1250" (row 1, column 1)`,
    "new: 5 lines, widths 5 5",
  ]

  expect summary(`[[1250, "aaa bbb ccc d"]]`, 16).lines() == [
    `old: 4 lines, widths 2 7, but not valid: it splits "1250" (row 1, column 1)`,
    "new: 5 lines, widths 4 5",
  ]
}

test "an old layout that starves a column has no height" {
  expect summary(`[["a", "b", "c", "a rather long note", "a rather long note"]]`, 21).lines()[0]
    == "old: no height, widths 1 1 1 0 2, but not valid: it leaves column 4 no width"
}

test "old widths that miss the page aren't used" {
  OldModule.share_widths.answer_next(each([5, 6], [10], []))
  expect summary(`[["a", "b"]]`, 17)
    .contains("but not valid: it doesn't add up to the page\nnew: 3")
}
