# Notes

## Rules that must always hold
1. The columns and borders add up to exactly my page's width, on every line. A page's number
   line has that width too.
2. No number is split across lines, including one that's grouped with spaces, is a reference, or is
   a word with a digit and few letters. A cell that's just one number is aligned right.
3. All my text is printed, in order, in its own cell. Apart from the headings, each line of each row
   is printed exactly once.
4. The table never takes more lines or more pages than the old module's, if that one was valid.
5. A table is refused for its width only if no layout fits, and for its headings only if no layout
   leaves room under them or the search gave up. I'm told which.
6. The heights that I'm shown are the lines and pages that really get printed. With
   `--keep-titles`, I'm told exactly how many titles were left behind on those pages.
7. Unless I ask for `--shortest`, or am told "the best found", a word up to 20 wide is cut only if
   every allowed layout cuts a word that's no wider. A layout is allowed if it's valid and keeps
   rule 4.
8. No page has more lines than `--page-length`, and every page has all the headings, undivided.
9. A row is divided only if it can't fit a page of its own at the chosen widths.
10. A page ends before a row that would fit on it only to keep a title with its row.

## Other rules
### Text
- A JSON number is printed as it's written.
- Line breaks inside a cell are kept. Runs of spaces and tabs become one space, and blanks at a
  cell's ends are dropped. There, line breaks, carriage returns and form feeds count as blanks. Any
  other control character, or a mark that changes the text's direction, is refused with its place.
- A table with no cells is refused. A page's width and a span must each fit in 32 bits.
- Width is counted as a terminal shows it, so a Chinese character takes 2.
- Only spaces end a word, so its punctuation counts towards its width. A wide space, such as U+3000,
  ends a word or a number too, and is printed as it is. The old wrapper doesn't break at one, so it
  can cut a short word next to one. That counts as a cut word, and widths at which it happens are
  avoided.
- With `--whole-words` every word is treated as a number is, in all these rules. A Chinese or Thai
  sentence then has to fit on one line.

### What a number is
README.md gives the rules for groups, words with few letters and references. In them, a digit is any
numeral, even `½`, `²` or `Ⅳ`, but a group has only decimal digits, in any script, so `m² 100` is two
numbers. Unicode says what's a letter, which includes the `ʼ` of `1ʼ250`, but not `'` or `’`. A letter
is as wide as it prints with its accents and vowel signs, so `টাকা` counts 4.

In a word that isn't one number by its few letters, a number is digits, with the ASCII letters and
all the punctuation and symbols that touch them, as in `total:($1,234.50)` and `length=1.5km`. The `ʼ`
and the Chinese, Japanese and Korean powers of ten count as those letters do, as in `合計3万5000`. Up
to three of them also count if they're inside a number (`accuracy=1.e-05`) or name its currency
(`refunds=HK$5`, `refunds=Rs.5`). Other letters end a number. So a list without spaces, such as
`1001,1002,1003` or `1001、1002`, or a long hash, is one number, and can get a table refused, while
`0xDEAD_BEEF` and spelled-out numbers are words, and can be cut.

### Layouts
- Every column is at least 1 wide, even if it's empty or only ever spanned.
- Between layouts with the same score, pages and lines, trades prefer fewer cells with a cut word,
  and then fewer lines of text. The fewest cuts aren't promised. Trading has no limit on its work.
- The old module's shares count characters and not their widths, including any blanks that the
  command drops. Spanning cells don't count towards them, but are wrapped and counted in its height.
- A valid old layout is wrapped just as the new one is. An invalid one is shown with the height that
  the old module would print, which may be less than the new one. But if its only fault is that its
  headings leave no room, it has "no height", even where the old module by itself, which counts a
  Chinese character as 1, would have found room.

### Pages and titles
- Each page's number is fitted by itself, so at a width of 12, `Page 9 of 10` is printed and the
  next page's line is blank.
- `--headings 0` needs `--page-length` too. Headings that leave no other row are reported before a
  table that's too wide, and that before headings that leave no room.
- A cell across all the columns is a title even if it's empty or a number.
- A title that can't be kept with its row is placed like any other row. One that's too tall for any
  page is divided like any other row, and the titles before it go with its first part. Its last part
  counts as a title, so a row that's too tall starts under it. It's left behind only if that last
  part is, but any titles right above it always are.
