# Notes

## Open questions about the spec
- **Should the wrapper break at a wide space?** A wide space, such as U+3000, ends a word, but the
  old wrapper doesn't know that, and can cut a short word next to one. That counts as a cut word, so
  widths at which it happens are avoided. In a long table of such text every width may cut one, and
  the score is then low for the whole table. Mending that would change the old module's heights.

## Rules that must always hold
1. The columns and borders add up to exactly my page's width, on every line.
2. No number is split across lines, including one that's grouped with spaces or is a reference.
3. All my text is printed, in order, in its own cell.
4. The table is never taller than the old module's, if that one was valid.
5. A table is refused for its width only if no layout fits, and I'm told why.
6. The heights that I'm shown are the lines that really get printed.
7. Unless I ask for `--shortest`, or am told "the best found", a word up to 20 wide is cut only if
   every allowed layout cuts a word that's no wider. A layout is allowed if it's valid and keeps
   rule 4.

## Other rules
- A number is digits, with the ASCII letters and all the punctuation and symbols that touch them, as
  in `($1,234.50)`, `-3.5e-10`, `2027-01-06` and `1.5M`. Chinese, Japanese and Korean powers of ten
  count too, as in `3万5000`. So do up to three letters inside a number (`1.e-05`) or naming its
  currency (`-HK$5`, `Rs.5`), and README.md's groups and references. Other letters end a number.
- A list without spaces, such as `1001,1002,1003` or `1001、1002`, or a long hash, is one number, and
  can get a table refused. `0xDEAD_BEEF` and spelled-out numbers are words.
- The digits of a group are decimal ones, in any script. So `m² 100` is two numbers.
- Only spaces end a word, so its punctuation counts towards its width.
- With `--whole-words` every word is treated as a number is, in all these rules. A Chinese or Thai
  sentence then has to fit on one line.
- Spanning cells don't count towards the old module's shares. They're still wrapped and counted in
  its height.
- An old layout is valid when it fills the page exactly, gives every column some width, and has room
  for every number and character. It's then wrapped just as the new one is. An invalid one is shown
  with the height that the old module would print, which may be less than the new one.
- Trading has no limit on its work.
- Width is counted as a terminal shows it, so a Chinese character takes 2. The old module's shares
  still count characters, including any blanks that the command drops.
- Every column is at least 1 wide, even if it's empty or only ever spanned.
- Between layouts of one score and height, trades prefer fewer cells with a cut word, and then fewer
  lines of text. The fewest cuts aren't promised.
- A cell that's just one number is aligned right, and a JSON number is printed as it's written.
- Line breaks inside a cell are kept. Runs of spaces and tabs become one space, and blanks at a
  cell's ends are dropped. There, line breaks, carriage returns and form feeds count as blanks.
- A wide space, such as U+3000, ends a word or a number, and is printed as it is.
- Any other control character, or a mark that changes the text's direction, is refused with its
  place. A table with no cells is refused too.
- A page's width and a span must each fit in 32 bits.
