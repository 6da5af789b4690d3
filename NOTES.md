# Notes

## Open questions about the spec
- **What is a number?** Taken generously: digits, with the ASCII letters and all the punctuation and
  symbols that touch them, as in `($1,234.50)`, `-3.5e-10`, `2027-01-06` and `1.5M`. Chinese,
  Japanese and Korean powers of ten count too, as in `3万5000`. So do up to three letters inside a
  number (`1.e-05`, `06-Jan-2027`) or naming its currency (`-HK$5`, `Rs.5`). Other letters end a
  number. Where text could be read either way, it's taken like this:
  - `1001,1002,1003`, `1001、1002` and a long hash are each one, so they can get a table refused.
  - `0xDEAD_BEEF` and a number that's spelled out, even in Chinese, can be cut.
- **May a word be cut?** The spec protects only numbers, so a word may be cut if that saves a line.
  With `--whole-words` every word is treated as a number is, in the rules below too. Only spaces end
  a word, so a Chinese or Thai sentence then has to fit on one line.
- **Must a cut word always save a line?** Now and then it doesn't, since only the height is searched
  in full. Searching for the fewest cuts too would make the search give up sooner.
- **How many columns must be quick?** Trading has no limit on its work, so 100 wordy columns can take
  minutes. A limit would leave such tables taller.
- **What does the old module do with a spanning cell?** It has never heard of them, so they don't
  count towards its shares. They're still wrapped and counted in its height.
- **When is an old layout valid?** When it fills the page exactly, gives every column some width,
  and has room for every number and character. It's then wrapped just as the new one is. An invalid
  one is shown with the height that the old module would print, which may be less than the new one.

## Rules that must always hold
1. The columns and borders add up to exactly my page's width, on every line.
2. No number is split across lines.
3. All my text is printed, in order, in its own cell.
4. The table is never taller than the old module's, if that one was valid.
5. A table is refused for its width only if no layout fits, and I'm told why.
6. The heights that I'm shown are the lines that really get printed.

## Other rules
- Width is counted as a terminal shows it, so a Chinese character takes 2. The old module's shares
  still count characters, including any blanks that the command drops.
- Every column is at least 1 wide, even if it's empty or only ever spanned.
- Between layouts of one height, trades prefer fewer cells with a cut word, and then fewer lines of
  text. That tie isn't always broken in the best way.
- A cell that's just one number is aligned right, and a JSON number is printed as it's written.
- Line breaks inside a cell are kept. Runs of spaces and tabs become one space, and blanks at a
  cell's ends are dropped. There, line breaks, carriage returns and form feeds count as blanks.
- A wide space, such as U+3000, ends a word or a number, and is printed as it is.
- Any other control character, or a mark that changes the text's direction, is refused with its
  place. A table with no cells is refused too.
- A page's width and a span must each fit in 32 bits.
