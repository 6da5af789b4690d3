# fit
One wordy column can stretch a printed table over several pages while its neighbors sit half empty.
`fit` chooses better column widths. It prints a table as plain text at exactly the page's width, with
the widths that keep its words whole and make it shortest, and it never splits a number.

It replaces part of an *old module* in Python, legacy/report_table.py, which shares the width in
proportion to each column's longest entry. `fit` still uses that module's *wrapper* to break text into
lines, and it shows how tall the table would be at the old widths too.

## Printing a table
The input is JSON, from a file or standard input. It's a list of rows, which all cover the same number
of columns. A cell is a string, a number, `null`, or `{"text": …, "span": 2}` to cover several
columns. For example, examples/repairs.json begins like this:

    [
      [{"text": "Repairs at Mill Lane, first quarter", "span": 4}],
      ["Site", "Work done", "Follow-up", "Cost"],

These commands build the program and print that table. Building needs Stet, Python 3.11 or later and
a C compiler. If you move the program, keep out/main.foreign beside it.

    $ stet release
    $ out/main examples/repairs.json
    +------------------------------------------------------------------------------+
    | Repairs at Mill Lane, first quarter                                          |
    +--------+---------------------------+-----------------------------+-----------+
    | Site   | Work done                 | Follow-up                   | Cost      |
    +--------+---------------------------+-----------------------------+-----------+
    | Boiler | Drained the heating loop, | None                        | $2,140.00 |
    | room   | replaced the seized pump  |                             |           |
    |        | and both valves, flushed  |                             |           |
    |        | out ten years of sludge,  |                             |           |
    |        | refilled with inhibitor   |                             |           |
    |        | and bled every radiator   |                             |           |
    |        | in the building           |                             |           |
    +--------+---------------------------+-----------------------------+-----------+
    | Roof   | Cleared the gutters       | Two slates are cracked, so  |   $180.00 |
    |        |                           | book a roofer before winter |           |
    +--------+---------------------------+-----------------------------+-----------+
    | Flat 2 | Fitted a new front door   | Send spare keys to the      |    $95.50 |
    |        | lock                      | agent and the tenant        |           |
    +--------+---------------------------+-----------------------------+-----------+
    | Car    | Repainted the bays        | Ask the council about the   |   $410.00 |
    | park   |                           | blocked drain by the gate   |           |
    +--------+---------------------------+-----------------------------+-----------+
    | Total, before the insurer's share is taken off                   | $2,825.50 |
    +------------------------------------------------------------------+-----------+
    old: 32 lines, widths 3 47 15 2, but not valid: it splits "$2,140.00" (row 3, column 4)
    new: 24 lines, widths 6 25 27 9

The table goes to standard output. The last two lines go to standard error, and give the heights at
the old module's widths and at the new ones. A height counts every printed line, including the
*rules*, which are the lines of dashes.

A *layout* is a width for each column. It's *valid* if the columns and their borders add up to the
page's width, each column is at least 1 wide, and each cell is wide enough for every number and
character in it. On pages, its headings also have to leave room for one line of a row and its rule.
Only a valid layout is printed, and it's never taller than a valid old one. Above, the old layout
isn't valid, since its last column is too narrow for the amounts.

If no layout is valid, the table is refused with the reason:

    $ echo '[[{"text": "Rent", "span": 2}], ["May", 1250.00]]' | out/main --width 14
    fit: the table can't fit a page 14 wide: it needs a width of 15: 7 for "1250.00" (row 2, column 2), and 8 for the borders and any other columns

## Options and exit codes
- `--width N`, or `-w N`, sets the page's width, which is 80 by default.
- `--page-length N` prints numbered pages of at most N lines, and `--headings K` repeats the first K
  rows on each. See [Pages](#pages).
- `--keep-titles` keeps a section's title on the page of the row after it, and counts those that are
  left behind. See [Titles](#titles).
- `--shortest` cuts a word wherever that saves a page or a line, which on a crowded page can leave a
  column only a few letters wide. See [How the widths are chosen](#how-the-widths-are-chosen).
- `--whole-words` never cuts a word, and refuses a table that can't fit otherwise. `--shortest` makes
  no difference to it.

The program exits with 0 once it has printed the table. It exits with 1 if the table can't fit the
width or its headings leave no room, 2 for bad input or options, and 3 if the output couldn't be
written or the wrapper gave a wrong answer.

## Pages
With `--page-length`, the table is printed on numbered pages. This example repeats its first two rows
as headings:

    $ out/main examples/repairs.json --page-length 20 --headings 2
                                                                         Page 1 of 2
    +------------------------------------------------------------------------------+
    | Repairs at Mill Lane, first quarter                                          |
    +--------+---------------------------+-----------------------------+-----------+
    | Site   | Work done                 | Follow-up                   | Cost      |
    +--------+---------------------------+-----------------------------+-----------+
    | Boiler | Drained the heating loop, | None                        | $2,140.00 |
    | room   | replaced the seized pump  |                             |           |
    |        | and both valves, flushed  |                             |           |
    |        | out ten years of sludge,  |                             |           |
    |        | refilled with inhibitor   |                             |           |
    |        | and bled every radiator   |                             |           |
    |        | in the building           |                             |           |
    +--------+---------------------------+-----------------------------+-----------+
    | Roof   | Cleared the gutters       | Two slates are cracked, so  |   $180.00 |
    |        |                           | book a roofer before winter |           |
    +--------+---------------------------+-----------------------------+-----------+
    | Flat 2 | Fitted a new front door   | Send spare keys to the      |    $95.50 |
    |        | lock                      | agent and the tenant        |           |
    +--------+---------------------------+-----------------------------+-----------+
                                                                         Page 2 of 2
    +------------------------------------------------------------------------------+
    | Repairs at Mill Lane, first quarter                                          |
    +--------+---------------------------+-----------------------------+-----------+
    | Site   | Work done                 | Follow-up                   | Cost      |
    +--------+---------------------------+-----------------------------+-----------+
    | Car    | Repainted the bays        | Ask the council about the   |   $410.00 |
    | park   |                           | blocked drain by the gate   |           |
    +--------+---------------------------+-----------------------------+-----------+
    | Total, before the insurer's share is taken off                   | $2,825.50 |
    +------------------------------------------------------------------+-----------+
    old: 47 lines on 3 pages, widths 3 47 15 2, but not valid: it splits "$2,140.00" (row 3, column 4)
    new: 31 lines on 2 pages, widths 6 25 27 9

Each page but the first begins with a form feed, which isn't shown here. A page's number, headings
and rules all count towards its length, which is at least 4, and towards both heights. If the number
is wider than the page, its line is left blank. Short pages aren't padded.

Each page takes as many rows as fit, and a row that doesn't fit goes whole to the next. A row that's
too tall for any page starts on a new one, and is divided between its lines. Headings are never
divided.

All pages have the same widths, which are chosen to save pages, so they may differ from those without
`--page-length`. If no layout's headings leave room for one line of a row and its rule, the table is
refused, and the reason says so if the search gave up. `--headings` needs `--page-length`, and has to
leave at least one other row.

### Titles
A *title* is a row below the headings that's one cell across all the columns, in a table of two or
more. The last row is never a title, and nor is a row with several cells, such as a subtotal.

With `--keep-titles`, which needs `--page-length`, a title goes to the next page when the row after
it does, and several titles in a row go together. Without it, `Block B` would end this first page:

    $ echo '[["Site", "Cost"], [{"text": "Block A", "span": 2}], ["Roof", "$180.00"],
        [{"text": "Block B", "span": 2}], ["Flat 2", "$95.50"], ["Gate", "$12.00"]]' |
      out/main --width 20 --page-length 10 --headings 1 --keep-titles
             Page 1 of 2
    +--------+---------+
    | Site   | Cost    |
    +--------+---------+
    | Block A          |
    +--------+---------+
    | Roof   | $180.00 |
    +--------+---------+
             Page 2 of 2
    +--------+---------+
    | Site   | Cost    |
    +--------+---------+
    | Block B          |
    +--------+---------+
    | Flat 2 |  $95.50 |
    +--------+---------+
    | Gate   |  $12.00 |
    +--------+---------+
    old: 18 lines on 2 pages, widths 6 7
    new: 18 lines on 2 pages, widths 6 7

A row that's too tall for any page starts right under its titles, on a page that has only them and
the headings. Titles aren't repeated on later pages. The old table is put on pages in the same way,
and widths are chosen by what's printed, so they may differ from those without the option.

A title stays behind if no page could hold both it and its row at the chosen widths, since a row that
fits a page by itself is never divided. Those widths are chosen to save pages and lines, even if
others would have kept the title. For a row that's too tall for any page, its first line is enough.
Of several titles, the nearest that fit go with the row. Where a row and its titles take over half a
page, the search has more to try, so it's likelier to give up and say "the best found".

A title is *left behind* if it ends on an earlier page than the one where its row starts, and its row
is the next one that isn't a title. With `--keep-titles`, if the printed table has any, a third line
on standard error counts them. The exit code is still 0.

    $ printf %s '[[{"text": "Block B", "span": 2}], ["Roof", "a\nb\nc\nd"]]' |
      out/main --width 20 --page-length 8 --keep-titles > report.txt
    old: 11 lines on 2 pages, widths 11 2
    new: 11 lines on 2 pages, widths 6 7
    titles left behind: 1

## How the widths are chosen
A word is cut only as a last resort, by these rules:

1. A layout is *allowed* if it's valid, and takes no more pages and no more lines than the old
   module's when that one is valid.
2. Its *score* is the greatest width, up to 20, such that it cuts no word of that width or less. So
   if the narrowest word that it cuts is 8 wide, it scores 7. Wider words than 20, such as links or
   Chinese sentences, never lower the score.
3. The allowed layout with the highest score is printed, and among those the one with the fewest
   pages, and then the fewest lines. `--shortest` ignores the score.

So a crowded page has its longest words cut first, and no table is refused because of a word.

To find that layout, the program learns the widths at which each cell loses a line, trades width
between columns, and then searches for any saving that the trades missed. With many wordy columns or
very many rows, a search gives up after a fixed amount of work, and the `new:` line then says "the
best found". That means that a higher score, fewer pages or fewer lines may be possible. On a wide
table, the result can be several percent longer than the best, and another option may happen to do
better.

A table of 10,000 rows and six columns takes 10 to 25 seconds, most of it in Python, and one of 1,000
rows and 100 wordy columns takes about two minutes. Each higher score that's tried repeats the trades
and the search, so a crowded table can take longer than it does with `--shortest`.

## What stays on one line
A number is never split, and a cell that's just one number is aligned right. These rules say
what counts as one, and NOTES.md has the details:

- **Words with few letters.** A word that has a digit, and whose letters are at most 4 wide in all,
  is one number. The letters may be in any script and anywhere in the word, and a Chinese character
  counts 2. So `-S/1,250.00`, `-руб.95.50`, `1,250円` and `Счёт-1042` are each whole and aligned
  right, and can get a table refused. The exception is a word whose last digit is followed by a
  hyphen (`-`, U+2010 or U+2011) and then a letter, such as `2-bed`. In that, or in a word with more
  letters, only the numbers inside it are sure to stay whole. So `-Soles/1,250` can still be cut
  after `-Soles`, which parts the amount from its sign, and `合計1,250円` on either side of `1,250`.
- **Digits grouped with spaces.** Two to five groups with a space between each, as they're printed,
  are one number and one word. The first group has one to three digits, with no digit earlier in its
  word, and each later group has exactly three. Signs, currency and decimals stay with it, as in
  `-1 234 567,89`. `2027 100` and `101.5 102.5` are two numbers each. Six or more groups are a list,
  and may break at any space. So a short list such as `101 102 103` is kept whole, and can get a
  table refused, while a number of 16 digits or more needs no-break spaces to stay whole.
- **References.** ASCII letters that are followed by one of those hyphens and then a digit belong to
  that number, however many they are, as in `ORDER-1042` and `06-August-2027`. So a long one can get
  a table refused, even inside a link. Only the letters right before that hyphen count: `ABC-DE-12`
  can be cut after `ABC`, `Müller-5` after `ü`, and `ORDER-A12` before its hyphen.

Any other ordinary space may be a line break, as in `-R$ 1.234,50`, `1 1/2` and `10 000–20 000`.
No-break spaces keep them whole.

## What is proved and what is tested
A cell's text is first divided into *pieces*: whole numbers, single characters (or whole words, with
`--whole-words`), spaces and line breaks. The proofs start from those pieces, and end at the bytes on
standard output. They say what holds if a table is printed or refused, and not that a run never
crashes. In the rules for pages, what fits is judged at the chosen widths, so other widths might have
kept a row whole, or a title with its row.

**These rules are proved,** for every table and whatever Python returns:
- What's printed is exactly the table that src/picture.stet describes: every line of every cell,
  between that cell's own borders, with each row as tall as its tallest cell.
- With `--page-length`, each page has its number line and all the headings, and no more lines than
  that length. Apart from the headings, each line of each row is printed exactly once, in order. A
  row is divided only if it can't fit a page of its own, and then starts on a new page or under
  nothing but titles.
- Each page has as many rows as fit. The one exception is that `--keep-titles` may move titles to the
  next page, and their row then starts there too.
- With `--keep-titles`, a title is on the page where its row starts, as long as one page can hold the
  title, the row and any titles between them.
- With `--keep-titles`, the heights are followed by the exact number of titles left behind on the
  pages that were printed. With none, or without the option, there's no such line.
- Every printed line adds up to the page's width. That counts each piece as wide as it is by itself,
  a border or a space of padding as 1, and a form feed as 0.
- A table is refused for its width only if no column widths, each at least 1, could fit its pieces.
- The old module is asked once for its widths, given this page and the text of each cell that spans
  no other column. They count as valid exactly when they fill the page, are each at least 1, have
  room for every piece, and leave room under any headings for a line and its rule.
- If they're valid, the printed table has no more lines and no more pages than the *old table*. That
  has the old widths and the wrapper's own lines, and is put on pages by the same rules. It keeps
  pieces whole and counts a Chinese character as 2, which the old module by itself doesn't, so it can
  be taller than what that module would print.
- The new height that's shown is the number of lines and pages printed, and a valid old height is
  the number in the old table.

**These are checked on every run,** so that the program stops before it would print a wrong table.
The proofs above rest on these checks, and no report can skip them:
- The chosen widths and the borders add up to the page, and every cell has room for its widest
  piece. This check is proved to accept exactly the valid layouts.
- The wrapper's lines fit their cells, have all the pieces in order apart from a gap at each break,
  and split none of them. This check is proved to accept no other lines. That it accepts the real
  wrapper's is only tested.

**These are only tested:**
- The options and the JSON are read correctly, and the text is divided into the right pieces. So no
  piece is ever split or lost, but it's only tested that each number is one piece, that separate
  numbers are separate pieces, and that the pieces have all of the input's text. So is telling which
  cells are just one number, and are therefore aligned right.
- A line is as wide as its pieces add up to, even where characters can join their neighbors.
- The old Python module and the calls into it work, and its wrapper is loaded with the right text.
- The search ends, it finds a valid layout, and this has the highest score and then the fewest pages
  and lines unless the `new:` line says "the best found". So it's only tested that words are cut as a
  last resort, and that a table is refused for its headings only if no widths leave room or the
  search gave up.
- The `old:` line says "not valid" just when it should, and an invalid old layout's height is right.
- The reasons for a refusal and for an invalid old layout, the widths that are shown, and the exit
  codes are right.

On tables of up to four columns, with and without each option, reports and reasons are compared with
a slow model that tries every layout. Wider and longer tables are checked against the rules, but not
for being the best.

## Working on the code
`stet prove --thorough` proves the claims, and `stet test --thorough --scripts` runs all the tests.
NOTES.md lists the rules that a change has to keep. src/report.stet is a good place to start reading,
since `Report.make` takes a table through most of these steps:

| Step | Files in src/ |
|-|-|
| Read the options and the table, and divide its text into pieces | main, grid, content, numbers |
| Say which layouts are valid, and judge the old one | layout, old_layout, old_module |
| Learn how each cell fares at each width | forecast, scoring |
| Choose the widths | choosing, trading, search, headings, placing, measuring |
| Wrap the cells, put the rows on pages and draw them | wrapping, paging, left_behind, drawing |
| Describe the right answer, for the proofs | picture, page_rules, proofs/ |

A module's tests are in the .tests file beside it. Those in src/end_to_end/ run the whole command,
src/samples.tests generates tables, and src/slow_model.tests is the slow model. The scripts in test/
try the old module by itself, and the built program on large tables.
