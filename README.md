# fit
Prints a table at exactly the page's width, with the column widths that make it shortest. It keeps
the old Python module's wrapper (legacy/report_table.py) and replaces its proportional sharing: it
learns the widths at which each cell loses a line, trades width between columns, and then searches
for any saving that the trades missed.

## Running it
Building needs Python 3.11 or later and a C compiler. Keep out/main.foreign beside the program.

    $ stet release
    $ out/main examples/repairs.json
    +------------------------------------------------------------------------------+
    | Repairs at Mill Lane, first quarter                                          |
    +--------+---------------------------+-----------------------------+-----------+
    | Site   | Work done                 | Follow-up                   | Cost      |
    +--------+---------------------------+-----------------------------+-----------+
    | Boiler | Drained the heating loop, | None                        | $2,140.00 |
    | room   | replaced the seized pump  |                             |           |
    |        | and both valves, flushed  |                             |           |
    |        | out ten years of sludge,  |                             |           |
    |        | refilled with inhibitor   |                             |           |
    |        | and bled every radiator   |                             |           |
    |        | in the building           |                             |           |
    +--------+---------------------------+-----------------------------+-----------+
    | Roof   | Cleared the gutters       | Two slates are cracked, so  |   $180.00 |
    |        |                           | book a roofer before winter |           |
    +--------+---------------------------+-----------------------------+-----------+
    | Flat 2 | Fitted a new front door   | Send spare keys to the      |    $95.50 |
    |        | lock                      | agent and the tenant        |           |
    +--------+---------------------------+-----------------------------+-----------+
    | Car    | Repainted the bays        | Ask the council about the   |   $410.00 |
    | park   |                           | blocked drain by the gate   |           |
    +--------+---------------------------+-----------------------------+-----------+
    | Total, before the insurer's share is taken off                   | $2,825.50 |
    +------------------------------------------------------------------+-----------+
    old: 32 lines, widths 3 47 15 2, but not valid: it splits "$2,140.00" (row 3, column 4)
    new: 24 lines, widths 6 25 27 9

The table goes to standard output, and the two heights, which count every printed line, to standard
error.

- `--width N` sets the page's width, which is 80 by default.
- `--whole-words` never cuts a word. Without it a word is cut wherever that saves a line, which on a
  crowded page can leave a column only a few letters wide.

The input is a JSON file, or standard input. It's a list of rows, which all cover the same number of
columns. A cell is a string, a number, `null`, or `{"text": …, "span": 2}` to cover several columns.

    $ echo '[[{"text": "Rent", "span": 2}], ["May", 1250.00]]' | out/main --width 14
    fit: the table can't fit a page 14 wide: it needs a width of 15: 7 for "1250.00" (row 2, column 2), and 8 for the borders and any other columns

It exits with 1 if the table can't fit, 2 for bad input or options, and 3 if the output couldn't be
written or the wrapper gave a wrong answer.

10,000 rows of six columns take about 12 seconds, most of it in Python. With many wordy columns or
very many rows, the last search gives up after a fixed amount of work, and the `new:` line then says
"the best found".

## How sure it is
**Proved,** for every table and whatever Python returns:
- A table is refused for its width only if no column widths, each at least 1, could fit its numbers
  and characters.
- The chosen table has no more lines than the one drawn from the old widths, if those are valid.
  Valid old widths are never called invalid.

**Checked on every run,** so that it stops before it would print a wrong table:
- The chosen widths and the borders add up to the page, and every cell has room for its widest
  number. This check is proved to accept exactly the valid layouts, and no report can skip it.
- The wrapper's lines fit their cells, have all the text in order, and split no number. This check
  is only tested.

**Only tested:** reading the JSON, finding the numbers in a text and measuring it, the old module
and the fetching of its widths, drawing the lines from the widths, the wording of reasons and
heights, and that the search finds a valid layout, and the shortest one. On small tables, whole
reports are compared with a slow model that tries every layout.
