// The command keeps a title with its row, or counts it as left behind, with --keep-titles.
import server/scenarios { CommandResult, run_command }
import ../main { printed, with_tool }

test "with --keep-titles, a title goes to the next page with its row" with scenarios {
  input = `[["Site", "Cost"], [{"text": "Block A", "span": 2}], ["Roof", "$180.00"], [{"text": "Block B", "span": 2}], ["Flat 2", "$95.50"], ["Gate", "$12.00"]]`
  with_tool(() => {
    summary = "new: 18 lines on 2 pages, widths 6 7"
    expect printed("--width 20 --page-length 10 --headings 1 --keep-titles", input, summary) == """
               Page 1 of 2
      +--------+---------+
      | Site   | Cost    |
      +--------+---------+
      | Block A          |
      +--------+---------+
      | Roof   | $180.00 |
      +--------+---------+
      \u{c}         Page 2 of 2
      +--------+---------+
      | Site   | Cost    |
      +--------+---------+
      | Block B          |
      +--------+---------+
      | Flat 2 |  $95.50 |
      +--------+---------+
      | Gate   |  $12.00 |
      +--------+---------+

      """
  })
}

test "without --keep-titles, a title stays at the foot of the page" with scenarios {
  input = `[["Site", "Cost"], [{"text": "Block A", "span": 2}], ["Roof", "$180.00"], [{"text": "Block B", "span": 2}], ["Flat 2", "$95.50"], ["Gate", "$12.00"]]`
  with_tool(() => {
    summary = "new: 18 lines on 2 pages, widths 6 7"
    expect printed("--width 20 --page-length 10 --headings 1", input, summary) == """
               Page 1 of 2
      +--------+---------+
      | Site   | Cost    |
      +--------+---------+
      | Block A          |
      +--------+---------+
      | Roof   | $180.00 |
      +--------+---------+
      | Block B          |
      +------------------+
      \u{c}         Page 2 of 2
      +--------+---------+
      | Site   | Cost    |
      +--------+---------+
      | Flat 2 |  $95.50 |
      +--------+---------+
      | Gate   |  $12.00 |
      +--------+---------+

      """
  })
}

test "several titles in a row go together" with scenarios {
  input = `[["Roof", "$180.00"], ["Gate", "$12.00"], [{"text": "Mill Lane", "span": 2}], [{"text": "Block B", "span": 2}], ["Flat 2", "$95.50"], ["Drain", "$40.00"]]`
  with_tool(() => {
    summary = "new: 16 lines on 2 pages, widths 6 7"
    expect printed("--width 20 --page-length 10 --keep-titles", input, summary) == """
               Page 1 of 2
      +--------+---------+
      | Roof   | $180.00 |
      +--------+---------+
      | Gate   |  $12.00 |
      +--------+---------+
      \u{c}         Page 2 of 2
      +------------------+
      | Mill Lane        |
      +------------------+
      | Block B          |
      +--------+---------+
      | Flat 2 |  $95.50 |
      +--------+---------+
      | Drain  |  $40.00 |
      +--------+---------+

      """
  })
}

test "a row that's too tall for a page starts right under its title" with scenarios {
  input = `[["Site", "Work"], ["Roof", "Done"], [{"text": "Block B", "span": 2}], ["Boiler", "Drain\nFlush\nRefill\nBleed\nTest\nSign"], ["Gate", "Oiled"]]`
  with_tool(() => {
    summary = "new: 26 lines on 3 pages, widths 6 6"
    expect printed("--width 19 --page-length 10 --headings 1 --keep-titles", input, summary) == """
              Page 1 of 3
      +--------+--------+
      | Site   | Work   |
      +--------+--------+
      | Roof   | Done   |
      +--------+--------+
      \u{c}        Page 2 of 3
      +--------+--------+
      | Site   | Work   |
      +--------+--------+
      | Block B         |
      +--------+--------+
      | Boiler | Drain  |
      |        | Flush  |
      |        | Refill |
      +--------+--------+
      \u{c}        Page 3 of 3
      +--------+--------+
      | Site   | Work   |
      +--------+--------+
      |        | Bleed  |
      |        | Test   |
      |        | Sign   |
      +--------+--------+
      | Gate   | Oiled  |
      +--------+--------+

      """
  })
}

test "a subtotal isn't a title, and nor is the last row" with scenarios {
  input = `[["Roof", "May", "$180"], ["Gate", "May", "$12"], [{"text": "Subtotal", "span": 2}, "$192"], ["Lock", "June", "$40"], ["Tap", "June", "$9"], ["Bell", "June", "$5"], [{"text": "All paid", "span": 3}]]`
  with_tool(() => {
    summary = "new: 20 lines on 3 pages, widths 4 4 4"
    expect printed("--width 22 --page-length 8 --keep-titles", input, summary) == """
                 Page 1 of 3
      +------+------+------+
      | Roof | May  | $180 |
      +------+------+------+
      | Gate | May  |  $12 |
      +------+------+------+
      | Subtotal    | $192 |
      +-------------+------+
      \u{c}           Page 2 of 3
      +------+------+------+
      | Lock | June |  $40 |
      +------+------+------+
      | Tap  | June |   $9 |
      +------+------+------+
      | Bell | June |   $5 |
      +------+------+------+
      \u{c}           Page 3 of 3
      +--------------------+
      | All paid           |
      +--------------------+

      """
  })
}

test "a table of one column has no titles" with scenarios {
  input = `[["Roof"], ["Gate"], ["Lock"]]`
  with_tool(() => {
    summary = "new: 10 lines on 2 pages, widths 8"
    expect printed("--width 12 --page-length 6 --keep-titles", input, summary) == """
       Page 1 of 2
      +----------+
      | Roof     |
      +----------+
      | Gate     |
      +----------+
      \u{c} Page 2 of 2
      +----------+
      | Lock     |
      +----------+

      """
  })
}

test "widths are chosen, and the old table is counted, with the titles kept" with scenarios {
  input = `[["Work done", "Still to do"], ["Call the tenant to set a date", "New lock"], ["Repainted the bays and the gate", "Send keys to the agent"], [{"text": "Block B", "span": 2}], ["Order more paint", "Fixed the leak"], ["None", "Order more paint"], ["Order more paint", "Book a roofer"]]`
  with_tool(() => {
    summary = "old: 33 lines on 3 pages, widths 16 10"
    expect printed("--width 33 --page-length 14 --headings 1 --keep-titles", input, summary) == """
                            Page 1 of 2
      +------------+------------------+
      | Work done  | Still to do      |
      +------------+------------------+
      | Call the   | New lock         |
      | tenant to  |                  |
      | set a date |                  |
      +------------+------------------+
      | Repainted  | Send keys to the |
      | the bays   | agent            |
      | and the    |                  |
      | gate       |                  |
      +------------+------------------+
      \u{c}                      Page 2 of 2
      +------------+------------------+
      | Work done  | Still to do      |
      +------------+------------------+
      | Block B                       |
      +------------+------------------+
      | Order more | Fixed the leak   |
      | paint      |                  |
      +------------+------------------+
      | None       | Order more paint |
      +------------+------------------+
      | Order more | Book a roofer    |
      | paint      |                  |
      +------------+------------------+

      """
  })
}

test "a row that fits a page by itself isn't divided to stay with its title" with scenarios {
  input = `[["Roof", "Done"], [{"text": "Block B", "span": 2}], ["Boiler", "Drain\nFlush\nRefill\nBleed"]]`
  with_tool(() => {
    ran = run_command("--width 19 --page-length 8 --keep-titles", input: input)
    expect ran.stderr.lines().has("new: 13 lines on 2 pages, widths 6 6")

    // Only the option has the title counted.
    without = run_command("--width 19 --page-length 8", input: input)
    expect ran == CommandResult { ..without, stderr: "{without.stderr}titles left behind: 1\n" }
  })
}

test "a title that's left behind is counted, after the two heights" with scenarios {
  input = `[[{"text": "Block B", "span": 2}], ["Gutter", "$180.00\n$12.00\n$95.50\n$40.00"]]`
  with_tool(() => {
    ran = run_command("--width 20 --page-length 8 --keep-titles", input: input)
    expect ran.exit_code == 0 and ran.stderr == """
      old: 11 lines on 2 pages, widths 6 7
      new: 11 lines on 2 pages, widths 6 7
      titles left behind: 1

      """

    expect ran.stdout == """
               Page 1 of 2
      +------------------+
      | Block B          |
      +------------------+
      \u{c}         Page 2 of 2
      +--------+---------+
      | Gutter | $180.00 |
      |        | $12.00  |
      |        | $95.50  |
      |        | $40.00  |
      +--------+---------+

      """
  })
}

test "of several titles, just those on an earlier page than their row are counted" with scenarios {
  input = `[[{"text": "Mill Lane", "span": 2}], [{"text": "Block A", "span": 2}], [{"text": "Outside", "span": 2}], ["Gutter", "$180.00\n$12.00\n$95.50"], [{"text": "Block B", "span": 2}], ["Gate", "$12.00"]]`
  with_tool(() => {
    ran = run_command("--width 20 --page-length 8 --keep-titles", input: input)
    expect ran.exit_code == 0 and ran.stderr.ends_with("\ntitles left behind: 2\n")
    expect ran.stdout == """
               Page 1 of 3
      +------------------+
      | Mill Lane        |
      +------------------+
      | Block A          |
      +------------------+
      \u{c}         Page 2 of 3
      +------------------+
      | Outside          |
      +--------+---------+
      | Gutter | $180.00 |
      |        | $12.00  |
      |        | $95.50  |
      +--------+---------+
      \u{c}         Page 3 of 3
      +------------------+
      | Block B          |
      +--------+---------+
      | Gate   |  $12.00 |
      +--------+---------+

      """
  })
}

test "a title of two lines is left behind if no page can hold it with its row" with scenarios {
  input = `[["a\nb", "12"], [{"text": "Block\nB", "span": 2}], ["", "c\nd\ne\nf g"], ["h", ""]]`
  with_tool(() => {
    ran = run_command("--width 11 --page-length 10 --keep-titles", input: input)
    expect ran.exit_code == 0
    expect ran.stderr.ends_with("new: 18 lines on 2 pages, widths 2 2\ntitles left behind: 1\n")
    expect ran.stdout == """
      Page 1 of 2
      +----+----+
      | a  | 12 |
      | b  |    |
      +----+----+
      | Block   |
      | B       |
      +---------+
      \u{c}Page 2 of 2
      +----+----+
      |    | c  |
      |    | d  |
      |    | e  |
      |    | f  |
      |    | g  |
      +----+----+
      | h  |    |
      +----+----+

      """
  })
}

test "a title above one that's too tall for any page counts as left behind" with scenarios {
  input = `[["Gutter", "$180.00"], [{"text": "Mill Lane", "span": 2}], [{"text": "Block B\nFlat 1\nFlat 2\nFlat 3\nFlat 4\nFlat 5", "span": 2}], ["Gate", "$12.00"]]`
  with_tool(() => {
    ran = run_command("--width 20 --page-length 8 --keep-titles", input: input)
    expect ran.exit_code == 0
    expect ran.stderr.ends_with("new: 20 lines on 3 pages, widths 6 7\ntitles left behind: 1\n")
    expect ran.stdout == """
               Page 1 of 3
      +--------+---------+
      | Gutter | $180.00 |
      +--------+---------+
      \u{c}         Page 2 of 3
      +------------------+
      | Mill Lane        |
      +------------------+
      | Block B          |
      | Flat 1           |
      | Flat 2           |
      +------------------+
      \u{c}         Page 3 of 3
      +------------------+
      | Flat 3           |
      | Flat 4           |
      | Flat 5           |
      +--------+---------+
      | Gate   |  $12.00 |
      +--------+---------+

      """
  })
}
