// The command prints numbered pages under repeated headings, with --page-length.
import server/scenarios { CommandResult, run_command }
import ../main { printed, with_tool }

test "each page has its number and the headings, and a row that doesn't fit goes to the next"
    with scenarios {
  input = `[["Owner", "Work done"], ["Kowalski", "Cleared the gutters"], ["Patel", "New lock"], ["Brown", "Put in a new pump and two valves"], ["Okafor", "Book a roofer"]]`
  with_tool(() => {
    summary = "new: 25 lines on 3 pages, widths 8 11"
    expect printed("--width 26 --page-length 10 --headings 1", input, summary) == """
                     Page 1 of 3
      +----------+-------------+
      | Owner    | Work done   |
      +----------+-------------+
      | Kowalski | Cleared the |
      |          | gutters     |
      +----------+-------------+
      | Patel    | New lock    |
      +----------+-------------+
      \u{c}               Page 2 of 3
      +----------+-------------+
      | Owner    | Work done   |
      +----------+-------------+
      | Brown    | Put in a    |
      |          | new pump    |
      |          | and two     |
      |          | valves      |
      +----------+-------------+
      \u{c}               Page 3 of 3
      +----------+-------------+
      | Owner    | Work done   |
      +----------+-------------+
      | Okafor   | Book a      |
      |          | roofer      |
      +----------+-------------+

      """
  })
}

test "headings can be several rows, and can span columns" with scenarios {
  input = `[[{"text": "Repairs", "span": 2}], ["Site", "Cost"], ["Roof", "$180.00"], ["Flat 2", "$95.50"], [{"text": "All paid", "span": 2}]]`
  with_tool(() => {
    summary = "new: 18 lines on 2 pages, widths 6 7"
    expect printed("--width 20 --page-length 10 --headings 2", input, summary) == """
               Page 1 of 2
      +------------------+
      | Repairs          |
      +--------+---------+
      | Site   | Cost    |
      +--------+---------+
      | Roof   | $180.00 |
      +--------+---------+
      | Flat 2 |  $95.50 |
      +--------+---------+
      \u{c}         Page 2 of 2
      +------------------+
      | Repairs          |
      +--------+---------+
      | Site   | Cost    |
      +--------+---------+
      | All paid         |
      +------------------+

      """
  })
}

test "a row that's too tall for a page starts a new one, and is divided" with scenarios {
  input =
    `[["Roof", "Done"], ["Boiler", "Drain\nFlush\nRefill\nBleed\nTest\nSign"], ["Gate", "Oiled"]]`
  with_tool(() => {
    summary = "new: 18 lines on 3 pages, widths 6 6"
    expect printed("--width 19 --page-length 7", input, summary) == """
              Page 1 of 3
      +--------+--------+
      | Roof   | Done   |
      +--------+--------+
      \u{c}        Page 2 of 3
      +--------+--------+
      | Boiler | Drain  |
      |        | Flush  |
      |        | Refill |
      |        | Bleed  |
      +--------+--------+
      \u{c}        Page 3 of 3
      +--------+--------+
      |        | Test   |
      |        | Sign   |
      +--------+--------+
      | Gate   | Oiled  |
      +--------+--------+

      """
  })
}

test "widths are chosen to save pages" with scenarios {
  input = `[["Work done", "Still to do"], ["Repainted the bays and the gate", "Send keys to the agent"], ["Call the tenant to set a date", "Fixed the leak"], ["Fixed the leak", "Order more paint"], ["None", "Fixed the leak"]]`
  with_tool(() => {
    summary = "new: 27 lines on 3 pages, widths 9 14"
    expect printed("--width 30 --page-length 9 --headings 1", input, summary) == """
                         Page 1 of 3
      +-----------+----------------+
      | Work done | Still to do    |
      +-----------+----------------+
      | Repainted | Send keys to   |
      | the bays  | the agent      |
      | and the   |                |
      | gate      |                |
      +-----------+----------------+
      \u{c}                   Page 2 of 3
      +-----------+----------------+
      | Work done | Still to do    |
      +-----------+----------------+
      | Call the  | Fixed the leak |
      | tenant to |                |
      | set a     |                |
      | date      |                |
      +-----------+----------------+
      \u{c}                   Page 3 of 3
      +-----------+----------------+
      | Work done | Still to do    |
      +-----------+----------------+
      | Fixed the | Order more     |
      | leak      | paint          |
      +-----------+----------------+
      | None      | Fixed the leak |
      +-----------+----------------+

      """
  })
}

test "a word is cut rather than take more pages or lines than a valid old layout" with scenarios {
  input = `[["Owner", "Work done"], ["Patel", "None"], ["Fitzgerald", "Send keys to the agent"]]`
  with_tool(() => {
    summary = "old: 17 lines on 2 pages, widths 4 9"
    expect printed("--width 20 --page-length 9 --headings 1", input, summary) == """
               Page 1 of 2
      +------+-----------+
      | Owne | Work done |
      | r    |           |
      +------+-----------+
      | Pate | None      |
      | l    |           |
      +------+-----------+
      \u{c}         Page 2 of 2
      +------+-----------+
      | Owne | Work done |
      | r    |           |
      +------+-----------+
      | Fitz | Send keys |
      | gera | to the    |
      | ld   | agent     |
      +------+-----------+

      """
  })
}

test "rows are divided if that's what it takes to leave room under the headings" with scenarios {
  input = `[["Job no", "Work"], [1, "Fixed the leak"], [2, "Fitted a tap"], [3, "Cleared a drain"]]`
  with_tool(() => {
    summary = "new: 30 lines on 5 pages, widths 6 12"
    expect printed("--width 25 --page-length 6 --headings 1", input, summary) == """
                    Page 1 of 5
      +--------+--------------+
      | Job no | Work         |
      +--------+--------------+
      |      1 | Fixed the    |
      +--------+--------------+
      \u{c}              Page 2 of 5
      +--------+--------------+
      | Job no | Work         |
      +--------+--------------+
      |        | leak         |
      +--------+--------------+
      \u{c}              Page 3 of 5
      +--------+--------------+
      | Job no | Work         |
      +--------+--------------+
      |      2 | Fitted a tap |
      +--------+--------------+
      \u{c}              Page 4 of 5
      +--------+--------------+
      | Job no | Work         |
      +--------+--------------+
      |      3 | Cleared a    |
      +--------+--------------+
      \u{c}              Page 5 of 5
      +--------+--------------+
      | Job no | Work         |
      +--------+--------------+
      |        | drain        |
      +--------+--------------+

      """
  })
}

test "a page that's too narrow for its number begins with spaces" with scenarios {
  input = `[["No"], [1], [22], [333]]`
  with_tool(() => {
    summary = "new: 14 lines on 2 pages, widths 4"
    expect printed("--width 8 --page-length 8 --headings 1", input, summary)
      == "        \n+------+\n| No   |\n+------+\n|    1 |\n+------+\n|   22 |\n+------+\n\u{c}        \n+------+\n| No   |\n+------+\n|  333 |\n+------+\n"
  })
}

test "a table is refused if no widths leave room under its headings" with scenarios {
  input = `[["Name of the owner", "Work that was done"], ["Patel", "New lock"]]`
  with_tool(() => {
    expect run_command("--width 26 --page-length 6 --headings 1", input: input) == CommandResult {
      exit_code: 1,
      stderr: "fit: the headings leave no room on a page for a line of a row and its rule, at any widths\n",
    }

    expect run_command("--width 8 --page-length 4 --headings 1", input: input).stderr
      .contains("can't fit a page 8 wide")
  })
}
