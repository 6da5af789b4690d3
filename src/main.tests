// These tests run the real main, and the real Python, on a simulated machine.
import server/scenarios { CommandResult, run_command }
import ./old_module { OldModule }

const rent = `[[950, "Rent for the flat"]]`

fn with_tool(scene: fn()) {
  scenarios.run(main, autostart: false, files: [("rent", rent)], scene)
}

// Returns the table that's printed, and expects the command to succeed with this line in its
// summary.
fn printed(options: Str, input: Str, summary: Str) -> Text {
  ran = run_command(options, input: input)
  expect ran.exit_code == 0 and ran.stderr.lines().has(summary)
  ran.stdout
}

test "a table is read from a file or from standard input" with scenarios {
  expected = CommandResult {
    stdout: "+-----+----------+\n| 950 | Rent for |\n|     | the flat |\n+-----+----------+\n",
    stderr: "old: 5 lines, widths 1 10, but not valid: it splits \"950\" (row 1, column 1)\nnew: 4 lines, widths 3 8\n",
  }

  with_tool(() => {
    expect run_command("rent --width 18") == expected
    expect run_command("-w 18", input: rent) == expected
    expect run_command("- -w 18", input: rent) == expected
    expect run_command("rent").stdout.lines()[0].size == 80
  })
}

test "a table that can't fit is refused with the reason" with scenarios {
  with_tool(() => {
    expect run_command("rent -w 10") == CommandResult {
      exit_code: 1,
      stderr: "fit: the table can't fit a page 10 wide: it needs a width of 11: 3 for \"950\" (row 1, column 1), and 8 for the borders and any other columns\n",
    }
  })
}

test "numbers with ideographic spaces between them can go on separate lines" with scenarios {
  input = `[["1001\u30001002\u30001003"]]`
  with_tool(() => {
    expect run_command(each("-w 14", "-w 14 --whole-words"), input: input).stdout
      == "+------------+\n| 1001\u{3000}1002 |\n| \u{3000}1003     |\n+------------+\n"
  })
}

test "an amount isn't parted from its minus sign or its ten thousands to save a line"
    with scenarios {
  (amount, page) = each(("-HK$1,200", 24), ("3万5000", 22))
  input = "[[\"{amount}\", \"aaa bbb ccc ddd eee fff\"]]"
  with_tool(() => {
    expect run_command("-w {page}", input: input).stdout.contains(" {amount} |")
  })
}

test "a number that's grouped with spaces stays on one line, but a list needn't" with scenarios {
  with_tool(() => {
    expect run_command("-w 24", input: `[["1 234 567", "aaa bbb ccc ddd eee fff"]]`).stdout
      .contains(" 1 234 567 |")

    amounts = `[["1 234 567", "aaa bbb ccc ddd eee fff"], ["12 500", "ok"]]`
    expect run_command("-w 23", input: amounts).stdout == """
      +-----------+---------+
      | 1 234 567 | aaa bbb |
      |           | ccc ddd |
      |           | eee fff |
      +-----------+---------+
      |    12 500 | ok      |
      +-----------+---------+

      """

    expect run_command("-w 15", input: `[["101 102 103 104 105 106"], ["-1 234,50"]]`).stdout == """
      +-------------+
      | 101 102 103 |
      | 104 105 106 |
      +-------------+
      |   -1 234,50 |
      +-------------+

      """
  })
}

test "a reference isn't cut so that it looks negative" with scenarios {
  with_tool(() => {
    expect run_command("-w 24", input: `[["INV-1042", "aaa bbb ccc ddd eee fff"]]`).stdout
      .contains(" INV-1042 |")
    expect run_command("-w 26", input: `[["INV-1042", "06-June-2027"]]`) == CommandResult {
      exit_code: 1,
      stderr: "fit: the table can't fit a page 26 wide: it needs a width of 27: 8 for \"INV-1042\" (row 1, column 1), 12 for \"06-June-2027\" (row 1, column 2), and 7 for the borders and any other columns\n",
    }
  })
}

test "a refund keeps its minus sign, whatever its currency" with scenarios {
  with_tool(() => {
    summary = "new: 4 lines, widths 2 11"
    expect printed("--width 20", `[["Tax", "-S/1,250.00"]]`, summary) == """
      +----+-------------+
      | Ta | -S/1,250.00 |
      | x  |             |
      +----+-------------+

      """
  })
}

test "its currency may have four letters, in any script, and any no-break space" with scenarios {
  input = `[["Refund", "-CHF\u202f1250.00"], ["Fee", "-руб.95.50"], ["Tax", "-FCFA\u00a01,250"]]`
  with_tool(() => {
    summary = "new: 8 lines, widths 3 12"
    expect printed("--width 22", input, summary) == """
      +-----+--------------+
      | Ref | -CHF\u{202f}1250.00 |
      | und |              |
      +-----+--------------+
      | Fee |   -руб.95.50 |
      +-----+--------------+
      | Tax |  -FCFA\u{a0}1,250 |
      +-----+--------------+

      """
  })
}

test "a table is refused rather than part a number from its sign, currency or exponent"
    with scenarios {
  (number, page, needed) = each(
    ("-U.S.$1,250.00", 16, 18),
    ("1.250,00\u{a0}EUR", 15, 16),
    ("1.250,00\u{a0}DKK-", 13, 17),
    ("Счёт-1042", 9, 13),
    ("INV–1042", 9, 12),
    ("１．５Ｅ－０５", 12, 18),
  )

  with_tool(() => {
    ran = run_command("--width {page}", input: "[[\"{number}\"]]")
    expect ran.exit_code == 1 and ran.stdout == ""
    expect ran.stderr.contains("needs a width of {needed}: {needed - 4} for \"{number}\"")
  })
}

test "an old layout that cuts an amount from its sign isn't valid" with scenarios {
  with_tool(() => {
    expect run_command("--width 20", input: `[["Tax", "-S/1,250.00"], ["Refund", ""]]`).stderr
      .contains(`widths 4 9, but not valid: it splits "-S/1,250.00" (row 1, column 2)`)
  })
}

test "an amount with its currency after it is aligned right, but other words aren't"
    with scenarios {
  input = `[["1.250,00\u00a0EUR"], ["95,50\u00a0EUR"], ["95,50\u00a0€"], ["1 250\u00a0zł"], ["1,250円"], ["3京5000兆"], ["合計1,250円"], ["2-bed"], ["Müller-5"]]`
  with_tool(() => {
    summary = "new: 19 lines, widths 16"
    expect printed("--width 20", input, summary) == """
      +------------------+
      |     1.250,00\u{a0}EUR |
      +------------------+
      |        95,50\u{a0}EUR |
      +------------------+
      |          95,50\u{a0}€ |
      +------------------+
      |         1 250\u{a0}zł |
      +------------------+
      |          1,250円 |
      +------------------+
      |        3京5000兆 |
      +------------------+
      | 合計1,250円      |
      +------------------+
      | 2-bed            |
      +------------------+
      | Müller-5         |
      +------------------+

      """
  })
}

test "a word with a digit and four letters is whole, but one with five may be cut" with scenarios {
  input = `[["Invoice", "Счёт-1042"], ["Refund", "-Soles/1,250"]]`
  with_tool(() => {
    summary = "new: 7 lines, widths 4 9"
    expect printed("--width 20", input, summary) == """
      +------+-----------+
      | Invo | Счёт-1042 |
      | ice  |           |
      +------+-----------+
      | Refu | -Soles    |
      | nd   | /1,250    |
      +------+-----------+

      """
  })
}

const repairs = `[["Owner", "Work done"], ["Kowalski", "Drained the loop, replaced the pump and bled every radiator"], ["Patel", "Cleared the gutters and booked a roofer"]]`

test "words are kept whole, even if that takes more lines" with scenarios {
  with_tool(() => {
    expect run_command("--width 30", input: repairs).stdout == """
      +----------+-----------------+
      | Owner    | Work done       |
      +----------+-----------------+
      | Kowalski | Drained the     |
      |          | loop, replaced  |
      |          | the pump and    |
      |          | bled every      |
      |          | radiator        |
      +----------+-----------------+
      | Patel    | Cleared the     |
      |          | gutters and     |
      |          | booked a roofer |
      +----------+-----------------+

      """
  })
}

test "--shortest cuts words to save lines" with scenarios {
  with_tool(() => {
    expect run_command("--width 22 --shortest", input: repairs).stdout == """
      +-----+--------------+
      | Own | Work done    |
      | er  |              |
      +-----+--------------+
      | Kow | Drained the  |
      | als | loop,        |
      | ki  | replaced the |
      |     | pump and     |
      |     | bled every   |
      |     | radiator     |
      +-----+--------------+
      | Pat | Cleared the  |
      | el  | gutters and  |
      |     | booked a     |
      |     | roofer       |
      +-----+--------------+

      """
  })
}

test "a word is cut rather than be taller than a valid old layout" with scenarios {
  with_tool(() => {
    expect run_command("--width 24", input: repairs).stdout == """
      +-------+--------------+
      | Owner | Work done    |
      +-------+--------------+
      | Kowal | Drained the  |
      | ski   | loop,        |
      |       | replaced the |
      |       | pump and     |
      |       | bled every   |
      |       | radiator     |
      +-------+--------------+
      | Patel | Cleared the  |
      |       | gutters and  |
      |       | booked a     |
      |       | roofer       |
      +-------+--------------+

      """
  })
}

test "a crowded page has its longest words cut first" with scenarios {
  input = `[["Fitzgerald", "Closed", "Roof and drain were made good in a day"], ["Brown", "Open", "New lock"]]`
  with_tool(() => {
    expect run_command("--width 26", input: input).stdout == """
      +-------+--------+-------+
      | Fitzg | Closed | Roof  |
      | erald |        | and   |
      |       |        | drain |
      |       |        | were  |
      |       |        | made  |
      |       |        | good  |
      |       |        | in a  |
      |       |        | day   |
      +-------+--------+-------+
      | Brown | Open   | New   |
      |       |        | lock  |
      +-------+--------+-------+

      """
  })
}

test "a link is cut before a name is" with scenarios {
  input = `[["Kowalski", "https://example.com/orders/archive/invoice.pdf"]]`
  with_tool(() => {
    expect run_command("--width 27", input: input).stdout == """
      +----------+--------------+
      | Kowalski | https://exam |
      |          | ple.com/orde |
      |          | rs/archive/i |
      |          | nvoice.pdf   |
      +----------+--------------+

      """
  })
}

test "--whole-words gives up a line, or the table, before it cuts a word" with scenarios {
  input = `[["Boiler", "aa bb cc dd ee ff"]]`
  with_tool(() => {
    expect run_command("-w 18 --shortest", input: input).stderr
      .ends_with("new: 4 lines, widths 3 8\n")
    expect run_command(
      each("-w 18 --whole-words", "-w 18 --whole-words --shortest"),
      input: input,
    ).stderr.ends_with("new: 5 lines, widths 6 5\n")
    expect run_command("-w 14 --whole-words", input: input).stderr.contains(`6 for "Boiler"`)
  })
}

test "bad input exits with 2" with scenarios {
  with_tool(() => {
    expect run_command("x")
      == CommandResult { exit_code: 2, stderr: "fit: \"x\": no such file or folder\n" }
    expect run_command("", input: "[]")
      == CommandResult { exit_code: 2, stderr: "fit: bad table: the table has no cells\n" }
    expect run_command("rent -w 0").exit_code == 2
  })
}

test "nothing is printed if the wrapper splits a number" with scenarios {
  with_tool(() => {
    OldModule.lines.answer_next([["95", "0"], ["Rent for", "the flat"]])
    expect run_command("rent -w 18")
      == CommandResult { exit_code: 3, stderr: "fit: the Python wrapper gave a wrong answer\n" }
  })
}

test "each page has its number and the headings, and a row that doesn't fit goes to the next"
    with scenarios {
  input = `[["Owner", "Work done"], ["Kowalski", "Cleared the gutters"], ["Patel", "New lock"], ["Brown", "Put in a new pump and two valves"], ["Okafor", "Book a roofer"]]`
  with_tool(() => {
    summary = "new: 25 lines on 3 pages, widths 8 11"
    expect printed("--width 26 --page-length 10 --headings 1", input, summary) == """
                     Page 1 of 3
      +----------+-------------+
      | Owner    | Work done   |
      +----------+-------------+
      | Kowalski | Cleared the |
      |          | gutters     |
      +----------+-------------+
      | Patel    | New lock    |
      +----------+-------------+
      \u{c}               Page 2 of 3
      +----------+-------------+
      | Owner    | Work done   |
      +----------+-------------+
      | Brown    | Put in a    |
      |          | new pump    |
      |          | and two     |
      |          | valves      |
      +----------+-------------+
      \u{c}               Page 3 of 3
      +----------+-------------+
      | Owner    | Work done   |
      +----------+-------------+
      | Okafor   | Book a      |
      |          | roofer      |
      +----------+-------------+

      """
  })
}

test "headings can be several rows, and can span columns" with scenarios {
  input = `[[{"text": "Repairs", "span": 2}], ["Site", "Cost"], ["Roof", "$180.00"], ["Flat 2", "$95.50"], [{"text": "All paid", "span": 2}]]`
  with_tool(() => {
    summary = "new: 18 lines on 2 pages, widths 6 7"
    expect printed("--width 20 --page-length 10 --headings 2", input, summary) == """
               Page 1 of 2
      +------------------+
      | Repairs          |
      +--------+---------+
      | Site   | Cost    |
      +--------+---------+
      | Roof   | $180.00 |
      +--------+---------+
      | Flat 2 |  $95.50 |
      +--------+---------+
      \u{c}         Page 2 of 2
      +------------------+
      | Repairs          |
      +--------+---------+
      | Site   | Cost    |
      +--------+---------+
      | All paid         |
      +------------------+

      """
  })
}

test "a row that's too tall for a page starts a new one, and is divided" with scenarios {
  input =
    `[["Roof", "Done"], ["Boiler", "Drain\nFlush\nRefill\nBleed\nTest\nSign"], ["Gate", "Oiled"]]`
  with_tool(() => {
    summary = "new: 18 lines on 3 pages, widths 6 6"
    expect printed("--width 19 --page-length 7", input, summary) == """
              Page 1 of 3
      +--------+--------+
      | Roof   | Done   |
      +--------+--------+
      \u{c}        Page 2 of 3
      +--------+--------+
      | Boiler | Drain  |
      |        | Flush  |
      |        | Refill |
      |        | Bleed  |
      +--------+--------+
      \u{c}        Page 3 of 3
      +--------+--------+
      |        | Test   |
      |        | Sign   |
      +--------+--------+
      | Gate   | Oiled  |
      +--------+--------+

      """
  })
}

test "widths are chosen to save pages" with scenarios {
  input = `[["Work done", "Still to do"], ["Repainted the bays and the gate", "Send keys to the agent"], ["Call the tenant to set a date", "Fixed the leak"], ["Fixed the leak", "Order more paint"], ["None", "Fixed the leak"]]`
  with_tool(() => {
    summary = "new: 27 lines on 3 pages, widths 9 14"
    expect printed("--width 30 --page-length 9 --headings 1", input, summary) == """
                         Page 1 of 3
      +-----------+----------------+
      | Work done | Still to do    |
      +-----------+----------------+
      | Repainted | Send keys to   |
      | the bays  | the agent      |
      | and the   |                |
      | gate      |                |
      +-----------+----------------+
      \u{c}                   Page 2 of 3
      +-----------+----------------+
      | Work done | Still to do    |
      +-----------+----------------+
      | Call the  | Fixed the leak |
      | tenant to |                |
      | set a     |                |
      | date      |                |
      +-----------+----------------+
      \u{c}                   Page 3 of 3
      +-----------+----------------+
      | Work done | Still to do    |
      +-----------+----------------+
      | Fixed the | Order more     |
      | leak      | paint          |
      +-----------+----------------+
      | None      | Fixed the leak |
      +-----------+----------------+

      """
  })
}

test "a word is cut rather than take more pages or lines than a valid old layout" with scenarios {
  input = `[["Owner", "Work done"], ["Patel", "None"], ["Fitzgerald", "Send keys to the agent"]]`
  with_tool(() => {
    summary = "old: 17 lines on 2 pages, widths 4 9"
    expect printed("--width 20 --page-length 9 --headings 1", input, summary) == """
               Page 1 of 2
      +------+-----------+
      | Owne | Work done |
      | r    |           |
      +------+-----------+
      | Pate | None      |
      | l    |           |
      +------+-----------+
      \u{c}         Page 2 of 2
      +------+-----------+
      | Owne | Work done |
      | r    |           |
      +------+-----------+
      | Fitz | Send keys |
      | gera | to the    |
      | ld   | agent     |
      +------+-----------+

      """
  })
}

test "rows are divided if that's what it takes to leave room under the headings" with scenarios {
  input = `[["Job no", "Work"], [1, "Fixed the leak"], [2, "Fitted a tap"], [3, "Cleared a drain"]]`
  with_tool(() => {
    summary = "new: 30 lines on 5 pages, widths 6 12"
    expect printed("--width 25 --page-length 6 --headings 1", input, summary) == """
                    Page 1 of 5
      +--------+--------------+
      | Job no | Work         |
      +--------+--------------+
      |      1 | Fixed the    |
      +--------+--------------+
      \u{c}              Page 2 of 5
      +--------+--------------+
      | Job no | Work         |
      +--------+--------------+
      |        | leak         |
      +--------+--------------+
      \u{c}              Page 3 of 5
      +--------+--------------+
      | Job no | Work         |
      +--------+--------------+
      |      2 | Fitted a tap |
      +--------+--------------+
      \u{c}              Page 4 of 5
      +--------+--------------+
      | Job no | Work         |
      +--------+--------------+
      |      3 | Cleared a    |
      +--------+--------------+
      \u{c}              Page 5 of 5
      +--------+--------------+
      | Job no | Work         |
      +--------+--------------+
      |        | drain        |
      +--------+--------------+

      """
  })
}

test "a page that's too narrow for its number begins with spaces" with scenarios {
  input = `[["No"], [1], [22], [333]]`
  with_tool(() => {
    summary = "new: 14 lines on 2 pages, widths 4"
    expect printed("--width 8 --page-length 8 --headings 1", input, summary)
      == "        \n+------+\n| No   |\n+------+\n|    1 |\n+------+\n|   22 |\n+------+\n\u{c}        \n+------+\n| No   |\n+------+\n|  333 |\n+------+\n"
  })
}

test "a table is refused if no widths leave room under its headings" with scenarios {
  input = `[["Name of the owner", "Work that was done"], ["Patel", "New lock"]]`
  with_tool(() => {
    expect run_command("--width 26 --page-length 6 --headings 1", input: input) == CommandResult {
      exit_code: 1,
      stderr: "fit: the headings leave no room on a page for a line of a row and its rule, at any widths\n",
    }

    expect run_command("--width 8 --page-length 4 --headings 1", input: input).stderr
      .contains("can't fit a page 8 wide")
  })
}

test "with --keep-titles, a title goes to the next page with its row" with scenarios {
  input = `[["Site", "Cost"], [{"text": "Block A", "span": 2}], ["Roof", "$180.00"], [{"text": "Block B", "span": 2}], ["Flat 2", "$95.50"], ["Gate", "$12.00"]]`
  with_tool(() => {
    summary = "new: 18 lines on 2 pages, widths 6 7"
    expect printed("--width 20 --page-length 10 --headings 1 --keep-titles", input, summary) == """
               Page 1 of 2
      +--------+---------+
      | Site   | Cost    |
      +--------+---------+
      | Block A          |
      +--------+---------+
      | Roof   | $180.00 |
      +--------+---------+
      \u{c}         Page 2 of 2
      +--------+---------+
      | Site   | Cost    |
      +--------+---------+
      | Block B          |
      +--------+---------+
      | Flat 2 |  $95.50 |
      +--------+---------+
      | Gate   |  $12.00 |
      +--------+---------+

      """
  })
}

test "without it, the title stays at the foot of the page" with scenarios {
  input = `[["Site", "Cost"], [{"text": "Block A", "span": 2}], ["Roof", "$180.00"], [{"text": "Block B", "span": 2}], ["Flat 2", "$95.50"], ["Gate", "$12.00"]]`
  with_tool(() => {
    summary = "new: 18 lines on 2 pages, widths 6 7"
    expect printed("--width 20 --page-length 10 --headings 1", input, summary) == """
               Page 1 of 2
      +--------+---------+
      | Site   | Cost    |
      +--------+---------+
      | Block A          |
      +--------+---------+
      | Roof   | $180.00 |
      +--------+---------+
      | Block B          |
      +------------------+
      \u{c}         Page 2 of 2
      +--------+---------+
      | Site   | Cost    |
      +--------+---------+
      | Flat 2 |  $95.50 |
      +--------+---------+
      | Gate   |  $12.00 |
      +--------+---------+

      """
  })
}

test "several titles in a row go together" with scenarios {
  input = `[["Roof", "$180.00"], ["Gate", "$12.00"], [{"text": "Mill Lane", "span": 2}], [{"text": "Block B", "span": 2}], ["Flat 2", "$95.50"], ["Drain", "$40.00"]]`
  with_tool(() => {
    summary = "new: 16 lines on 2 pages, widths 6 7"
    expect printed("--width 20 --page-length 10 --keep-titles", input, summary) == """
               Page 1 of 2
      +--------+---------+
      | Roof   | $180.00 |
      +--------+---------+
      | Gate   |  $12.00 |
      +--------+---------+
      \u{c}         Page 2 of 2
      +------------------+
      | Mill Lane        |
      +------------------+
      | Block B          |
      +--------+---------+
      | Flat 2 |  $95.50 |
      +--------+---------+
      | Drain  |  $40.00 |
      +--------+---------+

      """
  })
}

test "a row that's too tall for a page starts right under its title" with scenarios {
  input = `[["Site", "Work"], ["Roof", "Done"], [{"text": "Block B", "span": 2}], ["Boiler", "Drain\nFlush\nRefill\nBleed\nTest\nSign"], ["Gate", "Oiled"]]`
  with_tool(() => {
    summary = "new: 26 lines on 3 pages, widths 6 6"
    expect printed("--width 19 --page-length 10 --headings 1 --keep-titles", input, summary) == """
              Page 1 of 3
      +--------+--------+
      | Site   | Work   |
      +--------+--------+
      | Roof   | Done   |
      +--------+--------+
      \u{c}        Page 2 of 3
      +--------+--------+
      | Site   | Work   |
      +--------+--------+
      | Block B         |
      +--------+--------+
      | Boiler | Drain  |
      |        | Flush  |
      |        | Refill |
      +--------+--------+
      \u{c}        Page 3 of 3
      +--------+--------+
      | Site   | Work   |
      +--------+--------+
      |        | Bleed  |
      |        | Test   |
      |        | Sign   |
      +--------+--------+
      | Gate   | Oiled  |
      +--------+--------+

      """
  })
}

test "a subtotal isn't a title, and nor is the last row" with scenarios {
  input = `[["Roof", "May", "$180"], ["Gate", "May", "$12"], [{"text": "Subtotal", "span": 2}, "$192"], ["Lock", "June", "$40"], ["Tap", "June", "$9"], ["Bell", "June", "$5"], [{"text": "All paid", "span": 3}]]`
  with_tool(() => {
    summary = "new: 20 lines on 3 pages, widths 4 4 4"
    expect printed("--width 22 --page-length 8 --keep-titles", input, summary) == """
                 Page 1 of 3
      +------+------+------+
      | Roof | May  | $180 |
      +------+------+------+
      | Gate | May  |  $12 |
      +------+------+------+
      | Subtotal    | $192 |
      +-------------+------+
      \u{c}           Page 2 of 3
      +------+------+------+
      | Lock | June |  $40 |
      +------+------+------+
      | Tap  | June |   $9 |
      +------+------+------+
      | Bell | June |   $5 |
      +------+------+------+
      \u{c}           Page 3 of 3
      +--------------------+
      | All paid           |
      +--------------------+

      """
  })
}

test "a table of one column has no titles" with scenarios {
  input = `[["Roof"], ["Gate"], ["Lock"]]`
  with_tool(() => {
    summary = "new: 10 lines on 2 pages, widths 8"
    expect printed("--width 12 --page-length 6 --keep-titles", input, summary) == """
       Page 1 of 2
      +----------+
      | Roof     |
      +----------+
      | Gate     |
      +----------+
      \u{c} Page 2 of 2
      +----------+
      | Lock     |
      +----------+

      """
  })
}

test "widths are chosen, and the old table is counted, with the titles kept" with scenarios {
  input = `[["Work done", "Still to do"], ["Call the tenant to set a date", "New lock"], ["Repainted the bays and the gate", "Send keys to the agent"], [{"text": "Block B", "span": 2}], ["Order more paint", "Fixed the leak"], ["None", "Order more paint"], ["Order more paint", "Book a roofer"]]`
  with_tool(() => {
    summary = "old: 33 lines on 3 pages, widths 16 10"
    expect printed("--width 33 --page-length 14 --headings 1 --keep-titles", input, summary) == """
                            Page 1 of 2
      +------------+------------------+
      | Work done  | Still to do      |
      +------------+------------------+
      | Call the   | New lock         |
      | tenant to  |                  |
      | set a date |                  |
      +------------+------------------+
      | Repainted  | Send keys to the |
      | the bays   | agent            |
      | and the    |                  |
      | gate       |                  |
      +------------+------------------+
      \u{c}                      Page 2 of 2
      +------------+------------------+
      | Work done  | Still to do      |
      +------------+------------------+
      | Block B                       |
      +------------+------------------+
      | Order more | Fixed the leak   |
      | paint      |                  |
      +------------+------------------+
      | None       | Order more paint |
      +------------+------------------+
      | Order more | Book a roofer    |
      | paint      |                  |
      +------------+------------------+

      """
  })
}

test "a row that fits a page by itself isn't divided to stay with its title" with scenarios {
  input = `[["Roof", "Done"], [{"text": "Block B", "span": 2}], ["Boiler", "Drain\nFlush\nRefill\nBleed"]]`
  with_tool(() => {
    ran = run_command("--width 19 --page-length 8 --keep-titles", input: input)
    expect ran.stderr.lines().has("new: 13 lines on 2 pages, widths 6 6")

    // Only the option has the title counted.
    without = run_command("--width 19 --page-length 8", input: input)
    expect ran == CommandResult { ..without, stderr: "{without.stderr}titles left behind: 1\n" }
  })
}

test "a title that's left behind is counted, after the two heights" with scenarios {
  input = `[[{"text": "Block B", "span": 2}], ["Gutter", "$180.00\n$12.00\n$95.50\n$40.00"]]`
  with_tool(() => {
    ran = run_command("--width 20 --page-length 8 --keep-titles", input: input)
    expect ran.exit_code == 0 and ran.stderr == """
      old: 11 lines on 2 pages, widths 6 7
      new: 11 lines on 2 pages, widths 6 7
      titles left behind: 1

      """

    expect ran.stdout == """
               Page 1 of 2
      +------------------+
      | Block B          |
      +------------------+
      \u{c}         Page 2 of 2
      +--------+---------+
      | Gutter | $180.00 |
      |        | $12.00  |
      |        | $95.50  |
      |        | $40.00  |
      +--------+---------+

      """
  })
}

test "of several titles, just those on an earlier page than their row are counted" with scenarios {
  input = `[[{"text": "Mill Lane", "span": 2}], [{"text": "Block A", "span": 2}], [{"text": "Outside", "span": 2}], ["Gutter", "$180.00\n$12.00\n$95.50"], [{"text": "Block B", "span": 2}], ["Gate", "$12.00"]]`
  with_tool(() => {
    ran = run_command("--width 20 --page-length 8 --keep-titles", input: input)
    expect ran.exit_code == 0 and ran.stderr.ends_with("\ntitles left behind: 2\n")
    expect ran.stdout == """
               Page 1 of 3
      +------------------+
      | Mill Lane        |
      +------------------+
      | Block A          |
      +------------------+
      \u{c}         Page 2 of 3
      +------------------+
      | Outside          |
      +--------+---------+
      | Gutter | $180.00 |
      |        | $12.00  |
      |        | $95.50  |
      +--------+---------+
      \u{c}         Page 3 of 3
      +------------------+
      | Block B          |
      +--------+---------+
      | Gate   |  $12.00 |
      +--------+---------+

      """
  })
}

test "bad options for pages exit with 2" with scenarios {
  (options, reason) = each(
    ("--page-length 3", "at least 4"),
    ("--page-length 4.5", "--page-length"),
    ("--page-length 9 --headings -1", "--headings"),
    ("--headings 1", "--headings needs --page-length"),
    ("--headings 0", "--headings needs --page-length"),
    ("--keep-titles", "--keep-titles needs --page-length"),
    ("--page-length 9 --headings 1", "leaves no other row"),
    ("--page-length 9 --headings 2 --width 5", "leaves no other row"),
  )

  with_tool(() => {
    ran = run_command("rent {options}")
    expect ran.exit_code == 2 and ran.stdout == "" and ran.stderr.contains(reason)
  })
}
