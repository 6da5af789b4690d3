// These tests run the real main, and the real Python, on a simulated machine.
import server/scenarios { CommandResult, run_command }
import ./old_module { OldModule }

const rent = `[[950, "Rent for the flat"]]`

fn with_tool(scene: fn()) {
  scenarios.run(main, autostart: false, files: [("rent", rent)], scene)
}

test "a table is read from a file or from standard input" with scenarios {
  expected = CommandResult {
    stdout: "+-----+----------+\n| 950 | Rent for |\n|     | the flat |\n+-----+----------+\n",
    stderr: "old: 5 lines, widths 1 10, but not valid: it splits \"950\" (row 1, column 1)\nnew: 4 lines, widths 3 8\n",
  }

  with_tool(() => {
    expect run_command("rent --width 18") == expected
    expect run_command("-w 18", input: rent) == expected
    expect run_command("- -w 18", input: rent) == expected
    expect run_command("rent").stdout.lines()[0].size == 80
  })
}

test "a table that can't fit is refused with the reason" with scenarios {
  with_tool(() => {
    expect run_command("rent -w 10") == CommandResult {
      exit_code: 1,
      stderr: "fit: the table can't fit a page 10 wide: it needs a width of 11: 3 for \"950\" (row 1, column 1), and 8 for the borders and any other columns\n",
    }
  })
}

test "numbers with ideographic spaces between them can go on separate lines" with scenarios {
  input = `[["1001\u30001002\u30001003"]]`
  with_tool(() => {
    expect run_command(each("-w 14", "-w 14 --whole-words"), input: input).stdout
      == "+------------+\n| 1001\u{3000}1002 |\n| \u{3000}1003     |\n+------------+\n"
  })
}

test "an amount isn't parted from its minus sign or its ten thousands to save a line"
    with scenarios {
  (amount, page) = each(("-HK$1,200", 24), ("3万5000", 22))
  input = "[[\"{amount}\", \"aaa bbb ccc ddd eee fff\"]]"
  with_tool(() => {
    expect run_command("-w {page}", input: input).stdout.contains(" {amount} |")
  })
}

test "a number that's grouped with spaces stays on one line, but a list needn't" with scenarios {
  with_tool(() => {
    expect run_command("-w 24", input: `[["1 234 567", "aaa bbb ccc ddd eee fff"]]`).stdout
      .contains(" 1 234 567 |")

    amounts = `[["1 234 567", "aaa bbb ccc ddd eee fff"], ["12 500", "ok"]]`
    expect run_command("-w 23", input: amounts).stdout == """
      +-----------+---------+
      | 1 234 567 | aaa bbb |
      |           | ccc ddd |
      |           | eee fff |
      +-----------+---------+
      |    12 500 | ok      |
      +-----------+---------+

      """

    expect run_command("-w 15", input: `[["101 102 103 104 105 106"], ["-1 234,50"]]`).stdout == """
      +-------------+
      | 101 102 103 |
      | 104 105 106 |
      +-------------+
      |   -1 234,50 |
      +-------------+

      """
  })
}

test "a reference isn't cut so that it looks negative" with scenarios {
  with_tool(() => {
    expect run_command("-w 24", input: `[["INV-1042", "aaa bbb ccc ddd eee fff"]]`).stdout
      .contains(" INV-1042 |")
    expect run_command("-w 26", input: `[["INV-1042", "06-June-2027"]]`) == CommandResult {
      exit_code: 1,
      stderr: "fit: the table can't fit a page 26 wide: it needs a width of 27: 8 for \"INV-1042\" (row 1, column 1), 12 for \"06-June-2027\" (row 1, column 2), and 7 for the borders and any other columns\n",
    }
  })
}

const repairs = `[["Owner", "Work done"], ["Kowalski", "Drained the loop, replaced the pump and bled every radiator"], ["Patel", "Cleared the gutters and booked a roofer"]]`

test "words are kept whole, even if that takes more lines" with scenarios {
  with_tool(() => {
    expect run_command("--width 30", input: repairs).stdout == """
      +----------+-----------------+
      | Owner    | Work done       |
      +----------+-----------------+
      | Kowalski | Drained the     |
      |          | loop, replaced  |
      |          | the pump and    |
      |          | bled every      |
      |          | radiator        |
      +----------+-----------------+
      | Patel    | Cleared the     |
      |          | gutters and     |
      |          | booked a roofer |
      +----------+-----------------+

      """
  })
}

test "--shortest cuts words to save lines" with scenarios {
  with_tool(() => {
    expect run_command("--width 22 --shortest", input: repairs).stdout == """
      +-----+--------------+
      | Own | Work done    |
      | er  |              |
      +-----+--------------+
      | Kow | Drained the  |
      | als | loop,        |
      | ki  | replaced the |
      |     | pump and     |
      |     | bled every   |
      |     | radiator     |
      +-----+--------------+
      | Pat | Cleared the  |
      | el  | gutters and  |
      |     | booked a     |
      |     | roofer       |
      +-----+--------------+

      """
  })
}

test "a word is cut rather than be taller than a valid old layout" with scenarios {
  with_tool(() => {
    expect run_command("--width 24", input: repairs).stdout == """
      +-------+--------------+
      | Owner | Work done    |
      +-------+--------------+
      | Kowal | Drained the  |
      | ski   | loop,        |
      |       | replaced the |
      |       | pump and     |
      |       | bled every   |
      |       | radiator     |
      +-------+--------------+
      | Patel | Cleared the  |
      |       | gutters and  |
      |       | booked a     |
      |       | roofer       |
      +-------+--------------+

      """
  })
}

test "a crowded page has its longest words cut first" with scenarios {
  input = `[["Fitzgerald", "Closed", "Roof and drain were made good in a day"], ["Brown", "Open", "New lock"]]`
  with_tool(() => {
    expect run_command("--width 26", input: input).stdout == """
      +-------+--------+-------+
      | Fitzg | Closed | Roof  |
      | erald |        | and   |
      |       |        | drain |
      |       |        | were  |
      |       |        | made  |
      |       |        | good  |
      |       |        | in a  |
      |       |        | day   |
      +-------+--------+-------+
      | Brown | Open   | New   |
      |       |        | lock  |
      +-------+--------+-------+

      """
  })
}

test "a link is cut before a name is" with scenarios {
  input = `[["Kowalski", "https://example.com/orders/archive/invoice.pdf"]]`
  with_tool(() => {
    expect run_command("--width 27", input: input).stdout == """
      +----------+--------------+
      | Kowalski | https://exam |
      |          | ple.com/orde |
      |          | rs/archive/i |
      |          | nvoice.pdf   |
      +----------+--------------+

      """
  })
}

test "--whole-words gives up a line, or the table, before it cuts a word" with scenarios {
  input = `[["Boiler", "aa bb cc dd ee ff"]]`
  with_tool(() => {
    expect run_command("-w 18 --shortest", input: input).stderr
      .ends_with("new: 4 lines, widths 3 8\n")
    expect run_command(
      each("-w 18 --whole-words", "-w 18 --whole-words --shortest"),
      input: input,
    ).stderr.ends_with("new: 5 lines, widths 6 5\n")
    expect run_command("-w 14 --whole-words", input: input).stderr.contains(`6 for "Boiler"`)
  })
}

test "bad input exits with 2" with scenarios {
  with_tool(() => {
    expect run_command("x")
      == CommandResult { exit_code: 2, stderr: "fit: \"x\": no such file or folder\n" }
    expect run_command("", input: "[]")
      == CommandResult { exit_code: 2, stderr: "fit: bad table: the table has no cells\n" }
    expect run_command("rent -w 0").exit_code == 2
  })
}

test "nothing is printed if the wrapper splits a number" with scenarios {
  with_tool(() => {
    OldModule.lines.answer_next([["95", "0"], ["Rent for", "the flat"]])
    expect run_command("rent -w 18")
      == CommandResult { exit_code: 3, stderr: "fit: the Python wrapper gave a wrong answer\n" }
  })
}
