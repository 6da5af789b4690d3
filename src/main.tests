// These tests run the real main, and the real Python, on a simulated machine. They cover its input,
// options and exit codes, and those in end_to_end/ cover what it prints.
import server/scenarios { CommandResult, run_command }
import ./old_module { OldModule }

const rent = `[[950, "Rent for the flat"]]`

pub fn with_tool(scene: fn()) {
  scenarios.run(main, autostart: false, files: [("rent", rent)], scene)
}

// Returns the table that's printed, and expects the command to succeed with this line in its
// summary.
pub fn printed(options: Str, input: Str, summary: Str) -> Text {
  ran = run_command(options, input: input)
  expect ran.exit_code == 0 and ran.stderr.lines().has(summary)
  ran.stdout
}

test "a table is read from a file or from standard input" with scenarios {
  expected = CommandResult {
    stdout: "+-----+----------+\n| 950 | Rent for |\n|     | the flat |\n+-----+----------+\n",
    stderr: "old: 5 lines, widths 1 10, but not valid: it splits \"950\" (row 1, column 1)\nnew: 4 lines, widths 3 8\n",
  }

  with_tool(() => {
    expect run_command("rent --width 18") == expected
    expect run_command("-w 18", input: rent) == expected
    expect run_command("- -w 18", input: rent) == expected
    expect run_command("rent").stdout.lines()[0].size == 80
  })
}

test "a table that can't fit is refused with the reason" with scenarios {
  with_tool(() => {
    expect run_command("rent -w 10") == CommandResult {
      exit_code: 1,
      stderr: "fit: the table can't fit a page 10 wide: it needs a width of 11: 3 for \"950\" (row 1, column 1), and 8 for the borders and any other columns\n",
    }
  })
}

test "bad input exits with 2" with scenarios {
  with_tool(() => {
    expect run_command("x")
      == CommandResult { exit_code: 2, stderr: "fit: \"x\": no such file or folder\n" }
    expect run_command("", input: "[]")
      == CommandResult { exit_code: 2, stderr: "fit: bad table: the table has no cells\n" }
    expect run_command("rent -w 0").exit_code == 2
  })
}

test "a character that would upset the printer is refused with its place" with scenarios {
  with_tool(() => {
    expect run_command("", input: `[["Roof", "Done"], ["Gate", "5\u001b[2J"]]`) == CommandResult {
      exit_code: 2,
      stderr: "fit: bad table: row 2, column 2: U+001B can't be printed\n",
    }
  })
}

test "nothing is printed if the wrapper splits a number" with scenarios {
  with_tool(() => {
    OldModule.lines.answer_next([["95", "0"], ["Rent for", "the flat"]])
    expect run_command("rent -w 18")
      == CommandResult { exit_code: 3, stderr: "fit: the Python wrapper gave a wrong answer\n" }
  })
}

test "bad options for pages exit with 2" with scenarios {
  (options, reason) = each(
    ("--page-length 3", "at least 4"),
    ("--page-length 4.5", "--page-length"),
    ("--page-length 9 --headings -1", "--headings"),
    ("--headings 1", "--headings needs --page-length"),
    ("--headings 0", "--headings needs --page-length"),
    ("--keep-titles", "--keep-titles needs --page-length"),
    ("--page-length 9 --headings 1", "leaves no other row"),
    ("--page-length 9 --headings 2 --width 5", "leaves no other row"),
  )

  with_tool(() => {
    ran = run_command("rent {options}")
    expect ran.exit_code == 2 and ran.stdout == "" and ran.stderr.contains(reason)
  })
}
