// The command keeps each number on one line, and aligns it right.
import server/scenarios { CommandResult, run_command, write_file }
import ../main { printed, with_tool }

test "numbers with ideographic spaces between them can go on separate lines" with scenarios {
  input = `[["1001\u30001002\u30001003"]]`
  with_tool(() => {
    expect run_command(each("-w 14", "-w 14 --whole-words"), input: input).stdout
      == "+------------+\n| 1001\u{3000}1002 |\n| \u{3000}1003     |\n+------------+\n"
  })
}

test "an amount isn't parted from its minus sign or its ten thousands to save a line"
    with scenarios {
  (amount, page_width) = each(("-HK$1,200", 24), ("3万5000", 22))
  input = "[[\"{amount}\", \"aaa bbb ccc ddd eee fff\"]]"
  with_tool(() => {
    expect run_command("-w {page_width}", input: input).stdout.contains(" {amount} |")
  })
}

test "a number that's grouped with spaces stays on one line, but a list needn't" with scenarios {
  with_tool(() => {
    expect run_command("-w 24", input: `[["1 234 567", "aaa bbb ccc ddd eee fff"]]`).stdout
      .contains(" 1 234 567 |")

    amounts = `[["1 234 567", "aaa bbb ccc ddd eee fff"], ["12 500", "ok"]]`
    expect run_command("-w 23", input: amounts).stdout == """
      +-----------+---------+
      | 1 234 567 | aaa bbb |
      |           | ccc ddd |
      |           | eee fff |
      +-----------+---------+
      |    12 500 | ok      |
      +-----------+---------+

      """

    expect run_command("-w 15", input: `[["101 102 103 104 105 106"], ["-1 234,50"]]`).stdout == """
      +-------------+
      | 101 102 103 |
      | 104 105 106 |
      +-------------+
      |   -1 234,50 |
      +-------------+

      """
  })
}

test "a reference isn't cut so that it looks negative" with scenarios {
  with_tool(() => {
    expect run_command("-w 24", input: `[["INV-1042", "aaa bbb ccc ddd eee fff"]]`).stdout
      .contains(" INV-1042 |")
    expect run_command("-w 26", input: `[["INV-1042", "06-June-2027"]]`) == CommandResult {
      exit_code: 1,
      stderr: "fit: the table can't fit a page 26 wide: it needs a width of 27: 8 for \"INV-1042\" (row 1, column 1), 12 for \"06-June-2027\" (row 1, column 2), and 7 for the borders and any other columns\n",
    }
  })
}

test "a refund keeps its minus sign, whatever its currency" with scenarios {
  with_tool(() => {
    summary = "new: 4 lines, widths 2 11"
    expect printed("--width 20", `[["Tax", "-S/1,250.00"]]`, summary) == """
      +----+-------------+
      | Ta | -S/1,250.00 |
      | x  |             |
      +----+-------------+

      """
  })
}

test "a currency may have four letters, in any script, and any no-break space" with scenarios {
  input = `[["Refund", "-CHF\u202f1250.00"], ["Fee", "-руб.95.50"], ["Tax", "-FCFA\u00a01,250"]]`
  with_tool(() => {
    summary = "new: 8 lines, widths 3 12"
    expect printed("--width 22", input, summary) == """
      +-----+--------------+
      | Ref | -CHF\u{202f}1250.00 |
      | und |              |
      +-----+--------------+
      | Fee |   -руб.95.50 |
      +-----+--------------+
      | Tax |  -FCFA\u{a0}1,250 |
      +-----+--------------+

      """
  })
}

test "a table is refused rather than part a number from its sign, currency or exponent"
    with scenarios {
  (number, page_width, needed) = each(
    ("-U.S.$1,250.00", 16, 18),
    ("1.250,00\u{a0}EUR", 15, 16),
    ("1.250,00\u{a0}DKK-", 13, 17),
    ("Счёт-1042", 9, 13),
    ("INV–1042", 9, 12),
    ("１．５Ｅ－０５", 12, 18),
  )

  with_tool(() => {
    ran = run_command("--width {page_width}", input: "[[\"{number}\"]]")
    expect ran.exit_code == 1 and ran.stdout == ""
    expect ran.stderr.contains("needs a width of {needed}: {needed - 4} for \"{number}\"")
  })
}

test "an old layout that cuts an amount from its sign isn't valid" with scenarios {
  with_tool(() => {
    expect run_command("--width 20", input: `[["Tax", "-S/1,250.00"], ["Refund", ""]]`).stderr
      .contains(`widths 4 9, but not valid: it splits "-S/1,250.00" (row 1, column 2)`)
  })
}

test "an amount with its currency after it is aligned right, but other words aren't"
    with scenarios {
  input = `[["1.250,00\u00a0EUR"], ["95,50\u00a0EUR"], ["95,50\u00a0€"], ["1 250\u00a0zł"], ["1,250円"], ["3京5000兆"], ["合計1,250円"], ["2-bed"], ["Müller-5"]]`
  with_tool(() => {
    summary = "new: 19 lines, widths 16"
    expect printed("--width 20", input, summary) == """
      +------------------+
      |     1.250,00\u{a0}EUR |
      +------------------+
      |        95,50\u{a0}EUR |
      +------------------+
      |          95,50\u{a0}€ |
      +------------------+
      |         1 250\u{a0}zł |
      +------------------+
      |          1,250円 |
      +------------------+
      |        3京5000兆 |
      +------------------+
      | 合計1,250円      |
      +------------------+
      | 2-bed            |
      +------------------+
      | Müller-5         |
      +------------------+

      """
  })
}

test "a word with a digit and four letters is whole, but one with five may be cut" with scenarios {
  input = `[["Invoice", "Счёт-1042"], ["Refund", "-Soles/1,250"]]`
  with_tool(() => {
    summary = "new: 7 lines, widths 4 9"
    expect printed("--width 20", input, summary) == """
      +------+-----------+
      | Invo | Счёт-1042 |
      | ice  |           |
      +------+-----------+
      | Refu | -Soles    |
      | nd   | /1,250    |
      +------+-----------+

      """
  })
}

test "a JSON number is printed as it's written, and aligned right as an amount is" with scenarios {
  with_tool(() => {
    write_file(
      "costs.json",
      `[["Drained the heating loop, replaced the pump and bled a radiator.", 1.50], [null, "£1,250.50"]]`,
    )
    expect printed("costs.json", "", "new: 5 lines, widths 64 9") == """
      +------------------------------------------------------------------+-----------+
      | Drained the heating loop, replaced the pump and bled a radiator. |      1.50 |
      +------------------------------------------------------------------+-----------+
      |                                                                  | £1,250.50 |
      +------------------------------------------------------------------+-----------+

      """
  })
}

test "a table is taller than an old one that splits a number" with scenarios {
  input = `[[1250, "aaa bbb ccc d"]]`
  with_tool(() => {
    summary = `old: 4 lines, widths 2 7, but not valid: it splits "1250" (row 1, column 1)`
    expect printed("-w 16", input, summary) == """
      +------+-------+
      | 1250 | aaa   |
      |      | bbb   |
      |      | ccc d |
      +------+-------+

      """
  })
}

test "a word with many letters is cut around the number in it" with scenarios {
  input = `[["balance:1,250.00"], ["ORDER-1042"], ["refunds=HK$1,250"], ["accuracy=1.e-05"], ["合計金額3万5000円"], ["12-bedroomed"]]`
  with_tool(() => {
    summary = "new: 18 lines, widths 10"
    expect printed("--width 14", input, summary) == """
      +------------+
      | balance    |
      | :1,250.00  |
      +------------+
      | ORDER-1042 |
      +------------+
      | refunds    |
      | =HK$1,250  |
      +------------+
      | accuracy   |
      | =1.e-05    |
      +------------+
      | 合計金額   |
      | 3万5000円  |
      +------------+
      | 12-bedroom |
      | ed         |
      +------------+

      """
  })
}
