// The command cuts a word only as a last resort, unless an option says otherwise.
import server/scenarios { CommandResult, run_command }
import ../main { printed, with_tool }

const repairs = `[["Owner", "Work done"], ["Kowalski", "Drained the loop, replaced the pump and bled every radiator"], ["Patel", "Cleared the gutters and booked a roofer"]]`

test "words are kept whole, even if that takes more lines" with scenarios {
  with_tool(() => {
    expect run_command("--width 30", input: repairs).stdout == """
      +----------+-----------------+
      | Owner    | Work done       |
      +----------+-----------------+
      | Kowalski | Drained the     |
      |          | loop, replaced  |
      |          | the pump and    |
      |          | bled every      |
      |          | radiator        |
      +----------+-----------------+
      | Patel    | Cleared the     |
      |          | gutters and     |
      |          | booked a roofer |
      +----------+-----------------+

      """
  })
}

test "--shortest cuts words to save lines" with scenarios {
  with_tool(() => {
    expect run_command("--width 22 --shortest", input: repairs).stdout == """
      +-----+--------------+
      | Own | Work done    |
      | er  |              |
      +-----+--------------+
      | Kow | Drained the  |
      | als | loop,        |
      | ki  | replaced the |
      |     | pump and     |
      |     | bled every   |
      |     | radiator     |
      +-----+--------------+
      | Pat | Cleared the  |
      | el  | gutters and  |
      |     | booked a     |
      |     | roofer       |
      +-----+--------------+

      """
  })
}

test "a word is cut rather than be taller than a valid old layout" with scenarios {
  with_tool(() => {
    expect run_command("--width 24", input: repairs).stdout == """
      +-------+--------------+
      | Owner | Work done    |
      +-------+--------------+
      | Kowal | Drained the  |
      | ski   | loop,        |
      |       | replaced the |
      |       | pump and     |
      |       | bled every   |
      |       | radiator     |
      +-------+--------------+
      | Patel | Cleared the  |
      |       | gutters and  |
      |       | booked a     |
      |       | roofer       |
      +-------+--------------+

      """
  })
}

test "a crowded page has its longest words cut first" with scenarios {
  input = `[["Fitzgerald", "Closed", "Roof and drain were made good in a day"], ["Brown", "Open", "New lock"]]`
  with_tool(() => {
    expect run_command("--width 26", input: input).stdout == """
      +-------+--------+-------+
      | Fitzg | Closed | Roof  |
      | erald |        | and   |
      |       |        | drain |
      |       |        | were  |
      |       |        | made  |
      |       |        | good  |
      |       |        | in a  |
      |       |        | day   |
      +-------+--------+-------+
      | Brown | Open   | New   |
      |       |        | lock  |
      +-------+--------+-------+

      """
  })
}

test "a link is cut before a name is" with scenarios {
  input = `[["Kowalski", "https://example.com/orders/archive/invoice.pdf"]]`
  with_tool(() => {
    expect run_command("--width 27", input: input).stdout == """
      +----------+--------------+
      | Kowalski | https://exam |
      |          | ple.com/orde |
      |          | rs/archive/i |
      |          | nvoice.pdf   |
      +----------+--------------+

      """
  })
}

test "--whole-words gives up a line, or the table, before it cuts a word" with scenarios {
  input = `[["Boiler", "aa bb cc dd ee ff"]]`
  with_tool(() => {
    expect run_command("-w 18 --shortest", input: input).stderr
      .ends_with("new: 4 lines, widths 3 8\n")
    expect run_command(
      each("-w 18 --whole-words", "-w 18 --whole-words --shortest"),
      input: input,
    ).stderr.ends_with("new: 5 lines, widths 6 5\n")
    expect run_command("-w 14 --whole-words", input: input).stderr.contains(`6 for "Boiler"`)
  })
}

test "--whole-words keeps a name whole that would otherwise be cut" with scenarios {
  input = `[["Owner", "Work done"], ["Kowalski", "Drained the loop, replaced the pump and bled every radiator"], ["Patel", "Cleared the gutters and booked a roofer"]]`
  with_tool(() => {
    summary = "new: 18 lines, widths 8 9"
    expect printed("--width 24 --whole-words", input, summary) == """
      +----------+-----------+
      | Owner    | Work done |
      +----------+-----------+
      | Kowalski | Drained   |
      |          | the loop, |
      |          | replaced  |
      |          | the pump  |
      |          | and bled  |
      |          | every     |
      |          | radiator  |
      +----------+-----------+
      | Patel    | Cleared   |
      |          | the       |
      |          | gutters   |
      |          | and       |
      |          | booked a  |
      |          | roofer    |
      +----------+-----------+

      """
  })
}

test "a width is avoided if the wrapper would cut a word next to a wide space" with scenarios {
  input = `[["abc\u3000defg", "a b c d e"]]`
  with_tool(() => {
    summary = "new: 4 lines, widths 5 8"
    expect printed("--width 20", input, summary) == """
      +-------+----------+
      | abc\u{3000} | a b c d  |
      | defg  | e        |
      +-------+----------+

      """
  })
}
