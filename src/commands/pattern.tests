import server/scenarios { CommandResult, run_command }
import ../main { with_tool }
import ./poet
import ./targets { Amount, Target }

test "pattern prints a blank for each digit" with scenarios {
  with_tool(() => {
    expect run_command("pattern sqrt:1990-07-14 -n 6 --per-line 4") == CommandResult {
      stdout: "____ ____ ______ _\n4    4    6      1\n\n__________ __\n0          2\n",
    }

    expect run_command("pattern 1/70 -n 5 --per-line 3")
      == CommandResult { stdout: "__________ _ ____\n0          1 4\n\n__ ________\n2  8\n" }
    expect run_command("pattern 1/7 --per-line 0").exit_code == 2
  })
}

// Either option may be left out.
test "the pattern, filled in with letters, passes the check" (
  target: Target,
  count: Amount?,
  per_line: Amount?,
) with scenarios {
  number = target.text()
  count_option = count.map(n => " -n {n}") else ""
  width_option = per_line.map(n => " --per-line {n}") else ""
  with_tool(() => {
    page = run_command("pattern {number}{count_option}{width_option}").stdout
    spelled = run_command("digits {number}{count_option}").stdout
    expect run_command("check {number}", input: page.replace("_", "a")).stdout
      .starts_with("In step. The poem spells {spelled}")

    // Against an order, every blank fits, and the poem passes only once they're filled.
    ordered = "check {number} -n {count else 30}"
    expect run_command(ordered, input: page.replace("_", "a")).exit_code == 0
    unfilled = run_command(ordered, input: page)
    expect unfilled.exit_code == 1
    expect unfilled.stdout.lines().last_items(2) == [
      "In step, but unfinished.",
      "Ordered: {count else 30}. Blanks to fill: {count else 30}. Words to add: 0.",
    ]

    // Every row but the last is full, and each digit is below the start of its blank.
    lines = page.lines()
    rows = poet.lengths_of(spelled).chunks(per_line else 6).map(row => copy row)
    expect rows.sum(row => row.size) == (count else 30)
    expect lines.size == 3 * rows.size - 1
    for at, row in rows {
      blanks = lines[3 * at]
      labels = lines[3 * at + 1]
      expect blanks.split(' ').map(blank => Int(blank.size)) == row
      expect poet.lengths_of(labels) == row
      for column in 0..blanks.size {
        starts_blank = column == 0 or blanks[column - 1] == ' '
        expect starts_blank == (labels.get(column) is some('0'..='9'))
      }
    }
  })
}
