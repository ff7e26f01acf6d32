// `check -n`, which counts a draft's words and blanks against an order.
import server/scenarios { CommandResult, run_command, write_file }
import ../main { not_passed, with_tool }

test "a poem of the ordered length passes" with scenarios {
  with_tool(() => {
    expect run_command("check 22/7 -n 5", input: "How I wish\nto remember\n") == CommandResult {
      stdout: "In step. The poem spells 3.1428\nOrdered: 5. Blanks to fill: 0. Words to add: 0.\n",
    }

    expect run_command("check 22/7 draft -n 0").exit_code == 2
  })
}

test "a poem that's short of its order is unfinished" with scenarios {
  with_tool(() => {
    expect run_command("check sqrt:2 draft -n 6") == not_passed([
      "In step, but unfinished.",
      "Ordered: 6. Blanks to fill: 0. Words to add: 2.",
      "Next word lengths: 2 1",
    ])

    expect run_command("check sqrt:2 -n 3", input: "") == not_passed([
      "The draft has no words yet.",
      "Ordered: 3. Blanks to fill: 0. Words to add: 3.",
      "Next word lengths: 1 4 1",
    ])

    // Only the digits that the draft can reach are worked out.
    expect run_command("check sqrt:2 draft -n 9223372036854775807") == not_passed([
      "In step, but unfinished.",
      "Ordered: 9223372036854775807. Blanks to fill: 0. Words to add: 9223372036854775803.",
      "Next word lengths: 2 1 3 5 6",
    ])
  })
}

test "no reading goes past the order" with scenarios {
  with_tool(() => {
    expect run_command("check sqrt:2 -n 6", input: "I knew a song,\nto sea\n") == not_passed([
      "line 2, word 2: \"sea\" has 3 letters, but needs 1",
      "1 slip. Once mended, the poem spells 1.41421",
      "Ordered: 6. Blanks to fill: 0. Words to add: 0.",
    ])

    expect run_command("check sqrt:2 --count 4", input: "I knew a song\nof a\n") == not_passed([
      "line 2, word 1: \"of\" is an extra word",
      "line 2, word 2: \"a\" is an extra word",
      "2 slips. Once mended, the poem spells 1.414",
      "Ordered: 4. Blanks to fill: 0. Words to add: 0.",
    ])
  })
}

test "a blank is listed among the slips, with a missing word's suggestions" with scenarios {
  with_tool(() => {
    write_file("draft.txt", "I    ____ _ song\n1    4    1 4\n\n___ a\n2   1\n")
    write_file("words.txt", "a\nI\nwe\nto\nsea\nknew\nsong\nmoon\nriver\nharbor\n")
    expect run_command("check sqrt:2 draft.txt -n 8 -w words.txt") == not_passed([
      "line 1, word 2: a blank of 4 letters is still to fill",
      "  try: knew, song, moon",
      "line 1, word 3: a blank of 1 letter is still to fill",
      "  try: a, I",
      "line 4, word 1: \"___\" has 3 letters, but needs 2",
      "  try: we, to",
      "1 slip. Once mended, the poem spells 1.41421",
      "Ordered: 8. Blanks to fill: 2. Words to add: 2.",
      "Next word lengths: 3 5",
    ])
  })
}

test "a wrong blank's punctuation doesn't reorder its suggestions" with scenarios {
  with_tool(() => {
    write_file("list", "moon don't")
    expect run_command("check 4 -n 1 -w list", input: "___'__").stdout
      .starts_with("line 1, word 1: \"___'__\" has 5 letters, but needs 4\n  try: moon, don't\n")
  })
}

test "a blank can be extra, or have a word missing before it" with scenarios {
  with_tool(() => {
    expect run_command("check 123456 -n 6 -w words", input: "__ sea moon ________ river harbor")
      == not_passed([
        "line 1, word 1: a word of 1 letter is missing before \"__\"",
        "  try: I",
        "line 1, word 1: a blank of 2 letters is still to fill",
        "  the word list has none of that length",
        "line 1, word 4: \"________\" is an extra word",
        "2 slips. Once mended, the poem spells 123456",
        "Ordered: 6. Blanks to fill: 1. Words to add: 0.",
      ])
  })
}

test "a poem with a blank is unfinished" with scenarios {
  with_tool(() => {
    expect run_command("check sqrt:1990-07-14 -n 12", input: "Rain sang (______), a\n")
      == not_passed([
        "line 1, word 3: a blank of 6 letters is still to fill",
        "In step, but unfinished.",
        "Ordered: 12. Blanks to fill: 1. Words to add: 8.",
        "Next word lengths: 10 2 1 6 3",
      ])

    expect run_command("check sqrt:2 -n 2", input: "I ____") == not_passed([
      "line 1, word 2: a blank of 4 letters is still to fill",
      "In step, but unfinished.",
      "Ordered: 2. Blanks to fill: 1. Words to add: 0.",
    ])
  })
}

test "a blank is blamed before a written word is" with scenarios {
  with_tool(() => {
    expect run_command("mend sqrt:2 -n 4", input: "I ____ knew a song")
      == CommandResult { stdout: "I knew a song" }
    expect run_command(
      "mend sqrt:2 -n 7",
      input: "_ ____ _ ____\nI knew a song\n__ _ ___\nof a sea\n",
    ) == CommandResult { stdout: "\nI knew a song\n\nof a sea\n" }
    expect run_command("check sqrt:2 -n 4", input: "I knew a ____ song\n") == not_passed([
      "line 1, word 4: \"____\" is an extra word",
      "1 slip. Once mended, the poem spells 1.414",
      "Ordered: 4. Blanks to fill: 0. Words to add: 0.",
    ])
  })
}
