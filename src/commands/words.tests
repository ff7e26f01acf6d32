// How words are read, as that shows in a report and on a sheet.
import server/scenarios { CommandResult, run_command, write_file }
import ../main { not_passed, with_tool }

test "only letters count, however a word is typed" with scenarios {
  draft = "\u{fb01}ne cafe\u{301}—U.S.-made & 1990\ndon’t…a.m. 1990s\n"
  with_tool(() => {
    expect run_command("check 446421", input: draft) == CommandResult {
      stdout: "In step. The poem spells 446421\nNext word lengths: 10 10 10 10 10\n",
    }
  })
}

test "an abbreviation after a hyphen or an apostrophe is one word" with scenarios {
  draft = "an ex-G.I. sang\nl'O.N.U. dort\ndon't.I\n"
  with_tool(() => {
    expect run_command("check 2444441 -n 7", input: draft) == CommandResult {
      stdout: "In step. The poem spells 2444441\nOrdered: 7. Blanks to fill: 0. Words to add: 0.\n",
    }

    expect run_command("mend 2444441 -n 7", input: draft) == CommandResult { stdout: draft }
    expect run_command("check sqrt:2 -n 4", input: "I non-U.S. song\n") == not_passed([
      "line 1, word 2: \"non-U.S\" is an extra word",
      "1 slip. Once mended, the poem spells 1.4",
      "Ordered: 4. Blanks to fill: 0. Words to add: 2.",
      "Next word lengths: 1 4",
    ])
  })
}

test "a quoted word keeps its quotes, and isn't offered with one" with scenarios {
  with_tool(() => {
    expect run_command("mend sqrt:2 -n 4", input: "I ’knows’ a 'songs.'")
      == CommandResult { stdout: "I ’____’ a '____.'" }

    write_file("words.txt", "song 'song,' 'tis,'twas\n")
    expect run_command("check sqrt:2 -n 4 -w words.txt", input: "I knew a '____?!'\n")
      == not_passed([
        "line 1, word 4: a blank of 4 letters is still to fill",
        "  try: song, 'twas",
        "In step, but unfinished.",
        "Ordered: 4. Blanks to fill: 1. Words to add: 0.",
      ])
  })
}

test "a quote with an underscore after it closes nothing, so it goes with the word" with scenarios {
  with_tool(() => {
    expect run_command("mend sqrt:2 -n 4", input: "I '_knows_' a _'songs'_\n")
      == CommandResult { stdout: "I '____' a ____\n" }
  })
}

test "a word's own brackets go with it, and those around it stay" with scenarios {
  draft = "I knew a song\nof a (re)turning\nunder [bright(est)]\n"
  with_tool(() => {
    expect run_command("mend sqrt:2 -n 9", input: draft)
      == CommandResult { stdout: "I knew a song\nof a ___\nunder [______]\n" }

    write_file("words.txt", "sea(s) (re)do (moon)\n")
    expect run_command("check 4 -n 1 -w words.txt", input: "____") == not_passed([
      "line 1, word 1: a blank of 4 letters is still to fill",
      "  try: sea(s), (re)do, moon",
      "In step, but unfinished.",
      "Ordered: 1. Blanks to fill: 1. Words to add: 0.",
    ])
  })
}
