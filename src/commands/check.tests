// `check` with no order.
import server/scenarios { CommandResult, run_command, write_file }
import ../main { not_passed, refusal, with_tool }

test "check reads a file or standard input, and exits with 1 for a slip" with scenarios {
  with_tool(() => {
    in_step = CommandResult {
      stdout: "In step. The poem spells 1.414\nNext word lengths: 2 1 3 5 6\n",
    }

    expect run_command("check sqrt:2 draft") == in_step
    expect run_command("check sqrt:2", input: "I knew a bird") == in_step
    expect run_command("check sqrt:2 -", input: "I knew a bird") == in_step

    slipped = run_command("check sqrt:2", input: "I knew a sparrow")
    expect slipped.exit_code == 1
    expect slipped.stdout.starts_with("line 1, word 4: \"sparrow\" has 7 letters, but needs 4\n")
  })
}

test "check suggests words for a missing or wrong word, and none for an extra one" with scenarios {
  with_tool(() => {
    draft = "knew a sparrow\nin a tin of gold's hollow\nof tin crate"
    expected = """
      line 1, word 1: a word of 1 letter is missing before "knew"
        try: I
      line 1, word 3: "sparrow" has 7 letters, but needs 4
        try: spar, moon
      line 2, word 4: "of" is an extra word
      line 3, word 3: "crate" has 5 letters, but needs 7
        the word list has none of that length
      4 slips. Once mended, the poem spells 1.41421356237
      Next word lengths: 3 10 9 5 10

      """
    expect run_command("check sqrt:2 -w words --suggestions 2", input: draft)
      == CommandResult { exit_code: 1, stdout: expected }
    expect run_command("check sqrt:2 draft -w lost")
      == refusal("can't read the word list: \"lost\": no such file or folder")
  })
}

test "the closest spellings are suggested first, and each only once" with scenarios {
  with_tool(() => {
    write_file("words.txt", "moon rain stir Star STAR star harbor\n")
    draft = "I knew a stars\nof sea\nunder bright\n"
    expect run_command("check sqrt:2 -w words.txt --suggestions 3", input: draft) == not_passed([
      "line 1, word 4: \"stars\" has 5 letters, but needs 4",
      "  try: Star, stir, rain",
      "line 2, word 2: a word of 1 letter is missing before \"sea\"",
      "  the word list has none of that length",
      "2 slips. Once mended, the poem spells 1.41421356",
      "Next word lengths: 2 3 7 3 10",
    ])
  })
}

test "without an order, underscores are skipped" with scenarios {
  with_tool(() => {
    expect run_command("check sqrt:2", input: "I ___ knew _\n")
      == CommandResult { stdout: "In step. The poem spells 1.4\nNext word lengths: 1 4 2 1 3\n" }
  })
}
