// These tests run the real main on a simulated machine.
import server/scenarios { CommandResult, read_file, run_command, write_file }

pub fn with_tool(scene: fn()) {
  scenarios.run(
    main,
    autostart: false,
    files: [("draft", "I knew a bird\n"), ("words", "moon\nI\nsea\nspar\nwren\n")],
    scene,
  )
}

pub fn refusal(message: Str) -> CommandResult {
  CommandResult { exit_code: 2, stderr: "poem: {message}\n" }
}

test "digits prints a number's digits" with scenarios {
  with_tool(() => {
    expect run_command("digits 22/7 -n 7") == CommandResult { stdout: "3.142857\n" }
    expect run_command("digits sqrt:2 -n 5") == CommandResult { stdout: "1.4142\n" }
    expect run_command("digits 2/3") == CommandResult { stdout: ".{"6".repeat(30)}\n" }
    expect run_command("digits sqrt:1/1000 -n 12") == CommandResult { stdout: ".031622776601\n" }
    expect run_command("digits sqrt:1990-07-14 -n 3") == CommandResult { stdout: "446…\n" }
  })
}

test "a bad number or count is refused" with scenarios {
  with_tool(() => {
    expect run_command("digits 1/0")
      == refusal("can't use \"1/0\" as the number: a fraction can't be over zero")
    expect run_command("digits sqrt:1990-02-29") == refusal(
      "can't use \"sqrt:1990-02-29\" as the number: a date has to be a real one, written as YYYY-MM-DD"
    )
    expect run_command("digits 1/7 -n 0").exit_code == 2
  })
}

test "check reads a file or standard input, and exits with 1 for a slip" with scenarios {
  with_tool(() => {
    in_step = CommandResult {
      stdout: "In step. The poem spells 1.414\nNext word lengths: 2 1 3 5 6\n",
    }

    expect run_command("check sqrt:2 draft") == in_step
    expect run_command("check sqrt:2", input: "I knew a bird") == in_step
    expect run_command("check sqrt:2 -", input: "I knew a bird") == in_step

    slipped = run_command("check sqrt:2", input: "I knew a sparrow")
    expect slipped.exit_code == 1
    expect slipped.stdout.starts_with("line 1, word 4: \"sparrow\" has 7 letters, but needs 4\n")
  })
}

test "a draft that can't be read is refused" with scenarios {
  with_tool(() => {
    expect run_command("check 1/7 lost")
      == refusal("can't read the draft: \"lost\": no such file or folder")
    expect run_command("check 1/7", input: [0xe9])
      == refusal("can't read the draft: it isn't UTF-8 text")
  })
}

test "check suggests words for a missing or wrong word, and none for an extra one" with scenarios {
  with_tool(() => {
    draft = "knew a sparrow\nin a tin of gold's hollow\nof tin crate"
    expected = """
      line 1, word 1: a word of 1 letter is missing before "knew"
        try: I
      line 1, word 3: "sparrow" has 7 letters, but needs 4
        try: spar, moon
      line 2, word 4: "of" is an extra word
      line 3, word 3: "crate" has 5 letters, but needs 7
        the word list has none of that length
      4 slips. Once mended, the poem spells 1.41421356237
      Next word lengths: 3 10 9 5 10

      """
    expect run_command("check sqrt:2 -w words --suggestions 2", input: draft)
      == CommandResult { exit_code: 1, stdout: expected }
    expect run_command("check sqrt:2 draft -w lost")
      == refusal("can't read the word list: \"lost\": no such file or folder")
  })
}

// What `check` prints for a poem that doesn't pass.
pub fn not_passed(lines: [Str]) -> CommandResult {
  CommandResult { exit_code: 1, stdout: "{lines.join("\n")}\n" }
}

test "the closest spellings are suggested first, and each only once" with scenarios {
  with_tool(() => {
    write_file("words.txt", "moon rain stir Star STAR star harbor\n")
    draft = "I knew a stars\nof sea\nunder bright\n"
    expect run_command("check sqrt:2 -w words.txt --suggestions 3", input: draft) == not_passed([
      "line 1, word 4: \"stars\" has 5 letters, but needs 4",
      "  try: Star, stir, rain",
      "line 2, word 2: a word of 1 letter is missing before \"sea\"",
      "  the word list has none of that length",
      "2 slips. Once mended, the poem spells 1.41421356",
      "Next word lengths: 2 3 7 3 10",
    ])
  })
}

test "a poem of the ordered length passes" with scenarios {
  with_tool(() => {
    expect run_command("check 22/7 -n 5", input: "How I wish\nto remember\n") == CommandResult {
      stdout: "In step. The poem spells 3.1428\nOrdered: 5. Blanks to fill: 0. Words to add: 0.\n",
    }

    expect run_command("check 22/7 draft -n 0").exit_code == 2
  })
}

test "a poem that's short of its order is unfinished" with scenarios {
  with_tool(() => {
    expect run_command("check sqrt:2 draft -n 6") == not_passed([
      "In step, but unfinished.",
      "Ordered: 6. Blanks to fill: 0. Words to add: 2.",
      "Next word lengths: 2 1",
    ])

    expect run_command("check sqrt:2 -n 3", input: "") == not_passed([
      "The draft has no words yet.",
      "Ordered: 3. Blanks to fill: 0. Words to add: 3.",
      "Next word lengths: 1 4 1",
    ])

    // Only the digits that the draft can reach are worked out.
    expect run_command("check sqrt:2 draft -n 9223372036854775807") == not_passed([
      "In step, but unfinished.",
      "Ordered: 9223372036854775807. Blanks to fill: 0. Words to add: 9223372036854775803.",
      "Next word lengths: 2 1 3 5 6",
    ])
  })
}

test "no reading goes past the order" with scenarios {
  with_tool(() => {
    expect run_command("check sqrt:2 -n 6", input: "I knew a song,\nto sea\n") == not_passed([
      "line 2, word 2: \"sea\" has 3 letters, but needs 1",
      "1 slip. Once mended, the poem spells 1.41421",
      "Ordered: 6. Blanks to fill: 0. Words to add: 0.",
    ])

    expect run_command("check sqrt:2 --count 4", input: "I knew a song\nof a\n") == not_passed([
      "line 2, word 1: \"of\" is an extra word",
      "line 2, word 2: \"a\" is an extra word",
      "2 slips. Once mended, the poem spells 1.414",
      "Ordered: 4. Blanks to fill: 0. Words to add: 0.",
    ])
  })
}

test "a blank is listed among the slips, with a missing word's suggestions" with scenarios {
  with_tool(() => {
    write_file("draft.txt", "I    ____ _ song\n1    4    1 4\n\n___ a\n2   1\n")
    write_file("words.txt", "a\nI\nwe\nto\nsea\nknew\nsong\nmoon\nriver\nharbor\n")
    expect run_command("check sqrt:2 draft.txt -n 8 -w words.txt") == not_passed([
      "line 1, word 2: a blank of 4 letters is still to fill",
      "  try: knew, song, moon",
      "line 1, word 3: a blank of 1 letter is still to fill",
      "  try: a, I",
      "line 4, word 1: \"___\" has 3 letters, but needs 2",
      "  try: we, to",
      "1 slip. Once mended, the poem spells 1.41421",
      "Ordered: 8. Blanks to fill: 2. Words to add: 2.",
      "Next word lengths: 3 5",
    ])
  })
}

test "a wrong blank's punctuation doesn't reorder its suggestions" with scenarios {
  with_tool(() => {
    write_file("list", "moon don't")
    expect run_command("check 4 -n 1 -w list", input: "___'__").stdout
      .starts_with("line 1, word 1: \"___'__\" has 5 letters, but needs 4\n  try: moon, don't\n")
  })
}

test "a blank can be extra, or have a word missing before it" with scenarios {
  with_tool(() => {
    expect run_command("check 123456 -n 6 -w words", input: "__ sea moon ________ river harbor")
      == not_passed([
        "line 1, word 1: a word of 1 letter is missing before \"__\"",
        "  try: I",
        "line 1, word 1: a blank of 2 letters is still to fill",
        "  the word list has none of that length",
        "line 1, word 4: \"________\" is an extra word",
        "2 slips. Once mended, the poem spells 123456",
        "Ordered: 6. Blanks to fill: 1. Words to add: 0.",
      ])
  })
}

test "a poem with a blank is unfinished" with scenarios {
  with_tool(() => {
    expect run_command("check sqrt:1990-07-14 -n 12", input: "Rain sang (______), a\n")
      == not_passed([
        "line 1, word 3: a blank of 6 letters is still to fill",
        "In step, but unfinished.",
        "Ordered: 12. Blanks to fill: 1. Words to add: 8.",
        "Next word lengths: 10 2 1 6 3",
      ])

    expect run_command("check sqrt:2 -n 2", input: "I ____") == not_passed([
      "line 1, word 2: a blank of 4 letters is still to fill",
      "In step, but unfinished.",
      "Ordered: 2. Blanks to fill: 1. Words to add: 0.",
    ])
  })
}

test "without an order, underscores are skipped" with scenarios {
  with_tool(() => {
    expect run_command("check sqrt:2", input: "I ___ knew _\n")
      == CommandResult { stdout: "In step. The poem spells 1.4\nNext word lengths: 1 4 2 1 3\n" }
  })
}

test "mend prints the sheet, and leaves the draft as it was" with scenarios {
  draft = """
    Rain sang across a footbridge
      as waited for a “midnight” train,

    watching the silver ____ —

    """
  expected = """
    Rain sang across a footbridge
      as _ waited for a “midnight” ______,

    watching silver ____ —
    ______ __ _________ ______ ______ ______
    _______

    """
  with_tool(() => {
    write_file("draft.txt", draft)
    expect run_command("mend sqrt:1990-07-14 draft.txt -n 22") == CommandResult { stdout: expected }
    expect read_file("draft.txt") == draft
    expect run_command("mend sqrt:2 --count 2", input: "\u{feff}I\r\nsee")
      == CommandResult { stdout: "\u{feff}I\r\n____" }
  })
}

test "a blank is blamed before a written word is" with scenarios {
  with_tool(() => {
    expect run_command("mend sqrt:2 -n 4", input: "I ____ knew a song")
      == CommandResult { stdout: "I knew a song" }
    expect run_command(
      "mend sqrt:2 -n 7",
      input: "_ ____ _ ____\nI knew a song\n__ _ ___\nof a sea\n",
    ) == CommandResult { stdout: "\nI knew a song\n\nof a sea\n" }
    expect run_command("check sqrt:2 -n 4", input: "I knew a ____ song\n") == not_passed([
      "line 1, word 4: \"____\" is an extra word",
      "1 slip. Once mended, the poem spells 1.414",
      "Ordered: 4. Blanks to fill: 0. Words to add: 0.",
    ])
  })
}

test "only letters count, however a word is typed" with scenarios {
  draft = "\u{fb01}ne cafe\u{301}—U.S.-made & 1990\ndon’t…a.m. 1990s\n"
  with_tool(() => {
    expect run_command("check 446421", input: draft) == CommandResult {
      stdout: "In step. The poem spells 446421\nNext word lengths: 10 10 10 10 10\n",
    }
  })
}

test "an abbreviation after a hyphen or an apostrophe is one word" with scenarios {
  draft = "an ex-G.I. sang\nl'O.N.U. dort\ndon't.I\n"
  with_tool(() => {
    expect run_command("check 2444441 -n 7", input: draft) == CommandResult {
      stdout: "In step. The poem spells 2444441\nOrdered: 7. Blanks to fill: 0. Words to add: 0.\n",
    }

    expect run_command("mend 2444441 -n 7", input: draft) == CommandResult { stdout: draft }
    expect run_command("check sqrt:2 -n 4", input: "I non-U.S. song\n") == not_passed([
      "line 1, word 2: \"non-U.S\" is an extra word",
      "1 slip. Once mended, the poem spells 1.4",
      "Ordered: 4. Blanks to fill: 0. Words to add: 2.",
      "Next word lengths: 1 4",
    ])
  })
}

// The line of suggestions that this word list gives for a word of four letters.
fn offer_from(list: Str) -> Text {
  write_file("list", list)
  run_command("check 4 -n 1 -w list", input: "____").stdout.lines()[1]
}

test "a quoted word keeps its quotes, and isn't offered with one" with scenarios {
  with_tool(() => {
    expect run_command("mend sqrt:2 -n 4", input: "I ’knows’ a 'songs.'")
      == CommandResult { stdout: "I ’____’ a '____.'" }
    expect offer_from("song 'song,' 'tis,'twas") == "  try: song, 'twas"
  })
}

test "a quote with an underscore after it closes nothing, so it goes with the word" with scenarios {
  with_tool(() => {
    expect run_command("mend sqrt:2 -n 4", input: "I '_knows_' a _'songs'_\n")
      == CommandResult { stdout: "I '____' a ____\n" }
  })
}

test "a word's own brackets go with it, and those around it stay" with scenarios {
  draft = "I ’knows’ a 'songs.'\nof a (re)turning\nunder [bright(est)]\n"
  with_tool(() => {
    expect run_command("mend sqrt:2 -n 9", input: draft)
      == CommandResult { stdout: "I ’____’ a '____.'\nof a ___\nunder [______]\n" }

    write_file("words.txt", "song 'song,' sea(s) (re)do 'tis,'twas (moon)\n")
    expect run_command("check sqrt:2 -n 4 -w words.txt", input: "I knew a '____?!'\n")
      == not_passed([
        "line 1, word 4: a blank of 4 letters is still to fill",
        "  try: song, sea(s), (re)do, 'twas, moon",
        "In step, but unfinished.",
        "Ordered: 4. Blanks to fill: 1. Words to add: 0.",
      ])
  })
}

test "mend joins no two words, and makes no new note or blank" with scenarios {
  with_tool(() => {
    expect run_command("mend 11343 -n 5", input: "I.sparrow sea\noh #song, _rivers_\n")
      == CommandResult { stdout: "I. _ sea\n #song, ___\n" }
  })
}

test "mend refuses a bad argument, an unreadable draft or no order" with scenarios {
  with_tool(() => {
    for command in ["mend sqrt:2", "mend sqrt:2 -n 0", "mend 1/0 -n 4", "mend sqrt:2 lost -n 4"] {
      refused = run_command(command, input: "I knew a song\n")
      expect refused.exit_code == 2 and refused.stdout == ""
    }

    expect run_command("mend 1/7 -n 4", input: [0xe9])
      == refusal("can't read the draft: it isn't UTF-8 text")
  })
}
