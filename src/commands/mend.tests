import server/scenarios { CommandResult, read_file, run_command, write_file }
import ../main { with_tool }

test "mend prints the sheet, and leaves the draft as it was" with scenarios {
  draft = """
    Rain sang across a footbridge
      as waited for a “midnight” train,

    watching the silver ____ —

    """
  expected = """
    Rain sang across a footbridge
      as _ waited for a “midnight” ______,

    watching silver ____ —
    ______ __ _________ ______ ______ ______
    _______

    """
  with_tool(() => {
    write_file("draft.txt", draft)
    expect run_command("mend sqrt:1990-07-14 draft.txt -n 22") == CommandResult { stdout: expected }
    expect read_file("draft.txt") == draft
    expect run_command("mend sqrt:2 --count 2", input: "\u{feff}I\r\nsee")
      == CommandResult { stdout: "\u{feff}I\r\n____" }
  })
}

test "mend joins no two words, and makes no new note or blank" with scenarios {
  with_tool(() => {
    expect run_command("mend 11343 -n 5", input: "I.sparrow sea\noh #song, _rivers_\n")
      == CommandResult { stdout: "I. _ sea\n #song, ___\n" }
  })
}
