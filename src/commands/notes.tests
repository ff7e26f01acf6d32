// What `check` and `mend` do with a draft's notes.
import unicode
import server/scenarios { CommandResult, run_command, write_file }
import ../main { not_passed, refusal, with_tool }
import ../typing { typed_on }
import ./poet { Draft, Stroke }
import ./targets { Amount, Target, first_lengths }

test "check finds no words in a note, and any other # is punctuation" with scenarios {
  in_step = CommandResult {
    stdout: "In step. The poem spells 1.414213\nNext word lengths: 5 6 2 3 7\n",
  }

  with_tool(() => {
    write_file(
      "draft.txt",
      "# For Anna, on her birthday\nI knew a song\nof a sea\n#Market Street, 7 January\n",
    )
    expect run_command("check sqrt:2 draft.txt") == in_step
    expect run_command("check sqrt:2", input: "I knew a #song\n  # of a sea\n") == in_step
  })
}

test "notes count in line numbers, and the word list has none" with scenarios {
  with_tool(() => {
    write_file("words.txt", "# sea words\nsky\n")
    draft = "# For Anna\n\nI knew a song\n# try a rhyme here\nof a seas\nunder bright\n"
    expect run_command("check sqrt:2 -w words.txt", input: draft) == not_passed([
      "line 5, word 3: \"seas\" has 4 letters, but needs 3",
      "  try: sea, sky",
      "1 slip. Once mended, the poem spells 1.41421356",
      "Next word lengths: 2 3 7 3 10",
    ])
  })
}

test "check finds no blanks in a note" with scenarios {
  with_tool(() => {
    draft = "\u{feff}# For ______\r\nHow I wish\r\n#\r\nto remember\r\n# Signed: ____\r\n"
    expect run_command("check 22/7 -n 5", input: draft) == CommandResult {
      stdout: "In step. The poem spells 3.1428\nOrdered: 5. Blanks to fill: 0. Words to add: 0.\n",
    }
  })
}

test "a draft of notes alone has no words" with scenarios {
  with_tool(() => {
    draft = "# For Anna\n# not begun yet"
    expect run_command("check sqrt:2 -n 3", input: draft) == not_passed([
      "The draft has no words yet.",
      "Ordered: 3. Blanks to fill: 0. Words to add: 3.",
      "Next word lengths: 1 4 1",
    ])

    expect run_command("check sqrt:2", input: draft)
      == CommandResult { stdout: "The draft has no words yet.\nNext word lengths: 1 4 1 4 2\n" }
  })
}

test "mend prints each note where it stood, and adds words after the whole draft" with scenarios {
  draft = """
    # The Footbridge  (for ____)
    Rain sang across a footbridge
    as waited for a midnight train,
    # too _sad._ perhaps?
    watching the silver fish
    # Market Street
    """
  expected = """
    # The Footbridge  (for ____)
    Rain sang across a footbridge
    as _ waited for a midnight ______,
    # too _sad._ perhaps?
    watching silver fish
    # Market Street
    ______ __ _________

    """
  with_tool(() => {
    expect run_command("mend sqrt:1990-07-14 -n 18", input: draft)
      == CommandResult { stdout: expected }
    expect run_command("mend sqrt:2 -n 8", input: "# For Anna\n")
      == CommandResult { stdout: "# For Anna\n_ ____ _ ____ __ _\n___ _____\n" }
  })
}

fn hidden_verse_refusal(line: Int) -> CommandResult {
  problem = "the note on line {line} goes on after a lone CR or a soft line break"
  refusal("can't read the draft: {problem}, so end the note with an ordinary line break")
}

test "a draft is refused if a note could hide verse" with scenarios {
  with_tool(() => {
    expect run_command("check sqrt:2", input: "# Title\rWe knew no song\r")
      == hidden_verse_refusal(1)

    draft = "# For Anna\u{2028} \r\nI knew a song\r\n# Second verse\u{2028}of a sea\r\n"
    expect run_command("mend sqrt:2 -n 7", input: draft) == hidden_verse_refusal(3)
  })
}

// Each of these starts a new line in some editor.
const other_breaks = "\r\u{b}\u{c}\u{85}\u{2028}\u{2029}"

// The lines that such an editor shows for one of the file's.
fn as_shown(line: Str) -> List<Text> {
  var shown: List<Text> = [""]
  for c in line.chars {
    if other_breaks.contains("{c}") { shown.push("") } else { shown[shown.size - 1].push_char(c) }
  }

  shown
}

// The number of the first note that the poet could see anything below, on the same line of the
// file.
fn first_hiding_note(draft: Str) -> Int? {
  at = try draft.trim_prefix("\u{feff}").split('\n').list().find_where(line => {
    line.starts_with("#") and as_shown(line)[1..].any(below => unicode.trim(below) != "")
  })

  at + 1
}

test "a draft is refused just when a note would hide what the poet sees on another line" (
  lines: [(Bool, List<u8>)],
  has_order_mark: Bool,
) with scenarios {
  keyboard = "aaa_1#.\u{feff}    \t\u{a0}\u{3000}{other_breaks}"
  var draft = if has_order_mark { "\u{feff}" } else { "" }
  for (is_note, keys) in lines {
    typed = typed_on(keyboard, keys.first_items(4))
    draft.add(if is_note { "#{typed}\n" } else { "{typed}\n" })
  }

  with_tool(() => {
    for command in ["check sqrt:2", "check sqrt:2 -n 4 -w words", "mend sqrt:2 -n 4"] {
      answer = run_command(command, input: draft)
      if first_hiding_note(draft) is some(line) {
        expect answer == hidden_verse_refusal(line)
      } else {
        expect answer.exit_code < 2 and answer.stderr == ""
      }
    }
  })
}

// Each line of the poem has a note above it, or else an empty line.
test "whatever a note says, the report is that for an empty line, unless the draft is refused" (
  target: Target,
  strokes: [Stroke],
  order: Amount?,
  remarks: [Text?],
) with scenarios {
  number = target.text()
  command = "check {number} -w words{order.map(n => " -n {n}") else ""}"
  with_tool(() => {
    var noted = "", plain = ""
    for at, line in Draft(strokes, first_lengths(number, strokes.size)).text().lines() {
      if remarks.get(at) is some(some(remark)) { noted.add("#{remark.replace("\n", " __ ")}") }
      noted.add("\n{line}\n")
      plain.add("\n{line}\n")
    }

    if first_hiding_note(noted) is some(line) {
      expect run_command(command, input: noted) == hidden_verse_refusal(line)
      noted = noted.split('\n').map(typed => as_shown(typed).join(" ")).join("\n")
    }

    expect run_command(command, input: noted) == run_command(command, input: plain)
  })
}
