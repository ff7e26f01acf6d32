// These tests run the real main on a simulated machine.
import unicode
import server/scenarios { CommandResult, read_file, run_command, write_file }
import ./poet { Draft, Spelling, Stroke }
import ./typing { typed_on }

fn with_tool(scene: fn()) {
  scenarios.run(
    main,
    autostart: false,
    files: [("draft", "I knew a bird\n"), ("words", "moon\nI\nsea\nspar\nwren\n")],
    scene,
  )
}

fn refusal(message: Str) -> CommandResult {
  CommandResult { exit_code: 2, stderr: "poem: {message}\n" }
}

test "digits prints a number's digits" with scenarios {
  with_tool(() => {
    expect run_command("digits 22/7 -n 7") == CommandResult { stdout: "3.142857\n" }
    expect run_command("digits sqrt:2 -n 5") == CommandResult { stdout: "1.4142\n" }
    expect run_command("digits 2/3") == CommandResult { stdout: ".{"6".repeat(30)}\n" }
    expect run_command("digits sqrt:1/1000 -n 12") == CommandResult { stdout: ".031622776601\n" }
    expect run_command("digits sqrt:1990-07-14 -n 3") == CommandResult { stdout: "446…\n" }
  })
}

test "pattern prints a blank for each digit" with scenarios {
  with_tool(() => {
    expect run_command("pattern sqrt:1990-07-14 -n 6 --per-line 4") == CommandResult {
      stdout: "____ ____ ______ _\n4    4    6      1\n\n__________ __\n0          2\n",
    }

    expect run_command("pattern 1/70 -n 5 --per-line 3")
      == CommandResult { stdout: "__________ _ ____\n0          1 4\n\n__ ________\n2  8\n" }
    expect run_command("pattern 1/7 --per-line 0").exit_code == 2
  })
}

test "a bad number or count is refused" with scenarios {
  with_tool(() => {
    expect run_command("digits 1/0")
      == refusal("can't use \"1/0\" as the number: a fraction can't be over zero")
    expect run_command("digits sqrt:1990-02-29") == refusal(
      "can't use \"sqrt:1990-02-29\" as the number: a date has to be a real one, written as YYYY-MM-DD"
    )
    expect run_command("digits 1/7 -n 0").exit_code == 2
  })
}

test "check reads a file or standard input, and exits with 1 for a slip" with scenarios {
  with_tool(() => {
    in_step = CommandResult {
      stdout: "In step. The poem spells 1.414\nNext word lengths: 2 1 3 5 6\n",
    }

    expect run_command("check sqrt:2 draft") == in_step
    expect run_command("check sqrt:2", input: "I knew a bird") == in_step
    expect run_command("check sqrt:2 -", input: "I knew a bird") == in_step

    slipped = run_command("check sqrt:2", input: "I knew a sparrow")
    expect slipped.exit_code == 1
    expect slipped.stdout.starts_with("line 1, word 4: \"sparrow\" has 7 letters, but needs 4\n")
  })
}

test "a draft that can't be read is refused" with scenarios {
  with_tool(() => {
    expect run_command("check 1/7 lost")
      == refusal("can't read the draft: \"lost\": no such file or folder")
    expect run_command("check 1/7", input: [0xe9])
      == refusal("can't read the draft: it isn't UTF-8 text")
  })
}

test "check suggests words for a missing or wrong word, and none for an extra one" with scenarios {
  with_tool(() => {
    draft = "knew a sparrow\nin a tin of gold's hollow\nof tin crate"
    expected = """
      line 1, word 1: a word of 1 letter is missing before "knew"
        try: I
      line 1, word 3: "sparrow" has 7 letters, but needs 4
        try: spar, moon
      line 2, word 4: "of" is an extra word
      line 3, word 3: "crate" has 5 letters, but needs 7
        the word list has none of that length
      4 slips. Once mended, the poem spells 1.41421356237
      Next word lengths: 3 10 9 5 10

      """
    expect run_command("check sqrt:2 -w words --suggestions 2", input: draft)
      == CommandResult { exit_code: 1, stdout: expected }
    expect run_command("check sqrt:2 draft -w lost")
      == refusal("can't read the word list: \"lost\": no such file or folder")
  })
}

// What `check` prints for a poem that doesn't pass.
fn unfinished(lines: [Str]) -> CommandResult {
  CommandResult { exit_code: 1, stdout: "{lines.join("\n")}\n" }
}

test "the closest spellings are suggested first, and each only once" with scenarios {
  with_tool(() => {
    write_file("words.txt", "moon rain stir Star STAR star harbor\n")
    draft = "I knew a stars\nof sea\nunder bright\n"
    expect run_command("check sqrt:2 -w words.txt --suggestions 3", input: draft) == unfinished([
      "line 1, word 4: \"stars\" has 5 letters, but needs 4",
      "  try: Star, stir, rain",
      "line 2, word 2: a word of 1 letter is missing before \"sea\"",
      "  the word list has none of that length",
      "2 slips. Once mended, the poem spells 1.41421356",
      "Next word lengths: 2 3 7 3 10",
    ])
  })
}

test "a poem of the ordered length passes" with scenarios {
  with_tool(() => {
    expect run_command("check 22/7 -n 5", input: "How I wish\nto remember\n") == CommandResult {
      stdout: "In step. The poem spells 3.1428\nOrdered: 5. Blanks to fill: 0. Words to add: 0.\n",
    }

    expect run_command("check 22/7 draft -n 0").exit_code == 2
  })
}

test "a poem that's short of its order is unfinished" with scenarios {
  with_tool(() => {
    expect run_command("check sqrt:2 draft -n 6") == unfinished([
      "In step, but unfinished.",
      "Ordered: 6. Blanks to fill: 0. Words to add: 2.",
      "Next word lengths: 2 1",
    ])

    expect run_command("check sqrt:2 -n 3", input: "") == unfinished([
      "The draft has no words yet.",
      "Ordered: 3. Blanks to fill: 0. Words to add: 3.",
      "Next word lengths: 1 4 1",
    ])

    // Only the digits that the draft can reach are worked out.
    expect run_command("check sqrt:2 draft -n 9223372036854775807") == unfinished([
      "In step, but unfinished.",
      "Ordered: 9223372036854775807. Blanks to fill: 0. Words to add: 9223372036854775803.",
      "Next word lengths: 2 1 3 5 6",
    ])
  })
}

test "no reading goes past the order" with scenarios {
  with_tool(() => {
    expect run_command("check sqrt:2 -n 6", input: "I knew a song,\nto sea\n") == unfinished([
      "line 2, word 2: \"sea\" has 3 letters, but needs 1",
      "1 slip. Once mended, the poem spells 1.41421",
      "Ordered: 6. Blanks to fill: 0. Words to add: 0.",
    ])

    expect run_command("check sqrt:2 --count 4", input: "I knew a song\nof a\n") == unfinished([
      "line 2, word 1: \"of\" is an extra word",
      "line 2, word 2: \"a\" is an extra word",
      "2 slips. Once mended, the poem spells 1.414",
      "Ordered: 4. Blanks to fill: 0. Words to add: 0.",
    ])
  })
}

test "a blank is listed among the slips, with a missing word's suggestions" with scenarios {
  with_tool(() => {
    write_file("draft.txt", "I    ____ _ song\n1    4    1 4\n\n___ a\n2   1\n")
    write_file("words.txt", "a\nI\nwe\nto\nsea\nknew\nsong\nmoon\nriver\nharbor\n")
    expect run_command("check sqrt:2 draft.txt -n 8 -w words.txt") == unfinished([
      "line 1, word 2: a blank of 4 letters is still to fill",
      "  try: knew, song, moon",
      "line 1, word 3: a blank of 1 letter is still to fill",
      "  try: a, I",
      "line 4, word 1: \"___\" has 3 letters, but needs 2",
      "  try: we, to",
      "1 slip. Once mended, the poem spells 1.41421",
      "Ordered: 8. Blanks to fill: 2. Words to add: 2.",
      "Next word lengths: 3 5",
    ])
  })
}

test "a wrong blank's punctuation doesn't reorder its suggestions" with scenarios {
  with_tool(() => {
    write_file("list", "moon don't")
    expect run_command("check 4 -n 1 -w list", input: "___'__").stdout
      .starts_with("line 1, word 1: \"___'__\" has 5 letters, but needs 4\n  try: moon, don't\n")
  })
}

test "a blank can be extra, or have a word missing before it" with scenarios {
  with_tool(() => {
    expect run_command("check 123456 -n 6 -w words", input: "__ sea moon ________ river harbor")
      == unfinished([
        "line 1, word 1: a word of 1 letter is missing before \"__\"",
        "  try: I",
        "line 1, word 1: a blank of 2 letters is still to fill",
        "  the word list has none of that length",
        "line 1, word 4: \"________\" is an extra word",
        "2 slips. Once mended, the poem spells 123456",
        "Ordered: 6. Blanks to fill: 1. Words to add: 0.",
      ])
  })
}

test "a poem with a blank is unfinished" with scenarios {
  with_tool(() => {
    expect run_command("check sqrt:1990-07-14 -n 12", input: "Rain sang (______), a\n")
      == unfinished([
        "line 1, word 3: a blank of 6 letters is still to fill",
        "In step, but unfinished.",
        "Ordered: 12. Blanks to fill: 1. Words to add: 8.",
        "Next word lengths: 10 2 1 6 3",
      ])

    expect run_command("check sqrt:2 -n 2", input: "I ____") == unfinished([
      "line 1, word 2: a blank of 4 letters is still to fill",
      "In step, but unfinished.",
      "Ordered: 2. Blanks to fill: 1. Words to add: 0.",
    ])
  })
}

test "without an order, underscores are skipped" with scenarios {
  with_tool(() => {
    expect run_command("check sqrt:2", input: "I ___ knew _\n")
      == CommandResult { stdout: "In step. The poem spells 1.4\nNext word lengths: 1 4 2 1 3\n" }
  })
}

test "check finds no words in a note, and any other # is punctuation" with scenarios {
  in_step = CommandResult {
    stdout: "In step. The poem spells 1.414213\nNext word lengths: 5 6 2 3 7\n",
  }

  with_tool(() => {
    write_file(
      "draft.txt",
      "# For Anna, on her birthday\nI knew a song\nof a sea\n#Market Street, 7 January\n",
    )
    expect run_command("check sqrt:2 draft.txt") == in_step
    expect run_command("check sqrt:2", input: "I knew a #song\n  # of a sea\n") == in_step
  })
}

test "notes count in line numbers, and the word list has none" with scenarios {
  with_tool(() => {
    write_file("words.txt", "# sea words\nsky\n")
    draft = "# For Anna\n\nI knew a song\n# try a rhyme here\nof a seas\nunder bright\n"
    expect run_command("check sqrt:2 -w words.txt", input: draft) == unfinished([
      "line 5, word 3: \"seas\" has 4 letters, but needs 3",
      "  try: sea, sky",
      "1 slip. Once mended, the poem spells 1.41421356",
      "Next word lengths: 2 3 7 3 10",
    ])
  })
}

test "check finds no blanks in a note" with scenarios {
  with_tool(() => {
    draft = "\u{feff}# For ______\r\nHow I wish\r\n#\r\nto remember\r\n# Signed: ____\r\n"
    expect run_command("check 22/7 -n 5", input: draft) == CommandResult {
      stdout: "In step. The poem spells 3.1428\nOrdered: 5. Blanks to fill: 0. Words to add: 0.\n",
    }
  })
}

test "a draft of notes alone has no words" with scenarios {
  with_tool(() => {
    draft = "# For Anna\n# not begun yet"
    expect run_command("check sqrt:2 -n 3", input: draft) == unfinished([
      "The draft has no words yet.",
      "Ordered: 3. Blanks to fill: 0. Words to add: 3.",
      "Next word lengths: 1 4 1",
    ])

    expect run_command("check sqrt:2", input: draft)
      == CommandResult { stdout: "The draft has no words yet.\nNext word lengths: 1 4 1 4 2\n" }
  })
}

fn hidden_verse_refusal(line: Int) -> CommandResult {
  problem = "the note on line {line} goes on after a lone CR or a soft line break"
  refusal("can't read the draft: {problem}, so end the note with an ordinary line break")
}

test "a draft is refused if a note could hide verse" with scenarios {
  with_tool(() => {
    expect run_command("check sqrt:2", input: "# Title\rWe knew no song\r")
      == hidden_verse_refusal(1)

    draft = "# For Anna\u{2028} \r\nI knew a song\r\n# Second verse\u{2028}of a sea\r\n"
    expect run_command("mend sqrt:2 -n 7", input: draft) == hidden_verse_refusal(3)
  })
}

test "mend prints the sheet, and leaves the draft as it was" with scenarios {
  draft = """
    Rain sang across a footbridge
      as waited for a “midnight” train,

    watching the silver ____ —

    """
  expected = """
    Rain sang across a footbridge
      as _ waited for a “midnight” ______,

    watching silver ____ —
    ______ __ _________ ______ ______ ______
    _______

    """
  with_tool(() => {
    write_file("draft.txt", draft)
    expect run_command("mend sqrt:1990-07-14 draft.txt -n 22") == CommandResult { stdout: expected }
    expect read_file("draft.txt") == draft
    expect run_command("mend sqrt:2 --count 2", input: "\u{feff}I\r\nsee")
      == CommandResult { stdout: "\u{feff}I\r\n____" }
  })
}

test "mend prints each note where it stood, and adds words after the whole draft" with scenarios {
  draft = """
    # The Footbridge  (for ____)
    Rain sang across a footbridge
    as waited for a midnight train,
    # too _sad._ perhaps?
    watching the silver fish
    # Market Street
    """
  expected = """
    # The Footbridge  (for ____)
    Rain sang across a footbridge
    as _ waited for a midnight ______,
    # too _sad._ perhaps?
    watching silver fish
    # Market Street
    ______ __ _________

    """
  with_tool(() => {
    expect run_command("mend sqrt:1990-07-14 -n 18", input: draft)
      == CommandResult { stdout: expected }
    expect run_command("mend sqrt:2 -n 8", input: "# For Anna\n")
      == CommandResult { stdout: "# For Anna\n_ ____ _ ____ __ _\n___ _____\n" }
  })
}

test "a blank is blamed before a written word is" with scenarios {
  with_tool(() => {
    expect run_command("mend sqrt:2 -n 4", input: "I ____ knew a song")
      == CommandResult { stdout: "I knew a song" }
    expect run_command(
      "mend sqrt:2 -n 7",
      input: "_ ____ _ ____\nI knew a song\n__ _ ___\nof a sea\n",
    ) == CommandResult { stdout: "\nI knew a song\n\nof a sea\n" }
    expect run_command("check sqrt:2 -n 4", input: "I knew a ____ song\n") == unfinished([
      "line 1, word 4: \"____\" is an extra word",
      "1 slip. Once mended, the poem spells 1.414",
      "Ordered: 4. Blanks to fill: 0. Words to add: 0.",
    ])
  })
}

test "only letters count, however a word is typed" with scenarios {
  draft = "\u{fb01}ne cafe\u{301}—U.S.-made & 1990\ndon’t…a.m. 1990s\n"
  with_tool(() => {
    expect run_command("check 446421", input: draft) == CommandResult {
      stdout: "In step. The poem spells 446421\nNext word lengths: 10 10 10 10 10\n",
    }
  })
}

test "an abbreviation after a hyphen or an apostrophe is one word" with scenarios {
  draft = "an ex-G.I. sang\nl'O.N.U. dort\ndon't.I\n"
  with_tool(() => {
    expect run_command("check 2444441 -n 7", input: draft) == CommandResult {
      stdout: "In step. The poem spells 2444441\nOrdered: 7. Blanks to fill: 0. Words to add: 0.\n",
    }

    expect run_command("mend 2444441 -n 7", input: draft) == CommandResult { stdout: draft }
    expect run_command("check sqrt:2 -n 4", input: "I non-U.S. song\n") == unfinished([
      "line 1, word 2: \"non-U.S\" is an extra word",
      "1 slip. Once mended, the poem spells 1.4",
      "Ordered: 4. Blanks to fill: 0. Words to add: 2.",
      "Next word lengths: 1 4",
    ])
  })
}

// The line of suggestions that this word list gives for a word of four letters.
fn offer_from(list: Str) -> Text {
  write_file("list", list)
  run_command("check 4 -n 1 -w list", input: "____").stdout.lines()[1]
}

test "a quoted word keeps its quotes, and isn't offered with one" with scenarios {
  with_tool(() => {
    expect run_command("mend sqrt:2 -n 4", input: "I ’knows’ a 'songs.'")
      == CommandResult { stdout: "I ’____’ a '____.'" }
    expect offer_from("song 'song,' 'tis,'twas") == "  try: song, 'twas"
  })
}

test "a quote with an underscore after it closes nothing, so it goes with the word" with scenarios {
  with_tool(() => {
    expect run_command("mend sqrt:2 -n 4", input: "I '_knows_' a _'songs'_\n")
      == CommandResult { stdout: "I '____' a ____\n" }
  })
}

test "a word's own brackets go with it, and those around it stay" with scenarios {
  draft = "I ’knows’ a 'songs.'\nof a (re)turning\nunder [bright(est)]\n"
  with_tool(() => {
    expect run_command("mend sqrt:2 -n 9", input: draft)
      == CommandResult { stdout: "I ’____’ a '____.'\nof a ___\nunder [______]\n" }

    write_file("words.txt", "song 'song,' sea(s) (re)do 'tis,'twas (moon)\n")
    expect run_command("check sqrt:2 -n 4 -w words.txt", input: "I knew a '____?!'\n")
      == unfinished([
        "line 1, word 4: a blank of 4 letters is still to fill",
        "  try: song, sea(s), (re)do, 'twas, moon",
        "In step, but unfinished.",
        "Ordered: 4. Blanks to fill: 1. Words to add: 0.",
      ])
  })
}

test "mend joins no two words, and makes no new note or blank" with scenarios {
  with_tool(() => {
    expect run_command("mend 11343 -n 5", input: "I.sparrow sea\noh #song, _rivers_\n")
      == CommandResult { stdout: "I. _ sea\n #song, ___\n" }
  })
}

test "mend refuses a bad argument, an unreadable draft or no order" with scenarios {
  with_tool(() => {
    for command in ["mend sqrt:2", "mend sqrt:2 -n 0", "mend 1/0 -n 4", "mend sqrt:2 lost -n 4"] {
      refused = run_command(command, input: "I knew a song\n")
      expect refused.exit_code == 2 and refused.stdout == ""
    }

    expect run_command("mend 1/7 -n 4", input: [0xe9])
      == refusal("can't read the draft: it isn't UTF-8 text")
  })
}

// A fraction with a small bottom has runs and cycles in its digits, so that readings often tie.
data Target { top: u16, bottom: u8, is_root: Bool }

fn Target.text(self) -> Text {
  "{if @is_root { "sqrt:" } else { "" }}{@top}/{Int(@bottom) + 1}"
}

fn first_lengths(number: Str, count: Int) -> List<Int> {
  if count == 0 { return [] }
  poet.lengths_of(run_command("digits {number} -n {count}").stdout)
}

// The poet's word list has three words of each length from 2 to 8, one of 1 and none of 9 or 10.
fn listed_words(letters: Int) -> List<Text> {
  if letters > 8 { return [] }
  if letters == 1 { return ["w"] }
  [Spelling.apostrophe, :hyphen, :accent].map(spelling => poet.spell(letters, spelling))
}

// Checks the line that's below a slip, and takes the first word that it offers, if there is one.
fn choose_word(offer: Str, letters: Int) -> Text {
  listed = listed_words(letters)
  if listed.is_empty() {
    expect offer == "  the word list has none of that length"
    return poet.spell(letters, :plain)
  }

  expect offer.starts_with("  try: ")
  offered: List<Text> = offer.trim_prefix("  try: ").split_text(", ").map(word => "{word}")
  expect offered.sorted() == listed.sorted()
  offered[0]
}

// Writes a draft, mends it just as the report says, and then goes on with the next word lengths.
fn write_and_mend(number: Str, strokes: [Stroke]) {
  write_file("list", List.filled_by(10, at => listed_words(at + 1).join(" ")).join("\n"))
  var draft = Draft(strokes, first_lengths(number, strokes.size))
  is_in_step = draft.lengths() == first_lengths(number, draft.lengths().size)
  checked = run_command("check {number} -w list", input: draft.text())
  expect checked.exit_code == if is_in_step { 0 } else { 1 }

  lines = checked.stdout.lines()
  var at = 0, slips = 0
  while at < lines.size - 2 {
    draft.follow(lines[at], letters => choose_word(lines[at + 1], letters))
    at += if lines[at].ends_with("is an extra word") { 1 } else { 2 }
    slips += 1
  }

  count = draft.lengths().size
  wanted = first_lengths(number, count + 5)
  expect draft.lengths() == wanted[..count]
  expect slips <= strokes.count(stroke => stroke.care != :right)

  next = "Next word lengths: {wanted[count..].map(letters => "{letters}").join(" ")}"
  if count == 0 {
    expect checked.stdout == "The draft has no words yet.\n{next}\n"
    return
  }

  spelled = "poem spells {run_command("digits {number} -n {count}").stdout}{next}\n"
  verdict = match slips {
    0 => "In step. The"
    1 => "1 slip. Once mended, the"
    else => "{slips} slips. Once mended, the"
  }

  expect "{lines[at..].join("\n")}\n" == "{verdict} {spelled}"
  expect run_command("check {number}", input: draft.text())
    == CommandResult { stdout: "In step. The {spelled}" }

  longer = draft.text() + wanted[count..].map(letters => poet.spell(letters, :plain)).join(" ")
  expect run_command("check {number}", input: longer).exit_code == 0
}

test "a poet who follows the report ends in step" (target: Target, strokes: [Stroke])
    with scenarios {
  with_tool(() => write_and_mend(target.text(), strokes))
}

test "one mistake anywhere in a poem is at most one slip" (
  target: Target,
  mistake: Stroke,
  place: u8,
) with scenarios {
  var strokes = List.filled(16, Stroke { ..mistake, care: :right })
  strokes[place % 16] = mistake
  with_tool(() => write_and_mend(target.text(), strokes))
}

type Amount = Int where 1 <= it <= 70

// The order may be shorter or longer than what the poet sets out to write.
test "a poet who follows the report, or fills in the sheet, fills the order" (
  target: Target,
  strokes: [Stroke],
  order: Amount,
) with scenarios {
  number = target.text()
  with_tool(() => {
    wanted = first_lengths(number, order)
    var draft = Draft(strokes, first_lengths(number, strokes.size))
    typed = draft.text()
    checked = run_command("check {number} -n {order}", input: typed)
    expect checked.exit_code == if draft.lengths() == wanted { 0 } else { 1 }

    lines = checked.stdout.lines()
    slips = lines.filter(line => line.starts_with("line "))
    for slip in slips { draft.follow(slip, letters => poet.spell(letters, :plain)) }

    count = draft.lengths().size
    expect draft.lengths() == wanted[..count]
    var ending: List<Text> = ["Ordered: {order}. Blanks to fill: 0. Words to add: {order - count}."]
    next = wanted[count..].first_items(5).map(letters => "{letters}")
    if not next.is_empty() { ending.push("Next word lengths: {next.join(" ")}") }
    expect lines[slips.size + 1..].join("\n") == ending.join("\n")

    sheet = run_command("mend {number} -n {order}", input: typed).stdout
    expect run_command("check {number} -n {order}", input: sheet.replace("_", "a")).exit_code == 0
    expect run_command("mend {number} -n {order}", input: sheet) == CommandResult { stdout: sheet }
  })
}

// Each line of the poem has a note above it, or else an empty line.
test "whatever a note says, the report is that for an empty line, unless the draft is refused" (
  target: Target,
  strokes: [Stroke],
  order: Amount?,
  remarks: [Text?],
) with scenarios {
  number = target.text()
  command = "check {number} -w words{order.map(n => " -n {n}") else ""}"
  with_tool(() => {
    var noted = "", plain = ""
    for at, line in Draft(strokes, first_lengths(number, strokes.size)).text().lines() {
      if remarks.get(at) is some(some(remark)) { noted.add("#{remark.replace("\n", " __ ")}") }
      noted.add("\n{line}\n")
      plain.add("\n{line}\n")
    }

    if first_hiding_note(noted) is some(line) {
      expect run_command(command, input: noted) == hidden_verse_refusal(line)
      noted = noted.split('\n').map(typed => as_shown(typed).join(" ")).join("\n")
    }

    expect run_command(command, input: noted) == run_command(command, input: plain)
  })
}

// Each of these starts a new line in some editor.
const other_breaks = "\r\u{b}\u{c}\u{85}\u{2028}\u{2029}"

// The lines that such an editor shows for one of the file's.
fn as_shown(line: Str) -> List<Text> {
  var shown: List<Text> = [""]
  for c in line.chars {
    if other_breaks.contains("{c}") { shown.push("") } else { shown[shown.size - 1].push_char(c) }
  }

  shown
}

// The number of the first note that the poet could see anything below, on the same line of the
// file.
fn first_hiding_note(draft: Str) -> Int? {
  at = try draft.trim_prefix("\u{feff}").split('\n').list().find_where(line => {
    line.starts_with("#") and as_shown(line)[1..].any(below => unicode.trim(below) != "")
  })

  at + 1
}

test "a draft is refused just when a note would hide what the poet sees on another line" (
  lines: [(Bool, List<u8>)],
  has_order_mark: Bool,
) with scenarios {
  keyboard = "aaa_1#.\u{feff}    \t\u{a0}\u{3000}{other_breaks}"
  var draft = if has_order_mark { "\u{feff}" } else { "" }
  for (is_note, keys) in lines {
    typed = typed_on(keyboard, keys.first_items(4))
    draft.add(if is_note { "#{typed}\n" } else { "{typed}\n" })
  }

  with_tool(() => {
    for command in ["check sqrt:2", "check sqrt:2 -n 4 -w words", "mend sqrt:2 -n 4"] {
      answer = run_command(command, input: draft)
      if first_hiding_note(draft) is some(line) {
        expect answer == hidden_verse_refusal(line)
      } else {
        expect answer.exit_code < 2 and answer.stderr == ""
      }
    }
  })
}

// Either option may be left out.
test "the pattern, filled in with letters, passes the check" (
  target: Target,
  count: Amount?,
  per_line: Amount?,
) with scenarios {
  number = target.text()
  count_option = count.map(n => " -n {n}") else ""
  width_option = per_line.map(n => " --per-line {n}") else ""
  with_tool(() => {
    page = run_command("pattern {number}{count_option}{width_option}").stdout
    spelled = run_command("digits {number}{count_option}").stdout
    expect run_command("check {number}", input: page.replace("_", "a")).stdout
      .starts_with("In step. The poem spells {spelled}")

    // Against an order, every blank fits, and the poem passes only once they're filled.
    ordered = "check {number} -n {count else 30}"
    expect run_command(ordered, input: page.replace("_", "a")).exit_code == 0
    unfilled = run_command(ordered, input: page)
    expect unfilled.exit_code == 1
    expect unfilled.stdout.lines().last_items(2) == [
      "In step, but unfinished.",
      "Ordered: {count else 30}. Blanks to fill: {count else 30}. Words to add: 0.",
    ]

    // Every row but the last is full, and each digit is below the start of its blank.
    lines = page.lines()
    rows = poet.lengths_of(spelled).chunks(per_line else 6).map(row => copy row)
    expect rows.sum(row => row.size) == (count else 30)
    expect lines.size == 3 * rows.size - 1
    for at, row in rows {
      blanks = lines[3 * at]
      labels = lines[3 * at + 1]
      expect blanks.split(' ').map(blank => Int(blank.size)) == row
      expect poet.lengths_of(labels) == row
      for column in 0..blanks.size {
        starts_blank = column == 0 or blanks[column - 1] == ' '
        expect starts_blank == (labels.get(column) is some('0'..='9'))
      }
    }
  })
}

const readme: [u8] = embed "../README.md"
const demo = embed "../demo/"

data Example { command: Text, output: Text = "" }

// An example is an indented `$ poem` line, and its output runs up to the next one or to the prose.
fn examples_in(page: Str) -> List<Example> {
  var examples = List<Example>(), is_inside = false
  for line in page.lines() {
    if line.strip_prefix("    $ poem ") is some(command) {
      examples.push(Example { command })
      is_inside = true
    } else if is_inside and (line.is_empty() or line.starts_with("    ")) {
      examples[examples.size - 1].output.add("{line.trim_prefix("    ")}\n")
    } else {
      is_inside = false
    }
  }

  examples
}

test "the README's examples print what it shows" with scenarios {
  page = readme.utf8() else panic("README.md is UTF-8")
  examples = examples_in(page)
  expect examples.size == page.count("$ poem") and examples.size >= 3
  with_tool(() => {
    for (name, bytes) in demo { write_file("demo/{name}", bytes) }
    for example in examples {
      has_work_left =
        example.output.contains("Once mended") or example.output.contains("unfinished")
      expect run_command(example.command) == CommandResult {
        exit_code: if has_work_left { 1 } else { 0 },
        stdout: "{example.output.trim_end()}\n",
      }
    }
  })
}

test "the README shows the titled draft as it is in demo/" {
  (_, bytes) = demo.first_where(((name, _)) => name == "titled.txt") else panic("it's in demo/")
  shown = bytes.utf8_lossy().lines().map(line => "    {line}\n").join("")
  expect readme.contains("demo/titled.txt:\n\n{shown}\n")
}

test "the demo draft is in step once it's mended as the README shows" with scenarios {
  (_, bytes) = demo.first_where(((name, _)) => name == "draft.txt") else panic("it's in demo/")
  poem = bytes.utf8_lossy()
    .replace("as waited", "as I waited")
    .replace("train", "strain")
    .replace("the ", "")
  with_tool(() => {
    expect run_command("check sqrt:1990-07-14", input: poem) == CommandResult {
      stdout: "In step. The poem spells 4461.02163186864\nNext word lengths: 6 2 9 6 6\n",
    }
  })
}
