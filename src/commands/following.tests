// A random poet writes a draft, and then does just what the command says.
import server/scenarios { CommandResult, run_command, write_file }
import ../main { with_tool }
import ./poet { Draft, Spelling, Stroke }
import ./targets { Amount, Target, first_lengths }

// The poet's word list has three words of each length from 2 to 8, one of 1 and none of 9 or 10.
fn listed_words(letters: Int) -> List<Text> {
  if letters > 8 { return [] }
  if letters == 1 { return ["w"] }
  [Spelling.apostrophe, :hyphen, :accent].map(spelling => poet.spell(letters, spelling))
}

// Checks the line that's below a slip, and takes the first word that it offers, if there is one.
fn choose_word(offer: Str, letters: Int) -> Text {
  listed = listed_words(letters)
  if listed.is_empty() {
    expect offer == "  the word list has none of that length"
    return poet.spell(letters, :plain)
  }

  expect offer.starts_with("  try: ")
  offered: List<Text> = offer.trim_prefix("  try: ").split_text(", ").map(word => "{word}")
  expect offered.sorted() == listed.sorted()
  offered[0]
}

// Writes a draft, mends it just as the report says, and then goes on with the next word lengths.
fn write_and_mend(number: Str, strokes: [Stroke]) {
  write_file("list", List.filled_by(10, at => listed_words(at + 1).join(" ")).join("\n"))
  var draft = Draft(strokes, first_lengths(number, strokes.size))
  is_in_step = draft.lengths() == first_lengths(number, draft.lengths().size)
  checked = run_command("check {number} -w list", input: draft.text())
  expect checked.exit_code == if is_in_step { 0 } else { 1 }

  lines = checked.stdout.lines()
  var at = 0, slips = 0
  while at < lines.size - 2 {
    draft.follow(lines[at], letters => choose_word(lines[at + 1], letters))
    at += if lines[at].ends_with("is an extra word") { 1 } else { 2 }
    slips += 1
  }

  count = draft.lengths().size
  wanted = first_lengths(number, count + 5)
  expect draft.lengths() == wanted[..count]
  expect slips <= strokes.count(stroke => stroke.care != :right)

  next = "Next word lengths: {wanted[count..].map(letters => "{letters}").join(" ")}"
  if count == 0 {
    expect checked.stdout == "The draft has no words yet.\n{next}\n"
    return
  }

  spelled = "poem spells {run_command("digits {number} -n {count}").stdout}{next}\n"
  verdict = match slips {
    0 => "In step. The"
    1 => "1 slip. Once mended, the"
    else => "{slips} slips. Once mended, the"
  }

  expect "{lines[at..].join("\n")}\n" == "{verdict} {spelled}"
  expect run_command("check {number}", input: draft.text())
    == CommandResult { stdout: "In step. The {spelled}" }

  longer = draft.text() + wanted[count..].map(letters => poet.spell(letters, :plain)).join(" ")
  expect run_command("check {number}", input: longer).exit_code == 0
}

test "a poet who follows the report ends in step" (target: Target, strokes: [Stroke])
    with scenarios {
  with_tool(() => write_and_mend(target.text(), strokes))
}

test "one mistake anywhere in a poem is at most one slip" (
  target: Target,
  mistake: Stroke,
  place: u8,
) with scenarios {
  var strokes = List.filled(16, Stroke { ..mistake, care: :right })
  strokes[place % 16] = mistake
  with_tool(() => write_and_mend(target.text(), strokes))
}

// The order may be shorter or longer than what the poet sets out to write.
test "a poet who follows the report, or fills in the sheet, fills the order" (
  target: Target,
  strokes: [Stroke],
  order: Amount,
) with scenarios {
  number = target.text()
  with_tool(() => {
    wanted = first_lengths(number, order)
    var draft = Draft(strokes, first_lengths(number, strokes.size))
    typed = draft.text()
    checked = run_command("check {number} -n {order}", input: typed)
    expect checked.exit_code == if draft.lengths() == wanted { 0 } else { 1 }

    lines = checked.stdout.lines()
    slips = lines.filter(line => line.starts_with("line "))
    for slip in slips { draft.follow(slip, letters => poet.spell(letters, :plain)) }

    count = draft.lengths().size
    expect draft.lengths() == wanted[..count]
    var ending: List<Text> = ["Ordered: {order}. Blanks to fill: 0. Words to add: {order - count}."]
    next = wanted[count..].first_items(5).map(letters => "{letters}")
    if not next.is_empty() { ending.push("Next word lengths: {next.join(" ")}") }
    expect lines[slips.size + 1..].join("\n") == ending.join("\n")

    sheet = run_command("mend {number} -n {order}", input: typed).stdout
    expect run_command("check {number} -n {order}", input: sheet.replace("_", "a")).exit_code == 0
    expect run_command("mend {number} -n {order}", input: sheet) == CommandResult { stdout: sheet }
  })
}
