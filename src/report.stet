// Puts the result of a check into words for the poet.
import ./align { Step }
import ./chars
import ./check { Checked, lookahead }
import ./digits { Expansion }
import ./drafts { Placed }
import ./word { Word }
import ./word_list { WordList }

// Where suggestions come from, and the most to show for one slip.
pub data Suggesting { list: WordList, limit: Int } where limit >= 1

pub fn write(draft: [Placed], checked: Checked, suggesting: Suggesting?) -> Text {
  proved require check.is_reportable(checked, draft)

  claim terminates

  var report = "", blanks_to_fill = 0
  for step in checked.alignment.steps(draft.size) {
    line = describe(step, draft, checked) else continue
    report.add("{place(draft[step.word()])}: {line}\n")
    if suggesting is some(source) and suggestions(step, draft, checked, source) is some(found) {
      report.add("  {offer(found)}\n")
    }

    if step is :fits(_) { blanks_to_fill += 1 }
  }

  report.add("{verdict(draft, checked)}\n")
  if checked.order is some(ordered) {
    report.add("Ordered: {ordered}. Blanks to fill: {blanks_to_fill}. ")
    report.add("Words to add: {checked.words_to_add()}.\n")
  }

  ahead = if checked.order is none { lookahead } else { min(lookahead, checked.words_to_add()) }
  if ahead > 0 { report.add("{coming_next(checked, ahead)}\n") }
  report
}

// The step's word, and its digit if it's a slip, are there to be looked up.
spec fn is_known(step: Step, draft: [Placed], checked: Checked) -> Bool {
  match step {
    :fits(word) => word < draft.size
    :slip(slip) => check.can_be_looked_up(slip, draft, checked)
  }
}

// Returns none for a written word that fits, which leaves nothing to do.
fn describe(step: Step, draft: [Placed], checked: Checked) -> Text? {
  proved require is_known(step, draft, checked)

  word = draft[step.word()].word
  :slip(slip) = step else {
    if not word.is_blank() { return none }
    return "a blank of {letters(word.length())} is still to fill"
  }

  needed = checked.letters_at(slip.digit)
  match slip.kind {
    :wrong_length => "\"{word.text}\" has {letters(word.length())}, but needs {needed}"
    :missing => "a word of {letters(needed)} is missing before \"{word.text}\""
    :extra => "\"{word.text}\" is an extra word"
  }
}

fn place(placed: Placed) -> Text { "line {placed.line}, word {placed.place}" }

// The word has the letters that a slip's digit stands for, or as many as a blank that fits has
// underscores.
spec fn would_fit(word: Word, step: Step, draft: [Placed], checked: Checked) -> Bool {
  count = chars.letter_count(word.text)
  match step {
    :fits(at) => check.lengths_in(draft).get(at) == count
    :slip(slip) =>
      checked.expansion.digits.get(slip.digit) is some(digit) and digits.stands_for(count, digit)
  }
}

// The words to offer for a slip, or for a blank that's still to fill. Returns none for an extra
// word, which only has to be taken out.
fn suggestions(step: Step, draft: [Placed], checked: Checked, source: Suggesting) -> List<Word>? {
  proved require is_known(step, draft, checked)

  claim (result is none) == (step is :slip(slip) and slip.kind == :extra)
  claim if result is some(found) {
    every word in found {
      source.list.words().has(word) and would_fit(word, step, draft, checked)
    }
  }

  claim if result is some(found) {
    found.is_empty()
      == every word in source.list.words() { not would_fit(word, step, draft, checked) }
  }

  word = draft[step.word()].word
  needed = match step {
    :fits(_) => word.length()
    :slip(slip) if slip.kind == :extra => return none
    :slip(slip) => checked.letters_at(slip.digit)
  }

  // Only a written word that's being replaced has a spelling to stay close to.
  is_replaced = step is :slip(slip) and slip.kind == :wrong_length and not word.is_blank()
  source.list.suggest(needed, if is_replaced { word } else { none }, source.limit)
}

fn offer(found: [Word]) -> Text {
  if found.is_empty() { return "the word list has none of that length" }

  "try: {found.map(word => word.text).join(", ")}"
}

fn letters(count: Int) -> Text { count.with_noun("letter", "letters") }

fn verdict(draft: [Placed], checked: Checked) -> Text {
  proved require checked.alignment.digits_spelled <= checked.expansion.digits.size

  slip_count = checked.alignment.slips.size
  count = checked.alignment.digits_spelled
  if count == 0 { return "The draft has no words yet." }

  spelled = Expansion { ..checked.expansion, digits: checked.expansion.digits[..count] }.text()
  if checked.passes(draft) { return "In step. The poem spells {spelled}" }
  if slip_count == 0 { return "In step, but unfinished." }

  "{slip_count.with_noun("slip", "slips")}. Once mended, the poem spells {spelled}"
}

fn coming_next(checked: Checked, count: Size) -> Text {
  proved require checked.alignment.digits_spelled + count <= checked.expansion.digits.size

  start = checked.alignment.digits_spelled
  lengths = List.filled_by(count, ahead => "{checked.letters_at(start + ahead)}")
  "Next word lengths: {lengths.join(" ")}"
}
