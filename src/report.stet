// Puts the result of a check into words for the poet.
import ./align { Slip }
import ./check { Checked, lookahead }
import ./digits { Expansion }
import ./word_list { WordList }
import ./drafts { Placed }
import ./word { Word }
import ./chars

// Where suggestions come from, and the most to show for one slip.
pub data Suggesting { list: WordList, limit: Int } where limit >= 1

pub fn write(draft: [Placed], checked: Checked, suggesting: Suggesting?) -> Text {
  proved require check.is_reportable(checked, draft)

  claim terminates

  var report = "", blanks_to_fill = 0
  for step in checked.alignment.steps(draft.size) {
    match step {
      :slip(slip) => {
        report.add("{describe(slip, draft, checked)}\n")
        if suggesting is some(source) and suggestions(slip, draft, checked, source) is some(found) {
          report.add("  {offer(found)}\n")
        }
      }
      :fits(word) => if draft[word].word.is_blank() {
        report.add(still_to_fill(draft[word], suggesting))
        blanks_to_fill += 1
      }
    }
  }

  report.add("{verdict(draft, checked)}\n")
  if checked.order is some(ordered) {
    report.add("Ordered: {ordered}. Blanks to fill: {blanks_to_fill}. ")
    report.add("Words to add: {checked.words_to_add()}.\n")
  }

  ahead = if checked.order is none { lookahead } else { min(lookahead, checked.words_to_add()) }
  if ahead > 0 { report.add("{coming_next(checked, ahead)}\n") }
  report
}

fn describe(slip: Slip, draft: [Placed], checked: Checked) -> Text {
  proved require check.can_be_looked_up(slip, draft, checked)

  placed = draft[slip.word]
  word = placed.word
  needed = checked.letters_at(slip.digit)
  problem = match slip.kind {
    :wrong_length => "\"{word.text}\" has {letters(word.length())}, but needs {needed}"
    :missing => "a word of {letters(needed)} is missing before \"{word.text}\""
    :extra => "\"{word.text}\" is an extra word"
  }

  "{place(placed)}: {problem}"
}

fn place(placed: Placed) -> Text { "line {placed.line}, word {placed.place}" }

// The lines for a blank that fits.
fn still_to_fill(blank: Placed, suggesting: Suggesting?) -> Text {
  needed = blank.word.length()
  line = "{place(blank)}: a blank of {letters(needed)} is still to fill\n"
  source = suggesting else return line
  "{line}  {offer(source.list.suggest(needed, none, source.limit))}\n"
}

spec fn fits(word: Word, digit: Int) -> Bool {
  digits.stands_for(chars.letter_count(word.text), digit)
}

// Returns none for an extra word, which only has to be taken out.
fn suggestions(slip: Slip, draft: [Placed], checked: Checked, source: Suggesting) -> List<Word>? {
  proved require check.can_be_looked_up(slip, draft, checked)

  claim (result is none) == (slip.kind == :extra)
  claim if result is some(found) {
    every word in found {
      source.list.words().has(word) and fits(word, checked.expansion.digits[slip.digit])
    }
  }

  claim if result is some(found) {
    found.is_empty()
      == every word in source.list.words() { not fits(word, checked.expansion.digits[slip.digit]) }
  }

  word = draft[slip.word].word
  needed = checked.letters_at(slip.digit)
  match slip.kind {
    :wrong_length if not word.is_blank() => source.list.suggest(needed, word, source.limit)
    :wrong_length | :missing => source.list.suggest(needed, none, source.limit)
    :extra => none
  }
}

fn offer(found: [Word]) -> Text {
  if found.is_empty() { return "the word list has none of that length" }

  "try: {found.map(word => word.text).join(", ")}"
}

fn letters(count: Int) -> Text { count.with_noun("letter", "letters") }

fn verdict(draft: [Placed], checked: Checked) -> Text {
  proved require checked.alignment.digits_spelled <= checked.expansion.digits.size

  slip_count = checked.alignment.slips.size
  count = checked.alignment.digits_spelled
  if count == 0 { return "The draft has no words yet." }

  spelled = Expansion { ..checked.expansion, digits: checked.expansion.digits[..count] }.text()
  if checked.passes(draft) { return "In step. The poem spells {spelled}" }
  if slip_count == 0 { return "In step, but unfinished." }

  "{slip_count.with_noun("slip", "slips")}. Once mended, the poem spells {spelled}"
}

fn coming_next(checked: Checked, count: Size) -> Text {
  proved require checked.alignment.digits_spelled + count <= checked.expansion.digits.size

  start = checked.alignment.digits_spelled
  lengths = List.filled_by(count, ahead => "{checked.letters_at(start + ahead)}")
  "Next word lengths: {lengths.join(" ")}"
}
