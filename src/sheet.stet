// The sheet that a poet works on next: the draft with its slips made good, and a blank for each
// word that's still to write.
import ./align { Step }
import ./chars
import ./check { Checked, Order }
import ./digits { Digit }
import ./drafts { Placed }
import ./notes
import ./number { Number }
import ./pattern
import ./span { cut_out }
import ./word { Word }
import ./words
import ./words/edges

const blanks_per_line = 6

// A word or a blank as it's typed. A gap is all that's between two of them, such as spaces,
// punctuation and numerals, and this is the one before it.
type Slot { gap: Text, word: Text }

// `ending` is the gap after the last word.
type Layout { slots: List<Slot> = [], ending: Text }

pub fn mend(text: Str, number: Number, order: Order) -> Text {
  // The sheet has the draft's notes, byte for byte and on the same lines, and no others.
  claim every at: Int { notes.note_at(result, at) == notes.note_at(text, at) }
  claim terminates

  notes.put_back(text, mend_poem(notes.emptied(text), number, order))
}

// The notes have been emptied, so nothing here can alter what they say.
fn mend_poem(text: Str, number: Number, order: Order) -> Text {
  draft = drafts.read_draft(text, with_blanks: true)
  checked = check.check(draft, number, order)
  mended = make_good(text, draft, checked).text()
  if checked.words_to_add() == 0 { return mended }

  to_add = digits.expand(number, order).digits[checked.alignment.digits_spelled..]
  with_last_line_ended(mended) + rows_of_blanks(to_add)
}

// What the sheet has for a step: a word that fits, just as it was typed, or else a blank of the
// length that's needed. It has nothing for an extra word.
spec fn written_for(step: Step, text: Str, draft: [Placed], checked: Checked) -> [[u8]] {
  match step {
    :fits(word) => {
      placed = draft.get(word) else return []
      span = placed.span
      if span.start <= span.end <= text.size { [text.bytes[span.start..span.end]] } else { [] }
    }
    :slip(slip) => {
      needed = digits.lengths_for(checked.expansion.digits).get(slip.digit) else return []
      if slip.kind == :extra { [] } else { ["_".bytes.repeat(needed)] }
    }
  }
}

fn make_good(text: Str, draft: [Placed], checked: Checked) -> Layout {
  proved require check.is_reportable(checked, draft)

  claim result.slots.map(slot => slot.word.bytes)
    == checked.alignment.steps(draft.size).flat_map(step => written_for(step, text, draft, checked))

  steps = checked.alignment.steps(draft.size)
  var layout = Layout { ending: gap_before(0, text, draft) }
  for step in steps {
    gap_after = gap_before(step.word() + 1, text, draft)
    match step {
      :fits(word) => layout.add(draft[word].span.cut_from(text), gap_after)
      :slip(slip) => match slip.kind {
        :wrong_length => layout.add(blank(checked.letters_at(slip.digit)), gap_after)
        // The word that it's missing before has a step of its own to come.
        :missing => layout.add(blank(checked.letters_at(slip.digit)), " ")
        :extra => layout.close_up(gap_after)
      }
    }
  }

  layout
}

// The gap before the draft's word at this position. One past the last word, it's the text's ending.
fn gap_before(word: Int, text: Str, draft: [Placed]) -> Str {
  proved require 0 <= word <= draft.size

  start = if word == 0 { 0 } else { draft[word - 1].span.end }
  end = if word == draft.size { text.size } else { draft[word].span.start }
  cut_out(text, start, end)
}

fn Layout.add(edit self, word: Str, gap_after: Str) {
  @slots.push(Slot { gap: replace(edit @ending, gap_after), word })
}

// Joins the gaps on either side of a word that's taken out. A space directly after it goes with it,
// or else one directly before it.
fn Layout.close_up(edit self, gap_after: Str) {
  if gap_after.strip_prefix(" ") is some(rest) {
    @ending.add(rest)
    return
  }

  if @ending.ends_with(" ") { _ = @ending.pop() }
  @ending.add(gap_after)
}

fn blank(letters: Size) -> Text { "_".repeat(letters) }

// How a word is read depends only on the gaps and words next to it, so each gap is settled alone.
fn Layout.text(self) -> Text {
  var text = "", left = ""
  for slot in @slots {
    text.add(kept_apart(left, slot.gap, slot.word))
    text.add(slot.word)
    left = slot.word
  }

  text + kept_apart(left, @ending, "")
}

// Returns a gap that adds no blank, and leaves the words on either side to be read as they are.
// Mending never removes a separator, but it can turn a period into an abbreviation's, as in "I._".
//
// A word can only be joined to something through the period that's nearest to it: the gap's first
// for `left`, and its last for `right`. Each of those needs a space or doesn't, which makes four
// gaps to try. Those with fewer spaces come first, so that the poet's typing changes least. Where
// a space after either period would do, it goes after the last. That's only a tie-break, but it
// shows on the sheet.
fn kept_apart(left: Str, gap: Str, right: Str) -> Text {
  apart = words_in(left) + words_in(right)
  for spaced in [
    gap,
    space_after_last_period(gap),
    space_after_first_period(gap),
    space_after_first_period(space_after_last_period(gap)),
  ] {
    cleared = without_blanks(left, spaced, right)
    if words_in("{left}{cleared}{right}") == apart { return cleared }
  }

  panic("a space after the period nearest to each word keeps them apart")
}

fn space_after_first_period(gap: Str) -> Text {
  (before, some(after)) = gap.cut('.') else return gap
  "{before}. {after}"
}

fn space_after_last_period(gap: Str) -> Text {
  (before, some(after)) = gap.cut_last('.') else return gap
  "{before}. {after}"
}

// Drops the gap's stray underscores where they would be read as a blank, or as part of one.
fn without_blanks(left: Str, gap: Str, right: Str) -> Text {
  var cleared = "", done = 0
  text = "{left}{gap}{right}"
  for found in words.find(text, with_blanks: true) {
    if chars.has_letter(found.cut_from(text)) { continue }

    // This is the part of the blank that's in the gap.
    start = (found.start - left.size).clamp(0, gap.size)
    end = (found.end - left.size).clamp(0, gap.size)
    cleared.add(cut_out(gap, done, start))
    cleared.add(cut_out(gap, start, end).replace("_", ""))
    done = end
  }

  cleared + cut_out(gap, done, gap.size)
}

// Each word or blank as it's typed, with its length.
fn words_in(text: Str) -> List<(Text, Size)> {
  words.find(text, with_blanks: true).map(span => {
    typed = span.cut_from(text)
    (edges.without_edge_marks(typed), Word.new(typed).length())
  })
}

fn with_last_line_ended(text: Str) -> Text {
  has_no_lines = text.trim_prefix(chars.byte_order_mark).is_empty()
  if has_no_lines or text.ends_with("\n") { text } else { "{text}\n" }
}

fn rows_of_blanks(to_add: [Digit]) -> Text {
  to_add.chunks(blanks_per_line).list().map(line => "{pattern.blanks(line)}\n").join("")
}
