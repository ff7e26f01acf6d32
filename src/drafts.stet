// A draft's words, each with its place.
import ./chars { byte_order_mark }
import ./span { Span }
import ./word { Word }
import ./words { find, split, words_at }

// A word of a draft. `line` and its `place` on that line both count from 1. `span` is where it was
// typed in the whole draft.
pub data Placed { word: Word, line: Int, place: Int, span: Span }

spec fn is_placed_in(placed: Placed, text: Str, with_blanks: Bool) -> Bool {
  text.lines().get(placed.line - 1) is some(line)
    and split(line, with_blanks).get(placed.place - 1) == placed.word
}

pub fn read_draft(text: Str, with_blanks: Bool = false) -> List<Placed> {
  claim result.map(placed => placed.word) == text.lines().flat_map(line => split(line, with_blanks))
  claim every placed in result { is_placed_in(placed, text, with_blanks) }
  claim terminates

  var draft = List<Placed>(), unread = text.trim_prefix(byte_order_mark)
  for line_index, line in text.lines() {
    // The prover can do without these invariants, but takes several seconds more.
    invariant draft.map(placed => placed.word)
      == text.lines()[..line_index].flat_map(done => split(done, with_blanks))

    spec earlier = draft.map(placed => placed.word)
    line_start = text.size - unread.size
    spans = find(line, with_blanks)
    for word_index, word in take words_at(line, spans) {
      // And within a line.
      invariant draft.map(placed => placed.word) == earlier + split(line, with_blanks)[..word_index]
      invariant every placed in draft { is_placed_in(placed, text, with_blanks) }

      span = spans[word_index]
      draft.push(Placed {
        word,
        line: line_index + 1,
        place: word_index + 1,
        span: Span { start: line_start + span.start, end: line_start + span.end },
      })
    }

    unread = unread.cut('\n').1 else ""
  }

  draft
}
