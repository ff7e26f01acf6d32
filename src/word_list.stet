// The poet's word list, and the replacements that are offered from it.
import ./chars
import ./word { Word }

pub type WordList { entries: List<Entry> }

// `spelling` is the word's, kept for comparing it with others.
type Entry { word: Word, spelling: List<Char> }

pub spec fn WordList.words(self) -> [Word] { @entries.map(entry => entry.word) }

// They differ only in how they were typed. Spelling alone would make "Maße" and "Masse" the same.
pub spec fn is_same_word(a: Word, b: Word) -> Bool {
  a.letters == b.letters and a.spelling() == b.spelling()
}

// A word that's listed twice, however it was typed, is kept as it was first written.
pub fn WordList.new(listed: [Word]) -> WordList {
  claim every word in result.words() { listed.has(word) }
  claim every word in listed {
    any kept in result.words() { is_same_word(kept, word) }
  }

  claim every at, word in result.words() {
    every earlier in result.words()[..at] { not is_same_word(earlier, word) }
  }

  claim terminates

  var entries = List<Entry>(), seen = Set<(Text, Size)>()
  for at, word in listed {
    invariant every key in seen {
      any entry in entries {
        key.0 == entry.word.spelling() and key.1 == entry.word.letters
      }
    }

    invariant every done in listed[..at] {
      any entry in entries { is_same_word(entry.word, done) }
    }

    invariant every entry in entries { seen.has((entry.word.spelling(), entry.word.letters)) }

    key = word.spelling()
    if seen.add((key, word.letters)) { entries.push(Entry { word, spelling: key.char_list() }) }
  }

  WordList { entries }
}

// Returns up to `limit` words with this many letters. Those that are the smallest edit of
// `replaced` come first, and otherwise they keep the poet's order.
pub fn WordList.suggest(self, letters: Size, replaced: Word?, limit: Int) -> List<Word> {
  require limit >= 1

  claim every word in result {
    chars.letter_count(word.text) == letters and @words().has(word)
  }

  claim result.size == min(limit, @words().count(word => word.letters == letters))

  original = replaced.map(word => word.spelling().char_list())
  var ranked = List<(Int, Size)>()
  for at, entry in @entries {
    if entry.word.letters != letters { continue }
    distance = if original is some(spelling) { edit_distance(spelling, entry.spelling) } else { 0 }
    ranked.push((distance, at))
  }

  ranked.sort_by_int(((distance, _)) => distance)
  ranked.first_items(limit).map(((_, at)) => @entries[at].word)
}

// How many characters have to be added, removed or changed to turn one spelling into the other.
fn edit_distance(from: [Char], to: [Char]) -> Int {
  var row = List.filled_by(to.size + 1, at => Int(at))
  for old_char in from {
    var diagonal = row[0]
    row[0] += 1
    for at, new_char in to {
      changed = diagonal + if old_char == new_char { 0 } else { 1 }
      diagonal = row[at + 1]
      row[at + 1] = min(changed, min(row[at], diagonal) + 1)
    }
  }

  row[to.size]
}
