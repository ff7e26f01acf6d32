// The blank pattern that a poet types a poem into.
part proofs/pattern

import ./digits { Digit, lengths_for, letters_for }

// The length of each run of underscores, as a poet would count them off the page.
pub spec fn blanks_in(page: [u8]) -> [Int] {
  claim if page.last() == '_' { result.size > 0 }

  last = page.last() else return []
  earlier = page[..page.size - 1]
  runs = blanks_in(earlier)
  if last != '_' { return runs }
  if earlier.last() != '_' { return runs + [1] }

  runs[..runs.size - 1] + [runs[runs.size - 1] + 1]
}

// Each line of blanks has its digits below it, since a long blank is hard to count by eye.
pub fn draw(digits: [Digit], per_line: Int) -> Text {
  require per_line >= 1

  claim blanks_in(result) == lengths_for(digits)
  claim terminates

  lines = digits.chunks(per_line).list()
  rows = lines.map(row)
  proof rows_are_read_in_turn(rows.map(text => text.bytes), lines)
  rows.join("\n")
}

fn row(line: [Digit]) -> Text {
  claim blanks_in(result) == lengths_for(line)

  top = blanks(line)
  bottom = labels(line)
  proof no_blanks(top, "\n" + bottom + "\n")
  "{top}\n{bottom}\n"
}

pub fn blanks(line: [Digit]) -> Text {
  claim blanks_in(result) == lengths_for(line)

  drawn = line.map(digit => "_".repeat(letters_for(digit)))
  prove every at, blank in drawn { blanks_in(blank) == [letters_for(line[at])] } by {
    one_blank(letters_for(line[at]))
  }

  proof blanks_are_read_in_turn(drawn.map(text => text.bytes), line)
  drawn.join(" ")
}

fn labels(line: [Digit]) -> Text {
  claim not result.has('_')

  line.map(digit => "{digit}".pad_end(letters_for(digit))).join(" ").trim_end()
}

expect draw([3, 0, 1, 2], 3) == "___ __________ _\n3   0          1\n\n__\n2\n"
expect draw([1, 4], 2) == "_ ____\n1 4\n"
