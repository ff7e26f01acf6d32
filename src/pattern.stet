// The blank pattern that a poet types a poem into.
import ./digits { Digit, letters_for }

// Each line of blanks has its digits below it, since a long blank is hard to count by eye.
pub fn draw(digits: [Digit], per_line: Int) -> Text {
  require per_line >= 1

  digits.chunks(per_line).map(line => "{blanks(line)}\n{labels(line)}\n").join("\n")
}

fn blanks(line: [Digit]) -> Text { line.map(digit => "_".repeat(letters_for(digit))).join(" ") }

fn labels(line: [Digit]) -> Text {
  line.map(digit => "{digit}".pad_end(letters_for(digit))).join(" ").trim_end()
}

expect draw([3, 0, 1, 2], 3) == "___ __________ _\n3   0          1\n\n__\n2\n"
expect draw([1, 4], 2) == "_ ____\n1 4\n"
