// Why the blanks on the page are those of the digits, however the lines are broken.
part of pattern

proof fn no_blanks(page: [u8], more: [u8]) {
  require not more.has('_')

  claim blanks_in(page + more) == blanks_in(page)

  if more.size > 0 { no_blanks(page, more[..more.size - 1]) }
}

proof fn one_blank(letters: Int) {
  require letters >= 1

  claim blanks_in("_".bytes.repeat(letters)) == [letters]
  decreases letters

  if letters > 1 { one_blank(letters - 1) }
}

// Any other byte keeps the blanks on either side of it apart.
proof fn read_across(left: [u8], between: u8, right: [u8]) {
  require between != '_'

  claim blanks_in(left + [between] + right) == blanks_in(left) + blanks_in(right)

  if right.size > 0 { read_across(left, between, right[..right.size - 1]) }
}

proof fn blanks_are_read_in_turn(drawn: [[u8]], line: [Digit]) {
  require drawn.size == line.size
  require every at, blank in drawn { blanks_in(blank) == [letters_for(line[at])] }

  claim blanks_in(drawn.join(" ")) == lengths_for(line)

  last = drawn.size - 1
  if last > 0 {
    blanks_are_read_in_turn(drawn[..last], line[..last])
    read_across(drawn[..last].join(" "), ' ', drawn[last])
  }
}

proof fn rows_are_read_in_turn(rows: [[u8]], lines: [[Digit]]) {
  require rows.size == lines.size
  require every at, text in rows { blanks_in(text) == lengths_for(lines[at]) }

  claim blanks_in(rows.join("\n")) == lengths_for(lines.flat_map(line => line))

  last = rows.size - 1
  if last > 0 {
    rows_are_read_in_turn(rows[..last], lines[..last])
    read_across(rows[..last].join("\n"), '\n', rows[last])
  }
}
