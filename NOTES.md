# Notes

## Rules that must always hold
1. The digits are my number's own: exact, and cut off, never rounded.
2. Making my poem longer never changes what its earlier words need.
3. A poem passes only if every word has its digit's length, with ten letters for 0. With `-n N`, it
   also has exactly N words, and no blank.
4. If I mend the slips that I'm shown, my poem is in step.
5. One missing word is one slip, and I'm never shown more slips than it takes to mend the poem.
6. If my draft has blanks, no other reading with as few slips and as many digits blames fewer of my
   written words.
7. Every suggested word is from my list and has exactly the letters needed, ignoring punctuation.
8. The blank pattern asks for the same lengths as the check does.
9. If I type a letter over each underscore of a sheet's blanks, my poem passes with the same number
   and `-n`.
10. `mend` never loses or alters a word that `check` didn't blame, and mending a sheet again changes
    nothing.
11. Unless my draft is refused, what a note says never changes the report or the exit code.
12. Every note of my draft is on its sheet, byte for byte and in the same order.

## Other rules

### Numbers
- A birthday's leading 0 doesn't count: 07141990 is the number 7141990.
- A date that's written with dashes has to exist, so that a mistyped birthday is caught before a
  poem is written to it.

### Letters
- A letter of any script counts, and a Korean syllable is one letter. An accent adds nothing to a
  word's length, and nor does an Indic vowel sign, so "हिंदी" has two letters. Nor does an apostrophe,
  the Hawaiian ʻokina, a prime, a stress mark, or the stroke that stretches an Arabic word.
- A typesetter's ligature, such as "fi" in one character, counts as its letters and is printed as
  them. "æ", "œ" and "ß" are one letter each.
- A word of more than ten letters never fits. It doesn't stand for two digits.

### Where a word starts and ends
- Other scripts' commas, full stops and question marks separate words. So do the Korean fillers and
  the empty Braille cell, which people paste in to indent a line.
- A bracket, a double quote, `&`, `*`, `|`, an emoji or a zero-width space between letters doesn't
  split a word, so "(re)turn" and "up&go" are one word each.
- A period is inside a word only between single letters, before a hyphen, or before an apostrophe and
  one letter. So "U.S.-made" and "Jr.’s" are one word each, and "Ph.D." is two. A letter before a period
  also counts as single if it directly follows a hyphen, or just one letter and an apostrophe, counting
  from the last hyphen. So "anti-l'O.N.U." is one word, and "don't.I" is two.
- A round, square or curly bracket at a word's edge is part of the word if its partner is inside the
  word, as in "sea(s)" or "(re)do". Punctuation between the two comes with it, as in "sea(s*)".
  Brackets around a whole word stay outside it.
- Single quotes around one word aren't part of it, even if a run of `. , ; : ! ? …` comes before the
  closing one. Closing brackets, double quotes and asterisks may be among those, as in `'(song!)'`. A
  pair of `’` is read like a straight pair, unless a `‘` opens the word. The second mark of a straight
  pair or a pair of `’` closes nothing if a letter or an underscore is directly after it, as in
  `'tis,'twas` or `_'song'_`. A quote with no partner is an apostrophe, as in "'tis" or "dogs’", so
  it's printed with the word, and goes with it if it's blamed.
- With `-n`, underscores are a blank if they have no letter with them, and letters typed over them
  would make a new word. Others are stray, and count for nothing, as in "_song_". So the one in "I._"
  is stray, since it would make one word as in "a.m", and "_._" is one blank of two letters.

### Notes in a draft
- One byte order mark at the start of the file doesn't keep the first line from being a note.
- The white space that a note may have after a lone CR or a soft line break is Unicode's, so not a
  zero-width space or an empty Braille cell.
- A note has to be UTF-8 like the rest of the file, or the draft can't be read.

### Slips
- Without `-n`, a poem may stop at any digit. So a missing word isn't a slip if it's the last, or if
  the rest is in step without it, and a draft with no words exits with 0. With `-n`, words that aren't
  yet written at the end aren't slips either, though the poem is unfinished.
- Of the readings with the fewest slips, one that spells the most digits is shown, and sparing written
  words only comes after that. So a last word that fits the following digit is taken to have a word
  missing before it.
- A slip's line and word number are those of the draft as it was checked, before any mending. Only LF
  or CR LF ends a line. Outside a note, a lone CR or a soft line break just separates words.
- A blank is numbered, quoted and aligned as a word, so it can be wrong or extra.

### The report
- Slips are listed in the draft's order, and words that are missing at one place in the order that
  they go in. A blank that fits is no slip, but is listed among them, after any word that's missing
  before it.
- A blank that fits or is wrong gets a missing word's suggestions.
- A word that's listed twice is suggested once, as it was first written, even if its case, its style
  of apostrophe or hyphen, or an invisible character differs, apart from the rare cases that README.md
  warns of. Spellings with different numbers of letters, such as "Maße" and "Masse", are different words.
- With `-n N`, "In step, but unfinished." replaces the "In step" line while a blank or a word remains
  to write. "Blanks to fill" counts the blanks that fit, and "Words to add" is N less the digits spelled
  once mended. "Next word lengths" stops at the Nth digit, and is left out if there's nothing to add.

### The sheet
- `mend` makes good just the slips that `check` shows with the same `-n`. A word here is what the
  report quotes, so it's replaced or taken out without the punctuation around it.
- A missing word's blank, and a space, go directly before the next word, even inside its quotes or
  brackets.
- An extra word or blank goes with one space directly after it, or else one directly before it. Each
  of several in a row takes a space of its own. A tab or a no-break space is never taken. The space
  before it may be an indent's, as in "  oh, sea".
- The blanks for the words to add start on a new line. They're six to a line, and each line ends in LF,
  even in a CR LF draft.
- A space goes before a `#` that would now start a note, even if no word follows it. So taking the
  extra "oh" out of "oh #song" leaves " #song".
- Where a period would now join two words, a space goes after it. Stray underscores are dropped only
  where they would now be a blank, or part of one.
- No other byte of the draft changes, so with nothing to add, a last line needn't end in a line break.
