# Notes

## Rules that must always hold
1. The digits are my number's own: exact, and cut off, never rounded.
2. Making my poem longer never changes what its earlier words need.
3. A poem passes only if every word has its digit's length, with ten letters for 0.
4. If I mend the slips that I'm shown, my poem is in step.
5. One missing word is one slip, and I'm never shown more slips than it takes to mend the poem.
6. Every suggested word is from my list and has exactly the letters needed, ignoring punctuation.
7. The blank pattern asks for the same lengths as the check does.
8. If I type a letter over each underscore of a sheet's blanks, my poem passes with the same number
   and `-n`.
9. `mend` never loses or alters a word that `check` didn't blame, and mending a sheet again changes
   nothing.
10. With `-n N`, a poem passes only if it has exactly N words, each of its digit's length, and no
    blank.
11. Unless my draft is refused, what a note says never changes the report or the exit code.
12. Every note of my draft is on its sheet, byte for byte and in the same order.
13. If my draft has blanks, no other reading with as few slips and as many digits blames fewer of my
    written words.

## Other rules

### Numbers
- A number below 1 doesn't begin with its 0: 1/7 is .142857…, so its poem opens with a one-letter
  word. Zeros after the point do count, so 1/70 opens with a ten-letter word.
- Digits that run out go on in zeros: 1/4 is .25000…, so its third word has ten letters.
- A birthday's leading 0 doesn't count: 07141990 is the number 7141990.
- A date that's written with dashes has to exist, so that a mistyped birthday is caught before a
  poem is written to it.

### Words
- "well-worn" is one word of eight letters.
- A bracket, a double quote, `&`, `*`, `|`, an emoji or a zero-width space between letters doesn't
  split a word, so "(re)turn" and "up&go" are one word each.
- A round, square or curly bracket at a word's edge is part of the word if its partner is inside the
  word, as in "sea(s)" or "(re)do". Punctuation between the two comes with it, as in "sea(s*)".
  Brackets around a whole word stay outside it.
- A numeral isn't a word or a slip. "1990" is skipped, and "1990s" has one letter.
- An Indic vowel sign is an accent, so "हिंदी" has two letters. A Korean syllable is one letter, and
  the Hawaiian ʻokina is an apostrophe.
- A letter of any script counts, and an accent adds nothing to a word's length. Nor does an
  apostrophe, a prime, a stress mark, or the stroke that stretches an Arabic word.
- The Korean and Braille blanks, which people paste in to indent a line, are spaces.
- A typesetter's ligature, such as "fi" in one character, counts as its letters and is printed as
  them. "æ", "œ" and "ß" are one letter each.
- Other scripts' commas, full stops and question marks separate words too.
- A period is inside a word only between single letters, before a hyphen, or before an apostrophe and
  one letter. So "a.m.", "U.S.-made" and "Jr.’s" are one word each, and "Ph.D." is two.
- A letter before a period also counts as single if it directly follows a hyphen, or just one letter
  and an apostrophe. Those letters are counted from the last hyphen. So "ex-G.I.", "l'O.N.U." and
  "anti-l'O.N.U." are one word each, and "don't.I" is two.
- A word of more than ten letters never fits. It doesn't stand for two digits.
- A word that's listed twice is suggested once, as it was first written, even if its case, its style
  of apostrophe or hyphen, or an invisible character differs. It can be suggested twice if its copies
  differ by a rare apostrophe (as in "don´t"), a rare hyphen, a direction mark or a Turkish capital.
  Spellings with different numbers of letters, such as "Maße" and "Masse", are different words.
- Single quotes around one word aren't part of it, even if a run of `. , ; : ! ? …` comes before the
  closing one. Closing brackets, double quotes and asterisks may be among those, as in `'(song!)'`. A
  pair of `’` is read like a straight pair, unless a `‘` opens the word.
- With a letter or an underscore directly after it, the second mark of such a pair closes nothing, as
  in `'tis,'twas` or `_'song'_`. A lone quote is taken for an apostrophe, as in "'tis" or "dogs’". It's
  printed with the word, and goes with it if it's blamed.

### Notes in a draft
- A line whose very first character is `#` is a note, and has no words and no blanks. One byte order
  mark at the start of the file doesn't count as a character. Any other `#` is punctuation.
- A note runs to the next LF, and counts as a line in a slip's line number.
- A draft is refused if a note has anything but white space after another kind of line break, as
  README.md says. That's Unicode's white space, so not a zero-width space or a Braille blank.
- A note may not hold bytes that aren't UTF-8. The encoding is the whole file's, so such a draft can't
  be read, and gives 2.
- A draft of notes alone has no words. The word list has no notes.

### Slips
- Without `-n`, a poem may stop at any digit. So a missing last word isn't a slip, nor is any gap that
  leaves the rest in step, and a draft with no words exits with 0. `-n` is the answer to both.
- Where two readings have equally few slips, the one that spells more digits is shown. So a last word
  that fits the following digit is taken to have a word missing before it.
- A slip's line and word number are those of the draft as it was checked, before any mending. Words
  that are missing at one place are listed in the order that they go in.
- Only LF or CR LF ends a line. Outside a note, a lone CR or a soft line break separates words, but
  a slip after it is numbered as if it were on the line before.

### An order: `check -n N`
- Only readings that spell N digits or fewer count. Words not yet written at the end aren't slips.
- The fewest slips win, and then the most digits. If the draft has blanks, the next test is how few
  written words are called wrong or extra. Subject to that, a draft that's in step for N words and goes
  on has its extra words at the end.
- Underscores that stand where a word could, with no letter, are a blank, as long as its number of
  underscores. It's numbered, quoted and aligned as a word, so it can be wrong or extra. Other
  underscores are stray, and count for nothing. Without `-n`, they all are.
- In "I._" the underscore is stray, since a letter typed there would make one word, as in "a.m". For
  the same reason "_._" is one blank of two letters.
- The underscores in "_song_" are stray, but the last one in "_song._" is a blank, since a word could
  stand after the period.
- A blank that fits is no slip, but is listed among the slips in reading order, after any word that's
  missing before it. One that fits or is wrong gets a missing word's suggestions.
- "In step, but unfinished." replaces the "In step" line while a blank or a word remains to write.
- "Blanks to fill" counts the blanks that fit, and "Words to add" is N less the digits spelled once
  mended. "Next word lengths" stops at the Nth digit, and is left out if there's nothing to add.
- The exit code is 0 only with no slips, no blanks and nothing to add, so an empty draft gives 1.

### The sheet: `mend -n N`
- It makes good just the slips that `check -n N` shows. A word here is what the report quotes, so the
  punctuation around it stays, as does every other byte. No file is changed.
- A wrong word or blank becomes a blank of the needed length. A missing word's blank, and a space, go
  directly before the next word, even inside its quotes or brackets.
- An extra word or blank goes with one space directly after it, or else one directly before it. Each
  of several in a row takes a space of its own. A tab or a no-break space is never taken. The space
  before it may be an indent's, as in "  oh, sea".
- Words to add become blanks on new lines after the whole draft, even if it ends in a note. They're
  six to a line, and each line ends in LF, even in a CR LF draft. With nothing to add, a last line
  that wasn't ended stays so.
- Each note stays on its line, and no other line becomes one: a space goes before a `#` that would now
  be a line's first character, even if no word follows it. So taking the extra "oh" out of "oh #song"
  leaves " #song".
- Where a period would now join two words, a space goes after it. Stray underscores are dropped only
  where they would now be a blank, or part of one.
- It exits with 0 whatever the draft's slips, or with 2 for a bad argument, a draft that's unreadable
  or refused, or no `-n`.
