# Reviews

## 2027-01-07, of commit 2189407

### Bugs, worst first

1. **An abbreviation after a hyphen is cut into two words.** A right poem fails, `mend` takes a good
   word out of it, and a wrong poem passes. README.md makes one word of both "well-worn" and "a.m.",
   and NOTES.md puts a period between single letters inside the word. So "ex-G.I." is one word of
   four letters, and "non-U.S." one of five, just as "U.S.-made" is one of six.
   - `echo 'an ex-G.I. sang' | poem check 244 -n 3` should pass. It exits with 1, and says
     `"ex-G" is an extra word` and `"I" has 1 letter, but needs 4`.
   - `mend`, given the same, should change nothing. It prints `an.____. sang`.
   - `echo 'I non-U.S. song' | poem check sqrt:2 -n 4` should exit with 1, since its three words have
     1, 5 and 4 letters. It exits with 0, and says `In step. The poem spells 1.414`.
2. **A word can still be suggested more than once** (minor). NOTES.md says that it's suggested once,
   even if its style of apostrophe or an invisible character differs.
   - With the list `don't don’t don´t don‘t moon rain tide`,
     `echo 'I knew a dents' | poem check sqrt:2 -w list` should offer `don't, moon, rain, tide`. It
     offers `don't, don´t, don‘t, moon, rain`, so "tide" is crowded out. A backtick or a prime for the
     apostrophe does the same.
   - With a right-to-left mark in the first of two copies, `printf 'so\342\200\217ng\nsong\n' > list`,
     `echo 'I knew a songs' | poem check sqrt:2 -w list` should offer one word. It offers
     `song, so�ng`. All twelve invisible direction marks do this.

### Known gaps, for the owner to decide

README.md or NOTES.md names each of these, so they aren't counted as bugs. Each could hurt a poet.

- **A note can hide verse.** A lone CR or a soft line break doesn't end a note, though an editor may
  show a new line there. `printf '# Title\rWe knew no song\r' | poem check sqrt:2` says that the draft
  has no words, and exits with 0.
- **`mend` can take half of a pair of single quotes,** since a lone one is an apostrophe. With
  `sqrt:2 -n 4`, `‘I knew a song oh’` becomes `‘I knew a song`.
- **A long draft with too small an order takes minutes.** A finished poem of 100,000 words is checked
  in 5 seconds, but in 278 with `-n 10000`, one 0 short. With `-n 18`, 30,000 words take 29 seconds.
- **A row of underscores between stanzas is a blank.** With `-n`, `___` on a line of its own can be
  blamed, and `mend` then removes it. The README warns only of emphasis.
- **Joining two files can turn a title into verse,** if the second starts with a byte order mark.
  `mend` then cut its `# For Anna` down to `#`.
- **One byte that isn't UTF-8 in a note,** as in a Latin-1 "Zoë", makes `check` exit with 2. This is
  already an open question in NOTES.md.
- **`poem mend … draft.txt > draft.txt` loses the draft,** since the shell empties it first. `mend`
  fills it with blanks and exits with 0. The README says to use a new name, but not why.

### Tried, with nothing found

- 220,000 random drafts of words, blanks, periods, quotes, hyphens, notes, CRs and byte order marks.
  No run panicked. Each sheet passed once it was typed over, was unchanged by mending it again, and
  kept every note and unblamed word. The script that judged them split words as the program does, so
  it couldn't find a bug like the first above.
- Another 100,000 draws, each given the number that it spells, if it spells one. `mend` changed none.
- Every assigned Unicode character, other than private ones, beside letters, periods and blanks in
  `mend`, looking for a panic or a sheet that changes when it's mended again.
- Zero, small roots, bad dates and other malformed numbers, and the largest `check -n` and `--per-line`.
- A link, a pipe and a folder for a file, a closed input, a full disk, and `pattern | mend | check`.
- 100,000 words on one line, a word of 2 MB, and 10,000 blanks with a list of 400,000 words (6 seconds).

## 2027-01-07, a second review, of commit e431501

The code hasn't changed since the review above, so its findings stand, and aren't repeated. This one
looked at real ways of writing words, at what the report prints, and at ties between readings.

### Bugs, worst first

1. **An abbreviation after an apostrophe is cut into two words,** much as one after a hyphen is,
   above. "l'ONU" and "O.N.U." are each read as one word, and NOTES.md puts a period between single
   letters inside the word. So "l'O.N.U." is one word of four letters.
   - `echo "l'O.N.U. dort" | poem check 44 -n 2` should pass. It exits with 1, and says
     `"l'O" is an extra word` and `"N.U" has 2 letters, but needs 4`.
   - `mend`, given the same, should change nothing. It prints `.____. dort`.
   - With `224 -n 3`, those two words should fail. They pass.
2. **A word in straight single quotes loses its opening quote, if a period, comma or `!` comes before
   the closing one.** NOTES.md says that single quotes around one word aren't part of it, and that
   `mend` keeps the punctuation around a word. The known gap above is about quotes around several.
   - `echo "I knew a 'songs.'" | poem mend sqrt:2 -n 4` should print `I knew a '____.'`. It prints
     `I knew a ____.'`. Both `‘songs.’` and `'songs'.` keep their quotes.
   - With the list `song 'song,' moon`, `echo 'I knew a songs' | poem check sqrt:2 -w list` should
     offer `song, moon`. It offers `song, 'song, moon`.
   - Swedish and Finnish single quotes are both lost, with no punctuation needed. `I knew a ’songs’`
     should become `I knew a ’____’`, and becomes `I knew a ____`.
3. **A word that starts or ends with a bracketed part loses one bracket** (minor). NOTES.md gives
   "(re)turn" as one word, and says that every suggestion is from the list.
   - With the list `sea(s) (re)do`, that same `check` should offer `sea(s), (re)do`. It offers
     `sea(s, re)do`.
   - `echo 'I knew a (re)turn' | poem mend sqrt:2 -n 4` should print `I knew a ____`. It prints
     `I knew a (____`.
4. **There are two more ways for a word to be suggested twice** (minor). NOTES.md says once, even if
   its case or its style of hyphen differs. With that same `check`:
   - The Turkish list `ışık Işık ipek İpek` should give two suggestions. It gives all four.
   - The list `re-do re－do re﹣do`, with a wide and a small hyphen, should give one. It gives all
     three. The Hebrew hyphen does the same.

### Known gaps, for the owner to decide

The rules in README.md and NOTES.md allow each of these. Each could hurt a poet.

- **`mend` can keep the blanks and throw away the poem.** Where a blank and a real word fit equally
  well, the word can be called extra. With `sqrt:2 -n 4`, `I ____ knew a song` becomes
  `I ____ a song`. A poet who types below each row of blanks loses every word from the sheet:
  `printf '_ ____ _ ____\nI knew a song\n__ _ ___\nof a sea\n' | poem mend sqrt:2 -n 7` prints only
  blanks, and exits with 0. Taking out the blanks is as few slips, and would finish the poem.
- **A leftover blank that touches a word is missed.** `I knew a____ song` passes as finished with
  `sqrt:2 -n 4`, since those underscores are stray.
- **Two words can be read as one, and `mend` then removes both.** With `sqrt:2 -n 4`, the right poems
  `I said.'A song'` and `I knew.-A song` each lose their two middle words. The rules for "Jr.’s" and
  "U.S.-made" apply to them too.
- **Underscores for emphasis can cost a numeral.** With `sqrt:2 -n 4`, `I knew a song _1990_` loses
  its year, which is read as an extra blank. The README warns only that an underscore can be a blank.
- **`-w /dev/stdin` uses up a piped draft.** `echo 'We knew no song' | poem check sqrt:2 -w /dev/stdin`
  finds no words, and exits with 0. `-w -` is refused.

### Tried, with nothing found

- 20,000 drafts built from known words, with up to five slips put in, and judged by a separate model.
  They mixed three alphabets, both ways of typing accents, blanks, quotes, dashes, numerals, notes and
  CR LF, with and without `-n`. Every line of each report was right: the places, the lengths, the
  fewest slips, the suggestions and their order, the verdict, the counts and the next lengths. So were
  the exit code, and each sheet's words, blanks and punctuation.
- `digits` and `pattern` for the same 20,000 fractions and roots, with numerators of up to 30 digits,
  against Python's whole numbers. That included the "…", and the digit below each blank.
- Repeated, joined and malformed options, empty paths, a date over a date, and UTF-16 drafts.
- 100,000 words with 1,000 slips against 1/3 and 1/7, 10,000 words of random lengths, a number of
  100,000 digits, a million notes, and a hundred slips with a list of 400,000 words. Each took about
  2 seconds or less.
