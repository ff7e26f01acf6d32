# Reviews

## 2027-01-07, of commit 2189407

### Bugs, worst first

1. **An abbreviation after a hyphen is cut into two words.** A right poem fails, `mend` takes a good
   word out of it, and a wrong poem passes. README.md makes one word of both "well-worn" and "a.m.",
   and NOTES.md puts a period between single letters inside the word. So "ex-G.I." is one word of
   four letters, and "non-U.S." one of five, just as "U.S.-made" is one of six.
   - `echo 'an ex-G.I. sang' | poem check 244 -n 3` should pass. It exits with 1, and says
     `"ex-G" is an extra word` and `"I" has 1 letter, but needs 4`.
   - `mend`, given the same, should change nothing. It prints `an.____. sang`.
   - `echo 'I non-U.S. song' | poem check sqrt:2 -n 4` should exit with 1, since its three words have
     1, 5 and 4 letters. It exits with 0, and says `In step. The poem spells 1.414`.
2. **A word can still be suggested more than once** (minor). NOTES.md says that it's suggested once,
   even if its style of apostrophe or an invisible character differs.
   - With the list `don't don’t don´t don‘t moon rain tide`,
     `echo 'I knew a dents' | poem check sqrt:2 -w list` should offer `don't, moon, rain, tide`. It
     offers `don't, don´t, don‘t, moon, rain`, so "tide" is crowded out. A backtick or a prime for the
     apostrophe does the same.
   - With a right-to-left mark in the first of two copies, `printf 'so\342\200\217ng\nsong\n' > list`,
     `echo 'I knew a songs' | poem check sqrt:2 -w list` should offer one word. It offers
     `song, so�ng`. All twelve invisible direction marks do this.

### Known gaps, for the owner to decide

README.md or NOTES.md names each of these, so they aren't counted as bugs. Each could hurt a poet.

- **A note can hide verse.** A lone CR or a soft line break doesn't end a note, though an editor may
  show a new line there. `printf '# Title\rWe knew no song\r' | poem check sqrt:2` says that the draft
  has no words, and exits with 0.
- **`mend` can take half of a pair of single quotes,** since a lone one is an apostrophe. With
  `sqrt:2 -n 4`, `‘I knew a song oh’` becomes `‘I knew a song`.
- **A long draft with too small an order takes minutes.** A finished poem of 100,000 words is checked
  in 5 seconds, but in 278 with `-n 10000`, one 0 short. With `-n 18`, 30,000 words take 29 seconds.
- **A row of underscores between stanzas is a blank.** With `-n`, `___` on a line of its own can be
  blamed, and `mend` then removes it. The README warns only of emphasis.
- **Joining two files can turn a title into verse,** if the second starts with a byte order mark.
  `mend` then cut its `# For Anna` down to `#`.
- **One byte that isn't UTF-8 in a note,** as in a Latin-1 "Zoë", makes `check` exit with 2. This is
  already an open question in NOTES.md.
- **`poem mend … draft.txt > draft.txt` loses the draft,** since the shell empties it first. `mend`
  fills it with blanks and exits with 0. The README says to use a new name, but not why.

### Tried, with nothing found

- 220,000 random drafts of words, blanks, periods, quotes, hyphens, notes, CRs and byte order marks.
  No run panicked. Each sheet passed once it was typed over, was unchanged by mending it again, and
  kept every note and unblamed word. The script that judged them split words as the program does, so
  it couldn't find a bug like the first above.
- Another 100,000 draws, each given the number that it spells, if it spells one. `mend` changed none.
- Every assigned Unicode character, other than private ones, beside letters, periods and blanks in
  `mend`, looking for a panic or a sheet that changes when it's mended again.
- Zero, small roots, bad dates and other malformed numbers, and the largest `check -n` and `--per-line`.
- A link, a pipe and a folder for a file, a closed input, a full disk, and `pattern | mend | check`.
- 100,000 words on one line, a word of 2 MB, and 10,000 blanks with a list of 400,000 words (6 seconds).
