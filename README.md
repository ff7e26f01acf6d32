# Poems That Spell Numbers

`poem` is a terminal command for writing poems that spell a customer's number. Each word's length is
the next digit, and a ten-letter word stands for 0, so "I knew a song" spells 1.414, which is how the
square root of 2 starts. The command finds where a draft slips out of step with the digits, and
suggests words from your own list. It also helps you to work a poem up to the length that was ordered.

## Checking a draft

Run these two lines in the project's folder. The first builds the program, and the second lets you
call it `poem`, as the examples do.

    stet build
    alias poem="$PWD/tmp/main"

Say that your customer was born on 14 July 1990, and wants the square root of that date. Your first
try is in demo/draft.txt:

    Rain sang across a footbridge
    as waited for a midnight train,
    watching the silver fish

Give `check` the number, the draft and, if you want suggestions, your word list.

    $ poem check sqrt:1990-07-14 demo/draft.txt --words demo/words.txt
    line 2, word 2: a word of 1 letter is missing before "waited"
      try: a, I, O
    line 2, word 6: "train" has 5 letters, but needs 6
      try: strain, trains, harbor, shadow, window
    line 3, word 2: "the" is an extra word
    3 slips. Once mended, the poem spells 4461.02163186864
    Next word lengths: 6 2 9 6 6

A slip is a word that's missing, extra or of the wrong length. Add "I", change "train" to "strain"
and take out "the", and this poem is in step. The last line tells you how to go on.

`check` reads standard input if you name no draft. It exits with 0 if the poem is in step and 1 if
it has slips. Every command exits with 2 for a bad argument or a file that it can't read.

- **A number** is a whole number (`1990`), a date (`1990-07-14`, which stands for 19900714) or a
  fraction (`22/7`). Put `sqrt:` before any of them for its square root. A number below 1 starts
  directly after its point, so 1/70, which is .0142…, opens with a ten-letter word. A number whose
  digits run out goes on in zeros.
- **Words** are separated by spaces, long dashes, `--`, an ellipsis or any of `. , ; : ! ? /`, though
  an abbreviation such as "a.m.", "ex-G.I." or "l'O.N.U." is one word. Only letters count, so "don't"
  has 4, "well-worn" has 8 and "1990s" has 1. Something with no letters, such as "&" or "1990", isn't a
  word. Every word in the file is part of the poem, unless it's in a note.
- **The word list** is any UTF-8 text. It's split into words in the same way, but has no notes.
  The words that are closest in spelling to the one they'd replace come first, and otherwise they keep
  your order. `--suggestions N` shows up to N for each slip, in place of 5.

## Starting from the digits

`digits` prints a number's digits. `pattern` prints a blank for each word, which is a run of
underscores to type the word over, with its digit below it.

    $ poem digits sqrt:1990-07-14 -n 15
    4461.02163186864

    $ poem pattern sqrt:1990-07-14 -n 10 --per-line 5
    ____ ____ ______ _ __________
    4    4    6      1 0

    __ _ ______ ___ _
    2  1 6      3   1

## Working up to an order

Say that a customer orders 18 words. Write what you have, with underscores for any word that you
haven't found yet, and give `-n 18` to `mend`. It prints a sheet: your draft with each slip made good,
and a blank for every word that's still to write. It changes no file, so to keep the sheet, add
`> sheet.txt` to the command.

    $ poem mend sqrt:1990-07-14 demo/draft.txt -n 18
    Rain sang across a footbridge
    as _ waited for a midnight ______,
    watching silver fish
    ______ __ _________

Type over the blanks in any order, and run `check` with the same `-n` to see what's left. In
demo/sheet.txt, all but one are filled.

    $ poem check sqrt:1990-07-14 demo/sheet.txt -n 18 --words demo/words.txt
    line 2, word 7: a blank of 6 letters is still to fill
      try: harbor, shadow, strain, trains, window
    In step, but unfinished.
    Ordered: 18. Blanks to fill: 1. Words to add: 0.

With `-n` (or `--count`), `check` exits with 0 only for a finished poem, which has no slips, no blanks
and no words to add. A blank counts as a word of as many letters as it has underscores, so you can
also check a half-filled `pattern`. Without `-n`, underscores are skipped. `mend` needs `-n`, reads
its draft as `check` does, and exits with 0 whatever the slips.

If taking out a blank or one of your words would do equally well, the blank goes. So on a sheet for
the whole order, you can also type each line below its row of blanks, and `mend` takes those blanks out.

## A title and notes

A line whose very first character is `#` is a note, such as a title, a dedication or a signature.
`check` finds no words or blanks in it, but counts it in line numbers, and `mend` prints it where it
stood. A `#` anywhere else, even after an indent, is punctuation. This is demo/titled.txt:

    # The Footbridge
    # For Anna, on her birthday
    Rain sang across a footbridge
    as I waited for a midnight train,
    watching silver fish
    # Market Street, 7 January

Its slip is on the file's fourth line, and the words to add go after the whole draft.

    $ poem check sqrt:1990-07-14 demo/titled.txt
    line 4, word 7: "train" has 5 letters, but needs 6
    1 slip. Once mended, the poem spells 4461.02163186864
    Next word lengths: 6 2 9 6 6

    $ poem mend sqrt:1990-07-14 demo/titled.txt -n 18
    # The Footbridge
    # For Anna, on her birthday
    Rain sang across a footbridge
    as I waited for a midnight ______,
    watching silver fish
    # Market Street, 7 January
    ______ __ _________

## What to watch out for

These can lose your work, or leave it unchecked:

- Sending `mend`'s output to the draft's own file loses the draft, because the shell empties the file
  before it's read. Always save the sheet under a new name.
- Naming standard input as the word list, as in `--words /dev/stdin`, uses up a piped draft. `check`
  then says that the draft has no words.
- If a line that's typed below its blanks has a slip, `mend` can keep the blanks and take out good
  words. Typing over the blanks is safer.
- `mend` keeps the single quotes around one word. It can take one of those around several words, since
  a lone quote looks like an apostrophe. Double quotes are safe.

These can be read in a way that you didn't mean:

- A period with no space after it can be misread. `said.'A` is taken for one word, and `dell'O.N.U.`
  for two.
- With `-n`, a row of underscores between stanzas is a blank, and so is `_1990_`, so `mend` may take
  either out. An underscore for emphasis can be a blank too, as the last one in `_song._` is. Asterisks
  are safe, so write `*song.*` instead.
- With `-n`, a leftover blank that touches a word, as in `a____`, isn't seen, so the poem can pass
  with it still there.
- A byte order mark in the middle of a file stops a `#` line from being a note, so its words count as
  verse. The mark is invisible, and can get there when you join two files.
- End each note with an ordinary line break, LF or CR LF. A lone CR or a soft line break (U+000B,
  U+000C, U+0085, U+2028 or U+2029) doesn't end one, so it could hide verse. If a note has anything but
  white space after one of those, `check` and `mend` refuse the draft. They print only an error that
  names the first such note's line, and exit with 2.
- A word can be suggested twice if its copies in your list differ by a rare apostrophe (as in
  "don´t"), a rare hyphen, a direction mark or a Turkish capital.

NOTES.md has the finer rules for words, slips and sheets.

## Speed

There's no limit on length. A poem of 10,000 words with a hundred slips is checked in under a second,
and one of 100,000 words in about ten. A draft that's mostly slips is slower: about 5 seconds for
10,000 words, and 35 for 30,000. Each slip searches the whole word list, which takes about a second
for a hundred slips and 400,000 words. Each blank searches it too, and words past the order count as
slips. `mend` takes up to about twice as long as `check` does on the finished poem. A draft that
has blanks as well as slips takes longer: for 100,000 words, up to about 3 seconds more with 2,000
slips, and 12 with 10,000.

## What's proved

The rules below are proved for every input, whenever the program gives an answer. They all rest on two
jobs that are only tested:

- The first is reading words. That decides where a word or a blank starts and ends, which characters
  are letters, and which spellings are the same word. A word that's misread can make a wrong poem pass,
  or a right one fail.
- The second is writing the report. The proofs cover the slips and suggestions that `check` finds, and
  its exit code, but not what it prints about them.

The rules are:

- **Digits.** A number that's accepted is made of the digits that you typed. The digits of its
  fraction or root are exact and cut off, never rounded, and asking for more changes none of the
  earlier ones. `digits` prints just those digits, with the point in its place.
- **Passing.** `check` takes every word outside the notes, in order, and exits with 0 just when each
  has its digit's length, with ten letters for 0. With `-n N`, the poem also has to have exactly N
  words, and no blank.
- **Slips.** If you mend the slips that are found, with any words of the right lengths, the poem has
  no slips. It can't be put in step with fewer changes. With `-n N`, only poems of up to N words count,
  and the mended poem is never longer.
- **Your words before blanks.** A reading is one way to line your words up with the digits. If the
  draft has blanks, no other reading with as few slips and as many digits calls fewer of your written
  words wrong or extra. Subject to that, a draft that's in step for its whole order and goes on has its
  extra words at the end.
- **One missing word.** Taking one word out of a poem that has no slips gives one slip, a missing
  word, unless what's left is still in step.
- **The sheet.** `mend` keeps each word or blank that wasn't blamed, in order, and has a blank of the
  needed length for each that's wrong or missing. Only choosing those words and blanks is proved.
  That they reach the printed sheet intact is only tested, as are the blanks for the words to add.
- **Notes.** Two UTF-8 drafts that differ only in what their notes say are checked as the same text,
  unless one is refused. The sheet has each of the draft's notes, byte for byte and on the same line,
  and no other note. A draft is only checked or mended after a search for hidden verse has found none.
  That search itself is only tested.
- **Suggestions.** Each word that's picked for a slip or a blank is from the list, and has the number
  of letters that's needed there. A missing word, a wrong word or a blank to fill gets none only if no
  listed word has that many. Of the copies that are read as the same word, the list keeps just one.
- **The pattern.** The blanks that `pattern` prints have the digits' lengths, for any count and line
  width. A poem with a word for each blank passes just when every word is as long as its blank.

It's also proved that working out the digits, the slips and the text to print always comes to an end,
and that no index in this program's own code is out of range, and no sum overflows. Counts that go up
by one, and Stet's libraries, are checked at run time instead. Nothing is proved about time or memory.

Three more things are checked on every call, and would stop the program if they failed: that a text is
cut in order and never inside a character, that words next to each other on a sheet don't run
together, and that a sheet has no fewer lines than its draft.

## What's only tested

- Tests cover the reading of words, as above. That includes that a note's own `#` is no word or blank.
- They check which notes could hide verse, and the line that the error names.
- They check that the report names each slip that was found, with the right line, word number, lengths
  and suggestions. A test writes random drafts, mends them from the printed report alone, and expects
  them to pass. A script does the same for 10,000 words and 300 slips.
- They cover the rest of the report: its verdict, the digits that it says the poem spells, the next
  word lengths, the lines for blanks, and the counts of what's left to write.
- They check that a sheet passes once its blanks are typed over, keeps your other words and
  punctuation, and is unchanged by mending it again. They try random drafts, and every draft of five
  characters from each of three sets of six that the rules look at. A script tries 12,000 words, with
  and without notes.
- They check that the suggestions come from the file that you named and are in order, and that the
  common ways of typing one word don't make it repeat.
- They check which numbers and dates are accepted, and the "…" after digits that stop short of the point.
- They check the pattern's line breaks, and the digits below its blanks.
- They cover reading the options and the files, the error messages, and `main`, which hands the command
  to the proved code and exits with its code.
- A test reads the `poem` examples from this page, and runs them on the files in demo/.

To check all this again, run `stet prove --thorough` and then `stet test --thorough --scripts`.
