# Poems That Spell Numbers

`poem` helps to write poems in which each word's length is the next digit of a customer's number,
with a ten-letter word for 0. It prints the digits or a blank pattern, finds the slips in a draft,
and suggests words from your own list.

Build it with `stet build`, which writes tmp/main. The examples call that program `poem`.

    $ poem digits sqrt:1990-07-14 -n 15
    4461.02163186864

    $ poem pattern sqrt:1990-07-14 -n 10 --per-line 5
    ____ ____ ______ _ __________
    4    4    6      1 0

    __ _ ______ ___ _
    2  1 6      3   1

    $ poem check sqrt:1990-07-14 demo/draft.txt --words demo/words.txt
    line 2, word 2: a word of 1 letter is missing before "waited"
      try: a, I, O
    line 2, word 6: "train" has 5 letters, but needs 6
      try: strain, trains, harbor, shadow, window
    line 3, word 2: "the" is an extra word
    3 slips. Once mended, the poem spells 4461.02163186864
    Next word lengths: 6 2 9 6 6

`check` reads standard input if you name no draft. It exits with 0 if the poem is in step and 1 if
it has slips. Every command exits with 2 for a bad argument or a file that it can't read.

- **A number** is a whole number (`1990`), a date (`1990-07-14`, which stands for 19900714) or a
  fraction (`22/7`). Put `sqrt:` before any of them for its square root. A number below 1 starts
  after its point, and one whose digits run out goes on in zeros.
- **Words** are separated by spaces, long dashes, `--`, an ellipsis or any of `, ; : ! ? /`. Only
  letters count, so "don't" has 4 and "well-worn" has 8. Something with no letters, such as "&" or
  "1990", isn't a word. Every word in the file is part of the poem, so leave out the title.
- **The word list** is any UTF-8 text, and is split into words in the same way. The words that are
  closest in spelling to the one they'd replace come first, and otherwise they keep your order.
  `--suggestions N` shows up to N for each slip, in place of 5.

There's no limit on length. A poem of 10,000 words with a hundred slips is checked in under a second,
and one of 100,000 words in about ten. A draft that's mostly slips is slower: about 5 seconds for
10,000 words, and 35 for 30,000.

## What's proved

These hold for every input, whenever the program gives an answer.

- The digits of a fraction or a root are exact and cut off, never rounded. Asking for more changes
  none of the earlier ones.
- A draft has no slips just when each word has its digit's length, with ten letters for 0.
- Apart from the slips that are found, the draft spells the digits. No smaller set of slips would
  account for it, however far along the digits it went.
- Taking one word out of a poem that's in step gives one slip, a missing word, unless what's left
  is still in step.
- Every suggested word is from the list, and has the number of letters that its digit needs.

## What's only tested

Reading the number from the command line, splitting text into words, which characters count as
letters, the order of suggestions, the blank pattern, and the printed text and exit codes. That the
program always finishes without a crash isn't proved either: its indexes and sums are checked at run
time.
