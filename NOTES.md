# Notes

## Open questions
- **Does a number below 1 begin with its 0?** Here it doesn't: 1/7 is .142857…, so its poem opens
  with a one-letter word. Zeros after the point do count, so 1/70 opens with a ten-letter word.
- **What happens when the digits run out?** Here 1/4 is .25000…, so the poem may stop after two
  words or go on in ten-letter words.
- **Is "well-worn" one word?** Here it's one word of eight letters.
- **Is a missing last word a slip?** Here it isn't, since a poem may stop at any digit. The same goes
  for any gap that leaves the rest in step, as in 1/3, where every word has three letters. A poet who
  has promised 15 digits has to count them. An option could give the length to expect.
- **Should a draft with no words pass?** Here it says "The draft has no words yet" and exits with 0,
  so a script would take an empty file for a finished poem. It could exit with 1.
- **Should a symbol between letters split a word?** Here a bracket, a double quote, `&`, `*`, `|` or
  an emoji doesn't, which suits "(re)turn" and "R&B" but lets "up&go" pass as four letters. Nor does
  a zero-width space, since the customer sees no gap, though Thai and Khmer put one between words.
- **Should a numeral be a slip?** Here "1990" is skipped silently, and "1990s" has one
  letter, though a customer who counts along the poem may stumble at either.
- **Does a birthday's leading 0 count?** Here 07141990 is the number 7141990, so its poem doesn't open
  with a ten-letter word.
- **What's a letter outside the alphabets?** Here an Indic vowel sign is an accent, so "हिंदी" has two
  letters. A Korean syllable is one letter, and the Hawaiian ʻokina is an apostrophe.
- **What ends a line?** Here only LF or CR LF does. A lone CR or a word processor's soft line break
  separates words, but a slip after it is numbered as if it were on the line before.

## Rules that must always hold
1. The digits are my number's own: exact, and cut off, never rounded.
2. Making my poem longer never changes what its earlier words need.
3. A poem passes only if every word has its digit's length, with ten letters for 0.
4. If I mend the slips that I'm shown, my poem is in step.
5. One missing word is one slip, and I'm never shown more slips than it takes to mend the poem.
6. Every suggested word is from my list and has exactly the letters needed, ignoring punctuation.
7. The blank pattern asks for the same lengths as the check does.

## Other rules
- A date that's written with dashes has to exist, so that a mistyped birthday is caught before a
  poem is written to it.
- A letter of any script counts, and an accent adds nothing to a word's length. Nor does an
  apostrophe, a prime, a stress mark, or the stroke that stretches an Arabic word.
- The Korean and Braille blanks, which people paste in to indent a line, are spaces.
- A typesetter's ligature, such as "fi" in one character, counts as its letters and is printed as
  them. "æ", "œ" and "ß" are one letter each.
- Where two readings have equally few slips, the one that spells more digits is shown. So a last word
  that fits the following digit is taken to have a word missing before it.
- A slip's line and word number are those of the draft as it was checked, before any mending. Words
  that are missing at one place are listed in the order that they go in.
- Other scripts' commas, full stops and question marks separate words too.
- A period is inside a word only between single letters, before a hyphen, or before an apostrophe and
  one letter. So "a.m.", "U.S.-made" and "Jr.’s" are one word each, and "Ph.D." is two.
- A word of more than ten letters never fits. It doesn't stand for two digits.
- A word that's listed twice is suggested once, as it was first written, even if its case, its style
  of apostrophe or hyphen, or an invisible character differs. Spellings with different numbers of
  letters, such as "Maße" and "Masse", are different words.
- Single quotes around one word aren't part of it. A lone one is taken for an apostrophe, as in
  "'tis" or "dogs’", and is printed with the word.
