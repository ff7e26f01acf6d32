# Notes

## Open questions
- **Does a number below 1 begin with its 0?** Here it doesn't: 1/7 is .142857…, so its poem opens
  with a one-letter word. Zeros after the point do count, so 1/70 opens with a ten-letter word.
- **What happens when the digits run out?** Here 1/4 is .25000…, so the poem may stop after two
  words or go on in ten-letter words.
- **Is "well-worn" one word?** Here it's one word of eight letters.
- **Is a missing last word a slip?** Here it isn't, since a poem may stop at any digit. The same goes
  for any gap that leaves the rest in step, as in 1/3, where every word has three letters.

## Rules that must always hold
1. The digits are my number's own: exact, and cut off, never rounded.
2. Making my poem longer never changes what its earlier words need.
3. A poem passes only if every word has its digit's length, with ten letters for 0.
4. If I mend the slips that I'm shown, my poem is in step.
5. One missing word is one slip, and I'm never shown more slips than it takes to mend the poem.
6. Every suggested word is from my list and has exactly the letters needed, ignoring punctuation.
7. The blank pattern asks for the same lengths as the check does.

## Other rules
- A date has to exist, so that a mistyped birthday is caught before a poem is written to it.
- A letter of any script counts, and an accent adds nothing to a word's length. Nor does an
  apostrophe, a prime, a stress mark, or the stroke that stretches an Arabic word.
- The Korean and Braille blanks, which people paste in to indent a line, are spaces.
- A typesetter's ligature, such as "fi" in one character, counts as its letters and is printed as
  them. "æ", "œ" and "ß" are one letter each.
- Where two readings have equally few slips, the one that spells more digits is shown. So a last word
  that fits the following digit is taken to have a word missing before it.
- A slip's line and word number are those of the draft as it was checked, before any mending. Words
  that are missing at one place are listed in the order that they go in.
- Other scripts' commas, full stops and question marks separate words too.
- A period is inside a word only between single letters, before a hyphen, or before an apostrophe and
  one letter. So "a.m.", "U.S.-made" and "Jr.’s" are one word each, and "Ph.D." is two.
- A word of more than ten letters never fits. It doesn't stand for two digits.
- A draft with no words has no slips.
- A word that's listed twice is suggested once, as it was first written, even if its case, its style
  of apostrophe or hyphen, or an invisible character differs. Spellings with different numbers of
  letters, such as "Maße" and "Masse", are different words.
- Single quotes around one word aren't part of it. A lone one is taken for an apostrophe, as in
  "'tis" or "dogs’", and is printed with the word.
