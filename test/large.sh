#!/bin/sh
# Runs the built program, $PROGRAM, on a book-length poem and a dictionary-sized word list.
set -eu

number=sqrt:1990-07-14

# Checks a draft, and expects this exit code and a line of the report that starts with this text.
# Any more arguments are options.
expect_check() {
  draft=$1 expected_code=$2 line=$3
  shift 3
  code=0
  "$PROGRAM" check "$number" "$draft" --words list "$@" > out || code=$?
  [ "$code" = "$expected_code" ] && grep -q "^$line" out ||
    { echo "$draft: exit code $code"; tail -n 5 out; exit 1; }
}

# 100,000 different words, of 5 to 10 letters.
awk 'BEGIN { for (n = 0; n < 100000; n++) print substr("sssss", 1, n % 6) sprintf("%05d", n) }' |
  tr 0-9 a-j > list

# A poem of 10,000 words, one on each line.
"$PROGRAM" pattern "$number" -n 10000 --per-line 1 | grep _ | tr _ a > poem
expect_check poem 0 "In step. The poem spells $("$PROGRAM" digits "$number" -n 10000)\$"

sed 3d poem > one_missing
expect_check one_missing 1 'line 3, word 1: a word of 6 letters is missing'
expect_check one_missing 1 '1 slip\.'

awk 'NR % 100 != 50' poem > many_missing
expect_check many_missing 1 '100 slips\.'

# Mends a draft with one word on each line, as the last report says, and expects the whole poem back.
expect_mended() {
  awk 'function word(letters) { return substr("aaaaaaaaaa", 1, letters) }
    NR == FNR && /is missing before/ { before[$2 + 0] = before[$2 + 0] word($8) "\n" }
    NR == FNR && /but needs/ { instead[$2 + 0] = word($NF) "\n" }
    NR == FNR && /is an extra word/ { instead[$2 + 0] = "" }
    NR > FNR { printf "%s%s", before[FNR], (FNR in instead) ? instead[FNR] : $0 "\n" }' out "$1" |
    cmp - poem || { echo "$1: following the report didn't mend it"; exit 1; }
}

expect_mended many_missing

# A hundred slips of each kind.
awk 'NR % 100 == 10 { next } NR % 100 == 40 { print "unpronounceable" }
  { print (NR % 100 == 70 ? "unpronounceable" : $0) }' poem > mixed
expect_check mixed 1 '300 slips\.'
expect_mended mixed

# The alignment's worst case, where no word fits any digit.
head -n 3000 poem | sed 's/.*/unpronounceable/' > none_fit
expect_check none_fit 1 '3,000 slips\.'

# The sheet for those 300 slips and 2,000 more words, once it's filled in, is the whole poem.
"$PROGRAM" mend "$number" mixed -n 12000 > sheet
"$PROGRAM" mend "$number" sheet -n 12000 | cmp - sheet
expect_check sheet 1 'Ordered: 12000. Blanks to fill: 2200. Words to add: 0.' -n 12000
tr _ a < sheet > filled
expect_check filled 0 'In step. The poem spells' -n 12000

# A draft on one line, which goes on for 3,000 words past its order.
tr '\n' ' ' < poem > too_long
expect_check too_long 1 '3,000 slips\.' -n 7000
head -n 7000 poem | tr '\n' ' ' > ordered
"$PROGRAM" mend "$number" too_long -n 7000 | cmp - ordered

# With a note above each of their lines, the 300 slips get the same sheet, and every note is on it.
awk '{ print "# note " NR ", too _sad._ ___"; print }' mixed > noted
expect_check noted 1 '300 slips\.'
"$PROGRAM" mend "$number" noted -n 12000 > noted_sheet
grep -v '^#' noted_sheet | cmp - sheet
grep -n '^#' noted > notes
grep -n '^#' noted_sheet | cmp - notes

# Each of 2,000 words is typed below its blank, and 3,000 more follow. Only the blanks go.
head -n 5000 poem > typed
awk 'NR <= 2000 { blank = $0; gsub(/a/, "_", blank); print blank } { print }' typed > below_blanks
"$PROGRAM" mend "$number" below_blanks -n 5000 | grep . | cmp - typed
