#!/bin/sh
# Runs the hardest inputs through the built program, $PROGRAM.
set -eu

# Writes a sheet for the partner $1 with $2 items. $3 is an awk expression for item i's points.
sheet() {
  awk "BEGIN { print \"item,$1\"; for (i = 0; i < $2; i++) print \"item \" i \",\" ($3) }" > "$1"
}

expect_text() {
  grep -qF -- "$1" out || { echo "expected '$1', but the report ends: $(tail -5 out)"; exit 1; }
}

# At most 200 items can have points. These reach all 101 * 101 scores, and the rest have none.
sheet A 100000 'i < 100'
sheet B 100000 'i >= 100 && i < 200'
"$PROGRAM" A B --shares 7:3 > out
expect_text 'A has 100 and B has 42 6/7: exactly 7:3.'
expect_text 'A has 100 and B has 100.'
expect_text 'Exact imbalance, in points: 40.'
[ "$(grep -c '^item ' out)" = 200000 ]

# The largest shares, which have no common factor.
"$PROGRAM" A B --shares 1000000000:999999999.9999 > out
expect_text 'A has 100 and B has 99 99999999999/100000000000: exactly'

# The most items that can be tied for the split.
sheet A 100 1
sheet B 100 1
"$PROGRAM" A B --shares 2:1 --indivisible 'item 66' > out
expect_text 'A has 66 2/3 and B has 33 1/3: exactly 2:1.'
expect_text 'A has 67 and B has 33.'
expect_text 'Exact imbalance, in points: 1/3 (about 0.33).'
if grep -q 'is marked indivisible' out; then echo "a tied item could have been split"; exit 1; fi
