#!/bin/sh
# Runs the hardest inputs through the built program, $PROGRAM.
set -eu
. "$(dirname "$0")/helpers.sh"

# Writes a sheet for the partner $1 with $2 items. $3 is an awk expression for item i's points.
sheet() {
  awk "BEGIN { print \"item,$1\"; for (i = 0; i < $2; i++) print \"item \" i \",\" ($3) }" > "$1"
}

# At most 200 items can have points. These reach all 101 * 101 scores, and the rest have none.
sheet A 100000 'i < 100'
sheet B 100000 'i >= 100 && i < 200'
"$PROGRAM" A B --shares 7:3 > out
expect_text out 'A has 100 and B has 42 6/7: exactly 7:3.'
expect_text out 'A has 100 and B has 100.'
expect_text out 'Exact imbalance, in points: 40.'
[ "$(grep -c '^item ' out)" = 200000 ]

# Every name has a line break, a tab and direction marks, and the report is the same.
awk -F '[ ,]' 'NR == 1 { print; next }
  { print "\"\342\201\250item\r\n\t" $2 "\342\201\251\"," $3 }' A > pasted
timeout 20 "$PROGRAM" pasted B --shares 7:3 | cmp - out

# The largest shares, which have no common factor.
"$PROGRAM" A B --shares 1000000000:999999999.9999 > out
expect_text out 'A has 100 and B has 99 99999999999/100000000000: exactly'

# About as many matches as fit on a command line.
sed '2,20001s/^item /thing/' B > C
matches=$(awk 'BEGIN { for (i = 0; i < 20000; i++) print "--same=item " i "=thing" i }')
(IFS='
'; timeout 20 "$PROGRAM" A C --shares 7:3 $matches > out)
expect_text out 'A has 100 and B has 42 6/7: exactly 7:3.'
[ "$(grep -c "^\"item .* on B's sheet.$" out)" = 20000 ]

# Divides A and B with their first $1 items marked indivisible, and with any other options. That
# takes a tenth of a second, and the limit allows for a busy machine.
divide_marked() {
  count=$1
  shift
  for i in $(seq 0 $((count - 1))); do set -- "$@" --indivisible "item $i"; done
  timeout 5 "$PROGRAM" A B "$@" > out
}

# The search for a workable division, from each of the 101 * 101 scores.
sheet A 200 'i < 100'
sheet B 200 'i >= 100'
divide_marked 200 --shares 7:3
expect_text out 'A has 98 and B has 42: exactly 7:3.'
expect_text out 'Against the proposal, A gives up 2 and B gives up 6/7 (about 0.86).'

divide_marked 200 --shares 1000000000:999999999.9999 --worth 1000000000
expect_text out 'No division in exactly 10000000000000:9999999999999 keeps'
expect_text out 'Everything together is worth 1000000000.00.'
expect_text out 'To make it exact, B pays A about 0.00.'

# With divisible items to even it up. B values none of those, so B's points have to be whole.
sheet A 200 'i >= 100'
sheet B 200 'i < 100'
divide_marked 150 --shares 13:10
expect_text out 'A has 98 4/5 and B has 76: exactly 13:10.'

# The most items that can be tied for the split.
sheet A 100 1
sheet B 100 1
"$PROGRAM" A B --shares 2:1 --indivisible 'item 66' > out
expect_text out 'A has 66 2/3 and B has 33 1/3: exactly 2:1.'
expect_text out 'A has 67 and B has 33.'
expect_text out 'Exact imbalance, in points: 1/3 (about 0.33).'
if grep -q 'is marked indivisible' out; then echo "a tied item could have been split"; exit 1; fi
