#!/bin/sh
# Runs the built program, $PROGRAM, on a 50-over match in which every delivery is amended.
set -eu
. "$(dirname "$0")/helpers.sh"
overs=${OVERS:-50}
balls=$((overs * 6))

{
  long_heading "$overs"
  seq -f 'ball %g runs 1' "$balls"
  echo 'innings 2'
  seq -f 'ball %g runs 0' $((balls + 1)) $((balls * 2))
  seq -f 'amend %g runs 2' $((balls * 2))
} > feed

expect_exit 1 "$PROGRAM" feed

# With nothing but twos, each opener faces every other over, and the match is tied.
tr -s ' ' < out > rows
grep -q "^A1 .* not out $balls ($((balls / 2))) not out" rows
grep -q "^After over 1 6/0 12/0 delivery 1, delivery 2, delivery 3, delivery 4, delivery 5, delivery 6$" rows
grep -q '^Result Match tied Match tied$' rows

# Every over's total differs, so --recent can't leave any out.
mv out whole
expect_exit 1 "$PROGRAM" --recent 0 feed
cmp whole out

# Entered correctly, the match has no difference, and each innings keeps its last two totals.
sed -e '/^amend /d' -e 's/runs .$/runs 2/' feed > correct
expect_exit 0 "$PROGRAM" correct --recent 2
kept=$(awk '/^After over / { printf "%s ", $3 }' out)
test "$kept" = "$((overs - 1)) $overs $((overs - 1)) $overs "
