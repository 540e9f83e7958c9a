#!/bin/sh
# Runs the built program, $PROGRAM, on a 50-over match in which every delivery is amended.
set -eu
overs=${OVERS:-50}
balls=$((overs * 6))

{
  echo "overs $overs"
  for team in A B; do
    echo "team $team"
    echo "players $(seq -s ', ' -f "$team%g" 11)"
    echo "bowlers $(seq -s ', ' -f "$team%g" 7 11)"
  done
  seq -f 'ball %g runs 1' "$balls"
  echo 'innings 2'
  seq -f 'ball %g runs 0' $((balls + 1)) $((balls * 2))
  seq -f 'amend %g runs 2' $((balls * 2))
} > feed

code=0
"$PROGRAM" feed > out || code=$?
test "$code" = 1

# With nothing but twos, each opener faces every other over, and the match is tied.
tr -s ' ' < out > rows
grep -q "^A1 .* not out $balls ($((balls / 2))) not out" rows
grep -q "^After over 1 6/0 12/0 delivery 1, delivery 2, delivery 3, delivery 4, delivery 5, delivery 6$" rows
grep -q '^Result Match tied Match tied$' rows

# Every over's total differs, so --recent can't leave any out.
code=0
"$PROGRAM" --recent 0 feed > short || code=$?
test "$code" = 1
cmp out short

# Entered correctly, the match has no difference, and each innings keeps its last two totals.
sed -e '/^amend /d' -e 's/runs .$/runs 2/' feed > correct
"$PROGRAM" correct --recent 2 > short
kept=$(awk '/^After over / { printf "%s ", $3 }' short)
test "$kept" = "$((overs - 1)) $overs $((overs - 1)) $overs "
