#!/bin/sh
# Runs the built program, $PROGRAM, on a 50-over match in which all but two deliveries are missed.
set -eu
. "$(dirname "$0")/helpers.sh"
overs=${OVERS:-50}
balls=$((overs * 6))

{
  long_heading "$overs"
  echo 'ball 1 runs 4'
  echo 'innings 2'
  echo 'ball 2 runs 4'
  seq -f 'missed %g before 1 runs 2' 3 $((balls + 1))
  seq -f 'missed %g before 2 runs 2' $((balls + 2)) $((balls * 2))
} > feed

expect_exit 1 "$PROGRAM" feed

# Each side's four was its last ball, but the old scorer has it in the first over.
tr -s ' ' < out > rows
grep -q '^After over 1 14/0 12/0 delivery 8 (missed)$' rows
grep -q "^After over 1 14/0 12/0 delivery $((balls + 7)) (missed)$" rows
grep -q '^Result Match tied Match tied$' rows
