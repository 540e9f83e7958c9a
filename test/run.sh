#!/bin/sh
# Tests the output and exit codes of the built program, $PROGRAM. It runs in an empty folder.
set -eu
. "$(dirname "$0")/helpers.sh"

cat > feed <<'END'
overs 2
team Kites
players Asha, Bela, Charu
bowlers Charu, Bela
team Owls
players Pia, Rani, Sana
bowlers Sana, Rani
ball 1 runs 1
ball 2 out Bela
END
expect_exit 0 "$PROGRAM" feed
expect_text out 'The scorecards agree.'

echo 'amend 1 runs 2' >> feed
expect_exit 1 "$PROGRAM" - < feed
expect_text out 'Delivery 2 has become impossible'

echo 'amend 3 void' >> feed
expect_exit 2 "$PROGRAM" feed
expect_text err "line 11: delivery 3 hasn't been entered"

expect_exit 2 "$PROGRAM" missing
expect_text err 'no such file or folder'

expect_exit 0 "$PROGRAM" --help
expect_text out usage
expect_text out '--recent N'
