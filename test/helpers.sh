# What the scripts share. They read this file in, and it isn't run by itself.

# Runs a command, saves what it prints in the files out and err, and checks its exit code.
expect_exit() {
  expected_code=$1
  shift
  code=0
  "$@" > out 2> err || code=$?
  if [ "$code" != "$expected_code" ]; then
    echo "$*: expected exit code $expected_code, but got $code: $(cat err)"
    exit 1
  fi
}

expect_text() {
  grep -qF -- "$2" "$1" || { echo "expected '$2' in $1, but got: $(cat "$1")"; exit 1; }
}

# Prints the start of a feed with this many overs, for two teams of eleven: A1 to A11, and B1 to B11.
long_heading() {
  echo "overs $1"
  for team in A B; do
    echo "team $team"
    echo "players $(seq -s ', ' -f "$team%g" 11)"
    echo "bowlers $(seq -s ', ' -f "$team%g" 7 11)"
  done
}
