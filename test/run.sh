#!/bin/sh
# Tests the output and exit codes of the built program, $PROGRAM. It runs in an empty folder.
set -eu

# Runs a command, saves what it prints in the files out and err, and checks its exit code.
expect_exit() {
  expected_code=$1
  shift
  code=0
  "$@" > out 2> err || code=$?
  if [ "$code" != "$expected_code" ]; then
    echo "$*: expected exit code $expected_code, but got $code: $(cat err)"
    exit 1
  fi
}

expect_text() {
  grep -qF -- "$2" "$1" || { echo "expected '$2' in $1, but got: $(cat "$1")"; exit 1; }
}

echo 'Vivo sin vivir en mí' > poem
expect_exit 0 "$PROGRAM" -n 8 poem
expect_text out 'Vi·vo sin vi·vir en mí'

expect_exit 1 "$PROGRAM" -n 11 < poem
expect_text out 'TOO SHORT'
expect_text out 'Vivo sin vivir en mí'

expect_exit 2 "$PROGRAM" -n 8 missing
expect_text err 'no such file or folder'

# A report that's lost gives 3, whether the poem fits or not, and whether it's short or long.
with_closed_output() { "$@" >&-; }
with_full_disk() { "$@" > /dev/full; }

awk 'BEGIN { for (i = 0; i < 20000; i++) print "Vivo sin vivir en mí" }' > long_poem
for input in poem long_poem; do
  for length in 8 11; do
    expect_exit 3 with_closed_output "$PROGRAM" -n "$length" "$input"
    expect_text err 'verso: the output is incomplete'

    if [ -c /dev/full ]; then
      expect_exit 3 with_full_disk "$PROGRAM" -n "$length" "$input"
      expect_text err 'the disk is full'
    fi
  done
done

expect_exit 0 "$PROGRAM" --help
expect_text out usage
expect_text out --brief
