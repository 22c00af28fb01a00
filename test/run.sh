#!/bin/sh
# Tests the output and exit codes of the built program, $PROGRAM. It runs in an empty folder.
set -eu

# Runs a command, saves what it prints in the files out and err, and checks its exit code.
expect_exit() {
  expected_code=$1
  shift
  code=0
  "$@" > out 2> err || code=$?
  if [ "$code" != "$expected_code" ]; then
    echo "$*: expected exit code $expected_code, but got $code: $(cat err)"
    exit 1
  fi
}

expect_text() {
  grep -qF -- "$2" "$1" || { echo "expected '$2' in $1, but got: $(cat "$1")"; exit 1; }
}

printf 'page p1\nline 1\npath 80 0 harvest 8 fair 13\npath 30 8 pair 13\n' > scans
expect_exit 0 "$PROGRAM" init store
expect_exit 0 "$PROGRAM" add store scans
expect_exit 0 "$PROGRAM" search store harvest pair
printf '110\tp1\tline 1\n' | diff - out

expect_exit 0 "$PROGRAM" check store/.

# A hard-linked backup is restored while a correction waits its turn, and is then corrected too.
expect_exit 0 "$PROGRAM" correct store p1 1 0 village 8
cp -al store backup
exec 9< store
flock 9
"$PROGRAM" correct store p1 1 8 home 13 9<&- &
until ls store | grep -q queue; do kill -0 $!; done
mv store old
mv backup store
expect_exit 0 "$PROGRAM" correct store p1 1 8 hall 13
flock -u 9
wait $!
expect_exit 0 "$PROGRAM" search old village home
printf '200\tp1\tline 1\n' | diff - out
expect_exit 0 "$PROGRAM" search store village hall
printf '200\tp1\tline 1\n' | diff - out

expect_exit 2 "$PROGRAM" correct store p1 1 8 "$(printf 'f\352te')" 13
expect_text err UTF-8

expect_exit 3 "$PROGRAM" add store missing
expect_text err 'no such file or folder'

expect_exit 0 "$PROGRAM" --help
expect_text out usage
