#!/bin/sh
# Tests the output and exit codes of the built program, $PROGRAM. It runs in an empty folder.
set -eu

# Runs a command, saves what it prints in the files out and err, and checks its exit code.
expect_exit() {
  expected_code=$1
  shift
  code=0
  "$@" > out 2> err || code=$?
  if [ "$code" != "$expected_code" ]; then
    echo "$*: expected exit code $expected_code, but got $code: $(cat err)"
    exit 1
  fi
}

expect_text() {
  grep -qF -- "$2" "$1" || { echo "expected '$2' in $1, but got: $(cat "$1")"; exit 1; }
}

cat > farm <<END
period 2027-03-01 to 2027-03-02
appetite 100
start Home
paddock Home
  area 1
  cover 1200
  residual 1000
  growth 0
  water yes
END
expect_exit 0 "$PROGRAM" farm
expect_text out 'Planned the whole period of 2 days.'

echo 'water no from 2027-03-02' >> farm
expect_exit 1 "$PROGRAM" - < farm
expect_text out 'Water ran out on 2027-03-02.'

expect_exit 2 "$PROGRAM" missing
expect_text err 'no such file or folder'

expect_exit 3 sh -c '"$PROGRAM" farm > /dev/full'
expect_text err 'the output is incomplete'

# Once the herd has eaten its way through Gap, there's no way back, so it can use only one of East
# and West. Ruling out every other order takes more than the default effort. If the search gets
# better at it, raise the cover.
cat > hard <<END
period 2027-03-01 to 2027-06-30
appetite 1
start A
every paddock
  area 1
  cover 10
  residual 0
  growth 0
  water yes
END
printf 'paddock %s\n' A B C D East West Gap >> hard
echo 'cover 1' >> hard
printf 'gate %s\n' A,B A,C A,D B,C B,D C,D A,Gap Gap,East Gap,West >> hard
expect_exit 1 "$PROGRAM" hard
expect_text out 'Planned only 51 of 122 days.'
expect_text out 'a longer plan may exist'

expect_exit 1 "$PROGRAM" hard --effort 5
expect_text out 'Planned only 51 of 122 days.'
expect_text out 'No safe plan is longer.'
