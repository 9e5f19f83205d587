#!/bin/sh
# Tests the output and exit codes of the built program, $PROGRAM. It runs in an empty folder.
set -eu

# Runs a command, saves what it prints in the files out and err, and checks its exit code.
expect_exit() {
  expected_code=$1
  shift
  code=0
  "$@" > out 2> err || code=$?
  if [ "$code" != "$expected_code" ]; then
    echo "$*: expected exit code $expected_code, but got $code: $(cat err)"
    exit 1
  fi
}

expect_text() {
  grep -qF -- "$2" "$1" || { echo "expected '$2' in $1, but got: $(cat "$1")"; exit 1; }
}

printf 'name,friends,apart\nAnn,Bo,Bo\nBo,,\n' > grade.csv
expect_exit 0 "$PROGRAM" grade.csv 2 2
expect_text out 'Placed without a chosen friend: 1 of the 1 who chose'

expect_exit 1 "$PROGRAM" grade.csv 2
expect_text out 'Ann and Bo must be apart'

expect_exit 2 "$PROGRAM" missing.csv 2
expect_text err 'no such file or folder'

expect_exit 0 "$PROGRAM" --help
expect_text out usage

if [ -w /dev/full ]; then
  expect_exit 4 sh -c '"$PROGRAM" grade.csv 2 2 > /dev/full'
  expect_text err 'the report is incomplete'
fi

expect_exit 0 "$PROGRAM" grade.csv Ito=2 Ray=2 --save lists.csv
expect_text lists.csv 'name,class'
cp lists.csv before.csv

expect_exit 4 "$PROGRAM" grade.csv 2 2 --save missing/lists.csv
expect_text err "the lists weren't saved: missing/lists.csv"

# Neither a folder nor a pipe is read or replaced, and nor is the grade by way of a link.
mkdir folder
mkfifo pipe
ln -s grade.csv link.csv
for other in folder pipe link.csv; do
  expect_exit 2 "$PROGRAM" grade.csv 2 2 --save "$other"
  expect_text err "$other holds something other than saved lists"
done

# Nor is a grade that looks like saved lists, by any of its names.
printf 'name,class\nAnn,Oak\nBo,Elm\n' > this-year.csv
ln -s this-year.csv alias.csv
for other in ./this-year.csv alias.csv; do
  expect_exit 2 "$PROGRAM" --spread class this-year.csv 2 2 --save "$other"
  expect_text err "$other is the grade's own file"
done

if [ -w /dev/full ]; then
  expect_exit 4 sh -c '"$PROGRAM" grade.csv 2 2 --save lists.csv > /dev/full'
  cmp lists.csv before.csv
fi
