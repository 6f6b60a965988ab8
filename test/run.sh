#!/bin/sh
# Tests the output and exit codes of the built program, $PROGRAM. It runs in an empty folder.
set -eu

# Runs a command, saves what it prints in the files out and err, and checks its exit code.
expect_exit() {
  expected_code=$1
  shift
  code=0
  "$@" > out 2> err || code=$?
  if [ "$code" != "$expected_code" ]; then
    echo "$*: expected exit code $expected_code, but got $code: $(cat err)"
    exit 1
  fi
}

expect_text() {
  grep -qF -- "$2" "$1" || { echo "expected '$2' in $1, but got: $(cat "$1")"; exit 1; }
}

printf 'A dirty\nroom.\n' > book
expect_exit 0 "$PROGRAM" dormitory book
echo 'book:1:3: A [dirty room].' | diff - out

# An answer that's typed in Latin-1 keeps its accented letter.
echo 'caf, face' > accents
expect_exit 0 "$PROGRAM" "$(printf 'caf\351')" accents
echo 'accents:1:6: caf, [face]' | diff - out

expect_exit 1 "$PROGRAM" astronomer book
diff /dev/null out

expect_exit 2 "$PROGRAM" dormitory missing
expect_text err 'no such file or folder'

expect_exit 2 "$PROGRAM" dormitory .
expect_text err "1 book couldn't be read"

expect_exit 2 sh -c '"$PROGRAM" dormitory book > /dev/full'

expect_exit 0 "$PROGRAM" --help
expect_text out usage

# The second time that this command is run, the last run's finds are among the books.
cp book book.txt
: > finds.txt
expect_exit 2 sh -c '"$PROGRAM" dormitory *.txt > finds.txt'
echo 'book.txt:1:3: A [dirty room].' | diff - finds.txt
expect_text err "ferret: finds.txt: it's where the output is going"

# A list and its books may be links to other folders, and a list may be a pipe.
mkdir here
echo 'Dormitory (9)' > list
ln -s ../list ../book here
printf 'DORMITORY: 1 phrase, 0 giveaways\n  1 book:1:3: A [dirty room].\n' > digest
for command in '--answers list book' 'book --answers=list' '--answers /dev/stdin book'; do
  expect_exit 0 sh -c "cd here && cat list | \"\$PROGRAM\" $command"
  diff digest out
done

expect_exit 0 sh -c 'cd here && cat list | "$PROGRAM" --answers list --answers /dev/stdin book'
{ cat digest; echo; cat digest; } | diff - out

expect_exit 2 sh -c '"$PROGRAM" --answers list finds.txt book > finds.txt'
diff digest finds.txt
expect_text err "ferret: finds.txt: it's where the output is going"

expect_exit 2 sh -c '"$PROGRAM" --answers list book > /dev/full'
expect_text err 'the output is incomplete'
