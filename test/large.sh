#!/bin/sh
# Streams the largest inputs through the built program, $PROGRAM.
set -eu

hundred_million() { head -c 100000000 /dev/zero | tr '\0' "$1"; }

expect_output() {
  timeout 40 "$PROGRAM" dormitory > out 2> err
  printf '%s\n' "$1" | diff - out
}

# A phrase is found across a gap of any length, and after a word of any length.
{ printf 'dirty'; hundred_million ' '; printf 'room'; } | expect_output '-:1:1: [dirty room]'
{ printf 'dirty'; hundred_million '-'; printf 'room'; } |
  expect_output '-:1:1: [dirty-----------------------…room]'
{ hundred_million '\n'; printf 'dirty room'; } | expect_output '-:100000001:1: [dirty room]'
{ hundred_million 'y'; printf ' dirty room'; } | expect_output '-:1:100000002: [dirty room]'

expect_unbroken() {
  timeout 40 "$PROGRAM" --unbroken dormitory 2> err | cut -d ' ' -f 1 > out
  printf '%s\n' "$1" | diff - out
}

# A gap of any length breaks a phrase just if it has a stop or two line feeds.
long_gap() { printf 'dirty%b' "$1"; hundred_million '-'; printf '%b%200sroom z dirty room' "$2" ''; }
long_gap '' '.' | expect_unbroken '-:1:100000214:'
long_gap '\n' '\n' | expect_unbroken '-:3:208:'
long_gap '\n' '' | expect_unbroken "$(printf -- '-:1:1:\n-:2:100000208:')"

# A hundred million letters of prose give the same finds from a pipe, whose reads fall elsewhere.
timeout 40 "$PROGRAM" dormitory --invent 100M > direct 2> summary
grep -q '^[1-9][0-9,]* finds in 100,000,[0-9]* letters$' summary
"$PROGRAM" --invent 100M | expect_output "$(sed 's/^invented:/-:/' direct)"
