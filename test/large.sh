#!/bin/sh
# Streams the largest inputs through the built program, $PROGRAM.
set -eu

hundred_million() { head -c 100000000 /dev/zero | tr '\0' "$1"; }

expect_output() {
  timeout 40 "$PROGRAM" dormitory > out 2> err
  printf '%s\n' "$1" | diff - out
}

# A phrase is found across a gap of any length, and after a word of any length.
{ printf 'dirty'; hundred_million ' '; printf 'room'; } | expect_output '-:1:1: [dirty room]'
{ printf 'dirty'; hundred_million '-'; printf 'room'; } |
  expect_output '-:1:1: [dirty-----------------------…room]'
{ hundred_million '\n'; printf 'dirty room'; } | expect_output '-:100000001:1: [dirty room]'
{ hundred_million 'y'; printf ' dirty room'; } | expect_output '-:1:100000002: [dirty room]'

# A hundred million letters of prose give the same finds from a pipe, whose reads fall elsewhere.
timeout 40 "$PROGRAM" dormitory --invent 100M > direct 2> summary
grep -q '^[1-9][0-9,]* finds in 100,000,[0-9]* letters$' summary
"$PROGRAM" --invent 100M | expect_output "$(sed 's/^invented:/-:/' direct)"
