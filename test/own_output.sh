#!/bin/sh
# Checks that the built program, $PROGRAM, never searches what it writes, by whatever name.
set -eu

"$PROGRAM" --invent 30k > book
"$PROGRAM" listen book book > expected 2> /dev/null
: > own
ln -s own link
ln own twin

# The other books' finds have to be all that's printed, and the one that's left has to be reported.
check() {
  echo silent > own
  sh -c "\"\$PROGRAM\" listen $1" && code=0 || code=$?
  grep : "$2" | grep -v '^ferret: ' | cmp -s - "$3" && test $code = 2 &&
    grep -q "it's where the output is going" "$4" ||
    { echo "it searched its own output on $STET_CORES cores: $1"; exit 1; }
}

for cores in 1 4; do
  export STET_CORES=$cores
  for name in own ./own link twin '- < own' '/dev/stdin < own'; do
    for to in '>' '>>'; do
      check "$name $to own 2> err" own /dev/null err
      for books in "$name book book" "book $name book" "book book $name"; do
        check "$books $to own 2> err" own expected err
        check "$books 2$to own > out" out expected own
      done
    done
  done
done

# What's written to a device, such as a terminal, doesn't come back as its input.
"$PROGRAM" listen book /dev/null - < /dev/null > /dev/null 2>&1
