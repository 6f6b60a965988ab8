#!/bin/sh
# Empties a book while the built program, $PROGRAM, is searching it.
set -eu

echo tea > other
for encoding in '' '--encoding windows-1252'; do
  for books in book 'book other' '- < book' '- other < book' '/dev/stdin < book'; do
    yes tea | head -n 500000 > book

    # The finds fill the pipe, so the search can't get far until the book has been emptied.
    { timeout 40 sh -c "\"\$PROGRAM\" eat $encoding $books" 2> err || echo "exit $?" >> err; } |
      { read -r _; : > book; cat > /dev/null; }
    grep -qx "ferret: ${books%% *}: it got shorter while it was being read" err &&
      grep -qx 'exit 2' err || { echo "$encoding $books: $(cat err)"; exit 1; }
  done
done
