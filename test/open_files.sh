#!/bin/sh
# Searches a long shelf with the built program, $PROGRAM, where few files may be open at once.
set -eu

"$PROGRAM" --invent 30k > book
mkdir folder
ln -s ../book folder/link  # It takes one more descriptor to follow this.
books=$(for _ in $(seq 400); do echo book folder/link; done)
echo silent | STET_CORES=1 "$PROGRAM" listen $books - > expected 2>&1

for cores in 4 128; do
  for limit in 7 8 12 15 16 24 32 64 256 1024; do
    echo silent | STET_CORES=$cores timeout 40 \
      sh -c 'ulimit -n "$0" && exec "$@"' $limit "$PROGRAM" listen $books - > out 2>&1 || true
    cmp out expected || { echo "$cores cores and $limit files: $(tail -n 1 out)"; exit 1; }
  done
done

# Six are enough to read a book, with no complaint.
"$PROGRAM" listen book > expected 2>&1
sh -c 'ulimit -n 6 && exec "$@"' - "$PROGRAM" listen book 2>&1 | cmp - expected

# With no descriptor to spare, the books are reported and not passed off as having no finds.
sh -c 'ulimit -n 5 && exec "$@"' - "$PROGRAM" listen book book > out 2> err && code=0 || code=$?
test $code = 2
grep -q "2 books couldn't be read" err

# A list needs no more of them than one answer does.
printf 'listen\neat\n' > list
STET_CORES=1 "$PROGRAM" --answers list $books > expected 2>&1
for limit in 7 16 256; do
  STET_CORES=128 timeout 40 \
    sh -c 'ulimit -n "$0" && exec "$@"' $limit "$PROGRAM" --answers list $books 2>&1 | cmp - expected
done

# Nor do many lists.
lists=$(for _ in $(seq 200); do echo --answers list; done)
"$PROGRAM" $lists book > expected 2>&1
sh -c 'ulimit -n 7 && exec "$@"' - "$PROGRAM" $lists book 2>&1 | cmp - expected
