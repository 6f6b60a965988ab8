#!/bin/sh
# Searches many books at once on real threads, with the built program, $PROGRAM.
set -eu
export STET_CORES=4

# The books differ in size, so they finish out of order. The largest have too many finds to hold.
books=
for seed in $(seq 24); do
  "$PROGRAM" --invent $((seed * 7 % 12 * 40 + 1))k --seed "$seed" > "$seed"
  books="$books $seed"
done

for answer in the listen; do
  for book in $books $books; do "$PROGRAM" $answer "$book" 2> /dev/null || true; done > one_by_one
  timeout 40 "$PROGRAM" $answer $books $books 2> summary | cmp - one_by_one
  test "$(sed 's/ finds.*//; s/,//g' summary)" -eq "$(wc -l < one_by_one)"
done

# A named pipe, standard input and a complaint each come in their turn.
echo tea > tea
mkfifo pipe
timeout 40 sh -c 'echo ate > pipe' &
echo eta | timeout 40 "$PROGRAM" eat tea pipe lost - tea - > out 2>&1 || echo "exit $?" >> out
wait
diff - out <<END
tea:1:1: [tea]
pipe:1:1: [ate]
ferret: lost: no such file or folder
-:1:1: [eta]
tea:1:1: [tea]
4 finds in 12 letters, but 1 book couldn't be read
exit 2
END

# Lost output isn't passed off as success, and a reader that goes away ends the search.
"$PROGRAM" listen $books > /dev/full 2> err && code=0 || code=$?
test $code = 2
grep -q 'the output is incomplete' err
{ timeout 40 "$PROGRAM" the $books 2> err || echo $? > code; } | head -n 1 > /dev/null
test "$(cat code)" = 141
