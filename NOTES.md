# Notes

## Rules that must always hold
1. A search prints every run of whole words that has exactly the answer's letters, once, and nothing else. That includes one that crosses a line break.
2. The only finds that are ever left out are broken ones, with `--unbroken`. The other lines are just as they are without it, and in the same order.
3. A find's place is where its first letter really is.
4. A count that overflows into its neighbour never creates or hides a find.
5. An answer that the packing can't hold is refused, and never searched for in part.
6. Where the reads fall, whether a book is piped and how many cores there are never change its finds, a digest, or whether it's warned about or refused. Finds, warnings and complaints always come in the order that the books were named.
7. Every find that a plain search for an answer prints is counted exactly once in its digest, under its phrase or as a giveaway, and nothing else is. That holds whatever the other answers are, and with `--unbroken` on both.
8. Every answer of every list that's named gets its own digest, or else nothing is searched and the reason is given.
9. A book that couldn't be read is never passed off as a book with no finds.
10. Output that goes straight to a file is never searched as a book.
11. With `--encoding windows-1252`, a book in that encoding gives exactly the finds, places, quotes and count of letters that the same text gives in UTF-8.
12. In a book that's read in its right encoding, swapping one kind of apostrophe for another never changes which phrases are found, or their places.
13. Memory stays small and steady in either encoding, however long the book, or a line, a word or a gap in it. On a shelf it grows only with the number of cores and the list of names. A digest's may also grow with the number of answers and of different phrases, but never with repeated finds, giveaways or the length of the books.
14. A low limit on open files makes the search use fewer cores, and doesn't stop it partway.

Rules 6 and 7 have one exception. A plain search may print some finds from a pipe before it's refused as not plain text, and a digest counts none of them.

## Other rules

### Words and letters
- An apostrophe between two letters doesn't split a word, so "don't" never offers "don" or "t". The apostrophes are ', ’, ʼ, ‘, ´ and the grave accent (U+0060), in books and answers. One that isn't between two letters, such as an opening quote, is no part of a word.
- A hyphen splits a word, so "ill-lit" offers "ill", "lit" and both. A soft hyphen or another invisible character doesn't.
- A letter of another alphabet spoils a phrase as a digit does. So do the ʻ in "Hawaiʻi" and the replacement character (U+FFFD), which may stand for a lost letter.
- Symbols such as £, ½, ², `+`, `@`, `%` and look-alikes of `&` are ignored as punctuation is, in a book or an answer. So `rock + roll` is searched for as ROCKROLL. `&` itself is ignored in a book, and is the reason given for refusing an answer only if nothing is wrong with its letters.
- Æ, œ, þ, ß and ligatures such as ﬁ count as the letters that spell them (ae, oe, th, ss, fi). Ø, ł, ð, đ, ħ and ı count as o, l, d, d, h and i.

### Finds
- The answer itself is a find, so "listen" in a book is one for LISTEN.
- Finds may overlap, and are printed in the order that they start. A phrase never runs from one book into the next.
- A book's line ends only at a line feed. Columns count characters from 1, and a byte-order mark that starts the book takes none.
- The context is as many whole words as fit in 24 letters on each side. A run of spaces, line breaks or control characters is shown as one space, and a gap of more than 23 characters is cut short with "…".
- Commas, dashes, quotes, brackets and a single line break don't break a find, and stops in the answer are ignored. `--unbroken` doesn't change the count of letters.
- It's the book that breaks a find, and not its quote. A stop counts even in the part of a long gap that isn't shown, and the "…" that cuts a gap short doesn't. A byte that's read as Windows-1252's `…` is a stop. Look-alikes such as `。` and `‼` aren't, and carriage returns, form feeds and U+2029 aren't line feeds.

### Digests and lists
- A digest splits an answer into words as a book is, so ILL-SET has two and IT'S has one. Words are compared by their letters alone.
- A digest's ties go by first find. With `--unbroken`, a phrase is shown, and its ties are settled, by its first unbroken find.
- A book, a list or an answer that's given twice counts twice, and a book that fails partway counts as far as it was read. Each book's letters, warning or complaint come once, however many answers there are.
- A list's line ends at a line feed, a carriage return or both. A form feed, U+0085, U+2028 or U+2029 in a list is a space. A blank line has only spaces and invisible characters.
- One enumeration may end a line of a list, with or without spaces around it. It's round brackets that hold only 0 to 9, commas, `-` and ordinary spaces, so `(3–3)` with a dash is refused for its digits. A line that's only an enumeration is refused for having no letters. A typed answer can't have one.
- A list is itself refused if it can't be read, has no answers, is `-`, or isn't plain text by the rules for a book. Refusals are reported in order, with the list's name and any line's number.
- A list takes no longer than its answers' separate runs.

### Reading books
- `-` names standard input, both as a book and in a find's place.
- A book with a zero byte in its first 4,096 isn't plain text, and is refused. That catches EPUB, DOCX, archives and UTF-16 without its byte-order mark. A later zero byte counts as a space.
- Nor is a book whose very first bytes are `%PDF-` or `{\rtf` plain text. Anywhere later, even just after a byte-order mark, those characters are ordinary text.
- A book that starts with UTF-8's byte-order mark is always read as `--encoding utf-8` would read it, with no warning. One that starts with UTF-16's is refused.
- Without `--encoding`, a book gets the warning if it has both a byte that isn't UTF-8 and a UTF-8 character of several bytes. The warning says to use `--encoding windows-1252` only if the book is wholly in that, and to search it by itself. It comes after the book's finds, or before the digests, and doesn't change the exit code. A book that's reported as unreadable doesn't get it.
- A book that can't be read is reported, and the others are still searched. If it fails partway, the finds that were already printed stand.
- An ordinary file may be read before the books ahead of it have been printed. Standard input and pipes are only read in their turn, and a book with more than 256 KB of finds to print is searched in its turn too, on one core.
- A file is read up to the size that it had when it was opened, and is reported with "it got shorter while it was being read" if it ends sooner. That includes a file that standard input comes from.
- One core is used for each 8 descriptors that `ulimit -n` allows and that aren't in use already. It takes 3 free descriptors to read a book, or 4 if a link leads to it, and with fewer the book may be reported as unreadable. On a system with no /dev/fd, those in use can't be counted, and may take up to half of the limit.
- A book is refused if standard error is going to it, as it is for standard output. Telling either takes /dev/fd and a limit of 7 open files.

### Options
- `--encoding utf-8` reads a book just as no option does, but with no warning. `--encoding windows-1252` reads every byte as one character.
- Answers are read as UTF-8, and any bytes that aren't UTF-8 as Windows-1252, whatever `--encoding` says. Nor does that option change made-up prose, or which books are refused. Its name may be in any case, and any but the two is refused before the search.
- Made-up prose is called `invented`, and is searched after any books. It stops at the end of the paragraph that brings it to enough letters, and a seed always gives the same prose. The seed is 1 unless it's given.
- `--invent`'s number of letters is written as a file's size is, so a billion is `1G` or `1GB`. A number that's followed by `B` or `b` alone, as in `1B` or `1 b`, is refused.
- A second `--encoding`, `--invent` or `--seed` is refused even if it has the same value. A second `--digest` or `--unbroken` changes nothing.
