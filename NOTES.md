# Notes

## Open questions
- Should other symbols that are read aloud be refused in an answer, as `&` is? Today `+`, `@`, `%` and look-alikes such as `＆` are ignored, so `rock + roll` is searched for as ROCKROLL.
- Should a form feed, U+0085, U+2028 or U+2029 end a list's line? Today each is a space, so the answers on either side of one are taken for a single answer of two words.

## Rules that must always hold
1. Every find is a run of whole words with exactly the answer's letters.
2. No such run is missed or printed twice, even if it crosses a line break or falls between two reads. The only ones left out are broken finds, with `--unbroken`.
3. A count that overflows into its neighbour never creates or hides a find.
4. An answer that the packing can't hold is refused, and never searched for in part.
5. A find's place is where its first letter really is.
6. Memory stays small and steady in either encoding, however long the book, or a line, a word or a gap in it. On a shelf it grows only with the number of cores and the list of names. A digest's may also grow with the number of answers and of different phrases, but never with repeated finds, giveaways or the length of the books.
7. A book that couldn't be read is never passed off as a book with no finds.
8. Finds, warnings and complaints come in the order that the books were named, on any number of cores.
9. A low limit on open files makes the search use fewer cores, and doesn't stop it partway.
10. Output that goes straight to a file is never searched as a book.
11. With `--encoding windows-1252`, a book in that encoding gives exactly the finds, places, quotes and count of letters that the same text gives in UTF-8.
12. Whether a book is warned about or refused never depends on where the reads fall, whether it's piped, or how many cores there are.
13. Every find that a plain search for an answer prints is counted exactly once in its digest, under its phrase or as a giveaway, and nothing else is. That holds with `--unbroken` on both, too. The one exception is a pipe that's refused as not plain text: a plain search may have printed some of its finds by then, and a digest counts none of them.
14. An answer's digest never depends on the other answers, where the reads fall, or how many cores there are.
15. With `--unbroken`, a search prints exactly the lines that it prints without it, in the same order, less those of broken finds.
16. `--unbroken` costs a search that doesn't use it nothing in speed.
17. Every answer of every list that's named gets its own digest, or else nothing is searched and the reason is given.
18. In a book that's read in its right encoding, swapping one kind of apostrophe for another never changes which phrases are found, or their places.

## Other rules
- An apostrophe between two letters doesn't split a word, so "don't" never offers "don" or "t". A hyphen does split one, so "ill-lit" offers "ill", "lit" and both. The apostrophes are ', ’, ʼ, ‘, ´ and the grave accent (U+0060), in books and answers. One that isn't between two letters, such as an opening quote, is no part of a word. The ʻ in "Hawaiʻi" is a letter of another alphabet.
- A digit is part of a word, and spoils any phrase that has it: "dirty 2 room" isn't a find. The same goes for a letter of another alphabet. Symbols such as &, £, ½ and ² are ignored as punctuation is, so "dirty & room" is a find. That goes for an answer too, except that one with an & is refused.
- The answer itself is a find, so "listen" in a book is one for LISTEN. A digest counts it as a giveaway.
- The window decides every find, but may skip the words that can't be in one.
- HTML is searched with its markup, and a book that's overwritten during the search needn't be noticed.
- Finds may overlap, and are printed in the order that they start. A phrase may cross a sentence or a paragraph, unless `--unbroken` is given, but never from one book into the next.
- A find is broken if the book has a stop or a paragraph break between its first letter and its last. The stops are `.` `!` `?` `;` `:` and `…`, and a paragraph break is two or more line feeds between one word and the next, whatever else is there. Stops in the answer are ignored.
- It's the book that breaks a find, and not its quote. A stop counts even in the part of a long gap that isn't shown, and the "…" that cuts a gap short doesn't. A byte that's read as Windows-1252's `…` is a stop. Look-alikes such as `。` and `‼` aren't, and carriage returns, form feeds and U+2029 aren't line feeds.
- With `--unbroken`, a broken find doesn't count for the closing line or the exit code, or in a digest, even as a giveaway. A phrase is shown, and its ties are settled, by its first unbroken find. The count of letters, and made-up prose that's printed, are the same as without it.
- A soft hyphen or another invisible character doesn't split a word.
- Æ, œ, þ, ß and ligatures such as ﬁ count as the letters that spell them (ae, oe, th, ss, fi). Ø, ł, ð, đ, ħ and ı count as o, l, d, d, h and i.
- The replacement character (U+FFFD) may stand for a lost letter, so it spoils a phrase as a digit does.
- Answers are read as UTF-8, and any bytes that aren't UTF-8 as Windows-1252, whatever `--encoding` says. Nor does that option change made-up prose, or which books are refused. Its name may be in any case, and any but the two is refused before the search.
- A book that starts with UTF-8's byte-order mark is always read as `--encoding utf-8` would read it, with no warning. One that starts with UTF-16's is refused.
- The warning about a book's encoding comes after its finds, or before the digests, and doesn't change the exit code. A book that's reported as unreadable doesn't get it.
- A book with a zero byte in its first 4,096 isn't plain text, and is refused. That catches EPUB, DOCX, archives and UTF-16 without its mark. A later zero byte counts as a space.
- Nor is a book whose very first bytes are `%PDF-` or `{\rtf` plain text. Anywhere later, even just after a byte-order mark, those characters are ordinary text.
- A book's line ends only at a line feed. Columns count characters from 1, and a byte-order mark that starts the book takes none.
- The context is as many whole words as fit in 24 letters on each side. A run of spaces, line breaks or control characters is shown as one space, and a gap of more than 23 characters is cut short with "…".
- A book that can't be read is reported, and the others are still searched. If it fails partway, the finds that were already printed stand.
- An ordinary file may be read before the books ahead of it have been printed. Standard input and pipes are only read in their turn. A file is read up to the size that it had when it was opened, and is reported with "it got shorter while it was being read" if it ends sooner. That holds on a shelf too, and for a file that standard input comes from.
- Where few files may be open at once, fewer cores are used: one for each 8 that `ulimit -n` allows and that aren't in use already. It takes 3 free descriptors to read a book, or 4 if a link leads to it, and with fewer the book may be reported as unreadable. On a system with no /dev/fd, those in use can't be counted, and may take up to half of the limit.
- A book that's the file which standard output or standard error is going to is refused, as in `ferret listen *.txt > finds.txt`. Telling that takes /dev/fd and a limit of 7 open files.
- `-` names standard input, both as a book and in a find's place.
- Made-up prose is called `invented`, and is searched after any books. It stops at the end of the paragraph that brings it to enough letters, and a seed always gives the same prose. The seed is 1 unless it's given. The number of letters is written as a file's size is, so a billion is `1G` or `1GB`. A number that's followed by `B` or `b` alone, as in `1B` or `1 b`, is refused.
- A digest splits an answer into words as a book is, so ILL-SET has two and IT'S has one. Words are compared by their letters alone. A giveaway has the answer's letters in their own order, or its words in any order. Other finds are the same phrase if they have the same words in the same order.
- A digest's phrases come commonest first, and ties go by first find. A book that's named twice counts twice, and one that fails partway counts as far as it was read. The closing line and the exit code leave giveaways out, and each book's letters, warning or complaint come once, however many answers there are.
- Every line of a list that isn't blank gets its own digest, in order, even if it repeats another. A blank line has only spaces and invisible characters. A list's line ends at a line feed, a carriage return, or a carriage return and then a line feed, and at nothing else.
- One enumeration may end a line of a list, with or without spaces around it. It's round brackets that hold only 0 to 9, commas, `-` and ordinary spaces, so `(3–3)` with a dash is refused for its digits. A line that's only an enumeration is refused for having no letters. A typed answer can't have one.
- Several lists give what one list of all their answers would, and one that's named twice counts twice. Each is checked by itself, and its refusals are reported in order. A list is itself refused if it can't be read, has no answers, is `-`, or isn't plain text by the rules for a book.
- A second `--encoding`, `--invent` or `--seed` is refused even if it has the same value. A second `--digest` or `--unbroken` changes nothing.
- A list takes no longer than its answers' separate runs.
