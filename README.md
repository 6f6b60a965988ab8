# Anagram Ferret

Anagram Ferret is a command for people who set cryptic crosswords. A setter wants a phrase that reads innocently and happens to have exactly the letters of an answer, as "dirty room" has those of DORMITORY. Give the command an answer and some novels in plain text, and it prints every run of whole words that does. It ignores case, spaces, punctuation and accents.

Build it with `stet build -o ferret`. `./ferret --help` lists the options.

## Searching for one answer
Name the answer, and then as many books as you like, or none to search standard input. Put quotes around an answer of several words.

    $ printf 'She was shown to a dirty\nroom, and left.\n' > inn.txt
    $ ./ferret dormitory inn.txt
    inn.txt:1:20: She was shown to a [dirty room], and left.
    1 find in 30 letters

Each find has its book, line and column, and the phrase is in brackets. The closing line goes to standard error. The exit code is 0 if there are finds, 1 if there are none, and 2 for trouble, such as a refused answer or a book that can't be read.

## Searching for a whole grid
Put the answers in a list, one to a line, and name it with `--answers`. Blank lines are ignored, and so is an enumeration at the end of a line. The books are read once, and each answer gets a digest, which counts its finds by phrase.

    $ printf 'dormitory (9)\nnotice (6)\n' > grid.txt
    $ printf 'I saw it once.\nOnce; it was not ice. Once it was.\n' > tale.txt
    $ ./ferret --answers grid.txt inn.txt tale.txt
    DORMITORY: 1 phrase, 0 giveaways
      1 inn.txt:1:20: She was shown to a [dirty room], and left.

    NOTICE: 2 phrases, 1 giveaway
      2 tale.txt:2:1: I saw it once. [Once; it] was not ice. Once it was.
      1 tale.txt:1:7: I saw [it once]. Once; it was not ice. Once it was.
    4 finds in 64 letters

The commonest phrase comes first, and each is shown by its first find. Finds are the same phrase if they have the same words in the same order. A giveaway has the answer's letters in their own order, as "not ice" does, or its words in any order. Giveaways are counted but not listed, and the closing line and the exit code leave them out.

Give `--answers` again for each further list, and the digests come in that order. If any list or answer is refused, each one is reported and nothing is searched.

## Other options
- `--digest` gives a digest for one typed answer.
- `--unbroken` leaves out any find that's broken by a stop (`.` `!` `?` `;` `:` `…`) or by a paragraph break, which is two or more line feeds between one word and the next. Such a find isn't counted anywhere.
- `--encoding windows-1252` or `--encoding utf-8` says what all the books are written in. Without it, books are read as UTF-8, and any bytes that aren't UTF-8 as Windows-1252. The output is always UTF-8.
- `--invent` makes up prose. `./ferret astronomer --invent 100M` searches a hundred million letters of it, and `./ferret --invent 2000 --seed 7` prints some.

## Limits
- An answer is refused if it has a digit, a letter that can't be spelled in A to Z, or an `&`, so write "rock and roll". It's also refused if it has no letters, or if its counts of letters need more than 64 bits, which takes at least 78 letters.
- Books have to be plain text, so an EPUB, a PDF or an RTF is refused. Only the start of a book or a pipe is checked, so one that follows another through `cat` can be searched. HTML's markup counts as words, so `dirty</p><p>room` isn't a find.
- A book in Windows-1252 can be misread unless you name its encoding. A warning says when that may have happened, except for a book that passes wholly for UTF-8. `--encoding windows-1252` misreads UTF-8 that has no byte-order mark, and other old encodings, such as Mac Roman, are misread with or without it.
- A word that's hyphenated at a line's end counts as two. A digit spoils a phrase, so a footnote's number hides a find, as in `dirty[1] room`.
- `--unbroken` doesn't know about abbreviations, so it leaves out "St. Omer".
- A book is refused if the output is going straight to it, as in `ferret listen *.txt > finds.txt`. Output that reaches a book through a pipe, as with `| tee finds.txt`, can be searched.
- A book that gets shorter during the search is reported. One that's overwritten by a book at least as long isn't noticed, and may give finds from both.

NOTES.md has the smaller rules, such as those for apostrophes, accents and lists.

## What's proved
**A search for one answer in one book reports every find in the bytes that it's given, once each and in order, and nothing else.** Each has the book's name and the right line and column. With `--unbroken`, it reports just those that aren't broken. That holds for any bytes and any accepted answer, wherever the reads fall, and for the searches behind a digest too. It doesn't say that the bytes are read in the encoding that they were written in.

These are proved as well:
- A count that overflows never creates or hides a match.
- Once its letters have been worked out, an answer is refused just for the reasons under "Limits", and is otherwise searched for whole.
- A phrase with no stop and at most one line feed is never called broken, and one with a stop or two line feeds in a row always is.
- No find starts or ends at an apostrophe between two letters, and swapping one kind of apostrophe for another in a UTF-8 book changes no find or place.
- A digest counts each find that it's given exactly once, and when two digests are joined, their counts add up.
- Each list that's handed over is read once, in order. There's a complaint if anything is refused, and otherwise as many answers come back as were found.
- A successful read of an unchanged ordinary file gives its next bytes, and converting from Windows-1252 gives one character for each byte.
- Once a book has been counted as unreadable, the exit code that's chosen is 2.

The proofs are about a search that runs to its end. Only packing an answer and sliding the window are proved not to panic, short of running out of memory. Three things that the proofs rely on are checked as the program runs: a ligature spells at least two letters, no character spells more than two for each of its bytes, and the text in hand is under 4 GB.

## What's only tested
- **The way into a search is only tested.** That's reading the options, finding the answers and their letters, opening books, reading pipes, choosing an encoding, and giving every whole book to every answer's search.
- **So is the way out.** That's quoting and printing finds, counting letters, telling phrases and giveaways apart, passing each find to the right digest, joining every book's digest once, and sorting and printing the digests.
- **So are most characters.** The proofs cover ASCII's letters and the six apostrophes, and take the program's word for accents, for Windows-1252's characters, and for which others join or part words.
- **So is the run as a whole.** The tests check that books which are searched at once print what they would one by one, that a book is searched in full or reported and counted as unreadable when the disk fails, that the limits and messages are as described, and that memory stays small and steady.

Speed was only timed by hand. On four cores of a server with AVX-512, a shelf of a billion letters takes about 0.15 seconds and 5 MB of memory for one answer, or 3 seconds and 16 MB for thirty. Without AVX-512, one answer takes nearly twice as long. A single book is searched on one core, and a hundred million letters take about 0.04 seconds. `STET_CORES=1` keeps a whole shelf to one core.

## A tour of the code, for programmers
src/main.stet chooses the job from src/options.stet. src/answer.stet accepts or refuses an answer, and src/answer_list.stet does that for lists. src/input.stet reads files and pipes as text, and src/book.stet says what there is to search.

src/shelf.stet searches several books at once, and hands over their finds in the order that they were named. src/listing.stet prints those finds, or src/grid.stet counts them in digests, and src/tally.stet gives the closing line and the exit code. For each book, src/hunt.stet gives every read to a search for each answer, which takes these steps:
1. src/survey.stet sorts out the bytes with vectors, as a bit for each: which are letters, which aren't in the answer, and so on. src/passage.stet holds them, with what's still needed of earlier reads.
2. src/sieve.stet uses those bits to drop the words that can't be in a find, which is nearly all of them.
3. src/packing.stet slides a window as long as the answer along the letters that are left. Its counts lie side by side in one 64-bit integer, so a step is one addition, one subtraction and a comparison. That file says why an overflow is harmless.
4. src/search.stet keeps the anagrams that are whole words, less any broken ones with `--unbroken`, and src/quote.stet adds their context.

Some code looks like a copy of the search, and has to stay apart from it because it checks it:
- src/reading.stet is the short definition of a find that the search is proved against, and shares only src/alphabet.stet with it. The main claims are on `Search.finish` and `Find.describe`, and the lemmas are in src/proofs. A lemma that nothing calls has a comment that starts "Stands alone".
- src/plain is a slow, plain search that the tests compare the real one with.
- The scripts in test/ run the built program, and work out the right answers in their own ways.

A module's tests are beside it, and those of the whole command are in src/command, with a file for each subject. `stet prove --thorough` and `stet test --thorough --scripts` check everything. bench/ has scripts that write a shelf of stand-in novels and time builds on it.
