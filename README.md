# Anagram Ferret

Searches whole novels for runs of ordinary words that are exact anagrams of a crossword answer. It ignores case, spaces, punctuation and accents.

    stet build -o ferret

    $ printf 'She was shown to a dirty\nroom, and left.\n' > inn.txt
    $ ./ferret dormitory inn.txt
    inn.txt:1:20: She was shown to a [dirty room], and left.
    1 find in 30 letters

Each find has its book, line and column, and the phrase is in brackets. The last line goes to standard error. Books have to be plain text. Name as many as you like, or none to search standard input, and put quotes around an answer of several words. The exit code is 0 if there are finds, 1 if there are none, and 2 for trouble, such as a refused answer or a book that can't be read.

An apostrophe between two letters doesn't split a word, whether it's ', ’, ʼ, ‘, ´ or a grave accent. A word that's hyphenated at a line's end counts as two. A digit spoils a phrase, so a footnote's number hides a find, as in `dirty[1] room`.

A book is refused if the output is going straight to it, as in `ferret listen *.txt > finds.txt`. Output that reaches a book through a pipe, as with `| tee finds.txt`, can be searched.

It can also make up its own prose:

    ./ferret astronomer --invent 100M     # searches a hundred million letters of it
    ./ferret --invent 2000 --seed 7       # with no answer, prints it

## Leaving out broken phrases
`--unbroken` leaves out any find that has a stop or a paragraph break between its first letter and its last:

    $ printf 'The yard was dirty. Room was found.\nIt was a dirty room.\n' > yard.txt
    $ ./ferret --unbroken dormitory yard.txt
    yard.txt:2:10: dirty. Room was found. It was a [dirty room].
    1 find in 42 letters

The stops are `.` `!` `?` `;` `:` and `…`. A paragraph break is two or more line feeds between one word and the next. Commas, dashes, quotes, brackets and a single line break don't break a find, and stops in the answer are ignored.

It doesn't know about abbreviations. Every full stop counts, so "St. Omer" is left out.

A broken find doesn't count for the closing line or the exit code. With `--digest` or `--answers`, it counts neither under a phrase nor as a giveaway.

## Digests
`--digest` counts an answer's finds by phrase, and shows each phrase's first find, commonest first:

    $ printf 'I saw it once.\n' > a.txt
    $ printf 'Once; it was not ice. Once it was.\n' > b.txt
    $ ./ferret --digest notice a.txt b.txt
    NOTICE: 2 phrases, 1 giveaway
      2 b.txt:1:1: [Once; it] was not ice. Once it was.
      1 a.txt:1:7: I saw [it once].
    3 finds in 34 letters

Finds are the same phrase if they have the same words in the same order, whatever their case, accents and punctuation. A giveaway has the answer's letters in their own order, as "not ice" does, or its words in any order. Giveaways are counted but not listed, and the closing line and the exit code leave them out.

`--answers` gives a digest for each answer in a file, and reads the books once for all of them:

    $ printf 'dormitory (9)\nin order (2,5)\n' > grid.txt
    $ ./ferret --answers grid.txt novels/*.txt

The list has one answer a line, and a line may end with a line feed, a carriage return or both. Blank lines are ignored, and so is an enumeration at the end of a line.

Give `--answers` again for each further list, as in `--answers across.txt --answers down.txt`. The digests come in the order that the lists are named. If any list or answer is refused, each is reported with the list's name and any line's number, and nothing is searched. A second `--encoding`, `--invent` or `--seed` is refused.

A digest counts just the finds that a plain search prints, with one exception. A plain search may print some finds from a pipe before it's refused as not plain text, and a digest counts none of them.

## Encodings and formats
Books are read as UTF-8, and any bytes that aren't UTF-8 as Windows-1252. That can misread a book in Windows-1252, where an accented letter and the punctuation after it, as in “CAFÉ”, can pass for one character of UTF-8. So you can say what all the books of a run are written in:

    ./ferret face old.txt --encoding windows-1252   # reads every byte as one character
    ./ferret face new.txt --encoding utf-8          # reads as above

The output is always UTF-8. Without the option, a book that has both a byte that isn't UTF-8 and a UTF-8 character of several bytes gets a warning on standard error:

    ferret: old.txt: its encoding is unclear; only if it's wholly in Windows-1252, search it by itself with --encoding windows-1252

A book in Windows-1252 that passes wholly for UTF-8 gets no warning. `--encoding windows-1252` misreads UTF-8 that has no byte-order mark. Other old encodings, such as Mac Roman, are misread with or without it.

An EPUB, a PDF or an RTF is reported as not plain text. Only the start of a book or a pipe is checked for that, so one that follows another book through `cat` can be searched. HTML is searched with its markup, which counts as words, so `dirty</p><p>room` isn't a find.

A book that gets shorter while it's being read is reported. One that's overwritten by a book at least as long isn't noticed, and may give finds from both.

## Speed
On four cores of a server, a shelf of novels with a billion letters in all takes about 0.13 seconds and 4.5 MB of memory, or 0.16 seconds and 5.3 MB if each book has 200 finds. Most of that time goes to reading the files and glancing at each byte. Without AVX-512 it takes nearly twice as long. `STET_CORES=1` keeps it to one core, where it takes 0.45 to 0.7 seconds.

A single book is searched on one core, and a hundred million letters take 0.04 seconds and under 3 MB. Making that many up takes half a second, and so does reading them as Windows-1252. bench/ has scripts that write a shelf of stand-in novels and time builds on it.

Each read of a book goes through these steps:
1. src/survey.stet sorts out its bytes with vectors, as a bit for each: which are letters, which aren't in the answer, and so on.
2. src/sieve.stet uses those bits to drop the words that can't be in a find, which is nearly all of them.
3. The window slides along the letters that are left, and decides what's an anagram.
4. src/search.stet keeps those that are whole words, less any broken ones with `--unbroken`, and src/quote.stet adds their context.

src/shelf.stet searches several files at once, and prints their finds in the order that they were named. A book with more than 256 KB of finds to print is searched in its turn instead, on one core. However many finds there are, a core takes under 2 MB of memory for its searches and the finds that it holds. Each book that's named takes about half a kilobyte.

src/grid.stet does the same for digests, and gives each read to a search for every answer. Thirty answers take about 3 seconds and 16 MB on the shelf of a billion letters, which is under half the time of their separate runs. Each answer takes about 80 KB on each core, as well as the room for its different phrases.

## The packing
A window as long as the answer slides along the letters, with its counts side by side in one 64-bit integer, so a step is one addition, one subtraction and a comparison. Each letter's field is only as wide as the answer's own count of it needs. Counts do overflow, but a carry trades several letters for one, so a window that has overflowed is too short of letters to reach the answer's total. src/packing.stet has the details.

An answer is refused if its fields need more than 64 bits, if it has no letters, or if it has a digit or a letter that can't be spelled in A to Z. Failing those, it's refused if it has an `&`, so write "rock and roll". In a book, `&` is ignored.

## What's proved
**A search reports every find in the bytes that it's given, once each and in order, and nothing else.** It reports each with the book's name and the line and column of its first letter, and a find's line starts with those. That holds for any bytes, UTF-8 or not, and any answer that's accepted, wherever the reads fall and however long the gaps between words are. It holds for the searches behind a digest or a list too.

**With `--unbroken`, it reports just those finds that aren't broken,** in the same order and with the same places. That too holds wherever the reads fall and however long the gaps are.

src/reading.stet is the short definition that both are proved against. It reads a whole book a character at a time, and says that a find is a run of whole words whose letters are a rearrangement of the answer, and which finds are broken. The claims are on `Search.finish` and `Find.describe`, and the lemmas are in src/proofs.

Also:
- A phrase with no stop and at most one line feed is never called broken, and one with a stop or two line feeds in a row always is.
- No find starts or ends at an apostrophe that has a letter on each side. Swapping one kind for another, of ', ’, ʼ, ‘, ´ and the grave accent written in UTF-8, changes no find or place. Swapping them in Windows-1252 or in an answer, and that a digest's phrases stay the same, are only tested.
- The window matches just where the letters under it are a rearrangement of the answer. So a count that overflows never creates or hides a match, even if it overflows the whole integer.
- An answer is refused in just the cases under "The packing", and is otherwise searched for whole. Every answer of 1 to 77 letters from A to Z is accepted, unless it has an `&`. Getting its letters from what was typed is only tested.
- Neither packing an answer nor sliding the window can panic, short of running out of memory.
- Each read of an ordinary file that's named as a book gives its next bytes, and doesn't end the book early. That's if the read succeeds and nothing changes the file meanwhile. Reading standard input or a pipe is only tested.
- Converting from Windows-1252 gives the UTF-8 of one character for each byte, in order, whatever is next to it. Which character that is, and which books are converted, are only tested.
- Once a book has been counted as unreadable, the exit code that's chosen is 2. Counting it is only tested.
- Each list that's handed over to be read is read once, in order. If a list or an answer is refused, there's a complaint and no answers come back, and otherwise as many come back as were found in the lists. Handing over the lists that were named, finding the answers in them, and giving each its digest are only tested.
- A find that's given to a digest is counted exactly once, under its own words or as a giveaway, and changes no other phrase's count. A giveaway or a repeat adds no phrase. Working out a find's words, and whether they give the answer away, is only tested.
- When two books' digests are joined, their giveaways and each phrase's finds add up.
- No later find or book replaces the line that a digest keeps for a phrase. That this line is the phrase's first find is only tested.

Where the proofs stop:
- The search's proofs are about one answer and one book. It's only tested that every book is searched for every answer, and that each search is given the whole book, its name, the answer and `--unbroken`.
- They end where a find is handed over to be printed or counted, in `Search.report_find`. Printing it, quoting it, passing it to the right digest, and joining every book's digest once are only tested.
- The definition and the search share src/alphabet.stet, which decodes a character and says whether it's a letter, and which. For ASCII, which characters are letters and what they spell is proved, and so is that the six apostrophes join words. The rest of it is only tested, including accents and which other characters join or part words.
- "Any bytes" means that the search reads them as the definition does, which may not be how the book was written. "Encodings and formats" above says when a book in Windows-1252 is misread.
- The proofs are about a search that runs to its end. Outside src/packing.stet, nothing proves that it can't panic or hang.

## What's checked as it runs
That a ligature spells at least two letters, that no character spells more than two for each of its bytes, and that the text in hand is under 4 GB. The proofs rely on those, and the program would panic if one failed. A test tries the first two on every character.

## What's only tested
- Reading the answer, opening a book, dropping its byte-order mark, passing each of its reads to the search, and printing the lines. A separate Python program checks the built program's finds by sorting the letters of every run of words, on a million letters of prose.
- The quoted phrase, its context and the count of letters. They're compared with the plain search in src/plain, on made-up prose and on generated books with odd characters, long gaps and bytes that aren't UTF-8.
- That `--unbroken` prints a plain search's lines, less those of broken finds. test/unbroken.py checks the built program on books with long gaps, in both encodings, from files, pipes and shelves. That searches without it are no slower was only timed by hand.
- That books which are searched at once print just what they would one by one, even with 128 cores and as few as 4 free file descriptors.
- That a book is either searched in full or reported, whichever calls on the disk fail, and that one in UTF-16, UTF-32 or an archive is reported.
- That a book in Windows-1252 gives just what its text does in UTF-8, and which books get the warning. test/decoding.py checks both against Python's codecs, for files, pipes and shelves. Following the warning is tried on drawn shelves in mixed encodings.
- That a PDF, an RTF or a book that shrinks is reported, with the right reason.
- That the file which the output is going straight to isn't searched, by any name.
- That memory stays small and steady, in either encoding. test/memory.py reads the built program's peak on long gaps, words and lines, on a long shelf, with millions of finds behind a slow book, and on drawn shelves of 2,000 books with sixteen cores.
- That several lists give what one list of their answers would, that any line end works in a list, and that any other option with a value is refused if it's given twice.
- Reading a list, and sorting and printing the digests. test/digests.py works out digests from the lines of plain searches, and compares the built program's, for answers alone and in shuffled lists, from files and pipes, on 1 to 16 cores, with and without `--unbroken`.
- That a digest counts just what a plain search prints of a book that fails partway.
- That a digest's memory doesn't grow with repeated finds, giveaways or the length of the books, in test/digest_memory.py. That a list takes no longer than its separate runs was only timed by hand.
- The messages, the other exit codes and the made-up prose.

NOTES.md has the smaller rules about words, accents and encodings.
