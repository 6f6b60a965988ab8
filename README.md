# Anagram Ferret

Searches whole novels for runs of ordinary words that are exact anagrams of a crossword answer. It ignores case, spaces, punctuation and accents.

    stet build -o ferret

    $ printf 'She was shown to a dirty\nroom, and left.\n' > inn.txt
    $ ./ferret dormitory inn.txt
    inn.txt:1:20: She was shown to a [dirty room], and left.
    1 find in 30 letters

Each find has its book, line and column, and the phrase is in brackets. The last line goes to standard error. Name as many books as you like, or none to search standard input, and put quotes around an answer of several words. The exit code is 0 if there are finds, 1 if there are none, and 2 for trouble, such as a refused answer or a book that can't be read.

It can also make up its own prose:

    ./ferret astronomer --invent 100M     # searches a hundred million letters of it
    ./ferret --invent 2000 --seed 7       # with no answer, prints it

## Speed
On four cores of a server, a shelf of novels with a billion letters in all takes about 0.13 seconds and 4.5 MB of memory, or 0.16 seconds and 5.3 MB if each book has 200 finds. Most of that time goes to reading the files and glancing at each byte. Without AVX-512 it takes nearly twice as long. `STET_CORES=1` keeps it to one core, where it takes 0.45 to 0.7 seconds.

A single book is searched on one core, and a hundred million letters take 0.04 seconds and under 3 MB. Making that many up takes half a second. bench/ has scripts that write a shelf of stand-in novels and time builds on it.

Each read of a book goes through these steps:
1. src/survey.stet sorts out its bytes with vectors, as a bit for each: which are letters, which aren't in the answer, and so on.
2. src/sieve.stet uses those bits to drop the words that can't be in a find, which is nearly all of them.
3. The window slides along the letters that are left, and decides what's an anagram.
4. src/search.stet keeps those that are whole words, and src/quote.stet adds their context.

src/shelf.stet searches several files at once, and prints their finds in the order that they were named. A book with more than 256 KB of finds to print is searched in its turn instead, on one core.

## The packing
A window as long as the answer slides along the letters, with its counts side by side in one 64-bit integer, so a step is one addition, one subtraction and a comparison. Each letter's field is only as wide as the answer's own count of it needs. Counts do overflow, but a carry trades several letters for one, so a window that has overflowed is too short of letters to reach the answer's total. src/packing.stet has the details.

An answer is refused if its fields need more than 64 bits, if it has no letters, or if it has a digit or a letter that can't be spelled in A to Z.

## What's proved
These are about src/packing.stet, which works on a row of letters that has already been picked out of the text.

- The window reports exactly the stretches of a row that are rearrangements of the answer, each once and in order. So no overflow creates or hides a match, even one out of the top bit.
- An answer is refused in just the cases above, and is otherwise searched for whole. Every answer of 1 to 77 letters from A to Z is accepted.
- Neither packing an answer nor sliding the window can panic, short of running out of memory.

## What's only tested
- Turning text into letters, that the sieve drops nothing that's part of a find, telling where words begin and end, carrying a phrase from one read to the next, and each find's place. These are compared with sorting the letters of every run of words: on generated books that are cut into reads of many sizes, and by a separate Python program on a million letters of prose.
- That every line and letter count is that of the plain search in src/plain, which slides the window along every letter. They're compared on made-up prose, and on generated books with odd characters, long gaps and bytes that aren't UTF-8.
- That books which are searched at once print just what they would one by one.
- The context, the messages, the exit codes and the made-up prose.
- Gaps, words and lines of 100 MB are run through the built program.
- That memory stays small and steady. test/memory.py reads the built program's peak on long gaps, words and lines, on a long shelf, and with millions of finds behind a slow book.

NOTES.md has the open questions, and the smaller rules about words, accents and encodings.
