# Anagram Ferret

Searches whole novels for runs of ordinary words that are exact anagrams of a crossword answer. It ignores case, spaces, punctuation and accents.

    stet build -o ferret

    $ printf 'She was shown to a dirty\nroom, and left.\n' > inn.txt
    $ ./ferret dormitory inn.txt
    inn.txt:1:20: She was shown to a [dirty room], and left.
    1 find in 30 letters

Each find has its book, line and column, and the phrase is in brackets. The last line goes to standard error. Name as many books as you like, or none to search standard input, and put quotes around an answer of several words. The exit code is 0 if there are finds, 1 if there are none, and 2 for trouble, such as a refused answer or a book that can't be read.

It can also make up its own prose:

    ./ferret astronomer --invent 100M     # searches a hundred million letters of it
    ./ferret --invent 2000 --seed 7       # with no answer, prints it

On one core of a server, a book of a hundred million letters takes 0.3 seconds and under 2 MB of memory. Making one up takes about as long again, and a million finds add about 0.7 seconds.

## The packing
A window as long as the answer slides along the letters, with its counts side by side in one 64-bit integer, so a step is one addition, one subtraction and a comparison. Each letter's field is only as wide as the answer's own count of it needs. Counts do overflow, but a carry trades several letters for one, so a window that has overflowed is too short of letters to reach the answer's total. src/packing.stet has the details.

An answer is refused if its fields need more than 64 bits, if it has no letters, or if it has a digit or a letter that can't be spelled in A to Z.

## What's proved
These are about src/packing.stet, which works on text that has already been turned into a row of letters.

- The window reports exactly the stretches of a row that are rearrangements of the answer, each once and in order. So no overflow creates or hides a match, even one out of the top bit.
- An answer is refused in just the cases above, and is otherwise searched for whole. Every answer of 1 to 77 letters from A to Z is accepted.
- Neither packing an answer nor sliding the window can panic, short of running out of memory.

## What's only tested
- Turning text into letters, telling where words begin and end, carrying a phrase from one read to the next, and each find's place. These are compared with sorting the letters of every run of words: on generated books that are cut into reads of many sizes, and by a separate Python program on a million letters of prose.
- The context, the messages, the exit codes and the made-up prose.
- Gaps, words and lines of 100 MB are run through the built program. Its memory on those was measured by hand.

NOTES.md has the open questions, and the smaller rules about words, accents and encodings.
