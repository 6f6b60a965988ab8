# Reviews
The owner has settled questions 1 to 11 below. README.md and NOTES.md say what holds today.

## 2027-01-07, at ba4b761
**No bug was found.**

### What was tried
- About 1,300 drawn shelves, against a separate program that sorts the letters of every run of words. They had ligatures, invisible characters, stops, gaps longer than a read, and answers of up to 90 words. They were read in both encodings, from files and pipes, with `STET_CORES` from 1 to 8, with and without `--unbroken`. Places, bracketed letters, digests, closing lines and exit codes all agreed.
- Every Unicode character between "dirty" and "room". Apart from the line feed, which the drawn books cover, just the six stops break that find.
- A book that's cut short, replaced or overwritten during the search. Named pipes, folders, devices, archives, odd file names, a book named twice, and links to the output. Full or closed output, limits of 4 to 20 open files, and 15,000 books whose finds and complaints go to one slow pipe.
- A gap of 5 GB inside a find, words and gaps of 50 MB, an answer of 100,000 letters, and a list of 20,000 answers. Lists of 2 to 1,000 answers gave the digests of their separate runs, and never took longer, though 300 answers on one large book came close.
- Made-up prose piped back in, which gives the same finds as `--invent`.

### For the owner to decide
Each of these can give a wrong or missing find with no warning. All but the first are gaps that README.md or NOTES.md names.

1. **Output that goes through `tee` is searched as a book.** With a.txt holding the text of README.md's inn.txt, 100 million letters in b.txt, and an existing finds.txt, `ferret dormitory *.txt | tee finds.txt` ends with an extra find, `finds.txt:1:33: a.txt:1:20: … [[dirty room]] …`. The program can't see where a pipe leads, but rule 10 in NOTES.md says that its own output is never searched. Should that rule be narrowed to output that goes straight to a file?
2. **Lines that end with a carriage return alone run together.** The list `dormitory\rlisten\r` is taken as one answer, and gives `DORMITORYLISTEN: 0 phrases, 0 giveaways` with exit code 1. Such a book is all line 1, and `--unbroken` keeps `dirty\r\rRoom`. Should such a file be refused, or warned about?
3. **A piece of a word can be offered as a whole one.** `dormi-\ntory` gives `[tory]` for TROY, and ``don`t`` and `don´t` give `[don]` for NOD. A plain search's quote shows this, but a digest counts these along with any real finds of the phrase.
4. **A book in Windows-1252 can pass for UTF-8.** The bytes `a CAF\xc9\x85 he said` ("CAFÉ…") have no find for FACE without `--encoding`. One byte that isn't UTF-8, anywhere in the book, does bring the warning.
5. **HTML loses finds.** Neither `dirty&nbsp;room` nor `dirty <i>room</i>` is found for DORMITORY.
6. **A book that's overwritten during the search is read as a mix of the two.** After a longer book was copied over it, a search reported 784 of its 71,586 finds, and didn't count it as unreadable.

### Noticed
Latin letters from U+0530 up are slow. 84 million letters of Vietnamese take 6 seconds, where 100 million of English take 0.1.

## 2027-01-07, at 9e6814e
**No bug was found.** This review looked where the one above didn't.

### What was tried
- Whole lines, with their context, tidied gaps and count of letters, and whole digests, against a separate program written from NOTES.md. That was 1,560 books, a fifth of them real English and the rest drawn, with about 645,000 finds. 60 of them were run without AVX-512. All agreed.
- Standard input that's closed, a terminal, a socket, non-blocking, partly read already, or reset partway. Output that's closed, non-blocking, a deleted file, or over the limit on a file's size. Signals during a search, and small stacks.
- Pipes that stall for over six minutes, going in and coming out. Up to 50,000 complaints that wait two minutes to be read. Nothing was lost or out of order.
- 1,410 runs of the built program with system calls made to fail. Each gave the right output, or an exit code of 2 or more.
- 50 odd names and paths, each as a book, as a list, and as the first book after `--answers`. Odd arguments, odd lines in a list, and five kinds of compressed file.
- Speed on 15 kinds of text. Lists of 1 to 3,927 answers against their separate runs. A list's memory on shelves of 1 to 800 books, where it levels off.

### For the owner to decide
Each of these can give a wrong or missing find with no warning. All but number 8 follow from rules in README.md or NOTES.md. They're numbered on from the six above.

7. **Following the warning about an encoding can lose finds.** A book in UTF-8 with one stray byte, such as `a “dirty room”, in the caf\xe9`, gives its find and "try --encoding windows-1252". With that option, it has no find and no warning. Nor has any other book in the run that has `“dirty room”` in UTF-8 with no byte-order mark. Should the warning say that the option applies to every book, or that it suits only a book that's wholly in Windows-1252?
8. **A second list replaces the first.** `ferret --answers across.txt --answers down.txt inn.txt` gives only the digests for down.txt. Should it be refused, or both be read?
9. **Other old encodings are read as Windows-1252.** In Mac Roman, `“dirty room”` has no find for DORMITORY. In DOS's code page 437, `café` has none for FACE, and gives `[caf]` for FAC.
10. **A book that isn't plain text is searched if it follows another in a pipe.** With over 4,096 bytes in a.txt, and "The listener" in UTF-16 in b.txt, `cat a.txt b.txt | ferret silent` gives `[l i s t e n] e r`. If b.txt is named as a book, it's refused.
11. **A symbol that's read aloud is ignored, but a footnote's number isn't.** `dirty & room` is a find for DORMITORY, even with `--unbroken`, and the answer `rock & roll` is searched for as ROCKROLL. `dirty[1] room` isn't a find.

### Noticed
- A list of 70-letter answers only ties with its separate runs. Ten of them take 2.9 to 3.5 seconds on 100 million letters, against 3.0 to 3.6. In every other case the list was as fast or faster.
- If a core's thread can't be started, a shelf's search stops with exit code 102 and "The program ran out of memory". It doesn't go on with fewer cores, as it does when few files may be open.
