# Reviews

## 2027-01-07, at ba4b761
**No bug was found.**

### What was tried
- About 1,300 drawn shelves, against a separate program that sorts the letters of every run of words. They had ligatures, invisible characters, stops, gaps longer than a read, and answers of up to 90 words. They were read in both encodings, from files and pipes, with `STET_CORES` from 1 to 8, with and without `--unbroken`. Places, bracketed letters, digests, closing lines and exit codes all agreed.
- Every Unicode character between "dirty" and "room". Apart from the line feed, which the drawn books cover, just the six stops break that find.
- A book that's cut short, replaced or overwritten during the search. Named pipes, folders, devices, archives, odd file names, a book named twice, and links to the output. Full or closed output, limits of 4 to 20 open files, and 15,000 books whose finds and complaints go to one slow pipe.
- A gap of 5 GB inside a find, words and gaps of 50 MB, an answer of 100,000 letters, and a list of 20,000 answers. Lists of 2 to 1,000 answers gave the digests of their separate runs, and never took longer, though 300 answers on one large book came close.
- Made-up prose piped back in, which gives the same finds as `--invent`.

### For the owner to decide
Each of these can give a wrong or missing find with no warning. All but the first are gaps that README.md or NOTES.md names.

1. **Output that goes through `tee` is searched as a book.** With a.txt holding the text of README.md's inn.txt, 100 million letters in b.txt, and an existing finds.txt, `ferret dormitory *.txt | tee finds.txt` ends with an extra find, `finds.txt:1:33: a.txt:1:20: … [[dirty room]] …`. The program can't see where a pipe leads, but rule 10 in NOTES.md says that its own output is never searched. Should that rule be narrowed to output that goes straight to a file?
2. **Lines that end with a carriage return alone run together.** The list `dormitory\rlisten\r` is taken as one answer, and gives `DORMITORYLISTEN: 0 phrases, 0 giveaways` with exit code 1. Such a book is all line 1, and `--unbroken` keeps `dirty\r\rRoom`. Should such a file be refused, or warned about?
3. **A piece of a word can be offered as a whole one.** `dormi-\ntory` gives `[tory]` for TROY, and ``don`t`` and `don´t` give `[don]` for NOD. A plain search's quote shows this, but a digest counts these along with any real finds of the phrase.
4. **A book in Windows-1252 can pass for UTF-8.** The bytes `a CAF\xc9\x85 he said` ("CAFÉ…") have no find for FACE without `--encoding`. One byte that isn't UTF-8, anywhere in the book, does bring the warning.
5. **HTML loses finds.** Neither `dirty&nbsp;room` nor `dirty <i>room</i>` is found for DORMITORY.
6. **A book that's overwritten during the search is read as a mix of the two.** After a longer book was copied over it, a search reported 784 of its 71,586 finds, and didn't count it as unreadable.

### Noticed
Latin letters from U+0530 up are slow. 84 million letters of Vietnamese take 6 seconds, where 100 million of English take 0.1.
