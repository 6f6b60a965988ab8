# Notes

## Open questions
- **What is a whole word?** SPEC.md doesn't say. Here an apostrophe between two letters doesn't split a word, so "don't" never offers "don" or "t". A hyphen does split one, so "ill-lit" offers "ill", "lit" and both.
- **Are digits ignored?** SPEC.md ignores only case, spaces and punctuation. So here a digit is part of a word, and spoils any phrase that has it: "dirty 2 room" isn't a find. The same goes for a letter of another alphabet.
- **Is the answer itself a find?** Sorting its letters says so, so "listen" in a book is a find for LISTEN.

## Rules that must always hold
1. Every find is a run of whole words with exactly the answer's letters.
2. No such run is missed or printed twice, even if it crosses a line break or falls between two reads.
3. A count that overflows into its neighbour never creates or hides a find.
4. An answer that the packing can't hold is refused, and never searched for in part.
5. A find's place is where its first letter really is.
6. Memory stays small and steady, however long the book, or a line, a word or a gap in it.
7. A book that couldn't be read is never passed off as a book with no finds.
