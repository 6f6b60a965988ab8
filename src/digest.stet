// One answer's finds, counted by phrase.

import ./answer { Answer }
import ./find { Find }

// The phrases go by their words, in the order of their first finds. A giveaway's words aren't kept,
// since a long book could give an answer away in any number of ways.
pub type Digest { phrases: Map<List<u8>, Phrase> = Map(), giveaways: Int = 0 }

type Phrase { finds: Int, first_line: List<u8> }

pub fn Digest.new() -> Digest { Digest {} }

// Counts a find that has these words.
pub fn Digest.count(edit self, answer: Answer, words: [u8], found: Find) {
  if edit @phrases.get(words) is some(phrase) {
    phrase.finds += 1
  } else if answer.is_given_away_by(words) {
    @giveaways += 1
  } else {
    var first_line = List<u8>()
    found.describe(edit first_line)
    @phrases[copy words] = Phrase { finds: 1, first_line }
  }
}

// Takes in the digest of a later book.
pub fn Digest.add(edit self, later: Digest) {
  @giveaways += later.giveaways
  for words, phrase in later.phrases {
    if edit @phrases.get(words) is some(earlier) {
      earlier.finds += phrase.finds
    } else {
      @phrases[words] = phrase
    }
  }
}

// How many finds aren't giveaways.
pub fn Digest.listed_finds(self) -> Int { @phrases.map((_, phrase) => phrase.finds).sum() }

pub fn Digest.write<E>(self, answer: Answer, print: fn([u8]) fails E) {
  phrases = @phrases.size.with_noun("phrase", "phrases")
  print(answer.words)
  print(": {phrases}, {@giveaways.with_noun("giveaway", "giveaways")}\n")

  // The sort is stable, so ties go by first find.
  for phrase in @phrases.values().sorted_by(each => -each.finds) {
    print("  {phrase.finds.with_commas()} ")
    print(phrase.first_line)
  }
}
