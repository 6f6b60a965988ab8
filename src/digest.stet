// One answer's finds, counted by phrase.

import ./answer { Answer }
import ./find { Find }

// The phrases go by their words, in the order of their first finds. A giveaway's words aren't kept,
// since a long book could give an answer away in any number of ways.
pub type Digest { phrases: Map<List<u8>, Phrase> = Map(), giveaways: Int = 0 }

type Phrase { finds: Int, first_line: List<u8> }

spec fn Digest.finds_of(self, words: [u8]) -> Int { @phrases.get(words)?.finds else 0 }

spec fn Digest.all_finds(self) -> Int { @phrases.values().sum(each => each.finds) + @giveaways }

spec fn Digest.lists_no_giveaway(self, answer: Answer) -> Bool {
  every words, _ in @phrases { not answer.is_given_away_by(words) }
}

// Whether the earlier digest's phrases still come first, with the same first finds.
spec fn Digest.keeps_firsts(self, earlier: Digest) -> Bool {
  earlier.phrases.keys().is_prefix_of(@phrases.keys()) and every words, phrase in earlier.phrases {
    @phrases.get(words)?.first_line == phrase.first_line
  }
}

pub fn Digest.new() -> Digest { Digest {} }

// Counts a find that has these words.
pub fn Digest.count(edit self, answer: Answer, words: [u8], found: Find) {
  // It's counted once, and in the right place.
  claim @all_finds() == (old self).all_finds() + 1
  claim if (old self).lists_no_giveaway(answer) {
    @lists_no_giveaway(answer)
      and @giveaways == old @giveaways + if answer.is_given_away_by(words) { 1 } else { 0 }
  }

  claim every other: List<u8> {
    other == words or @finds_of(other) == (old self).finds_of(other)
  }

  claim @keeps_firsts(old self)

  // A find that repeats a phrase or gives the answer away adds nothing to be stored.
  claim if (old @phrases).has(words) or answer.is_given_away_by(words) {
    @phrases.size == old @phrases.size
  }

  if edit @phrases.get(words) is some(phrase) {
    phrase.finds += 1
  } else if answer.is_given_away_by(words) {
    @giveaways += 1
  } else {
    var first_line = List<u8>()
    found.describe(edit first_line)
    @phrases[copy words] = Phrase { finds: 1, first_line }
  }
}

// Takes in the digest of a later book.
pub fn Digest.add(edit self, later: Digest) {
  claim @giveaways == old @giveaways + later.giveaways
  claim every words: List<u8> {
    @finds_of(words) == (old self).finds_of(words) + later.finds_of(words)
  }

  claim every words: List<u8> {
    @phrases.has(words) == ((old @phrases).has(words) or later.phrases.has(words))
  }

  claim @keeps_firsts(old self)

  @giveaways += later.giveaways
  for words, phrase in later.phrases {
    if edit @phrases.get(words) is some(earlier) {
      earlier.finds += phrase.finds
    } else {
      @phrases[words] = phrase
    }
  }
}

// How many finds aren't giveaways.
pub fn Digest.listed_finds(self) -> Int { @phrases.map((_, phrase) => phrase.finds).sum() }

pub fn Digest.write<E>(self, answer: Answer, print: fn([u8]) fails E) {
  phrases = @phrases.size.with_noun("phrase", "phrases")
  print(answer.words)
  print(": {phrases}, {@giveaways.with_noun("giveaway", "giveaways")}\n")

  // The sort is stable, so ties go by first find.
  for phrase in @phrases.values().sorted_by(each => -each.finds) {
    print("  {phrase.finds.with_commas()} ")
    print(phrase.first_line)
  }
}
