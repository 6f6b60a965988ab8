import ./search { Search }
import ./words

fn digest_of(answer: Answer, label: Str, book: Str) -> Digest {
  var search = Search.new(answer.packing, label), digest = Digest.new()
  search.add(book, found => digest.take_in(answer, found))
  search.finish(found => digest.take_in(answer, found))
  expect digest.listed_finds() + digest.giveaways == search.find_count
  digest
}

fn Digest.take_in(edit self, answer: Answer, found: Find) {
  var spelled = List<u8>()
  words.spell(found.passage, found.phrase, edit spelled)
  @count(answer, spelled, found)
}

// The books are called 1, 2 and so on.
fn written(typed: Str, books: [Str]) -> List<Text> {
  answer = Answer.new(typed)
  var digest = Digest.new(), output = List<u8>()
  for i, book in books { digest.add(digest_of(answer, "{i + 1}", book)) }
  digest.write(answer, bytes => output.extend(bytes))
  output.utf8_lossy().lines().map(line => copy line)
}

expect written("carthorse", [""]) == ["CARTHORSE: 0 phrases, 0 giveaways"]

test "finds are one phrase if they have the same words in the same order" {
  expect written("notice", ["It once, z ONCE;\nit z önce i’t z onceit z not ice"]) == [
    "NOTICE: 3 phrases, 1 giveaway",
    "  2 1:1:12: It once, z [ONCE; it] z önce i’t z onceit z not ice",
    "  1 1:1:1: [It once], z ONCE; it z önce i’t z onceit z",
    "  1 1:2:17: It once, z ONCE; it z önce i’t z [onceit] z not ice",
  ]
}

test "the commonest phrase in all the books comes first, and ties go by first find" {
  expect written("eat", ["eta", "Tea z eat", "ate z tea z eat", "ATE"]) == [
    "EAT: 3 phrases, 2 giveaways",
    "  2 2:1:1: [Tea] z eat",
    "  2 3:1:1: [ate] z tea z eat",
    "  1 1:1:1: [eta]",
  ]
}

test "two words are told from one even where their quotes are alike" {
  hidden = "\u{ad}".repeat(200)
  lines = written("eat", ["t{hidden}ea", "t{hidden} ea", "t ea"])
  expect lines.size == 3 and lines[1].trim_prefix("  2 2") == lines[2].trim_prefix("  1 1")
}

test "counts have commas" {
  lines = written("a b", ["ba z ".repeat(1001), "b a z ".repeat(2000)])
  expect lines[0] == "A B: 1 phrase, 2,000 giveaways" and lines[1].starts_with("  1,001 1:1:1: ")
}
