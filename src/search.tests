import random
import ./alphabet
import ./plain/search as plain
import ./prose

// Searches the book in reads of the given sizes, which repeat. After each read, the search has to
// have printed and counted just what the plain version has, whose finds are returned. A search for
// unbroken finds has to have printed just those that the plain version doesn't call broken.
fn finds_in_reads(book: [u8], answer: Str, sizes: [Int]) -> List<plain.Find> {
  packing = Packing.new(alphabet.letters_of(answer))
  var search = Search.new(packing, "book"), lines = List<Text>()
  var unbroken = Search.new(packing, "book", unbroken_only: true), unbroken_lines = List<Text>()
  var model = plain.Search.new(packing), finds = List<plain.Find>()
  var at = 0, turn = 0
  while at < book.size {
    end = min(at + sizes[turn % sizes.size], book.size)
    search.add(book[at..end], found => lines.push(line_of(found)))
    unbroken.add(book[at..end], found => unbroken_lines.push(line_of(found)))
    model.add(book[at..end], find => finds.push(find))
    expect (lines.size, search.letter_count) == (finds.size, model.letter_count())
    expect unbroken_lines.size == finds.count(find => not find.is_broken)
    (at, turn) = (end, turn + 1)
  }

  search.finish(found => lines.push(line_of(found)))
  unbroken.finish(found => unbroken_lines.push(line_of(found)))
  model.finish(find => finds.push(find))
  expect search.letter_count == model.letter_count()
  expect lines == finds.map(line_for)
  expect unbroken_lines == finds.filter(find => not find.is_broken).map(line_for)
  expect (unbroken.find_count, unbroken.letter_count) == (unbroken_lines.size, search.letter_count)
  finds
}

fn line_for(find: plain.Find) -> Text {
  "book:{place_of(find)}: {find.before}[{find.phrase}]{find.after}\n"
}

fn place_of(find: plain.Find) -> Text { "{find.place.line}:{find.place.column}" }

fn line_of(found: Find) -> Text {
  var line = List<u8>()
  found.describe(edit line)
  line.utf8() else panic("a line isn't UTF-8")
}

fn finds_in(book: [u8], answer: Str) -> List<plain.Find> {
  finds_in_reads(book, answer, [book.size])
}

fn shown(book: Str, answer: Str) -> Text {
  finds_in(book, answer).map(find => "{find.before}[{find.phrase}]{find.after}").join(" | ")
}

test shown {
  "A dirty\r\n  room, sir.", "dormitory" => "A [dirty room], sir."
  "Dirty room", "dormitory"              => "[Dirty room]"
  "dirty rooms", "dormitory"             => ""
  "undirty room", "dormitory"            => ""
  "dirty 2 room", "dormitory"            => ""
  "caf\u{fffd}", "caf"                   => ""
  "no on no", "noon"                     => "[no on] no | no [on no]"
  "I don't nod", "don"                   => "I don't [nod]"
  "a cafe\u{301}!", "face"               => "a [cafe\u{301}]!"
  "Æsop’s", "a pose"                     => ""
  "Æsop’s", "a pose's"                   => "[Æsop’s]"
  "", "a"                                => ""
}

test "the context is whole words, up to 24 letters on each side" {
  six = "zzzzzz"
  expect shown("b {six} {six} {six} {six} tea {six} {six} {six} {six}!” “b", "eat")
    == "{six} {six} {six} {six} [tea] {six} {six} {six} {six}!”"
  expect shown("{"z".repeat(25)} tea, {"z".repeat(25)}", "eat") == "[tea],"
}

test "a place counts lines and characters, even after a gap too long to quote" {
  book = "tea\r\n“é” ate{"\n-".repeat(1000)} eat {"z".repeat(30)}"
  expect finds_in_reads(book, "eat", [7]).map(find => place_of(find)) == ["1:1", "2:5", "1002:3"]
}

test "a cut at any byte changes nothing" {
  padding = "and so it went on, and on, and on, and on again. "
  book =
    "{padding}“Café’s\r\n{"—".repeat(30)}Æ,” {padding}sea faces; a safe ce".bytes + [0xe2, 0x80]
  whole = finds_in(book, "a safe ce")

  // The book ends in part of a character, which is read as Windows-1252's â and €.
  expect whole.map(find => find.phrase) == ["Café’s {"—".repeat(22)}…Æ", "safe ceâ"]
  for size in 1..book.size { expect finds_in_reads(book, "a safe ce", [size]) == whole }
}

fn unbroken_phrases(book: Str, answer: Str) -> Text {
  finds_in(book, answer).filter(find => not find.is_broken).map(find => find.phrase).join(" | ")
}

test unbroken_phrases {
  "no. on, no", "noon"                    => "on, no"
  "So.\n\nDirty room.\n\nSo", "dormitory" => "Dirty room"
  "a\nt\ne", "eat"                        => "a t e"
  "at\n\ne", "eat"                        => ""
  "t.æ tæ. æ;t", "eat"                    => "tæ"
}

test "it's the book that breaks a find and not the quote, wherever a long gap is cut" {
  filler = each("-", " ")
  (first, second, is_broken) = each(("", "\n", false), ("", "…", true), ("\n", "\n", true))
  gap = "{filler.repeat(140)}{first}{filler.repeat(140)}{second}{filler.repeat(140)}"
  book = "So. Dirty{gap}room. {"And on it went. ".repeat(4)}"
  for size in 1..book.size by 5 {
    expect finds_in_reads(book, "dormitory", [size]).map(find => find.is_broken) == [is_broken]
  }
}

// Generated books are made of these. There are few letters, so finds and overflows are common.
table Token   | text: Str                        | spelled: Str {
  a           | "a"                              | "a"
  capital_a   | "A"                              | "a"
  b           | "b"                              | "b"
  e           | "e"                              | "e"
  accented    | "É"                              | "e"
  ligature    | "æ"                              | "ae"
  digit       | "7"                              | "7"
  space       | " "                              | " "
  comma       | ", "                             | " "
  stop        | "."                              | " "
  ellipsis    | "… "                             | " "
  newline     | "\n"                             | " "
  paragraph   | "\r\n\r\n"                       | " "
  dash        | "—"                              | " "
  rule        | "******************************" | " "
  apostrophe  | "'"                              | "'"
  curly       | "’"                              | "'"
  opening     | "‘"                              | "'"
  grave       | "`"                              | "'"
  acute       | "´"                              | "'"
  soft_hyphen | "\u{ad}"                         | ""
}

table Answer | text: Str {
  one        | "a"
  two        | "ab"
  double     | "aae"
  three      | "abe"
  long       | "aabee"
}

data Run { line: Int, column: Int, letters: Text }

// The plain version. It lists the words, and sorts the letters of every run of them.
fn plain_finds(tokens: [Token], answer: Str) -> List<Run> {
  var words = List<Run>(), recent = "", line = 1, column = 1
  for token in tokens {
    if token.spelled is not "" | " " | "'" {
      joins = recent.ends_with("x") or recent.ends_with("x'")
      if not joins { words.push(Run { line, column, letters: "" }) }
      words[words.size - 1].letters.add(token.spelled)
      recent.add("x")
    } else {
      recent.add(token.spelled)
    }

    for char in token.text.chars {
      (line, column) = if char == '\n' { (line + 1, 1) } else { (line, column + 1) }
    }
  }

  var finds = List<Run>()
  for first in 0..words.size {
    for last in first..min(first + answer.size, words.size) {
      letters = words[first..last + 1].map(word => word.letters).join("")
      if letters.bytes.sorted() == answer.bytes.sorted() {
        finds.push(Run { ..words[first], letters })
      }
    }
  }

  finds
}

fn run_of(find: plain.Find) -> Run {
  letters = alphabet.letters_of(find.phrase).map(letter => "{Char(letter + 'a')}").join("")
  Run { line: find.place.line, column: find.place.column, letters }
}

test "the finds are those that sorting gives, wherever the reads fall" (
  seed: u32,
  answer: Answer,
  read_size: u8,
) {
  var rng = random.new(seed)
  tokens = List.filled_by(rng.below(600), _ => Token.all[rng.below(Token.all.size)])
  book = tokens.map(token => token.text).join("")

  finds = finds_in_reads(book, answer.text, [Int(read_size) + 1, 1, 0, rng.below(40)])
  expect finds.map(run_of) == plain_finds(tokens, answer.text)
  expect finds == finds_in(book, answer.text)
}

test "where the reads fall doesn't matter for damaged text either" (book: List<u8>, read_size: u8) {
  salted = book.flat_map(byte => if byte % 8 == 0 { copy " a ".bytes } else { [byte] })
  expect finds_in_reads(salted, "a", [Int(read_size) % 5 + 1]) == finds_in(salted, "a")
}

test "made-up prose gives the plain version's finds" {
  var book = List<u8>()
  prose.invent(30_000, 1, batch => book.extend(batch))
  for answer in ["a", "listen", "and the"] {
    expect not finds_in_reads(book, answer, [20_000, 3000]).is_empty()
  }
}

// Each of these is treated in some way of its own, and the last few aren't UTF-8.
const oddities: List<List<u8>> = "'’ʼ‘`´“—….?\t\r\n\u{7f}\u{a0}\u{ad}\u{301}\u{2003}\u{200b}\u{2028}\u{202e}\u{10ff80}×éæﬃя7𐐀".char_list()
    .map(char => copy "{char}".bytes)
  + [
    [0x80],
    [0x85],
    [0x91],
    [0x92],
    [0x9c],
    [0xa0],
    [0xad],
    [0xb4],
    [0xd7],
    [0xe6],
    [0xe9],
    [0xe2, 0x80],
  ]

test "odd characters, alone and in long runs, give the plain version's finds" (
  seed: u32,
  answer: Answer,
) {
  var rng = random.new(seed), book = List<u8>()
  rarity = [2, 8, 40][rng.below(3)]
  for _ in 0..rng.below(300) {
    book.extend(["a", "b", "e", "A", "ab", "zzz", " ", " ", " ", ", ", "\r\n"][rng.below(11)])
    while rng.below(rarity) == 0 {
      book.extend(oddities[rng.below(oddities.size)].repeat([1, 1, 1, 2, 23, 70][rng.below(6)]))
    }
  }

  _ = finds_in_reads(book, answer.text, [rng.below(900) + 1, rng.below(200), rng.below(9)])
}

test "a long gap that shows nothing still keeps two Windows-1252 letters apart" {
  book = [u8(0xc3)].list() + "\u{202e}".repeat(100).bytes + [0x9c]
  expect finds_in_reads(book, "aoe", [200]).map(find => find.phrase) == ["Ãœ"]
}

// Returns what a search prints for the book, if it reads that into its own buffer.
fn printed_by(edit search: Search, book: [u8]) -> Text {
  var printed = "", at = 0
  while at < book.size {
    search.read_from(
      (edit room) => {
        size = min(room.size, book.size - at)
        room[..size].copy_from(book[at..at + size])
        at += size
        size
      },
      found => printed.add(line_of(found)),
    )
  }

  search.finish(found => printed.add(line_of(found)))
  printed
}

test "a search that's used again remembers nothing of its last book" {
  packing = Packing.new(alphabet.letters_of("eat"))
  var search = Search.new(packing, "first")
  _ = printed_by(edit search, "tea\n{"x\n".repeat(40_000)}{"-".repeat(200)} at".bytes + [0xc3])
  search.restart("second")
  expect printed_by(edit search, "e, ate") == "second:1:4: e, [ate]\n"
  expect (search.find_count, search.letter_count) == (1, 4)
}

test "a search that's used again still leaves out broken finds, and only those" {
  var search = Search.new(Packing.new(alphabet.letters_of("eat")), "first", unbroken_only: true)
  _ = printed_by(edit search, "t.{"-".repeat(200)}")
  search.restart("second")
  expect printed_by(edit search, "e, at. E") == "second:1:1: [e, at]. E\n"
}

test "a phrase may have fewer bytes than letters, if its ligatures are in Windows-1252" {
  for count in 1..20 {
    book = concat(["xyz ", [u8(0xe6)].repeat(count), " xyz"])
    expect finds_in(book, "ae".repeat(count)).map(find => find.phrase) == ["æ".repeat(count)]
  }
}

test "a book mixes encodings or it doesn't, wherever the reads fall" {
  // A long gap is squeezed, which turns its stray bytes into characters of UTF-8.
  strays = concat(["a ", [u8(0x85)].repeat(140), " a"])
  cases: List<(List<u8>, Bool)> = [
    (concat([strays, "’"]), true),
    (strays, false),
    (concat(["é", strays]), true),
    (concat(["é ’ \u{fffd} 𐐀"]), false),
    (concat(["𐐀 ", [0xe2, 0x80]]), true),
    (concat(["a ", [0xe2, 0x80]]), false),
  ]

  var search = Search.new(Packing.new(alphabet.letters_of("eat")), "")
  for size in [1, 2, 3, 7, 135, 200] {
    for (book, is_mixed) in cases {
      search.restart("book")
      for piece in book.chunks(size) {
        search.add(piece, _ => {})
      }

      search.finish(_ => {})
      expect search.mixes_encodings() == is_mixed
    }
  }
}
