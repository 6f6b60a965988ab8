fn letters_of(text: Str) -> List<Letter> {
  text.bytes.map(byte => if byte is 'a'..='z' { byte - 'a' } else { foreign })
}

fn starts_in(text: Str, answer: Str) -> List<Size> {
  Packing.new(letters_of(answer)).anagram_starts(letters_of(text))
}

fn starts_by_sorting(letters: [Letter], answer: [Letter]) -> List<Size> {
  var starts = List<Size>()
  for at in 0..=letters.size - answer.size {
    if letters[at..at + answer.size].sorted() == answer.sorted() { starts.push(at) }
  }

  starts
}

const alphabet = "abcdefghijklmnopqrstuvwxyz"

// Its fields take exactly 64 bits, so a second Z or two can carry out of the top.
const widest = alphabet.repeat(2) + "abcdefghijkl".repeat(2)

test "the layout for BANANA, worked by hand" {
  packing = Packing.new(letters_of("banana"))
  expect packing.pack(packing.answer) == 0b10_1_11
}

test starts_in {
  "silentlisten", "tinsel" => [0, 3, 6]
  "aaaa", "aa"             => [0, 1, 2]
  "a1b", "ab"              => []
  "a", "ab"                => []
  "", "a"                  => []
}

test "an overflow doesn't create a match" {
  packing = Packing.new(letters_of("ab"))
  expect packing.pack(letters_of("aaa")) == packing.pack(packing.answer)
  expect starts_in("aaaaaa", "ab") == []
}

test "an overflow doesn't hide a later match, even if it carried out of the top bit" {
  expect starts_in("aaaaaab", "ab") == [5]
  expect starts_in("z".repeat(200) + "-" + widest, widest) == [201]
}

test "every short row of three neighbouring letters and a stranger matches sorting" {
  for answer in ["a", "ab", "aab", "abb", "abc", "aabc", "abbc", "aaab", "bbbbc"] {
    for code in 0..1024 {
      row: List<Letter> = List.filled_by(5, i => u8((code >> (2 * i)) & 3))
      expected = starts_by_sorting(row, letters_of(answer))
      expect Packing.new(letters_of(answer)).anagram_starts(row) == expected
    }
  }
}

test "any piece of a row is found where sorting finds it" (row: List<Letter>, from: u8, size: u8) {
  piece = row.last_items(from).first_items(Int(size) % 77 + 1).filter(each => each != foreign)
  answer = if piece.is_empty() { letters_of("e") } else { piece.reversed() }
  expect Packing.new(answer).anagram_starts(row) == starts_by_sorting(row, answer)
}

test "an answer that can't be packed is refused" {
  expect Packing.new([]) fails :no_letters
  expect Packing.new(letters_of("catch22")) fails :foreign_letter
  expect Packing.new(letters_of(widest)) succeeds
  expect Packing.new(letters_of(widest + "mm")) fails :too_wide(65)
  expect Packing.new(letters_of(alphabet.repeat(8))) fails :too_wide(104)
}
