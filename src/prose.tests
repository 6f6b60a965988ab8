fn invented(letters: Int, seed: Int) -> Text {
  var bytes = List<u8>()
  invent(letters, seed, batch => bytes.extend(batch))
  bytes.into_text() else panic("the prose isn't UTF-8")
}

test "the prose stops at the paragraph that brings it to enough letters" (wanted: u8, seed: Int) {
  letters = 10 * Int(wanted) + 1
  paragraphs =
    invented(letters, seed).split_text("\n\n").map(text => alphabet.letters_of(text).size)
  expect paragraphs.sum() >= letters
  expect paragraphs[..paragraphs.size - 1].sum() < letters
}

test "a seed repeats its prose, and more of it only adds to the end" {
  expect invented(0, 1) == ""
  expect invented(100_000, 1).starts_with(invented(60_000, 1))
  expect invented(500, 1) != invented(500, 2)
}

test "the prose is set out like a book" {
  text = invented(100_000, 1)
  expect text.lines().all(line => line.size <= max_line_bytes and line == line.trim())
  for stray in ["<", ">", "^", "|", "  ", " ,", " .", "\n\n\n"] { expect not text.contains(stray) }
  for paragraph in text.split_text("\n\n") { expect paragraph.trim_prefix("“")[0] is 'A'..='Z' }
}
