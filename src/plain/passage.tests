// The part of a book that the search has in hand: its letters in a row, where its words start, and
// enough of its text to quote from and to tell places by.

import ../alphabet
import ../packing { Letter }
import ../place { Place }
import ./places

// The most characters that are quoted from one letter up to the next. Nothing else limits a gap,
// so this is what keeps the memory steady.
const max_piece_chars = 24

// The three lists have an item for each letter.
pub type Passage {
  pub readonly letters: List<Letter> = [],
  starts_word: List<Bool> = [],
  offsets: List<u32> = [],  // Where in `text` the letter's character starts.
  text: Text = "",
  ending: Ending = Ending {},

  // The text of letters that were kept from earlier reads has been tidied, so it can't be counted.
  // They have their places here, and the text after them is just as the book has it.
  kept_places: List<Place> = [],
  untidied: Checkpoint = Checkpoint {},
  last_asked: Checkpoint = Checkpoint {},
}

// An offset in the text, and its place in the book.
type Checkpoint { offset: Size = 0, place: Place = Place {} }

// What the text so far ends with. A letter that comes next starts a word unless `is_in_word`.
type Ending { is_letter: Bool = false, is_in_word: Bool = false }

// A character's role, in a form that can be applied without a branch.
type Step { letter: Letter = 0, is_letter: Bool = false, is_apostrophe: Bool = false }

const ascii_steps: List<Step> = List.filled_by(0x80, code => match alphabet.role(Char(u8(code))) {
  :letter(letter) => Step { letter, is_letter: true }
  :apostrophe => Step { is_apostrophe: true }
  :space | :punctuation => Step {}
  :ligature(_) | :invisible => panic("ASCII has neither")
})

pub fn Passage.new() -> Passage { Passage {} }

pub fn Passage.add(edit self, text: Str) {
  var at: Size = @text.size
  @text.add(text)

  // No character spells more letters than it has bytes.
  var count: Size = @letters.size, ending = @ending
  @letters.grow_by(text.size, 0)
  @starts_word.grow_by(text.size, false)
  @offsets.grow_by(text.size, 0)

  while at < @text.size {
    if @text[at] < 0x80 {
      at = @add_ascii(at, edit count, edit ending)
      continue
    }

    offset = u32(at)
    (char, size) = @text.bytes.decode_char(at) else panic("a Str is valid UTF-8")
    at += size
    match alphabet.role(char) {
      :letter(letter) => @apply(Step { letter, is_letter: true }, offset, edit count, edit ending)
      :ligature(letters) => for letter in letters {
        @apply(Step { letter, is_letter: true }, offset, edit count, edit ending)
      }
      :apostrophe => @apply(Step { is_apostrophe: true }, offset, edit count, edit ending)
      :space | :punctuation => ending = Ending {}
      :invisible => {}
    }
  }

  @letters.truncate(count)
  @starts_word.truncate(count)
  @offsets.truncate(count)
  @ending = ending
}

// Takes the run of ASCII that starts at this offset, and returns where it ends.
fn Passage.add_ascii(edit self, from: Size, edit count: Size, edit ending: Ending) -> Size {
  require @starts_word.size == @letters.size, @offsets.size == @letters.size
  require @text.size <= u32.max_value(), count + (@text.size - from) <= @letters.size

  var new_count = count, new_ending = ending, at = from
  while at < @text.size and @text[at] < 0x80 {
    @apply(ascii_steps[@text[at]], u32(at), edit new_count, edit new_ending)
    at += 1
  }

  (count, ending) = (new_count, new_ending)
  at
}

// Word lengths are too irregular for a branch to predict, so every character is stored as if it
// were a letter, and the next one overwrites it if it wasn't.
inline fn Passage.apply(edit self, step: Step, offset: u32, edit count: Size, edit ending: Ending) {
  @letters[count] = step.letter
  @starts_word[count] = not ending.is_in_word
  @offsets[count] = offset
  count += Int(step.is_letter)
  ending = Ending {
    is_letter: step.is_letter,
    is_in_word: step.is_letter | (step.is_apostrophe & ending.is_letter),
  }
}

// Whether a word starts or ends just before this letter. The passage's end counts as one, which is
// only right if the book ends there too.
pub fn Passage.is_boundary(self, at: Size) -> Bool { at == @letters.size or @starts_word[at] }

// Counts on from the letter that was last asked about, so it's quickest to ask in the book's order.
pub fn Passage.place(edit self, at: Size) -> Place {
  if at < @kept_places.size { @kept_places[at] } else { @place_of_offset(@offsets[at]) }
}

fn Passage.place_of_offset(edit self, offset: Size) -> Place {
  from = if @last_asked.offset <= offset { @last_asked } else { @untidied }
  @last_asked = Checkpoint { offset, place: places.after(from.place, @text[from.offset..offset]) }
  @last_asked.place
}

// Forgets the letters before `first`, so that it becomes letter 0.
pub fn Passage.keep_from(edit self, first: Size) {
  var text = "", offsets = List<u32>(), kept_places = List<Place>()
  for at in first..@letters.size {
    kept_places.push(@place(at))
    offsets.push(u32(text.size))
    add_tidied(@piece(at), edit text)
  }

  @untidied = Checkpoint { offset: text.size, place: @place_of_offset(@text.size) }
  @last_asked = @untidied
  @kept_places = kept_places

  // These are refilled and not replaced, to keep their room for the next read.
  @text.clear()
  @text.add(text)
  @offsets.clear()
  @offsets.extend(offsets)
  @letters.remove_range(0, first)
  @starts_word.remove_range(0, first)
}

// Returns the letters `from..to` as the book has them, each with the gap after it, on one line.
pub fn Passage.quote(self, from: Size, to: Size) -> Text {
  var quoted = ""
  for at in from..to { add_tidied(@piece(at), edit quoted) }
  quoted
}

// The text from a letter up to the next. A ligature is in the piece of its last letter.
fn Passage.piece(self, at: Size) -> Str {
  end = if at + 1 < @offsets.size { Int(@offsets[at + 1]) } else { @text.size }
  @text[@offsets[at]..end]
}

// Makes a piece short and safe to print. A piece that's tidied, added to and tidied again comes out
// as if it were tidied once, so a quote doesn't depend on where the reads fell.
fn add_tidied(piece: Str, edit out: Text) {
  var shown = 0, follows_space = false
  for char in piece.chars {
    is_space = alphabet.role(char) is :space
    is_left_out = if is_space { follows_space } else { char.is_unsafe_to_print() }
    if is_left_out { continue }
    if shown == max_piece_chars {
      out.add("…")
      return
    }

    out.push_char(if is_space { ' ' } else { char })
    shown += 1
    follows_space = is_space
  }
}

fn passage_of(text: Str) -> Passage {
  var passage = Passage.new()
  passage.add(text)
  passage
}

fn words_of(text: Str) -> Text {
  passage = passage_of(text)
  var words = ""
  for at, letter in passage.letters {
    if at > 0 and passage.is_boundary(at) { words.push(' ') }
    words.push_char(if letter == packing.foreign { '?' } else { Char(letter + 'a') })
  }

  words
}

test words_of {
  "“Dirty--room,”\r\nshe said"        => "dirty room she said"
  "don't don’t 'tis dogs' tails a''b" => "dont dont tis dogs tails a b"
  "ill-lit_hall"                      => "ill lit hall"
  "the 4th Æsop"                      => "the ?th aesop"
  "cafe\u{301}s co\u{ad}op"           => "cafes coop"
  " ... "                             => ""
}

fn quoted(text: Str) -> Text {
  passage = passage_of(text)
  passage.quote(0, passage.letters.size)
}

test quoted {
  "Æsop,\r\n\t “hi”"    => "Æsop, “hi”"
  "a\u{1b}[2J\u{202e}b" => "a [2Jb"
}

test "a long gap is cut short" {
  dashes = "-".repeat(23)
  expect quoted("a{dashes}b") == "a{dashes}b"
  expect quoted("a{dashes}-b") == "a{dashes}…b"
}

test "a passage forgets its start, and stays small however long a gap grows" {
  var passage = passage_of("one two")
  passage.keep_from(3)
  for _ in 0..100 {
    passage.add("* \n".repeat(100))
    passage.keep_from(0)
    expect passage.text.size < 40
  }

  passage.add("x")
  expect passage.quote(0, 4) == "two* * * * * * * * * * * *…x"
  expect passage.is_boundary(0) and not passage.is_boundary(2) and passage.is_boundary(3)
}
