// When a text can be cut or joined without changing how it reads.

part of reading

// Whether no character lies across this offset, and none will, whatever bytes are added at the end.
pub spec fn is_firm(bytes: [u8], at: Int) -> Bool {
  opaque

  claim if result { 0 <= at <= bytes.size }

  0 <= at <= bytes.size
    and most_size(bytes, at - 1) <= 1
    and most_size(bytes, at - 2) <= 2
    and most_size(bytes, at - 3) <= 3
}

// The most that `char_size` can come to, as bytes are added at the end.
spec fn most_size(bytes: [u8], at: Int) -> Int {
  if at < 0 or at >= bytes.size { return 1 }
  lead = bytes[at]
  second_fits = at + 1 >= bytes.size
    or is_continuation_byte(bytes, at + 1)
      and (lead != 224 or bytes[at + 1] >= 160)
      and (lead != 240 or bytes[at + 1] >= 144)
      and (lead != 237 or bytes[at + 1] < 160)
      and (lead != 244 or bytes[at + 1] < 144)
  third_fits = lead < 224 or at + 2 >= bytes.size or is_continuation_byte(bytes, at + 2)
  fourth_fits = lead < 240 or at + 3 >= bytes.size or is_continuation_byte(bytes, at + 3)
  if 194 <= lead <= 244 and second_fits and third_fits and fourth_fits {
    utf8_width(lead)
  } else {
    1
  }
}

pub proof fn firm_is_between(bytes: [u8], at: Int) {
  require is_firm(bytes, at)
  claim is_between_chars(bytes, at)
}

// What comes before a firm offset has no bearing on those after it.
pub proof fn firm_after(front: [u8], rest: [u8], at: Int) {
  require is_firm(front + rest, front.size), 0 <= at
  claim is_firm(front + rest, front.size + at) == is_firm(rest, at)
}

// No character runs into a whole one, or on from it.
pub proof fn whole_char_is_firm(front: [u8], char: Char, rest: [u8]) {
  spec bytes = utf8_of(Int(char))
  claim is_firm(front + bytes + rest, front.size)
  claim is_firm(front + bytes + rest, front.size + bytes.size)
}

proof fn encodes(char: Char) {
  spec bytes = utf8_of(Int(char))
  claim 1 <= bytes.size <= 4, utf8_whole(bytes, 0), utf8_width(bytes[0]) == bytes.size
  claim utf8_point(bytes, 0) == Int(char)
}

// Whether the text reads just as the part does, from this offset on.
pub spec fn reads_like(text: [u8], from: Int, part: [u8]) -> Bool {
  0 <= from <= text.size - part.size and every at in from..from + part.size {
    char_start(text, at) == from + char_start(part, at - from)
      and char_starting(text, at) == char_starting(part, at - from)
      and is_letter(text, at) == is_letter(part, at - from)
  }
}

pub proof fn part_reads_alike(text: [u8], from: Int, to: Int) {
  require is_between_chars(text, from), is_between_chars(text, to), from <= to

  spec part = text[from..to]
  claim reads_like(text, from, part), chars_of(part) == chars_of(text)[from..to]

  prove every at in from..to { char_size(text, at) == char_size(part, at - from) }
}

pub proof fn joined_reads_alike(front: [u8], rest: [u8]) {
  require is_between_chars(front + rest, front.size)
  claim reads_like(front + rest, 0, front), reads_like(front + rest, front.size, rest)
  claim chars_of(front + rest) == chars_of(front) + chars_of(rest)

  spec text = front + rest
  text_ends_between_chars(text)
  part_reads_alike(text, 0, front.size)
}

// Where the bytes are firm between `front` and `rest`, they're so with only the start of the rest.
pub proof fn cut_is_between(front: [u8], rest: [u8], size: Int) {
  require is_firm(front + rest, front.size), 0 <= size <= rest.size
  claim is_between_chars(front + rest[..size], front.size)
}

pub proof fn reads_both(reading: Reading, front: [Char?], rest: [Char?]) {
  decreases rest.size
  claim reading.after(front + rest) == reading.after(front).after(rest)

  if rest.size > 0 { reads_both(reading, front, rest[..rest.size - 1]) }
}

pub proof fn reads_joined(front: [u8], rest: [u8]) {
  require is_between_chars(front + rest, front.size)
  claim reading_of(front + rest) == reading_of(front).after(chars_of(rest))

  joined_reads_alike(front, rest)
}

pub proof fn letters_stay(reading: Reading, chars: [Char?]) {
  decreases chars.size
  claim reading.letters.is_prefix_of(reading.after(chars).letters)

  if chars.size > 0 { letters_stay(reading, chars[..chars.size - 1]) }
}

pub proof fn reads_one_more(reading: Reading, text: [u8], at: Int) {
  require 0 <= at < text.size
  claim reading.after(chars_of(text)[..at + 1])
    == reading.after(chars_of(text)[..at]).step(char_starting(text, at))
}

// A gap has no letters, and this is what it leaves of the joint after the letter before it.
pub spec fn is_gap(text: [u8]) -> Bool {
  every at in 0..text.size { not is_letter(text, at) }
}

pub spec fn joint_in_gap(gap: [u8], end: Int) -> Joint {
  opaque
  if end <= 0 { return :letter }
  before = joint_in_gap(gap, end - 1)
  if char_starting(gap, end - 1) is some(char) { before.after(char) } else { before }
}

pub proof fn reads_gap(reading: Reading, gap: [u8], end: Int) {
  require is_gap(gap), reading.joint is :letter, 0 <= end <= gap.size
  decreases end
  claim reading.after(chars_of(gap)[..end]).letters == reading.letters
  claim reading.after(chars_of(gap)[..end]).joint == joint_in_gap(gap, end)

  if end > 0 { reads_gap(reading, gap, end - 1) }
}

// Nothing in a gap can join two words once they're parted, and a character's later bytes do
// nothing.
pub proof fn joint_stays(gap: [u8], start: Int, end: Int) {
  require is_gap(gap), 0 <= start <= end <= gap.size
  require joint_in_gap(gap, start) is :nothing
    or every at in start..end { char_start(gap, at) != at }
  decreases end - start
  claim joint_in_gap(gap, end) == joint_in_gap(gap, start)

  if start < end { joint_stays(gap, start, end - 1) }
}

pub proof fn joint_after_char(gap: [u8], at: Int) {
  require is_gap(gap), is_between_chars(gap, at), at < gap.size

  spec end = at + char_size(gap, at)
  claim is_between_chars(gap, end), spelling(char_from(gap, at)).size == 0
  claim joint_in_gap(gap, end) == joint_in_gap(gap, at).after(char_from(gap, at))

  whole_char(gap, at)
  unfold joint_in_gap(gap, at + 1)
}

proof fn same_joints(gap: [u8], front: [u8], end: Int) {
  require reads_like(gap, 0, front), 0 <= end <= front.size
  decreases end
  claim joint_in_gap(gap, end) == joint_in_gap(front, end)

  if end > 0 { same_joints(gap, front, end - 1) }
}

pub proof fn gap_grows(gap: [u8], char: Char) {
  require is_gap(gap), spelling(char).size == 0

  spec longer = gap + utf8_of(Int(char))
  claim is_gap(longer), joint_in_gap(longer, longer.size) == joint_in_gap(gap, gap.size).after(char)

  spec bytes = utf8_of(Int(char))
  whole_char_is_firm(gap, char, [])
  prove gap + bytes + [] == longer
  firm_is_between(longer, gap.size)
  joined_reads_alike(gap, bytes)
  encodes(char)
  prove char_size(bytes, 0) == bytes.size and char_start(bytes, 0) == 0
  prove bytes[0..bytes.size] == bytes
  prove char_from(bytes, 0) == char
  whole_char(bytes, 0)
  prove is_gap(longer)
  same_joints(longer, gap, gap.size)
  prove char_starting(longer, gap.size) == char
  whole_char(longer, gap.size)
  prove every at in gap.size + 1..longer.size { char_start(longer, at) != at }
  unfold joint_in_gap(longer, gap.size + 1)
  joint_stays(longer, gap.size + 1, longer.size)
}

// Whether it's not empty, and no character can run into it or on from it.
pub spec fn is_sealed(bytes: [u8]) -> Bool {
  opaque
  bytes.size > 0 and not is_continuation_byte(bytes, 0) and is_firm(bytes, bytes.size)
}

pub proof fn sealed_is_firm(front: [u8], sealed: [u8], rest: [u8]) {
  require is_sealed(sealed)
  claim is_firm(front + (sealed + rest), front.size), is_firm(sealed + rest, sealed.size)
  claim sealed.size > 0
}
