// Why the survey is right. The vectors take a first look at each byte, which is right unless the
// byte is odd, and the odd characters are then settled from left to right.

part of survey

spec type Look = letter | flag(u8) | line_feed | typographic | rest_of_typographic | odd

// What the vectors make of the byte at any offset, as if the text had zeros all around it.
spec fn first_look(text: [u8], interest: Interest, look: Look, at: Int) -> Bool {
  byte = byte_at(text, at)
  match look {
    :letter => is_ascii_letter(byte)
    :flag(flag) => interest.flags[byte & 31] & flag != 0
    :line_feed => byte == '\n'
    :typographic => is_typographic(text, at)
    :rest_of_typographic => is_typographic(text, at - 1) or is_typographic(text, at - 2)
    :odd => is_odd(text, at)
  }
}

spec fn byte_at(text: [u8], at: Int) -> u8 {
  if 0 <= at < text.size { text[at] } else { 0 }
}

spec fn is_typographic(text: [u8], at: Int) -> Bool {
  byte_at(text, at) == 0xe2
    and byte_at(text, at + 1) == 0x80
    and 0x90 <= byte_at(text, at + 2) < 0xa8
}

spec fn is_odd(text: [u8], at: Int) -> Bool {
  byte_at(text, at) >= 0x80
    and not (is_typographic(text, at)
      or is_typographic(text, at - 1)
      or is_typographic(text, at - 2))
}

// Whether the word has that look's bits for this block.
spec fn shows(word: u64, text: [u8], interest: Interest, look: Look, block: Int) -> Bool {
  opaque
  every k in 0..64 {
    has_bit(word, k) == first_look(text, interest, look, 64 * block + k)
  }
}

// Whether `part` starts with `count` of the text's blocks from `first` on, and the bytes after
// them.
spec fn is_part_of(part: [u8], count: Int, text: [u8], first: Int) -> Bool {
  part.size >= 64 * count + lookahead
    and every i in 0..64 * count + lookahead { part[i] == byte_at(text, 64 * first + i) }
}

spec fn Survey.has_blocks(self, blocks: Int) -> Bool {
  @letters.has_blocks(blocks)
    and @unwanted.has_blocks(blocks)
    and @rare.0.has_blocks(blocks)
    and @rare.1.has_blocks(blocks)
    and @rare.2.has_blocks(blocks)
    and @line_feeds.has_blocks(blocks)
    and @trailing.has_blocks(blocks)
    and @odd.has_blocks(blocks)
}

spec fn Survey.is_classified(self, text: [u8], interest: Interest, blocks: Int) -> Bool {
  all_show(@letters, text, interest, :letter, blocks)
    and all_show(@unwanted, text, interest, :flag(unwanted_flag), blocks)
    and all_show(@rare.0, text, interest, :flag(rare_flags[0]), blocks)
    and all_show(@rare.1, text, interest, :flag(rare_flags[1]), blocks)
    and all_show(@rare.2, text, interest, :flag(rare_flags[2]), blocks)
    and all_show(@line_feeds, text, interest, :line_feed, blocks)
    and all_show(@trailing, text, interest, :rest_of_typographic, blocks)
    and all_show(@odd, text, interest, :odd, blocks)
}

spec fn all_show(bits: Bits, text: [u8], interest: Interest, look: Look, blocks: Int) -> Bool {
  blocks < bits.words.size
    and every i in 1..blocks + 1 { shows(bits.words[i], text, interest, look, i - 1) }
}

proof fn every_letter_is_ranked(letter: Letter) {
  require letter != foreign
  claim any byte in rarest_first.bytes { byte & 31 == letter + 1 }
}

proof fn top_bit_of_both(a: u64, b: u64) {
  require a & b != 0
  claim has_bit(a, 63 - (a & b).leading_zeros()), has_bit(b, 63 - (a & b).leading_zeros())
}

proof fn spots_typographic(a: u8, b: u8, c: u8) {
  claim (((a ^ 0xe2) | (b ^ 0x80) == 0) & (c -% 0x90 < 0x18))
    == (a == 0xe2 and b == 0x80 and 0x90 <= c < 0xa8)
}

proof fn floors_are_right() {
  claim every byte: u8 {
    (i8.wrap(byte) > floors[Int(byte & 63)]) == is_ascii_letter(byte)
  }
}

// Typographic characters can't overlap, so multiplying by 0b110 spreads each over the next two bits
// with no carry.
proof fn typographic_runs_on(
  typographic: u64,
  earlier: u64,
  text: [u8],
  interest: Interest,
  block: Int,
) {
  require shows(typographic, text, interest, :typographic, block),
    shows(earlier, text, interest, :typographic, block - 1)

  spec rest = (typographic *% 0b110) | ((earlier >> 62) | (earlier >> 63))
  claim shows(rest, text, interest, :rest_of_typographic, block)

  spreads(typographic, earlier)
  prove has_bit(earlier, 63) == is_typographic(text, 64 * block - 1)
}

proof fn spreads(typographic: u64, earlier: u64) {
  require every k in 0..63 {
    not (has_bit(typographic, k) and has_bit(typographic, k + 1))
  }

  spec rest = (typographic *% 0b110) | ((earlier >> 62) | (earlier >> 63))
  claim has_bit(rest, 0) == (has_bit(earlier, 62) or has_bit(earlier, 63)) by bits
  claim has_bit(rest, 1) == (has_bit(typographic, 0) or has_bit(earlier, 63)) by bits
  claim every k in 2..64 {
    has_bit(rest, k) == (has_bit(typographic, k - 1) or has_bit(typographic, k - 2))
  } by bits
}

// Whether every byte is right, but for the odd ones from `done` on, which are still blank.
spec fn Survey.is_settled_to(self, text: [u8], interest: Interest, done: Int) -> Bool {
  opaque
  @letters.blocks == text.size / 64 + 1
    and @odd.blocks == text.size / 64 + 1
    and every at: Int { @is_settled_at(text, interest, done, at) }
}

spec fn Survey.is_settled_at(self, text: [u8], interest: Interest, done: Int, at: Int) -> Bool {
  @odd.bit(at) == is_odd(text, at)
    and @line_feeds.bit(at) == (text.get(at) == '\n')
    and if at >= done and is_odd(text, at) {
      not @letters.bit(at) and not @trailing.bit(at)
    } else {
      @is_right_at(text, interest, at)
    }
}

proof fn words_give_bits(survey: Survey, text: [u8], interest: Interest) {
  require survey.has_blocks(text.size / 64 + 1)
  require survey.is_classified(text, interest, text.size / 64 + 1)
  claim survey.is_settled_to(text, interest, 0)

  prove every at: Int { survey.is_settled_at(text, interest, 0, at) } by {
    if not is_odd(text, at) { first_look_is_right(survey, text, interest, at) }
  }
}

proof fn first_look_is_right(survey: Survey, text: [u8], interest: Interest, at: Int) {
  require not is_odd(text, at)
  require survey.letters.bit(at) == first_look(text, interest, :letter, at)
  require survey.trailing.bit(at) == first_look(text, interest, :rest_of_typographic, at)
  require if 0 <= at < text.size {
    survey.unwanted.bit(at) == first_look(text, interest, :flag(unwanted_flag), at)
      and survey.rare.0.bit(at) == first_look(text, interest, :flag(rare_flags[0]), at)
      and survey.rare.1.bit(at) == first_look(text, interest, :flag(rare_flags[1]), at)
      and survey.rare.2.bit(at) == first_look(text, interest, :flag(rare_flags[2]), at)
  }

  claim survey.is_right_at(text, interest, at)

  if 0 <= at < text.size {
    if text[at] < 0x80 {
      reading.ascii_byte(text, at)
      if is_letter(text, at) and ascii_letter(text[at]) != foreign {
        prove spelling_around(text, at) == [ascii_letter(text[at])]
        prove spelling_around(text, at)[0] == ascii_letter(text[at])
      }
    }
  }
}

proof fn typographic_is_no_letter(text: [u8], at: Int) {
  require is_typographic(text, at)
  claim char_size(text, at) == 3, every byte in at..at + 3 { char_start(text, byte) == at }
  claim reading.spelling(reading.char_from(text, at)).size == 0
}

// Whether it's the survey that it was, with a character at `start..end` that spells these letters.
spec fn Survey.has_added(
  self,
  was: Survey,
  letters: [Letter],
  start: Int,
  end: Int,
  interest: Interest,
) -> Bool {
  letters.size <= 2 * (end - start)
    and @has_crowded_bytes == (was.has_crowded_bytes or letters.size > end - start)
    and @letters.has_put(was.letters, start, end, true)
    and @unwanted.has_put(was.unwanted, start, end, interest.flags_any(letters, unwanted_flag))
    and @rare.0.has_put(was.rare.0, start, end, interest.flags_any(letters, rare_flags[0]))
    and @rare.1.has_put(was.rare.1, start, end, interest.flags_any(letters, rare_flags[1]))
    and @rare.2.has_put(was.rare.2, start, end, interest.flags_any(letters, rare_flags[2]))
}

proof fn settles(
  was: Survey,
  now: Survey,
  text: [u8],
  interest: Interest,
  done: Int,
  start: Size,
  end: Size,
) {
  spec letters = reading.spelling(reading.char_from(text, start))

  require was.is_settled_to(text, interest, done), done <= start, was.odd.is_clear(done, start)
  require is_odd(text, start),
    char_start(text, start) == start,
    end == start + char_size(text, start)
  require now.odd == was.odd, now.line_feeds == was.line_feeds
  require now.trailing.has_put(was.trailing, start + 1, end, true)
  require if letters.size > 0 {
    now.has_added(was, letters, start, end, interest)
  } else {
    now == Survey { ..was, trailing: now.trailing, strays_end: now.strays_end }
  }

  claim now.is_settled_to(text, interest, end)

  reading.whole_char(text, start)
  prove every at: Int { now.is_settled_at(text, interest, end, at) } by {
    if start <= at < end {
      prove spelling_around(text, at) == letters
    } else if at < start or not is_odd(text, at) {}
  }
}

pub proof fn bits_at(survey: Survey, text: [u8], at: Int) {
  require survey.is_of(text), Int.min_value() <= at <= Int.max_value()
  claim survey.letters.bit(at) == is_letter(text, at)
  claim survey.trailing.bit(at) == (char_start(text, at) != at)
  claim survey.line_feeds.bit(at) == (text.get(at) == '\n')
  claim if is_letter(text, at) and not survey.odd.bit(at) { text[at] < 0x80 }
  claim survey.is_right_at(text, survey.interest, at)

  if 0 <= at < text.size and text[at] >= 0x80 and not is_odd(text, at) {
    typographic_is_no_letter(
      text,
      if is_typographic(text, at) {
        at
      } else if is_typographic(text, at - 1) {
        at - 1
      } else {
        at - 2
      },
    )
  }
}

pub proof fn gap_has_no_letters(survey: Survey, text: [u8], start: Size, end: Size) {
  require survey.is_of(text), start <= end <= text.size, survey.letters.is_clear(start, end)
  claim reading.rank(text, start) == reading.rank(text, end)
  claim every at in start..end { not is_letter(text, at) }

  reading.no_letter_starts(text, start, end)
}

// Where nothing is odd, each bit is a letter.
pub proof fn plain_letters_count(survey: Survey, text: [u8], start: Size, end: Size) {
  require survey.is_of(text), start <= end <= text.size, survey.odd.is_clear(start, end)
  decreases end - start
  claim survey.letters.bits_in(start, end) == reading.rank(text, end) - reading.rank(text, start)

  if start < end {
    plain_letters_count(survey, text, start, end - 1)
    bits_at(survey, text, end - 1)
    reading.rank_steps(text, end - 1)
    if is_letter(text, end - 1) { reading.ascii_byte(text, end - 1) }
  }
}

// So counting bits back from `end` goes back by that many letters.
pub proof fn counts_back(survey: Survey, text: [u8], end: Size, count: Int) {
  spec letters = survey.letters.before(end)

  require survey.is_of(text), end <= text.size, end / 64 + 1 < survey.letters.words.size
  require survey.odd.is_clear(end - 64, end), 1 <= count <= letters.count_ones()

  spec start = end - bits.top_bits_holding(letters, count)
  claim end - 64 <= start < end, reading.starts_letter(text, start)
  claim reading.rank(text, end) - reading.rank(text, start) == count
  claim reading.rank(text, start + 1) == reading.rank(text, start) + 1

  bits_at(survey, text, start)
  reading.ascii_byte(text, start)
  reading.rank_steps(text, start)
  bits.ones_are_bits(survey.letters, end - 64, letters, start - end + 64, 64)
  plain_letters_count(survey, text, start, end)
}

// The bytes that a phrase takes, if no character spells more letters than it has bytes, or than
// twice.
pub spec fn Survey.has_room(self, letters: Int, bytes: Int) -> Bool {
  letters <= if @has_crowded_bytes { 2 * bytes } else { bytes }
}

proof fn letters_take_room(survey: Survey, text: [u8], start: Size, end: Size) {
  require survey.is_of(text), start <= end
  require reading.is_between_chars(text, start), reading.is_between_chars(text, end)
  decreases end - start
  claim survey.has_room(reading.rank(text, end) - reading.rank(text, start), end - start)

  if start < end {
    spec next = start + char_size(text, start)
    reading.whole_char(text, start)
    if is_letter(text, start) {
      reading.letter_at(text, start)
    } else {
      reading.no_letter_starts(text, start, next)
    }

    letters_take_room(survey, text, next, end)
  }
}

// What the survey shows wherever there's a lone anagram, which is all that the sieve goes by.
pub spec fn Survey.could_be_phrase(self, size: Int, start: Int, end: Int) -> Bool {
  0 <= start < end
    and @letters.bit(end - 1)
    and not @letters.bit(start - 1)
    and not @letters.bit(end)
    and @has_room(size, end - start)
    and (every at in start..end { not (@unwanted.bit(at) and @letters.bit(at)) })
    and @has_rare(@rare.0, start, end)
    and @has_rare(@rare.1, start, end)
    and @has_rare(@rare.2, start, end)
}

pub spec fn Survey.has_rare(self, rare: Bits, start: Int, end: Int) -> Bool {
  opaque
  any at in start..end { rare.bit(at) and @letters.bit(at) }
}

pub proof fn anagram_shows(survey: Survey, text: [u8], answer: [Letter], start: Size, end: Size) {
  require survey.is_of(text),
    survey.is_for(answer),
    reading.is_lone_anagram(text, answer, start, end)
  claim survey.could_be_phrase(answer.size, start, end)

  bits_at(survey, text, start - 1)
  bits_at(survey, text, end)
  letters_take_room(survey, text, start, end)
  prove every at in start..end { not (survey.unwanted.bit(at) and survey.letters.bit(at)) } by {
    bits_at(survey, text, at)
    reading.anagram_has_only_the_answer(text, answer, start, end, at)
    prove not survey.interest.flags_any(spelling_around(text, at), unwanted_flag)
  }

  rare_letter_shows(survey, text, answer, start, end, 0)
  rare_letter_shows(survey, text, answer, start, end, 1)
  rare_letter_shows(survey, text, answer, start, end, 2)
}

proof fn rare_letter_shows(
  survey: Survey,
  text: [u8],
  answer: [Letter],
  start: Size,
  end: Size,
  rank: Int,
) {
  require survey.is_of(text), survey.is_for(answer), reading.is_anagram(text, answer, start, end)
  require 0 <= rank < 3

  spec rare = if rank == 0 {
    survey.rare.0
  } else if rank == 1 {
    survey.rare.1
  } else {
    survey.rare.2
  }

  claim survey.has_rare(rare, start, end)

  prove any letter in answer { survey.interest.flags_letter(letter, rare_flags[rank]) }
  if answer.first_where(each => survey.interest.flags_letter(each, rare_flags[rank]))
      is some(letter) {
    reading.anagram_has_all_the_answer(text, answer, start, end, letter)
    prove every at in start..end {
      if spelling_around(text, at).has(letter) { rare.bit(at) and survey.letters.bit(at) }
    } by {
      bits_at(survey, text, at)
      reading.anagram_has_only_the_answer(text, answer, start, end, at)
    }
  }
}
