// Why the row that the window slides along has every anagram that could be a find, and no others.
//
// Each letter of the row is followed by its rank, which is its position among the text's letters.

part of sieve

// The rank of a letter that only parts two stretches.
const parting = -1

// The last stretch of the row is the bytes `stretch..gathered`.
spec data Row { ranks: List<Int> = [parting], stretch: Int = 0, gathered: Int = 0 }

spec fn Row.with_stretch(self, text: [u8], start: Int, end: Int) -> Row {
  Row {
    ranks: @parted(start) + range_list(rank(text, start), rank(text, end)),
    stretch: if start > @gathered { start } else { @stretch },
    gathered: end,
  }
}

spec fn Row.parted(self, start: Int) -> [Int] {
  if start > @gathered { @ranks + [parting] } else { @ranks }
}

spec fn is_entry(text: [u8], i: Int, letter: Letter, offset: u32) -> Bool {
  0 <= i < reading.spelled(text).size
    and letter == reading.spelled(text)[i]
    and offset == reading.offset_of(text, i)
}

// Whether these are the letters that have those ranks, and their offsets.
spec fn spells(letters: [Letter], offsets: [u32], text: [u8], ranks: [Int]) -> Bool {
  letters.size == ranks.size and offsets.size == ranks.size and every j, i in ranks {
    if i == parting {
      letters[j] == foreign and offsets[j] == nowhere
    } else {
      is_entry(text, i, letters[j], offsets[j])
    }
  }
}

// Whether it's the sieve that it was, with the letters of `start..end` added to its row.
spec fn Sieve.has_added(self, was: Sieve, text: [u8], start: Int, end: Int) -> Bool {
  size = was.row.size
  was.offsets.size == size
    and @row.size == size + rank(text, end) - rank(text, start) >= size
    and @offsets.size == @row.size
    and every j in 0..@row.size {
      if j < size {
        @row[j] == was.row[j] and @offsets[j] == was.offsets[j]
      } else {
        is_entry(text, rank(text, start) + j - size, @row[j], @offsets[j])
      }
    }
}

proof fn adds_nothing(sieve: Sieve, text: [u8], at: Int) {
  require sieve.row.size == sieve.offsets.size
  claim sieve.has_added(sieve, text, at, at)
  claim if 0 <= at < text.size and not reading.starts_letter(text, at) {
    sieve.has_added(sieve, text, at, at + 1)
  }
}

proof fn adds_more(a: Sieve, b: Sieve, c: Sieve, text: [u8], start: Int, middle: Int, end: Int) {
  require b.has_added(a, text, start, middle), c.has_added(b, text, middle, end)
  claim c.has_added(a, text, start, end)
}

proof fn passes_gap(
  was: Sieve,
  now: Sieve,
  survey: Survey,
  text: [u8],
  start: Int,
  from: Size,
  to: Size,
) {
  require survey.is_of(text), from <= to <= text.size, survey.letters.is_clear(from, to)
  require now.has_added(was, text, start, from)
  claim now.has_added(was, text, start, to)

  gap_has_no_letters(survey, text, from, to)
}

proof fn char_entries(text: [u8], at: Size) {
  require reading.starts_letter(text, at)

  spec letters = reading.spelling(reading.char_from(text, at))
  claim rank(text, at + 1) == rank(text, at) + letters.size <= reading.spelled(text).size
  claim every i in rank(text, at)..rank(text, at + 1) {
    reading.spelled(text)[i] == letters[i - rank(text, at)] and reading.offset_of(text, i) == at
  } by {
    reading.offset_is(text, i, at)
  }

  reading.letter_at(text, at)
}

proof fn next_ascii(survey: Survey, text: [u8], rest: u64, base: Size, from: Size, end: Size) {
  require survey.is_of(text), end <= text.size, survey.odd.is_clear(base, end)
  require survey.letters.are_left(rest, base, from, end), rank(text, from) < rank(text, end)

  spec at = base + masks.first_set_bit(rest)
  claim survey.letters.are_left(masks.clear_first_set_bit(rest), base, at + 1, end)
  claim rank(text, at + 1) == rank(text, from) + 1 <= reading.spelled(text).size
  claim at < end and text[at] < 0x80, reading.offset_of(text, rank(text, from)) == at
  claim reading.spelled(text)[rank(text, from)] == ascii_letters[text[at]]

  if rest == 0 { gap_has_no_letters(survey, text, from, end) }

  gap_has_no_letters(survey, text, from, at)
  bits_at(survey, text, at)
  reading.ascii_byte(text, at)
  char_entries(text, at)
}

// Whether no lone anagram that's under way at `end` starts before `start`, unless that's the floor.
spec fn is_early_enough(text: [u8], answer: [Letter], floor: Int, start: Int, end: Int) -> Bool {
  opaque
  start == floor or none_crosses(text, answer, start, end)
}

// Whether no lone anagram starts before `start` and goes on as far as `end`.
spec fn none_crosses(text: [u8], answer: [Letter], start: Int, end: Int) -> Bool {
  every last in end..text.size + 1 {
    every first in 0..start { not is_lone_anagram(text, answer, first, last) }
  }
}

proof fn starts_after_unwanted(
  survey: Survey,
  text: [u8],
  answer: [Letter],
  floor: Size,
  start: Size,
  end: Size,
) {
  require survey.is_of(text), survey.is_for(answer), start <= end, text.size <= 1 << 48
  require start == floor or survey.unwanted.bit(start - 1) and survey.letters.bit(start - 1)
  claim is_early_enough(text, answer, floor, start, end)

  if start != floor {
    prove every last in end..text.size + 1 {
      every first in 0..start { not is_lone_anagram(text, answer, first, last) }
    } by {
      anagram_shows(survey, text, answer, first, last)
    }
  }
}

proof fn starts_by_counting(text: [u8], answer: [Letter], floor: Int, start: Int, end: Int) {
  require 0 <= start <= end <= text.size, rank(text, end) - rank(text, start) == answer.size
  claim is_early_enough(text, answer, floor, max(start, floor), end)

  prove every last in end..text.size + 1 {
    every first in 0..start { not is_lone_anagram(text, answer, first, last) }
  } by {
    reading.after_start_of_letter(text, start, first)
    reading.ranks_are_ordered(text, end, last)
  }
}

proof fn misfits(
  survey: Survey,
  text: [u8],
  answer: [Letter],
  letters: u64,
  unwanted: u64,
  back: Int,
  end: Size,
) {
  require survey.is_of(text), survey.is_for(answer), 1 <= back <= 63, end <= text.size
  require is_view(letters, survey.letters, end - 64), is_view(unwanted, survey.unwanted, end - 64)
  require reading.starts_letter(text, end - back),
    rank(text, end) - rank(text, end - back) == answer.size
  require has_bit(letters, 63 - back) or (letters & unwanted) >> (64 - back) != 0
  claim is_no_end(text, answer, end)

  prove every start in 0..end { not is_lone_anagram(text, answer, start, end) } by {
    anagram_shows(survey, text, answer, start, end)
    reading.first_letter(text, start)
  }
}

// The ranks rise and stay below `top`, and only a parting may skip any, or come between characters.
spec fn is_chain(text: [u8], ranks: [Int], top: Int) -> Bool {
  opaque
  ranks.size > 0
    and ranks[0] == parting
    and (ranks[ranks.size - 1] == parting or ranks[ranks.size - 1] == top - 1)
    and (every i in ranks { parting <= i < top })
    and (every j in 1..ranks.size { may_follow(text, ranks[j - 1], ranks[j]) })
    and every j in 0..ranks.size {
      every k in 0..j { ranks[j] == parting or ranks[k] < ranks[j] }
    }
}

spec fn may_follow(text: [u8], earlier: Int, later: Int) -> Bool {
  if earlier == parting {
    later == parting or reading.starts_char(text, later)
  } else if later == parting {
    reading.starts_char(text, earlier + 1)
  } else {
    later == earlier + 1
  }
}

// Whether the ranks `first..end` follow one another from the position `at`.
spec fn is_run(ranks: [Int], at: Int, first: Int, end: Int) -> Bool {
  0 <= at <= at + end - first <= ranks.size
    and every j in at..at + end - first { ranks[j] == first + j - at }
}

spec fn has_run(ranks: [Int], first: Int, end: Int) -> Bool {
  opaque
  any at in 0..ranks.size + 1 { is_run(ranks, at, first, end) }
}

// Whether the row has every lone anagram that ends after `done` and before `bound`, all in one
// piece.
spec fn has_runs(ranks: [Int], text: [u8], answer: [Letter], done: Int, bound: Int) -> Bool {
  every end in done + 1..bound {
    every start in 0..end {
      if is_lone_anagram(text, answer, start, end) {
        has_run(ranks, rank(text, start), rank(text, end))
      }
    }
  }
}

// Whether all is well, once the possible ends before `from` have been dealt with.
spec fn Row.is_on_track(
  self,
  text: [u8],
  answer: [Letter],
  done: Int,
  limit: Int,
  from: Int,
) -> Bool {
  opaque

  claim if result { 0 <= @gathered <= min(from, limit) }

  first = rank(text, @stretch)
  top = rank(text, @gathered)
  0 <= @stretch <= @gathered <= min(from, limit)
    and limit <= text.size
    and is_chain(text, @ranks, top)
    and is_run(@ranks, @ranks.size - (top - first), first, top)
    and none_crosses(text, answer, @stretch, @gathered)
    and has_runs(@ranks, text, answer, done, min(from, limit + 1))
}

proof fn passes_clear(
  row: Row,
  ends: Bits,
  text: [u8],
  answer: [Letter],
  done: Int,
  limit: Int,
  from: Int,
  to: Int,
) {
  require row.is_on_track(text, answer, done, limit, from), has_every_end(ends, text, answer)
  require from <= to, ends.is_clear(from, min(to, 64 * ends.blocks))
  claim row.is_on_track(text, answer, done, limit, to)
}

proof fn passes_end(row: Row, text: [u8], answer: [Letter], done: Int, limit: Int, end: Int) {
  require row.is_on_track(text, answer, done, limit, end)
  claim if end <= done or end > limit or is_no_end(text, answer, end) {
    row.is_on_track(text, answer, done, limit, end + 1)
  }
}

proof fn runs_stay(ranks: [Int], more: [Int], text: [u8], answer: [Letter], done: Int, bound: Int) {
  require has_runs(ranks, text, answer, done, bound)
  claim has_runs(ranks + more, text, answer, done, bound)
}

proof fn is_a_run(ranks: [Int], at: Int, first: Int, end: Int) {
  require is_run(ranks, at, first, end)
  claim has_run(ranks, first, end)
}

proof fn takes_stretch(
  row: Row,
  text: [u8],
  answer: [Letter],
  done: Int,
  limit: Int,
  start: Int,
  end: Int,
) {
  require row.is_on_track(text, answer, done, limit, end), row.gathered <= start <= end <= limit
  require is_early_enough(text, answer, row.gathered, start, end)

  spec next = row.with_stretch(text, start, end)
  claim next.is_on_track(text, answer, done, limit, end + 1)

  spec top = rank(text, end)
  reading.ranks_are_ordered(text, row.gathered, start)
  reading.ranks_are_ordered(text, start, end)
  reading.rank_starts_char(text, row.gathered)
  if start > row.gathered { runs_stay(row.ranks, [parting], text, answer, done, end) }

  prove every from in 0..end {
    if is_lone_anagram(text, answer, from, end) { has_run(next.ranks, rank(text, from), top) }
  } by {
    reading.ranks_are_ordered(text, next.stretch, from)
    is_a_run(next.ranks, next.ranks.size - answer.size, rank(text, from), top)
  }
}

spec fn is_finished(ranks: [Int], text: [u8], answer: [Letter], done: Int, limit: Int) -> Bool {
  is_chain(text, ranks, rank(text, limit))
    and ranks.last() == parting
    and has_runs(ranks, text, answer, done, limit + 1)
}

spec fn Sieve.is_finished_row(self, text: [u8], ranks: [Int], done: Int, limit: Int) -> Bool {
  spells(@row, @offsets, text, ranks) and is_finished(ranks, text, @packing.answer, done, limit)
}

proof fn row_ends(row: Row, text: [u8], answer: [Letter], done: Int, limit: Int, from: Int) {
  require row.is_on_track(text, answer, done, limit, from), from > limit
  claim is_finished(row.ranks + [parting], text, answer, done, limit)

  reading.ranks_are_ordered(text, row.gathered, limit)
  reading.rank_starts_char(text, row.gathered)
}

// Whether these are the positions where the window finds an anagram, in order.
spec fn are_windows(firsts: [Size], answer: [Letter], letters: [Letter]) -> Bool {
  answer.size > 0
    and not answer.has(foreign)
    and (every at in firsts { at + answer.size <= letters.size })
    and (every at in 0..=letters.size - answer.size {
      firsts.has(at) == is_permutation(letters[at..at + answer.size], answer)
    })
    and every j in 0..firsts.size {
      every i in 0..j { firsts[i] < firsts[j] }
    }
}

// Whether the spans are right for the first `count` windows.
spec fn has_spans_for(
  spans: [Span],
  text: [u8],
  answer: [Letter],
  ranks: [Int],
  firsts: [Size],
  count: Int,
  done: Int,
  limit: Int,
) -> Bool {
  are_anagrams(spans, text, answer, done, limit)
    and (every span in spans {
      every i in max(count, 0)..firsts.size {
        ranks.get(firsts[i]) is some(later) and (later == parting or rank(text, span.start) < later)
      }
    })
    and every i in 0..min(count, firsts.size) {
      ranks.get(firsts[i]) is some(first) and has_span_for(spans, text, answer, first, done)
    }
}

// If the window at this rank is whole characters and ends after `done`, it has a span.
spec fn has_span_for(spans: [Span], text: [u8], answer: [Letter], first: Int, done: Int) -> Bool {
  end = reading.end_of(text, first + answer.size - 1)
  if reading.starts_char(text, first)
      and reading.starts_char(text, first + answer.size)
      and end > done {
    any span in spans {
      span.start == reading.offset_of(text, first) and span.end == end
    }
  } else {
    true
  }
}

// A window that matches has no parting in it, so it's a run of the text's letters.
proof fn window_is_run(sieve: Sieve, text: [u8], ranks: [Int], top: Int, at: Int) {
  spec answer = sieve.packing.answer

  require spells(sieve.row, sieve.offsets, text, ranks), is_chain(text, ranks, top)
  require ranks.last() == parting, answer.size > 0, not answer.has(foreign)
  require 0 <= at <= ranks.size - answer.size,
    is_permutation(sieve.row[at..at + answer.size], answer)

  spec first = ranks[at]
  claim first >= 0, is_run(ranks, at, first, first + answer.size), 0 < at < ranks.size - answer.size
  claim first + answer.size <= min(top, reading.spelled(text).size)
  claim is_permutation(reading.spelled(text)[first..first + answer.size], answer)

  prove every j in at..at + answer.size { ranks[j] == first + j - at }
  prove ranks[at + answer.size - 1] == first + answer.size - 1
  run_has_letters(sieve, text, ranks, at, first, first + answer.size)
}

proof fn run_has_letters(sieve: Sieve, text: [u8], ranks: [Int], at: Int, first: Int, end: Int) {
  require spells(sieve.row, sieve.offsets, text, ranks),
    is_run(ranks, at, first, end),
    0 <= first < end
  claim end <= reading.spelled(text).size
  claim sieve.row[at..at + end - first] == reading.spelled(text)[first..end]
}

// Two neighbours in the row have the same offset just when they're in one ligature.
proof fn ligature_shows(sieve: Sieve, text: [u8], ranks: [Int], top: Int, j: Int) {
  require spells(sieve.row, sieve.offsets, text, ranks), is_chain(text, ranks, top)
  require 0 < j < ranks.size, text.size < nowhere, ranks[j - 1] >= 0 or ranks[j] >= 0

  spec i = if ranks[j] >= 0 { ranks[j] } else { ranks[j - 1] + 1 }
  claim (sieve.offsets[j - 1] != sieve.offsets[j]) == reading.starts_char(text, i)
  claim ranks[j - 1] < 0 or i == ranks[j - 1] + 1

  if ranks[j - 1] >= 0 and ranks[j] >= 0 { reading.neighbours(text, i) }
}

proof fn takes_window(
  sieve: Sieve,
  text: [u8],
  ranks: [Int],
  firsts: [Size],
  i: Int,
  earlier: [Span],
  spans: [Span],
  done: Size,
  limit: Size,
) {
  spec answer = sieve.packing.answer

  require sieve.is_finished_row(text, ranks, done, limit), are_windows(firsts, answer, sieve.row)
  require text.size < nowhere, is_between_chars(text, limit), 0 <= i < firsts.size
  require has_spans_for(earlier, text, answer, ranks, firsts, i, done, limit)

  spec at = firsts[i]
  spec last = at + answer.size - 1

  require 0 < at, last + 1 < ranks.size, sieve.offsets[last] < text.size

  spec end = sieve.offsets[last] + alphabet.char_at(text, sieve.offsets[last]).1
  spec is_taken = end > done
    and sieve.offsets[at - 1] != sieve.offsets[at]
    and sieve.offsets[last] != sieve.offsets[last + 1]

  require spans
    == if is_taken { earlier + [Span { start: sieve.offsets[at], end }] } else { earlier }

  claim has_spans_for(spans, text, answer, ranks, firsts, i + 1, done, limit)

  spec first = ranks[at]
  window_is_run(sieve, text, ranks, rank(text, limit), at)
  ligature_shows(sieve, text, ranks, rank(text, limit), at)
  if is_taken {
    reading.letters_have_span(text, answer, first, first + answer.size)
    reading.before_end_of_letter(text, limit, end)
    prove every span in earlier { span.start < sieve.offsets[at] } by {
      reading.ranks_are_ordered(text, span.start, sieve.offsets[at])
    }
  }
}

proof fn took_every_window(
  sieve: Sieve,
  text: [u8],
  ranks: [Int],
  firsts: [Size],
  spans: [Span],
  done: Size,
  limit: Size,
) {
  spec answer = sieve.packing.answer

  require sieve.is_finished_row(text, ranks, done, limit), are_windows(firsts, answer, sieve.row)
  require has_spans_for(spans, text, answer, ranks, firsts, firsts.size, done, limit)

  claim has_every_lone_anagram(spans, text, answer, done, limit)

  prove every end in done + 1..limit + 1 {
    every start in 0..end {
      if is_lone_anagram(text, answer, start, end) {
        any span in spans { span.start == start and span.end == end }
      }
    }
  } by {
    spec first = rank(text, start)
    reading.first_letter(text, start)
    reading.last_letter(text, end)
    reading.rank_starts_char(text, start)
    prove has_run(ranks, first, rank(text, end))
    prove every at in 0..ranks.size + 1 {
      if is_run(ranks, at, first, rank(text, end)) {
        has_span_for(spans, text, answer, first, done)
      }
    } by {
      run_has_letters(sieve, text, ranks, at, first, rank(text, end))
    }
  }
}
