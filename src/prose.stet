// Makes up prose to search. The same seed always gives the same prose.

import random
import ./alphabet
import ./grammar { Rule }

const max_line_bytes = 72

// Prose is handed over in batches of about this size.
const batch_bytes = 1 << 16

type Part = words(text: Text, letters: Size) | rule(Rule) | capital
type Choice = List<Part>

// The choices of each rule, in the order of the rules.
const choices: List<List<Choice>> = Rule.all.map(rule => {
  rule.choices.split('|').map(choice => parse_choice(choice.words().list().join(" ")))
})

fn parse_choice(choice: Str) -> Choice {
  var parts = List<Part>(), rest = choice
  while not rest.is_empty() {
    if rest.strip_prefix("^") is some(after) {
      parts.push(:capital)
      rest = after
    } else if rest.strip_prefix("<") is some(inside) {
      (name, some(after)) = inside.cut('>') else panic("a rule's name isn't closed")
      parts.push(:rule(Rule.from_name(name) else panic("there's no such rule")))
      rest = after
    } else {
      end = min(rest.find_or_end('<'), rest.find_or_end('^'))
      parts.push(:words(rest[..end], alphabet.letters_of(rest[..end]).size))
      rest = rest[end..]
    }
  }

  parts
}

type Author { rng: random.Rng, page: List<u8> = [], letters: Int = 0, needs_capital: Bool = false }

// Writes whole paragraphs until there are at least this many letters.
pub fn invent<E>(letters: Int, seed: Int, write: fn([u8]) fails E) {
  var author = Author { rng: random.new(seed) }
  while author.letters < letters {
    while author.letters < letters and author.page.size < batch_bytes { author.write_paragraph() }
    write(author.page)
    author.page.clear()
  }
}

fn Author.write_paragraph(edit self) {
  if @letters > 0 { @page.push('\n') }
  start = @page.size
  @expand(:paragraph)
  break_lines(edit @page[start..])
  @page.push('\n')
}

fn Author.expand(edit self, rule: Rule) {
  options = choices[Int(rule)]
  for part in options[@rng.below(options.size)] {
    match part {
      :words(text, letters) => {
        start = @page.size
        @page.extend(text)
        @letters += letters
        if @needs_capital { @page[start] = @page[start].upper_ascii() }
        @needs_capital = false
      }
      :rule(inner) => @expand(inner)
      :capital => @needs_capital = true
    }
  }
}

// Turns the last space that fits on each line into a line break.
fn break_lines(edit paragraph: [u8]) {
  var start: Size = 0
  while paragraph.size - start > max_line_bytes {
    line = paragraph[start..start + max_line_bytes + 1]
    end = start + (line.find_last(' ') else panic("no word of the grammar fills a line"))
    paragraph[end] = '\n'
    start = end + 1
  }
}
