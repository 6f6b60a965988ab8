test "a unit makes a number of letters a thousand times larger or more, or is refused" {
  letters = "abcdefghijklmnopqrstuvwxyzBEIKM".char_list().map(char => "{char}")
  for (number, value) in [("1", 1), ("25 ", 25), ("3  ", 3), ("2.", 2), ("2.0", 2), ("1e2", 100)] {
    for first in letters + [""] {
      for second in letters {
        if LetterCount.read("{number}{first}{second}") is some(read) {
          expect read.count >= 1000 * value
        }
      }
    }

    for (unit, factor) in [("", 1), ("k", 1000), ("kB", 1000), ("KiB", 1024), ("mb", 1_000_000)] {
      expect LetterCount.read("{number}{unit}")?.count == value * factor
    }
  }
}
