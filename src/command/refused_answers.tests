// Answers that are refused, whether they're typed or in a list.

import server/scenarios { CommandResult, run_command, write_file }
import ../main { inn, no_letters, refused, with_books }

const has_digit = "the answer has a digit, or a letter that can't be spelled in A to Z"
const too_long_answer = "abcdefghijklmnopqrstuvwxyz".repeat(4)
const too_long = "the answer is too long: its counts take 78 bits, and only 64 fit"

test "an answer that can't be packed is refused" with scenarios {
  with_books(() => {
    expect run_command("'?!' inn") == refused(no_letters)
    expect run_command("Catch-22 inn") == refused(has_digit)
    expect run_command("{too_long_answer} inn") == refused(too_long)
    expect run_command("").exit_code == 2
  })
}

test "an answer with an & is refused, typed or in a list" with scenarios {
  with_books(() => {
    reason = "the answer has an &, so spell it out"
    for option in ["", "--digest"] {
      expect run_command("{option} 'rock & roll'", input: "Watch the cork roll away.\n")
        == refused(reason)
    }

    write_file("across.txt", "felt\n")
    write_file("down.txt", "dormitory\r\rlisten\r\nrock & roll (4,3,4)\r")
    expect run_command("--answers across.txt --answers down.txt inn")
      == refused("down.txt:4: {reason}")
  })
}

test "an answer that's refused for its letters says so, even with an &" with scenarios {
  with_books(() => {
    expect run_command("'&' inn") == refused(no_letters)
    expect run_command("'rock & roll (4,3,4)' inn") == refused(has_digit)
    expect run_command("'&{too_long_answer}' inn") == refused(too_long)
  })
}

test "a digest needs an answer that's accepted" with scenarios {
  with_books(() => {
    for command in ["--digest", "--digest --invent 100"] {
      expect run_command(command) == refused("give an answer to search for (see --help)")
    }

    expect run_command("--digest '?!' inn") == refused(no_letters)
    expect run_command("--digest 'dormitory (9)' inn") == run_command("'dormitory (9)' inn")
  })
}

test "each refused answer in a list is reported, and nothing is searched" with scenarios {
  with_books(() => {
    write_file("grid.txt", "dormitory\n\ncatch 22 (5,2)\nlisten\n")
    expect run_command("--answers grid.txt inn") == refused("grid.txt:3: {has_digit}")

    write_file("grid.txt", "(5)\ntea\n{too_long_answer}\n1")
    expect run_command("--answers grid.txt lost") == CommandResult {
      exit_code: 2,
      stderr: "ferret: grid.txt:1: {no_letters}\n"
        + "ferret: grid.txt:3: {too_long}\n"
        + "ferret: grid.txt:4: {has_digit}\n",
    }
  })
}

test "an earlier list is checked as the last one is" with scenarios {
  with_books(() => {
    command = "--answers across.txt --answers down.txt inn"
    write_file("down.txt", "felt\n")
    expect run_command(command) == refused("across.txt: no such file or folder")

    write_file("across.txt", "dormitory\ncatch 22\n")
    expect run_command(command) == refused("across.txt:2: {has_digit}")
  })
}
