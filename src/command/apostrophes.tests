// Every kind of apostrophe, in books, answers and digests.

import random
import server/scenarios { CommandResult, run_command, write_file }
import ../encoding { Encoding }
import ../main { in_windows_1252, with_books }

fn with_plain_apostrophes(text: Str) -> Text {
  text.char_list().map(char => if "’ʼ‘`´".contains("{char}") { "'" } else { "{char}" }).join("")
}

test "a word isn't split at a grave, an acute or an opening quote" with scenarios {
  with_books(() => {
    book = "I don´t, don`t, don‘t.\n‘Don’ said `don'.\n"
    finds = CommandResult {
      stdout: "a.txt:2:2: I don´t, don`t, don‘t. ‘[Don]’ said `don'.\n"
        + "a.txt:2:13: I don´t, don`t, don‘t. ‘Don’ said `[don]'.\n",
      stderr: "2 finds in 23 letters\n",
    }

    write_file("a.txt", book)
    expect run_command("nod a.txt") == finds
    write_file("a.txt", in_windows_1252(book))
    expect run_command("nod a.txt") == finds
    expect run_command("nod a.txt --encoding windows-1252") == finds

    expect run_command("gregor", input: "M‘Gregor")
      == CommandResult { exit_code: 1, stderr: "0 finds in 7 letters\n" }
  })
}

test "a digest doesn't tell one kind of apostrophe from another" with scenarios {
  with_books(() => {
    write_file("grid.txt", "sit\nit´s\ndormitory\n")
    write_file("a.txt", "It´s a dirty & room; it's so.\n")
    expect run_command("--answers grid.txt a.txt") == CommandResult {
      stdout: "SIT: 1 phrase, 0 giveaways\n  2 a.txt:1:1: [It´s] a dirty & room; it's so.\n\n"
        + "ITS: 0 phrases, 2 giveaways\n\n"
        + "DORMITORY: 1 phrase, 0 giveaways\n  1 a.txt:1:8: It´s a [dirty & room]; it's so.\n",
      stderr: "3 finds in 18 letters\n",
    }
  })
}

test "any mix of apostrophes gives what plain ones do, in books and answers" (
  seed: u32,
  encoding: Encoding,
  unbroken: Bool,
) with scenarios {
  var rng = random.new(seed)
  apostrophes = (if encoding is :utf8 { "'’‘`´ʼ" } else { "'’‘`´" }).char_list()
  pieces = ["t", "É", "a", "tea", "at", " ", " ", ".", "\n", "\u{ad}", "'", "'", "'"]
  plain_book = List.filled_by(200, _ => pieces[rng.below(pieces.size)]).join("")
  plain_list = "tea\nt'ea\n'at' e\na''te\n"
  [book, list] = [plain_book, plain_list].map(text => {
    text.char_list()
      .map(char => "{if char == '\'' { apostrophes[rng.below(apostrophes.size)] } else { char }}")
      .join("")
  }) else panic("there are two texts")

  with_books(() => {
    for search in ["tea", "--answers list"] {
      command = "{search} book --encoding {encoding}{if unbroken { " --unbroken" } else { "" }}"
      runs = [(plain_book, plain_list), (book, list)].map(texts => {
        for (name, text) in [("book", texts.0), ("list", texts.1)] {
          write_file(name, if encoding is :utf8 { concat([text]) } else { in_windows_1252(text) })
        }

        run_command(command)
      })

      expect runs[0].exit_code != 2
      expect CommandResult { ..runs[1], stdout: with_plain_apostrophes(runs[1].stdout) } == runs[0]
    }
  })
}
