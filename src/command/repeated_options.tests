// Options that are given more than once. Repeated lists are in lists.tests.

import server/scenarios { run_command, write_file }
import ../main { refused, with_books }

// An option that's added later needs a row here before the test below passes.
table sample_value(option: Str) -> Str {
  "--answers"            => "list"
  "--encoding"           => "utf-8"
  "--invent" or "--seed" => "7"
  else                   => panic("{option} has no sample value")
}

test "an option that takes a value never drops one in silence" with scenarios {
  with_books(() => {
    write_file("list", "felt")
    help = run_command("--help").stdout
    options = help.lines().filter_map(line => {
      [option, value, ..] = line.words().list() else return none
      if option.starts_with("--") and value == value.upper_ascii() { option } else { none }
    })

    expect options.size >= 4
    for option in options {
      given = "{option} {sample_value(option)}"
      (once, twice) = (run_command("inn {given}"), run_command("{given} inn {given}"))
      expect twice == refused("{option} was given twice (see --help)")
        or once.exit_code == 0 and twice.stdout == "{once.stdout}\n{once.stdout}"
    }
  })
}
