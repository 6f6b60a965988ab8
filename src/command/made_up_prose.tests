// --invent and --seed.

import server/scenarios { CommandResult, run_command, write_file }
import ../main { refused, with_books }

test "searching made-up prose gives the finds of the same prose, printed" with scenarios {
  with_books(() => {
    printed = run_command("--invent 20k --seed 7")
    expect printed.exit_code == 0 and printed.stdout != run_command("--invent 20k").stdout

    write_file("invented", printed.stdout)
    searched = run_command("listen --invent 20k --seed 7")
    expect searched.exit_code == 0 and searched == run_command("listen invented")
    for bad in ["lots", "-5", "1.5"] { expect run_command("--invent {bad}").exit_code == 2 }
  })
}

test "made-up prose is searched after the books" with scenarios {
  with_books(() => {
    write_file("a.txt", "No more stars, said the moon-starer.\n")
    expect run_command("astronomer --invent 300 --seed 7 a.txt") == CommandResult {
      stdout: "a.txt:1:25: No more stars, said the [moon-starer].\n"
        + "invented:1:10: Let her [moon starer] spare the coat,” said the\n",
      stderr: "2 finds in 355 letters\n",
    }
  })
}

test "a list is searched for in made-up prose, as in the same prose printed" with scenarios {
  with_books(() => {
    write_file("list", "listen\neat\n")
    write_file("invented", run_command("--invent 20k --seed 7").stdout)
    searched = run_command("--answers list --invent 20k --seed 7")
    expect searched.exit_code == 0 and searched == run_command("--answers list invented")
  })
}

test "1B isn't taken for one letter" with scenarios {
  with_books(() => {
    expect run_command("astronomer --invent 1B")
      == refused("--invent must be a number of letters, such as 5000 or 100M (see --help)")
  })
}
