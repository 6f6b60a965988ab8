// What a digest counts, and how it's printed.

import server/scenarios { CommandResult, run_command, write_file }
import ../main { with_books }

test "a digest is printed in place of the finds" with scenarios {
  with_books(() => {
    write_file("a.txt", "I saw it once.\n")
    write_file(
      "b.txt",
      "Once; it was.\nNobody but a fool would say it is not ice, for ONCE\nIT froze.\n",
    )
    expect run_command("--digest notice a.txt b.txt") == CommandResult {
      stdout: "NOTICE: 2 phrases, 1 giveaway\n"
        + "  2 b.txt:1:1: [Once; it] was. Nobody but a fool would\n"
        + "  1 a.txt:1:7: I saw [it once].\n",
      stderr: "3 finds in 65 letters\n",
    }

    expect run_command("--digest eat", input: "I ate. {"Tea! ".repeat(1001)}Eat.\n")
      == CommandResult {
        stdout: "EAT: 2 phrases, 1 giveaway\n"
          + "  1,001 -:1:8: I ate. [Tea]! Tea! Tea! Tea! Tea! Tea! Tea! Tea! Tea!\n"
          + "  1 -:1:3: I [ate]. Tea! Tea! Tea! Tea! Tea! Tea! Tea! Tea!\n",
        stderr: "1,002 finds in 3,010 letters\n",
      }
  })
}

test "giveaways don't count as finds for the closing line or the exit code" with scenarios {
  with_books(() => {
    write_file("a.txt", "Another day, an other way.\n")
    expect run_command("--digest another a.txt") == CommandResult {
      exit_code: 1,
      stdout: "ANOTHER: 0 phrases, 2 giveaways\n",
      stderr: "0 finds in 20 letters\n",
    }
  })
}

test "an answer gets its own digest, even if another has the same letters" with scenarios {
  with_books(() => {
    write_file("grid.txt", "silent\nlisten\nSilent")
    write_file("a.txt", "Tinsel hung. Listen, be silent, and listen.\n")
    tinsel = "  1 a.txt:1:1: [Tinsel] hung. Listen, be silent, and\n"
    silent = "SILENT: 2 phrases, 1 giveaway\n"
      + "  2 a.txt:1:14: Tinsel hung. [Listen], be silent, and listen.\n{tinsel}"
    listen = "LISTEN: 2 phrases, 2 giveaways\n{tinsel}"
      + "  1 a.txt:1:25: Tinsel hung. Listen, be [silent], and listen.\n"
    expect run_command("--answers grid.txt a.txt")
      == CommandResult { stdout: "{silent}\n{listen}\n{silent}", stderr: "8 finds in 33 letters\n" }
  })
}

test "a book that's named twice counts twice in each digest" with scenarios {
  with_books(() => {
    write_file("grid.txt", "Façe\nsit\nill-set (3-3)\n")
    write_file("a.txt", "It’s a CAFE, and its café is still, e’en so. Set ill, it lets ill pass.\n")
    expect run_command("--answers grid.txt --digest a.txt a.txt") == CommandResult {
      stdout: "FACE: 1 phrase, 0 giveaways\n"
        + "  4 a.txt:1:8: It’s a [CAFE], and its café is still, e’en so.\n\n"
        + "SIT: 1 phrase, 0 giveaways\n"
        + "  4 a.txt:1:1: [It’s] a CAFE, and its café is still,\n\n"
        + "ILL SET: 0 phrases, 2 giveaways\n",
      stderr: "8 finds in 98 letters\n",
    }
  })
}
