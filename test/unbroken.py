#!/usr/bin/env python3
"""Checks that --unbroken prints the lines of a plain search, less just those of broken finds.

Whether a find is broken is read from the book, at the place that its line gives. The books take
several reads, and many of their gaps are too long to be kept whole from one read to the next.
"""
import os
import pathlib
import random
import re
import subprocess

PROGRAM = os.environ["PROGRAM"]
WORDS = "a t e é at ta tea eat t'a t’e".split()
MARKS = [*".!?;:…", *",-—“”()", "\n", "\n", "\n", "\r\n", "\r\n", "\r"]
FILLERS = " -—\u00ad"
ANSWERS = ["tea", "at a tea"]
BREAK = re.compile(r"[.!?;:…]|\n\W*\n")


def drawn_gap():
    if rng.random() < 0.5:
        return " "
    pieces = rng.choices(MARKS, k=rng.randint(1, 2))
    pieces += [rng.choice(FILLERS) * rng.choice([1, 30, 140, 400]) for _ in range(rng.randint(0, 2))]
    return "".join(rng.sample(pieces, len(pieces)))


def is_broken(line, answer):
    name, row, column, _ = line.split(":", 3)
    start = LINE_STARTS[name][int(row) - 1] + int(column) - 1
    phrase = re.compile(rf"\w(\W*\w){{{len(answer.replace(' ', '')) - 1}}}").match(BOOKS[name], start)
    return bool(BREAK.search(phrase[0]))


def ferret(arguments, encoding, cores):
    run = subprocess.run(
        [PROGRAM, *arguments, "--encoding", encoding],
        input=BOOKS["-"].encode(encoding),
        capture_output=True,
        env={**os.environ, "STET_CORES": str(cores)},
        timeout=40,
    )
    return run.returncode, run.stdout.decode().splitlines(), run.stderr.decode()


rng = random.Random(1)
BOOKS = {
    name: "".join(rng.choice(WORDS) + drawn_gap() for _ in range(size))
    for name, size in {"long": 30_000, "tiny": 9, "short": 2000, "-": 10_000}.items()
}
LINE_STARTS = {
    name: [0] + [match.end() for match in re.finditer("\n", text)] for name, text in BOOKS.items()
}

for encoding in ["utf-8", "windows-1252"]:
    for name, text in BOOKS.items():
        pathlib.Path(name).write_bytes(text.encode(encoding))

    for names, cores in [(["long"], 1), (["short", "long", "-", *["tiny", "short"] * 9], 16)]:
        for answer in ANSWERS:
            _, lines, closing = ferret([answer, *names], encoding, cores)
            kept = [line for line in lines if not is_broken(line, answer)]
            assert 1 < len(kept) < len(lines)
            expected = 0, kept, f"{len(kept):,} finds in {closing.partition(' in ')[2]}"
            run = ferret(["--unbroken", answer, *names], encoding, cores)
            assert run == expected, (answer, names, encoding)
