#!/usr/bin/env python3
"""Checks that --unbroken prints the lines of a plain search, less just those of broken finds.

Whether a find is broken is read from the book, at the place that its line gives. The books take
several reads, and many of their gaps are too long to be kept whole from one read to the next.
"""
import random
import re

from helpers import Shelf

WORDS = "a t e é at ta tea eat t'a t’e".split()
PUNCTUATION = [*".!?;:…", *",-—“”()", "\n", "\n", "\n", "\r\n", "\r\n", "\r"]
FILLERS = " -—\u00ad"
ANSWERS = ["tea", "at a tea"]
BREAK = re.compile(r"[.!?;:…]|\n\W*\n")


def drawn_gap():
    if rng.random() < 0.5:
        return " "
    pieces = rng.choices(PUNCTUATION, k=rng.randint(1, 2))
    pieces += [rng.choice(FILLERS) * rng.choice([1, 30, 140, 400]) for _ in range(rng.randint(0, 2))]
    return "".join(rng.sample(pieces, len(pieces)))


def is_broken(shelf, line, answer):
    book, start = shelf.locate(line)
    phrase = re.compile(rf"\w(\W*\w){{{len(answer.replace(' ', '')) - 1}}}").match(book, start)
    return bool(BREAK.search(phrase[0]))


rng = random.Random(1)
BOOKS = {
    name: "".join(rng.choice(WORDS) + drawn_gap() for _ in range(size))
    for name, size in {"long": 30_000, "tiny": 9, "short": 2000, "-": 10_000}.items()
}

for encoding in ["utf-8", "windows-1252"]:
    shelf = Shelf(BOOKS, encoding)
    for names, cores in [(["long"], 1), (["short", "long", "-", *["tiny", "short"] * 9], 16)]:
        for answer in ANSWERS:
            arguments = [answer, *names, "--encoding", encoding]
            _, output, closing = shelf.ferret(arguments, cores)
            lines = output.splitlines(keepends=True)
            kept = [line for line in lines if not is_broken(shelf, line, answer)]
            assert 1 < len(kept) < len(lines)
            expected = 0, "".join(kept), f"{len(kept):,} finds in {closing.partition(' in ')[2]}"
            run = shelf.ferret(["--unbroken", *arguments], cores)
            assert run == expected, (answer, names, encoding)
