#!/usr/bin/env python3
"""Checks that the built program's memory stays small and steady, however much it's given.

Most cases are run at two sizes, the second ten times the first.
"""
import os
import pathlib
import random
import re
import subprocess
import time

from helpers import MB, PROGRAM, measure, skip_unless_memory_can_be_read

# Four cores may hold sixteen books' finds, of 256 KB each.
MOST_FOR_ONE_BOOK = 8 * MB
MOST_FOR_A_SHELF = 16 * MB

# Waste in each core's heap is plainer with more cores. Each may hold four books' finds, and has
# 0.75 MB for searching. The program and the names of its books have 4 MB.
MANY_CORES = 16
MOST_FOR_MANY_CORES = MANY_CORES * 1.75 * MB + 4 * MB

# The lines for this many finds come to just over 200 KB.
NEARLY_ALL_THAT_IS_HELD = 2500
TOO_MANY_TO_HOLD = 4000

WINDOWS_1252 = ["--encoding", "windows-1252"]


def search(answer, books, pieces=(), meanwhile=lambda: None, cores=4, options=()):
    """Returns the peak memory, and the number of finds."""
    peak, _, summary = measure([*options, answer, *books], pieces, meanwhile, cores)
    finds = re.fullmatch(r"([\d,]+) finds? in [\d,]+ letters\n", summary)
    assert finds, summary
    return peak, int(finds[1].replace(",", ""))


def expect_steady(name, most, run):
    small, large = run(1), run(10)
    print(f"{name}: {small / MB:.1f} MB, then {large / MB:.1f} MB")
    assert large <= most, f"the memory isn't small for {name}"
    assert large <= small + most / 4, f"the memory isn't steady for {name}"


def one_book(filler, scale, options=()):
    """The filler is repeated for millions of bytes, and only the phrase around it is a find."""
    piece = filler * (4 * MB // len(filler))
    pieces = [b"dirty room ", *[piece] * scale, b" dirty room"]
    peak, finds = search("dormitory", [], pieces, options=options)
    assert finds >= 2
    return peak


def one_file(scale):
    pathlib.Path("long").write_bytes(PROSE * 10 * scale)
    return search("listen", ["long"])[0]


def long_shelf(scale):
    peak, finds = search("listen", ["prose"] * 200 * scale)
    assert finds == PROSE_FINDS * 200 * scale
    return peak


def converted_shelf(scale):
    """Each dash takes three times the room once it's in UTF-8."""
    pathlib.Path("dashes").write_bytes(("tea" + "—" * 70_000).encode("cp1252"))
    peak, finds = search("eat", ["dashes"] * 100 * scale, options=WINDOWS_1252)
    assert finds == 100 * scale
    return peak


def write_slowly():
    with open("slow", "wb") as pipe:
        time.sleep(1)
        pipe.write(b"tea")


def finds_behind_a_slow_book(scale):
    """While a pipe keeps everything waiting, the books after it have millions of finds to print."""
    pathlib.Path("crowded").write_bytes(b"tea " * 300_000 * scale)
    pathlib.Path("held").write_bytes(b"tea " * NEARLY_ALL_THAT_IS_HELD)
    peak, finds = search("eat", ["slow", "crowded", *["held"] * 40 * scale], meanwhile=write_slowly)
    assert finds == 1 + 400_000 * scale
    return peak


def expect_only_held_finds(name, find_counts):
    """However many books have had their finds held, only those held at one time take memory."""
    for count in set(find_counts):
        pathlib.Path(f"{count:04}").write_bytes(b"toe " + b"tea " * count)
    books = ["slow", *(f"{count:04}" for count in find_counts)]
    peak, finds = search("eat", books, meanwhile=write_slowly, cores=MANY_CORES)
    print(f"{name}: {peak / MB:.1f} MB")
    assert finds == 1 + sum(find_counts)
    assert peak <= MOST_FOR_MANY_CORES, f"the memory isn't small for {name}"


def drawn_shelf(seed):
    """Returns each book's number of finds. Most are held, and the rest take the other ways out."""
    draw = random.Random(seed)
    counts = [NEARLY_ALL_THAT_IS_HELD, TOO_MANY_TO_HOLD, 0, draw.randrange(TOO_MANY_TO_HOLD)]
    return draw.choices(counts, weights=[12, *(draw.randint(1, 4) for _ in range(3))], k=2000)


skip_unless_memory_can_be_read()
PROSE = subprocess.run([PROGRAM, "--invent", "300k"], capture_output=True, check=True).stdout
pathlib.Path("prose").write_bytes(PROSE)
PROSE_FINDS = search("listen", ["prose"])[1]
os.mkfifo("slow")

FILLERS = {
    "prose": PROSE,
    "one line": PROSE.replace(b"\n", b" "),
    "a word that could be in a find": b"o",
    "a word of accents": "ö".encode(),
    "a gap of spaces": b" ",
    "a gap of line breaks": b"\n",
    "a gap of dashes": "—".encode(),
    "a gap of soft hyphens": "\u00ad".encode(),
    "a gap that shows nothing": "\u202e".encode(),
    "a gap that isn't UTF-8": b"\x85",
    "long gaps between letters": b"o" + b"-" * 100_000,
    "nothing but finds": b"dirty room ",
}
for name, filler in FILLERS.items():
    expect_steady(name, MOST_FOR_ONE_BOOK, lambda scale: one_book(filler, scale))

for name, filler in {"a converted gap": b"\x85", "a converted word": b"\xf6"}.items():
    expect_steady(name, MOST_FOR_ONE_BOOK, lambda scale: one_book(filler, scale, WINDOWS_1252))

UNBROKEN_FILLERS = {"a gap of stops": b".", "a gap of paragraphs": b"\n", "broken finds": b"dirty.room."}
for name, filler in UNBROKEN_FILLERS.items():
    expect_steady(name, MOST_FOR_ONE_BOOK, lambda scale: one_book(filler, scale, ["--unbroken"]))

expect_steady("a converted shelf", MOST_FOR_A_SHELF, converted_shelf)
expect_steady("a long file", MOST_FOR_A_SHELF, one_file)
expect_steady("a long shelf", MOST_FOR_A_SHELF, long_shelf)
expect_steady("finds behind a slow book", MOST_FOR_A_SHELF, finds_behind_a_slow_book)
expect_only_held_finds("a long shelf of held books", [NEARLY_ALL_THAT_IS_HELD] * 2000)
for seed in range(3):
    expect_only_held_finds(f"mixed shelf {seed}", drawn_shelf(seed))
