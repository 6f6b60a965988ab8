#!/usr/bin/env python3
"""Checks that a digest's memory doesn't grow with repeated finds, giveaways or the books' length.

Each case is run at two sizes, the second ten times the first.
"""
import itertools
import pathlib
import subprocess

from helpers import MB, PROGRAM, measure, skip_unless_memory_can_be_read

ALPHABET = "abcdefghijklmnopqrstuvwxyz"
ANSWERS = ["eat", "listen", "dormitory", ALPHABET]


def digest(books, pieces=()):
    """Returns the peak memory, and the digests."""
    peak, output, _ = measure(["--answers", "list", *books], pieces, keep_output=True)
    return peak, output


def repeated_finds(scale):
    peak, output = digest([], [b"tea z " * 100_000] * scale)
    assert output.startswith(f"EAT: 1 phrase, 0 giveaways\n  {100_000 * scale:,} -:1:1: [tea]")
    return peak


def different_giveaways(scale):
    """The alphabet is split into words in a new way each time."""
    splits = itertools.islice(itertools.product(["", " "], repeat=18), 20_000 * scale)
    lines = ("".join(map("".join, zip(ALPHABET, gaps))) + ALPHABET[18:] + " 0\n" for gaps in splits)
    peak, output = digest([], ["".join(lines).encode()])
    assert f"{ALPHABET.upper()}: 0 phrases, {20_000 * scale:,} giveaways\n" in output
    return peak


def long_gap(scale):
    peak, output = digest([], [b"dirty", *[b"-" * 2 * MB] * scale, b"room"])
    assert "DORMITORY: 1 phrase, 0 giveaways\n" in output
    return peak


def long_file(scale):
    pathlib.Path("long").write_bytes(PROSE * 50 * scale)
    return digest(["long"])[0]


def long_shelf(scale):
    return digest(["prose"] * 200 * scale)[0]


skip_unless_memory_can_be_read()
PROSE = subprocess.run([PROGRAM, "--invent", "30k"], capture_output=True, check=True).stdout
pathlib.Path("prose").write_bytes(PROSE)
pathlib.Path("list").write_text("\n".join(ANSWERS))

for case in [repeated_finds, different_giveaways, long_gap, long_file, long_shelf]:
    small, large = case(1), case(10)
    print(f"{case.__name__}: {small / MB:.1f} MB, then {large / MB:.1f} MB")
    assert large <= 12 * MB, f"the memory isn't small for {case.__name__}"
    assert large <= small + 3 * MB, f"the memory isn't steady for {case.__name__}"
