#!/usr/bin/env python3
"""Checks that a digest's memory doesn't grow with repeated finds, giveaways or the books' length.

Each case is run at two sizes, the second ten times the first. As in test/memory.py, standard input
is the last book, and is held open until the program's peak memory has been read from /proc.
"""
import itertools
import os
import pathlib
import subprocess
import sys
import threading

PROGRAM = os.environ["PROGRAM"]
MB = 1 << 20
ALPHABET = "abcdefghijklmnopqrstuvwxyz"
ANSWERS = ["eat", "listen", "dormitory", ALPHABET]


def digest(books, pieces=()):
    """Returns the peak memory, and the digests."""
    child = subprocess.Popen(
        [PROGRAM, "--answers", "list", *books, "-"],
        stdin=subprocess.PIPE,
        stdout=subprocess.PIPE,
        stderr=subprocess.DEVNULL,
        env={**os.environ, "STET_CORES": "4"},
    )
    timer = threading.Timer(40, child.kill)
    timer.daemon = True
    timer.start()

    # The last piece is more than a pipe holds, so it can't be written until its turn has come.
    for piece in [*pieces, b" " * MB]:
        child.stdin.write(piece)
    child.stdin.flush()
    status = pathlib.Path(f"/proc/{child.pid}/status").read_text()
    output = child.communicate()[0].decode()
    timer.cancel()
    return int(status.split("VmHWM:")[1].split()[0]) << 10, output


def repeated_finds(scale):
    peak, output = digest([], [b"tea z " * 100_000] * scale)
    assert output.startswith(f"EAT: 1 phrase, 0 giveaways\n  {100_000 * scale:,} -:1:1: [tea]")
    return peak


def different_giveaways(scale):
    """The alphabet is split into words in a new way each time."""
    splits = itertools.islice(itertools.product(["", " "], repeat=18), 20_000 * scale)
    lines = ("".join(map("".join, zip(ALPHABET, gaps))) + ALPHABET[18:] + " 0\n" for gaps in splits)
    peak, output = digest([], ["".join(lines).encode()])
    assert f"{ALPHABET.upper()}: 0 phrases, {20_000 * scale:,} giveaways\n" in output
    return peak


def long_gap(scale):
    peak, output = digest([], [b"dirty", *[b"-" * 2 * MB] * scale, b"room"])
    assert "DORMITORY: 1 phrase, 0 giveaways\n" in output
    return peak


def long_file(scale):
    pathlib.Path("long").write_bytes(PROSE * 50 * scale)
    return digest(["long"])[0]


def long_shelf(scale):
    return digest(["prose"] * 200 * scale)[0]


if not os.path.exists("/proc/self/status"):
    pathlib.Path(os.environ["SKIP_FILE"]).write_text("there's no /proc to read the memory from")
    sys.exit()

PROSE = subprocess.run([PROGRAM, "--invent", "30k"], capture_output=True, check=True).stdout
pathlib.Path("prose").write_bytes(PROSE)
pathlib.Path("list").write_text("\n".join(ANSWERS))

for case in [repeated_finds, different_giveaways, long_gap, long_file, long_shelf]:
    small, large = case(1), case(10)
    print(f"{case.__name__}: {small / MB:.1f} MB, then {large / MB:.1f} MB")
    assert large <= 12 * MB, f"the memory isn't small for {case.__name__}"
    assert large <= small + 3 * MB, f"the memory isn't steady for {case.__name__}"
