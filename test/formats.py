#!/usr/bin/env python3
"""Checks that however a book is encoded or packed, it gives its text's finds or is reported."""
import bz2
import gzip
import io
import lzma
import os
import pathlib
import random
import subprocess
import zipfile

PROGRAM = os.environ["PROGRAM"]


def zipped(text):
    packed = io.BytesIO()
    with zipfile.ZipFile(packed, "w") as archive:
        archive.writestr(zipfile.ZipInfo("chapter.xhtml"), text, zipfile.ZIP_DEFLATED)
    return packed.getvalue()


def encoded(encoding, mark=""):
    return lambda text: (mark + text).encode(encoding)


# These have to be searched, so that refusing every book wouldn't do.
READABLE = {
    "UTF-8": encoded("utf-8"),
    "UTF-8 with a mark": encoded("utf-8", "\ufeff"),
    "Windows-1252": encoded("cp1252"),
}

OTHERS = {
    "zip": zipped,
    "gzip": lambda text: gzip.compress(text.encode(), mtime=1),
    "bzip2": lambda text: bz2.compress(text.encode()),
    "xz": lambda text: lzma.compress(text.encode(), preset=0),
}
for wide in ["utf-16le", "utf-16be", "utf-32le", "utf-32be"]:
    OTHERS[wide] = encoded(wide)
    OTHERS[f"{wide} with a mark"] = encoded(wide, "\ufeff")


def search(answer, books, contents):
    pathlib.Path("book").write_bytes(contents)
    run = subprocess.run([PROGRAM, answer, *books], input=contents, capture_output=True, timeout=40)
    return run.returncode, run.stdout, run.stderr


rng = random.Random(1)
wrong = set()
for letters in [1, 300, 5000, 100_000] * 2:
    invent = [PROGRAM, "--invent", str(letters), "--seed", str(rng.randrange(1000))]
    text = rng.choice(["", "“", "\n"]) + subprocess.check_output(invent).decode()
    answer = rng.choice(text.split())
    for books in [["book"], ["-"], ["book", "book"]]:
        expected = search(answer, books, text.encode())
        assert expected[0] == 0, f"the book has nothing to find for {answer}"
        for name, save in (READABLE | OTHERS).items():
            code, finds, messages = found = search(answer, books, save(text))
            is_reported = code == 2 and not finds and f"ferret: {books[0]}: ".encode() in messages
            if found != expected and not (is_reported and name in OTHERS):
                wrong.add(name)

assert not wrong, f"these give the wrong finds: {', '.join(sorted(wrong))}"
