#!/usr/bin/env python3
"""Checks how drawn books are read, and which are warned about, against Python's own codecs."""
import codecs
import os
import pathlib
import random
import subprocess

PROGRAM = os.environ["PROGRAM"]
WARNING = (
    "ferret: {}: its encoding is unclear; only if it's wholly in Windows-1252, "
    "search it by itself with --encoding windows-1252\n"
)
READ_BYTES = 1 << 16

# Windows reads its five unassigned bytes as the control characters with the same numbers.
WINDOWS_1252 = [bytes([code]).decode("cp1252", "ignore") or chr(code) for code in range(256)]

# A book is drawn from some of these kinds of piece. In Windows-1252, the second kind has accented
# letters and the punctuation after them.
ASCII = [b" face ", b"caf", b"CAF", b"fa", b" ", b" ", b"\n", b"'", b"z" * 30, b"-" * 200]
MULTIBYTE = [b"\xc9\x94", b"\xe9\x85\x94", b"\xc9\xa0", b"\xdf\x93"]
MULTIBYTE += [char.encode() for char in "é’—\ufeff\ufffd𐐀"]
STRAY = [b" \x93", b"\xe9 ", b" \xe7e", b"\xe2\x80 ", b"\xed\xa0\x80", b"\xc0\xaf"]
STRAY += [b" " + b"\x85" * 200]
ANY = [bytes([code]) for code in range(0x80, 0x100)]


def reading(book, encoding):
    """Returns the text that the book should be read as, and whether it needs the warning."""
    is_marked = book.startswith(codecs.BOM_UTF8)
    if encoding == "windows-1252" and not is_marked:
        return book.decode("latin-1").translate(WINDOWS_1252), False

    escaped = book.decode("utf-8-sig", "surrogateescape")
    text = escaped.translate({0xDC00 + code: WINDOWS_1252[code] for code in range(0x80, 0x100)})
    is_mixed = text != escaped and not book.decode("utf-8", "ignore").isascii()
    return text, is_mixed and not is_marked and not encoding


def search(names, book, encoding=None, cores=1):
    """Returns the exit code, and the lines of both outputs in the order that they were written."""
    pathlib.Path("book").write_bytes(book)
    run = subprocess.run(
        [PROGRAM, "face", *names, *(["--encoding", encoding] if encoding else [])],
        input=book,
        stdout=subprocess.PIPE,
        stderr=subprocess.STDOUT,
        env={**os.environ, "STET_CORES": str(cores)},
        timeout=40,
    )
    return run.returncode, [line.decode() for line in run.stdout.splitlines(keepends=True)]


def is_searched_rightly(book, encoding):
    text, needs_warning = reading(book, encoding)
    in_utf8 = text.encode("utf-8-sig")
    alone = {
        name: search([name], in_utf8)[1][:-1] + [WARNING.format(name)] * needs_warning
        for name in ["book", "-"]
    }
    alone["other"] = ["other:1:1: [face]\n"]
    shelf = ["book", "other", "-", "other", "book"]
    for names, cores in [(["book"], 1), (["-"], 1), (shelf, 1), (shelf, 4)]:
        code, lines = search(names, in_utf8)
        expected = [line for name in names for line in alone[name]] + lines[-1:]
        if search(names, book, encoding, cores) != (code, expected):
            return False
    return True


def drawn_book(rng):
    pieces = ASCII + rng.choice([[], MULTIBYTE, STRAY, MULTIBYTE + STRAY, rng.sample(ANY, 12)])
    start = rng.choice([b"", b"", codecs.BOM_UTF8]) + b" " * rng.choice([1, READ_BYTES - 99])
    return start + b"".join(rng.choices(pieces, k=rng.choice([3, 30, 3000])))


rng = random.Random(1)
books = [drawn_book(rng) for _ in range(60)]
books.append(b"".join(b"caf" + byte + b" face " for byte in ANY))

# A read or the book's end may cut a character anywhere, and the two kinds may be reads apart.
for first in [b"", b"\x85", "’".encode()]:
    for cut in range(1, 5):
        start = (b"face " + first).ljust(READ_BYTES - cut)
        books += [start + "𐐀".encode()[:cut], start + "𐐀".encode() + b" face" * 20]
    books += [b"face " + first + b" " * 3 * READ_BYTES + last for last in [b"\xe9", "é".encode()]]

pathlib.Path("other").write_text("face")
wrong = {}
for number, book in enumerate(books):
    for encoding in [None, "utf-8", "windows-1252"]:
        if not is_searched_rightly(book, encoding):
            wrong.setdefault(encoding, number)

assert not wrong, f"the first book that goes wrong with each encoding: {wrong}"
