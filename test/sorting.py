#!/usr/bin/env python3
"""Compares the built program's finds with those from sorting the letters of every phrase.

It shares no code with the program. The book is made-up prose, long enough to take many reads.
"""
import os
import re
import subprocess
import sys
import unicodedata

PROGRAM = os.environ["PROGRAM"]
SIZE = sys.argv[1] if len(sys.argv) > 1 else "1M"
WORD = re.compile(r"[^\W_]+(?:['’‘`´][^\W_]+)*")
FIND = re.compile(r"book:(\d+):(\d+): .*\[(.*)\].*")


def letters_of(text):
    return re.sub("[^a-z]", "", unicodedata.normalize("NFKD", text).lower())


def finds_by_sorting(words, answer):
    wanted = sorted(letters_of(answer))
    for first, (line, column, letters) in enumerate(words):
        following = first + 1
        while len(letters) < len(wanted) and following < len(words):
            letters += words[following][2]
            following += 1
        if sorted(letters) == wanted:
            yield line, column, letters


def finds_by_program(answer):
    run = subprocess.run([PROGRAM, answer, "book"], capture_output=True, check=True)
    for row in run.stdout.decode().splitlines():
        line, column, phrase = FIND.fullmatch(row).groups()
        yield int(line), int(column), letters_of(phrase)


with open("book", "wb") as book:
    subprocess.run([PROGRAM, "--invent", SIZE], stdout=book, check=True)

with open("book", encoding="utf-8") as book:
    words = [
        (line, word.start() + 1, letters_of(word.group()))
        for line, text in enumerate(book, 1)
        for word in WORD.finditer(text)
    ]

long_answer = "".join(letters for _, _, letters in words[5000:5014])[::-1]
for answer in ["a", "the", "face", "tins", "listen", "Dormitory", "astronomer", long_answer]:
    expected = list(finds_by_sorting(words, answer))
    assert expected, f"the book has nothing to find for {answer}"
    assert list(finds_by_program(answer)) == expected, f"the finds differ for {answer}"
