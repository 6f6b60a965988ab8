#!/usr/bin/env python3
"""Compares the built program's digests with those worked out from the lines of its plain searches.

A find's words are read from the book, at the place that its line gives. The books are drawn from
few letters, so they have many phrases, giveaways and ties, and most take several reads.
"""
import collections
import itertools
import pathlib
import random
import re
import unicodedata

from helpers import Shelf

WORDS = "a A t e É at ta tea Tea eat ate eta æt eæ t'a t’e t‘a t`e a´t te\u00ada e\u0301at zzz 7 я".split()
GAPS = [" "] * 40 + [", ", "\n", "\r\n\r\n", "-", "—", "''", "' "] * 3

# A quote cuts these short, and all but the last two part words.
HIDDEN = "\u00ad" * 140
GAPS += [" " * 300, HIDDEN + " ", HIDDEN + "''", "'" + HIDDEN + "'", HIDDEN, HIDDEN + "'"]

# Each is what's typed, and its heading. The last has more letters than a find has context.
ANSWERS = [
    ("tea", "TEA"), ("Eat", "EAT"), ("tea", "TEA"), ("a", "A"), ("ta-é", "TA E"), ("t'æ", "TAE"),
    ("at a tea", "AT A TEA"), ("e e a", "E E A"), ("xyz", "XYZ"), ("eat" * 9, "EAT" * 9),
]


def words_from(text, size):
    """Returns the words that the text starts with, which have this many letters in all."""
    kept = re.sub("[\u00ad\u0301]", "", unicodedata.normalize("NFD", text))
    kept = re.sub(r"(?<=\w)['’‘`´](?=\w)", "", kept).upper().replace("Æ", "AE")
    words = []
    for word in re.finditer(r"\w+", kept):
        words.append(word[0])
        size -= len(word[0])
        if size == 0:
            return tuple(words)
    raise AssertionError(f"a find isn't whole words: {text[:80]!r}")


def counted(number, noun):
    return f"{number:,} {noun}{'s' * (number != 1)}"


def expected_digest(typed, heading, names, options):
    """Returns the digest, how many finds it lists, and the closing line from its letters on."""
    _, output, closing = shelf.ferret([*options, typed, *names])
    answer = heading.split()
    counts, first_lines, giveaways = collections.Counter(), {}, 0
    for line in output.splitlines():
        book, start = shelf.locate(line)
        words = words_from(book[start : start + 60 * len(heading) + 400], len("".join(answer)))
        if "".join(words) == "".join(answer) or sorted(words) == sorted(answer):
            giveaways += 1
        else:
            counts[words] += 1
            first_lines.setdefault(words, line)

    lines = [f"{heading}: {counted(len(counts), 'phrase')}, {counted(giveaways, 'giveaway')}\n"]
    lines += [f"  {count:,} {first_lines[words]}\n" for words, count in counts.most_common()]
    return "".join(lines), sum(counts.values()), closing.partition(" in ")[2]


def expected_run(digests):
    listed = sum(finds for _, finds, _ in digests)
    output = "\n".join(digest for digest, _, _ in digests)
    return 0 if listed else 1, output, f"{counted(listed, 'find')} in {digests[0][2]}"


rng = random.Random(1)
BOOKS = {
    name: "".join(rng.choice(WORDS) + rng.choice(GAPS) for _ in range(size))
    for name, size in {"long": 9000, "tiny": 9, "empty": 0, "short": 900, "-": 5000}.items()
}
shelf = Shelf(BOOKS)

BOOKS_TO_NAME = [["long"], ["-"], ["long", "tiny", "empty", "-", "short", "long", *["tiny"] * 30]]
for names, options in itertools.product(BOOKS_TO_NAME, [[], ["--unbroken"]]):
    expected = {answer: expected_digest(*answer, names, options) for answer in ANSWERS}
    assert [heading for (_, heading), found in expected.items() if found[1] == 0] == ["A", "XYZ"]
    for answer in ANSWERS:
        run = shelf.ferret([*options, "--digest", answer[0], *names])
        assert run == expected_run([expected[answer]]), (options, answer)

    for cores in [1, 2, 4, 16]:
        answers = rng.sample(ANSWERS, len(ANSWERS))
        pathlib.Path("list").write_bytes("\n".join(typed for typed, _ in answers).encode())
        run = shelf.ferret([*options, "--answers", "list", *names], cores)
        assert run == expected_run([expected[answer] for answer in answers]), (cores, answers, names)

# A very long answer changes how much is read at a time, wherever it is in the list.
LONG = "ab" * 50_000
pathlib.Path("wide").write_text(f"tea {'ba' * 50_000} eta, ate z " * 9)
alone = {typed: shelf.ferret(["--digest", typed, "wide", "long"])[1] for typed in ["eat", LONG, "tea"]}
assert alone[LONG].startswith(f"{LONG.upper()}: 1 phrase, 0 giveaways\n  9 wide:1:5: tea [baba")
for answers in itertools.permutations(alone):
    pathlib.Path("list").write_text("\n".join(answers))
    output = shelf.ferret(["--answers", "list", "wide", "long"])[1]
    assert output == "\n".join(alone[typed] for typed in answers), list(map(len, answers))
