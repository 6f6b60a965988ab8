"""Writes a shelf of 200 stand-in novels to time the search on: python3 bench/shelf.py FOLDER

Each has half a million letters. Its words are drawn by their frequency in English fiction, with
the rarer ones taken from Python's own manual, and set out with curly quotes, dashes and accents.
"""
import itertools
import pathlib
import random
import re
import sys
import textwrap
from pydoc_data.topics import topics

COMMON = """the and of to a I in was he that it her his you she had with as for not at but be on
him my is have said me all so by they which this from were no would one if there what been an or
when could we very are them up out do will their more into your now who little then some than
about any like time know did man must much well only upon see never before can should good how
such over down old think made am come own after other again has go say thought great us too
might here way eyes long went came two our day hand first back face where shall himself nothing
don’t it’s I’m didn’t can’t looked away without room house being still every last life make
though just ever head these most even door may through young those while night something tell
take look mind always seemed once yet off father mother saw heart moment dear felt let""".split()
PHRASES = "of the,in the,to the,it was,on the,he had,there was,one of the,he said,at last".split(",")
ACCENTED = "café naïve fiancée Zoë château rôle déjà señor Brontë façade".split()


def vocabulary():
    rare = sorted(set(re.findall(r"\b[a-z]{4,}\b", " ".join(topics.values()))) - set(COMMON))
    random.Random(0).shuffle(rare)
    weights = [0.13 / (rank + 2.7) for rank in range(len(COMMON))]
    weights += [0.15 / (rank + len(COMMON)) for rank in range(len(rare))]
    weights += [0.002] * len(PHRASES) + [0.0001] * len(ACCENTED)
    return COMMON + rare + PHRASES + ACCENTED, list(itertools.accumulate(weights))


def sentence(rng, words, weights):
    drawn = rng.choices(words, cum_weights=weights, k=rng.randint(4, 26))
    gaps = rng.choices([" ", ", ", "; ", "—", "-"], [900, 80, 8, 7, 5], k=len(drawn) - 1)
    text = "".join(map("".join, zip(drawn, gaps + [rng.choice("......?!")])))
    text = text[0].upper() + text[1:]
    return f"“{text}”" if rng.random() < 0.35 else text


def novel(rng, words, weights):
    letters = 0
    while letters < 500_000:
        paragraph = " ".join(sentence(rng, words, weights) for _ in range(rng.randint(1, 7)))
        letters += sum(map(str.isalpha, paragraph))
        yield textwrap.fill(paragraph, 72) + "\n"


folder = pathlib.Path(sys.argv[1])
folder.mkdir(parents=True, exist_ok=True)
words, weights = vocabulary()
for number in range(200):
    text = "\n".join(novel(random.Random(number), words, weights))
    (folder / f"{number:03}.txt").write_text(text, encoding="utf-8")
