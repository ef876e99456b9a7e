#!/usr/bin/env python3
"""Applies two sheets of 25,000 edited rows each to 300 texts, and compares every byte with what a
plain replacement gives. Arguments: the number of texts, and of words in each."""
import random
import sys
from pathlib import Path

from large_corpus import Corpus, make_vocabulary, run

TEXTS, WORDS = map(int, sys.argv[1:] or (300, 5000))

rng = random.Random(1)
vocabulary = make_vocabulary(rng)


def saga():
    words = rng.choices(vocabulary, k=WORDS)
    for at in range(10, WORDS - 7, 59):
        words[at] = rng.choice(["konungr", "kon<lb/>ungr"])
        words[at + rng.randint(1, 7)] = "ok"
    return "".join(word + rng.choices([" ", ", ", ".\n"], [20, 2, 1])[0] for word in words)


def respelled(text):
    return text.replace("ungr", "ungur").replace("ok", "og")


corpus = Corpus(TEXTS)
original = [saga() for _ in range(TEXTS)]
wanted = [respelled(text) for text in original]
corpus.write(original)
for word in "konungr", "ok":
    run("gather", "sagas", word, "-o", word)
    sheet = Path(word).read_text("utf-8")
    Path(word).write_text(sheet.replace(f"▸{word}◂", respelled(word)), "utf-8")

for sheets in ["konungr", "ok"], ["ok", "konungr"]:
    run("apply", "sagas", *sheets)
    assert corpus.read() == wanted

run("undo", "sagas", "1")
assert corpus.read() == original

# Every text changes at both ends while the sheets are out.
corpus.write([f"Upphaf.\n{text}Endir.\n" for text in original])
run("apply", "sagas", "ok", "konungr")
assert corpus.read() == [f"Upphaf.\n{text}Endir.\n" for text in wanted]

# One sheet has been applied before. Only the other's rows come back, as they would alone.
corpus.write(original)
run("apply", "sagas", "ok")
run("apply", "sagas", "konungr", "ok", "--conflicts", "again", expected=1)
again = Path("again").read_text("utf-8")
assert again.count("# You wrote") == sum(text.count("ungr") for text in corpus.read())
Path("again").write_text(respelled(again), "utf-8")
run("apply", "sagas", "again")
assert corpus.read() == wanted
