#!/usr/bin/env python3
"""Takes a corpus of hundreds of sagas through each command, and compares every byte with what a
plain replacement gives. Arguments: the number of texts, and of words in each."""
import os
import random
import re
import subprocess
import sys
import time
from pathlib import Path

from large_corpus import PROGRAM, Corpus, make_vocabulary, run

TEXTS, WORDS = map(int, sys.argv[1:] or (400, 5000))

rng = random.Random(1)
vocabulary = make_vocabulary(rng)
vocabulary[3] = "konungr"
weights = [1 / rank for rank in range(1, len(vocabulary) + 1)]


def saga():
    parts = []
    for number, word in enumerate(rng.choices(vocabulary, weights, k=WORDS)):
        if number % 11 == 0:
            word = f'{word[:3]}<lb n="{number // 11}"/>{word[3:]}'
        parts += [word, rng.choices([" ", ", ", ".\n"], [20, 2, 1])[0]]
    return "".join(parts)


def respelled(text):
    return re.sub(r"(kon(<lb[^>]*>)?ung)r", r"\1ur", text)


corpus = Corpus(TEXTS)
original = [saga() for _ in range(TEXTS)]
wanted = [respelled(text) for text in original]
corpus.write(original)
run("gather", "sagas", "konungr", "-o", "sheet")
Path("sheet").write_bytes(Path("sheet").read_bytes().replace(b"konungr", b"konungur"))

# Kill a commit while it's exchanging files.
applying = subprocess.Popen([PROGRAM, "apply", "sagas", "sheet"], stdout=subprocess.DEVNULL)
while applying.poll() is None and Path("sagas/1").read_bytes() == original[1].encode():
    time.sleep(0.001)
applying.kill()
applying.wait()
run("recover", "sagas")
assert corpus.read() == (wanted if os.path.exists("sagas/.concord/commit-1") else original)

for _ in range(2):
    run("apply", "sagas", "sheet")
    assert corpus.read() == wanted

run("undo", "sagas", "1")
assert corpus.read() == original

# Every text changes at both ends while the sheet is out.
corpus.write([f"Upphaf.\n{text}Endir.\n" for text in original])
run("apply", "sagas", "sheet")
drifted = [f"Upphaf.\n{text}Endir.\n" for text in wanted]
assert corpus.read() == drifted

# The halves of every text change places. Only rows whose passages were cut in two come back.
cuts = [text.index(".\n", len(text) // 2) + 2 for text in original]
swapped = [f"{text[cut:]}\n{text[:cut]}" for text, cut in zip(original, cuts)]
corpus.write(swapped)
run("apply", "sagas", "sheet", "--conflicts", "again", expected=1)
assert [respelled(text) for text in corpus.read()] == [respelled(text) for text in swapped]
returned = Path("again").read_bytes().count(b"# You wrote")
unmade = sum(len(re.findall(r"kon(<lb[^>]*>)?ungr", text)) for text in corpus.read())
assert unmade <= returned < TEXTS
