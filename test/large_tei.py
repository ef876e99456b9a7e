#!/usr/bin/env python3
"""Takes about 50,000 rows in 300 transcriptions, with every word tagged, through gather and apply,
and compares every byte with what a plain replacement gives. Arguments: the number of texts, and of
words in each."""
import random
import sys
from pathlib import Path

from large_corpus import Corpus, make_vocabulary, run

TEXTS, WORDS = map(int, sys.argv[1:] or (300, 5000))
SPELLINGS = ["konungr", "k<ex>onung</ex>r", 'kon-\n  <lb break="no"/>ungr']

rng = random.Random(1)
vocabulary = [word.replace("þ", "&#254;") for word in make_vocabulary(rng)]


def saga():
    parts = ["<TEI><teiHeader>konungr</teiHeader><text><p>"]
    for number, word in enumerate(rng.choices(vocabulary, k=WORDS)):
        if number % 30 == 7:
            word = rng.choice(SPELLINGS)
        gap = rng.choices([" ", "<pc>,</pc> ", "\n<lb/>", ""], [20, 2, 2, 2])[0]
        parts.append(f'<w xml:id="w{number}" pos="x">{word}</w>{gap}')
    return "".join(parts) + "</p></text></TEI>\n"


def respelled(text):
    return text.replace("ungr</w>", "ungur</w>").replace("ung</ex>", "ungu</ex>")


corpus = Corpus(TEXTS, ".xml")
original = [saga() for _ in range(TEXTS)]
corpus.write(original)
run("gather", "sagas", "konungr", "--tei", "-o", "gathered")
gathered = Path("gathered").read_bytes()
Path("sheet").write_bytes(gathered.replace(b"konungr", b"konungur"))
for _ in range(2):
    run("apply", "sagas", "sheet")
    assert corpus.read() == [respelled(text) for text in original]

# Every text gains markup while the sheet is out, or words too.
for addition in ["<pb/>", "<head>Upphaf</head>\n"]:
    changed = [text.replace("<p>", f"{addition}<p>") for text in original]
    corpus.write(changed)
    run("apply", "sagas", "sheet")
    assert corpus.read() == [respelled(text) for text in changed]

# A third of the rows put a space where their word is divided. Only those come back.
corpus.write(original)
Path("split").write_bytes(gathered.replace(b"konungr", b"kon ungr"))
run("apply", "sagas", "split", "--conflicts", "again", expected=1)
assert corpus.read() == [
    text.replace(">konungr</w", ">kon ungr</w").replace("onung<", "on ung<") for text in original
]
divided = sum(text.count("break=") for text in original)
assert Path("again").read_bytes().count(b"# Without your edit") == divided
