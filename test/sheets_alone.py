#!/usr/bin/env python3
"""Compares an apply of three sheets with an apply of each alone, on generated texts that may have
changed since. Each sheet only edits its own words, so none contradicts another. Arguments: the
number of texts, and a seed."""
import itertools
import os
import random
import re
import subprocess
import sys
from collections import Counter
from pathlib import Path

PROGRAM = os.environ["PROGRAM"]
TEXTS, SEED = map(int, sys.argv[1:] or (1500, 1))

# Each sheet's words, and what its rows may make of them. Some of those type a marker.
SHEETS = {
    "king": (["kgr", "kongr"], ["konungr", "konungr", "gramr", "<lb/>kgr"]),
    "and": (["ok", "oc"], ["og", "og", "en"]),
    "earl": (["jarl"], ["iarl", "iarlinn"]),
}
WORDS = "kgr kon<lb/>gr ok oc Ok jarl".split() + "þá fór hann heim til þings um vár sat".split()

rng = random.Random(SEED)


def run(*arguments):
    result = subprocess.run([PROGRAM, *arguments], capture_output=True, encoding="utf-8")
    assert result.returncode in (0, 1), result.stderr
    return result.stdout.splitlines()


def edits_by(*sheets):
    return run("apply", "c", *sheets, "--dry-run")[:-1]


def phrase(most):
    return [word + rng.choice("   \n") for word in rng.choices(WORDS, k=rng.randint(1, most))]


def meddled(text):
    words = re.findall(r"\S+\s", text)
    at = rng.randint(0, len(words))
    changes = [words, words[at:] + words[:at], words[:at] + phrase(3) + words[at + 1 :]]
    return "".join(rng.choice(changes))


def compare():
    together = edits_by(*SHEETS)
    assert all(edits_by(*order) == together for order in itertools.permutations(SHEETS))
    alone = Counter(edit for sheet in SHEETS for edit in edits_by(sheet))
    assert Counter(together) == alone, (alone - Counter(together), Counter(together) - alone)
    print(len(together), "edits")


os.mkdir("c")
texts = [Path("c", str(number)) for number in range(TEXTS)]
for text in texts:
    text.write_text("".join(phrase(40)), "utf-8")

for sheet, (words, spellings) in SHEETS.items():
    run("gather", "c", *words, "-c", str(rng.choice([1, 2, 5])), "-o", sheet)
    gathered = Path(sheet).read_text("utf-8")
    edited = re.sub(r"▸(\w+)◂", lambda word: rng.choice([word[1], *spellings]), gathered)
    Path(sheet).write_text(edited, "utf-8")

compare()
for text in texts:
    text.write_text(meddled(text.read_text("utf-8")), "utf-8")
compare()

# One of the sheets has been applied before, and then all of them have.
run("apply", "c", "and")
compare()
run("apply", "c", *SHEETS)
assert edits_by(*SHEETS) == []
