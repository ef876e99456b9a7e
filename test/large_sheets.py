#!/usr/bin/env python3
"""Applies two sheets of 25,000 edited rows each to 300 texts, and compares every byte with what a
plain replacement gives. Arguments: the number of texts, and of words in each."""
import os
import random
import subprocess
import sys
import time
from pathlib import Path

PROGRAM = os.environ["PROGRAM"]
TEXTS, WORDS = map(int, sys.argv[1:] or (300, 5000))
SYLLABLES = "ha ra ld þó gu nn ve st ei rí kr sk al la gr ím fǫ ðu mæ lt".split()

rng = random.Random(1)
vocabulary = ["".join(rng.choices(SYLLABLES, k=rng.randint(1, 4))) for _ in range(20000)]


def saga():
    words = rng.choices(vocabulary, k=WORDS)
    for at in range(10, WORDS - 7, 59):
        words[at] = rng.choice(["konungr", "kon<lb/>ungr"])
        words[at + rng.randint(1, 7)] = "ok"
    return "".join(word + rng.choices([" ", ", ", ".\n"], [20, 2, 1])[0] for word in words)


def respelled(text):
    return text.replace("ungr", "ungur").replace("ok", "og")


def write(texts):
    for number, text in enumerate(texts):
        Path(f"sagas/{number}").write_bytes(text.encode())


def read():
    return [Path(f"sagas/{number}").read_bytes().decode() for number in range(TEXTS)]


def run(*arguments, expected=0):
    start = time.monotonic()
    result = subprocess.run([PROGRAM, *arguments], capture_output=True, encoding="utf-8")
    summary = result.stdout.splitlines()[-1:]
    print(f"{time.monotonic() - start:.1f}s", *arguments, *summary, result.stderr.strip())
    assert result.returncode == expected


os.mkdir("sagas")
original = [saga() for _ in range(TEXTS)]
wanted = [respelled(text) for text in original]
write(original)
for word in "konungr", "ok":
    run("gather", "sagas", word, "-o", word)
    sheet = Path(word).read_text("utf-8")
    Path(word).write_text(sheet.replace(f"▸{word}◂", respelled(word)), "utf-8")

for sheets in ["konungr", "ok"], ["ok", "konungr"]:
    run("apply", "sagas", *sheets)
    assert read() == wanted

run("undo", "sagas", "1")
assert read() == original

# Every text changes at both ends while the sheets are out.
write([f"Upphaf.\n{text}Endir.\n" for text in original])
run("apply", "sagas", "ok", "konungr")
assert read() == [f"Upphaf.\n{text}Endir.\n" for text in wanted]

# One sheet has been applied before. Only the other's rows come back, as they would alone.
write(original)
run("apply", "sagas", "ok")
run("apply", "sagas", "konungr", "ok", "--conflicts", "again", expected=1)
again = Path("again").read_text("utf-8")
assert again.count("# You wrote") == sum(text.count("ungr") for text in read())
Path("again").write_text(respelled(again), "utf-8")
run("apply", "sagas", "again")
assert read() == wanted
