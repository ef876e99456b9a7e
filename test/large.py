#!/usr/bin/env python3
"""Takes a corpus of hundreds of sagas through each command, and compares every byte with what a
plain replacement gives. Arguments: the number of texts, and of words in each."""
import os
import random
import re
import subprocess
import sys
import time
from pathlib import Path

PROGRAM = os.environ["PROGRAM"]
TEXTS, WORDS = map(int, sys.argv[1:] or (400, 5000))
SYLLABLES = "ha ra ld þó gu nn ve st ei rí kr sk al la gr ím fǫ ðu mæ lt".split()

rng = random.Random(1)
vocabulary = ["".join(rng.choices(SYLLABLES, k=rng.randint(1, 4))) for _ in range(20000)]
vocabulary[3] = "konungr"
weights = [1 / rank for rank in range(1, len(vocabulary) + 1)]


def saga():
    parts = []
    for number, word in enumerate(rng.choices(vocabulary, weights, k=WORDS)):
        if number % 11 == 0:
            word = f'{word[:3]}<lb n="{number // 11}"/>{word[3:]}'
        parts += [word, rng.choices([" ", ", ", ".\n"], [20, 2, 1])[0]]
    return "".join(parts)


def respelled(text):
    return re.sub(r"(kon(<lb[^>]*>)?ung)r", r"\1ur", text)


def write(texts):
    for number, text in enumerate(texts):
        Path(f"sagas/{number}").write_bytes(text.encode())


def read():
    return [Path(f"sagas/{number}").read_bytes().decode() for number in range(TEXTS)]


def run(*arguments, expected=0):
    start = time.monotonic()
    result = subprocess.run([PROGRAM, *arguments], capture_output=True, encoding="utf-8")
    summary = result.stdout.splitlines()[-1:]
    print(f"{time.monotonic() - start:.1f}s", *arguments, *summary, result.stderr.strip())
    assert result.returncode == expected


os.mkdir("sagas")
original = [saga() for _ in range(TEXTS)]
wanted = [respelled(text) for text in original]
write(original)
run("gather", "sagas", "konungr", "-o", "sheet")
Path("sheet").write_bytes(Path("sheet").read_bytes().replace(b"konungr", b"konungur"))

# Kill a commit while it's exchanging files.
applying = subprocess.Popen([PROGRAM, "apply", "sagas", "sheet"], stdout=subprocess.DEVNULL)
while applying.poll() is None and Path("sagas/1").read_bytes() == original[1].encode():
    time.sleep(0.001)
applying.kill()
applying.wait()
run("recover", "sagas")
assert read() == (wanted if os.path.exists("sagas/.concord/commit-1") else original)

for _ in range(2):
    run("apply", "sagas", "sheet")
    assert read() == wanted

run("undo", "sagas", "1")
assert read() == original

# Every text changes at both ends while the sheet is out.
write([f"Upphaf.\n{text}Endir.\n" for text in original])
run("apply", "sagas", "sheet")
drifted = [f"Upphaf.\n{text}Endir.\n" for text in wanted]
assert read() == drifted

# The halves of every text change places. Only rows whose passages were cut in two come back.
cuts = [text.index(".\n", len(text) // 2) + 2 for text in original]
swapped = [f"{text[cut:]}\n{text[:cut]}" for text, cut in zip(original, cuts)]
write(swapped)
run("apply", "sagas", "sheet", "--conflicts", "again", expected=1)
assert [respelled(text) for text in read()] == [respelled(text) for text in swapped]
returned = Path("again").read_bytes().count(b"# You wrote")
assert sum(len(re.findall(r"kon(<lb[^>]*>)?ungr", text)) for text in read()) <= returned < TEXTS
