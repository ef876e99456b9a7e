"""What the large tests share: made-up words, a corpus in sagas/, and a timed run of the program."""
import os
import subprocess
import time
from pathlib import Path

PROGRAM = os.environ["PROGRAM"]
SYLLABLES = "ha ra ld þó gu nn ve st ei rí kr sk al la gr ím fǫ ðu mæ lt".split()


def make_vocabulary(rng):
    return ["".join(rng.choices(SYLLABLES, k=rng.randint(1, 4))) for _ in range(20000)]


class Corpus:
    """A new folder, for `size` texts that are named by their numbers."""

    def __init__(self, size, suffix=""):
        os.mkdir("sagas")
        self.paths = [Path(f"sagas/{number}{suffix}") for number in range(size)]

    def write(self, texts):
        for path, text in zip(self.paths, texts):
            path.write_bytes(text.encode())

    def read(self):
        return [path.read_bytes().decode() for path in self.paths]


def run(*arguments, expected=0):
    start = time.monotonic()
    result = subprocess.run([PROGRAM, *arguments], capture_output=True, encoding="utf-8")
    summary = result.stdout.splitlines()[-1:]
    print(f"{time.monotonic() - start:.1f}s", *arguments, *summary, result.stderr.strip())
    assert result.returncode == expected
