#!/usr/bin/env python3
"""Compares `--tei` with a plain model, on generated transcriptions and edits. The model is written
from README.md, and parses with expat, so it shares no code with the program. Arguments: the number
of texts, and a seed."""
import os
import random
import re
import shutil
import subprocess
import sys
from pathlib import Path
from xml.parsers import expat

PROGRAM = os.environ["PROGRAM"]
TEXTS, SEED = map(int, sys.argv[1:] or (2000, 1))
HIDDEN = "teiHeader note del am".split()
ALTERNATIVES = "abbr sic orig".split()
INSIDE_WORDS = "ex hi c g add supplied unclear subst choice expan corr reg".split()
LEAVES = ["a", "b", "ok", "&#254;", "é", " ", " ", "\n", "-", ",", "]", ">", "&amp;", "&lt;"]
LEAVES += ["<lb/>", "<lb n='>'/>", "<pb break='no'/>", "-\n <lb break='no'/>", "<!--a-->", "<?a?>"]
LEAVES += ["<![CDATA[<a>]]>", "&#32;", "&#x2d;", "&#xd;", "\t"]
TYPED = ["", "", "a", "x", "þ", " ", " y ", ",", "-", "↵", "]", "]]", ">", "&", "<", "¦"]
TAG = re.compile(r"<!--.*?-->|<!\[CDATA\[.*?]]>|<(?:[^>']|'[^']*')*>")

# While a text is being read, these stand for markup that ends a word, and for a break inside one.
ENDS, JOINS = "\1", "\2"

rng = random.Random(SEED)


def read(document):
    """Returns how a document reads, and the characters that its breaks hide."""
    parts, names, hidden, in_cdata = [], [""], [False], []

    def tag(name, is_break=False):
        if not hidden[-1] and name not in INSIDE_WORDS:
            parts.append(JOINS if is_break and name in ("lb", "cb", "pb") else ENDS)

    def start(full_name, attributes):
        name = full_name.split(":")[-1]
        is_passed_over = name in ALTERNATIVES and names[-1] == "choice"
        hidden.append(hidden[-1] or name in HIDDEN or is_passed_over)
        names.append(name)
        tag(name, attributes.get("break") == "no")

    def end(_):
        tag(names.pop())
        hidden.pop()

    parser = expat.ParserCreate()
    parser.StartElementHandler, parser.EndElementHandler = start, end
    parser.StartCdataSectionHandler = lambda: in_cdata.append(True)
    parser.EndCdataSectionHandler = in_cdata.pop
    parser.CharacterDataHandler = lambda text: hidden[-1] or in_cdata or parts.append(text)
    parser.Parse(document.encode(), True)

    division = re.compile(rf"(?:{ENDS}*-)?[ \t\r\n{ENDS}{JOINS}]*{JOINS}[ \t\r\n{ENDS}]*")
    absorbed = re.sub(f"[{ENDS}{JOINS}]", "", "".join(division.findall("".join(parts))))
    text = re.sub(rf"(?<=\w){ENDS}+(?=\w)", "¦", division.sub("", "".join(parts)))
    return text.replace(ENDS, "").translate(str.maketrans("\n\r\t", "↵␍␉")), absorbed


def contents(depth=0):
    parts = []
    for _ in range(rng.randint(0, 4 if depth else 24)):
        if depth < 3 and rng.random() < 0.3:
            name = rng.choice(rng.choice([HIDDEN, ALTERNATIVES, INSIDE_WORDS, ["w", "choice"]]))
            name = rng.choice(["", "", "tei:"]) + name
            parts.append(f"<{name}>{contents(depth + 1)}</{name}>")
        else:
            parts.append(rng.choice(LEAVES))
    return "".join(parts)


def altered(text, pieces):
    at = rng.randint(0, len(text))
    return text[:at] + rng.choice(pieces) + text[at + rng.choice([0, 0, 1, 1, 2, 5]) :]


def run(*arguments):
    result = subprocess.run([PROGRAM, *arguments], capture_output=True, encoding="utf-8")
    assert result.returncode in (0, 1), result.stderr
    return result


def rows_of(sheet):
    lines = Path(sheet).read_text("utf-8").splitlines() if Path(sheet).exists() else []
    return [line.split("│") for line in lines if line and not line.startswith("#")]


def name_of(row):
    return row[1].split(":")[0].strip()


def excerpt_of(row):
    return re.sub("[▸◂]", "", row[2]).strip()


def gather(documents, context):
    """Checks a sheet of every word. Returns its rows by text, each with the place it shows."""
    shutil.rmtree("c", ignore_errors=True)
    os.mkdir("c")
    for sheet in "sheet", "again":
        Path(sheet).unlink(missing_ok=True)
    for name, document in documents.items():
        Path("c", name).write_bytes(document.encode())
    warnings = run("gather", "c", "*", "--tei", "-c", str(context), "-o", "sheet").stderr
    skipped = set(re.findall(r"skipped (\S+?):", warnings))
    found = {name: [] for name in documents}
    for row in rows_of("sheet"):
        found[name_of(row)].append(row)

    for name, document in documents.items():
        try:
            text = read(document)[0]
        except expat.ExpatError:
            assert name in skipped and not found[name], document
            continue
        words = list(re.finditer(r"\w+", text))
        spans = [
            (words[max(at - context, 0)].start(), words[min(at + context, len(words) - 1)].end())
            for at in range(len(words))
        ]
        assert name not in skipped, document
        assert list(map(excerpt_of, found[name])) == [text[a:b] for a, b in spans], document
        found[name] = list(zip(found[name], spans))
    return found


def without_lapsed(text):
    return re.sub(r"(?<![\w¦])¦+|¦+(?![\w¦])|¦(?=¦)", "", text)


def shape_of(text):
    return re.sub(r"\w", "a", text)


def check_edits(context):
    """Edits one or two rows in each text, far enough apart that they can't contradict."""
    documents = {f"{number}.xml": f"<TEI>{contents()}</TEI>" for number in range(TEXTS)}
    found = gather(documents, context)
    lines, edits = Path("sheet").read_text("utf-8").splitlines()[:1], {}
    for name, rows in found.items():
        first, step = rng.randrange(len(rows) or 1), 2 * context + 3
        for row, span in rows[first::step][:2]:
            typed = altered(excerpt_of(row), TYPED).strip()
            lines.append("│".join([row[0], row[1], f"▸◂{typed}", row[3]]))
            edits.setdefault(name, []).append((span, typed))

    Path("sheet").write_text("\n".join(lines), "utf-8")
    run("apply", "c", "sheet", "--conflicts", "again")
    returned = list(map(name_of, rows_of("again")))
    for name, rows in edits.items():
        before, after = documents[name], Path("c", name).read_bytes().decode()
        (text, absorbed), (new_text, new_absorbed) = read(before), read(after)
        assert (TAG.findall(after), new_absorbed) == (TAG.findall(before), absorbed), before

        # All the rows but those that came back are made, and each reads as it was typed.
        outcomes = [(text, 0)]
        for (start, end), typed in reversed(rows):
            made = [(each[:start] + typed + each[end:], back) for each, back in outcomes]
            is_edited = typed != text[start:end]
            outcomes = [(each, back + is_edited) for each, back in outcomes]
            outcomes += made if typed in new_text else []
        wanted = [(without_lapsed(each), back) for each, back in outcomes]
        assert (new_text, returned.count(name)) in wanted, (before, rows, after)

        # A letter can always be changed for another.
        if all(shape_of(typed) == shape_of(text[start:end]) for (start, end), typed in rows):
            assert name not in returned, (before, rows)

    count = sum(map(len, edits.values()))
    print(f"context {context}: {len(returned)} of {count} rows came back")
    assert len(returned) < count / 3


for context in 0, 1, 2:
    check_edits(context)

# The program and expat agree on which damaged documents are well-formed.
DAMAGE = [*"<>/&;'\"?= #1", "", "--", "]]>", "<a>", "</w>"]
gather({f"{n}.xml": altered(f"<TEI>{contents()}</TEI>", DAMAGE).strip() for n in range(TEXTS)}, 1)
