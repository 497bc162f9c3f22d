#!/usr/bin/env python3
# Runs the built program, $PROGRAM, on a code of real size, and on text that could make a careless
# scan quadratic. It starts in an empty folder.
import json
import os
import random
import subprocess
from pathlib import Path

TITLES, SECTIONS = 50, 1000
MOVED = range(100, 400)  # sections of title 12
PROSE = (
    '(a) The "Secretary" shall, within 30 days, give notice to the owner\'s agent and to each\n'
    "person who is entitled to it, under such rules as may be necessary for this chapter.\n"
) * 5


def run(option, files):
    command = [os.environ["PROGRAM"], option, "moves.csv", *files]
    return subprocess.run(command, check=True, capture_output=True, timeout=50).stdout.decode()


def sweep(files):
    return json.loads(run("--json", files))


def drafted(files):
    return [line for line in run("--bill", files).splitlines() if "by striking" in line]


def write_title(title, expected):
    text = bytearray(f"TITLE {title}\n".encode())
    for section in range(1, SECTIONS + 1):
        cited_title, number = random.choice([title, 12]), random.randint(1, SECTIONS)
        citation = f"§ {cited_title}-{number}(a)"
        text += f"\n§ {title}-{section}. Caption.\n{PROSE}See ".encode()
        if cited_title == 12 and number in MOVED:
            span = (len(text), len(text) + len(citation.encode()))
            expected.append((f"{title}-{section}", *span, f"§ 12-{number + 5000}(a)"))
        text += f"{citation}. It is amended by striking “section 12-104”.\n".encode()
    with open(f"title-{title}.txt", "wb") as file:
        file.write(text)
    return file.name


def write_section(words):
    with open("title-12.txt", "w", encoding="utf-8") as file:
        file.write("§ 12-1. A. " + words)
    return file.name


with open("moves.csv", "w") as table:
    table.write("old,new\n" + "".join(f"12-{number},12-{number + 5000}\n" for number in MOVED))

random.seed(1)
expected = []
files = [write_title(title, expected) for title in range(1, TITLES + 1)]
listed = [
    (group["section"], citation["start"], citation["end"], citation["replacement"])
    for group in sweep(files)
    for citation in group["citations"]
]
assert expected and listed == expected, "the list differs from what was planted"

for count, (line, planted) in enumerate(zip(drafted(files), expected, strict=True), 2):
    section, _, _, replacement = planted
    name = f"Section {section} of title {section.split('-')[0]}"
    words = f"§ 12-{int(replacement[5:-3]) - 5000}(a)"
    clause = f"by striking “{words}” and inserting “{replacement}”"
    assert line == f"SEC. {count}. {name} is amended {clause}.", line

# Each copy is its title with the planted replacements, and the list is as it is without copies.
assert sweep(["--copies", "drafts/v1", *files]) == sweep(files)
assert sorted(os.listdir("drafts/v1")) == sorted(files)
for title, name in enumerate(files, 1):
    text = bytearray(Path(name).read_bytes())
    for section, start, end, replacement in reversed(expected):
        if section.startswith(f"{title}-"):
            text[start:end] = replacement.encode()
    assert Path("drafts/v1", name).read_bytes() == text, name

# No link lets a copy replace a title.
original = Path("title-12.txt").read_bytes()
os.symlink(".", "here")
os.mkdir("linked")
os.symlink("../title-12.txt", "linked/title-12.txt")
for folder in [".", "here", "linked"]:
    command = [os.environ["PROGRAM"], "--copies", folder, "moves.csv", "title-12.txt"]
    ran = subprocess.run(command, capture_output=True, timeout=50)
    assert (ran.returncode, ran.stdout) == (3, b"") and f"{folder}/title-12.txt" in ran.stderr.decode()
    assert Path("title-12.txt").read_bytes() == original, folder

# Each scrap is repeated, mostly on one long line, before a citation that still has to be found. It's
# listed under the work that would be quadratic if each repeat looked along all the others.
SCRAPS = {
    "pairing marks that are nested or never closed": ['Strike "a ', "Strike 'a \"b' "],
    "telling a reopened quotation from an inner one": ['"a\n"A", ', '\n"A." ', '"a\n"A."\n6" '],
    "finding a sentence's end and its verb": ['Strike "a", ', '"a" ', '"a" in ', '"A." ', "a."],
    "finding headings, and skipping space": [" ", "\n", "Code\n§ 1. "],
    "finding a number's end": ["1-", "1-\n", "1--", "part A-"],
    "looking for a number after a range's sign": [
        "–", "- ", ". ", "to and ", "to\u00a0", "§§", "sections ", "ss. ",
    ],
    "reading a range at a hyphen": ["§ 1 - ", "1 USC 1-2 "],
    "reading a title, a law or an act in front": [
        "1 A. ", "ch. 1, ", "A Code § 1 ", "1 USC, § 1, ",
    ],
    "dividing a list at its commas": ["§ 1, ", "Title 1, § 1, § 1, "],
    "judging whether semicolons make a list": ["§ 1; ", "1-1; ", "§ 1; or ", "§ 1; 1; or "],
    "reading pinpoints": ["§ 1 (a) ", "§ 1, clauses 1, ", "§ 1(a)a., "],
    "reading parentheses or brackets that are never closed": [
        "§ 1 (", "1-1 (", "1 A. 1 (", "s. 1 (", "§ 1 [", "§ 1(a)a. (", "s. 1(a)a. [",
    ],
    "stepping over a citation that interrupts another": [
        "§ 1 (§ 1) ", "(§ 1) ", "(s. 1) ", "§ 1 [§ 1] ",
    ],
    "looking for a title after a remark between commas": ["§ 1, a ", "§ 1, A."],
    "going on with a list after an interruption": [
        "§ 1 (§ 1) and 1 (§ 1) and ", "§ 1 thereof or 1, ", "1 (s. 1) and ", "§ 1 (s. 1) and ",
        "§§ 1 (§ 1), 1 (§ 1), ",
    ],
    "handing on a title in front": [
        "1 U.S.C. § 1 or ", "1 U.S.C. § 1 or § 1 (§ 1), ", "Title 1, § 1; 1; or ",
    ],
    "stopping above a paragraph's label": ["§ 1(a),\n\n(a),\n\n", "§ 1\n(a)\n", "§ 1 or\n\n1. "],
    "finding the end of a list of subsections": [
        "subsection 1, ", "subsection 1(a) or ", "subsection 1(", "subsections 1-3, ", "sub-",
        "§ 1, subsections 1 to ",
    ],
}
for work, scraps in SCRAPS.items():
    for scrap in scraps:
        [group] = sweep([write_section(scrap * 100_000 + "x; section 12-104.")])
        texts = [citation["text"] for citation in group["citations"]]
        assert texts == ["section 12-104"], (work, scrap)

# One citation may seem to run through very many paragraphs.
for scrap in [",\n\n(a)", "\n(a)", ",\n\n(a), subsection", "\n(a) and 1", " (\n\n(a)"]:
    [group] = sweep([write_section("§ 1(a)" + scrap * 100_000 + ")" * 100_000 + "; section 12-104.")])
    assert [citation["text"] for citation in group["citations"]] == ["section 12-104"], scrap

# A title in front holds for the whole of a very long list.
LINKS = [" or § 1", ", § 1 of title 1", " and § 1 (§ 1)", " or § 1 (s. 1)", "; or § 1; 1", "; 1; or § 1"]
LINKS += ["; § 1; 1", " to § 1"]
for scrap in LINKS:
    [group] = sweep([write_section("1 U.S.C. § 1" + scrap * 100_000 + "; or § 104 of this title.")])
    assert [citation["text"] for citation in group["citations"]] == ["§ 104 of this title"], scrap

# These try what only the bill reads: white space, wrapped numbers and the ends of words.
for scrap in [" ", "\u00a0", "\n", "1-\n", "1 -\n", "1-", "1,000", "a'", "a.", "§§", 'Strike "§ 1" ']:
    [clause] = drafted([write_section(scrap * 100_000 + "x; section 12-104.")])
    assert clause.endswith("striking “section 12-104” and inserting “section 12-5104”."), scrap

# One section may have very many different citations, and very many of the same.
clauses = drafted([write_section("".join(f"See § 12-104({n}); § 12-104. " for n in range(100_000)))])
assert len(clauses) == 100_001 and clauses[1].count("th, ") > 50_000
assert "the second, fourth, " in clauses[1] and ", and 200000th places" in clauses[1]
run("--copies=out", [write_section("See § 12-104. " * 200_000)])
assert Path("out/title-12.txt").read_bytes() == ("§ 12-1. A. " + "See § 12-5104. " * 200_000).encode()
