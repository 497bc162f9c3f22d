#!/usr/bin/env python3
# Runs the built program, $PROGRAM, on a code of real size, and on text that could make a careless
# scan quadratic. It starts in an empty folder.
import json
import os
import random
import subprocess

TITLES, SECTIONS = 50, 1000
MOVED = range(100, 400)  # sections of title 12
PROSE = (
    '(a) The "Secretary" shall, within 30 days, give notice to the owner\'s agent and to each\n'
    "person who is entitled to it, under such rules as may be necessary for this chapter.\n"
) * 5


def sweep(files):
    command = [os.environ["PROGRAM"], "--json", "moves.csv", *files]
    return json.loads(subprocess.run(command, check=True, capture_output=True, timeout=50).stdout)


def write_title(title, expected):
    text = bytearray(f"TITLE {title}\n".encode())
    for section in range(1, SECTIONS + 1):
        cited_title, number = random.choice([title, 12]), random.randint(1, SECTIONS)
        citation = f"§ {cited_title}-{number}(a)"
        text += f"\n§ {title}-{section}. Caption.\n{PROSE}See ".encode()
        if cited_title == 12 and number in MOVED:
            span = (len(text), len(text) + len(citation.encode()))
            expected.append((f"{title}-{section}", *span, f"§ 12-{number + 5000}(a)"))
        text += f"{citation}. It is amended by striking “section 12-104”.\n".encode()
    with open(f"title-{title}.txt", "wb") as file:
        file.write(text)
    return file.name


with open("moves.csv", "w") as table:
    table.write("old,new\n" + "".join(f"12-{number},12-{number + 5000}\n" for number in MOVED))

random.seed(1)
expected = []
files = [write_title(title, expected) for title in range(1, TITLES + 1)]
listed = [
    (group["section"], citation["start"], citation["end"], citation["replacement"])
    for group in sweep(files)
    for citation in group["citations"]
]
assert expected and listed == expected, "the list differs from what was planted"

# Each of these is repeated, mostly on one long line, before a citation that still has to be found.
SCRAPS = ['Strike "a ', 'Strike "a", ', '"a" ', "subsection 1, ", "§ 1, ", "§ 1 (", "1-", "1 A. ", " "]
SCRAPS += ["1-\n", "\n", "ch. 1, ", "Title 1, § 1, § 1, ", '"a" in ', '"A." ', "a.", "Code\n§ 1. "]
SCRAPS += ["–", "to and ", "§§", "sections ", "to\u00a0", "Strike 'a \"b' ", "part A-"]
SCRAPS += ["1-1 (", "1 A. 1 (", "§ 1 (a) ", "§ 1, clauses 1, "]
SCRAPS += ["§ 1; ", "1-1; ", "§ 1; or ", "§ 1; 1; or ", "1--"]
SCRAPS += ["§ 1 (§ 1) ", "(§ 1) ", "§ 1, a ", "§ 1, A.", "§ 1 (§ 1) and 1 (§ 1) and ", "§ 1 thereof or 1, "]
SCRAPS += ["s. 1 (", "ss. ", "1 (s. 1) and ", "§ 1 (s. 1) and ", "(s. 1) ", "A Code § 1 "]
for scrap in SCRAPS:
    with open("title-12.txt", "w", encoding="utf-8") as file:
        file.write("§ 12-1. A. " + scrap * 100_000 + "x; section 12-104.")
    [group] = sweep([file.name])
    assert [citation["text"] for citation in group["citations"]] == ["section 12-104"], scrap
