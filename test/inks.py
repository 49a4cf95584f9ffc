#!/usr/bin/env python3
"""Asks the built program for other inks. printed.py's solver, which compares only the inks on the
pages, says whether letters that share one would spoil a mark or a demanded grade."""
import itertools
import os
import random
import re
import subprocess

import printed

USUAL = {letter: ink for ink, letter in printed.INKS.items()}
ONE_ANSWER = ["unique", "one answer, which also works turned"]


def run(cards, inks):
    """Returns the exit code, the list, the errors and the pages, which are None if unwritten."""
    command = [os.environ["PROGRAM"], "inked.txt", "--cards", str(cards), "--out", "inked.html"]
    for letter, ink in inks.items():
        command += ["--ink", f"{letter}={ink}"]
    done = subprocess.run(command, capture_output=True, text=True)
    pages = None
    if os.path.exists("inked.html"):
        with open("inked.html", encoding="utf-8") as file:
            pages = file.read()
        os.remove("inked.html")
    return done.returncode, done.stdout, done.stderr, pages


def is_spoiled(views, rows, inks, line, demand):
    views = {label: {at: inks[letter] for at, letter in view.items()} for label, view in views.items()}
    rows = [[inks[letter] for letter in row] for row in rows]
    *_, answer, mark = re.split("  +", line)
    if mark in ONE_ANSWER and printed.true_mark(views, rows) != mark:
        return True
    has_grade = demand not in ("", "unique")
    return has_grade and any(printed.answers(views, printed.solid(rows), answer.count(" on ")))


def check(pictures, cards, palettes, demands={}):
    """Returns the exit codes that the palettes gave."""
    with open("inked.txt", "w") as file:
        for name, rows in pictures.items():
            print(f"{name}: {demands.get(name, '')}", *map("".join, rows), sep="\n", file=file)
    _, summary, _, usual_pages = run(cards, {})
    views = printed.make_cards(usual_pages)
    lines = {name: line for line in summary.splitlines() for name in pictures if f"  {name} " in line}
    assert len(lines) == len(pictures)
    codes = set()
    for chosen in palettes:
        inks = USUAL | chosen
        spoiled = [name for name, line in lines.items()
                   if is_spoiled(views, pictures[name], inks, line, demands.get(name, ""))]
        code, listed, errors, pages = run(cards, chosen)
        if spoiled:
            assert (code, listed, pages) == (2, "", None), chosen
            assert "--ink" in errors, errors
            assert [line.strip() for line in errors.splitlines()[1:]] == spoiled, chosen
        else:
            expected = re.sub(r'(<rect class="cell"[^>]* fill=")(#\w+)',
                              lambda cell: cell[1] + inks[printed.INKS[cell[2]]], usual_pages)
            assert (code, listed, errors, pages) == (0, summary, "", expected), chosen
        codes.add(code)
    return codes


random.seed(1)
pairs = [{letter: USUAL[other]} for letter, other in itertools.combinations(USUAL, 2)]
all_new = {letter: f"#{random.getrandbits(24):06x}" for letter in USUAL}
rotated = dict(zip("ROYGBPK.", USUAL.values()))
all_alike = dict.fromkeys(USUAL, "#123456")

# The largest grid and deck.
largest = printed.noise(26, 8, 8)
assert check(largest, 26, [all_new, rotated]) == {0}
assert check(largest, 26, [{"P": USUAL["K"]}, all_alike]) == {2}

# Each pair of letters, on decks that only some pairs spoil.
boat_and_tree = {"Boat": ".KR. .KRR OOOO BOOB".split(), "Tree": ".GG. GGGG .PP. .PP.".split()}
assert check(boat_and_tree, 4, pairs) == {0, 2}
turnable = {"Pinwheel": ".G.. ...G G... ..G.".split(), "S": "BBBB B... ...B BBBB".split()}
assert check(turnable, 4, pairs) == {0, 2}
assert check(boat_and_tree, 4, pairs, {"Boat": "hard unique", "Tree": "easy"}) == {0, 2}

# These all have several answers already, so only a demanded grade can be spoiled.
tiny = {"One": ["GR", "RG"], "Two": ["GK", "GK"], "Three": ["RK", "KG"], "Four": ["GK", "RG"],
        "Five": ["KR", "KK"]}
assert check(tiny, 6, pairs + [all_alike]) == {0}
assert check(tiny, 6, pairs, {"Five": "hard"}) == {0, 2}
