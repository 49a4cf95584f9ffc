#!/usr/bin/env python3
"""Asks the built program for other inks. printed.py's solver, which compares only the inks on the
pages, says whether letters that share one would spoil a mark or a demanded grade."""
import itertools
import random
import re

import printed
from harness import Run, design, noise, run

USUAL = {letter: ink for ink, letter in printed.INKS.items()}
ONE_ANSWER = ["unique", "one answer, which also works turned"]


def is_spoiled(views, picture, inks, line, demand):
    views = {label: {at: inks[letter] for at, letter in view.items()} for label, view in views.items()}
    rows = [[inks[letter] for letter in row] for row in picture.split()]
    *_, answer, mark = re.split("  +", line)
    if mark in ONE_ANSWER and printed.true_mark(views, rows) != mark:
        return True
    has_grade = demand not in ("", "unique")
    return has_grade and any(printed.answers(views, printed.solid(rows), answer.count(" on ")))


def check(pictures, cards, palettes, demands={}):
    """Returns the exit codes that the palettes gave."""
    usual = design(pictures, cards, demands)
    views = printed.make_cards(usual.pages)
    lines = {name: line for line in usual.listed.splitlines()
             for name in pictures if f"  {name} " in line}
    assert len(lines) == len(pictures)
    codes = set()
    for chosen in palettes:
        inks = USUAL | chosen
        spoiled = [name for name, line in lines.items()
                   if is_spoiled(views, pictures[name], inks, line, demands.get(name, ""))]
        options = [word for letter, ink in chosen.items() for word in ("--ink", f"{letter}={ink}")]
        done = run(pictures, cards, demands, options)
        if spoiled:
            assert (done.exit_code, done.listed, done.pages) == (2, "", None), chosen
            assert "--ink" in done.errors, done.errors
            assert [line.strip() for line in done.errors.splitlines()[1:]] == spoiled, chosen
        else:
            expected = re.sub(r'(<rect class="cell"[^>]* fill=")(#\w+)',
                              lambda cell: cell[1] + inks[printed.INKS[cell[2]]], usual.pages)
            assert done == Run(0, usual.listed, "", expected), chosen
        codes.add(done.exit_code)
    return codes


random.seed(1)
pairs = [{letter: USUAL[other]} for letter, other in itertools.combinations(USUAL, 2)]
all_new = {letter: f"#{random.getrandbits(24):06x}" for letter in USUAL}
rotated = dict(zip("ROYGBPK.", USUAL.values()))
all_alike = dict.fromkeys(USUAL, "#123456")

# The largest grid and deck.
largest = noise(26, 8, 8)
assert check(largest, 26, [all_new, rotated]) == {0}
assert check(largest, 26, [{"P": USUAL["K"]}, all_alike]) == {2}

# Each pair of letters, on decks that only some pairs spoil.
boat_and_tree = {"Boat": ".KR. .KRR OOOO BOOB", "Tree": ".GG. GGGG .PP. .PP."}
assert check(boat_and_tree, 4, pairs) == {0, 2}
turnable = {"Pinwheel": ".G.. ...G G... ..G.", "S": "BBBB B... ...B BBBB"}
assert check(turnable, 4, pairs) == {0, 2}
assert check(boat_and_tree, 4, pairs, {"Boat": "hard unique", "Tree": "easy"}) == {0, 2}

# These all have several answers already, so only a demanded grade can be spoiled.
tiny = {"One": "GR RG", "Two": "GK GK", "Three": "RK KG", "Four": "GK RG", "Five": "KR KK"}
assert check(tiny, 6, pairs + [all_alike]) == {0}
assert check(tiny, 6, pairs, {"Five": "hard"}) == {0, 2}
