#!/usr/bin/env python3
"""Asks the built program for grades and ranges at the default effort. The decks that it gives are
folded and solved by printed.py, which trusts nothing that the program says of them."""
import os
import random
import subprocess

import printed

TWELVE = {
    "Apple": "...G.. ..K... .RRRR. RRRRRR RRRRRR .RRRR.",
    "Flag": "KRRRR. KRYRRR KRRRR. K..... K..... KK....",
    "Key": "...... YYY... Y.YYYY YYY.YO ....Y. ......",
    "Mug": ".K.K.. ...... BBBB.. BBBBBB BBBB.B BBBBBB",
    "Cherry": "...GG. ..G.G. .G..G. RR..RR RR..RR ......",
    "Car": "...... .RRR.. .RBBR. RRRRRY RRRRRR .K..K.",
    "Rocket": "....RR ...BBR .PBBB. PPBB.. .OPP.. YO.P..",
    "Snail": "...... .OO..K OYYO.G OYOO.G .OOGGG GGGGG.",
    "Candle": "...Y.. ..YO.. ..K... ..PP.. ..PP.. .KKKKK",
    "Cactus": "..G... ..G.G. G.GGG. GGG... .OOO.. .OOO..",
    "Whale": ".B.B.. ..B... .BBB.B BKBBBB BBBBB. .PPP..",
    "Kite": "...RY. ..RRYY ..BBGG ...BG. ..K... KK....",
}
BOAT = {"Boat": ".KR. .KRR OOOO BOOB"}
GRADES = ["expert", "hard", "medium", "easy"]


def rows_of(pictures):
    return {name: list(map(list, rows.split())) for name, rows in pictures.items()}


def run(pictures, cards, demands={}):
    """Returns the exit code, the list, the errors and the pages, which are None if unwritten."""
    with open("asked.txt", "w") as file:
        for name, rows in pictures.items():
            print(f"{name}: {demands.get(name, '')}", *rows.split(), sep="\n", file=file)
    command = [os.environ["PROGRAM"], "asked.txt", "--cards", str(cards), "--out", "asked.html"]
    done = subprocess.run(command, capture_output=True, text=True)
    pages = None
    if os.path.exists("asked.html"):
        with open("asked.html", "rb") as file:
            pages = file.read()
        os.remove("asked.html")
    assert (pages is not None) == (done.returncode == 0)
    return done.returncode, done.stdout, done.stderr, pages


def first_count(pictures, lowest, highest, demands):
    """Returns the count that a range takes, having checked it against each count alone."""
    for cards in range(lowest, highest + 1):
        code, listed, _, pages = run(pictures, cards, demands)
        if code == 0:
            expected = (0, f"{listed}Cards: {cards}\n", "", pages)
            assert run(pictures, f"{lowest}-{highest}", demands) == expected
            return cards
    raise AssertionError("no count gave a deck")


# Ranges, with and without a demand.
usual = run(TWELVE, "5-12")
assert usual[1] == """\
    picture  grade   answer          mark
 1  Apple    easy    D5 on E7        unique
 2  Flag     easy    D2 on A8        unique
 3  Key      easy    B7 on A5        unique
 4  Mug      easy    B3 on A2        unique
 5  Cherry   easy    E3 on A6        unique
 6  Car      easy    E8 on A6        unique
 7  Rocket   medium  C1 on F6 on A6  unique
 8  Snail    medium  F4 on B5 on A2  unique
 9  Candle   medium  G4 on B6 on A7  unique
10  Cactus   medium  F6 on B6 on A2  unique
11  Whale    medium  C5 on B7 on A2  unique
12  Kite     medium  G6 on B8 on A4  unique
Cards: 7
"""
assert run(BOAT, "2-9", {"Boat": "expert"})[1] == """\
   picture  grade   answer                      mark
1  Boat     expert  E4 on D3 on C8 on A4 on B8  unique
Cards: 5
"""
assert run(BOAT, "8-8")[1] == """\
   picture  grade   answer                      mark
1  Boat     expert  F7 on E8 on H8 on C2 on G1  unique
In none of these answers: A, B, D
Cards: 8
"""
assert first_count(TWELVE, 5, 12, {}) == 7

# Staff can write down what they have, and keep their cards.
written = {name: "easy unique" if i < 6 else "unique medium" for i, name in enumerate(TWELVE)}
assert run(TWELVE, "5-12", written) == usual

# Demands that the usual deck misses.
three_of_each = {name: GRADES[i // 3] for i, name in enumerate(TWELVE)}
all_unique = {name: f"{grade} unique" for name, grade in three_of_each.items()}
printed.check(rows_of(TWELVE), 9, {"Apple": "expert"})
printed.check(rows_of(TWELVE), 9, three_of_each)
printed.check(rows_of(TWELVE), first_count(TWELVE, 9, 12, all_unique), all_unique)

# The largest grid and deck.
random.seed(1)
largest = printed.noise(26, 8, 8)
printed.check(largest, 26, {name: f"{GRADES[i % 4]} unique" for i, name in enumerate(largest)})

# Four cells can't show five cards. A turned copy is failed too, and the other picture isn't.
dots = {"Dot": "RG BY", "Flag": "KP O.", "Turned": "BR YG"}
code, listed, errors, _ = run(dots, "2-6", {"Dot": "expert", "Flag": "unique"})
assert (code, listed) == (1, "")
assert [line.split(":")[0] for line in errors.splitlines()[1:]] == ["  Dot", "  Turned"], errors
