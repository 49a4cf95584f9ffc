#!/usr/bin/env python3
"""Asks the built program for grades and ranges at the default effort. The decks that it gives are
folded and solved by printed.py, which trusts nothing that the program says of them."""
import random

import printed
from harness import Run, design, noise, run

TWELVE = {
    "Apple": "...G.. ..K... .RRRR. RRRRRR RRRRRR .RRRR.",
    "Flag": "KRRRR. KRYRRR KRRRR. K..... K..... KK....",
    "Key": "...... YYY... Y.YYYY YYY.YO ....Y. ......",
    "Mug": ".K.K.. ...... BBBB.. BBBBBB BBBB.B BBBBBB",
    "Cherry": "...GG. ..G.G. .G..G. RR..RR RR..RR ......",
    "Car": "...... .RRR.. .RBBR. RRRRRY RRRRRR .K..K.",
    "Rocket": "....RR ...BBR .PBBB. PPBB.. .OPP.. YO.P..",
    "Snail": "...... .OO..K OYYO.G OYOO.G .OOGGG GGGGG.",
    "Candle": "...Y.. ..YO.. ..K... ..PP.. ..PP.. .KKKKK",
    "Cactus": "..G... ..G.G. G.GGG. GGG... .OOO.. .OOO..",
    "Whale": ".B.B.. ..B... .BBB.B BKBBBB BBBBB. .PPP..",
    "Kite": "...RY. ..RRYY ..BBGG ...BG. ..K... KK....",
}
BOAT = {"Boat": ".KR. .KRR OOOO BOOB"}
GRADES = ["expert", "hard", "medium", "easy"]


def check(pictures, cards, demands):
    printed.check(design(pictures, cards, demands), pictures, cards, demands)


def first_count(pictures, lowest, highest, demands):
    """Returns the count that a range takes, having checked it against each count alone."""
    for cards in range(lowest, highest + 1):
        alone = run(pictures, cards, demands)
        if alone.exit_code == 0:
            expected = Run(0, f"{alone.listed}Cards: {cards}\n", "", alone.pages)
            assert run(pictures, f"{lowest}-{highest}", demands) == expected
            return cards
    raise AssertionError("no count gave a deck")


# Ranges, with and without a demand.
usual = run(TWELVE, "5-12")
assert usual.listed == """\
    picture  grade   answer          mark
 1  Apple    easy    D5 on E7        unique
 2  Flag     easy    D2 on A8        unique
 3  Key      easy    B7 on A5        unique
 4  Mug      easy    B3 on A2        unique
 5  Cherry   easy    E3 on A6        unique
 6  Car      easy    E8 on A6        unique
 7  Rocket   medium  C1 on F6 on A6  unique
 8  Snail    medium  F4 on B5 on A2  unique
 9  Candle   medium  G4 on B6 on A7  unique
10  Cactus   medium  F6 on B6 on A2  unique
11  Whale    medium  C5 on B7 on A2  unique
12  Kite     medium  G6 on B8 on A4  unique
Cards: 7
"""
assert run(BOAT, "2-9", {"Boat": "expert"}).listed == """\
   picture  grade   answer                      mark
1  Boat     expert  E4 on D3 on C8 on A4 on B8  unique
Cards: 5
"""
assert run(BOAT, "8-8").listed == """\
   picture  grade   answer                      mark
1  Boat     expert  F7 on E8 on H8 on C2 on G1  unique
In none of these answers: A, B, D
Cards: 8
"""
assert first_count(TWELVE, 5, 12, {}) == 7

# Staff can write down what they have, and keep their cards.
written = {name: "easy unique" if i < 6 else "unique medium" for i, name in enumerate(TWELVE)}
assert run(TWELVE, "5-12", written) == usual

# Demands that the usual deck misses.
three_of_each = {name: GRADES[i // 3] for i, name in enumerate(TWELVE)}
all_unique = {name: f"{grade} unique" for name, grade in three_of_each.items()}
check(TWELVE, 9, {"Apple": "expert"})
check(TWELVE, 9, three_of_each)
check(TWELVE, first_count(TWELVE, 9, 12, all_unique), all_unique)

# The largest grid and deck.
random.seed(1)
largest = noise(26, 8, 8)
check(largest, 26, {name: f"{GRADES[i % 4]} unique" for i, name in enumerate(largest)})

# Four cells can't show five cards. A turned copy is failed too, and the other picture isn't.
dots = {"Dot": "RG BY", "Flag": "KP O.", "Turned": "BR YG"}
failed = run(dots, "2-6", {"Dot": "expert", "Flag": "unique"})
assert (failed.exit_code, failed.listed) == (1, "")
named = [line.split(":")[0] for line in failed.errors.splitlines()[1:]]
assert named == ["  Dot", "  Turned"], failed.errors
