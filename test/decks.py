#!/usr/bin/env python3
"""Asks the built program for decks of many shapes, and has printed.py fold and solve them."""
import random

import printed
from harness import design, noise


def marks(pictures, cards):
    return printed.check(design(pictures, cards), pictures, cards)


random.seed(1)
assert marks(noise(26, 8, 8), cards=26) == {"unique"}  # the largest grid and deck
assert marks(noise(6, 5, 5), cards=6) == {"unique"}
assert marks(noise(4, 8, 3), cards=4) == {"unique"}
assert marks(noise(4, 4, 7), cards=4) == {"unique"}
assert marks(noise(1, 4, 4, "R"), cards=3) == {"one answer, which also works turned"}
assert "several answers" in marks(noise(10, 2, 2, "K."), cards=6)
assert marks(noise(2, 5, 5), cards=12) == {"unique"}  # at least five spare cards

# A pinwheel looks the same after each quarter turn, and an S only after a half turn.
turnable = {"Pinwheel": ".G.. ...G G... ..G.", "S": "BBBB B... ...B BBBB"}
assert marks(turnable, cards=4) == {"one answer, which also works turned"}

# The narrowest cards have the least room for a code.
marks(noise(2, 2, 8), cards=3)
marks(noise(2, 8, 2), cards=3)
