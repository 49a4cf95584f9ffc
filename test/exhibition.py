#!/usr/bin/env python3
"""Designs whole exhibitions at the default effort, and prints how long each takes. Staff may have
to reprint a lost card from its seed, so the cards and their code have to be those that earlier
releases wrote."""
import hashlib
import random
import re
import time

import printed
from harness import design

# The side of each icon, how many icons and cards, the seed, the deck's code, and a digest of the
# list and of the pages as the first release wrote them.
RUNS = [
    (8, 24, 18, 1, "6VFJJG", "dc586e215b57f9a0"),
    (8, 24, 18, 2, "4U2WB4", "bf749d28d8d64ac0"),
    (8, 24, 18, 3, "GSHM4G", "c449ba5ecd819cf2"),
    (6, 12, 9, 1, "ZUZ9AX", "56ab6045ba572174"),
    (6, 12, 9, 2, "TRWCAN", "67001b5d9f47975c"),
    (6, 12, 9, 3, "FSS3NC", "d394cc6d5678a838"),
]


def icon(rng, side):
    background = "." if rng.random() < 0.75 else "B"
    colors = rng.sample([c for c in ".ROYGBPK" if c != background], rng.choice([2, 3, 3, 4]))
    rows = [[background] * side for _ in range(side)]
    for _ in range(rng.randint(4, 7)):
        width, height = rng.randint(1, side * 2 // 3), rng.randint(1, side * 2 // 3)
        left, top = rng.randint(0, side - width), rng.randint(0, side - height)
        color = rng.choice(colors)
        for row in rows[top:top + height]:
            row[left:left + width] = [color] * width
    if rng.random() < 0.4:
        for row in rows:
            row[side // 2:] = row[:side // 2][::-1]
    return " ".join(map("".join, rows))


def icons(side, count):
    rng, numbers = random.Random(100 + side), {}
    while len(numbers) < count:
        numbers.setdefault(icon(rng, side), len(numbers))
    return {f"icon {number}": rows for rows, number in numbers.items()}


def as_first_released(page):
    """Takes out all that may differ from the first release's pages."""
    page = re.sub(r'<text class="code"[^>]*>\w{6}</text>\n', "", page)
    page = re.sub(r"<circle [^>]*/>\n", "", page).replace(" with a dot in the middle", "")
    return re.sub(r'<p>Use only cards with the code <b class="code">\w{6}</b> on their frames.</p>\n', "", page)


for side, count, cards, seed, code, expected in RUNS:
    pictures = icons(side, count)
    start = time.monotonic()
    done = design(pictures, cards, options=["--seed", str(seed)])
    print(f"{count} icons on {cards} cards, seed {seed}: {time.monotonic() - start:.3f} s")
    assert printed.read_code(done.pages) == code
    digest = hashlib.sha256((done.listed + as_first_released(done.pages)).encode()).hexdigest()
    assert digest[:16] == expected
