#!/usr/bin/env python3
"""Designs whole exhibitions at the default effort, and prints how long each takes. Staff may have
to reprint a lost card from its seed, so the cards and their code have to be those that earlier
releases wrote."""
import hashlib
import os
import random
import re
import subprocess
import time

import printed

# The side of each icon, how many icons and cards, the seed, the deck's code, and a digest of the
# list and of the pages as the first release wrote them.
RUNS = [
    (8, 24, 18, 1, "6VFJJG", "dc586e215b57f9a0"),
    (8, 24, 18, 2, "4U2WB4", "bf749d28d8d64ac0"),
    (8, 24, 18, 3, "GSHM4G", "c449ba5ecd819cf2"),
    (6, 12, 9, 1, "ZUZ9AX", "56ab6045ba572174"),
    (6, 12, 9, 2, "TRWCAN", "67001b5d9f47975c"),
    (6, 12, 9, 3, "FSS3NC", "d394cc6d5678a838"),
]


def icon(rng, side):
    background = "." if rng.random() < 0.75 else "B"
    colors = rng.sample([c for c in ".ROYGBPK" if c != background], rng.choice([2, 3, 3, 4]))
    rows = [[background] * side for _ in range(side)]
    for _ in range(rng.randint(4, 7)):
        width, height = rng.randint(1, side * 2 // 3), rng.randint(1, side * 2 // 3)
        left, top = rng.randint(0, side - width), rng.randint(0, side - height)
        color = rng.choice(colors)
        for row in rows[top:top + height]:
            row[left:left + width] = [color] * width
    if rng.random() < 0.4:
        for row in rows:
            row[side // 2:] = row[:side // 2][::-1]
    return "\n".join(map("".join, rows))


def write_icons(side, count):
    rng, icons = random.Random(100 + side), {}
    while len(icons) < count:
        icons.setdefault(icon(rng, side), len(icons))
    with open("icons.txt", "w") as file:
        file.writelines(f"icon {number}:\n{rows}\n\n" for rows, number in icons.items())


def as_first_released(page):
    """Takes out all that may differ from the first release's pages."""
    page = re.sub(r'<text class="code"[^>]*>\w{6}</text>\n', "", page)
    page = re.sub(r"<circle [^>]*/>\n", "", page).replace(" with a dot in the middle", "")
    return re.sub(r'<p>Use only cards with the code <b class="code">\w{6}</b> on their frames.</p>\n', "", page)


for side, count, cards, seed, code, expected in RUNS:
    write_icons(side, count)
    options = ["--cards", str(cards), "--seed", str(seed), "--out", "pages.html"]
    start = time.monotonic()
    summary = subprocess.check_output([os.environ["PROGRAM"], "icons.txt", *options])
    print(f"{count} icons on {cards} cards, seed {seed}: {time.monotonic() - start:.3f} s")
    with open("pages.html", "rb") as file:
        page = file.read().decode()
    assert printed.read_code(page) == code
    assert hashlib.sha256(summary + as_first_released(page).encode()).hexdigest()[:16] == expected

# A device gets the same pages as a file, and then the summary.
options[-1] = "/dev/stdout"
with open("pages.html", "rb") as file:
    assert subprocess.check_output([os.environ["PROGRAM"], "icons.txt", *options]) == file.read() + summary
