#!/usr/bin/env python3
"""Runs the built program, and does with its pages what staff and visitors would: folds the cards,
cuts the windows, follows each answer and hunts for others. It reads only the printed shapes."""
import html
import os
import random
import re
import subprocess
from xml.etree import ElementTree

INKS = {"#ffffff": ".", "#d92b2b": "R", "#f58a1f": "O", "#ffde3b": "Y",
        "#2fa866": "G", "#4aa3e8": "B", "#6f3fa8": "P", "#222222": "K"}


def read_rows(element):
    """Returns the rows of squares, by where they're drawn. A window is None."""
    squares = {(int(rect.get("y")), int(rect.get("x"))): rect
               for rect in element.iter("rect") if rect.get("class")}
    return [[INKS[rect.get("fill")] if rect.get("class") == "cell" else None
             for (y, _), rect in sorted(squares.items()) if y == row]
            for row in sorted({y for y, _ in squares})]


def turn(rows, quarters):
    for _ in range(quarters):
        rows = [list(row) for row in zip(*rows[::-1])]
    return rows


def solid(rows):
    return {(y, x): color for y, row in enumerate(rows) for x, color in enumerate(row) if color}


def check_centered(face):
    """Unless the squares are centered in the frame, a fold or a turn puts them out of line."""
    outline, *squares = face.iter("rect")
    for start, length in ("x", "width"), ("y", "height"):
        starts = [int(square.get(start)) for square in squares]
        assert min(starts) + max(starts) + int(squares[0].get(length)) == int(outline.get(length))


def check_one_piece(rows):
    loose = set(solid(rows))
    pending = [(y, x) for y, x in loose if y in (0, len(rows) - 1) or x in (0, len(rows[0]) - 1)]
    while pending:
        y, x = pending.pop()
        if (y, x) in loose:
            loose.remove((y, x))
            pending += [(y - 1, x), (y + 1, x), (y, x - 1), (y, x + 1)]
    assert not loose, f"{loose} would fall out"


def check_balanced(rows):
    part = len(solid(rows)) / (len(rows) * len(rows[0]))
    assert 1 / 4 <= part <= 7 / 8, f"{part} of a card is solid"


def make_cards(page):
    """Returns, for each label, the solid squares of its card when that label is upright on top."""
    views = {}
    for source in re.findall(r'<svg class="cutout".*?</svg>', page, re.S):
        svg = ElementTree.fromstring(source)
        assert int(svg.get("width").removesuffix("mm")) <= 184, "too wide for the paper"
        front, back = svg.findall("g")
        fold = front.find("rect").get("width")
        assert back.get("transform") == f"translate({fold} 0)"
        assert svg.find("path").get("d").startswith(f"M{fold} 0v")
        folded_back = [row[::-1] for row in read_rows(back)]
        assert solid(folded_back).keys() == solid(read_rows(front)).keys(), "windows don't meet"
        check_one_piece(read_rows(front))
        check_balanced(read_rows(front))
        for face in front, back:
            check_centered(face)
            for label in face.iter("text"):
                degrees = int(re.match(r"rotate\((-?\d+)", label.get("transform"))[1])
                views[label.text] = solid(turn(read_rows(face), -degrees // 90 % 4))
    return views


def answers(views, target, laid=(), covered=frozenset()):
    if len(covered) == len(target):
        yield laid
        return
    for label, view in views.items():
        seen = view.keys() - covered
        is_free = all(label[0] != above[0] for above in laid)
        if is_free and seen and all(view[at] == target[at] for at in seen):
            yield from answers(views, target, laid + (label,), covered | seen)


def true_mark(views, rows):
    turns = sum(turn(rows, quarters) == rows for quarters in range(4))
    for count, _ in enumerate(answers(views, solid(rows)), 1):
        if count > turns:
            return "several answers"
    return "unique" if count == 1 else "one answer, which also works turned"


def check(pictures, cards):
    """Returns the marks that were printed."""
    with open("pictures.txt", "w") as file:
        for name, rows in pictures.items():
            print(f"{name}:", *map("".join, rows), sep="\n", file=file)
    command = [os.environ["PROGRAM"], "pictures.txt", "--cards", str(cards), "--out", "pages.html"]
    subprocess.run(command, check=True)
    with open("pages.html", encoding="utf-8") as file:
        page = file.read()

    views = make_cards(page)
    assert len({label[0] for label in views}) == cards
    challenges = re.findall(r'<div class="challenge">(.*?)</div>', page, re.S)
    solutions = re.findall(r'<div class="answer">(.*?)</div>', page, re.S)
    unprinted, marks = dict(pictures), set()
    for challenge, solution in zip(challenges, solutions):
        title = re.search(r"<h2>\d+\. (.*?)</h2>", challenge)
        assert title[0] in solution
        rows = unprinted.pop(html.unescape(title[1]))
        drawn = ElementTree.fromstring(re.search(r"<svg.*</svg>", challenge, re.S)[0])
        assert read_rows(drawn) == rows

        labels = re.findall(r"<figcaption>([A-Z]\d)<", solution)
        assert len({label[0] for label in labels}) == len(labels), "a card is used twice"
        assert f", {len(labels)} card" in challenge
        table = {}
        for label in reversed(labels):
            table.update(views[label])
        assert table == solid(rows), f"{labels} doesn't show {title[1]}"

        mark = re.search(r'<p class="mark">(.*?)</p>', challenge)[1]
        assert mark == true_mark(views, rows), f"{title[1]} is wrongly marked {mark}"
        marks.add(mark)

    assert not unprinted
    return marks


def noise(count, width, height, colors=".ROYGBPK"):
    return {f"Noise <{number}>": [random.choices(colors, k=width) for _ in range(height)]
            for number in range(count)}


random.seed(1)
assert check(noise(26, 8, 8), cards=26) == {"unique"}  # the largest grid and deck
assert check(noise(6, 5, 5), cards=6) == {"unique"}
assert check(noise(4, 8, 3), cards=4) == {"unique"}
assert check(noise(4, 4, 7), cards=4) == {"unique"}
assert check(noise(1, 4, 4, "R"), cards=3) == {"one answer, which also works turned"}
assert "several answers" in check(noise(10, 2, 2, "K."), cards=6)
