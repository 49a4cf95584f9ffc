"""Does with the pages what staff and visitors would: folds the cards, cuts the windows, follows each
answer and hunts for others. It reads only the printed shapes, and shares nothing with the program."""
import html
import re
import string
from xml.etree import ElementTree

INKS = {"#ffffff": ".", "#d92b2b": "R", "#f58a1f": "O", "#ffde3b": "Y",
        "#2fa866": "G", "#4aa3e8": "B", "#6f3fa8": "P", "#222222": "K"}
GRADES = {2: "★ easy", 3: "★★ medium", 4: "★★★ hard", 5: "★★★★ expert"}
CARDS_BY_CODE = {}


def rows_of(picture):
    """Returns a picture of harness.py's as `read_rows` would find it drawn."""
    return [list(row) for row in picture.split()]


def read_rows(element):
    """Returns the rows of squares, by where they're drawn. A window is None."""
    squares = {(int(rect.get("y")), int(rect.get("x"))): rect
               for rect in element.iter("rect") if rect.get("class")}
    return [[INKS[rect.get("fill")] if rect.get("class") == "cell" else None
             for (y, _), rect in sorted(squares.items()) if y == row]
            for row in sorted({y for y, _ in squares})]


def turn(rows, quarters):
    for _ in range(quarters):
        rows = [list(row) for row in zip(*rows[::-1])]
    return rows


def solid(rows):
    return {(y, x): color for y, row in enumerate(rows) for x, color in enumerate(row) if color}


def check_centered(face):
    """Unless the squares are centered in the frame, a fold or a turn puts them out of line."""
    outline, *squares = face.iter("rect")
    for start, length in ("x", "width"), ("y", "height"):
        starts = [int(square.get(start)) for square in squares]
        assert min(starts) + max(starts) + int(squares[0].get(length)) == int(outline.get(length))


def check_one_piece(rows):
    loose = set(solid(rows))
    pending = [(y, x) for y, x in loose if y in (0, len(rows) - 1) or x in (0, len(rows[0]) - 1)]
    while pending:
        y, x = pending.pop()
        if (y, x) in loose:
            loose.remove((y, x))
            pending += [(y - 1, x), (y + 1, x), (y, x - 1), (y, x + 1)]
    assert not loose, f"{loose} would fall out"


def check_balanced(rows):
    part = len(solid(rows)) / (len(rows) * len(rows[0]))
    assert 1 / 4 <= part <= 7 / 8, f"{part} of a card is solid"


def upright_after(face, label):
    """Returns the quarter turns clockwise that bring this label upright onto the top edge."""
    outline, first_square, *_ = face.iter("rect")
    degrees, *pivot = map(float, re.fullmatch(r"rotate\((.*)\)", label.get("transform"))[1].split())
    assert pivot == [int(outline.get("width")) / 2, int(outline.get("height")) / 2]
    assert float(label.get("x")) == pivot[0]
    assert 0 < float(label.get("y")) < int(first_square.get("y"))
    return int(-degrees) // 90 % 4


def labels_on(face):
    return [text for text in face.iter("text") if text.get("class") != "code"]


def box_of(text, letter_width):
    """Returns the left, top, right and bottom of some capitals, once they've been turned."""
    size, x, y = (float(text.get(name)) for name in ("font-size", "x", "y"))
    length = letter_width * size * len(text.text)
    left = x - length / 2 if text.get("text-anchor") == "middle" else x
    degrees, *pivot = map(float, re.fullmatch(r"rotate\((.*)\)", text.get("transform"))[1].split())
    center = complex(*pivot)
    corners = [center + (corner - center) * 1j ** (int(degrees) // 90)
               for corner in (complex(left, y - size), complex(left + length, y + size / 4))]
    xs, ys = sorted(at.real for at in corners), sorted(at.imag for at in corners)
    return xs[0], ys[0], xs[1], ys[1]


def code_on(face):
    """Returns the code, which has to be on the frame, clear of the squares and the labels."""
    [code] = [text for text in face.iter("text") if text.get("class") == "code"]
    assert code.get("font-family") == "monospace"
    left, top, right, bottom = box_of(code, letter_width=0.65)
    outline, *squares = face.iter("rect")
    assert 0 < left and right < int(outline.get("width"))
    assert 0 < top and bottom < int(outline.get("height"))
    taken = [box_of(label, letter_width=1) for label in labels_on(face)]
    for square in squares:
        x, y, side = (int(square.get(name)) for name in ("x", "y", "width"))
        taken.append((x, y, x + side, y + side))
    assert all(right < x0 or x1 < left or bottom < y0 or y1 < top for x0, y0, x1, y1 in taken)
    return code.text


def read_code(page):
    """Returns the one code that's on every card, and heads the challenges and the answers."""
    codes = [code_on(face) for source in re.findall(r'<svg class="cutout".*?</svg>', page, re.S)
             for face in ElementTree.fromstring(source).findall("g")]
    for title in "Challenges", "Answers":
        head = re.search(rf"<h1>{title}</h1>(.*?)<div", page, re.S)[1]
        codes += [re.search(r'Use only cards with the code <b class="code">(.*?)</b>', head)[1]]
    assert len(set(codes)) == 1 and re.fullmatch("[A-Z0-9]{6}", codes[0]), codes
    return codes[0]


def make_cards(page):
    """Returns, for each label, the solid squares of its card when that label is upright on top."""
    views = {}
    for source in re.findall(r'<svg class="cutout".*?</svg>', page, re.S):
        svg = ElementTree.fromstring(source)
        assert int(svg.get("width").removesuffix("mm")) <= 184, "too wide for the paper"
        front, back = svg.findall("g")
        fold = front.find("rect").get("width")
        assert back.get("transform") == f"translate({fold} 0)"
        assert svg.find("path").get("d").startswith(f"M{fold} 0v")
        folded_back = [row[::-1] for row in read_rows(back)]
        assert solid(folded_back).keys() == solid(read_rows(front)).keys(), "windows don't meet"
        check_one_piece(read_rows(front))
        check_balanced(read_rows(front))
        for face in front, back:
            check_centered(face)
            for label in labels_on(face):
                assert label.text not in views, "a label is printed twice"
                views[label.text] = solid(turn(read_rows(face), upright_after(face, label)))
    return views


def answers(views, target, most_cards=26, laid=(), covered=frozenset()):
    if len(covered) == len(target):
        yield laid
        return
    if len(laid) == most_cards:
        return
    for label, view in views.items():
        seen = view.keys() - covered
        is_free = all(label[0] != above[0] for above in laid)
        if is_free and seen and all(view[at] == target[at] for at in seen):
            yield from answers(views, target, most_cards, laid + (label,), covered | seen)


def true_mark(views, rows):
    turns = sum(turn(rows, quarters) == rows for quarters in range(4))
    for count, _ in enumerate(answers(views, solid(rows)), 1):
        if count > turns:
            return "several answers"
    return "unique" if count == 1 else "one answer, which also works turned"


def dotted(figure):
    """Returns the square of each dot. A dot is black and white, so it shows on any ink."""
    side, squares, shapes = int(figure.find("svg/rect").get("width")), [], list(figure.find("svg"))
    for dot in figure.iter("circle"):
        assert (dot.get("fill"), dot.get("stroke")) == ("#000", "#fff")
        y, x, radius, ring = (float(dot.get(name)) for name in ("cy", "cx", "r", "stroke-width"))
        assert y % side == x % side == side / 2
        assert side / 20 <= ring < radius and side / 5 <= radius + ring / 2 <= side / 3
        row, column = int(y // side), int(x // side)
        assert not any((shape.get("y"), shape.get("x")) == (str(row * side), str(column * side))
                       for shape in shapes[shapes.index(dot):]), "a dot is painted over"
        squares.append((row, column))
    return sorted(squares)


def check_figures(solution, views, rows):
    """An answer draws each card as its label lays it, with the hidden squares shaded and dotted."""
    figures = re.findall(r"<figure>.*?</figure>", solution, re.S)
    *layers, target = map(ElementTree.fromstring, figures)
    assert read_rows(target) == rows and not dotted(target)
    covered = set()
    for figure in layers:
        view = views[figure.find("figcaption").text]
        assert solid(read_rows(figure)) == view
        shaded = {tuple(int(rect.get(axis)) // int(rect.get("width")) for axis in "yx")
                  for rect in figure.iter("rect") if rect.get("fill-opacity")}
        assert shaded == covered & view.keys()
        assert dotted(figure) == sorted(shaded)
        covered |= view.keys()


def check_summary(summary, listed, cards):
    """The terminal has the same challenges as the pages, and names the spare cards."""
    expected = [f"{number} {name} {GRADES[len(labels)].split()[1]} {' on '.join(labels)} {mark}"
                for number, (name, labels, mark) in enumerate(listed, 1)]
    used = {label[0] for _, labels, _ in listed for label in labels}
    if spares := sorted(set(string.ascii_uppercase[:cards]) - used):
        expected.append(f"In none of these answers: {', '.join(spares)}")
    assert [" ".join(line.split()) for line in summary.splitlines()[1:]] == expected


def check_labels(views, cards, rows):
    """Each card has a label for every way in which it lines up with a picture of these rows."""
    poses = "12345678" if len(rows) == len(rows[0]) else "1357"
    assert views.keys() == {name + n for name in string.ascii_uppercase[:cards] for n in poses}


def check_code_is_own(page, views):
    """No other deck that this script has checked has the same code."""
    assert CARDS_BY_CODE.setdefault(read_code(page), views) == views, "two decks share a code"


def check_dots_are_explained(page):
    before_answers, answers_head = page.split('<div class="answer">')[0].split("<h1>Answers</h1>")
    assert "<circle" not in before_answers and " dot " in answers_head


def check_answer(name, labels, views, rows):
    """The cards with these labels show the picture, and no fewer do."""
    assert len({label[0] for label in labels}) == len(labels), "a card is used twice"
    table = {}
    for label in reversed(labels):
        table.update(views[label])
    assert table == solid(rows), f"{labels} doesn't show {name}"
    assert not any(answers(views, solid(rows), len(labels) - 1)), "there's a shorter answer"


def check_challenge(number, challenge, solution, views, pictures):
    """Returns the challenge's name, the labels of its answer and its mark."""
    title = re.search(rf"<h2>{number}\. (.*?)</h2>", challenge)
    assert title[0] in solution
    name = html.unescape(title[1])
    rows = rows_of(pictures[name])
    drawn = ElementTree.fromstring(re.search(r"<svg.*</svg>", challenge, re.S)[0])
    assert read_rows(drawn) == rows

    labels = re.findall(r"<figcaption>([A-Z]\d)<", solution)
    assert f"<p>{GRADES[len(labels)]}, {len(labels)} cards</p>" in challenge
    check_answer(name, labels, views, rows)
    check_figures(solution, views, rows)

    mark = re.search(r'<p class="mark">(.*?)</p>', challenge)[1]
    assert mark == true_mark(views, rows), f"{name} is wrongly marked {mark}"
    return name, labels, mark


def check_order(listed, pictures):
    """Each picture is listed once, from the fewest cards to the most and then as in the file."""
    cards_for = {name: len(labels) for name, labels, _ in listed}
    assert [name for name, _, _ in listed] == sorted(pictures, key=lambda name: cards_for[name])


def check_demands(listed, demands):
    for name, labels, mark in listed:
        for word in demands.get(name, "").split():
            if word == "unique":
                assert mark != "several answers", f"{name} had to be unique"
            else:
                assert GRADES[len(labels)].endswith(f" {word}"), f"{name} had to be {word}"


def check(done, pictures, cards, demands={}):
    """Checks a run's pages and list against what was asked for, and returns the printed marks."""
    views = make_cards(done.pages)
    check_labels(views, cards, rows_of(next(iter(pictures.values()))))
    check_code_is_own(done.pages, views)
    check_dots_are_explained(done.pages)

    challenges = re.findall(r'<div class="challenge">(.*?)</div>', done.pages, re.S)
    solutions = re.findall(r'<div class="answer">(.*?)</div>', done.pages, re.S)
    assert len(challenges) == len(solutions) == len(pictures)
    listed = [check_challenge(number, challenge, solution, views, pictures)
              for number, (challenge, solution) in enumerate(zip(challenges, solutions), 1)]
    check_order(listed, pictures)
    check_demands(listed, demands)
    check_summary(done.listed, listed, cards)
    return {mark for _, _, mark in listed}
