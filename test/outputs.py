#!/usr/bin/env python3
"""Sends the pages to each kind of thing that --out can name, which a simulated disk doesn't have."""
import itertools
import os
import random

from harness import call, design, noise, read, write_pictures


def run(out, pictures="flag.txt", cards=2, **process_options):
    return call(pictures, cards, out, timeout=60, **process_options)


write_pictures("flag.txt", {"Flag": "RG BY"})
flag = read("flag.txt")
code, summary, errors = run("pages.html")
assert (code, errors) == (0, "")
pages = read("pages.html")

# These pages fit in a pipe, so they can be read after the run. This is what `>(command)` names.
reader, writer = os.pipe()
assert run(f"/dev/fd/{writer}", pass_fds=[writer]) == (0, summary, "")
os.close(writer)
assert read(reader) == pages

os.mkfifo("pipe")
reader = os.open("pipe", os.O_RDONLY | os.O_NONBLOCK)
assert run("pipe") == (0, summary, "")
assert read(reader) == pages

# A device gets the same pages as a file, and then the list, even if they'd fill a pipe many times.
random.seed(1)
many = noise(9, 6, 6)
saved = design(many, 9)
assert len(saved.pages) > 4 * 65536
write_pictures("many.txt", many)
assert run("/dev/stdout", "many.txt", cards=9) == (0, saved.pages + saved.listed, "")

assert run("/dev/null") == (0, summary, "")
assert run("/dev/full")[:2] == (3, "")
assert run(".")[:2] == (3, "")

# The pictures are kept, by whatever name they're reached.
os.symlink("flag.txt", "soft")
os.link("flag.txt", "hard")
for name in "soft", "hard":
    assert run(name) == (2, "", "windowcards: --out would overwrite the pictures\n")
assert read("flag.txt") == flag

# However its folder is reached, --out is refused before the search just if that isn't there. No
# deck shows these pictures, so a run that searches exits with 1.
write_pictures("plains.txt", {letter: f"{letter * 2} {letter * 2}" for letter in "ROYGB"})
os.makedirs("top/here/here")
os.symlink("here", "top/link")
os.symlink("gone", "top/dangling")
open("top/file", "w").close()
steps = ["here", "gone", "link", "dangling", "file", "."]
for first, second in itertools.product(steps, steps + [".."]):
    folder = f"top/{first}/{second}"
    outs = [f"{folder}/out.html", f"{os.getcwd()}/{folder}/out.html"]
    if os.path.isdir(folder):
        for out in outs:
            assert run(out, "plains.txt")[0] == 1, out
            assert run(out) == (0, summary, "") and read(out) == pages, out
            os.remove(out)
    else:
        for out in outs + [f"{folder}/"]:
            code, listed, errors = run(out, "plains.txt")
            shown = out.replace("/./", "/")  # Errors leave out a step that goes nowhere.
            assert (code, listed) == (3, "") and shown in errors, (out, errors)

# Looking for the folder doesn't wait for a pipe's reader, or change a file or a link.
os.symlink("pages.html", "latest")
for out in "pipe", "/dev/null", "/dev/stdout", "latest", "new.html":
    assert run(out, "plains.txt")[:2] == (1, "")
assert read("latest") == pages and not os.path.exists("new.html")
assert run("latest") == (0, summary, "") and os.path.islink("latest")
