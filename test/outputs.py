#!/usr/bin/env python3
"""Sends the pages to each kind of thing that --out can name, which a simulated disk doesn't have."""
import itertools
import os
import subprocess


def run(out, pictures="flag.txt", **options):
    command = [os.environ["PROGRAM"], pictures, "--cards", "2", "--out", out]
    done = subprocess.run(command, capture_output=True, timeout=60, **options)
    return done.returncode, done.stdout, done.stderr


def read(source):
    with open(source, "rb") as file:
        return file.read()


with open("flag.txt", "w") as file:
    file.write("Flag:\nRG\nBY\n")
code, summary, errors = run("pages.html")
assert (code, errors) == (0, b"")
pages = read("pages.html")

# These pages fit in a pipe, so they can be read after the run. This is what `>(command)` names.
reader, writer = os.pipe()
assert run(f"/dev/fd/{writer}", pass_fds=[writer]) == (0, summary, b"")
os.close(writer)
assert read(reader) == pages

os.mkfifo("pipe")
reader = os.open("pipe", os.O_RDONLY | os.O_NONBLOCK)
assert run("pipe") == (0, summary, b"")
assert read(reader) == pages

assert run("/dev/null") == (0, summary, b"")
assert run("/dev/full")[:2] == (3, b"")
assert run(".")[:2] == (3, b"")

# The pictures are kept, by whatever name they're reached.
os.symlink("flag.txt", "soft")
os.link("flag.txt", "hard")
for name in "soft", "hard":
    assert run(name) == (2, b"", b"windowcards: --out would overwrite the pictures\n")
assert read("flag.txt") == b"Flag:\nRG\nBY\n"

# However its folder is reached, --out is refused before the search just if that isn't there. No
# deck shows these pictures, so a run that searches exits with 1.
with open("plains.txt", "w") as file:
    file.writelines(f"{letter}:\n{letter * 2}\n{letter * 2}\n" for letter in "ROYGB")
os.makedirs("top/here/here")
os.symlink("here", "top/link")
os.symlink("gone", "top/dangling")
open("top/file", "w").close()
steps = ["here", "gone", "link", "dangling", "file", "."]
for first, second in itertools.product(steps, steps + [".."]):
    folder = f"top/{first}/{second}"
    outs = [f"{folder}/out.html", f"{os.getcwd()}/{folder}/out.html"]
    if os.path.isdir(folder):
        for out in outs:
            assert run(out, "plains.txt")[0] == 1, out
            assert run(out) == (0, summary, b"") and read(out) == pages, out
            os.remove(out)
    else:
        for out in outs + [f"{folder}/"]:
            code, listed, errors = run(out, "plains.txt")
            shown = out.replace("/./", "/")  # Errors leave out a step that goes nowhere.
            assert (code, listed) == (3, b"") and shown.encode() in errors, (out, errors)

# Looking for the folder doesn't wait for a pipe's reader, or change a file or a link.
os.symlink("pages.html", "latest")
for out in "pipe", "/dev/null", "/dev/stdout", "latest", "new.html":
    assert run(out, "plains.txt")[:2] == (1, b"")
assert read("latest") == pages and not os.path.exists("new.html")
assert run("latest") == (0, summary, b"") and os.path.islink("latest")
