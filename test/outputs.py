#!/usr/bin/env python3
"""Sends the pages to each kind of thing that --out can name, which a simulated disk doesn't have."""
import os
import subprocess


def run(out, **options):
    command = [os.environ["PROGRAM"], "flag.txt", "--cards", "2", "--out", out]
    done = subprocess.run(command, capture_output=True, timeout=60, **options)
    return done.returncode, done.stdout, done.stderr


def read(source):
    with open(source, "rb") as file:
        return file.read()


with open("flag.txt", "w") as file:
    file.write("Flag:\nRG\nBY\n")
code, summary, errors = run("pages.html")
assert (code, errors) == (0, b"")
pages = read("pages.html")

# These pages fit in a pipe, so they can be read after the run. This is what `>(command)` names.
reader, writer = os.pipe()
assert run(f"/dev/fd/{writer}", pass_fds=[writer]) == (0, summary, b"")
os.close(writer)
assert read(reader) == pages

os.mkfifo("pipe")
reader = os.open("pipe", os.O_RDONLY | os.O_NONBLOCK)
assert run("pipe") == (0, summary, b"")
assert read(reader) == pages

assert run("/dev/null") == (0, summary, b"")
assert run("/dev/full")[:2] == (3, b"")
assert run(".")[:2] == (3, b"")

# The pictures are kept, by whatever name they're reached.
os.symlink("flag.txt", "soft")
os.link("flag.txt", "hard")
for name in "soft", "hard":
    assert run(name) == (2, b"", b"windowcards: --out would overwrite the pictures\n")
assert read("flag.txt") == b"Flag:\nRG\nBY\n"
