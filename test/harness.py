"""Runs the built program for the scripts in this folder.

Pictures are a dict from each name to its rows, with spaces between them, as in {"Flag": "RG BY"}.
Demands are a dict from a name to the words after its colon."""
import os
import random
import subprocess
from typing import NamedTuple


class Run(NamedTuple):
    exit_code: int
    listed: str
    errors: str
    pages: str | None  # None if they weren't written


def noise(count, width, height, colors=".ROYGBPK"):
    def row():
        return "".join(random.choices(colors, k=width))

    return {f"Noise <{number}>": " ".join(row() for _ in range(height)) for number in range(count)}


def read(source):
    """Returns all the text of a path or a descriptor, with its line ends as they are."""
    with open(source, "rb") as file:
        return file.read().decode()


def write_pictures(path, pictures, demands={}):
    with open(path, "w") as file:
        for name, rows in pictures.items():
            print(f"{name}: {demands.get(name, '')}", *rows.split(), sep="\n", file=file)


def call(path, cards, out, options=(), **process_options):
    """Returns the exit code, the list and the errors, and leaves `out` as the program left it."""
    command = [os.environ["PROGRAM"], path, "--cards", str(cards), "--out", out, *options]
    done = subprocess.run(command, capture_output=True, **process_options)
    return done.returncode, done.stdout.decode(), done.stderr.decode()


def run(pictures, cards, demands={}, options=()):
    """Asks for a deck, and checks that pages are written just if the program succeeds."""
    write_pictures("pictures.txt", pictures, demands)
    exit_code, listed, errors = call("pictures.txt", cards, "puzzle.html", options)
    pages = None
    if os.path.exists("puzzle.html"):
        pages = read("puzzle.html")
        os.remove("puzzle.html")
    assert (pages is not None) == (exit_code == 0), errors
    return Run(exit_code, listed, errors, pages)


def design(pictures, cards, demands={}, options=()):
    """Asks for a deck that has to be found."""
    done = run(pictures, cards, demands, options)
    assert (done.exit_code, done.errors) == (0, ""), done.errors
    return done
