"""Runs the built program, for the scripts that are written in Python."""
import os
import pathlib
import subprocess


def with_class(habits):
    """Writes a class file, and returns the arguments that choose it.

    `habits` has each pupil's habit by name, or is None for the usual eight.
    """
    if habits is None:
        return []
    lines = [f"{name}: {habit}\n" for name, habit in habits.items()]
    pathlib.Path("class.txt").write_text("".join(lines), encoding="utf-8")
    return ["--class", "class.txt"]


def run(arguments):
    """Returns what the program prints, and fails unless it exits with 0."""
    return subprocess.check_output([os.environ["PROGRAM"], *arguments], encoding="utf-8")


def save_page(arguments=(), habits=None):
    """Returns the path that the page was saved at."""
    run([*arguments, *with_class(habits), "--out", "page.svg"])
    return pathlib.Path("page.svg").resolve()
