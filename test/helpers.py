"""What the scripts share: running the built program, and making up words."""
import csv
import io
import itertools
import os
import subprocess

PROGRAM = os.environ["PROGRAM"]


def run(*arguments, stdin=None):
    """Runs a command that has to succeed, and returns what it printed."""
    return subprocess.run(
        [PROGRAM, *arguments], input=stdin, stdout=subprocess.PIPE, encoding="utf-8", check=True
    ).stdout


def report(command, *options):
    """Returns the rows, after the headings, of a report on the folder called store."""
    return list(csv.reader(io.StringIO(run(command, "store", *options))))[1:]


class Vocabulary:
    """Words that are used as in real writing, where the nth is 1/n as common as the first."""

    def __init__(self, words):
        self.words = words
        self.weights = list(itertools.accumulate(1 / (n + 1) for n in range(len(words))))

    @classmethod
    def numbered(cls, size):
        return cls([f"w{n}" for n in range(size)])

    def draw(self, rng, count):
        return rng.choices(self.words, cum_weights=self.weights, k=count)
