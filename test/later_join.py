#!/usr/bin/env python3
"""Checks that a later join costs about what `reindex` and `join` would, whatever its words."""
import itertools
import random
import resource

from helpers import Vocabulary, run

EARLY = 2000
LATE = 30_000

rng = random.Random(1)
VOCABULARY = Vocabulary.numbered(20_000)
WORDS = VOCABULARY.words
FOOTER = " Submitted via HaveYourSay. Unsubscribe: www.haveyoursay.example/optout"
ids = itertools.count()


def write(count, vocabulary=VOCABULARY, footer=""):
    return [" ".join(vocabulary.draw(rng, rng.randint(40, 80))) + footer for _ in range(count)]


def add(store, texts):
    run("add", store, "-", stdin="id,text\n" + "".join(f"{next(ids)},{text}\n" for text in texts))


def cost(*arguments):
    """Returns a command's processor time, which other work on the machine affects little."""
    before = resource.getrusage(resource.RUSAGE_CHILDREN).ru_utime
    run(*arguments)
    return resource.getrusage(resource.RUSAGE_CHILDREN).ru_utime - before


def check(store, lots):
    """Adds and joins each lot in turn, and times the last join, which is stopped and resumed."""
    run("init", store)
    for lot in lots:
        edited_copies = [f"{text} {rng.choice(WORDS)}" for text in lots[0][:50] + lot[-50:]]
        add(store, lot + edited_copies)
        later = cost("join", store, "--max-batches", "1") + cost("join", store)
    pairs = run("pairs", store)
    assert pairs.count("\n") > 100 * len(lots)

    afresh = cost("reindex", store) + cost("join", store)
    print(f"{store}: {later:.1f} s, against {afresh:.1f} s afresh")
    assert later < 3 * afresh
    assert run("pairs", store) == pairs


early = write(EARLY)
late = write(LATE, footer=FOOTER)
check("footer", [early, late])
check("footer seen once", [early + write(1, footer=FOOTER), late])
check("footer in ten lots", [early] + [late[lot::10] for lot in range(10)])

# Any number of words can become common, wherever they were in the order.
for count in 1, 30:
    footer = "".join(f" {word}" for word in rng.sample(WORDS[10_000:], count))
    check(f"footer of {count} rare words", [early, write(LATE, footer=footer)])
check("reversed", [early, write(LATE, Vocabulary(WORDS[::-1]))])
check("shuffled", [write(LATE // 3, Vocabulary(rng.sample(WORDS, len(WORDS)))) for _ in range(3)])
