#!/usr/bin/env python3
"""Runs the built program on 100,000 responses and 50 letters."""
import collections
import csv
import io
import itertools
import random
import re

from helpers import Vocabulary, report, run

TOTAL = 100_000
LETTERS = 50
CHECKED = 50  # Every 50th response is compared with every letter.

rng = random.Random(1)
VOCABULARY = Vocabulary.numbered(8000)
ENDINGS = [". ", ".\n\n", "! ", '?" ', ".)\u00a0", "。", ", ", "\n"]
ANSWERS = ["☑ ", "☐ ", "🙂 ", "+5% ", "-5% ", "−5% ", "5% ", "–£5 "]


def write_sentences(count):
    return [
        " ".join(VOCABULARY.draw(rng, rng.randrange(1, 25)))
        + rng.choice(ENDINGS)
        for _ in range(count)
    ]


STORIES = write_sentences(20_000)


def edited(letter):
    """Drops up to all of a letter's sentences, adds some, and starts with an answer."""
    kept = [rng.choice(ANSWERS) + letter[0], *letter[1:]]
    for _ in range(rng.choice([0, 0, 1, rng.randrange(len(kept))])):
        del kept[rng.randrange(len(kept))]
    for _ in range(rng.choice([0, 1, rng.randrange(20)])):
        kept.insert(rng.randrange(len(kept) + 1), rng.choice(STORIES))
    return kept


def words(text):
    return tuple(re.findall(r"\w+", text))


def words_and_signs(text):
    found = re.findall(r"\w+|[☐☑☒✓✔✗✘✅❌👍👎]|(?<!\w)[-+](?=[\d£])", re.sub("[–−]", "-", text))
    return tuple(found)


def phrases(text):
    found = words(text)
    return set(zip(found, found[1:], found[2:]))


def sentences(text):
    return re.findall(r""".*?(?:[.!?]["'”’)]*\s+|[。！？]\s*)|.+""", text, re.DOTALL)


def for_spreadsheet(cell):
    return re.sub(r"(?m)^(?=[-+])", "'", cell)


def expected_row(number):
    text = responses[number]
    used = phrases(text)
    scores = [(len(used & found), len(found), name) for name, found in letter_phrases.items()]
    carried = [(-shared, size, name) for shared, size, name in scores if 2 * shared >= size]
    name = percent = ""
    if carried:
        lead, size, name = min(carried)
        percent = str(100 * -lead // size)
    wording = {words_and_signs(sentence) for sentence in sentences(letters.get(name, ""))}
    runs = itertools.groupby(sentences(text), lambda each: words_and_signs(each) not in wording)
    own = " [...] ".join("".join(run).strip() for is_own, run in runs if is_own)
    return [str(number), name, percent, str(len(words(own))), for_spreadsheet(own)]


# Half of the letters are versions of the others, so a response often carries several.
drafts = [write_sentences(rng.randrange(5, 35)) for _ in range(LETTERS // 2)]
drafts += [edited(rng.choice(drafts)) for _ in range(LETTERS - len(drafts))]
letters = {
    f"Letter {n}": rng.choice(ANSWERS) + "".join(draft).strip() for n, draft in enumerate(drafts)
}
letter_phrases = {name: phrases(letter) for name, letter in letters.items()}
responses = ["".join(edited(rng.choice(drafts))) for _ in range(TOTAL)]

run("init", "store")
file = io.StringIO()
csv.writer(file).writerows([("id", "text"), *enumerate(responses)])
run("add", "store", "-", stdin=file.getvalue())
for name, letter in letters.items():
    run("add-letter", "store", name, "-", stdin=letter)

passages = report("passages")
assert [row[0] for row in passages] == [str(n) for n in range(TOTAL)]
for number in range(0, TOTAL, CHECKED):
    assert passages[number] == expected_row(number), number

sent = collections.Counter(row[1] for row in passages)
added_to = collections.Counter(row[1] for row in passages if row[4])
names = sorted(letters, key=lambda name: (-sent[name], name)) + [""]
assert 0 < sent[""] < TOTAL // 2
assert sum(sent[name] for name in names) == TOTAL
assert report("campaigns") == [
    [name, str(sent[name]), str(added_to[name]), for_spreadsheet(letters.get(name, ""))]
    for name in names
]
