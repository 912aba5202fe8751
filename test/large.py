#!/usr/bin/env python3
"""Runs the built program on a whole consultation, killing its join as it goes."""
import random
import subprocess
import time

from helpers import PROGRAM, Vocabulary, report, run

CAMPAIGNS = [1000, 300, 40]  # how many copies of each letter there are
TOTAL = 6000
THRESHOLD = 80
TRIED = [25, 75, 80, 90]  # the thresholds that the reports try

rng = random.Random(1)
VOCABULARY = Vocabulary.numbered(8000)


def edited(letter):
    """Makes enough edits that many pairs fall just either side of the threshold."""
    kept = rng.sample(letter, len(letter) - rng.randrange(25))
    return kept + VOCABULARY.draw(rng, rng.randrange(25))


def make_responses():
    responses = []
    for copies in CAMPAIGNS:
        letter = VOCABULARY.draw(rng, 250)
        responses += [edited(letter) for _ in range(copies)]
    responses += [VOCABULARY.draw(rng, rng.randrange(300)) for _ in range(TOTAL - len(responses))]
    rng.shuffle(responses)
    return responses


def exhaustive_pairs(responses, threshold):
    sets = [sum(1 << int(word[1:]) for word in set(words)) for words in responses]
    sizes = [words.bit_count() for words in sets]
    for later, own in enumerate(sets):
        for earlier in range(later):
            shared = (own & sets[earlier]).bit_count()
            combined = sizes[later] + sizes[earlier] - shared
            if shared and 100 * shared >= threshold * combined:
                yield [str(n) for n in (earlier, later, shared, combined, 100 * shared // combined)]


def meeting(threshold, pairs):
    return [pair for pair in pairs if 100 * int(pair[2]) >= threshold * int(pair[3])]


def connected_groups(pairs):
    group_of = [{n} for n in range(TOTAL)]
    for earlier, later, *_ in pairs:
        kept, merged = group_of[int(earlier)], group_of[int(later)]
        if kept is not merged:
            kept |= merged
            for member in merged:
                group_of[member] = kept
    groups = [sorted(group) for n, group in enumerate(group_of) if n == min(group)]
    for number, group in enumerate(sorted(groups, key=len, reverse=True), start=1):
        for member in group:
            yield [str(n) for n in (number, len(group), member)]


def add(responses, numbers):
    rows = "".join(f"{n},{' '.join(responses[n])}\n" for n in numbers)
    run("add", "store", "-", stdin="id,text\n" + rows)


def joined():
    return int(dict(line.split(": ") for line in run("status", "store").splitlines())["joined"])


def kill_a_join():
    """Reads the store while a join writes it, and kills that once it has committed something."""
    before = joined()
    join = subprocess.Popen([PROGRAM, "join", "store", "--batch-size", "7"])
    try:
        while join.poll() is None and joined() == before:
            time.sleep(0.005)
    finally:
        join.kill()
    assert join.wait() in (0, -9)


responses = make_responses()
run("init", "store", "--threshold", str(THRESHOLD))
for numbers in (range(2000), range(1000, TOTAL)):  # The second file repeats some of the first.
    add(responses, numbers)
    for _ in range(3):
        kill_a_join()
run("join", "store")

pairs = report("pairs")
assert len(pairs) > 100_000
loosest = list(exhaustive_pairs(responses, min(TRIED)))
assert pairs == meeting(THRESHOLD, loosest)

groups = report("groups")
group_of = {response: group for group, _, response in groups}
assert sorted(int(response) for _, _, response in groups) == list(range(TOTAL))
assert all(group_of[earlier] == group_of[later] for earlier, later, *_ in pairs)
assert groups == list(connected_groups(pairs))
assert [row[:2] for row in report("words")] == [[group, response] for group, _, response in groups]
assert report("responses") == [[str(n), " ".join(words)] for n, words in enumerate(responses)]

for tried in TRIED:
    option = ("--threshold", str(tried))
    pairs = meeting(tried, loosest)
    groups = list(connected_groups(pairs))
    assert report("pairs", *option) == pairs
    assert report("groups", *option) == groups
    assert [row[:2] for row in report("words", *option)] == [[row[0], row[2]] for row in groups]
