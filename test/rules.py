#!/usr/bin/env python3
"""Types many random lines, and one very long one, into the built program, $PROGRAM.

It checks what is printed against the vocabulary's files, which it reads in a way of its own.
"""
import collections
import pathlib
import random
import re

from partner import transcript

VOWEL = re.compile("air|eer|igh|ah|ar|aw|ay|ee|eh|er|ih|oh|oo|or|ow|oy|uh|uu|a|e|i|u")
SHORT_VOWELS = {"e": "eh", "i": "ih", "u": "uh"}

# The stressed vowels that may stand for each other. Each pair is listed once.
NEIGHBORS = {
    "a": "ah eh ow", "ah": "ar aw igh ow uh", "air": "ay eer eh", "ar": "or", "aw": "oh or",
    "ay": "ee eh igh", "ee": "eer ih", "eh": "ih uh", "er": "uh uu", "igh": "oy", "oh": "oo or oy",
    "oo": "uu", "or": "oy", "uh": "uu",
}

# These are stressed at the end of a line.
LAST_VOWELS = {
    "a": "ay", "can": "a", "for": "or", "from": "uh", "of": "uh", "to": "oo", "was": "uh", "were": "er",
}


def sound(syllable):
    vowel = VOWEL.search(syllable.lower()).group()
    is_stressed = syllable.isupper()
    if vowel == "er" and not is_stressed:
        vowel = "uh"
    return SHORT_VOWELS.get(vowel, vowel), is_stressed


def listed_words():
    """Returns the sounds of each listed word that has only one reading."""
    readings = {}
    for path in (pathlib.Path(__file__).resolve().parent.parent / "vocabulary").glob("*.txt"):
        if path.name in ["pairs.txt", "families.txt"]:
            continue
        for line in path.read_text().splitlines():
            if line and line[0] not in "#[":
                for form in re.split("[,/]", line):
                    spelling, respelling = form.split()[:2]
                    readings.setdefault(spelling, set()).add(tuple(map(sound, respelling.split("-"))))
    # The second reading of these comes from a regular ending.
    for spelling in ["lives", "tears"]:
        del readings[spelling]
    return {spelling: list(*ways) for spelling, ways in readings.items() if len(ways) == 1}


def stem(word):
    return re.sub("(ing|ed|es|s)$", "", word) if len(word) > 4 else word


def kind_of_match(wanted, given):
    if wanted[0] == given[0]:
        return "stress"
    assert wanted[1] == given[1], f"{given} differs from {wanted} in both ways"
    first, second = sorted([wanted[0], given[0]])
    if not wanted[1]:
        return f"{first}/{second}"
    assert second in NEIGHBORS.get(first, "").split(), f"{first} and {second} aren't neighbors"
    return f"{first}/{second}".upper()


def check_exchange(exchange, words):
    """Returns the kinds of loose match in each answer, by its number."""
    line, *printed = exchange.splitlines()
    wanted = [each for word in line.split() for each in words[word]]
    if vowel := LAST_VOWELS.get(line.split()[-1]):
        wanted[-1] = vowel, True
    answers, rows = {}, {}
    for text in printed:
        if found := re.fullmatch(r" +(\d+)\. +(.*?) +\((exact|loose).*\)", text):
            answers[found[1]] = found[2], found[3]
        elif found := re.fullmatch(r" +(you|\d+) +(.*)", text):
            rows.setdefault(found[1], []).extend(found[2].split())
    assert answers, exchange
    assert [sound(cell) for cell in rows["you"]] == wanted, exchange

    kinds = {}
    for number, (text, verdict) in answers.items():
        given = [sound(cell) for cell in rows[number]]
        assert len(given) == len(wanted), exchange
        assert (verdict == "exact") == (given == wanted), exchange
        marks = [cell[0] in "~!" for cell in rows[number]]
        assert marks == [one != other for one, other in zip(given, wanted)], exchange
        assert sum(marks) <= max(len(wanted) / 2, 1), exchange
        kinds[number] = {kind_of_match(*pair) for pair in zip(wanted, given) if pair[0] != pair[1]}

        used = text.lower().replace(",", "").split()
        assert not set(map(stem, used)) & set(map(stem, line.split())), exchange

        # The chart shows the answer's own sounds. A cell without a hyphen ends a word.
        charted = re.sub("- ", "-", " ".join(rows[number])).split()
        assert len(charted) == len(used), exchange
        for word, respelling in zip(used, charted):
            if word in words:
                assert words[word] == [sound(part) for part in respelling.split("-")], exchange
    return kinds


def exchanges(lines, then="/new"):
    """Returns each line with what is printed for it. `then` is typed after each."""
    printed = transcript(*[f"{line}\n{then}" for line in lines])
    return [part for part in re.split("^> ", printed, flags=re.M)[1:] if not part.startswith("/")]


words = listed_words()
spellings = sorted(words)
rng = random.Random(1)
lines = [" ".join(rng.sample(spellings, rng.randint(1, 4))) for _ in range(200)]
lines += [f"{rng.choice(spellings)} {last}" for last in LAST_VOWELS]
exact_counts = [
    sum(not kinds for kinds in check_exchange(exchange, words).values()) for exchange in exchanges(lines)
]
assert len(exact_counts) == len(lines)
print(sum(count > 0 for count in exact_counts), "of", len(lines), "lines have an exact answer")
assert sum(count > 0 for count in exact_counts) >= len(lines) / 2

[exchange] = exchanges([" ".join(rng.choices(spellings, k=100))])
check_exchange(exchange, words)

# A writer who refuses every loose answer is never offered a kind that they've refused twice.
refusals = collections.Counter()
refuse_all = "".join(f"/no {number}\n" for number in range(1, 6)) + "/new"
for exchange in exchanges(lines[:80], then=refuse_all):
    if not exchange.rstrip().endswith("I have no answer to that."):
        offered = [kind for kinds in check_exchange(exchange, words).values() for kind in kinds]
        assert all(refusals[kind] < 2 for kind in offered), exchange
        refusals.update(offered)
assert sum(count >= 2 for count in refusals.values()) >= 20, refusals
