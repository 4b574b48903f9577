#!/usr/bin/env python3
"""Types many random lines, and one very long one, into the built program, $PROGRAM.

It checks what is printed against the vocabulary's files, which it reads in a way of its own.
"""
import os
import pathlib
import random
import re
import subprocess

VOWEL = re.compile("air|eer|igh|ah|ar|aw|ay|ee|eh|er|ih|oh|oo|or|ow|oy|uh|uu|a|e|i|u")
SHORT_VOWELS = {"e": "eh", "i": "ih", "u": "uh"}


def sound(syllable):
    vowel = VOWEL.search(syllable.lower()).group()
    is_stressed = syllable.isupper()
    if vowel == "er" and not is_stressed:
        vowel = "uh"
    return SHORT_VOWELS.get(vowel, vowel), is_stressed


def listed_words():
    """Returns the sounds of each listed word that has only one reading."""
    readings = {}
    for path in (pathlib.Path(__file__).resolve().parent.parent / "vocabulary").glob("*.txt"):
        if path.name == "pairs.txt":
            continue
        for line in path.read_text().splitlines():
            if line and line[0] not in "#[":
                for form in re.split("[,/]", line):
                    spelling, respelling = form.split()[:2]
                    readings.setdefault(spelling, set()).add(tuple(map(sound, respelling.split("-"))))
    # The second reading of these comes from a regular ending.
    for spelling in ["lives", "tears"]:
        del readings[spelling]
    return {spelling: list(*ways) for spelling, ways in readings.items() if len(ways) == 1}


def stem(word):
    return re.sub("(ing|ed|es|s)$", "", word) if len(word) > 4 else word


def check_exchange(exchange, words):
    """Returns how many of the answers are exact."""
    line, *printed = exchange.splitlines()
    wanted = [each for word in line.split() for each in words[word]]
    answers, rows = {}, {}
    for text in printed:
        if found := re.fullmatch(r" +(\d+)\. +(.*?) +\((exact|loose).*\)", text):
            answers[found[1]] = found[2], found[3]
        elif found := re.fullmatch(r" +(you|\d+) +(.*)", text):
            rows.setdefault(found[1], []).extend(found[2].split())
    assert answers, exchange
    assert [sound(cell) for cell in rows["you"]] == wanted, exchange

    for number, (text, verdict) in answers.items():
        given = [sound(cell) for cell in rows[number]]
        assert len(given) == len(wanted), exchange
        assert (verdict == "exact") == (given == wanted), exchange
        marks = [cell[0] in "~!" for cell in rows[number]]
        assert marks == [one != other for one, other in zip(given, wanted)], exchange

        used = text.lower().replace(",", "").split()
        assert not set(map(stem, used)) & set(map(stem, line.split())), exchange

        # The chart shows the answer's own sounds. A cell without a hyphen ends a word.
        charted = re.sub("- ", "-", " ".join(rows[number])).split()
        assert len(charted) == len(used), exchange
        for word, respelling in zip(used, charted):
            if word in words:
                assert words[word] == [sound(part) for part in respelling.split("-")], exchange
    return sum(verdict == "exact" for _, verdict in answers.values())


def converse(lines):
    typed = "".join(f"{line}\n/new\n" for line in lines)
    command = [os.environ["PROGRAM"], "--notebook", "notebook.json"]
    printed = subprocess.run(command, input=typed, text=True, capture_output=True, check=True).stdout
    return [part for part in re.split("^> ", printed, flags=re.M)[1:] if not part.startswith("/new")]


words = listed_words()
spellings = sorted(words)
rng = random.Random(1)
lines = [" ".join(rng.sample(spellings, rng.randint(1, 4))) for _ in range(200)]
exact_counts = [check_exchange(exchange, words) for exchange in converse(lines)]
assert len(exact_counts) == len(lines)
print(sum(count > 0 for count in exact_counts), "of", len(lines), "lines have an exact answer")
assert sum(count > 0 for count in exact_counts) >= len(lines) / 2

[exchange] = converse([" ".join(rng.choices(spellings, k=100))])
check_exchange(exchange, words)
