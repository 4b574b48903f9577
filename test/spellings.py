#!/usr/bin/env python3
"""Checks that the built program, $PROGRAM, doesn't hand a word back in another guise."""
import os
import pathlib
import re
import subprocess

NOTEBOOK = pathlib.Path("notebook.json")


def converse(*lines, is_fresh=True):
    """Returns what is printed for each line. A fresh conversation has an empty notebook."""
    if is_fresh:
        NOTEBOOK.unlink(missing_ok=True)
    typed = "".join(f"{line}\n" for line in lines)
    command = [os.environ["PROGRAM"], "--notebook", NOTEBOOK]
    printed = subprocess.run(command, input=typed, text=True, capture_output=True, check=True).stdout
    return re.split(r"^[>?] .*\n", printed, flags=re.M)[1:]


def answers_in(printed):
    return re.findall(r"^ +\d+\. +(.*?) +\((?:exact|loose)", printed, flags=re.M)


def offered(*lines, is_fresh=True, mores=10):
    """Returns the words in the answers to the last line, and in those of some /more's."""
    lists = converse(*lines, *["/more"] * mores, is_fresh=is_fresh)[-1 - mores:]
    assert len(answers_in(lists[0])) == 5, (lines, lists[0])
    return set(re.findall(r"[\w']+", " ".join(answers_in("".join(lists))).lower()))


def expect_never(words, *lines, is_fresh=True):
    repeated = offered(*lines, is_fresh=is_fresh) & set(words.split())
    assert not repeated, f"{lines} got {sorted(repeated)}"


# A dropped g
question, answer = converse("runnin", "RUN-in")
assert "How does it sound?" in question and re.search(r"you +RUN- +in\n", answer), answer
expect_never("run runs ran running", "runnin", "RUN-in")
expect_never("run runs ran running", "keep on runnin", "RUN-in")
expect_never(
    "dream dreams dreamed dreamt dreaming dreamer dreamers",
    "/subject night", "I keep on dreamin", "DREE-min",
)

# The word that it's said to be like
expect_never("whiskey", "whisky", "like whiskey")
expect_never("cafe cafes", "café", "like cafe")
expect_never("neighbor neighbors", "/subject home", "neighbour", "like neighbor")

converse("/say harbour like harbor", "/quit")
expect_never("harbor harbors", "/subject sea", "harbour", is_fresh=False)
others = offered("/subject sea", "harbour", "/new", "/subject sea", "garden", is_fresh=False)
assert others & {"harbor", "harbors"}, others

retaught = offered("/say harbour like harbor", "/say harbour like garden", "/subject sea", "harbour")
assert retaught & {"harbor", "harbors"} and not retaught & {"garden", "gardens"}, retaught

# A notebook from before these were kept
NOTEBOOK.write_text('{"words":{"harbour":"AR-uh"},"leanings":[]}')
[answer] = converse("harbour", is_fresh=False)
assert len(answers_in(answer)) == 5 and re.search(r"vowels +AR +uh\n", answer), answer

# A form of a homophone
for lines in [["knight"], ["knights"], ["nite", "NIGHT"]]:
    expect_never("night nights", "/subject night", *lines)
expect_never("sea seas", "/subject sea", "see")

# A homophone whose syllables are divided in another place
expect_never("morning mornings", "mourning")
expect_never("whiskey", "whisky", "WISK-ee")

# An irregular form, and a form of a short word
expect_never("burn burns burned burning", "/subject night", "rain burnt")
expect_never("drink drinks drank drinking", "/subject food", "big wine drunk")
expect_never("up", "high ups", "UPS")

# "My" isn't a form of "I"
answers = answers_in("".join(converse("I wait", *["/more"] * 5)))
assert any(answer.startswith("my ") for answer in answers), answers

# A word of the same family
expect_never("belief", "believe")
expect_never("silence", "silent")
expect_never("death", "dead")
expect_never("imagine", "imagination")
expect_never("sailing", "sailor")
expect_never("anger", "angry")
expect_never("judgment", "judges")
expect_never("sailor sailors", "sailin'")
expect_never("sailor sailors", "sailin", "SAY-lin")
expect_never("belief", "/say believe bee-LEEV", "believe")
expect_never("believe believes believed believing", "/say believe bee-LEEV", "belief")
assert "pasture" in offered("/subject wild", "pastor", mores=5)
