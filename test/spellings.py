#!/usr/bin/env python3
"""Checks that the built program, $PROGRAM, doesn't hand a word back in another guise."""
import re

from partner import NOTEBOOK, answers_in, converse, expect_never, offered, vowels_in

# A dropped g
question, answer = converse("runnin", "RUN-in")
assert "How does it sound?" in question and re.search(r"you +RUN- +in\n", answer), answer
expect_never("run runs ran running", "runnin", "RUN-in", asked=["runnin"])
expect_never("run runs ran running", "keep on runnin", "RUN-in", asked=["runnin"])
expect_never(
    "dream dreams dreamed dreamt dreaming dreamer dreamers",
    "/subject night", "I keep on dreamin", "DREE-min", asked=["dreamin"],
)

# The word that it's said to be like
expect_never("whiskey", "whisky", "like whiskey", asked=["whisky"])
expect_never("cafe cafes", "café", "like cafe", asked=["café"])
expect_never("neighbor neighbors", "/subject home", "neighbour", "like neighbor", asked=["neighbour"])

converse("/say harbour like harbor", "/quit")
expect_never("harbor harbors", "/subject sea", "harbour", is_fresh=False)
others = offered("/subject sea", "harbour", "/new", "/subject sea", "garden", is_fresh=False)
assert others & {"harbor", "harbors"}, others

retaught = offered("/say harbour like harbor", "/say harbour like garden", "/subject sea", "harbour")
assert retaught & {"harbor", "harbors"} and not retaught & {"garden", "gardens"}, retaught

# A notebook from before these were kept
NOTEBOOK.write_text('{"words":{"harbour":"AR-uh"},"leanings":[]}')
[answer] = converse("harbour", is_fresh=False)
assert len(answers_in(answer)) == 5 and vowels_in(answer) == ["AR", "uh"], answer

# A form of a homophone
for line in ["knight", "knights"]:
    expect_never("night nights", "/subject night", line)
expect_never("night nights", "/subject night", "nite", "NIGHT", asked=["nite"])
expect_never("sea seas", "/subject sea", "see")

# A homophone whose syllables are divided in another place
expect_never("morning mornings", "mourning")
expect_never("whiskey", "whisky", "WISK-ee", asked=["whisky"])

# An irregular form, and a form of a short word
expect_never("burn burns burned burning", "/subject night", "rain burnt")
expect_never("drink drinks drank drinking", "/subject food", "big wine drunk")
expect_never("up", "high ups", "UPS", asked=["ups"])

# "My" isn't a form of "I"
answers = answers_in("\n".join(converse("I wait", *["/more"] * 5)))
assert any(answer.startswith("my ") for answer in answers), answers

# A word of the same family
expect_never("belief", "believe")
expect_never("silence", "silent")
expect_never("death", "dead")
expect_never("imagine", "imagination")
expect_never("sailing", "sailor")
expect_never("anger", "angry")
expect_never("judgment", "judges")
expect_never("sailor sailors", "sailin'")
expect_never("sailor sailors", "sailin", "SAY-lin", asked=["sailin"])
expect_never("belief", "/say believe bee-LEEV", "believe")
expect_never("believe believes believed believing", "/say believe bee-LEEV", "belief")
assert "pasture" in offered("/subject wild", "pastor", mores=5)
