#!/usr/bin/env python3
"""Tries brackets, /end and /keep on the built program, $PROGRAM, with its whole vocabulary."""
import os
import pathlib
import re
import subprocess

NOTEBOOK = pathlib.Path("notebook.json")


def converse(*lines, is_fresh=True):
    """Returns what is printed for each line. A fresh conversation has an empty notebook."""
    if is_fresh:
        NOTEBOOK.unlink(missing_ok=True)
    typed = "".join(f"{line}\n" for line in lines)
    command = [os.environ["PROGRAM"], "--notebook", NOTEBOOK]
    printed = subprocess.run(command, input=typed, text=True, capture_output=True, check=True).stdout
    return [response.rstrip() for response in re.split(r"^[>?] .*\n", printed, flags=re.M)[1:]]


def answers_in(printed):
    return re.findall(r"^ +\d+\. +(.*?) +\((?:exact|loose)", printed, flags=re.M)


def vowels_in(printed):
    return re.search(r"^ +vowels +(.*)", printed, flags=re.M)[1].split()


def part_in(printed):
    return re.search(r"^Subject: .*\nRhyming: (.*)", printed, flags=re.M)[1]


def asked_in(printed):
    return re.findall(r"^(?:I don't know|Which) \"(.*?)\"", printed, flags=re.M)


def verse_in(printed):
    return [line.removeprefix("    ") for line in printed.splitlines()]


def expect_never(words, *lines, asked=()):
    responses = converse(*lines, *["/more"] * 5)
    assert asked_in("\n".join(responses)) == list(asked), responses
    assert len(answers_in(responses[-6])) == 5, responses
    offered = re.findall(r"[\w']+", " ".join(answers_in("\n".join(responses))).lower())
    assert not set(offered) & set(words.split()), (lines, offered)


# Answers and the chart go by the part, and the verse has the whole line.
first, more, verse = converse("We built a [paper lantern], didn't we?", "/more", "/verse")
assert part_in(first) == "paper lantern" and len(answers_in(first)) == 5, first
assert re.search(r"^ +1\. .*\(exact", first, flags=re.M), first
assert vowels_in(first) == vowels_in(more) == ["AY", "uh", "A", "uh"], (first, more)
assert verse_in(verse) == ["We built a paper lantern, didn't we?"], verse
assert vowels_in(*converse("it was [only *you]")) == ["OH", "ee", "OO"]

# No word of the line comes back.
expect_never("table tables", "/subject home", "on my table sits a [paper lantern]")
expect_never("night", "/subject night", "the knight is [right]")
expect_never("running", "/subject road", "runnin from [nothing]")
expect_never("wind", "/subject weather", "the wind woke the [kid]")
expect_never("belief", "I believe in [relief]", "rih-LEEF", asked=["relief"])

# Only the part is asked about, but all of the words count toward the subject.
[answer] = converse("sailors and ships and waves in Memphis, [oh no]")
assert answer.startswith("Subject: sea\n"), answer
question, answer, verse = converse("we drove to [Memphis] again", "MEM-fis", "/verse")
assert asked_in(question) == ["memphis"] and vowels_in(answer) == ["EH", "ih"], (question, answer)
assert verse_in(verse) == ["we drove to Memphis again"], verse

# An ending has enough whole words, and the setting lasts for one conversation.
_, *answers, _, yesterday, _, whole, _ = converse(
    "/end 3", "I bit my tongue until it bled", "you were the best mistake I ever made", "go home",
    "[dollar bills] and broken dreams", "/new", "we drove to Memphis yesterday", "/end all",
    "paper lantern", "/end 3",
)
parts = [part_in(answer) for answer in [*answers, yesterday]]
assert parts == ["until it bled", "ever made", "go home", "dollar bills", "yesterday"], parts
for answer in [whole, *converse("paper lantern", is_fresh=False)]:
    assert answers_in(answer) and "Rhyming:" not in answer, answer

# It's asked about from its last word.
_, *responses = converse("/end 3", "Memphis zorblat", "ZOR-buh-lat", "Memphis wind", "1", "MEM-fis")
assert list(map(asked_in, responses)) == [["zorblat"], [], ["wind"], ["memphis"], []], responses
assert part_in(responses[1]) == "zorblat" and part_in(responses[4]) == "memphis wind", responses
assert vowels_in(responses[4]) == ["EH", "ih", "IGH"], responses

# What's refused changes nothing.
answer, *refusals, kept, verse = converse(
    "paper lantern", "a [paper lantern", "a paper] lantern", "[a] paper [lantern]",
    "[a [paper] lantern]", "paper [...] lantern", "pa[per lantern]", "/end 0", "/end two", "/keep",
    "/keep 9 and", "/keep 1 _ and _", "1", "/verse",
)
assert all(len(refusal.splitlines()) == 1 and "Kept" not in refusal for refusal in refusals), refusals
assert kept == f"Kept: {answers_in(answer)[0]}" and not NOTEBOOK.exists(), kept
assert verse_in(verse) == ["paper lantern", answers_in(answer)[0]], verse

# An answer is kept inside the writer's words.
answer, last, inside, three, _, two, again, _, money, _, subject = converse(
    "we built a [paper lantern]", "/keep 1 Zorblat never learned her", "/keep 2 (Oh) ___, my paper!",
    "/verse", "/undo", "/verse", "2", "/new", "[dollar bills]",
    "/keep 1 sailors, ships, waves, oceans, anchors, tides and", "/subject",
)
a, b, *_ = answers_in(answer)
couplet = ["we built a paper lantern", f"Zorblat never learned her {a}"]
assert last == f"Kept: {couplet[1]}" and inside.splitlines()[0] == f"Kept: (Oh) {b}, my paper!"
assert verse_in(three) == [*couplet, f"(Oh) {b}, my paper!"] and verse_in(two) == couplet, three
assert again.splitlines()[0] == f"Kept: {b}", again
assert money.startswith("Subject: money\n") and subject.startswith("Subject: sea\n"), (money, subject)

# It teaches the writer's taste once.
answer, *_, verse, taste = converse("paper lantern", "/keep 4 and", "4", "/keep 4 or", "/verse", "/taste")
assert re.search(r"4\. +painting ladders +\(loose: ih/uh\)", answer), answer
assert len(verse_in(verse)) == 4, verse
assert [taste] == converse("/taste", is_fresh=False) == ["  ih/uh: offered more"], taste

# The couplet in /help comes out as it says.
[shown] = converse("/help")
answer, kept = converse(*re.findall(r"^ +> (.*)", shown, flags=re.M))
assert answers_in(answer)[0] == answers_in(shown)[0] and shown.endswith(kept), (answer, kept)

# A long line, with many unknown words, has a short part.
unknown = " ".join(f"zorb{number}" for number in range(600))
expect_never("table tables", "/end 4", f"{unknown} {'my table ' * 300} paper lantern")
