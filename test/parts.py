#!/usr/bin/env python3
"""Tries brackets, /end, /keep and /rhyme on the built program, $PROGRAM, with its whole vocabulary."""
import re

from partner import NOTEBOOK, answers_in, asked_in, converse, expect_never, vowels_in


def numbers_in(printed):
    return [int(number) for number in re.findall(r"^ +(\d+)\. ", printed, flags=re.M)]


def part_in(printed):
    return re.search(r"^Subject: .*\nRhyming: (.*)", printed, flags=re.M)[1]


def verse_in(printed):
    return [line.removeprefix("    ") for line in printed.splitlines()]


# Answers and the chart go by the part, and the verse has the whole line.
first, more, verse = converse("We built a [paper lantern], didn't we?", "/more", "/verse")
assert part_in(first) == "paper lantern" and len(answers_in(first)) == 5, first
assert re.search(r"^ +1\. .*\(exact", first, flags=re.M), first
assert vowels_in(first) == vowels_in(more) == ["AY", "uh", "A", "uh"], (first, more)
assert verse_in(verse) == ["We built a paper lantern, didn't we?"], verse
assert vowels_in(*converse("it was [only *you]")) == ["OH", "ee", "OO"]

# No word of the line comes back.
expect_never("table tables", "/subject home", "on my table sits a [paper lantern]")
expect_never("night", "/subject night", "the knight is [right]")
expect_never("running", "/subject road", "runnin from [nothing]")
expect_never("wind", "/subject weather", "the wind woke the [kid]")
expect_never("belief", "I believe in [relief]", "rih-LEEF", asked=["relief"])

# Only the part is asked about, but all of the words count toward the subject.
[answer] = converse("sailors and ships and waves in Memphis, [oh no]")
assert answer.startswith("Subject: sea\n"), answer
question, answer, verse = converse("we drove to [Memphis] again", "MEM-fis", "/verse")
assert asked_in(question) == ["memphis"] and vowels_in(answer) == ["EH", "ih"], (question, answer)
assert verse_in(verse) == ["we drove to Memphis again"], verse

# An ending has enough whole words, and the setting lasts for one conversation.
_, *answers, _, yesterday, _, whole, _ = converse(
    "/end 3", "I bit my tongue until it bled", "you were the best mistake I ever made", "go home",
    "[dollar bills] and broken dreams", "/new", "we drove to Memphis yesterday", "/end all",
    "paper lantern", "/end 3",
)
parts = [part_in(answer) for answer in [*answers, yesterday]]
assert parts == ["until it bled", "ever made", "go home", "dollar bills", "yesterday"], parts
for answer in [whole, *converse("paper lantern", is_fresh=False)]:
    assert answers_in(answer) and "Rhyming:" not in answer, answer

# It's asked about from its last word.
_, *responses = converse("/end 3", "Memphis zorblat", "ZOR-buh-lat", "Memphis wind", "1", "MEM-fis")
assert list(map(asked_in, responses)) == [["zorblat"], [], ["wind"], ["memphis"], []], responses
assert part_in(responses[1]) == "zorblat" and part_in(responses[4]) == "memphis wind", responses
assert vowels_in(responses[4]) == ["EH", "ih", "IGH"], responses

# What's refused changes nothing.
answer, *refusals, kept, verse = converse(
    "paper lantern", "a [paper lantern", "a paper] lantern", "[a] paper [lantern]",
    "[a [paper] lantern]", "paper [...] lantern", "pa[per lantern]", "/end 0", "/end two", "/keep",
    "/keep 9 and", "/keep 1 _ and _", "1", "/verse",
)
assert all(len(refusal.splitlines()) == 1 and "Kept" not in refusal for refusal in refusals), refusals
assert kept == f"Kept: {answers_in(answer)[0]}" and not NOTEBOOK.exists(), kept
assert verse_in(verse) == ["paper lantern", answers_in(answer)[0]], verse

# An answer is kept inside the writer's words.
answer, last, inside, three, _, two, again, _, money, _, subject = converse(
    "we built a [paper lantern]", "/keep 1 Zorblat never learned her", "/keep 2 (Oh) ___, my paper!",
    "/verse", "/undo", "/verse", "2", "/new", "[dollar bills]",
    "/keep 1 sailors, ships, waves, oceans, anchors, tides and", "/subject",
)
a, b, *_ = answers_in(answer)
couplet = ["we built a paper lantern", f"Zorblat never learned her {a}"]
assert last == f"Kept: {couplet[1]}" and inside.splitlines()[0] == f"Kept: (Oh) {b}, my paper!"
assert verse_in(three) == [*couplet, f"(Oh) {b}, my paper!"] and verse_in(two) == couplet, three
assert again.splitlines()[0] == f"Kept: {b}", again
assert money.startswith("Subject: money\n") and subject.startswith("Subject: sea\n"), (money, subject)

# It teaches the writer's taste once.
answer, *_, verse, taste = converse("paper lantern", "/keep 4 and", "4", "/keep 4 or", "/verse", "/taste")
assert re.search(r"4\. +painting ladders +\(loose: ih/uh\)", answer), answer
assert len(verse_in(verse)) == 4, verse
assert [taste] == converse("/taste", is_fresh=False) == ["  ih/uh: offered more"], taste

# /rhyme opens a new list for an earlier line.
_, _, first, two, kept, three, second, more = converse(
    "we built a [paper lantern]", "and watched it [float away]", "/rhyme 1", "/verse",
    "/keep 1 we left ___", "/verse", "/rhyme 2", "/more",
)
assert first.startswith("Line 1: we built a paper lantern\nSubject: home\nRhyming: paper lantern\n")
assert numbers_in(first) == [1, 2, 3, 4, 5] and re.search(r"^ +1\. .*\(exact", first, flags=re.M), first
assert vowels_in(first) == ["AY", "uh", "A", "uh"], first
assert verse_in(two) == ["we built a paper lantern", "and watched it float away"], two
assert verse_in(three) == [*verse_in(two), f"we left {answers_in(first)[0]}"], three
assert vowels_in(second) == vowels_in(more) == ["OH", "uh", "AY"] and numbers_in(more)[0] == 6, more

# The line has the part, the stars and the readings that it had.
*_, first, second, setting = converse(
    "/end 3", "I bit my tongue until it bled", "/end all", "it was only *you", "/end 1", "/rhyme 1",
    "/rhyme 2", "/end",
)
assert part_in(first) == "until it bled" and part_in(second) == "it was only you", (first, second)
assert second.startswith("Line 2: it was only *you\n"), second
assert vowels_in(second) == ["ih", "uh", "OH", "ee", "OO"] and " 1 syllable " in setting, second
for reply, vowel in [("2", "IH"), ("1", "IGH")]:
    *_, answer = converse("I hate [the cold wind]", reply, "paper lantern", "/rhyme 1")
    assert not asked_in(answer) and vowels_in(answer) == ["uh", "OH", vowel], answer

# In a kept line, the part is the answer. No word of either kind of line comes back.
*_, answer = converse("we built a [paper lantern]", "/keep 1 Zorblat forgot our ___ again", "/rhyme 2")
assert answer.startswith("Line 2: Zorblat forgot our table manners again\n"), answer
assert part_in(answer) == "table manners" and not asked_in(answer), answer
assert vowels_in(answer) == ["AY", "uh", "A", "uh"], answer
expect_never("table tables", "/subject home", "on my table sits a [paper lantern]", "oh no", "/rhyme 1")
expect_never("table manners cradle cradles", "paper lantern", "/keep 1 cradled in ___", "/rhyme 2")

# The answers go by the subject and the taste as they are now.
_, _, refusal, _, _, answer = converse(
    "paper lantern", "/no 4", "/no 5", "dollar bills", "/subject sea", "/rhyme 1"
)
assert refusal.endswith("ih/uh: no longer offered"), refusal
assert "\nSubject: sea\n" in answer and answers_in(answer) and "ih/uh" not in answer, answer

# /undo only closes the list with its own line.
_, _, answer, undone, kept, _, _, closed, verse = converse(
    "paper lantern", "dollar bills", "/rhyme 1", "/undo", "1", "/rhyme 2", "/undo", "1", "/verse"
)
assert undone.endswith(": dollar bills") and kept == f"Kept: {answers_in(answer)[0]}", (undone, kept)
assert closed == "Type a line first." and verse_in(verse) == ["paper lantern"], (closed, verse)

# A /rhyme that's refused changes nothing.
empty, _, _, new, _, *refusals, kept, _, waiting, answer, verse = converse(
    "/rhyme 1", "dollar bills", "/new", "/rhyme 1", "paper lantern", "/rhyme", "/rhyme 0", "/rhyme 2",
    "/rhyme one", "/rhyme 1 1", "1", "we drove to [Memphis]", "/rhyme 1", "MEM-fis", "/verse",
)
assert empty == new == "The verse is empty." and kept == "Kept: table manners", (empty, new, kept)
assert [len(refusal.splitlines()) for refusal in refusals] == [1] * 5, refusals
assert waiting.startswith("Reply to my question") and asked_in(waiting) == ["memphis"], waiting
assert part_in(answer) == "memphis" and answers_in(answer), answer
assert verse_in(verse) == ["paper lantern", "table manners", "we drove to Memphis"], verse

# The couplet in /help comes out as it says.
[shown] = converse("/help")
answer, kept = converse(*re.findall(r"^ +> (.*)", shown, flags=re.M))
assert answers_in(answer)[0] == answers_in(shown)[0] and shown.endswith(kept), (answer, kept)
assert re.search(r"^/rhyme 1 +go back", shown, flags=re.M), shown

# A long line, with many unknown words, has a short part.
unknown = " ".join(f"zorb{number}" for number in range(600))
expect_never("table tables", "/end 4", f"{unknown} {'my table ' * 300} paper lantern")

# So has a kept line with as many of the writer's own.
expect_never("table cradles", "paper lantern", f"/keep 1 {unknown} {'my cradle ' * 300}", "/rhyme 2")
