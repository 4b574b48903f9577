#!/usr/bin/env python3
"""Judges the grammar and the subject of the answers that the built program, $PROGRAM, prints.

It reads the vocabulary's files and spells the regular forms in a way of its own. Its grammar goes
by phrases, where the program's goes by one word at a time, so they're unlikely to share a mistake.
"""
import collections
import itertools
import pathlib
import random
import re

from partner import transcript

SUBJECTS = "love sorrow home night city road sea wild weather food money music battle faith".split()
GROUPS = {
    "creature": "person animal bird",
    "solid": "thing fixture clothing vehicle instrument",
    "where": "place ground water",
}

# One way to use a word. `form` is a noun's number or a verb's form, and `details` is the rest of
# its heading.
Use = collections.namedtuple("Use", "role form details headword respelling subjects")


def with_ending(spelling, respelling, ending):
    if ending == "s":
        if re.search("[^aeiou]y$", spelling):
            return spelling[:-1] + "ies"
        takes_e = re.search("(s|x|z|sh|ch|^go|echo|hero|[ae]to|ado)$", spelling)
        return spelling + ("es" if takes_e else "s")
    if ending == "ed" and re.search("[^aeiou]y$", spelling):
        return spelling[:-1] + "ied"
    if ending == "ing" and spelling.endswith("ie"):
        return spelling[:-2] + "ying"
    if ending == "ing" and re.search("[eoy]e$", spelling):
        return spelling + ending
    if respelling.split("-")[-1].isupper() and re.search("([^aeiou]|qu)[aeiou][^aeiouwxy]$", spelling):
        return spelling + spelling[-1] + ending
    return spelling.removesuffix("e") + ending


def forms_of(role, spelling, respelling, irregular):
    """Returns the spelling, role and form of each form of a word that an answer may have."""
    if role == "noun":
        plural = irregular or with_ending(spelling, respelling, "s")
        return [(spelling, role, "singular"), (plural, role, "plural")]
    if role in ["plural", "mass"]:
        return [(spelling, "noun", role)]
    if role in ["verb", "motion", "state", "intent"]:
        return [
            (spelling, role, "base"),
            (with_ending(spelling, respelling, "s"), role, "s"),
            (with_ending(spelling, respelling, "ing"), role, "ing"),
            (irregular or with_ending(spelling, respelling, "ed"), role, "past"),
        ]
    return [(spelling, role, None)]


def read_vocabulary():
    uses = collections.defaultdict(list)
    for path in sorted((pathlib.Path(__file__).resolve().parent.parent / "vocabulary").glob("*.txt")):
        lines = [] if path.name in ["pairs.txt", "families.txt"] else path.read_text().splitlines()
        for line in lines:
            if line.startswith("["):
                role, *details = " ".join(GROUPS.get(name, name) for name in line[1:-1].split()).split()
            elif line and not line.startswith("#"):
                for entry in line.split(","):
                    (headword, respelling, *_), *others = [form.split() for form in entry.split("/")]
                    subjects = {path.stem, *re.findall(r"\+(\w+)", entry)} & set(SUBJECTS)
                    irregular = others[0][0] if others else None
                    for spelling, part, form in forms_of(role, headword, respelling, irregular):
                        uses[spelling].append(Use(part, form, details, headword, respelling, subjects))
    return dict(uses)


class Ungrammatical(Exception):
    pass


def need(condition):
    if not condition:
        raise Ungrammatical
    return condition


def fits(kind, kinds):
    return kind in kinds or "any" in kinds


VERBS = ["verb", "motion", "state", "intent"]
NUMBERS_AFTER = {
    None: "plural mass",
    "the": "singular plural mass",
    "a": "singular",
    "an": "singular",
    "every": "singular",
    "this": "singular mass",
    "these": "plural",
    "two": "plural",
    "more": "plural mass",
}
NUMERALS = "one two three four five six seven eight nine ten twenty".split()
NEGATIVE = re.compile("no|nobody|nothing|nowhere|not|never|hardly|barely|rarely|seldom|without|.*n't")
PRESENT_FORMS = {"first": "base", "third": "s", "plural": "base"}


class Reader:
    """Reads one choice of uses for an answer's words, and raises Ungrammatical if it can't."""

    def __init__(self, uses):
        self.rest = list(uses)
        self.tenses = set()

    def sees(self, *roles, form=None):
        return bool(self.rest) and self.rest[0].role in roles and form in [None, self.rest[0].form]

    def take(self, *roles):
        return self.rest.pop(0) if self.sees(*roles) else None

    def noun_phrase(self, kinds=("any",), is_title=False):
        determiner = self.take("determiner")
        like = determiner and determiner.details[0]
        if like in ["a", "an"]:
            need((need(self.rest)[0].respelling[0].lower() in "aeiou") == (like == "an"))
        before = [self.take("adjective"), self.take("modifier")]
        noun = need(self.take("noun"))
        kind = need(noun.details)[0]
        need(fits(kind, kinds) and all(fits(kind, word.details) for word in before if word))
        if determiner and determiner.headword in NUMERALS:
            need(any(use.form == "singular" for use in USES[noun.headword]))
        is_whole_title = is_title and not determiner and not self.rest
        need(noun.form in NUMBERS_AFTER[like].split() or is_whole_title)
        return noun

    def object(self, kinds):
        if pronoun := self.take("pronoun"):
            need(pronoun.details[0] == "object" and any(fits(kind, kinds) for kind in pronoun.details))
            return
        self.noun_phrase(kinds)
        if self.take("of"):
            self.noun_phrase(["feeling"])

    def ending(self, manner):
        """Reads where and when, as in "away by the sea tonight"."""
        if manner == "motion":
            self.take("way")
        if preposition := self.take("preposition") or (manner == "motion" and self.take("direction")):
            self.object(preposition.details)
        self.take("adverb") or (manner != "state" and self.take("how"))

    def verb_phrase(self, subject, form):
        verb = need(self.take(*VERBS))
        subjects, _, objects = " ".join(verb.details).partition(">")
        need(verb.form == form and fits(subject, subjects.split()))
        need((verb.role, form) != ("state", "ing"))
        if verb.role == "intent":
            need(self.take("to"))
            return self.verb_phrase(subject, "base")
        if objects:
            self.object(objects.split())
        self.ending(verb.role)

    def after_be(self, subject):
        if self.sees(*VERBS):
            return self.verb_phrase(subject, "ing")
        if not self.sees("preposition"):
            need(fits(subject, need(self.take("adjective")).details))
        self.ending("state")

    def tensed_verb(self, subject, agreement):
        is_past = self.sees(*VERBS, form="past")
        self.tenses.add("past" if is_past else "present")
        self.verb_phrase(subject, "past" if is_past else need(PRESENT_FORMS.get(agreement)))

    def predicate(self, subject, agreement):
        """Returns the subject's kind, and the agreement of a verb that "and" joins to this one."""
        if agreement == "modal" or self.take("modal"):
            self.tenses.add("present")
            self.take("frequency")
            self.verb_phrase(subject, "base")
            return subject, "plural"
        if agreement == "be":
            self.tenses.add("present")
            self.after_be(subject)
        elif be := self.take("be"):
            need(be.details[0] == agreement)
            self.tenses.add(be.details[1])
            self.after_be(subject)
        else:
            self.take("frequency")
            self.tensed_verb(subject, agreement)
        return subject, agreement

    def subject(self, is_title=False):
        if pronoun := self.take("pronoun"):
            need(pronoun.details[0] != "object")
            return "person", pronoun.details[0]
        noun = self.noun_phrase(is_title=is_title)
        return noun.details[0], "plural" if noun.form == "plural" else "third"

    def phrase(self, is_first):
        """Reads up to a comma: a sentence, or a fragment such as "shadows on the wall"."""
        if self.sees(*VERBS, form="ing"):
            return self.verb_phrase("person", "ing")
        if preposition := self.take("preposition"):
            need(not self.sees("pronoun"))
            return self.object(preposition.details)

        if self.sees(*VERBS, form="base"):
            last = "person", "plural"
            self.tensed_verb(*last)
        elif self.sees("pronoun") or (is_first and self.take("conjunction", "and")):
            last = self.predicate(*self.subject())
        else:
            kind, agreement = self.subject(is_title=is_first)
            if not self.rest or self.sees(","):
                return
            if self.sees(*VERBS, form="ing"):
                return self.verb_phrase(kind, "ing")
            if joiner := self.take("preposition", "and", "of"):
                need(not self.sees("pronoun"))
                return self.object({"and": [kind], "of": ["feeling"]}.get(joiner.role, joiner.details))
            last = self.predicate(kind, agreement)

        while joiner := self.take("conjunction", "and"):
            if joiner.role == "and" and self.sees(*VERBS):
                self.tensed_verb(*last)
            else:
                last = self.predicate(*self.subject())

    def answer(self):
        for _, clause in itertools.groupby(self.rest, lambda use: use.role in [",", "and", "conjunction"]):
            need(sum(bool(NEGATIVE.fullmatch(use.headword)) for use in clause) <= 1)
        self.phrase(is_first=True)
        while self.take(","):
            self.phrase(is_first=False)
        need(not self.rest and len(self.tenses) <= 1)


USES = read_vocabulary() | {",": [Use(",", None, [], ",", ",", set())]}


def readings(text):
    """Returns each choice of uses that makes the text grammatical."""
    found = []
    for uses in itertools.product(*[USES.get(word, []) for word in re.findall("[a-z']+|,", text.lower())]):
        try:
            Reader(uses).answer()
            found.append(uses)
        except Ungrammatical:
            pass
    return found


def check_the_judge():
    for good in ["paper lantern", "an owl", "she tried to sleep", "pale stars, we'll never sleep"]:
        assert readings(good), good
    for bad in """
        a owl | an cat | a stars | these moon | the moon glows softly stars | she dream | I dreams
        stars is pale | she can sleeps | we woke when the door creaks | she yawns and sleep
        cat sleeps | she mends | we will | when the moon | me sleep | visit she | we tried to slept
        the hammer snores | fold the moon | we runned | two childs | paper lantern, pale stars
        """.strip().replace("\n", "|").split("|"):
        assert not readings(bad), bad


def check_answers(printed):
    """Returns how many answers are on the subject and off it, and how often each role was used."""
    counts = collections.Counter()
    for text in printed.splitlines():
        if text.startswith("> ") and not text.startswith("> /"):
            line = text[2:]
            own = {use.headword for word in line.split() for use in USES[word]}
        elif text.startswith("Subject: "):
            subject = text.removeprefix("Subject: ")
        elif found := re.fullmatch(r" +\d+\. +(.*?) +\((.*)\)", text):
            where = f"{line} ({subject}): {text}"
            ways = readings(found[1])
            assert ways, f"ungrammatical: {where}"

            # A word's subject goes by its use, so "rose" is only about love as a flower.
            strays = found[2].endswith("; off subject")
            ways = [
                uses for uses in ways
                if strays == (subject != "none yet" and all(subject not in use.subjects for use in uses))
            ]
            assert ways, f"wrong about the subject: {where}"
            assert any(own.isdisjoint(use.headword for use in uses) for uses in ways), f"a repeat: {where}"
            counts["off subject" if strays else "on subject"] += 1
            counts.update(use.role for use in ways[0])
    return counts


check_the_judge()
rng = random.Random(2)
asked_about = """
    bow bows desert deserts dove lead live lives read rebel rebels record records tear tears
    wind winds wound
    """.split()
spellings = [
    spelling for spelling, uses in USES.items()
    if spelling not in asked_about and any(use.details for use in uses)
]
little = "the a my i you we and in on of to with is can".split()
typed = []
for _ in range(200):
    words = [rng.choice(little if rng.random() < 0.4 else spellings) for _ in range(rng.randint(1, 7))]
    typed += ["/new", f"/subject {rng.choice(SUBJECTS + ['auto'] * 7)}", " ".join(words), "/more"]

# Random lines would seldom tempt the partner as these do.
for line in ["we won't ever sleep", "i stand ever free", "heaven knows"]:
    typed += ["/new", line] + ["/more"] * 5
printed = transcript(*typed)
assert "\n? " not in printed, "a word was asked about"
counts = check_answers(printed)
print(dict(counts))

# A partner that said little, or gave up on the subject, would pass all of the above.
assert counts["on subject"] >= 1500 and counts["off subject"] >= 20
assert {use.role for uses in USES.values() for use in uses} - set(counts) == {"heard"}
