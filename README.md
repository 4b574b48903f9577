# Same Vowels, New Words

This is a rhyming partner for people who write lyrics. You type a line in the terminal, and it answers
with new phrases that have the same run of vowels and stresses, as "table manners" echoes "paper
lantern". It keeps to your verse's subject, and learns which loose matches you like.

## Your first verse
Build the program with `stet build`, and start it with `tmp/main`. Type a line, and put brackets
around the words that you want to rhyme. With an empty notebook, you'll see just this:

```
> we built a [paper lantern]
Subject: home
Rhyming: paper lantern
  1.  table manners     (exact)
  2.  break her habit   (exact)
  3.  cradles rattle    (exact)
  4.  paint her fences  (loose: A/EH)
  5.  neighbors vanish  (loose: ih/uh)

  vowels    AY    uh    A     uh
     you   PAY-  per   LAN-  tern
       1   TAY-  bul   MAN-   erz
       2  BRAYK  her   HAB-   ut
       3  KRAY-  dulz  RAT-   ul
       4   PAYNT her  ~FENS-  uz
       5   NAY-  berz  VAN-  ~ish

> /keep 1 and forgot our ___
Kept: and forgot our table manners

> /verse
    we built a paper lantern
    and forgot our table manners
```

The chart lines up the sounds, and capitals show stress. In a loose answer, `~` marks another vowel
and `!` another stress. Each line that you type joins the verse, as does each answer that you keep.

| Type | To |
|-|-|
| `4` | keep answer 4, and welcome its kind of loose match |
| `/keep 4 and then ___ again` | keep it inside words of your own |
| `/no 4` | refuse its kind of loose match |
| `/more` | get more answers |
| `/rhyme 1` | get new answers to line 1 of the verse |
| `only *you` | stress a little word |
| `/end 3`, `/end all`, `/end` | rhyme the last 3 syllables of each line, go back to whole lines, or see the setting |
| `/verse`, `/undo`, `/new` | show the verse, take back its last line, or start another |
| `/subject sea`, `/subject auto`, `/subject` | choose the subject, let your words decide, or list the subjects |
| `/say route ROWT`, `/forget route` | teach or correct a word, or forget that lesson |
| `/taste`, `/forget` | see what it has learned of loose matches, or forget that |
| `/sounds`, `/help`, `/quit` | see the key to the vowels, see the commands, or stop |

When it doesn't know a word, it asks you. Respell the word with its stressed syllable in capitals
(`ZOR-blat`), or name words with the same vowels (`like forecast`). An empty reply drops the line.

Your lessons and your taste are kept in a notebook, `~/.local/share/vowels/notebook.json`. It's under
`$XDG_DATA_HOME` if that's set, and `--notebook FILE` names another file.

**Three things could cost you your work:**
- The verse isn't saved, and `/quit` doesn't show it. Type `/verse` and copy it before you stop.
- Lines that are pasted after a question are taken as replies. They don't join the verse, and one that
  begins with "Like" may be saved as the word's sound. So paste one line at a time.
- `/say` teaches one word at a time, and takes all the rest as its sound. So `/say new york NOO-YORK`
  spoils "new", until you type `/forget new`.

## Rhyming part of a line
The words that are rhymed are the line's *part*. Only they are asked about and charted, but the whole
line joins the verse, counts toward the subject and is kept out of the answers.
- **Brackets** mark the part. A line may have one pair, around whole words.
- **`/end N`** makes the part of a line without brackets its fewest last words that have at least N
  syllables, or all of a shorter line. They're asked about from the last one backwards. The setting
  lasts through `/new`, but isn't saved.
- **`/keep N WORDS`** puts the answer in the place of your one blank, which is one or more
  underscores, or else last. Your words count toward the subject, but aren't asked about or checked.
- **`/rhyme N`** opens a new list for line N, by your subject and taste as they are now, unless a
  question is open. What you keep joins the end of the verse. Only line N's words are kept out, so an
  answer may have words from other lines.

When you go back to a line that you typed, it has the part, stars and readings that it had. But a word
that you've since corrected with `/say` is heard in the new way, and a forgotten one may be asked about
again. In a line that you kept, the part is the answer. There, a `/say` that only picks one of a word's
two readings changes nothing: after `/say winds WIGHNDZ`, a kept "no winds" still has the vowel of "sit".

## How it hears you
It knows about 3,000 words and their regular forms. It knows which kinds of word go together, but not
what they mean, so short phrases get the best answers, and those to long lines are dreamlike. The
pronunciations were written by hand, and haven't been compared with a dictionary.

**Little words** of one syllable are mostly heard weak, unless you star them. In three places they're
heard as if starred, though the verse gains no star and words in answers keep their usual sound:
- A line's last word is stressed if it's "a", "can", "for", "from", "of", "to", "was" or "were". So
  `I want to` has TOO, though you may sing "tuh". To keep it weak, type `[I want to] go`.
- Initials are stressed if a single full stop joins them, as in `L.A.` and `a.m.`. The A of
  `plan A failed` or `L. A. nights` is "uh" unless you star it, and `LA` is the word "la".
- The words after `like` are heard as a line is, and if none has a stress, the last gets one. So Jill
  is `like will`, and Peru is `like for you`. A star moves the stress, as in `like *for you`. After
  `weak like`, only your own stars count, so teach "til" as `weak like till`, and "gotcha" as
  `weak like got a`. When they're stressed, "'em" and "ya" have UH, so Clem isn't `like 'em`.

**A word with two common readings,** such as "wind" or "tearing", is asked about. Rare readings, as of
"minute", "refuse" and "row", aren't listed, and "blessed" always has one syllable. `/say row ROW`
corrects such a word, in answers too. A word may bring the subject of the reading that you didn't
choose, as the bird "dove" brings the sea.

**A respelling that you type is refused** if a y or a w leaves its vowel in doubt. The vocabulary, and
what's already in your notebook, aren't held to these two rules:
- After a consonant in its own syllable, a y may only lead into oo or uu, as in `MYOOT`. Otherwise
  write `igh` or `ih` (`FLIGH-er`), begin a syllable with the y (`dim-YER`), or use `like cure`.
- A w may not follow a lone e, i or u in its syllable, as in `AN-drew`. Write `oo` or `oh`
  (`AN-droo`), or begin a syllable with the w (`KEE-wee`).

**Emoji** are silent, and reach the verse as you typed them. One that's a digit or a letter, such as
1️⃣, is asked about. NOTES.md has the rarer rules.

## Which spellings are one word
No answer has a word of your line, or a form of one. It also takes these to be the same word:
- The words of a family are one word, as "die", "dead" and "death" are. The families are listed by
  hand in vocabulary/families.txt, and some may be missing.
- A word that ends in "in" and isn't in the vocabulary is that spelling with a g, so `runnin` is
  "running". In the part, you're still asked how it sounds.
- A word that you teach with `like` or `weak like` is each word that you name, even if you only meant a
  rhyme. After `/say harbour like harbor`, a line with "harbour" never gets "harbor", until you teach
  "harbour" again or forget it. Other lines still can.
- Words that sound just alike are one word, so `knight`, or `nite` respelled as `NIGHT`, never gets
  "night" or "nights".

Other spellings may slip through. If you respell "nite" as `NIGHD`, or say that it's `like light`, it
can still get "night". An irregular form that isn't listed, such as "dealt", can get "deal". "My" isn't
a form of "I", nor "your" of "you", so `I wait` can get "my plate". Outside the part, a word with two
readings counts in both, but an unknown one counts by its spelling alone. So `the nite is [right]` can
get "night" until you teach "nite".

## What's proved, and what's only tested
The proofs start from a line's words and their known readings. So four jobs that they all rest on are
only tested: understanding your commands and replies, dividing a line into words, making the readings
from the vocabulary and your lessons, and printing the results. "Exact" means exact for what the
chart's `you` row shows, which may not be how you say it.

Each of these is proved, but for what it says is only tested:
- **Verdicts.** An answer is called "exact" just when its vowels and stresses are those heard in the
  part, in order, and is otherwise called "loose". A syllable has `~` just when its vowel differs, and
  `!` just when its stress does. Naming an answer's kinds of loose match is only tested.
- **Hearing.** A word of the part is heard as its one known reading, or as the one that you chose.
  Otherwise you're asked, and until then the line gets no answers and a new line doesn't join the
  verse. It's only tested which words are heard as if starred, what a star does, and how a kept answer
  is heard when you go back to it.
- **The part.** Answers are to just the part, also after `/more`. They're checked against each other
  word in all of its readings, or by its spelling if it's unknown. An ending is long enough or is the
  whole line, and has no word to spare. It's only tested which words are between the brackets, and
  that brackets win over `/end`.
- **Your own words.** Taking out the brackets, or the blank of `/keep`, loses nothing else. A new or
  kept line joins the end of the verse with only its control characters replaced. Passing the text
  from the first step to the second is only tested.
- **Going back.** A typed line is stored with its stars and its part, and `/rhyme` answers that part.
  Neither `/rhyme` nor a reply to its question changes a line's text, part or subjects, or a subject
  that you chose. `/undo` closes a list just when it takes back that list's line. It's only tested that
  other commands leave a stored part alone, that your choice of reading is remembered, and which words
  of a kept line are its part.
- **Refusals.** Nothing is changed by refused brackets, a refused respelling, `/end`, `/keep` or
  `/rhyme`, or a number that no answer has. It's only tested which brackets, blanks and respellings are
  refused, and that an open question is asked again.
- **The same word.** Two words count as one just when they share a spelling, a root or a family, or
  have the same vowels and consonants. Your word also rules out what you said it's like, its spelling
  with a g, any that these lead on to, and its homophones if its consonants are known, each with its
  roots and families. Finding roots, families and homophones is only tested, as is telling which
  letters make the same consonant.
- **The subject.** Unless you chose it, no other subject has more of the verse's words. An answer says
  "off subject" just when there's a subject and none of its words has it. It's only tested which
  subjects a word has, that each word is counted, and that a tie leaves the subject alone.
- **Taste.** A keep moves each of the answer's kinds of loose match one step up, and a refusal one step
  down, as far as the limits. Neither teaches anything else. A keep never makes a kind less welcome,
  nor a refusal more so. It's only tested that a number means a keep and `/no` a refusal, and that each
  is learned, just once.
- **The notebook.** During a conversation, a taught word keeps its sound and what it's like until you
  teach it again or forget it, and neither changes your taste. Every change is handed over to be saved,
  and a save only succeeds if it has updated the file. What's written there is only tested, as are
  reading it back and mending an old notebook.

There's one more gap. If a word of the part is starred or heard as if it were, was heard before a
question, or is a reading that you chose, it's only tested that answers go by it as it was heard, and
avoid its other spellings.

Four rules are checked on every answer, with a proof that none joins the list without the check. If the
search ever broke one, the program would stop rather than print the answer:
- It has as many syllables as the part, and differs in at most half of them, or in one.
- None of its words is the same word as one in the line.
- It has no kind of loose match that your taste now rules out, no stressed vowel that isn't a neighbor
  of yours, and no syllable that differs in both ways.
- The program's grammar accepts it. That this grammar is good English is only tested.

Nothing proves that the search finds an answer, or the best one, and it may miss some.

## Working on it
A change has to pass `stet prove --thorough` and `stet test --thorough --scripts`. The conversation is
in src/session.stet. It divides a line with lines.stet, hears it with hearing.stet, reads lessons with
teaching.stet and finds answers with search.stet. lexicon.stet builds the words' forms, and
spellings.stet decides which are one word.

Each module's tests are beside it. src/conversation.tests judges generated conversations by a plain
model, and src/main.tests tries two conversations at once and a crash during a save. The scripts in
test/ run the built program, and test/grammar.py judges about 2,000 answers by a grammar of its own,
though it trusts the vocabulary's headings and irregular forms. The tests' lists of forms, compounds,
families and words with two readings were written by hand, and aren't complete.

To add a word, edit a file in vocabulary/ and build again. A file that's named after a subject gives
that subject to its words, and a heading says how the words below it are used:

    [verb person > food]
    eat EET / ate AYT / eaten EE-tun, bake BAYK +home

These verbs take a person as their subject and food as their object. After a `/` comes an irregular
plural or past tense, and then any other forms. `+home` adds a subject, and `=moon` names a root that
the spelling doesn't show. `parse_heading` in src/vocabulary.stet lists the headings, and `Kind` in
src/terms.stet the kinds of noun. A verb, adjective or noun with no kinds is understood, but isn't
used in answers. A `[plural]` noun has no singular, and takes no number. A new negative word has to be
added to `Term.is_negative`. pairs.txt lists words that are often heard together.
