# Same Vowels, New Words

A rhyming partner for the terminal. Type a line, and it answers with new phrases that have the same
run of vowels and stresses, on your verse's subject, with the sounds lined up underneath.

    stet build
    tmp/main

```
> paper lantern
Subject: home
  1.  table manners       (exact)
  2.  break her habits    (exact)
  3.  cradles rattled     (exact)
  4.  painting ladders    (loose: ih/uh)
  5.  neighbors vanished  (loose: ih/uh)

  vowels    AY     uh   A    uh
     you   PAY-   per  LAN- tern
       1   TAY-   bul  MAN-  erz
       2  BRAYK   her  HAB-  uts
       3  KRAY-   dulz RAT-  uld
       4   PAYNT- ~ing LAD-  erz
       5   NAY-   berz VAN- ~isht

> 4
Kept: painting ladders
  ih/uh: offered more
```

Capitals show stress. In a loose answer, `~` marks another vowel and `!` another stress.

| Type | To |
|-|-|
| `4` | keep answer 4 for the verse, and welcome its kind of loose match |
| `/keep 4 and then ___ again` | keep it inside words of your own |
| `we built a [paper lantern]` | rhyme just the words in brackets |
| `/end 3`, `/end all`, `/end` | rhyme the last 3 syllables of each line, go back to whole lines, or see the setting |
| `/no 4` | refuse that kind of loose match |
| `/more` | get more answers |
| `/rhyme 1` | go back to line 1 of the verse, and get new answers to it |
| `only *you` | stress a little word, which is otherwise unstressed |
| `/verse`, `/undo`, `/new` | show the verse, take back its last line, or start another |
| `/subject sea`, `/subject auto` | choose the subject, or let your words decide. `/subject` lists them |
| `/say route ROWT` | teach it a word, or correct it |
| `/say til weak like till` | teach it a little word, with no stress |
| `/taste`, `/forget`, `/forget route` | show what it has learned of loose matches, forget that, or forget a word |
| `/sounds`, `/help`, `/quit` | see the key to the vowels, see the commands, or stop |

When it meets a word that it doesn't know, it asks. Respell the word (`ZOR-blat`), or name words with
the same vowels (`like forecast`). Taught words, the words that they're like and your taste are kept
in `~/.local/share/vowels/notebook.json` (or under `$XDG_DATA_HOME`), or in the file that
`--notebook FILE` names. The verse isn't saved.

In a respelling that you type, a y that follows a consonant in its own syllable may only lead into oo
or uu, as in `MYOOT` and `BYUU-roh`. Any other is refused, since there's no telling `FLYER` from
`KYER`. Write a vowel y as `igh` or `ih` (`FLIGH-er`), or else begin a syllable with the y
(`dim-YER`), or use `like` (`like cure`). A lone e, i or u with a w straight after it in its syllable
is refused too, as in `AN-drew`. Write `oo` or `oh` (`AN-droo`), or else begin a syllable with the w
(`KEE-wee`). The vocabulary, and what's already in your notebook, aren't held to either rule.

It asks which you mean of a word with two common readings, such as "wind" or "tearing". Rare readings,
as of "minute", "refuse" and "row", aren't listed, so those words are heard in their usual way with no
question. `/say` corrects them: `/say row ROW`. "Blessed" is always heard as one syllable. And a word
with two readings may bring the subject of the one that you didn't choose, as the bird "dove" brings
the sea.

Emoji are silent and divide words, and they reach the verse as you typed them. One that's a digit or a
letter, such as 1️⃣, is asked about.

It knows about 3,000 words and their regular forms. It knows which kinds of word go together, but not
what they mean, so short phrases get the best answers, and those to long lines are dreamlike.

## Little words
Most little words of one syllable are heard weak, unless you star them. Some are heard as if starred
without that, though the verse gains no star, and words in answers keep their usual sound:
- **The last word of a line,** if it's "a", "can", "for", "from", "of", "to", "was" or "were", as in
  `worth fighting for`. One that only ends the brackets stays weak, as in `[waiting for] you`, and so
  does any other little word, as in `save us`.
- **Initials,** which are letters on their own that a single full stop joins, with no space, as in
  `L.A.` and `a.m.`. You're asked about a letter that it doesn't know.
- **The last word after `like`,** if those words have no stress when they're heard as a line is. So
  Jill is `like will`, Dan is `like can`, and Peru is `like for you`.

These rules go by spelling and place, and not by meaning, so they're sometimes wrong:
- `I want to` is heard with a stressed TOO, though you may sing "tuh". To keep it weak, put another
  word after the brackets: `[I want to] go`.
- In `plan A failed` and `L. A. nights`, the A is heard as "uh". Star it: `plan *A failed`. And `LA`
  is the word "la".
- `like for you` stresses "you", though you may mean "for". Star it: `like *for you`. And `like`
  would stress a new little word, or the end of "gotcha" in `like got a`. For those, reply
  `weak like till` or `weak like got a`, or use that in `/say`. Then only your own stars count.

## Building a couplet
Type a whole line, rhyme one part of it, and write the next line around an answer. The charts are
left out here.

```
> we built a [paper lantern]
Subject: home
Rhyming: paper lantern
  1.  table manners     (exact)
  2.  break her habit   (exact)
  …
> /keep 1 and forgot our ___
Kept: and forgot our table manners

> /verse
    we built a paper lantern
    and forgot our table manners

> /end 3
I'm answering the last 3 syllables of each line, in whole words.

> I bit my tongue until it bled
Subject: home
Rhyming: until it bled
  …
```

- **Brackets.** A line may have one pair, anywhere, around one or more whole words. Those are its
  *part*. Answers, verdicts and the chart go by the part alone, and only its words are asked about.
  The whole line joins the verse without its brackets, and all of it counts toward the subject.
- **`/end N`** makes the part of each later line the fewest words at its end that have at least N
  syllables, or the whole line if it has fewer. They're asked about from the last one backwards. A
  line's own brackets win. The setting lasts through `/new`, and isn't saved.
- **`/keep N WORDS`** is like typing N, but your words join the verse with the answer, as one line.
  The answer takes the place of a blank, which is one or more underscores. With no blank it goes
  last, and more than one is refused. Your words count toward the subject, but aren't asked about or
  checked.

## Going back to a line
To rhyme the third line with the first, go back to the first with `/rhyme 1`.

```
> we built a [paper lantern]
  …
> and watched it [float away]
  …
> /rhyme 1
Line 1: we built a paper lantern
Subject: home
Rhyming: paper lantern
  1.  table manners     (exact)
  2.  break her habits  (exact)
  …
> /keep 1 and forgot our ___
Kept: and forgot our table manners

> /verse
    we built a paper lantern
    and watched it float away
    and forgot our table manners
```

- **`/rhyme N`** opens a new list in place of the open one, by your subject and taste as they are now.
  What you keep joins the end of the verse, and `/undo` only closes the list if it takes back line N.
  It's refused while a question is open.
- **A line that you typed** has the part that it had then, with its stars and the readings that you
  chose, whatever `/end` is now. In **a line that you kept**, the part is the answer, and your own
  words are outside it.
- **Lessons still count.** A word that you've since corrected with `/say` is heard in the new way, and
  one that you've had it forget may be asked about again.
- Only line N's words are kept out of the answers, so they may have words from the rest of the verse.

## Which spellings are one word
No answer has a word of your line, inside its part or outside it, or a form of one. These count as
the same word:
- The words of a family, which are plainly made from one another or from the same word: "believe"
  and "belief", or "die", "dead" and "death". The families are listed by hand, in
  vocabulary/families.txt, and some may be missing. A word outside the vocabulary isn't given one
  by its looks, unless it's a regular form, as "heated" is.
- A word that ends in "in" and isn't in the vocabulary, and that spelling with a g: `runnin` is
  "running". In the part, you're still asked how it sounds.
- A word that you teach with `like` or `weak like`, and each word that you name there, even if you
  only meant a rhyme. After `/say harbour like harbor`, a line with "harbour" never gets "harbor" or
  "harbors". This lasts until you teach "harbour" again or forget it, and doesn't affect lines
  without it.
- Words that sound just alike, whether they're in the vocabulary or you've respelled them: `knight`,
  and `nite` as `NIGHT`, get neither "night" nor "nights".

Other spellings may slip through. If you respell "nite" as `NIGHD`, or say that it's `like light`, it
can still get "night". And an irregular form that isn't listed, such as "dealt", can get "deal".

Outside the part, nothing is asked. A word with two readings counts in both, and an unknown word
counts by its spelling alone. So `runnin from [nothing]` never gets "running", but
`the nite is [right]` can get "night" until you teach "nite" with `/say`.

"My" isn't a form of "I", nor "your" of "you", and so on. So `I wait` can get "my plate".

## What's proved, and what's tested
The proofs start from a line's words and their known readings. So four jobs that they all rest on are
only tested: understanding your commands and replies, dividing a line into words, making the readings
from the vocabulary and your lessons, and printing the results. "Exact" means exact for what the
chart's `you` row shows, which may not be how you say it.

Proved:
- **Verdicts and marks.** An answer is called "exact" just when its vowels and stresses are those
  heard in the part, in order. Any other is called "loose". In the chart, a syllable has `~` just when
  its vowel differs, and `!` just when its stress does.
  Only tested: which kinds of loose match an answer has, both in its verdict and for your taste.
- **Hearing.** A word of the part is heard as its one known reading, or as the one that you chose for
  it in that line. Otherwise you're asked. Until that's settled, the line gets no answers, and a new
  line doesn't join the verse.
  Only tested: which words are heard as if starred, what a star does to a little word, and how a kept
  answer is heard when you go back to it.
- **The part.** Answers are to just the part, also after `/more`. An ending has enough syllables or is
  the whole line, and would be too short without its first word. Answers are also checked against
  each word outside the part: in all of its readings, or by its spelling if it's unknown.
  Only tested: which words are between the brackets, and that brackets win over `/end`.
- **Your own words.** Taking out a line's brackets, or the blank of `/keep`, loses nothing else. A new
  line, or a kept answer with your words around it, joins the end of the verse with only its control
  characters replaced.
  Only tested: passing the text from the first of these steps to the second.
- **Going back.** A typed line is stored with its stars and with the part that was answered, and
  `/rhyme` answers the stored part. Neither `/rhyme` nor a reply to its question changes a line's
  text, part or subjects, or a subject that you've chosen. `/undo` closes a list just when it takes
  back that list's line.
  Only tested: that other commands leave a stored part alone, that your choice of reading is
  remembered, and which words of a kept line are its part and which are outside it.
- **Refusals.** Nothing is changed by a line with refused brackets, a refused respelling, `/end`,
  `/keep` or `/rhyme`, or a number that no answer has.
  Only tested: which brackets, blanks and respellings are refused, and asking an open question again
  afterwards.
- **The same word.** Two words count as one just when they share a spelling, a root or a family, or
  have the same vowels and consonants. A word of your line also rules out its other spellings, with
  their roots and families. Those are the words that you said it's like, its spelling with a g, any
  that these lead on to, and the words that sound just like it, if its consonants are known.
  Only tested: finding a word's roots, its families and the words that sound like it, and telling
  which letters make the same consonant.
- **The subject.** Unless you've chosen it, no other subject has more of the verse's words. An answer
  says "off subject" just when there's a subject and none of its words has it.
  Only tested: which subjects a word has, that each word of the verse is counted, and that a tie
  leaves a whole verse's subject alone.
- **Taste.** A keep moves each of the answer's kinds of loose match one step up, and a refusal moves
  each one step down, as far as the limits. No other kind moves. A keep never makes a kind less
  welcome, and a refusal never makes one more so. Judging an answer teaches nothing else.
  Only tested: that a number means a keep and `/no` a refusal, and that each is learned, just once.
- **The notebook.** During a conversation, a taught word keeps its sound and the words that it's like,
  until you teach it again or forget it. Neither of those changes your taste. Every change is handed
  over to be saved, and a save only succeeds if it has updated the file.
  Only tested: what's written there, and reading it back, including a word that was saved with the end
  of an emoji in front of it.

There's one more gap, for a word of the part that's starred or heard as if it were, was heard before a
question, or is a reading that you chose. It's only tested that answers go by that word as it was
heard, and avoid its other spellings.

Checked on every answer, with a proof that none can join the list without the check. If the search
ever broke one of these, the program would stop rather than print the answer:
- It has as many syllables as the part, and differs in at most half of them, or in one.
- None of its words is the same word as one in the line, inside the part or outside it, in the sense
  above.
- It has no kind of loose match that's ruled out by your taste as it is now, no stressed vowel that
  isn't a neighbor of yours, and no syllable that differs in both ways.
- The program's grammar accepts it. That this grammar is good English is only tested.

Nothing proves that the search finds an answer, or the best one. These are the broadest tests:
- src/conversation.tests holds generated conversations on a small vocabulary, with taught words,
  stars, chosen readings, brackets, `/end`, keeps, refusals, `/more`, `/rhyme`, subjects and restarts.
  A plain model judges every verdict, mark, question, part, subject and line of the verse that's
  printed.
- test/grammar.py judges about 2,000 answers from the whole vocabulary, by a grammar of its own, and
  checks each "off subject". It trusts the vocabulary's headings and irregular forms.
- test/rules.py checks the sounds, marks and looseness that are printed for about 200 random lines, and
  that refused kinds stay out. test/spellings.py tries other spellings and families, and
  test/parts.py brackets, `/end`, `/keep` and `/rhyme`.
- src/hearing.tests tries every listed word at the end of a line and after `like` and `weak like`, and
  short words with each kind of gap between them. src/lines.tests tries every emoji, and every
  accent or other character that Unicode says has no shape or place of its own.
- src/lexicon.tests checks the vocabulary against lists of irregular forms, compounds, families and
  words with two readings. The lists were written by hand, and aren't complete.
- src/storage.tests and src/main.tests save generated notebooks and lessons, and try two
  conversations at once and a crash during a save.

The pronunciations were written by hand, and haven't been compared with a dictionary.

## Adding words
The files in vocabulary/ are built into the program. One that's named after a subject gives that
subject to its words. A heading says how the words below it are used:

    [verb person > food]
    eat EET / ate AYT / eaten EE-tun, bake BAYK +home

These verbs take a person as their subject and food as their object. After a `/` comes an irregular
plural or past tense, and then any other forms. `+home` adds a subject, and `=moon` names a root that
the spelling doesn't show. `parse_heading` in src/vocabulary.stet lists the headings, and `Kind` in
src/terms.stet the kinds of noun. A verb, adjective or noun with no kinds is understood, but isn't
used in answers. A `[plural]` noun has no singular, and takes no number. A new negative word has to be
added to `Term.is_negative`. pairs.txt lists words that are often heard together, and families.txt
those that are made from one another.
