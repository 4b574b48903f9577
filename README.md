# Same Vowels, New Words

A rhyming partner for the terminal. Type a line, and it answers with new phrases that have the same
run of vowels and stresses, on your verse's subject, with the sounds lined up underneath.

    stet build
    tmp/main

```
> paper lantern
Subject: home
  1.  table manners       (exact)
  2.  break her habits    (exact)
  3.  neighbors answered  (exact)
  4.  paint her fences    (loose: A/EH)
  5.  taking ladders      (loose: ih/uh)

  vowels    AY    uh    A     uh
     you   PAY-  per   LAN-  tern
       1   TAY-  bul   MAN-   erz
       2  BRAYK  her   HAB-   uts
       3   NAY-  berz   AN-  serd
       4   PAYNT her  ~FENS-  uz
       5   TAYK- ~ing  LAD-   erz

> 4
Kept: paint her fences
  A/EH: offered more
```

Capitals show stress. In a loose answer, `~` marks another vowel and `!` another stress.

| Type | To |
|-|-|
| `4` | keep answer 4 for the verse, and welcome its kind of loose match |
| `/no 4` | refuse that kind of loose match |
| `/more` | get more answers |
| `only *you` | stress a little word, which is otherwise unstressed |
| `/verse`, `/undo`, `/new` | show the verse, take back its last line, or start another |
| `/subject sea`, `/subject auto` | choose the subject, or let your words decide. `/subject` lists them |
| `/say route ROWT` | teach it a word, or correct it |
| `/taste`, `/forget`, `/forget route` | show what it has learned of loose matches, forget that, or forget a word |
| `/sounds`, `/help`, `/quit` | see the key to the vowels, see the commands, or stop |

When it meets a word that it doesn't know, it asks. Respell the word (`ZOR-blat`), or name words with
the same vowels (`like forecast`). Taught words, the words that they're like and your taste are kept
in `~/.local/share/vowels/notebook.json` (or under `$XDG_DATA_HOME`), or in the file that
`--notebook FILE` names. The verse isn't saved.

It knows about 3,000 words and their regular forms. It knows which kinds of word go together, but not
what they mean, so short phrases get the best answers, and those to long lines are dreamlike.

## Which spellings are one word
No answer has a word of your line, or a form of it. These count as the same word:
- A word that ends in "in" and isn't in the vocabulary, and that spelling with a g: `runnin` is
  "running". You're still asked how it sounds.
- A word that you teach with `like`, and each word that you name there, even if you only meant a
  rhyme. After `/say harbour like harbor`, a line with "harbour" never gets "harbor" or "harbors".
  This lasts until you teach "harbour" again or forget it, and doesn't affect lines without it.
- Words that sound just alike, whether they're in the vocabulary or you've respelled them: `knight`,
  and `nite` as `NIGHT`, get neither "night" nor "nights".

Other spellings may slip through. If you respell "nite" as `NIGHD`, or say that it's `like light`, it
can still get "night".

## What's proved, and what's tested
Proved:
- An answer's verdict is "exact" just when its vowels and stresses are those heard in the line, in
  order. Otherwise it begins with "loose". A syllable gets a mark just when it differs.
- Keeping a loose match never makes its kind count more against an answer, and refusing one never
  makes it count less. Neither changes your leaning on another kind.
- In the notebook in memory, a taught word's sound and the words that it's like stay as they were
  taught, until you teach or forget that word.

Checked on every answer, with a proof that none can be made without the check:
- It has as many syllables as the line, and none of its words has the spelling or a known root of a
  word in the line. Finding the roots is only tested, and so is finding a word's other spellings and
  homophones, which are added to its roots.

Only tested: hearing a line and asking about unknown words, gathering the words' sounds and printing
the verdicts and marks in their places, homophones, the grammar, the subject, the search, and saving
the notebook, including two conversations at once and a crash during a save. test/rules.py checks
what is printed for 200 random lines, and test/spellings.py for words that are spelled another way.
The pronunciations were written by hand, and haven't been compared with a dictionary.

## Adding words
The files in vocabulary/ are built into the program. One that's named after a subject gives that
subject to its words. A heading says how the words below it are used:

    [verb person > food]
    eat EET / ate AYT / eaten EE-tun, bake BAYK +home

These verbs take a person as their subject and food as their object. After a `/` comes an irregular
plural or past tense, and then any other forms. `+home` adds a subject, and `=moon` names a root that
the spelling doesn't show. `parse_heading` in src/vocabulary.stet lists the headings, and `Kind` in
src/terms.stet the kinds of noun. A verb, adjective or noun with no kinds is understood, but isn't
used in answers. pairs.txt lists words that are often heard together.
