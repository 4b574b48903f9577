# Reviews

## 2027-01-09, at 7cd8e19
Tried through the built program: odd text (emoji, initials, accents, stars, quotation marks), each
listed word typed alone, about 900 answers read for grammar, `/rhyme` with lessons and `/undo`, 40
random conversations of 500 inputs, a line of 1,170 words (24 s), 200 `/more`s, and its own output as
input. For the notebook: one cut short, an empty one, another program's JSON, links, 20,000 words, and
four conversations at once. Nothing panicked, no saved lesson was lost, and `/rhyme` showed no fault.

### Bugs, worst first
Each begins with an empty notebook.

1. **An emoji such as ❤️ or ☀️ becomes an invisible word.** These end in U+FE0F, as keyboards type
   them. NOTES.md says that emoji are silent, as 😀 is.
   - `paper lantern ❤️` should be answered as `paper lantern` is. It asks `I don't know "️". How does
     it sound?`, with nothing to see between the quotation marks.
   - Type `I ❤️ you`, reply `LUV`, and type `my ☀️ is gone`. That should have three syllables. It's
     heard as "my LUV is gone" with no question, and "I hum his song" is called exact (rules 1 and 4).
     The lesson is saved.
   - `/subject weather` and `☀️sun [run]` should never get "sun" (rule 3). It's the first answer.
2. **A word that's `like` a little word is learned without its stress, and sometimes with the wrong
   vowel.** Type `I love Dan` and reply `like can`. The question asks for "words with its vowels", so
   Dan should be `A`, as it is after `like man`, or else the reply should be refused, as a respelling
   with no stress is. It saves an unstressed `uh`, reads back "uh as in cup", and calls "my husband"
   exact. With `I love Jill` and `like will`, the read-back is "ih as in sit", which looks right, and
   "my dumplings" is called exact. "Sue" and `like you` lose the stress too.
3. **The letter A is taken for the word "a".** Type `down in L.A.` and reply `EL` for "l". The last
   vowel is `AY`, so it should be heard that way or asked about (rule 4). It's heard as `uh`, and
   "counting credit" is called exact. `the U.S.A.`, `three a.m.` and `plan A` go the same way, the last
   with no question at all and "stanza (exact)". `/say L.A. EL-AY` is refused.
4. **A starred "than" has the wrong vowel.** `*than` should be `THAN`, as in cat, just as `*can` and
   `*and` are. It's `THUN`, and "sun", "nun" and "gun" are called exact (rule 1).
5. **"Blessed" is guessed.** README.md says that a word with two common readings is asked about.
   `this blessed day` is usually sung with BLES-ud. It's heard as `BLEST` with no question, and "his
   friends pray" is called exact.

### For the owner to decide
These follow README.md or NOTES.md, but could hurt a writer.
- **A little word is weak even where English never says it so.** `waiting for` is heard as "waiting
  fer", and "paying us" is called exact. `a cold tin can`, with the reply `TIN`, gets "the old mitten
  (exact)". A star mends both. Should "for", "to" and "can" keep their vowels at the end of a line?
- **Giving a word its rare reading changes it in answers too, and is saved.** After README.md's own
  `/say row ROW`, `/subject sea` and `right now` get "brides row (exact)", where the rowing is of a
  boat. Should an unlisted reading only count in the writer's lines?
- **An unknown word outside the part can come back.** `the nite is [right]` gets "night" first, and
  `/subject food` and `café [today]` get "cafe". Should an accent, at least, be ignored?
- **`/quit` drops the verse without showing it,** though `/new` shows it first, and it isn't saved.
- **The default notebook can't be a link out of its folder,** as a dotfile manager would make it. The
  program says that access is denied, and exits with 2. A link that `--notebook` names works.

## 2027-01-09, at 6383a9c
The code is as it was above, so those bugs still stand. This review looked elsewhere: the subject, odd
respellings and `/say` commands, corrections of listed words, and every listed word against the
look-alikes that an answer could use. It read about 350 more answers, to ordinary lyrics. It tried a
real terminal (a pasted verse, Ctrl-C, Ctrl-D, suspending), CRLF, a byte order mark and bad UTF-8, odd
notebook paths, and a notebook damaged and then mended during a conversation. There were also 100 random
conversations of 240 inputs, heavy in lessons, each with a restart. Nothing panicked, and no saved
lesson was lost.

### Bugs, worst first
Each begins with an empty notebook.

1. **The subject comes from the reading that the writer turned down.** Type `a white dove`, and reply
   `2` for DUV, the bird. The subject should be wild or love, which are the bird's, as `doves` and
   `a white swan` get wild (rule 5). It's "sea", from the past of "dive", and the answers are "the
   tides, gulls" and "some pirates", with no "off subject". `/say dove DUV` doesn't mend it. Likewise
   `I wind it up` as WIGHND gets weather, and `don't desert me` as dih-ZERT gets wild, though neither
   verb has a subject.
2. **"ew" in a respelling is heard as the vowel of "bed".** Type `Andrew` and reply `AN-drew`. The last
   vowel should be `oo`, or else the reply should be refused, as `FLYER` and `NITE` are (rule 4).
   Nobody reads "drew" with eh, and the key's own `aw` and `ow` invite this spelling. It's accepted and
   saved, and "thank them" is called exact. The read-back does say "eh as in bed". `STEW-ert` gets
   "helmet (exact)", and `/say crew KREW` spoils a word that was right.
3. **"Dealt" gets "deal", and "strung" gets "strings".** Type `/say dealt DELT`, `/subject money` and
   `what she dealt was [real]`. No answer should have a form of a word of the line (rule 3). The first
   is "deal". With `/subject music`, the third answer to `strung out and [thin]` is "strings", whether
   or not "strung" has been taught. In its place, "sung" does keep "sing" out.

### For the owner to decide
- **A pasted verse is eaten by the first question.** Paste `we drove to Memphis`, `and the night was
  long` and `Like a rolling stone`. The second line is refused as a respelling, the third is saved as
  the sound of "memphis", with four syllables, and neither joins the verse. Should a reply that's far
  longer than its word be confirmed?
- **`/say` takes a stray word for a syllable.** `/say new york NOO-YORK` saves "new" as york-NOO-YORK,
  so `something new` gets "judging your rude lord (exact)". `/say route as ROWT` saves two syllables.
  Only the read-back shows it. README.md and `/sounds` only speak of hyphens, so should spaces be refused?
- **`/rhyme` on a kept line offers the line that it answered.** After `paper lantern` and `1`, the first
  answer of `/rhyme 2` is "paper lantern". README.md allows it, but the verse then rhymes words with
  themselves.
- **`/undo 1` takes back the last line, and not line 1,** though `/rhyme` numbers the lines. It names
  the line, but there's no redo. `/undo` also leaves what a mistaken keep taught about taste.
- **A little word comes back inside a contraction.** `there is a house in the city` gets "where she's
  surrounding her kitchens", and `[he'll go]` gets "she'll row". Do "'s" and "'ll" count as words?
- **Capitals are ignored,** so `down in LA` is heard as "down in lah", with no question, and "clowns will
  knock" is called exact. This is close to bug 3 of the review above, but has no letter on its own.
- **A new little word can only be taught with `like`.** The reply `til` for "til" is refused for having
  no stress, and `like till` works. Refusing such replies, to mend bug 2 of the review above, would
  leave no way to teach "til" or the "n" of "rock 'n' roll" unstressed.
