# Reviews

## 2027-01-09, at 7cd8e19
Tried through the built program: odd text (emoji, initials, accents, stars, quotation marks), each
listed word typed alone, about 900 answers read for grammar, `/rhyme` with lessons and `/undo`, 40
random conversations of 500 inputs, a line of 1,170 words (24 s), 200 `/more`s, and its own output as
input. For the notebook: one cut short, an empty one, another program's JSON, links, 20,000 words, and
four conversations at once. Nothing panicked, no saved lesson was lost, and `/rhyme` showed no fault.

### Bugs, worst first
Each begins with an empty notebook.

1. **An emoji such as ❤️ or ☀️ becomes an invisible word.** These end in U+FE0F, as keyboards type
   them. NOTES.md says that emoji are silent, as 😀 is.
   - `paper lantern ❤️` should be answered as `paper lantern` is. It asks `I don't know "️". How does
     it sound?`, with nothing to see between the quotation marks.
   - Type `I ❤️ you`, reply `LUV`, and type `my ☀️ is gone`. That should have three syllables. It's
     heard as "my LUV is gone" with no question, and "I hum his song" is called exact (rules 1 and 4).
     The lesson is saved.
   - `/subject weather` and `☀️sun [run]` should never get "sun" (rule 3). It's the first answer.
2. **A word that's `like` a little word is learned without its stress, and sometimes with the wrong
   vowel.** Type `I love Dan` and reply `like can`. The question asks for "words with its vowels", so
   Dan should be `A`, as it is after `like man`, or else the reply should be refused, as a respelling
   with no stress is. It saves an unstressed `uh`, reads back "uh as in cup", and calls "my husband"
   exact. With `I love Jill` and `like will`, the read-back is "ih as in sit", which looks right, and
   "my dumplings" is called exact. "Sue" and `like you` lose the stress too.
3. **The letter A is taken for the word "a".** Type `down in L.A.` and reply `EL` for "l". The last
   vowel is `AY`, so it should be heard that way or asked about (rule 4). It's heard as `uh`, and
   "counting credit" is called exact. `the U.S.A.`, `three a.m.` and `plan A` go the same way, the last
   with no question at all and "stanza (exact)". `/say L.A. EL-AY` is refused.
4. **A starred "than" has the wrong vowel.** `*than` should be `THAN`, as in cat, just as `*can` and
   `*and` are. It's `THUN`, and "sun", "nun" and "gun" are called exact (rule 1).
5. **"Blessed" is guessed.** README.md says that a word with two common readings is asked about.
   `this blessed day` is usually sung with BLES-ud. It's heard as `BLEST` with no question, and "his
   friends pray" is called exact.

### For the owner to decide
These follow README.md or NOTES.md, but could hurt a writer.
- **A little word is weak even where English never says it so.** `waiting for` is heard as "waiting
  fer", and "paying us" is called exact. `a cold tin can`, with the reply `TIN`, gets "the old mitten
  (exact)". A star mends both. Should "for", "to" and "can" keep their vowels at the end of a line?
- **Giving a word its rare reading changes it in answers too, and is saved.** After README.md's own
  `/say row ROW`, `/subject sea` and `right now` get "brides row (exact)", where the rowing is of a
  boat. Should an unlisted reading only count in the writer's lines?
- **An unknown word outside the part can come back.** `the nite is [right]` gets "night" first, and
  `/subject food` and `café [today]` get "cafe". Should an accent, at least, be ignored?
- **`/quit` drops the verse without showing it,** though `/new` shows it first, and it isn't saved.
- **The default notebook can't be a link out of its folder,** as a dotfile manager would make it. The
  program says that access is denied, and exits with 2. A link that `--notebook` names works.
