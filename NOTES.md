# Notes

There are no open questions about the spec.

## Rules that must always hold
The *part* of a line is its bracketed words, or else the ending that `/end` asks for, or else all of it.
In a line that I kept, it's the answer.
1. An answer called exact has the part's vowels and stresses, in the same order, as they're heard by
   the rules in README.md and below. That's also so after `/end` and `/rhyme`.
2. Every other answer is called loose, and each syllable that differs is marked. A verdict and its
   marks speak of exactly the part that's named, and no word outside it changes them.
3. No answer gives me back a word of my line, inside the part or outside it, a form of it, or a word
   of its family, under any of the spellings that README.md lists.
4. The partner never guesses how a word of the part sounds. It asks me, and builds nothing until it
   knows. A respelling that's refused teaches nothing, and nothing is built on it.
5. Answers are grammatical, and keep to my verse's subject or say that they don't.
6. Keeping a loose match never makes its kind less welcome, and refusing one never makes it more so.
7. What I've taught the partner isn't lost, and that includes which words I said a word is like.
   A notebook that has opened before still opens, with each word that I can see as I taught it.
   There are three exceptions:
   - The rule for emoji wins over a saved word. A lesson for `#️⃣`, which is silent, or for `4️⃣ever`,
     which is two words, stays in the notebook but isn't heard.
   - A word that was saved with an unseen character in front, as from `❤️Dan`, moves to the word that
     I saw. If that one is known already, the lesson stays in the notebook but isn't heard.
   - A lesson that can't be saved lasts only for this conversation. The program says so, and exits
     with 1 at the end.
8. My own words reach the verse in my order and spelling. Nothing is lost but a line's brackets, and
   nothing is added but the kept answer in its place.
9. A line or command that's refused changes nothing: the verse, the open list, the `/end` setting and
   the notebook stay as they were.
10. Going back to a line never changes the verse or its subject.
11. A line's part is the same words each time that I go back to it.
12. I'm never asked about a word that I can't see. The exceptions are the two blank Egyptian
    hieroglyphs, U+13441 and U+13442, which Unicode counts as letters.

## Other rules that a writer would notice

### Dividing a line into words
- Digits, currency signs and & % + = @ # ° × are words, or parts of them, and are asked about. Other
  symbols are silent and divide words, as emoji do, even #️⃣ and *️⃣. An emoji that's a digit or a
  letter, as 1️⃣ and ℹ️ are, is a word by itself.
- An accent or an invisible character belongs to the word that it follows. With no such word, it's
  ignored.
- An apostrophe at a word's edge is a quotation mark, unless the word is known with it, as 'cause and
  runnin' are. A word of one syllable doesn't drop its g, and raisin' is asked about.
- A star between initials doesn't part them, as in `a.*m.`, but a quotation mark does. The A of `L.A's`
  isn't on its own, so "a's" is asked about.
- A bracket may stand next to a hyphen, a star or a quotation mark. One that cuts a word off from its
  own apostrophe, as in `[lantern]'s` or `[runnin]'`, is in the middle of that word.

### Sounds and lessons
- The accent is General American, with two levels of stress. An unstressed "er" is the weak vowel
  "uh", so "table manners" is exact for "paper lantern".
- A word with two readings is asked about each time that I type it in a part, unless `/say` has settled
  it. Giving the vowels of one reading only settles that spelling in my lines, and not its forms or
  either word in answers. Any other vowels correct both words.
- In a respelling, c is always k. Doubled letters, ck, q, x, ph, wh, wr, kn, tch and dg sound as they
  usually do. A y that begins its syllable has to lead into a vowel, so YLEM is refused.
- A taught word isn't used in answers unless it's in the vocabulary. Teaching or forgetting a word
  closes the list of answers, which may have rested on its old sound.

### Answers and taste
- Answers need fitting kinds of word, so nobody drinks a ladder. No clause has two negatives, as
  "won't never" does.
- Answers come five at a time: up to three exact ones first, then loose ones, with those on the
  subject preferred. If no exact answer is on the subject, one that isn't still leads. The answers on
  one list share no words but little ones.
- The same conversation gets the same answers.
- A kind of loose match is a pair of vowels in either order, stressed or not, or a change of stress.
  Two more refusals than keeps rule it out until `/forget`. Keeping an answer of that kind that's
  still on the list also brings it back, as "offered less". Keeps count up to three ahead.
- Saying the same of one answer twice counts once, with or without `/keep`. On a new list, even one
  from `/rhyme`, it counts afresh. An exact answer teaches nothing.

### The verse and its commands
- When subjects tie for the most words, the subject stays as it was before the line. If two others
  pass it together, the one that got there first takes over.
- Stars stay in the verse, and so do brackets in the words of `/keep`. A control character, even a
  tab, is shown as U+FFFD.
- `Rhyming:` names the part's words as answers are written: in small letters but for "I", with no
  stars or punctuation.
- The N of `/end` and `/rhyme` is only digits. An `/end` above 2^56, which no line could reach, is
  shown as 2^56.
- While a question is open, `/end` leaves the part of the waiting line alone, and `/keep N` keeps from
  the list that's still open, though a bare N is a reply. The question is then asked again.
- If `/rhyme` has to ask about a word, it shows the line before the question, and again with the
  answers. The open list stays until then. An empty reply gives up, and leaves the line in the verse.
  Taking that line back drops the question.
- `/rhyme` only asks which reading I meant if I never replied for that word of that line, or if a
  lesson has done away with the reading that I chose. It remembers the reply once the line is answered.
  A later `/say` wins over the reply, which counts again if I have it forget that word.
- A kept answer is never asked about. Its words sound as they would in an answer now, and neither a
  star before the blank nor their place in the line stresses them. If my letters touch it, as in
  `/keep 1 s___`, the part is still just the answer, and the word that they make together is outside it.

### Which spellings are one word
- Not even a little word, such as "the", is reused from my line.
- Compounds that share a part count as the same word. Roots are found by spelling, so a few unrelated
  words, such as "corn" and "corner", count too.
- A family includes the compounds that plainly have one of its words, so "live" doesn't get
  "lifeboat". It doesn't spread to words that only look like one, so "song" can get "single". A word
  outside the vocabulary only has a family as a regular form of a listed word, as "heated" is of
  "heat", or through a word that it sounds just like or was said to be like.
- Homophones have the same vowels and consonants, whatever their stress and wherever their syllables
  are divided. The r of a weak "er" isn't counted, so "gangsta" doesn't get "gangster". One rules out
  its compounds and family as well as its forms, so "knight" doesn't get "midnight".
- A homophone has to sound like the form that I used, as it's heard, in the part or outside it. So
  "seeing" can get "sea", but a line that ends in "to" doesn't get "two".
- What a word is like affects a line that has one of its forms, such as "harbours", but not one that
  has a compound: what "moon" is like doesn't affect "moonlight". A notebook that doesn't name the
  words that a word is like gives it only its vowels, until it's taught again.
- Spellings chain. If "harbur" is like "harbour", which is like "harbor", then "harbur" doesn't get
  "harbor". They only go one way: what "runnin" is like doesn't affect a line with "running".

### Running the program
- A line has no limit on its length. One of 1,200 words takes up to a minute.
- When input isn't a terminal, each line is printed after its prompt.
- A damaged notebook is left alone, and the program exits with 2. So it does, with advice to name a
  file with `--notebook`, if none is named and neither `XDG_DATA_HOME` nor `HOME` is set.
