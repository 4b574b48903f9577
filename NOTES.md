# Notes

## Open questions about the spec
- **Is "paper lantern" / "table manners" exact?** The second syllables are "-per" and "-ble". We say
  yes: an unstressed "er" is the weak vowel "uh" followed by an r, as dictionaries write it.
- **Whose accent?** General American, with two levels of stress.
- **Does "the" count as a word that mustn't rhyme with itself?** We say yes, since the spec says never.

## Rules that must always hold
1. An answer called exact has my line's vowels and stresses, in the same order.
2. Every other answer is called loose, and each syllable that differs is marked.
3. No answer rhymes a word of my line with itself, or with another form of itself.
4. The partner never guesses how a word sounds. It asks me, and builds nothing until it knows.
5. Answers are grammatical, and keep to my verse's subject or say that they don't.
6. Keeping a loose match never makes its kind less welcome, and refusing one never makes it more so.
7. What I've taught the partner isn't lost.
