// Decides which spellings are one word, so that no answer repeats a word of the writer's line.
part of lexicon

// The word needn't be known: "mooning" has the root "moon", though only the noun is listed.
fn Lexicon.roots_of(self, spelling: Str) -> List<Text> {
  if @readings(spelling).first() is some(word) { return word.roots }
  found = words.roots_in(spelling, part => @listings.has(part))
  found + found.flat_map(root => @listings[root].roots)
}

// Returns the listed words that would have this unknown one as a root, were it taught: "butterfly"
// for "butter".
fn Lexicon.made_from(self, unknown: Str) -> List<Text> {
  start = unknown.first_bytes(unknown.size - 1)  // An ending may change a root's last letter.
  var found = List<Text>()
  for spelling, _ in @listings {
    if not spelling.contains(start) { continue }
    roots = words.roots_in(spelling, part => part == unknown or @listings.has(part))
    if roots.has(unknown) { found.push(spelling) }
  }

  found
}

// Returns each word that a spelling may stand for, when the writer isn't asked. One that's unknown
// has no sound, and only the roots that its spelling shows.
pub fn Lexicon.possible_words(self, spelling: Str) -> List<Word> {
  claim not result.is_empty() and every word in result { word.spelling == spelling }
  claim if @knows(spelling) { result == @readings(spelling) }

  if @knows(spelling) { return @readings(spelling) }
  stems = @stems_of(spelling)
  roots = @roots_of(spelling) + stems + stems.flat_map(stem => @roots_of(stem))
  [Word { spelling, syllables: [], roots: roots + @made_from(spelling) }]
}

// A word outside the vocabulary only has a family as a regular form, as "heated" is of "heat".
fn Lexicon.families_of(self, spelling: Str) -> List<Text> {
  if @is_built_in(spelling) { return @listings[spelling].families }
  (start, _) = spelling.cut('\'')
  stems = words.stems_in(start, words.regular_endings) + ["{start}"]
  stems.flat_map(stem => @listings.get(stem)?.families else [])
}

fn add_new(edit list: List<Text>, items: [Text]) {
  claim (old list).is_prefix_of(list)
  claim every item in items { list.has(item) }
  claim every item in old list { list.has(item) }

  for item in items { list.push_unique(item) }
}

// The list has each word that this one was said to be like, and its spelling with a dropped g.
spec fn Lexicon.lists_others(self, list: [Text], spelling: Str) -> Bool {
  (every named in @named_for(spelling) { list.has(named) })
    and (every with_g in @with_dropped_g(spelling) { list.has(with_g) })
}

// The list has those of the word, and those of each word that it's a form of.
spec fn Lexicon.has_spellings_of(self, list: [Text], spelling: Str) -> Bool {
  @lists_others(list, spelling)
    and (every stem in @stems_of(spelling) { @lists_others(list, stem) })
}

// Returns the other spellings of a word and of any word that it's a form of, then theirs, and so
// on. There's no telling whether "like" named a spelling or only a rhyme, so it always counts.
fn Lexicon.other_spellings(self, spelling: Str) -> List<Text> {
  claim @has_spellings_of(result, spelling)
  claim every other in result { @has_spellings_of(result, other) }

  var found = List<Text>(), reached: List<Text> = [spelling], at = 0
  while at < reached.size {
    // The walk starts from the word itself, which is why its own other spellings are found.
    invariant at <= reached.size and reached.size > 0 and reached[0] == spelling
    invariant every other in found { reached.has(other) }
    invariant every done in 0..at { @lists_others(found, reached[done]) }
    invariant every done in 0..at {
      every stem in @stems_of(reached[done]) { reached.has(stem) }
    }

    others = @with_dropped_g(reached[at]) + @named_for(reached[at])
    add_new(edit reached, others + @stems_of(reached[at]))
    found.append(others)
    at += 1
  }

  found
}

// What a homophone is like isn't followed, since that's only for the lines that have it.
fn Lexicon.homophones_of(self, word: Word) -> List<Text> {
  claim if @has_known_consonants(word.spelling) {
    every other in (@spellings_by_sound.get(word.sound_key()) else []) {
      other == word.spelling or result.has(other)
    }
  }

  if not @has_known_consonants(word.spelling) { return [] }
  found = @spellings_by_sound.get(word.sound_key()) else return []
  others = found.filter(spelling => spelling != word.spelling)
  others + others.flat_map(spelling => @with_dropped_g(spelling))
}

spec fn Lexicon.adds(self, roots: [Text], families: [Text], spelling: Text) -> Bool {
  roots.has(spelling)
    and (every root in @roots_of(spelling) { roots.has(root) })
    and every family in @families_of(spelling) { families.has(family) }
}

// Readies a word of the writer's line, so that it repeats whatever its other spellings would.
pub fn Lexicon.with_other_spellings(self, word: Word) -> Word {
  claim result.spelling == word.spelling and result.syllables == word.syllables
  claim every root in word.roots { result.roots.has(root) }
  claim every family in @families_of(word.spelling) { result.families.has(family) }

  // It gains each word that it was said to be like. This goes by the lesson itself, where the next
  // claim trusts `named_for`, as the code does.
  claim if @taught.get(word.spelling) is some(description) {
    every named in description.like { result.roots.has(named) }
  }

  // It gains each of its other spellings, with their roots and families.
  claim every other in @other_spellings(word.spelling) {
    @adds(result.roots, result.families, other)
  }

  // It gains each word that's listed under its sound, with the roots and families of each.
  claim if @has_known_consonants(word.spelling) {
    every other in (@spellings_by_sound.get(word.sound_key()) else []) {
      other == word.spelling or @adds(result.roots, result.families, other)
    }
  }

  spellings = @other_spellings(word.spelling)
  said = [word] + spellings.flat_map(spelling => @readings(spelling))
  var roots = copy word.roots, families = @families_of(word.spelling)
  others = spellings + said.flat_map(one => @homophones_of(one))
  prove said[0] == word
  for at, other in others {
    invariant every done in others[..at] { @adds(roots, families, done) }

    roots.append([other] + @roots_of(other))
    families.append(@families_of(other))
  }

  Word { ..word, roots, families }
}
