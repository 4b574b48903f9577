// Every form of every word that the partner knows, as this writer says it.
import ./lines { Typed }
import ./sounds { Syllable }
import ./terms { Role, Subject, Term, Verb }
import ./vocabulary { Entry }
import ./words { Word }

// How the writer says a word. It takes the place of the vocabulary's way.
pub data Description {
  syllables: List<Syllable>,
  like: List<Text> = [],  // the words that were named after "like", if it wasn't respelled
}

pub type Taught = Map<Text, Description>  // by spelling

pub type Lexicon {
  pub readonly terms: List<Term> = [],  // the ones that an answer can use. No lesson moves one.
  listings: Map<Text, Listing> = Map(),
  spellings_by_sound: Map<Text, List<Text>> = Map(),
  pub readonly taught: Taught,
}

// All that's known of one spelling, over all of its uses.
type Listing {
  readings: List<List<Syllable>> = [],  // no two with the same vowels and stresses
  headwords: List<Text> = [],           // the vocabulary's words that it's a form of
  roots: List<Text> = [],
  families: List<Text> = [],  // those of its headwords, and never those of its roots
  subjects: List<Subject> = [],
}

fn as_taught(take word: Word, taught: Taught) -> Word {
  description = taught.get(word.spelling) else return word
  syllables = description.syllables
  usual = replace(edit word.syllables, syllables)
  if not word.has_only_vowels() { return word }

  // Only the vowels were taught, so the consonants stay. With another number of syllables, only the
  // outer ones have a place, which is enough for "a" or "an" and for endings.
  if syllables.size == usual.size {
    for at, own in usual {
      word.syllables[at] = Syllable { ..syllables[at], onset: own.onset, coda: own.coda }
    }
  } else {
    word.syllables[0].onset = usual[0].onset
    word.syllables[syllables.size - 1].coda = usual[usual.size - 1].coda
  }

  word
}

// Returns the entry's word, said in this way, and its forms, each with its role.
fn inflected(entry: Entry, word: Word) -> List<(Word, Role)> {
  irregular =
    entry.irregular_forms.map(form => Word { ..form, roots: form.roots + [word.spelling] })
  var forms: List<(Word, Role)> = [(word, entry.role)]
  if entry.role is :noun(kind, :singular) {
    forms.push((irregular.first() else word.with_s(), :noun(kind, :plural)))
  } else if entry.role == :unused_noun {
    forms.push((irregular.first() else word.with_s(), :heard))
  } else if entry.role is :verb(verb) {
    forms.push((word.with_s(), :verb(Verb { ..verb, form: :with_s })))
    forms.push((word.with_ing(), :verb(Verb { ..verb, form: :with_ing })))
    forms.push((irregular.first() else word.with_ed(), :verb(Verb { ..verb, form: :past })))
  }

  for form in irregular { forms.push((form, :heard)) }
  forms
}

// The forms take their sound from the writer's way to say the word, but keep their usual spelling.
fn forms_of(entry: Entry, taught: Taught) -> List<(Word, Role)> {
  var forms = inflected(entry, as_taught(entry.word, taught))
  if taught.has(entry.word.spelling) {
    for at, (usual, _) in inflected(entry, entry.word) { forms[at].0.spelling = usual.spelling }
  }

  forms.map(((form, role)) => (as_taught(form, taught), role))
}

// Where two words share a spelling, a lesson with the vowels of one only says which the writer
// means. Returns the words that have been chosen in that way, by spelling.
fn chosen_readings(entries: [Entry], taught: Taught) -> Map<Text, Word> {
  var chosen = Map<Text, Word>(), said_otherwise = Set<Text>()
  for entry in entries {
    for (usual, _) in inflected(entry, entry.word) {
      if not taught.has(usual.spelling) { continue }
      said = as_taught(usual, taught)
      if words.sounds_of([said]) == words.sounds_of([usual]) {
        chosen[usual.spelling] = said
      } else {
        said_otherwise.add(usual.spelling)
      }
    }
  }

  chosen.retain((spelling, _) => said_otherwise.has(spelling))
  chosen
}

// Returns the forms that are understood, but not used in answers: "darker" or "troubles".
fn rarer_forms(word: Word, role: Role) -> List<Word> {
  match role {
    :adjective(_) => word.adjective_forms()
    :noun(_, :mass) => [word.with_s()]
    else => []
  }
}

fn Lexicon.is_built_in(self, spelling: Str) -> Bool {
  @listings.get(spelling) is some(listing) and not listing.headwords.is_empty()
}

fn Lexicon.named_for(self, spelling: Str) -> List<Text> { @taught.get(spelling)?.like else [] }

// A new word that's "like night" is heard as IGH, but that doesn't make it a homophone of "eye".
fn Lexicon.has_known_consonants(self, spelling: Str) -> Bool {
  @is_built_in(spelling) or @named_for(spelling).is_empty()
}

// A word that's only been taught has no entry.
fn Lexicon.list(edit self, word: Word, entry: read Entry?) {
  edit listing = @listings.get_or_insert(word.spelling, Listing {})
  heard = word.syllables.map(syllable => syllable.sound)
  if not listing.readings.any(reading => reading.map(syllable => syllable.sound) == heard) {
    listing.readings.push(word.syllables)
  }

  for root in word.roots { listing.roots.push_unique(root) }
  if entry is some(source) {
    listing.headwords.push_unique(source.word.spelling)
    for family in source.families { listing.families.push_unique(family) }
    for subject in source.subjects { listing.subjects.push_unique(subject) }
  }

  if @has_known_consonants(word.spelling) {
    @spellings_by_sound.get_or_insert(word.sound_key(), []).push_unique(word.spelling)
  }
}

// Adds the roots that spellings show, and then the roots of roots: "moonlit" has "lit" and "light".
fn Lexicon.find_roots(edit self) {
  spellings = @listings.keys()
  for spelling in spellings {
    var found = words.roots_in(spelling, part => @listings.has(part))

    // The vocabulary names its own words' short roots, but nothing else would find "up" in "ups".
    if not @is_built_in(spelling) { found.append(@stems_of(spelling)) }
    for root in found { @listings[spelling].roots.push_unique(root) }
  }

  for spelling in spellings {
    deeper = @listings[spelling].roots.flat_map(root => @listings.get(root)?.roots else [])
    for root in deeper { @listings[spelling].roots.push_unique(root) }
  }
}

pub fn Lexicon.new(entries: [Entry], taught: Taught) -> Lexicon {
  claim identical(result.taught, taught)

  chosen = chosen_readings(entries, taught)
  var corrections = copy taught
  corrections.retain((spelling, _) => not chosen.has(spelling))

  var lexicon = Lexicon { taught }
  for entry in entries {
    for (word, role) in forms_of(entry, corrections) {
      lexicon.list(word, entry)
      if not role.is_usable() { continue }
      (headword, subjects, followers) = (entry.word.spelling, entry.subjects, entry.followers)
      lexicon.terms.push(Term { word, headword, role, subjects, followers })
    }
  }

  for spelling, word in chosen { lexicon.listings[spelling].readings = [word.syllables] }

  // These only fill gaps, so that "number" isn't taken for "more numb".
  for entry in entries {
    for form in rarer_forms(as_taught(entry.word, corrections), entry.role) {
      if not lexicon.listings.has(form.spelling) {
        lexicon.list(as_taught(form, corrections), entry)
      }
    }
  }

  for spelling, description in taught {
    if lexicon.is_built_in(spelling) { continue }
    lexicon.list(Word { spelling, syllables: description.syllables }, none)
  }

  lexicon.find_roots()
  for edit term in lexicon.terms {
    listing = lexicon.listings[term.word.spelling]
    term.word.roots = listing.roots
    term.word.families = listing.families
  }

  lexicon
}

fn Lexicon.listed_readings(self, spelling: Str) -> List<Word> {
  listing = @listings.get(spelling) else return []
  listing.readings.map(syllables => Word { spelling, syllables, roots: listing.roots })
}

// Returns the words that may have dropped a g. Only an ending does, so sin' isn't "sing".
fn Lexicon.readings_with_ing(self, start: Str) -> List<Word> {
  @listed_readings("{start}ing").filter(word => word.syllables.size > 1)
}

// Returns each way to say a word: none if it's unknown, and several for a word such as "wind".
pub fn Lexicon.readings(self, spelling: Str) -> List<Word> {
  claim every word in result { word.spelling == spelling }

  // A listed word has just its listed readings. No other is known, unless it ends in 's or in'.
  claim if @listings.get(spelling) is some(listing) {
    result.map(word => word.syllables) == listing.readings
  } else {
    result.is_empty()
      or (spelling.strip_suffix("'s") is some(owner) and @listings.has(owner))
      or (spelling.strip_suffix("in'") is some(start) and @listings.has("{start}ing"))
  }

  if @listings.has(spelling) { return @listed_readings(spelling) }
  if spelling.strip_suffix("'s") is some(owner) {
    // Without the last consonant, there's no telling whether the 's adds a syllable.
    return @listed_readings(owner)
      .filter(word => not word.has_only_vowels())
      .map(word => word.possessive())
  }

  start = spelling.strip_suffix("in'") else return []
  var meant = @readings_with_ing(start)
  if meant.is_empty() { return [] }

  // The apostrophe may close a quotation, so raisin' could be "raising" or "raisin".
  if @is_built_in("{start}in") { meant.append(@listed_readings("{start}in")) }
  meant.map(word => Word { ..word, spelling, roots: word.roots + [word.spelling] })
}

pub fn Lexicon.knows(self, spelling: Str) -> Bool { not @readings(spelling).is_empty() }

// Divides a text into words. Those that are known with an apostrophe at their edge keep it.
pub fn Lexicon.split(self, text: Str) -> List<Typed> {
  lines.split(text, spelling => @knows(spelling))
}

pub fn Lexicon.subjects_of(self, typed: Str) -> List<Subject> {
  spelling = typed.trim_suffix("'s")
  if @is_built_in(spelling) { return @listings[spelling].subjects }
  start = spelling.trim_suffix("'").strip_suffix("in") else return []
  with_g = @readings_with_ing(start).first() else return []
  @listings[with_g.spelling].subjects
}

// Returns the known words that this is a form of. Unlike its roots, they aren't just parts of it.
fn Lexicon.stems_of(self, spelling: Str) -> List<Text> {
  if @is_built_in(spelling) { return @listings[spelling].headwords }
  words.stems_in(spelling).filter(stem => @listings.has(stem))
}

// The word needn't be known: "mooning" has the root "moon", though only the noun is listed.
fn Lexicon.roots_of(self, spelling: Str) -> List<Text> {
  if @readings(spelling).first() is some(word) { return word.roots }
  found = words.roots_in(spelling, part => @listings.has(part))
  found + found.flat_map(root => @listings[root].roots)
}

// Returns the listed words that would have this unknown one as a root, were it taught: "butterfly"
// for "butter".
fn Lexicon.made_from(self, unknown: Str) -> List<Text> {
  start = unknown.first_bytes(unknown.size - 1)  // An ending may change a root's last letter.
  var found = List<Text>()
  for spelling, _ in @listings {
    if not spelling.contains(start) { continue }
    roots = words.roots_in(spelling, part => part == unknown or @listings.has(part))
    if roots.has(unknown) { found.push(spelling) }
  }

  found
}

// Returns each word that a spelling may stand for, when the writer isn't asked. One that's unknown
// has no sound, and only the roots that its spelling shows.
pub fn Lexicon.possible_words(self, spelling: Str) -> List<Word> {
  claim not result.is_empty() and every word in result { word.spelling == spelling }
  claim if @knows(spelling) { result == @readings(spelling) }

  if @knows(spelling) { return @readings(spelling) }
  stems = @stems_of(spelling)
  roots = @roots_of(spelling) + stems + stems.flat_map(stem => @roots_of(stem))
  [Word { spelling, syllables: [], roots: roots + @made_from(spelling) }]
}

// A word outside the vocabulary only has a family as a regular form, as "heated" is of "heat".
fn Lexicon.families_of(self, spelling: Str) -> List<Text> {
  if @is_built_in(spelling) { return @listings[spelling].families }
  (start, _) = spelling.cut('\'')
  stems = words.stems_in(start, words.regular_endings) + ["{start}"]
  stems.flat_map(stem => @listings.get(stem)?.families else [])
}

spec fn Lexicon.has_dropped_g(self, spelling: Str) -> Bool {
  spelling.ends_with("in") and not @is_built_in(spelling)
}

// Returns "running" for "runnin", but nothing for "thin", which is a word of its own.
fn Lexicon.with_dropped_g(self, spelling: Str) -> List<Text> {
  claim if @has_dropped_g(spelling) { result == ["{spelling}g"] }

  letters = spelling.trim_suffix("'")
  if letters.ends_with("in") and not @is_built_in(spelling) { ["{letters}g"] } else { [] }
}

fn add_new(edit list: List<Text>, items: [Text]) {
  claim (old list).is_prefix_of(list)
  claim every item in items { list.has(item) }
  claim every item in old list { list.has(item) }

  for item in items { list.push_unique(item) }
}

// The list has each word that this one was said to be like, and its spelling with a dropped g.
spec fn Lexicon.lists_others(self, list: [Text], spelling: Str) -> Bool {
  (every named in @named_for(spelling) { list.has(named) })
    and (every with_g in @with_dropped_g(spelling) { list.has(with_g) })
}

// The list has those of the word, and those of each word that it's a form of.
spec fn Lexicon.has_spellings_of(self, list: [Text], spelling: Str) -> Bool {
  @lists_others(list, spelling)
    and (every stem in @stems_of(spelling) { @lists_others(list, stem) })
}

// Returns the other spellings of a word and of any word that it's a form of, then theirs, and so
// on. There's no telling whether "like" named a spelling or only a rhyme, so it always counts.
fn Lexicon.other_spellings(self, spelling: Str) -> List<Text> {
  claim if @has_dropped_g(spelling) { result.has("{spelling}g") }
  claim @has_spellings_of(result, spelling)
  claim every other in result { @has_spellings_of(result, other) }

  var found = List<Text>(), reached: List<Text> = [spelling], at = 0
  while at < reached.size {
    // The walk starts from the word itself, which is why its own other spellings are found.
    invariant at <= reached.size and reached.size > 0 and reached[0] == spelling
    invariant if at > 0 and @has_dropped_g(spelling) { found.has("{spelling}g") }
    invariant every other in found { reached.has(other) }
    invariant every done in 0..at { @lists_others(found, reached[done]) }
    invariant every done in 0..at {
      every stem in @stems_of(reached[done]) { reached.has(stem) }
    }

    others = @with_dropped_g(reached[at]) + @named_for(reached[at])
    add_new(edit reached, others + @stems_of(reached[at]))
    found.append(others)
    at += 1
  }

  found
}

// What a homophone is like isn't followed, since that's only for the lines that have it.
fn Lexicon.homophones_of(self, word: Word) -> List<Text> {
  claim if @has_known_consonants(word.spelling) {
    every other in (@spellings_by_sound.get(word.sound_key()) else []) {
      other == word.spelling or result.has(other)
    }
  }

  if not @has_known_consonants(word.spelling) { return [] }
  found = @spellings_by_sound.get(word.sound_key()) else return []
  others = found.filter(spelling => spelling != word.spelling)
  others + others.flat_map(spelling => @with_dropped_g(spelling))
}

spec fn Lexicon.adds(self, roots: [Text], families: [Text], spelling: Text) -> Bool {
  roots.has(spelling)
    and (every root in @roots_of(spelling) { roots.has(root) })
    and every family in @families_of(spelling) { families.has(family) }
}

// Readies a word of the writer's line, so that it repeats whatever its other spellings would.
pub fn Lexicon.with_other_spellings(self, word: Word) -> Word {
  claim result.spelling == word.spelling and result.syllables == word.syllables
  claim every root in word.roots { result.roots.has(root) }
  claim every family in @families_of(word.spelling) { result.families.has(family) }

  // It gains each word that it was said to be like, and its spelling with a dropped g.
  claim if @taught.get(word.spelling) is some(description) {
    every named in description.like { result.roots.has(named) }
  }

  claim if @has_dropped_g(word.spelling) { result.roots.has("{word.spelling}g") }

  // It gains every spelling that those lead on to, with the roots and families of each.
  claim every other in @other_spellings(word.spelling) {
    @adds(result.roots, result.families, other)
  }

  // It gains each word that's listed under its sound, with the roots and families of each.
  claim if @has_known_consonants(word.spelling) {
    every other in (@spellings_by_sound.get(word.sound_key()) else []) {
      other == word.spelling or @adds(result.roots, result.families, other)
    }
  }

  spellings = @other_spellings(word.spelling)
  said = [word] + spellings.flat_map(spelling => @readings(spelling))
  var roots = copy word.roots, families = @families_of(word.spelling)
  others = spellings + said.flat_map(one => @homophones_of(one))
  prove said[0] == word
  for at, other in others {
    invariant every done in others[..at] { @adds(roots, families, done) }

    roots.append([other] + @roots_of(other))
    families.append(@families_of(other))
  }

  Word { ..word, roots, families }
}
