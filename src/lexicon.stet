// Every form of every word that the partner knows, as this writer says it.
part spellings

import ./lines { Typed }
import ./sounds { Syllable }
import ./terms { Role, Subject, Term, Verb }
import ./vocabulary { Entry }
import ./words { Word }

// How the writer says a word. It takes the place of the vocabulary's way.
pub data Description {
  syllables: List<Syllable>,
  like: List<Text> = [],  // the words that were named after "like", if it wasn't respelled
}

pub type Taught = Map<Text, Description>  // by spelling

pub type Lexicon {
  pub readonly terms: List<Term> = [],  // the ones that an answer can use. No lesson moves one.
  listings: Map<Text, Listing> = Map(),
  spellings_by_sound: Map<Text, List<Text>> = Map(),
  pub readonly taught: Taught,
}

// All that's known of one spelling, over all of its uses.
type Listing {
  readings: List<List<Syllable>> = [],  // no two with the same vowels and stresses
  headwords: List<Text> = [],           // the vocabulary's words that it's a form of
  roots: List<Text> = [],
  families: List<Text> = [],  // those of its headwords, and never those of its roots
  subjects: List<Subject> = [],
}

fn as_taught(take word: Word, taught: Taught) -> Word {
  description = taught.get(word.spelling) else return word
  syllables = description.syllables
  usual = replace(edit word.syllables, syllables)
  if not word.has_only_vowels() { return word }

  // Only the vowels were taught, so the consonants stay. With another number of syllables, only the
  // outer ones have a place, which is enough for "a" or "an" and for endings.
  if syllables.size == usual.size {
    for at, own in usual {
      word.syllables[at] = Syllable { ..syllables[at], onset: own.onset, coda: own.coda }
    }
  } else {
    word.syllables[0].onset = usual[0].onset
    word.syllables[syllables.size - 1].coda = usual[usual.size - 1].coda
  }

  word
}

// Returns the entry's word, said in this way, and its forms, each with its role.
fn inflected(entry: Entry, word: Word) -> List<(Word, Role)> {
  irregular =
    entry.irregular_forms.map(form => Word { ..form, roots: form.roots + [word.spelling] })
  var forms: List<(Word, Role)> = [(word, entry.role)]
  if entry.role is :noun(kind, :singular) {
    forms.push((irregular.first() else word.with_s(), :noun(kind, :plural)))
  } else if entry.role == :unused_noun {
    forms.push((irregular.first() else word.with_s(), :heard))
  } else if entry.role is :verb(verb) {
    forms.push((word.with_s(), :verb(Verb { ..verb, form: :with_s })))
    forms.push((word.with_ing(), :verb(Verb { ..verb, form: :with_ing })))
    forms.push((irregular.first() else word.with_ed(), :verb(Verb { ..verb, form: :past })))
  }

  for form in irregular { forms.push((form, :heard)) }
  forms
}

// The forms take their sound from the writer's way to say the word, but keep their usual spelling.
fn forms_of(entry: Entry, taught: Taught) -> List<(Word, Role)> {
  var forms = inflected(entry, as_taught(entry.word, taught))
  if taught.has(entry.word.spelling) {
    for at, (usual, _) in inflected(entry, entry.word) { forms[at].0.spelling = usual.spelling }
  }

  forms.map(((form, role)) => (as_taught(form, taught), role))
}

// Where two words share a spelling, a lesson with the vowels of one only says which the writer
// means. Returns the words that have been chosen in that way, by spelling.
fn chosen_readings(entries: [Entry], taught: Taught) -> Map<Text, Word> {
  var chosen = Map<Text, Word>(), said_otherwise = Set<Text>()
  for entry in entries {
    for (usual, _) in inflected(entry, entry.word) {
      if not taught.has(usual.spelling) { continue }
      said = as_taught(usual, taught)
      if words.sounds_of([said]) == words.sounds_of([usual]) {
        chosen[usual.spelling] = said
      } else {
        said_otherwise.add(usual.spelling)
      }
    }
  }

  chosen.retain((spelling, _) => said_otherwise.has(spelling))
  chosen
}

// Returns the forms that are understood, but not used in answers: "darker" or "troubles".
fn rarer_forms(word: Word, role: Role) -> List<Word> {
  match role {
    :adjective(_) => word.adjective_forms()
    :noun(_, :mass) => [word.with_s()]
    else => []
  }
}

fn Lexicon.is_built_in(self, spelling: Str) -> Bool {
  @listings.get(spelling) is some(listing) and not listing.headwords.is_empty()
}

fn Lexicon.named_for(self, spelling: Str) -> List<Text> { @taught.get(spelling)?.like else [] }

// A new word that's "like night" is heard as IGH, but that doesn't make it a homophone of "eye".
fn Lexicon.has_known_consonants(self, spelling: Str) -> Bool {
  @is_built_in(spelling) or @named_for(spelling).is_empty()
}

// A word that's only been taught has no entry.
fn Lexicon.list(edit self, word: Word, entry: read Entry?) {
  edit listing = @listings.get_or_insert(word.spelling, Listing {})
  heard = word.syllables.map(syllable => syllable.sound)
  if not listing.readings.any(reading => reading.map(syllable => syllable.sound) == heard) {
    listing.readings.push(word.syllables)
  }

  for root in word.roots { listing.roots.push_unique(root) }
  if entry is some(source) {
    listing.headwords.push_unique(source.word.spelling)
    for family in source.families { listing.families.push_unique(family) }
    for subject in source.subjects { listing.subjects.push_unique(subject) }
  }

  if @has_known_consonants(word.spelling) {
    @spellings_by_sound.get_or_insert(word.sound_key(), []).push_unique(word.spelling)
  }
}

// Adds the roots that spellings show, and then the roots of roots: "moonlit" has "lit" and "light".
fn Lexicon.find_roots(edit self) {
  spellings = @listings.keys()
  for spelling in spellings {
    var found = words.roots_in(spelling, part => @listings.has(part))

    // The vocabulary names its own words' short roots, but nothing else would find "up" in "ups".
    if not @is_built_in(spelling) { found.append(@stems_of(spelling)) }
    for root in found { @listings[spelling].roots.push_unique(root) }
  }

  for spelling in spellings {
    deeper = @listings[spelling].roots.flat_map(root => @listings.get(root)?.roots else [])
    for root in deeper { @listings[spelling].roots.push_unique(root) }
  }
}

pub fn Lexicon.new(entries: [Entry], taught: Taught) -> Lexicon {
  claim identical(result.taught, taught)

  chosen = chosen_readings(entries, taught)
  var corrections = copy taught
  corrections.retain((spelling, _) => not chosen.has(spelling))

  var lexicon = Lexicon { taught }
  for entry in entries {
    for (word, role) in forms_of(entry, corrections) {
      lexicon.list(word, entry)
      if not role.is_usable() { continue }
      (headword, subjects, followers) = (entry.word.spelling, entry.subjects, entry.followers)
      lexicon.terms.push(Term { word, headword, role, subjects, followers })
    }
  }

  for spelling, word in chosen { lexicon.listings[spelling].readings = [word.syllables] }

  // These only fill gaps, so that "number" isn't taken for "more numb".
  for entry in entries {
    for form in rarer_forms(as_taught(entry.word, corrections), entry.role) {
      if not lexicon.listings.has(form.spelling) {
        lexicon.list(as_taught(form, corrections), entry)
      }
    }
  }

  for spelling, description in taught {
    if lexicon.is_built_in(spelling) { continue }
    lexicon.list(Word { spelling, syllables: description.syllables }, none)
  }

  lexicon.find_roots()
  for edit term in lexicon.terms {
    listing = lexicon.listings[term.word.spelling]
    term.word.roots = listing.roots
    term.word.families = listing.families
  }

  lexicon
}

fn Lexicon.listed_readings(self, spelling: Str) -> List<Word> {
  listing = @listings.get(spelling) else return []
  listing.readings.map(syllables => Word { spelling, syllables, roots: listing.roots })
}

spec fn Lexicon.has_dropped_g(self, spelling: Str) -> Bool {
  spelling.ends_with("in") and not @is_built_in(spelling)
}

// Returns "running" for runnin or runnin', but nothing for "thin", which is a word of its own. This
// goes by spelling alone, which is enough to rule a word out: a wrong guess only costs an answer.
fn Lexicon.with_dropped_g(self, spelling: Str) -> List<Text> {
  claim if @has_dropped_g(spelling) { result == ["{spelling}g"] }

  letters = spelling.trim_suffix("'")
  if letters.ends_with("in") and not @is_built_in(spelling) { ["{letters}g"] } else { [] }
}

// Lending a word a sound or a subject takes more. The word with the g has to be listed, and its
// "ing" has to be an ending, so sin' isn't "sing".
fn Lexicon.readings_with_g(self, spelling: Str) -> List<Word> {
  [with_g] = @with_dropped_g(spelling) else return []
  @listed_readings(with_g).filter(word => word.syllables.size > 1)
}

// Returns each way to say a word: none if it's unknown, and several for a word such as "wind".
pub fn Lexicon.readings(self, spelling: Str) -> List<Word> {
  claim every word in result { word.spelling == spelling }

  // A listed word has just its listed readings. No other is known, unless it ends in 's or in'.
  claim if @listings.get(spelling) is some(listing) {
    result.map(word => word.syllables) == listing.readings
  } else {
    result.is_empty()
      or (spelling.strip_suffix("'s") is some(owner) and @listings.has(owner))
      or (spelling.strip_suffix("in'") is some(start) and @listings.has("{start}ing"))
  }

  if @listings.has(spelling) { return @listed_readings(spelling) }
  if spelling.strip_suffix("'s") is some(owner) {
    // Without the last consonant, there's no telling whether the 's adds a syllable.
    return @listed_readings(owner)
      .filter(word => not word.has_only_vowels())
      .map(word => word.possessive())
  }

  // A sound is never guessed, so here only an apostrophe shows a dropped g, and runnin is unknown.
  letters = spelling.strip_suffix("'") else return []
  var meant = @readings_with_g(spelling)
  if meant.is_empty() { return [] }

  // The apostrophe may close a quotation, so raisin' could be "raising" or "raisin".
  if @is_built_in(letters) { meant.append(@listed_readings(letters)) }
  meant.map(word => Word { ..word, spelling, roots: word.roots + [word.spelling] })
}

pub fn Lexicon.knows(self, spelling: Str) -> Bool { not @readings(spelling).is_empty() }

// Divides a text into words. Those that are known with an apostrophe at their edge keep it.
pub fn Lexicon.split(self, text: Str) -> List<Typed> {
  lines.split(text, spelling => @knows(spelling))
}

pub fn Lexicon.subjects_of(self, typed: Str) -> List<Subject> {
  spelling = typed.trim_suffix("'s")
  if @is_built_in(spelling) { return @listings[spelling].subjects }
  with_g = @readings_with_g(spelling).first() else return []
  @listings[with_g.spelling].subjects
}

// Returns the known words that this is a form of. Unlike its roots, they aren't just parts of it.
fn Lexicon.stems_of(self, spelling: Str) -> List<Text> {
  if @is_built_in(spelling) { return @listings[spelling].headwords }
  words.stems_in(spelling).filter(stem => @listings.has(stem))
}
