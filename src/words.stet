// Words, their regular forms, and what it means for two of them to be the same word.
import ./sounds { Sound, Syllable }

pub data Word {
  spelling: Text,             // in lower case
  syllables: List<Syllable>,  // none for an unknown word that isn't asked about

  // The words that it's made from: "moon" and "light" for "moonlight". In a line that's being
  // answered, these also have its other spellings and their roots.
  roots: List<Text> = [],

  // The lines of families.txt that it belongs to, each by its first word: "sail" for "sailors". The
  // lexicon adds them to the words of answers, and to those of a line that's being answered.
  families: List<Text> = [],
}

pub fn Word.new(spelling: Str, respelling: Str) -> Word {
  Word { spelling, syllables: sounds.parse(respelling) }
}

pub fn syllables_of(words: [Word]) -> List<Syllable> { words.flat_map(word => word.syllables) }

pub fn sounds_of(words: [Word]) -> List<Sound> {
  syllables_of(words).map(syllable => syllable.sound)
}

pub fn Word.written(self) -> Text {
  if @spelling == "i" or @spelling.starts_with("i'") { "I{@spelling[1..]}" } else { @spelling }
}

// Homophones have the same key. It leaves out the stresses and where the syllables are divided, so
// MORN-ing is MOR-ning.
pub fn Word.sound_key(self) -> Text {
  var key = @first_consonants()
  for at, syllable in @syllables {
    key.add("({syllable.sound.vowel.spelling}){@consonants_after(at)}")
  }

  key
}

// Returns the consonants before a vowel, whichever syllable they're in. The position after the last
// vowel has those that end the word.
spec fn consonants_before(word: Word, at: Int) -> Text {
  onset: Str = if at < word.syllables.size { word.syllables[at].onset } else { "" }
  if at == 0 { return sounds.plain_consonants("", onset, none) }
  sounds.plain_consonants(word.syllables[at - 1].coda, onset, word.syllables[at - 1].sound.vowel)
}

// The words have the same vowels with the same consonants around them, whatever their stresses.
pub spec fn are_homophones(one: Word, other: Word) -> Bool {
  one.syllables.size == other.syllables.size
    and (every at, syllable in one.syllables {
      syllable.sound.vowel == other.syllables[at].sound.vowel
    })
    and (every at in 0..one.syllables.size + 1 {
      consonants_before(one, at) == consonants_before(other, at)
    })
}

// The search asks this often, so most words are told apart before any text is made.
fn Word.sounds_just_like(self, other: Word) -> Bool {
  claim result == are_homophones(self, other)

  has_same_vowels = @syllables.size == other.syllables.size
    and every at, mine in @syllables { mine.sound.vowel == other.syllables[at].sound.vowel }
  if not has_same_vowels or @first_consonants() != other.first_consonants() { return false }
  for at in 0..@syllables.size {
    invariant every done in 0..at + 1 {
      consonants_before(self, done) == consonants_before(other, done)
    }

    if @consonants_after(at) != other.consonants_after(at) { return false }
  }

  true
}

fn Word.first_consonants(self) -> Text {
  sounds.plain_consonants("", @syllables.first()?.onset else "", none)
}

fn Word.consonants_after(self, at: Size) -> Text {
  claim result == consonants_before(self, at + 1)

  onset: Str = if at + 1 < @syllables.size { @syllables[at + 1].onset } else { "" }
  sounds.plain_consonants(@syllables[at].coda, onset, @syllables[at].sound.vowel)
}

fn Word.last_consonants(self) -> Text { @consonants_after(@syllables.size - 1) }

// The word has this spelling, or is made from a word that has.
pub spec fn goes_by(word: Word, name: Text) -> Bool {
  word.spelling == name or word.roots.has(name)
}

// To the ear, "lanterns" is "lantern" again, "moonlight" is "sunlight", "belief" is "believe" and
// "knight" is "night".
pub fn Word.repeats(self, other: Word) -> Bool {
  claim if @spelling == other.spelling { result }
  claim if @roots.has(other.spelling) or other.roots.has(@spelling) { result }
  claim if (any root in @roots { other.roots.has(root) }) { result }
  claim if (any family in @families { other.families.has(family) }) { result }
  claim if are_homophones(self, other) { result }

  // Nothing else is a repeat, so a word that only rhymes is never ruled out.
  claim if result {
    are_homophones(self, other)
      or goes_by(other, @spelling)
      or (any root in @roots { goes_by(other, root) })
      or any family in @families { other.families.has(family) }
  }

  @spelling == other.spelling
    or @roots.has(other.spelling)
    or other.roots.has(@spelling)
    or @roots.any(root => other.roots.has(root))
    or @families.any(family => other.families.has(family))
    or @sounds_just_like(other)
}

pub fn Word.starts_with_vowel(self) -> Bool { @syllables[0].onset.is_empty() }

pub fn Word.has_only_vowels(self) -> Bool {
  @syllables.all(syllable => syllable.onset.is_empty() and syllable.coda.is_empty())
}

fn Word.last_syllable(self) -> read Syllable { @syllables[@syllables.size - 1] }

fn ends_with_any(text: Str, endings: [Str]) -> Bool {
  endings.any(ending => text.ends_with(ending))
}

// Returns this word with another spelling, and with consonants added to its last syllable.
fn Word.with_consonants(self, spelling: Str, consonants: Str) -> Word {
  var syllables = copy @syllables
  syllables[syllables.size - 1].coda.add(consonants)
  Word { spelling, syllables, roots: @roots + [@spelling] }
}

// Returns this word with another spelling, and with one more syllable.
fn Word.with_syllable(self, spelling: Str, respelling: Str) -> Word {
  ending = sounds.parse(respelling) catch _ { panic("an ending is respelled wrongly") }
  var form = Word { spelling, syllables: @syllables + ending, roots: @roots + [@spelling] }

  // "Tremble" loses its weak syllable in "trembling".
  last = @last_syllable()
  is_weak_le = @spelling.ends_with("le") and last.coda == "l" and not last.sound.is_stressed
  if is_weak_le and last.sound.vowel == :cup and ending[0].onset.is_empty() {
    _ = form.syllables.remove(@syllables.size - 1)
    form.syllables[@syllables.size - 1].onset = "{last.onset}l"
  }

  form
}

// Returns "cr" for "cry", and none for "play".
fn before_consonant_y(spelling: Str) -> Str? {
  stem = try spelling.strip_suffix("y")
  if sounds.is_vowel_letter(try stem.bytes.last()) { none } else { stem }
}

// "Begin" doubles its last letter in "beginning", but "open" and "rain" don't.
fn Word.doubles_last_letter(self) -> Bool {
  letters = @spelling.replace("qu", "q")
  [before, vowel, last] = letters.bytes.last_items(3) else return false
  @last_syllable().sound.is_stressed
    and not sounds.is_vowel_letter(before)
    and sounds.is_vowel_letter(vowel)
    and not sounds.is_vowel_letter(last)
    and last is not 'w' | 'x' | 'y'
}

// Returns the spelling that -ed, -er or -est is added to.
fn Word.stem(self) -> Text {
  if before_consonant_y(@spelling) is some(stem) { return "{stem}i" }
  if @doubles_last_letter() { return "{@spelling}{@spelling.last_bytes(1)}" }
  @spelling.trim_suffix("e")
}

fn Word.ends_in_hiss(self) -> Bool {
  ends_with_any(@last_consonants(), ["s", "z", "sh", "ch", "zh", "j"])
}

fn Word.ends_voiceless(self) -> Bool {
  ends_with_any(@last_consonants(), ["p", "t", "k", "f", "th", "s", "sh", "ch"])
}

fn Word.with_s_sound(self, spelling: Str) -> Word {
  if @ends_in_hiss() { return @with_syllable(spelling, "uz") }
  @with_consonants(spelling, if @ends_voiceless() { "s" } else { "z" })
}

// Returns a noun's plural, or the form of a verb that follows "she".
pub fn Word.with_s(self) -> Word {
  if before_consonant_y(@spelling) is some(stem) { return @with_s_sound("{stem}ies") }
  needs_e = (@ends_in_hiss() and not @spelling.ends_with("e"))
    or ["go", "echo", "hero", "potato", "tomato", "tornado", "volcano"].has(@spelling)
  @with_s_sound(if needs_e { "{@spelling}es" } else { "{@spelling}s" })
}

pub fn Word.possessive(self) -> Word { @with_s_sound("{@spelling}'s") }

pub fn Word.with_ed(self) -> Word {
  spelling = "{@stem()}ed"
  if ends_with_any(@last_consonants(), ["t", "d"]) { return @with_syllable(spelling, "ud") }
  @with_consonants(spelling, if @ends_voiceless() { "t" } else { "d" })
}

pub fn Word.with_ing(self) -> Word {
  stem: Text = if @spelling.strip_suffix("ie") is some(start) {
    "{start}y"
  } else if ends_with_any(@spelling, ["y", "ee", "oe", "ye"]) {
    @spelling
  } else {
    @stem()
  }

  @with_syllable("{stem}ing", "ing")
}

// Returns the regular forms of an adjective: darker, darkest, darkness and darkly.
pub fn Word.adjective_forms(self) -> List<Word> {
  var forms = List<Word>()
  stem_before_y = before_consonant_y(@spelling)
  if @syllables.size == 1 or stem_before_y is not none or ends_with_any(@spelling, ["le", "et"]) {
    forms.push(@with_syllable("{@stem()}er", "er"))
    forms.push(@with_syllable("{@stem()}est", "ust"))
  }

  if stem_before_y is some(stem) {
    forms.push(@with_syllable("{stem}iness", "nus"))
  } else {
    forms.push(@with_syllable("{@spelling}ness", "nus"))
    if not ends_with_any(@spelling, ["le", "ic"]) {
      forms.push(@with_syllable("{@spelling}ly", "lee"))
    }
  }

  forms
}

// These make the regular forms of a word. The other suffixes make new words.
pub const regular_endings: List<Text> = ["s", "es", "ed", "ing", "er", "est", "ly", "ness"]
const suffixes: List<Text> = regular_endings + ["ers", "en", "y", "ful", "less", "ish", "al", "ar"]

const prefixes: List<Text> = ["un", "re", "a", "be", "to", "in", "up", "no", "al", "im", "on"]

// Short words that often end a compound.
const short_ends: List<Text> = ["day", "way", "box", "pot", "toe", "man", "men", "one"]

// Returns what a spelling might be without its ending. Most of these won't be words.
pub fn stems_in(spelling: Str, endings: [Text] = suffixes) -> List<Text> {
  var found = List<Text>()
  if spelling.cut('\'') is (start, some(_)) { found.push(start) }
  for ending in endings {
    stem = spelling.strip_suffix(ending) else continue
    found.append([stem, "{stem}e"])
    if stem.strip_suffix("i") is some(start) { found.push("{start}y") }
    if stem.bytes.last_items(2) is [one, two] and one == two {
      found.push(stem.first_bytes(stem.size - 1))
    }
  }

  found
}

// Returns the known words that a spelling seems to be made from. It may find too many, as "corn" in
// "corner", which only costs the writer an answer.
pub fn roots_in(spelling: Str, is_known: fn(Str) -> Bool) -> List<Text> {
  var found = stems_in(spelling)
  for prefix in prefixes {
    if spelling.strip_prefix(prefix) is some(rest) { found.push(rest) }
  }

  for at in 3..spelling.size - 2 {
    (some(start), some(end)) =
      (spelling.slice(0, at), spelling.slice(at, spelling.size)) else continue
    (knows_start, knows_end) = (is_known(start), is_known(end))
    if not knows_start and not knows_end { continue }
    if end != "her" and knows_start and knows_end { found.append([start, end]) }

    // One known half is enough, if it's unlikely to be chance, as "win" is in "winter".
    if start.size >= 4 or end.size >= 4 { found.push(start) }
    if (end.size >= 4 and not end.ends_with("ing")) or short_ends.has(end) { found.push(end) }
  }

  found.retain(root => root.size >= 3 and root != spelling and is_known(root))
  Set.of(found).keys()
}
