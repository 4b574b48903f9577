// Vowels, syllables and the respelling that both the vocabulary and the writer use: PAY-per.

// The vowels of General American. Those that an r colors are vowels of their own, since "star" is
// no match for "stop".
pub table Vowel | spelling: Str | example: Str {
  cat           | "a"           | "cat"
  hot           | "ah"          | "hot"
  hair          | "air"         | "hair"
  star          | "ar"          | "star"
  law           | "aw"          | "law"
  day           | "ay"          | "day"
  see           | "ee"          | "see"
  near          | "eer"         | "near"
  bed           | "eh"          | "bed"
  bird          | "er"          | "bird"
  night         | "igh"         | "night"
  sit           | "ih"          | "sit"
  go            | "oh"          | "go"
  moon          | "oo"          | "moon"
  more          | "or"          | "more"
  now           | "ow"          | "now"
  boy           | "oy"          | "boy"
  cup           | "uh"          | "cup"
  book          | "uu"          | "book"
}

// All that has to agree for two syllables to match exactly.
pub data Sound { vowel: Vowel, is_stressed: Bool }

// The three parts are in lower case, and together they are the syllable's respelling.
pub data Syllable { sound: Sound, onset: Text, nucleus: Text, coda: Text }

pub type RespellingError = no_vowel(Text) | unclear_vowel(Text) | mixed_case(Text) | not_letters

pub fn RespellingError.message(self) -> Text {
  match self {
    :no_vowel(syllable) => "\"{syllable}\" has no vowel that I know."
    :unclear_vowel(syllable) => "I can't tell which one vowel \"{syllable}\" has."
    :mixed_case(syllable) => "\"{syllable}\" should be all capitals or all small letters."
    :not_letters => "Use the letters a to z, with a hyphen between syllables."
  }
}

fn with_stress(letters: Str, is_stressed: Bool) -> Text {
  if is_stressed { letters.upper_ascii() } else { letters }
}

pub fn Sound.text(self) -> Text { with_stress(@vowel.spelling, @is_stressed) }

pub fn Syllable.text(self) -> Text { with_stress("{@onset}{@nucleus}{@coda}", @sound.is_stressed) }

// Returns a syllable that is only this sound, for when its consonants aren't known.
pub fn Sound.bare_syllable(self) -> Syllable {
  Syllable { sound: self, onset: "", nucleus: @vowel.spelling, coda: "" }
}

pub fn respell(syllables: [Syllable]) -> Text {
  syllables.map(syllable => syllable.text()).join("-")
}

// Letters that a respelling may have, and what they're compared as. These apply in order, and a
// capital keeps the c of "ch" from becoming a k.
const same_consonants: List<(Text, Text)> = [
  ("tch", "ch"),
  ("ch", "Ch"),
  ("c", "k"),
  ("Ch", "ch"),
  ("q", "k"),
  ("x", "ks"),
  ("ph", "f"),
  ("wh", "w"),
  ("wr", "r"),
  ("dg", "j"),
  ("ngk", "nk"),
]

// Joins the consonants that end one syllable and start the next, and spells them in just one way:
// "ks" for "x" and "cks". `previous` is the vowel before them, or none at the start of a word.
pub fn plain_consonants(coda: Str, onset: Str, previous: Vowel?) -> Text {
  var written = "{coda}{onset}"
  for (other, usual) in same_consonants {
    if written.contains(other) { written = written.replace(other, usual) }
  }

  var plain = ""
  for letter in written.chars {
    if not plain.ends_with("{letter}") { plain.push_char(letter) }
  }

  match previous {
    none => plain.replace("kn", "n")
    // An r may be written with one of these vowels or after it: MIZ-er-ee is MIZ-uh-ree.
    some(:hair | :star | :near | :bird | :more | :cup) => plain.trim_prefix("r")
    else => plain
  }
}

pub fn is_vowel_letter(letter: u8) -> Bool { letter is 'a' | 'e' | 'i' | 'o' | 'u' }

// A lone e, i, o or u is only clear before a consonant: GOT is, but GO could be two things.
table other_spelling(letters: Str, is_closed: Bool) -> Vowel? {
  "e"            | true => :bed
  "i"            | true => :sit
  "o"            | true => :hot
  "u"            | true => :cup
  "ur" or "ir"   | _    => :bird
  "ahr"          | _    => :star
  "ehr" or "ayr" | _    => :hair
  "ihr"          | _    => :near
  "ohr" or "awr" | _    => :more
  "oi"           | _    => :boy
  "eye"          | _    => :night
  _              | _    => none
}

fn vowel_spelled(letters: Str, is_closed: Bool) -> Vowel? {
  Vowel.all.first_where(vowel => vowel.spelling == letters) else other_spelling(letters, is_closed)
}

fn parse_syllable(written: Str) -> Syllable {
  if written.is_empty() or not written.bytes.all(letter => letter.is_letter()) {
    fail RespellingError.not_letters
  }

  letters = written.lower_ascii()
  is_stressed = written != letters
  if is_stressed and written != written.upper_ascii() { fail RespellingError.mixed_case(written) }

  start = letters.bytes.find_where(is_vowel_letter) else fail RespellingError.no_vowel(written)
  for end in reverse start + 1..min(start + 3, letters.size) + 1 {
    (onset, nucleus, coda) = (letters[..start], letters[start..end], letters[end..])
    vowel = vowel_spelled(nucleus, not coda.is_empty()) else continue
    if coda.bytes.any(letter => is_vowel_letter(letter) or letter == 'y') { break }

    // Without a stress, "er" is the weak vowel and an r, so "paper" matches "table".
    heard: Vowel = if vowel == :bird and not is_stressed { :cup } else { vowel }
    return Syllable { sound: Sound { vowel: heard, is_stressed }, onset, nucleus, coda }
  }

  fail RespellingError.unclear_vowel(written)
}

// Reads a respelling, in which hyphens separate the syllables and capitals mark the stressed ones.
pub fn parse(respelling: Str) -> List<Syllable> {
  var syllables = List<Syllable>()
  for written in respelling.split('-') { syllables.push(parse_syllable(written)) }
  syllables
}
