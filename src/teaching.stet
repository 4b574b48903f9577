// Reads the writer's account of how a word sounds, and makes a Description of it.
import ./hearing { LineWord, as_whole_line, by_stars_alone, stressed }
import ./lexicon { Description, Lexicon }
import ./sounds { Syllable, Vowel }
import ./words { Word }

pub data Unclear { reason: Text }

// An account names words with the same vowels, or else it's a respelling.
type Form = like(named: Str) | weak_like(named: Str) | respelling

// Returns the rest of the text, if this is its first word.
fn after_word(text: Str, word: Str) -> Str? {
  if text.words().first() == word { text.trim_start().strip_prefix(word) } else { none }
}

// Takes an account in small letters. Without a space after it, "like" is tried as a respelling.
fn form_of(account: Str) -> Form {
  if after_word(account, "like") is some(named) and named.starts_with(" ") { return :like(named) }
  if after_word(account, "weak") is some(rest) and after_word(rest, "like") is some(named) {
    return :weak_like(named)
  }

  :respelling
}

// A y is a consonant in YES and KYOOT, and part of a vowel in DAY. Elsewhere it may be a vowel of
// its own, since there's no telling FLYER from KYER.
fn has_unclear_y(syllable: Str) -> Bool {
  letters = syllable.bytes.lower_ascii()
  for at, letter in letters {
    if letter != 'y' { continue }
    rest = letters[at + 1..]
    is_clear = if at == 0 {
      rest.first() is some(next) and sounds.is_vowel_letter(next)
    } else {
      sounds.is_vowel_letter(letters[at - 1]) or rest.starts_with("oo") or rest.starts_with("uu")
    }

    if not is_clear { return true }
  }

  false
}

// A lone e, i or u is short before a consonant, but nobody reads DREW or SUW that way.
fn has_unclear_w(syllable: Str) -> Bool {
  letters = syllable.bytes.lower_ascii()
  letters.find_where(sounds.is_vowel_letter) is some(at)
    and letters[at..] is ['e' | 'i' | 'u', 'w', ..]
}

// A syllable with anything but letters is passed over. It has a refusal of its own, which doesn't
// print it.
fn first_unclear(respelling: Str, is_unclear: fn(Str) -> Bool) -> Str? {
  respelling.split('-').first_where(syllable => {
    syllable.bytes.all(byte => byte.is_letter()) and is_unclear(syllable)
  })
}

fn respelled(account: Str) -> Description {
  respelling = account.words().list().join("-")

  // These aren't left to `parse`, which also reads the vocabulary and whatever a notebook holds.
  if first_unclear(respelling, has_unclear_w) is some(unclear) {
    fail Unclear {
      reason: "I can't tell how the vowel before the w in \"{unclear}\" sounds. Write oo or oh "
        + "(AN-droo, SOH), or else begin a syllable with the w (KEE-wee).",
    }
  }

  if first_unclear(respelling, has_unclear_y) is some(unclear) {
    fail Unclear {
      reason: "I can't tell how the y in \"{unclear}\" sounds. Write a vowel y as igh or ih "
        + "(FLIGH-er), or else begin a syllable with the y (UN-yun), or use \"like\" (like cure).",
    }
  }

  syllables = sounds.parse(respelling) catch error { fail Unclear { reason: error.message() } }

  // Without this, a stray word such as "skip" would be learned as a respelling.
  if not syllables.any(syllable => syllable.sound.is_stressed) {
    fail Unclear { reason: "Put the stressed syllable in capitals." }
  }

  Description { syllables }
}

// Returns the words that were named after "like", if there's no doubt how they sound.
fn named_words(named: [LineWord], lexicon: Lexicon) -> List<Word> {
  // No word is guessed at.
  claim if succeeds {
    result.size == named.size and every at, word in named {
      lexicon.readings(word.spelling) is [only] and result[at] == word.said_as(only)
    }
  }

  if named.is_empty() { fail Unclear { reason: "Like which words?" } }
  var heard = List<Word>()
  for word in named {
    match lexicon.readings(word.spelling) {
      [] => fail Unclear { reason: "I don't know \"{word.spelling}\" either." }
      [only] => heard.push(word.said_as(only))
      else => fail Unclear { reason: "\"{word.spelling}\" can be said in more than one way." }
    }
  }

  heard
}

fn with_vowels_of(named: [Word]) -> Description {
  Description {
    syllables: words.sounds_of(named).map(sound => sound.bare_syllable()),
    like: named.map(word => word.spelling),
  }
}

// Jill is like "will" as that's said by itself, and not as it's passed over in a line.
fn like(named: Str, lexicon: Lexicon) -> Description {
  var models = named_words(as_whole_line(lexicon.split(named)), lexicon)
  if not words.sounds_of(models).any(sound => sound.is_stressed) {
    models[models.size - 1] = stressed(models[models.size - 1])
  }

  with_vowels_of(models)
}

// This teaches a little word, so only the writer's own stars count.
fn weak_like(named: Str, lexicon: Lexicon) -> Description {
  with_vowels_of(named_words(by_stars_alone(lexicon.split(named)), lexicon))
}

// Takes what the writer typed about a word. It fails if that leaves any doubt how the word sounds.
pub fn described(account: Str, lexicon: Lexicon) -> Description {
  match form_of(account.lower_ascii()) {
    :like(named) => like(named, lexicon)
    :weak_like(named) => weak_like(named, lexicon)
    :respelling => respelled(account)
  }
}

// Says a word's vowels back in familiar words, so that the writer can catch a mistake.
pub fn read_back(spelling: Str, syllables: [Syllable]) -> Text {
  vowels = syllables.map(syllable => "{syllable.sound.text()} as in {syllable.sound.vowel.example}")
  "So \"{spelling}\" has {vowels.join(", ")}."
}

pub fn key() -> List<Text> {
  entries = Vowel.all.map(vowel => "{vowel.spelling.pad_start(5)}  {vowel.example.pad_end(7)}")
  rows: List<Text> = entries.chunks(5).map(row => "{row.join("").trim_end()}")
  rows + [
    "Put hyphens between syllables, and the stressed ones in capitals: LAN-tern, tuh-NIGHT.",
    "Before a consonant, e, i, o and u are short: BED, SIT, HOT, KUP. Leave out silent letters.",
  ]
}
