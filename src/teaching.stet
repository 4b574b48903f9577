// Reads the writer's account of how a word sounds, and makes a Description of it.
import ./hearing { Draft, stressed }
import ./lexicon { Description, Lexicon }
import ./sounds { Syllable, Vowel }
import ./words { Word }

pub data Unclear { reason: Text }

// A y is a consonant in YES and KYOOT, and part of a vowel in DAY. Elsewhere it may be a vowel of
// its own, since there's no telling FLYER from KYER.
fn has_unclear_y(syllable: Str) -> Bool {
  letters = syllable.bytes.lower_ascii()

  // Anything else has a refusal of its own, which doesn't print it.
  if not letters.all(letter => letter.is_letter()) { return false }
  for at, letter in letters {
    if letter != 'y' { continue }
    rest = letters[at + 1..]
    is_clear = if at == 0 {
      rest.first() is some(next) and sounds.is_vowel_letter(next)
    } else {
      sounds.is_vowel_letter(letters[at - 1]) or rest.starts_with("oo") or rest.starts_with("uu")
    }

    if not is_clear { return true }
  }

  false
}

// A lone e, i or u is short before a consonant, but nobody reads DREW or SUW that way.
fn has_unclear_w(syllable: Str) -> Bool {
  letters = syllable.bytes.lower_ascii()
  letters.all(letter => letter.is_letter())
    and letters.find_where(sounds.is_vowel_letter) is some(at)
    and letters[at..] is ['e' | 'i' | 'u', 'w', ..]
}

// Returns the words that were named after "like", if there's no doubt how they sound.
fn named_words(take draft: Draft, lexicon: Lexicon) -> List<Word> {
  match draft.listen(lexicon) {
    some(:unknown(spelling)) => fail Unclear { reason: "I don't know \"{spelling}\" either." }
    some(:ambiguous(readings)) => {
      fail Unclear { reason: "\"{readings[0].spelling}\" can be said in more than one way." }
    }
    none if draft.heard.is_empty() => fail Unclear { reason: "Like which words?" }
    none => draft.heard
  }
}

fn with_vowels_of(named: [Word]) -> Description {
  Description {
    syllables: words.sounds_of(named).map(sound => sound.bare_syllable()),
    like: named.map(word => word.spelling),
  }
}

// Reads the writer's account of a word: a respelling, or else "like" or "weak like" and words with
// the same vowels.
pub fn described(description: Str, lexicon: Lexicon) -> Description {
  account = description.lower_ascii()

  // This teaches a little word, so no star is implied.
  if account.words().list() is ["weak", "like", ..] and account.cut_text("like").1 is some(models) {
    return with_vowels_of(named_words(Draft.without_implied_stars(models, lexicon), lexicon))
  }

  if account.strip_prefix("like ") is some(models) {
    var named = named_words(Draft(models, lexicon), lexicon)

    // Jill is like "will" as that's said by itself, and not as it's passed over in a line.
    if not words.sounds_of(named).any(sound => sound.is_stressed) {
      named[named.size - 1] = stressed(named[named.size - 1])
    }

    return with_vowels_of(named)
  }

  // These aren't left to `parse`, which also reads the vocabulary and whatever a notebook holds.
  respelling = description.words().list().join("-")
  if respelling.split('-').first_where(has_unclear_w) is some(unclear) {
    fail Unclear {
      reason: "I can't tell how the vowel before the w in \"{unclear}\" sounds. Write oo or oh "
        + "(AN-droo, SOH), or else begin a syllable with the w (KEE-wee).",
    }
  }

  if respelling.split('-').first_where(has_unclear_y) is some(unclear) {
    fail Unclear {
      reason: "I can't tell how the y in \"{unclear}\" sounds. Write a vowel y as igh or ih "
        + "(FLIGH-er), or else begin a syllable with the y (UN-yun), or use \"like\" (like cure).",
    }
  }

  syllables = sounds.parse(respelling) catch error { fail Unclear { reason: error.message() } }

  // Without this, a stray word such as "skip" would be learned as a respelling.
  if not syllables.any(syllable => syllable.sound.is_stressed) {
    fail Unclear { reason: "Put the stressed syllable in capitals." }
  }

  Description { syllables }
}

// Says a word's vowels back in familiar words, so that the writer can catch a mistake.
pub fn read_back(spelling: Str, syllables: [Syllable]) -> Text {
  vowels = syllables.map(syllable => "{syllable.sound.text()} as in {syllable.sound.vowel.example}")
  "So \"{spelling}\" has {vowels.join(", ")}."
}

pub fn key() -> List<Text> {
  entries = Vowel.all.map(vowel => "{vowel.spelling.pad_start(5)}  {vowel.example.pad_end(7)}")
  rows: List<Text> = entries.chunks(5).map(row => "{row.join("").trim_end()}")
  rows + [
    "Put hyphens between syllables, and the stressed ones in capitals: LAN-tern, tuh-NIGHT.",
    "Before a consonant, e, i, o and u are short: BED, SIT, HOT, KUP. Leave out silent letters.",
  ]
}
