import ./vocabulary

fn shown(word: Word) -> Text { "{word.spelling} {sounds.respell(word.syllables)}" }

test "plurals" {
  expect shown(Word("lantern", "LAN-tern").with_s()) == "lanterns LAN-ternz"
  expect shown(Word("ship", "SHIP").with_s()) == "ships SHIPS"
  expect shown(Word("rose", "ROHZ").with_s()) == "roses ROHZ-uz"
  expect shown(Word("kiss", "KIS").with_s()) == "kisses KIS-uz"
  expect shown(Word("city", "SIT-ee").with_s()) == "cities SIT-eez"
  expect shown(Word("day", "DAY").with_s()) == "days DAYZ"
  expect shown(Word("echo", "EK-oh").with_s()) == "echoes EK-ohz"
  expect shown(Word("city", "SIT-ee").possessive()) == "city's SIT-eez"
}

test "past tenses" {
  expect shown(Word("fade", "FAYD").with_ed()) == "faded FAYD-ud"
  expect shown(Word("drop", "DRAHP").with_ed()) == "dropped DRAHPT"
  expect shown(Word("cry", "KRIGH").with_ed()) == "cried KRIGHD"
  expect shown(Word("open", "OH-pun").with_ed()) == "opened OH-pund"
}

test "forms in -ing" {
  expect shown(Word("begin", "bih-GIN").with_ing()) == "beginning bih-GIN-ing"
  expect shown(Word("tremble", "TREM-bul").with_ing()) == "trembling TREM-bling"
  expect shown(Word("smile", "SMIGHL").with_ing()) == "smiling SMIGHL-ing"
  expect shown(Word("die", "DIGH").with_ing()) == "dying DIGH-ing"
  expect shown(Word("see", "SEE").with_ing()) == "seeing SEE-ing"
  expect shown(Word("quit", "KWIT").with_ing()) == "quitting KWIT-ing"
  expect shown(Word("glow", "GLOH").with_ing()) == "glowing GLOH-ing"
}

test "forms of adjectives" {
  expect Word("sad", "SAD").adjective_forms().map(shown)
    == ["sadder SAD-er", "saddest SAD-ust", "sadness SAD-nus", "sadly SAD-lee"]
  expect Word("gentle", "JEN-tul").adjective_forms().map(shown)
    == ["gentler JEN-tler", "gentlest JEN-tlust", "gentleness JEN-tul-nus"]
}

test "a word repeats itself, its forms and its homophones, but not its rhymes" {
  night = Word("night", "NIGHT")
  expect night.repeats(each(night, night.with_s(), Word("knight", "NIGHT")))
  expect night.with_s().repeats(night.possessive())
  expect not night.repeats(Word("light", "LIGHT"))
}

fn roots(spelling: Str) -> List<Text> {
  roots_in(spelling, word => ["moon", "light", "love", "sun", "rain", "happy", "day"].has(word))
}

test "roots are found in compounds, and under prefixes and suffixes" {
  expect roots("moonlight") == ["moon", "light"]
  expect roots(each("lover", "lovely", "love's")).has("love")
  expect roots("moonbeam") == ["moon"] and roots("sunbeam") == ["sun"]
  expect roots("twilight") == ["light"] and roots("birthday") == ["day"]
  expect roots("sunny") == ["sun"]
  expect roots(each("unhappy", "happiness")) == ["happy"]
  expect roots(each("train", "flight", "moon", "cafés")).is_empty()
}

test "any spelling can be searched for roots" (spelling: Text) {
  expect not roots_in(spelling, _ => true).has(spelling)
}

// With so few parts, two words are often homophones, or differ in just one place.
fn small_words() -> List<Word> {
  firsts = ["AH", "AHS", "TAHS", "tahst", "TEES"]
  seconds = ["", "-ee", "-TEE", "-stee", "-teez", "-toh"]
  var all = List<Word>()
  for first in firsts {
    for second in seconds { all.push(Word("{all.size}", first + second)) }
  }

  all
}

// A doubled letter is said once, so AHS-stee is AHS-tee.
fn run_together(word: Word) -> Text {
  letters = sounds.respell(word.syllables).lower_ascii().replace("-", "")
  letters.replace("ss", "s").replace("tt", "t")
}

// The lexicon looks homophones up by their key, and the search compares them directly.
test "two words have the same key just when they sound alike" {
  for one in small_words() {
    for other in small_words() {
      is_alike = run_together(one) == run_together(other)
      expect one.repeats(other) == is_alike
      expect (one.sound_key() == other.sound_key()) == is_alike
    }
  }
}

// Other ways that a writer might respell the vocabulary's consonants. A space is a word's edge.
table Variant | usual: Str | other: Str {
  c           | "k"        | "c"
  ck          | "k "       | "ck "
  split_ck    | "k-"       | "c-k"
  q           | "kw"       | "qw"
  x           | "ks"       | "x"
  ph          | "f"        | "ph"
  wh          | " w"       | " wh"
  wr          | " r"       | " wr"
  kn          | " n"       | " kn"
  tch         | "ch "      | "tch "
  dg          | "j "       | "dg "
  nk          | "ngk"      | "nk"
  split_nk    | "ng-k"     | "n-k"
  ss          | "s "       | "ss "
  ll          | "l "       | "ll "
  split_pp    | "p-"       | "p-p"
  split_rr    | "r-ee"     | "r-ree"
}

test "other letters for a word's consonants change neither its homophones nor its endings" {
  variant = each(Variant.all)
  var tried = 0
  for entry in vocabulary.built_in() {
    letters = " {sounds.respell(entry.word.syllables).lower_ascii()} "
    if not letters.contains(variant.usual) { continue }
    usual = Word("one", letters.trim().upper_ascii())
    other = Word("other", letters.replace(variant.usual, variant.other).trim().upper_ascii())
    expect other.sound_key() == usual.sound_key() and other.repeats(usual)
    expect other.with_s().sound_key() == usual.with_s().sound_key()
    expect other.with_ed().sound_key() == usual.with_ed().sound_key()
    tried += 1
  }

  expect tried > 0
}
