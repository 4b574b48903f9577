import ./hearing { sample_lexicon, sounds_heard }
import ./helpers { after, full_session, offered_for, vowel_spellings, vowels_in, vowels_of }
import ./notebook { Notebook }
import ./session { Session, is_untouched }
import ./vocabulary

// Returns the vowels that an account teaches, as they're then heard before another word.
fn Session.taught_by(edit self, account: Str) -> Text {
  expect after(edit self, ["/say zorb {account}"]).starts_with("So \"zorb\" has ")
  vowels_of(edit self, "[zorb] oh")
}

fn understood(account: Str) -> Text {
  sounds.respell(described(account, sample_lexicon()).syllables)
}

test "a word is described by a respelling or by other words" {
  expect understood(each("ZOR-blat", "ZOR blat")) == "ZOR-blat"
  expect understood("Like table tonight") == "AY-uh-uh-IGH"
}

test "an account that leaves any doubt is refused" {
  expect understood(
    each("skip", "zor-blat", "KITE", "like zorb", "like wind", "like ?", "")
  ) fails Unclear { .. }
}

// ## "like" and "weak like"

test "a word that's like a little word has a stress, and the vowel that goes with it" {
  var session = full_session()
  for (account, vowels) in [
    ("like will", "IH"),
    ("like you", "OO"),
    ("like than", "A"),
    ("like for you", "uh OO"),
    ("like the moon", "uh OO"),
    ("like save us", "AY uh"),
    ("like waiting for", "AY ih OR"),
    ("like a.i. man", "AY IGH A"),
  ] {
    expect session.taught_by(account) == vowels
  }
}

test "only an account's first words say which kind it is, and /end doesn't shorten it" {
  var session = full_session()
  _ = session.respond("/end 1")
  for (word, account, vowels) in [
    ("peru", "like for you", "uh OO"),
    ("zorb", "like weak like till", "EE igh ih"),
    ("zorb", "like for *you me", "uh OO ee"),
    ("zorb", "LIKE THE", "EE"),
  ] {
    expect vowels_in(after(edit session, ["/say {word} {account}", word])) == vowels
  }
}

test "\"weak like\" teaches a little word, which then doesn't get the word that it's like" {
  var session = full_session()
  expect after(edit session, ["til dawn"]).starts_with("I don't know \"til\"")
  expect vowels_of(edit session, "weak like till") == "ih AW"
  offered = offered_for(edit session, ["/rhyme 1", "/more", "/more", "/more"])
  expect not offered.is_empty() and not offered.has("till")
  expect after(edit session, ["/say n weak like and"]) == "So \"n\" has uh as in cup."
}

test "after \"weak like\", only the writer's own stars count" {
  var session = full_session()
  for (account, vowels) in [
    ("weak like can", "uh"),
    ("Weak  Like for you", "uh oo"),
    ("weak like waiting for", "AY ih uh"),
    ("weak like a.i.", "uh igh"),
    ("weak like *can", "A"),
    ("weak like like", "igh"),
  ] {
    expect session.taught_by(account) == vowels
  }
}

test "\"weak like\" teaches nothing unless it names words that are known" {
  var session = full_session()
  expect after(edit session, ["/say zorb weak like"]) == "Like which words?"
  expect after(edit session, ["/say zorb weak like blat"]) == "I don't know \"blat\" either."
  expect after(edit session, ["/say zorb weak like wind"]).contains("more than one way")
  expect session.take_lessons().is_empty()
}

test "whatever a word is like, it's taught with a stress, and as those words are heard in a line" {
  entries = vocabulary.built_in()
  lexicon = Lexicon(entries, Map())
  start = each("", "the ", "*the ", "paper ", "a.")
  for entry in entries {
    last = entry.word.spelling
    line = sounds_heard("{start}{last}", lexicon) else continue
    taught = described("like {start}{last}", lexicon).syllables.map(syllable => syllable.sound)
    expect taught.any(sound => sound.is_stressed)
    expect taught
      == if line.any(sound => sound.is_stressed) {
        some(line)
      } else {
        sounds_heard("{start}*{last}", lexicon)
      }
  }
}

test "a word that's \"weak like\" a listed one has just its usual sounds, and names it" {
  entries = vocabulary.built_in()
  lexicon = Lexicon(entries, Map())
  for entry in entries {
    [reading] = lexicon.readings(entry.word.spelling) else continue
    taught = described("weak like {reading.spelling}", lexicon)
    expect taught.syllables.map(syllable => syllable.sound) == words.sounds_of([reading])
    expect taught.like == [reading.spelling]
  }
}

// ## Respellings

// Teaches "zorb" by a reply or by /say, and returns the response's first line if it's refused.
fn refusal_of(respelling: Str, is_reply: Bool) -> Text? {
  var session = Session([], Notebook {})
  response =
    after(edit session, if is_reply { ["zorb", respelling] } else { ["/say zorb {respelling}"] })
  if response.starts_with("So ") { return none }

  // Nothing is learned, and nothing is built on it.
  expect is_untouched(session)
  expect (if is_reply { response } else { after(edit session, ["zorb"]) }).contains(
    "How does it sound?"
  )
  "{response.lines()[0]}"
}

fn says_what_to_do_with_y(refusal: Text?) -> Bool {
  refusal is some(text) and ["igh or ih", "begin a syllable", "like"].all(way => text.contains(way))
}

test "a respelling's fault is named, and \"like\" with no space after it is a respelling" {
  (respelling, reason) = each(
    ("FLY-drew", "I can't tell how the vowel before the w in \"drew\" sounds."),
    ("Zorb", "\"Zorb\" should be all capitals or all small letters."),
    ("ZRB", "\"ZRB\" has no vowel that I know."),
    ("like", "I can't tell which one vowel \"like\" has."),
    ("like\tcan", "I can't tell which one vowel \"like\" has."),
  )

  expect refusal_of(respelling, each(false, true))?.cut_text(" Write").0 == reason
}

test "a respelling with y for a vowel is refused" {
  expect understood(each("TYLER", "MYSTIK", "CRYIN")) fails Unclear { .. }
}

test "a word with a y, typed in capitals as it's spelled, never loses a syllable" {
  lexicon = sample_lexicon()
  var shortened = List<Text>()
  for term in Lexicon(vocabulary.built_in(), Map()).terms {
    if not term.word.spelling.trim_prefix("y").has('y') { continue }
    description = described(term.word.spelling.upper_ascii(), lexicon) catch _ { continue }
    if description.syllables.size < term.word.syllables.size {
      shortened.push_unique(term.word.spelling)
    }
  }

  expect shortened == []
}

test "the writer can respell a stressed word just as the vocabulary does, unless its y is unclear" {
  lexicon = sample_lexicon()
  var refused = List<Text>()
  for entry in vocabulary.built_in() {
    syllables = stressed(entry.word).syllables
    description = described(sounds.respell(syllables), lexicon) catch _ {
      refused.push(sounds.respell(syllables))
      continue
    }

    expect description.syllables == syllables
  }

  expect refused.sorted() == ["AM-byuh-luns", "FYER-ee", "KYER", "KYER-ee-us", "PYER"]
}

test "FLYER is refused, and the question is put again" {
  var session = full_session()
  refusal = after(edit session, ["flyer", "FLYER"])
  expect refusal.contains("I don't know \"flyer\"") and session.take_lessons().is_empty()
  expect after(edit session, ["FLIGH-er"])
    .starts_with("So \"flyer\" has IGH as in night, uh as in cup.")
}

test "after a consonant in its own syllable, a y only leads into oo or uu" {
  (onset, is_reply) = (each("", "b", "fl", "r", "sh"), each(false, true))
  for vowel in vowel_spellings() {
    syllable = "{onset}y{vowel}n"
    for respelling in [syllable.upper_ascii(), "DIM-{syllable}", "{syllable} DIM"] {
      refusal = refusal_of(respelling, is_reply)
      is_allowed = onset == "" or vowel is "oo" | "uu"
      expect if is_allowed { refusal is none } else { says_what_to_do_with_y(refusal) }
    }
  }
}

test "wherever a y stands for a vowel, the refusal says what to do" {
  respelling = each("FLY", "MYTH", "TYLER", "CRYIN", "HAPPY", "HAP-py", "KYOOTY", "KYYOO", "YLEM")
  expect says_what_to_do_with_y(refusal_of(respelling, each(false, true)))
}

test "a y that's part of a vowel, or begins its syllable, is taken" {
  respelling =
    each("PLAY-er", "BOYZ", "SKEYE", "MYOOT", "BYUU-roh", "UN-yun", "dim-YER", "dim YER", "YAY")

  expect refusal_of(respelling, each(false, true)) is none
}

test "a respelling that isn't all letters is refused as that, even if it has a y" {
  expect refusal_of(each("\u{202e}y", "FLY!"), each(false, true))
    == "Use the letters a to z, with a hyphen between syllables."
}

fn says_what_to_do_with_w(refusal: Text?) -> Bool {
  refusal is some(text)
    and text.contains("oo or oh")
    and text.contains("begin a syllable with the w")
}

test "AN-drew is refused, nothing is saved, and the question is put again" {
  var session = full_session()
  question = after(edit session, ["Andrew"])
  expect after(edit session, ["AN-drew"]).ends_with("\n{question}")
    and session.take_lessons().is_empty()
  expect vowels_of(edit session, "AN-droo") == "A oo"
}

test "KREW doesn't spoil a word that was right, but a w may begin a syllable or be part of a vowel" {
  var session = full_session()
  for command in ["/say crew KREW", "/say sue SUW"] { _ = session.respond(command) }
  expect session.take_lessons().is_empty() and vowels_of(edit session, "crew") == "OO"
  expect session.taught_by("KEE-wee") == "EE ee" and session.taught_by("HOW-ee") == "OW ee"
}

test "a w is refused just when it follows a lone e, i or u in its own syllable" {
  (onset, coda, is_reply) = (each("", "dr", "sw", "y"), each("w", "wz"), each(false, true))
  for vowel in vowel_spellings() {
    syllable = "{onset}{vowel}{coda}"
    for respelling in [syllable.upper_ascii(), "DIM-{syllable}", "{syllable} DIM"] {
      refusal = refusal_of(respelling, is_reply)
      expect if vowel is "e" | "i" | "u" {
        says_what_to_do_with_w(refusal)
      } else {
        refusal is none
      }
    }

    for apart in ["{onset}{vowel}n-WUN", "{onset}{vowel}nw-UN"] {
      expect refusal_of(apart, is_reply) is none
    }
  }
}

test "the refusal of a w says what to do, even if the syllable has another fault" {
  respelling = each("KIWI", "STEWART", "FYEW", "an-drew", "AN-Drew")
  expect says_what_to_do_with_w(refusal_of(respelling, each(false, true)))
  expect refusal_of("\u{202e}ew", false) == refusal_of("\u{202e}", false)
}
