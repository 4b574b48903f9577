import ./helpers { after, full_session, offered_for, vowels_in, vowels_of }
import ./vocabulary

pub fn sample_lexicon() -> Lexicon {
  sample = "[heard]\ntable TAY-bul, for fer, you yoo, wind WIND, wind WIGHND, tonight tuh-NIGHT"
  Lexicon(vocabulary.parse(sample, none), Map())
}

fn Draft.said(self) -> Text { @heard.map(word => sounds.respell(word.syllables)).join(" ") }

// Returns none if there's a question.
pub fn sounds_heard(line: Str, lexicon: Lexicon, scope: Scope = :whole) -> List<Sound>? {
  var draft = Draft(line, lexicon, scope)
  if draft.listen(lexicon) is none { words.sounds_of(draft.heard) } else { none }
}

// ## Questions

test "hearing stops at an unknown word, and goes no further" {
  var draft = Draft("table zorb you", sample_lexicon())
  for _ in 0..2 { expect draft.listen(sample_lexicon()) == :unknown("zorb") }
  expect draft.said() == "TAY-bul"
}

test "an ampersand isn't passed over" {
  var draft = Draft("you & you", sample_lexicon())
  expect draft.listen(sample_lexicon()) == :unknown("&")
}

test "a word with two readings is asked about" {
  var draft = Draft("wind you", sample_lexicon())
  question = draft.listen(sample_lexicon()) else panic("expected a question")
  expect question.lines()
    == ["Which \"wind\" is that? Type 1 for WIND (as in sit), or 2 for WIGHND (as in night)."]
  draft.accept(Word("wind", "WIGHND"))
  expect draft.listen(sample_lexicon()) is none and draft.said() == "WIGHND yoo"
}

test "\"desert\" is asked about, since it may be the verb" {
  lexicon = Lexicon(vocabulary.built_in(), Map())
  var draft = Draft("don't desert me", lexicon)
  expect draft.listen(lexicon) is some(:ambiguous(_))
}

test "\"tearing\" is asked about, since it may be tears that I mean" {
  lexicon = Lexicon(vocabulary.built_in(), Map())
  var draft = Draft(each("I'm tearing up", "tearin' up"), lexicon)
  some(:ambiguous(readings)) = draft.listen(lexicon) else panic("expected a question")
  expect readings.map(word => sounds.respell(word.syllables)) == ["TEER-ing", "TAIR-ing"]
}

test "a word that ends a quotation is heard as itself, or that's offered as a reading" {
  entries = vocabulary.built_in()
  lexicon = Lexicon(entries, Map())
  var misheard = List<Text>()
  for entry in entries {
    spelling = entry.word.spelling
    last = Draft("'oh {spelling}'", lexicon).words[1]
    is_offered = lexicon.readings(spelling).all(own => {
      lexicon.readings(last.spelling).any(word => word.syllables == own.syllables)
    })

    if not is_offered { misheard.push_unique(spelling) }
  }

  expect misheard == []
}

// ## Stars

test "a star stresses a little word, and leaves others alone" {
  var draft = Draft("for *for you *you *tonight", sample_lexicon())
  expect draft.listen(sample_lexicon()) is none and draft.said() == "fer FOR yoo YOO tuh-NIGHT"
}

test "a star gives any word a stress, and only these another vowel" {
  var changed = Set<Text>()
  for entry in vocabulary.built_in() {
    (before, after) = (words.sounds_of([entry.word]), words.sounds_of([stressed(entry.word)]))
    expect after.any(sound => sound.is_stressed)
    if after.map(sound => sound.vowel) != before.map(sound => sound.vowel) {
      changed.add("{entry.word.spelling} {sounds.respell(stressed(entry.word).syllables)}")
    }
  }

  expect changed.keys().sorted().join(", ")
    == "a AY, an AN, and AND, can KAN, for FOR, her HER, than THAN, the THEE, to TOO, were WER"
}

test "only words that are sung with the vowel of \"cup\" keep their weak one under a star" {
  var kept = Set<Text>()
  for entry in vocabulary.built_in() {
    starred = stressed(entry.word)
    if starred != entry.word and starred.syllables[0].sound.vowel == :cup {
      kept.add(starred.spelling)
    }
  }

  expect kept.keys().sorted().join(" ") == "'cause 'em but does from just must of some us was ya"
}

test "a starred \"than\" has the vowel of \"cat\"" {
  var session = full_session()
  expect vowels_of(edit session, "*than") == "A" and vowels_of(edit session, "than") == "uh"
}

// ## A line's last word

test "\"for\" and its like are stressed at the end of a line, and the verse gains no star" {
  var session = full_session(), verse = List<Text>()
  for (line, vowels) in [
    ("worth fighting for", "ER IGH ih OR"),
    ("the best I can", "uh EH igh A"),
    ("the way we were", "uh AY ee ER"),
    ("what dreams are made of!", "UH EE ar AY UH"),
    ("plan A", "A AY"),
  ] {
    expect vowels_of(edit session, line) == vowels
    verse.push("    {line}")
  }

  expect session.respond("/verse") == verse
}

test "they stay weak before another word, and other little words stay weak at the end" {
  var session = full_session()
  expect vowels_of(edit session, "[waiting for] you") == "AY ih uh"
  expect vowels_of(edit session, "I can wait") == "igh uh AY"
  expect vowels_of(edit session, "save us") == "AY uh"
  expect vowels_of(edit session, "only you") == "OH ee oo"
}

test "a line's last word is stressed after /end, in brackets, and after /rhyme" {
  var session = full_session()
  _ = session.respond("/end 3")
  for input in ["what are you waiting for?", "I'm [waiting for]", "/rhyme 1", "/rhyme 2"] {
    response = after(edit session, [input])
    expect response.contains("\nRhyming: waiting for\n") and vowels_in(response) == "AY ih OR"
  }
}

test "just eight words are heard as if starred at the end of a line, and only there" {
  entries = vocabulary.built_in()
  lexicon = Lexicon(entries, Map())
  var changed = Set<Text>()
  for entry in entries {
    spelling = entry.word.spelling
    [reading] = lexicon.readings(spelling) else continue
    usual = words.sounds_of([reading])
    expect sounds_heard("{spelling}, oh", lexicon, :between(0, 1)) == usual
    at_end = sounds_heard("oh {spelling}", lexicon, :between(1, 2))
    for line in ["{spelling.upper_ascii()}?!", "'oh, {spelling}' ♪"] {
      if spelling.ends_with("in") { continue }  // It might have dropped a g.
      expect sounds_heard(line, lexicon, :ending(1)) == at_end
    }

    if at_end == usual { continue }
    expect at_end == sounds_heard("*{spelling} oh", lexicon, :between(0, 1))
    changed.add(spelling)
  }

  expect changed.keys().sorted() == ["a", "can", "for", "from", "of", "to", "was", "were"]
}

// ## Initials

test "initials are heard as letters, and unknown ones are asked about" {
  var session = full_session()
  expect after(edit session, ["down in L.A. tonight"]).starts_with("I don't know \"l\"")
  expect vowels_of(edit session, "EL") == "OW ih EH AY uh IGH"
  expect after(edit session, ["three a.m."]).starts_with("I don't know \"m\"")
  expect vowels_of(edit session, "EM") == "EE AY EH"
  expect after(edit session, ["F.B.I. man"]).starts_with("I don't know \"f\"")
  expect after(edit session, ["EF"]).contains("I don't know \"b\"")
  expect vowels_of(edit session, "BEE") == "EH EE IGH A"
  expect vowels_of(edit session, "/rhyme 2") == "EE AY EH"
  expect vowels_of(edit session, "three [a].m.") == "AY"
  expect session.respond("/verse")
    == ["    down in L.A. tonight", "    three a.m.", "    F.B.I. man", "    three a.m."]
}

test "an \"a\" that isn't an initial stays weak" {
  var session = full_session()
  expect vowels_of(edit session, "A paper lantern") == "uh AY uh A uh"
  expect vowels_of(edit session, "wait...a minute") == "AY uh IH uh"
}

test "initials may be quoted, but a space or an apostrophe parts them" {
  var session = full_session()
  _ = session.respond("/say L EL")
  for line in ["'L.A.' nights", "L. *A. nights"] {
    expect vowels_of(edit session, line) == "EH AY IGH"
  }

  expect vowels_of(edit session, "L. A. nights") == "EH uh IGH"
  expect vowels_of(edit session, "LA nights") == "AH IGH"
  expect after(edit session, ["L.A's"]).starts_with("I don't know \"a's\"")
}

// Words of a line, each with its vowel as it usually is, and as it is under a star.
table Token   | typed: Str | is_letter: Bool | weak: Str | strong: Str {
  a           | "a"        | true            | "uh"      | "AY"
  capital_a   | "A"        | true            | "uh"      | "AY"
  starred_a   | "*a"       | true            | "AY"      | "AY"
  i           | "I"        | true            | "igh"     | "IGH"
  accented    | "E\u{301}" | true            | "ay"      | "AY"
  digit       | "2"        | false           | "oo"      | "OO"
  sign        | "&"        | false           | "a"       | "A"
  word        | "it"       | false           | "ih"      | "IH"
  contraction | "I'm"      | false           | "igh"     | "IGH"
}

const gaps: List<Text> = [
  ".",
  ". ",
  " .",
  "..",
  "...",
  "…",
  " ",
  "-",
  ",",
  ".-",
  ".' ",
  ".❤\u{fe0f}",
]

test "a letter is heard as if starred just when one full stop joins it to another letter" {
  listed = "[heard]\na uh, i igh, é ay, 2 too, & and, it it, i'm ighm, oh OH"
  lexicon = Lexicon(vocabulary.parse(listed, none), Map())
  (first, second) = (each(gaps), each(".", " "))
  for one in Token.all {
    for two in Token.all {
      for three in Token.all {
        joins_first = first == "." and one.is_letter and two.is_letter
        joins_second = second == "." and two.is_letter and three.is_letter
        expected = [
          if joins_first { one.strong } else { one.weak },
          if joins_first or joins_second { two.strong } else { two.weak },
          if joins_second { three.strong } else { three.weak },
          "OH",
        ]

        bare = "{one.typed}{first}{two.typed}{second}{three.typed}"
        for line in ["{bare} oh", "'{bare}' oh", "({bare}.oh)"] {
          heard = sounds_heard(line, lexicon) else panic("a question about {line}")
          expect heard.map(sound => sound.text()).join(" ") == expected.join(" ")
        }
      }
    }
  }
}

// ## Emoji

test "an emoji that ends in U+FE0F is silent, and reaches the verse as it was typed" {
  var session = full_session()
  lines = ["paper lantern ❤\u{fe0f}", "paper ❤\u{fe0f}\u{200d}🔥 lantern"]
  for line in lines { expect vowels_of(edit session, line) == "AY uh A uh" }
  expect session.respond("/verse") == lines.map(line => "    {line}")
  expect vowels_of(edit session, "my ☀\u{fe0f} is gone") == "igh ih AW"
  expect after(edit session, ["❤\u{fe0f}"]) == "There are no words in that."
}

test "an emoji doesn't hide the word that it touches" {
  var session = full_session()
  offered = offered_for(edit session, ["/subject weather", "☀\u{fe0f}sun [run]", "/more", "/more"])
  expect not offered.is_empty() and not offered.has("sun")
}
