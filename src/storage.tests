import ./helpers { vowel_spellings }

test "a notebook reads back as it was written" (
  leanings: Map<Slip, Leaning>,
  spelling: Text,
  like: List<Text>,
) {
  var book = Notebook { taste: Taste { leanings } }
  syllables = sounds.parse(each("ZOR-ber", "AY-uh", "SKWEER-ing"))
  book.learn(:say(spelling, Description { syllables, like }))
  expect decode(encode(book)) == book
}

test "a notebook that has no list of what words are like opens with all its words and taste" {
  book = decode(`{"words":{"harbour":"AR-uh"},"leanings":[["stress",2]]}`)
  expect book.taught
    == Map.of_pairs([("harbour", Description { syllables: sounds.parse("AR-uh") })])
  expect book.taste.leanings.get(:stress) == 2
}

test "a damaged notebook is refused" {
  damaged = each("", "[]", `{"words":{"a":"x"}}`, `{"leanings":[["stress",9]]}`, `{"other":1}`)
  expect decode(damaged) fails Damaged { .. }
  expect decode(`{"like":{"a":["b"]}}`) fails Damaged { .. }
}

// Generated syllables would seldom be ones that a respelling can give, so they're built from parts.
table Consonants | onset: Str | coda: Str {
  bare           | ""         | ""
  open           | "y"        | ""
  closed         | ""         | "t"
  clusters       | "skw"      | "ngkths"
  with_h         | "sh"       | "zh"
}

data Spoken { sound: sounds.Sound, consonants: Consonants }

fn Spoken.respelling(self) -> Text {
  letters = "{@consonants.onset}{@sound.vowel.spelling}{@consonants.coda}"
  if @sound.is_stressed { letters.upper_ascii() } else { letters }
}

data Listed { first: Spoken, rest: List<Spoken>, like: List<Text> }

test "a notebook of any words, with any sounds, reads back whole" (
  listed: Map<Text, Listed>,
  leanings: Map<Slip, Leaning>,
) {
  var book = Notebook { taste: Taste { leanings } }
  for spelling, word in listed {
    respelling = ([word.first] + word.rest).map(spoken => spoken.respelling()).join("-")
    book.taught[spelling] = Description { syllables: sounds.parse(respelling), like: word.like }
  }

  expect decode(encode(book)) == book
}

test "each way to spell a vowel reads back, with or without a stress" {
  vowel = each(vowel_spellings())
  syllables = sounds.parse("Z{vowel.upper_ascii()}B-z{vowel}b")

  // A word that's like this one has just its vowels.
  bare = syllables.map(syllable => syllable.sound.bare_syllable())
  var book = Notebook {}
  book.taught["zorb"] = Description { syllables }
  book.taught["blat"] = Description { syllables: bare, like: ["zorb"] }
  expect decode(encode(book)) == book
}
