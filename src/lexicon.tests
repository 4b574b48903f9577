const sample = """
  [noun weather]
  wind WIND +weather
  [noun light]
  moon MOON +night, moonlight MOON-light, sunlight SUN-light, sun SUN, light LIGHT
  [noun idea]
  number NUM-ber, route ROOT
  [mass feeling]
  trouble TRUB-ul
  [adjective body]
  numb NUM, moonlit MOON-lit
  [verb person > thing]
  wind WIGHND / wound WOWND, break BRAYK / broke BROHK / broken BROH-kun, light LIGHT / lit LIT
  """

fn sample_lexicon(taught: Taught = Map()) -> Lexicon {
  Lexicon(vocabulary.parse(sample, none), taught)
}

fn respelled(respelling: Str) -> Description { Description { syllables: sounds.parse(respelling) } }

fn Lexicon.said(self, spelling: Str) -> Text {
  @readings(spelling).map(word => sounds.respell(word.syllables)).join(" or ")
}

test "the forms of a listed word are known" {
  lexicon = sample_lexicon()
  expect lexicon.said("moons") == "MOONZ" and lexicon.said("moon's") == "MOONZ"
  expect lexicon.said("breaking") == "BRAYK-ing" and lexicon.said("breakin'") == "BRAYK-ing"
  expect lexicon.said("broken") == "BROH-kun" and lexicon.said("numbness") == "NUM-nus"
  expect lexicon.said("number") == "NUM-ber" and lexicon.said("troubles") == "TRUB-ulz"
}

test "a word that only looks like a form of a listed one is unknown" {
  expect sample_lexicon().readings(each("mooned", "breaked", "routine", "zorb's", "'s")).is_empty()
}

test "a spelling has one reading for each way to say it" {
  expect sample_lexicon().said("wind") == "WIND or WIGHND"
  expect sample_lexicon().said("light") == "LIGHT"
}

test "the writer's way to say a word replaces the built-in one, in answers and in its forms" {
  lexicon = sample_lexicon(Map.of_pairs([("route", respelled("ROWT"))]))
  expect lexicon.said("route") == "ROWT" and lexicon.said("routes") == "ROWTS"
  in_answers = lexicon.terms.filter(term => term.word.spelling == "route")
  expect in_answers.map(term => sounds.respell(term.word.syllables)) == ["ROWT"]
}

test "a word that's taught by its vowels alone isn't given endings by guesswork" {
  vowels = respelled("OW")
  lexicon = sample_lexicon(Map.of_pairs([("route", vowels), ("strauss", vowels)]))
  expect lexicon.said("routes") == "ROWTS"
  expect lexicon.knows("strauss") and not lexicon.knows("strauss's")
}

// A word that's listed twice with different vowels is usually a slip of the pen.
test "only these built-in words have more than one reading" {
  lexicon = Lexicon(vocabulary.built_in(), Map())
  ambiguous = lexicon.listings.keys().filter(spelling => lexicon.readings(spelling).size > 1)
  expect ambiguous.sorted().join(" ")
    == "bow bows desert deserts dove lead live lives read rebel rebels record records tear "
      + "tearing tears wind winds wound"
}

test "a spelling that English commonly says in two ways is never heard without a question" {
  spellings = """
    attribute bass bow bows buffet combine compound conduct conflict console content contest convert
    convict desert deserts dove entrance insult invalid lead live lives object permit present produce
    progress project protest read rebel rebels record records reject resume sow subject suspect tear
    tears wind winds wound
    """
  lexicon = Lexicon(vocabulary.built_in(), Map())
  expect spellings.words().filter(spelling => lexicon.readings(spelling).size == 1) == []
}

test "each form of a word with two readings is asked about, unless it has just one common sound" {
  one_sound = """
    bowed bowing bowin' deserted deserting desertin' doves leads leading leadin' lived living livin'
    reads reading readin' rebelled rebelling rebellin' recorded recording recordin' winding windin'
    wounds wounded
    """
  lexicon = Lexicon(vocabulary.built_in(), Map())
  var guessed = List<Text>()
  for spelling in lexicon.listings.keys() {
    readings = lexicon.readings(spelling)
    if readings.size == 1 { continue }
    for word in readings {
      forms = [word.with_s(), word.possessive(), word.with_ed(), word.with_ing()]
      for form in forms.flat_map(form => [form.spelling, form.spelling.replace("ing", "in'")]) {
        if lexicon.readings(form).size == 1 and not one_sound.words().has(form) {
          guessed.push_unique(form)
        }
      }
    }
  }

  expect guessed == []
}

test "a word's forms keep their spelling when its stress is taught" {
  entries = vocabulary.parse("[verb person > thing]\nopen OH-pun", none)
  lexicon = Lexicon(entries, Map.of_pairs([("open", respelled("oh-PEN"))]))
  expect lexicon.said("opened") == "oh-PEND" and not lexicon.knows("openned")
}

test "no way to say a word changes how a word in an answer is spelled" (
  first: sounds.Sound,
  rest: List<sounds.Sound>,
) {
  entries = vocabulary.parse(
    "[verb person > thing]\nopen OH-pun, rob RAHB, kiss KIS\n[noun thing]\nbox BAHKS, cat KAT",
    none,
  )

  var syllables = ([first] + rest).map(sound => sound.bare_syllable())
  syllables[syllables.size - 1].coda = each("", "t", "s")
  taught = Map.of(entries, entry => (entry.word.spelling, Description { syllables }))
  expect Lexicon(entries, taught).terms.map(term => term.word.spelling)
    == Lexicon(entries, Map()).terms.map(term => term.word.spelling)
}

test "choosing among a spelling's readings changes no answer's sound, and no other spelling's" {
  entries = vocabulary.built_in()
  usual = Lexicon(entries, Map())
  for spelling, listing in usual.listings {
    if listing.readings.size == 1 { continue }
    related = entries.filter(entry => listing.headwords.has(entry.word.spelling))
    before = Lexicon(related, Map())
    for reading in listing.readings {
      for syllables in [reading, reading.map(syllable => syllable.sound.bare_syllable())] {
        after = Lexicon(related, Map.of_pairs([(spelling, Description { syllables })]))
        expect words.sounds_of(after.readings(spelling)) == reading.map(syllable => syllable.sound)
        for other in before.listings.keys() {
          expect other == spelling or after.said(other) == before.said(other)
        }

        expect after.terms == before.terms
      }
    }
  }
}

test "teaching a word the vowels that it has leaves its sound as it was" {
  for entry in vocabulary.built_in() {
    syllables = entry.word.syllables.map(syllable => syllable.sound.bare_syllable())
    taught = Map.of_pairs([(entry.word.spelling, Description { syllables })])
    expect as_taught(entry.word, taught).sound_key() == entry.word.sound_key()
  }
}

test "each form of a word has its subjects, however it's written and whether or not it's taught" {
  listed =
    "[verb person]\nsail SAYL +sea\n[adjective place]\ndeep DEEP +sea\n[mass water]\nfoam FOHM +sea"
  entries = vocabulary.parse(listed, none)
  form = each(Lexicon(entries, Map()).listings.keys())
  spelling = form.replace("ing", each("ing", "in'", "in")) + each("", "'s")
  if spelling.contains("''") { return }
  lexicon = Lexicon(entries, Map.of_pairs([(each(spelling, "zorb"), respelled("ZOY-bin"))]))
  expect lexicon.readings(spelling).all(word => lexicon.subjects_of(word.spelling) == [:sea])
}

test "a word of one syllable doesn't get a subject by a dropped g" {
  entries = vocabulary.parse("[noun person]\nking KING +battle", none)
  lexicon = Lexicon(entries, Map.of_pairs([("kin", respelled("KIN"))]))
  expect lexicon.subjects_of("kin") == []
}

// A kept line finds its answer's words again by their places.
test "no lesson moves a term, or changes its spelling" {
  entries = vocabulary.built_in()
  description = Description { syllables: sounds.parse(each("WIGHND", "zuh-ZOYB")) }
  usual = Lexicon(entries, Map()).terms
  taught = Lexicon(entries, Map.of(usual, term => (term.word.spelling, description))).terms
  expect taught.map(term => (term.word.spelling, term.headword, term.role))
    == usual.map(term => (term.word.spelling, term.headword, term.role))
}
