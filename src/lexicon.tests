const sample = """
  [noun weather]
  wind WIND +weather
  [noun light]
  moon MOON +night, moonlight MOON-light, sunlight SUN-light, sun SUN, light LIGHT
  [noun idea]
  number NUM-ber, route ROOT
  [mass feeling]
  trouble TRUB-ul
  [adjective body]
  numb NUM, moonlit MOON-lit
  [verb person > thing]
  wind WIGHND / wound WOWND, break BRAYK / broke BROHK / broken BROH-kun, light LIGHT / lit LIT
  """

fn sample_lexicon(taught: Taught = Map()) -> Lexicon {
  Lexicon(vocabulary.parse(sample, none), taught)
}

fn respelled(respelling: Str) -> Description { Description { syllables: sounds.parse(respelling) } }

fn Lexicon.said(self, spelling: Str) -> Text {
  @readings(spelling).map(word => sounds.respell(word.syllables)).join(" or ")
}

test "the forms of a listed word are known" {
  lexicon = sample_lexicon()
  expect lexicon.said("moons") == "MOONZ" and lexicon.said("moon's") == "MOONZ"
  expect lexicon.said("breaking") == "BRAYK-ing" and lexicon.said("breakin'") == "BRAYK-ing"
  expect lexicon.said("broken") == "BROH-kun" and lexicon.said("numbness") == "NUM-nus"
  expect lexicon.said("number") == "NUM-ber" and lexicon.said("troubles") == "TRUB-ulz"
}

test "a word that only looks like a form of a listed one is unknown" {
  expect sample_lexicon().readings(each("mooned", "breaked", "routine", "zorb's", "'s")).is_empty()
}

test "a spelling has one reading for each way to say it" {
  expect sample_lexicon().said("wind") == "WIND or WIGHND"
  expect sample_lexicon().said("light") == "LIGHT"
}

test "the writer's way to say a word replaces the built-in one, in answers and in its forms" {
  lexicon = sample_lexicon(Map.of_pairs([("route", respelled("ROWT"))]))
  expect lexicon.said("route") == "ROWT" and lexicon.said("routes") == "ROWTS"
  in_answers = lexicon.terms.filter(term => term.word.spelling == "route")
  expect in_answers.map(term => sounds.respell(term.word.syllables)) == ["ROWT"]
}

test "a word that's taught by its vowels alone isn't given endings by guesswork" {
  vowels = respelled("OW")
  lexicon = sample_lexicon(Map.of_pairs([("route", vowels), ("strauss", vowels)]))
  expect lexicon.said("routes") == "ROWTS"
  expect lexicon.knows("strauss") and not lexicon.knows("strauss's")
}

table Relatives | one: Str    | other: Str {
  compounds     | "moonlight" | "sunlight"
  tenses        | "broke"     | "breaking"
  deep          | "moonlit"   | "sunlight"
  taught        | "moonish"   | "moons"
}

test "related words repeat each other" {
  lexicon = sample_lexicon(Map.of_pairs([("moonish", respelled("MOON-ish"))]))
  pair = each(Relatives.all)
  expect lexicon.readings(pair.one)[0].repeats(lexicon.readings(pair.other)[0])
}

// A word that's listed twice with different vowels is usually a slip of the pen.
test "only these built-in words have more than one reading" {
  lexicon = Lexicon(vocabulary.built_in(), Map())
  ambiguous = lexicon.listings.keys().filter(spelling => lexicon.readings(spelling).size > 1)
  expect ambiguous.sorted().join(" ")
    == "bow bows desert deserts dove lead live lives read rebel rebels record records tear "
      + "tearing tears wind winds wound"
}

test "a spelling that English commonly says in two ways is never heard without a question" {
  spellings = """
    attribute bass bow bows buffet combine compound conduct conflict console content contest convert
    convict desert deserts dove entrance insult invalid lead live lives object permit present produce
    progress project protest read rebel rebels record records reject resume sow subject suspect tear
    tears wind winds wound
    """
  lexicon = Lexicon(vocabulary.built_in(), Map())
  expect spellings.words().filter(spelling => lexicon.readings(spelling).size == 1) == []
}

test "each form of a word with two readings is asked about, unless it has just one common sound" {
  one_sound = """
    bowed bowing bowin' deserted deserting desertin' doves leads leading leadin' lived living livin'
    reads reading readin' rebelled rebelling rebellin' recorded recording recordin' winding windin'
    wounds wounded
    """
  lexicon = Lexicon(vocabulary.built_in(), Map())
  var guessed = List<Text>()
  for spelling in lexicon.listings.keys() {
    readings = lexicon.readings(spelling)
    if readings.size == 1 { continue }
    for word in readings {
      forms = [word.with_s(), word.possessive(), word.with_ed(), word.with_ing()]
      for form in forms.flat_map(form => [form.spelling, form.spelling.replace("ing", "in'")]) {
        if lexicon.readings(form).size == 1 and not one_sound.words().has(form) {
          guessed.push_unique(form)
        }
      }
    }
  }

  expect guessed == []
}

test "a word's forms keep their spelling when its stress is taught" {
  entries = vocabulary.parse("[verb person > thing]\nopen OH-pun", none)
  lexicon = Lexicon(entries, Map.of_pairs([("open", respelled("oh-PEN"))]))
  expect lexicon.said("opened") == "oh-PEND" and not lexicon.knows("openned")
}

test "no way to say a word changes how a word in an answer is spelled" (
  first: sounds.Sound,
  rest: List<sounds.Sound>,
) {
  entries = vocabulary.parse(
    "[verb person > thing]\nopen OH-pun, rob RAHB, kiss KIS\n[noun thing]\nbox BAHKS, cat KAT",
    none,
  )

  var syllables = ([first] + rest).map(sound => sound.bare_syllable())
  syllables[syllables.size - 1].coda = each("", "t", "s")
  taught = Map.of(entries, entry => (entry.word.spelling, Description { syllables }))
  expect Lexicon(entries, taught).terms.map(term => term.word.spelling)
    == Lexicon(entries, Map()).terms.map(term => term.word.spelling)
}

test "choosing among a spelling's readings changes no answer's sound, and no other spelling's" {
  entries = vocabulary.built_in()
  usual = Lexicon(entries, Map())
  for spelling, listing in usual.listings {
    if listing.readings.size == 1 { continue }
    related = entries.filter(entry => listing.headwords.has(entry.word.spelling))
    before = Lexicon(related, Map())
    for reading in listing.readings {
      for syllables in [reading, reading.map(syllable => syllable.sound.bare_syllable())] {
        after = Lexicon(related, Map.of_pairs([(spelling, Description { syllables })]))
        expect words.sounds_of(after.readings(spelling)) == reading.map(syllable => syllable.sound)
        for other in before.listings.keys() {
          expect other == spelling or after.said(other) == before.said(other)
        }

        expect after.terms == before.terms
      }
    }
  }
}

test "teaching a word the vowels that it has leaves its sound as it was" {
  for entry in vocabulary.built_in() {
    syllables = entry.word.syllables.map(syllable => syllable.sound.bare_syllable())
    taught = Map.of_pairs([(entry.word.spelling, Description { syllables })])
    expect as_taught(entry.word, taught).sound_key() == entry.word.sound_key()
  }
}

// This is written from English, and not from the vocabulary. Each group has the forms of one word,
// or the compounds that share one part.
const families = """
  be am is are was were been ain't | this these | that those | my mine | good better best
  bad worse worst | far farther further | many much more most | burn burned burnt | drink drank drunk
  learn learned learnt | spill spilled spilt | spoil spoiled spoilt | spell spelt | smell smelt
  lean leant | leap leapt | dream dreamt | kneel knelt | sink sank sunk sunken | wake woke awoke
  spring sprang sprung | ring rang rung | swell swelled swollen | melt melted molten | die dying
  go goes went gone goer | up ups upon upside upstairs uptown | if ifs | it its it'd itself
  on upon onto onward onstage | in into inside within income | to into onto | my myself
  no nobody nothing nowhere | other another | man woman fisherman watchman | airport passport
  post lamppost signpost postcard | light lit twilight | foot feet footstep
  """

test "a word rules out all of its family, whether it's listed or has to be taught" {
  entries = vocabulary.built_in()
  usual = Lexicon(entries, Map())
  unknown = families.words().filter(spelling => spelling != "|" and not usual.knows(spelling))
  with_all = Lexicon(entries, Map.of(unknown, spelling => ("{spelling}", respelled("ZOYB"))))
  var missed = List<Text>()
  for family in families.replace("\n", "|").split('|') {
    for typed in family.words() {
      lexicon = if usual.knows(typed) { usual } else { with_all }
      own = lexicon.with_other_spellings(lexicon.readings(typed)[0])
      for other in family.words().filter(spelling => usual.knows(spelling)) {
        if not lexicon.readings(other)[0].repeats(own) { missed.push("{typed}/{other}") }
      }
    }
  }

  expect missed == []
}

// This is written from English too. The words in each group are made from one another, or from the
// same word.
const derived_words = """
  act actor action | anger angry | apology apologize | art artist | bake baker bakery | beg beggar
  believe belief believer | betray betrayal | blood bleed bloody | breath breathe
  celebrate celebration | child childhood | coast coastal | command commandment commander
  confess confession | confuse confusion | danger dangerous | decide decision | defy defiant
  die dead death deadly | distant distance | explode explosion | fail failure | fame famous
  fool foolish | free freedom | god goddess | gold golden | harmony harmonize | hate hatred
  hot heat | hunger hungry | imagine imagination | judge judgment | king kingdom | laugh laughter
  live life alive lifetime | lose loss loser | marry marriage | music musical musician
  nature natural | neighbor neighborhood | nerve nervous | patient patience | please pleasure
  poet poem | proud pride | real reality | rhythm rhythmic | ripe ripen | sail sailor sailboat
  save savior safe | silent silence | sing song singer | strong strength | survive survivor
  tempt temptation | tide tidal | true truth | war warrior | warm warmth | winter wintry
  wise wisdom | wood wooden | young youth | choose choice | eternal eternity | food feed
  freeze frost | give gift | grief grieve | redeem redemption | romance romantic | shade shadow
  tell tale | tragedy tragic
  """

// Returns each way to write a word, whether or not the vocabulary makes that form of it.
fn written_forms(headword: Str, entries: [Entry]) -> List<Text> {
  var forms = List<Word>(), without_g = List<Text>()
  for entry in entries {
    word = entry.word
    if word.spelling != headword { continue }
    forms.append([word, word.with_s(), word.possessive(), word.with_ing()])
    forms.append(
      if entry.irregular_forms.is_empty() { [word.with_ed()] } else { entry.irregular_forms }
    )
    forms.append(rarer_forms(word, entry.role))
    without_g.push(word.with_ing().spelling.trim_suffix("g"))
  }

  expect not forms.is_empty()
  forms.map(form => form.spelling) + without_g + without_g.map(spelling => "{spelling}'")
}

// Returns the vocabulary with these words taught, unless it has them already.
fn lexicon_with(spellings: [Text], take taught: Taught = Map()) -> Lexicon {
  entries = vocabulary.built_in()
  before = Lexicon(entries, taught)
  for spelling in spellings {
    if not before.knows(spelling) { taught[spelling] = respelled("ZOYB") }
  }

  Lexicon(entries, taught)
}

fn Lexicon.in_line(self, spelling: Str) -> Word { @with_other_spellings(@readings(spelling)[0]) }

test "no form of a word can get a form of one that's made from it, however either is said" {
  entries = vocabulary.built_in()
  groups = derived_words.replace("\n", "|").split('|').map(group => {
    group.words().list().flat_map(headword => written_forms(headword, entries))
  })

  var corrections: Taught = Map()
  if each(false, true) {
    // Each gets a sound of its own, so that no two are homophones.
    for at, headword in derived_words.words().filter(spelling => spelling != "|") {
      vowels = [at / 19, at % 19].map(index => sounds.Vowel.all[index].spelling)
      corrections[headword] = respelled("ZOYB-z{vowels[0]}b-z{vowels[1]}b")
    }
  }

  lexicon = lexicon_with(groups.flat_map(group => group), corrections)
  var missed = List<Text>()
  for group in groups {
    in_answers = lexicon.terms.map(term => term.word).filter(word => group.has(word.spelling))
    for typed in group {
      own = lexicon.in_line(typed)
      for word in in_answers {
        if not word.repeats(own) { missed.push_unique("{typed}/{word.spelling}") }
      }
    }
  }

  expect missed == []
}

// A form such as "stronger" has its own entry, so the family has to name it.
test "each form of a word in families.txt is in that word's families" {
  entries = vocabulary.built_in()
  lexicon = Lexicon(entries, Map())
  var missed = List<Text>()
  for entry in entries.filter(entry => not entry.families.is_empty()) {
    for form in written_forms(entry.word.spelling, entries) {
      if not lexicon.knows(form) { continue }
      found = lexicon.in_line(form).families
      if not entry.families.all(family => found.has(family)) { missed.push_unique(form) }
    }
  }

  expect missed == []
}

test "a word that sounds like one of a family, or is said to be like it, rules the family out" {
  lexicon = Lexicon(
    vocabulary.built_in(),
    Map.of_pairs([
      ("judgement", respelled("JUJ-munt")),
      ("saviour", Description { ..respelled("AY-uh"), like: ["savior"] }),
    ]),
  )

  for (typed, relative) in [("judgement", "judges"), ("saviour", "saving")] {
    term = lexicon.terms.first_where(term => term.word.spelling == relative) else panic("no term")
    expect term.word.repeats(lexicon.in_line(typed))
  }
}

// The first word of each pair needn't be in the vocabulary.
const unrelated_words = """
  pastor/pasture single/song heather/hot attraction/actor stranger/angry notice/icicle forgive/gift
  tailor/tail diet/death livery/life heathen/hot
  """

test "a word that only looks like one of a family can still be answered with it" {
  pairs = unrelated_words.words().map(pair => pair.split('/').map(spelling => "{spelling}"))
  lexicon = lexicon_with(pairs.map(pair => pair[0]))
  var linked = List<Text>()
  for pair in pairs {
    term = lexicon.terms.first_where(term => term.word.spelling == pair[1]) else panic("{pair[1]}")
    if term.word.repeats(lexicon.in_line(pair[0])) { linked.push(pair.join("/")) }
  }

  expect linked == []
}

test "each form of a word has its subjects, however it's written and whether or not it's taught" {
  listed =
    "[verb person]\nsail SAYL +sea\n[adjective place]\ndeep DEEP +sea\n[mass water]\nfoam FOHM +sea"
  entries = vocabulary.parse(listed, none)
  form = each(Lexicon(entries, Map()).listings.keys())
  spelling = form.replace("ing", each("ing", "in'", "in")) + each("", "'s")
  if spelling.contains("''") { return }
  lexicon = Lexicon(entries, Map.of_pairs([(each(spelling, "zorb"), respelled("ZOY-bin"))]))
  expect lexicon.readings(spelling).all(word => lexicon.subjects_of(word.spelling) == [:sea])
}

test "a word of one syllable doesn't get a subject by a dropped g" {
  entries = vocabulary.parse("[noun person]\nking KING +battle", none)
  lexicon = Lexicon(entries, Map.of_pairs([("kin", respelled("KIN"))]))
  expect lexicon.subjects_of("kin") == []
}

// Returns the spellings in answers that a word rules out, if the writer isn't asked about it.
fn Lexicon.ruled_out_by(self, spelling: Str) -> Set<Text> {
  own = @possible_words(spelling).map(word => @with_other_spellings(word))
  repeating = @terms.filter(term => own.any(word => term.word.repeats(word)))
  Set.of(repeating.map(term => term.word.spelling))
}

test "a word that isn't asked about stands for each of its readings, or else has no sound" {
  lexicon = sample_lexicon()
  expect lexicon.possible_words("wind").map(word => sounds.respell(word.syllables))
    == ["WIND", "WIGHND"]
  expect lexicon.possible_words("zorb") == [Word { spelling: "zorb", syllables: [] }]
}

test "an unknown word rules out what it would if it were taught with a sound like no other" {
  listed = """
    [noun thing]
    butterfly BUT-er-fligh, fly FLIGH, moon MOON, moonlight MOON-light, light LIGHT, ox AHKS
    [adjective thing]
    icy IGH-see, lonely LOHN-lee, hazier HAY-zee-er
    [verb person]
    run RUN / ran RAN
    """
  (spelling, expected) = each(
    ("butter", "butterflies butterfly"),
    ("lone", "lonely"),
    ("ice", "icy"),
    ("hazy", "hazier"),
    ("oxen", "ox oxes"),
    ("runnin", "ran run running runs"),
    ("moonbeam", "moon moonlight moonlights moons"),
    ("zorb", ""),
    ("é", ""),
  )

  entries = vocabulary.parse(listed, none)
  ruled_out = Lexicon(entries, Map()).ruled_out_by(spelling)
  expect ruled_out.keys().sorted().join(" ") == expected
  expect ruled_out
    == Lexicon(entries, Map.of_pairs([("{spelling}", respelled("ZOYB"))])).ruled_out_by(spelling)
}

test "an unknown word rules out its family, but not a word that it may sound like" {
  lexicon = Lexicon(vocabulary.built_in(), Map())
  expect not lexicon.knows("heated") and lexicon.ruled_out_by("heated").has("hot")
  expect not lexicon.ruled_out_by("nite").has("night")
}

// A kept line finds its answer's words again by their places.
test "no lesson moves a term, or changes its spelling" {
  entries = vocabulary.built_in()
  description = Description { syllables: sounds.parse(each("WIGHND", "zuh-ZOYB")) }
  usual = Lexicon(entries, Map()).terms
  taught = Lexicon(entries, Map.of(usual, term => (term.word.spelling, description))).terms
  expect taught.map(term => (term.word.spelling, term.headword, term.role))
    == usual.map(term => (term.word.spelling, term.headword, term.role))
}
