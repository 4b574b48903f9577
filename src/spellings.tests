// ## Forms, compounds and families

table Relatives | one: Str    | other: Str {
  compounds     | "moonlight" | "sunlight"
  tenses        | "broke"     | "breaking"
  deep          | "moonlit"   | "sunlight"
  taught        | "moonish"   | "moons"
}

test "related words repeat each other" {
  lexicon = sample_lexicon(Map.of_pairs([("moonish", respelled("MOON-ish"))]))
  pair = each(Relatives.all)
  expect lexicon.readings(pair.one)[0].repeats(lexicon.readings(pair.other)[0])
}

// This is written from English, and not from the vocabulary. Each group has the forms of one word,
// or the compounds that share one part.
const families = """
  be am is are was were been ain't | this these | that those | my mine | good better best
  bad worse worst | far farther further | many much more most | burn burned burnt | drink drank drunk
  learn learned learnt | spill spilled spilt | spoil spoiled spoilt | spell spelt | smell smelt
  lean leant | leap leapt | dream dreamt | kneel knelt | sink sank sunk sunken | wake woke awoke
  spring sprang sprung | ring rang rung | swell swelled swollen | melt melted molten | die dying
  go goes went gone goer | up ups upon upside upstairs uptown | if ifs | it its it'd itself
  on upon onto onward onstage | in into inside within income | to into onto | my myself
  no nobody nothing nowhere | other another | man woman fisherman watchman | airport passport
  post lamppost signpost postcard | light lit twilight | foot feet footstep
  """

test "a word rules out all of its family, whether it's listed or has to be taught" {
  entries = vocabulary.built_in()
  usual = Lexicon(entries, Map())
  unknown = families.words().filter(spelling => spelling != "|" and not usual.knows(spelling))
  with_all = Lexicon(entries, Map.of(unknown, spelling => ("{spelling}", respelled("ZOYB"))))
  var missed = List<Text>()
  for family in families.replace("\n", "|").split('|') {
    for typed in family.words() {
      lexicon = if usual.knows(typed) { usual } else { with_all }
      own = lexicon.with_other_spellings(lexicon.readings(typed)[0])
      for other in family.words().filter(spelling => usual.knows(spelling)) {
        if not lexicon.readings(other)[0].repeats(own) { missed.push("{typed}/{other}") }
      }
    }
  }

  expect missed == []
}

// This is written from English too. The words in each group are made from one another, or from the
// same word.
const derived_words = """
  act actor action | anger angry | apology apologize | art artist | bake baker bakery | beg beggar
  believe belief believer | betray betrayal | blood bleed bloody | breath breathe
  celebrate celebration | child childhood | coast coastal | command commandment commander
  confess confession | confuse confusion | danger dangerous | decide decision | defy defiant
  die dead death deadly | distant distance | explode explosion | fail failure | fame famous
  fool foolish | free freedom | god goddess | gold golden | harmony harmonize | hate hatred
  hot heat | hunger hungry | imagine imagination | judge judgment | king kingdom | laugh laughter
  live life alive lifetime | lose loss loser | marry marriage | music musical musician
  nature natural | neighbor neighborhood | nerve nervous | patient patience | please pleasure
  poet poem | proud pride | real reality | rhythm rhythmic | ripe ripen | sail sailor sailboat
  save savior safe | silent silence | sing song singer | strong strength | survive survivor
  tempt temptation | tide tidal | true truth | war warrior | warm warmth | winter wintry
  wise wisdom | wood wooden | young youth | choose choice | eternal eternity | food feed
  freeze frost | give gift | grief grieve | redeem redemption | romance romantic | shade shadow
  tell tale | tragedy tragic
  """

// Returns each way to write a word, whether or not the vocabulary makes that form of it.
fn written_forms(headword: Str, entries: [Entry]) -> List<Text> {
  var forms = List<Word>(), without_g = List<Text>()
  for entry in entries {
    word = entry.word
    if word.spelling != headword { continue }
    forms.append([word, word.with_s(), word.possessive(), word.with_ing()])
    forms.append(
      if entry.irregular_forms.is_empty() { [word.with_ed()] } else { entry.irregular_forms }
    )
    forms.append(rarer_forms(word, entry.role))
    without_g.push(word.with_ing().spelling.trim_suffix("g"))
  }

  expect not forms.is_empty()
  forms.map(form => form.spelling) + without_g + without_g.map(spelling => "{spelling}'")
}

// Returns the vocabulary with these words taught, unless it has them already.
fn lexicon_with(spellings: [Text], take taught: Taught = Map()) -> Lexicon {
  entries = vocabulary.built_in()
  before = Lexicon(entries, taught)
  for spelling in spellings {
    if not before.knows(spelling) { taught[spelling] = respelled("ZOYB") }
  }

  Lexicon(entries, taught)
}

fn Lexicon.in_line(self, spelling: Str) -> Word { @with_other_spellings(@readings(spelling)[0]) }

test "no form of a word can get a form of one that's made from it, however either is said" {
  entries = vocabulary.built_in()
  groups = derived_words.replace("\n", "|").split('|').map(group => {
    group.words().list().flat_map(headword => written_forms(headword, entries))
  })

  var corrections: Taught = Map()
  if each(false, true) {
    // Each gets a sound of its own, so that no two are homophones.
    for at, headword in derived_words.words().filter(spelling => spelling != "|") {
      vowels = [at / 19, at % 19].map(index => sounds.Vowel.all[index].spelling)
      corrections[headword] = respelled("ZOYB-z{vowels[0]}b-z{vowels[1]}b")
    }
  }

  lexicon = lexicon_with(groups.flat_map(group => group), corrections)
  var missed = List<Text>()
  for group in groups {
    in_answers = lexicon.terms.map(term => term.word).filter(word => group.has(word.spelling))
    for typed in group {
      own = lexicon.in_line(typed)
      for word in in_answers {
        if not word.repeats(own) { missed.push_unique("{typed}/{word.spelling}") }
      }
    }
  }

  expect missed == []
}

// A form such as "stronger" has its own entry, so the family has to name it.
test "each form of a word in families.txt is in that word's families" {
  entries = vocabulary.built_in()
  lexicon = Lexicon(entries, Map())
  var missed = List<Text>()
  for entry in entries.filter(entry => not entry.families.is_empty()) {
    for form in written_forms(entry.word.spelling, entries) {
      if not lexicon.knows(form) { continue }
      found = lexicon.in_line(form).families
      if not entry.families.all(family => found.has(family)) { missed.push_unique(form) }
    }
  }

  expect missed == []
}

test "a word that sounds like one of a family, or is said to be like it, rules the family out" {
  lexicon = Lexicon(
    vocabulary.built_in(),
    Map.of_pairs([
      ("judgement", respelled("JUJ-munt")),
      ("saviour", Description { ..respelled("AY-uh"), like: ["savior"] }),
    ]),
  )

  for (typed, relative) in [("judgement", "judges"), ("saviour", "saving")] {
    term = lexicon.terms.first_where(term => term.word.spelling == relative) else panic("no term")
    expect term.word.repeats(lexicon.in_line(typed))
  }
}

// The first word of each pair needn't be in the vocabulary.
const unrelated_words = """
  pastor/pasture single/song heather/hot attraction/actor stranger/angry notice/icicle forgive/gift
  tailor/tail diet/death livery/life heathen/hot
  """

test "a word that only looks like one of a family can still be answered with it" {
  pairs = unrelated_words.words().map(pair => pair.split('/').map(spelling => "{spelling}"))
  lexicon = lexicon_with(pairs.map(pair => pair[0]))
  var linked = List<Text>()
  for pair in pairs {
    term = lexicon.terms.first_where(term => term.word.spelling == pair[1]) else panic("{pair[1]}")
    if term.word.repeats(lexicon.in_line(pair[0])) { linked.push(pair.join("/")) }
  }

  expect linked == []
}

// ## Words that aren't asked about

// Returns the spellings in answers that a word rules out, if the writer isn't asked about it.
fn Lexicon.ruled_out_by(self, spelling: Str) -> Set<Text> {
  own = @possible_words(spelling).map(word => @with_other_spellings(word))
  repeating = @terms.filter(term => own.any(word => term.word.repeats(word)))
  Set.of(repeating.map(term => term.word.spelling))
}

test "a word that isn't asked about stands for each of its readings, or else has no sound" {
  lexicon = sample_lexicon()
  expect lexicon.possible_words("wind").map(word => sounds.respell(word.syllables))
    == ["WIND", "WIGHND"]
  expect lexicon.possible_words("zorb") == [Word { spelling: "zorb", syllables: [] }]
}

test "an unknown word rules out what it would if it were taught with a sound like no other" {
  listed = """
    [noun thing]
    butterfly BUT-er-fligh, fly FLIGH, moon MOON, moonlight MOON-light, light LIGHT, ox AHKS
    [adjective thing]
    icy IGH-see, lonely LOHN-lee, hazier HAY-zee-er
    [verb person]
    run RUN / ran RAN
    """
  (spelling, expected) = each(
    ("butter", "butterflies butterfly"),
    ("lone", "lonely"),
    ("ice", "icy"),
    ("hazy", "hazier"),
    ("oxen", "ox oxes"),
    ("runnin", "ran run running runs"),
    ("moonbeam", "moon moonlight moonlights moons"),
    ("zorb", ""),
    ("é", ""),
  )

  entries = vocabulary.parse(listed, none)
  ruled_out = Lexicon(entries, Map()).ruled_out_by(spelling)
  expect ruled_out.keys().sorted().join(" ") == expected
  expect ruled_out
    == Lexicon(entries, Map.of_pairs([("{spelling}", respelled("ZOYB"))])).ruled_out_by(spelling)
}

test "an unknown word rules out its family, but not a word that it may sound like" {
  lexicon = Lexicon(vocabulary.built_in(), Map())
  expect not lexicon.knows("heated") and lexicon.ruled_out_by("heated").has("hot")
  expect not lexicon.ruled_out_by("nite").has("night")
}
