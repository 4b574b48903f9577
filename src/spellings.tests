import ./helpers { after, session_with }
import ./session { Session, lexicon_of, ruled_out_after }

const spelling_sample = """
  [adjective thing]
  thin THIN, close KLOHS
  [verb person > thing]
  run RUN / ran RAN, go GOH / went WENT, mourn MORN, rob RAHB, cry KRIGH, close KLOHZ
  write RIGHT / wrote ROHT, see SEE / saw SAW, seize SEEZ
  [noun thing]
  thing THING, king KING, morning MOR-ning, robin RAH-bin, moon MOON, moonlight MOON-light
  night NIGHT, knight NIGHT, rite RIGHT, sea SEE, seed SEED, eye IGH, harbor HAR-ber
  garden GAR-dun
  [plural thing]
  clothes KLOHZ
  """

fn spelling_session() -> Session { session_with(spelling_sample) }

// Returns what a line of this word rules out. If it's asked about, it's said like no other word.
fn ruled_out_by(spelling: Str, lessons: [Str] = []) -> Set<Text> {
  var session = spelling_session()
  _ = after(edit session, lessons)
  is_asked = after(edit session, [spelling]).contains("How does it sound?")
  ruled_out_after(edit session, [if is_asked { "ZOYB" } else { spelling }])
}

// ## Forms, compounds and families

table Relatives | one: Str    | other: Str {
  compounds     | "moonlight" | "sunlight"
  tenses        | "broke"     | "breaking"
  deep          | "moonlit"   | "sunlight"
  taught        | "moonish"   | "moons"
}

test "related words repeat each other" {
  lexicon = sample_lexicon(Map.of_pairs([("moonish", respelled("MOON-ish"))]))
  pair = each(Relatives.all)
  expect lexicon.readings(pair.one)[0].repeats(lexicon.readings(pair.other)[0])
}

// This is written from English, and not from the vocabulary. Each group has the forms of one word,
// or the compounds that share one part.
const forms_and_compounds = """
  be am is are was were been ain't | this these | that those | my mine | good better best
  bad worse worst | far farther further | many much more most | burn burned burnt | drink drank drunk
  learn learned learnt | spill spilled spilt | spoil spoiled spoilt | spell spelt | smell smelt
  lean leant | leap leapt | dream dreamt | kneel knelt | sink sank sunk sunken | wake woke awoke
  spring sprang sprung | ring rang rung | swell swelled swollen | melt melted molten | die dying
  go goes went gone goer | up ups upon upside upstairs uptown | if ifs | it its it'd itself
  on upon onto onward onstage | in into inside within income | to into onto | my myself
  no nobody nothing nowhere | other another | man woman fisherman watchman | airport passport
  post lamppost signpost postcard | light lit twilight | foot feet footstep
  """

test "a word rules out its forms and compounds, whether it's listed or has to be taught" {
  entries = vocabulary.built_in()
  usual = Lexicon(entries, Map())
  unknown =
    forms_and_compounds.words().filter(spelling => spelling != "|" and not usual.knows(spelling))
  with_all = Lexicon(entries, Map.of(unknown, spelling => ("{spelling}", respelled("ZOYB"))))
  var missed = List<Text>()
  for group in forms_and_compounds.replace("\n", "|").split('|') {
    for typed in group.words() {
      lexicon = if usual.knows(typed) { usual } else { with_all }
      own = lexicon.with_other_spellings(lexicon.readings(typed)[0])
      for other in group.words().filter(spelling => usual.knows(spelling)) {
        if not lexicon.readings(other)[0].repeats(own) { missed.push("{typed}/{other}") }
      }
    }
  }

  expect missed == []
}

// This is written from English too, and checks families.txt. The words in each group are made from
// one another, or from the same word.
const word_families = """
  act actor action | anger angry | apology apologize | art artist | bake baker bakery | beg beggar
  believe belief believer | betray betrayal | blood bleed bloody | breath breathe
  celebrate celebration | child childhood | coast coastal | command commandment commander
  confess confession | confuse confusion | danger dangerous | decide decision | defy defiant
  die dead death deadly | distant distance | explode explosion | fail failure | fame famous
  fool foolish | free freedom | god goddess | gold golden | harmony harmonize | hate hatred
  hot heat | hunger hungry | imagine imagination | judge judgment | king kingdom | laugh laughter
  live life alive lifetime | lose loss loser | marry marriage | music musical musician
  nature natural | neighbor neighborhood | nerve nervous | patient patience | please pleasure
  poet poem | proud pride | real reality | rhythm rhythmic | ripe ripen | sail sailor sailboat
  save savior safe | silent silence | sing song singer | strong strength | survive survivor
  tempt temptation | tide tidal | true truth | war warrior | warm warmth | winter wintry
  wise wisdom | wood wooden | young youth | choose choice | eternal eternity | food feed
  freeze frost | give gift | grief grieve | redeem redemption | romance romantic | shade shadow
  tell tale | tragedy tragic
  """

// Returns each way to write a word, whether or not the vocabulary makes that form of it.
fn written_forms(headword: Str, entries: [Entry]) -> List<Text> {
  var forms = List<Word>(), without_g = List<Text>()
  for entry in entries {
    word = entry.word
    if word.spelling != headword { continue }
    forms.append([word, word.with_s(), word.possessive(), word.with_ing()])
    forms.append(
      if entry.irregular_forms.is_empty() { [word.with_ed()] } else { entry.irregular_forms }
    )
    forms.append(rarer_forms(word, entry.role))
    without_g.push(word.with_ing().spelling.trim_suffix("g"))
  }

  expect not forms.is_empty()
  forms.map(form => form.spelling) + without_g + without_g.map(spelling => "{spelling}'")
}

// Returns the vocabulary with these words taught, unless it has them already.
fn lexicon_with(spellings: [Text], take taught: Taught = Map()) -> Lexicon {
  entries = vocabulary.built_in()
  before = Lexicon(entries, taught)
  for spelling in spellings {
    if not before.knows(spelling) { taught[spelling] = respelled("ZOYB") }
  }

  Lexicon(entries, taught)
}

fn Lexicon.in_line(self, spelling: Str) -> Word { @with_other_spellings(@readings(spelling)[0]) }

test "no form of a word can get a form of one that's made from it, however either is said" {
  entries = vocabulary.built_in()
  groups = word_families.replace("\n", "|").split('|').map(group => {
    group.words().list().flat_map(headword => written_forms(headword, entries))
  })

  var corrections: Taught = Map()
  if each(false, true) {
    // Each gets a sound of its own, so that no two are homophones.
    for at, headword in word_families.words().filter(spelling => spelling != "|") {
      vowels = [at / 19, at % 19].map(index => sounds.Vowel.all[index].spelling)
      corrections[headword] = respelled("ZOYB-z{vowels[0]}b-z{vowels[1]}b")
    }
  }

  lexicon = lexicon_with(groups.flat_map(group => group), corrections)
  var missed = List<Text>()
  for group in groups {
    in_answers = lexicon.terms.map(term => term.word).filter(word => group.has(word.spelling))
    for typed in group {
      own = lexicon.in_line(typed)
      for word in in_answers {
        if not word.repeats(own) { missed.push_unique("{typed}/{word.spelling}") }
      }
    }
  }

  expect missed == []
}

// A form such as "stronger" has its own entry, so the family has to name it.
test "each form of a word in families.txt is in that word's families" {
  entries = vocabulary.built_in()
  lexicon = Lexicon(entries, Map())
  var missed = List<Text>()
  for entry in entries.filter(entry => not entry.families.is_empty()) {
    for form in written_forms(entry.word.spelling, entries) {
      if not lexicon.knows(form) { continue }
      found = lexicon.in_line(form).families
      if not entry.families.all(family => found.has(family)) { missed.push_unique(form) }
    }
  }

  expect missed == []
}

test "a word that sounds like one of a family, or is said to be like it, rules the family out" {
  lexicon = Lexicon(
    vocabulary.built_in(),
    Map.of_pairs([
      ("judgement", respelled("JUJ-munt")),
      ("saviour", Description { ..respelled("AY-uh"), like: ["savior"] }),
    ]),
  )

  for (typed, relative) in [("judgement", "judges"), ("saviour", "saving")] {
    term = lexicon.terms.first_where(term => term.word.spelling == relative) else panic("no term")
    expect term.word.repeats(lexicon.in_line(typed))
  }
}

// The first word of each pair needn't be in the vocabulary.
const unrelated_words = """
  pastor/pasture single/song heather/hot attraction/actor stranger/angry notice/icicle forgive/gift
  tailor/tail diet/death livery/life heathen/hot
  """

test "a word that only looks like one of a family can still be answered with it" {
  pairs = unrelated_words.words().map(pair => pair.split('/').map(spelling => "{spelling}"))
  lexicon = lexicon_with(pairs.map(pair => pair[0]))
  var linked = List<Text>()
  for pair in pairs {
    term = lexicon.terms.first_where(term => term.word.spelling == pair[1]) else panic("{pair[1]}")
    if term.word.repeats(lexicon.in_line(pair[0])) { linked.push(pair.join("/")) }
  }

  expect linked == []
}

// ## A dropped g

test "a word without its g rules out just what it does with it, known or not" {
  entries = vocabulary.parse(spelling_sample, none)
  with_g = each(entries.map(entry => entry.word.with_ing().spelling))
  without_g = with_g.trim_suffix("g")
  typed = without_g + each("", "'", "'s")
  expect ruled_out_by(typed, ["/say {without_g} ZOYB", "/say {typed} ZOYB"]) == ruled_out_by(with_g)
}

test "a word in the vocabulary hasn't dropped a g, even once it's been taught" {
  expect ruled_out_by("thin", [each("", "/say thin THEEN")]) == Set.of(["thin"])
  expect ruled_out_by("kin") == Set.of(["king", "kings"])
}

test "a closing quotation mark doesn't turn \"sin\" into \"sing\"" {
  var session = session_with("[verb person]\nsin SIN, sing SING")
  expect ruled_out_after(edit session, ["'sin, sin'"]) == ruled_out_after(edit session, ["sin"])
  expect ruled_out_after(edit session, ["'sing, sin'"]).has("sin")
}

// ## Words that are taught with "like"

// Each has a respelling that sounds like no other word. Those with forms are in the vocabulary.
table Name | respelling: Str | forms: Str {
  harbor   | "HOY-ber"       | "harbor harbors"
  garden   | "GOY-dun"       | "garden gardens"
  rob      | "ROYB"          | "rob robs robbing robbed"
  zorb     | "ZOYB"          | ""
  blat     | "BLOYT"         | ""
}

type Step = like(Name, first: Name, second: Name?, is_reply: Bool) | respell(Name) | forget(Name)
type Steps = List<Step> where it.size <= 8

// Returns the forms of the word, of the words that it's like, of those that they're like, and so
// on.
fn forms_reached(name: Name, likes: Map<Name, List<Name>>) -> Set<Text> {
  var reached = Set.of([name]), forms = Set<Text>()
  for _ in Name.all {
    for one in reached.keys() { reached.extend(likes.get(one) else []) }
  }

  for one in reached {
    for form in one.forms.words() { forms.add(form) }
  }

  forms
}

test "a word rules out just its own forms and those of the words that it's like" (steps: Steps) {
  var session = spelling_session(), likes = Map<Name, List<Name>>()
  for step in steps {
    known = Name.all.filter(name => not name.forms.is_empty() or likes.has(name))
    match step {
      :like(name, first, second, is_reply) => {
        models: List<Name> = if second is some(other) { [first, other] } else { [first] }
        account = "like " + models.map(model => model.name).join(" ")
        _ = if is_reply and not known.has(name) {
          after(edit session, [name.name, account, "/new"])
        } else {
          after(edit session, ["/say {name.name} {account}"])
        }

        if models.all(model => known.has(model)) { likes[name] = models }
      }
      :respell(name) => {
        _ = after(edit session, ["/say {name.name} {name.respelling}"])
        likes[name] = []
      }
      :forget(name) => {
        _ = after(edit session, ["/forget {name.name}"])
        _ = likes.swap_remove(name)
      }
    }
  }

  _ = after(edit session, ["/forget"])
  for name in Name.all {
    if name.forms.is_empty() and not likes.has(name) { continue }
    expect ruled_out_after(edit session, [name.name]) == forms_reached(name, likes)
  }
}

test "a line has a taught word if it has one of its forms, but not if it only has its letters" {
  lessons = ["/say moon like harbor", "/say run like harbor", "/say zorbing like harbor"]
  for form in ["moons", "moon's", "moonin", "ran", "runnin", "runnin'", "zorbin", "zorbings"] {
    expect ruled_out_by(form, lessons).has_all(Set.of(["harbor", "harbors"]))
  }

  expect ruled_out_by("moonlight", lessons) == ruled_out_by("moonlight")
}

test "a named word rules out all that it would in a line" {
  named = each("ran", "moonlight", "harbors", "king's", "cryin'", "goin")
  lesson = "/say goin GOH-in"
  expect ruled_out_by("zorb", [lesson, "/say zorb like {named}"]) == ruled_out_by(named, [lesson])
}

// ## Homophones

fn unbroken(word: Word) -> Text { sounds.respell(word.syllables).replace("-", "") }

// Returns every form of each word that has a form with this sound.
fn forms_of_homophones(terms: [Term], sound: Str) -> Set<Text> {
  headwords =
    terms.filter(term => unbroken(term.word).equals_no_case_ascii(sound)).map(term => term.headword)
  Set.of(terms.filter(term => headwords.has(term.headword)).map(term => term.word.spelling))
}

test "a respelled word rules out each word that sounds like it, and their forms" {
  var session = spelling_session()
  terms = lexicon_of(session).terms
  word = each(terms.map(term => term.word))
  ruled_out = ruled_out_after(edit session, ["zorb", sounds.respell(word.syllables)])

  var expected = forms_of_homophones(terms, unbroken(word))

  // The words in each of these groups share a root, or are spelled as if they did.
  for group in ["moon moons moonlight moonlights", "see sees seeing saw seed seeds"] {
    related: Set<Text> = Set.of(group.words().map(spelling => "{spelling}"))
    if expected.has_any(related) { expected.add_all(related) }
  }

  expect ruled_out == expected
}

test "a listed word rules out the same, by the sound that it's heard with" {
  lexicon = lexicon_of(spelling_session())
  spelling = each(lexicon.terms.map(term => term.word.spelling))
  [word] = lexicon.readings(spelling) else panic("expected one reading")
  expect ruled_out_by(spelling).has_all(forms_of_homophones(lexicon.terms, unbroken(word)))
}

test "only the reading that the writer chose, or starred, has homophones" {
  listed =
    "[noun thing]\nwind WIND, wind WIGHND, two TOO\n[verb person]\nwhine WIGHN\n[heard]\nto tuh"
  var session = session_with(listed)
  expect ruled_out_after(edit session, ["wind", "2"]).has("whining")
  expect not ruled_out_after(edit session, ["wind", "1"]).has("whining")
  expect ruled_out_after(edit session, [each("*to whine", "to")]).has("twos")
  expect not ruled_out_after(edit session, ["to whine"]).has("twos")
}

test "the rules for other spellings reach homophones too" {
  expect ruled_out_by("mournin").has("mornings")
  expect ruled_out_by("nite", ["/say nite like night"]).has("knights")
  expect ruled_out_by("robin", ["/say robbin RAHB-in"]).has("robbed")

  // But what a homophone is like only affects the lines that have it.
  expect ruled_out_by("knight", ["/say night like cry"]) == ruled_out_by("knight")
}

test "a word whose consonants weren't given isn't known to be a homophone" {
  expect not ruled_out_by("zite", ["/say zite like night"]).has("eyes")
  expect ruled_out_by("eye", ["/say moonite like night", "/say king like night"])
    == ruled_out_by("eye")
  expect ruled_out_by("aye", ["/say aye IGH", "/say eye like night"]).has("eyes")
}

test "a homophone is found whichever letters its consonants are respelled with" {
  listed = "[noun thing]\ncolor KUL-er, misery MIZ-er-ee, box BAHKS"
  var session = session_with(listed)
  expect ruled_out_after(edit session, ["colour", "CUL-er"]).has("color")
  expect ruled_out_after(edit session, ["mizery", "MIZ-uh-ree"]).has("misery")
  _ = after(edit session, ["/say box BOX"])
  expect lexicon_of(session).readings("boxes")[0].syllables.size == 2
}

test "a listed word keeps its homophones when its own vowels are taught with \"like\"" {
  lessons = ["/say warning WOR-ning", "/say mourning like warning"]
  expect ruled_out_by("mourning", lessons).has("morning")
}

// ## Words outside the part

// Returns the spellings in answers that a word rules out, if the writer isn't asked about it.
fn Lexicon.ruled_out_by(self, spelling: Str) -> Set<Text> {
  own = @possible_words(spelling).map(word => @with_other_spellings(word))
  repeating = @terms.filter(term => own.any(word => term.word.repeats(word)))
  Set.of(repeating.map(term => term.word.spelling))
}

test "a word that isn't asked about stands for each of its readings, or else has no sound" {
  lexicon = sample_lexicon()
  expect lexicon.possible_words("wind").map(word => sounds.respell(word.syllables))
    == ["WIND", "WIGHND"]
  expect lexicon.possible_words("zorb") == [Word { spelling: "zorb", syllables: [] }]
}

test "an unknown word rules out what it would if it were taught with a sound like no other" {
  listed = """
    [noun thing]
    butterfly BUT-er-fligh, fly FLIGH, moon MOON, moonlight MOON-light, light LIGHT, ox AHKS
    [adjective thing]
    icy IGH-see, lonely LOHN-lee, hazier HAY-zee-er
    [verb person]
    run RUN / ran RAN
    """
  (spelling, expected) = each(
    ("butter", "butterflies butterfly"),
    ("lone", "lonely"),
    ("ice", "icy"),
    ("hazy", "hazier"),
    ("oxen", "ox oxes"),
    ("runnin", "ran run running runs"),
    ("moonbeam", "moon moonlight moonlights moons"),
    ("zorb", ""),
    ("é", ""),
  )

  entries = vocabulary.parse(listed, none)
  ruled_out = Lexicon(entries, Map()).ruled_out_by(spelling)
  expect ruled_out.keys().sorted().join(" ") == expected
  expect ruled_out
    == Lexicon(entries, Map.of_pairs([("{spelling}", respelled("ZOYB"))])).ruled_out_by(spelling)
}

test "an unknown word rules out its family, but not a word that it may sound like" {
  lexicon = Lexicon(vocabulary.built_in(), Map())
  expect not lexicon.knows("heated") and lexicon.ruled_out_by("heated").has("hot")
  expect not lexicon.ruled_out_by("nite").has("night")
}

test "outside the part, a word rules out what it does inside it" {
  lessons = ["/say nite NIGHT", "/say harbour like harbor", "/say zorb ZOYB"]
  spelling = each(
    "knight",
    "nite",
    "harbours",
    "harbour's",
    "ran",
    "runnin",
    "mournin",
    "cryin'",
    "moonlight",
    "kin",
    "thin",
    "*zorbs",
  )
  var session = spelling_session()
  line = each("{spelling} [zorb]", "[zorb] {spelling}")
  expect ruled_out_after(edit session, lessons + [line]) == ruled_out_by(spelling, lessons)
}

test "outside the part, a word counts in both of its readings, and a star still stresses it" {
  listed = """
    [noun thing]
    wind WIND, wind WIGHND, two TOO, oar OR
    [verb person]
    whine WIGHN, win WIN / won WUN / winned WIND
    [heard]
    to tuh
    """
  var session = session_with(listed)
  expect ruled_out_after(edit session, ["wind [oar]"]).has_all(Set.of(["winds", "whining", "won"]))
  expect ruled_out_after(edit session, ["wind [wind]", "1"]).has("whining")
  expect ruled_out_after(edit session, ["*to [oar]"]).has("twos")
  expect not ruled_out_after(edit session, ["to [oar]"]).has("twos")
}

// ## Going back to a line

test "going back to a line rules out what typing it now would" {
  line = each("harbour [nite] runnin", "[harbour] nite")
  lessons = ["/say nite NIGHT", "/say harbour like harbor"]
  var returning = spelling_session(), typing = spelling_session()
  _ = after(edit returning, ["/say nite ZOYB", "/say harbour ZOYB", line, "garden"])
  ruled_out = ruled_out_after(edit returning, lessons + ["/rhyme 1"])
  expect ruled_out == ruled_out_after(edit typing, lessons + [line])
  expect ruled_out.has_all(Set.of(["harbors", "knights"]))
}

test "a kept line rules out its answer, the writer's own words, and any that they make together" {
  listed = "[plural thing]\ncats KATS, scats SKATS, hats HATS, maps MAPS\n[heard]\nbat BAT"
  var session = session_with(listed)
  listing =
    session.respond("bat").first_where(line => line.contains(" cats ")) else panic("no cats")
  _ = after(edit session, ["/keep {listing.cut('.').0.trim()} s___ and hats"])
  expect ruled_out_after(edit session, ["/rhyme 2"]) == Set.of(["cats", "scats", "hats"])
}
