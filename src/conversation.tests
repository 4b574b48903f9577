// Holds generated conversations, and judges all that's printed by a plain model of the rules. The
// model only reads printed text, and uses none of the program's code for sounds or verdicts.
import ./notebook { Notebook }
import ./session { Session }
import ./vocabulary

// No consonant here is also a letter of a vowel, so trimming a syllable leaves just its vowel.
const consonants = ascii_set("bdfgklmnpstvzBDFGKLMNPSTVZ")

table Name | heading: Str      | respellings: Str | subjects: Str {
  cats     | "plural thing"    | "KATS"           | "home"
  maps     | "plural thing"    | "MAPS"           | "sea"
  nets     | "plural thing"    | "NEHTS"          | "sea"
  pens     | "plural thing"    | "PEHNZ"          | "money home"
  plates   | "plural thing"    | "PLAYTS"         | "home"
  pins     | "plural thing"    | "PIHNZ"          | ""
  tables   | "plural thing"    | "TAY-buhlz"      | "home"
  paddles  | "plural thing"    | "PAD-uhlz"       | "sea"
  kettles  | "plural thing"    | "KEHT-uhlz"      | "home"
  pennies  | "plural thing"    | "PEHN-eez"       | ""
  balloons | "plural thing"    | "buh-LOONZ"      | ""
  boot     | "noun thing"      | "BOOT"           | "road sea"
  black    | "adjective thing" | "BLAK"           | ""
  damp     | "adjective thing" | "DAMP"           | "sea"
  dull     | "adjective thing" | "DUHL"           | ""
  steady   | "adjective thing" | "STEHD-ee"       | ""
  that     | "determiner the"  | "duht"           | ""
  to       | "heard"           | "tuh"            | ""
  bass     | "heard"           | "BAS BAYS"       | "music"
  zoob     | ""                | ""               | ""
  glim     | ""                | ""               | ""
}

fn new_session(book: Notebook) -> Session {
  var listed = ""
  for name in Name.all {
    tags = name.subjects.words().map(subject => " +{subject}").join("")
    for respelling in name.respellings.words() {
      listed.add("[{name.heading}]\n{name.name} {respelling}{tags}\n")
    }
  }

  Session(vocabulary.parse(listed, none), book)
}

// A vowel is in capitals if it's stressed.
type Vowels = List<Text>

fn vowel_in(syllable: Str) -> Text { syllable.trim_chars(ascii_set("~!-")).trim_chars(consonants) }
fn vowels_in(respelling: Str) -> Vowels { respelling.split('-').map(vowel_in) }
fn is_stressed(vowel: Str) -> Bool { vowel == vowel.upper_ascii() }

fn with_star(name: Name, vowels: Vowels) -> Vowels {
  if vowels.any(vowel => is_stressed(vowel)) { return vowels }
  if name == :to { ["OO"] } else { vowels.map(vowel => vowel.upper_ascii()) }
}

fn mark_for(wanted: Str, given: Str) -> Text {
  (if wanted.equals_no_case_ascii(given) { "" } else { "~" })
    + (if is_stressed(wanted) == is_stressed(given) { "" } else { "!" })
}

// Returns the name of each kind of loose match, once. Among these vowels, only EH has neighbors.
fn kinds_between(wanted: Vowels, given: Vowels) -> List<Text> {
  var kinds = List<Text>()
  for at, own in wanted {
    other = given[at]
    if own == other { continue }
    if own.equals_no_case_ascii(other) {
      kinds.push_unique("stress")
      continue
    }

    expect is_stressed(own) == is_stressed(other)
    kind = [own, other].sorted().join("/")
    expect not is_stressed(own) or kind is "A/EH" | "AY/EH" | "EH/IH" | "EH/UH"
    kinds.push_unique(kind)
  }

  kinds
}

table Respelling | text: Str {
  short          | "ZAF"
  falling        | "ZEH-fuhl"
  rising         | "zih-FAYM"
}

type Account = respelled(Respelling) | like(Name) | weak_like(Name)

// A word of a line, and how the writer replies if asked about it. With no account, they drop it.
data Typed { name: Name, is_starred: Bool, takes_second: Bool, account: Account? }

type Number = Int where 1 <= it <= 7
type Topic = home | sea | money | auto

// Words of the writer's own, which nothing is asked about.
type Names = List<Name> where it.size <= 2

table Mistake | text: Str {
  unclosed    | "cats [maps"
  unopened    | "cats] maps"
  two_pairs   | "[cats] [maps]"
  no_word     | "cats [!] maps"
  inside_word | "c[ats]"
  end_zero    | "/end 0"
  end_word    | "/end two"
  no_number   | "/keep cats"
  two_blanks  | "/keep 2 _ and _"
}

type Step =
  | line(Typed, Typed?, Typed?)
  | bracketed(before: Names, Typed, Typed?, after: Names)
  | end(Number?)
  | keep_inside(Number, before: Names, after: Names)
  | mistake(Mistake)
  | say(Name, Account)
  | forget(Name)
  | forget_latest
  | rhyme(Number)
  | rhyme_recent(is_last: Bool)
  | more
  | keep(Number)
  | refuse(Number)
  | refuse_all
  | forget_taste
  | subject(Topic)
  | undo
  | new
  | restart

data Offer { text: Text, names: List<Name>, kinds: List<Text>, is_kept: Bool? = none }

// A word of a line's part, and whether the writer has said which of its readings they meant.
data Meant { typed: Typed, was_asked: Bool = false }

// A line of the verse, with the verse's own subject once it had joined.
data Written {
  text: Text,
  names: List<Name>,
  part: List<Meant>,
  rhyming: Text,  // the part, as it's named
  subjects: List<Text>,
  leader: Text?,
}

// A line that has been heard, by its number in the verse, and the answers to it so far.
data Answering { number: Int, vowels: Vowels, ruled_out: Set<Name>, offers: List<Offer> = [] }

data Lesson { vowels: Vowels, like: Name? = none }

type Model {
  session: Session,
  saved: Notebook = Notebook {},  // made from the lessons that the session hands over
  taught: Map<Name, Lesson> = Map(),
  leanings: Map<Text, Int> = Map(),
  verse: List<Written> = [],
  chosen_subject: Text? = none,
  ending: Number? = none,
  answering: Answering? = none,
}

fn Model.new() -> Model { Model { session: new_session(Notebook {}) } }

fn Model.readings(self, name: Name) -> List<Vowels> {
  if @taught.get(name) is some(lesson) { return [lesson.vowels] }
  name.respellings.words().map(vowels_in)
}

fn Account.text(self) -> Text {
  match self {
    :respelled(respelling) => respelling.text
    :like(name) => "like {name.name}"
    :weak_like(name) => "weak like {name.name}"
  }
}

// Returns false if the account leaves any doubt, and then nothing is learned.
fn Model.teach(edit self, name: Name, account: Account) -> Bool {
  lesson = match account {
    :respelled(respelling) => Lesson { vowels: vowels_in(respelling.text) }
    :like(other) => {
      [vowels] = @readings(other) else return false
      Lesson { vowels: with_star(other, vowels), like: other }
    }
    :weak_like(other) => {
      [vowels] = @readings(other) else return false
      Lesson { vowels, like: other }
    }
  }

  @taught[name] = lesson
  @answering = none
  true
}

fn Model.subject(self) -> Text? { @chosen_subject else @verse.last()?.leader }

fn Model.subject_line(self) -> Text { "Subject: {@subject() else "none yet"}" }

// Of the subjects with the most words, the verse keeps its own, or takes the first to get there.
fn Model.add_to_verse(edit self, text: Str, names: [Name], part: [Meant], rhyming: Str) {
  subjects = names.flat_map(name => name.subjects.words().map(subject => "{subject}"))
  all = @verse.flat_map(line => line.subjects) + subjects
  most = all.map(subject => all.count(other => other == subject)).max() else 0
  var leader = copy @verse.last()?.leader
  if all.count(subject => leader == subject) < most {
    for at, subject in reverse all {
      if all[..at + 1].count(other => other == subject) == most { leader = subject }
    }
  }

  @verse.push(Written { text, names, part, rhyming, subjects, leader })
}

fn Model.regard(self, kind: Str) -> Text {
  words = [
    "no longer offered", "offered less", "offered as usual", "offered more", "offered more",
    "a favorite",
  ]
  "  {kind}: {words[(@leanings.get(kind) else 0) + 2]}"
}

fn between(before: [Name], middle: Str, after: [Name]) -> Text {
  before.map(name => "{name.name} ").join("") + middle + after.map(name => ", {name.name}").join("")
}

fn Model.judge(edit self, number: Int, is_kept: Bool, before: [Name] = [], after: [Name] = []) {
  own = between(before, if after.is_empty() { "" } else { "__" }, after)
  command: Text = if own.is_empty() { "{number}" } else { "/keep {number} {own}" }
  printed = @session.respond(if is_kept { command } else { "/no {number}" })
  edit answering = @answering else {
    expect printed == ["Type a line first."]
    return
  }

  offer = answering.offers.get(number - 1) else {
    expect printed == ["There's no answer {number}."]
    return
  }

  if offer.is_kept != is_kept {
    for kind in offer.kinds {
      @leanings[kind] = ((@leanings.get(kind) else 0) + if is_kept { 1 } else { -1 }).clamp(-2, 3)
    }
  }

  answering.offers[number - 1].is_kept = is_kept
  kept = between(before, offer.text, after)
  if is_kept {
    part = offer.names.map(name => Meant { typed: plain(name) })
    @add_to_verse(kept, before + offer.names + after, part, offer.text.replace(",", ""))
  }

  heading: Text = if is_kept {
    "Kept: {kept}"
  } else if offer.kinds.is_empty() {
    "That one is exact, so it has no loose match to refuse."
  } else {
    "Refused: {offer.text}"
  }

  expect printed == [heading] + offer.kinds.map(kind => @regard(kind))
}

// Returns the cells of the chart's row that has this label.
fn row(printed: [Text], label: Str) -> List<Text> {
  rows = printed.map(line => line.words().map(cell => "{cell}"))
  rows.filter(cells => cells.first() == label).flat_map(cells => copy cells[1..])
}

fn Model.check_answer(self, listed: Str, printed: [Text], answering: Answering) -> Offer {
  number = "{answering.offers.size + 1}"
  rest = listed.trim().strip_prefix("{number}.") else panic("misnumbered: {listed}")
  (text, note) = rest.cut('(')
  names = text
    .replace(",", "")
    .replace("boots", "boot")
    .words()
    .map(word => Name.from_name(word) else panic("{word} isn't a word"))
  expect not names.any(name => name.heading.is_empty() or answering.ruled_out.has(name))
  for earlier in answering.offers {
    expect names.all(name => name == :that or not earlier.names.has(name))
  }

  (wanted, given) = (answering.vowels, names.flat_map(name => @readings(name)[0]))
  cells = row(printed, number)
  expect given.size == wanted.size and cells.map(cell => vowel_in(cell)) == given
  var differences = 0
  for at, cell in cells {
    expect cell[..cell.bytes.skip(0, ascii_set("~!"))] == mark_for(wanted[at], given[at])
    if wanted[at] != given[at] { differences += 1 }
  }

  expect differences <= 1 or differences * 2 <= wanted.size
  kinds = kinds_between(wanted, given)
  verdict: Text = if given == wanted { "exact" } else { "loose: {kinds.join(", ")}" }
  strays = @subject() is some(subject) and not names.any(name => name.subjects.words().has(subject))
  expect note == "{verdict}{if strays { "; off subject" } else { "" }})"
  expect not kinds.any(kind => @leanings.get(kind) == -2)
  Offer { text: text.trim(), names, kinds }
}

fn is_answer(line: Str) -> Bool { line.contains("(exact") or line.contains("(loose") }

fn Model.check_answers(edit self, printed: [Text]) {
  var answering = @answering else panic("expected a line")
  listed = printed.filter(line => is_answer(line))
  if listed.is_empty() {
    expect printed.last()
      == if answering.offers.is_empty() {
        "I have no answer to that."
      } else {
        "I have no more answers."
      }

    return
  }

  expect listed.size <= 5 and row(printed, "vowels") == answering.vowels
  expect row(printed, "you").map(cell => vowel_in(cell)) == answering.vowels
  expect not row(printed, "you").any(cell => cell.has('~') or cell.has('!'))
  for line in listed {
    answering.offers.push(@check_answer(line, printed, answering))
  }

  @answering = answering
}

fn Model.expect_question(self, printed: [Text], question: Str) {
  expect printed.any(line => line.starts_with(question)) and @session.prompt() == "? "
  expect not printed.any(line => is_answer(line) or line.starts_with("Subject"))
}

// Returns the names, those that they were said to be like, and so on.
fn Model.with_likes(self, names: [Name]) -> Set<Name> {
  var reached = Set.of(names)
  for _ in 0..@taught.size {
    reached.extend(reached.keys().filter_map(name => @taught.get(name)?.like))
  }

  reached
}

// Replies to any question about the word. Returns none if the writer can't say how it sounds.
fn Model.hear(edit self, edit meant: Meant, edit printed: List<Text>) -> Vowels? {
  word = meant.typed
  if @readings(word.name).is_empty() {
    question = "I don't know \"{word.name.name}\""
    @expect_question(printed, question)
    printed = @session.respond((try word.account).text())
    if not @teach(word.name, try word.account) {
      @expect_question(printed, question)
      return none
    }
  }

  readings = @readings(word.name)
  chosen = if readings.size > 1 and word.takes_second { 1 } else { 0 }
  if readings.size > 1 and not meant.was_asked {
    @expect_question(printed, "Which \"{word.name.name}\"")
    printed = @session.respond("{chosen + 1}")
    meant.was_asked = true
  }

  if word.is_starred { with_star(word.name, readings[chosen]) } else { readings[chosen] }
}

// The words are in brackets if there's a pair of lists to put around them.
fn Model.type_line(edit self, line: [Typed], around: (Names, Names)? = none) {
  (before, after) = around else ([], [])
  inner = line.map(word => "{if word.is_starred { "*" } else { "" }}{word.name.name}").join(" ")
  text = between(before, inner, after)
  ending: Number? = if around is none { @ending } else { none }
  var printed =
    @session.respond(if around is none { text } else { between(before, "[{inner}]", after) })

  // At the end of the whole line, "to" is sung as if it were starred.
  var sung = copy line, heard = List<(Meant, Vowels)>()
  if after.is_empty() and line.last()?.name == :to { sung[line.size - 1].is_starred = true }
  for word in if ending is none { copy sung } else { sung.reversed() } {
    if ending is some(enough) and heard.flat_map(one => one.1).size >= enough { break }
    var meant = Meant { typed: word }
    vowels = @hear(edit meant, edit printed) else {
      expect @session.respond("") == ["I've dropped that line."]
      return
    }

    heard.push((meant, vowels))
  }

  if ending is not none { heard.reverse() }
  names = before + line.map(word => word.name) + after
  rhyming = heard.map(one => one.0.typed.name.name).join(" ")
  @add_to_verse(text, names, heard.map(one => one.0), rhyming)
  subject_at = printed.find(@subject_line()) else panic("expected the subject")
  expect @session.prompt() == "> "
  if around is none and ending is none {
    expect not printed.any(said => said.starts_with("Rhyming"))
  } else {
    expect printed[subject_at + 1] == "Rhyming: {rhyming}"
  }

  @open_list(@verse.size, heard.flat_map(one => one.1), printed)
}

fn Model.open_list(edit self, number: Int, take vowels: Vowels, printed: [Text]) {
  @answering = Answering { number, vowels, ruled_out: @with_likes(@verse[number - 1].names) }
  @check_answers(printed)
}

fn Model.go_back(edit self, number: Int) {
  var printed = @session.respond("/rhyme {number}")
  var line = copy @verse.get(number - 1) else {
    expect printed.size == 1 and printed[0].contains("The verse ")
    return
  }

  heading = "Line {number}: {line.text}"
  expect printed[0] == heading
  var vowels = List<Text>()
  for edit meant in line.part {
    heard = @hear(edit meant, edit printed) else {
      expect @session.respond("")[0].starts_with("I won't go back to line {number}.")
      return
    }

    vowels.extend(heard)
  }

  at = printed.find(heading) else panic("expected the line")
  expect printed[at + 1..at + 3] == [@subject_line(), "Rhyming: {line.rhyming}"]
  expect @session.prompt() == "> "
  @verse[number - 1] = line
  @open_list(number, vowels, printed)
}

fn Model.offers(self) -> List<Offer> { @answering?.offers else [] }

fn Model.start_verse(edit self) { (@verse, @chosen_subject, @answering) = ([], none, none) }

fn Model.follow(edit self, step: Step) {
  match step {
    :line(first, second, third) => @type_line([some(first), second, third].filter_map(word => word))
    :bracketed(before, first, second, after) => {
      @type_line([some(first), second].filter_map(word => word), (before, after))
    }
    :end(syllables) => {
      _ = @session.respond(if syllables is some(count) { "/end {count}" } else { "/end all" })
      @ending = syllables
    }
    :keep_inside(number, before, after) => @judge(number, true, before, after)
    :mistake(mistake) => expect @session.respond(mistake.text).size == 1
    :say(name, account) => {
      printed = @session.respond("/say {name.name} {account.text()}")
      expect printed[0].starts_with("So ") == @teach(name, account)
    }
    :forget(name) => {
      _ = @session.respond("/forget {name.name}")
      if @taught.swap_remove(name) is not none { @answering = none }
    }
    :forget_latest => if @taught.keys().last() is some(name) { @follow(:forget(name)) }
    :rhyme(number) => @go_back(number)
    :rhyme_recent(is_last) => @go_back(max(@verse.size - if is_last { 0 } else { 1 }, 0))
    :more => {
      printed = @session.respond("/more")
      if @answering is none {
        expect printed == ["Type a line first."]
      } else {
        @check_answers(printed)
      }
    }
    :keep(number) => @judge(number, true)
    :refuse(number) => @judge(number, false)
    :refuse_all => for number in 1..=@offers().size { @judge(number, false) }
    :forget_taste => {
      _ = @session.respond("/forget")
      @leanings = Map()
    }
    :subject(topic) => {
      @chosen_subject = if topic == :auto { none } else { "{topic.name}" }
      expect @session.respond("/subject {topic.name}") == [@subject_line()]
    }
    :undo => {
      _ = @session.respond("/undo")
      if @answering?.number == @verse.size { @answering = none }
      _ = @verse.pop()
    }
    :new => {
      _ = @session.respond("/new")
      @start_verse()
    }
    :restart => {
      for lesson in @session.take_lessons() { @saved.learn(lesson) }
      @session = new_session(@saved)
      @ending = none
      @start_verse()
    }
  }

  shown: List<Text> = @verse.map(line => "    {line.text}")
  expect @session.respond("/verse")
    == if shown.is_empty() { ["The verse is empty."] } else { shown }
  expect @session.respond("/end")[0]
    .contains(if @ending is some(count) { " {count} " } else { "all" })
  expect @session.respond("/subject")[0] == @subject_line()
  expect (@session.respond("/no 0") == ["Type a line first."]) == (@answering is none)
  if not @leanings.is_empty() {
    expect Set.of(@session.respond("/taste")) == Set.of(@leanings.keys().map(kind => @regard(kind)))
  }
}

// Short conversations would seldom have one step that depends on another.
type Steps = List<Step> where 28 <= it.size <= 56

test "all that's printed in a conversation agrees with the model" (steps: Steps) {
  var model = Model()
  for step in steps { model.follow(step) }
}

fn plain(name: Name) -> Typed {
  Typed { name, is_starred: false, takes_second: false, account: none }
}

// The model lets the partner find nothing, so this shows that it has answers to judge.
test "a line with a star, a chosen reading and a new word gets exact and loose answers" {
  var model = Model()
  model.follow(:say(:pins, :like(:plates)))
  model.follow(
    :line(
      Typed { ..plain(:that), is_starred: true },
      Typed { ..plain(:bass), takes_second: true },
      Typed { ..plain(:zoob), account: :respelled(:falling) },
    )
  )
  model.follow(:more)
  expect model.answering?.vowels == ["UH", "AY", "EH", "uh"]
  expect model.offers().any(offer => offer.kinds.is_empty())
  expect model.offers().any(offer => not offer.kinds.is_empty())
}

test "a kind that's ruled out stays out of the next conversation" {
  line: Step = :line(plain(:cats), none, none)
  var model = Model()
  for step in [line, :refuse_all] { model.follow(step) }
  expect model.leanings.get("A/EH") == -2
  for step in [Step.restart, line, :more] { model.follow(step) }
  expect model.offers().map(offer => offer.text) == ["maps"]
}

test "keeping an answer that's still on the list lets a ruled-out kind back" {
  var model = Model()
  for step in [Step.line(plain(:cats), none, none), :refuse_all] { model.follow(step) }
  expect model.leanings.get("A/EH") == -2
  at = model.offers().find_where(offer => offer.kinds == ["A/EH"]) else panic("expected one")
  model.judge(at + 1, true)
  expect model.leanings.get("A/EH") == -1
}

test "a bracketed part, an ending and an answer inside the writer's words are all judged" {
  var model = Model()
  model.follow(:bracketed([:zoob, :maps], plain(:cats), none, [:bass]))
  expect model.offers().map(offer => offer.text).sorted() == ["nets", "pens"]
  model.follow(:keep_inside(1, [:glim], [:cats]))
  model.follow(:end(3))
  model.follow(:line(plain(:zoob), plain(:tables), Typed { ..plain(:bass), takes_second: true }))
  expect model.answering?.vowels == ["AY", "uh", "AY"] and not model.offers().is_empty()
  expect model.verse.map(line => line.text)
    == ["zoob maps cats, bass", "glim nets, cats", "zoob tables bass"]
}

test "going back to an ending, a chosen reading, a forgotten word and a kept line is all judged" {
  zoob = Typed { ..plain(:zoob), account: :respelled(:short) }
  var model = Model()
  model.follow(:end(2))
  model.follow(:line(plain(:glim), zoob, Typed { ..plain(:bass), takes_second: true }))
  model.follow(:bracketed([], plain(:cats), none, []))
  for step in [Step.keep_inside(1, [:nets], []), :forget(:zoob), :rhyme(1)] { model.follow(step) }
  expect model.answering?.vowels == ["A", "AY"] and not model.offers().is_empty()
  for step in [Step.rhyme(3), :keep(1), :undo] { model.follow(step) }
  expect model.answering?.number == 3 and not model.offers().is_empty()
  model.follow(:undo)
  expect model.answering is none and model.verse.size == 2
}
