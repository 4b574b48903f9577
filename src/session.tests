import ./helpers { after, full_session, session_with, vowels_in, vowels_of }
import ./sounds

const sample = """
  [modifier habit]
  table TAY-bul +home
  [plural habit]
  manners MAN-erz +home
  [adjective person]
  able AY-bul +sea, wise WIGHZ
  [noun person]
  captain KAP-tun +sea, sailor SAY-ler +sea
  [adjective fire]
  faded FAY-dud
  [noun fire]
  ember EM-ber
  [heard]
  paper PAY-per, lantern LAN-tern, wind WIND, wind WIGHND, kitchen KICH-un +home
  """

fn sample_session() -> Session { session_with(sample) }

fn response_to(inputs: [Str]) -> Text {
  var session = sample_session()
  after(edit session, inputs)
}

// Returns the response to an input that has to change nothing.
fn refusal_after(inputs: [Str], refused: Str) -> Text {
  var session = sample_session()
  _ = after(edit session, inputs)
  before = copy session
  response = after(edit session, [refused])
  expect session.verse == before.verse and session.waiting == before.waiting
  expect session.notebook == before.notebook and session.new_lessons == before.new_lessons
  expect session.exchange == before.exchange and session.scope == before.scope
  response
}

fn part_in(response: Str) -> Text? {
  "{try response.lines().filter_map(line => line.strip_prefix("Rhyming: ")).first()}"
}

// A chart is only drawn if there's an answer, so this looks at what was sought.
fn Session.vowels_answered(self) -> Text {
  words.sounds_of(@exchange?.request.line else []).map(sound => sound.text()).join(" ")
}

// ## For the tests of other modules, which can't see a session's fields

// Nothing has been learned or answered.
pub fn is_untouched(session: Session) -> Bool {
  session.new_lessons.is_empty()
    and session.notebook == Notebook {}
    and session.exchange is none
    and session.verse.lines.is_empty()
}

pub fn lexicon_of(session: Session) -> Lexicon { session.lexicon }

// Types the inputs, and returns the spellings that no answer to the last line can have.
pub fn ruled_out_after(edit session: Session, inputs: [Str]) -> Set<Text> {
  expect after(edit session, inputs).contains("Subject: ")
  exchange = session.exchange else panic("expected an exchange")
  line = exchange.request.line + exchange.request.outside
  repeating = session.lexicon.terms.filter(term => line.any(own => term.word.repeats(own)))
  Set.of(repeating.map(term => term.word.spelling))
}

// ## Lines, questions and lessons

test "a line is answered" {
  expect response_to(["Paper lantern!"]).contains("table manners")
  expect response_to(["..."]) == "There are no words in that."
  expect response_to(["/more"]) == "Type a line first."
}

test "nothing is built on an unknown word until the writer has described it" {
  var session = sample_session()
  for input in ["vapor lantern", "skip", "VAYPER", "/sounds", "1"] {
    response = after(edit session, [input])
    expect response.contains("I don't know \"vapor\"") and not response.contains("exact")
  }

  response = after(edit session, [each("VAY-per", "like paper", "/say vapor VAY-per")])
  expect response.starts_with("So \"vapor\" has AY as in day, uh as in cup.")
  expect response.contains("table manners")
  expect after(edit session, ["vapor lantern"]).contains("table manners")
}

test "each unknown word is asked about in turn, and an empty reply drops the line" {
  expect response_to(["vapor phantom", "VAY-per"]).contains("I don't know \"phantom\"")
  expect response_to(["vapor phantom", ""]) == "I've dropped that line."
  expect response_to(["vapor phantom", each("", "/new"), "paper lantern"]).contains("table manners")
}

test "the writer chooses between a word's readings" {
  expect response_to(["wind lantern", each("0", "3", "x")]).starts_with("Which \"wind\"")
  expect response_to(["wind lantern", "2"]).contains("WIGHND")
}

test "a corrected word is no longer exact for what it was" {
  response = response_to(["/say manners MEN-erz", "/say ember OOM-ber", "paper lantern"])
  expect response.lines()
    .any(line => line.contains("table manners") and line.contains("loose: A/EH"))
}

test "a forgotten word is asked about again" {
  expect response_to(["/say vapor VAY-per", "/forget vapor", "vapor"])
    .contains("How does it sound?")
  expect response_to(["/forget paper"]) == "You haven't taught me \"paper\"."
}

test "nothing more is built on a word as it sounded before a correction" {
  expect response_to(["paper lantern", "/say paper PEP-er", "/more"]) == "Type a line first."
  expect response_to(["paper phantom", "/say paper PEP-er", "FAN-tum"]).contains("PEP-")
}

test "settling how \"live\" is said in a line leaves the verb alone" {
  listed = "[verb person]\nlive LIV\n[heard]\nlive LIGHV, five FIGHV"
  var session = session_with(listed)
  expect not after(edit session, ["/say live LIGHV", "five"]).contains("exact")
  expect sounds.respell(session.lexicon.readings("living")[0].syllables) == "LIV-ing"
}

// ## The subject and the verse

fn first_answer(inputs: [Str]) -> Text { "{response_to(inputs).lines()[1]}" }

test "answers keep to the subject of the verse's earlier lines" {
  expect first_answer(["kitchen", "paper lantern"]).contains("table manners")
  expect first_answer(["sailor", "paper lantern"]).contains("able captain")
  expect first_answer(["sailor", each("/new", "/undo"), "kitchen", "paper lantern"])
    .contains("table manners")
}

test "the writer can choose the subject, and hand it back" {
  expect first_answer(["kitchen", "/subject sea", "paper lantern"]).contains("able captain")
  expect response_to(["kitchen", "/subject sea", "/subject auto"]) == "Subject: home"
  expect response_to(["kitchen", "/subject SEA", "/subject AUTO"]) == "Subject: home"
  expect response_to(["/subject cars"]).starts_with("Subject: none yet\nI know love, sorrow")
}

test "sailin' is about the sea" {
  listed = "[verb person]\nsail SAYL +sea"
  var session = session_with(listed)
  expect after(edit session, ["sailin'", "/subject"]).starts_with("Subject: sea")
}

test "the verse has the lines as they were typed, without those that were dropped" {
  expect response_to(["Paper lantern!", "zorb", "", "sailor", "/undo", "/verse"])
    == "    Paper lantern!"
  expect response_to(["sailor", "/new"]) == "    sailor\nThis is a new verse."
}

test "/undo closes the list when it takes back the line that was answered, and not before" {
  var session = sample_session()
  expect after(edit session, ["kitchen", "paper lantern", "1", "/undo", "1"])
    == "Kept: table manners"
  expect after(edit session, ["/undo", "/undo", "1"]) == "Type a line first."
}

// ## Taste

// Asks for answers to "paper lantern", and returns the number of the one that has this text.
fn Session.number_of(edit self, text: Str) -> Text? {
  listed = @respond("paper lantern")
  line = try listed.first_where(line => line.contains(text))
  "{line.cut('.').0.trim()}"
}

test "a kept answer joins the verse, and counts once toward the writer's taste" {
  var session = sample_session()
  number = session.number_of("faded ember") else panic("expected a loose answer")
  expect after(edit session, [number]).ends_with("\n  A/EH: offered more")
  expect after(edit session, ["/verse"]).starts_with("    paper lantern\n    faded ember")
  expect after(edit session, ["/undo", number, "/undo", number, "/taste"]) == "  A/EH: offered more"
}

test "a loose match that's refused twice is no longer offered, until that's forgotten" {
  var session = sample_session()
  for regard in ["offered less", "no longer offered"] {
    number = session.number_of("A/EH") else panic("expected a loose answer")
    expect after(edit session, ["/no {number}"]).contains("  A/EH: {regard}")
  }

  expect session.number_of("A/EH") is none
  _ = after(edit session, ["/forget"])
  expect session.number_of("A/EH") is not none
}

test "only a loose answer that was shown teaches anything" {
  choice = each("1", "/no 1", "0", "-1", "99", "/no", "/no x")
  expect response_to(["paper lantern", choice, "/taste"]).starts_with("You haven't kept")
  expect response_to(["1"]) == "Type a line first."
}

test "an answer counts once toward the writer's taste, whichever way it's kept" {
  var session = sample_session()
  number = session.number_of("faded ember") else panic("expected a loose answer")
  for input in ["/keep {number} and", number, "/keep {number}", "/keep {number} _ or"] {
    expect after(edit session, [input]).ends_with("\n  A/EH: offered more")
  }

  expect session.take_lessons().size == 1 and session.verse.lines.size == 5
}

// ## Brackets and /end

test "only the words in brackets are asked about and answered, and the whole line joins the verse" {
  var session = sample_session()
  response = after(edit session, ["Wind, zorb: a [Paper lantern], KITCHEN!"])
  expect response.starts_with("Subject: home\nRhyming: paper lantern\n  1.  table manners")
  expect vowels_in(response) == "AY uh A uh"
  expect after(edit session, ["/verse"]) == "    Wind, zorb: a Paper lantern, KITCHEN!"
  expect not after(edit session, ["paper lantern"]).contains("Rhyming")
}

test "a line keeps its part through questions and lessons" {
  var session = sample_session()
  expect after(edit session, ["zorb [wind vapor] zorb"]).starts_with("Which \"wind\"")
  expect after(edit session, ["/say paper PEP-er"]).contains("Which \"wind\"")
  expect after(edit session, ["2"]).starts_with("I don't know \"vapor\"")
  response = after(edit session, ["VAY-per"])
  expect response.contains("\nRhyming: wind vapor\n")
  expect after(edit session, ["/verse"]) == "    zorb wind vapor zorb"
}

test "a line whose brackets are refused is told why, and changes nothing" {
  (line, reason) = each(
    ("a [paper lantern", "unmatched"),
    ("[a] paper [lantern]", "only one pair"),
    ("paper [...] lantern", "no word"),
    ("pa[per lantern]", "middle of a word"),
  )

  expect refusal_after(["paper lantern"], line).contains(reason)
}

test "after /end, the part is the fewest last words with enough syllables, or the whole line" {
  (syllables, part) = each(
    ("1", "lantern"),
    ("2", "lantern"),
    ("3", "wise lantern"),
    ("4", "paper wise lantern"),
    ("5", "paper wise lantern"),
    ("6", "table paper wise lantern"),
    ("8", "table paper wise lantern"),
    ("99999999999999999999", "table paper wise lantern"),
  )

  var session = sample_session()
  expect part_in(after(edit session, ["/end {syllables}", "Table, paper, wise lantern!"])) == part
  expect after(edit session, ["/verse"]) == "    Table, paper, wise lantern!"
}

test "an ending is asked about from its last word, and only until it's long enough" {
  var session = sample_session()
  expect after(edit session, ["/end 3", "Memphis zorblat"]).starts_with("I don't know \"zorblat\"")
  expect part_in(after(edit session, ["ZOR-buh-lat"])) == "zorblat"
  expect after(edit session, ["Memphis wind"]).starts_with("Which \"wind\"")
  expect after(edit session, ["2"]).starts_with("I don't know \"memphis\"")
  expect part_in(after(edit session, ["MEM-fis"])) == "memphis wind"
  expect words.sounds_of(session.exchange?.request.line else []).map(sound => sound.text())
    == ["EH", "ih", "IGH"]
}

test "a correction during a question may make the ending shorter" {
  inputs = ["/end 3", "zorb paper", "/say paper PAY-uh-per"]
  expect part_in(response_to(inputs)) == "paper"
}

test "/end lasts through /new until /end all, and gives way to brackets" {
  var session = sample_session()
  expect after(edit session, ["/end"]) == "I'm answering all of each line."
  expect after(edit session, ["/end 1000"]).contains(" 1000 syllables ")
  expect after(edit session, ["/end 1", "/new", "/end"])
    == "I'm answering the last 1 syllable of each line, in whole words."
  expect part_in(after(edit session, ["[paper lantern] zorb"])) == "paper lantern"
  expect part_in(after(edit session, ["paper lantern"])) == "lantern"
  expect part_in(after(edit session, [each("/end all", "/END ALL"), "paper lantern"])) is none
  expect session.take_lessons().is_empty()
}

test "a line that was typed before /end keeps its part" {
  expect response_to(["paper lantern", "/end 1", "/more"])
    == response_to(["paper lantern", "/more"])
  expect part_in(response_to(["/end 4", "zorb vapor lantern", "/end 1", "VAY-per"]))
    == "vapor lantern"
}

test "/end refuses anything but a number from 1 up or \"all\", and changes nothing" {
  choice = each("0", "00", "-1", "+3", "two", "2.5", "3 4", "3x", "all 3", "٣")
  inputs = ["/end 2", "paper lantern", each("", "zorb")]
  expect refusal_after(inputs, "/end {choice}").starts_with("Give a number of syllables")
}

// ## /keep

test "/keep puts an answer inside the writer's words, as one line that /undo takes back" {
  (own, kept) = each(
    ("", "table manners"),
    ("Zorblat never learned her", "Zorblat never learned her table manners"),
    ("(Oh) ___, my paper!", "(Oh) table manners, my paper!"),
    ("  _ in the  *wind [sic", "table manners in the  *wind [sic"),
  )

  var session = sample_session()
  expect after(edit session, ["kitchen [paper lantern]", "/keep 1 {own}"]) == "Kept: {kept}"
  expect after(edit session, ["/verse"]) == "    kitchen paper lantern\n    {kept}"
  expect after(edit session, ["/undo"]) == "I've taken back: {kept}"
  expect after(edit session, ["1", "/verse"]) == "    kitchen paper lantern\n    table manners"
}

test "the words of /keep count toward the subject, along with the answer's" {
  inputs = ["kitchen [paper lantern]"]
  expect response_to(inputs + ["/keep 1 sailor, ___ captain sailors", "/subject"])
    .starts_with("Subject: home")
  expect response_to(inputs + ["/keep 1 sailor, able ___ captain sailors", "/subject"])
    .starts_with("Subject: sea")
}

test "a /keep that's refused changes nothing" {
  (arguments, reason) = each(
    ("", "Give an answer's number"),
    ("and 3", "Give an answer's number"),
    ("0 and", "There's no answer 0."),
    ("9 and", "There's no answer 9."),
    ("3 _ and _", "Leave only one blank"),
  )

  expect refusal_after(["paper lantern", each("", "zorb")], "/keep {arguments}").starts_with(reason)
  expect refusal_after([], "/keep 1 and") == "Type a line first."
}

test "during a question, /keep keeps from the open list, and the question is asked again" {
  expect response_to(["kitchen [paper lantern]", "wind", "/keep 1 her"])
    .starts_with("Kept: her table manners\nWhich \"wind\"")
}

// ## /rhyme

test "/rhyme opens a new list for an earlier line, and what's kept joins the end of the verse" {
  var session = sample_session()
  response = after(edit session, ["Kitchen [paper lantern]!", "ember", "/rhyme 1"])
  expect response.starts_with(
    "Line 1: Kitchen paper lantern!\nSubject: home\nRhyming: paper lantern\n  1.  table manners"
  )
  expect after(edit session, ["/keep 1 her ___", "/verse"])
    == "    Kitchen paper lantern!\n    ember\n    her table manners"
}

test "/rhyme names the part that a line had, whatever /end is now" {
  var session = sample_session()
  _ = after(edit session, ["/end 3", "zorb wise lantern", "/end all", "paper lantern", "/end 1"])
  expect part_in(after(edit session, ["/rhyme 1"])) == "wise lantern"
  expect part_in(after(edit session, ["/rhyme 2"])) == "paper lantern"
  expect session.scope == :ending(1)
}

test "/rhyme hears a corrected word anew, but an ending keeps its words" {
  (lesson, vowels) = each(("LAN", "IGH A"), ("LAN-tuh-ree", "IGH A uh ee"))
  var session = sample_session()
  response =
    after(edit session, ["/end 3", "paper wise lantern", "/say lantern {lesson}", "/rhyme 1"])
  expect part_in(response) == "wise lantern" and session.vowels_answered() == vowels
}

test "a lesson about an apostrophe doesn't change a part's words" {
  inputs = ["zorbin'", "ZOR-bin", "/say zorbing ZOR-bing", "/rhyme 1"]
  expect part_in(response_to(inputs)) == "zorbin"
}

test "/rhyme goes by the subject as it is now" {
  expect response_to(["paper lantern", each("sailor", "/subject sea"), "/rhyme 1"])
    .contains("Subject: sea\nRhyming: paper lantern\n  1.  able captain")
}

test "after /rhyme, /undo only closes the list with that very line" {
  var session = sample_session()
  expect after(edit session, ["kitchen [paper lantern]", "ember", "/rhyme 1", "/undo", "1"])
    == "Kept: table manners"
  expect after(edit session, ["/undo", "/undo", "1"]) == "Type a line first."
}

test "/rhyme refuses anything but a line's number, and changes nothing" {
  (choice, reason) = each(
    ("", "Give a line's number"),
    ("one", "Give a line's number"),
    ("1 1", "Give a line's number"),
    ("-1", "Give a line's number"),
    ("+1", "Give a line's number"),
    ("0", "There's no such line. The verse has 1 line."),
    ("2", "There's no such line. The verse has 1 line."),
    ("99999999999999999999", "There's no such line."),
  )

  expect refusal_after(["paper lantern"], "/rhyme {choice}").starts_with(reason)
  expect refusal_after(["paper lantern", each("/new", "/undo")], "/rhyme 1")
    == "The verse is empty."
}

test "/rhyme is refused while a question is open, and the question is asked again" {
  response = refusal_after(["paper lantern", "vapor"], "/rhyme 1")
  expect response.starts_with("Reply to my question first")
  expect response.count("I don't know \"vapor\"") == 1
}

// Returns a session whose first line has a word that's been forgotten, and whose second is
// answered.
fn with_forgotten_word() -> Session {
  var session = sample_session()
  _ = after(edit session, [
    "zorb [vapor lantern]",
    "VAY-per",
    "/forget vapor",
    "kitchen [paper lantern]",
  ])
  session
}

test "/rhyme asks about a forgotten word, and the line doesn't join the verse again" {
  var session = with_forgotten_word()
  question = after(edit session, ["/rhyme 1"])
  expect question.starts_with("Line 1: zorb vapor lantern\nI don't know \"vapor\"")
  expect question.count("I don't know") == 1
  expect after(edit session, [each("skip", "/rhyme 2", "/say ember EM-ber")])
    .contains("know \"vapor\"")
  response = after(edit session, [each("VEE-per", "/say vapor VEE-per")])
  expect response.contains("\nLine 1: zorb vapor lantern\nSubject: home\nRhyming: vapor lantern\n")
  expect session.vowels_answered() == "EE uh A uh"
  expect after(edit session, ["/verse"]) == "    zorb vapor lantern\n    kitchen paper lantern"
}

test "an empty reply gives up going back, and leaves the verse and the open list" {
  var session = with_forgotten_word()
  expect after(edit session, ["/rhyme 1", ""])
    == "I won't go back to line 1. It's still in the verse."
  expect after(edit session, ["1", "/verse"])
    == "    zorb vapor lantern\n    kitchen paper lantern\n    table manners"
}

test "a question about an earlier line lasts as long as that line" {
  var session = with_forgotten_word()
  expect after(edit session, ["/rhyme 1", "/undo"]).contains("I don't know \"vapor\"")
  expect not after(edit session, [each("/undo", "/new")]).contains("vapor\"")
  expect session.prompt() == "> " and session.verse.lines.is_empty()
}

// Goes back to a line, which mustn't raise a question, and returns the vowels of its part.
fn Session.vowels_of_line(edit self, number: Int) -> Text {
  expect after(edit self, ["/rhyme {number}"]).contains("\nRhyming: ") and @prompt() == "> "
  @vowels_answered()
}

test "/rhyme remembers which reading each word had" {
  var session = sample_session()
  _ = after(edit session, ["wind [wind wind]", "2", "1"])
  _ = after(edit session, ["/end 2", "wind wind wind", "2", "1", "/say ember EM-ber"])
  for _ in 0..2 {
    expect session.vowels_of_line(1) == "IGH IH" and session.vowels_of_line(2) == "IH IGH"
  }

  expect after(edit session, ["wind"]).starts_with("Which \"wind\"")
}

test "/say outranks the reading that was chosen for a line, until it's forgotten" {
  (lesson, vowels) = each(("WIND", "IH"), ("WOOND", "OO"))
  var session = sample_session()
  _ = after(edit session, ["wind", "2", "/say wind {lesson}"])
  expect session.vowels_of_line(1) == vowels
  _ = after(edit session, ["/forget wind"])
  expect session.vowels_of_line(1) == "IGH"
}

test "a word that's been forgotten is heard as it's taught anew, and the line keeps its stresses" {
  var session = full_session()
  expect vowels_in(after(edit session, ["zorb for", "/say zorb ZORB"])) == "OR OR"
  expect vowels_in(after(edit session, ["/forget zorb", "/rhyme 1", "like the"])) == "EE OR"
  expect after(edit session, ["/verse"]) == "    zorb for"
}

test "/rhyme asks once about a reading that was never chosen" {
  var session = sample_session()
  _ = after(edit session, ["/say wind WIND", "wind", "/forget wind"])
  expect after(edit session, ["/rhyme 1"]).starts_with("Line 1: wind\nWhich \"wind\"")
  _ = after(edit session, ["2"])
  expect session.vowels_answered() == "IGH" and session.vowels_of_line(1) == "IGH"
  expect after(edit session, ["/verse"]) == "    wind"
}

test "a chosen reading lasts through a lesson that's given while going back" {
  var session = sample_session()
  _ = after(edit session, ["wind vapor", "2", "VAY-per", "/forget vapor"])
  expect after(edit session, ["/rhyme 1"]).contains("I don't know \"vapor\"")
  _ = after(edit session, ["/say vapor VEE-per"])
  expect session.vowels_answered() == "IGH EE uh"
}

test "/rhyme doesn't guess at a word that a lesson has given a second reading" {
  listed = "[verb person]\nleave LEEV\n[noun plant]\nleaf LEEF / leaves LEEVZ"
  var session = session_with(listed)
  expect after(edit session, ["leaves", "/say leave LAYV", "/rhyme 1"]).contains("Which \"leaves\"")
}

test "/rhyme keeps a line's stars" {
  var session = session_with("[heard]\nto tuh")
  _ = after(edit session, ["to *to", "to"])
  expect session.vowels_of_line(1) == "uh OO"
}

test "in a kept line, the part is the answer, and the writer's own words aren't asked about" {
  (own, line) = each(
    ("", "table manners"),
    ("Zorblat's wind, ___ again", "Zorblat's wind, table manners again"),
    ("[paper] table *___", "[paper] table *table manners"),
    ("s___!", "stable manners!"),
  )

  var session = sample_session()
  expect after(edit session, ["kitchen [paper lantern]", "/keep 1 {own}", "/end 1", "/rhyme 2"])
    .starts_with("Line 2: {line}\nSubject: home\nRhyming: table manners\n  1.  able captain")
  expect session.vowels_answered() == "AY uh A uh"
}

test "taking back a kept line closes the list that /rhyme opened for it" {
  expect response_to(["paper lantern", "1", "/rhyme 2", "/undo", "1"]) == "Type a line first."
  expect response_to(["paper lantern", "1", "/rhyme 2", "1", "/undo", "1"]).starts_with("Kept: ")
}

test "a kept answer's word has the reading that it had there, until it's corrected" {
  listed = "[plural thing]\nbass BAS, bass BAYS\n[heard]\ncat KAT, day DAY"
  (line, vowel) = each(("cat", "A"), ("day", "AY"))
  var session = session_with(listed)
  expect after(edit session, [line, "1"]) == "Kept: bass"
  expect session.vowels_of_line(2) == vowel
  _ = after(edit session, [each("/say bass BAS", "/say bass BAYS")])
  expect session.vowels_of_line(2) == vowel
  _ = after(edit session, ["/say bass BOOS"])
  expect session.vowels_of_line(2) == "OO"
  _ = after(edit session, ["/forget bass"])
  expect session.vowels_of_line(2) == vowel
}

test "settling a reading with /say affects a new line, but not a kept answer" {
  var session = full_session()
  expect after(edit session, ["/subject weather", "cold gin", "3"]).starts_with("Kept: no winds")
  expect vowels_in(after(edit session, ["/say winds WIGHNDZ", "/rhyme 2"])) == "OH IH"
  expect vowels_of(edit session, "winds") == "IGH"
}

test "a kept line's last word is stressed if it's the writer's, but not if it's the answer's" {
  listed = "[plural thing]\ncan kun, too TOO\n[heard]\nto tuh, us us"
  var session = session_with(listed)
  expect after(edit session, ["us", "1"]) == "Kept: can" and session.vowels_of_line(2) == "uh"
  _ = after(edit session, ["us", "/keep 1 ___ to", "/keep 1 to ___"])
  expect ruled_out_after(edit session, ["/rhyme 4"]) == Set.of(["can", "too"])
  expect ruled_out_after(edit session, ["/rhyme 5"]) == Set.of(["can"])
}

// ## Any conversation

type Input =
  | text(Text)
  | bracketed(Text, Text, Text)
  | usual(UsualInput)
  | command(UsualInput, Text)

table UsualInput | text: Str {
  line           | "paper lantern"
  unknown        | "vapor wind"
  respelling     | "VAY-per"
  number         | "1"
  empty          | ""
  end            | "/end"
  end_3          | "/end 3"
  more           | "/more"
  rhyme          | "/rhyme"
  rhyme_1        | "/rhyme 1"
  rhyme_2        | "/rhyme 2"
  keep           | "/keep 1"
  no             | "/no"
  undo           | "/undo"
  say            | "/say paper"
  forget         | "/forget"
  forget_vapor   | "/forget vapor"
  subject        | "/subject"
}

test "no conversation panics, or prints a character that's unsafe" (inputs: List<Input>) {
  var session = sample_session()
  for input in inputs {
    typed: Text = match input {
      :text(text) => text
      :bracketed(before, inside, after) => "{before} *zorb [{inside} paper] {after}"
      :usual(usual) => usual.text
      :command(usual, text) => "{usual.text} {text}"
    }

    for line in session.respond(typed) {
      expect not line.char_list().any(c => c.is_unsafe_to_print())
    }
  }
}
