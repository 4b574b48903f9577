import ./lexicon { Lexicon }
import ./vocabulary

const sample = """
  [determiner a]
  a uh
  [modifier habit]
  table TAY-bul +home
  [plural habit]
  manners MAN-erz +home
  [adjective person]
  able AY-bul +sea
  [noun person]
  captain KAP-tun +sea
  [noun fire]
  lantern LAN-tern, ember EM-ber
  [modifier fire]
  paper PAY-per
  [adjective fire]
  faded FAY-dud
  """

const exact = Goal { is_exact: true, needs_subject: false }
const loose = Goal { is_exact: false, needs_subject: false }

fn paper_lantern(subject: Subject? = none) -> Request {
  Request {
    line: [Word("paper", "PAY-per"), Word("lantern", "LAN-tern")],
    subject,
    taste: Taste {},
  }
}

fn best_text(request: Request, goal: Goal, spent: [Word] = []) -> Text? {
  var rng = random.new(1)
  lexicon = Lexicon(vocabulary.parse(sample, none), Map())
  best(lexicon.terms, request, goal, spent, edit rng)?.answer.text()
}

test "the subject chooses among exact answers" {
  expect best_text(paper_lantern(:home), exact) == "table manners"
  expect best_text(paper_lantern(:sea), exact) == "able captain"
  expect best_text(paper_lantern(:money), Goal { is_exact: true, needs_subject: true }) is none
}

test "spent words aren't used again, in any form" {
  spent = [Word("captain", "KAP-tun")]
  expect best_text(paper_lantern(:sea), exact, spent) == "table manners"
  expect best_text(paper_lantern(), exact, spent + [Word("table", "TAY-bul")]) is none
}

test "a refused slip gives way to another, until none is left" {
  var request = paper_lantern()
  expect best_text(request, loose) is "faded ember" | "faded embers"
  for _ in 0..2 { request.taste.learn(:stressed_vowels(:cat, :bed), :refused) }
  expect best_text(request, loose) == "embers, manners"
  for _ in 0..2 { request.taste.learn(:stressed_vowels(:day, :bed), :refused) }
  expect best_text(request, loose) is none
}

test "a long line is answered by several phrases" {
  request = Request { ..paper_lantern(), line: paper_lantern().line + paper_lantern().line }
  expect best_text(request, exact) is "table manners, able captains"
    | "able captains, table manners"
}

test "a pair that's often heard is preferred" {
  var entries = vocabulary.parse(sample, none)
  for edit entry in entries {
    if entry.word.spelling == "able" { entry.followers = ["captain"] }
  }

  var rng = random.new(each(0..5))
  found = best(Lexicon(entries, Map()).terms, paper_lantern(), exact, [], edit rng)
  expect found?.answer.text() is "able captain" | "able captains"
}

fn loose_answer_to(respelling: Str) -> Text? {
  listed = "[plural fire]\nembers EM-berz\n[plural person]\nelders EL-derz"
  terms = Lexicon(vocabulary.parse(listed, none), Map()).terms
  request = Request { line: [Word("zorb", respelling)], subject: none, taste: Taste {} }
  var rng = random.new(1)
  best(terms, request, loose, [], edit rng)?.answer.text()
}

test "the search offers an answer that differs in half of its syllables, but not in more" {
  expect loose_answer_to("AM-per-AM-per") is "embers, elders" | "elders, embers"
  expect loose_answer_to("AM-per-AM-pee") is none
}

fn found_for(request: Request, spellings: [Str], pauses: [Size] = []) -> Found {
  known = Lexicon(vocabulary.parse(sample, none), Map()).terms
  used = spellings.flat_map(spelling => known.filter(term => term.word.spelling == spelling))
  answer = Answer.of(request.line, used.map(term => term.word), pauses) else panic("it should fit")
  Found { answer, terms: used }
}

test "the last check refuses bad grammar, and a kind of match that's ruled out" {
  var request = paper_lantern()
  expect found_for(request, ["table", "manners"]).suits(request)
  expect found_for(request, ["embers", "manners"], [0]).suits(request)
  expect not found_for(request, ["embers", "manners"]).suits(request)
  expect not found_for(request, ["table", "manners"], [0]).suits(request)
  expect not found_for(request, ["faded", "manners"]).suits(request)

  for _ in 0..2 {
    expect found_for(request, ["faded", "ember"]).suits(request)
    request.taste.learn(:stressed_vowels(:cat, :bed), :refused)
  }

  expect not found_for(request, ["faded", "ember"]).suits(request)
}

test "a word outside the part is kept out of answers, and fails the last check" {
  request = Request { ..paper_lantern(:home), outside: [Word("table", "TAY-bul").with_s()] }
  expect best_text(request, exact) == "able captain"
  expect found_for(request, ["able", "captain"]).suits(request)
  expect not found_for(request, ["table", "manners"]).suits(request)
}
