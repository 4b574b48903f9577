// One line of the writer's and the answers to it, which come a few at a time.
import random { Rng }
import unicode
import ./answers
import ./chart
import ./search { Found, Goal, Request }
import ./taste { Opinion }
import ./terms { Term }
import ./words { Word }

const answers_at_a_time = 5
const exact_answers_first = 3  // which leaves room for loose ones to learn from

pub type Exchange {
  pub readonly line_at: Size,  // the line's position in the verse
  pub request: Request,
  pub readonly found: List<Found> = [],
  opinions: Map<Size, Opinion> = Map(),  // by the answer's position
}

pub fn Exchange.new(line_at: Size, take request: Request) -> Exchange {
  Exchange { line_at, request }
}

// Returns false if the writer has said this already, so that it only counts once.
pub fn Exchange.note_opinion(edit self, at: Size, opinion: Opinion) -> Bool {
  is_new = @opinions.get(at) != opinion
  @opinions[at] = opinion
  is_new
}

// Answers rhyme with each other too, so no two of them share more than little words.
fn Exchange.spent_words(self) -> List<Word> {
  used = @found.flat_map(found => found.terms)
  used.filter(term => not term.role.is_little()).map(term => term.word)
}

// The earlier answers keep their numbers, and each new one suits the request.
pub spec fn Exchange.adds_to(self, before: Exchange) -> Bool {
  identical(@request, before.request)
    and before.found.is_prefix_of(@found)
    and every at in before.found.size..@found.size { @found[at].suits(@request) }
}

fn Exchange.fill(edit self, terms: [Term], goal: Goal, size: Int, edit rng: Rng) {
  claim @adds_to(old self)

  while @found.size < size {
    invariant @adds_to(old self)

    @found.push(search.best(terms, @request, goal, @spent_words(), edit rng) else return)
  }
}

// Answers on the subject are preferred, but one exact answer is shown even if it strays.
fn Exchange.find_more(edit self, terms: [Term], edit rng: Rng) {
  claim @adds_to(old self)

  start = @found.size
  needs_subject = @request.subject is not none
  @fill(terms, Goal { is_exact: true, needs_subject }, start + exact_answers_first, edit rng)
  if needs_subject {
    @fill(terms, Goal { is_exact: true, needs_subject: false }, start + 1, edit rng)
  }

  full = start + answers_at_a_time
  for is_exact in [false, true] {
    @fill(terms, Goal { is_exact, needs_subject }, full, edit rng)
  }

  if not needs_subject { return }
  for is_exact in [true, false] {
    @fill(terms, Goal { is_exact, needs_subject: false }, full, edit rng)
  }
}

fn Exchange.listing(self, number: Int, found: Found) -> List<Text> {
  claim result.size == 3 and result[1] == found.answer.text()

  // It has the answer's own verdict, and says "off subject" just when no word has the subject.
  claim if @request.subject is some(subject)
      and (every term in found.terms { not term.subjects.has(subject) }) {
    result[2] == "({found.answer.verdict()}; off subject)"
  } else {
    result[2] == "({found.answer.verdict()})"
  }

  strays = @request.subject is some(subject) and not found.is_about(subject)
  note = if strays { "; off subject" } else { "" }
  ["{number}.".pad_start(4), found.answer.text(), "({found.answer.verdict()}{note})"]
}

// Finds the next few answers, and returns the lines that show them.
pub fn Exchange.show_more(edit self, terms: [Term], edit rng: Rng) -> List<Text> {
  claim @adds_to(old self)

  start = @found.size
  @find_more(terms, edit rng)
  if @found.size == start {
    return [if start == 0 { "I have no answer to that." } else { "I have no more answers." }]
  }

  var rows = List<List<Text>>(), numbered = List<(Int, answers.Answer)>()
  for at in start..@found.size {
    rows.push(@listing(at + 1, @found[at]))
    numbered.push((at + 1, @found[at].answer))
  }

  listed: List<Text> = unicode.format_table(rows, []).lines().map(line => "{line}")
  listed + [""] + chart.draw(@request.line, numbered)
}
