// Assembles answers from left to right, by a beam search over the syllables of the line.
import random { Rng }
import ./answers { Answer, slip_between }
import ./grammar { Stage, State }
import ./sounds { Sound, Syllable, Vowel }
import ./taste { Taste }
import ./terms { Subject, Term }
import ./words { Word }

pub data Request {
  line: List<Word>,          // the part of it that's answered, which may be all of it
  outside: List<Word> = [],  // its other words, which only have to be kept out of the answers
  subject: Subject?,
  taste: Taste,
}

fn Request.rules_out(self, word: Word) -> Bool {
  @line.any(own => word.repeats(own)) or @outside.any(own => word.repeats(own))
}

// What one search has to find: an exact answer or a loose one, and maybe one on the subject.
pub data Goal { is_exact: Bool, needs_subject: Bool }

// The cheapest answer wins. Every word costs something, so longer words are preferred.
const on_subject_cost = 4
const neutral_cost = 10
const off_subject_cost = 20
const little_word_cost = 5
const ramble_surcharge = 4  // for words that can be tacked on to almost anything
const pair_discount = 12
const pause_cost = 22
const end_rhyme_discount = 4
const echo_discount = 2
const jitter = 4

const beam_width = 16

// An answer doesn't use a word again until this many others have passed.
const words_between_repeats = 12

// A term that fits the line from some syllable on.
data Candidate { term: Size, cost: Int, slips: Int, is_on_subject: Bool }

// The start of an answer. Its words are found by following `previous` through the search's trail.
data Partial {
  state: State,
  cost: Int = 0,
  slips: Int = 0,
  is_on_subject: Bool = false,
  term: Size? = none,  // none at the start and for a pause
  previous: Size? = none,
  pair_start: Size? = none,  // the last term other than a determiner, if it has followers
}

// The best partial answers that end at one syllable. They only compete with others that have come
// as far in the grammar and toward the goal, or cheap dead ends would crowd out the rest.
type Beam { groups: Map<Int, List<Partial>> = Map() }

fn Partial.group(self) -> Int {
  place = Int(@state.slot) * Stage.all.size + Int(@state.stage)
  place * 4 + (if @slips > 0 { 2 } else { 0 }) + (if @is_on_subject { 1 } else { 0 })
}

// `is_allowed` is slow, so it's only asked about a partial answer that would get in.
fn Beam.offer(edit self, partial: Partial, is_allowed: fn() -> Bool) {
  edit group = @groups.get_or_insert(partial.group(), [])
  if group.size == beam_width and group[beam_width - 1].cost <= partial.cost { return }
  rival = group.find_where(
    other => other.state == partial.state and other.pair_start == partial.pair_start
  )
  if rival is some(at) and group[at].cost <= partial.cost { return }
  if not is_allowed() { return }

  if rival is some(at) { _ = group.remove(at) }
  group.insert(group.partition_point(other => other.cost <= partial.cost), partial)
  group.truncate(beam_width)
}

fn Beam.partials(self) -> List<Partial> { @groups.values().flat_map(group => group) }

fn is_about(term: Term, subject: Subject?) -> Bool {
  subject is some(wanted) and term.subjects.has(wanted)
}

fn term_cost(term: Term, subject: Subject?) -> Int {
  rambles = term.role is :adverb | :how | :conjunction | :also | :preposition(_) | :frequency
  surcharge = if rambles { ramble_surcharge } else { 0 }
  if term.role.is_little() { return little_word_cost + surcharge }
  if is_about(term, subject) { return on_subject_cost + surcharge }
  (if term.subjects.is_empty() or subject is none { neutral_cost } else { off_subject_cost })
    + surcharge
}

fn index_of(sound: Sound) -> Size {
  Int(sound.vowel) * 2 + if sound.is_stressed { 1 } else { 0 }
}

// Returns what each sound costs in the place of the wanted one, by its index.
fn costs_in_place_of(wanted: Sound, taste: Taste, goal: Goal) -> List<Int?> {
  List.filled_by(Vowel.all.size * 2, index => {
    given = Sound { vowel: Vowel.all[index / 2], is_stressed: index % 2 == 1 }
    match slip_between(wanted, given) {
      none => some(0)
      some(slip) => if goal.is_exact { none } else { taste.cost(slip) }
    }
  })
}

type Search {
  terms: [Term],
  syllables: List<Syllable>,
  sound_costs: List<List<Int?>>,  // for each syllable
  priced: List<Candidate>,        // every term that may be used, before it's fitted to the line
  trail: List<Partial> = [],
}

// A matching vowel rings truer if what follows it matches too, most of all at the end of the line.
fn discount(given: Syllable, wanted: Syllable, is_last: Bool) -> Int {
  if is_last and given.coda == wanted.coda and given.nucleus == wanted.nucleus {
    return end_rhyme_discount
  }

  is_echo = (given.coda == wanted.coda and not given.coda.is_empty())
    or (given.nucleus == "er" and wanted.nucleus == "er")
  if is_echo { echo_discount } else { 0 }
}

fn Search.fitted(self, priced: Candidate, start: Size) -> Candidate? {
  own = @terms[priced.term].word.syllables
  if own.size > @syllables.size - start { return none }
  var candidate = priced
  for offset, syllable in own {
    at = start + offset
    candidate.cost += try @sound_costs[at][index_of(syllable.sound)]
    if syllable.sound != @syllables[at].sound {
      candidate.slips += 1
    } else {
      candidate.cost -= discount(syllable, @syllables[at], at == @syllables.size - 1)
    }
  }

  candidate
}

// Determiners may come again, as "the" does in most sentences.
fn Search.would_repeat(self, partial: Partial, term: Term) -> Bool {
  if term.role is :determiner(_) { return false }
  var step = partial
  for _ in 0..words_between_repeats {
    if step.term is some(earlier) and @terms[earlier].word.repeats(term.word) { return true }
    step = @trail[step.previous else break]
  }

  false
}

// Returns the beam's partial answers, and after them those that go on to a pause.
fn Search.with_pauses(edit self, beam: Beam) -> List<Partial> {
  var paused = Beam {}
  partials = beam.partials()
  for partial in partials {
    state = partial.state.after_pause() else continue
    @trail.push(partial)
    cost = partial.cost + pause_cost
    paused.offer(
      Partial { ..partial, state, cost, term: none, pair_start: none, previous: @trail.size - 1 },
      () => true,
    )
  }

  partials + paused.partials()
}

// Returns the partial answer, which has to be the last in the trail, with one more word.
fn Search.extended(self, partial: Partial, candidate: Candidate) -> Partial? {
  term = @terms[candidate.term]
  state = try partial.state.after(term)
  is_paired = partial.pair_start is some(first) and @terms[first].followers.has(term.headword)
  pair_start: Size? = match term.role {
    :determiner(_) => partial.pair_start
    else => if term.followers.is_empty() { none } else { candidate.term }
  }

  Partial {
    state,
    cost: partial.cost + candidate.cost - if is_paired { pair_discount } else { 0 },
    slips: partial.slips + candidate.slips,
    is_on_subject: partial.is_on_subject or candidate.is_on_subject,
    term: candidate.term,
    previous: @trail.size - 1,
    pair_start,
  }
}

// Returns the partial answers that reach the end of the line.
fn Search.run(edit self) -> List<Partial> {
  max_slips = answers.max_slips(@syllables.size)
  var beams = List.filled(@syllables.size + 1, Beam {})
  beams[0].offer(Partial { state: State() }, () => true)
  for at in 0..@syllables.size {
    candidates = @priced.filter_map(priced => @fitted(priced, at))
    for partial in @with_pauses(replace(edit beams[at], Beam {})) {
      @trail.push(partial)
      for candidate in candidates {
        if partial.slips + candidate.slips > max_slips { continue }
        term = @terms[candidate.term]
        longer = @extended(partial, candidate) else continue
        beams[at + term.word.syllables.size].offer(longer, () => not @would_repeat(partial, term))
      }
    }
  }

  beams[@syllables.size].partials()
}

// An answer, with the terms that it was made from.
pub data Found { answer: Answer, terms: List<Term> }

pub fn Found.is_about(self, subject: Subject) -> Bool {
  @terms.any(term => is_about(term, subject))
}

fn Search.read_back(self, last: Partial, line: [Word]) -> Found {
  var steps: List<Partial> = [last]
  while steps[steps.size - 1].previous is some(previous) { steps.push(@trail[previous]) }

  var used = List<Term>(), pauses = List<Size>()
  for step in reverse steps {
    if step.term is some(term) {
      used.push(@terms[term])
    } else if not used.is_empty() {
      pauses.push(used.size - 1)
    }
  }

  answer = Answer.of(line, used.map(term => term.word), pauses)
    else panic("the search only uses words that fit the line and aren't in it")
  Found { answer, terms: used }
}

// The search keeps to these rules as it goes, and its answer is checked against them at the end.
pub fn Found.suits(self, request: Request) -> Bool {
  claim if result {
    every slip in @answer.slips() {
      request.taste.leaning(slip) > -2 and not taste.is_no_rhyme(slip)
    }
  }

  // The verdict is about this very line, and the words that are printed are the ones that parse.
  claim if result { @answer.line == request.line }
  claim if result {
    @answer.words == @terms.map(term => term.word)
      and grammar.is_grammatical(@terms, @answer.pauses)
  }

  // No word of the writer's comes back, from inside the part or outside it.
  claim if result {
    every word in @answer.words {
      every own in request.line + request.outside { not word.repeats(own) }
    }
  }

  @answer.line == request.line
    and not @answer.words.any(word => request.rules_out(word))
    and @answer.words == @terms.map(term => term.word)
    and grammar.is_grammatical(@terms, @answer.pauses)
    and @answer.slips().all(slip => request.taste.cost(slip) is not none)
}

// Returns the best answer that it finds, which uses neither the line's words nor the spent ones.
pub fn best(terms: [Term], request: Request, goal: Goal, spent: [Word], edit rng: Rng) -> Found? {
  claim if result is some(found) { found.suits(request) }

  var priced = List<Candidate>()
  for index, term in terms {
    if request.rules_out(term.word) { continue }
    if spent.any(used => term.word.repeats(used)) { continue }
    cost = term_cost(term, request.subject) + rng.below(jitter)
    priced.push(Candidate {
      term: index,
      cost,
      slips: 0,
      is_on_subject: is_about(term, request.subject),
    })
  }

  syllables = words.syllables_of(request.line)
  sound_costs = syllables.map(syllable => costs_in_place_of(syllable.sound, request.taste, goal))
  var search = Search { terms, syllables, sound_costs, priced }
  whole = search.run().filter(partial => {
    partial.state.can_end()
      and (partial.slips == 0) == goal.is_exact
      and (partial.is_on_subject or not goal.needs_subject)
  })

  found = search.read_back(try whole.min_by(partial => partial.cost), request.line)
  if not found.suits(request) {
    panic("the search keeps to the grammar and the writer's taste, and avoids their words")
  }

  found
}
