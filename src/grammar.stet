// The grammar of answers, as a machine that reads one word at a time. It checks agreement, and that
// each word goes with the kind of noun that it's about.
import ./terms { Agreement, Determiner, Kind, Kinds, Manner, Number, Tense, Term, Verb, every_kind }

// Each stage is shown by a phrase that reaches it.
pub table Stage | can_end: Bool {
  start         | false
  wants_clause  | false  // we run when
  after_and     | false  // we run and
  wants_noun    | false  // we hold
  determined    | false  // we hold the
  described     | false  // we hold the old
  modified      | false  // we hold the old paper
  title         | true   // paper lantern
  subject       | true   // the lantern
  pronoun       | false  // we
  wants_verb    | false  // we never
  after_modal   | false  // we will
  wants_base    | false  // we will never
  wants_to      | false  // we try
  infinitive    | false  // we try to
  after_be      | false  // we are
  predicate     | true   // we run
  placed        | true   // we run in the rain
  finished      | true   // we run in the rain tonight
}

// Where the noun that's being built will go.
pub type Slot = subject | object | last

pub type State {
  pub readonly stage: Stage = :start,
  pub readonly slot: Slot = :subject,
  is_first_phrase: Bool = true,

  // The noun that's being built, or has just been.
  wanted: Kinds = every_kind,
  determiner: Determiner? = none,
  takes_of: Bool = false,

  // The clause. A command's subject is "you".
  subject: Kind = :person,
  agreement: Agreement? = none,
  tense: Tense? = none,
  manner: Manner? = none,
  needs_verb: Bool = false,      // a conjunction has promised a whole clause
  is_subordinate: Bool = false,  // so it takes no modal, as "till I'll go" would
  has_verb: Bool = false,        // it has a verb with a tense, or is a command
  is_negated: Bool = false,
}

pub fn State.new() -> State { State {} }

// "A garden of sorrow" is a figure of speech, but "a hammer of sorrow" is noise.
const kinds_that_take_of =
  Kinds.of([:place, :water, :light, :fire, :weather, :time, :sound, :words])

const kinds_after_of = Kinds.of([:feeling])

// One can be "by the fire", but hardly "for thieves".
const kinds_to_be_at = Kinds.of([:place, :ground, :water, :fixture, :vehicle, :fire, :plant])

pub fn State.can_end(self) -> Bool { @stage.can_end and not @needs_verb }

// Returns the state after a comma, which starts a new phrase.
pub fn State.after_pause(self) -> State? {
  if not @can_end() or @stage == :title { return none }
  State { is_first_phrase: false, tense: @tense }
}

fn State.at(self, stage: Stage) -> State { State { ..self, stage } }

fn State.wanting_noun(self, slot: Slot, wanted: Kinds) -> State {
  State { ..self, stage: :wants_noun, slot, wanted, determiner: none, takes_of: false }
}

fn State.wants_subject(self) -> Bool { @stage is :start | :wants_clause | :after_and }

// Returns the state in which a noun or a word before one is read, if such a word can come next.
fn State.in_noun_phrase(self, term: Term) -> State? {
  if @wants_subject() { return @wanting_noun(:subject, every_kind) }
  if @stage is not :wants_noun | :determined | :described | :modified { return none }
  if @stage == :determined and @determiner is some(article) and article is :a | :an {
    if term.word.starts_with_vowel() != (article == :an) { return none }
  }

  self
}

fn State.narrowed(self, stage: Stage, fits: Kinds) -> State? {
  wanted = @wanted.shared_with(fits)
  if wanted.is_empty() { none } else { State { ..self, stage, wanted } }
}

fn allows(determiner: Determiner?, number: Number) -> Bool {
  given = determiner else return number != :singular
  match number {
    :singular => given.singular
    :plural => given.plural
    :only_plural => given.only_plural
    :mass => given.mass
  }
}

fn State.after_noun(self, kind: Kind, number: Number) -> State? {
  if not @wanted.has(kind) { return none }
  if kind == :time and number == :plural and @slot == :last and @determiner is none { return none }
  if not allows(@determiner, number) {
    // A singular noun can only do without a determiner if it's the whole answer.
    is_title = @determiner is none and @slot == :subject and @is_first_phrase and not @needs_verb
    return if is_title { @at(:title) } else { none }
  }

  after = State { ..self, takes_of: kinds_that_take_of.has(kind) }
  agreement: Agreement = if number is :plural | :only_plural { :plural } else { :third }
  match @slot {
    :subject => State { ..after, stage: :subject, subject: kind, agreement }
    :object => after.at(:predicate)
    :last => after.at(:placed)
  }
}

fn State.after_pronoun(self, stage: Stage, agreement: Agreement?) -> State? {
  if not @wants_subject() { return none }
  State { ..self, stage, subject: :person, agreement, takes_of: false }
}

// Returns the state once the clause has its tense, which has to be that of the clause before.
fn State.in_tense(self, tense: Tense) -> State? {
  if @tense is some(earlier) and earlier != tense { return none }
  State { ..self, tense, needs_verb: false, has_verb: true, takes_of: false }
}

// After a modal, and in a command, a verb takes the form that it has after "you".
fn State.before_base_verb(self, stage: Stage) -> State? {
  State { ..try @in_tense(:present), stage, agreement: :plural }
}

fn State.after_modal(self) -> State? {
  if @is_subordinate { none } else { @before_base_verb(:after_modal) }
}

fn State.before_predicate(self, tense: Tense) -> State? {
  State { ..try @in_tense(tense), stage: :after_be, manner: :state }
}

fn State.agreeing_with(self, verb: Verb) -> State? {
  has_subject = @stage is :subject | :pronoun | :wants_verb | :after_and and @agreement is not none
  match verb.form {
    :base if @stage == :infinitive => if verb.manner == :intent { none } else { self }
    :base if @stage is :start | :after_modal | :wants_base => @before_base_verb(@stage)
    :base => if has_subject and @agreement != :third { @in_tense(:present) } else { none }
    :with_s => if has_subject and @agreement == :third { @in_tense(:present) } else { none }
    :past => if has_subject { @in_tense(:past) } else { none }
    :with_ing => {
      can_follow = @stage is :start | :subject | :after_be and not @needs_verb
      if can_follow and verb.manner != :state { self } else { none }
    }
  }
}

fn State.after_verb(self, verb: Verb) -> State? {
  if not verb.subjects.has(@subject) { return none }
  after = State { ..try @agreeing_with(verb), manner: verb.manner, takes_of: false }
  if verb.manner == :intent { return after.at(:wants_to) }
  if verb.objects.is_empty() {
    after.at(:predicate)
  } else {
    after.wanting_noun(:object, verb.objects)
  }
}

// A conjunction opens an answer, or joins two clauses.
fn State.after_conjunction(self, stage: Stage) -> State? {
  is_opening = @stage == :start and @is_first_phrase
  if not is_opening and not (@can_end() and @has_verb) { return none }
  is_subordinate = stage == :wants_clause
  State {
    ..self,
    stage,
    is_subordinate,
    manner: none,
    needs_verb: true,
    has_verb: false,
    is_negated: false,
    takes_of: false,
  }
}

fn State.after_and(self) -> State? {
  if @stage == :subject and not @needs_verb { return @wanting_noun(:last, Kinds.of([@subject])) }
  @after_conjunction(:after_and)
}

fn State.after_frequency(self) -> State? {
  if @stage is :subject | :pronoun { return @at(:wants_verb) }
  if @stage == :after_modal { @at(:wants_base) } else { none }
}

fn State.after_role(self, term: Term) -> State? {
  has_subject = @stage is :subject | :pronoun
  is_moving = @stage == :predicate and @manner == :motion
  can_take_adverb = @stage is :predicate | :placed and @manner is not none
  match term.role {
    :determiner(determiner) => {
      before = try @in_noun_phrase(term)
      if before.stage == :wants_noun {
        State { ..before, stage: :determined, determiner }
      } else {
        none
      }
    }
    :adjective(fits) if @stage == :after_be => if fits.has(@subject) {
      @at(:predicate)
    } else {
      none
    }
    :adjective(fits) => {
      before = try @in_noun_phrase(term)
      if before.stage is :described | :modified { none } else { before.narrowed(:described, fits) }
    }
    :modifier(fits) => {
      before = try @in_noun_phrase(term)
      if before.stage == :modified { none } else { before.narrowed(:modified, fits) }
    }
    :noun(kind, number) => (try @in_noun_phrase(term)).after_noun(kind, number)
    :pronoun(agreement) => @after_pronoun(:pronoun, agreement)
    :pronoun_with_be => (try @after_pronoun(:pronoun, none)).before_predicate(:present)
    :pronoun_with_modal => (try @after_pronoun(:pronoun, none)).after_modal()
    :object_pronoun(fits) => {
      if @stage != :wants_noun or @wanted.shared_with(fits).is_empty() { return none }
      if @slot == :object { return @at(:predicate) }
      if @manner is not none and @wanted.has(:person) and fits.has(:person) {
        @at(:placed)
      } else {
        none
      }
    }
    :verb(verb) => @after_verb(verb)
    :be(agreement, tense) => {
      if has_subject and @agreement == agreement { @before_predicate(tense) } else { none }
    }
    :modal => if has_subject { @after_modal() } else { none }
    :to => if @stage == :wants_to { @at(:infinitive) } else { none }
    :preposition(fits) if @stage == :after_be =>
      @wanting_noun(:last, fits).narrowed(:wants_noun, kinds_to_be_at)
    :preposition(fits) => {
      can_follow = @stage is :start | :subject | :predicate and not @needs_verb
      if can_follow { @wanting_noun(:last, fits) } else { none }
    }
    :direction(fits) => if is_moving { @wanting_noun(:last, fits) } else { none }
    :of => {
      if @takes_of and @can_end() { @wanting_noun(:last, kinds_after_of) } else { none }
    }
    :way => if is_moving { State { ..self, manner: :action, takes_of: false } } else { none }
    :adverb => if can_take_adverb {
      State { ..self, stage: :finished, takes_of: false }
    } else {
      none
    }
    :how => {
      if not can_take_adverb or @manner == :state { return none }
      State { ..self, stage: :finished, takes_of: false }
    }
    :frequency => @after_frequency()
    :also => @after_and()
    :conjunction => @after_conjunction(:wants_clause)
    :unused_noun | :heard => none
  }
}

// Returns the state after one more word, or none if that word can't come next.
pub fn State.after(self, term: Term) -> State? {
  after = try @after_role(term)
  if not term.is_negative() { return after }
  if @is_negated { none } else { State { ..after, is_negated: true } }
}

// Whether the terms make a whole answer, with a comma after those at the given positions.
pub fn is_grammatical(terms: [Term], pauses: [Size]) -> Bool {
  var state = State()
  for at, term in terms {
    state = state.after(term) else return false
    if pauses.has(at) { state = state.after_pause() else return false }
  }

  state.can_end()
}
