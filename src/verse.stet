// The lines written so far, and what they're about.
import printf
import ./hearing { Draft }
import ./lines { Frame }
import ./terms { Subject }

// A line doesn't keep its sounds, since a lesson may change them. This is what they come from.
pub type Origin =
  | typed(Draft)
  | kept(terms: List<Size>, Frame)  // The answer's terms are given by their places in the lexicon.

// A line has a subject for each of its words that has one, so it may have the same one twice.
pub data Line { text: Text, subjects: List<Subject>, origin: Origin }

pub data Verse { lines: List<Line> = [], chosen_subject: Subject? = none }

// The verse has gained just this line, at its end. Only control characters are replaced in it.
pub spec fn Verse.adds_line(self, before: Verse, text: Str) -> Bool {
  @lines.last() is some(line)
    and @lines == before.lines + [line]
    and line.text == printf.replace_control_chars(text)
}

// It has the same text, subjects and part. Only a choice of reading may differ.
pub spec fn Line.is_same_as(self, before: Line) -> Bool {
  @text == before.text
    and @subjects == before.subjects
    and if before.origin is :typed(draft) {
      @origin.has_part_of(draft)
    } else {
      @origin == before.origin
    }
}

pub spec fn Origin.has_part_of(self, draft: Draft) -> Bool {
  self is :typed(own) and own.words == draft.words and own.scope == draft.scope
}

// It has the same lines, and so all that its subject goes by is the same.
pub spec fn Verse.is_same_as(self, before: Verse) -> Bool {
  @chosen_subject == before.chosen_subject
    and @lines.size == before.lines.size
    and every at, line in @lines { line.is_same_as(before.lines[at]) }
}

// The draft can stand for this line. A typed one keeps its part, which isn't an ending any more.
pub spec fn Verse.has_line(self, at: Int, draft: Draft) -> Bool {
  0 <= at < @lines.size
    and draft.scope is :between(_, _)
    and (@lines[at].origin is :kept(_, _) or @lines[at].origin.has_part_of(draft))
}

// How many words have each subject, and the subject that's ahead.
type Tally { votes: Map<Subject, Int> = Map(), leader: Subject? = none }

fn Tally.votes_for(self, subject: Subject?) -> Int {
  if subject is some(named) { @votes.get(named) else 0 } else { 0 }
}

spec fn Tally.is_led_by_most(self) -> Bool {
  every other: Subject { @votes_for(other) <= @votes_for(@leader) }
}

fn Tally.add_word(edit self, subject: Subject) {
  claim if (old self).is_led_by_most() { @is_led_by_most() }
  claim every other: Subject {
    @votes_for(other) == (old self).votes_for(other) + if other == subject { 1 } else { 0 }
  }

  @votes[subject] = @votes_for(subject) + 1
  if @votes_for(subject) > @votes_for(@leader) { @leader = subject }
}

// A line only changes the leader by putting another ahead, so a verse isn't turned aside by a
// passing word.
fn Tally.add_line(edit self, subjects: [Subject]) {
  claim if (old self).is_led_by_most() { @is_led_by_most() }
  claim every other: Subject {
    @votes_for(other) == (old self).votes_for(other) + subjects.count_of(other)
  }

  claim @leader == old @leader or @votes_for(@leader) > @votes_for(old @leader)

  before = @leader
  for subject in subjects { @add_word(subject) }

  if @votes_for(before) >= @votes_for(@leader) { @leader = before }
}

spec fn Verse.words_about(self, subject: Subject) -> Int {
  @lines.sum(line => line.subjects.count_of(subject))
}

// Unless the writer has chosen one, it's the subject of the most words.
pub fn Verse.subject(self) -> Subject? {
  claim if @chosen_subject is not none { result == @chosen_subject }
  claim if @chosen_subject is none {
    every other: Subject {
      @words_about(other) <= if result is some(leader) { @words_about(leader) } else { 0 }
    }
  }

  if @chosen_subject is not none { return @chosen_subject }
  var tally = Tally {}
  for at, line in @lines {
    invariant tally.is_led_by_most()
    invariant every other: Subject {
      tally.votes_for(other) == @lines[..at].sum(done => done.subjects.count_of(other))
    }

    tally.add_line(line.subjects)
  }

  tally.leader
}

pub fn Verse.shown(self) -> List<Text> {
  if @lines.is_empty() { ["The verse is empty."] } else { @lines.map(line => "    {line.text}") }
}

pub fn Verse.numbered(self, at: Size) -> Text { "Line {at + 1}: {@lines[at].text}" }
