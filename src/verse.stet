// The lines written so far, and what they're about.
import ./terms { Subject }

// A line has a subject for each of its words that has one, so it may have the same one twice.
pub data Line { text: Text, subjects: List<Subject>, is_answer: Bool = false }

pub data Verse { lines: List<Line> = [], chosen_subject: Subject? = none }

// Unless the writer has chosen one, it's the subject of the most words. A tie goes to the one that
// got there first, so a verse isn't turned aside by a passing word.
pub fn Verse.subject(self) -> Subject? {
  claim if @chosen_subject is not none { result == @chosen_subject }

  if @chosen_subject is not none { return @chosen_subject }
  var votes = Map<Subject, Int>(), leader: Subject? = none, most = 0
  for subject in @lines.flat_map(line => line.subjects) {
    votes.increment(subject)
    if votes[subject] > most { (leader, most) = (subject, votes[subject]) }
  }

  leader
}

pub fn Verse.shown(self) -> List<Text> {
  if @lines.is_empty() { ["The verse is empty."] } else { @lines.map(line => "    {line.text}") }
}
