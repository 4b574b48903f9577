fn about(subjects: [Subject]) -> Line { Line { text: "", subjects, origin: :kept([], Frame {}) } }

test "the subject is that of the most words, and holds on a tie" {
  expect Verse {}.subject() is none
  expect Verse { lines: [about([:home, :sea, :sea])] }.subject() == :sea
  expect Verse { lines: [about([:sea]), about([:home])] }.subject() == :sea
  expect Verse { lines: [about([:sea]), about([:home, :home])] }.subject() == :home
}

test "no subject has more words than the verse's" (subjects: List<Subject>) {
  leader = Verse { lines: [about(subjects)] }.subject()
  for other in subjects {
    expect subjects.count(one => one == other) <= subjects.count(one => leader == one)
  }
}

test "a tie leaves the subject as it was, even if the other one led partway through the line" {
  expect Verse { lines: [about([:sea]), about([:home, :home, :sea])] }.subject() == :sea
}

// Returns the lines that a number's six digits in base 4 stand for. A digit is a word with one of
// three subjects, or the start of a new line.
fn small_verse(number: Int) -> List<Line> {
  var lines: List<Line> = [about([])]
  for place in 0..6 {
    digit = number / 4.pow(place) % 4
    if digit == 3 {
      lines.push(about([]))
    } else {
      lines[lines.size - 1].subjects.push(Subject.all[digit])
    }
  }

  lines
}

test "in every small verse, a line only changes the subject to one that then has more words" {
  for number in 0..4.pow(6) {
    var verse = Verse {}, so_far = List<Subject>()
    for line in small_verse(number) {
      before = verse.subject()
      verse.lines.push(line)
      so_far.extend(line.subjects)
      most = Subject.all.map(subject => so_far.count(one => one == subject)).max()
      expect so_far.count(one => verse.subject() == one) == most
      if so_far.count(one => before == one) == most { expect verse.subject() == before }
    }
  }
}
