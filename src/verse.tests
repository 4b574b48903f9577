fn about(subjects: [Subject]) -> Line { Line { text: "", subjects } }

test "the subject is that of the most words, and holds on a tie" {
  expect Verse {}.subject() is none
  expect Verse { lines: [about([:home, :sea, :sea])] }.subject() == :sea
  expect Verse { lines: [about([:sea]), about([:home])] }.subject() == :sea
  expect Verse { lines: [about([:sea]), about([:home, :home])] }.subject() == :home
}

test "no subject has more words than the verse's" (subjects: List<Subject>) {
  leader = Verse { lines: [about(subjects)] }.subject()
  for other in subjects {
    expect subjects.count(one => one == other) <= subjects.count(one => leader == one)
  }
}
