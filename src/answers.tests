fn paper_lantern() -> List<Word> { [Word("paper", "PAY-per"), Word("lantern", "LAN-tern")] }

fn verdict_on(words: [Word]) -> Text? { Answer.of(paper_lantern(), words)?.verdict() }

test "table manners is exact for paper lantern" {
  expect verdict_on([Word("table", "TAY-bul"), Word("manners", "MAN-erz")]) == "exact"
}

test "words may be divided in other places than the line's" {
  expect verdict_on([Word("break", "BRAYK"), Word("a", "uh"), Word("habit", "HAB-ut")]) == "exact"
}

test "a loose answer names each kind of slip" {
  expect verdict_on([Word("rainy", "RAY-nee"), Word("weather", "WETH-er")]) == "loose: ee/uh, A/EH"
  expect verdict_on([Word("waves", "WAYVZ"), Word("come", "KUM"), Word("after", "AF-ter")])
    == "loose: stress"
}

test "the same vowels in another order aren't exact" {
  expect verdict_on([Word("magic", "MAJ-uk"), Word("table", "TAY-bul")]) == "loose: A/AY"
}

test "an answer that's too short, or that repeats a word of the line, is refused" {
  table_word = Word("table", "TAY-bul")
  expect verdict_on([table_word]) is none
  expect verdict_on([table_word, Word("lantern", "LAN-tern").with_s()]) is none
}

// Returns an answer to a line of this many syllables, of which the first few differ.
fn answer_with(syllable_count: Size, differences: Size) -> Answer? {
  said = List.filled(differences, Word("net", "NET"))
    + List.filled(syllable_count - differences, Word("map", "MAP"))
  Answer.of(List.filled(syllable_count, Word("cat", "KAT")), said)
}

test "an answer may differ in half of its syllables, or in one, and no more" {
  (syllable_count, limit) = each((1, 1), (2, 1), (3, 1), (4, 2), (5, 2), (6, 3))
  differences = each(0..=syllable_count)
  expect (answer_with(syllable_count, differences) is not none) == (differences <= limit)
}

test "a slip is the same in both directions" (one: Sound, other: Sound) {
  expect slip_between(one, other) == slip_between(other, one)
}
