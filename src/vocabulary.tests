test "an entry has its heading's role, its subjects and its irregular forms" {
  [knife, fork] = parse(
    "# Tools\n[noun thing]\nknife NIGHF +battle / knives NIGHVZ, fork FORK\n",
    :food,
  ) else panic("expected two entries")
  expect knife.role == :noun(:thing, :singular) and knife.subjects == [:food, :battle]
  expect knife.irregular_forms == [Word("knives", "NIGHVZ")]
  expect fork.word == Word("fork", "FORK") and fork.subjects == [:food]
}

test "a verb's heading has its subjects and its objects" {
  :verb(verb) = parse("[verb creature > food]\neat EET", none)[0].role else panic("expected a verb")
  expect verb.subjects == Kinds.of([:person, :animal, :bird]) and verb.objects == Kinds.of([:food])
}

test "a mistake is reported with the text around it" {
  expect parse("fork FORK", none) fails Mistake { near: "fork FORK" }
  expect parse("[noun tool]", none) fails Mistake { near: "tool" }
  expect parse("[noun thing]\nkite KITE", none) fails Mistake { near: "kite KITE" }
  expect parse("[noun thing]\nkite KIGHT +sky", none) fails Mistake { near: "+sky" }
}

test "every built-in word is in lower case, and has a stress unless it's a little word" {
  for entry in built_in() {
    for word in [entry.word] + entry.irregular_forms {
      expect word.spelling == word.spelling.lower_ascii()
      expect entry.role.is_little() or word.syllables.any(syllable => syllable.sound.is_stressed)
    }
  }
}

test "both words of each pair can be used in answers" {
  usable =
    Set.of(built_in().filter(entry => entry.role.is_usable()).map(entry => entry.word.spelling))
  (_, contents) = files.first_where(((name, _)) => name == "pairs.txt") else panic("no pairs")
  pairs = parse_pairs(contents.utf8_lossy())
  paired = pairs.keys() + pairs.values().flat_map(followers => followers)
  expect paired.filter(spelling => not usable.has(spelling)) == []
}

test "each family has its own first word, and several words that are all in the vocabulary" {
  headwords = Set.of(built_in().map(entry => entry.word.spelling))
  (_, contents) = files.first_where(((name, _)) => name == "families.txt") else panic("no families")
  text = contents.utf8_lossy()
  expect parse_families(text).keys().filter(spelling => not headwords.has(spelling)) == []

  families = text.lines().filter(line => not line.starts_with("#")).map(line => line.words().list())
  expect families.all(members => members.size > 1)
  expect Set.of(families.map(members => members[0])).size == families.size
}
