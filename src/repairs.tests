import ./lexicon { Description }
import ./sounds

test "of the lessons that could move to one word, the first does, and the others stay" {
  var book = Notebook {}
  for (saved, respelling) in [
    ("\u{fe0f}dan", "DAN"),
    ("\u{200d}dan", "DON"),
    ("\u{fe0f}dan's", "DINZ"),
  ] {
    book.learn(:say(saved, Description { syllables: sounds.parse(respelling) }))
  }

  var on_file = copy book, lexicon = Lexicon([], book.taught)
  for lesson in mend_spellings(edit book, edit lexicon, []) { on_file.learn(lesson) }
  expect Set.of(book.taught.keys()) == Set.of(["dan", "\u{200d}dan", "\u{fe0f}dan's"])
  expect lexicon.readings("dan").map(word => sounds.respell(word.syllables)) == ["DAN"]
  expect on_file == book
}
