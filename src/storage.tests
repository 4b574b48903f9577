test "a notebook reads back as it was written" (
  leanings: Map<Slip, Leaning>,
  spelling: Text,
  like: List<Text>,
) {
  var book = Notebook { taste: Taste { leanings } }
  syllables = sounds.parse(each("ZOR-ber", "AY-uh", "SKWEER-ing"))
  book.learn(:say(spelling, Description { syllables, like }))
  expect decode(encode(book)) == book
}

test "a notebook that has no list of what words are like opens with all its words and taste" {
  book = decode(`{"words":{"harbour":"AR-uh"},"leanings":[["stress",2]]}`)
  expect book.taught
    == Map.of_pairs([("harbour", Description { syllables: sounds.parse("AR-uh") })])
  expect book.taste.leanings.get(:stress) == 2
}

test "a damaged notebook is refused" {
  damaged = each("", "[]", `{"words":{"a":"x"}}`, `{"leanings":[["stress",9]]}`, `{"other":1}`)
  expect decode(damaged) fails Damaged { .. }
  expect decode(`{"like":{"a":["b"]}}`) fails Damaged { .. }
}
