test "a notebook reads back as it was written" (leanings: Map<Slip, Leaning>, spelling: Text) {
  var book = Notebook { taste: Taste { leanings } }
  book.learn(:say(spelling, sounds.parse(each("ZOR-ber", "AY-uh", "SKWEER-ing"))))
  expect decode(encode(book)) == book
}

test "a damaged notebook is refused" {
  damaged = each("", "[]", `{"words":{"a":"x"}}`, `{"leanings":[["stress",9]]}`, `{"other":1}`)
  expect decode(damaged) fails Damaged { .. }
}
