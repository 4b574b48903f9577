import ./lexicon { Description, Lexicon }
import ./sounds
import ./taste { Taste }
import ./terms { Subject }
import ./vocabulary

const sample = """
  [plural thing]
  cats KATS +home, hats HATS, maps MAPS +sea, nets NETS +sea, pens PENZ, moons MOONZ +sea
  """

fn batches(subject: Subject?) -> List<List<Text>> {
  cat = Description { syllables: sounds.parse("KAT") }
  lexicon = Lexicon(vocabulary.parse(sample, none), Map.of_pairs([("cat", cat)]))
  var exchange = Exchange(0, Request { line: lexicon.readings("cat"), subject, taste: Taste {} })
  var rng = random.new(1)
  first = exchange.show_more(lexicon.terms, edit rng)
  [first, exchange.show_more(lexicon.terms, edit rng)]
}

test "answers on the subject come first, and the others say that they stray" {
  expect batches(:sea)[0] == [
    "  1.  maps  (exact)",
    "  2.  nets  (loose: A/EH)",
    "  3.  hats  (exact; off subject)",
    "  4.  pens  (loose: A/EH; off subject)",
    "",
    "  vowels    A",
    "     you   KAT",
    "       1   MAPS",
    "       2  ~NETS",
    "       3   HATS",
    "       4  ~PENZ",
  ]
}

test "an exact answer leads even if none is on the subject" {
  expect batches(:money)[0][0].ends_with("(exact; off subject)")
}

test "no answer is given twice" {
  expect batches(each(none, some(Subject.sea)))[1] == ["I have no more answers."]
}
