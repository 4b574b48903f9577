fn said(text: Str) -> List<Word> {
  text.words()
    .map(respelling => Word(respelling.lower_ascii(), respelling) catch _ { panic("bad") })
}

fn chart_of(line: Str, replies: [Str]) -> List<Text> {
  var numbered = List<(Int, Answer)>()
  for at, reply in replies {
    numbered.push((at + 1, Answer.of(said(line), said(reply)) else panic("it should fit")))
  }

  draw(said(line), numbered)
}

test "vowels are lined up, and each slip is marked" {
  expect chart_of("PAY-per LAN-tern", ["TAY-bul MAN-erz", "STRAYNJ KUM WETH-er"]) == [
    "  vowels     AY     uh   A     uh",
    "     you    PAY-   per  LAN-  tern",
    "       1    TAY-   bul  MAN-   erz",
    "       2  STRAYNJ !KUM ~WETH-  er",
  ]
}

test "a long line is wrapped, and loses no syllable" {
  drawn = chart_of("PAY-per ".repeat(20), ["TAY-bul ".repeat(20)])
  expect drawn.all(text => text.size <= 80)
  expect drawn.join("\n").count("TAY-") == 20 and drawn.join("\n").count("bul") == 20
}
