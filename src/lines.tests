fn spellings(line: Str) -> List<Text> {
  split(line, word => word == "'cause").map(typed => typed.spelling)
}

test "case and punctuation are dropped" {
  expect spellings("  Paper-lantern,\t“GLOW”… now!") == ["paper", "lantern", "glow", "now"]
  expect spellings(each("", "?!", " * '' ")).is_empty()
}

test "apostrophes are kept, but not quotation marks" {
  expect spellings("’Cause I’m 'home'") == ["'cause", "i'm", "home"]
}

test "numbers and accented words are kept whole, so that they can be asked about" {
  expect spellings("99 CAFE\u{301}S") == ["99", "cafés"]
}

test "a star marks the word after it" {
  expect split("only *you* know", _ => true).map(typed => typed.is_starred) == [false, true, false]
}

test "no word is empty or holds a character that's unsafe to print" (line: Text) {
  for spelling in spellings(line) {
    expect not spelling.is_empty() and not spelling.char_list().any(c => c.is_unsafe_to_print())
  }
}

test "a word keeps its own apostrophe at either end of a quotation" {
  expect spellings("''cause I said'") == ["'cause", "i", "said"]
  expect spellings("'just 'cause' has no 'cause'") == ["just", "'cause", "has", "no", "cause"]
}

// What a line may be made of, and what each piece leaves of itself in the words.
table Piece   | typed: Str | left: Str {
  letter      | "a"        | "a"
  capital     | "É"        | "é"
  digit       | "7"        | "7"
  ampersand   | "&"        | "&"
  percent     | "%"        | "%"
  plus        | "+"        | "+"
  equals      | "="        | "="
  at          | "@"        | "@"
  number      | "#"        | "#"
  degrees     | "°"        | "°"
  times       | "×"        | "×"
  dollars     | "$"        | "$"
  euros       | "€"        | "€"
  soft_hyphen | "\u{ad}"   | ""
  space       | " "        | " "
  comma       | ","        | " "
  dash        | "—"        | " "
  slash       | "/"        | " "
  ornament    | "♪"        | " "
}

test "all that's said aloud is kept, and words are only divided where a reader would" (
  pieces: List<Piece>,
) {
  expected = pieces.map(piece => piece.left).join("")
  expect spellings(pieces.map(piece => piece.typed).join(""))
    == expected.words().map(word => "{word}")
}
