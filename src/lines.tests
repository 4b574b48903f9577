fn spellings(line: Str) -> List<Text> {
  split(line, word => word == "'cause").map(typed => typed.spelling)
}

test "case and punctuation are dropped" {
  expect spellings("  Paper-lantern,\t“GLOW”… now!") == ["paper", "lantern", "glow", "now"]
  expect spellings(each("", "?!", " * '' ")).is_empty()
}

test "apostrophes are kept, but not quotation marks" {
  expect spellings("’Cause I’m 'home'") == ["'cause", "i'm", "home"]
}

test "numbers and accented words are kept whole, so that they can be asked about" {
  expect spellings("99 CAFE\u{301}S") == ["99", "cafés"]
}

test "a star marks the word after it" {
  expect split("only *you* know", _ => true).map(typed => typed.is_starred) == [false, true, false]
}

test "no word is empty or holds a character that's unsafe to print" (line: Text) {
  for spelling in spellings(line) {
    expect not spelling.is_empty() and not spelling.char_list().any(c => c.is_unsafe_to_print())
  }
}

test "a word keeps its own apostrophe at either end of a quotation" {
  expect spellings("''cause I said'") == ["'cause", "i", "said"]
  expect spellings("'just 'cause' has no 'cause'") == ["just", "'cause", "has", "no", "cause"]
}

// What a line may be made of, and what each piece leaves of itself in the words.
table Piece   | typed: Str          | left: Str {
  letter      | "a"                 | "a"
  capital     | "É"                 | "é"
  digit       | "7"                 | "7"
  ampersand   | "&"                 | "&"
  percent     | "%"                 | "%"
  plus        | "+"                 | "+"
  equals      | "="                 | "="
  at          | "@"                 | "@"
  number      | "#"                 | "#"
  degrees     | "°"                 | "°"
  times       | "×"                 | "×"
  dollars     | "$"                 | "$"
  euros       | "€"                 | "€"
  soft_hyphen | "\u{ad}"            | ""
  space       | " "                 | " "
  comma       | ","                 | " "
  dash        | "—"                 | " "
  slash       | "/"                 | " "
  ornament    | "♪"                 | " "
  heart       | "❤\u{fe0f}"         | " "
  number_key  | "#\u{fe0f}\u{20e3}" | " "
  digit_key   | "7\u{fe0f}\u{20e3}" | " 7\u{fe0f}\u{20e3} "
}

test "all that's said aloud is kept, and words are only divided where a reader would" (
  pieces: List<Piece>,
) {
  expected = pieces.map(piece => piece.left).join("")
  expect spellings(pieces.map(piece => piece.typed).join(""))
    == expected.words().map(word => "{word}")
}

fn characters_with(property: Str) -> List<Char> {
  ranges = unicode.property_ranges(property) else panic("expected a property")
  var found = List<Char>()
  for range in ranges.chunks(2) {
    for code in range[0]..=range[1] { found.push(Char.of(u32(code)) else panic("not a character")) }
  }

  found
}

// What may follow an emoji's first character: a style, a key cap, a skin tone, a joined emoji, and
// the tags of a flag.
const emoji_endings: List<Text> = [
  "",
  "\u{fe0f}",
  "\u{fe0e}",
  "\u{fe0f}\u{20e3}",
  "\u{20e3}",
  "\u{1f3fd}",
  "\u{fe0f}\u{200d}♀\u{fe0f}",
  "\u{e0067}\u{e0062}\u{e007f}",
]

test "every emoji divides words, and is silent unless it's a digit or a letter" {
  ending = each(emoji_endings)
  for first in characters_with("Emoji") {
    // Without one of these, it's a plain #, * or digit.
    if Int(first) < 128 and not ending.contains("\u{fe0f}") and ending != "\u{20e3}" { continue }
    emoji = "{first}{ending}"
    is_said = first.is_digit() or unicode.is_letter(first)
    for line in ["_", "_sun_moon_", "*_you _*me", "'_' '_sun_'", "_'cause__oh", "x_$_"] {
      var typed = split(line.replace("_", emoji), word => word == "'cause")
      if is_said {
        typed.retain(word => not word.spelling.starts_with("{first}"))
      }

      expect typed == split(line.replace("_", " "), word => word == "'cause")
    }
  }
}

test "what can't be seen by itself is never a word, and never hides the word after it" {
  for unseen in ["Default_Ignorable_Code_Point", "Mn", "Me"].flat_map(characters_with) {
    expect spellings("{unseen} '{unseen}'{unseen} *{unseen}{unseen} !{unseen}").is_empty()
    expect spellings("{unseen}sun '{unseen}moon' {unseen}'cause") == ["sun", "moon", "'cause"]
  }
}

test "a word keeps a mark that follows one of its letters, as it does in a notebook" {
  word = each("q\u{301}", "हिंदी", "葛\u{e0100}", "1\u{fe0f}\u{20e3}", "ℹ\u{fe0f}")
  expect spellings("oh {word}!") == ["oh", word]
}

fn has_own_apostrophe(word: Str) -> Bool { word is "'cause" | "runnin'" }

fn part_of(line: Str) -> Text? {
  marked = try bracketed(line, has_own_apostrophe)
  expect marked.text == line.replace("[", "").replace("]", "")
  part = copy split(marked.text, has_own_apostrophe)[marked.start..marked.end]
  part.map(typed => "{if typed.is_starred { "*" } else { "" }}{typed.spelling}").join(" ")
}

test "brackets may be anywhere in a line, and next to anything that isn't a word" {
  expect part_of("a paper lantern") is none
  expect part_of(
    each(
      "[paper lantern]",
      "We built a [Paper lantern], didn't we?",
      "a[ paper lantern ]glows",
      "tissue-[paper lantern]—oh",
      "oh, '[paper lantern]' it's not",
      "[“paper lantern…”]",
    )
  ) == "paper lantern"
  expect part_of(each("was [only *you]", "was [only *you]*")) == "only *you"
  expect part_of("only *[you]") == "*you"
  expect part_of(each("['cause I'm runnin']", "'['cause I'm runnin']'")) == "'cause i'm runnin'"
}

test "brackets that don't make one pair around whole words are refused" {
  expect part_of(each("a [paper", "a paper] lantern", "a] paper [b", "[a [b]")) fails :unmatched
  expect part_of(each("[a] paper [lantern]", "[a [paper] lantern]")) fails :several
  expect part_of(each("[]", "paper [...] lantern", "a [*] b", "a [ ' ] b")) fails :empty
  expect part_of(
    each(
      "pa[per lantern]",
      "[paper lan]tern",
      "pa[]per",
      "[lantern]'s",
      "[don']t",
      "don[']t",
      "'[cause]",
      "[runnin]’",
      "[cafe]\u{301}",
      "pa\u{ad}[per]",
      "$[5]",
    )
  ) fails :inside_word
}

fn typed_as(pieces: [Piece]) -> Text { pieces.map(piece => piece.typed).join("") }
fn left_by(pieces: [Piece]) -> Text { pieces.map(piece => piece.left).join("") }

fn would_join(left: Str, right: Str) -> Bool {
  not (left.is_empty() or left.ends_with(" ") or right.is_empty() or right.starts_with(" "))
}

test "the part is just what's between the brackets, unless they divide a word or have none" (
  before: List<Piece>,
  inside: List<Piece>,
  after: List<Piece>,
) {
  line = "{typed_as(before)}[{typed_as(inside)}]{typed_as(after)}"
  if would_join(left_by(before), left_by(inside + after))
      or would_join(left_by(before + inside), left_by(after)) {
    expect part_of(line) fails :inside_word
  } else if left_by(inside).is_blank() {
    expect part_of(line) fails :empty
  } else {
    expect part_of(line) == left_by(inside).words().list().join(" ")
  }
}

test "an answer goes in the place of the one blank, or else last" {
  expect frame("") == Frame {}
  expect frame("And  [so]") == Frame { before: "And  [so] " }
  expect frame(each("(Oh) _, café", "(Oh) ____, café"))
    == Frame { before: "(Oh) ", after: ", café" }
  expect frame("__'s") == Frame { after: "'s" } and frame("_") == Frame {}
  expect frame(each("_ and _", "__ __", "a_b_")) is none
}
