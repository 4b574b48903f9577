// Divides a line that the writer typed into words, and finds its brackets or its blank.
import unicode

// A word as the writer typed it. What that means for its sound is left to the hearing of the line.
pub data Typed {
  spelling: Text,
  is_starred: Bool = false,  // It has a star before it, as in "only *you".
  is_initial: Bool = false,  // It's a letter that a full stop joins to another, as in "L.A.".
}

const soft_hyphen = "\u{ad}"  // Pasted text may have it, unseen, inside a word.

// These symbols are read as words, so they have to be asked about like any other.
fn is_said_aloud(character: Char) -> Bool {
  character is '&' | '%' | '+' | '=' | '@' | '#' | '°' | '×'
    or unicode.category(character) == :currency_symbol
}

fn is_separator(character: Char) -> Bool {
  character is not '\'' | '*'
    and not is_said_aloud(character)
    and (character.is_space()
      or character.is_unsafe_to_print()
      or not unicode.is_printable(character)
      or unicode.is_punctuation_or_symbol(character))
}

// These only change the character before them, as U+FE0F makes an emoji of a heart.
fn is_mark(character: Char) -> Bool {
  not is_separator(character)
    and (unicode.is_default_ignorable(character)
      or unicode.category(character) is :nonspacing_mark | :enclosing_mark)
}

// Leaves out each mark that would start a word, since the writer couldn't see it there.
pub fn without_stray_marks(text: Str) -> Text {
  var kept = "", is_in_word = false
  for character in text.chars {
    if is_mark(character) and not is_in_word { continue }
    is_in_word = not is_separator(character) and character is not '\'' | '*'
    kept.push_char(character)
  }

  kept
}

// Most emoji are symbols, and so divide words already. This sets the rest apart: the keys, such as
// #️⃣ and 1️⃣, and the letter ℹ.
fn with_emoji_apart(text: Str) -> Text {
  var spaced = ""
  for seen in unicode.graphemes(text) {
    is_key = seen.contains("\u{fe0f}") or seen.contains("\u{20e3}")
    if is_key and seen[0] is '#' | '*' {
      spaced.add(" ")
    } else if (is_key and seen[0].is_digit()) or seen.starts_with("ℹ") {
      spaced.add(" {seen} ")
    } else {
      spaced.add(seen)
    }
  }

  spaced
}

// A star starts a word. After a full stop it needs no space, which would part initials: a.*m.
fn with_stars_apart(text: Str) -> Text {
  var spaced = ""
  for at, piece in text.split('*').list() {
    if at > 0 {
      spaced.add(if spaced.ends_with(".") { "*" } else { " *" })
    }

    spaced.add(piece)
  }

  spaced
}

// Returns the line in small letters, with one kind of apostrophe and nothing unseen between words.
fn cleaned(line: Str) -> Text {
  plain = with_emoji_apart(unicode.lower(unicode.nfc(line.replace(soft_hyphen, ""))))
  without_stray_marks(with_stars_apart(plain.replace("’", "'").replace("‘", "'")))
}

fn is_one_letter(text: Str) -> Bool {
  text.chars.first() is some(first)
    and unicode.is_letter(first)
    and unicode.grapheme_count(text) == 1
}

// Takes what's on each side of a full stop. A quotation may open before initials, or close after.
fn are_initials(before: Str, after: Str) -> Bool {
  is_one_letter(before.trim_prefix("*").trim_chars("'"))
    and is_one_letter(after.trim_prefix("*").trim_chars("'"))
    and not before.ends_with("'")
    and not after.starts_with("'")
}

// Takes fragments that only full stops divide.
fn is_initial_at(fragments: [Str], at: Size) -> Bool {
  (at > 0 and are_initials(fragments[at - 1], fragments[at]))
    or (at + 1 < fragments.size and are_initials(fragments[at], fragments[at + 1]))
}

// A fragment is what lies between two separators, with any star or apostrophes. It may have no
// word. Each is passed on with whether it's an initial.
fn for_each_fragment(text: Str, handle: fn(Str, Bool)) {
  for run in unicode.split_where(text, c => c != '.' and is_separator(c)) {
    fragments = run.split('.').list()
    for at, fragment in fragments { handle(fragment, is_initial_at(fragments, at)) }
  }
}

// Follows a line's single quotation marks, from one fragment to the next.
type Quotation { is_open: Bool = false }

// An apostrophe at a word's edge is a quotation mark, unless the word is known with it: 'cause.
fn Quotation.unquoted(self, word: Str, is_known: fn(Str) -> Bool) -> Str {
  if is_known(word) { return word }

  // A word's own apostrophe may be next to a quotation mark, or opposite one: 'go get 'em'.
  inner = if @is_open { word.trim_suffix("'") } else { word.trim_prefix("'") }
  if is_known(inner) { inner } else { word.trim_chars("'") }
}

// Takes the next fragment, and the spelling that was found in it.
fn Quotation.follow(edit self, fragment: Str, spelling: Str) {
  if spelling != fragment and fragment.has('\'') { @is_open = not fragment.ends_with("'") }
}

pub fn split(line: Str, is_known: fn(Str) -> Bool) -> List<Typed> {
  var typed = List<Typed>(), quotation = Quotation {}
  for_each_fragment(cleaned(line), (fragment, is_initial) => {
    spelling = quotation.unquoted(fragment.trim_prefix("*"), is_known)
    quotation.follow(fragment, spelling)
    if spelling.is_empty() { return }
    typed.push(Typed { spelling, is_starred: fragment.starts_with("*"), is_initial })
  })

  typed
}

// A line without its brackets, and the positions of the words that were between them.
pub data Bracketed { text: Text, start: Size, end: Size }

pub table BadBrackets | message: Str {
  unmatched           | "That has an unmatched bracket. Put [ before the part to rhyme, and ] after it."
  several             | "A line may have only one pair of brackets."
  empty               | "There's no word between those brackets."
  inside_word         | "That has a bracket in the middle of a word. Put them around whole words."
}

// Returns the words with any apostrophes at their edges, be they quotation marks or not.
fn with_quotes(text: Str) -> List<Typed> {
  split(text, spelling => not spelling.trim_chars("'").is_empty())
}

// Returns none if the line has no brackets.
pub fn bracketed(line: Str, is_known: fn(Str) -> Bool) -> Bracketed? {
  claim if succeeds {
    (result is none) == (not line.has('[') and not line.has(']'))
  }

  // The text is the whole line in order, less one bracket of each kind.
  claim if succeeds and result is some(marked) {
    line.find('[') is some(open)
      and line.find(']') is some(close)
      and open < close
      and marked.text.bytes
        == line.bytes[..open] + line.bytes[open + 1..close] + line.bytes[close + 1..]
  }

  (opened, closed) = (line.count("["), line.count("]"))
  if opened != closed { fail BadBrackets.unmatched }
  if opened > 1 { fail BadBrackets.several }
  (before, some(rest)) = line.cut('[') else return none
  if before.has(']') { fail BadBrackets.unmatched }
  (inside, some(after)) = rest.cut(']') else fail BadBrackets.unmatched

  // Each word of the line has to be whole on one side of a bracket, with its own apostrophe.
  text = "{before}{inside}{after}"
  (leading, part) = (with_quotes(before), with_quotes(inside))
  (typed, pieces) = (split(text, is_known), leading + part + with_quotes(after))
  are_whole = pieces.size == typed.size
    and every at, word in typed { pieces[at].spelling.contains(word.spelling) }
  if not are_whole { fail BadBrackets.inside_word }
  if part.is_empty() { fail BadBrackets.empty }
  Bracketed { text, start: leading.size, end: leading.size + part.size }
}

// The writer's own words on either side of an answer that they keep.
pub data Frame { before: Text = "", after: Text = "" }

pub fn Frame.around(self, answer: Str) -> Text { "{@before}{answer}{@after}" }

// Returns none if the text has more than one blank. With no blank, the answer goes last.
pub fn frame(text: Str) -> Frame? {
  claim if not text.has('_') {
    result is some(own)
      and own.before == (if text.is_empty() { "" } else { "{text} " })
      and own.after == ""
  }

  // Only the blank is left out.
  claim if text.has('_') and result is some(own) {
    text.starts_with(own.before)
      and text.ends_with(own.after)
      and own.before.size + own.after.size < text.size
      and every at in 0..text.size {
        (text[at] == '_') == (own.before.size <= at < text.size - own.after.size)
      }
  }

  if text.is_empty() { return Frame {} }
  start = text.find('_') else return Frame { before: "{text} " }
  after = text[text.bytes.skip(start, "_")..]
  if after.has('_') { none } else { Frame { before: text[..start], after } }
}
