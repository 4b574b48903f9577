// Divides a line that the writer typed into words.
import unicode

// A star before a word asks for it to be stressed, as in "only *you".
pub data Typed { spelling: Text, is_starred: Bool = false }

const soft_hyphen = "\u{ad}"  // Pasted text may have it, unseen, inside a word.

// These symbols are read as words, so they have to be asked about like any other.
fn is_said_aloud(character: Char) -> Bool {
  character is '&' | '%' | '+' | '=' | '@' | '#' | '°' | '×'
    or unicode.category(character) == :currency_symbol
}

fn is_separator(character: Char) -> Bool {
  character is not '\'' | '*'
    and not is_said_aloud(character)
    and (character.is_space()
      or character.is_unsafe_to_print()
      or not unicode.is_printable(character)
      or unicode.is_punctuation_or_symbol(character))
}

// An apostrophe at a word's edge is a quotation mark, unless the word is known with it: 'cause.
fn without_quotes(spelling: Str, is_quoting: Bool, is_known: fn(Str) -> Bool) -> Str {
  if is_known(spelling) { return spelling }

  // A word's own apostrophe may be next to a quotation mark, or opposite one: 'go get 'em'.
  inner = if is_quoting { spelling.trim_suffix("'") } else { spelling.trim_prefix("'") }
  if is_known(inner) { inner } else { spelling.trim_chars("'") }
}

pub fn split(line: Str, is_known: fn(Str) -> Bool) -> List<Typed> {
  plain = unicode.lower(unicode.nfc(line.replace(soft_hyphen, "")))
    .replace("’", "'")
    .replace("‘", "'")
    .replace("*", " *")
  var typed = List<Typed>(), is_quoting = false
  for part in unicode.split_where(plain, is_separator) {
    spelling = without_quotes(part.trim_prefix("*"), is_quoting, is_known)
    if spelling != part and part.has('\'') { is_quoting = not part.ends_with("'") }
    if not spelling.is_empty() {
      typed.push(Typed { spelling, is_starred: part.starts_with("*") })
    }
  }

  typed
}
