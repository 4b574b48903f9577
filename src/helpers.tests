// What the tests of several modules share: holding a conversation, and reading what it prints.
import ./notebook { Notebook }
import ./session { Session }
import ./sounds { Vowel }
import ./vocabulary

// Returns a session that has the built-in vocabulary and an empty notebook.
pub fn full_session() -> Session { Session(vocabulary.built_in(), Notebook {}) }

// Returns a session that knows just these words, which are listed as in vocabulary/.
pub fn session_with(listed: Str) -> Session { Session(vocabulary.parse(listed, none), Notebook {}) }

// Types each line, and returns the response to the last.
pub fn after(edit session: Session, inputs: [Str]) -> Text {
  var response = ""
  for input in inputs { response = session.respond(input).join("\n") }
  response
}

// Returns the `vowels` row of each chart.
pub fn vowel_rows(printed: Str) -> List<Text> {
  rows = printed.lines().filter_map(line => line.trim().strip_prefix("vowels "))
  rows.map(row => row.words().list().join(" "))
}

// Returns the first chart's vowels, or "" if there's no chart.
pub fn vowels_in(response: Str) -> Text { vowel_rows(response).first() else "" }

pub fn vowels_of(edit session: Session, input: Str) -> Text {
  vowels_in(after(edit session, [input]))
}

// Returns each way to spell a vowel in a respelling.
pub fn vowel_spellings() -> List<Str> {
  others = ["e", "i", "o", "u", "ur", "ir", "ahr", "ehr", "ayr", "ihr", "ohr", "awr", "oi", "eye"]
  Vowel.all.map(vowel => vowel.spelling) + others
}

// Returns the words of the answers that the inputs get.
pub fn offered_for(edit session: Session, inputs: [Str]) -> List<Text> {
  printed = inputs.flat_map(input => session.respond(input))
  listed = printed.filter(line => line.contains("(exact") or line.contains("(loose"))
  listed.flat_map(line => line.replace(",", "").words().map(word => "{word}"))
}
