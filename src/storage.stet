// Keeps the notebook in a JSON file between conversations.
import io
import json { Json }
import ./answers { Slip }
import ./notebook { Lesson, Notebook }
import ./sounds
import ./taste { Leaning, Taste }

data Saved {
  words: Map<Text, Text> = Map(),  // respellings, by spelling
  leanings: Map<Slip, Leaning> = Map(),
}

Saved is Json { is_saved = true }

pub data Damaged { reason: Text }

pub Damaged is Shown {
  fn text(self) -> LogLine { "the notebook is damaged: {@reason}" }
}

fn decode(contents: [u8]) -> Notebook {
  saved = json.decode_saved<Saved>(contents) catch e { fail Damaged { reason: "{e}" } }
  var book = Notebook { taste: Taste { leanings: saved.leanings } }
  for spelling, respelling in saved.words {
    book.taught[spelling] = sounds.parse(respelling) catch e {
      fail Damaged { reason: "{spelling}: {e.message()}" }
    }
  }

  book
}

fn encode(book: Notebook) -> List<u8> {
  var saved = Saved { leanings: book.taste.leanings }
  for spelling, syllables in book.taught { saved.words[spelling] = sounds.respell(syllables) }
  concat([json.encode(saved), "\n"])
}

pub fn load(path: Path) -> Notebook {
  decode(io.read(path) catch io.Error { reason: :missing, .. } { return Notebook {} })
}

// The lessons are applied to the file as it is now, so another conversation's aren't overwritten.
pub fn record(path: Path, lessons: [Lesson]) {
  io.update(path, contents => {
    var book = if contents is some(saved) { decode(saved) } else { Notebook {} }
    for lesson in lessons { book.learn(lesson) }
    encode(book)
  })
}
