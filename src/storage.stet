// Keeps the notebook in a JSON file between conversations.
import io
import json { Json }
import ./answers { Slip }
import ./lexicon { Description }
import ./notebook { Lesson, Notebook }
import ./sounds
import ./taste { Leaning, Taste }

data Saved {
  words: Map<Text, Text> = Map(),       // respellings, by spelling
  like: Map<Text, List<Text>> = Map(),  // for those of the words that were said to be like others
  leanings: Map<Slip, Leaning> = Map(),
}

Saved is Json { is_saved = true }

pub data Damaged { reason: Text }

pub Damaged is Shown {
  fn text(self) -> LogLine { "the notebook is damaged: {@reason}" }
}

fn decode(contents: [u8]) -> Notebook {
  saved = json.decode_saved<Saved>(contents) catch e { fail Damaged { reason: "{e}" } }
  var book = Notebook { taste: Taste { leanings: saved.leanings } }
  for spelling, respelling in saved.words {
    syllables = sounds.parse(respelling) catch e {
      fail Damaged { reason: "{spelling}: {e.message()}" }
    }

    book.taught[spelling] = Description { syllables }
  }

  for spelling, like in saved.like {
    edit description = book.taught.get(spelling)
      else fail Damaged { reason: "{spelling}: it has no respelling" }
    description.like = like
  }

  book
}

fn encode(book: Notebook) -> List<u8> {
  var saved = Saved { leanings: book.taste.leanings }
  for spelling, description in book.taught {
    saved.words[spelling] = sounds.respell(description.syllables)
    if not description.like.is_empty() { saved.like[spelling] = description.like }
  }

  concat([json.encode(saved), "\n"])
}

pub fn load(path: Path) -> Notebook {
  decode(io.read(path) catch io.Error { reason: :missing, .. } { return Notebook {} })
}

// The lessons are applied to the file as it is now, so another conversation's aren't overwritten.
pub fn record(path: Path, lessons: [Lesson]) {
  claim if succeeds { io.update(path, _) returned _ }

  io.update(path, contents => {
    var book = if contents is some(saved) { decode(saved) } else { Notebook {} }
    for lesson in lessons { book.learn(lesson) }
    encode(book)
  })
}
