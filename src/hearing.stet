// Works out how a typed line sounds, and what to ask the writer when it can't.
import ./lexicon { Description, Lexicon }
import ./lines { Typed }
import ./sounds { RespellingError, Syllable, Vowel }
import ./words { Word }

pub type Question = unknown(Text) | ambiguous(List<Word>)

// A line whose first words have been heard.
pub type Draft {
  pub readonly text: Text,
  pub readonly typed: List<Typed>,
  pub readonly heard: List<Word> = [],
}
  claim @heard.size <= @typed.size

pub fn Draft.new(text: Str, lexicon: Lexicon) -> Draft {
  claim result.heard.is_empty()

  Draft { text, typed: lines.split(text, spelling => lexicon.knows(spelling)) }
}

// Under a stress, these words get back a vowel that they otherwise lose.
table strong_form(weak: Str) -> Str? {
  "a"   => "AY"
  "an"  => "AN"
  "and" => "AND"
  "can" => "KAN"
  "for" => "FOR"
  "the" => "THEE"
  "to"  => "TOO"
  _     => none
}

fn stressed(word: Word) -> Word {
  claim result.spelling == word.spelling and result.roots == word.roots
  claim if word.syllables.any(syllable => syllable.sound.is_stressed) { result == word }

  if word.syllables.any(syllable => syllable.sound.is_stressed) { return word }
  respelling: Text = if strong_form(word.spelling) is some(strong) {
    strong
  } else {
    sounds.respell(word.syllables).upper_ascii()
  }

  syllables = sounds.parse(respelling) catch _ { panic("a respelling is as good in capitals") }
  Word { ..word, syllables }
}

// Only a star can make the word that's heard differ from its reading.
spec fn is_heard_as(heard: Word, typed: Typed, reading: Word) -> Bool {
  if typed.is_starred { heard == stressed(reading) } else { heard == reading }
}

// Takes this as the way to say the next word.
pub fn Draft.accept(edit self, word: Word) {
  claim @typed == old @typed and @heard.size == (old @heard).size + 1
  claim (old @heard).is_prefix_of(@heard)
  claim is_heard_as(@heard[@heard.size - 1], @typed[@heard.size - 1], word)

  @heard.push(if @typed[@heard.size].is_starred { stressed(word) } else { word })
}

// Hears as much of the line as it can. Returns none once it has heard all of it.
pub fn Draft.listen(edit self, lexicon: Lexicon) -> Question? {
  claim (result is none) == (@heard.size == @typed.size)
  claim @typed == old @typed and (old @heard).is_prefix_of(@heard)

  // Each word that it hears has just one known reading, and is heard as that.
  claim every at in (old @heard).size..@heard.size {
    lexicon.readings(@typed[at].spelling) is [only] and is_heard_as(@heard[at], @typed[at], only)
  }

  // It only stops at a word that has no reading or several, and it asks about that word.
  claim if result is some(:unknown(spelling)) {
    spelling == @typed[@heard.size].spelling and lexicon.readings(spelling).is_empty()
  }

  claim if result is some(:ambiguous(readings)) {
    readings == lexicon.readings(@typed[@heard.size].spelling) and readings.size > 1
  }

  while @heard.size < @typed.size {
    spelling = @typed[@heard.size].spelling
    readings = lexicon.readings(spelling)
    if readings.is_empty() { return :unknown(spelling) }
    if readings.size > 1 { return :ambiguous(readings) }
    @accept(readings[0])
  }

  none
}

fn with_example(word: Word) -> Text {
  examples = word.syllables.map(syllable => syllable.sound.vowel.example)
  "{sounds.respell(word.syllables)} (as in {examples.join("-")})"
}

pub fn Question.lines(self) -> List<Text> {
  match self {
    :unknown(spelling) => [
      "I don't know \"{spelling}\". How does it sound?",
      "Respell it (PAY-per), or name words with its vowels (like table). /sounds has the key.",
      "An empty line drops what you typed.",
    ]
    :ambiguous(readings) => {
      var choices = List<Text>()
      for at, word in readings { choices.push("{at + 1} for {with_example(word)}") }

      ["Which \"{readings[0].spelling}\" is that? Type {choices.join(", or ")}."]
    }
  }
}

pub data Unclear { reason: Text }

// A y is a consonant in YES, KYOOT and KYER, but a vowel of its own in TYLER and CRYING.
fn hides_a_vowel(syllable: Syllable) -> Bool {
  (before, some(after)) = syllable.onset.cut('y') else return false
  can_glide =
    before.is_empty() or syllable.sound.vowel is :moon | :book | :cup | :bird | :more | :go
  not (after.is_empty() and can_glide)
}

// Reads the writer's account of a word: a respelling, or "like" and words with the same vowels.
pub fn described(description: Str, lexicon: Lexicon) -> Description {
  if description.lower_ascii().strip_prefix("like ") is some(models) {
    var draft = Draft(models, lexicon)
    match draft.listen(lexicon) {
      some(:unknown(spelling)) => fail Unclear { reason: "I don't know \"{spelling}\" either." }
      some(:ambiguous(readings)) => {
        fail Unclear { reason: "\"{readings[0].spelling}\" can be said in more than one way." }
      }
      none if draft.heard.is_empty() => fail Unclear { reason: "Like which words?" }
      none => return Description {
        syllables: words.sounds_of(draft.heard).map(sound => sound.bare_syllable()),
        like: draft.heard.map(word => word.spelling),
      }
    }
  }

  syllables = sounds.parse(description.words().list().join("-")) catch error {
    fail Unclear { reason: error.message() }
  }

  // This isn't left to `parse`, which has to read whatever a notebook already holds.
  if syllables.first_where(hides_a_vowel) is some(unclear) {
    fail Unclear { reason: RespellingError.unclear_vowel(unclear.text()).message() }
  }

  // Without this, a stray word such as "skip" would be learned as a respelling.
  if not syllables.any(syllable => syllable.sound.is_stressed) {
    fail Unclear { reason: "Put the stressed syllable in capitals." }
  }

  Description { syllables }
}

// Says a word's vowels back in familiar words, so that the writer can catch a mistake.
pub fn read_back(spelling: Str, syllables: [Syllable]) -> Text {
  vowels = syllables.map(syllable => "{syllable.sound.text()} as in {syllable.sound.vowel.example}")
  "So \"{spelling}\" has {vowels.join(", ")}."
}

pub fn key() -> List<Text> {
  entries = Vowel.all.map(vowel => "{vowel.spelling.pad_start(5)}  {vowel.example.pad_end(7)}")
  rows: List<Text> = entries.chunks(5).map(row => "{row.join("").trim_end()}")
  rows + [
    "Put hyphens between syllables, and the stressed ones in capitals: LAN-tern, tuh-NIGHT.",
    "Before a consonant, e, i, o and u are short: BED, SIT, HOT, KUP. Leave out silent letters.",
  ]
}
