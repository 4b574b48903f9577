// Works out how a typed line sounds, and what to ask the writer when it can't.
import ./lexicon { Lexicon }
import ./lines { Frame, Typed }
import ./sounds { Sound }
import ./words { Word }

pub type Question = unknown(Text) | ambiguous(List<Word>)

// Which words of a line are its part. Only they are heard and answered.
pub type Scope =
  | whole
  | between(start: Size, end: Size)
  | ending(syllables: Size)  // the fewest last words that have this many, heard from the last one

// A word of a line, before it's heard.
pub data LineWord {
  spelling: Text,
  is_emphasized: Bool = false,  // If so, it's stressed even if it's a little word.
}

// Nobody sings these weak at the end of a line, as in "worth fighting for".
fn is_strong_when_last(spelling: Str) -> Bool {
  spelling is "a" | "can" | "for" | "from" | "of" | "to" | "was" | "were"
}

// Emphasizes the starred words, and those of a whole line that are heard as if they were starred.
pub fn as_whole_line(line: [Typed]) -> List<LineWord> {
  List.filled_by(line.size, at => {
    word = line[at]
    is_implied = word.is_initial or (at == line.size - 1 and is_strong_when_last(word.spelling))
    LineWord { spelling: word.spelling, is_emphasized: word.is_starred or is_implied }
  })
}

// Emphasizes just the starred words.
pub fn by_stars_alone(take typed: List<Typed>) -> List<LineWord> {
  var line = List<LineWord>()
  for word in take typed {
    line.push(LineWord { spelling: word.spelling, is_emphasized: word.is_starred })
  }

  line
}

// A line, and as much of its part as has been heard.
pub type Draft {
  pub readonly text: Text,
  pub readonly words: List<LineWord>,
  pub readonly scope: Scope,
  pub readonly heard: List<Word> = [],
  pub readonly choices: Map<Int, List<Sound>> = Map(),  // the writer's, by the word's position
}
  claim 0 <= @start() and @start() + @heard.size <= @words.size
  claim if @scope is :between(start, end) { start + @heard.size <= end <= @words.size }
  // An ending has no word to spare.
  claim if @scope is :ending(syllables) and not @heard.is_empty() {
    @heard[1..].sum(word => word.syllables.size) < syllables
  }

pub fn Draft.new(text: Str, lexicon: Lexicon, scope: Scope = :whole) -> Draft {
  claim result.text == text and result.scope == scope and result.heard.is_empty()
  claim result.choices.is_empty()

  line = as_whole_line(lexicon.split(text))
  if scope is :between(start, end) and not (start <= end <= line.size) {
    panic("brackets are around words of the line")
  }

  Draft { text, words: line, scope }
}

// Returns a kept line, with its answer heard as its part. The writer's own words are all put after
// that, once each, since they only have to be kept out of new answers.
pub fn Draft.of_kept(answer: [Word], frame: Frame, lexicon: Lexicon) -> Draft {
  claim result.heard == answer and result.scope == :between(0, answer.size)

  text = frame.around(answer.map(word => word.spelling).join(" "))
  part = answer.map(word => LineWord { spelling: word.spelling })

  // The whole line may have a word that its pieces don't, as "s___" makes "stable" of "table". And
  // only it shows which word is last, so that a closing "to" keeps out "two".
  var own = Set.of(as_whole_line(lexicon.split(text)))
  own.retain(word => not part.has(word))

  // A piece may have a word that the line doesn't, as "cradle___" has "cradle". But it isn't a
  // whole line, so the "to" of "to ___" stays weak.
  for piece in [frame.before, frame.after] { own.extend(by_stars_alone(lexicon.split(piece))) }
  Draft { text, words: part + own.keys(), scope: :between(0, answer.size), heard: answer }
}

// Returns the position in the line of the first word that's heard.
pub fn Draft.start(self) -> Int {
  match @scope {
    :whole => 0
    :between(start, _) => start
    :ending(_) => @words.size - @heard.size
  }
}

pub spec fn Draft.has_heard(self, at: Int) -> Bool { @start() <= at < @start() + @heard.size }

// Returns the position of the word to hear next, or none once the whole part has been heard.
pub fn Draft.next(self) -> Int? {
  after = @start() + @heard.size
  match @scope {
    :whole => if after < @words.size { after } else { none }
    :between(_, end) => if after < end { after } else { none }
    :ending(syllables) => {
      is_short = @heard.sum(word => word.syllables.size) < syllables
      if is_short and @start() > 0 { @start() - 1 } else { none }
    }
  }
}

// Returns the line with nothing heard, but with the writer's choices, to be heard again. An ending
// is fixed at the words that it has come to, so that no later lesson can lengthen or shorten it.
pub fn Draft.rewound(take self) -> Draft {
  claim result.words == @words and identical(result.choices, @choices) and result.heard.is_empty()
  claim if @scope is :between(_, _) { result.scope == @scope }
  claim if @next() is none { result.scope == :between(@start(), @start() + @heard.size) }

  end = if @scope is :between(_, close) { close } else { @words.size }
  Draft { ..self, scope: :between(@start(), end), heard: [] }
}

// Under a stress, these words get back a vowel that they otherwise lose.
table strong_form(weak: Str) -> Str? {
  "a"    => "AY"
  "an"   => "AN"
  "and"  => "AND"
  "can"  => "KAN"
  "for"  => "FOR"
  "than" => "THAN"
  "the"  => "THEE"
  "to"   => "TOO"
  _      => none
}

pub fn stressed(word: Word) -> Word {
  claim result.spelling == word.spelling and result.roots == word.roots
  claim if word.syllables.any(syllable => syllable.sound.is_stressed) { result == word }

  if word.syllables.is_empty() or word.syllables.any(syllable => syllable.sound.is_stressed) {
    return word
  }

  respelling: Text = if strong_form(word.spelling) is some(strong) {
    strong
  } else {
    sounds.respell(word.syllables).upper_ascii()
  }

  syllables = sounds.parse(respelling) catch _ { panic("a respelling is as good in capitals") }
  Word { ..word, syllables }
}

// Only emphasis can make the word that's heard differ from its reading.
spec fn is_heard_as(heard: Word, word: LineWord, reading: Word) -> Bool {
  if word.is_emphasized { heard == stressed(reading) } else { heard == reading }
}

pub fn LineWord.said_as(self, reading: Word) -> Word {
  claim is_heard_as(result, self, reading)

  if @is_emphasized { stressed(reading) } else { reading }
}

// It's the same line, and each word that had been heard still is, in the same way.
pub spec fn Draft.continues(self, before: Draft) -> Bool {
  @text == before.text
    and @words == before.words
    and @scope == before.scope
    and every at in before.start()..before.start() + before.heard.size {
      @has_heard(at) and @heard[at - @start()] == before.heard[at - before.start()]
    }
}

// Takes this as the way to say the next word.
pub fn Draft.accept(edit self, reading: Word) {
  claim @continues(old self) and @heard.size == (old @heard).size + 1
  claim (old self).next() is some(at)
    and @has_heard(at)
    and is_heard_as(@heard[at - @start()], @words[at], reading)

  at = @next() else panic("a word is left to hear")
  heard = @words[at].said_as(reading)
  if @scope is :ending(_) { @heard.insert(0, heard) } else { @heard.push(heard) }
}

// Takes this as the reading that the writer means by the next word, now and if it's heard again.
pub fn Draft.choose(edit self, reading: Word) {
  claim @continues(old self)

  // It's noted for that word alone.
  claim every at: Int {
    @choices.get(at)
      == if at == (old self).next() { words.sounds_of([reading]) } else { (old @choices).get(at) }
  }

  at = @next() else panic("a word is left to hear")
  @choices[at] = words.sounds_of([reading])
  @accept(reading)
}

// Returns the ways to say one of the line's words. If the writer has chosen one, and no lesson has
// done away with it, that's the only one.
pub fn Draft.readings(self, at: Int, lexicon: Lexicon) -> List<Word> {
  spec all = lexicon.readings(@words[at].spelling)
  claim if (any word in all { @choices.get(at) == words.sounds_of([word]) }) {
    result is [only] and all.has(only) and @choices.get(at) == words.sounds_of([only])
  } else {
    result == all
  }

  known = lexicon.readings(@words[at].spelling)
  choice = @choices.get(at) else return known
  if known.first_where(word => words.sounds_of([word]) == choice) is some(meant) {
    [meant]
  } else {
    known
  }
}

// Hears as much of the part as it can. Returns none once it has heard all of it.
pub fn Draft.listen(edit self, lexicon: Lexicon) -> Question? {
  claim (result is none) == (@next() is none)
  claim @continues(old self) and identical(@choices, old @choices)

  // An ending that's been heard is long enough, unless it's the whole line.
  claim if result is none and @scope is :ending(syllables) {
    @heard.size == @words.size or @heard.sum(word => word.syllables.size) >= syllables
  }

  // Each word that it hears has just one known or chosen reading, and is heard as that.
  claim every at, word in @words {
    if @has_heard(at) and not (old self).has_heard(at) {
      @readings(at, lexicon) is [only] and is_heard_as(@heard[at - @start()], word, only)
    }
  }

  // It only stops at a word that has no reading or several, and it asks about that word.
  claim if result is some(:unknown(spelling)) {
    @next() is some(at)
      and spelling == @words[at].spelling
      and lexicon.readings(spelling).is_empty()
  }

  claim if result is some(:ambiguous(readings)) {
    @next() is some(at) and readings == lexicon.readings(@words[at].spelling) and readings.size > 1
  }

  while @next() is some(at) {
    readings = @readings(at, lexicon)
    if readings.is_empty() { return :unknown(@words[at].spelling) }
    if readings.size > 1 { return :ambiguous(readings) }
    @accept(readings[0])
  }

  none
}

// Returns all that the words outside the part may be, since the writer isn't asked about them.
pub fn Draft.outside(self, lexicon: Lexicon) -> List<Word> {
  claim every at, word in @words {
    @has_heard(at) or every reading in lexicon.possible_words(word.spelling) {
      result.has(word.said_as(reading))
    }
  }

  others = @words[..@start()] + @words[@start() + @heard.size..]
  others.flat_map(
    word => lexicon.possible_words(word.spelling).map(reading => word.said_as(reading))
  )
}

fn with_example(word: Word) -> Text {
  examples = word.syllables.map(syllable => syllable.sound.vowel.example)
  "{sounds.respell(word.syllables)} (as in {examples.join("-")})"
}

pub fn Question.lines(self) -> List<Text> {
  match self {
    :unknown(spelling) => [
      "I don't know \"{spelling}\". How does it sound?",
      "Respell it (PAY-per), or name words with its vowels (like table). /sounds has the key.",
      "An empty line drops what you typed.",
    ]
    :ambiguous(readings) => {
      var choices = List<Text>()
      for at, word in readings { choices.push("{at + 1} for {with_example(word)}") }

      ["Which \"{readings[0].spelling}\" is that? Type {choices.join(", or ")}."]
    }
  }
}
