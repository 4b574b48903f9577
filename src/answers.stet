// The rules that an answer has to meet, and the judgment of how closely it matches.
import json { Json }
import ./sounds { Sound, Vowel }
import ./words { Word, sounds_of }

// How a syllable of an answer differs from the writer's. A pair of vowels is in the order of their
// table, so that what the writer thinks of EH for A also goes for A for EH.
pub type Slip =
  | stressed_vowels(Vowel, Vowel)
  | weak_vowels(Vowel, Vowel)
  | stress
  | vowel_and_stress

pub Slip is Json

pub fn slip_between(wanted: Sound, given: Sound) -> Slip? {
  claim (result is none)
    == (wanted.vowel == given.vowel and wanted.is_stressed == given.is_stressed)
  claim (result == :vowel_and_stress)
    == (wanted.vowel != given.vowel and wanted.is_stressed != given.is_stressed)
  claim if wanted.is_stressed and given.is_stressed and wanted.vowel != given.vowel {
    result == :stressed_vowels(wanted.vowel, given.vowel)
      or result == :stressed_vowels(given.vowel, wanted.vowel)
  }

  if wanted.is_stressed != given.is_stressed {
    return if wanted.vowel == given.vowel { :stress } else { :vowel_and_stress }
  }

  if wanted.vowel == given.vowel { return none }
  (first, second) = if Int(wanted.vowel) < Int(given.vowel) {
    (wanted.vowel, given.vowel)
  } else {
    (given.vowel, wanted.vowel)
  }

  if wanted.is_stressed { :stressed_vowels(first, second) } else { :weak_vowels(first, second) }
}

pub fn Slip.description(self) -> Text {
  match self {
    :stressed_vowels(one, other) => "{one.spelling}/{other.spelling}".upper_ascii()
    :weak_vowels(one, other) => "{one.spelling}/{other.spelling}"
    :stress => "stress"
    :vowel_and_stress => "vowel and stress"
  }
}

// Returns what is printed before a syllable of an answer.
pub fn mark(wanted: Sound, given: Sound) -> Str {
  claim result.is_empty() == (wanted == given)
  claim result.starts_with("~") == (wanted.vowel != given.vowel)
  claim result.ends_with("!") == (wanted.is_stressed != given.is_stressed)

  match slip_between(wanted, given) {
    none => ""
    some(:stressed_vowels(_, _) | :weak_vowels(_, _)) => "~"
    some(:stress) => "!"
    some(:vowel_and_stress) => "~!"
  }
}

// The runs are as long as each other, and differ in at most half of their syllables, or in one.
spec fn is_close(wanted: [Sound], given: [Sound]) -> Bool {
  if given.size != wanted.size { return false }
  differences = range_list(0, wanted.size).count(at => given[at] != wanted[at])
  differences <= 1 or 2 * differences <= wanted.size
}

// Returns how many syllables of a loose answer may differ from the line's.
pub fn max_slips(syllable_count: Size) -> Size { max(syllable_count / 2, 1) }

pub type Answer {
  pub readonly line: List<Word>,
  pub readonly words: List<Word>,
  pub readonly pauses: List<Size>,  // the positions of the words that a comma follows
}
  // An answer covers the line's whole run of vowels.
  claim sounds_of(@words).size == sounds_of(@line).size
  claim is_close(sounds_of(@line), sounds_of(@words))
  // No word is rhymed with itself.
  claim every word in @words {
    every own in @line { not word.repeats(own) }
  }

// Returns none unless the words can answer the line. This is the only way to make an Answer.
pub fn Answer.of(line: [Word], words: [Word], pauses: [Size] = []) -> Answer? {
  claim if result is some(answer) { answer.line == line and answer.words == words }
  claim if result is none {
    not is_close(sounds_of(line), sounds_of(words))
      or words.any(word => line.any(own => word.repeats(own)))
  }

  (wanted, given) = (sounds_of(line), sounds_of(words))
  if given.size != wanted.size { return none }
  var differences = 0
  for at, sound in wanted {
    if given[at] != sound { differences += 1 }
  }

  if differences > max_slips(wanted.size) { return none }
  if words.any(word => line.any(own => word.repeats(own))) { return none }
  Answer { line, words, pauses }
}

pub fn Answer.text(self) -> Text {
  var written = @words.map(word => word.written())
  for at in @pauses { written[at].add(",") }
  written.join(" ")
}

// Returns each kind of slip in the answer, once.
pub fn Answer.slips(self) -> List<Slip> {
  claim result.is_empty() == (sounds_of(@words) == sounds_of(@line))
  claim every at, sound in sounds_of(@line) {
    if slip_between(sound, sounds_of(@words)[at]) is some(slip) { result.has(slip) }
  }

  claim every slip in result { result.count_of(slip) == 1 }

  (wanted, given) = (sounds_of(@line), sounds_of(@words))
  var slips = List<Slip>()
  for at, sound in wanted {
    if slip_between(sound, given[at]) is some(slip) { slips.push_unique(slip) }
  }

  slips
}

// Returns what is printed beside the answer.
pub fn Answer.verdict(self) -> Text {
  claim if sounds_of(@words) == sounds_of(@line) {
    result == "exact"
  } else {
    result.starts_with("loose")
  }

  slips = @slips()
  if slips.is_empty() { return "exact" }
  "loose: " + slips.map(slip => slip.description()).join(", ")
}
