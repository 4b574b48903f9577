// All that the writer has taught the partner.
import ./answers { Slip }
import ./lexicon { Taught }
import ./sounds { Syllable }
import ./taste { Opinion, Taste }

pub data Notebook { taught: Taught = Map(), taste: Taste = Taste {} }

pub type Lesson =
  | say(spelling: Text, List<Syllable>)
  | judge(List<Slip>, Opinion)
  | forget_word(spelling: Text)
  | forget_taste

pub fn Notebook.learn(edit self, lesson: Lesson) {
  claim if lesson is :say(spelling, syllables) { @taught.get(spelling) == syllables }

  // A word stays as it was taught, until a lesson names that very word.
  claim every word: Text {
    if not (lesson is :say(named, _) | :forget_word(named) and named == word) {
      @taught.get(word) == (old self).taught.get(word)
    }
  }

  match lesson {
    :say(spelling, syllables) => @taught[spelling] = syllables
    :judge(slips, opinion) => for slip in slips { @taste.learn(slip, opinion) }
    :forget_word(spelling) => _ = @taught.swap_remove(spelling)
    :forget_taste => @taste = Taste {}
  }
}
