// All that the writer has taught the partner.
import ./answers { Slip }
import ./lexicon { Description, Taught }
import ./taste { Opinion, Taste }

pub data Notebook { taught: Taught = Map(), taste: Taste = Taste {} }

pub type Lesson =
  | say(spelling: Text, Description)
  | judge(List<Slip>, Opinion)
  | forget_word(spelling: Text)
  | forget_taste

pub fn Notebook.learn(edit self, lesson: Lesson) {
  claim if lesson is :say(spelling, description) { @taught.get(spelling) == description }

  // A word stays as it was taught, until a lesson names that very word.
  claim every word: Text {
    if not (lesson is :say(named, _) | :forget_word(named) and named == word) {
      @taught.get(word) == (old self).taught.get(word)
    }
  }

  match lesson {
    :say(spelling, description) => @taught[spelling] = description
    :judge(slips, opinion) => for slip in slips { @taste.learn(slip, opinion) }
    :forget_word(spelling) => _ = @taught.swap_remove(spelling)
    :forget_taste => @taste = Taste {}
  }
}
