// All that the writer has taught the partner.
import ./answers { Slip }
import ./lexicon { Description, Taught }
import ./taste { Opinion, Taste, is_as_welcome }

pub data Notebook { taught: Taught = Map(), taste: Taste = Taste {} }

pub type Lesson =
  | say(spelling: Text, Description)
  | judge(List<Slip>, Opinion)
  | forget_word(spelling: Text)
  | forget_taste

spec fn moved(leaning: Int, opinion: Opinion, steps: Int) -> Int {
  if opinion == :kept { min(leaning + steps, 3) } else { max(leaning - steps, -2) }
}

pub fn Notebook.learn(edit self, lesson: Lesson) {
  claim if lesson is :say(spelling, description) { @taught.get(spelling) == description }
  claim if lesson is :forget_word(spelling) { not @taught.has(spelling) }

  // A word stays as it was taught, until a lesson names that very word.
  claim every word: Text {
    if not (lesson is :say(named, _) | :forget_word(named) and named == word) {
      @taught.get(word) == (old self).taught.get(word)
    }
  }

  // A lesson about a word leaves the writer's taste alone.
  claim if lesson is :say(_, _) | :forget_word(_) { identical(@taste, old @taste) }
  claim if lesson == :forget_taste {
    every slip: Slip { @taste.leaning(slip) == 0 }
  }

  // An opinion of an answer moves each of its kinds of slip by one step, and no other kind.
  claim if lesson is :judge(slips, opinion) {
    every slip: Slip {
      @taste.leaning(slip) == moved((old @taste).leaning(slip), opinion, slips.count_of(slip))
    }
  }

  // Keeping an answer makes nothing less welcome, and refusing one makes nothing more so.
  claim if lesson is :judge(_, :kept) {
    every slip: Slip { is_as_welcome(@taste.cost(slip), (old @taste).cost(slip)) }
  }

  claim if lesson is :judge(_, :refused) {
    every slip: Slip { is_as_welcome((old @taste).cost(slip), @taste.cost(slip)) }
  }

  match lesson {
    :say(spelling, description) => @taught[spelling] = description
    :judge(slips, opinion) => for at, slip in slips {
      invariant every kind: Slip {
        @taste.leaning(kind)
          == moved((old @taste).leaning(kind), opinion, slips[..at].count_of(kind))
      }

      @taste.learn(slip, opinion)
    }
    :forget_word(spelling) => _ = @taught.swap_remove(spelling)
    :forget_taste => @taste = Taste {}
  }
}

// Returns the notebook as a lesson would leave it. Claims use this, since they can't edit one.
pub fn Notebook.after(self, lesson: Lesson) -> Notebook {
  var changed = self
  changed.learn(lesson)
  changed
}
