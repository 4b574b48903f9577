// Mends what an earlier version of the program may have left in a notebook.
import ./lexicon { Lexicon }
import ./lines
import ./notebook { Lesson, Notebook }
import ./vocabulary { Entry }

// A notebook may have "dan" with the unseen end of an emoji before it, from a line with ❤️Dan. No
// line has that spelling, so the lesson moves to the word that the writer saw, unless that's known.
// Returns the lessons that make the same change to the notebook's file.
pub fn mend_spellings(
  edit book: Notebook,
  edit lexicon: Lexicon,
  entries: [Entry],
) -> List<Lesson> {
  proved require identical(lexicon.taught, book.taught)
  claim identical(lexicon.taught, book.taught)

  var lessons = List<Lesson>()
  for saved, description in copy book.taught {
    seen = lines.without_stray_marks(saved)
    if seen.is_empty() or seen == saved or lexicon.knows(seen) { continue }
    for lesson in [Lesson.say(seen, description), :forget_word(saved)] {
      book.learn(lesson)
      lessons.push(lesson)
    }

    // The word is known from now on, so a later one mustn't take its place, or that of its 's.
    lexicon = Lexicon(entries, book.taught)
  }

  lessons
}
