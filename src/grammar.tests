import ./lexicon { Lexicon }
import ./vocabulary

// Whether any choice among each word's roles makes the text a whole answer.
fn accepts(lexicon: Lexicon, text: Str) -> Bool {
  var states: List<State> = [State()]
  for written in text.words() {
    spelling = written.trim_suffix(",").lower_ascii()
    uses = lexicon.terms.filter(term => term.word.spelling == spelling)
    if uses.is_empty() { panic("{spelling} isn't in the vocabulary") }
    states = states.flat_map(state => uses.filter_map(term => state.after(term)))
    if written.ends_with(",") { states = states.filter_map(state => state.after_pause()) }
  }

  states.any(state => state.can_end())
}

// Returns the texts, which "|" or a line's end separates, that the grammar judges otherwise.
fn misjudged(texts: Str, are_good: Bool) -> List<Text> {
  lexicon = Lexicon(vocabulary.built_in(), Map())
  texts.replace("\n", "|").split('|').filter_map(text => {
    if accepts(lexicon, text) == are_good { none } else { "{text}" }
  })
}

test "good English is accepted" {
  good = """
    table manners | paper lantern | an owl | a cozy attic | shadows on the wall | cats and dogs
    the moon glows | stars glow softly | I dream | she dreams | we slept | the children are sleepy
    I am dreaming | she's sleepy | we'll never sleep | light a candle | folding laundry
    in the kitchen | my sister can mend your sweater | a garden of sleep | creep into the attic
    we yawn and sleep | she woke when the door creaked | pale stars, dark rooms | visit me again
    and the moon glows | embers glowing | the cat crept away | the floor was dusty
    """
  expect misjudged(good, true) == []
}

test "words that don't agree are refused" {
  bad = """
    a owl | an cat | a eerie room | a stars | these moon | a moonlight | the moon glow | she dream
    I dreams | stars is pale | I is sleepy | she can sleeps | we woke when the door creaks
    she's sleepy and yawn | she yawns and sleep | light candle | in kitchen | cat sleeps
    """
  expect misjudged(bad, false) == []
}

test "phrases that are unfinished or out of order are refused" {
  bad = """
    the | the pale | we | we will | she mends | in the | we sleep and | when the moon | moon pale
    the the moon | the moon the star | the cat when we sleep | me sleep | visit she
    paper lantern, pale stars | we sleep when light a candle | when embers glowing
    """
  expect misjudged(bad, false) == []
}

test "words that don't go with each other are refused" {
  bad = """
    the hammer snores | woolen stars | fold the moon | sleep into the attic | the room is dark slowly
    """
  expect misjudged(bad, false) == []
}

test "infinitives, subordinate clauses and pronouns" {
  good = "we tried to sleep | the stars begin to fade | learning to swim | mend it | dream with me"
  expect misjudged(good, true) == []
  bad = """
    we want to | we tried to slept | we hope sleep | to sleep | we sleep to dream | marry it
    the stars begin to snore | we dream till I'll wake | pale stars, when we dream
    """
  expect misjudged(bad, false) == []
}

test "prepositions that would be awkward are refused" {
  expect misjudged("she is by the fire | we dream in the night", true) == []
  expect misjudged("she is for thieves | we dream in nights", false) == []
}

test "a clause has at most one negative" {
  good = "we won't sleep | nobody can sleep | we never sleep when nobody dreams | no stars, no moon"
  expect misjudged(good, true) == []
  bad =
    "he won't never dream | nobody can't sleep | we never mend no sweater | dream without no love"
  expect misjudged(bad, false) == []
}

test "a noun that has no singular takes no number" {
  expect misjudged("seven coats | these clothes | some jeans | the clothes are wet", true) == []
  expect misjudged("seven clothes | two jeans | twenty riches | seven coat", false) == []
}
