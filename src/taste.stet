// Which loose matches are worth offering, and how the writer's choices change that.
import ./answers { Slip }
import ./sounds { Vowel }

// The range is short so that a writer who changes their mind is soon followed.
pub type Leaning = Int where -2 <= it <= 3

pub table Opinion | step: Int {
  kept            | 1
  refused         | -1
}

// Stressed vowels that are close enough to stand for each other.
const neighbors: List<(Vowel, Vowel)> = [
  (:see, :sit),
  (:sit, :bed),
  (:bed, :cat),
  (:bed, :day),
  (:day, :see),
  (:bed, :cup),
  (:cat, :hot),
  (:hot, :law),
  (:hot, :cup),
  (:hot, :star),
  (:hot, :night),
  (:day, :night),
  (:law, :more),
  (:law, :go),
  (:go, :more),
  (:go, :moon),
  (:moon, :book),
  (:book, :cup),
  (:cup, :bird),
  (:book, :bird),
  (:hair, :bed),
  (:hair, :day),
  (:hair, :near),
  (:near, :see),
  (:star, :more),
  (:now, :cat),
  (:now, :hot),
  (:boy, :more),
  (:boy, :night),
  (:boy, :go),
]

fn are_neighbors(one: Vowel, other: Vowel) -> Bool {
  neighbors.has((one, other)) or neighbors.has((other, one))
}

// A stressed vowel may only give way to a neighbor, and no syllable may differ in both ways.
pub spec fn is_no_rhyme(slip: Slip) -> Bool {
  slip == :vowel_and_stress
    or (slip is :stressed_vowels(one, other) and not are_neighbors(one, other))
}

type Cost = Int where 0 <= it <= 100

// Returns how much a slip jars before anything is learned, or none if it's no rhyme at all.
fn usual_cost(slip: Slip) -> Cost? {
  match slip {
    :stressed_vowels(one, other) => if are_neighbors(one, other) { 16 } else { none }
    :weak_vowels(:sit, :cup) | :weak_vowels(:see, :sit) => 11
    :weak_vowels(_, _) => 16
    :stress => 16
    :vowel_and_stress => none
  }
}

table regard(leaning: Leaning) -> Str {
  -2    => "no longer offered"
  -1    => "offered less"
  0     => "offered as usual"
  1..=2 => "offered more"
  3     => "a favorite"
}

pub data Taste { leanings: Map<Slip, Leaning> = Map() }

pub fn Taste.leaning(self, slip: Slip) -> Leaning { @leanings.get(slip) else 0 }

pub fn Taste.describe(self, slip: Slip) -> Text { "{slip.description()}: {regard(@leaning(slip))}" }

// Returns how much a slip counts against an answer, or none if it isn't to be offered.
pub fn Taste.cost(self, slip: Slip) -> Int? {
  claim (result is none) == (@leaning(slip) == -2 or is_no_rhyme(slip))

  usual = try usual_cost(slip)
  match @leaning(slip) {
    -2 => none
    -1 => usual * 2
    0 => usual
    1 => usual / 2
    2 => usual / 4
    else => 0
  }
}

pub spec fn is_as_welcome(cost: Int?, than: Int?) -> Bool {
  other = than else return true
  cost is some(own) and own <= other
}

pub fn Taste.learn(edit self, slip: Slip, opinion: Opinion) {
  claim if opinion == :kept { is_as_welcome(@cost(slip), (old self).cost(slip)) }
  claim if opinion == :refused { is_as_welcome((old self).cost(slip), @cost(slip)) }

  // Short of either extreme, each opinion makes a difference to a slip that's on offer.
  claim if (old self).cost(slip) is not none and (old self).leaning(slip) < 3 {
    @cost(slip) != (old self).cost(slip)
  }

  // A keep is one step up, as far as three ahead. A refusal is one down, as far as two behind.
  claim if opinion == :kept { @leaning(slip) == min((old self).leaning(slip) + 1, 3) }
  claim if opinion == :refused { @leaning(slip) == max((old self).leaning(slip) - 1, -2) }

  // The writer's opinion of one kind of slip says nothing about another.
  claim every other: Slip {
    if other != slip { @leaning(other) == (old self).leaning(other) }
  }

  @leanings[slip] = (@leaning(slip) + opinion.step).clamp(-2, 3)
}
