// What the partner knows about a word besides its sound: what it's about, and how it can be used.
import ./words { Word }

// What a verse can be about. Each has a file in vocabulary/.
pub type Subject =
  | love
  | sorrow
  | home
  | night
  | city
  | road
  | sea
  | wild
  | weather
  | food
  | money
  | music
  | battle
  | faith

// What a noun names. Other words say which kinds they go with, so nobody drinks a ladder.
pub type Kind =
  | person
  | animal
  | bird
  | body
  | thing
  | fixture
  | clothing
  | vehicle
  | instrument
  | money
  | food
  | drink
  | plant
  | place
  | ground
  | water
  | light
  | fire
  | weather
  | time
  | sound
  | words
  | feeling
  | idea
  | habit

pub type Kinds { bits: u64 }

pub fn Kinds.of(kinds: [Kind]) -> Kinds {
  var bits: u64 = 0
  for kind in kinds { bits |= u64(1) << Int(kind) }
  Kinds { bits }
}

pub const every_kind = Kinds.of(Kind.all)

pub fn Kinds.has(self, kind: Kind) -> Bool { ((@bits >> Int(kind)) & 1) == 1 }
pub fn Kinds.is_empty(self) -> Bool { @bits == 0 }
pub fn Kinds.shared_with(self, other: Kinds) -> Kinds { Kinds { bits: @bits & other.bits } }

// "Clothes" is plural, but has no singular and can't be counted.
pub type Number = singular | plural | only_plural | mass

// Which verb a subject takes: I am, she is, or we are.
pub type Agreement = first | third | plural

pub type Tense = present | past

pub table Determiner | singular: Bool | plural: Bool | only_plural: Bool | mass: Bool {
  the                | true           | true         | true              | true
  a                  | true           | false        | false             | false
  an                 | true           | false        | false             | false
  every              | true           | false        | false             | false
  this               | true           | false        | false             | true
  these              | false          | true         | true              | false
  two                | false          | true         | false             | false
  more               | false          | true         | true              | true
}

pub type Form = base | with_s | past | with_ing

// A motion can take a direction, as in "run to the sea". A state has no -ing form in an answer.
// An intent leads on to another verb, as in "try to sleep".
pub type Manner = action | motion | state | intent

pub data Verb { form: Form, manner: Manner, subjects: Kinds, objects: Kinds }

pub type Role =
  | noun(Kind, Number)
  | adjective(Kinds)
  | modifier(Kinds)  // a noun that describes another, as in "paper lantern"
  | verb(Verb)
  | determiner(Determiner)
  | pronoun(Agreement)
  | pronoun_with_be     // we're
  | pronoun_with_modal  // we'll
  | object_pronoun(Kinds)
  | be(Agreement, Tense)
  | modal
  | to  // before a verb
  | preposition(Kinds)
  | direction(Kinds)  // a preposition that follows a motion, as in "into"
  | way               // an adverb that follows a motion, as in "away"
  | adverb            // one that ends a clause, as in "tonight"
  | how               // one that ends an action, as in "slowly"
  | frequency         // one that comes before a verb, as in "never"
  | of
  | also  // and
  | conjunction
  | unused_noun  // the same as heard, but with a plural
  | heard        // understood in the writer's lines, but never used in an answer

// A little word only holds a phrase together, so several answers may share it.
pub fn Role.is_little(self) -> Bool {
  self is not :noun(_, _) | :adjective(_) | :modifier(_) | :verb(_) | :adverb | :how | :way
}

// A verb or an adjective that goes with no kind of noun is only there to be understood.
pub fn Role.is_usable(self) -> Bool {
  match self {
    :unused_noun | :heard => false
    :verb(verb) => not verb.subjects.is_empty()
    :adjective(fits) => not fits.is_empty()
    else => true
  }
}

// A word in one of its uses.
pub data Term {
  word: Word,
  headword: Text,  // the spelling that it's listed under: "leaf" for "leaves"
  role: Role,
  subjects: List<Subject>,
  followers: List<Text>,  // the headwords that are often heard after it
}

pub fn Term.is_negative(self) -> Bool {
  @headword is "no" | "nobody" | "never" | "rarely" | "barely" | "without"
    or @headword.ends_with("n't")
}
