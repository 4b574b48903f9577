// Reads the files in vocabulary/, whose format is described in README.md.
import ./terms { Agreement, Determiner, Kind, Kinds, Manner, Role, Subject, Tense, Verb }
import ./words { Word }

// A word as it's listed, before its regular forms are made.
pub data Entry {
  word: Word,
  role: Role,
  subjects: List<Subject>,
  followers: List<Text> = [],
  families: List<Text> = [],

  // The first is the plural or the past tense. Any others, such as "broken", are only heard.
  irregular_forms: List<Word>,
}

pub data Mistake { near: Text }

const files = embed "../vocabulary/"

fn parse_kinds(names: [Str]) -> Kinds {
  var kinds = List<Kind>()
  for name in names {
    match name {
      "any" => kinds.extend(Kind.all)
      "creature" => kinds.append([:person, :animal, :bird])
      "solid" => kinds.append([:thing, :fixture, :clothing, :vehicle, :instrument])
      "where" => kinds.append([:place, :ground, :water])
      else => kinds.push(parse_kind(name))
    }
  }

  Kinds.of(kinds)
}

fn parse_kind(name: Str) -> Kind { Kind.from_name(name) else fail Mistake { near: name } }

fn parse_agreement(name: Str) -> Agreement {
  Agreement.from_name(name) else fail Mistake { near: name }
}

// The names are the verb's subjects and then, after a ">", its objects.
fn parse_verb(manner: Manner, names: [Str]) -> Role {
  arrow = names.find(">") else names.size
  subjects = parse_kinds(names[..arrow])
  objects = parse_kinds(names[min(arrow + 1, names.size)..])
  :verb(Verb { form: :base, manner, subjects, objects })
}

fn parse_heading(heading: Str) -> Role {
  names = heading.words().list()
  mistake = Mistake { near: heading }
  match names {
    ["noun"] => :unused_noun
    ["noun", kind] => :noun(parse_kind(kind), :singular)
    ["plural", kind] => :noun(parse_kind(kind), :only_plural)
    ["mass", kind] => :noun(parse_kind(kind), :mass)
    ["adjective", ..] => :adjective(parse_kinds(names[1..]))
    ["modifier", ..] => :modifier(parse_kinds(names[1..]))
    ["verb", ..] => parse_verb(:action, names[1..])
    ["motion", ..] => parse_verb(:motion, names[1..])
    ["state", ..] => parse_verb(:state, names[1..])
    ["intent", ..] => parse_verb(:intent, names[1..])
    ["determiner", like] => :determiner(Determiner.from_name(like) else fail mistake)
    ["pronoun", "be"] => :pronoun_with_be
    ["pronoun", "modal"] => :pronoun_with_modal
    ["pronoun", "object", ..] => :object_pronoun(parse_kinds(names[2..]))
    ["pronoun", agreement] => :pronoun(parse_agreement(agreement))
    ["be", agreement, tense] => {
      :be(parse_agreement(agreement), Tense.from_name(tense) else fail mistake)
    }
    ["modal"] => :modal
    ["preposition", ..] => :preposition(parse_kinds(names[1..]))
    ["direction", ..] => :direction(parse_kinds(names[1..]))
    ["to"] => :to
    ["way"] => :way
    ["adverb"] => :adverb
    ["how"] => :how
    ["of"] => :of
    ["frequency"] => :frequency
    ["and"] => :also
    ["conjunction"] => :conjunction
    ["heard"] => :heard
    else => fail mistake
  }
}

// Reads one form of a word, and adds any subjects that it's tagged with.
fn parse_form(text: Str, edit subjects: List<Subject>) -> Word {
  parts = text.words().list()
  [spelling, respelling, ..] = parts else fail Mistake { near: text }
  var word = Word(spelling, respelling) catch _ { fail Mistake { near: text } }
  for tag in parts[2..] {
    if tag.strip_prefix("=") is some(root) {
      word.roots.push(root)
    } else {
      subjects.push_unique(Subject.from_name(tag.trim_prefix("+")) else fail Mistake { near: tag })
    }
  }

  word
}

fn parse_entry(text: Str, role: Role, subject: Subject?) -> Entry {
  var subjects: List<Subject> = if subject is some(own) { [own] } else { [] }
  var forms = List<Word>()
  for form in text.split('/') { forms.push(parse_form(form, edit subjects)) }
  irregular_forms = forms.split_off(1)
  Entry { word: forms[0], role, subjects, irregular_forms }
}

pub fn parse(text: Str, subject: Subject?) -> List<Entry> {
  var entries = List<Entry>(), role: Role? = none
  for line in text.lines() {
    if line.is_blank() or line.starts_with("#") { continue }
    if line.strip_prefix("[")?.strip_suffix("]") is some(heading) {
      role = parse_heading(heading)
      continue
    }

    current = role else fail Mistake { near: line }
    for entry in line.split(',') { entries.push(parse_entry(entry, current, subject)) }
  }

  entries
}

// Reads lines such as "open: road door".
fn parse_pairs(text: Str) -> Map<Text, List<Text>> {
  var pairs = Map<Text, List<Text>>()
  for line in text.lines() {
    if line.is_blank() or line.starts_with("#") { continue }
    (first, some(followers)) = line.cut(':') else fail Mistake { near: line }
    for follower in followers.words() { pairs.get_or_insert(first, []).push(follower) }
  }

  pairs
}

// Reads lines such as "sail sailor", and returns each word's families, named by their first words.
fn parse_families(text: Str) -> Map<Text, List<Text>> {
  var families = Map<Text, List<Text>>()
  for line in text.lines() {
    if line.starts_with("#") { continue }
    members = line.words().list()
    for member in members { families.get_or_insert(member, []).push(members[0]) }
  }

  families
}

// A file that's named after a subject gives that subject to all of its words.
pub fn built_in() -> List<Entry> {
  var entries = List<Entry>(), pairs = Map<Text, List<Text>>()
  var families = Map<Text, List<Text>>()
  for (name, contents) in files {
    text = contents.utf8() else panic("vocabulary/{name} isn't UTF-8")
    {
      if name == "pairs.txt" {
        pairs = parse_pairs(text)
      } else if name == "families.txt" {
        families = parse_families(text)
      } else {
        entries.append(parse(text, Subject.from_name(name.trim_suffix(".txt"))))
      }
    } catch mistake {
      panic("vocabulary/{name} has a mistake near: {mistake.near}")
    }
  }

  for edit entry in entries {
    entry.followers = pairs.get(entry.word.spelling) else []
    entry.families = families.get(entry.word.spelling) else []
  }

  entries
}
