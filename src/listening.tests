// How lines and lessons are heard in whole conversations, with the built-in vocabulary.
import ./helpers { after, full_session, vowels_in, vowels_of }
import ./session { Session }

test "\"for\" and its like are stressed at the end of a line, and the verse gains no star" {
  var session = full_session(), verse = List<Text>()
  for (line, vowels) in [
    ("worth fighting for", "ER IGH ih OR"),
    ("the best I can", "uh EH igh A"),
    ("the way we were", "uh AY ee ER"),
    ("what dreams are made of!", "UH EE ar AY UH"),
    ("plan A", "A AY"),
  ] {
    expect vowels_of(edit session, line) == vowels
    verse.push("    {line}")
  }

  expect session.respond("/verse") == verse
}

test "they stay weak before another word, and other little words stay weak at the end" {
  var session = full_session()
  expect vowels_of(edit session, "[waiting for] you") == "AY ih uh"
  expect vowels_of(edit session, "I can wait") == "igh uh AY"
  expect vowels_of(edit session, "save us") == "AY uh"
  expect vowels_of(edit session, "only you") == "OH ee oo"
}

test "a line's last word is stressed after /end, in brackets, and after /rhyme" {
  var session = full_session()
  _ = session.respond("/end 3")
  for input in ["what are you waiting for?", "I'm [waiting for]", "/rhyme 1", "/rhyme 2"] {
    response = after(edit session, [input])
    expect response.contains("\nRhyming: waiting for\n") and vowels_in(response) == "AY ih OR"
  }
}

test "an emoji that ends in U+FE0F is silent, and reaches the verse as it was typed" {
  var session = full_session()
  lines = ["paper lantern ❤\u{fe0f}", "paper ❤\u{fe0f}\u{200d}🔥 lantern"]
  for line in lines { expect vowels_of(edit session, line) == "AY uh A uh" }
  expect session.respond("/verse") == lines.map(line => "    {line}")
  expect vowels_of(edit session, "my ☀\u{fe0f} is gone") == "igh ih AW"
  expect after(edit session, ["❤\u{fe0f}"]) == "There are no words in that."
}

// Returns the words of the answers that the inputs get.
fn Session.offered_for(edit self, inputs: [Str]) -> List<Text> {
  printed = inputs.flat_map(input => @respond(input))
  listed = printed.filter(line => line.contains("(exact") or line.contains("(loose"))
  listed.flat_map(line => line.replace(",", "").words().map(word => "{word}"))
}

test "an emoji doesn't hide the word that it touches" {
  var session = full_session()
  offered = session.offered_for(["/subject weather", "☀\u{fe0f}sun [run]", "/more", "/more"])
  expect not offered.is_empty() and not offered.has("sun")
}

test "initials are heard as letters, and unknown ones are asked about" {
  var session = full_session()
  expect after(edit session, ["down in L.A. tonight"]).starts_with("I don't know \"l\"")
  expect vowels_of(edit session, "EL") == "OW ih EH AY uh IGH"
  expect after(edit session, ["three a.m."]).starts_with("I don't know \"m\"")
  expect vowels_of(edit session, "EM") == "EE AY EH"
  expect after(edit session, ["F.B.I. man"]).starts_with("I don't know \"f\"")
  expect after(edit session, ["EF"]).contains("I don't know \"b\"")
  expect vowels_of(edit session, "BEE") == "EH EE IGH A"
  expect vowels_of(edit session, "/rhyme 2") == "EE AY EH"
  expect vowels_of(edit session, "three [a].m.") == "AY"
  expect session.respond("/verse")
    == ["    down in L.A. tonight", "    three a.m.", "    F.B.I. man", "    three a.m."]
}

test "an \"a\" that isn't an initial stays weak" {
  var session = full_session()
  expect vowels_of(edit session, "A paper lantern") == "uh AY uh A uh"
  expect vowels_of(edit session, "wait...a minute") == "AY uh IH uh"
}

// Returns the vowels that an account teaches, as they're then heard before another word.
fn Session.taught_by(edit self, account: Str) -> Text {
  expect after(edit self, ["/say zorb {account}"]).starts_with("So \"zorb\" has ")
  vowels_of(edit self, "[zorb] oh")
}

test "a word that's like a little word has a stress, and the vowel that goes with it" {
  var session = full_session()
  for (account, vowels) in [
    ("like will", "IH"),
    ("like you", "OO"),
    ("like than", "A"),
    ("like for you", "uh OO"),
    ("like the moon", "uh OO"),
    ("like save us", "AY uh"),
    ("like waiting for", "AY ih OR"),
    ("like a.i. man", "AY IGH A"),
  ] {
    expect session.taught_by(account) == vowels
  }
}

test "a starred \"than\" has the vowel of \"cat\"" {
  var session = full_session()
  expect vowels_of(edit session, "*than") == "A" and vowels_of(edit session, "than") == "uh"
}

test "\"weak like\" teaches a little word, which then doesn't get the word that it's like" {
  var session = full_session()
  expect after(edit session, ["til dawn"]).starts_with("I don't know \"til\"")
  expect vowels_of(edit session, "weak like till") == "ih AW"
  offered = session.offered_for(["/rhyme 1", "/more", "/more", "/more"])
  expect not offered.is_empty() and not offered.has("till")
  expect after(edit session, ["/say n weak like and"]) == "So \"n\" has uh as in cup."
}

test "after \"weak like\", only the writer's own stars count" {
  var session = full_session()
  for (account, vowels) in [
    ("weak like can", "uh"),
    ("Weak  Like for you", "uh oo"),
    ("weak like waiting for", "AY ih uh"),
    ("weak like a.i.", "uh igh"),
    ("weak like *can", "A"),
    ("weak like like", "igh"),
  ] {
    expect session.taught_by(account) == vowels
  }
}

test "\"weak like\" teaches nothing unless it names words that are known" {
  var session = full_session()
  expect after(edit session, ["/say zorb weak like"]) == "Like which words?"
  expect after(edit session, ["/say zorb weak like blat"]) == "I don't know \"blat\" either."
  expect after(edit session, ["/say zorb weak like wind"]).contains("more than one way")
  expect session.take_lessons().is_empty()
}

test "AN-drew is refused, nothing is saved, and the question is put again" {
  var session = full_session()
  question = after(edit session, ["Andrew"])
  expect after(edit session, ["AN-drew"]).ends_with("\n{question}")
    and session.take_lessons().is_empty()
  expect vowels_of(edit session, "AN-droo") == "A oo"
}

test "KREW doesn't spoil a word that was right, but a w may begin a syllable or be part of a vowel" {
  var session = full_session()
  for command in ["/say crew KREW", "/say sue SUW"] { _ = session.respond(command) }
  expect session.take_lessons().is_empty() and vowels_of(edit session, "crew") == "OO"
  expect session.taught_by("KEE-wee") == "EE ee" and session.taught_by("HOW-ee") == "OW ee"
}
