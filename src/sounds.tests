fn vowels(respelling: Str) -> Text {
  parse(respelling).map(syllable => syllable.sound.text()).join(" ")
}

test "the spec's two phrases have the same vowels and stresses" {
  expect vowels("PAY-per-LAN-tern") == "AY uh A uh"
  expect vowels("TAY-bul-MAN-erz") == "AY uh A uh"
}

test "the longest spelling of a vowel wins" {
  expect vowels("STAR-STOP-HAIR-NEER-SEE-BERD-BED") == "AR AH AIR EER EE ER EH"
  expect vowels("NIGHT-SIT-YOO-BUUK-KUP-EYE") == "IGH IH OO UU UH IGH"
}

test "an unclear respelling is refused, and not guessed at" {
  expect parse(each("KITE", "GO", "paper", "BOAT", "HAPPY")) fails :unclear_vowel(_)
  expect parse("SKY") fails :no_vowel("SKY")
  expect parse("Pay-per") fails :mixed_case("Pay")
  expect parse(each("", "PAY-", "KA-fé", "B4")) fails :not_letters
}

test "a bare vowel reads back as itself" (vowel: Vowel) {
  sound = Sound { vowel, is_stressed: true }
  expect parse(sound.text()) == [sound.bare_syllable()]
}

test "whatever is accepted is written back as it came" (text: Text) {
  syllables = parse(text) catch _ { return }
  expect respell(syllables) == text
}
