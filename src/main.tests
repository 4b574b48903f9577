// These tests run the real main on a simulated machine.
import json { Json }
import server/scenarios {
  CommandResult, check_all_or_nothing, check_concurrent, read_file, run_command, write_file,
}
import ./helpers { vowel_rows }

fn with_tool(scene: fn()) { scenarios.run(main, autostart: false, scene) }

// Tests that start the program many times do without the vocabulary, which is slow to load here.
fn main_without_words() -> u8 { run([]) }

fn with_wordless_tool(scene: fn()) { scenarios.run(main_without_words, autostart: false, scene) }

fn talk(input: [u8]) -> CommandResult { run_command("--notebook notes", input) }

test "the spec's example" with scenarios {
  with_tool(() => {
    ran = talk("paper lantern\n")
    expect ran.exit_code == 0 and ran.stderr == ""
    expect ran.stdout.lines()
      .any(line => line.contains("table manners") and line.ends_with("(exact)"))
  })
}

test "a line that isn't UTF-8 is reported, and /quit ends the conversation" with scenarios {
  with_tool(() => {
    ran = talk(concat([[u8(255)], "\n/quit\nmoon\n"]))
    expect ran.stdout == "That line isn't UTF-8, so I can't read it.\n> /quit\n"
  })
}

test "a command that can't be obeyed says why, and writes no notebook" with scenarios {
  unknown = "I don't know that command. /help lists them."
  usage = "Name a word and its sound, as in: /say route ROWT"
  (command, response) = each(
    ("/what", unknown),
    ("/", unknown),
    ("/say", usage),
    ("/say zorb", usage),
    ("/say L.A. EL-AY", usage),
    ("/forget two words", "Name one word, as in: /forget route"),
  )

  with_wordless_tool(() => {
    expect talk("{command}\n").stdout == "> {command}\n{response}\n\n"
    expect read_file("notes") is none
  })
}

test "words and taste are remembered in the next conversation" with scenarios {
  with_tool(() => {
    first = talk("zorblat\nZOR-blat\nmoon\n1\n2\n3\n4\n5\n/taste\n")
    expect first.exit_code == 0 and first.stdout.contains("How does it sound?")
    second = talk("zorblat\n/taste\n")
    expect not second.stdout.contains("How does it sound?") and second.stdout.contains("ZOR-")
    (_, some(taste)) = second.stdout.cut_text("> /taste") else panic("expected the command")
    expect first.stdout.ends_with(taste) and not taste.contains("You haven't")
  })
}

test "what a word is like is kept through later lessons, until it's taught again" with scenarios {
  with_wordless_tool(() => {
    _ = talk("/say zorb ZORB\n/say blat like zorb\n")
    _ = talk("/say glim like zorb blat\n/forget zorb\n/forget\n")
    saved = read_file("notes") else panic("expected a notebook")
    expect saved.contains(`"blat":["zorb"]`) and saved.contains(`"glim":["zorb","blat"]`)
    _ = talk("/say blat BLAT\n/forget glim\n")
    expect read_file("notes")?.contains("zorb") == false
  })
}

test "a word whose y is refused is still asked about, and nothing is saved" with scenarios {
  with_tool(() => {
    ran = talk(
      "/say dryer DRYER\n/say buyer BYER\n/say ryan RYUN\n/say demure dih-MYER\n"
        + "dryer\n\nbuyer\n\nryan\n\ndemure\n\n"
    )
    expect ran.stdout.count("igh or ih") == 4 and ran.stdout.count("How does it sound?") == 4
    expect read_file("notes") is none
  })
}

test "the vocabulary's own y is heard as it's listed, and \"like\" can borrow it" with scenarios {
  with_tool(() => {
    ran = talk("/say lure like cure\ncure\n")
    expect ran.stdout.contains("So \"lure\" has ER as in bird.") and not ran.stdout.contains("\n? ")
    expect ran.stdout.lines().any(line => line.words().list() == ["you", "KYER"])
  })
}

test "a notebook keeps a respelling that could no longer be typed" with scenarios {
  with_tool(() => {
    write_file("notes", `{"words":{"flyer":"FLYER","demure":"dih-MYER"},"leanings":[]}`)
    ran = talk("demure\n/say mute MYOOT\n")
    expect ran.exit_code == 0 and not ran.stdout.contains("How does it sound?")
    expect vowel_rows(ran.stdout) == ["ih ER"]
    expect read_file("notes")?.contains(`{"flyer":"FLYER","demure":"dih-MYER","mute":"MYOOT"}`)
      == true
  })
}

test "Dan is like a stressed \"can\", now and in the next conversation" with scenarios {
  with_tool(() => {
    first = talk("I love Dan\nlike can\n")
    expect first.stdout.lines().has("So \"dan\" has A as in cat.")
    second = talk("I love Dan\n")
    expect vowel_rows(first.stdout) == ["igh UH A"] and vowel_rows(second.stdout) == ["igh UH A"]
    expect not second.stdout.contains("How does it sound?")
  })
}

test "a notebook with words that were misheard opens, and only the unseen one is gone"
    with scenarios {
  with_tool(() => {
    write_file(
      "notes",
      `{"words":{"dan":"uh","andrew":"AN-drew","\ufe0f":"LUV"},"like":{"dan":["can"]},"leanings":[]}`,
    )
    ran = talk("Dan\nAndrew\nmy ☀\u{fe0f} is gone\n")
    expect ran.exit_code == 0 and not ran.stdout.contains("\n? ")
    expect vowel_rows(ran.stdout) == ["uh", "A eh", "igh ih AW"]
  })
}

test "a word that was saved with the end of an emoji keeps its sound, and spoils no other"
    with scenarios {
  with_tool(() => {
    write_file(
      "notes",
      `{"words":{"\ufe0fzorb":"ZOR-bee","\ufe0fyou":"YOO","\ufe0fjo":"JAH","jo":"JOH","1\ufe0f\u20e3":"WUN"}}`,
    )
    for _ in 0..2 {
      ran = talk("❤\u{fe0f}zorb ❤\u{fe0f}you ❤\u{fe0f}Jo 1\u{fe0f}\u{20e3}\n")
      expect ran.exit_code == 0 and vowel_rows(ran.stdout) == ["OR ee oo OH UH"]
    }

    _ = talk("/forget zorb\n")
    expect talk("❤\u{fe0f}zorb\n").stdout.contains("I don't know \"zorb\"")
  })
}

test "a word that was saved with a whole emoji stays in the notebook, but isn't heard"
    with scenarios {
  with_tool(() => {
    write_file("notes", `{"words":{"4\ufe0f\u20e3ever":"for-EV-er","#\ufe0f\u20e3":"HASH"}}`)
    key = "\u{fe0f}\u{20e3}"
    ran = talk("paper #{key} lantern\n4{key}ever\n\n/say zed ZED\n")
    expect vowel_rows(ran.stdout) == ["AY uh A uh"]
    expect ran.stdout.contains("I don't know \"4{key}\"")
    saved = json.decode<NotebookFile>(read_file("notes") else panic("expected a notebook"))
    expect saved.words
      == Map.of_pairs([("4{key}ever", "for-EV-er"), ("#{key}", "HASH"), ("zed", "ZED")])
  })
}

test "\"tearing\" has the vowels that the writer chooses, and /say settles it" with scenarios {
  with_tool(() => {
    ran = talk("I'm tearing up\n1\nI'm tearing up\n2\n/say tearing TAIR-ing\ntearing me apart\n")
    expect ran.stdout.count("Which \"tearing\"") == 2
    expect vowel_rows(ran.stdout) == ["igh EER ih UH", "igh AIR ih UH", "AIR ih ee uh AR"]
  })
}

test "a damaged notebook is reported and left alone" with scenarios {
  with_tool(() => {
    write_file("notes", "oops")
    ran = talk("/say zorb ZORB\n")
    expect ran.exit_code == 2 and ran.stderr.contains("the notebook is damaged")
    expect read_file("notes") == "oops"
  })
}

test "if a lesson can't be saved, the writer is told and the conversation goes on" with scenarios {
  with_tool(() => {
    ran = run_command("--notebook missing/notes", input: "/say zorb ZORB\nzorb\n")
    expect ran.exit_code == 1 and ran.stderr.contains("couldn't save that")
    expect ran.stdout.contains("(exact)")
  })
}

test "two conversations at once lose neither's lesson" with scenarios {
  with_wordless_tool(
    () => check_concurrent(
      "--notebook notes",
      "--notebook notes",
      first_input: "/say zorb ZORB\n",
      second_input: "/say blat BLAT\n",
    )
  )
}

test "two conversations at once both keep what their words are like" with scenarios {
  with_wordless_tool(() => {
    _ = talk("/say zorb ZORB\n")
    check_concurrent(
      "--notebook notes",
      "--notebook notes",
      first_input: "/say blat like zorb\n",
      second_input: "/say glim like zorb\n",
    )
  })
}

test "whatever fails during a save, the notebook is the old one or the new one" with scenarios {
  with_wordless_tool(() => {
    _ = talk("/say zorb ZORB\n")
    check_all_or_nothing("--notebook notes", input: "/say blat BLAT\n")
  })
}

type Name = zorb | blat | glim

table Respelling | text: Str       | vowels: Str {
  one            | "ZOYB"          | "OY"
  two            | "skweer-BERT"   | "eer-ER"
  three          | "YOO-ner-TIGHZ" | "OO-uh-IGH"
}

type Step = respell(Name, Respelling) | like(Name, Name) | forget(Name) | restart
type Steps = List<Step> where it.size <= 10

data Remembered { respelling: Text, vowels: Text, like: List<Text> = [] }

data NotebookFile {
  words: Map<Text, Text> = Map(),
  like: Map<Text, List<Text>> = Map(),
  leanings: List<(Text, Int)>,
}

NotebookFile is Json

test "after any lessons in any number of conversations, the notebook has just what was taught" (
  steps: Steps,
) with scenarios {
  var expected = Map<Text, Remembered>(), conversations: List<Text> = [""]
  for step in steps {
    edit typed = conversations[conversations.size - 1]
    match step {
      :respell(name, respelling) => {
        typed.add("/say {name.name} {respelling.text}\n")
        expected[name.name] = Remembered { respelling: respelling.text, vowels: respelling.vowels }
      }
      :like(name, model) => {
        typed.add("/say {name.name} like {model.name}\n")
        vowels: Text = expected.get(model.name)?.vowels else continue
        expected[name.name] = Remembered { respelling: vowels, vowels, like: [model.name] }
      }
      :forget(name) => {
        typed.add("/forget {name.name}\n")
        _ = expected.swap_remove(name.name)
      }
      :restart => conversations.push("")
    }
  }

  with_wordless_tool(() => {
    write_file("notes", `{"leanings":[["stress",2]]}`)
    for typed in conversations { expect talk(typed).exit_code == 0 }

    saved = json.decode<NotebookFile>(read_file("notes") else panic("expected a notebook"))
    expect saved.leanings == [("stress", 2)] and saved.words.size == expected.size
    for spelling, word in expected {
      expect saved.words.get(spelling) == word.respelling
      expect (saved.like.get(spelling) else []) == word.like
    }
  })
}
