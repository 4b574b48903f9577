// The conversation. It takes a line and returns the lines to print, and uses no ports.
import printf
import random { Rng }
import ./exchange { Exchange }
import ./hearing { Draft, Question, Unclear }
import ./lexicon { Lexicon, Taught }
import ./lines
import ./search { Request }
import ./taste { Taste }
import ./terms { Subject }
import ./verse { Line, Verse }
import ./vocabulary { Entry }

pub const greeting = "Type a line, and I'll answer with its vowels in new words. /help says more."

const help = """
  any words       get answers with the same vowels
  *word           stress a little word in your line, as in: only *you
  /more           get more answers
  /verse          show the verse
  /undo           take back the verse's last line
  /new            show the verse, and start another
  /subject NAME   keep to a subject. /subject lists them, and /subject auto follows your words
  /say WORD HOW   teach me a word, or correct me: /say route ROWT, or /say route like out
  /sounds         show the key to the vowels
  /quit           stop
  Capitals show stress. In a loose answer, ~ marks another vowel and ! another stress.
  """

pub type Session {
  entries: List<Entry>,
  taught: Taught = Map(),
  lexicon: Lexicon,
  rng: Rng = random.new(0),  // The seed is fixed, so the same conversation gets the same answers.
  verse: Verse = Verse {},
  waiting: Waiting? = none,
  exchange: Exchange? = none,
  pub readonly is_over: Bool = false,
}

// A line that can't be answered until the writer has answered a question.
data Waiting { draft: Draft, question: Question }

pub fn Session.new(take entries: List<Entry>) -> Session {
  lexicon = Lexicon(entries, Map())
  Session { entries, lexicon }
}

pub fn Session.prompt(self) -> Str {
  if @waiting is none { "> " } else { "? " }
}

// Answers the line if all of it can be heard, and otherwise asks about the next word.
fn Session.take_up(edit self, take draft: Draft) -> List<Text> {
  if draft.listen(@lexicon) is some(question) {
    @waiting = Waiting { draft, question }
    return question.lines()
  }

  @waiting = none
  if draft.heard.is_empty() { return ["There are no words in that."] }
  subjects = draft.heard.flat_map(word => @lexicon.subjects_of(word))
  @verse.lines.push(Line { text: printf.replace_control_chars(draft.text), subjects })
  @exchange = Exchange(Request { line: draft.heard, subject: @verse.subject(), taste: Taste {} })
  [@subject_line()] + @show_more()
}

fn Session.subject_line(self) -> Text { "Subject: {@verse.subject()?.name else "none yet"}" }

fn Session.choose_subject(edit self, name: Str) -> List<Text> {
  chosen = Subject.from_name(name.lower_ascii())
  if chosen is none and name != "auto" {
    return [@subject_line(), "I know {Subject.all.map(subject => subject.name).join(", ")}."]
  }

  @verse.chosen_subject = chosen
  if edit @exchange is some(exchange) { exchange.request.subject = @verse.subject() }
  [@subject_line()]
}

fn Session.undo(edit self) -> Text {
  line = @verse.lines.pop() else return "The verse is empty."
  @exchange = none
  "I've taken back: {line.text}"
}

fn Session.start_verse(edit self) -> List<Text> {
  finished = replace(edit @verse, Verse {})
  @exchange = none
  (if finished.lines.is_empty() { [] } else { finished.shown() }) + ["This is a new verse."]
}

fn Session.show_more(edit self) -> List<Text> {
  edit exchange = @exchange else return ["Type a line first."]
  exchange.show_more(@lexicon.terms, edit @rng)
}

fn Session.teach(edit self, spelling: Str, description: Str) -> Text {
  syllables = hearing.described(description, @lexicon) catch Unclear(unclear) {
    return unclear.reason
  }

  @taught[spelling] = syllables
  @lexicon = Lexicon(@entries, @taught)
  hearing.read_back(spelling, syllables)
}

fn Session.take_reply(edit self, take waiting: Waiting, reply: Str) -> List<Text> {
  if reply.is_empty() { return ["I've dropped that line."] }
  var said = List<Text>()
  match waiting.question {
    :unknown(spelling) => said.push(@teach(spelling, reply))
    :ambiguous(readings) => if reply.to_int() is some(number) and 1 <= number <= readings.size {
      waiting.draft.accept(readings[number - 1])
    }
  }

  said + @take_up(waiting.draft)
}

fn Session.say(edit self, arguments: Str) -> Text {
  usage = "Name a word and its sound, as in: /say route ROWT"
  (word, some(description)) = arguments.cut(' ') else return usage
  [typed] =
    lines.split(word, spelling => not @lexicon.readings(spelling).is_empty()) else return usage
  @teach(typed.spelling, description.trim())
}

fn Session.obey(edit self, command: Str) -> List<Text> {
  (name, rest) = command.cut(' ')
  arguments = (rest else "").trim()
  match name.lower_ascii()[..] {
    "help" => help.lines().map(line => "{line}")
    "more" => @show_more()
    "verse" => @verse.shown()
    "undo" => [@undo()]
    "new" => @start_verse()
    "subject" => @choose_subject(arguments)
    "say" => [@say(arguments)]
    "sounds" => hearing.key()
    "quit" => {
      @is_over = true
      []
    }
    else => ["I don't know that command. /help lists them."]
  }
}

pub fn Session.respond(edit self, input: Str) -> List<Text> {
  line = input.trim()
  if line.strip_prefix("/") is some(command) {
    said = @obey(command)

    // The command may have settled the question. If it hasn't, the question is asked again.
    if not @is_over and @waiting.take() is some(waiting) { return said + @take_up(waiting.draft) }
    return said
  }

  if @waiting.take() is some(waiting) { return @take_reply(waiting, line) }
  if line.is_empty() { [] } else { @take_up(Draft(line, @lexicon)) }
}
