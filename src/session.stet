// The conversation. It takes a line and returns the lines to print, and uses no ports.
import printf
import random { Rng }
import ./answers { Slip }
import ./exchange { Exchange }
import ./hearing { Draft, Question, Scope }
import ./lexicon { Lexicon }
import ./lines { BadBrackets, Frame }
import ./notebook { Lesson, Notebook }
import ./repairs
import ./search { Found, Request }
import ./taste { Opinion }
import ./teaching { Unclear }
import ./terms { Subject }
import ./verse { Line, Verse }
import ./vocabulary { Entry }
import ./words { Word }

pub const greeting = "Type a line, and I'll answer with its vowels in new words. /help says more."

const help = """
  any words       get answers with the same vowels
  my [own words]  get answers to just the words in brackets
  *word           stress a little word in your line, as in: only *you
  2               keep answer 2 for the verse, and welcome its kind of loose match
  /keep 2 WORDS   keep it inside words of your own: in the place of a blank (___), or else last
  /no 2           refuse answer 2's kind of loose match
  /end 3          from now on, answer just the last 3 syllables of a line, in whole words
  /end all        go back to whole lines. /end alone shows the setting
  /more           get more answers
  /rhyme 1        go back to line 1 of the verse, and get new answers to it
  /verse          show the verse
  /undo           take back the verse's last line
  /new            show the verse, and start another
  /subject NAME   keep to a subject. /subject lists them, and /subject auto follows your words
  /say WORD HOW   teach me a word, or correct me: /say route ROWT, or /say route like out
                  For a little word with no stress: /say til weak like till
  /sounds         show the key to the vowels
  /taste          show what I've learned about loose matches
  /forget [WORD]  forget that, or what you taught me about a word
  /quit           stop
  Capitals show stress. In a loose answer, ~ marks another vowel and ! another stress.

  To build a couplet, rhyme part of one line, and then write the next around an answer:
    > we built a [paper lantern]
      1.  table manners  (exact)
    > /keep 1 and forgot our ___
    Kept: and forgot our table manners
  """

pub type Session {
  entries: List<Entry>,
  notebook: Notebook,
  new_lessons: List<Lesson>,
  lexicon: Lexicon,
  rng: Rng = random.new(0),  // The seed is fixed, so the same conversation gets the same answers.
  verse: Verse = Verse {},
  scope: Scope = :whole,  // of a line that has no brackets
  waiting: Waiting? = none,
  exchange: Exchange? = none,
  pub readonly is_over: Bool = false,
}
  // Words are always heard as the notebook has them now.
  claim identical(@lexicon.taught, @notebook.taught)
  // A typed line's part is fixed and its sounds aren't, so a later lesson changes only the sounds.
  claim every line in @verse.lines {
    if line.origin is :typed(draft) { draft.scope is :between(_, _) and draft.heard.is_empty() }
  }
  // A question about an earlier line is about that line's part, and never outlives it.
  claim if @waiting is some(waiting) and waiting.earlier is some(at) {
    @verse.has_line(at, waiting.draft)
  }

// A line that can't be answered until the writer has answered a question.
data Waiting {
  draft: Draft,
  question: Question,
  earlier: Size?,  // its position in the verse, if the writer is going back to it
}

pub fn Session.new(take entries: List<Entry>, take book: Notebook) -> Session {
  var lexicon = Lexicon(entries, book.taught)
  new_lessons = repairs.mend_spellings(edit book, edit lexicon, entries)
  Session { entries, notebook: book, new_lessons, lexicon }
}

// Returns what has been learned since the last call, for the caller to save.
pub fn Session.take_lessons(edit self) -> List<Lesson> {
  claim result == old @new_lessons and @new_lessons.is_empty()

  replace(edit @new_lessons, [])
}

pub fn Session.prompt(self) -> Str {
  if @waiting is none { "> " } else { "? " }
}

// Returns where in the draft's line these words begin, if they're its part.
spec fn start_of(part: [Word], draft: Draft) -> Int {
  match draft.scope {
    :whole => 0
    :between(start, _) => start
    :ending(_) => draft.words.size - part.size
  }
}

// These words are the draft's whole part. Each that was still to be heard has just one reading, and
// unless it's emphasized, it's that reading with its other spellings.
spec fn is_part_of(part: [Word], draft: Draft, lexicon: Lexicon) -> Bool {
  start = start_of(part, draft)
  end = if draft.scope is :between(_, close) { close } else { draft.words.size }
  0 <= start and part.size == end - start and every at in start..end {
    draft.has_heard(at)
      or (draft.readings(at, lexicon) is [only]
        and (draft.words[at].is_emphasized
          or part[at - start] == lexicon.with_other_spellings(only)))
  }
}

// An ending is long enough unless it's the whole line, and wouldn't be without its first word.
spec fn is_just_long_enough(part: [Word], draft: Draft) -> Bool {
  :ending(enough) = draft.scope else return true
  (part.size == draft.words.size or part.sum(word => word.syllables.size) >= enough)
    and (part.is_empty() or part[1..].sum(word => word.syllables.size) < enough)
}

// All that each word outside the part may be is kept out of the answers, with its other spellings.
spec fn keeps_out_the_rest(request: Request, draft: Draft, lexicon: Lexicon) -> Bool {
  every at, word in draft.words {
    0 <= at - start_of(request.line, draft) < request.line.size
      or every reading in lexicon.possible_words(word.spelling) {
        request.outside.has(lexicon.with_other_spellings(word.said_as(reading)))
      }
  }
}

// The open list is for this line of the verse. Its answers are to the draft's whole part, so no
// word of that had no reading or several.
spec fn Session.has_list_for(self, at: Int, draft: Draft, lexicon: Lexicon) -> Bool {
  @exchange is some(exchange)
    and exchange.line_at == at
    and is_part_of(exchange.request.line, draft, lexicon)
    and is_just_long_enough(exchange.request.line, draft)
    and keeps_out_the_rest(exchange.request, draft, lexicon)
}

// Only the question has changed, so the verse is as it was and no answer has been sought.
spec fn Session.has_only_asked(self, before: Session) -> Bool {
  identical(self, Session { ..before, waiting: @waiting })
}

fn Session.ask(edit self, take waiting: Waiting) -> List<Text> {
  proved require if waiting.earlier is some(at) { @verse.has_line(at, waiting.draft) }

  said = waiting.question.lines()
  @waiting = waiting
  said
}

fn Session.request_for(self, draft: Draft) -> Request {
  line = draft.heard.map(word => @lexicon.with_other_spellings(word))
  prove line.sum(word => word.syllables.size) == draft.heard.sum(word => word.syllables.size)
  outside = draft.outside(@lexicon).map(word => @lexicon.with_other_spellings(word))
  Request { line, outside, subject: @verse.subject(), taste: @notebook.taste }
}

// Returns what's printed above the first answers to a line.
fn Session.heading(self, draft: Draft) -> List<Text> {
  if draft.scope == :whole { return [@subject_line()] }
  [@subject_line(), "Rhyming: {draft.heard.map(word => word.written()).join(" ")}"]
}

// Opens a list for this line of the verse, whose whole part has been heard.
fn Session.open_list(edit self, at: Size, draft: Draft) -> List<Text> {
  @waiting = none
  @exchange = Exchange(at, @request_for(draft))
  @heading(draft) + @show_more()
}

fn Session.typed_line(self, draft: Draft) -> Line {
  text = printf.replace_control_chars(draft.text)
  Line { text, subjects: @subjects_in(draft.text), origin: :typed(draft.rewound()) }
}

// Adds the line to the verse and answers it, unless a word of its part has to be asked about.
fn Session.answer_new(edit self, take draft: Draft) -> List<Text> {
  claim if @waiting is none {
    @has_list_for((old @verse).lines.size, draft, old @lexicon)
  } else {
    @has_only_asked(old self)
  }

  // The whole line joins the verse, and is stored with just the words that were answered as its
  // part.
  claim if @waiting is none {
    @verse.adds_line(old @verse, draft.text)
      and @exchange is some(exchange)
      and @verse.lines.last()?.origin is some(:typed(stored))
      and stored.words == draft.words
      and stored.scope is :between(start, end)
      and start == start_of(exchange.request.line, draft)
      and end == start + exchange.request.line.size
  }

  if draft.listen(@lexicon) is some(question) {
    return @ask(Waiting { draft, question, earlier: none })
  }

  @verse.lines.push(@typed_line(draft))
  @open_list(@verse.lines.size - 1, draft)
}

// Answers a line of the verse again, unless a word of its part has to be asked about.
fn Session.answer_earlier(edit self, at: Size, take draft: Draft) -> List<Text> {
  proved require @verse.has_line(at, draft)
  claim if @waiting is none {
    @has_list_for(at, draft, old @lexicon)
  } else {
    @has_only_asked(old self)
  }

  claim @verse.is_same_as(old @verse)

  if draft.listen(@lexicon) is some(question) {
    return @ask(Waiting { draft, question, earlier: at })
  }

  // It may have gained a choice of reading.
  if edit @verse.lines[at].origin is :typed(stored) { stored = draft.rewound() }
  [@verse.numbered(at)] + @open_list(at, draft)
}

// Goes on with a line that was waiting. If its question isn't settled, that's asked again.
fn Session.resume(edit self, take waiting: Waiting) -> List<Text> {
  proved require if waiting.earlier is some(at) { @verse.has_line(at, waiting.draft) }
  claim if @waiting is none {
    @has_list_for(waiting.earlier else (old @verse).lines.size, waiting.draft, old @lexicon)
  }

  match waiting.earlier {
    none => @answer_new(waiting.draft)
    some(at) => @answer_earlier(at, waiting.draft)
  }
}

fn Session.take_line(edit self, line: Str) -> List<Text> {
  // A line whose brackets are refused changes nothing.
  claim identical(self, old self) or lines.bracketed returned _

  marked = lines.bracketed(line, spelling => @lexicon.knows(spelling)) catch BadBrackets(bad) {
    return [bad.message]
  }

  draft = match marked {
    none => Draft(line, @lexicon, @scope)
    some(part) => Draft(part.text, @lexicon, :between(part.start, part.end))
  }

  if draft.words.is_empty() { return ["There are no words in that."] }
  @answer_new(draft)
}

fn Session.go_back(edit self, choice: Str) -> List<Text> {
  claim @verse.is_same_as(old @verse)

  // A typed line is answered just as it was stored. What's refused changes nothing.
  claim if (old @waiting) is none
      and choice.bytes.parse_size_clamped() is some(chosen)
      and (old @verse).lines.get(chosen - 1) is some(line) {
    if line.origin is :typed(stored) and @waiting is none {
      @has_list_for(chosen - 1, stored, old @lexicon)
    }
  } else {
    identical(self, old self)
  }

  if @waiting is not none {
    return ["Reply to my question first, or drop it with an empty line."]
  }

  size = @verse.lines.size
  if size == 0 { return ["The verse is empty."] }
  number = choice.bytes.parse_size_clamped() else return ["Give a line's number, as in: /rhyme 1"]
  if not (1 <= number <= size) {
    return ["There's no such line. The verse has {size.with_noun("line", "lines")}."]
  }

  draft = match @verse.lines[number - 1].origin {
    :typed(stored) => stored
    :kept(terms, frame) => Draft.of_kept(terms.map(at => @lexicon.terms[at].word), frame, @lexicon)
  }

  said = @answer_earlier(number - 1, draft)

  // A question is easier to answer with its line in sight.
  if @waiting is none { said } else { [@verse.numbered(number - 1)] + said }
}

fn Session.subject_line(self) -> Text { "Subject: {@verse.subject()?.name else "none yet"}" }

fn Session.choose_subject(edit self, name: Str) -> List<Text> {
  chosen = Subject.from_name(name.lower_ascii())
  if chosen is none and not name.equals_no_case_ascii("auto") {
    return [@subject_line(), "I know {Subject.all.map(subject => subject.name).join(", ")}."]
  }

  @verse.chosen_subject = chosen
  [@subject_line()]
}

fn Session.scope_line(self) -> Text {
  :ending(syllables) = @scope else return "I'm answering all of each line."
  noun = if syllables == 1 { "syllable" } else { "syllables" }
  "I'm answering the last {syllables} {noun} of each line, in whole words."
}

fn Session.choose_ending(edit self, choice: Str) -> Text {
  claim identical(self, Session { ..old self, scope: @scope })
  claim if choice.bytes.parse_size_clamped() is some(syllables) and syllables >= 1 {
    @scope == :ending(syllables)
  } else {
    @scope == if choice.equals_no_case_ascii("all") { :whole } else { old @scope }
  }

  // Clamping a number that no line could reach doesn't change any line's part.
  if choice.bytes.parse_size_clamped() is some(syllables) and syllables >= 1 {
    @scope = :ending(syllables)
  } else if choice.equals_no_case_ascii("all") {
    @scope = :whole
  } else if not choice.is_empty() {
    return "Give a number of syllables from 1 up, as in /end 3, or else type /end all."
  }

  @scope_line()
}

fn Session.undo(edit self) -> Text {
  // The list is closed just when its own line is taken back.
  claim if (old @exchange) is some(before) and before.line_at == (old @verse).lines.size - 1 {
    @exchange is none
  } else {
    identical(@exchange, old @exchange)
  }

  line = @verse.lines.pop() else return "The verse is empty."
  if @exchange?.line_at == @verse.lines.size { @exchange = none }
  if @waiting?.earlier == @verse.lines.size { @waiting = none }
  "I've taken back: {line.text}"
}

fn Session.start_verse(edit self) -> List<Text> {
  finished = replace(edit @verse, Verse {})
  @exchange = none
  @waiting = none
  (if finished.lines.is_empty() { [] } else { finished.shown() }) + ["This is a new verse."]
}

fn Session.show_more(edit self) -> List<Text> {
  // New answers go by the subject and the taste as they are now, and not when the line was typed.
  claim if (old @exchange) is some(before) {
    @exchange is some(after)
      and after.line_at == before.line_at
      and after.request.line == before.request.line
      and after.request.outside == before.request.outside
      and after.request.subject == @verse.subject()
      and identical(after.request.taste, @notebook.taste)
      and every at in before.found.size..after.found.size { after.found[at].suits(after.request) }
  }

  edit exchange = @exchange else return ["Type a line first."]
  exchange.request.subject = @verse.subject()
  exchange.request.taste = @notebook.taste
  exchange.show_more(@lexicon.terms, edit @rng)
}

fn Session.learn(edit self, lesson: Lesson) {
  claim if lesson is :say(_, _) | :forget_word(_) { @exchange is none }

  @notebook.learn(lesson)
  @new_lessons.push(lesson)
  if lesson is not :say(_, _) | :forget_word(_) { return }
  @lexicon = Lexicon(@entries, @notebook.taught)

  // What was heard before may no longer be how the writer says it.
  @exchange = none
  if edit @waiting is some(waiting) {
    waiting.draft = if waiting.earlier is none {
      Draft(waiting.draft.text, @lexicon, waiting.draft.scope)
    } else {
      waiting.draft.rewound()
    }
  }
}

// Returns the open list's answer that has this number.
spec fn Session.answer_numbered(self, choice: Str) -> Found? {
  exchange = try @exchange
  exchange.found.get((try choice.to_int()) - 1)
}

// If anything has been learned, it's this opinion, of the answer that has this number.
spec fn Session.has_only_judged(self, before: Session, choice: Str, opinion: Opinion) -> Bool {
  @new_lessons == before.new_lessons
    or (before.answer_numbered(choice) is some(judged)
      and @new_lessons == before.new_lessons + [Lesson.judge(judged.answer.slips(), opinion)])
}

data NoAnswer { reason: Text }

// Learns the writer's opinion of the answer that has this number, and returns that answer.
fn Session.judge(edit self, choice: Str, opinion: Opinion) -> Found {
  claim @has_only_judged(old self, choice, opinion) and @has_noted_changes_since(old self)

  // A number that no answer has changes nothing.
  claim if (old self).answer_numbered(choice) is some(judged) {
    succeeds and result == judged
  } else {
    fails and identical(self, old self)
  }

  edit exchange = @exchange else fail NoAnswer { reason: "Type a line first." }
  number = choice.to_int() else fail NoAnswer { reason: "Give an answer's number, as in: /no 2" }
  if not (1 <= number <= exchange.found.size) {
    fail NoAnswer { reason: "There's no answer {number}." }
  }

  found = exchange.found[number - 1]
  slips = found.answer.slips()
  if exchange.note_opinion(number - 1, opinion) and not slips.is_empty() {
    @learn(:judge(slips, opinion))
  }

  found
}

// Returns a line for each kind of loose match, which says how welcome it now is.
fn Session.show_regard(self, slips: [Slip]) -> List<Text> {
  slips.map(slip => "  {@notebook.taste.describe(slip)}")
}

fn Session.refuse(edit self, choice: Str) -> List<Text> {
  claim @has_only_judged(old self, choice, :refused)
  claim if (old self).answer_numbered(choice) is none { identical(self, old self) }

  found = @judge(choice, :refused) catch NoAnswer(missing) { return [missing.reason] }
  slips = found.answer.slips()
  if slips.is_empty() {
    return ["That one is exact, so it has no loose match to refuse."]
  }

  ["Refused: {found.answer.text()}"] + @show_regard(slips)
}

fn Session.kept_line(self, found: Found, frame: Frame) -> Line {
  text = printf.replace_control_chars(frame.around(found.answer.text()))
  subjects = @subjects_in(frame.before)
    + found.terms.flat_map(term => term.subjects)
    + @subjects_in(frame.after)
  terms: List<Size> =
    found.terms.map(term => @lexicon.terms.find(term) else panic("a lesson closes the list"))
  Line { text, subjects, origin: :kept(terms, frame) }
}

fn Session.keep(edit self, choice: Str, frame: Frame = Frame {}) -> List<Text> {
  claim @has_only_judged(old self, choice, :kept)

  // The answer joins the verse inside its frame. A number that no answer has changes nothing.
  claim if (old self).answer_numbered(choice) is some(kept) {
    @verse.adds_line(old @verse, frame.around(kept.answer.text()))
  } else {
    identical(self, old self)
  }

  found = @judge(choice, :kept) catch NoAnswer(missing) { return [missing.reason] }
  line = @kept_line(found, frame)
  @verse.lines.push(line)
  ["Kept: {line.text}"] + @show_regard(found.answer.slips())
}

fn Session.subjects_in(self, text: Str) -> List<Subject> {
  @lexicon.split(text).flat_map(word => @lexicon.subjects_of(word.spelling))
}

fn Session.keep_inside(edit self, arguments: Str) -> List<Text> {
  // If it's refused here, nothing changes. Otherwise it's one keep, like any other.
  claim identical(self, old self) or Session.keep called
  claim Session.keep.calls.size <= 1

  (choice, own) = arguments.cut(' ')
  if choice.to_int() is none {
    return ["Give an answer's number, as in: /keep 2 and all of my ___"]
  }

  frame = lines.frame((own else "").trim()) else return ["Leave only one blank for the answer."]
  @keep(choice, frame)
}

fn Session.show_taste(self) -> List<Text> {
  slips = @notebook.taste.leanings.keys()
  if slips.is_empty() { return ["You haven't kept or refused a loose match yet."] }
  @show_regard(slips)
}

// Returns the spelling of the text's one word, or none if it has more or fewer.
fn Session.one_word(self, text: Str) -> Text? {
  [typed] = @lexicon.split(text) else return none
  typed.spelling
}

fn Session.forget(edit self, word: Str) -> Text {
  if word.is_empty() {
    @learn(:forget_taste)
    return "I've forgotten which loose matches you like."
  }

  spelling = @one_word(word) else return "Name one word, as in: /forget route"
  if not @notebook.taught.has(spelling) { return "You haven't taught me \"{spelling}\"." }
  @learn(:forget_word(spelling))
  "I've forgotten how you say \"{spelling}\"."
}

fn Session.teach(edit self, spelling: Str, account: Str) -> Text {
  // An account that's refused teaches nothing, and changes nothing else.
  claim identical(self, old self) or teaching.described(account, _) returned _

  description = teaching.described(account, @lexicon) catch Unclear(unclear) {
    return unclear.reason
  }

  @learn(:say(spelling, description))
  teaching.read_back(spelling, description.syllables)
}

fn Session.take_reply(edit self, take waiting: Waiting, reply: Str) -> List<Text> {
  proved require if waiting.earlier is some(at) { @verse.has_line(at, waiting.draft) }
  claim if waiting.earlier is not none { @verse.is_same_as(old @verse) }

  if reply.is_empty() {
    at = waiting.earlier else return ["I've dropped that line."]
    return ["I won't go back to line {at + 1}. It's still in the verse."]
  }

  var said = List<Text>()
  match waiting.question {
    :unknown(spelling) => said.push(@teach(spelling, reply))
    :ambiguous(readings) => if reply.to_int() is some(number) and 1 <= number <= readings.size {
      waiting.draft.choose(readings[number - 1])
    }
  }

  said + @resume(waiting)
}

fn Session.say(edit self, arguments: Str) -> Text {
  usage = "Name a word and its sound, as in: /say route ROWT"
  (word, some(account)) = arguments.cut(' ') else return usage
  spelling = @one_word(word) else return usage
  @teach(spelling, account.trim())
}

fn Session.obey(edit self, command: Str) -> List<Text> {
  claim @has_noted_changes_since(old self)

  (name, rest) = command.cut(' ')
  arguments = (rest else "").trim()
  match name.lower_ascii()[..] {
    "help" => help.lines().map(line => "{line}")
    "end" => [@choose_ending(arguments)]
    "more" => @show_more()
    "rhyme" => @go_back(arguments)
    "keep" => @keep_inside(arguments)
    "no" => @refuse(arguments)
    "taste" => @show_taste()
    "forget" => [@forget(arguments)]
    "verse" => @verse.shown()
    "undo" => [@undo()]
    "new" => @start_verse()
    "subject" => @choose_subject(arguments)
    "say" => [@say(arguments)]
    "sounds" => teaching.key()
    "quit" => {
      @is_over = true
      []
    }
    else => ["I don't know that command. /help lists them."]
  }
}

// The notebook is as it was, or has learned just one lesson, which is waiting to be saved.
spec fn Session.has_noted_changes_since(self, before: Session) -> Bool {
  if @new_lessons == before.new_lessons { return identical(@notebook, before.notebook) }
  @new_lessons.last() is some(lesson)
    and @new_lessons == before.new_lessons + [lesson]
    and identical(@notebook, before.notebook.after(lesson))
}

pub fn Session.respond(edit self, input: Str) -> List<Text> {
  claim @has_noted_changes_since(old self)

  line = input.trim()
  if line.strip_prefix("/") is some(command) {
    was_asking = @waiting is not none
    said = @obey(command)

    // The command may have settled the question. If it hasn't, the question is asked again.
    if was_asking and not @is_over and @waiting.take() is some(waiting) {
      return said + @resume(waiting)
    }

    return said
  }

  if @waiting.take() is some(waiting) { return @take_reply(waiting, line) }
  if line.is_empty() { return [] }
  if line.to_int() is not none { return @keep(line) }
  @take_line(line)
}
