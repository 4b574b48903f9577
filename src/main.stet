// A rhyming partner. This module reads and prints lines, and the session does the rest.
import cli
import io
import printf
import settings
import ./notebook { Lesson }
import ./session { Session }
import ./storage
import ./vocabulary { Entry }

// Answers each line that you type with others that have the same vowels.
data Options {
  notebook: cli.File?,  // keep what you teach it here, and not in ~/.local/share/vowels
}

Options is cli.Cli

// Where the notebook is, and the folder to make for it unless the writer named the file.
data Shelf { file: Path, folder: Path? }

fn find_shelf(options: Options) -> Shelf {
  if options.notebook is some(named) { return Shelf { file: named.path(), folder: none } }
  folder = settings.path("XDG_DATA_HOME/vowels")
    else settings.path("HOME/.local/share/vowels")
    else fail settings.invalid("HOME", "it isn't set, so name a file with --notebook")
  Shelf { file: "{folder}/notebook.json", folder }
}

fn Shelf.save(self, lessons: [Lesson]) {
  claim if succeeds { storage.record(@file, lessons) returned _ }

  if @folder is some(folder) { io.make_private_folders(folder) }
  storage.record(@file, lessons)
}

// Returns false if any lesson couldn't be saved.
fn converse(edit partner: Session, shelf: Shelf) -> Bool {
  // Whatever a line has taught the partner is handed over to be saved.
  claim after Session.respond(_, _) returned _ { Session.take_lessons called }
  claim after Session.take_lessons(_) returned taken {
    taken.is_empty() or Shelf.save(lessons: taken) called
  }

  var input = io.stdin(), has_saved_all = true
  is_interactive = Terminal.is_terminal(:input)
  if is_interactive { Console.print(session.greeting) }

  while not partner.is_over {
    if is_interactive { io.write_stdout(partner.prompt()) }
    bytes = input.read_line() else break
    line = bytes.utf8() else {
      Console.print("That line isn't UTF-8, so I can't read it.")
      continue
    }

    // Where the input is a file or a pipe, nothing else would show what is being answered.
    if not is_interactive {
      Console.print("{partner.prompt()}{printf.replace_control_chars(line)}")
    }

    response = partner.respond(line)

    // A lesson is saved before it's acknowledged. A failure needn't cost the writer their verse.
    lessons = partner.take_lessons()
    if not lessons.is_empty() {
      shelf.save(lessons) catch e {
        io.print_error("vowels: couldn't save that for next time: {e}")
        has_saved_all = false
      }
    }

    if not response.is_empty() { Console.print(response.join("\n") + "\n") }
  }

  has_saved_all
}

fn run(take entries: List<Entry>) -> u8 {
  options = cli.read<Options>("vowels") catch e { return cli.report(e) }
  shelf = find_shelf(options) catch e { return io.report(2, "vowels: {e}") }
  book = storage.load(shelf.file) catch e {
    return io.report(2, "vowels: can't use {shelf.file}: {e}")
  }

  var partner = Session(entries, book)
  has_saved_all = converse(edit partner, shelf) catch e { return io.report(1, "vowels: {e}") }
  if has_saved_all { 0 } else { 1 }
}

fn main() -> u8 { run(vocabulary.built_in()) }
