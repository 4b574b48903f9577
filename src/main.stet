// A rhyming partner. This module reads and prints lines, and the session does the rest.
import cli
import io
import printf
import ./session { Session }
import ./vocabulary

// Answers each line that you type with others that have the same vowels.
data Options {}

Options is cli.Cli

fn converse() {
  var partner = Session(vocabulary.built_in()), input = io.stdin()
  is_interactive = Terminal.is_terminal(:input)
  if is_interactive { Console.print(session.greeting) }

  while not partner.is_over {
    if is_interactive { io.write_stdout(partner.prompt()) }
    bytes = input.read_line() else break
    line = bytes.utf8() else {
      Console.print("That line isn't UTF-8, so I can't read it.")
      continue
    }

    // Where the input is a file or a pipe, nothing else would show what is being answered.
    if not is_interactive {
      Console.print(partner.prompt() + printf.replace_control_chars(line))
    }

    response = partner.respond(line)
    if not response.is_empty() { Console.print(response.join("\n") + "\n") }
  }
}

fn main() -> u8 {
  _ = cli.read<Options>("vowels") catch e { return cli.report(e) }
  converse() catch e { return io.report(1, "vowels: {e}") }
  0
}
