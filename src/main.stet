// Reads a line and prints the answer, until the story or the input ends.
import cli
import io
import printf
import unix { Terminal }
import ./session { Session }

// A story of a clerk's daily walks through a park. Type HELP once it has begun.
data Options {}

Options is cli.Cli

fn main() -> u8 {
  _ = cli.read<Options>("creature-of-habit") catch e { return cli.report(e) }
  play() catch e { return io.report(1, "creature-of-habit: {e}") }
  0
}

fn play() {
  var session = Session.new(), input = io.stdin()
  io.write_stdout("{session.opening()}\n")
  while not session.is_over() {
    line = read_line(edit input) else return
    io.write_stdout("\n{session.answer(line)}\n")
  }
}

// Prompts a person, but echoes a script, so that its output reads as a transcript.
fn read_line(edit input: io.Reader) -> Text? {
  is_typed = Terminal.is_terminal(:input)
  if is_typed { io.write_stdout("> ") }
  bytes = input.read_line() else {
    if is_typed { io.write_stdout("\n") }
    return none
  }

  line = bytes.utf8_lossy()
  if not is_typed { io.write_stdout("> {printf.replace_control_chars(line)}\n") }
  line
}
