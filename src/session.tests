// Answering any line at all, and leaving the story. Other subjects have files of their own.
import ./playing { play }

test "any line at all gets an answer" (lines: List<Text>) {
  var story = Session.new()
  for line in lines {
    if not story.is_over() { expect not story.answer(line).is_empty() }
  }
}

test "the map is printed as it's laid out, and a refused line takes no time" {
  var story = Session.new()
  status = "[Day 1, 8:25 am, at home]"
  expect story.answer("map") == "{park.plan}\n\n{status}"
  expect play(edit story, "break the usual") == "You have no habit called \"the usual\". {status}"
  expect play(edit story, "w") == "You can't: no path goes that way. {status}"
  expect play(edit story, "talk") == "You can't: there's nobody here with time to talk. {status}"
  expect play(edit story, "sleep")
    == "You can't: you have never in your life slept before five o'clock. {status}"
  expect play(edit story, "work") == "You can't: you only do that at the office. {status}"
  expect play(edit story, "eat bun") == "You can't: you have no bun. {status}"
}

// The line, and every other that adds a key to it, or leaves out or changes one.
fn slips(line: Str) -> List<Text> {
  var lines = List<Text>()
  for at in 0..=line.size {
    for key in "abcdefghijklmnopqrstuvwxyz ./".char_list().map(key => "{key}") + [""] {
      lines.push("{line[..at]}{key}{line[at..]}")
      if at < line.size { lines.push("{line[..at]}{key}{line[at + 1..]}") }
    }
  }

  lines
}

test "only quit and exit end the story, whatever key slips" {
  start = Session.new()
  lines = slips(each("", "n", "s", "e", "w", "sit", "eat", "wait", "no", "quit", "exit"))
  fatal = lines.filter(line => {
    var story = copy start
    _ = story.answer(line)
    story.is_over()
  })

  expect fatal == lines.filter(line => line.replace(".", " ").trim() is "quit" | "exit")
}

test "q interrupts no run, leaves the offer alone, and can't be a name" {
  var story = Session.new()
  expect play(edit story, "look, look, look, look, q, look, look")
    .contains("done this before: look, look, look.")
  expect play(edit story, "q")
    == "To leave the story, type QUIT. It isn't saved. [Day 1, 8:37 am, at home]"
  expect play(edit story, "call it q").starts_with("\"q\" already means something else.")
  expect play(edit story, "call it staring").starts_with("Your feet have it by heart.")
  expect play(edit story, "exit") == "The park goes on without you." and story.is_over()
}
