import ./playing {
  after_the_gale, detour, grand_tour, on_day, play, stay_in, to_bed, to_work, with_a_usual_day,
}

test "the short way is just in time, and dawdling is late" {
  var story = Session.new()
  expect play(edit story, to_work).starts_with("You are in time, just.")
  expect play(edit story, to_bed).ends_with("[Day 2, 8:25 am, at home]")
  expect play(edit story, "sit, {to_work}").starts_with("You are 15 minutes late")
}

test "the story is over after twenty days" {
  var story = on_day(20)
  expect not story.is_over()
  _ = play(edit story, "sleep")
  expect story.is_over()
}

// The line, and every other that adds a key to it, or leaves out or changes one.
fn slips(line: Str) -> List<Text> {
  var lines = List<Text>()
  for at in 0..=line.size {
    for key in "abcdefghijklmnopqrstuvwxyz ./".char_list().map(key => "{key}") + [""] {
      lines.push("{line[..at]}{key}{line[at..]}")
      if at < line.size { lines.push("{line[..at]}{key}{line[at + 1..]}") }
    }
  }

  lines
}

test "only quit and exit end the story, whatever key slips" {
  start = Session.new()
  lines = slips(each("", "n", "s", "e", "w", "sit", "eat", "wait", "no", "quit", "exit"))
  fatal = lines.filter(line => {
    var story = copy start
    _ = story.answer(line)
    story.is_over()
  })

  expect fatal == lines.filter(line => line.replace(".", " ").trim() is "quit" | "exit")
}

test "a walk by hand notices a scene once, and the notebook keeps it" {
  var story = Session.new()
  expect play(edit story, "notebook").starts_with("You haven't noticed anything yet.")
  expect play(edit story, "n, e").contains("Wilf is towing a toy schooner")
  expect not play(edit story, "w, e").contains("schooner")
  expect play(edit story, "notebook").starts_with("AT THE POND Wilf is towing")
}

test "q interrupts no run, leaves the offer alone, and can't be a name" {
  var story = Session.new()
  expect play(edit story, "look, look, look, look, q, look, look")
    .contains("done this before: look, look, look.")
  expect play(edit story, "q")
    == "To leave the story, type QUIT. It isn't saved. [Day 1, 8:37 am, at home]"
  expect play(edit story, "call it q").starts_with("\"q\" already means something else.")
  expect play(edit story, "call it staring").starts_with("Your feet have it by heart.")
  expect play(edit story, "exit") == "The park goes on without you." and story.is_over()
}

test "nine o'clock is in time, and a minute past is late" {
  var story = Session.new()
  _ = play(edit story, "{to_work}, {to_bed}, n, e, e, w, call it bridge, w, s")
  _ = play(edit story, "look, ".repeat(6) + "call it staring")
  stay_in(edit story, 1)
  dawdle = "bridge, e, n, " + "look, ".repeat(6)
  expect play(edit story, "{dawdle} look").ends_with("9:00 am, at the office]")
  expect play(edit story, "work").starts_with("You are in time, just.")
  expect play(edit story, "{to_bed}, staring, {dawdle} work").starts_with("You are 1 minute late")
}

test "a scene that a habit passed over is found later by its trace" {
  var story = with_a_usual_day()
  expect not play(edit story, "day, day").contains("saucer")
  expect play(edit story, "n").contains("There is a saucer behind the water butt")
}

test "a creature of habit leaves with a good reference and few friends" {
  var story = after_the_gale()
  long_day = "in, {detour}, out, s, w, w, n, w, s, sleep"
  _ = play(edit story, "{long_day}, {long_day}, {long_day}")
  expect play(edit story, "day, ".repeat(9) + "day").contains("(work): Harker & Lyle have moved")

  answer = play(edit story, "out")
  expect story.is_over() and answer.ends_with("THE END")
  expect answer.contains("One could set a clock by this clerk")
  expect not answer.contains("Mr Abbot") and not answer.contains("GERANIUM")
}

test "a clerk who never goes out is a stranger to everyone" {
  var story = on_day(20)
  answer = play(edit story, "sleep")
  expect answer.contains("One of them moves to let you by.")
  expect answer.contains("Minutes saved, 0. Errands run, 0. Things noticed, 0.")
  expect answer.contains("Still there, for anyone who looks, 13. Gone without trace, 27.")
}

test "everything can be seen by someone who goes everywhere" {
  var story = Session.new(), answer = ""
  for _ in 0..20 { answer = play(edit story, grand_tour) }

  expect answer.contains("Things noticed, 40.") and answer.contains("Gone without trace, 0.")
  expect answer.contains("Mr Abbot opens both halves") and answer.contains("GERANIUM")
}
