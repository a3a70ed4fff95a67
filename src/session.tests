import ./playing {
  after_the_gale, detour, grand_tour, long_way_to_bed, on_day, play, stay_in, to_bed, to_work,
  with_a_usual_day,
}

test "the short way is just in time, and dawdling is late" {
  var story = Session.new()
  expect play(edit story, to_work).starts_with("You are in time, just.")
  expect play(edit story, to_bed).ends_with("[Day 2, 8:25 am, at home]")
  expect play(edit story, "sit, {to_work}").starts_with("You are 15 minutes late")
}

test "the story is over after twenty days" {
  var story = on_day(20)
  expect not story.is_over()
  _ = play(edit story, "sleep")
  expect story.is_over()
}

// The line, and every other that adds a key to it, or leaves out or changes one.
fn slips(line: Str) -> List<Text> {
  var lines = List<Text>()
  for at in 0..=line.size {
    for key in "abcdefghijklmnopqrstuvwxyz ./".char_list().map(key => "{key}") + [""] {
      lines.push("{line[..at]}{key}{line[at..]}")
      if at < line.size { lines.push("{line[..at]}{key}{line[at + 1..]}") }
    }
  }

  lines
}

test "only quit and exit end the story, whatever key slips" {
  start = Session.new()
  lines = slips(each("", "n", "s", "e", "w", "sit", "eat", "wait", "no", "quit", "exit"))
  fatal = lines.filter(line => {
    var story = copy start
    _ = story.answer(line)
    story.is_over()
  })

  expect fatal == lines.filter(line => line.replace(".", " ").trim() is "quit" | "exit")
}

test "a walk by hand notices a scene once, and the notebook keeps it" {
  var story = Session.new()
  expect play(edit story, "notebook").starts_with("You haven't noticed anything yet.")
  expect play(edit story, "n, e").contains("Wilf is towing a toy schooner")
  expect not play(edit story, "w, e").contains("schooner")
  expect play(edit story, "notebook").starts_with("AT THE POND Wilf is towing")
}

test "q interrupts no run, leaves the offer alone, and can't be a name" {
  var story = Session.new()
  expect play(edit story, "look, look, look, look, q, look, look")
    .contains("done this before: look, look, look.")
  expect play(edit story, "q")
    == "To leave the story, type QUIT. It isn't saved. [Day 1, 8:37 am, at home]"
  expect play(edit story, "call it q").starts_with("\"q\" already means something else.")
  expect play(edit story, "call it staring").starts_with("Your feet have it by heart.")
  expect play(edit story, "exit") == "The park goes on without you." and story.is_over()
}

test "a habit gets one sentence, and takes half the time" {
  var story = Session.new()
  expect play(edit story, "{to_work}, {to_bed}, n, e, e, w, call it bridge, w, s")
    .contains("9:01 am")
  expect play(edit story, "bridge")
    == "You go through \"bridge\", thinking about carbon paper, and find yourself on the footbridge"
      + " 9 minutes later. * You have done this before: west, west, south. It begins on the"
      + " footbridge. CALL IT something? [Day 2, 9:10 am, on the footbridge]"
}

test "nine o'clock is in time, and a minute past is late" {
  var story = Session.new()
  _ = play(edit story, "{to_work}, {to_bed}, n, e, e, w, call it bridge, w, s")
  _ = play(edit story, "look, ".repeat(6) + "call it staring")
  stay_in(edit story, 1)
  dawdle = "bridge, e, n, " + "look, ".repeat(6)
  expect play(edit story, "{dawdle} look").ends_with("9:00 am, at the office]")
  expect play(edit story, "work").starts_with("You are in time, just.")
  expect play(edit story, "{to_bed}, staring, {dawdle} work").starts_with("You are 1 minute late")
}

test "a habit of habits expands to all of their commands" {
  var story = with_a_usual_day()
  expect play(edit story, "habits").contains(
    "\"day\", from home: \"in\", \"out\". In full: north, east, east, east, north, work,"
      + " south, west, west, west, south, sleep."
  )
  expect play(edit story, "do day").ends_with("[Day 5, 8:25 am, at home]")
}

test "a habit that ends after the next day's work doesn't say that it's morning" {
  var story = with_a_usual_day()
  _ = play(edit story, "day, day, call it two days, n, e, {detour}, out")

  // The fallen tree stops this on its second morning, so its sleep is in the middle of a line.
  _ = play(edit story, "two days, {detour}, call it long day, {long_way_to_bed}")
  stay_in(edit story, 2)
  expect play(edit story, "long day")
    .ends_with("at the office the next evening. [Day 12, 5:00 pm, at the office]")
}

test "a habit stops at the fallen tree, says why, and the clerk looks up" {
  var story = after_the_gale()
  answer = play(edit story, "day")
  expect answer.contains("\"day\" stops at step 3 of 12 (east): a fallen alder has shut")
  expect answer.contains("The gale has taken the schooner") and not answer.contains("Abbot")
  expect answer.ends_with("[Day 8, 8:31 am, at the pond]")
}

test "a habit doesn't begin in the wrong place" {
  var story = with_a_usual_day()
  expect play(edit story, "n, e, in")
    == "\"in\" stops at step 1 of 6 (north): it begins at home, and you aren't there."
      + " (An errand at the pond: Wilf has a letter for Mrs Pell, at the kiosk. TAKE it, and GIVE"
      + " it before noon.) [Day 4, 8:37 am, at the pond]"
}

test "a scene that a habit passed over is found later by its trace" {
  var story = with_a_usual_day()
  expect not play(edit story, "day, day").contains("saucer")
  expect play(edit story, "n").contains("There is a saucer behind the water butt")
}

test "breaking a habit reveals what remains along its route, once" {
  var story = after_the_gale()
  answer = play(edit story, "break in")
  expect answer.contains("AT THE LODGE There is a saucer")  // A trace.
  expect answer.contains("AT THE POND The gale has taken")  // Today's scene.
  expect answer.contains("AT THE KIOSK There is knitting")
  expect not answer.contains("isthmus")     // This has blown away.
  expect not answer.contains("GLASSHOUSE")  // This isn't on the route.
  expect not answer.contains("MISSING")     // This hasn't happened yet.

  expect play(edit story, "break out").ends_with(
    "a yard at a time. A fallen alder has shut the footbridge, and a notice points south."
      + " [Day 8, 8:25 am, at home]"
  )
  expect play(edit story, "break in").starts_with("You have no habit called \"in\".")
  expect play(edit story, "in").starts_with("That isn't something you know how to do.")
}

test "breaking a habit that crosses the footbridge reveals the fallen tree" {
  var story = after_the_gale()
  expect play(edit story, "break in").contains("A fallen alder has shut")
}

test "breaking a habit doesn't deny the traces that the clerk has already noticed" {
  var story = with_a_usual_day()
  expect play(edit story, "day, day, break in").contains("There is a saucer")
  expect play(edit story, "break out").contains("If you have missed anything there, it has left")
  expect play(edit story, "n, look").contains("There is a saucer")
}

test "what a broken habit reveals joins the notebook once, though its route passes there twice" {
  var story = with_a_usual_day()
  expect play(edit story, "day, day, break day").count("There is a saucer") == 1

  notebook = play(edit story, "break in, n, notebook")
  expect notebook.count("There is a saucer") == 1 and notebook.count("Wilf is towing") == 1
}

test "a larger habit is unchanged when one inside it is broken, and the name reused" {
  var story = with_a_usual_day()
  _ = play(edit story, "break in, n, look, s, n, look, s, call it in")
  expect play(edit story, "habits")
    .contains("\"day\", from home: north, east, east, east, north, work, \"out\".")
  expect play(edit story, "in, day").ends_with("[Day 5, 8:25 am, at home]")
}

test "a creature of habit leaves with a good reference and few friends" {
  var story = after_the_gale()
  long_day = "in, {detour}, out, s, w, w, n, w, s, sleep"
  _ = play(edit story, "{long_day}, {long_day}, {long_day}")
  expect play(edit story, "day, ".repeat(9) + "day").contains("(work): Harker & Lyle have moved")

  answer = play(edit story, "out")
  expect story.is_over() and answer.ends_with("THE END")
  expect answer.contains("One could set a clock by this clerk")
  expect not answer.contains("Mr Abbot") and not answer.contains("GERANIUM")
}

test "a clerk who never goes out is a stranger to everyone" {
  var story = on_day(20)
  answer = play(edit story, "sleep")
  expect answer.contains("One of them moves to let you by.")
  expect answer.contains("Minutes saved, 0. Errands run, 0. Things noticed, 0.")
  expect answer.contains("Still there, for anyone who looks, 13. Gone without trace, 27.")
}

test "everything can be seen by someone who goes everywhere" {
  var story = Session.new(), answer = ""
  for _ in 0..20 { answer = play(edit story, grand_tour) }

  expect answer.contains("Things noticed, 40.") and answer.contains("Gone without trace, 0.")
  expect answer.contains("Mr Abbot opens both halves") and answer.contains("GERANIUM")
}
