// Breaking a habit, and what that reveals.
import ./playing { after_the_gale, play, with_a_usual_day }

test "breaking a habit reveals what remains along its route, once" {
  var story = after_the_gale()
  answer = play(edit story, "break in")
  expect answer.contains("AT THE LODGE There is a saucer")  // A trace.
  expect answer.contains("AT THE POND The gale has taken")  // Today's scene.
  expect answer.contains("AT THE KIOSK There is knitting")
  expect not answer.contains("isthmus")     // This has blown away.
  expect not answer.contains("GLASSHOUSE")  // This isn't on the route.
  expect not answer.contains("MISSING")     // This hasn't happened yet.

  expect play(edit story, "break out").ends_with(
    "a yard at a time. A fallen alder has shut the footbridge, and a notice points south."
      + " [Day 8, 8:25 am, at home]"
  )
  expect play(edit story, "break in").starts_with("You have no habit called \"in\".")
  expect play(edit story, "in").starts_with("That isn't something you know how to do.")
}

test "breaking a habit that crosses the footbridge reveals the fallen tree" {
  var story = after_the_gale()
  expect play(edit story, "break in").contains("A fallen alder has shut")
}

test "breaking a habit doesn't deny the traces that the clerk has already noticed" {
  var story = with_a_usual_day()
  expect play(edit story, "day, day, break in").contains("There is a saucer")
  expect play(edit story, "break out").contains("If you have missed anything there, it has left")
  expect play(edit story, "n, look").contains("There is a saucer")
}

test "what a broken habit reveals joins the notebook once, though its route passes there twice" {
  var story = with_a_usual_day()
  expect play(edit story, "day, day, break day").count("There is a saucer") == 1

  notebook = play(edit story, "break in, n, notebook")
  expect notebook.count("There is a saucer") == 1 and notebook.count("Wilf is towing") == 1
}

test "a larger habit is unchanged when one inside it is broken, and the name reused" {
  var story = with_a_usual_day()
  _ = play(edit story, "break in, n, look, s, n, look, s, call it in")
  expect play(edit story, "habits")
    .contains("\"day\", from home: north, east, east, east, north, work, \"out\".")
  expect play(edit story, "in, day").ends_with("[Day 5, 8:25 am, at home]")
}
