// Which runs are offered, and what `no` does. trail.tests tries the search for repeats by itself.
import ./playing {
  after_the_gale, detour, long_way_to_bed, play, to_bed, to_work, with_a_usual_day, with_an_offer,
  with_both_crossings,
}
import ./session { Session }

test "an offer says where its run begins" {
  var story = Session.new()
  expect play(edit story, "n, talk, e, talk, e, e, n, work, {to_bed}, {to_work}")
    .contains("before: east, east, north, work. It begins at the pond.")
}

test "mistakes and commands that take no time aren't part of a run" {
  var story = Session.new()
  expect play(edit story, "{to_work}, {to_bed}, n, n, e, map, e, xyzzy, e, sleep, n, work")
    .contains("before: north, east, east, east, north, work.")
}

test "naming, turning down or breaking a habit takes no time, and doesn't interrupt a run" {
  var story = with_an_offer()
  aside = each("call it in", "no", "call it in, break in", "break nothing", "do nothing", "yes")
  expect play(edit story, "s, w, w, {aside}").ends_with("[Day 2, 5:18 pm, at the pond]")
  expect play(edit story, "w, s, sleep").contains("before: south, west, west, west, south, sleep.")
}

test "the steps that a stopped habit did take are learned as part of the detour" {
  var story = after_the_gale()
  expect play(edit story, "in, {detour}, {long_way_to_bed}, in, {detour}")
    .contains("before: north, east, south, east, east, north, north, work.")
}

// ## After `no`

test "a run isn't announced again once it's a habit, or has been turned down" {
  var story = with_an_offer()
  response = each("call it in", "no")
  expect not play(edit story, "{response}, {to_bed}, no, {to_work}").contains("done this before")

  // A run that was turned down can still be taken up. Otherwise last night's offer stands.
  on_offer = if response == "no" { "north, east" } else { "south, west" }
  expect play(edit story, "habits").contains("done this before: {on_offer}")
}

test "a run that was turned down doesn't displace an offer that awaits its answer" {
  var story = with_an_offer()
  expect play(edit story, "no, {to_bed}").contains("done this before: south, west")
  expect not play(edit story, to_work).contains("done this before")
  expect play(edit story, "call it out, habits").starts_with("\"out\", from the office: south")
}

test "a broken habit is announced again when it's next done, even if it was once turned down" {
  var story = with_an_offer()
  if each(false, true) { _ = play(edit story, "no") }
  _ = play(edit story, "call it in, break in, {to_bed}")
  if each(false, true) { _ = play(edit story, "no") }
  expect play(edit story, to_work).contains("before: north, east, east, east, north, work.")
  expect play(edit story, "call it in").contains("you need only say \"in\"")
  expect play(edit story, "habits").starts_with("\"in\", from home: north, east")
}

test "naming a run cancels no other run's no, and a naming that's refused cancels nothing" {
  var story = with_an_offer()
  _ = play(edit story, "no, {to_bed}, no, call it out, break out")
  expect not play(edit story, to_work).contains("done this before")
  expect not play(edit story, each("call it look", "call it")).contains("Your feet")
  expect play(edit story, to_bed).contains("before: south, west, west, west, south, sleep.")
  expect not play(edit story, "no, {to_work}").contains("done this before")
}

// ## Past work and sleep

test "a morning that begins with a look around the room can become part of a day" {
  var story = Session.new()
  _ = play(edit story, "look, {to_work}, {to_bed}, look, {to_work}, call it in")
  expect play(edit story, "{to_bed}, call it out, in, out")
    .contains("You have done this before: \"in\", \"out\".")
}

test "a day isn't offered with the next morning, which is left to begin a day of its own" {
  var story = with_a_usual_day()
  _ = play(edit story, "in, {long_way_to_bed}, in, {long_way_to_bed}, call it long")
  expect play(edit story, "day, in")
    .ends_with("with the day's work done. [Day 7, 5:00 pm, at the office]")
  expect play(edit story, "long").contains(`done this before: "in", "long". It begins at home.`)
  expect play(edit story, "call it long day").contains(
    `"long day", from home: "in", "long". In full: north, east, east, east, north, work,`
      + " south, south, west, west, north, west, south, sleep."
  )
}

test "an evening stroll isn't offered with the next morning" {
  var story = with_both_crossings()
  evening = "in, s, w, w, w, s"
  expect play(edit story, "{evening}, sit, n, s, sleep, {evening}, look, n, s, sleep")
    .contains("done this before: north, south, sleep.")
  expect play(edit story, "call it stroll, {evening}, stroll, in")
    .ends_with("with the day's work done. [Day 6, 5:00 pm, at the office]")
  expect play(edit story, "habits").contains("done this before: south, west, west, west, south.")
}

test "a day without work isn't offered with the day after it" {
  var story = with_a_usual_day()
  _ = play(edit story, "sit, ".repeat(6) + "call it nap, " + "nap, ".repeat(14) + "sleep")
  idle = "n, s, " + "nap, ".repeat(17) + "sleep"
  expect play(edit story, "{idle}, {idle}, call it idle").contains(`need only say "idle"`)
  for line in ["idle", "idle", "idle", "idle", "day", "idle", "day"] {
    answer = play(edit story, line)
    expect answer.contains("the next morning.") and not answer.contains("done this before")
  }
}

test "two working days join, but a day and a half doesn't" {
  var story = with_a_usual_day()
  expect play(edit story, "day, day, call it two days")
    .contains(`"two days", from home: "day", "day".`)
  for line in ["day", "in", "out", "habits"] {
    expect not play(edit story, line).contains("done this before")
  }
}

test "a day and a half is offered if its sleep is in the middle of a line" {
  var story = with_a_usual_day()
  _ = play(edit story, "day, day, call it two days, n, e, {detour}, out")
  expect play(edit story, "two days").contains("a fallen alder has shut the footbridge")
  expect play(edit story, detour).contains(
    "done this before: north, east, east, east, north, work, south, west, west, west, south, sleep,"
      + " north, east, south, east, east, north, north, work. It begins at home."
  )
}
