// Which runs are offered across a night.
import ./playing { long_way_to_bed, play, with_a_usual_day, with_both_crossings }

test "a day isn't offered with the next morning, which is left to begin a day of its own" {
  var story = with_a_usual_day()
  _ = play(edit story, "in, {long_way_to_bed}, in, {long_way_to_bed}, call it long")
  expect play(edit story, "day, in")
    .ends_with("with the day's work done. [Day 7, 5:00 pm, at the office]")
  expect play(edit story, "long").contains(`done this before: "in", "long". It begins at home.`)
  expect play(edit story, "call it long day").contains(
    `"long day", from home: "in", "long". In full: north, east, east, east, north, work,`
      + " south, south, west, west, north, west, south, sleep."
  )
}

test "an evening stroll isn't offered with the next morning" {
  var story = with_both_crossings()
  evening = "in, s, w, w, w, s"
  expect play(edit story, "{evening}, sit, n, s, sleep, {evening}, look, n, s, sleep")
    .contains("done this before: north, south, sleep.")
  expect play(edit story, "call it stroll, {evening}, stroll, in")
    .ends_with("with the day's work done. [Day 6, 5:00 pm, at the office]")
  expect play(edit story, "habits").contains("done this before: south, west, west, west, south.")
}

test "a day without work isn't offered with the day after it" {
  var story = with_a_usual_day()
  _ = play(edit story, "sit, ".repeat(6) + "call it nap, " + "nap, ".repeat(14) + "sleep")
  idle = "n, s, " + "nap, ".repeat(17) + "sleep"
  expect play(edit story, "{idle}, {idle}, call it idle").contains(`need only say "idle"`)
  for line in ["idle", "idle", "idle", "idle", "day", "idle", "day"] {
    answer = play(edit story, line)
    expect answer.contains("the next morning.") and not answer.contains("done this before")
  }
}

test "two working days join, but a day and a half doesn't" {
  var story = with_a_usual_day()
  expect play(edit story, "day, day, call it two days")
    .contains(`"two days", from home: "day", "day".`)
  for line in ["day", "in", "out", "habits"] {
    expect not play(edit story, line).contains("done this before")
  }
}
