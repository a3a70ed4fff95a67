// The hours of the day, as the player meets them.
import ./playing { play, stay_in, to_bed, to_work }
import ./session { Session }

test "the short way is just in time, and dawdling is late" {
  var story = Session.new()
  expect play(edit story, to_work).starts_with("You are in time, just.")
  expect play(edit story, to_bed).ends_with("[Day 2, 8:25 am, at home]")
  expect play(edit story, "sit, {to_work}").starts_with("You are 15 minutes late")
}

test "nine o'clock is in time, and a minute past is late" {
  var story = Session.new()
  _ = play(edit story, "{to_work}, {to_bed}, n, e, e, w, call it bridge, w, s")
  _ = play(edit story, "look, ".repeat(6) + "call it staring")
  stay_in(edit story, 1)
  dawdle = "bridge, e, n, " + "look, ".repeat(6)
  expect play(edit story, "{dawdle} look").ends_with("9:00 am, at the office]")
  expect play(edit story, "work").starts_with("You are in time, just.")
  expect play(edit story, "{to_bed}, staring, {dawdle} work").starts_with("You are 1 minute late")
}
