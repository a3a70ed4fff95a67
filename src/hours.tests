// The hours of the day, as the player meets them.
import ./playing { play, reply, stay_in, to_bed, to_work }
import ./session { Session }

test "the short way is just in time, and dawdling is late" {
  var story = Session.new()
  expect play(edit story, to_work).starts_with("You are in time, just.")
  expect play(edit story, to_bed).ends_with("[Day 2, 8:25 am, at home]")
  expect play(edit story, "sit, {to_work}").starts_with("You are 15 minutes late")
}

test "nine o'clock is in time, and a minute past is late" {
  var story = Session.new()
  _ = play(edit story, "{to_work}, {to_bed}, n, e, e, w, call it bridge, w, s")
  _ = play(edit story, "look, ".repeat(6) + "call it staring")
  stay_in(edit story, 1)
  dawdle = "bridge, e, n, " + "look, ".repeat(6)
  expect play(edit story, "{dawdle} look").ends_with("9:00 am, at the office]")
  expect play(edit story, "work").starts_with("You are in time, just.")
  expect play(edit story, "{to_bed}, staring, {dawdle} work").starts_with("You are 1 minute late")
}

test "after five there's no more work, and after dusk the clerk is sent home to bed" {
  var story = Session.new()
  expect reply(edit story, "{to_work}, work") == "You can't: the office shuts at five."
  expect play(edit story, "s, s, " + "sit, ".repeat(6) + each("n", "talk"))
    == "You can't: the keeper has rung the dusk bell, and your way home is west."
      + " [Day 1, 7:12 pm, in the rose walk]"
  expect play(edit story, "w, w")
    .starts_with("You come to the bandstand in the last of the light. Edie takes a dented cornet")
  expect reply(edit story, "e")
    == "You can't: the keeper has rung the dusk bell, and your way home is north."
  expect play(edit story, "n, w, s")
    == "You come home in the last of the light. [Day 1, 7:42 pm, at home]"
  expect reply(edit story, "look")
    == "You can't: it's dark, and there's nothing left of the day but sleep."
  expect reply(edit story, "sleep")
    == "You hang up your hat, eat something, and sleep. A morning much like yesterday's."
}
