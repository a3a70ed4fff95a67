// Buying, eating and sharing out buns.
import ./playing { play, reply }
import ./session { Session }

test "buns are bought one at a time, and eaten or fed to the ducks" {
  var story = Session.new()
  expect reply(edit story, "n, e, feed ducks") == "You can't: you have no bun."
  expect reply(edit story, "e, e, buy bun")
    == "Mrs Pell picks you out the bun with the most currants, and you put it in your pocket."
  expect reply(edit story, "buy bun") == "You can't: there's already a bun in your pocket."
  expect reply(edit story, "feed ducks") == "You can't: you only do that at the pond."
  expect reply(edit story, "eat bun")
    == "You eat the bun. You count five currants, out of professional interest."
  expect reply(edit story, "buy bun, w, w, feed ducks")
    == "You share out the bun, and take some trouble to be fair to the duck with one foot."
  expect play(edit story, "pockets") == "You have a latchkey. [Day 1, 9:11 am, at the pond]"
}
