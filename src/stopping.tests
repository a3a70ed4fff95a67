// Each reason that can stop a habit, in the words that the player reads. The fallen tree and the
// wrong starting place are in session.tests.
import ./playing { play, stay_in, to_bed, to_work }
import ./session { Session }

// Goes round a lap twice, and names it.
fn learn(edit story: Session, name: Str, lap: Str) {
  expect play(edit story, "{lap}, {lap}, call it {name}").starts_with("Your feet have it by heart.")
}

// Types the lines, and returns where the last one stopped and why, and then the time and the place.
fn stop_in(edit story: Session, lines: Str) -> Text {
  answer = play(edit story, lines)
  rest = answer.cut_text(" stops at ").1 else return answer
  "{rest.cut('.').0}. [{answer.cut_last('[').1 else ""}"
}

test "dusk lets a habit go on only while it leads home" {
  var story = Session.new()
  _ = play(edit story, "n")
  learn(edit story, "pacing", "e, sit, w, talk")
  expect stop_in(edit story, "sit, ".repeat(27) + "look, look, pacing")
    == "step 4 of 4 (talk): the keeper has rung the dusk bell, and your way home is south."
      + " [Day 1, 7:03 pm, at the lodge]"
}

test "at home, dusk stops anything but sleep" {
  var story = Session.new()
  learn(edit story, "dozing", "sit, sit, sit")
  expect stop_in(edit story, "sit, ".repeat(25) + "dozing")
    == "step 3 of 3 (sit): it's dark, and there's nothing left of the day but sleep."
      + " [Day 1, 7:05 pm, at home]"
}

test "a habit that feeds the ducks stops without a bun" {
  var story = Session.new()
  _ = play(edit story, "n, e, e, e, buy, w, w, feed, e, e, buy, look, w, w, feed, sit")
  expect stop_in(edit story, "call it ducks, e, e, ducks")
    == "step 3 of 3 (feed ducks): you have no bun. [Day 1, 10:17 am, at the pond]"

  // The habit is kept, and runs to its end when it can.
  expect play(edit story, "e, e, buy, pockets").starts_with("You have a latchkey and a bun.")
  expect play(edit story, "ducks").contains("at the pond 8 minutes later.")
  expect play(edit story, "pockets").starts_with("You have a latchkey.")
}

// At the kiosk, at 9:01 on the first day.
fn with_a_taste_for_buns() -> Session {
  var story = Session.new()
  _ = play(edit story, "n, e, e, e")
  learn(edit story, "snack", "look, buy, eat")
  story
}

test "a habit doesn't buy a second bun" {
  var story = with_a_taste_for_buns()
  expect stop_in(edit story, "buy, snack")
    == "step 2 of 3 (buy bun): there's already a bun in your pocket. [Day 1, 9:04 am, at the kiosk]"
}

test "a habit can't buy from someone who is away" {
  var story = with_a_taste_for_buns()
  _ = play(edit story, "w, w, w, s")
  stay_in(edit story, 12)
  expect stop_in(edit story, "n, e, e, e, snack")
    == "step 2 of 3 (buy bun): Mrs Pell isn't here today. [Day 13, 8:50 am, at the kiosk]"
}

test "a habit can't talk to someone who is away" {
  var story = Session.new()
  learn(edit story, "visit", "n, e, talk, w, s")
  stay_in(edit story, 8)
  expect stop_in(edit story, "visit")
    == "step 3 of 5 (talk): Wilf isn't here today. [Day 9, 8:31 am, at the pond]"
}

// On the morning of day 3, at home, with the habits "in" and "out".
fn with_both_crossings() -> Session {
  var story = Session.new()
  _ = play(edit story, "{to_work}, {to_bed}, {to_work}, call it in, {to_bed}, call it out")
  story
}

test "a habit that sets out too late finds the office shut" {
  var story = with_both_crossings()
  expect stop_in(edit story, "sit, ".repeat(25) + "in")
    == "step 6 of 6 (work): the office shuts at five. [Day 3, 5:00 pm, at the office]"
}

test "a habit that comes home too early can't sleep" {
  var story = with_both_crossings()
  expect stop_in(edit story, "n, e, e, e, n, out")
    == "step 6 of 6 (sleep): you have never in your life slept before five o'clock."
      + " [Day 3, 9:10 am, at home]"
}

test "on the last day, a habit finds the office gone" {
  var story = with_both_crossings()
  stay_in(edit story, 17)
  expect stop_in(edit story, "in")
    == "step 6 of 6 (work): Harker & Lyle have moved across the river, and the door is locked."
      + " [Day 20, 8:40 am, at the office]"
}

test "a habit of two idle days stops at the end of the story" {
  var story = Session.new()
  learn(edit story, "nap", "sit, sit, sit")
  _ = play(edit story, "look, nap, nap, n, s, call it hour")
  _ = play(edit story, "hour, ".repeat(6) + "sleep")
  learn(edit story, "idle", "n, s, " + "hour, ".repeat(9) + "sleep")
  _ = play(edit story, "idle, idle, call it weekend")
  expect play(edit story, "weekend")
    .ends_with("at home 2 mornings later. [Day 8, 8:25 am, at home]")

  answer = play(edit story, "weekend, ".repeat(6) + "weekend")
  expect answer.contains(
    "stops at step 58 of 114 (north): there are no more mornings on this side of the river."
  )
  expect story.is_over() and answer.ends_with("THE END")
}
