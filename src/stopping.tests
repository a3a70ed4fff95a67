// Each reason that can stop a habit, in the words that the player reads.
import ./playing {
  after_the_gale, on_day, play, posting, stay_in, to_bed, to_work, with_a_postal_round,
  with_a_usual_day, with_both_crossings,
}
import ./session { Session }

// Goes round a lap twice, and names it.
fn learn(edit story: Session, name: Str, lap: Str) {
  expect play(edit story, "{lap}, {lap}, call it {name}").starts_with("Your feet have it by heart.")
}

// Types the lines, and returns where the last one stopped and why, and then the time and the place.
fn stop_in(edit story: Session, lines: Str) -> Text {
  answer = play(edit story, lines)
  rest = answer.cut_text(" stops at ").1 else return answer
  "{rest.cut('.').0}. [{answer.cut_last('[').1 else ""}"
}

test "a habit stops at the fallen tree, says why, and the clerk looks up" {
  var story = after_the_gale()
  answer = play(edit story, "day")
  expect answer.contains("\"day\" stops at step 3 of 12 (east): a fallen alder has shut")
  expect answer.contains("The gale has taken the schooner") and not answer.contains("Abbot")
  expect answer.ends_with("[Day 8, 8:31 am, at the pond]")
}

test "a habit doesn't begin in the wrong place" {
  var story = with_a_usual_day()
  expect play(edit story, "n, e, in")
    == "\"in\" stops at step 1 of 6 (north): it begins at home, and you aren't there."
      + " (An errand at the pond: Wilf has a letter for Mrs Pell, at the kiosk. TAKE it, and GIVE"
      + " it before noon.) [Day 4, 8:37 am, at the pond]"
}

test "dusk lets a habit go on only while it leads home" {
  var story = Session.new()
  _ = play(edit story, "n")
  learn(edit story, "pacing", "e, sit, w, talk")
  expect stop_in(edit story, "sit, ".repeat(27) + "look, look, pacing")
    == "step 4 of 4 (talk): the keeper has rung the dusk bell, and your way home is south."
      + " [Day 1, 7:03 pm, at the lodge]"
}

test "at home, dusk stops anything but sleep" {
  var story = Session.new()
  learn(edit story, "dozing", "sit, sit, sit")
  expect stop_in(edit story, "sit, ".repeat(25) + "dozing")
    == "step 3 of 3 (sit): it's dark, and there's nothing left of the day but sleep."
      + " [Day 1, 7:05 pm, at home]"
}

test "a habit that feeds the ducks stops without a bun" {
  var story = Session.new()
  _ = play(edit story, "n, e, e, e, buy, w, w, feed, e, e, buy, look, w, w, feed, sit")
  expect stop_in(edit story, "call it ducks, e, e, ducks")
    == "step 3 of 3 (feed ducks): you have no bun. [Day 1, 10:17 am, at the pond]"

  // The habit is kept, and runs to its end when it can.
  expect play(edit story, "e, e, buy, pockets").starts_with("You have a latchkey and a bun.")
  expect play(edit story, "ducks").contains("at the pond 8 minutes later.")
  expect play(edit story, "pockets").starts_with("You have a latchkey.")
}

// At the kiosk, at 9:01 on the first day.
fn with_a_taste_for_buns() -> Session {
  var story = Session.new()
  _ = play(edit story, "n, e, e, e")
  learn(edit story, "snack", "look, buy, eat")
  story
}

test "a habit doesn't buy a second bun" {
  var story = with_a_taste_for_buns()
  expect stop_in(edit story, "buy, snack")
    == "step 2 of 3 (buy bun): there's already a bun in your pocket. [Day 1, 9:04 am, at the kiosk]"
}

test "a habit can't buy from someone who is away" {
  var story = with_a_taste_for_buns()
  _ = play(edit story, "w, w, w, s")
  stay_in(edit story, 12)
  expect stop_in(edit story, "n, e, e, e, snack")
    == "step 2 of 3 (buy bun): Mrs Pell isn't here today. [Day 13, 8:50 am, at the kiosk]"
}

test "a habit can't talk to someone who is away" {
  var story = Session.new()
  learn(edit story, "visit", "n, e, talk, w, s")
  stay_in(edit story, 8)
  expect stop_in(edit story, "visit")
    == "step 3 of 5 (talk): Wilf isn't here today. [Day 9, 8:31 am, at the pond]"
}

test "a habit that sets out too late finds the office shut" {
  var story = with_both_crossings()
  expect stop_in(edit story, "sit, ".repeat(25) + "in")
    == "step 6 of 6 (work): the office shuts at five. [Day 3, 5:00 pm, at the office]"
}

test "a habit that comes home too early can't sleep" {
  var story = with_both_crossings()
  expect stop_in(edit story, "n, e, e, e, n, out")
    == "step 6 of 6 (sleep): you have never in your life slept before five o'clock."
      + " [Day 3, 9:10 am, at home]"
}

test "on the last day, a habit finds the office gone" {
  var story = with_both_crossings()
  stay_in(edit story, 17)
  expect stop_in(edit story, "in")
    == "step 6 of 6 (work): Harker & Lyle have moved across the river, and the door is locked."
      + " [Day 20, 8:40 am, at the office]"
}

test "a habit of a working day and two idle ones stops at the end of the story" {
  var story = Session.new()
  learn(edit story, "nap", "sit, sit, sit")
  _ = play(edit story, "look, nap, nap, n, s, call it hour")
  _ = play(edit story, "hour, ".repeat(6) + "sleep")
  learn(edit story, "idle", "n, s, " + "hour, ".repeat(9) + "sleep")
  _ = play(edit story, "{to_work}, {to_bed}, {to_work}, call it in, {to_bed}, call it out")
  _ = play(edit story, "in, out, call it day, day, idle, idle, idle")
  expect play(edit story, "day, idle, call it short week, short week")
    .ends_with("at home 2 mornings later. [Day 15, 8:25 am, at home]")

  answer = play(edit story, "idle, call it week, week, week")
  expect answer.contains(
    "stops at step 70 of 126 (north): there are no more mornings on this side of the river."
  )
  expect story.is_over() and answer.ends_with("THE END")
  expect answer.contains("Things noticed, 6. Still there, for anyone who looks, 13.")
  expect not answer.contains("It's the last day")  // It began on day 19, but it's too late to warn.
}

test "a habit stops where there's no errand any more" {
  var story = with_a_postal_round()
  stay_in(edit story, 3)
  expect stop_in(edit story, "post")
    == "step 3 of 8 (take): nobody here has an errand for you. [Day 8, 8:31 am, at the pond]"
}

test "a habit that takes an errand just before noon can't deliver it" {
  var story = with_a_postal_round()
  expect stop_in(edit story, "sit, ".repeat(10) + "look, look, look, look, post")
    == "step 6 of 8 (give): it was wanted before noon. [Day 5, 12:07 pm, at the kiosk]"
}

test "a habit that only delivers stops if the errand wasn't taken" {
  var story = with_both_crossings()
  _ = play(edit story, "{posting}, out")
  _ = play(edit story, "n, e, take, look, e, e, give, n, work, call it run, out")
  expect stop_in(edit story, "n, e, run")
    == "step 3 of 5 (give): you have nothing to deliver. [Day 5, 8:43 am, at the kiosk]"
}

test "a habit can't take a second errand, or give one to the wrong person" {
  var story = on_day(11)
  _ = play(edit story, "n, e, s, e, take, w, n, e, give, w, w, s")
  stay_in(edit story, 1)
  _ = play(edit story, "n, e, look, s, e, take, sit, call it fetch")
  _ = play(edit story, "w, n, e, give, sit, call it bring, w, w, s")
  stay_in(edit story, 1)
  expect stop_in(edit story, "n, take, e, fetch")
    == "step 3 of 3 (take): you already have an errand. [Day 13, 8:47 am, at the chess tables]"
  expect stop_in(edit story, "bring")
    == "step 4 of 4 (give): it's for Mr Finch, in the rose walk."
      + " [Day 13, 8:56 am, on the footbridge]"
}
