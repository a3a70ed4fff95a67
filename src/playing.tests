// Helpers for the tests that play the story by typing.
import ./session { Session }

pub const to_work = "n, e, e, e, n, work"
pub const posting = "n, e, take, e, e, give, n, work"
pub const to_bed = "s, w, w, w, s, sleep"

// Types each of the lines, which have commas between them. Returns the last answer as one line.
pub fn play(edit story: Session, lines: Str) -> Text {
  var answer = ""
  for line in lines.split(',') { answer = story.answer(line) }
  answer.words().list().join(" ")
}

// Lets whole days go by without leaving the room.
pub fn stay_in(edit story: Session, days: Int) {
  for _ in 0..days { _ = play(edit story, "sit, ".repeat(26) + "sleep") }
}

// On the morning of day 3, at home, with the habits "in" and "out".
pub fn with_both_crossings() -> Session {
  var story = Session.new()
  _ = play(edit story, "{to_work}, {to_bed}, {to_work}, call it in, {to_bed}, call it out")
  story
}

// On the morning of day 5, at home, after two deliveries of Wilf's letter. The habit "post" makes
// another, on the way to work.
pub fn with_a_postal_round() -> Session {
  var story = with_both_crossings()
  _ = play(edit story, "{posting}, out, {posting}, call it post, out")
  story
}

// On the morning of day 4, at home, with the habits "office", "home" and "home again".
pub fn with_a_usual_day() -> Session {
  var story = Session.new()
  _ = play(edit story, "{to_work}, {to_bed}, {to_work}, yes, {to_bed}, yes, office, home, yes")
  story
}
