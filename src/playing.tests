// Helpers for the tests that play the story by typing.
import ./request
import ./session { Session }
import ./world { Command }

pub const to_work = "n, e, e, e, n, work"
pub const to_bed = "s, w, w, w, s, sleep"

// To work, with Wilf's letter.
pub const posting = "n, e, take, e, e, give, n, work"

// These go round the footbridge. The detour begins at the pond.
pub const detour = "s, e, e, n, n, work"
pub const long_way_to_bed = "s, s, w, w, n, w, s, sleep"

// A whole day that goes everywhere.
pub const grand_tour = "n, e, {detour}, s, w, e, s, w, w, n, n, s, w, s, sleep"

pub fn command_for(line: Str) -> Command {
  :act(command) = request.parse(line) else panic("that isn't a command")
  command
}

pub fn on_one_line(text: Str) -> Text { text.words().list().join(" ") }

// What follows this is sights, offers and the status.
pub fn first_paragraph(answer: Str) -> Text { on_one_line(answer.cut_text("\n\n").0) }

pub fn between(text: Str, start: Str, end: Str) -> Str? {
  (try text.cut_text(start).1).cut_text(end).0
}

// Types each of the lines, which have commas between them.
fn last_answer(edit story: Session, lines: Str) -> Text {
  var answer = ""
  for line in lines.split(',') { answer = story.answer(line) }
  answer
}

// Types the lines, and returns all of the last answer as one line.
pub fn play(edit story: Session, lines: Str) -> Text { on_one_line(last_answer(edit story, lines)) }

// Types the lines, and returns just the first paragraph of the last answer.
pub fn reply(edit story: Session, lines: Str) -> Text {
  first_paragraph(last_answer(edit story, lines))
}

// Lets whole days go by without leaving the room.
pub fn stay_in(edit story: Session, days: Int) {
  for _ in 0..days { _ = play(edit story, "sit, ".repeat(26) + "sleep") }
}

// At home in the morning, without ever having been out.
pub fn on_day(day: Int) -> Session {
  var story = Session.new()
  stay_in(edit story, day - 1)
  story
}

// On the evening of day 2, at the office, with the morning's walk on offer.
pub fn with_an_offer() -> Session {
  var story = Session.new()
  expect play(edit story, "{to_work}, {to_bed}, {to_work}")
    .contains("You have done this before: north, east, east, east, north, work.")
  story
}

// On the morning of day 3, at home, with the habits "in" and "out".
pub fn with_both_crossings() -> Session {
  var story = with_an_offer()
  _ = play(edit story, "call it in, {to_bed}, call it out")
  story
}

// On the morning of day 4, at home, with the habits "in", "out" and "day".
pub fn with_a_usual_day() -> Session {
  var story = with_both_crossings()
  expect play(edit story, "in, out").contains("You have done this before: \"in\", \"out\".")
  _ = play(edit story, "call it day")
  story
}

// On the morning of day 8, with those same habits, and the footbridge shut.
pub fn after_the_gale() -> Session {
  var story = with_a_usual_day()
  _ = play(edit story, "day, day, day, day")
  story
}

// On the morning of day 5, at home, after two deliveries of Wilf's letter. Besides "in" and "out",
// the habit "post" makes another, on the way to work.
pub fn with_a_postal_round() -> Session {
  var story = with_both_crossings()
  _ = play(edit story, "{posting}, out, {posting}, call it post, out")
  story
}
