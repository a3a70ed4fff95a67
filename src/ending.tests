// When the story ends, and what its last page says. session.tests has `quit`.
import ./dramas/cat
import ./playing {
  after_the_gale, between, detour, grand_tour, on_day, play, stay_in, to_bed, to_work,
}
import ./session { Session }

test "the story is over after twenty days" {
  var story = on_day(20)
  expect not story.is_over()
  _ = play(edit story, "sleep")
  expect story.is_over()
}

test "a creature of habit leaves with a good reference and few friends" {
  var story = after_the_gale()
  long_day = "in, {detour}, out, s, w, w, n, w, s, sleep"
  _ = play(edit story, "{long_day}, {long_day}, {long_day}")
  expect play(edit story, "day, ".repeat(9) + "day").contains("(work): Harker & Lyle have moved")

  answer = play(edit story, "out")
  expect story.is_over() and answer.ends_with("THE END")
  expect answer.contains("One could set a clock by this clerk")
  expect not answer.contains("Mr Abbot") and not answer.contains("GERANIUM")
}

test "a clerk who never goes out is a stranger to everyone" {
  var story = on_day(20)
  answer = play(edit story, "sleep")
  expect answer.contains("One of them moves to let you by.")
  expect answer.contains("Minutes saved, 0. Errands run, 0. Things noticed, 0.")
  expect answer.contains("Still there, for anyone who looks, 13. Gone without trace, 27.")
}

test "everything can be seen by someone who goes everywhere" {
  var story = Session.new(), answer = ""
  for _ in 0..20 { answer = play(edit story, grand_tour) }

  expect answer.contains("Things noticed, 40.") and answer.contains("Gone without trace, 0.")
  expect answer.contains("Mr Abbot opens both halves") and answer.contains("GERANIUM")
}

// On the other days the clerk is a minute late, or stays at home if the footbridge is shut.
fn reference_after(punctual_days: Int) -> Text? {
  var story = Session.new()
  for crossing in 1..=16 {
    if crossing == 8 { stay_in(edit story, 3) }
    dawdling = if crossing <= punctual_days { "look, look" } else { "look, look, look" }
    _ = play(edit story, "{dawdling}, {to_work}, {to_bed}")
  }

  answer = play(edit story, "sleep")
  try between(answer, "Mr Lyle. It says, \"", "\"")
}

test reference_after {
  0  => "Has generally arrived."
  7  => "Has generally arrived."
  8  => "Punctual, when not detained by the scenery."
  15 => "Punctual, when not detained by the scenery."
  16 => "One could set a clock by this clerk, and we have."
}

// The clerk missed the changes that have a dot, in this regular's drama, and all of the others'.
fn ending_after(regular: Regular, seen: Str) -> List<Text> {
  changes = dramas.of(regular).changes()
  expect changes.size == seen.size
  missed = dramas.all_changes()
    .filter(change => if changes.find(change) is some(at) { seen[at] == '.' } else { true })
  paragraphs(World.new(), Attention.new(missed))
}

test "a regular says goodbye to a clerk who saw three of five changes, including the last" {
  regular = each(Regular.all)
  text = ending_after(regular, each("..xxx", "xx..x", "x.x.x", ".xxxx", "xxxxx"))
  expect Regular.all.filter(other => text.has(dramas.of(other).farewell)) == [regular]
  expect not text.has(strangers)
}

test "nobody says goodbye to a clerk who saw fewer, or missed the last" {
  text = ending_after(each(Regular.all), each(".....", "....x", "...xx", "x...x", "xxx..", "xxxx."))
  expect not Regular.all.any(regular => text.has(dramas.of(regular).farewell))
  expect text.has(strangers)
}

// The cat's third and last changes leave lasting traces, and its fourth lasts until day 16.
test "one more visit to the lodge is enough for Mr Abbot's goodbye" {
  var story = on_day(16)
  is_visited = each(false, true)
  if is_visited { _ = play(edit story, "n, s") }
  stay_in(edit story, 4)
  expect play(edit story, "n, s, sleep").contains(cat.tale.farewell.lines()[0]) == is_visited
}
