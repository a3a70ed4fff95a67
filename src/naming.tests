// Taking up an offer as a habit. spelling.tests has the names that only look the same.
import ./park { Place }
import ./playing {
  between, on_one_line, play, posting, to_bed, to_work, with_an_offer, with_both_crossings,
}
import ./session { Session }
import ./world { Step }

// ## With `call it`

test "an offer is named once, with a name that means nothing else" {
  var story = with_an_offer()
  expect play(edit story, "call it").starts_with("It needs a name")
  expect play(edit story, "call it {each("north", "quit", "call it", "yes", "y")}")
    .contains("already means")
  expect play(edit story, "call it In").contains("you need only say \"in\"")
  expect play(edit story, "call it twice").starts_with("Nothing is on offer.")
  expect play(edit story, "{to_bed}, call it in").starts_with("You already have a habit")
  expect play(edit story, "habits")
    .starts_with("\"in\", from home: north, east, east, east, north, work. * You have done")
}

test "talk that names a regular can't be a habit's name, but other talk can" {
  var story = with_an_offer()
  expect play(edit story, "call it talk to Wilf first")
    .starts_with(`"talk to wilf first" already means something else.`)
  name = each("talk to the ducks", "visit Wilf first")
  expect play(edit story, "call it {name}, {to_bed}, {name}").starts_with("You go through")
}

// Names a first habit, and returns the line that the story then suggests for breaking it.
fn suggested_break(edit story: Session, name: Str) -> Text? {
  _ = play(edit story, "look, look, look, look, look, look")
  answer = on_one_line(story.answer("call it {name}"))
  try between(answer, "walking past, ", ".) [")
}

test "the suggested line breaks a habit whose name doesn't survive capitals" {
  var story = Session.new()
  line = suggested_break(edit story, each("Straße", "ılık")) else panic("the name is free")
  expect story.answer(line).starts_with("You give up")
}

test "whatever a habit is called, it can be followed and broken as the story says" (name: Text) {
  var story = Session.new()
  line = suggested_break(edit story, name) else return
  shown = between(line, "\"", "\"") else panic("the name is in quotes")
  expect story.answer(each(name, shown, "do {shown}")).starts_with("You go through")
  expect story.answer(line).starts_with("You give up")
}

test "naming shows which run was named, though it went on offer silently" {
  var story = with_an_offer()
  _ = play(edit story, "no, {to_bed}, no, {to_work}")
  expect story.answer("call it out") == """
    Your feet have it by heart. From now on, you need only say "out".

    "out", from home: north, east, east, east, north, work.

    (If you ever wonder what you're walking past, BREAK "out".)

    [Day 3, 5:00 pm, at the office]
    """
}

test "naming a habit of habits shows it in full, as the list of habits does" {
  var story = with_an_offer()
  expect play(edit story, "call it in, {to_bed}, call it out").ends_with(
    "\"out\", from the office: south, west, west, west, south, sleep. [Day 3, 8:25 am, at home]"
  )

  _ = play(edit story, "in, out")
  ending = """
    "day", from home: "in", "out". In full: north, east, east, east, north,
    work, south, west, west, west, south, sleep.

    [Day 4, 8:25 am, at home]
    """
  expect story.answer("call it day")
    == "Your feet have it by heart. From now on, you need only say \"day\".\n\n{ending}"
  expect story.answer("habits").ends_with("sleep.\n\n{ending}")
}

// ## With `yes`

test "help lists yes under call it" {
  var story = Session.new()
  expect story.answer("help").contains(
    "or turn it down\nyes                        take it up, and name it after where it ends\nNAME,"
  )
}

test "with nothing on offer, yes says so" {
  var story = Session.new()
  expect play(edit story, each("yes", "y"))
    == "Nothing is on offer. A habit begins as something that you've done twice."
      + " [Day 1, 8:25 am, at home]"
}

test "the crossings become office and home, and the two together home again" {
  var story = with_an_offer()
  expect story.answer("yes") == """
    Your feet have it by heart. From now on, you need only say "office".

    "office", from home: north, east, east, east, north, work.

    (If you ever wonder what you're walking past, BREAK "office".)

    [Day 2, 5:00 pm, at the office]
    """
  expect play(edit story, "yes").starts_with("Nothing is on offer.")
  expect play(edit story, "{to_bed}, Y.")
    == `Your feet have it by heart. From now on, you need only say "home".`
      + ` "home", from the office: south, west, west, west, south, sleep.`
      + " [Day 3, 8:25 am, at home]"
  expect play(edit story, "office, home")
    .contains(`before: "office", "home". It begins at home. CALL IT something? [Day 4`)

  day = `"home again", from home: "office", "home". In full: north, east, east, east, north, work,`
    + " south, west, west, west, south, sleep."
  expect play(edit story, "yes").contains("you need only say \"home again\". {day} [Day 4")
  expect play(edit story, "home again").ends_with("the next morning. [Day 5, 8:25 am, at home]")
  expect play(edit story, "habits").contains(day)
}

test "between any two places, a run is named after its end, in words that aren't a command" {
  (from, to) = (each(Place.all), each(Place.all))
  name = clerks_name(Run { parts: [[Step { from, command: :look, to }]] })
  expect name == to.name.replace("_", " ") + if from == to { " again" } else { "" }
  expect request.is_free_name(name)
}

test "a run is named after where it ends, though the clerk had turned off it" {
  var story = Session.new()
  answer = play(edit story, "n, e, s, e, look, e, n, w, w, w, s, n, e, s, e, w, yes")
  expect answer.contains(`"chess tables", from home: north, east, south, east.`)
  expect answer.ends_with("[Day 1, 9:57 am, at the bandstand]")
  expect play(edit story, "n, w, s, chess tables")
    .ends_with("12 minutes later. [Day 1, 10:27 am, at the chess tables]")
}

test "a run that doubles back is named after where it ends too" {
  var story = Session.new()
  lap = "n, look, e, talk, n, s, s"
  expect play(edit story, "{lap}, sit, n, w, s, {lap}, look, yes")
    .contains(`"bandstand", from home: north, look, east, talk, north, south, south.`)
  expect play(edit story, "n, w, s, bandstand")
    .ends_with("at the bandstand 18 minutes later. [Day 1, 10:53 am, at the bandstand]")
}

test "an offer can be taken up later and elsewhere, and the habit broken" {
  var story = with_an_offer()
  expect play(edit story, "s, w, call it").starts_with("It needs a name")

  answer = play(edit story, "yes")
  expect answer.contains(`"office", from home: north, east, east, east, north, work.`)
  expect answer.ends_with("[Day 2, 5:12 pm, on the footbridge]")
  expect play(edit story, "w, w, s, sleep, no, office, break office")
    .contains("a yard at a time. ON THE FOOTBRIDGE Nurse Okafor")
}

test "yes takes up an offer that was turned down, and ends the no" {
  var story = with_an_offer()
  expect play(edit story, "no, yes").contains(`you need only say "office".`)
  expect play(edit story, "break office, {to_bed}, call it out, {to_work}")
    .contains("before: north, east, east, east, north, work.")
  expect play(edit story, "call it the usual").contains(`"the usual", from home: north, east`)
}

test "a run that never leaves its place is that place again" {
  var story = Session.new()
  expect play(edit story, "n, e, look, talk, sit, look, talk, sit, yes")
    .contains(`"pond again", from the pond: look, talk, sit.`)
  expect play(edit story, "pond again").ends_with("[Day 1, 9:42 am, at the pond]")
  expect play(edit story, "w, pond again")
    .starts_with(`"pond again" stops at step 1 of 3 (look): it begins at the pond`)
}

test "yes takes up an errand, beside a habit of another name that ends at the same place" {
  var story = with_both_crossings()
  expect play(edit story, "{posting}, out, {posting}, yes")
    .contains(`"office", from home: north, east, take, east, east, give, north, work.`)
  expect play(edit story, "out, office").ends_with("done. [Day 5, 5:00 pm, at the office]")
  expect play(edit story, "pockets").starts_with("You have a latchkey. [")
}

// On the evening of day 4, "office" is the plain crossing, and the postal round is on offer.
fn with_office_taken(naming: Str) -> Session {
  var story = with_an_offer()
  _ = play(edit story, "{naming}, {to_bed}, yes, {posting}, home, {posting}")
  story
}

test "yes never takes the name of a habit that the clerk has, and the offer stands" {
  var story = with_office_taken(each("yes", "call it Office"))
  listing = play(edit story, "habits")
  expect listing.starts_with(`"office", from home: north, east, east, east, north, work.`)
  expect play(edit story, "yes")
    == `You already have a habit of that name. (It would be "office". CALL IT something else.)`
      + " [Day 4, 5:00 pm, at the office]"
  expect play(edit story, "habits") == listing
  expect play(edit story, each("call it post", "break office, yes"))
    .contains("from home: north, east, take, east, east, give, north, work.")
}

test "a run that yes couldn't name can be called something else, and followed" {
  var story = with_office_taken("yes")
  expect play(edit story, "yes, call it post, home, post")
    .ends_with("with the day's work done. [Day 5, 5:00 pm, at the office]")
}

test "a yes that's refused doesn't end a no" {
  var story = with_office_taken("yes")
  expect play(edit story, "no, yes").starts_with("You already have a habit")
  expect not play(edit story, "home, {posting}").contains("before: north, east, take")
}
