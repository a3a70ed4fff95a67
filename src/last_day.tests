// Being told that it's the last day.
import ./playing { play, stay_in, to_bed, with_a_usual_day, with_both_crossings }
import ./session { Session }

const warning = """
  (It's the last day, and there is no office to go to. When you next SLEEP, by
  hand or by habit, the story ends.)
  """

// On the morning of day 19, with the habit "two days" as well.
fn on_the_last_day_but_one() -> Session {
  var story = with_a_usual_day()
  _ = play(edit story, "day, day, call it two days")
  stay_in(edit story, 13)
  story
}

test "a habit that ends on the last morning says so, once" {
  var story = on_the_last_day_but_one()
  _ = play(edit story, "in")
  expect story.answer("out")
    .ends_with("the next morning.\n\n{warning}\n\n[Day 20, 8:25 am, at home]")
  for line in ["in", "notebook", "out"] {
    expect not play(edit story, line).contains("It's the last day")
  }

  expect story.is_over()
}

test "so does a habit that's stopped on the last day, after saying why" {
  var story = on_the_last_day_but_one()
  expect story.answer("two days")
    .ends_with("the door is locked.\n\n{warning}\n\n[Day 20, 8:40 am, at the office]")
  expect not play(edit story, each("look", "notebook")).contains("It's the last day")
}

test "the warning comes before an offer" {
  var story = with_both_crossings()
  stay_in(edit story, 16)
  _ = play(edit story, "in")
  expect story.answer("out")
    .contains("morning.\n\n{warning}\n\n* You have done this before: \"in\", \"out\".")
}

test "going to bed by hand tells of the last day in its own words" {
  var story = on_the_last_day_but_one()
  expect play(edit story, "in, {to_bed}")
    == "You hang up your hat, eat something, and sleep. You wake at the usual time, with no office"
      + " to go to. The day is yours, until you SLEEP. [Day 20, 8:25 am, at home]"
}
