// Following a habit to its end. stopping.tests has those that are stopped short.
import ./playing { detour, long_way_to_bed, play, stay_in, to_bed, to_work, with_a_usual_day }
import ./session { Session }

test "a habit gets one sentence, and takes half the time" {
  var story = Session.new()
  expect play(edit story, "{to_work}, {to_bed}, n, e, e, w, call it bridge, w, s")
    .contains("9:01 am")
  expect play(edit story, "bridge")
    == "You go through \"bridge\", thinking about carbon paper, and find yourself on the footbridge"
      + " 9 minutes later. * You have done this before: west, west, south. It begins on the"
      + " footbridge. CALL IT something? [Day 2, 9:10 am, on the footbridge]"
}

test "a habit of habits expands to all of their commands" {
  var story = with_a_usual_day()
  expect play(edit story, "habits").contains(
    "\"day\", from home: \"in\", \"out\". In full: north, east, east, east, north, work,"
      + " south, west, west, west, south, sleep."
  )
  expect play(edit story, "do day").ends_with("[Day 5, 8:25 am, at home]")
}

test "a habit that ends after the next day's work doesn't say that it's morning" {
  var story = with_a_usual_day()
  _ = play(edit story, "day, day, call it two days, n, e, {detour}, out")

  // The fallen tree stops this on its second morning, so its sleep is in the middle of a line.
  _ = play(edit story, "two days, {detour}, call it long day, {long_way_to_bed}")
  stay_in(edit story, 2)
  expect play(edit story, "long day")
    .ends_with("at the office the next evening. [Day 12, 5:00 pm, at the office]")
}
