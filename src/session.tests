import ./playing { play, stay_in, to_bed, to_work }

test "the short way is just in time, and dawdling is late" {
  var story = Session.new()
  expect play(edit story, to_work).starts_with("You are in time, just.")
  expect play(edit story, to_bed).ends_with("[Day 2, 8:25 am, at home]")
  expect play(edit story, "sit, {to_work}").starts_with("You are 15 minutes late")
}

test "the story is over after twenty days" {
  var story = Session.new()
  stay_in(edit story, 19)
  expect not story.is_over()
  _ = play(edit story, "sleep")
  expect story.is_over()
}

test "talking to someone who is elsewhere doesn't talk to whoever is here" {
  var story = Session.new()
  expect play(edit story, "n, talk to Wilf")
    == "Wilf is usually at the pond. [Day 1, 8:31 am, at the lodge]"
  expect play(edit story, "talk to the keeper").ends_with("[Day 1, 8:35 am, at the lodge]")
}

test "a walk by hand notices a scene once, and the notebook keeps it" {
  var story = Session.new()
  expect play(edit story, "notebook").starts_with("You haven't noticed anything yet.")
  expect play(edit story, "n, e").contains("Wilf is towing a toy schooner")
  expect not play(edit story, "w, e").contains("schooner")
  expect play(edit story, "notebook").starts_with("AT THE POND Wilf is towing")
}

test "a regular talks of the latest change" {
  var story = Session.new()
  expect play(edit story, "n, talk").contains("Keep to the path")
  _ = play(edit story, "s")
  stay_in(edit story, 5)
  expect play(edit story, "n, talk").contains("Bait")
}
