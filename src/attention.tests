// Noticing changes, and the notebook.
import ./calendar { evening, morning }
import ./drama { Trace }
import ./playing { play, with_a_usual_day }
import ./session { Session }

fn awaiting(trace: Trace) -> Attention {
  Attention.new([Change { place: :pond, begins: evening(3), scene: "scene", trace }])
}

fn Attention.glance(edit self, place: Place, now: Time) -> Text {
  @notice([place], now).map(note => "{note.text()}").join(" ")
}

test "a change is noticed once, where it is, and not before it happens" {
  var attention = awaiting(:lasting("trace"))
  expect attention.glance(:pond, morning(3)) == ""
  expect attention.glance(:lodge, evening(3)) == ""
  expect attention.glance(:pond, evening(3)) == "scene"
  expect attention.glance(:pond, morning(4)) == ""
}

test "on a later day there's only the trace, while it lasts" {
  day = each(4..21)
  var lasting = awaiting(:lasting("trace"))
  var fading = awaiting(:until(6, "trace"))
  var fleeting = awaiting(:nothing)
  expect lasting.glance(:pond, evening(day)) == "trace"
  expect fading.glance(:pond, evening(day)) == if day <= 6 { "trace" } else { "" }
  expect fleeting.glance(:pond, morning(day)) == ""
}

fn change_at(place: Place, scene: Str) -> Change {
  Change { place, begins: morning(1), scene, trace: :nothing }
}

test "changes are told by place, whatever order they came in, and a later one last at its place" {
  first = [change_at(:kiosk, "c"), change_at(:lodge, "a"), change_at(:kiosk, "d")]
  var attention = Attention.new(first).including([change_at(:kiosk, "e"), change_at(:lodge, "b")])
  expect attention.notice([:kiosk, :lodge], morning(1)).map(note => "{note.text()}").join("")
    == "abcde"
}

test "a walk by hand notices a scene once, and the notebook keeps it" {
  var story = Session.new()
  expect play(edit story, "notebook").starts_with("You haven't noticed anything yet.")
  expect play(edit story, "n, e").contains("Wilf is towing a toy schooner")
  expect not play(edit story, "w, e").contains("schooner")
  expect play(edit story, "notebook").starts_with("AT THE POND Wilf is towing")
}

test "a scene that a habit passed over is found later by its trace" {
  var story = with_a_usual_day()
  expect not play(edit story, "day, day").contains("saucer")
  expect play(edit story, "n").contains("There is a saucer behind the water butt")
}
