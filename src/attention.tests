import ./calendar { evening, morning }
import ./drama { Trace }

fn awaiting(trace: Trace) -> Attention {
  Attention.new([Change { place: :pond, begins: evening(3), scene: "scene", trace, remark: "" }])
}

fn Attention.glance(edit self, place: Place, now: Time) -> Text {
  @notice([place], now).map(note => "{note.text()}").join(" ")
}

test "a change is noticed once, where it is, and not before it happens" {
  var attention = awaiting(:lasting("trace"))
  expect attention.glance(:pond, morning(3)) == ""
  expect attention.glance(:lodge, evening(3)) == ""
  expect attention.glance(:pond, evening(3)) == "scene"
  expect attention.glance(:pond, morning(4)) == ""
}

test "on a later day there's only the trace, while it lasts" {
  day = each(4..21)
  var lasting = awaiting(:lasting("trace"))
  var fading = awaiting(:until(6, "trace"))
  var fleeting = awaiting(:nothing)
  expect lasting.glance(:pond, evening(day)) == "trace"
  expect fading.glance(:pond, evening(day)) == if day <= 6 { "trace" } else { "" }
  expect fleeting.glance(:pond, morning(day)) == ""
}
