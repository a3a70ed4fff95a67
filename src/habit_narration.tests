// Idles at home until dusk, and sleeps.
fn next_day(world: World) -> World {
  var next = world
  while not next.is_dark() { next = next.after(:sit) }
  next.after(:sleep)
}

test "after a night or two, a habit's sentence agrees with the clock at every minute of the day" {
  nights = each(1, 2)
  var now = World.new()
  for _ in 0..nights { now = next_day(now) }

  while not now.is_dark() {
    clock = now.time.on_the_clock()
    part_of_day = match clock.cut(':').0 {
      _ if clock.ends_with("am") => "morning"
      "5" | "6" => "evening"
      else => "afternoon"
    }

    when = if nights == 1 { "the next {part_of_day}" } else { "2 {part_of_day}s later" }
    expect blur("it", [], World.new(), now, 0).ends_with("at home {when}.")
    now = now.after(:look, :by_habit)
  }
}
