import ./narration
import ./plain_clerk { Clerk }

fn at(place: Place, time: Time) -> World { World { time, place } }

test "work lasts until five, and sleep until the morning" {
  expect at(:office, morning(3)).after(:work).time == Time { day: 3, minute: 17 * 60 }
  expect at(:home, evening(3)).after(:sleep).time == morning(4)
}

test "work and sleep have their places and hours" {
  expect at(:pond, morning(1)).obstacle(:work) == :only_at(:office)
  expect at(:office, evening(1)).obstacle(:work) == :office_closed
  expect at(:pond, evening(1)).obstacle(:sleep) == :only_at(:home)
  expect at(:home, morning(1)).obstacle(:sleep) == :not_tired
}

test "the footbridge is shut at both ends for three days" {
  day = each(1..21)
  expected: Obstacle? = if day is 8..=10 { :bridge_closed } else { none }
  expect at(:pond, morning(day)).obstacle(:go(:east)) == expected
  expect at(:kiosk, evening(day)).obstacle(:go(:west)) == expected
}

test "after dusk there's only the way home" {
  world = at(:kiosk, Time { day: 9, minute: dusk })
  expect world.obstacle(each(Command.sit, :go(:north), :go(:west))) == :dark(way_home: :south)
  expect world.after(:go(:south)).place == :rose_walk
}

test "the last day has no work, and sleep ends the story" {
  expect at(:office, morning(20)).obstacle(:work) == :office_gone
  expect at(:home, morning(20)).after(:sleep).obstacle(:go(:north)) == :story_over
}

test "a bun is bought once and used once" {
  with_bun = at(:kiosk, morning(1)).after(:buy)
  expect with_bun.obstacle(:buy) == :has_bun
  expect with_bun.obstacle(:feed) == :only_at(:pond)
  expect with_bun.after(:eat).obstacle(:eat) == :no_bun

  by_the_pond = with_bun.after(:go(:west)).after(:go(:west))
  expect by_the_pond.obstacle(:feed) is none
  expect by_the_pond.after(:feed).obstacle(:feed) == :no_bun
}

test "someone who is away can't be talked to or bought from" {
  expect at(:kiosk, morning(13)).obstacle(each(Command.talk, :buy)) == :away(:pell)
  expect at(:kiosk, morning(16)).obstacle(:talk) is none
  expect at(:home, morning(1)).obstacle(:talk) == :nobody_here
}

fn World.as_clerk(self) -> Clerk {
  today = @deliveries.filter(delivery => delivery.day == @time.day)
  var taken_today = today.map(delivery => Int(delivery.errand))
  if @carrying is some(errand) { taken_today.push(Int(errand)) }
  Clerk {
    day: @time.day,
    minute: @time.minute,
    place: @place,
    has_bun: @has_bun,
    carrying: @carrying.map(errand => Int(errand)),
    taken_today,
    delivered: @deliveries.map(delivery => (Int(delivery.errand), delivery.day)),
    minutes_saved: @minutes_saved,
    punctual_days: @punctual_days,
  }
}

fn check_every_command(world: World) {
  others: List<Command> = [:look, :sit, :talk, :buy, :eat, :feed, :take, :give, :work, :sleep]
  for command in Direction.all.map(way => Command.go(way)) + others {
    refusal = world.as_clerk().refusal(command.text())
    expect world.obstacle(command).map(narration.reason) == refusal
    for pace in Pace.all {
      var clerk = world.as_clerk()
      if refusal is none { clerk.perform(command.text(), is_habit: pace == :by_habit) }
      expect world.after(command, pace).as_clerk() == clerk
    }
  }
}

test "every command agrees with the plain model, everywhere, on each side of each set hour" {
  minute = 60 * each(9, 12, 17, 19) + each(-1, 0, 1)
  has_bun = each(false, true)
  for day in 1..=21 {
    for place in Place.all {
      check_every_command(World { time: Time { day, minute }, place, has_bun })
    }
  }
}

test "so does every command when an errand is carried, or was delivered today or yesterday" {
  errand = each(Errand.all)
  minute = each(9 * 60, 12 * 60 - 1, 12 * 60, 17 * 60, 19 * 60)
  for day in errand.first_day..=errand.last_day {
    for place in Place.all {
      world = at(place, Time { day, minute })
      check_every_command(World { ..world, carrying: errand })
      check_every_command(World { ..world, deliveries: [Delivery { errand, day }] })
      check_every_command(World { ..world, deliveries: [Delivery { errand, day: day - 1 }] })
    }
  }
}
