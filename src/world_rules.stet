// What's proved of the clerk's commands, and the terms that it's stated in. These are written apart
// from the code that carries the commands out, so that one slip can't change both.
part of world

// ## Habits

pub spec fn World.after_all(self, steps: [Step]) -> World {
  last = steps.last() else return self
  @after_all(steps[..steps.size - 1]).after(last.command, :by_habit)
}

// Each step is possible when its turn comes.
pub spec fn World.allows_all(self, steps: [Step]) -> Bool {
  last = steps.last() else return true
  before = steps[..steps.size - 1]
  @allows_all(before) and @after_all(before).obstacle_to(last) is none
}

// All of the steps were taken, or else exactly those before the first impossible one, whose
// obstacle is the one given.
pub spec fn World.is_followed(self, steps: [Step], stop: Stop?, end: World) -> Bool {
  match stop {
    none => @allows_all(steps) and end == @after_all(steps)
    some(Stop { at, obstacle }) => at < steps.size
      and @allows_all(steps[..at])
      and end == @after_all(steps[..at])
      and end.obstacle_to(steps[at]) == obstacle
  }
}

// A step by habit does what it would by hand, and is quicker unless it lasts until a set hour.
pub proof fn habit_only_saves_time(world: World, command: Command) {
  require world.obstacle(command) is none

  claim world.after(command, :by_habit).place == world.after(command).place
  claim world.after(command, :by_habit).has_bun == world.after(command).has_bun
  claim world.after(command, :by_habit).carrying == world.after(command).carrying
  claim world.after(command, :by_habit).deliveries == world.after(command).deliveries
  claim if command is :work | :sleep {
    world.after(command, :by_habit).time == world.after(command).time
  } else {
    world.time < world.after(command, :by_habit).time < world.after(command).time
  }
}

// ## Errands

// The clerk only has an errand by taking it from its sender before noon that same day.
pub proof fn errands_come_from_their_senders(world: World, command: Command, pace: Pace) {
  claim if world.after(command, pace).carrying is some(errand) {
    is_taken_now = command == :take
      and world.carrying is none
      and world.place == errand.sender.haunt
      and errand.first_day <= world.time.day <= errand.last_day
      and world.time.minute < 12 * 60
    world.after(command, pace).time.day == world.time.day
      and (world.carrying == errand or is_taken_now)
  }
}

// Giving what's carried to its receiver before noon counts once. Nothing else changes the count.
pub proof fn only_giving_delivers(world: World, command: Command, pace: Pace) {
  require not world.is_over()

  claim match world.carrying {
    some(errand)
      if command == :give
        and world.place == errand.receiver.haunt
        and world.time.minute < 12 * 60 => world.after(command, pace).deliveries
          == world.deliveries + [Delivery { errand, day: world.time.day }]
    else => world.after(command, pace).deliveries == world.deliveries
  }
}

// An errand's outcome shows at its sender's place, always in the same words, just when three of its
// deliveries were made before today.
pub proof fn outcome_follows_third_delivery(world: World, errand: Errand) {
  spec is_due = errand.deliveries_before(world.time.day, world.deliveries) >= 3
  claim match errand.outcome(world.deliveries) {
    none => not is_due
    some(change) => change.place == errand.sender.haunt
      and if is_due {
        change.sight(world.time) == change.scene
      } else {
        change.sight(world.time) is none
      }
  }

  errands.earlier_deliveries_come_first(errand, world.time.day, world.deliveries)
}

pub spec fn World.has_deliveries_of(self, before: World) -> Bool {
  before.deliveries.size <= @deliveries.size
    and @deliveries[..before.deliveries.size] == before.deliveries
}

// Later deliveries never take an outcome away, or change it.
pub proof fn outcomes_are_kept(before: World, after: World) {
  require after.has_deliveries_of(before)
  claim every change in before.outcomes() { after.outcomes().has(change) }

  prove every errand: Errand {
    errand.outcome(before.deliveries) is none
      or errand.outcome(after.deliveries) == errand.outcome(before.deliveries)
  }
}

// ## The end

// No command ends the story but going to bed on its last day.
pub proof fn only_the_last_night_ends_it(world: World, command: Command, pace: Pace) {
  require not world.is_over()

  claim world.after(command, pace).is_over()
    == (command == :sleep and world.place == :home and world.time.day == last_day)
}

// ## Getting home

// At most this many walks lie between a place and home, with or without the footbridge.
spec fn walks_from_home(place: Place) -> Int {
  match place {
    :home => 0
    :lodge => 1
    :pond => 2
    :glasshouse | :footbridge | :bandstand => 3
    :chess_tables => 4
    :rose_walk => 5
    :kiosk => 6
    :office => 7
  }
}

// Whatever the day and the hour, the clerk is at home or can take a step nearer to it.
pub proof fn nobody_is_stranded(world: World) {
  require not world.is_over()

  claim match world.way_home() {
    none => world.place == :home
    some(way) => walks_from_home(world.after(:go(way)).place) < walks_from_home(world.place)
  }

  claim if world.place == :home and world.is_dark() { world.obstacle(:sleep) is none }
}
