// The state of one story, and the rules for when the clerk pays attention.
import ./attention { Attention, Note }
import ./drama { Change }
import ./habits { Habits }
import ./naming { Naming }
import ./park { Place }
import ./trail { Run, Trail, occurs_twice }
import ./world { Command, Step, Stop, World }

pub type Game {
  pub readonly world: World = World.new(),
  pub readonly attention: Attention,
  pub readonly habits: Habits = Habits.new(),
  trail: Trail = Trail.new(),
  first_changes: ProofOnly<List<Change>>,
}
  // Every habit, and the run on offer, is something that the clerk really has done twice.
  claim every _, habit in @habits.by_name { occurs_twice(@trail.history(), habit.steps()) }
  claim if @habits.on_offer is some(run) { occurs_twice(@trail.history(), run.steps()) }

  // Any of those that goes on past a line ending in sleep is made of whole days.
  claim every _, habit in @habits.by_name { habit.keeps_days_whole() }
  claim if @habits.on_offer is some(run) { run.keeps_days_whole() }

  // Besides the changes that the story began with, just the earned outcomes are waiting or noticed.
  claim every change: Change {
    @attention.knows(change) == (@first_changes.has(change) or @world.outcomes().has(change))
  }

// What there is to tell the player, besides what the clerk did.
pub data News { notes: List<Note>, offer: Run? }

// `steps` has all of the habit's steps, and `taken` has those before any stop.
pub data Outing { steps: List<Step>, taken: List<Step>, stop: Stop?, news: News }

// Where a broken habit went, and what was waiting there.
pub data Findings { route: List<Place>, notes: List<Note> }

pub data UnknownHabit {}

pub fn Game.new(take changes: List<Change>) -> Game {
  claim result.attention.waiting == changes and result.attention.notes.is_empty()
  claim result.trail.history().is_empty()

  Game { first_changes: proof_only(changes), attention: Attention.new(changes) }
}

// No time has passed, the clerk hasn't moved or noticed anything, and no run was interrupted.
pub spec fn Game.differs_only_in_habits(self, before: Game) -> Bool {
  @took_no_step_since(before) and identical(@attention, before.attention)
}

pub spec fn Game.took_no_step_since(self, before: Game) -> Bool {
  @world == before.world and identical(@trail, before.trail)
}

// Just these steps have joined the record. Any new run on offer has only now ended, and a run that
// is announced is the one on offer.
spec fn Game.has_recorded(self, before: Game, taken: [Step], announced: Run?) -> Bool {
  on_offer = @habits.on_offer
  is_new = on_offer is some(run) and run.has_just_ended(before.trail.history(), taken)
  @trail.history() == before.trail.history() + taken
    and if announced is none {
      is_new or on_offer == before.habits.on_offer
    } else {
      is_new and on_offer == announced
    }
}

// Whichever repeat the trail reported during this call has been offered.
spec fn Game.has_offered_repeat(self, announced: Run?) -> Bool {
  every Trail.record returned reported {
    if reported is some(run) { @habits.has_offered(run, announced) }
  }
}

// An offer that the player hasn't turned down is always the last one that was announced.
spec fn Game.offers_as_announced(self, before: Game, announced: Run?) -> Bool {
  if announced is not none { return @habits.on_offer == announced }

  @habits.on_offer == before.habits.on_offer
    or not (before.habits.has_open_offer() or @habits.has_open_offer())
}

// Carries out a command that was typed by hand, or fails with what's in its way.
pub fn Game.act(edit self, command: Command) -> News {
  claim fails == ((old @world).obstacle(command) is not none)
  claim if fails { identical(self, old self) }
  claim @world == (old @world).after(command, :by_hand)
  claim if succeeds {
    due = (old @attention).including(@world.outcomes())
    due.reveals([@world.place], @world.time, result.notes, @attention)
  }

  claim identical(@habits.by_name, old @habits.by_name)
  claim if succeeds {
    step = Step { from: old @world.place, command, to: @world.place }
    @has_recorded(old self, [step], result.offer) and @has_offered_repeat(result.offer)
  }

  claim if succeeds { @offers_as_announced(old self, result.offer) }

  if @world.obstacle(command) is some(obstacle) { fail obstacle }

  from = @world.place
  @world = @world.after(command)
  proof world.outcomes_are_kept(old @world, @world)
  @attention = @attention.including(@world.outcomes())
  offer = @record([Step { from, command, to: @world.place }])
  News { notes: @look_up(), offer }
}

// The clerk notices nothing on the way, but looks up if something stops the habit.
pub fn Game.follow_habit(edit self, name: Str) -> Outing {
  claim succeeds == (old @habits.by_name).has(name)
  claim identical(@habits.by_name, old @habits.by_name)
  claim if fails { identical(self, old self) }
  claim if succeeds { result.steps == @habits.by_name[name].steps() }
  claim if succeeds { (old @world).is_followed(result.steps, result.stop, @world) }
  claim if succeeds {
    taken = if result.stop is some(stop) { result.steps[..stop.at] } else { result.steps[..] }
    result.taken == taken
      and @has_recorded(old self, taken, result.news.offer)
      and @has_offered_repeat(result.news.offer)
  }

  claim if succeeds { @offers_as_announced(old self, result.news.offer) }

  // Whatever it passed over is still waiting, and so is whatever it earned.
  claim if succeeds and result.stop is none {
    result.news.notes.is_empty()
      and identical(@attention, (old @attention).including(@world.outcomes()))
  }

  claim if succeeds and result.stop is not none {
    due = (old @attention).including(@world.outcomes())
    due.reveals([@world.place], @world.time, result.news.notes, @attention)
  }

  habit = @habits.by_name.get(name) else fail UnknownHabit {}
  steps = habit.steps()
  stop = @world.follow(steps)
  proof world.outcomes_are_kept(old @world, @world)

  // This comes before the clerk looks up, since a habit can earn an outcome and then sleep on it.
  @attention = @attention.including(@world.outcomes())
  notes: List<Note> = if stop is none { [] } else { @look_up() }
  taken = steps[..stop?.at else steps.size]
  offer = @record(taken)
  Outing { steps, taken, stop, news: News { notes, offer } }
}

// Gives a habit up, and pays attention to the whole of its route.
pub fn Game.break_habit(edit self, name: Str) -> Findings {
  claim succeeds == (old @habits.by_name).has(name)
  claim if fails { identical(self, old self) }
  claim @took_no_step_since(old self)
  claim if succeeds { result.route == (old @habits.by_name)[name].places() }
  claim if succeeds {
    (old @attention).reveals(result.route, @world.time, result.notes, @attention)
  }

  // It never gives away what hasn't happened yet.
  claim if succeeds {
    every note in result.notes { note.change.begins <= @world.time }
  }

  // Nor what happened somewhere that the habit doesn't go.
  claim if succeeds and (old @habits.by_name).get(name) is some(habit) {
    every note in result.notes {
      any step in habit.steps() {
        note.change.place == step.from or note.change.place == step.to
      }
    }
  }

  // Someone who went over the route now would find nothing more.
  claim if (old @habits.by_name).get(name) is some(habit) {
    every change in @attention.waiting {
      change.sight(@world.time) is none
        or every step in habit.steps() { change.place != step.from and change.place != step.to }
    }
  }

  claim not @habits.by_name.has(name) and @habits.differs_only_in(name, old @habits)
  claim @habits.on_offer == old @habits.on_offer

  habit = @habits.by_name.get(name) else fail UnknownHabit {}
  route = habit.places()
  notes = @attention.notice(route, @world.time)
  @habits.forget(name)
  Findings { route, notes }
}

// Makes a habit of the run on offer, and returns its name.
pub fn Game.name_offer(edit self, how: Naming) -> Text {
  claim match old @habits.on_offer {
    some(run) if how.asks_for(run) is some(name) and not (old @habits.by_name).has(name) =>
      succeeds and result == name
    else => fails
  }

  claim if succeeds {
    @habits.by_name.get(result) == old @habits.on_offer and @habits.on_offer is none
  }

  claim if succeeds { @habits.differs_only_in(result, old @habits) }
  claim if fails { identical(self, old self) }
  claim @differs_only_in_habits(old self)
  claim @habits.still_declines_unnamed(old @habits)

  @habits.name_offer(how)
}

pub fn Game.decline_offer(edit self) {
  claim succeeds == (old @habits.on_offer is not none)
  claim @differs_only_in_habits(old self) and @habits.on_offer == old @habits.on_offer
  claim identical(@habits.by_name, old @habits.by_name)
  claim @habits.has_declined_offer(old @habits)

  @habits.decline()
}

fn Game.look_up(edit self) -> List<Note> { @attention.notice([@world.place], @world.time) }

fn Game.record(edit self, steps: [Step]) -> Run? {
  claim @has_recorded(old self, steps, result)

  // What has been done twice stays so.
  prove every run: List<Step> {
    if occurs_twice(@trail.history(), run) { occurs_twice(@trail.history() + steps, run) }
  }

  repeated = try @trail.record(steps)
  @habits.offer(repeated)
}
