// The clerk's habits, and the run that is on offer as the next one.
//
// A habit holds its own steps, and doesn't refer to the smaller habits that it was made of. So
// nothing that becomes of those can change it.
import ./naming { Naming, NamingError }
import ./trail { Run }
import ./world { Step }

pub type Habits {
  pub readonly by_name: Map<Text, Run> = Map(),
  pub readonly on_offer: Run? = none,
  pub readonly declined: List<List<Step>> = [],
}
  // A run that's already a habit isn't on offer.
  claim if @on_offer is some(run) {
    every _, habit in @by_name { habit.steps() != run.steps() }
  }

  // A `no` doesn't outlast the naming of its run.
  claim every _, habit in @by_name { not @declined.has(habit.steps()) }

pub fn Habits.new() -> Habits { Habits {} }

pub fn Habits.name_of(self, steps: [Step]) -> Text? {
  for name, run in @by_name {
    if run.steps() == steps { return name }
  }

  none
}

// Puts a run on offer, unless it's a habit already. Returns it if the player should be told.
// A run that was turned down comes back unannounced, so it mustn't displace an open offer.
pub fn Habits.offer(edit self, run: Run) -> Run? {
  claim @has_offered(run, result)

  steps = run.steps()
  if @name_of(steps) is not none { return none }

  is_declined = @declined.has(steps)
  if is_declined and @on_offer is some(standing) and not @declined.has(standing.steps()) {
    return none
  }

  @on_offer = run
  if is_declined { none } else { run }
}

// Makes a habit of the run on offer, and returns its name.
pub fn Habits.name_offer(edit self, how: Naming) -> Text {
  run = @on_offer else fail NamingError.nothing_offered
  name = how.name_for(run)
  if @by_name.has(name) {
    fail match how {
      :typed(_) => NamingError.typed_name_taken
      :left_to_clerk => NamingError.clerks_name_taken(name)
    }
  }

  steps = run.steps()
  @declined.retain(other => other != steps)
  @by_name[name] = run
  @on_offer = none
  name
}

// The run stays on offer, in case of second thoughts, but isn't announced until it's been named.
pub fn Habits.decline(edit self) {
  run = @on_offer else fail NamingError.nothing_offered
  @declined.push_unique(run.steps())
}

pub fn Habits.forget(edit self, name: Str) { @by_name.retain((other, _) => other != name) }

// An offer is open until the player names it or turns it down.
pub spec fn Habits.has_open_offer(self) -> Bool {
  @on_offer is some(run) and not @declined.has(run.steps())
}

// A run that isn't a habit yet is announced and on offer. If it has been turned down, it isn't
// announced, and only an open offer keeps it from being on offer.
pub spec fn Habits.has_offered(self, run: Run, announced: Run?) -> Bool {
  is_habit = any _, habit in @by_name { habit.steps() == run.steps() }
  if is_habit { return announced is none }

  if @declined.has(run.steps()) {
    announced is none and (@on_offer == run or @has_open_offer())
  } else {
    announced == run and @on_offer == run
  }
}

// The run that was on offer has joined those that are turned down.
pub spec fn Habits.has_declined_offer(self, before: Habits) -> Bool {
  every steps: List<Step> {
    @declined.has(steps) == (before.declined.has(steps) or steps == before.on_offer?.steps())
  }
}

// The same runs are turned down, apart from any that is now a habit.
pub spec fn Habits.still_declines_unnamed(self, before: Habits) -> Bool {
  every steps: List<Step> {
    is_habit = any _, habit in @by_name { habit.steps() == steps }
    @declined.has(steps) == (before.declined.has(steps) and not is_habit)
  }
}

pub spec fn Habits.differs_only_in(self, name: Str, before: Habits) -> Bool {
  every other: Text {
    other == name or @by_name.get(other) == before.by_name.get(other)
  }
}
