// The clerk's habits, and the run that is on offer as the next one.
//
// A habit holds its own steps, and doesn't refer to the smaller habits that it was made of. So
// nothing that becomes of those can change it.
import ./trail { Run }
import ./world { Step }

pub type NamingError = nothing_offered | name_taken

pub type Habits {
  pub readonly by_name: Map<Text, Run> = Map(),
  pub readonly on_offer: Run? = none,
  declined: List<List<Step>> = [],
}

pub fn Habits.new() -> Habits { Habits {} }

pub fn Habits.name_of(self, steps: [Step]) -> Text? {
  for name, run in @by_name {
    if run.steps() == steps { return name }
  }

  none
}

// Puts a run on offer, unless it's a habit already. Returns it if the player should be told.
pub fn Habits.offer(edit self, run: Run) -> Run? {
  steps = run.steps()
  if @name_of(steps) is not none { return none }

  @on_offer = run
  if @declined.has(steps) { none } else { run }
}

pub fn Habits.accept(edit self, name: Str) {
  run = @on_offer else fail NamingError.nothing_offered
  if @by_name.has(name) { fail NamingError.name_taken }

  @by_name[name] = run
  @on_offer = none
}

// The run stays on offer, in case of second thoughts, but isn't announced again.
pub fn Habits.decline(edit self) {
  run = @on_offer else fail NamingError.nothing_offered
  @declined.push_unique(run.steps())
}

pub fn Habits.forget(edit self, name: Str) { @by_name.retain((other, _) => other != name) }

pub spec fn Habits.differs_only_in(self, name: Str, before: Habits) -> Bool {
  every other: Text {
    other == name or @by_name.get(other) == before.by_name.get(other)
  }
}
