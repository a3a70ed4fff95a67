// What a new habit is called, and why it may not be.
import ./request
import ./trail { Run }

// `call it` gives the name that was typed, if there was one. `yes` leaves it to the clerk.
pub type Naming = typed(Str?) | left_to_clerk

// The player didn't type the clerk's name, so its refusal has to say what that was.
pub type NamingError =
  | nothing_offered
  | no_name
  | name_has_a_meaning(Text)
  | typed_name_taken
  | clerks_name_taken(Text)

pub fn Naming.name_for(self, run: Run) -> Text {
  match self {
    :typed(none) => fail NamingError.no_name
    :typed(some(name)) if request.is_free_name(name) => name
    :typed(some(name)) => fail NamingError.name_has_a_meaning(name)
    :left_to_clerk => clerks_name(run)
  }
}

// The clerk names a run after where it ends.
pub fn clerks_name(run: Run) -> Text {
  steps = run.steps()
  end = steps[steps.size - 1].to
  name = end.title.trim_prefix("the ")
  if end == steps[0].from { "{name} again" } else { name }
}

// The name that's asked for, if it's one that a habit could have.
pub spec fn Naming.asks_for(self, run: Run) -> Text? {
  match self {
    :typed(some(name)) if request.is_free_name(name) => name
    :typed(_) => none
    :left_to_clerk => clerks_name(run)
  }
}
