// The words for habits.
import ./habits { Habits, NamingError }
import ./trail { Run }
import ./world { Step }

fn spelled_out(steps: [Step]) -> Text { steps.map(step => step.command.text()).join(", ") }

// Gives the parts that are habits by their names.
fn outline(run: Run, known: Habits) -> Text {
  parts =
    run.parts.map(part => known.name_of(part).map(name => "\"{name}\"") else spelled_out(part))
  parts.join(", ")
}

pub fn offer(run: Run, known: Habits) -> Text {
  how = if known.by_name.is_empty() {
    "To make a habit of it, give it a name, as in CALL IT THE USUAL. Or say NO."
  } else {
    "CALL IT something?"
  }

  "* You have done this before: {outline(run, known)}. {how}"
}

pub fn definition(name: Str, run: Run, known: Habits) -> Text {
  steps = run.steps()
  brief = outline(run, known)
  full = spelled_out(steps)
  expansion = if brief == full { "" } else { " In full: {full}." }
  "\"{name}\", from {steps[0].from.title}: {brief}.{expansion}"
}

pub table naming_problem(error: NamingError) -> Str {
  :nothing_offered => "Nothing is on offer. A habit begins as something that you've done twice."
  :name_taken      => "You already have a habit of that name."
}
