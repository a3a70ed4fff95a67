// The words for habits: offering, listing, naming, following and breaking them.
import ./attention { Note }
import ./habits { Habits }
import ./naming { NamingError }
import ./narration
import ./park { Place }
import ./trail { Run }
import ./world { Step, Stop, World }

fn spelled_out(steps: [Step]) -> Text { steps.map(step => step.command.text()).join(", ") }

// Gives the parts that are habits by their names.
fn outline(run: Run, known: Habits) -> Text {
  parts =
    run.parts.map(part => known.name_of(part).map(name => "\"{name}\"") else spelled_out(part))
  parts.join(", ")
}

fn start(run: Run) -> Place { run.steps()[0].from }

pub fn offer(run: Run, known: Habits) -> Text {
  how = if known.by_name.is_empty() {
    "To make a habit of it, give it a name, as in CALL IT THE USUAL. Or say NO."
  } else {
    "CALL IT something?"
  }

  "* You have done this before: {outline(run, known)}. It begins {start(run).whereabouts()}. {how}"
}

fn definition(name: Str, run: Run, known: Habits) -> Text {
  brief = outline(run, known)
  full = spelled_out(run.steps())
  expansion = if brief == full { "" } else { " In full: {full}." }
  "\"{name}\", from {start(run).title}: {brief}.{expansion}"
}

pub fn listing(known: Habits) -> List<Text> {
  var paragraphs = known.by_name.map((name, run) => definition(name, run, known))
  if paragraphs.is_empty() { paragraphs.push("You have no habits, that you know of.") }
  if known.on_offer is some(run) { paragraphs.push(offer(run, known)) }
  paragraphs
}

pub fn named(name: Str, known: Habits) -> List<Text> {
  var paragraphs: List<Text> = [
    "Your feet have it by heart. From now on, you need only say \"{name}\".",
    definition(name, known.by_name[name], known),
  ]

  if known.by_name.size == 1 {
    paragraphs.push("(If you ever wonder what you're walking past, BREAK \"{name}\".)")
  }

  paragraphs
}

const name_taken = "You already have a habit of that name."

pub fn naming_problem(error: NamingError) -> Text {
  match error {
    :nothing_offered => "Nothing is on offer. A habit begins as something that you've done twice."
    :no_name => "It needs a name: CALL IT, and then whatever you like."
    :name_has_a_meaning(name) => "\"{name}\" already means something else."
    :typed_name_taken => name_taken
    :clerks_name_taken(name) => "{name_taken} (It would be \"{name}\". CALL IT something else.)"
  }
}

pub const declined = "You will go on doing it on purpose."

const preoccupations: List<Text> = [
  "thinking about carbon paper",
  "carrying a seven",
  "with your eyes on your boots",
  "composing a firm reply to something said last March",
  "wondering whether that was your last clean collar",
  "with four bars of an advertisement going round in your head",
  "thinking of nothing, and thinking it smoothly",
  "working a crumb out of the seam of your pocket",
  "like a letter going through the post",
  "trying to remember the other word for ledger",
  "some way behind your own hat",
  "pricing a winter overcoat",
  "without being consulted",
]

// The single sentence that a habit gets, however long it is. `turn` varies the wording.
pub fn blur(name: Str, steps: [Step], before: World, after: World, turn: Size) -> Text {
  nights = after.time.day - before.time.day
  when = if nights > 1 {
    "{nights} {after.time.part_of_day()}s later"
  } else if nights == 1 {
    "the next {after.time.part_of_day()}"
  } else if steps.any(step => step.command == :work) {
    "with the day's work done"
  } else {
    "{(after.time.minute - before.time.minute).with_noun("minute", "minutes")} later"
  }

  thought = preoccupations[turn % preoccupations.size]
  "You go through \"{name}\", {thought}, and find yourself {after.place.whereabouts()} {when}."
}

pub fn interruption(name: Str, steps: [Step], stop: Stop) -> Text {
  step = "step {stop.at + 1} of {steps.size} ({steps[stop.at].command.text()})"
  "\"{name}\" stops at {step}: {narration.reason(stop.obstacle)}."
}

pub fn broken(name: Str, route: [Place], notes: [Note], world: World) -> List<Text> {
  var paragraphs: List<Text> = [
    "You give up \"{name}\". For once you go over its ground in your mind, a yard at a time.",
  ]

  if route.any(place => world.is_shut(place)) {
    paragraphs.push(narration.fallen_tree())
  } else if notes.is_empty() {
    paragraphs.push("If you have missed anything there, it has left no trace.")
  }

  paragraphs + narration.by_place(notes)
}

pub fn unknown(name: Str) -> Text { "You have no habit called \"{name}\"." }
