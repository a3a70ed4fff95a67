// Checks what's printed in answer to a line against what the plain model made of that line.
import ./dramas
import ./park { Place }
import ./plain_clerk { Clerk }
import ./plain_diary { Move }
import ./plain_errands { Chore, chores }
import ./plain_story { Model, Stop, Turn, changes }
import ./playing { between, play }
import ./regulars { Regular }
import ./session { Session }

const warning =
  "(It's the last day, and there is no office to go to. When you next SLEEP, by hand or"
    + " by habit, the story ends.)"

fn times_told(answer: Str, passage: Str) -> Int { answer.count(passage.lines()[0]) }

// Types one line, and checks all of its answer against the model.
pub fn check_turn(edit model: Model, edit story: Session, line: Str) {
  if line == "sleep" { check_notebook(model, play(edit story, "notebook")) }

  answer = play(edit story, line)
  turn = model.take_turn(line)
  match turn.event {
    :did(_) | :no_such_habit => {}
    :refused(reason) => expect answer == "You can't: {reason}. {model.clerk.status()}"
    :followed(habit, none) => check_finished(model, turn, habit, answer)
    :followed(habit, some(stop)) => check_stopped(model, turn, habit, stop, answer)
    :broke(route) => check_break(model, turn, route, answer)
    :named(name, announced) =>
      check_named(model, name, announced, answer, listing: play(edit story, "habits"))
    :name_taken => expect answer.starts_with("You already have")
    :declined => expect answer.starts_with("You will go on doing it")
    :nothing_offered => expect answer.starts_with("Nothing is on offer")
  }

  expect answer.starts_with("Your feet") == (turn.event is :named(_, _))
  check_changes(model, turn.changes_told, answer)
  check_outcomes(model, turn.outcomes_told, answer)
  check_mentions(model, turn.mentioned, answer)
  check_last_day(model, turn, answer)
  check_offer(model, turn, answer)

  expect story.is_over() == model.is_over()
  expect answer.ends_with(if model.is_over() { "THE END" } else { model.clerk.status() })
  if model.is_over() { check_ending(model, answer) }
}

// Just these changes are told, each by the scene or the trace that's there now.
fn check_changes(model: Model, due: [Int], answer: Str) {
  for id, change in changes {
    for (text, is_there) in model.passages(change) {
      expect times_told(answer, text) == Int(is_there and due.has(id))
    }
  }
}

// Just these outcomes are told, each after the other changes at its place.
fn check_outcomes(model: Model, due: [Int], answer: Str) {
  for id, chore in chores {
    expect times_told(answer, chore.outcome) == Int(due.has(id))
    rest = answer.cut_text(chore.outcome).1 else continue
    for change in changes.filter(change => change.place == chore.from) {
      expect model.passages(change).all(((text, _)) => times_told(rest, text) == 0)
    }
  }
}

// Just these errands are mentioned, in order, and after all else but an offer or the status line.
fn check_mentions(model: Model, due: [Chore], answer: Str) {
  expect answer.count("An errand") == due.size
  if due.is_empty() { return }

  mentions = due.map(chore => chore.mention()).join(" ")
  expect answer.contains("{mentions} * You have done this before")
    or answer.ends_with("{mentions} {model.clerk.status()}")
}

// The line that comes to day 20 says so, and no other does. A habit's warning comes after all else
// but an offer or the status line.
fn check_last_day(model: Model, turn: Turn, answer: Str) {
  is_due = turn.start.day < 20 and model.clerk.day == 20
  is_habit = turn.event is :followed(_, _)
  expect answer.count("The day is yours, until you SLEEP.") == Int(is_due and not is_habit)
  expect answer.count(warning) == Int(is_due and is_habit)
  rest = answer.cut_text("{warning} ").1 else return
  expect is_just_offer_and_status(model, rest)
}

fn is_just_offer_and_status(model: Model, text: Str) -> Bool {
  status = model.clerk.status()
  text == status
    or (text.starts_with("* You have done this before: ")
      and text.count(".") == 2
      and text.ends_with(". CALL IT something? {status}"))
}

// How a habit's sentence has to end.
fn arrival(model: Model, start: Clerk, taken: [Move]) -> Text {
  minutes = model.clerk.minute - start.minute
  part_of_day = match model.clerk.minute / 60 {
    0..=11 => "morning"
    12..=16 => "afternoon"
    else => "evening"
  }

  when = match model.clerk.day - start.day {
    0 if taken.has(Move { from: :office, command: "work" }) => "with the day's work done"
    0 if minutes == 1 => "1 minute later"
    0 => "{minutes} minutes later"
    1 => "the next {part_of_day}"
    nights => "{nights} {part_of_day}s later"
  }

  "and find yourself {model.clerk.place.whereabouts()} {when}."
}

// Besides its one sentence, there's only the warning, an offer, and the status or the ending.
fn check_finished(model: Model, turn: Turn, habit: [Move], answer: Str) {
  (sentence, some(after)) = answer.cut_text(". ") else panic("something follows the sentence")
  expect sentence.starts_with("You go through") and sentence.count(".") == 0
  expect "{sentence}.".ends_with(arrival(model, turn.start, habit))
  if model.is_over() {
    expect after.starts_with("It's the day of the move")
  } else {
    expect is_just_offer_and_status(model, after.trim_prefix("{warning} "))
  }
}

fn check_stopped(model: Model, turn: Turn, habit: [Move], stop: Stop, answer: Str) {
  Stop { at, reason } = stop
  expect answer.contains("stops at step {at + 1} of {habit.size} ({habit[at].command}): {reason}.")
  expect answer.starts_with("You go through") == (at > 0)
  expect at == 0 or answer.contains(arrival(model, turn.start, habit[..at]))
}

// Breaking a habit tells of a way that's shut too, and says so if there's nothing at all to tell.
fn check_break(model: Model, turn: Turn, route: [Place], answer: Str) {
  has_news = not (turn.changes_told.is_empty() and turn.outcomes_told.is_empty())
  is_blocked = route.has(:footbridge) and model.clerk.is_bridge_shut()
  expect answer.contains("A fallen alder has shut the footbridge") == is_blocked
  expect answer.contains("If you have missed anything there, it has left no trace.")
    == not (has_news or is_blocked)

  // An outcome doesn't change the order of the places.
  headings =
    Place.all.filter_map(place => answer.bytes.find_bytes(place.whereabouts().upper_ascii()))
  expect headings.is_sorted()
}

// The moves that a printed list of commands and habits stands for.
fn expanded(model: Model, outline: Str, start: Place) -> List<Move> {
  var run = List<Move>(), from = start
  for part in outline.split_text(", ") {
    if between(part, "\"", "\"") is some(name) {
      run.extend(model.habits[name])
    } else {
      run.push(Move { from, command: part })
    }

    from = run[run.size - 1].to()
  }

  run
}

// Just the offer that's due is announced. With its habits spelled out, it's the run on offer, and
// is something that was done twice without overlapping.
fn check_offer(model: Model, turn: Turn, answer: Str) {
  expect between(answer, "done this before: ", ".") == turn.offer_outline
  outline = turn.offer_outline else return
  from = Place.all.first_where(place => answer.contains("It begins {place.whereabouts()}."))
    else panic("an offer says where it begins")
  run = expanded(model, outline, from)
  expect model.offer == run

  var starts = List<Int>()
  for at in 0..model.moves.size {
    if model.moves[at..].starts_with(run) { starts.push(at) }
  }

  expect starts[starts.size - 1] - starts[0] >= run.size
}

// A new habit is the run that was last announced, if the player had yet to answer that. Either way,
// the answer shows it as `habits` does, with the commands that it's held to when it's followed.
fn check_named(model: Model, name: Str, announced: List<Move>?, answer: Str, listing: Str) {
  habit = model.habits[name]
  if announced is some(run) { expect habit == run }

  heading = "\"{name}\", from {habit[0].from.title}: "
  entry = between(listing, heading, " [Day") else panic("the habit is listed, with where it begins")
  (brief, rest) = entry.cut('.')
  in_full = rest?.strip_prefix(" In full: ") else entry
  expect in_full == habit.map(move => move.command).join(", ") + "."
  expect expanded(model, brief, habit[0].from) == habit

  hint = if model.habits.size == 1 {
    "(If you ever wonder what you're walking past, BREAK \"{name}\".) "
  } else {
    ""
  }

  expect answer
    == "Your feet have it by heart. From now on, you need only say \"{name}\"."
      + " {heading}{entry} {hint}{model.clerk.status()}"
}

// The notebook has each change that was noticed, once, in the words that it was first told in.
fn check_notebook(model: Model, answer: Str) {
  check_mentions(model, [], answer)
  expect not answer.contains(warning)
  for id, chore in chores {
    expect times_told(answer, chore.outcome) == Int(model.outcomes_seen.has(id))
  }

  for change in changes {
    for (text, _) in model.passages(change) {
      expect times_told(answer, text) == Int(model.notebook.has(text))
    }
  }
}

fn check_ending(model: Model, answer: Str) {
  verdict = if model.clerk.punctual_days >= 16 {
    "One could set a clock"
  } else if model.clerk.punctual_days >= 8 {
    "Punctual, when"
  } else {
    "Has generally"
  }

  expect answer.contains(verdict)
  for regular in Regular.all {
    last = changes.find_last_where(change => change.place == regular.haunt)
    is_friend = model.seen.any(id => id == last)
      and model.seen.count(id => changes[id].place == regular.haunt) >= 3
    expect times_told(answer, dramas.of(regular).farewell) == Int(is_friend)
  }

  var remaining = 0
  for id, change in changes {
    if not model.seen.has(id) and change.trace is :lasting(_) { remaining += 1 }
  }

  noticed = model.seen.size + model.outcomes_seen.size
  gone = 40 - model.seen.size - remaining
  for id in 0..chores.size {
    if model.clerk.has_outcome(id) and not model.outcomes_seen.has(id) { remaining += 1 }
  }

  expect answer.contains(
    "Minutes saved, {model.clerk.minutes_saved}. Errands run, {model.clerk.delivered.size}. Things noticed,"
      + " {noticed}. Still there, for anyone who looks, {remaining}. Gone without trace,"
      + " {gone}."
  )
}
