// A forgetful player wanders through the whole story, and a plain model checks what is printed.
// This covers the way from the typed line to the proved rules, and from them to the page.
import random
import ./drama { Change }
import ./dramas
import ./park { Place }
import ./plain_clerk { Clerk, leads_to }
import ./plain_diary { Diary, Move, joined }
import ./plain_errands { Chore, chores }
import ./playing { between, play }
import ./regulars { Regular }
import ./session { Session }

type Model {
  clerk: Clerk = Clerk {},
  moves: List<Move> = [],
  diary: Diary = Diary {},
  offer: List<Move>? = none,
  unanswered: List<Move>? = none,  // The last offer that was printed, until it's answered.
  declined: List<List<Move>> = [],
  habits: Map<Text, List<Move>> = Map(),
  seen: Set<Int> = Set(),
  notebook: List<Text> = [],
  outcomes_seen: Set<Int> = Set(),
}

// What the model made of a line.
type Event =
  | did(command: Text)
  | refused(reason: Text)
  | followed(habit: List<Move>, stop: Stop?)
  | broke(route: List<Place>)
  | no_such_habit
  | named(name: Text, announced: List<Move>?)
  | name_taken
  | declined
  | nothing_offered

data Stop { at: Int, reason: Text }

// All that the answer to one line has to tell.
data Turn {
  start: Clerk,
  event: Event,
  changes_told: List<Int>,   // By position in `changes`.
  outcomes_told: List<Int>,  // By position in `chores`.
  mentioned: List<Chore>,
  offer_outline: Text?,
}

const changes = dramas.all_changes()

fn Move.to(self) -> Place {
  leads_to(@from, @command) else panic("the clerk walked where there's no path")
}

fn Model.has_begun(self, change: Change) -> Bool {
  1440 * change.begins.day + change.begins.minute <= 1440 * @clerk.day + @clerk.minute
}

// A change's scene and trace, each with whether it's there now.
fn Model.passages(self, change: Change) -> List<(Text, Bool)> {
  day = change.begins.day
  scene = (change.scene, @has_begun(change) and @clerk.day == day)
  match change.trace {
    :nothing => [scene]
    :until(last_day, text) => [scene, (text, day < @clerk.day <= last_day)]
    :lasting(text) => [scene, (text, day < @clerk.day)]
  }
}

// Does what the line asks, and works out what there is to tell, without seeing the answer.
fn Model.take_turn(edit self, line: Str) -> Turn {
  start = @clerk
  moves_before = @moves.size
  event = @obey(line)

  attended: List<Place> = match event {
    :did(_) | :followed(_, some(_)) => [@clerk.place]
    :broke(route) => route
    else => []
  }

  var changes_told = @notice_changes(attended)
  outcomes_told = @notice_outcomes(attended)

  // A look that finds nothing new tells the latest change here again.
  if event is :did("look") and changes_told.is_empty() and outcomes_told.is_empty() {
    latest = changes.find_last_where(change => change.place == @clerk.place and @has_begun(change))
    if latest is some(id) { changes_told.push(id) }
  }

  // A clerk who does anything by hand but walk or look is too busy for a mention.
  is_busy = event is :did(command) and command is not "north" | "south" | "east" | "west" | "look"
  mentioned = chores.filter(chore => {
    not is_busy and attended.has(chore.from) and @clerk.open_at(chore.from) is not none
  })

  offer_outline: Text? = if @is_over() { none } else { @due_offer(copy @moves[moves_before..]) }
  Turn { start, event, changes_told, outcomes_told, mentioned, offer_outline }
}

fn Model.is_over(self) -> Bool { @clerk.day > 20 }

// Only this reads the line. Everything else goes by the event.
fn Model.obey(edit self, line: Str) -> Event {
  if line is "yes" | "y" {
    run = @offer else return :nothing_offered
    end = run[run.size - 1].to()
    @name_offer(end.name.replace("_", " ") + if end == run[0].from { " again" } else { "" })
  } else if line.strip_prefix("call it ") is some(name) {
    @name_offer(name)
  } else if line == "no" {
    @declined.push(@offer else return :nothing_offered)
    @unanswered = none
    :declined
  } else if line.strip_prefix("break ") is some(name) {
    habit = @habits.swap_remove(name) else return :no_such_habit
    :broke(route: habit.flat_map(move => [move.from, move.to()]))
  } else if line.strip_prefix("do ") is some(name) {
    habit = @habits.get(name) else return :no_such_habit
    stop = @follow(habit)
    :followed(habit, stop)
  } else if @clerk.refusal(line) is some(reason) {
    :refused(reason)
  } else {
    @moves.push(Move { from: @clerk.place, command: line })
    @clerk.perform(line, is_habit: false)
    :did(command: line)
  }
}

fn Model.name_offer(edit self, name: Str) -> Event {
  run = @offer else return :nothing_offered
  if @habits.has(name) { return :name_taken }

  @habits[name] = run
  @declined.retain(other => other != run)
  @offer = none
  :named(name, announced: @unanswered.take())
}

fn Model.follow(edit self, habit: [Move]) -> Stop? {
  if habit[0].from != @clerk.place {
    return Stop { at: 0, reason: "it begins {habit[0].from.whereabouts()}, and you aren't there" }
  }

  for at, move in habit {
    if @clerk.refusal(move.command) is some(reason) { return Stop { at, reason } }

    expect move.from == @clerk.place
    @moves.push(move)
    @clerk.perform(move.command, is_habit: true)
  }

  none
}

// Returns the unseen changes at these places whose scene or trace is there now.
fn Model.notice_changes(edit self, places: [Place]) -> List<Int> {
  var found = List<Int>()
  for id, change in changes {
    if not places.has(change.place) or @seen.has(id) { continue }

    (text, _) = @passages(change).first_where(((_, is_there)) => is_there) else continue
    @seen.add(id)
    @notebook.push(text)
    found.push(id)
  }

  found
}

// Returns the unseen outcomes that are there at these places.
fn Model.notice_outcomes(edit self, places: [Place]) -> List<Int> {
  var found = List<Int>()
  for id, chore in chores {
    if places.has(chore.from) and @clerk.has_outcome(id) and not @outcomes_seen.has(id) {
      @outcomes_seen.add(id)
      found.push(id)
    }
  }

  found
}

fn Model.name_of(self, moves: [Move]) -> Text? {
  @habits.keys().first_where(name => @habits[name] == moves)
}

// Returns the outline of the offer that has to be announced, after a line that made these moves.
fn Model.due_offer(edit self, moves: [Move]) -> Text? {
  lines = try @diary.write(moves)
  run = joined(lines)
  if @name_of(run) is not none { return none }

  if @declined.has(run) {
    if @unanswered is none { @offer = run }
    return none
  }

  @offer = run
  @unanswered = run

  parts = lines.map(line => {
    if @name_of(line) is some(name) {
      "\"{name}\""
    } else {
      line.map(move => move.command).join(", ")
    }
  })

  parts.join(", ")
}

const warning =
  "(It's the last day, and there is no office to go to. When you next SLEEP, by hand or"
    + " by habit, the story ends.)"

fn times_told(answer: Str, passage: Str) -> Int { answer.count(passage.lines()[0]) }

// Types one line, and checks all of its answer against the model.
fn check_turn(edit model: Model, edit story: Session, line: Str) {
  if line == "sleep" { check_notebook(model, play(edit story, "notebook")) }

  answer = play(edit story, line)
  turn = model.take_turn(line)
  match turn.event {
    :did(_) | :no_such_habit => {}
    :refused(reason) => expect answer == "You can't: {reason}. {model.clerk.status()}"
    :followed(habit, none) => check_finished(model, turn, habit, answer)
    :followed(habit, some(stop)) => check_stopped(model, turn, habit, stop, answer)
    :broke(route) => check_break(model, turn, route, answer)
    :named(name, announced) =>
      check_named(model, name, announced, answer, listing: play(edit story, "habits"))
    :name_taken => expect answer.starts_with("You already have")
    :declined => expect answer.starts_with("You will go on doing it")
    :nothing_offered => expect answer.starts_with("Nothing is on offer")
  }

  expect answer.starts_with("Your feet") == (turn.event is :named(_, _))
  check_changes(model, turn.changes_told, answer)
  check_outcomes(model, turn.outcomes_told, answer)
  check_mentions(model, turn.mentioned, answer)
  check_last_day(model, turn, answer)
  check_offer(model, turn, answer)

  expect story.is_over() == model.is_over()
  expect answer.ends_with(if model.is_over() { "THE END" } else { model.clerk.status() })
  if model.is_over() { check_ending(model, answer) }
}

// Just these changes are told, each by the scene or the trace that's there now.
fn check_changes(model: Model, due: [Int], answer: Str) {
  for id, change in changes {
    for (text, is_there) in model.passages(change) {
      expect times_told(answer, text) == Int(is_there and due.has(id))
    }
  }
}

// Just these outcomes are told, each after the other changes at its place.
fn check_outcomes(model: Model, due: [Int], answer: Str) {
  for id, chore in chores {
    expect times_told(answer, chore.outcome) == Int(due.has(id))
    rest = answer.cut_text(chore.outcome).1 else continue
    for change in changes.filter(change => change.place == chore.from) {
      expect model.passages(change).all(((text, _)) => times_told(rest, text) == 0)
    }
  }
}

// Just these errands are mentioned, in order, and after all else but an offer or the status line.
fn check_mentions(model: Model, due: [Chore], answer: Str) {
  expect answer.count("An errand") == due.size
  if due.is_empty() { return }

  mentions = due.map(chore => chore.mention()).join(" ")
  expect answer.contains("{mentions} * You have done this before")
    or answer.ends_with("{mentions} {model.clerk.status()}")
}

// The line that comes to day 20 says so, and no other does. A habit's warning comes after all else
// but an offer or the status line.
fn check_last_day(model: Model, turn: Turn, answer: Str) {
  is_due = turn.start.day < 20 and model.clerk.day == 20
  is_habit = turn.event is :followed(_, _)
  expect answer.count("The day is yours, until you SLEEP.") == Int(is_due and not is_habit)
  expect answer.count(warning) == Int(is_due and is_habit)
  rest = answer.cut_text("{warning} ").1 else return
  expect is_just_offer_and_status(model, rest)
}

fn is_just_offer_and_status(model: Model, text: Str) -> Bool {
  status = model.clerk.status()
  text == status
    or (text.starts_with("* You have done this before: ")
      and text.count(".") == 2
      and text.ends_with(". CALL IT something? {status}"))
}

// How a habit's sentence has to end.
fn arrival(model: Model, start: Clerk, taken: [Move]) -> Text {
  minutes = model.clerk.minute - start.minute
  part_of_day = match model.clerk.minute / 60 {
    0..=11 => "morning"
    12..=16 => "afternoon"
    else => "evening"
  }

  when = match model.clerk.day - start.day {
    0 if taken.has(Move { from: :office, command: "work" }) => "with the day's work done"
    0 if minutes == 1 => "1 minute later"
    0 => "{minutes} minutes later"
    1 => "the next {part_of_day}"
    nights => "{nights} {part_of_day}s later"
  }

  "and find yourself {model.clerk.place.whereabouts()} {when}."
}

// Besides its one sentence, there's only the warning, an offer, and the status or the ending.
fn check_finished(model: Model, turn: Turn, habit: [Move], answer: Str) {
  (sentence, some(after)) = answer.cut_text(". ") else panic("something follows the sentence")
  expect sentence.starts_with("You go through") and sentence.count(".") == 0
  expect "{sentence}.".ends_with(arrival(model, turn.start, habit))
  if model.is_over() {
    expect after.starts_with("It's the day of the move")
  } else {
    expect is_just_offer_and_status(model, after.trim_prefix("{warning} "))
  }
}

fn check_stopped(model: Model, turn: Turn, habit: [Move], stop: Stop, answer: Str) {
  Stop { at, reason } = stop
  expect answer.contains("stops at step {at + 1} of {habit.size} ({habit[at].command}): {reason}.")
  expect answer.starts_with("You go through") == (at > 0)
  expect at == 0 or answer.contains(arrival(model, turn.start, habit[..at]))
}

// Breaking a habit tells of a way that's shut too, and says so if there's nothing at all to tell.
fn check_break(model: Model, turn: Turn, route: [Place], answer: Str) {
  has_news = not (turn.changes_told.is_empty() and turn.outcomes_told.is_empty())
  is_blocked = route.has(:footbridge) and model.clerk.is_bridge_shut()
  expect answer.contains("A fallen alder has shut the footbridge") == is_blocked
  expect answer.contains("If you have missed anything there, it has left no trace.")
    == not (has_news or is_blocked)

  // An outcome doesn't change the order of the places.
  headings =
    Place.all.filter_map(place => answer.bytes.find_bytes(place.whereabouts().upper_ascii()))
  expect headings.is_sorted()
}

// The moves that a printed list of commands and habits stands for.
fn expanded(model: Model, outline: Str, start: Place) -> List<Move> {
  var run = List<Move>(), from = start
  for part in outline.split_text(", ") {
    if between(part, "\"", "\"") is some(name) {
      run.extend(model.habits[name])
    } else {
      run.push(Move { from, command: part })
    }

    from = run[run.size - 1].to()
  }

  run
}

// Just the offer that's due is announced. With its habits spelled out, it's the run on offer, and
// is something that was done twice without overlapping.
fn check_offer(model: Model, turn: Turn, answer: Str) {
  expect between(answer, "done this before: ", ".") == turn.offer_outline
  outline = turn.offer_outline else return
  from = Place.all.first_where(place => answer.contains("It begins {place.whereabouts()}."))
    else panic("an offer says where it begins")
  run = expanded(model, outline, from)
  expect model.offer == run

  var starts = List<Int>()
  for at in 0..model.moves.size {
    if model.moves[at..].starts_with(run) { starts.push(at) }
  }

  expect starts[starts.size - 1] - starts[0] >= run.size
}

// A new habit is the run that was last announced, if the player had yet to answer that. Either way,
// the answer shows it as `habits` does, with the commands that it's held to when it's followed.
fn check_named(model: Model, name: Str, announced: List<Move>?, answer: Str, listing: Str) {
  habit = model.habits[name]
  if announced is some(run) { expect habit == run }

  heading = "\"{name}\", from {habit[0].from.title}: "
  entry = between(listing, heading, " [Day") else panic("the habit is listed, with where it begins")
  (brief, rest) = entry.cut('.')
  in_full = rest?.strip_prefix(" In full: ") else entry
  expect in_full == habit.map(move => move.command).join(", ") + "."
  expect expanded(model, brief, habit[0].from) == habit

  hint = if model.habits.size == 1 {
    "(If you ever wonder what you're walking past, BREAK \"{name}\".) "
  } else {
    ""
  }

  expect answer
    == "Your feet have it by heart. From now on, you need only say \"{name}\"."
      + " {heading}{entry} {hint}{model.clerk.status()}"
}

// The notebook has each change that was noticed, once, in the words that it was first told in.
fn check_notebook(model: Model, answer: Str) {
  check_mentions(model, [], answer)
  expect not answer.contains(warning)
  for id, chore in chores {
    expect times_told(answer, chore.outcome) == Int(model.outcomes_seen.has(id))
  }

  for change in changes {
    for (text, _) in model.passages(change) {
      expect times_told(answer, text) == Int(model.notebook.has(text))
    }
  }
}

fn check_ending(model: Model, answer: Str) {
  verdict = if model.clerk.punctual_days >= 16 {
    "One could set a clock"
  } else if model.clerk.punctual_days >= 8 {
    "Punctual, when"
  } else {
    "Has generally"
  }

  expect answer.contains(verdict)
  for regular in Regular.all {
    last = changes.find_last_where(change => change.place == regular.haunt)
    is_friend = model.seen.any(id => id == last)
      and model.seen.count(id => changes[id].place == regular.haunt) >= 3
    expect times_told(answer, dramas.of(regular).farewell) == Int(is_friend)
  }

  var remaining = 0
  for id, change in changes {
    if not model.seen.has(id) and change.trace is :lasting(_) { remaining += 1 }
  }

  noticed = model.seen.size + model.outcomes_seen.size
  gone = 40 - model.seen.size - remaining
  for id in 0..chores.size {
    if model.clerk.has_outcome(id) and not model.outcomes_seen.has(id) { remaining += 1 }
  }

  expect answer.contains(
    "Minutes saved, {model.clerk.minutes_saved}. Errands run, {model.clerk.delivered.size}. Things noticed,"
      + " {noticed}. Still there, for anyone who looks, {remaining}. Gone without trace,"
      + " {gone}."
  )
}

// One story, with the model beside it.
type Playthrough { story: Session, model: Model = Model {}, rng: random.Rng }

fn Playthrough.new(seed: u64) -> Playthrough {
  Playthrough { story: Session.new(), rng: random.new(seed) }
}

// Types the lines that the player chooses, until the story is over.
fn Playthrough.play_out(take self, player: fn(Model, edit random.Rng) -> Text) {
  while not @story.is_over() {
    check_turn(edit @model, edit @story, player(@model, edit @rng))
  }
}

const names: List<Text> = ["alpha", "beta", "gamma", "delta", "epsilon", "zeta", "eta", "theta"]

const whims: List<Text> = [
  "north", "south", "east", "west", "look", "sit", "talk", "buy bun", "eat bun", "feed ducks",
  "take", "give", "work", "sleep",
]

table toward_work(place: Place, is_bridge_shut: Bool) -> Str {
  :office                       | _    => "work"
  :pond                         | true => "south"
  :glasshouse                   | _    => "south"
  :home or :kiosk or :rose_walk | _    => "north"
  _                             | _    => "east"
}

// The player mostly keeps to a routine, or there would be nothing repeated to find.
fn routine_line(model: Model, edit rng: random.Rng) -> Text {
  name = names[rng.below(names.size)]
  fitting = model.habits.keys().filter(known => model.habits[known][0].from == model.clerk.place)
  match rng.below(40) {
    0 => "break {name}"
    1 => "do {name}"
    2..=5 => whims[rng.below(whims.size)]
    6..=10 => "call it {name}"
    11..=25 if rng.choice(fitting) is some(habit) => "do {habit}"
    26 => "no"
    _ if model.clerk.minute < 17 * 60 and model.clerk.day < 20 =>
      toward_work(model.clerk.place, model.clerk.is_bridge_shut())
    else => model.clerk.toward_bed()
  }
}

test "what is printed agrees with a plain model" (seed: u64) {
  Playthrough(seed).play_out(routine_line)
}

// With these, habits come to hold buns, talk and long sits, and so are stopped for more reasons.
table indulgence(place: Place) -> Str {
  :kiosk           => "buy bun"
  :pond            => "feed ducks"
  :footbridge      => "eat bun"
  :home or :office => "sit"
  else             => "talk"
}

test "a player with regular indulgences agrees with the model too" (seed: u64) {
  var playthrough = Playthrough(seed), last_place = Place.home
  haunts = Place.all.filter(_ => playthrough.rng.below(3) > 0)
  playthrough.play_out((model, edit rng) => {
    place = model.clerk.place
    has_arrived = place != last_place
    last_place = place
    if has_arrived and haunts.has(place) {
      indulgence(place)
    } else {
      routine_line(model, edit rng)
    }
  })
}

// With just two names, a naming is often refused, and a habit is soon broken.
const second_thoughts: List<Text> = [
  "no", "no", "call it alpha", "call it beta", "break alpha", "break beta",
]

test "a player who often thinks again agrees with the model too" (seed: u64) {
  Playthrough(seed).play_out((model, edit rng) => {
    if model.offer is not none and rng.below(2) == 0 {
      second_thoughts[rng.below(second_thoughts.size)]
    } else {
      routine_line(model, edit rng)
    }
  })
}

// The clerk's names often clash, with each other and with those that the player chooses.
const agreements: List<Text> = [
  "yes", "yes", "y", "y", "no", "call it office", "call it home again",
]

test "a player who mostly says yes agrees with the model too" (seed: u64) {
  Playthrough(seed).play_out((model, edit rng) => match rng.below(20) {
    0..=4 => agreements[rng.below(agreements.size)]
    5 if rng.choice(model.habits.keys()) is some(name) => "break {name}"
    else => routine_line(model, edit rng)
  })
}

// This teaches both crossings, a whole day and a stroll before bed.
const apprenticeship = """
  north, east, east, east, north, work, south, west, west, west, south, sit, north, south, sleep,
  north, east, east, east, north, work, call it in, south, west, west, west, south, look,
  call it back, north, south, sleep, call it stroll,
  do in, do back, sleep, do in, do back, sleep, call it out, do in, do out, call it day
  """

test "a player whose habits run into the night agrees with the model too" (seed: u64) {
  var playthrough = Playthrough(seed)
  for line in apprenticeship.split(',') {
    check_turn(edit playthrough.model, edit playthrough.story, line.trim())
  }

  expect playthrough.model.habits.keys() == ["in", "back", "stroll", "out", "day"]

  playthrough.play_out((model, edit rng) => {
    is_evening = model.clerk.minute >= 17 * 60
    fitting = model.habits.keys().filter(name => {
      moves = model.habits[name]
      moves[0].from == model.clerk.place and moves.any(move => move.command == "work") != is_evening
    })

    if model.unanswered is not none and rng.below(2) == 0 {
      "call it {names[rng.below(names.size)]}"
    } else if rng.below(8) > 0 and rng.choice(fitting) is some(habit) {
      "do {habit}"
    } else {
      routine_line(model, edit rng)
    }
  })
}

// The first step of a shortest way.
fn way_toward(clerk: Clerk, goal: Place) -> Text {
  var reached: List<Place> = [goal]
  for at in 0..Place.all.size {
    for from in Place.all.filter(place => not (place == :footbridge and clerk.is_bridge_shut())) {
      way = ["north", "south", "east", "west"].first_where(
        way => leads_to(from, way) == reached[at]
      ) else continue
      if from == clerk.place { return way }
      reached.push_unique(from)
    }
  }

  panic("every errand can be run")
}

// The next step of an errand, if there's one to run.
fn errand_line(clerk: Clerk) -> Text? {
  if clerk.minute >= 12 * 60 { return none }

  if clerk.carrying is some(id) {
    return if clerk.place == chores[id].to { "give" } else { way_toward(clerk, chores[id].to) }
  }

  chore = try chores.first_where(chore => clerk.open_at(chore.from) is not none)
  if clerk.place == chore.from { "take" } else { way_toward(clerk, chore.from) }
}

test "a player who runs errands agrees with the model too" (seed: u64) {
  Playthrough(seed).play_out((model, edit rng) => {
    has_habit_to_try = model.habits.any((_, moves) => {
      moves[0].from == model.clerk.place and moves.any(move => move.command is "take" | "give")
    })

    if model.unanswered is not none and rng.below(4) == 0 {
      "call it {names[rng.below(names.size)]}"
    } else if not has_habit_to_try
        and rng.below(20) > 0
        and errand_line(model.clerk) is some(step) {
      step
    } else {
      routine_line(model, edit rng)
    }
  })
}
