// A forgetful player wanders through the whole story, and a plain model checks what is printed.
// This covers the way from the typed line to the proved rules, and from them to the page.
import random
import ./drama { Change }
import ./dramas
import ./park { Place }
import ./plain_clerk { Clerk, leads_to }
import ./plain_diary { Diary, Move, joined }
import ./plain_errands { chores }
import ./playing { between, play }
import ./regulars { Regular }
import ./session { Session }

type Model {
  clerk: Clerk = Clerk {},
  moves: List<Move> = [],
  diary: Diary = Diary {},
  offer: List<Move>? = none,
  unanswered: List<Move>? = none,  // The last offer that was printed, until it's answered.
  declined: List<List<Move>> = [],
  habits: Map<Text, List<Move>> = Map(),
  seen: Set<Int> = Set(),
  notebook: List<Text> = [],
  outcomes_seen: Set<Int> = Set(),
}

const changes = dramas.all_changes()

fn Move.to(self) -> Place {
  leads_to(@from, @command) else panic("the clerk walked where there's no path")
}

fn times_told(answer: Str, passage: Str) -> Int { answer.count(passage.lines()[0]) }

fn Model.has_begun(self, change: Change) -> Bool {
  1440 * change.begins.day + change.begins.minute <= 1440 * @clerk.day + @clerk.minute
}

// A change's scene and trace, each with whether it's there now.
fn Model.passages(self, change: Change) -> List<(Text, Bool)> {
  day = change.begins.day
  scene = (change.scene, @has_begun(change) and @clerk.day == day)
  match change.trace {
    :nothing => [scene]
    :until(last_day, text) => [scene, (text, day < @clerk.day <= last_day)]
    :lasting(text) => [scene, (text, day < @clerk.day)]
  }
}

// The answer tells just the unseen changes at these places whose scene or trace is there now.
// A look that finds none of those, and no outcome, tells the latest change here again.
fn Model.check_sights(edit self, answer: Str, places: [Place], is_look: Bool) {
  var due = List<Int>()
  for id, change in changes {
    if places.has(change.place) and not @seen.has(id) and @passages(change).any(each => each.1) {
      due.push(id)
    }
  }

  @seen.extend(due)
  for id in due {
    for (text, is_there) in @passages(changes[id]) {
      if is_there { @notebook.push(text) }
    }
  }

  has_outcome = @check_outcomes(answer, places)
  latest = changes.find_last_where(change => change.place == @clerk.place and @has_begun(change))
  if is_look and due.is_empty() and not has_outcome and latest is some(id) { due.push(id) }

  for id, change in changes {
    for (text, is_there) in @passages(change) {
      expect times_told(answer, text) == Int(is_there and due.has(id))
    }
  }
}

// The answer tells just the unseen outcomes that are there at these places, each after the other
// changes at its place. Returns whether there were any.
fn Model.check_outcomes(edit self, answer: Str, places: [Place]) -> Bool {
  seen_before = @outcomes_seen.size
  for id, chore in chores {
    is_due = places.has(chore.from) and @clerk.has_outcome(id) and not @outcomes_seen.has(id)
    expect times_told(answer, chore.outcome) == Int(is_due)
    rest = answer.cut_text(chore.outcome).1 else continue
    @outcomes_seen.add(id)
    for change in changes.filter(change => change.place == chore.from) {
      expect @passages(change).all(((text, _)) => times_told(rest, text) == 0)
    }
  }

  @outcomes_seen.size > seen_before
}

fn Model.things_noticed(self) -> Int { @seen.size + @outcomes_seen.size }

// Breaking a habit tells of a way that's shut too, and says so if there's nothing at all to tell.
fn Model.check_break(self, answer: Str, route: [Place], has_news: Bool) {
  is_blocked = route.has(:footbridge) and @clerk.is_bridge_shut()
  expect answer.contains("A fallen alder has shut the footbridge") == is_blocked
  expect answer.contains("If you have missed anything there, it has left no trace.")
    == not (has_news or is_blocked)

  // An outcome doesn't change the order of the places.
  headings =
    Place.all.filter_map(place => answer.bytes.find_bytes(place.whereabouts().upper_ascii()))
  expect headings.is_sorted()
}

// Just the errands that are open at these places are mentioned, in order, and after all else but an
// offer or the status line.
fn Model.check_mentions(self, answer: Str, places: [Place]) {
  due = chores.filter(chore => places.has(chore.from) and @clerk.open_at(chore.from) is not none)
  expect answer.count("An errand") == due.size
  if due.is_empty() { return }

  mentions = due.map(chore => chore.mention()).join(" ")
  expect answer.contains("{mentions} * You have done this before")
    or answer.ends_with("{mentions} {@clerk.status()}")
}

const warning =
  "(It's the last day, and there is no office to go to. When you next SLEEP, by hand or"
    + " by habit, the story ends.)"

// The line that comes to day 20 says so, and no other does. A habit's warning comes after all else
// but an offer or the status line.
fn Model.check_last_day(self, answer: Str, is_new_day: Bool, is_habit: Bool) {
  is_due = is_new_day and @clerk.day == 20
  expect answer.count("The day is yours, until you SLEEP.") == Int(is_due and not is_habit)
  expect answer.count(warning) == Int(is_due and is_habit)
  rest = answer.cut_text("{warning} ").1 else return
  expect @is_just_offer_and_status(rest)
}

fn Model.is_just_offer_and_status(self, text: Str) -> Bool {
  status = @clerk.status()
  text == status
    or (text.starts_with("* You have done this before: ")
      and text.count(".") == 2
      and text.ends_with(". CALL IT something? {status}"))
}

// The notebook has each change that was noticed, once, in the words that it was first told in.
fn Model.check_notebook(self, answer: Str) {
  @check_mentions(answer, [])
  expect not answer.contains(warning)
  for id, chore in chores {
    expect times_told(answer, chore.outcome) == Int(@outcomes_seen.has(id))
  }

  for change in changes {
    for (text, _) in @passages(change) {
      expect times_told(answer, text) == Int(@notebook.has(text))
    }
  }
}

// The moves that a printed list of commands and habits stands for.
fn Model.expanded(self, outline: Str, start: Place) -> List<Move> {
  var run = List<Move>(), from = start
  for part in outline.split_text(", ") {
    if between(part, "\"", "\"") is some(name) {
      run.extend(@habits[name])
    } else {
      run.push(Move { from, command: part })
    }

    from = run[run.size - 1].to()
  }

  run
}

// An offer, with its habits spelled out, is something that was done twice without overlapping.
fn Model.check_done_twice(edit self, answer: Str) {
  outline = between(answer, "done this before: ", ".") else return
  from = Place.all.first_where(place => answer.contains("It begins {place.whereabouts()}."))
    else panic("an offer says where it begins")
  run = @expanded(outline, from)
  var starts = List<Int>()
  for at in 0..@moves.size {
    if @moves[at..].starts_with(run) { starts.push(at) }
  }

  expect starts[starts.size - 1] - starts[0] >= run.size
  @unanswered = run
}

// A new habit is the run that was last announced, if the player had yet to answer that. Either way,
// the answer shows it as `habits` does, with the commands that it's held to when it's followed.
fn Model.check_named(edit self, name: Str, answer: Str, listing: Str) {
  habit = @habits[name]
  if @unanswered.take() is some(run) { expect habit == run }

  heading = "\"{name}\", from {habit[0].from.title}: "
  entry = between(listing, heading, " [Day") else panic("the habit is listed, with where it begins")
  (brief, rest) = entry.cut('.')
  in_full = rest?.strip_prefix(" In full: ") else entry
  expect in_full == habit.map(move => move.command).join(", ") + "."
  expect @expanded(brief, habit[0].from) == habit

  hint = if @habits.size == 1 {
    "(If you ever wonder what you're walking past, BREAK \"{name}\".) "
  } else {
    ""
  }

  expect answer
    == "Your feet have it by heart. From now on, you need only say \"{name}\"."
      + " {heading}{entry} {hint}{@clerk.status()}"
}

fn Model.name_of(self, moves: [Move]) -> Text? {
  @habits.keys().first_where(name => @habits[name] == moves)
}

// Returns the outline of the offer that has to be announced, after a line that made these moves.
fn Model.due_offer(edit self, moves: [Move]) -> Text? {
  lines = try @diary.write(moves)
  run = joined(lines)
  if @name_of(run) is not none { return none }

  if @declined.has(run) {
    if @unanswered is none { @offer = run }
    return none
  }

  @offer = run

  parts = lines.map(line => {
    if @name_of(line) is some(name) {
      "\"{name}\""
    } else {
      line.map(move => move.command).join(", ")
    }
  })

  parts.join(", ")
}

// How a habit's sentence has to end.
fn Model.arrival(self, start: Clerk, taken: [Move]) -> Text {
  minutes = @clerk.minute - start.minute
  part_of_day = match @clerk.minute / 60 {
    0..=11 => "morning"
    12..=16 => "afternoon"
    else => "evening"
  }

  when = match @clerk.day - start.day {
    0 if taken.has(Move { from: :office, command: "work" }) => "with the day's work done"
    0 if minutes == 1 => "1 minute later"
    0 => "{minutes} minutes later"
    1 => "the next {part_of_day}"
    nights => "{nights} {part_of_day}s later"
  }

  "and find yourself {@clerk.place.whereabouts()} {when}."
}

// Returns the places that the clerk paid attention to.
fn Model.follow(edit self, habit: [Move], answer: Str) -> List<Place> {
  start = @clerk
  for at, move in habit {
    refusal: Text? = if at == 0 and move.from != @clerk.place {
      "it begins {move.from.whereabouts()}, and you aren't there"
    } else {
      @clerk.refusal(move.command)
    }

    if refusal is some(reason) {
      expect answer.contains("stops at step {at + 1} of {habit.size} ({move.command}): {reason}.")
      expect answer.starts_with("You go through") == (at > 0)
      expect at == 0 or answer.contains(@arrival(start, habit[..at]))
      return [@clerk.place]
    }

    expect move.from == @clerk.place
    @moves.push(move)
    @clerk.perform(move.command, is_habit: true)
  }

  // Besides its one sentence, there's only the warning, an offer, and the status or the ending.
  (sentence, some(after)) = answer.cut_text(". ") else panic("something follows the sentence")
  expect sentence.starts_with("You go through") and sentence.count(".") == 0
  expect "{sentence}.".ends_with(@arrival(start, habit))
  if @clerk.day > 20 {
    expect after.starts_with("It's the day of the move")
  } else {
    expect @is_just_offer_and_status(after.trim_prefix("{warning} "))
  }

  []
}

// The name that this line asks for, if it's a naming. With nothing on offer, `yes` asks for none.
fn Model.name_asked_for(self, line: Str) -> Text? {
  if line is not "yes" | "y" { return try line.strip_prefix("call it ") }

  run = try @offer
  end = run[run.size - 1].to()
  end.name.replace("_", " ") + if end == run[0].from { " again" } else { "" }
}

// Returns the places that the clerk paid attention to.
fn Model.obey(edit self, line: Str, answer: Str) -> List<Place> {
  if line is "yes" | "y" and @offer is none {
    expect answer.starts_with("Nothing is on offer")
    []
  } else if @name_asked_for(line) is some(name) {
    expect answer.starts_with("You already have") == (@offer is not none and @habits.has(name))
    expect answer.starts_with("Your feet") == (@offer is not none and not @habits.has(name))
    if not @habits.has(name) and @offer.take() is some(run) {
      @habits[name] = run
      @declined.retain(other => other != run)
    }

    []
  } else if line == "no" {
    expect answer.starts_with("Nothing is on offer") == (@offer is none)
    if @offer is some(run) { @declined.push(run) }
    @unanswered = none
    []
  } else if line.strip_prefix("break ") is some(name) {
    habit = @habits.swap_remove(name) else return []
    habit.flat_map(move => [move.from, move.to()])
  } else if line.strip_prefix("do ") is some(name) {
    habit = @habits.get(name) else return []
    @follow(habit, answer)
  } else if @clerk.refusal(line) is some(reason) {
    expect answer == "You can't: {reason}. {@clerk.status()}"
    []
  } else {
    @moves.push(Move { from: @clerk.place, command: line })
    @clerk.perform(line, is_habit: false)
    [@clerk.place]
  }
}

fn Model.check_ending(self, answer: Str) {
  verdict = if @clerk.punctual_days >= 16 {
    "One could set a clock"
  } else if @clerk.punctual_days >= 8 {
    "Punctual, when"
  } else {
    "Has generally"
  }

  expect answer.contains(verdict)
  for regular in Regular.all {
    last = changes.find_last_where(change => change.place == regular.haunt)
    is_friend =
      @seen.any(id => id == last) and @seen.count(id => changes[id].place == regular.haunt) >= 3
    expect times_told(answer, dramas.of(regular).farewell) == Int(is_friend)
  }

  var remaining = 0
  for id, change in changes {
    if not @seen.has(id) and change.trace is :lasting(_) { remaining += 1 }
  }

  gone = 40 - @seen.size - remaining
  for id in 0..chores.size {
    if @clerk.has_outcome(id) and not @outcomes_seen.has(id) { remaining += 1 }
  }

  expect answer.contains(
    "Minutes saved, {@clerk.minutes_saved}. Errands run, {@clerk.delivered.size}. Things noticed,"
      + " {@things_noticed()}. Still there, for anyone who looks, {remaining}. Gone without trace,"
      + " {gone}."
  )
}

// Types one line, and checks its answer.
fn Model.take_turn(edit self, edit story: Session, line: Str) {
  if line == "sleep" { @check_notebook(play(edit story, "notebook")) }

  answer = play(edit story, line)
  day_before = @clerk.day
  moves_before = @moves.size
  seen_before = @things_noticed()
  asked_for = @name_asked_for(line)
  attended = @obey(line, answer)
  expect story.is_over() == (@clerk.day > 20)
  expect answer.ends_with(if story.is_over() { "THE END" } else { @clerk.status() })
  @check_sights(answer, attended, is_look: line == "look" and not attended.is_empty())
  @check_last_day(answer, is_new_day: @clerk.day > day_before, is_habit: line.starts_with("do "))
  is_heedful = line is "north" | "south" | "east" | "west" | "look"
    or line.starts_with("do ")
    or line.starts_with("break ")
  @check_mentions(answer, if is_heedful { attended[..] } else { [] })
  if line.starts_with("break ") and not attended.is_empty() {
    @check_break(answer, attended, has_news: @things_noticed() > seen_before)
  }

  @check_done_twice(answer)
  if answer.starts_with("Your feet") {
    name = asked_for else panic("only a naming makes a habit")
    @check_named(name, answer, play(edit story, "habits"))
  }

  due: Text? = if story.is_over() { none } else { @due_offer(copy @moves[moves_before..]) }
  expect between(answer, "done this before: ", ".") == due
  if story.is_over() { @check_ending(answer) }
}

// One story, with the model beside it.
type Playthrough { story: Session, model: Model = Model {}, rng: random.Rng }

fn Playthrough.new(seed: u64) -> Playthrough {
  Playthrough { story: Session.new(), rng: random.new(seed) }
}

// Types the lines that the player chooses, until the story is over.
fn Playthrough.play_out(take self, player: fn(Model, edit random.Rng) -> Text) {
  while not @story.is_over() { @model.take_turn(edit @story, player(@model, edit @rng)) }
}

const names: List<Text> = ["alpha", "beta", "gamma", "delta", "epsilon", "zeta", "eta", "theta"]

const whims: List<Text> = [
  "north", "south", "east", "west", "look", "sit", "talk", "buy bun", "eat bun", "feed ducks",
  "take", "give", "work", "sleep",
]

table toward_work(place: Place, is_bridge_shut: Bool) -> Str {
  :office                       | _    => "work"
  :pond                         | true => "south"
  :glasshouse                   | _    => "south"
  :home or :kiosk or :rose_walk | _    => "north"
  _                             | _    => "east"
}

// The player mostly keeps to a routine, or there would be nothing repeated to find.
fn routine_line(model: Model, edit rng: random.Rng) -> Text {
  name = names[rng.below(names.size)]
  fitting = model.habits.keys().filter(known => model.habits[known][0].from == model.clerk.place)
  match rng.below(40) {
    0 => "break {name}"
    1 => "do {name}"
    2..=5 => whims[rng.below(whims.size)]
    6..=10 => "call it {name}"
    11..=25 if rng.choice(fitting) is some(habit) => "do {habit}"
    26 => "no"
    _ if model.clerk.minute < 17 * 60 and model.clerk.day < 20 =>
      toward_work(model.clerk.place, model.clerk.is_bridge_shut())
    else => model.clerk.toward_bed()
  }
}

test "what is printed agrees with a plain model" (seed: u64) {
  Playthrough(seed).play_out(routine_line)
}

// With these, habits come to hold buns, talk and long sits, and so are stopped for more reasons.
table indulgence(place: Place) -> Str {
  :kiosk           => "buy bun"
  :pond            => "feed ducks"
  :footbridge      => "eat bun"
  :home or :office => "sit"
  else             => "talk"
}

test "a player with regular indulgences agrees with the model too" (seed: u64) {
  var playthrough = Playthrough(seed), last_place = Place.home
  haunts = Place.all.filter(_ => playthrough.rng.below(3) > 0)
  playthrough.play_out((model, edit rng) => {
    place = model.clerk.place
    has_arrived = place != last_place
    last_place = place
    if has_arrived and haunts.has(place) {
      indulgence(place)
    } else {
      routine_line(model, edit rng)
    }
  })
}

// With just two names, a naming is often refused, and a habit is soon broken.
const second_thoughts: List<Text> = [
  "no", "no", "call it alpha", "call it beta", "break alpha", "break beta",
]

test "a player who often thinks again agrees with the model too" (seed: u64) {
  Playthrough(seed).play_out((model, edit rng) => {
    if model.offer is not none and rng.below(2) == 0 {
      second_thoughts[rng.below(second_thoughts.size)]
    } else {
      routine_line(model, edit rng)
    }
  })
}

// The clerk's names often clash, with each other and with those that the player chooses.
const agreements: List<Text> = [
  "yes", "yes", "y", "y", "no", "call it office", "call it home again",
]

test "a player who mostly says yes agrees with the model too" (seed: u64) {
  Playthrough(seed).play_out((model, edit rng) => match rng.below(20) {
    0..=4 => agreements[rng.below(agreements.size)]
    5 if rng.choice(model.habits.keys()) is some(name) => "break {name}"
    else => routine_line(model, edit rng)
  })
}

// This teaches both crossings, a whole day and a stroll before bed.
const apprenticeship = """
  north, east, east, east, north, work, south, west, west, west, south, sit, north, south, sleep,
  north, east, east, east, north, work, call it in, south, west, west, west, south, look,
  call it back, north, south, sleep, call it stroll,
  do in, do back, sleep, do in, do back, sleep, call it out, do in, do out, call it day
  """

test "a player whose habits run into the night agrees with the model too" (seed: u64) {
  var playthrough = Playthrough(seed)
  for line in apprenticeship.split(',') {
    playthrough.model.take_turn(edit playthrough.story, line.trim())
  }

  expect playthrough.model.habits.keys() == ["in", "back", "stroll", "out", "day"]

  playthrough.play_out((model, edit rng) => {
    is_evening = model.clerk.minute >= 17 * 60
    fitting = model.habits.keys().filter(name => {
      moves = model.habits[name]
      moves[0].from == model.clerk.place and moves.any(move => move.command == "work") != is_evening
    })

    if model.unanswered is not none and rng.below(2) == 0 {
      "call it {names[rng.below(names.size)]}"
    } else if rng.below(8) > 0 and rng.choice(fitting) is some(habit) {
      "do {habit}"
    } else {
      routine_line(model, edit rng)
    }
  })
}

// The first step of a shortest way.
fn way_toward(clerk: Clerk, goal: Place) -> Text {
  var reached: List<Place> = [goal]
  for at in 0..Place.all.size {
    for from in Place.all.filter(place => not (place == :footbridge and clerk.is_bridge_shut())) {
      way = ["north", "south", "east", "west"].first_where(
        way => leads_to(from, way) == reached[at]
      ) else continue
      if from == clerk.place { return way }
      reached.push_unique(from)
    }
  }

  panic("every errand can be run")
}

// The next step of an errand, if there's one to run.
fn errand_line(clerk: Clerk) -> Text? {
  if clerk.minute >= 12 * 60 { return none }

  if clerk.carrying is some(id) {
    return if clerk.place == chores[id].to { "give" } else { way_toward(clerk, chores[id].to) }
  }

  chore = try chores.first_where(chore => clerk.open_at(chore.from) is not none)
  if clerk.place == chore.from { "take" } else { way_toward(clerk, chore.from) }
}

test "a player who runs errands agrees with the model too" (seed: u64) {
  Playthrough(seed).play_out((model, edit rng) => {
    has_habit_to_try = model.habits.any((_, moves) => {
      moves[0].from == model.clerk.place and moves.any(move => move.command is "take" | "give")
    })

    if model.unanswered is not none and rng.below(4) == 0 {
      "call it {names[rng.below(names.size)]}"
    } else if not has_habit_to_try
        and rng.below(20) > 0
        and errand_line(model.clerk) is some(step) {
      step
    } else {
      routine_line(model, edit rng)
    }
  })
}
