// A forgetful player wanders through the whole story, and a plain model checks what is printed.
// This covers the way from the typed line to the proved rules, and from them to the page.
import random
import ./calendar { Time }
import ./drama { Change }
import ./dramas
import ./park { Direction, Place, neighbor }
import ./playing { play }
import ./session { Session }

data Move { from: Place, command: Text }

type Model {
  now: Time = Time { day: 1, minute: 505 },
  place: Place = :home,
  moves: List<Move> = [],
  offer: List<Move>? = none,
  habits: Map<Text, List<Move>> = Map(),
  seen: Set<Int> = Set(),
}

const changes = dramas.all_changes()

fn Move.to(self) -> Place {
  way = Direction.from_name(@command) else return @from
  neighbor(@from, way) else panic("the clerk walked where there's no path")
}

fn between(text: Str, start: Str, end: Str) -> Str? { (try text.cut_text(start).1).cut_text(end).0 }

// Reads a status line such as "[Day 3, 5:06 pm, at the kiosk]".
fn time_in(answer: Str) -> Time? {
  status = try between(answer, "[Day ", "]")
  [day, _, hour, minute, half, ..] = status.split_in(ascii_set(",: ")) else return none
  hours = (try hour.to_int()) % 12 + if half == "pm" { 12 } else { 0 }
  Time { day: try day.to_int(), minute: 60 * hours + try minute.to_int() }
}

fn has_passage(answer: Str, passage: Str) -> Bool { answer.contains(passage.lines()[0]) }

fn Model.has_begun(self, change: Change) -> Bool {
  1440 * change.begins.day + change.begins.minute <= 1440 * @now.day + @now.minute
}

// A change's scene and trace, each with whether it's there now.
fn Model.passages(self, change: Change) -> List<(Text, Bool)> {
  day = change.begins.day
  scene = (change.scene, @has_begun(change) and @now.day == day)
  match change.trace {
    :nothing => [scene]
    :until(last_day, text) => [scene, (text, day < @now.day <= last_day)]
    :lasting(text) => [scene, (text, day < @now.day)]
  }
}

// The answer tells just the unseen changes at these places whose scene or trace is there now.
// A look that finds none of those tells the latest change here again.
fn Model.check_sights(edit self, answer: Str, places: [Place], is_look: Bool) {
  var due = List<Int>()
  for id, change in changes {
    if places.has(change.place) and not @seen.has(id) and @passages(change).any(each => each.1) {
      due.push(id)
    }
  }

  @seen.extend(due)
  latest = changes.find_last_where(change => change.place == @place and @has_begun(change))
  if is_look and due.is_empty() and latest is some(id) { due.push(id) }

  for id, change in changes {
    for (text, is_there) in @passages(change) {
      expect has_passage(answer, text) == (is_there and due.has(id))
    }
  }
}

// An offer, with its habits spelled out, is something that was done twice without overlapping.
fn Model.check_offer(edit self, answer: Str) {
  outline = between(answer, "done this before: ", ".") else return
  var from = Place.all.first_where(place => answer.contains("It begins {place.whereabouts()}."))
    else panic("an offer says where it begins")
  var run = List<Move>()
  for part in outline.split_text(", ") {
    if between(part, "\"", "\"") is some(name) {
      run.extend(@habits[name])
    } else {
      run.push(Move { from, command: part })
    }

    from = run[run.size - 1].to()
  }

  var starts = List<Int>()
  for at in 0..@moves.size {
    if @moves[at..].starts_with(run) { starts.push(at) }
  }

  expect starts[starts.size - 1] - starts[0] >= run.size
  @offer = run
}

// Returns the places that the clerk paid attention to.
fn Model.follow(edit self, habit: [Move], answer: Str) -> List<Place> {
  stop = between(answer, "stops at step ", " ")?.to_int()
  for move in habit[..(stop else habit.size + 1) - 1] {
    expect move.from == @place
    @moves.push(move)
    @place = move.to()
  }

  number = stop else {
    expect answer.cut('*').0.count(".") == 1
    return []
  }

  expect answer.contains("step {number} of {habit.size} ({habit[number - 1].command}): ")
  [@place]
}

// Returns the places that the clerk paid attention to.
fn Model.obey(edit self, line: Str, answer: Str) -> List<Place> {
  if line.strip_prefix("call it ") is some(name) {
    if not @habits.has(name) and @offer.take() is some(run) { @habits[name] = run }
    []
  } else if line.strip_prefix("break ") is some(name) {
    habit = @habits.swap_remove(name) else return []
    habit.flat_map(move => [move.from, move.to()])
  } else if line.strip_prefix("do ") is some(name) {
    habit = @habits.get(name) else return []
    @follow(habit, answer)
  } else if answer.starts_with("You can't") {
    []
  } else {
    move = Move { from: @place, command: line }
    @moves.push(move)
    @place = move.to()
    [@place]
  }
}

const names: List<Text> = ["alpha", "beta", "gamma", "delta", "epsilon", "zeta", "eta", "theta"]

const whims: List<Text> = [
  "north", "south", "east", "west", "look", "sit", "talk", "buy bun", "eat bun", "feed ducks",
]

table routine(place: Place, is_outward: Bool, is_bridge_shut: Bool) -> Str {
  :home                         | false | _    => "sleep"
  :office                       | true  | _    => "work"
  :pond                         | true  | true => "south"
  :kiosk                        | false | true => "south"
  :glasshouse                   | _     | _    => "south"
  :lodge or :office             | false | _    => "south"
  :bandstand                    | false | _    => "north"
  :home or :kiosk or :rose_walk | true  | _    => "north"
  _                             | true  | _    => "east"
  _                             | false | _    => "west"
}

// The player mostly keeps to a routine, or there would be nothing repeated to find.
fn Model.next_line(self, edit rng: random.Rng) -> Text {
  name = names[rng.below(names.size)]
  fitting = @habits.keys().filter(known => @habits[known][0].from == @place)
  match rng.below(40) {
    0 => "break {name}"
    1 => "do {name}"
    2..=5 => whims[rng.below(whims.size)]
    6..=10 => "call it {name}"
    11..=25 if rng.choice(fitting) is some(habit) => "do {habit}"
    else => routine(@place, @now.minute < 17 * 60 and @now.day < 20, @now.day is 8..=10)
  }
}

test "what is printed agrees with a plain model" (seed: u64) {
  var story = Session.new(), model = Model {}, rng = random.new(seed)
  loop {
    line = model.next_line(edit rng)
    answer = play(edit story, line)
    if story.is_over() { break }

    model.now = time_in(answer) else panic("every answer ends with the time")
    attended = model.obey(line, answer)
    expect answer.ends_with("{model.place.title}]")
    model.check_sights(answer, attended, is_look: line == "look" and not attended.is_empty())
    model.check_offer(answer)
  }
}

test "any line at all gets an answer" (lines: List<Text>) {
  var story = Session.new()
  for line in lines {
    if not story.is_over() { expect not story.answer(line).is_empty() }
  }
}
