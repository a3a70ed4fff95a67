// Six players wander through the whole story, and each answer is checked against a plain model.
// This covers the way from the typed line to the proved rules, and from them to the page.
import random
import ./page_checks { check_turn }
import ./park { Place }
import ./plain_clerk { Clerk, leads_to }
import ./plain_errands { chores }
import ./plain_story { Model }
import ./session { Session }

// One story, with the model beside it.
type Playthrough { story: Session, model: Model = Model {}, rng: random.Rng }

fn Playthrough.new(seed: u64) -> Playthrough {
  Playthrough { story: Session.new(), rng: random.new(seed) }
}

// Types the lines that the player chooses, until the story is over.
fn Playthrough.play_out(take self, player: fn(Model, edit random.Rng) -> Text) {
  while not @story.is_over() {
    check_turn(edit @model, edit @story, player(@model, edit @rng))
  }
}

const names: List<Text> = ["alpha", "beta", "gamma", "delta", "epsilon", "zeta", "eta", "theta"]

const whims: List<Text> = [
  "north", "south", "east", "west", "look", "sit", "talk", "buy bun", "eat bun", "feed ducks",
  "take", "give", "work", "sleep",
]

table toward_work(place: Place, is_bridge_shut: Bool) -> Str {
  :office                       | _    => "work"
  :pond                         | true => "south"
  :glasshouse                   | _    => "south"
  :home or :kiosk or :rose_walk | _    => "north"
  _                             | _    => "east"
}

// The player mostly keeps to a routine, or there would be nothing repeated to find.
fn routine_line(model: Model, edit rng: random.Rng) -> Text {
  name = names[rng.below(names.size)]
  fitting = model.habits.keys().filter(known => model.habits[known][0].from == model.clerk.place)
  match rng.below(40) {
    0 => "break {name}"
    1 => "do {name}"
    2..=5 => whims[rng.below(whims.size)]
    6..=10 => "call it {name}"
    11..=25 if rng.choice(fitting) is some(habit) => "do {habit}"
    26 => "no"
    _ if model.clerk.minute < 17 * 60 and model.clerk.day < 20 =>
      toward_work(model.clerk.place, model.clerk.is_bridge_shut())
    else => model.clerk.toward_bed()
  }
}

test "what is printed agrees with a plain model" (seed: u64) {
  Playthrough(seed).play_out(routine_line)
}

// With these, habits come to hold buns, talk and long sits, and so are stopped for more reasons.
table indulgence(place: Place) -> Str {
  :kiosk           => "buy bun"
  :pond            => "feed ducks"
  :footbridge      => "eat bun"
  :home or :office => "sit"
  else             => "talk"
}

test "a player with regular indulgences agrees with the model too" (seed: u64) {
  var playthrough = Playthrough(seed), last_place = Place.home
  haunts = Place.all.filter(_ => playthrough.rng.below(3) > 0)
  playthrough.play_out((model, edit rng) => {
    place = model.clerk.place
    has_arrived = place != last_place
    last_place = place
    if has_arrived and haunts.has(place) {
      indulgence(place)
    } else {
      routine_line(model, edit rng)
    }
  })
}

// With just two names, a naming is often refused, and a habit is soon broken.
const second_thoughts: List<Text> = [
  "no", "no", "call it alpha", "call it beta", "break alpha", "break beta",
]

test "a player who often thinks again agrees with the model too" (seed: u64) {
  Playthrough(seed).play_out((model, edit rng) => {
    if model.offer is not none and rng.below(2) == 0 {
      second_thoughts[rng.below(second_thoughts.size)]
    } else {
      routine_line(model, edit rng)
    }
  })
}

// The clerk's names often clash, with each other and with those that the player chooses.
const agreements: List<Text> = [
  "yes", "yes", "y", "y", "no", "call it office", "call it home again",
]

test "a player who mostly says yes agrees with the model too" (seed: u64) {
  Playthrough(seed).play_out((model, edit rng) => match rng.below(20) {
    0..=4 => agreements[rng.below(agreements.size)]
    5 if rng.choice(model.habits.keys()) is some(name) => "break {name}"
    else => routine_line(model, edit rng)
  })
}

// This teaches both crossings, a whole day and a stroll before bed.
const apprenticeship = """
  north, east, east, east, north, work, south, west, west, west, south, sit, north, south, sleep,
  north, east, east, east, north, work, call it in, south, west, west, west, south, look,
  call it back, north, south, sleep, call it stroll,
  do in, do back, sleep, do in, do back, sleep, call it out, do in, do out, call it day
  """

test "a player whose habits run into the night agrees with the model too" (seed: u64) {
  var playthrough = Playthrough(seed)
  for line in apprenticeship.split(',') {
    check_turn(edit playthrough.model, edit playthrough.story, line.trim())
  }

  expect playthrough.model.habits.keys() == ["in", "back", "stroll", "out", "day"]

  playthrough.play_out((model, edit rng) => {
    is_evening = model.clerk.minute >= 17 * 60
    fitting = model.habits.keys().filter(name => {
      moves = model.habits[name]
      moves[0].from == model.clerk.place and moves.any(move => move.command == "work") != is_evening
    })

    if model.unanswered is not none and rng.below(2) == 0 {
      "call it {names[rng.below(names.size)]}"
    } else if rng.below(8) > 0 and rng.choice(fitting) is some(habit) {
      "do {habit}"
    } else {
      routine_line(model, edit rng)
    }
  })
}

// The first step of a shortest way.
fn way_toward(clerk: Clerk, goal: Place) -> Text {
  var reached: List<Place> = [goal]
  for at in 0..Place.all.size {
    for from in Place.all.filter(place => not (place == :footbridge and clerk.is_bridge_shut())) {
      way = ["north", "south", "east", "west"].first_where(
        way => leads_to(from, way) == reached[at]
      ) else continue
      if from == clerk.place { return way }
      reached.push_unique(from)
    }
  }

  panic("every errand can be run")
}

// The next step of an errand, if there's one to run.
fn errand_line(clerk: Clerk) -> Text? {
  if clerk.minute >= 12 * 60 { return none }

  if clerk.carrying is some(id) {
    return if clerk.place == chores[id].to { "give" } else { way_toward(clerk, chores[id].to) }
  }

  chore = try chores.first_where(chore => clerk.open_at(chore.from) is not none)
  if clerk.place == chore.from { "take" } else { way_toward(clerk, chore.from) }
}

test "a player who runs errands agrees with the model too" (seed: u64) {
  Playthrough(seed).play_out((model, edit rng) => {
    has_habit_to_try = model.habits.any((_, moves) => {
      moves[0].from == model.clerk.place and moves.any(move => move.command is "take" | "give")
    })

    if model.unanswered is not none and rng.below(4) == 0 {
      "call it {names[rng.below(names.size)]}"
    } else if not has_habit_to_try
        and rng.below(20) > 0
        and errand_line(model.clerk) is some(step) {
      step
    } else {
      routine_line(model, edit rng)
    }
  })
}
