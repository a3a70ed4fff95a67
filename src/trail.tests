import ./playing { command_for, to_bed, to_work }
import ./world { World }

// Does the parts, which have commas between them, and returns the runs that were reported.
// A part with several words stands for a habit.
fn reported(parts: Str) -> List<Text> {
  var world = World.new(), trail = Trail.new(), runs = List<Text>()
  for words in parts.split(',') {
    var part = List<Step>()
    for word in words.words() {
      command = command_for(word)
      expect world.obstacle(command) is none
      next = world.after(command)
      part.push(Step { from: world.place, command, to: next.place })
      world = next
    }

    if trail.record(part) is some(run) {
      runs.push(run.parts.map(steps => steps.map(step => step.command.text()).join(" ")).join(", "))
    }
  }

  runs
}

const morning = "north east east east north work"
const evening = "south west west west south sleep"

test "nothing is reported on a first day, though it goes east three times" {
  expect reported("{to_work}, {to_bed}") == []
}

test "each crossing is reported once, when it has been repeated to its end" {
  expect reported("{to_work}, {to_bed}, {to_work}, {to_bed}")
    == ["north, east, east, east, north, work", "south, west, west, west, south, sleep"]
}

test "a run is reported when the clerk turns off it, unless it's too short" {
  expect reported("{to_work}, {to_bed}, n, e, e, sit") == ["north, east, east"]
  expect reported("{to_work}, {to_bed}, n, e, sit") == []
}

test "a lap is reported as soon as it has been done twice" {
  lap = "east, east, south, west, west, north"
  expect reported("n, e, {lap}, {lap}") == [lap]
}

test "the same commands in another place aren't a repeat" {
  expect reported("n, look, talk, sit, e, look, talk, sit, w") == []
}

test "a habit is one part of a larger run" {
  expect reported("{to_work}, {to_bed}, n e e, e, n, work")
    == ["north east east, east, north, work"]
}

test "whole crossings join into days, and never from an evening into a morning" {
  expect reported("{to_work}, {to_bed}, {to_work}, {evening}, {morning}, {evening}")
    == ["north, east, east, east, north, work", "{morning}, {evening}"]
}

test "going to bed isn't a morning, though it begins at home" {
  bedtime = each("sleep", "look sit sleep")
  first = "{to_work}, s, w, w, w, s, {bedtime}, {morning}"
  expect reported("{first}, s, w, w, w, s, sit, {bedtime}, {morning}")
    == ["south, west, west, west, south"]
}

test "a false start doesn't hide a repeat" {
  expect reported("look, look, look, look, look, look") == ["look, look, look"]
  expect reported("n, talk, look, talk, sit, e, w, s, n, talk, sit, e, n") == ["talk, sit, east"]
}

test "a habit that's followed again isn't a run by itself, however long it is" {
  expect reported("{morning}, {to_bed}, {morning}, look") == []
}

test "work in the middle of a habit doesn't end a run" {
  day = "{morning} {evening}"
  expect reported("look, {day}, look, {day}") == ["look, {day}"]
}

// What a clerk might do at home or at the office, between crossings.
type Pastime = look | sit
type Dawdle = List<Pastime> where it.size <= 2  // With more, dusk could come before bed.

fn spelled(dawdle: Dawdle) -> Text { dawdle.map(pastime => "{pastime.name} ").join("") }

test "a morning's habit and an evening's join into a day, however the clerk dawdles" (
  on_waking: Dawdle,
  before_work: Dawdle,
  after_work: Dawdle,
  before_bed: Dawdle,
) {
  way_in = "{spelled(on_waking)}north east east east north {spelled(before_work)}work"
  way_out = "{spelled(after_work)}south west west west south {spelled(before_bed)}sleep"
  day = "{way_in}, {way_out}"
  expect reported("{day}, {day}, {day}") == [day, day]
}
