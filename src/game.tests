import ./calendar { morning }
import ./park
import ./playing { command_for, posting, to_bed, to_work }

fn commands(lines: Str) -> List<Command> { lines.split(',').map(command_for) }

// Gives the clerk a habit without the days that it would take to learn it.
fn Game.implant(edit self, name: Str, lines: Str) {
  var place = @world.place, steps = List<Step>()
  for command in commands(lines) {
    from = place
    if command is :go(way) {
      place = park.neighbor(from, way) else panic("there's a path")
    }

    steps.push(Step { from, command, to: place })
  }

  _ = @habits.offer(Run { parts: [steps] })
  _ = @name_offer(:typed(name))
}

test "a habit of several days can earn an outcome, and then be stopped in front of it" {
  var game = Game.new([])
  for command in commands("{to_work}, {to_bed}, {to_work}, {to_bed}") { _ = game.act(command) }

  days = each(2..=5)
  game.implant("week", "{posting}, {to_bed}, ".repeat(days) + "n, e, give")
  outing = game.follow_habit("week")
  expect outing.stop?.obstacle == :nothing_to_deliver and game.world.place == :pond
  expect game.world.deliveries.size == days
  expect outing.news.notes.map(note => note.change.begins)
    == if days < 3 { [] } else { [morning(6)] }
  expect game.attention.waiting.is_empty()
}
