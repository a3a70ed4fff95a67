// The state of one story, and the rules for when the clerk pays attention.
import ./attention { Attention, Note }
import ./drama { Change }
import ./world { Command, World }

pub type Game { pub readonly world: World, pub readonly attention: Attention }

pub fn Game.new(take changes: List<Change>) -> Game {
  Game { world: World.new(), attention: Attention.new(changes) }
}

// Carries out a command that was typed by hand, or fails with what's in its way.
pub fn Game.act(edit self, command: Command) -> List<Note> {
  if @world.obstacle(command) is some(obstacle) { fail obstacle }
  @world = @world.after(command)
  @attention.notice([@world.place], @world.time)
}
