// The state of one story.
import ./world { Command, World }

pub type Game { pub readonly world: World }

pub fn Game.new() -> Game { Game { world: World.new() } }

// Carries out a command that was typed by hand, or fails with what's in its way.
pub fn Game.act(edit self, command: Command) {
  if @world.obstacle(command) is some(obstacle) { fail obstacle }
  @world = @world.after(command)
}
