// The state of one story, and the rules for when the clerk pays attention.
import ./attention { Attention, Note }
import ./drama { Change }
import ./habits { Habits }
import ./trail { Run, Trail }
import ./world { Command, Step, World }

pub type Game {
  pub readonly world: World = World.new(),
  pub readonly attention: Attention,
  pub readonly habits: Habits = Habits.new(),
  trail: Trail = Trail.new(),
}

// What there is to tell the player, besides what the clerk did.
pub data News { notes: List<Note>, offer: Run? }

pub fn Game.new(take changes: List<Change>) -> Game { Game { attention: Attention.new(changes) } }

// Carries out a command that was typed by hand, or fails with what's in its way.
pub fn Game.act(edit self, command: Command) -> News {
  if @world.obstacle(command) is some(obstacle) { fail obstacle }

  from = @world.place
  @world = @world.after(command)
  offer = @record([Step { from, command, to: @world.place }])
  News { notes: @look_up(), offer }
}

pub fn Game.accept_offer(edit self, name: Str) { @habits.accept(name) }

pub fn Game.decline_offer(edit self) { @habits.decline() }

fn Game.look_up(edit self) -> List<Note> { @attention.notice([@world.place], @world.time) }

fn Game.record(edit self, steps: [Step]) -> Run? {
  repeated = try @trail.record(steps)
  @habits.offer(repeated)
}
