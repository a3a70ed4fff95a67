// What the clerk can do, and what comes of it.
import ./park { Direction, Place, neighbor }

pub type Command = go(Direction) | look

// Why a command is impossible.
pub type Obstacle = no_path

pub type World { pub readonly place: Place = :home }

pub fn World.new() -> World { World {} }

pub fn World.obstacle(self, command: Command) -> Obstacle? {
  match command {
    :go(direction) => if neighbor(@place, direction) is none { :no_path } else { none }
    :look => none
  }
}

// An impossible command changes nothing.
pub fn World.after(self, command: Command) -> World {
  if @obstacle(command) is not none { return self }

  var next = self
  match command {
    :go(direction) => next.place = neighbor(@place, direction) else panic("there's a path")
    :look => {}
  }

  next
}
