// The words for what the clerk does by hand.
import ./park { Direction, Place, neighbor }
import ./world { Command, Obstacle, World }

// `world` is as the command left it.
pub fn deed(command: Command, world: World) -> Text {
  match command {
    :go(_) | :look => surroundings(world)
  }
}

pub fn surroundings(world: World) -> Text { "{world.place.description()} {exits(world.place)}" }

fn exits(place: Place) -> Text {
  ways = Direction.all.filter_map(way => "{way.name} is {(try neighbor(place, way)).title}")
  "{capitalized(ways.join(", "))}."
}

// A clause, to follow "You can't:".
pub fn reason(obstacle: Obstacle) -> Text {
  match obstacle {
    :no_path => "no path goes that way"
  }
}

pub fn capitalized(text: Str) -> Text { text[..1].upper_ascii() + text[1..] }
