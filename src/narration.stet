// The words for what the clerk does by hand.
import ./attention { Note }
import ./calendar { weather }
import ./dramas
import ./errands { Errand }
import ./park { Direction, neighbor }
import ./regulars
import ./world { Command, Obstacle, World }

// A familiar place is described briefly, so that what has changed there stands out.
pub fn deed(command: Command, before: World, after: World, is_familiar: Bool) -> Text {
  match command {
    :go(_) if after.is_dark() => "You come {after.place.destination()} in the last of the light."
    :go(_) if is_familiar => "You come {after.place.destination()}. {bearings(after)}"
    :go(_) | :look => surroundings(after)
    :sit => "You sit for a while. {after.place.stillness(after.time.day)}"
    :talk => {
      regular = after.company() else panic("the clerk has just talked to someone")
      dramas.of(regular).remark(before.time)
    }
    :buy => "Mrs Pell picks you out the bun with the most currants, and you put it in your pocket."
    :eat => "You eat the bun. You count five currants, out of professional interest."
    :feed => "You share out the bun, and take some trouble to be fair to the duck with one foot."
    :take => (after.carrying else panic("the clerk has just taken an errand")).taking()
    :give => (before.carrying else panic("the clerk had an errand to give")).giving()
    :work => "{reception(before.minutes_late())} You copy out other people's shipwrecks until five."
    :sleep if after.is_over() => "You hang up your hat."
    :sleep => "You hang up your hat, eat something, and sleep. {weather(after.time.day)}"
  }
}

pub fn surroundings(world: World) -> Text {
  company = if world.company() is some(who) { "{who.title}, {who.role}, is here." } else { "" }
  "{world.place.description(world.time.day)} {company} {bearings(world)}"
}

fn bearings(world: World) -> Text {
  ways = Direction.all.filter_map(way => {
    place = try neighbor(world.place, way)
    "{way.name} is {place.title}{if world.is_shut(place) { " (shut)" } else { "" }}"
  })

  "{capitalized(ways.join(", "))}."
}

// What a second look shows: the latest change here, even if it has been noticed already.
pub fn second_look(world: World) -> Text? {
  drama = dramas.of(try regulars.at(world.place))
  latest = try drama.latest(world.time)
  latest.change.sight(world.time)
}

pub fn mention(errand: Errand) -> Text {
  """
    (An errand {errand.sender.haunt.whereabouts()}: {errand.sender.title} has
    {errand.description()}, {errand.receiver.haunt.whereabouts()}. TAKE it, and GIVE it before
    noon.)
    """
}

pub fn pockets(world: World) -> Text {
  match (world.has_bun, world.carrying) {
    (false, none) => "You have a latchkey."
    (true, none) => "You have a latchkey and a bun."
    (false, some(errand)) => "You have a latchkey and {errand.description()}."
    (true, some(errand)) => "You have a latchkey, a bun and {errand.description()}."
  }
}

fn reception(late: Int) -> Text {
  if late > 0 {
    "You are {late.with_noun("minute", "minutes")} late, and Mr Lyle writes it down in green ink."
  } else if late > -10 {
    "You are in time, just. Mr Lyle puts away his watch."
  } else {
    "You are early, and Mr Lyle very nearly nods."
  }
}

// A paragraph for each note, under a heading for each place.
pub fn by_place(notes: [Note]) -> List<Text> {
  var paragraphs = List<Text>()
  for place, found in notes.group_by(note => note.change.place) {
    paragraphs.push(place.whereabouts().upper_ascii())
    for note in found { paragraphs.push(note.text()) }
  }

  paragraphs
}

pub fn fallen_tree() -> Text { "{capitalized(reason(:bridge_closed))}." }

// A clause, to follow "You can't:".
pub fn reason(obstacle: Obstacle) -> Text {
  match obstacle {
    :no_path => "no path goes that way"
    :bridge_closed => "a fallen alder has shut the footbridge, and a notice points south"
    :dark(some(way)) => "the keeper has rung the dusk bell, and your way home is {way.name}"
    :dark(none) => "it's dark, and there's nothing left of the day but sleep"
    :only_at(place) => "you only do that {place.whereabouts()}"
    :begins_at(place) => "it begins {place.whereabouts()}, and you aren't there"
    :nobody_here => "there's nobody here with time to talk"
    :away(regular) => "{regular.title} isn't here today"
    :no_bun => "you have no bun"
    :has_bun => "there's already a bun in your pocket"
    :no_errand_here => "nobody here has an errand for you"
    :has_errand => "you already have an errand"
    :nothing_to_deliver => "you have nothing to deliver"
    :past_noon => "it was wanted before noon"
    :meant_for(receiver) => "it's for {receiver.title}, {receiver.haunt.whereabouts()}"
    :office_closed => "the office shuts at five"
    :office_gone => "Harker & Lyle have moved across the river, and the door is locked"
    :not_tired => "you have never in your life slept before five o'clock"
    :story_over => "there are no more mornings on this side of the river"
  }
}

fn capitalized(text: Str) -> Text { text[..1].upper_ascii() + text[1..] }
