// A plain model of what the clerk can do, how long it takes, and the words for why not. It shares
// only the names of the places with the program, so that it doesn't share the program's mistakes.
import ./park { Place }
import ./plain_errands { chores }

pub data Clerk {
  day: Int = 1,
  minute: Int = 8 * 60 + 25,
  place: Place = :home,
  has_bun: Bool = false,
  carrying: Int? = none,  // An errand goes by its position in `chores`.
  taken_today: List<Int> = [],
  delivered: List<(Int, Int)> = [],  // Each errand, with the day.
  minutes_saved: Int = 0,
  punctual_days: Int = 0,
}

const south_to_north: List<List<Place>> = [
  [:home, :lodge],
  [:bandstand, :pond, :glasshouse],
  [:rose_walk, :kiosk, :office],
]

const west_to_east: List<List<Place>> = [
  [:lodge, :pond, :footbridge, :kiosk],
  [:bandstand, :chess_tables, :rose_walk],
]

// This is none if there's no such path.
pub fn leads_to(from: Place, command: Str) -> Place? {
  (paths, stride) = match command {
    "north" => (south_to_north, 1)
    "south" => (south_to_north, -1)
    "east" => (west_to_east, 1)
    "west" => (west_to_east, -1)
    else => return from
  }

  path = try paths.first_where(places => places.has(from))
  path.get((try path.find(from)) + stride)
}

pub fn Clerk.is_bridge_shut(self) -> Bool { @day is 8..=10 }

pub fn Clerk.toward_bed(self) -> Text {
  match @place {
    :home => "sleep"
    :bandstand => "north"
    :kiosk if @is_bridge_shut() => "south"
    :lodge | :glasshouse | :office => "south"
    else => "west"
  }
}

table absence(place: Place, day: Int) -> Str? {
  :home or :office | _       => "there's nobody here with time to talk"
  :pond            | 9..=10  => "Wilf isn't here today"
  :kiosk           | 13..=15 => "Mrs Pell isn't here today"
  :bandstand       | 14      => "Edie isn't here today"
  :chess_tables    | 16      => "Mr Sokol isn't here today"
  _                | _       => none
}

pub fn Clerk.open_at(self, place: Place) -> Int? {
  id = try chores.find_where(chore => chore.from == place and chore.days.has(@day))
  if @minute >= 12 * 60 or @taken_today.has(id) { none } else { id }
}

// Whether this errand's outcome is there today.
pub fn Clerk.has_outcome(self, id: Int) -> Bool {
  @delivered.count(((errand, day)) => errand == id and day < @day) >= 3
}

pub fn Clerk.refusal(self, command: Str) -> Text? {
  if @day > 20 {
    return "there are no more mornings on this side of the river"
  }

  if @minute >= 19 * 60 and command != @toward_bed() {
    if @place == :home {
      return "it's dark, and there's nothing left of the day but sleep"
    }

    return "the keeper has rung the dusk bell, and your way home is {@toward_bed()}"
  }

  to = leads_to(@place, command) else return "no path goes that way"
  if to == :footbridge and to != @place and @is_bridge_shut() {
    return "a fallen alder has shut the footbridge, and a notice points south"
  }

  match command {
    "buy bun" if @place != :kiosk => "you only do that at the kiosk"
    "feed ducks" if @place != :pond => "you only do that at the pond"
    "work" if @place != :office => "you only do that at the office"
    "sleep" if @place != :home => "you only do that at home"
    "talk" | "buy bun" if absence(@place, @day) is some(reason) => reason
    "buy bun" if @has_bun => "there's already a bun in your pocket"
    "eat bun" | "feed ducks" if not @has_bun => "you have no bun"
    "take" if @open_at(@place) is none => "nobody here has an errand for you"
    "take" if @carrying is not none => "you already have an errand"
    "give" if @carrying is none => "you have nothing to deliver"
    "give" if @minute >= 12 * 60 => "it was wanted before noon"
    "give" if @carrying is some(id) and chores[id].to != @place =>
      "it's for {chores[id].receiver}, {chores[id].to.whereabouts()}"
    "work" if @day == 20 => "Harker & Lyle have moved across the river, and the door is locked"
    "work" if @minute >= 17 * 60 => "the office shuts at five"
    "sleep" if @day < 20 and @minute < 17 * 60 =>
      "you have never in your life slept before five o'clock"
    else => none
  }
}

pub fn Clerk.perform(edit self, command: Str, is_habit: Bool) {
  minutes = match command {
    "work" | "sleep" => 0
    "look" | "buy bun" | "eat bun" => 2
    "talk" | "feed ducks" | "take" | "give" => 4
    "sit" => 20
    else => 6
  }

  open = @open_at(@place)
  @minute += if is_habit { minutes / 2 } else { minutes }
  if is_habit { @minutes_saved += minutes / 2 }
  @place = leads_to(@place, command) else panic("the command wasn't refused")
  match command {
    "buy bun" => @has_bun = true
    "eat bun" | "feed ducks" => @has_bun = false
    "take" => {
      @carrying = open
      @taken_today.push(open else panic("the command wasn't refused"))
    }
    "give" => @delivered.push((@carrying.take() else panic("the command wasn't refused"), @day))
    "work" => {
      if @minute <= 9 * 60 { @punctual_days += 1 }
      @minute = 17 * 60
    }
    "sleep" => {
      @carrying = none
      @taken_today = []
      @day += 1
      @minute = 8 * 60 + 25
    }
    else => {}
  }
}

pub fn Clerk.status(self) -> Text {
  hour = @minute / 60
  clock = "{if hour > 12 { hour - 12 } else { hour }}:{(@minute % 60).zero_pad(2)}"
  "[Day {@day}, {clock} {if hour >= 12 { "pm" } else { "am" }}, {@place.whereabouts()}]"
}
