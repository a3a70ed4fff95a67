// What the clerk can do, and what comes of it. The proofs about it are in world_rules.stet.
part world_rules

import ./calendar {
  Time, dusk, evening, last_day, morning, noon, office_closes, office_opens, waking,
}
import ./drama { Change }
import ./errands { Delivery, Errand }
import ./park { Direction, Place, neighbor }
import ./regulars { Regular, is_away }

// A gale brings a tree down across the footbridge, which is shut until it has been mended.
const first_day_without_bridge = 8
const last_day_without_bridge = 10

pub type Command = go(Direction) | look | sit | talk | buy | eat | feed | take | give | work | sleep

// As the player would type it.
pub fn Command.text(self) -> Text {
  match self {
    :go(way) => way.name
    :look => "look"
    :sit => "sit"
    :talk => "talk"
    :buy => "buy bun"
    :eat => "eat bun"
    :feed => "feed ducks"
    :take => "take"
    :give => "give"
    :work => "work"
    :sleep => "sleep"
  }
}

// A command that was carried out, with where the clerk stood before and after it.
pub data Step { from: Place, command: Command, to: Place }

pub type Pace = by_hand | by_habit

// By hand. Working and sleeping last until a set hour instead.
table minutes(command: Command) -> Int {
  :go(_)                => 6
  :look or :buy or :eat => 2
  :talk or :feed        => 4
  :take or :give        => 4
  :sit                  => 20
  :work or :sleep       => 0
}

// Why a command is impossible.
pub type Obstacle =
  | no_path
  | bridge_closed
  | dark(way_home: Direction?)
  | only_at(Place)
  | begins_at(Place)
  | nobody_here
  | away(Regular)
  | no_bun
  | has_bun
  | no_errand_here
  | has_errand
  | nothing_to_deliver
  | past_noon
  | meant_for(Regular)
  | office_closed
  | office_gone
  | not_tired
  | story_over

pub type World {
  pub readonly time: Time,
  pub readonly place: Place = :home,
  pub readonly has_bun: Bool = false,
  pub readonly carrying: Errand? = none,
  pub readonly deliveries: List<Delivery> = [],
  pub readonly minutes_saved: Int = 0,
  pub readonly punctual_days: Int = 0,
}
  claim @time.minute >= waking

  // No errand counts twice in a day.
  claim every delivery in @deliveries { @deliveries.count_of(delivery) == 1 }
  claim if @carrying is some(errand) { not @deliveries.has(Delivery { errand, day: @time.day }) }

  // Deliveries are listed in the order that they were made.
  claim errands.is_in_order(@deliveries)
    and every delivery in @deliveries { delivery.day <= @time.day }

// Where a habit stopped: `at` is the position of the step that couldn't be taken.
pub data Stop { at: Size, obstacle: Obstacle }

pub fn World.new() -> World {
  claim result.carrying is none and result.deliveries.is_empty()

  World { time: morning(1) }
}

pub fn World.is_over(self) -> Bool { @time.day > last_day }

pub fn World.is_dark(self) -> Bool { @time.minute >= dusk }

// This is negative before the office opens.
pub fn World.minutes_late(self) -> Int { @time.minute - office_opens }

pub fn World.company(self) -> Regular? {
  regular = try regulars.at(@place)
  if is_away(regular, @time.day) { none } else { regular }
}

pub fn World.is_shut(self, place: Place) -> Bool {
  place == :footbridge and first_day_without_bridge <= @time.day <= last_day_without_bridge
}

// An errand that was taken today is either still carried or has been delivered.
fn World.is_open(self, errand: Errand) -> Bool {
  is_taken = @carrying == errand or @deliveries.has(Delivery { errand, day: @time.day })
  errand.is_wanted_on(@time.day) and @time.minute < noon and not is_taken
}

pub fn World.open_errands(self, places: [Place]) -> List<Errand> {
  Errand.all.filter(errand => places.has(errand.sender.haunt) and @is_open(errand))
}

fn World.errand_here(self) -> Errand? { @open_errands([@place]).first() }

// All that the clerk's errands have earned so far, including any that begins tomorrow.
pub fn World.outcomes(self) -> List<Change> {
  claim every change: Change {
    result.has(change) == any errand: Errand { errand.outcome(@deliveries) == change }
  }

  Errand.all.filter_map(errand => errand.outcome(@deliveries))
}

fn World.way_home(self) -> Direction? {
  match @place {
    :home => none
    :kiosk if @is_shut(:footbridge) => :south
    :lodge | :office | :glasshouse => :south
    :bandstand => :north
    :pond | :footbridge | :kiosk | :chess_tables | :rose_walk => :west
  }
}

pub fn World.obstacle(self, command: Command) -> Obstacle? {
  if @is_over() { return :story_over }

  // This keeps every day finite, and so every habit too.
  toward_bed: Command = if @way_home() is some(way) { :go(way) } else { :sleep }
  if @is_dark() and command != toward_bed { return :dark(way_home: @way_home()) }

  match command {
    :go(way) if neighbor(@place, way) is none => :no_path
    :go(way) if neighbor(@place, way) is some(next) and @is_shut(next) => :bridge_closed
    :talk if @company() is none => if regulars.at(@place) is some(regular) {
      :away(regular)
    } else {
      :nobody_here
    }
    :buy if @place != :kiosk => :only_at(:kiosk)
    :buy if @company() is none => :away(:pell)
    :buy if @has_bun => :has_bun
    :feed if @place != :pond => :only_at(:pond)
    :eat | :feed if not @has_bun => :no_bun
    :take if @errand_here() is none => :no_errand_here
    :take if @carrying is not none => :has_errand
    :give if @carrying is none => :nothing_to_deliver
    :give if @time.minute >= noon => :past_noon
    :give if @carrying is some(errand) and errand.receiver.haunt != @place =>
      :meant_for(errand.receiver)
    :work if @place != :office => :only_at(:office)
    :work if @time.day == last_day => :office_gone
    :work if @time.minute >= office_closes => :office_closed
    :sleep if @place != :home => :only_at(:home)
    :sleep if @time.minute < office_closes and @time.day < last_day => :not_tired
    else => none
  }
}

// An impossible command changes nothing.
pub fn World.after(self, command: Command, pace: Pace = :by_hand) -> World {
  if @obstacle(command) is not none { return self }

  var next = copy self
  saved = if pace == :by_habit { minutes(command) / 2 } else { 0 }
  next.time.minute += minutes(command) - saved
  next.minutes_saved += saved
  match command {
    :go(way) => next.place = neighbor(@place, way) else panic("there's a path")
    :look | :sit | :talk => {}
    :buy => next.has_bun = true
    :eat | :feed => next.has_bun = false
    :take => next.carrying = @errand_here()
    :give => {
      errand = @carrying else panic("there's something to deliver")
      next.deliveries.push(Delivery { errand, day: @time.day })
      next.carrying = none
    }
    :work => {
      if @minutes_late() <= 0 { next.punctual_days += 1 }
      next.time = evening(@time.day)
    }
    :sleep => {
      next.time = morning(@time.day + 1)
      next.carrying = none
    }
  }

  next
}

// A habit's step belongs to the place where it was learned.
pub fn World.obstacle_to(self, step: Step) -> Obstacle? {
  if @place == step.from { @obstacle(step.command) } else { :begins_at(step.from) }
}

// Takes the steps by habit, as far as the first that's impossible.
pub fn World.follow(edit self, steps: [Step]) -> Stop? {
  claim (old self).is_followed(steps, result, self)
  claim @has_deliveries_of(old self)

  for at, step in steps {
    // The world is what the steps so far have made of it.
    invariant self == (old self).after_all(steps[..at])

    if @obstacle_to(step) is some(obstacle) { return Stop { at, obstacle } }
    self = @after(step.command, :by_habit)
  }

  none
}
