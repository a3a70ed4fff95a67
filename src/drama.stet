// A drama is what happens to one regular. It runs by the calendar, whether or not it's watched.
import ./calendar { Time }
import ./park { Place }

// What a change leaves behind it on later days.
pub type Trace = nothing | until(last_day: Int, Text) | lasting(Text)

pub data Change {
  place: Place,
  begins: Time,
  scene: Text,  // This can be seen for the rest of that day.
  trace: Trace,
}

// A change in a drama, and what its regular says from then until the next one.
pub data Episode { change: Change, remark: Text? }

pub data Drama { small_talk: Text, episodes: List<Episode>, farewell: Text }

// What there is to see of this change, if anything.
pub fn Change.sight(self, now: Time) -> Str? {
  claim if now < @begins { result is none }
  claim if now >= @begins and now.day == @begins.day { result == @scene }
  claim if now.day > @begins.day {
    match @trace {
      :nothing => result is none
      :until(last_day, text) => if now.day <= last_day { result == text } else { result is none }
      :lasting(text) => result == text
    }
  }

  if now < @begins { return none }
  if now.day == @begins.day { return @scene }

  match @trace {
    :until(last_day, text) if now.day <= last_day => text
    :lasting(text) => text
    :nothing | :until(_, _) => none
  }
}

pub fn Change.shows(self, places: [Place], now: Time) -> Bool {
  places.has(@place) and @sight(now) is not none
}

pub fn Drama.changes(self) -> List<Change> { @episodes.map(episode => episode.change) }

// The most recent episode that has begun.
pub fn Drama.latest(self, now: Time) -> read Episode? {
  @episodes.last_where(episode => episode.change.begins <= now)
}

pub fn Drama.remark(self, now: Time) -> Str {
  // Nobody speaks of a change before it has happened.
  claim result == @small_talk
    or any episode in @episodes { episode.change.begins <= now and episode.remark == result }

  // A change is spoken of from when it begins until a later one does.
  claim every at, episode in @episodes {
    is_last_so_far = every later in @episodes[at + 1..] { now < later.change.begins }
    if episode.change.begins <= now and is_last_so_far {
      result == (episode.remark else @small_talk)
    }
  }

  @latest(now)?.remark else @small_talk
}
