// A drama is what happens to one regular. It runs by the calendar, whether or not it's watched.
import ./calendar { Time }
import ./park { Place }

// What a change leaves behind it on later days.
pub type Trace = nothing | until(last_day: Int, Text) | lasting(Text)

pub data Change {
  place: Place,
  begins: Time,
  scene: Text,  // This can be seen for the rest of that day.
  trace: Trace,
  remark: Text,  // The regular says this, until the next change.
}

pub data Drama { small_talk: Text, changes: List<Change>, farewell: Text }

// What there is to see of this change, if anything.
pub fn Change.sight(self, now: Time) -> Str? {
  claim if now < @begins { result is none }
  claim if now >= @begins and now.day == @begins.day { result == @scene }
  claim if now.day > @begins.day {
    match @trace {
      :nothing => result is none
      :until(last_day, text) => if now.day <= last_day { result == text } else { result is none }
      :lasting(text) => result == text
    }
  }

  if now < @begins { return none }
  if now.day == @begins.day { return @scene }

  match @trace {
    :until(last_day, text) if now.day <= last_day => text
    :lasting(text) => text
    :nothing | :until(_, _) => none
  }
}

pub fn Change.shows(self, places: [Place], now: Time) -> Bool {
  places.has(@place) and @sight(now) is not none
}

// The most recent change that has begun.
pub fn Drama.latest(self, now: Time) -> read Change? {
  @changes.last_where(change => change.begins <= now)
}

pub fn Drama.remark(self, now: Time) -> Str {
  // Nobody speaks of a change before it has happened.
  claim result == @small_talk
    or any change in @changes { change.begins <= now and result == change.remark }

  // A change is spoken of from when it begins until a later one does.
  claim every at, change in @changes {
    if change.begins <= now and (every later in @changes[at + 1..] { now < later.begins }) {
      result == change.remark
    }
  }

  @latest(now)?.remark else @small_talk
}
