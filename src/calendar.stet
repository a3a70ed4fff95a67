// The story's days and hours.

pub const last_day = 20

// These are minutes after midnight.
pub const waking = 8 * 60 + 25
pub const office_opens = 9 * 60
pub const noon = 12 * 60
pub const office_closes = 17 * 60
pub const dusk = 19 * 60

pub data Time { day: Int, minute: Int }

pub Time is Ordered

pub fn morning(day: Int) -> Time { Time { day, minute: waking } }

pub fn evening(day: Int) -> Time { Time { day, minute: office_closes } }

pub fn Time.on_the_clock(self) -> Text {
  hour = @minute / 60
  "{(hour + 11) % 12 + 1}:{(@minute % 60).zero_pad(2)} {if hour < 12 { "am" } else { "pm" }}"
}

pub fn Time.part_of_day(self) -> Str {
  if @minute < noon { "morning" } else if @minute < office_closes { "afternoon" } else { "evening" }
}

const mornings: [Str; last_day] = [
  "It is the first cool morning of October.",
  "A morning much like yesterday's.",
  "Thin sun. The milk cart is late.",
  "Mist, with the tops of the trees standing out of it.",
  "A mild, grey morning with nothing to say for itself.",
  "Bright, and too warm for the time of year.",
  "The air is yellow and very still. The glass is falling.",
  "A gale blew all night. There are slates in the road.",
  "A rinsed, apologetic sort of morning.",
  "Drizzle. Somewhere, someone is sawing.",
  "A high blue sky, and a smell of bonfires.",
  "Overcast. You find last winter's gloves.",
  "Rain before dawn, and now only the gutters.",
  "A quiet morning. The leaves come down without being blown.",
  "Fog. The street lamps have been left on.",
  "Clear, and cold enough to see your breath.",
  "The first frost.",
  "A white sky, with geese going over.",
  "Low sun, long shadows. One more day at Harker & Lyle.",
  "You wake at the usual time, with no office to go to. The day is yours, until you SLEEP.",
]

pub fn weather(day: Int) -> Str { mornings[day - 1] }

expect morning(1).on_the_clock() == "8:25 am"
expect Time { day: 1, minute: 12 * 60 + 5 }.on_the_clock() == "12:05 pm"
expect morning(1) < evening(1) and evening(1) < morning(2)
