// The places, and the paths between them.
import ./calendar { last_day }

const first_day_without_roses = 9

pub type Direction = north | south | east | west

// Breaking a habit tells of its places in this order.
pub table Place | title: Str       | preposition: Str = "at" {
  home          | "home"
  lodge         | "the lodge"
  pond          | "the pond"
  footbridge    | "the footbridge" | "on"
  kiosk         | "the kiosk"
  office        | "the office"
  glasshouse    | "the glasshouse" | "in"
  bandstand     | "the bandstand"
  chess_tables  | "the chess tables"
  rose_walk     | "the rose walk"  | "in"
}

// As in "you are on the footbridge".
pub fn Place.whereabouts(self) -> Text { "{@preposition} {@title}" }

// As in "you come to the pond".
pub fn Place.destination(self) -> Text {
  if self == :home { "home" } else { "to {@title}" }
}

pub table neighbor(place: Place, direction: Direction) -> Place? {
  :home         | :north => :lodge
  :lodge        | :south => :home
  :lodge        | :east  => :pond
  :pond         | :north => :glasshouse
  :pond         | :south => :bandstand
  :pond         | :east  => :footbridge
  :pond         | :west  => :lodge
  :footbridge   | :east  => :kiosk
  :footbridge   | :west  => :pond
  :kiosk        | :north => :office
  :kiosk        | :south => :rose_walk
  :kiosk        | :west  => :footbridge
  :office       | :south => :kiosk
  :glasshouse   | :south => :pond
  :bandstand    | :north => :pond
  :bandstand    | :east  => :chess_tables
  :chess_tables | :east  => :rose_walk
  :chess_tables | :west  => :bandstand
  :rose_walk    | :north => :kiosk
  :rose_walk    | :west  => :chess_tables
  _             | _      => none
}

pub const plan = """
            glasshouse                     office
                |                            |
  lodge ------ pond ----- footbridge ----- kiosk
    |           |                            |
  home      bandstand -- chess tables -- rose walk
  """

pub fn Place.description(self, day: Int) -> Str {
  match self {
    :home =>
      "Your room: a bed, a chair, a hook for your hat. The window gives on the park railings."
    :lodge => "A brick cottage just inside the gates, beside a board of thirty-one by-laws."
    :pond => "Brown water with the sky in it, an island of willows, and ducks who expect little."
    :footbridge => "Eleven planks and an iron handrail, over the stream that leaves the pond."
    :kiosk => "A green hut with a hatch, smelling of tea urn and currant buns."
    :office if day == last_day => """
      Harker & Lyle, Marine Assurance, have gone. The door is locked, and there is a pale square
      where the brass plate was.
      """
    :office => "Harker & Lyle, Marine Assurance. Your stool is the third from the stove."
    :glasshouse =>
      "Warm, wet air, and palms that stoop to fit the roof. Something is always dripping."
    :bandstand => "Eight iron pillars under a roof like a jelly mould. The season is over."
    :chess_tables => "Three stone tables under a plane tree, their squares worn pale by sleeves."
    :rose_walk => "A long brick pergola, out of the wind, with a bench halfway along it."
  }
}

// What someone who sits here would hear or see.
pub fn Place.stillness(self, day: Int) -> Str {
  match self {
    :home => "The lodger upstairs crosses his floor, and crosses it back."
    :lodge => "By-law 9, you learn, forbids the beating of carpets."
    :pond => "A duck draws a long V across the water, and the water forgets it."
    :footbridge => "A leaf goes in under one side, and you wait until it comes out at the other."
    :kiosk => "Sparrows go over the ground under the hatch like auditors."
    :office if day == last_day => "The step is cold, and nobody writes down how long you stay."
    :office => "The clock is louder when you aren't writing."
    :glasshouse => "A drop gathers on a leaf, takes its time, and goes down your collar."
    :bandstand => "The roof hands your cough back to you, improved."
    :chess_tables => "A leaf lands on the king's fourth square. It is a sound opening."
    :rose_walk if day >= first_day_without_roses =>
      "A bare stem taps on the brickwork like a man who has been kept waiting."
    :rose_walk => "One late bee is going through the flowers like a man through his pockets."
  }
}

test "every path can be walked both ways" {
  place = each(Place.all)
  if neighbor(place, each(Direction.all)) is some(next) {
    expect Direction.all.count(back => neighbor(next, back) == place) == 1
  }
}
