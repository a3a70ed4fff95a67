// The people who are in the park every day, or nearly.
import ./park { Place }

// They say their goodbyes in this order.
pub table Regular | title: Str     | role: Str         | haunt: Place {
  abbot           | "Mr Abbot"     | "the park keeper" | :lodge
  wilf            | "Wilf"         | "a small boy"     | :pond
  okafor          | "Nurse Okafor" | "the night nurse" | :footbridge
  pell            | "Mrs Pell"     | "the tea lady"    | :kiosk
  quill           | "Miss Quill"   | "the gardener"    | :glasshouse
  edie            | "Edie"         | "a laundry girl"  | :bandstand
  sokol           | "Mr Sokol"     | "an old tailor"   | :chess_tables
  finch           | "Mr Finch"     | "a piano tuner"   | :rose_walk
}

// The days on which their dramas take them elsewhere.
pub table is_away(regular: Regular, day: Int) -> Bool {
  :wilf  | 9..=10  => true
  :pell  | 13..=15 => true
  :edie  | 14      => true
  :sokol | 16      => true
  _      | _       => false
}

pub fn at(place: Place) -> Regular? { Regular.all.first_where(regular => regular.haunt == place) }

// Takes the last word of a title or a role, such as "abbot" or "keeper".
pub fn called(word: Str) -> Regular? {
  Regular.all.first_where(regular => word == regular.name or regular.role.words().last() == word)
}

test "nobody shares a haunt or a name" {
  regular = each(Regular.all)
  expect at(regular.haunt) == regular and called(regular.name) == regular
}

expect called("keeper") == :abbot and called("ducks") is none
