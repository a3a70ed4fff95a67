// The errands as the owner gave them, for the plain model.
import ./park { Place }

pub data Chore {
  from: Place,
  to: Place,
  days: List<Int>,
  sender: Text,
  thing: Text,
  receiver: Text,
}

pub const chores: List<Chore> = [
  Chore {
    from: :pond,
    to: :kiosk,
    days: [3, 4, 5, 6, 7],
    sender: "Wilf",
    thing: "a letter",
    receiver: "Mrs Pell",
  },
  Chore {
    from: :bandstand,
    to: :glasshouse,
    days: [8, 9, 10, 11, 12],
    sender: "Edie",
    thing: "a handkerchief",
    receiver: "Miss Quill",
  },
  Chore {
    from: :chess_tables,
    to: :footbridge,
    days: [11, 12, 13, 14, 15],
    sender: "Mr Sokol",
    thing: "a chess move",
    receiver: "Nurse Okafor",
  },
  Chore {
    from: :lodge,
    to: :rose_walk,
    days: [13, 14, 15, 16],
    sender: "Mr Abbot",
    thing: "a handbill",
    receiver: "Mr Finch",
  },
]

pub fn Chore.mention(self) -> Text {
  "(An errand {@from.whereabouts()}: {@sender} has {@thing} for {@receiver}, {@to.whereabouts()}."
    + " TAKE it, and GIVE it before noon.)"
}
