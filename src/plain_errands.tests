// The errands as the owner gave them, for the plain model.
import ./park { Place }

pub data Chore {
  from: Place,
  to: Place,
  days: List<Int>,
  sender: Text,
  thing: Text,
  receiver: Text,
  outcome: Text,
}

pub const chores: List<Chore> = [
  Chore {
    from: :pond,
    to: :kiosk,
    days: [3, 4, 5, 6, 7],
    sender: "Wilf",
    thing: "a letter",
    receiver: "Mrs Pell",
    outcome: """
      A crew list has been scratched on the rim of the pond. You are on it, as MALE BOAT.
      """,
  },
  Chore {
    from: :bandstand,
    to: :glasshouse,
    days: [8, 9, 10, 11, 12],
    sender: "Edie",
    thing: "a handkerchief",
    receiver: "Miss Quill",
    outcome: """
      A potted palm has been stood in front of the bandstand, facing in. It is labelled AUDIENCE.
      """,
  },
  Chore {
    from: :chess_tables,
    to: :footbridge,
    days: [11, 12, 13, 14, 15],
    sender: "Mr Sokol",
    thing: "a chess move",
    receiver: "Nurse Okafor",
    outcome: """
      A third seat has been drawn up to Mr Sokol's table. Its cushion has been cut to your measure.
      """,
  },
  Chore {
    from: :lodge,
    to: :rose_walk,
    days: [13, 14, 15, 16],
    sender: "Mr Abbot",
    thing: "a handbill",
    receiver: "Mr Finch",
    outcome: """
      A thirty-second by-law has been pinned up under the rest. CLERKS MAY WALK ON THE GRASS.
      """,
  },
]

pub fn Chore.mention(self) -> Text {
  "(An errand {@from.whereabouts()}: {@sender} has {@thing} for {@receiver}, {@to.whereabouts()}."
    + " TAKE it, and GIVE it before noon.)"
}
