// The errands as the owner gave them, for the plain model.
import ./park { Place }

pub data Chore { from: Place, to: Place, days: List<Int>, thing: Text, receiver: Text }

pub const chores: List<Chore> = [
  Chore { from: :pond, to: :kiosk, days: [3, 4, 5, 6, 7], thing: "a letter", receiver: "Mrs Pell" },
  Chore {
    from: :bandstand,
    to: :glasshouse,
    days: [8, 9, 10, 11, 12],
    thing: "a handkerchief",
    receiver: "Miss Quill",
  },
  Chore {
    from: :chess_tables,
    to: :footbridge,
    days: [11, 12, 13, 14, 15],
    thing: "a chess move",
    receiver: "Nurse Okafor",
  },
  Chore {
    from: :lodge,
    to: :rose_walk,
    days: [13, 14, 15, 16],
    thing: "a handbill",
    receiver: "Mr Finch",
  },
]
