// Mr Sokol's last game with Mr Dunn.
import /src/calendar { evening, morning }
import /src/drama { Change, Drama, Episode }

pub const tale = Drama {
  small_talk: """
    "You play?" says Mr Sokol. "No. You have a restful face."
    """,
  episodes: [
    Episode {
      change: Change {
        place: :chess_tables,
        begins: morning(2),
        scene: """
          Mr Sokol and a stout man called Dunn are beginning a game, and insulting each other in
          low, contented voices. The score is chalked on the plane tree: 2,114 to 2,113.
          """,
        trace: :lasting("""
          A score is chalked on the plane tree, under the letters S and D. Both numbers are over two
          thousand.
          """),
      },
      remark: """
        "Dunn? He is no friend of mine," says Mr Sokol. "Nineteen years, every day, and I don't know
        his first name. I am one game ahead."
        """,
    },
    Episode {
      change: Change {
        place: :chess_tables,
        begins: morning(6),
        scene: """
          Mr Sokol has set out the pieces as they stood yesterday, and put a folded newspaper on the
          other seat to keep it dry. Each time the gate creaks, he takes care not to look round.
          """,
        trace: :until(9, """
          A folded newspaper is keeping the seat across from Mr Sokol dry. It is dated the sixth.
          """),
      },
      remark: """
        "He is afraid of my bishop," says Mr Sokol. "That is all it is. He had a little cough, and
        he is afraid of my bishop."
        """,
    },
    Episode {
      change: Change {
        place: :chess_tables,
        begins: evening(9),
        scene: """
          Nurse Okafor, going the long way round, stops at the table and reads from the back of her
          hand. "Bed nine says knight takes pawn, and you're an old fraud." Mr Sokol has to take off
          his glasses and wipe them.
          """,
        trace: :until(15, """
          Slips of hospital paper are stacked under a captured rook, with one move on each. The
          writing gets larger and fainter toward the top.
          """),
      },
      remark: """
        "One move a day, by nurse," says Mr Sokol. "I could win in four. I am finding it takes great
        skill not to."
        """,
    },
    Episode {
      change: Change {
        place: :chess_tables,
        begins: morning(16),
        scene: """
          Nobody is at the tables. Beyond the railings a hearse goes by at a walk, and behind it,
          alone, in a beautifully cut black coat, goes Mr Sokol.
          """,
        trace: :lasting("""
          Mr Sokol has a black band on his sleeve. The stitches are too small to see.
          """),
      },
      remark: """
        "Arthur," says Mr Sokol. "It was on the lid."
        """,
    },
    Episode {
      change: Change {
        place: :chess_tables,
        begins: evening(18),
        scene: """
          The hospital has sent on an envelope, marked SEALED MOVE. Mr Sokol opens it, moves the
          black queen, and stares. It is mate. It has been coming for a week. He laughs until he has
          to be thumped on the back, and then he gets up and finds the chalk.
          """,
        trace: :lasting("""
          The white king lies on its side, and nobody is allowed to pick it up. The score on the
          tree has been made level, and underlined twice.
          """),
      },
      remark: """
        "I thought I was letting him live," says Mr Sokol, "and all the time he was robbing me. Oh,
        the pig. Oh, the lovely pig."
        """,
    },
  ],
  farewell: """
    Mr Sokol asks your first name, and writes it on his cuff. "I am asking everybody now," he says.
    """,
}
