// Mrs Pell, and a letter from her daughter.
import /src/calendar { evening, morning }
import /src/drama { Change, Drama, Episode }

pub const tale = Drama {
  small_talk: """
    "Buns are fresh," says Mrs Pell. "Tea was."
    """,
  episodes: [
    Episode {
      change: Change {
        place: :kiosk,
        begins: evening(2),
        scene: """
          The postman has brought a blue envelope to the hatch. Mrs Pell looks at the handwriting
          for as long as it takes a cup to overflow, and then props it behind the urn, unopened.
          """,
        trace: :until(6, """
          A blue envelope is propped behind the urn, unopened. It has been dusted.
          """),
      },
      remark: """
        "I know who it's from," says Mrs Pell. "I taught her to make those capitals. She's had six
        years to write, and I'll have six to read it."
        """,
    },
    Episode {
      change: Change {
        place: :kiosk,
        begins: morning(7),
        scene: """
          The steam from the urn has opened a blue envelope all by itself. Mrs Pell is reading what
          was in it, sitting on a crate of lemonade, while a queue forms and has the sense to keep
          quiet.
          """,
        trace: :until(12, """
          There is knitting on the shelf among the cups. It is white, and very small, and has been
          unpicked more than once.
          """),
      },
      remark: """
        "My daughter," says Mrs Pell. "It's due on the thirteenth. She doesn't ask me to come. She
        just says which station."
        """,
    },
    Episode {
      change: Change {
        place: :kiosk,
        begins: evening(10),
        scene: """
          Mrs Pell has a railway guide open on the counter, and is going down a column with a butter
          knife. She has given the last three customers the wrong change, all in their favour.
          """,
        trace: :until(12, """
          A railway guide lies on the counter, transparent with butter at the page for the north.
          """),
      },
      remark: """
        "I'm not going," says Mrs Pell. "I said things. I'm only seeing what train it is that I'm
        not going on."
        """,
    },
    Episode {
      change: Change {
        place: :kiosk,
        begins: morning(13),
        scene: """
          The hatch is shut. Nobody has ever seen the outside of it, and several people have stopped
          to look. A paper bag is tacked to it, and on the bag is written GONE TO SAY SORRY.
          """,
        trace: :until(15, """
          The hatch is shut. On a paper bag tacked to it, the rain has left only the word SORRY.
          """),
      },
      remark: none,  // She is away until the next change, so she can't be asked.
    },
    Episode {
      change: Change {
        place: :kiosk,
        begins: morning(16),
        scene: """
          The hatch is up after three days shut, and nobody is getting any tea until they have
          looked at a photograph. It shows a shawl, with something furious in it.
          """,
        trace: :lasting("""
          A photograph of a baby is pinned above the urn. A new notice says CLOSED FIRST SUNDAYS,
          FAMILY.
          """),
      },
      remark: """
        "I had it all ready, what I'd say," says Mrs Pell. "And she opened the door and said, Oh
        good, hold this."
        """,
    },
  ],
  farewell: """
    Mrs Pell puts a bun on top of your box, where you can't refuse it. "Write to people," she says.
    "Don't leave it."
    """,
}
