// Mr Finch, who steals a rose every day.
import /src/calendar { evening, morning }
import /src/drama { Change, Drama, Episode }

pub const tale = Drama {
  small_talk: """
    "That blackbird," says Mr Finch, "is very slightly flat."
    """,
  episodes: [
    Episode {
      change: Change {
        place: :rose_walk,
        begins: morning(3),
        scene: """
          Mr Finch, who looks as if he has never so much as run for a bus, glances over his
          shoulder, takes out a pair of wire cutters, and steals a rose.
          """,
        trace: :until(8, """
          Here and there a rose has been taken, with a very clean cut. There is about one stump for
          every day since June.
          """),
      },
      remark: """
        "I don't know what you think you saw," says Mr Finch. His hat is dripping petals.
        """,
    },
    Episode {
      change: Change {
        place: :rose_walk,
        begins: evening(7),
        scene: """
          Mr Finch lays a stolen rose on the left-hand end of the bench, and sits down on the right.
          He tells it about his day. He leaves gaps.
          """,
        trace: :lasting("""
          A small brass plate on the bench has been polished almost smooth. ADA FINCH, WHO LIKED
          THIS END.
          """),
      },
      remark: """
        "She always took one," says Mr Finch. "I used to be mortified. I find someone has to."
        """,
    },
    Episode {
      change: Change {
        place: :rose_walk,
        begins: morning(9),
        scene: """
          The gale has not left one rose. Mr Finch has been down the pergola and back with his
          cutters open. He stands before the bench like a man who has come without his ticket, and
          does not sit.
          """,
        trace: :until(13, """
          The pergola has been stripped bare by the gale. Someone has been through the fallen
          petals, and laid the best few on the bench.
          """),
      },
      remark: """
        "I knew they'd stop, of course," says Mr Finch. "I had thought I should have until
        November."
        """,
    },
    Episode {
      change: Change {
        place: :rose_walk,
        begins: morning(12),
        scene: """
          Mr Finch is trying to fold a rose out of a page of Schubert. Around his feet lie a number
          of things like small cabbages.
          """,
        trace: :until(18, """
          There are wads of sheet music under the bench. One, on the left-hand end of the seat,
          could be taken for a rose by someone who wished to.
          """),
      },
      remark: """
        "It isn't the same," says Mr Finch. "So I have been taking the music from customers' piano
        stools. That helps."
        """,
    },
    Episode {
      change: Change {
        place: :rose_walk,
        begins: morning(19),
        scene: """
          A Christmas rose has been planted in the night, within reach of the bench. Mr Finch is
          reading the label, which is in the keeper's square hand. FLOWERS ALL WINTER. I DO NOT
          COUNT THESE.
          """,
        trace: :lasting("""
          A Christmas rose has been planted by the bench. The label, in the keeper's hand, says I DO
          NOT COUNT THESE.
          """),
      },
      remark: """
        "He knew," says Mr Finch. "All this time. He must have known about Ada, too. She would be so
        annoyed."
        """,
    },
  ],
  farewell: """
    Mr Finch looks over his shoulder, and puts something in your buttonhole. It is stolen.
    """,
}
