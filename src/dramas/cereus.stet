// Miss Quill, and a plant that flowers for one night.
import /src/calendar { evening, morning }
import /src/drama { Change, Drama, Episode }

pub const tale = Drama {
  small_talk: """
    "Shut the door," says Miss Quill. "You're letting England in."
    """,
  episodes: [
    Episode {
      change: Change {
        place: :glasshouse,
        begins: morning(1),
        scene: """
          A man from the Parks Committee is tying a red label to a plant like a heap of old harness.
          Miss Quill watches him, holding a trowel in a way that makes him hurry.
          """,
        trace: :until(17, """
          A plant like a heap of old harness has a red label on it. UNPRODUCTIVE. REMOVE BY THE
          18TH.
          """),
      },
      remark: """
        "It's a Queen of the Night," says Miss Quill. "I've watered it for eleven years. It isn't
        unproductive, it's thinking."
        """,
    },
    Episode {
      change: Change {
        place: :glasshouse,
        begins: morning(6),
        scene: """
          Miss Quill is lying on the wet floor with a magnifying glass. On the underside of the
          condemned plant there is a pink knob, no bigger than a collar stud.
          """,
        trace: :until(14, """
          The ugliest plant in the house has a bud. Its length has been pencilled on the wall each
          day, like a child's height.
          """),
      },
      remark: """
        "Don't look at it directly," says Miss Quill. "I'm pretending I haven't noticed."
        """,
    },
    Episode {
      change: Change {
        place: :glasshouse,
        begins: morning(8),
        scene: """
          The gale has put out a pane just over the bud. Miss Quill is at the top of a ladder,
          stopping the hole with her own overcoat. By the colour of her, she has been there since
          about three.
          """,
        trace: :until(12, """
          A pane is gone from the roof. The hole is stuffed with a good tweed overcoat, and somebody
          keeps sneezing.
          """),
      },
      remark: """
        "It is dot a cold," says Miss Quill. "And the bud is perfectly well, thank you for asking."
        """,
    },
    Episode {
      change: Change {
        place: :glasshouse,
        begins: evening(15),
        scene: """
          The ugly plant is opening. You can see it move. The flower is as wide as a plate and
          whiter than anything you have ever been given to write on, and it smells like a letter
          from abroad. Miss Quill has put out twelve chairs. You make two.
          """,
        trace: :until(17, """
          Something like a wet glove hangs from the ugly plant. Twelve chairs have been set out
          facing it, and there is dust on eleven.
          """),
      },
      remark: """
        "One night, and that's the whole of it," says Miss Quill. "People ask if it was worth eleven
        years. But I liked the eleven years."
        """,
    },
    Episode {
      change: Change {
        place: :glasshouse,
        begins: morning(18),
        scene: """
          The man from the Committee has come for the condemned plant, and Miss Quill is helping him
          to load it, all smiles. Behind her, under the bench, are forty small pots.
          """,
        trace: :lasting("""
          The ugly plant is gone. Under the bench are forty small pots, each with an ugly cutting in
          it, labelled GERANIUM.
          """),
      },
      remark: """
        "Geraniums," says Miss Quill. "Slow ones. Come back in eleven years."
        """,
    },
  ],
  farewell: """
    Miss Quill comes out without her coat, and wedges a small pot under your arm. It is labelled
    GERANIUM.
    """,
}
