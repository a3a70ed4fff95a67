// Nurse Okafor, and the stranger who finishes her crossword.
import /src/calendar { evening, morning }
import /src/drama { Change, Drama, Episode }

pub const tale = Drama {
  small_talk: """
    "I stop here going on and coming off," says Nurse Okafor. "It's the only place nobody is ringing
    a bell."
    """,
  episodes: [
    Episode {
      change: Change {
        place: :footbridge,
        begins: morning(3),
        scene: """
          Nurse Okafor leaves her newspaper tucked behind the handrail when she has done with it.
          She has just pulled out yesterday's, and is frowning at it. Somebody has finished her
          crossword, in green ink.
          """,
        trace: :until(7, """
          A newspaper is tucked behind the handrail. Half the crossword is in pencil, and the other
          half in green ink.
          """),
      },
      remark: """
        "The cheek of it," says Nurse Okafor. "And he's right about nine down, which is worse."
        """,
    },
    Episode {
      change: Change {
        place: :footbridge,
        begins: evening(6),
        scene: """
          Nurse Okafor has done the whole crossword. She considers it. Then she rubs out three
          answers, blows away the crumbs, and tucks it behind the rail.
          """,
        trace: :until(7, """
          A torn-off margin is caught between two planks. In pencil: You can't spell isthmus. In
          green: I was nervous.
          """),
      },
      remark: """
        "I don't want to know who it is," says Nurse Okafor. "They'd only turn out to have a leg
        they wanted me to look at."
        """,
    },
    Episode {
      change: Change {
        place: :footbridge,
        begins: morning(11),
        scene: """
          The bridge is open again, with a fine new handrail that has no gap behind it. Nurse Okafor
          has been along it twice with a folded newspaper. She puts the newspaper back in her bag.
          """,
        trace: :lasting("""
          Four of the planks are new, and so is the handrail. The old one had a gap behind it, where
          people left things.
          """),
      },
      remark: """
        "There was one in the rail when the tree came down," says Nurse Okafor. "I'd asked him
        something. Well. It was only a crossword."
        """,
    },
    Episode {
      change: Change {
        place: :footbridge,
        begins: morning(14),
        scene: """
          Somebody has tied a cocoa tin to the handrail, with the pink tape that is used for legal
          papers. Nurse Okafor has the lid off and is reading, with her hand over her mouth.
          """,
        trace: :lasting("""
          A cocoa tin is tied to the handrail with pink legal tape. It is just the size for a folded
          crossword.
          """),
      },
      remark: """
        "Six letters," says Nurse Okafor. "'Evening meal, Thursday, if you are free.' It isn't even
        a good clue."
        """,
    },
    Episode {
      change: Change {
        place: :footbridge,
        begins: evening(18),
        scene: """
          A man in a stiff collar has stopped a yard from Nurse Okafor, and is holding out a green
          fountain pen by way of identification. It is Mr Lyle. The quarter strikes, and he does not
          look at his watch.
          """,
        trace: :until(19, """
          A crossword has been left on the bridge with only one answer in it, SUPPER, the letters by
          turns in pencil and green.
          """),
      },
      remark: """
        "He says he has a clerk who goes by here every day like a tram," says Nurse Okafor. "I said
        I couldn't think who."
        """,
    },
  ],
  farewell: """
    "Seven letters," Nurse Okafor calls from the bridge. "Begins with G, and I don't like saying
    it."
    """,
}
