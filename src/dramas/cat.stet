// Mr Abbot, and a cat that is not his.
import /src/calendar { evening, morning }
import /src/drama { Change, Drama, Episode }

pub const tale = Drama {
  small_talk: """
    "Keep to the path," says Mr Abbot, though you are on it. It is his way of saying good day.
    """,
  episodes: [
    Episode {
      change: Change {
        place: :lodge,
        begins: morning(2),
        scene: """
          Mr Abbot is reading By-law 14 aloud to a thin grey cat. No stray animal shall be suffered
          to remain. The cat hears him out, and remains.
          """,
        trace: :until(7, """
          By-law 14, against stray animals, has been underlined in chalk. Just below it is one small
          muddy paw print.
          """),
      },
      remark: """
        "It is not my cat," says Mr Abbot. "It has been served notice."
        """,
    },
    Episode {
      change: Change {
        place: :lodge,
        begins: evening(5),
        scene: """
          Mr Abbot looks up the path and down it, and lowers a saucer of milk behind the water butt.
          Then he sees you, and inspects the water butt.
          """,
        trace: :until(11, """
          There is a saucer behind the water butt, licked clean. It has a gold rim. It is from
          somebody's best set.
          """),
      },
      remark: """
        "Bait," says Mr Abbot. "One has to gain its confidence. It may take months."
        """,
    },
    Episode {
      change: Change {
        place: :lodge,
        begins: morning(8),
        scene: """
          Mr Abbot is counting fallen slates with his greatcoat buttoned to the neck. About the
          third button down, something sneezes.
          """,
        trace: :lasting("""
          A hole the size of a cat has been sawn in the foot of the lodge door, and its edges
          carefully sanded.
          """),
      },
      remark: """
        "It was taken into custody during the gale," says Mr Abbot. "It is helping me with my
        inquiries."
        """,
    },
    Episode {
      change: Change {
        place: :lodge,
        begins: evening(12),
        scene: """
          Mr Abbot is going along the shrubbery on his knees, tapping a saucer with a spoon. He has
          never given it a name, so he is calling, "Madam? Madam?"
          """,
        trace: :until(16, """
          A card is pinned over the by-laws. MISSING, GREY CAT, NOT MINE. Underneath, in a less
          steady hand: REWARD.
          """),
      },
      remark: """
        "It has complied with the notice," says Mr Abbot. "That is all. I ought to be pleased."
        """,
    },
    Episode {
      change: Change {
        place: :lodge,
        begins: morning(17),
        scene: """
          The grey cat has turned up in the lost property cupboard, in a bowler hat, with four
          kittens. Mr Abbot has carried the hat out into the light and is holding it like the crown
          of England.
          """,
        trace: :lasting("""
          By-law 14 has been painted out, very neatly. In the lodge window is a bowler hat with four
          kittens in it.
          """),
      },
      remark: """
        "If they are not claimed in three months," says Mr Abbot, "they go to the finder. I don't
        make the rules."
        """,
    },
  ],
  farewell: """
    Mr Abbot opens both halves of the gate for you, which is for mayors. He mentions that one of the
    kittens is unclaimed, and has your expression.
    """,
}
