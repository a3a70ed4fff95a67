// Wilf, who sails his father's voyage around the pond.
import /src/calendar { evening, morning }
import /src/drama { Change, Drama, Episode }

pub const tale = Drama {
  small_talk: """
    Wilf looks at you as a busy man looks at a passenger.
    """,
  episodes: [
    Episode {
      change: Change {
        place: :pond,
        begins: morning(1),
        scene: """
          Wilf is towing a toy schooner along the edge of the pond, an inch at a time. The stone rim
          is chalked with the names of ports.
          """,
        trace: :until(7, """
          The rim of the pond is chalked with the names of ports, all the way round and back to
          LIVERPOOL. Most are misspelled.
          """),
      },
      remark: """
        "She's my dad's ship," says Wilf. "When a letter comes, I move her on to where it's from."
        """,
    },
    Episode {
      change: Change {
        place: :pond,
        begins: evening(4),
        scene: """
          Wilf has tied his schooner up at the chalk mark for VALPARISO, and sits beside her with
          his chin on his knees. Other boys want him for football. He says he is on watch.
          """,
        trace: :until(7, """
          A toy schooner is tied to a stick at the water's edge. She has been there long enough to
          grow a green line.
          """),
      },
      remark: """
        "The post's slow from there," says Wilf. "It's the Horn. It doesn't mean anything. You'd
        know at your work if it meant anything, wouldn't you?"
        """,
    },
    Episode {
      change: Change {
        place: :pond,
        begins: morning(8),
        scene: """
          The gale has taken the schooner. Wilf is in the pond to his thighs, feeling along the
          bottom with his feet, and not crying so hard that it shakes him.
          """,
        trace: :until(10, """
          A string runs from a stick at the water's edge, with no boat on the end of it. Small boots
          have gone round and round the pond in the mud.
          """),
      },
      remark: """
        "I left her out," says Wilf. "I knew it was coming on to blow, and I went in for my tea."
        """,
    },
    Episode {
      change: Change {
        place: :pond,
        begins: morning(11),
        scene: """
          The men who cleared the bridge found a toy schooner under the alder. Wilf has her across
          his knees. She has lost her mast and every stitch of sail, but he tries her in the water,
          and she floats.
          """,
        trace: :until(18, """
          The toy schooner is on the pond again, scraped all down one side, with a knitting needle
          for a mast.
          """),
      },
      remark: """
        "Dismasted," says Wilf. "That'd make you late, wouldn't it? That'd make you ever so late,
        and you'd be all right the whole time."
        """,
    },
    Episode {
      change: Change {
        place: :pond,
        begins: evening(19),
        scene: """
          A sunburnt man with a kitbag has been standing on the far side of the pond for some time,
          getting his face ready. Then Wilf looks up. He does not go round by the path.
          """,
        trace: :lasting("""
          Two lines of footprints lead out of the pond, one large and one small. The schooner has
          been rigged again, by someone who knows the knots.
          """),
      },
      remark: """
        "He was dismasted," says Wilf. "I told you. I told him I knew, and he said how, and I said I
        just kept up with things."
        """,
    },
  ],
  farewell: """
    Wilf asks where you are bound, and chalks it on the rim of the pond, with one R too many.
    """,
}
