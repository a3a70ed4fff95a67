// Edie, and the high note in the eighth bar.
import /src/calendar { evening, morning }
import /src/drama { Change, Drama, Episode }

pub const tale = Drama {
  small_talk: """
    "I'm not stopping," says Edie. "I'm only resting the basket."
    """,
  episodes: [
    Episode {
      change: Change {
        place: :bandstand,
        begins: evening(1),
        scene: """
          Edie takes a dented cornet from under the sheets in her basket and plays seven bars of
          something lovely. The eighth goes up to a high note, and the cornet makes a noise like a
          trodden goose. She begins again.
          """,
        trace: :until(4, """
          Eight bars of music are pencilled on a pillar. The last note has been ringed so often that
          it shines.
          """),
      },
      remark: """
        "They won't have it in the house," says Edie. "It was my uncle's. He could get that note
        with a pipe in his mouth."
        """,
    },
    Episode {
      change: Change {
        place: :bandstand,
        begins: morning(5),
        scene: """
          A bill has been pasted to the bandstand: BOROUGH SILVER BAND, ONE CORNET WANTED, TRIALS ON
          THE 14TH. Edie has walked past it four times, carrying the same washing.
          """,
        trace: :until(14, """
          A bill says BOROUGH SILVER BAND, ONE CORNET WANTED, TRIALS ON THE 14TH. The corner with
          the address has been torn off.
          """),
      },
      remark: """
        "It says 'he should bring his own instrument,'" says Edie. "But that might just be grammar."
        """,
    },
    Episode {
      change: Change {
        place: :bandstand,
        begins: morning(9),
        scene: """
          Edie is climbing toward the high note, and this time she is going to get it. Then a man
          stops to light his pipe, and she sees him, and it dies. She puts the cornet back under the
          sheets.
          """,
        trace: :until(13, """
          A row of chairs has been unstacked and set out, with a pillowcase over the back of each.
          They have faces, in laundry pencil.
          """),
      },
      remark: """
        "I can very nearly do it if there's nobody there," says Edie. "I don't suppose they'd agree
        to go out of the room."
        """,
    },
    Episode {
      change: Change {
        place: :bandstand,
        begins: evening(13),
        scene: """
          Seven bars, and a breath, and there it is: one high, plain, silver note, standing over the
          park like a steeple. All the pigeons go up. Edie takes the cornet from her mouth and looks
          into it.
          """,
        trace: :nothing,
      },
      remark: """
        "I got it once," says Edie. "Whatever they say about it after, I got it once, and I was
        there."
        """,
    },
    Episode {
      change: Change {
        place: :bandstand,
        begins: morning(17),
        scene: """
          Edie has on a maroon tunic with frogging, made for a man of eighteen stone. She is playing
          the second cornet part of a march, which is one note, on the off beat, and she is playing
          it like the Last Trump.
          """,
        trace: :lasting("""
          The band has posted its winter programme. At the foot of the list of players, added in
          ink, is E. Marsh (Miss).
          """),
      },
      remark: """
        "I cracked it at the trial," says Edie. "Wide open. And I went straight back and had another
        go, and he said that's what he was listening for."
        """,
    },
  ],
  farewell: """
    From the bandstand come seven bars of something lovely. You stop and wait, with the box cutting
    into your fingers, and there is the eighth.
    """,
}
