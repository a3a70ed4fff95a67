// Runs errands by typing.
import ./playing {
  after_the_gale, grand_tour, long_way_to_bed, on_day, play, posting, reply, stay_in, to_bed,
  with_a_postal_round, with_both_crossings,
}
import ./session { Session }

test "help lists take and give" {
  var story = Session.new()
  expect story.answer("help").contains(
    "at the kiosk\ntake, give                 run an errand for someone, before noon\nwork, sleep"
  )
}

test "the letter goes from Wilf to Mrs Pell, beside a bun, and makes the clerk late" {
  var story = with_both_crossings()
  expect reply(edit story, "give") == "You can't: you have nothing to deliver."
  expect reply(edit story, "n, take") == "You can't: nobody here has an errand for you."
  expect play(edit story, "e, talk, look, take the letter")
    == `"It's for my dad," says Wilf. "Mrs Pell gives it to the postman. I'm not allowed past the`
      + ` bridge." It is addressed to THE SEA. [Day 3, 8:47 am, at the pond]`
  expect reply(edit story, "take") == "You can't: nobody here has an errand for you."
  expect reply(edit story, "look, pockets") == "You have a latchkey and a letter for Mrs Pell."
  expect reply(edit story, "give") == "You can't: it's for Mrs Pell, at the kiosk."
  expect reply(edit story, "e, e, buy bun, pockets")
    == "You have a latchkey, a bun and a letter for Mrs Pell."
  expect play(edit story, "give it to mrs pell")
    == `Mrs Pell reads the address, and finds a stamp in the sugar tin. "Somebody ought to be`
      + ` writing to somebody," she says. [Day 3, 9:07 am, at the kiosk]`
  expect reply(edit story, "give") == "You can't: you have nothing to deliver."
  expect reply(edit story, "pockets") == "You have a latchkey and a bun."
  expect reply(edit story, "n, work").starts_with("You are 13 minutes late")
}

test "the handkerchief goes from Edie to Miss Quill" {
  var story = on_day(8)
  expect reply(edit story, "n, e, s, take")
    == `Edie digs to the bottom of her basket. "It's the Mayor's," she says, "but I can hear the`
      + ` poor woman sneezing from here."`
  expect reply(edit story, "pockets") == "You have a latchkey and a handkerchief for Miss Quill."
  expect reply(edit story, "n, n, give") == `"I have do use for it," says Miss Quill, and uses it.`
}

test "the handbill and the chess move can be run in one morning, but only one at a time" {
  var story = on_day(13)
  expect reply(edit story, "n, take")
    == `"Mr Finch goes into a great many houses," says Mr Abbot. He has drawn the cat himself,`
      + " with a ruler."
  expect reply(edit story, "e, s, e, take") == "You can't: you already have an errand."
  expect reply(edit story, "give") == "You can't: it's for Mr Finch, in the rose walk."
  expect reply(edit story, "e, give")
    == `Mr Finch studies the drawing. "I shall look inside the pianos," he says. "It is where I`
      + ` would go."`
  expect reply(edit story, "w, take")
    == `Mr Sokol writes it on a scrap of lining, and folds it small. "It is a bad move," he says.`
      + ` "It took me all night."`
  expect reply(edit story, "w, n, e, give")
    == `Nurse Okafor copies it on to the back of her hand. "He stays awake for these," she says.`
}

test "a delivery has to begin before noon, and what's undelivered goes back overnight" {
  var story = with_both_crossings()
  dawdle = "n, e, take, e, e, " + "sit, ".repeat(9) + "talk, look"
  expect play(edit story, "{dawdle}, give").ends_with("she says. [Day 3, 12:03 pm, at the kiosk]")

  _ = play(edit story, "n, work, out, {dawdle}, look")
  expect reply(edit story, "give") == "You can't: it was wanted before noon."
  expect reply(edit story, "n, give") == "You can't: it was wanted before noon."
  expect reply(edit story, "work, pockets") == "You have a latchkey and a letter for Mrs Pell."
  expect reply(edit story, "out, pockets") == "You have a latchkey."
  expect reply(edit story, "n, e, e, e, give") == "You can't: you have nothing to deliver."
}

test "an errand that has been delivered can't be taken again until the next day" {
  var story = with_both_crossings()
  expect reply(edit story, "n, e, take, e, e, give, w, w, take")
    == "You can't: nobody here has an errand for you."
  expect reply(edit story, "e, e, n, work, out, n, e, take").starts_with("\"It's for my dad")
}

test "an errand wears into a habit, which delivers without a word" {
  var story = with_both_crossings()
  expect play(edit story, "{posting}, out, {posting}")
    .contains("done this before: north, east, take, east, east, give, north, work.")
  name = each("take the air", "give")
  expect reply(edit story, "call it {name}") == "\"{name}\" already means something else."
  expect play(edit story, "call it post, out, post")
    == "You go through \"post\", with your eyes on your boots, and find yourself at the office with"
      + " the day's work done. [Day 5, 5:00 pm, at the office]"
}

const letter_is_open = "(An errand at the pond: Wilf has a letter for Mrs Pell, at the kiosk."
  + " TAKE it, and GIVE it before noon.)"

test "an errand is mentioned on arriving and on looking, until it's taken" {
  var story = with_both_crossings()
  expect play(edit story, "n, e").ends_with("{letter_is_open} [Day 3, 8:37 am, at the pond]")
  expect not play(edit story, "talk").contains("An errand")
  expect play(edit story, "look")
    .ends_with("Most are misspelled. {letter_is_open} [Day 3, 8:43 am, at the pond]")
  expect not play(edit story, "notebook").contains("An errand")
  expect not play(edit story, "take, look").contains("An errand")
}

test "a mention goes by the time after the command" {
  var story = on_day(6)
  expect play(edit story, "sit, ".repeat(10) + "n, e, look")
    .ends_with("{letter_is_open} [Day 6, 11:59 am, at the pond]")
  expect play(edit story, "look").ends_with("a green line. [Day 6, 12:01 pm, at the pond]")
  expect reply(edit story, "take") == "You can't: nobody here has an errand for you."
}

test "a habit mentions an errand where it's stopped short, but not where it finishes" {
  var story = with_both_crossings()
  _ = play(edit story, "look, n, e, sit, e, e, n, work, out, look, n, e, look, call it start")
  expect play(edit story, "in")
    == "\"in\" stops at step 1 of 6 (north): it begins at home, and you aren't there."
      + " {letter_is_open} [Day 4, 8:41 am, at the pond]"

  answer = play(edit story, "w, s, start")
  expect answer.contains("at the pond 7 minutes later.") and not answer.contains("An errand")
}

test "breaking a habit mentions the errands on its route, in order, after what it reveals" {
  var story = Session.new()
  round = "n, e, s, e, w, n, w, s"
  _ = play(edit story, "{round}, {round}, call it round")
  stay_in(edit story, 12)
  expect play(edit story, "break round").ends_with(
    "(An errand at the chess tables: Mr Sokol has a chess move for Nurse Okafor, on the footbridge."
      + " TAKE it, and GIVE it before noon.) (An errand at the lodge: Mr Abbot has a handbill for"
      + " Mr Finch, in the rose walk. TAKE it, and GIVE it before noon.) [Day 13, 8:25 am, at home]"
  )
}

const crew_list =
  "A crew list has been scratched on the rim of the pond. You are on it, as MALE BOAT."

test "the outcome comes the morning after the third delivery, by hand or by habit" {
  var story = with_a_postal_round()
  _ = play(edit story, each("post", posting))
  expect not play(edit story, "s, w, w").contains("crew list")
  expect not play(edit story, "look").contains("crew list")
  expect play(edit story, "w, s, sleep, break post")
    .ends_with("AT THE POND {crew_list} {letter_is_open} [Day 6, 8:25 am, at home]")
}

test "an errand that was taken three times but delivered twice earns nothing" {
  var story = with_a_postal_round()
  expect not play(edit story, "n, e, take, e, e, n, work, out, n, e").contains("crew list")
  expect play(edit story, "take, e, e, give, n, work, out, n, e").contains(crew_list)
}

test "an outcome waits, is told last and once, and isn't what a second look repeats" {
  var story = with_a_postal_round()
  for _ in 5..=7 {
    expect not play(edit story, "post").contains("crew list")
    _ = play(edit story, "out")
  }

  expect play(edit story, "post")
    .ends_with("that it shakes him. {crew_list} [Day 8, 8:31 am, at the pond]")
  expect play(edit story, "look").ends_with("that it shakes him. [Day 8, 8:33 am, at the pond]")
  expect reply(edit story, "talk").starts_with("\"I left her out,\" says Wilf.")

  notebook = play(edit story, "notebook")
  expect notebook.contains("that it shakes him. {crew_list} AT THE LODGE")
  expect notebook.count("crew list") == 1
}

test "breaking a habit tells of a place with only an outcome in its usual turn" {
  var story = with_a_postal_round()
  _ = play(edit story, "post, {to_bed}, post, out")
  expect play(edit story, "break in").contains("AT THE POND {crew_list} ON THE FOOTBRIDGE")
}

test "an outcome that's never seen is still there in the account, and one not earned is nowhere" {
  var story = on_day(3)
  is_earned = each(false, true)
  third = if is_earned { posting } else { "n, e, take, e, e, n, work" }
  _ = play(edit story, "{posting}, {to_bed}, {posting}, {to_bed}, {third}, {to_bed}")
  stay_in(edit story, 14)
  expect play(edit story, "sleep").contains(
    "Minutes saved, 0. Errands run, {if is_earned { 3 } else { 2 }}. Things noticed, 6. Still"
      + " there, for anyone who looks, {if is_earned { 14 } else { 13 }}. Gone without trace, 21."
  )
}

test "a clerk who runs every errand and goes everywhere sees every change and every outcome" {
  var story = Session.new(), answer = ""
  for day in 1..=20 {
    if day is 3..=7 { _ = play(edit story, "n, e, take, e, e, give, w, w, w, s") }
    if day is 8..=12 { _ = play(edit story, "n, e, s, take, n, n, give, s, w, s") }
    if day is 11..=15 {
      _ = play(edit story, "n, e, s, e, take, w, n, e, give, w, w, s")
    }

    if day is 13..=16 {
      _ = play(edit story, "n, take, e, s, e, e, give, w, w, n, w, s")
    }

    answer = play(edit story, grand_tour)
  }

  expect answer.contains(
    "Errands run, 19. Things noticed, 44. Still there, for anyone who looks, 0. Gone without"
      + " trace, 0."
  )
}

test "breaking Edie's round shows her outcome, and the two errands that are open on it" {
  var story = after_the_gale()
  hanky = "n, e, s, take, n, n, give, s, s, e, e, n, n, work"
  _ = play(edit story, "{hanky}, {long_way_to_bed}, {hanky}, call it hanky, {long_way_to_bed}")
  expect play(edit story, "hanky, {long_way_to_bed}, break hanky").ends_with(
    "AT THE BANDSTAND A potted palm has been stood in front of the bandstand, facing in. It is"
      + " labelled AUDIENCE. (An errand at the bandstand: Edie has a handkerchief for Miss Quill,"
      + " in the glasshouse. TAKE it, and GIVE it before noon.) (An errand at the chess tables: Mr"
      + " Sokol has a chess move for Nurse Okafor, on the footbridge. TAKE it, and GIVE it before"
      + " noon.) [Day 11, 8:25 am, at home]"
  )
}

test "Mr Sokol's round stops on the day of the funeral, in front of his outcome" {
  var story = after_the_gale()
  stay_in(edit story, 3)
  move = "n, e, s, e, take, w, n, e, give, e, n, work"
  _ = play(edit story, "{move}, out, {move}, call it move, out, " + "move, out, ".repeat(3))
  answer = play(edit story, "move")
  expect answer.contains(
    "\"move\" stops at step 5 of 12 (take): nobody here has an errand for you."
  )
  expect answer.ends_with(
    "goes Mr Sokol. A third seat has been drawn up to Mr Sokol's table. Its cushion has been cut to"
      + " your measure. [Day 16, 8:37 am, at the chess tables]"
  )
}

test "one habit can run two errands, and earn both of their outcomes" {
  var story = on_day(13)
  both = "n, take, e, s, e, e, give, w, take, w, n, e, give, e, n, work"
  _ = play(edit story, "{both}, {to_bed}, {both}, call it both, {to_bed}")
  expect play(edit story, "both").ends_with("work done. [Day 15, 5:00 pm, at the office]")
  expect play(edit story, "{to_bed}, n").contains(
    "CLERKS MAY WALK ON THE GRASS. (An errand at the lodge: Mr Abbot has a handbill for Mr Finch,"
  )
  expect play(edit story, "e, s, e")
    .ends_with("has been cut to your measure. [Day 16, 8:49 am, at the chess tables]")
}

test "with habits for the walking, a clerk can earn every outcome and the best reference" {
  var story = Session.new()
  lines = """
    look, n, e, e, e, n, work, s, w, w, w, s, sleep,
    look, n, e, look, call it start, e, e, n, work, s, w, w, w, s, sleep, call it out,
    start, take, e, e, give, n, work, s, w, w, w, s, n, e, s, e, w, n, e, w, w, s, sleep,
    start, take, e, e, give, n, work, s, w, w, w, s, sit, n, e, s, e, look, call it there, w, n, e,
    talk, call it across, w, w, s, sleep,
    start, take, e, e, give, n, work, out,
    n, e, e, look, e, n, work, call it onward, s, w, w, w, e, s, e, e, n, w, w, w, s, sleep,
    n, e, e, e, n, work, call it in, s, w, w, w, look, e, s, e, e, look, call it round, n, w, w, w,
    s, sleep,
    n, e, s, take, n, n, give, s, s, e, e, n, n, work, {long_way_to_bed},
    n, e, s, take, n, n, give, s, s, e, e, n, n, work, {long_way_to_bed}, call it back,
    n, e, s, take, n, n, give, s, s, e, e, look, n, n, work, call it up, back,
    there, take, across, give, onward, out,
    there, take, across, give, onward, out,
    there, take, across, give, onward, out,
    n, take, round, give, up, out,
    n, take, round, give, up, out,
    n, take, round, give, up, out,
    n, e, e, e, n, work, out,
    in, out,
    in, out,
    sleep
    """
  expect play(edit story, lines.replace("\n", " ")).contains(
    "\"One could set a clock by this clerk, and we have.\" On the back, being a clerk, you draw up"
      + " the account. Minutes saved, 357. Errands run, 12. Things noticed, 31. Still there, for"
      + " anyone who looks, 8. Gone without trace, 5."
  )
}
