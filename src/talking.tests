// Who is talked to, and what they say.
import ./calendar { Time }
import ./drama { Episode }
import ./dramas
import ./plain_clerk { Clerk }
import ./playing { on_day, on_one_line, play, reply, stay_in, to_bed }
import ./regulars { Regular }
import ./session { Session }
import ./visitors { newcomer }

test "talking to someone who is elsewhere doesn't talk to whoever is here" {
  var story = Session.new()
  expect play(edit story, "n, talk to Wilf")
    == "Wilf is usually at the pond. [Day 1, 8:31 am, at the lodge]"
  expect play(edit story, "talk to the keeper").ends_with("[Day 1, 8:35 am, at the lodge]")
}

test "talk is addressed to the first regular that it names, whatever follows" {
  var story = Session.new()
  remark =
    `"She's my dad's ship," says Wilf. "When a letter comes, I move her on to where it's from."`
  expect play(edit story, "n, e, talk to Wilf about Mrs Pell")
    == "{remark} [Day 1, 8:41 am, at the pond]"
  expect play(edit story, "talk to Mrs Pell about Wilf")
    == "Mrs Pell is usually at the kiosk. [Day 1, 8:41 am, at the pond]"
  expect play(edit story, "speak to the boy about his boat")
    == "{remark} [Day 1, 8:45 am, at the pond]"
  expect play(edit story, "greet the keeper and Wilf")
    == "Mr Abbot is usually at the lodge. [Day 1, 8:45 am, at the pond]"
  expect play(edit story, "talk to the ducks")
    == "That isn't something you know how to do. (Try HELP.) [Day 1, 8:45 am, at the pond]"
  expect play(edit story, "talk to Wilf") == "{remark} [Day 1, 8:49 am, at the pond]"
}

test "a regular talks of the latest change" {
  var story = Session.new()
  expect play(edit story, "n, talk").contains("Keep to the path")
  _ = play(edit story, "s")
  stay_in(edit story, 5)
  expect play(edit story, "n, talk").contains("Bait")
}

test "on the first morning, Edie doesn't speak of that evening" {
  var story = Session.new()
  expect play(edit story, "n, e, s, talk")
    == `"I'm not stopping," says Edie. "I'm only resting the basket."`
      + " [Day 1, 8:47 am, at the bandstand]"
}

test "Mrs Pell says nothing while she's away, and then tells how it went" {
  var story = on_day(13)
  expect play(edit story, "n, e, e, e, {each("talk", "buy bun")}")
    == "You can't: Mrs Pell isn't here today. [Day 13, 8:49 am, at the kiosk]"
  _ = play(edit story, "n, work, {to_bed}")
  stay_in(edit story, 2)
  expect reply(edit story, "n, e, e, e, talk")
    == `"I had it all ready, what I'd say," says Mrs Pell. "And she opened the door and said, Oh`
      + ` good, hold this."`
}

fn begins(episode: Episode) -> (Int, Int) {
  (episode.change.begins.day, episode.change.begins.minute)
}

// What the regular here has to say: their remark on the latest change that has begun, if any has.
fn due_remark(clerk: Clerk) -> Text {
  regular = Regular.all.first_where(regular => regular.haunt == clerk.place)
    else panic("only a regular can be talked to")
  tale = dramas.of(regular)
  begun = tale.episodes.filter(episode => begins(episode) <= (clerk.day, clerk.minute))
  latest = begun.max_by(begins)
  on_one_line(latest?.remark else tale.small_talk)
}

test "on every day, each regular speaks of the latest change, and never of one that's to come" {
  start = newcomer(each(1..=20))
  for regular in Regular.all {
    var visitor = start.visiting(regular.haunt) else continue

    // The clerk talks without a pause through five o'clock, when the evening's changes begin.
    while visitor.clerk.refusal("talk") is none {
      due = due_remark(visitor.clerk)
      expect visitor.enter("talk") == due
      if not (16 * 60 + 30 <= visitor.clerk.minute <= 17 * 60) { _ = visitor.enter("sit") }
    }
  }
}

test "a change has a remark just when its regular can be met before the next one" {
  regular = each(Regular.all)
  tale = dramas.of(regular)
  var heard = List<Episode>()
  for day in 1..=20 {
    for minute in [9 * 60, 18 * 60] {
      clerk = Clerk { day, minute, place: regular.haunt }
      is_cut_off = regular.haunt == :footbridge and clerk.is_bridge_shut()
      if is_cut_off or clerk.refusal("talk") is not none { continue }
      if tale.latest(Time { day, minute }) is some(episode) { heard.push_unique(episode) }
    }
  }

  expect heard == tale.episodes.filter(episode => episode.remark is not none)
}
