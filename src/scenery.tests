// How each place is described, and who is said to be there.
import ./dramas
import ./park { Place }
import ./plain_clerk { Clerk }
import ./playing { after_the_gale, detour, long_way_to_bed, on_day, on_one_line, play }
import ./regulars { Regular }
import ./session { Session }
import ./visitors { Visitor, newcomer }

test "a familiar place is described briefly, until the clerk looks again" {
  var story = Session.new()
  expect play(edit story, "n, e").starts_with("Brown water")
  expect play(edit story, "w, e").starts_with("You come to the pond. North is the glasshouse")
  answer = play(edit story, "look")
  expect answer.starts_with("Brown water") and answer.count("Wilf is towing") == 1
}

test "the ways out show that the footbridge is shut" {
  var story = on_day(8)
  expect play(edit story, "n, e").contains("east is the footbridge (shut), west")
}

test "the day after the gale, the pond is described without Wilf" {
  var story = after_the_gale()
  _ = play(edit story, "n, e, {detour}, {long_way_to_bed}")
  answer = play(edit story, "n, e, look")
  expect answer.contains("ducks who expect little. North is") and not answer.contains("Wilf")
  expect answer.ends_with("[Day 9, 8:39 am, at the pond]")
}

// The text names the regular who can be talked to here, if there is one, and nobody else.
fn check_company(clerk: Clerk, text: Str) {
  expect text.starts_with(on_one_line(clerk.place.description(clerk.day)))
  for regular in Regular.all {
    is_here = regular.haunt == clerk.place and clerk.refusal("talk") is none
    expect text.contains("{regular.title}, {regular.role}, is here.") == is_here
    expect text.count(regular.title) == Int(is_here)
  }
}

test "on every day, a place's description has its regular just when they are there" {
  start = newcomer(each(1..=20))
  for place in Place.all {
    var visitor = start.visiting(place) else continue
    if place != :home { check_company(visitor.clerk, visitor.arrival) }
    while visitor.clerk.refusal("look") is none {
      clerk = visitor.clerk
      check_company(clerk, visitor.enter("look"))
      _ = visitor.enter("sit")
    }
  }
}

test "on every day, coming back to a place doesn't bring back a regular who is away" {
  var visitor = newcomer(each(1..=20))
  circuit = "north east north south south east east north south west west north west south"
  for way in "{circuit} {circuit}".words() {
    arrival = visitor.enter(way)
    for regular in Regular.all.filter(regular => arrival.contains(regular.title)) {
      expect regular.haunt == visitor.clerk.place and visitor.clerk.refusal("talk") is none
    }
  }
}

test "the bee is in the rose walk until day 9, and then there's a bare stem" {
  day = each(8, 9, 20)
  var visitor = newcomer(day).visiting(:rose_walk) else panic("only the footbridge is ever shut")
  expect visitor.enter("sit")
    == "You sit for a while. "
      + if day == 8 {
        "One late bee is going through the flowers like a man through his pockets."
      } else {
        "A bare stem taps on the brickwork like a man who has been kept waiting."
      }
}

test "on the last day, the office is seen from its step" {
  var visitor = newcomer(20).visiting(:office) else panic("only the footbridge is ever shut")
  sight = "Harker & Lyle, Marine Assurance, have gone. The door is locked, and there is a pale"
    + " square where the brass plate was. South is the kiosk."
  expect visitor.arrival == sight and visitor.enter("look") == sight
  expect visitor.enter("sit")
    == "You sit for a while. The step is cold, and nobody writes down how long you stay."
}

// Whether the story has taken away what this place began with. This goes by what the story tells.
fn is_stripped(clerk: Clerk) -> Bool {
  match clerk.place {
    :office => clerk.refusal("work") is some(reason) and reason.contains("the door is locked")
    :rose_walk => dramas.of(:finch).changes().any(change => {
      change.scene.contains("has not left one rose") and change.begins.day <= clerk.day
    })
    else => false
  }
}

// What `look` and `sit` say of the place itself, without who is there or the ways out.
fn scenery(take visitor: Visitor) -> Text {
  sentences = visitor.enter("look").split_text(". ").filter(sentence => {
    not sentence.ends_with("is here")
      and sentence.words().first() is not some("North" | "South" | "East" | "West")
  })

  "{sentences.join(". ")}. {visitor.enter("sit")}"
}

test "on every day, a place is as it was on the first, but for what the story has taken away" {
  place = each(Place.all)
  at_first = scenery(newcomer(1).visiting(place) else panic("nothing is shut on the first day"))
  for day in 2..=20 {
    visitor = newcomer(day).visiting(place) else continue
    today = scenery(visitor)
    if is_stripped(visitor.clerk) {
      expect ["bee ", "flowers", "stool", "stove", "clock"].filter(word => today.contains(word))
        == []
    } else {
      expect today == at_first
    }
  }
}
