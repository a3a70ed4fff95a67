// Visits every place on every day, and checks what's printed of the regulars against the calendar.
import ./plain_clerk { Clerk }
import ./playing { first_paragraph, on_day, on_one_line }
import ./park { Place }
import ./regulars { Regular }
import ./session { Session }

type Visitor { story: Session, clerk: Clerk }

table way_to(place: Place) -> Str {
  :home         => ""
  :lodge        => "north"
  :pond         => "north east"
  :footbridge   => "north east east"
  :glasshouse   => "north east north"
  :bandstand    => "north east south"
  :chess_tables => "north east south east"
  :rose_walk    => "north east south east east"
  :kiosk        => "north east south east east north"
  :office       => "north east south east east north north"
}

fn newcomer(day: Int) -> Visitor { Visitor { story: on_day(day), clerk: Clerk { day } } }

fn Visitor.can_reach(self, place: Place) -> Bool {
  place != :footbridge or not @clerk.is_bridge_shut()
}

// Returns the first paragraph of the answer.
fn Visitor.enter(edit self, command: Str) -> Text {
  answer = @story.answer(command)
  if @clerk.refusal(command) is none { @clerk.perform(command, is_habit: false) }
  expect answer.ends_with(@clerk.status())
  first_paragraph(answer)
}

// What the regular here has to say: their remark on the latest change that has begun, if any has.
fn due_remark(clerk: Clerk) -> Text {
  regular = Regular.all.first_where(regular => regular.haunt == clerk.place)
    else panic("only a regular can be talked to")
  tale = dramas.of(regular)
  begun = tale.changes.filter(
    change => (change.begins.day, change.begins.minute) <= (clerk.day, clerk.minute)
  )
  latest = begun.max_by(change => (change.begins.day, change.begins.minute))
  on_one_line(latest?.remark else tale.small_talk)
}

test "on every day, each regular speaks of the latest change, and never of one that's to come" {
  start = newcomer(each(1..=20))
  for regular in Regular.all {
    var visitor = copy start
    if not visitor.can_reach(regular.haunt) { continue }
    for way in way_to(regular.haunt).words() { _ = visitor.enter(way) }
    expect visitor.clerk.place == regular.haunt

    // The clerk talks without a pause through five o'clock, when the evening's changes begin.
    while visitor.clerk.refusal("talk") is none {
      due = due_remark(visitor.clerk)
      expect visitor.enter("talk") == due
      if not (16 * 60 + 30 <= visitor.clerk.minute <= 17 * 60) { _ = visitor.enter("sit") }
    }
  }
}

// The text names the regular who can be talked to here, if there is one, and nobody else.
fn check_company(clerk: Clerk, text: Str) {
  expect text.starts_with(on_one_line(clerk.place.description(clerk.day)))
  for regular in Regular.all {
    is_here = regular.haunt == clerk.place and clerk.refusal("talk") is none
    expect text.contains("{regular.title}, {regular.role}, is here.") == is_here
    expect text.count(regular.title) == Int(is_here)
  }
}

test "on every day, a place's description has its regular just when they are there" {
  start = newcomer(each(1..=20))
  for place in Place.all {
    var visitor = copy start
    if not visitor.can_reach(place) { continue }
    for way in way_to(place).words() {
      arrival = visitor.enter(way)
      check_company(visitor.clerk, arrival)
    }

    expect visitor.clerk.place == place
    while visitor.clerk.refusal("look") is none {
      clerk = visitor.clerk
      check_company(clerk, visitor.enter("look"))
      _ = visitor.enter("sit")
    }
  }
}

test "on every day, coming back to a place doesn't bring back a regular who is away" {
  var visitor = newcomer(each(1..=20))
  circuit = "north east north south south east east north south west west north west south"
  for way in "{circuit} {circuit}".words() {
    arrival = visitor.enter(way)
    for regular in Regular.all.filter(regular => arrival.contains(regular.title)) {
      expect regular.haunt == visitor.clerk.place and visitor.clerk.refusal("talk") is none
    }
  }
}

test "the bee is in the rose walk until day 9, and then there's a bare stem" {
  day = each(8, 9, 20)
  var visitor = newcomer(day)
  for way in way_to(:rose_walk).words() { _ = visitor.enter(way) }
  expect visitor.enter("sit")
    == "You sit for a while. "
      + if day == 8 {
        "One late bee is going through the flowers like a man through his pockets."
      } else {
        "A bare stem taps on the brickwork like a man who has been kept waiting."
      }
}

test "on the last day, the office is seen from its step" {
  var visitor = newcomer(20)
  for way in way_to(:kiosk).words() { _ = visitor.enter(way) }
  sight = "Harker & Lyle, Marine Assurance, have gone. The door is locked, and there is a pale"
    + " square where the brass plate was. South is the kiosk."
  expect visitor.enter("north") == sight and visitor.enter("look") == sight
  expect visitor.enter("sit")
    == "You sit for a while. The step is cold, and nobody writes down how long you stay."
}

// Whether the story has taken away what this place began with. This goes by what the story tells.
fn is_stripped(clerk: Clerk) -> Bool {
  match clerk.place {
    :office => clerk.refusal("work") is some(reason) and reason.contains("the door is locked")
    :rose_walk => dramas.of(:finch).changes.any(change => {
      change.scene.contains("has not left one rose") and change.begins.day <= clerk.day
    })
    else => false
  }
}

// What `look` and `sit` say of the place itself, without who is there or the ways out.
fn scenery(take visitor: Visitor) -> Text {
  sentences = visitor.enter("look").split_text(". ").filter(sentence => {
    not sentence.ends_with("is here")
      and sentence.words().first() is not some("North" | "South" | "East" | "West")
  })

  "{sentences.join(". ")}. {visitor.enter("sit")}"
}

fn visiting(place: Place, day: Int) -> Visitor? {
  var visitor = newcomer(day)
  if not visitor.can_reach(place) { return none }
  for way in way_to(place).words() { _ = visitor.enter(way) }
  visitor
}

test "on every day, a place is as it was on the first, but for what the story has taken away" {
  place = each(Place.all)
  at_first = scenery(visiting(place, 1) else panic("nothing is shut on the first day"))
  for day in 2..=20 {
    visitor = visiting(place, day) else continue
    today = scenery(visitor)
    if is_stripped(visitor.clerk) {
      expect ["bee ", "flowers", "stool", "stove", "clock"].filter(word => today.contains(word))
        == []
    } else {
      expect today == at_first
    }
  }
}
