// Helpers for the tests that visit every place on every day, with the plain clerk alongside.
import ./park { Place }
import ./plain_clerk { Clerk }
import ./playing { first_paragraph, on_day }
import ./session { Session }

pub type Visitor {
  story: Session,
  pub readonly clerk: Clerk,
  pub readonly arrival: Text = "",  // What was said on coming to the place that's being visited.
}

table way_to(place: Place) -> Str {
  :home         => ""
  :lodge        => "north"
  :pond         => "north east"
  :footbridge   => "north east east"
  :glasshouse   => "north east north"
  :bandstand    => "north east south"
  :chess_tables => "north east south east"
  :rose_walk    => "north east south east east"
  :kiosk        => "north east south east east north"
  :office       => "north east south east east north north"
}

pub fn newcomer(day: Int) -> Visitor { Visitor { story: on_day(day), clerk: Clerk { day } } }

// Walks there from home. This is none if the place is shut.
pub fn Visitor.visiting(take self, place: Place) -> Visitor? {
  if place == :footbridge and @clerk.is_bridge_shut() { return none }

  for way in way_to(place).words() { @arrival = @enter(way) }
  expect @clerk.place == place
  self
}

// Types a command, and returns the first paragraph of the answer.
pub fn Visitor.enter(edit self, command: Str) -> Text {
  answer = @story.answer(command)
  if @clerk.refusal(command) is none { @clerk.perform(command, is_habit: false) }
  expect answer.ends_with(@clerk.status())
  first_paragraph(answer)
}
