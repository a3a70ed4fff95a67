// A plain model of a whole story: habits, offers and what's noticed. It never sees what the program
// prints, and page_checks.tests compares the two.
import ./drama { Change }
import ./dramas
import ./park { Place }
import ./plain_clerk { Clerk }
import ./plain_diary { Diary, Move, joined }
import ./plain_errands { Chore, chores }

pub data Model {
  clerk: Clerk = Clerk {},
  moves: List<Move> = [],
  diary: Diary = Diary {},
  offer: List<Move>? = none,
  unanswered: List<Move>? = none,  // The last offer that was printed, until it's answered.
  declined: List<List<Move>> = [],
  habits: Map<Text, List<Move>> = Map(),
  seen: Set<Int> = Set(),
  notebook: List<Text> = [],
  outcomes_seen: Set<Int> = Set(),
}

// What the model made of a line.
pub type Event =
  | did(command: Text)
  | refused(reason: Text)
  | followed(habit: List<Move>, stop: Stop?)
  | broke(route: List<Place>)
  | no_such_habit
  | named(name: Text, announced: List<Move>?)
  | name_taken
  | declined
  | nothing_offered

pub data Stop { at: Int, reason: Text }

// All that the answer to one line has to tell.
pub data Turn {
  start: Clerk,
  event: Event,
  changes_told: List<Int>,   // By position in `changes`.
  outcomes_told: List<Int>,  // By position in `chores`.
  mentioned: List<Chore>,
  offer_outline: Text?,
}

pub const changes = dramas.all_changes()

fn Model.has_begun(self, change: Change) -> Bool {
  1440 * change.begins.day + change.begins.minute <= 1440 * @clerk.day + @clerk.minute
}

// A change's scene and trace, each with whether it's there now.
pub fn Model.passages(self, change: Change) -> List<(Text, Bool)> {
  day = change.begins.day
  scene = (change.scene, @has_begun(change) and @clerk.day == day)
  match change.trace {
    :nothing => [scene]
    :until(last_day, text) => [scene, (text, day < @clerk.day <= last_day)]
    :lasting(text) => [scene, (text, day < @clerk.day)]
  }
}

// Does what the line asks, and works out what there is to tell, without seeing the answer.
pub fn Model.take_turn(edit self, line: Str) -> Turn {
  start = @clerk
  moves_before = @moves.size
  event = @obey(line)

  attended: List<Place> = match event {
    :did(_) | :followed(_, some(_)) => [@clerk.place]
    :broke(route) => route
    else => []
  }

  var changes_told = @notice_changes(attended)
  outcomes_told = @notice_outcomes(attended)

  // A look that finds nothing new tells the latest change here again.
  if event is :did("look") and changes_told.is_empty() and outcomes_told.is_empty() {
    latest = changes.find_last_where(change => change.place == @clerk.place and @has_begun(change))
    if latest is some(id) { changes_told.push(id) }
  }

  // A clerk who does anything by hand but walk or look is too busy for a mention.
  is_busy = event is :did(command) and command is not "north" | "south" | "east" | "west" | "look"
  mentioned = chores.filter(chore => {
    not is_busy and attended.has(chore.from) and @clerk.open_at(chore.from) is not none
  })

  offer_outline: Text? = if @is_over() { none } else { @due_offer(copy @moves[moves_before..]) }
  Turn { start, event, changes_told, outcomes_told, mentioned, offer_outline }
}

pub fn Model.is_over(self) -> Bool { @clerk.day > 20 }

// Only this reads the line. Everything else goes by the event.
fn Model.obey(edit self, line: Str) -> Event {
  if line is "yes" | "y" {
    run = @offer else return :nothing_offered
    end = run[run.size - 1].to()
    @name_offer(end.name.replace("_", " ") + if end == run[0].from { " again" } else { "" })
  } else if line.strip_prefix("call it ") is some(name) {
    @name_offer(name)
  } else if line == "no" {
    @declined.push(@offer else return :nothing_offered)
    @unanswered = none
    :declined
  } else if line.strip_prefix("break ") is some(name) {
    habit = @habits.swap_remove(name) else return :no_such_habit
    :broke(route: habit.flat_map(move => [move.from, move.to()]))
  } else if line.strip_prefix("do ") is some(name) {
    habit = @habits.get(name) else return :no_such_habit
    stop = @follow(habit)
    :followed(habit, stop)
  } else if @clerk.refusal(line) is some(reason) {
    :refused(reason)
  } else {
    @moves.push(Move { from: @clerk.place, command: line })
    @clerk.perform(line, is_habit: false)
    :did(command: line)
  }
}

fn Model.name_offer(edit self, name: Str) -> Event {
  run = @offer else return :nothing_offered
  if @habits.has(name) { return :name_taken }

  @habits[name] = run
  @declined.retain(other => other != run)
  @offer = none
  :named(name, announced: @unanswered.take())
}

fn Model.follow(edit self, habit: [Move]) -> Stop? {
  if habit[0].from != @clerk.place {
    return Stop { at: 0, reason: "it begins {habit[0].from.whereabouts()}, and you aren't there" }
  }

  for at, move in habit {
    if @clerk.refusal(move.command) is some(reason) { return Stop { at, reason } }

    expect move.from == @clerk.place
    @moves.push(move)
    @clerk.perform(move.command, is_habit: true)
  }

  none
}

// Returns the unseen changes at these places whose scene or trace is there now.
fn Model.notice_changes(edit self, places: [Place]) -> List<Int> {
  var found = List<Int>()
  for id, change in changes {
    if not places.has(change.place) or @seen.has(id) { continue }

    (text, _) = @passages(change).first_where(((_, is_there)) => is_there) else continue
    @seen.add(id)
    @notebook.push(text)
    found.push(id)
  }

  found
}

// Returns the unseen outcomes that are there at these places.
fn Model.notice_outcomes(edit self, places: [Place]) -> List<Int> {
  var found = List<Int>()
  for id, chore in chores {
    if places.has(chore.from) and @clerk.has_outcome(id) and not @outcomes_seen.has(id) {
      @outcomes_seen.add(id)
      found.push(id)
    }
  }

  found
}

fn Model.name_of(self, moves: [Move]) -> Text? {
  @habits.keys().first_where(name => @habits[name] == moves)
}

// Returns the outline of the offer that has to be announced, after a line that made these moves.
fn Model.due_offer(edit self, moves: [Move]) -> Text? {
  lines = try @diary.write(moves)
  run = joined(lines)
  if @name_of(run) is not none { return none }

  if @declined.has(run) {
    if @unanswered is none { @offer = run }
    return none
  }

  @offer = run
  @unanswered = run

  parts = lines.map(line => {
    if @name_of(line) is some(name) {
      "\"{name}\""
    } else {
      line.map(move => move.command).join(", ")
    }
  })

  parts.join(", ")
}
