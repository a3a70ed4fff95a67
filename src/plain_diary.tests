// A plain model of which runs are offered, and when. It keeps every line, and tries every start.
import ./park { Place }
import ./plain_clerk { leads_to }

pub data Move { from: Place, command: Text }

pub fn Move.to(self) -> Place {
  leads_to(@from, @command) else panic("the clerk walked where there's no path")
}

// What each typed line did. The lines before `first_free` were used up by an earlier offer.
pub data Diary { lines: List<List<Move>> = [], first_free: Int = 0 }

pub fn joined(lines: [List<Move>]) -> List<Move> { lines.flat_map(line => line) }

fn ends_in(moves: [Move], command: Str) -> Bool { moves[moves.size - 1].command == command }

fn ends_in_work_or_sleep(moves: [Move]) -> Bool {
  ends_in(moves, "work") or ends_in(moves, "sleep")
}

fn Diary.is_repeat(self, start: Int, end: Int) -> Bool {
  run = @lines[start..end]
  first_move = joined(run).first_where(move => move.command is not "look" | "sit")
  leaves_home = run[0][0].from == :home and first_move == Move { from: :home, command: "north" }
  work_or_sleep = joined(run).first_where(move => move.command is "work" | "sleep")
  works_first = run[0][0].from == :home and work_or_sleep?.command == "work"
  for at in 1..run.size {
    if ends_in(run[at - 1], "work") and not (leaves_home and ends_in_work_or_sleep(run[at])) {
      return false
    }

    if ends_in(run[at - 1], "sleep") and not (works_first and ends_in(run[at], "sleep")) {
      return false
    }
  }

  past = joined(@lines[..start])
  moves = joined(run)
  for at in 0..past.size {
    if past[at..].starts_with(moves) { return true }
  }

  false
}

// Where the longest repeat starts, of those that end here and are long enough to offer.
fn Diary.longest_repeat(self, end: Int) -> Int? {
  for start in @first_free..end - 1 {
    if joined(@lines[start..end]).size >= 3 and @is_repeat(start, end) { return start }
  }

  none
}

// Adds a line, and returns the lines of the repeat that it ends.
pub fn Diary.write(edit self, line: [Move]) -> List<List<Move>>? {
  if line.is_empty() { return none }

  last = @lines.size
  @lines.push(line)
  if @longest_repeat(last) is some(start) and not @is_repeat(start, last + 1) {
    @first_free = last
    return copy @lines[start..last]
  }

  start = try @longest_repeat(last + 1)
  is_twice_in_a_row = joined(@lines[..start]).ends_with(joined(@lines[start..]))
  if not (is_twice_in_a_row or ends_in_work_or_sleep(line)) { return none }

  @first_free = last + 1
  copy @lines[start..]
}
