// Whose drama is whose.
import ./drama { Change, Drama }
import ./dramas/boat
import ./dramas/cat
import ./dramas/cereus
import ./dramas/chess
import ./dramas/cornet
import ./dramas/crossword
import ./dramas/letter
import ./dramas/roses
import ./regulars { Regular }

pub fn of(regular: Regular) -> read Drama {
  match regular {
    :abbot => cat.tale
    :wilf => boat.tale
    :okafor => crossword.tale
    :pell => letter.tale
    :quill => cereus.tale
    :edie => cornet.tale
    :sokol => chess.tale
    :finch => roses.tale
  }
}

pub fn all_changes() -> List<Change> { Regular.all.flat_map(regular => of(regular).changes()) }

test "a drama happens at its regular's haunt, in order, and its traces outlast their scenes" {
  regular = each(Regular.all)
  changes = of(regular).changes()
  for at, change in changes {
    expect change.place == regular.haunt
    expect at == 0 or changes[at - 1].begins.day < change.begins.day
    if change.trace is :until(last_day, _) { expect last_day > change.begins.day }
  }
}
