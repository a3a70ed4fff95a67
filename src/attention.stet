// Which changes the clerk has noticed. Only `notice` can take one from those that are waiting.
import ./calendar { Time }
import ./drama { Change }
import ./park { Place }

pub data Note { change: Change, noticed: Time }

pub fn Note.text(self) -> Str {
  @change.sight(@noticed) else panic("a change is only noticed while it shows")
}

pub type Attention { pub readonly waiting: List<Change>, pub readonly notes: List<Note> = [] }
  // No change is in the notebook twice, or is both there and waiting.
  claim every change: Change {
    @waiting.count_of(change) + @notes.map(note => note.change).count_of(change) <= 1
  }

  // The notebook has only what could be seen when it was written down.
  claim every note in @notes { note.change.sight(note.noticed) is not none }

pub fn Attention.new(take changes: List<Change>) -> Attention {
  require changes.all(change => changes.count(other => other == change) == 1)
  claim result.waiting == changes and result.notes.is_empty()

  Attention { waiting: changes }
}

pub fn Attention.knows(self, change: Change) -> Bool {
  @waiting.has(change) or @notes.any(note => note.change == change)
}

// Any of these changes that is new waits behind the rest.
pub fn Attention.including(take self, changes: [Change]) -> Attention {
  claim result.notes == old @notes
  claim every change: Change {
    result.knows(change) == ((old self).knows(change) or changes.has(change))
  }

  claim every change: Change {
    is_new = changes.has(change) and not (old self).knows(change)
    result.waiting.has(change) == ((old @waiting).has(change) or is_new)
  }

  for change in changes {
    if not @knows(change) { @waiting.push(change) }
  }

  self
}

// Pays attention to these places, and returns what's new there. That's in the order of `Place`, and
// at each place in the order that it was waiting.
pub fn Attention.notice(edit self, places: [Place], now: Time) -> List<Note> {
  claim (old self).reveals(places, now, result, self)
  claim every change: Change { @knows(change) == (old self).knows(change) }

  var found = @waiting.filter(change => change.shows(places, now))
  found.sort_by(change => Int(change.place))
  @waiting.retain(change => not change.shows(places, now))

  notes = found.map(change => Note { change, noticed: now })
  prove every note in notes { notes.count_of(note) == found.count_of(note.change) }
  @notes.extend(notes)
  notes
}

// The notes are just the waiting changes that show at these places, once each. They are added to
// the notebook, and the other changes go on waiting.
pub spec fn Attention.reveals(
  self,
  places: [Place],
  now: Time,
  notes: [Note],
  after: Attention,
) -> Bool {
  (every change in @waiting {
    if change.shows(places, now) {
      notes.has(Note { change, noticed: now }) and not after.waiting.has(change)
    } else {
      after.waiting.has(change)
    }
  })
    and (every note in notes { @waiting.has(note.change) and note.change.shows(places, now) })
    and (every change in after.waiting { @waiting.has(change) })
    and (every note in notes { note.noticed == now and notes.count_of(note) == 1 })
    and after.notes == @notes + notes
}
