// The last page, which sets the time that was saved beside what was seen.
import ./attention { Attention }
import ./calendar { evening, last_day }
import ./dramas
import ./regulars { Regular }
import ./world { World }

const departure = """
  It's the day of the move, and you carry your box across the park for the last time. It's heavy,
  and you have to go slowly.
  """

const strangers = """
  There are several people about, who seem to know one another. One of them moves to let you by.
  """

pub fn paragraphs(world: World, attention: Attention) -> List<Text> {
  var text: List<Text> = [departure]
  friends = Regular.all.filter(regular => is_friend(regular, attention))
  if friends.is_empty() { text.push(strangers) }
  for friend in friends { text.push(dramas.of(friend).farewell) }

  text + [reference(world.punctual_days), account(world, attention), "THE END"]
}

// A friend is someone whose drama the clerk has mostly seen, including how it came out.
fn is_friend(regular: Regular, attention: Attention) -> Bool {
  seen = dramas.of(regular).episodes.map(episode => not attention.waiting.has(episode.change))
  seen.last() == true and 2 * seen.count(was_seen => was_seen) > seen.size
}

fn reference(punctual_days: Int) -> Text {
  verdict = match punctual_days {
    0..=7 => "Has generally arrived."
    8..=15 => "Punctual, when not detained by the scenery."
    else => "One could set a clock by this clerk, and we have."
  }

  "On the tram you open your reference from Mr Lyle. It says, \"{verdict}\""
}

fn account(world: World, attention: Attention) -> Text {
  remaining = attention.waiting.count(change => change.sight(evening(last_day)) is not none)
  """
    On the back, being a clerk, you draw up the account. Minutes saved, {world.minutes_saved}.
    Errands run, {world.deliveries.size}.
    Things noticed, {attention.notes.size}. Still there, for anyone who looks, {remaining}.
    Gone without trace, {attention.waiting.size - remaining}.
    You can't get the columns to balance, and after a while you look out of the window.
    """
}
