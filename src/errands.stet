// The errands that the regulars have for the clerk.
import ./calendar { morning }
import ./drama { Change }
import ./regulars { Regular }

const deliveries_to_earn = 3

// They are mentioned in this order.
pub table Errand | sender: Regular | thing: Str | receiver: Regular | first_day: Int
    | last_day: Int {
  letter       | :wilf  | "a letter"       | :pell   | 3  | 7
  handkerchief | :edie  | "a handkerchief" | :quill  | 8  | 12
  chess_move   | :sokol | "a chess move"   | :okafor | 11 | 15
  handbill     | :abbot | "a handbill"     | :finch  | 13 | 16
}

pub data Delivery { errand: Errand, day: Int }

pub fn Errand.is_wanted_on(self, day: Int) -> Bool { @first_day <= day <= @last_day }

// The change that these deliveries have earned, if any. They are in the order that they were made.
pub fn Errand.outcome(self, deliveries: [Delivery]) -> Change? {
  earner = try deliveries.filter(delivery => delivery.errand == self).get(deliveries_to_earn - 1)
  Change {
    place: @sender.haunt,
    begins: morning(earner.day + 1),
    scene: @outcome_text(),
    trace: :lasting(@outcome_text()),
  }
}

pub spec fn is_in_order(deliveries: [Delivery]) -> Bool {
  every at, delivery in deliveries {
    every earlier in deliveries[..at] { earlier.day <= delivery.day }
  }
}

pub spec fn Errand.deliveries_before(self, day: Int, deliveries: [Delivery]) -> Int {
  deliveries.count(delivery => delivery.errand == self and delivery.day < day)
}

// This is why the third delivery in the list is before a given day just when three of them are.
pub proof fn earlier_deliveries_come_first(errand: Errand, day: Int, deliveries: [Delivery]) {
  require is_in_order(deliveries)

  spec made = deliveries.filter(delivery => delivery.errand == errand)
  spec earlier = errand.deliveries_before(day, deliveries)
  claim earlier <= made.size
  claim every at, delivery in made { (delivery.day < day) == (at < earlier) }

  if deliveries.last() is some(last) {
    before = deliveries[..deliveries.size - 1]
    earlier_deliveries_come_first(errand, day, before)
  }
}

// As in "a letter for Mrs Pell".
pub fn Errand.description(self) -> Text { "{@thing} for {@receiver.title}" }

pub fn Errand.taking(self) -> Str {
  match self {
    :letter => """
      "It's for my dad," says Wilf. "Mrs Pell gives it to the postman. I'm not allowed past the
      bridge." It is addressed to THE SEA.
      """
    :handkerchief => """
      Edie digs to the bottom of her basket. "It's the Mayor's," she says, "but I can hear the poor
      woman sneezing from here."
      """
    :chess_move => """
      Mr Sokol writes it on a scrap of lining, and folds it small. "It is a bad move," he says. "It
      took me all night."
      """
    :handbill => """
      "Mr Finch goes into a great many houses," says Mr Abbot. He has drawn the cat himself, with a
      ruler.
      """
  }
}

pub fn Errand.giving(self) -> Str {
  match self {
    :letter => """
      Mrs Pell reads the address, and finds a stamp in the sugar tin. "Somebody ought to be writing
      to somebody," she says.
      """
    :handkerchief => """
      "I have do use for it," says Miss Quill, and uses it.
      """
    :chess_move => """
      Nurse Okafor copies it on to the back of her hand. "He stays awake for these," she says.
      """
    :handbill => """
      Mr Finch studies the drawing. "I shall look inside the pianos," he says. "It is where I would
      go."
      """
  }
}

fn Errand.outcome_text(self) -> Str {
  match self {
    :letter => """
      A crew list has been scratched on the rim of the pond. You are on it, as MALE BOAT.
      """
    :handkerchief => """
      A potted palm has been stood in front of the bandstand, facing in. It is labelled AUDIENCE.
      """
    :chess_move => """
      A third seat has been drawn up to Mr Sokol's table. Its cushion has been cut to your measure.
      """
    :handbill => """
      A thirty-second by-law has been pinned up under the rest. CLERKS MAY WALK ON THE GRASS.
      """
  }
}

test "nobody sends two errands, or is away on a day when they have one to send or receive" {
  errand = each(Errand.all)
  expect Errand.all.count(other => other.sender == errand.sender) == 1
  for day in errand.first_day..=errand.last_day {
    expect not regulars.is_away(errand.sender, day) and not regulars.is_away(errand.receiver, day)
  }
}
