// Answers each line that the player types.
import ./calendar
import ./dramas
import ./game { Game }
import ./narration
import ./page { Page }
import ./park
import ./request
import ./world { Command }

const introduction = """
  You are a clerk. Between your room and your stool lies Alder Park, and you cross it twice a day.
  In twenty days the firm moves over the river, and you with it. Until then you are expected at
  nine: north, east, east, east, north, and WORK. (Type HELP for what else you can do.)
  """

const help = """
  north, south, east, west   walk (or n, s, e, w)
  look, sit                  look around, or let some time pass
  talk                       have a word with whoever is here
  buy bun, eat, feed ducks   buns are sold at the kiosk
  work, sleep                at the office, and at home
  notebook                   all that you have noticed
  map, pockets, help, quit   these take no time
  """

pub type Session { game: Game, has_quit: Bool = false }

pub fn Session.new() -> Session { Session { game: Game.new(dramas.all_changes()) } }

pub fn Session.is_over(self) -> Bool { @has_quit or @game.world.is_over() }

pub fn Session.opening(self) -> Text {
  var page = Page.new()
  page.show("CREATURE OF HABIT")
  page.say(introduction)
  page.say("{calendar.weather(1)} {narration.surroundings(@game.world)}")
  page.show(@status())
  page.render()
}

pub fn Session.answer(edit self, line: Str) -> Text {
  var page = Page.new()
  match request.parse(line) {
    :act(command) => @act(command, edit page)
    :address(regular, command) if regular.haunt == @game.world.place => @act(command, edit page)
    :address(regular, _) => page.say("{regular.title} is usually {regular.haunt.whereabouts()}.")
    :pockets =>
      page.say("You have a latchkey{if @game.world.has_bun { " and a bun" } else { "" }}.")
    :notebook => @read_notebook(edit page)
    :map => page.show(park.plan)
    :help => page.show(help)
    :quit => {
      @has_quit = true
      page.say("The park goes on without you.")
    }
    :nothing => {}
    :unknown => page.say("That isn't something you know how to do. (Try HELP.)")
  }

  if not @is_over() { page.show(@status()) }
  page.render()
}

fn Session.status(self) -> Text {
  world = @game.world
  "[Day {world.time.day}, {world.time.on_the_clock()}, {world.place.whereabouts()}]"
}

fn Session.act(edit self, command: Command, edit page: Page) {
  before = @game.world
  notes = @game.act(command) catch obstacle {
    return page.say("You can't: {narration.reason(obstacle)}.")
  }

  page.say(narration.deed(command, before, @game.world))
  for note in notes { page.say(note.text()) }
}

fn Session.read_notebook(self, edit page: Page) {
  notes = @game.attention.notes
  if notes.is_empty() { page.say("You haven't noticed anything yet.") }
  for paragraph in narration.by_place(notes) { page.say(paragraph) }
}
