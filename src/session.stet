// Answers each line that the player types.
import ./game { Game }
import ./narration
import ./page { Page }
import ./park
import ./request
import ./world { Command }

const introduction = """
  You are a clerk. Between your room and your stool lies Alder Park, and you cross it twice a day.
  The short way to the office is north, east, east, east and north. (Type HELP for what you can do.)
  """

const help = """
  north, south, east, west   walk (or n, s, e, w)
  look                       look around
  map, help, quit            these take no time
  """

pub type Session { game: Game, has_quit: Bool = false }

pub fn Session.new() -> Session { Session { game: Game.new() } }

pub fn Session.is_over(self) -> Bool { @has_quit }

pub fn Session.opening(self) -> Text {
  var page = Page.new()
  page.show("CREATURE OF HABIT")
  page.say(introduction)
  page.say(narration.surroundings(@game.world))
  page.show(@status())
  page.render()
}

pub fn Session.answer(edit self, line: Str) -> Text {
  var page = Page.new()
  match request.parse(line) {
    :act(command) => @act(command, edit page)
    :map => page.show(park.plan)
    :help => page.show(help)
    :quit => {
      @has_quit = true
      page.say("The park goes on without you.")
    }
    :nothing => {}
    :unknown => page.say("That isn't something you know how to do. (Try HELP.)")
  }

  if not @is_over() { page.show(@status()) }
  page.render()
}

fn Session.status(self) -> Text { "[{@game.world.place.whereabouts()}]" }

fn Session.act(edit self, command: Command, edit page: Page) {
  @game.act(command) catch obstacle { return page.say("You can't: {narration.reason(obstacle)}.") }
  page.say(narration.deed(command, @game.world))
}
