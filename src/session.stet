// Answers each line that the player types.
import ./attention { Note }
import ./calendar { last_day }
import ./dramas
import ./ending
import ./game { Findings, Game, Outing }
import ./habit_narration
import ./naming { Naming }
import ./narration
import ./page { Page }
import ./park { Place }
import ./request
import ./trail { Run }
import ./world { Command }

const introduction = """
  You are a clerk. Between your room and your stool lies Alder Park, and you cross it twice a day.
  In twenty days the firm moves over the river, and you with it. Until then you are expected at
  nine: north, east, east, east, north, and WORK. (Type HELP for what else you can do.)
  """

const help = """
  north, south, east, west   walk (or n, s, e, w)
  look, sit                  look around, or let some time pass
  talk                       have a word with whoever is here
  buy bun, eat, feed ducks   buns are sold at the kiosk
  take, give                 run an errand for someone, before noon
  work, sleep                at the office, and at home
  call it NAME, no           take up the habit on offer, or turn it down
  yes                        take it up, and name it after where it ends
  NAME, do NAME              follow a habit, in half the time
  break NAME                 give a habit up, and see what it was hiding
  habits                     your habits, and what each is made of
  notebook                   all that you have noticed
  map, pockets, help, quit   these take no time
  """

const last_day_warning = """
  (It's the last day, and there is no office to go to. When you next SLEEP, by hand or by habit, the
  story ends.)
  """

pub type Session {
  game: Game,
  visited: List<Place> = [:home],
  habits_followed: Size = 0,
  has_quit: Bool = false,
}

pub fn Session.new() -> Session { Session { game: Game.new(dramas.all_changes()) } }

pub fn Session.is_over(self) -> Bool { @has_quit or @game.world.is_over() }

pub fn Session.opening(self) -> Text {
  var page = Page.new()
  page.show("CREATURE OF HABIT")
  page.say(introduction)
  page.say("{calendar.weather(1)} {narration.surroundings(@game.world)}")
  page.show(@status())
  page.render()
}

pub fn Session.answer(edit self, line: Str) -> Text {
  // Only a command or a known habit can take time, and only those and `break` notice anything.
  claim match request.parse(line) {
    :act(command) => @game.world == (old @game.world).after(command, :by_hand)
    :talk_to(regular) if regular.haunt == old @game.world.place =>
      @game.world == (old @game.world).after(:talk, :by_hand)
    :talk_to(_) => identical(@game, old @game)
    :follow(name) => (old @game.habits.by_name).has(name) or identical(@game, old @game)
    :break_habit(_) => @game.took_no_step_since(old @game)
    :call_it(_) | :yes | :no => @game.differs_only_in_habits(old @game)
    :habits | :pockets | :notebook | :map | :help | :quit | :how_to_quit | :nothing =>
      identical(@game, old @game)
  }

  // Unless the player asks to leave, only the calendar can end the story.
  claim @is_over() == (old @has_quit or request.parse(line) == :quit or @game.world.is_over())

  // Nobody comes to the last day unwarned, except by going to bed by hand, which has its own words.
  claim if old @game.world.time.day < 20 and @game.world.time.day == 20 {
    request.parse(line) == :act(:sleep) or Page.say(_, last_day_warning) called
  }

  // Only `no` silences a run, and that lasts just until the same run is named.
  claim match request.parse(line) {
    :no => @game.habits.has_declined_offer(old @game.habits)
    :call_it(_) | :yes => @game.habits.still_declines_unnamed(old @game.habits)
    else => @game.habits.declined == old @game.habits.declined
  }

  // A new habit is the run that was on offer, under the name that was typed or that `yes` gives it.
  claim every name, habit in @game.habits.by_name {
    is_named = request.parse(line) == :call_it(name: name)
      or (request.parse(line) == :yes and name == naming.clerks_name(habit))
    (old @game.habits.by_name).has(name) or (is_named and old @game.habits.on_offer == habit)
  }

  // `yes` takes up any offer, even after `no`, unless its name is taken. Then it changes nothing.
  claim if request.parse(line) == :yes {
    match old @game.habits.on_offer {
      some(run) if not (old @game.habits.by_name).has(naming.clerks_name(run)) =>
        @game.habits.by_name.get(naming.clerks_name(run)) == run
          and @game.habits.on_offer is none
          and not @game.habits.declined.has(run.steps())
      else => identical(@game, old @game)
    }
  }

  // Whatever is typed, a habit keeps its commands until that very habit is broken.
  claim every name, habit in old @game.habits.by_name {
    request.parse(line) == :break_habit(name: name) or @game.habits.by_name.get(name) == habit
  }

  var page = Page.new()
  match request.parse(line) {
    :act(command) => @act(command, edit page)
    :talk_to(regular) if regular.haunt == @game.world.place => @act(:talk, edit page)
    :talk_to(regular) => page.say("{regular.title} is usually {regular.haunt.whereabouts()}.")
    :call_it(name) => @name_offer(:typed(name), edit page)
    :yes => @name_offer(:left_to_clerk, edit page)
    :no => @decline_offer(edit page)
    :follow(name) => @follow(name, edit page)
    :break_habit(name) => @break_habit(name, edit page)
    :habits => page.say_each(habit_narration.listing(@game.habits))
    :pockets => page.say(narration.pockets(@game.world))
    :notebook => @read_notebook(edit page)
    :map => page.show(park.plan)
    :help => page.show(help)
    :quit => {
      @has_quit = true
      page.say("The park goes on without you.")
    }
    :how_to_quit => page.say("To leave the story, type QUIT. It isn't saved.")
    :nothing => {}
  }

  if @game.world.is_over() {
    page.say_each(ending.paragraphs(@game.world, @game.attention))
  } else if not @has_quit {
    page.show(@status())
  }

  page.render()
}

fn Session.status(self) -> Text {
  world = @game.world
  "[Day {world.time.day}, {world.time.on_the_clock()}, {world.place.whereabouts()}]"
}

fn Session.act(edit self, command: Command, edit page: Page) {
  before = @game.world
  news = @game.act(command) catch obstacle {
    return page.say("You can't: {narration.reason(obstacle)}.")
  }

  after = @game.world
  page.say(narration.deed(command, before, after, is_familiar: @visited.has(after.place)))
  @visited.push_unique(after.place)
  if command == :look and news.notes.is_empty() and narration.second_look(after) is some(sight) {
    page.say(sight)
  }

  @tell(news.notes, mentions_errands: command is :go(_) | :look, page: edit page)
  @announce(news.offer, edit page)
}

fn Session.follow(edit self, name: Str, edit page: Page) {
  before = @game.world
  Outing { steps, taken, stop, news } = @game.follow_habit(name) catch game.UnknownHabit {} {
    return page.say("That isn't something you know how to do. (Try HELP.)")
  }

  if not taken.is_empty() {
    page.say(habit_narration.blur(name, taken, before, @game.world, @habits_followed))
    @habits_followed += 1
  }

  if stop is some(short) { page.say(habit_narration.interruption(name, steps, short)) }
  @tell(news.notes, mentions_errands: stop is not none, page: edit page)
  if before.time.day < last_day and @game.world.time.day == last_day { page.say(last_day_warning) }
  @announce(news.offer, edit page)
}

fn Session.tell(self, notes: [Note], mentions_errands: Bool, edit page: Page) {
  for note in notes { page.say(note.text()) }
  if mentions_errands { @mention_errands([@game.world.place], edit page) }
}

fn Session.announce(self, offer: Run?, edit page: Page) {
  if offer is some(run) and not @is_over() { page.say(habit_narration.offer(run, @game.habits)) }
}

fn Session.mention_errands(self, places: [Place], edit page: Page) {
  for errand in @game.world.open_errands(places) { page.say(narration.mention(errand)) }
}

fn Session.name_offer(edit self, how: Naming, edit page: Page) {
  name = @game.name_offer(how) catch e { return page.say(habit_narration.naming_problem(e)) }
  page.say_each(habit_narration.named(name, @game.habits))
}

fn Session.decline_offer(edit self, edit page: Page) {
  @game.decline_offer() catch e { return page.say(habit_narration.naming_problem(e)) }
  page.say(habit_narration.declined)
}

fn Session.break_habit(edit self, name: Str, edit page: Page) {
  Findings { route, notes } = @game.break_habit(name) catch game.UnknownHabit {} {
    return page.say(habit_narration.unknown(name))
  }

  page.say_each(habit_narration.broken(name, route, notes, @game.world))
  @mention_errands(route, edit page)
}

fn Session.read_notebook(self, edit page: Page) {
  notes = @game.attention.notes
  if notes.is_empty() { page.say("You haven't noticed anything yet.") }
  page.say_each(narration.by_place(notes))
}
