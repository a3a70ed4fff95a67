// Finds the runs of commands that the clerk repeats.
//
// A run grows for as long as all of it has been done before, and is reported once, when it ends.
// Reporting it at every step would bury the story in offers.
part trail_rules

import ./park { Place }
import ./world { Step }

const fewest_steps = 3

// Each part is what one typed line did: a single step, or a habit's steps.
pub data Run { parts: List<List<Step>> = [] }

pub fn Run.steps(self) -> List<Step> { @parts.flat_map(part => part) }

// Every place on the route, including both of its ends.
pub fn Run.places(self) -> List<Place> {
  claim every step in @steps() { result.has(step.from) and result.has(step.to) }
  claim every place in result {
    any step in @steps() { place == step.from or place == step.to }
  }

  steps = @steps()
  Place.all.filter(place => steps.any(step => step.from == place or step.to == place))
}

fn Run.is_worth_offering(self) -> Bool { @parts.size >= 2 and @steps().size >= fewest_steps }

pub type Trail { earlier: List<Step> = [], run: Run = Run {} }
  claim occurs(@earlier, @run.steps())
  claim every part in @run.parts { part.size > 0 }
  claim @run.keeps_days_whole()

// Everything that the clerk has done.
pub spec fn Trail.history(self) -> [Step] { @earlier + @run.parts.flat_map(part => part) }

spec fn begins(steps: [Step], start: [Step]) -> Bool {
  start.size <= steps.size and steps[..start.size] == start
}

spec fn ends<T: Exact>(items: [T], end: [T]) -> Bool {
  end.size <= items.size and items[items.size - end.size..] == end
}

spec fn occurs(steps: [Step], run: [Step]) -> Bool {
  run.size == 0 or any at in 0..=steps.size { begins(steps[at..], run) }
}

// The two times don't overlap.
pub spec fn occurs_twice(steps: [Step], run: [Step]) -> Bool {
  any at in 0..=steps.size { occurs(steps[..at], run) and begins(steps[at..], run) }
}

// The run ends with the steps that were just taken, or else just before them.
pub spec fn Run.has_just_ended(self, before: [Step], taken: [Step]) -> Bool {
  ends(before + taken, @steps()) or ends(before, @steps())
}

pub fn Trail.new() -> Trail { Trail {} }

// Adds what one typed line did. Returns a repeated run, if one has just ended.
pub fn Trail.record(edit self, part: [Step]) -> Run? {
  claim @history() == (old self).history() + part
  claim if result is some(run) { occurs_twice(@history(), run.steps()) }
  claim if result is some(run) { run.has_just_ended((old self).history(), part) }
  claim if result is some(run) { run.is_long_enough() and run.keeps_days_whole() }

  // A run that's long enough is never dropped. It grows if it can, and otherwise it's reported.
  claim if (old @run).is_long_enough() and part.size > 0 {
    steps = (old @run).steps()
    if occurs(old @earlier, steps + part) and may_join(steps, part) {
      (result else @run).parts == old @run.parts + [part]
    } else {
      result == old @run
    }
  }

  // A run isn't kept back once it has reached work or sleep, or has been done twice in a row.
  claim if @run.is_long_enough() and part.size > 0 {
    not ends_in_work_or_sleep(@run.steps()) and not ends(@earlier, @run.steps())
  }

  claim if part.size == 0 { result is none and identical(self, old self) }

  if part.is_empty() { return none }

  // A run that is too short to offer mustn't use up the first step of a real one.
  if @run.parts.size >= 2 and not @run.is_worth_offering() and not @is_continued_by(part) {
    @shorten_run()
  }

  if @is_continued_by(part) {
    @run.parts.push(part)
    return if @is_at_a_pause() { @end_run() } else { none }
  }

  ended = @end_run()
  @begin_run(part)
  ended
}

fn Trail.is_continued_by(self, part: [Step]) -> Bool {
  steps = @run.steps()
  can_join = match steps.last()?.command {
    // Only a morning goes on, and only by whole lines that end in work or sleep, so that an evening
    // can be a habit by itself.
    some(:work) => goes_out_before_bed(steps) and last_is_work_or_sleep(part)
    // Only whole days join up, so that the next morning is left to begin a day of its own.
    some(:sleep) => works_before_bed(steps) and part.last()?.command == :sleep
    else => true
  }

  can_join and contains(@earlier, steps + part)
}

// A run pauses at work or sleep, or when it has been done twice in a row.
fn Trail.is_at_a_pause(self) -> Bool {
  steps = @run.steps()
  @run.is_worth_offering() and (last_is_work_or_sleep(steps) or @earlier.ends_with(steps))
}

// Begins the run again from its last part.
fn Trail.shorten_run(edit self) {
  claim @history() == (old self).history()

  var run = replace(edit @run, Run {})
  last = run.parts.pop() else panic("only a run of two parts is shortened")
  @earlier.extend(run.steps())
  @begin_run(last)
}

fn Trail.begin_run(edit self, part: [Step]) {
  require @run.parts.is_empty()
  proved require part.size > 0
  claim @history() == (old self).history() + part

  if contains(@earlier, part) { @run.parts.push(part) } else { @earlier.extend(part) }
}

fn Trail.end_run(edit self) -> Run? {
  claim @history() == (old self).history()
  claim if result is some(ended) { occurs_twice(@history(), ended.steps()) }
  claim if result is some(ended) { ends(@history(), ended.steps()) }

  run = replace(edit @run, Run {})
  spec start = @earlier.size
  @earlier.extend(run.steps())
  prove occurs(@history()[..start], run.steps()) and begins(@history()[start..], run.steps())
  if run.is_worth_offering() { run } else { none }
}

fn last_is_work_or_sleep(steps: [Step]) -> Bool {
  steps.last() is some(last) and last.command is :work | :sleep
}

// The clerk may dawdle first, but going to bed would make it an evening.
fn goes_out_before_bed(steps: [Step]) -> Bool {
  claim result == leaves_home_before_sleep(steps)

  from_home_before_bed(steps, step => step.to != :home)
}

fn works_before_bed(steps: [Step]) -> Bool {
  claim result == begins_a_working_day(steps)

  from_home_before_bed(steps, step => step.command == :work)
}

// Whether the steps begin at home, and come to a goal before any sleep.
fn from_home_before_bed(steps: [Step], is_goal: fn(Step) -> Bool) -> Bool {
  for step in steps {
    if step.command == :sleep { return false }
    if is_goal(step) { return steps[0].from == :home }
  }

  false
}

fn contains(steps: [Step], run: [Step]) -> Bool {
  claim result == occurs(steps, run)

  for at in 0..=steps.size {
    if steps[at..].starts_with(run) { return true }
  }

  false
}
