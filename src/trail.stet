// Finds the runs of commands that the clerk repeats.
//
// A run grows for as long as all of it has been done before, and is reported once, when it ends.
// Reporting it at every step would bury the story in offers.
import ./park { Place }
import ./world { Step }

const fewest_steps = 3

// Each part is what one typed line did: a single step, or a habit's steps.
pub data Run { parts: List<List<Step>> = [] }

pub fn Run.steps(self) -> List<Step> { @parts.flat_map(part => part) }

// Every place on the route, including both of its ends.
pub fn Run.places(self) -> List<Place> {
  claim every step in @steps() { result.has(step.from) and result.has(step.to) }

  steps = @steps()
  Place.all.filter(place => steps.any(step => step.from == place or step.to == place))
}

fn Run.is_worth_offering(self) -> Bool { @parts.size >= 2 and @steps().size >= fewest_steps }

pub type Trail { earlier: List<Step> = [], run: Run = Run {} }
  claim occurs(@earlier, @run.steps())

// Everything that the clerk has done.
spec fn Trail.history(self) -> [Step] { @earlier + @run.parts.flat_map(part => part) }

spec fn begins(steps: [Step], start: [Step]) -> Bool {
  start.size <= steps.size and steps[..start.size] == start
}

spec fn occurs(steps: [Step], run: [Step]) -> Bool {
  run.size == 0 or any at in 0..=steps.size { steps[at..].starts_with(run) }
}

pub fn Trail.new() -> Trail { Trail {} }

// Adds what one typed line did. Returns a repeated run, if one has just ended.
pub fn Trail.record(edit self, part: [Step]) -> Run? {
  claim @history() == (old self).history() + part

  // The run was done straight after the earlier steps, and once before that among them.
  claim if result is some(run) {
    begins(@history(), old @earlier + run.steps()) and occurs(old @earlier, run.steps())
  }

  if part.is_empty() { return none }

  if @is_continued_by(part) {
    @run.parts.push(part)
    return if @is_at_a_pause() { @end_run() } else { none }
  }

  ended = @end_run()
  if contains(@earlier, part) { @run.parts.push(part) } else { @earlier.extend(part) }
  ended
}

fn Trail.is_continued_by(self, part: [Step]) -> Bool {
  steps = @run.steps()

  // Only whole crossings join up, from a morning on, so that an evening can be a habit by itself.
  if ends_a_crossing(steps) and not (leaves_home(steps[0]) and ends_a_crossing(part)) {
    return false
  }

  contains(@earlier, steps + part)
}

// A run pauses at the end of a crossing, or when it has been done twice in a row.
fn Trail.is_at_a_pause(self) -> Bool {
  steps = @run.steps()
  @run.is_worth_offering() and (ends_a_crossing(steps) or @earlier.ends_with(steps))
}

fn Trail.end_run(edit self) -> Run? {
  run = replace(edit @run, Run {})
  @earlier.extend(run.steps())
  if run.is_worth_offering() { run } else { none }
}

fn ends_a_crossing(steps: [Step]) -> Bool {
  steps.last() is some(last) and last.command is :work | :sleep
}

fn leaves_home(step: Step) -> Bool { step.from == :home and step.to != :home }

fn contains(steps: [Step], run: [Step]) -> Bool {
  claim result == occurs(steps, run)

  for at in 0..=steps.size {
    if steps[at..].starts_with(run) { return true }
  }

  false
}
