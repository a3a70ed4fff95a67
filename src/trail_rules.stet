// Which runs have to be found. These rules are written apart from the code that finds them, so that
// one slip can't change both.
part of trail

spec fn Run.is_long_enough(self) -> Bool { @steps().size >= 3 and @parts.size >= 2 }

spec fn ends_in_work_or_sleep(steps: [Step]) -> Bool {
  steps.size > 0 and steps[steps.size - 1].command is :work | :sleep
}

spec fn ends_in_sleep(steps: [Step]) -> Bool {
  steps.size > 0 and steps[steps.size - 1].command == :sleep
}

spec fn begins_a_working_day(steps: [Step]) -> Bool {
  steps.size > 0 and steps[0].from == :home and any work in 0..steps.size {
    steps[work].command == :work and every at in 0..work { steps[at].command != :sleep }
  }
}

// If it goes on past a line that ends in sleep, it's made of whole days.
pub spec fn Run.keeps_days_whole(self) -> Bool {
  has_night_between_lines = any at in 0..@parts.size - 1 { ends_in_sleep(@parts[at]) }
  steps = joined(@parts)
  not has_night_between_lines or (begins_a_working_day(steps) and ends_in_sleep(steps))
}

spec fn leaves_home_before_sleep(steps: [Step]) -> Bool {
  steps.size > 0 and steps[0].from == :home and any out in 0..steps.size {
    steps[out].to != :home and every at in 0..=out { steps[at].command != :sleep }
  }
}

// Whether a run may go on from these steps to the next line's.
spec fn may_join(steps: [Step], next: [Step]) -> Bool {
  if ends_in_sleep(steps) { return begins_a_working_day(steps) and ends_in_sleep(next) }

  not ends_in_work_or_sleep(steps)
    or (leaves_home_before_sleep(steps) and ends_in_work_or_sleep(next))
}

spec fn joined(parts: [List<Step>]) -> [Step] { parts.flat_map(part => part) }

// The clerk does again, line by line, something that was done before. Then, whatever came before, a
// run that takes in its first line is reported on the way, or else all of it is in the run that's
// still growing. The program never calls this.
pub fn no_repeat_is_missed(take trail: Trail, lines: [List<Step>]) -> Bool {
  proved require occurs(trail.history(), joined(lines))
  proved require every at, line in lines { line.size > 0 and may_join(joined(lines[..at]), line) }
  claim result

  spec past = trail.history()
  for at, line in lines {
    // The record is what came before, and then the repeat so far.
    invariant trail.history() == past + joined(lines[..at])

    // Until it's reported, the run that's growing has all of the repeat so far.
    invariant ends(trail.run.parts, lines[..at])

    if trail.record_again(proof_only(past), lines[..at], line) is some(run) {
      if run.parts.ends_with(lines[..at + 1]) { return true }
      if at > 0 and run.parts.ends_with(lines[..at]) { return true }
    }
  }

  trail.run.parts.ends_with(lines)
}

// One turn of that loop: the lines in `done` and then `line` repeat something in `past`.
fn Trail.record_again(
  edit self,
  past: ProofOnly<List<Step>>,
  done: [List<Step>],
  line: List<Step>,
) -> Run? {
  proved require @history() == past + joined(done) and ends(@run.parts, done)
  proved require line.size > 0
    and may_join(joined(done), line)
    and occurs(past, joined(done) + line)
  claim @history() == (old self).history() + line
  claim ends(@run.parts, done + [line])
    or (result is some(run)
      and (ends(run.parts, done + [line]) or (done.size > 0 and ends(run.parts, done))))

  prove if done.size == 0 { occurs(@history(), line) }
  prove if done.size == @run.parts.size { @run.parts == done and @earlier == past }
  prove if done.size == 1 and @run.parts.size == 2 {
    @earlier + @run.parts[0] == past and joined(done) == @run.parts[1]
  }

  prove occurs(past, joined(done))
  proof every_line_has_a_step(@run.parts)
  @record(line)
}

proof fn every_line_has_a_step(lines: [List<Step>]) {
  require every line in lines { line.size > 0 }
  claim joined(lines).size >= lines.size

  if lines.size > 0 { every_line_has_a_step(lines[..lines.size - 1]) }
}
