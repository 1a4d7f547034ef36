// Why a new mark enforces a link for all possible times.
part of mending

// `after` is `before` with this mark put in at `place`, under an id of its own.
spec fn inserts(before: Job, after: Job, place: Place, mark: Mark) -> Bool {
  has_same_headings(after, before)
    and after.has_place(place)
    and after.step(place).action == :wait(mark)
    and before.place_of(after.step(place).id) is none
    and every p, program in before.programs { after.steps_but(place, p) == program.steps }
}

proof fn new_mark_mends(
  before: Job,
  halfway: Job,
  after: Job,
  link: Link,
  mark: Mark,
  below: Place,
  above: Place,
) {
  require not before.has_mark(mark) and below.program != above.program
  require inserts(before, halfway, below, mark) and inserts(halfway, after, above, mark)
  require before.place_of(link.earlier) is some(earlier)
    and before.place_of(link.later) is some(later)
    and is_between(earlier, later, below, above)
  claim only_adds_marks(before, after) and is_assured(after, link)

  prove every p in 0..before.programs.size {
    before.without_new_marks(after.programs[p].steps) == before.programs[p].steps
  } by {
    new_mark_is_left_out(
      before,
      after.programs[p].steps,
      p,
      mark,
      if p == below.program { below } else { above },
    )
  }

  step_is_still_found(before, halfway, below, mark, link.earlier)
  step_is_still_found(halfway, after, above, mark, link.earlier)
  step_is_still_found(before, halfway, below, mark, link.later)
  step_is_still_found(halfway, after, above, mark, link.later)
  if after.place_of(link.earlier) is some(earlier) and after.place_of(link.later) is some(later) {
    prove every other: Plan {
      if has_same_marks(after, other.job) { precedes(other.timeline, earlier, later) }
    } by {
      mark_holds_back(other, earlier, later, mark, below, above)
    }
  }
}

proof fn new_mark_is_left_out(before: Job, steps: [Step], p: Int, mark: Mark, place: Place) {
  require 0 <= p < before.programs.size and not before.has_mark(mark)
  require if p == place.program {
    0 <= place.index < steps.size
      and steps[place.index].action == :wait(mark)
      and steps[..place.index] + steps[place.index + 1..] == before.programs[p].steps
  } else {
    steps == before.programs[p].steps
  }

  claim before.without_new_marks(steps) == before.programs[p].steps

  prove before.without_new_marks(before.programs[p].steps) == before.programs[p].steps

  if p == place.program {
    prove steps == steps[..place.index] + [steps[place.index]] + steps[place.index + 1..]
  }
}

proof fn step_is_still_found(before: Job, after: Job, inserted: Place, mark: Mark, id: Int) {
  require inserts(before, after, inserted, mark)
  claim if before.place_of(id) is some(was) {
    after.place_of(id) is some(now)
      and now.program == was.program
      and now.index
        == was.index
          + if was.program == inserted.program and was.index >= inserted.index { 1 } else { 0 }
  }
}

// A mark that's used just once in each of two columns holds what's below it in one for what's above
// it in the other.
proof fn mark_holds_back(
  plan: Plan,
  earlier: Place,
  later: Place,
  mark: Mark,
  below: Place,
  above: Place,
) {
  require plan.job.has_place(below) and plan.job.has_place(above) and plan.job.has_place(earlier)
  require earlier.program == below.program and earlier.index < below.index
  require later.program == above.program and above.index < later.index
  require plan.job.step(above).action == :wait(mark)
  require every i, step in plan.job.programs[below.program].steps {
    (step.action == :wait(mark)) == (i == below.index)
  }

  claim precedes(plan.timeline, earlier, later)

  if later.index < plan.timeline.times[later.program].size {
    prove plan.job.programs[below.program].steps[below.index].action == :wait(mark)
    no_mark_is_passed_early(plan, above, mark, below.program)
    times_ascend(plan, later.program, above.index + 1, later.index)
    times_ascend(plan, earlier.program, earlier.index + 1, below.index)
  }
}
