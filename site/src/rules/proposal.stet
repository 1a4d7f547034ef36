// The search for moves may try anything, since all that it offers has to become a Proposal here.
import ./clashes { clashes, has_clash }
import ./job { Job, Place, Program, Step, has_same_headings }
import ./operation { Hundredths }
import ./pairs { Pair, overlap }
import ./plan { Plan }
import ./precedence { Precedence, are_kept_apart }
import ./prerequisites { Link, is_assured, is_met, is_stated, links, standing }

// The job as it would be with the operation `id` moved, and with any marks that the move needs.
pub type Proposal {
  pub readonly original: Plan,
  pub readonly id: Int,
  pub readonly from: Place,
  pub readonly to: Place,
  pub readonly plan: Plan,
  pub readonly cycle: Hundredths,
}
  claim @plan.cycle() == @cycle
  claim @original.job.has_place(@from) and @plan.job.has_place(@to)
  // The operation is on, and goes unaltered to another column, which can reach its spindle.
  claim @plan.job.step(@to) == @original.job.step(@from)
    and @plan.job.step(@to).id == @id
    and @to.program != @from.program
    and @plan.job.step(@to).action is :run(operation)
    and not operation.is_off
    and @plan.job.programs[@to.program].reach.allows(operation.drive)
  claim keeps_the_rest(@original.job, @from, @plan.job, @to)
  claim respects_prerequisites(@original.job, @plan)
  claim worsens_no_clash(@original, @plan)
  claim keeps_conflicts_apart(@original.job, @plan.job)

// Every other operation, and each of the setter's marks, stays in its column in its typed order.
// All that's added is marks with new numbers.
spec fn keeps_the_rest(original: Job, from: Place, job: Job, to: Place) -> Bool {
  opaque
  has_same_headings(original, job) and every p in 0..job.programs.size {
    original.without_new_marks(job.steps_but(to, p)) == original.steps_but(from, p)
  }
}

// Every prerequisite that was stated before the move holds after it, whatever the times. That
// includes those of an operation that's off, and those that name it, since it may be switched on.
spec fn respects_prerequisites(original: Job, plan: Plan) -> Bool {
  opaque
  every link: Link {
    if is_stated(original, link) { is_met(plan, link) and is_assured(plan.job, link) }
  }
}

// Two operations only clash after the move if they did before it, over the same thing, and for at
// least as long.
spec fn worsens_no_clash(original: Plan, plan: Plan) -> Bool {
  opaque
  every clash: Pair {
    if has_clash(plan, clash) {
      any known: Pair {
        has_clash(original, known) and known.id() == clash.id() and overlap(clash) <= overlap(known)
      }
    }
  }
}

// Two operations that conflict over anything, and were kept apart, still are. Either may go first.
spec fn keeps_conflicts_apart(original: Job, job: Job) -> Bool {
  opaque
  every one: Place {
    every other: Place {
      if original.has_operation_at(one) and original.has_operation_at(other) {
        stays_apart(original, job, one, other)
      }
    }
  }
}

spec fn stays_apart(original: Job, job: Job, one: Place, other: Place) -> Bool {
  opaque
  if original.are_rivals(one, other) and are_kept_apart(original, one, other) {
    original.has_place(one)
      and original.has_place(other)
      and job.place_of(original.step(one).id) is some(a)
      and job.place_of(original.step(other).id) is some(b)
      and are_kept_apart(job, a, b)
  } else {
    true
  }
}

pub fn Proposal.checked(original: Plan, from: Place, take plan: Plan) -> Proposal? {
  claim if result is some(made) {
    identical(made.original, original) and made.from == from and identical(made.plan, old plan)
  }

  cycle = try plan.cycle()
  step = original.job.step(from)
  to = try plan.job.place_of(step.id)
  is_sound = to.program != from.program
    and plan.job.step(to) == step
    and not step.is_off()
    and plan.job.programs[to.program].reach.allows((try step.operation()).drive)
    and is_rest_kept(original.job, from, plan.job, to)
    and not has_worse_clash(original, plan)
    and are_conflicts_kept_apart(original.job, plan.job)
    and are_links_assured(original.job, plan)
  if is_sound { Proposal { original, id: step.id, from, to, plan, cycle } } else { none }
}

fn is_rest_kept(original: Job, from: Place, job: Job, to: Place) -> Bool {
  require original.has_place(from) and job.has_place(to)
  claim if result { keeps_the_rest(original, from, job, to) }

  var before = copy original, after = copy job
  _ = before.programs[from.program].steps.remove(from.index)
  _ = after.programs[to.program].steps.remove(to.index)
  after.programs = after.programs.map(program => Program {
    ..program,
    steps: drop_new_marks(original, program.steps),
  })

  before == after
}

fn drop_new_marks(original: Job, steps: [Step]) -> List<Step> {
  claim result == original.without_new_marks(steps)

  known = original.marks()
  steps.filter(step => if step.action is :wait(mark) { known.has(mark) } else { true })
}

fn has_worse_clash(original: Plan, plan: Plan) -> Bool {
  claim result or worsens_no_clash(original, plan)

  known = clashes(original)
  clashes(plan).any(clash => not known.any(other => clash.is_no_worse_than(other)))
}

fn are_conflicts_kept_apart(original: Job, job: Job) -> Bool {
  claim if result { keeps_conflicts_apart(original, job) }

  (before, after) = (Precedence(original), Precedence(job))
  places =
    original.operation_places().map(was => Placed { was, now: job.place_of(original.step(was).id) })

  for one in places {
    for other in places {
      if not is_pair_kept_apart(before, after, one, other) { return false }
    }
  }

  prove every one in places {
    every other in places { stays_apart(original, job, one.was, other.was) }
  }

  true
}

// An operation's place before the move, and after it.
data Placed { was: Place, now: Place? }

spec fn is_placed(original: Job, job: Job, placed: Placed) -> Bool {
  original.has_operation_at(placed.was) and placed.now == job.place_of(original.step(placed.was).id)
}

fn is_pair_kept_apart(before: Precedence, after: Precedence, one: Placed, other: Placed) -> Bool {
  proved require is_placed(before.job, after.job, one) and is_placed(before.job, after.job, other)
  claim if result { stays_apart(before.job, after.job, one.was, other.was) }

  if not before.keeps_apart(one.was, other.was) { return true }
  is_still_apart = one.now is some(a)
    and other.now is some(b)
    and after.job.has_operation_at(a)
    and after.job.has_operation_at(b)
    and after.keeps_apart(a, b)

  // Whether they conflict is the slowest to find out, and seldom matters.
  is_still_apart or not before.job.has_rivals_at(one.was, other.was)
}

fn are_links_assured(original: Job, plan: Plan) -> Bool {
  claim if result { respects_prerequisites(original, plan) }

  links(original).all(link => standing(plan, link) == :assured)
}

pub fn Proposal.new_marks(self) -> List<Int> {
  before = @original.job.marks()
  @plan.job.marks().filter(mark => not before.has(mark))
}
