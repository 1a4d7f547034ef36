// A prerequisite says what has to be finished first. The lathe knows nothing of it, so it's only
// safe if the order of a column or the wait marks enforce it.
import ./editing
import ./job { Job, Mark, Place, Step, has_same_headings, has_same_marks }
import ./order { Order }
import ./plan { Plan, no_mark_is_passed_early, times_ascend }
import ./precedence { Precedence, always_precedes, is_enforced, precedes }

part proofs/prerequisites

// These are the ids of a prerequisite and of the operation that needs it.
pub data Link { earlier: Int, later: Int }

pub type Standing =
  | assured  // It holds however long the operations take.
  | by_luck  // It holds with today's times, but nothing enforces it.
  | broken

pub spec fn is_stated(job: Job, link: Link) -> Bool {
  any program in job.programs {
    any step in program.steps {
      step.id == link.later and step.action is :run(operation) and operation.after.has(link.earlier)
    }
  }
}

// With today's times, the prerequisite has ended when the operation that needs it starts.
pub spec fn is_met(plan: Plan, link: Link) -> Bool {
  plan.job.place_of(link.earlier) is some(earlier)
    and plan.job.place_of(link.later) is some(later)
    and plan.job.step(earlier).action is :run(_)
    and later.index + 1 < plan.timeline.times[later.program].size
    and precedes(plan.timeline, earlier, later)
}

// However long each operation takes, the later one can't start until the earlier one has ended.
pub spec fn is_assured(job: Job, link: Link) -> Bool {
  job.place_of(link.earlier) is some(earlier)
    and job.place_of(link.later) is some(later)
    and always_precedes(job, earlier, later)
}

pub fn links(job: Job) -> List<Link> {
  claim every link: Link { result.has(link) == is_stated(job, link) }

  var found = List<Link>()
  for program in job.programs {
    for step in program.steps {
      for earlier in (step.operation() else continue).after {
        found.push(Link { earlier, later: step.id })
      }
    }
  }

  found
}

pub fn standing(plan: Plan, link: Link) -> Standing {
  claim (result != :broken) == is_met(plan, link)
  claim (result == :assured) == (is_met(plan, link) and is_assured(plan.job, link))

  earlier = plan.job.place_of(link.earlier) else return :broken
  later = plan.job.place_of(link.later) else return :broken
  if plan.job.step(earlier).action is :wait(_) or not ends_before(plan, earlier, later) {
    return :broken
  }

  if is_enforced(plan.job, earlier, later) { :assured } else { :by_luck }
}

pub fn is_assured_by(precedence: Precedence, link: Link) -> Bool {
  earlier = precedence.job.place_of(link.earlier) else return false
  later = precedence.job.place_of(link.later) else return false
  precedence.job.has_operation_at(earlier) and precedence.holds(earlier, later)
}

pub fn ends_before(plan: Plan, earlier: Place, later: Place) -> Bool {
  plan.span(earlier) is some(first)
    and plan.span(later) is some(second)
    and first.end <= second.start
}

// Every operation and mark is as it was, in its column and in order, among marks with new numbers.
spec fn only_adds_marks(before: Job, after: Job) -> Bool {
  has_same_headings(before, after) and every p, program in before.programs {
    before.without_new_marks(after.programs[p].steps) == program.steps
  }
}

// Adds a wait mark that enforces a link. If no mark can, the job is left alone.
pub fn mend(edit job: Job, link: Link) {
  claim job == old job or (only_adds_marks(old job, job) and is_assured(job, link))
  claim job == old job or any plan: Plan { plan.job == job and plan.cycle() is not none }

  if enforce(Plan(job), link) is some(marked) { job = marked.job }
}

// Adds the wait mark that enforces a link for the least time. It's none if every such mark would
// make a deadlock, or rule out a stated prerequisite.
pub fn enforce(plan: Plan, link: Link) -> Plan? {
  claim if result is some(marked) {
    only_adds_marks(plan.job, marked.job)
      and is_assured(marked.job, link)
      and marked.cycle() is not none
  }

  earlier = try plan.job.place_of(link.earlier)
  later = try plan.job.place_of(link.later)
  if earlier.program == later.program or plan.cycle() is none { return none }

  (below, above) = try cheapest(plan, open_gaps(plan, earlier, later))
  with_mark(plan, link, below, above)
}

// Each pair of a gap below `earlier` and one above `later`, such that nothing above either of them
// has to come after something below the other.
fn open_gaps(plan: Plan, earlier: Place, later: Place) -> List<(Place, Place)> {
  claim every gap in result { is_between(earlier, later, gap.0, gap.1) }

  order = Order(plan)
  needed_by_later = List.filled_by(later.index + 1, index => {
    order.steps_needed(Place { ..later, index })[earlier.program]
  })

  var gaps = List<(Place, Place)>()
  for index in earlier.index + 1..=plan.job.programs[earlier.program].steps.size {
    below = Place { ..earlier, index }
    for above in reverse order.steps_needed(below)[later.program]..=later.index {
      if needed_by_later[above] <= index { gaps.push((below, Place { ..later, index: above })) }
    }
  }

  gaps
}

// The pair of gaps where the longest chain through a mark would be shortest.
fn cheapest(plan: Plan, gaps: [(Place, Place)]) -> (Place, Place)? {
  claim if result is some(pair) { gaps.has(pair) }

  reached = plan.timeline.times
  remaining = plan.timeline.remaining()
  gaps.min_by(((a, b)) => {
    max(reached[a.program][a.index], reached[b.program][b.index])
      + max(remaining[a.program][a.index], remaining[b.program][b.index])
  })
}

spec fn is_between(earlier: Place, later: Place, below: Place, above: Place) -> Bool {
  below.program == earlier.program
    and below.index > earlier.index
    and above.program == later.program
    and above.index <= later.index
}

fn with_mark(plan: Plan, link: Link, below: Place, above: Place) -> Plan? {
  proved require below.program != above.program
    and plan.job.place_of(link.earlier) is some(earlier)
    and plan.job.place_of(link.later) is some(later)
    and is_between(earlier, later, below, above)
  claim if result is some(marked) {
    only_adds_marks(plan.job, marked.job)
      and is_assured(marked.job, link)
      and marked.cycle() is not none
  }

  var job = copy plan.job
  mark = try editing.unused_mark(job)
  editing.insert(edit job, below, :wait(mark))
  spec halfway = job
  editing.insert(edit job, above, :wait(mark))
  proof new_mark_mends(plan.job, halfway, job, link, mark, below, above)
  marked = Plan(job)
  if marked.cycle() is none { none } else { marked }
}

// An operation, and all that need it, however indirectly. None of them could be its prerequisite.
pub fn with_dependents(job: Job, id: Int) -> List<Int> {
  all = links(job)
  var found: List<Int> = [id]
  while all.first_where(link => found.has(link.earlier) and not found.has(link.later))
      is some(next) {
    found.push(next.later)
  }

  found
}
