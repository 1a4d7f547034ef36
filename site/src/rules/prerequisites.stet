// A prerequisite says what has to be finished first. The lathe knows nothing of it, so it's only
// safe if the order of a column or the wait marks enforce it.
import ./job { Job, Place }
import ./plan { Plan }
import ./precedence { Precedence, always_precedes, is_enforced, precedes }

// An order between two operations, by their ids. A prerequisite states one, and a wait mark can
// enforce any, such as one that keeps two speeds apart.
pub data Link { earlier: Int, later: Int }

pub type Standing =
  | assured  // It holds however long the operations take.
  | by_luck  // It holds with today's times, but nothing enforces it.
  | broken

pub spec fn is_stated(job: Job, link: Link) -> Bool {
  any program in job.programs {
    any step in program.steps {
      step.id == link.later and step.action is :run(operation) and operation.after.has(link.earlier)
    }
  }
}

// With today's times, the prerequisite has ended when the operation that needs it starts.
pub spec fn is_met(plan: Plan, link: Link) -> Bool {
  plan.job.place_of(link.earlier) is some(earlier)
    and plan.job.place_of(link.later) is some(later)
    and plan.job.step(earlier).action is :run(_)
    and later.index + 1 < plan.timeline.times[later.program].size
    and precedes(plan.timeline, earlier, later)
}

// However long each operation takes, the later one can't start until the earlier one has ended.
pub spec fn is_assured(job: Job, link: Link) -> Bool {
  job.place_of(link.earlier) is some(earlier)
    and job.place_of(link.later) is some(later)
    and always_precedes(job, earlier, later)
}

pub fn links(job: Job) -> List<Link> {
  claim every link: Link { result.has(link) == is_stated(job, link) }

  var found = List<Link>()
  for program in job.programs {
    for step in program.steps {
      for earlier in (step.operation() else continue).after {
        found.push(Link { earlier, later: step.id })
      }
    }
  }

  found
}

pub fn standing(plan: Plan, link: Link) -> Standing {
  claim (result != :broken) == is_met(plan, link)
  claim (result == :assured) == (is_met(plan, link) and is_assured(plan.job, link))

  earlier = plan.job.place_of(link.earlier) else return :broken
  later = plan.job.place_of(link.later) else return :broken
  if plan.job.step(earlier).action is :wait(_) or not ends_before(plan, earlier, later) {
    return :broken
  }

  if is_enforced(plan.job, earlier, later) { :assured } else { :by_luck }
}

pub fn is_assured_by(precedence: Precedence, link: Link) -> Bool {
  earlier = precedence.job.place_of(link.earlier) else return false
  later = precedence.job.place_of(link.later) else return false
  precedence.job.has_operation_at(earlier) and precedence.holds(earlier, later)
}

fn ends_before(plan: Plan, earlier: Place, later: Place) -> Bool {
  plan.span(earlier) is some(first)
    and plan.span(later) is some(second)
    and first.end <= second.start
}

// An operation, and all that need it, however indirectly. None of them could be its prerequisite.
pub fn with_dependents(job: Job, id: Int) -> List<Int> {
  all = links(job)
  var found: List<Int> = [id]
  while all.first_where(link => found.has(link.earlier) and not found.has(link.later))
      is some(next) {
    found.push(next.later)
  }

  found
}
