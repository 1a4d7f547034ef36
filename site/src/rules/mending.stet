// Mends a clash, a near miss or a prerequisite, with a wait mark that makes one operation wait for
// another.
import ./editing
import ./findings { Finding, findings }
import ./job { Job, Mark, Place, Step, has_same_headings, has_same_marks }
import ./order { Order }
import ./plan { Plan, no_mark_is_passed_early, times_ascend }
import ./precedence { precedes }
import ./prerequisites { Link, is_assured }

part proofs/mending

// The order that a new wait mark can enforce to mend a finding. Of two that conflict, the one that
// starts second is the one to wait, unless the prerequisites need it to go first.
pub fn remedy(plan: Plan, finding: Finding) -> Link? {
  cures(finding).first_where(link => enforce(plan, link) is not none)
}

fn cures(finding: Finding) -> List<Link> {
  match finding {
    :clash(pair) | :near_miss(pair, _) => either_order(pair.first.id, pair.second.id)
    :too_early(link) | :unenforced(link) => [link]
    else => []
  }
}

fn either_order(first: Int, second: Int) -> List<Link> {
  [Link { earlier: first, later: second }, Link { earlier: second, later: first }]
}

// Adds the wait mark for a remedy. The job may have been edited since that was offered, so it's
// left alone if the pair has been cured, or if no mark can mend it.
pub fn mend(edit job: Job, link: Link) {
  claim job == old job or (only_adds_marks(old job, job) and is_assured(job, link))
  claim job == old job or any plan: Plan { plan.job == job and plan.cycle() is not none }

  now = Plan(job)
  if needs_mending(now, link) and enforce(now, link) is some(marked) { job = marked.job }
}

// Whether the checks still find something that this order would mend, even if it's only among the
// pairs that a warning counts.
fn needs_mending(plan: Plan, link: Link) -> Bool {
  findings(plan).any(finding => match finding {
    :near_miss(_, _) =>
      finding.lucky_pairs().any(((_, one, other)) => either_order(one, other).has(link))
    else => cures(finding).has(link)
  })
}

// Every operation and mark is as it was, in its column and in order, among marks with new numbers.
spec fn only_adds_marks(before: Job, after: Job) -> Bool {
  has_same_headings(before, after) and every p, program in before.programs {
    before.without_new_marks(after.programs[p].steps) == program.steps
  }
}

// Adds the wait mark that enforces a link for the least time. It's none if every such mark would
// make a deadlock, or rule out a stated prerequisite.
pub fn enforce(plan: Plan, link: Link) -> Plan? {
  claim if result is some(marked) {
    only_adds_marks(plan.job, marked.job)
      and is_assured(marked.job, link)
      and marked.cycle() is not none
  }

  earlier = try plan.job.place_of(link.earlier)
  later = try plan.job.place_of(link.later)
  if earlier.program == later.program or plan.cycle() is none { return none }

  (below, above) = try cheapest(plan, open_gaps(plan, earlier, later))
  with_mark(plan, link, below, above)
}

// Each pair of a gap below `earlier` and one above `later`, such that nothing above either of them
// has to come after something below the other.
fn open_gaps(plan: Plan, earlier: Place, later: Place) -> List<(Place, Place)> {
  claim every gap in result { is_between(earlier, later, gap.0, gap.1) }

  order = Order(plan)
  needed_by_later = List.filled_by(later.index + 1, index => {
    order.steps_needed(Place { ..later, index })[earlier.program]
  })

  var gaps = List<(Place, Place)>()
  for index in earlier.index + 1..=plan.job.programs[earlier.program].steps.size {
    below = Place { ..earlier, index }
    for above in reverse order.steps_needed(below)[later.program]..=later.index {
      if needed_by_later[above] <= index { gaps.push((below, Place { ..later, index: above })) }
    }
  }

  gaps
}

// The pair of gaps where the longest chain through a mark would be shortest.
fn cheapest(plan: Plan, gaps: [(Place, Place)]) -> (Place, Place)? {
  claim if result is some(pair) { gaps.has(pair) }

  reached = plan.timeline.times
  remaining = plan.timeline.remaining()
  gaps.min_by(((a, b)) => {
    max(reached[a.program][a.index], reached[b.program][b.index])
      + max(remaining[a.program][a.index], remaining[b.program][b.index])
  })
}

spec fn is_between(earlier: Place, later: Place, below: Place, above: Place) -> Bool {
  below.program == earlier.program
    and below.index > earlier.index
    and above.program == later.program
    and above.index <= later.index
}

fn with_mark(plan: Plan, link: Link, below: Place, above: Place) -> Plan? {
  proved require below.program != above.program
    and plan.job.place_of(link.earlier) is some(earlier)
    and plan.job.place_of(link.later) is some(later)
    and is_between(earlier, later, below, above)
  claim if result is some(marked) {
    only_adds_marks(plan.job, marked.job)
      and is_assured(marked.job, link)
      and marked.cycle() is not none
  }

  var job = copy plan.job
  mark = try editing.unused_mark(job)
  editing.insert(edit job, below, :wait(mark))
  spec halfway = job
  editing.insert(edit job, above, :wait(mark))
  proof new_mark_mends(plan.job, halfway, job, link, mark, below, above)
  marked = Plan(job)
  if marked.cycle() is none { none } else { marked }
}
