// Gathers all that's wrong with a plan, with the worst first.
import ./clashes { Clash, clashes }
import ./deadlock { Hold, circle, holds }
import ./plan { Plan }
import ./prerequisites { Link, links, standing }

pub type Finding =
  | circular_wait(List<Hold>)
  | stuck(Hold)
  | clash(Clash)
  | too_early(Link)
  | untimed(id: Int)
  | unenforced(Link)
  | out_of_reach(id: Int)
  | lone_mark(mark: Int, program: Int)

pub fn findings(plan: Plan) -> List<Finding> {
  found = about_marks(plan)
    + clashes(plan).map(clash => Finding.clash(clash))
    + about_prerequisites(plan)
    + about_operations(plan)
  found.sorted_by(finding => not finding.is_fault())
}

// With a fault, the job can't run as it's shown. The rest are warnings.
pub fn Finding.is_fault(self) -> Bool {
  self is not (:unenforced(_) | :out_of_reach(_) | :lone_mark(_, _))
}

// The order that a wait mark would have to enforce, if one could mend this.
pub fn Finding.remedy(self) -> Link? {
  match self {
    :clash(clash) => Link { earlier: clash.first.id, later: clash.second.id }
    :too_early(link) | :unenforced(link) => link
    else => none
  }
}

pub fn Finding.faults_operation(self, id: Int) -> Bool {
  match self {
    :clash(clash) => clash.first.id == id or clash.second.id == id
    :too_early(link) => link.later == id
    :untimed(untimed) => untimed == id
    else => false
  }
}

fn about_marks(plan: Plan) -> List<Finding> {
  var found = List<Finding>()
  stuck = holds(plan.timeline)
  ring = circle(stuck)
  if not ring.is_empty() { found.push(:circular_wait(ring)) }
  for hold in stuck {
    if not ring.has(hold) { found.push(:stuck(hold)) }
  }

  for mark in plan.job.marks() {
    if plan.job.partners(mark) is [only] { found.push(:lone_mark(mark, only)) }
  }

  found
}

// While a program is stuck, there are no times to judge these by.
fn about_prerequisites(plan: Plan) -> List<Finding> {
  if plan.cycle() is none { return [] }
  links(plan.job).filter_map(link => match standing(plan, link) {
    :broken => some(Finding.too_early(link))
    :by_luck => some(Finding.unenforced(link))
    :assured => none
  })
}

fn about_operations(plan: Plan) -> List<Finding> {
  var found = List<Finding>()
  for program in plan.job.programs {
    for step in program.steps {
      operation = step.operation() else continue
      if operation.is_incomplete() { found.push(:untimed(step.id)) }
      if not program.reach.allows(operation.drive) { found.push(:out_of_reach(step.id)) }
    }
  }

  found
}
