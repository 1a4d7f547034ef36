// Gathers all that's wrong with a plan, with the worst first.
import ./clashes { clashes, has_clash, never_clashes }
import ./conflicts { Resource }
import ./deadlock { Hold, circle, every_circle_is_reported, holds, is_linked, is_true_of }
import ./handover { is_in_force, links_in_force }
import ./near_misses { conflicts_are_safe, has_near_miss, mentions, near_misses }
import ./operation { Missing }
import ./pairs { Pair, PairId }
import ./plan { Plan }
import ./prerequisites { Link, is_assured, is_met, standing }

pub type Finding =
  | circular_wait(List<Hold>)
  | stuck(Hold)
  | clash(Pair)
  | too_early(Link)
  | untimed(id: Int, missing: Missing)
  | unenforced(Link)
  | near_miss(closest: Pair, others: List<Pair>)  // Each is grouped with the closest.
  | out_of_reach(id: Int)
  | lone_mark(mark: Int, program: Int)

pub fn findings(plan: Plan) -> List<Finding> {
  claim reports_holds(plan, result) and reports_circles(result)
  claim reports_clashes(plan, result) and reports_links(plan, result)
  claim every finding in result { is_real(plan, finding) }

  // A job with no fault finishes, has no untimed cut, lone mark or clash, and meets every
  // prerequisite that's in force.
  claim if every finding in result { not finding.is_fault() } {
    plan.cycle() is not none
      and plan.job.are_cuts_timed()
      and plan.job.are_marks_paired()
      and (every clash: Pair { not has_clash(plan, clash) })
      and every link: Link {
        if is_in_force(plan.job, link) { is_met(plan, link) }
      }
  }

  // If it finishes, and nothing is said of its speeds, or of a tool or an axis, then that's safe
  // whatever the times.
  claim every over: Resource {
    if plan.cycle() is not none and not speaks_of(result, over) { never_clashes(plan.job, over) }
  }

  var found = about_marks(plan)
    + about_clashes(plan)
    + about_prerequisites(plan)
    + about_near_misses(plan)
    + about_operations(plan)
  found.sort_by(finding => not finding.is_fault())

  prove every finding in about_clashes(plan) { found.has(finding) }
  prove reports_clashes(plan, found)
  prove every clash: Pair {
    if has_clash(plan, clash) { speaks_of(found, clash.over) }
  }

  prove every finding in found {
    about_marks(plan).has(finding) or finding is not (:circular_wait(_) | :stuck(_))
  }

  found
}

spec fn speaks_of(found: [Finding], over: Resource) -> Bool {
  any finding in found {
    match finding {
      :clash(clash) => clash.over == over
      :near_miss(closest, _) => closest.over.is_judged_with(over)
      else => false
    }
  }
}

spec fn holds_in(finding: Finding) -> [Hold] {
  match finding {
    :circular_wait(ring) => ring
    :stuck(hold) => [hold]
    else => []
  }
}

// Every stuck program is named.
spec fn reports_holds(plan: Plan, found: [Finding]) -> Bool {
  every p in 0..plan.job.programs.size {
    plan.timeline.is_finished(p) or any finding in found {
      any hold in holds_in(finding) { hold.program == p }
    }
  }
}

// Programs that wait for each other are called a circular wait, and not merely stuck.
spec fn reports_circles(found: [Finding]) -> Bool {
  opaque
  every ring: List<Hold> {
    if every hold in ring {
      is_linked(hold, ring) and any finding in found { holds_in(finding).has(hold) }
    } {
      every hold in ring { not found.has(:stuck(hold)) }
    }
  }
}

spec fn reports_clashes(plan: Plan, found: [Finding]) -> Bool {
  every clash: Pair {
    if has_clash(plan, clash) {
      found.has(:clash(clash))
        or found.has(:clash(Pair { ..clash, first: clash.second, second: clash.first }))
    }
  }
}

// If the job finishes, a prerequisite in force that gets no mention holds whatever the times.
spec fn reports_links(plan: Plan, found: [Finding]) -> Bool {
  every link: Link {
    if plan.cycle() is not none and is_in_force(plan.job, link) {
      if is_met(plan, link) {
        is_assured(plan.job, link) or found.has(:unenforced(link))
      } else {
        found.has(:too_early(link))
      }
    }
  }
}

spec fn is_real(plan: Plan, finding: Finding) -> Bool {
  match finding {
    :circular_wait(ring) => not ring.is_empty()
      and every hold in ring { is_true_of(plan.timeline, hold) and is_linked(hold, ring) }
    :stuck(hold) => is_true_of(plan.timeline, hold)
    :clash(clash) => has_clash(plan, clash)
    :too_early(link) => is_in_force(plan.job, link) and not is_met(plan, link)
    :unenforced(link) => is_in_force(plan.job, link) and not is_assured(plan.job, link)
    :near_miss(closest, others) => has_near_miss(plan, closest)
      and every other in others { has_near_miss(plan, other) }
    :untimed(id, _) | :out_of_reach(id) => plan.job.has_step_on(id)
    :lone_mark(_, _) => true
  }
}

// With a fault, the job can't run as it's shown. The rest are warnings.
pub fn Finding.is_fault(self) -> Bool {
  self is not (:unenforced(_) | :near_miss(_, _) | :out_of_reach(_))
}

// The pairs that a warning finds not kept apart: the one that it names, and those that it counts.
pub fn Finding.lucky_pairs(self) -> List<PairId> {
  :near_miss(closest, others) = self else return []
  [closest.id()] + others.map(miss => miss.id())
}

pub fn Finding.faults_operation(self, id: Int) -> Bool {
  match self {
    :clash(clash) => clash.first.id == id or clash.second.id == id
    :too_early(link) => link.later == id
    :untimed(untimed, _) => untimed == id
    else => false
  }
}

fn about_marks(plan: Plan) -> List<Finding> {
  claim reports_holds(plan, result) and reports_circles(result)
  claim every finding in result { is_real(plan, finding) }
  claim plan.job.are_marks_paired() or any finding in result { finding is :lone_mark(_, _) }

  var found = List<Finding>()
  stuck = holds(plan.timeline)
  ring = circle(stuck)
  if not ring.is_empty() { found.push(:circular_wait(ring)) }
  for hold in stuck {
    if not ring.has(hold) { found.push(:stuck(hold)) }
  }

  for (mark, program) in plan.job.lone_marks() { found.push(:lone_mark(mark, program)) }

  prove every finding in found {
    every hold in holds_in(finding) { stuck.has(hold) }
  }

  prove every hold in stuck {
    any finding in found { holds_in(finding).has(hold) }
  }

  prove every hold in ring { not found.has(:stuck(hold)) }
  prove every group: List<Hold> {
    if every hold in group { stuck.has(hold) and is_linked(hold, group) } {
      every hold in group { ring.has(hold) }
    }
  } by {
    every_circle_is_reported(stuck, group)
  }

  found
}

fn about_clashes(plan: Plan) -> List<Finding> {
  claim reports_clashes(plan, result)
  claim every finding in result { is_real(plan, finding) and finding is :clash(_) }

  clashes(plan).map(clash => Finding.clash(clash))
}

// While a program is stuck, there are no times to judge these by.
fn about_prerequisites(plan: Plan) -> List<Finding> {
  claim reports_links(plan, result)
  claim every finding in result {
    is_real(plan, finding) and finding is :too_early(_) | :unenforced(_)
  }

  if plan.cycle() is none { return [] }
  links_in_force(plan.job).filter_map(link => match standing(plan, link) {
    :broken => some(Finding.too_early(link))
    :by_luck => some(Finding.unenforced(link))
    :assured => none
  })
}

// Each two programs get one finding for their speeds, and one for each tool or axis, so that a job
// without marks isn't flooded.
fn about_near_misses(plan: Plan) -> List<Finding> {
  claim every finding in result { is_real(plan, finding) and finding is :near_miss(_, _) }
  claim every over: Resource {
    if plan.cycle() is not none and not speaks_of(result, over) {
      (any clash: Pair { clash.over == over and has_clash(plan, clash) })
        or never_clashes(plan.job, over)
    }
  }

  if plan.cycle() is none { return [] }
  var found = List<Finding>(), left = near_misses(plan)
  spec all = left
  prove every over: Resource {
    if not mentions(all, over)
        and every clash: Pair { clash.over != over or not has_clash(plan, clash) } {
      never_clashes(plan.job, over)
    }
  } by {
    conflicts_are_safe(plan, over)
  }

  while not left.is_empty() {
    invariant every miss in left { has_near_miss(plan, miss) }
    invariant every finding in found { is_real(plan, finding) and finding is :near_miss(_, _) }
    invariant every over: Resource {
      if mentions(all, over) { mentions(left, over) or speaks_of(found, over) }
    }

    closest = left.remove(0)
    others = left.filter(miss => miss.is_grouped_with(closest))
    left.retain(miss => not miss.is_grouped_with(closest))
    found.push(:near_miss(closest, others))
  }

  found
}

fn about_operations(plan: Plan) -> List<Finding> {
  claim every finding in result {
    is_real(plan, finding) and finding is :untimed(_, _) | :out_of_reach(_)
  }

  claim plan.job.are_cuts_timed() or any finding in result { finding is :untimed(_, _) }

  var found = List<Finding>()
  for program in plan.job.programs {
    for step in program.steps {
      operation = step.operation() else continue
      if operation.is_off { continue }
      if operation.missing() is some(missing) { found.push(:untimed(step.id, missing)) }
      if not program.reach.allows(operation.drive) { found.push(:out_of_reach(step.id)) }
    }
  }

  found
}
