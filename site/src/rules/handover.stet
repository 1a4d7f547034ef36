// When an operation is deleted, those that needed it take over its prerequisites. The checks take
// them to do so while it's off, too.
import ./job { Job, Program, Step }
import ./operation { Operation }
import ./prerequisites { Link, is_stated, links }

part proofs/handover

// Two operations that remain keep any order that the prerequisites gave them, through however many
// others.
pub spec fn keeps_every_order(before: Job, after: Job) -> Bool {
  opaque
  every link: Link {
    every hops: Int {
      if has_operation(after, link.earlier)
          and has_operation(after, link.later)
          and leads_to(before, link.earlier, link.later, hops) {
        leads_to(after, link.earlier, link.later, hops)
      }
    }
  }
}

// Whether at most `hops` prerequisites lead from one operation to the other.
spec fn leads_to(job: Job, earlier: Int, later: Int, hops: Int) -> Bool {
  decreases max(hops, 0)

  earlier == later
    or (hops > 0 and any link: Link {
      link.later == later
        and is_stated(job, link)
        and leads_to(job, earlier, link.earlier, hops - 1)
    })
}

spec fn has_operation(job: Job, id: Int) -> Bool {
  any program in job.programs {
    any step in program.steps { step.id == id and step.action is :run(_) }
  }
}

// `job` is `before` with some steps taken out. An id can be used again, so nothing may go on naming
// an operation that has gone.
pub fn pass_on_prerequisites(edit job: Job, before: Job) {
  claim keeps_every_order(before, job)

  stated = links(before)
  kept = operation_ids(job)
  job.programs = job.programs.map(program => Program {
    ..program,
    steps: program.steps.map(step => taking_over(step, stated, kept)),
  })

  proof orders_are_kept(before, job, stated, kept)
}

// Both operations are on, and one needs the other, directly or by way of some that are off.
pub spec fn is_in_force(job: Job, link: Link) -> Bool {
  opaque
  Link { earlier, later } = link
  not job.is_off(earlier)
    and not job.is_off(later)
    and (is_stated(job, link)
      or (earlier != later and any hops: Int { leads_past_off(job, earlier, later, hops) }))
}

// Whether prerequisites lead from one operation to the other, past at most `hops` that are all off.
spec fn leads_past_off(job: Job, earlier: Int, later: Int, hops: Int) -> Bool {
  decreases max(hops, 0)

  is_stated(job, Link { earlier, later })
    or (hops > 0 and any link: Link {
      link.earlier == earlier
        and is_stated(job, link)
        and job.is_off(link.later)
        and leads_past_off(job, link.later, later, hops - 1)
    })
}

// The prerequisites of the part without the operations that are off.
pub fn links_in_force(job: Job) -> List<Link> {
  claim every link: Link { result.has(link) == is_in_force(job, link) }

  (stated, off) = (links(job), job.off_ids())
  if off.is_empty() { return stated }
  kept = operation_ids(job).filter(id => not off.has(id))
  var found = List<Link>()
  for index, later in kept {
    invariant every link: Link {
      found.has(link) == (kept[..index].has(link.later) and is_in_force(job, link))
    }

    needs = traced(stated, kept, later)
    proof trace_is_in_force(job, stated, kept, needs, later)
    found += needs
      .map(earlier => Link { earlier, later })
      .filter(link => not off.has(link.earlier) and (link.earlier != later or stated.has(link)))
  }

  prove every link: Link {
    if is_in_force(job, link) { kept.has(link.later) }
  } by {
    prove every hops: Int {
      if leads_past_off(job, link.earlier, link.later, hops) { has_operation(job, link.later) }
    } by {
      path_ends_at_operation(job, link.earlier, link.later, hops)
    }
  }

  found
}

fn operation_ids(job: Job) -> List<Int> {
  claim every id: Int { result.has(id) == has_operation(job, id) }

  var ids = List<Int>()
  for program in job.programs {
    for step in program.steps {
      if step.action is :run(_) { ids.push(step.id) }
    }
  }

  ids
}

fn taking_over(step: Step, stated: [Link], kept: [Int]) -> Step {
  claim result.id == step.id and (result.action is :run(_)) == (step.action is :run(_))
  claim has_taken_over(result, stated, kept)

  :run(operation) = step.action else return step
  found = traced(stated, kept, step.id)
  after = found.filter(other => other != step.id and kept.has(other))
  Step { ..step, action: :run(Operation { ..operation, after }) }
}

// An operation and its prerequisites, and in turn the prerequisites of any that aren't kept.
fn traced(stated: [Link], kept: [Int], id: Int) -> List<Int> {
  claim is_trace(result, stated, kept, id) and has_no_strays(result, stated, kept, id)

  var found: List<Int> = [id], next = 0
  while found.get(next) is some(later) {
    invariant every link in stated {
      if found[..next].has(link.later) and (link.later == id or not kept.has(link.later)) {
        found.has(link.earlier)
      }
    }

    if later == id or not kept.has(later) {
      for link in stated {
        if link.later == later { found.push_unique(link.earlier) }
      }
    }

    next += 1
  }

  found
}

spec fn is_trace(found: [Int], stated: [Link], kept: [Int], id: Int) -> Bool {
  found.has(id) and every link in stated {
    if found.has(link.later) and (link.later == id or not kept.has(link.later)) {
      found.has(link.earlier)
    }
  }
}

// Each after the first is a prerequisite of one before it that was followed.
spec fn has_no_strays(found: [Int], stated: [Link], kept: [Int], id: Int) -> Bool {
  found.first() == id and every k in 1..found.size {
    any j in 0..k {
      stated.has(Link { earlier: found[k], later: found[j] })
        and (found[j] == id or not kept.has(found[j]))
    }
  }
}

spec fn has_taken_over(step: Step, stated: [Link], kept: [Int]) -> Bool {
  if step.action is :run(operation) {
    any found: List<Int> {
      is_trace(found, stated, kept, step.id) and every other in found {
        if other != step.id and kept.has(other) { operation.after.has(other) }
      }
    }
  } else {
    true
  }
}
