// Whether a column's order or the marks make one operation end before another starts, however long
// the operations take.
import ./job { Job, Place, Program, Step, has_same_marks }
import ./operation { Operation }
import ./plan { Plan, times_ascend }
import ./timeline { Timeline, arrival, is_partner }

part proofs/precedence

pub spec fn always_precedes(job: Job, earlier: Place, later: Place) -> Bool {
  opaque
  every other: Plan {
    if has_same_marks(job, other.job) { precedes(other.timeline, earlier, later) }
  }
}

// If `later` is reached at all, `earlier` has been left by then.
pub spec fn precedes(timeline: Timeline, earlier: Place, later: Place) -> Bool {
  if timeline.times.get(later.program)?.get(later.index) is some(start) {
    timeline.times.get(earlier.program)?.get(earlier.index + 1) is some(end) and end <= start
  } else {
    true
  }
}

pub spec fn has_operation_at(job: Job, place: Place) -> Bool {
  job.has_place(place) and job.step(place).action is :run(_)
}

pub fn is_enforced(job: Job, earlier: Place, later: Place) -> Bool {
  require job.has_place(earlier) and job.has_place(later) and job.step(earlier).action is :run(_)
  claim result == always_precedes(job, earlier, later)

  probe = probe_of(job, earlier.program)
  proof probe_speaks_for_all_times(job, probe, earlier, later)
  shows_order(probe, earlier, later)
}

// The job with only one program's operations taking any time. Whatever starts after one of those
// has ended must then have waited for it.
fn probe_of(job: Job, timed: Int) -> Plan {
  claim is_probe(result, job, timed)

  Plan(Job {
    programs: List.filled_by(job.programs.size, p => Program {
      steps: job.programs[p].steps.map(step => stand_in(step, p == timed)),
    }),
  })
}

fn stand_in(step: Step, takes_time: Bool) -> Step {
  claim result.mark() == step.mark()
  claim if result.action is :run(operation) { (operation.duration() > 0) == takes_time }

  if step.action is :wait(_) { return step }
  Step { id: step.id, action: :run(Operation { extra: if takes_time { 1 } else { 0 } }) }
}

fn shows_order(probe: Plan, earlier: Place, later: Place) -> Bool {
  claim result == precedes(probe.timeline, earlier, later)

  start = probe.timeline.times[later.program].get(later.index) else return true
  probe.timeline.times[earlier.program].get(earlier.index + 1) is some(end) and end <= start
}
