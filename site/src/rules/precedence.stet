// Whether a column's order or the marks make one operation end before another starts, however long
// the operations take.
import ./job { Job, Place, Program, Step, has_same_marks }
import ./operation { Operation }
import ./plan { Plan, times_ascend }
import ./timeline { Timeline, arrival, is_partner }

part proofs/precedence

pub spec fn always_precedes(job: Job, earlier: Place, later: Place) -> Bool {
  opaque
  every other: Plan {
    if has_same_marks(job, other.job) { precedes(other.timeline, earlier, later) }
  }
}

// If `later` is reached at all, `earlier` has been left by then.
pub spec fn precedes(timeline: Timeline, earlier: Place, later: Place) -> Bool {
  if timeline.times.get(later.program)?.get(later.index) is some(start) {
    timeline.times.get(earlier.program)?.get(earlier.index + 1) is some(end) and end <= start
  } else {
    true
  }
}

// One of the two always ends before the other starts.
pub spec fn are_kept_apart(job: Job, one: Place, other: Place) -> Bool {
  always_precedes(job, one, other) or always_precedes(job, other, one)
}

// This answers for any pair of a job's operations, at the cost of one probe for each program.
pub type Precedence { pub readonly job: Job, probes: List<Plan> }
  claim @probes.size == @job.programs.size
  claim every p, probe in @probes { is_probe(probe, @job, p) }

pub fn Precedence.new(job: Job) -> Precedence {
  claim identical(result.job, job)

  Precedence { job, probes: List.filled_by(job.programs.size, program => probe_of(job, program)) }
}

pub fn Precedence.holds(self, earlier: Place, later: Place) -> Bool {
  proved require @job.has_operation_at(earlier) and @job.has_place(later)
  claim result == always_precedes(@job, earlier, later)

  proof probe_speaks_for_all_times(@job, @probes[earlier.program], earlier, later)
  shows_order(@probes[earlier.program], earlier, later)
}

pub fn Precedence.keeps_apart(self, one: Place, other: Place) -> Bool {
  proved require @job.has_operation_at(one) and @job.has_operation_at(other)
  claim result == are_kept_apart(@job, one, other)

  @holds(one, other) or @holds(other, one)
}

// This is quicker than a Precedence for a single pair.
pub fn is_enforced(job: Job, earlier: Place, later: Place) -> Bool {
  require job.has_operation_at(earlier) and job.has_place(later)
  claim result == always_precedes(job, earlier, later)

  if earlier.program == later.program and earlier.index < later.index {
    proof column_order_holds(job, earlier, later)
    return true
  }

  probe = probe_of(job, earlier.program)
  proof probe_speaks_for_all_times(job, probe, earlier, later)
  shows_order(probe, earlier, later)
}

// The job with only one program's operations taking any time. Whatever starts after one of those
// has ended must then have waited for it.
fn probe_of(job: Job, timed: Int) -> Plan {
  claim is_probe(result, job, timed)

  Plan(Job {
    programs: List.filled_by(job.programs.size, p => Program {
      steps: job.programs[p].steps.map(step => stand_in(step, p == timed)),
    }),
  })
}

fn stand_in(step: Step, takes_time: Bool) -> Step {
  claim result.mark() == step.mark()
  claim if result.action is :run(operation) { (operation.duration() > 0) == takes_time }

  if step.action is :wait(_) { return step }
  Step { id: step.id, action: :run(Operation { extra: if takes_time { 1 } else { 0 } }) }
}

fn shows_order(probe: Plan, earlier: Place, later: Place) -> Bool {
  claim result == precedes(probe.timeline, earlier, later)

  start = probe.timeline.times[later.program].get(later.index) else return true
  probe.timeline.times[earlier.program].get(earlier.index + 1) is some(end) and end <= start
}
