// Why a column's order, or one run in which only one program's operations take any time, speaks for
// all possible times.
part of precedence

proof fn column_order_holds(job: Job, earlier: Place, later: Place) {
  require job.has_place(earlier) and job.has_place(later) and earlier.program == later.program
  claim if earlier.index < later.index { always_precedes(job, earlier, later) }

  prove every other: Plan {
    if earlier.index < later.index
        and has_same_marks(job, other.job)
        and later.index < other.timeline.times[later.program].size {
      precedes(other.timeline, earlier, later)
    }
  } by {
    times_ascend(other, later.program, earlier.index + 1, later.index)
  }
}

spec fn is_probe(probe: Plan, job: Job, timed: Int) -> Bool {
  has_same_marks(job, probe.job)
    and is_settled(probe.timeline)
    and every p, track in probe.timeline.tracks {
      every beat in track {
        if beat is :work(time) {
          if p == timed { time > 0 } else { time == 0 }
        }
      }
    }
}

spec fn is_settled(timeline: Timeline) -> Bool {
  every p in 0..timeline.tracks.size { timeline.is_finished(p) or timeline.is_held(p) }
}

spec fn has_same_waits(probe: Timeline, real: Timeline) -> Bool {
  probe.tracks.size == real.tracks.size and every p in 0..real.tracks.size {
    probe.tracks[p].size == real.tracks[p].size and every i in 0..real.tracks[p].size {
      match real.tracks[p][i] {
        :wait(_) => probe.tracks[p][i] == real.tracks[p][i]
        :work(duration) => duration >= 0 and probe.tracks[p][i] is :work(_)
      }
    }
  }
}

proof fn probe_speaks_for_all_times(job: Job, probe: Plan, earlier: Place, later: Place) {
  require job.has_operation_at(earlier) and job.has_place(later)
  require is_probe(probe, job, earlier.program)
  claim precedes(probe.timeline, earlier, later) == always_precedes(job, earlier, later)

  prove every other: Plan {
    if precedes(probe.timeline, earlier, later)
        and has_same_marks(job, other.job)
        and later.index < other.timeline.times[later.program].size {
      precedes(other.timeline, earlier, later)
    }
  } by {
    same_marks_make_same_waits(job, probe, other)
    probe_gets_as_far(probe.timeline, other.timeline, later.program, later.index)
    prove probe.timeline.tracks[earlier.program][earlier.index] is :work(time) and time > 0
    delay_is_passed_on(job, probe, other, earlier, later.program, later.index)
  }
}

proof fn same_marks_make_same_waits(job: Job, probe: Plan, other: Plan) {
  require has_same_marks(job, probe.job) and has_same_marks(job, other.job)
  claim has_same_waits(probe.timeline, other.timeline)
}

// Where a program gets stuck doesn't depend on the times.
proof fn probe_gets_as_far(probe: Timeline, real: Timeline, p: Int, i: Int) {
  require has_same_waits(probe, real) and is_settled(probe)
  require 0 <= p < real.times.size and 0 <= i < real.times[p].size
  claim i < probe.times[p].size
  decreases real.turns.of[p][i]

  if i == 0 { return }
  probe_gets_as_far(probe, real, p, i - 1)
  if real.tracks[p][i - 1] is :wait(meeting) {
    prove every q in 0..probe.tracks.size { not probe.is_missing(q, meeting) } by {
      prove probe.tracks[q].find(:wait(meeting)) == real.tracks[q].find(:wait(meeting))
      prove is_partner(probe.tracks[q], meeting) == is_partner(real.tracks[q], meeting)
      if real.tracks[q].find(:wait(meeting)) is some(j) { probe_gets_as_far(probe, real, q, j) }
    }
  }
}

// Follows a delay in the probe back to `earlier`, by way of whichever partner came last to a mark.
proof fn delay_is_passed_on(job: Job, probe: Plan, real: Plan, earlier: Place, p: Int, i: Int) {
  require has_same_waits(probe.timeline, real.timeline) and is_probe(probe, job, earlier.program)
  require 0 <= p < probe.timeline.times.size and 0 <= i < probe.timeline.times[p].size
  require job.has_place(earlier) and earlier.index < probe.timeline.times[earlier.program].size
  require probe.timeline.times[p][i] > probe.timeline.times[earlier.program][earlier.index]
  claim precedes(real.timeline, earlier, Place { program: p, index: i })
  decreases real.timeline.turns.of[p].get(i) else 0

  if i >= real.timeline.times[p].size { return }
  if p == earlier.program {
    if i <= earlier.index {
      times_ascend(probe, p, i, earlier.index)
    } else {
      times_ascend(real, p, earlier.index + 1, i)
    }

    return
  }

  times_ascend(probe, earlier.program, 0, earlier.index)
  (probed, timed) = (probe.timeline, real.timeline)
  match timed.tracks[p][i - 1] {
    :work(_) => delay_is_passed_on(job, probe, real, earlier, p, i - 1)
    :wait(meeting) => {
      prove every q in 0..probed.tracks.size {
        if arrival(probed.tracks[q], probed.times[q], meeting) == probed.times[p][i] {
          precedes(timed, earlier, Place { program: p, index: i })
        }
      } by {
        prove probed.tracks[q].find(:wait(meeting)) == timed.tracks[q].find(:wait(meeting))
        prove is_partner(timed.tracks[q], meeting)
        if timed.tracks[q].find(:wait(meeting)) is some(j) {
          delay_is_passed_on(job, probe, real, earlier, q, j)
        }
      }
    }
  }
}
