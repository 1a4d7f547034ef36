// Why one run, in which only the prerequisite takes any time, speaks for all possible times.
part of prerequisites

proof fn column_order_holds(job: Job, earlier: Place, later: Place) {
  require job.has_place(earlier) and job.has_place(later) and earlier.program == later.program
  claim if earlier.index < later.index { always_precedes(job, earlier, later) }

  prove every other: Plan {
    if earlier.index < later.index
        and has_same_marks(job, other.job)
        and later.index < other.timeline.times[later.program].size {
      precedes(other.timeline, earlier, later)
    }
  } by {
    times_ascend(other, later.program, earlier.index + 1, later.index)
  }
}

// The probe has these tracks' waits, and no work but `earlier` takes any time in it.
spec fn is_probe(probe: [Track], tracks: [Track], earlier: Place) -> Bool {
  probe.size == tracks.size and every p in 0..tracks.size {
    probe[p].size == tracks[p].size and every i in 0..tracks[p].size {
      match tracks[p][i] {
        :wait(_) => probe[p][i] == tracks[p][i]
        :work(duration) => duration >= 0
          and probe[p][i] is :work(time)
          and (time == 0 or (p == earlier.program and i == earlier.index))
      }
    }
  }
}

proof fn probe_speaks_for_all_times(plan: Plan, probe: Timeline, earlier: Place, later: Place) {
  require plan.job.has_place(later) and is_probe(probe.tracks, plan.timeline.tracks, earlier)
  claim if probe.times[later.program].get(later.index) == 1 {
    always_precedes(plan.job, earlier, later)
  }

  prove every other: Plan {
    if probe.times[later.program].get(later.index) == 1 and has_same_marks(plan.job, other.job) {
      precedes(other.timeline, earlier, later)
    }
  } by {
    same_marks_share_a_probe(plan, other, probe.tracks, earlier)
    delay_is_passed_on(probe, other.timeline, earlier, later.program, later.index)
  }
}

proof fn same_marks_share_a_probe(plan: Plan, other: Plan, probe: [Track], earlier: Place) {
  require has_same_marks(plan.job, other.job) and is_probe(probe, plan.timeline.tracks, earlier)
  claim is_probe(probe, other.timeline.tracks, earlier)

  prove every p in 0..probe.size {
    every i in 0..probe[p].size {
      match plan.timeline.tracks[p][i] {
        :wait(_) => other.timeline.tracks[p][i] == plan.timeline.tracks[p][i]
        :work(_) => other.timeline.tracks[p][i] is :work(duration) and duration >= 0
      }
    }
  } by {
    same_marks_meet_alike(plan, other, p, i)
  }
}

// Follows a delay in the probe back to `earlier`, by way of whichever partner came last to a mark.
proof fn delay_is_passed_on(probe: Timeline, real: Timeline, earlier: Place, p: Int, i: Int) {
  require is_probe(probe.tracks, real.tracks, earlier)
  require 0 <= p < probe.times.size and 0 <= i < probe.times[p].size and probe.times[p][i] > 0
  claim precedes(real, earlier, Place { program: p, index: i })
  decreases real.turns.of[p].get(i) else 0

  if i >= real.times[p].size or (p == earlier.program and i - 1 == earlier.index) { return }
  match real.tracks[p][i - 1] {
    :work(_) => delay_is_passed_on(probe, real, earlier, p, i - 1)
    :wait(meeting) => {
      prove every q in 0..probe.tracks.size {
        if arrival(probe.tracks[q], probe.times[q], meeting) == probe.times[p][i] {
          precedes(real, earlier, Place { program: p, index: i })
        }
      } by {
        prove probe.tracks[q].find(:wait(meeting)) == real.tracks[q].find(:wait(meeting))
        prove is_partner(real.tracks[q], meeting)
        if real.tracks[q].find(:wait(meeting)) is some(j) {
          delay_is_passed_on(probe, real, earlier, q, j)
        }
      }
    }
  }
}
